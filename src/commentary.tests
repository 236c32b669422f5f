import ./climate { Climate }

const stormy = Diary { breakthrough: 1680, outflow: 1800 }

fn line_at_dawn(piece: Piece) -> Text {
  news_line(piece, stormy, Sky.at_dawn(Climate {}, 1), Ground {})
}

test "each piece has its words, and the time when it happened, in 80 columns" {
  expect line_at_dawn(:sunshine).ends_with("damp air. Heat saved: 0.0°")
  expect line_at_dawn(:puffs).starts_with("The warm lid is holding, and puffs")
  expect line_at_dawn(:shower).starts_with("The warm lid is holding, but a shower")
  expect line_at_dawn(:breakthrough).ends_with("lid at 13:00!")
  expect line_at_dawn(:outflow).contains("13:30")
  expect Piece.all.all(piece => line_at_dawn(piece).char_count() <= 80)
}

test "the verdict says what went wrong, on one line of 80 columns" {
  towering = Diary { breakthrough: 1680 }
  verdicts = [
    verdict(Diary {}, 0, 0),
    verdict(towering, 0, 50),
    verdict(towering, 2, 900),
    verdict(towering, 3, 900),
  ]
  for index, start in ["The lid held", "The storm was weak", "2 of 3 got", "Every garden"] {
    expect verdicts[index].starts_with(start) and verdicts[index].size <= 80
  }

  expect verdicts[2] == "2 of 3 got a drink. Hills can drain rain into gardens. Press r to retry."
}

fn line_for(weather: Sky, land: Ground) -> Text { line(app.staged(weather, land)) }

test "the heat saved isn't watered down by the hills" {
  weather = sky.staged(sky.warmed_above(ground.valley(), 2 * air.degree), time: 1)
  expect line_for(weather, ground.valley())
    == "Sunshine is lifting bubbles of warm, damp air. Heat saved: 2.0°"
}

type Tenths = Int where -20 <= it <= 99

test "on any ground, the heat saved is what the open air has gained, to the nearest tenth" (
  land: Ground,
  tenths: Tenths,
) {
  gain = tenths * air.degree / 10 + each(-4, 0, 4) * air.degree / 100
  weather = sky.staged(sky.warmed_above(land, gain), time: 1)
  sign = if tenths < 0 { "-" } else { "" }
  expect line_for(weather, land).ends_with("saved: {sign}{tenths.abs() / 10}.{tenths.abs() % 10}°")
}

test "a loss of heat that's too small to show has no minus sign" {
  weather = sky.staged(sky.warmed_above(Ground {}, -air.degree / 100), time: 1)
  expect line_for(weather, Ground {}).ends_with("Heat saved: 0.0°")
}
