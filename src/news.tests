import ./climate { Climate }

const stormy = Diary { first_cloud: 5, first_drop: 900, breakthrough: 1680, outflow: 1800 }

fn line_at_dawn(piece: Piece) -> Text { piece.line(stormy, Sky.at_dawn(Climate {}, 1), Ground {}) }

test "each piece has its words, and the time when it happened, in 80 columns" {
  expect line_at_dawn(:sunshine).ends_with("damp air. Heat saved: 0.0°")
  expect line_at_dawn(:puffs).starts_with("The warm lid is holding, and puffs")
  expect line_at_dawn(:shower).starts_with("The warm lid is holding, but a shower")
  expect line_at_dawn(:breakthrough).ends_with("lid at 13:00!")
  expect line_at_dawn(:outflow).contains("13:30")
  expect Piece.all.all(piece => line_at_dawn(piece).char_count() <= 80)
}

// Returns each piece that follows this one in the next minute, with the second when it shows.
fn told_after(take news: News, diary: Diary) -> Text {
  var told = List<Text>()
  for second in 1..=60 {
    before = news.piece
    news.advance(1s, diary)
    if news.piece != before { told.push("{news.piece.name} {second}") }
  }

  told.join(", ")
}

test "each piece waits its turn and gets five seconds, and the last one stays" {
  expect told_after(News {}, Diary {}) == ""
  expect told_after(News {}, Diary { first_cloud: 5 }) == "puffs 5"
  expect told_after(News { piece: :shower, shown_for: 3s }, stormy) == "breakthrough 2, outflow 7"
}

test "time that one piece had to spare doesn't shorten the next" {
  expect told_after(News { piece: :shower, shown_for: 30s }, stormy) == "breakthrough 1, outflow 6"
}

test "a breakthrough goes before an outflow of the same step" {
  expect told_after(News {}, Diary { first_cloud: 5, breakthrough: 9, outflow: 9 })
    == "puffs 5, breakthrough 10, outflow 15"
}

test "a shower or puffs are news only if they come before the breakthrough" {
  (first_drop, told) =
    each((8, "shower 5, breakthrough 10"), (9, "breakthrough 5"), (10, "breakthrough 5"))
  expect told_after(News {}, Diary { first_cloud: 5, first_drop, breakthrough: 9 }) == told
  expect told_after(News {}, Diary { first_cloud: 9, breakthrough: 9 }) == "breakthrough 5"
}

test "the first drop cuts the puffs short, or drops them if they're waiting" {
  puffs = News { piece: :puffs }
  expect told_after(puffs, stormy) == "shower 1, breakthrough 6, outflow 11"
  expect told_after(puffs, Diary { ..stormy, first_drop: 1700 }) == "breakthrough 1, outflow 6"
  expect told_after(News {}, stormy) == "shower 5, breakthrough 10, outflow 15"
}
