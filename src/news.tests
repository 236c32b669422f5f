const stormy = Diary { first_cloud: 5, first_drop: 900, breakthrough: 1680, outflow: 1800 }

// Returns each piece that follows this one in the next minute, with the second when it shows.
fn told_after(take news: News, diary: Diary) -> Text {
  var told = List<Text>()
  for second in 1..=60 {
    before = news.piece
    news.advance(1s, diary)
    if news.piece != before { told.push("{news.piece.name} {second}") }
  }

  told.join(", ")
}

test "each piece waits its turn and gets five seconds, and the last one stays" {
  expect told_after(News {}, Diary {}) == ""
  expect told_after(News {}, Diary { first_cloud: 5 }) == "puffs 5"
  expect told_after(News { piece: :shower, shown_for: 3s }, stormy) == "breakthrough 2, outflow 7"
}

test "time that one piece had to spare doesn't shorten the next" {
  expect told_after(News { piece: :shower, shown_for: 30s }, stormy) == "breakthrough 1, outflow 6"
}

test "a breakthrough goes before an outflow of the same step" {
  expect told_after(News {}, Diary { first_cloud: 5, breakthrough: 9, outflow: 9 })
    == "puffs 5, breakthrough 10, outflow 15"
}

test "a shower or puffs are news only if they come before the breakthrough" {
  (first_drop, told) =
    each((8, "shower 5, breakthrough 10"), (9, "breakthrough 5"), (10, "breakthrough 5"))
  expect told_after(News {}, Diary { first_cloud: 5, first_drop, breakthrough: 9 }) == told
  expect told_after(News {}, Diary { first_cloud: 9, breakthrough: 9 }) == "breakthrough 5"
}

test "the first drop cuts the puffs short, or drops them if they're waiting" {
  puffs = News { piece: :puffs }
  expect told_after(puffs, stormy) == "shower 1, breakthrough 6, outflow 11"
  expect told_after(puffs, Diary { ..stormy, first_drop: 1700 }) == "breakthrough 1, outflow 6"
  expect told_after(News {}, stormy) == "shower 5, breakthrough 10, outflow 15"
}

// A short day, so that milestones often tie or come close together.
const last_step = 24
type Step = Int where 1 <= it <= last_step

fn by_now(milestone: Step, now: Int) -> Time? {
  if milestone <= now { milestone } else { none }
}

// Returns what a line that never waited would tell.
fn latest_piece(diary: Diary) -> Piece {
  if diary.outflow is not none { return :outflow }
  if diary.breakthrough is not none { return :breakthrough }
  if diary.first_drop is not none { return :shower }
  if diary.first_cloud is not none { :puffs } else { :sunshine }
}

test "the news agrees with a queue of the latest pieces" (
  cloud: Step,
  drop: Step,
  tower: Step,
  chill: Step,
) {
  steps_per_second = each(1, 2, 5)
  var news = News {}, diary = Diary {}, queue: List<Piece> = [:sunshine], seconds = 0
  for now in 1..=last_step + 20 * steps_per_second {
    before = latest_piece(diary)
    diary = Diary {
      first_cloud: by_now(min(cloud, tower), now),
      first_drop: by_now(drop, now),
      breakthrough: by_now(tower, now),
      outflow: by_now(max(tower, chill), now),
    }

    if diary.breakthrough == now and diary.outflow == now { queue.push(:breakthrough) }
    if latest_piece(diary) != before { queue.push(latest_piece(diary)) }
    if now % steps_per_second != 0 { continue }

    showing = queue[0]
    seconds += 1
    if seconds >= 5 and queue.size > 1 { _ = queue.remove(0) }
    if drop <= now { queue.retain(piece => piece is not :puffs) }
    if queue[0] != showing { seconds = 0 }
    news.advance(1s, diary)
    expect news.piece == queue[0]
  }
}
