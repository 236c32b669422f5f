// When each of the diary's milestones is told: one at a time, and slowly enough to be read.
// src/commentary.stet has the words.
import ./diary { Diary }
import ./sun { Time }

const reading_time = 5s

// Those that are news on any one day happen in this order, so the diary serves as their queue.
pub type Piece = sunshine | puffs | shower | breakthrough | outflow

// The piece that's on the screen while a day is under way.
pub data News { piece: Piece = :sunshine, shown_for: Duration = 0s }

pub spec fn News.keeps_waiting(self, piece: Piece, diary: Diary) -> Bool {
  Int(@piece) < Int(piece) and piece.is_news(diary)
}

// Counts this much more time on the screen, and moves on by one piece if the next is due.
pub fn News.advance(edit self, elapsed: Duration, diary: Diary) {
  spec is_read = old @shown_for + elapsed >= 5s
  spec is_contradicted = old @piece is :puffs and diary.first_drop is not none

  claim @shown_for == if @piece == old @piece { old @shown_for + elapsed } else { 0s }

  // It never goes back, and never passes over any news.
  claim if @piece != old @piece { (old self).keeps_waiting(@piece, diary) }
  claim every piece: Piece {
    if (old self).keeps_waiting(piece, diary) { Int(@piece) <= Int(piece) }
  }

  // Nothing waits longer than it has to.
  claim every piece: Piece {
    if (old self).keeps_waiting(piece, diary) and (is_read or is_contradicted) {
      @piece != old @piece
    }
  }

  @shown_for += elapsed
  if @shown_for < reading_time and @piece.is_news(diary) { return }
  if Piece.all.first_where(piece => Int(piece) > Int(@piece) and piece.is_news(diary))
      is some(next) {
    self = News { piece: next }
  }
}

pub fn Piece.is_news(self, diary: Diary) -> Bool {
  match self {
    :sunshine => true
    // Their words would contradict a gauge that shows rain, so they give way even if they're
    // unread.
    :puffs => came_while_lid_held(diary.first_cloud, diary) and diary.first_drop is none
    :shower => came_while_lid_held(diary.first_drop, diary)
    :breakthrough => diary.breakthrough is not none
    :outflow => diary.outflow is not none
  }
}

fn came_while_lid_held(milestone: Time?, diary: Diary) -> Bool {
  time = milestone else return false
  breakthrough = diary.breakthrough else return true
  time < breakthrough
}
