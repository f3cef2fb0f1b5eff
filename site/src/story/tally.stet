// A layout's tally, which is the three numbers that the goals show, and what makes one layout
// better than another.
import ../day/plans
import ../day/usable { is_usable }
import ../rules/layout { Layout }
import ./chapters { Chapter }
import ./score { Score }

// `usable` is out of `pieces`, `done` is out of `tasks`, and `waited` is in minutes.
pub data Tally { usable: Int, pieces: Int, done: Int, tasks: Int, waited: Int }

// The score is that of the layout's own day.
pub fn Tally.of_score(chapter: Chapter, layout: Layout, score: Score) -> Tally {
  furniture = chapter.furniture()
  Tally {
    usable: furniture.count(kind => plans.fault_of(layout, kind) is none),
    pieces: furniture.size,
    done: score.errand_count - score.misses.size,
    tasks: score.errand_count,
    waited: score.minutes_waited(),
  }
}

// Plays the layout's whole day.
pub fn Tally.of_layout(chapter: Chapter, layout: Layout) -> Tally {
  // Forecast and Suggest try layouts that nobody has played before.
  claim never panics
  claim terminates
  claim result.pieces == chapter.furniture().size and result.usable <= result.pieces
  claim (result.usable == result.pieces)
    == every kind in chapter.furniture() { is_usable(layout.pieces, kind) }

  Tally.of_score(chapter, layout, Score.of_layout(chapter, layout))
}

pub fn Tally.beats(self, other: Tally) -> Bool {
  claim result
    == (@usable > other.usable
      or (@usable == other.usable and @done > other.done)
      or (@usable == other.usable and @done == other.done and @waited < other.waited))

  if @usable != other.usable { return @usable > other.usable }
  if @done != other.done { return @done > other.done }
  @waited < other.waited
}
