// Layouts that nobody chose, for the tests that play whole days. Any layout that a player can make
// may come up.
import random { Rng }
import ../day/day { Day }
import ../day/errands { Errand, day_length, errand, outing }
import ../day/plans
import ../rules/floor
import ../rules/furniture { Facing, Kind, Piece, Placement }
import ../rules/layout { Layout }
import ./chapters { Chapter }

// Few scattered pieces have room to open, and the busiest days are those in which all of them do.
pub type Spread = near_solution(moves: [Placement; 4]) | scattered(seed: u64) | workable(seed: u64)

pub data Sample { chapter: Chapter, spread: Spread }

pub fn Sample.layout(self) -> Layout {
  match @spread {
    :near_solution(moves) => shuffled(@chapter, moves)
    :scattered(seed) => scattered(@chapter, seed)
    :workable(seed) => workable(@chapter, seed)
  }
}

pub fn Sample.play(self) -> Day { @chapter.play(@layout()) }

fn shuffled(chapter: Chapter, moves: [Placement]) -> Layout {
  var layout = chapter.solution()
  for placement in moves {
    piece = Piece.at(placement) else continue
    if chapter.furniture().has(placement.kind) { _ = layout.put(piece) }
  }

  layout
}

// The pieces go down in any order, and now and then one stays in the hall.
fn scattered(chapter: Chapter, seed: u64) -> Layout {
  var rng = random.new(seed), kinds = chapter.furniture(), layout = Layout()
  rng.shuffle(edit kinds)
  for kind in kinds {
    if rng.chance(0.9) { move_anywhere(edit layout, kind, edit rng) }
  }

  layout
}

// Tries moves at random, and keeps those that leave no more pieces unusable than before.
fn workable(chapter: Chapter, seed: u64) -> Layout {
  var rng = random.stream(seed, 1), layout = scattered(chapter, seed)
  kinds = chapter.furniture()
  var faults = faults_in(layout, kinds)
  for _ in 0..2000 {
    if faults == 0 { break }
    var changed = copy layout
    move_anywhere(edit changed, kinds[rng.below(kinds.size)], edit rng)
    now = faults_in(changed, kinds)
    if now <= faults { (layout, faults) = (changed, now) }
  }

  layout
}

fn move_anywhere(edit layout: Layout, kind: Kind, edit rng: Rng) {
  for _ in 0..1000 {
    anchor = rng.below(floor.square_count)
    piece = Piece.at(Placement { kind, anchor, facing: Facing.all[rng.below(4)] }) else continue
    if layout.put(piece) { return }
  }
}

fn faults_in(layout: Layout, kinds: [Kind]) -> Int {
  kinds.count(kind => plans.fault_of(layout, kind) is not none)
}

// Five people who want one piece after another all evening, and then go out. Their needs collide
// far more often than the roommates' do, so one such day meets what hundreds of real ones would.
pub fn rush_hour(seed: u64) -> (Layout, List<List<Errand>>) {
  var rng = random.stream(seed, 2), schedules = List<List<Errand>>()
  for _ in 0..5 {
    var schedule = List<Errand>()
    for round in 0..12 {
      earliest = round * 30 + rng.below(30)
      kind = Kind.all[rng.below(Kind.all.size)]
      (latest, minutes) = (earliest + rng.below(60), 1 + rng.below(20))
      schedule.push(errand(kind, earliest, latest, minutes: minutes, is_in_turn: rng.chance(0.3)))
    }

    schedule.push(outing("", 360, day_length))
    schedules.push(schedule)
  }

  (workable(:elif, seed), schedules)
}

test "workable layouts are mostly usable, and far from the solution" {
  layouts = List.filled_by(20, seed => workable(:elif, u64(seed)))
  solution = Chapter.elif.solution()
  expect layouts.count(layout => faults_in(layout, Chapter.elif.furniture()) == 0) >= 15
  expect layouts.all(layout => layout.pieces.count(piece => solution.pieces.has(piece)) < 3)
}
