import ../rules/floor { b3 }
import ../rules/layout { laid_out }
import ./arranging
import ./examples { waiting_bo }
import ./samples { Sample }
import ./tally { rank }

fn forecast(chapter: Chapter, layout: Layout, kind: Kind) -> List<Prospect> {
  present = layout.find(kind).map(piece => piece.placement.facing)
  prospects(Question(chapter, layout, kind).trials(), present, Tally.of_layout(chapter, layout))
}

fn marked(found: [Prospect], mark: Mark) -> Text {
  found.filter(it => it.mark == mark).map(it => floor.name_of(it.trial.square())).join(" ")
}

fn reading(found: [Prospect], name: Str) -> (Facing, Int, Int, Int)? {
  trial = (try found.first_where(it => floor.name_of(it.trial.square()) == name)).trial
  (trial.facing(), trial.tally.usable, trial.tally.done, trial.tally.waited)
}

test "the table on B2 has two better squares, and no waiting doesn't make up for a piece" {
  layout = laid_out(waiting_bo)
  found = forecast(:bo, layout, :table)
  expect Mark.all.map(mark => marked(found, mark))
    == ["A3 C3", "", "B2", "B1 A2 C2 D2 E2 B3 D3 E3 B4 C4 D4"]
  expect reading(found, "A3") == (:right, 5, 11, 0) and reading(found, "C3") == (:front, 5, 11, 0)
  expect reading(found, "D3") == (:left, 5, 10, 74)
  expect reading(found, "A2") is some((_, 4, _, 0))
}

test "a piece in the hall is compared with leaving it there" {
  found = forecast(:bo, chapters.first_layout(), :mattress)
  expect Mark.all.map(mark => marked(found, mark))
    == ["B1 A3 A4 D4", "B2 B3 D3 B4", "E2", "E1 A2 D2 E3"]
  expect reading(found, "B1") is some((_, 4, 8, 0)) and reading(found, "B2") is some((_, 4, _, 165))
}

// Alone in the room, the futon does as well whichever way it faces.
test "a tie keeps the present facing, or else goes to front, left, back and right in turn" {
  present = each(Facing.all)
  expect reading(forecast(:bo, laid_out([(:futon, b3, present)]), :futon), "C3")?.0 == present

  from_hall = forecast(:bo, Layout(), :futon)
  expect ["C3", "C4", "A4"].map(name => reading(from_hall, name)?.0) == [:front, :left, :back]
  expect reading(forecast(:bo, laid_out([(:futon, b3, :right)]), :futon), "E4")?.0 == :left
}

test "a forecast matches putting the piece on each square, each way round" (
  sample: Sample,
  pick: u8,
) {
  set_time_limit(120s)
  (chapter, layout) = (sample.chapter, sample.layout())
  kind = chapter.furniture()[Int(pick) % chapter.furniture().size]
  present = layout.find(kind).map(piece => piece.placement.facing)
  var expected = List<Trial>()
  for anchor in 0..floor.square_count {
    tried = Facing.all.filter_map(facing => {
      piece = try Piece.at(Placement { kind, anchor, facing })
      var changed = copy layout
      if changed.put(piece) {
        some(Trial { piece, tally: Tally.of_layout(chapter, changed) })
      } else {
        none
      }
    })

    expect tried.is_empty() == (arranging.put_down(layout, kind, anchor) is none)
    best = tried.min_by(it => (rank(it.tally), it.facing() != present, Int(it.facing())))
    if best is some(trial) { expected.push(trial) }
  }

  found = forecast(chapter, layout, kind)
  expect found.map(it => it.trial) == expected
  (now, top) = (rank(Tally.of_layout(chapter, layout)), expected.map(it => rank(it.tally)).min())
  for prospect in found {
    theirs = rank(prospect.trial.tally)
    expect (prospect.mark == :worse) == (theirs > now)
      and (prospect.mark == :same) == (theirs == now)
    expect (prospect.mark == :best) == (theirs < now and theirs == top)
  }
}
