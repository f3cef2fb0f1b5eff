import ../rules/floor { a1, c4, e2 }
import ../rules/layout { laid_out }
import ./chapters { Chapter }

test "a move says what goes where, and a turn on the spot says that it's one" {
  before = laid_out([(:futon, a1, :front), (:wall_bed, e2, :left)])
  after = laid_out([(:futon, a1, :right), (:wall_bed, c4, :back)])
  expect what_goes_where(before, after.pieces[1..]) == "Move the wall bed to C4, facing back."
  expect what_goes_where(before, after.pieces)
    == "Turn the futon on A1 to face right. Move the wall bed to C4, facing back."
}

test "each task that's saved or lost is named, with whose it is" {
  whole = Chapter.dev.solution()
  [all, no_piano, no_kitchen] = [whole, whole.without(:piano), whole.without(:kitchen)].map(
    layout => Score.of_layout(:dev, layout)
  ) else panic("there are three")
  practice = "Dev's practice at 20:30 and Dev's practice at 14:45"
  food = "Ada's cooking, Ada's meal, Bo's cooking, Bo's meal, Bo's coffee, Ada's coffee, "
    + "Dev's coffee, Cleo's cooking and Cleo's meal"
  expect tasks_saved_and_lost(no_piano, no_piano) == "No task is saved or lost."
  expect tasks_saved_and_lost(no_piano, all) == "It saves {practice}."
  expect tasks_saved_and_lost(all, no_kitchen) == "It loses {food}."
  expect tasks_saved_and_lost(no_kitchen, no_piano) == "It saves {food}. It loses {practice}."
}

// The meals go from having nothing cooked to having no table.
test "a task that's still missed, for another reason, is neither saved nor lost" {
  no_kitchen = Chapter.bo.solution().without(:kitchen)
  before = Score.of_layout(:bo, no_kitchen)
  after = Score.of_layout(:bo, no_kitchen.without(:table))
  expect tasks_saved_and_lost(before, after) == "It loses Ada's drawing."
}

test unlock_for_a_hint {
  [:futon]                  => "For another hint, unlock the futon."
  [:futon, :tub, :wall_bed] => "For another hint, unlock the futon, the tub and the wall bed."
}
