// Which piece the page names, where more than one is in the way.
import test_tabs
import ./helpers { diary_of, open_saved, put, status_of }
import ./rules/floor { Square }
import ./rules/furniture { Facing, Kind }

with test_tabs

// At 09:00 Dev is on the futon and Cleo is in the wall bed, and the table needs a square of each.
test "the futon is named before the wall bed, whichever was brought in first" {
  spots: List<(Kind, Square, Facing)> = [
    (:futon, 19, :back), (:kitchen, 10, :right), (:tub, 3, :front), (:mattress, 6, :right),
    (:table, 18, :back), (:wall_bed, 17, :back), (:piano, 0, :right),
  ]
  diary = diary_of(open_saved(:elif, each(spots, spots.reversed())))
  expect diary.has(
    "09:00 Ada waits 1 h 31 min for Dev. Can't draw yet: Dev needs E3 for the futon."
  )
  expect diary.has("10:30 Ada doesn't get to draw. Dev was in the way, and now it's too late.")
}

test "a piece's label doesn't change when another is taken out and put back" {
  tab = open_saved(:bo, [
    (:futon, 11, :front), (:kitchen, 6, :right), (:tub, 18, :left), (:mattress, 15, :back),
    (:table, 10, :right),
  ])
  diary = diary_of(tab)
  expect status_of(tab, "table") == "Opens into the futon"

  tab.click("Roll-up futon")
  tab.click("Take out")
  expect status_of(tab, "table") == "Opens into the kitchen"
  put(tab, "Roll-up futon", "B3")
  expect helpers.footprint_of(tab, "futon") == ["B3", "B4"]
  expect status_of(tab, "table") == "Opens into the futon" and diary_of(tab) == diary

  tab.reload()
  expect status_of(tab, "table") == "Opens into the futon" and diary_of(tab) == diary
}
