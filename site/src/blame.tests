// Which piece the page names as being in the way, and what it says of it.
import test_tabs { BrowserTab, css }
import ./helpers { diary_of, open_saved, put, status_of }
import ./day/errands
import ./rules/floor { a3, a4, b1, b2, b3, c3, d1, d2, d4 }
import ./story/examples { crowded_elif }

with test_tabs

// At 09:00 Dev is on the futon and Cleo is in the wall bed, and the table needs a square of each.
test "the futon is named before the wall bed, whichever was brought in first" {
  diary = diary_of(open_saved(:elif, each(crowded_elif, crowded_elif.reversed())))
  expect diary.has(
    "09:00 Ada waits 1 h 31 min for Dev. Can't draw yet: Dev needs E3 for the futon."
  )
  expect diary.has("10:30 Ada doesn't get to draw. Dev was in the way, and now it's too late.")
}

test "a piece's label doesn't change when another is taken out and put back" {
  tab = open_saved(:bo, [
    (:futon, b3, :front),
    (:kitchen, b2, :right),
    (:tub, d4, :left),
    (:mattress, a4, :back),
    (:table, a3, :right),
  ])
  diary = diary_of(tab)
  expect status_of(tab, "table") == "Opens into the futon"

  tab.click("Roll-up futon")
  tab.click("Take out")
  expect status_of(tab, "table") == "Opens into the kitchen"
  put(tab, "Roll-up futon", "B3")
  expect helpers.footprint_of(tab, "futon") == ["B3", "B4"]
  expect status_of(tab, "table") == "Opens into the futon" and diary_of(tab) == diary

  tab.reload()
  expect status_of(tab, "table") == "Opens into the futon" and diary_of(tab) == diary
}

// Bo is at the mattress from 22:45, and it begins to unfold at 22:57, once Ada is out of the way.
fn open_with_a_late_mattress() -> BrowserTab {
  open_saved(:bo, [
    (:futon, a3, :front),
    (:kitchen, c3, :front),
    (:tub, d1, :right),
    (:mattress, d2, :left),
    (:table, b1, :front),
  ])
}

test "the note by the room says that a piece is about to open, until it begins to" {
  tab = open_with_a_late_mattress()
  expect helpers.goals_of(tab) == ["5 of 5", "9 of 11", "5 h 6 min"]
  for (hour, minute) in [(22, 47), (22, 55), (22, 56), (22, 57), (22, 58), (23, 30)] {
    tab.type("Time of day", "{errands.at(hour, minute)}")
    expect tab.texts(css(".guidance p")).last()
      == if (hour, minute) < (22, 57) {
        "Ada is waiting to sleep: Bo is about to open the mattress across the way."
      } else {
        "Ada is waiting to sleep: Bo has the mattress open across the way."
      }
  }
}

test "a line of the diary goes by its first minute, and isn't split when the piece opens" {
  diary = diary_of(open_with_a_late_mattress())
  expect diary.size == 12
  expect diary.filter(line => line.contains("across the way")) == [
    "18:30 Bo waits 25 min for Ada. Can't take a bath yet: Ada has the kitchen open across the way.",
    "18:55 Bo goes to cook instead. Can't take a bath yet: Ada has the kitchen open across the way.",
    "19:28 Bo waits 18 min for Ada. Can't take a bath yet: Ada is about to open the table across the way.",
    "22:47 Ada waits 1 h 59 min for Bo. Can't sleep yet: Bo is about to open the mattress across the way.",
  ]
}
