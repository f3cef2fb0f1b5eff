import test_tabs { css, open_tab, wait }
import ./helpers { footprint_of, guidance, put, status_of }

with test_tabs

test "a piece is picked, put down, turned and taken out" {
  tab = open_tab("/")
  expect status_of(tab, "mattress") == "Still in the hall" and tab.is_disabled("Turn")
  put(tab, "Spring mattress", "A4")
  expect status_of(tab, "mattress") == "Stored on A4"
  expect footprint_of(tab, "mattress") == ["A4", "B4", "C4", "D4"]
  expect tab.count(css(".footprint [data-square=D4] .spring")) == 1

  tab.click("Turn")
  expect footprint_of(tab, "mattress") == ["A1", "A2", "A3", "A4"]
  expect status_of(tab, "mattress") == "Opens into the futon"
  expect guidance(tab) == "The mattress can't open, because the futon is stored in its way."
  expect tab.attribute(css(".disputed"), "data-square") == "A1"

  tab.click("Take out")
  expect status_of(tab, "mattress") == "Still in the hall" and footprint_of(tab, "mattress") == []
}

test "each square that won't do says why, and nothing moves" {
  tab = open_tab("/")
  helpers.press_square(tab, "B3")
  expect guidance(tab) == "Pick a piece first, and then a square for it."
  put(tab, "Spring mattress", "C1")
  expect guidance(tab) == "The doormat has to stay clear."
  helpers.press_square(tab, "C3")
  expect guidance(tab) == "The mattress doesn't fit on C3, whichever way it faces."
  expect status_of(tab, "mattress") == "Still in the hall" and tab.is_disabled("Undo")
}

test "a piece that only fits one way says so when it's turned, and that isn't a step" {
  tab = open_tab("/")
  put(tab, "Spring mattress", "A2")
  tab.click("Turn")
  expect guidance(tab) == "That's the only way the mattress fits here."
  tab.click("Undo")
  expect status_of(tab, "mattress") == "Still in the hall" and tab.is_disabled("Undo")
}

test "a piece that nobody could get to is marked" {
  tab = open_tab("/")
  put(tab, "Drop-leaf table", "B2")
  put(tab, "Spring mattress", "A3")
  expect status_of(tab, "futon") == "Nobody can get to it"
  expect tab.count(css(".footprint[data-kind=futon] .cut-off")) == 1
}

// With the futon on B1 and the tub on E2, the only way to the mattress is through D2. That's clear
// once the mattress is open, but it springs over it.
test "a mattress that's only cut off as it opens isn't said to be cut off afterward" {
  tab = open_tab("/")
  put(tab, "Roll-up futon", "B1")
  put(tab, "Trunk kitchen", "A4")
  put(tab, "Telescope tub", "E2")
  put(tab, "Spring mattress", "A2")
  expect footprint_of(tab, "mattress") == ["A2", "B2", "C2", "D2"]
  expect guidance(tab)
    == "While the mattress opens, there's no path from the door to its footprints."
}

test "a piece that's put down shows how it opens, unless something is in its way" {
  tab = open_tab("/")
  put(tab, "Spring mattress", "A4")
  wait(1s)
  expect tab.count(css(".part[data-kind=mattress]")) == 4
  wait(2s)
  expect tab.count(css(".part[data-kind=mattress]")) == 1
  tab.click("Turn")
  wait(1s)
  expect tab.count(css(".part[data-kind=mattress]")) == 1
}

test "changes can be undone and redone, and are still there after a reload" {
  tab = open_tab("/")
  put(tab, "Spring mattress", "A4")
  helpers.press_square(tab, "A3")
  tab.click("Undo")
  expect status_of(tab, "mattress") == "Stored on A4"
  tab.click("Undo")
  expect status_of(tab, "mattress") == "Still in the hall" and tab.is_disabled("Undo")
  tab.click("Redo")
  tab.reload()
  expect status_of(tab, "mattress") == "Stored on A4"
}

test "a second tab's changes show, and can't be undone by the first" {
  first = open_tab("/")
  put(first, "Spring mattress", "A4")
  second = open_tab("/")
  put(second, "Drop-leaf table", "C3")
  expect status_of(first, "table") == "Stored on C3" and first.is_disabled("Undo")
}

test "a piece that another tab's chapter doesn't have is let go" {
  first = open_tab("/")
  helpers.open_chapter(first, 3)
  first.click("Folding piano")
  second = open_tab("/")
  helpers.open_chapter(second, 1)
  helpers.press_square(first, "B3")
  expect guidance(first) == "Pick a piece first, and then a square for it."
}
