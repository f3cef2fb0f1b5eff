import test_tabs { BrowserTab, css, open_tab }
import ./helpers { open_chapter, put, status_of }

with test_tabs

fn take_out(tab: BrowserTab, piece: Str) {
  tab.click(piece)
  tab.click("Take out")
}

fn stars_and_waiting(tab: BrowserTab) -> (Int, Text) {
  (Int(tab.count(css(".goals .met"))), tab.texts(css(".goals b"))[2])
}

fn has_no_steps(tab: BrowserTab) -> Bool { tab.is_disabled("Undo") and tab.is_disabled("Redo") }

test "each chapter's steps outlast visits to another, but not a reload" {
  tab = open_tab("/")
  put(tab, "Spring mattress", "A4")
  put(tab, "Drop-leaf table", "B2")
  expect stars_and_waiting(tab) == (2, "17 min")
  tab.click("Hint")
  expect stars_and_waiting(tab) == (3, "0 min")

  open_chapter(tab, 2)
  expect has_no_steps(tab)
  take_out(tab, "Telescope tub")
  open_chapter(tab, 1)
  expect not tab.is_disabled("Undo")
  tab.click("Undo")
  expect status_of(tab, "table") == "Stored on B2" and stars_and_waiting(tab) == (2, "17 min")
  open_chapter(tab, 2)
  expect status_of(tab, "tub") == "Still in the hall"
  tab.click("Undo")
  expect status_of(tab, "tub") == "Stored on E4" and not tab.is_disabled("Redo")

  take_out(tab, "Roll-up futon")
  expect tab.is_disabled("Redo")
  open_chapter(tab, 1)
  tab.click("Redo")
  expect stars_and_waiting(tab) == (3, "0 min")

  tab.reload()
  expect has_no_steps(tab) and stars_and_waiting(tab) == (3, "0 min")
  open_chapter(tab, 2)
  expect has_no_steps(tab)
  expect ["futon", "tub", "table"].map(kind => status_of(tab, kind))
    == ["Still in the hall", "Stored on E4", "Stored on C3"]
}

test "another tab's change empties the steps of a chapter that isn't open, too" {
  first = open_tab("/")
  put(first, "Spring mattress", "A4")
  put(first, "Drop-leaf table", "B2")
  first.click("Undo")
  open_chapter(first, 2)
  take_out(first, "Telescope tub")

  take_out(open_tab("/"), "Roll-up futon")
  expect status_of(first, "futon") == "Still in the hall" and has_no_steps(first)
  open_chapter(first, 1)
  expect status_of(first, "mattress") == "Stored on A4" and has_no_steps(first)
}
