import test_tabs { open_tab }
import ./helpers { footprint_of, status_of }

with test_tabs

test "a piece can be brought in, moved, turned and taken out by the keyboard alone" {
  tab = open_tab("/")
  tab.press_in("Drop-leaf table", "enter")
  tab.press("down")
  expect status_of(tab, "table") == "Stored on B1"
  tab.press("down")
  tab.press("down")
  tab.press("right")
  expect footprint_of(tab, "table") == ["B4", "C3", "C4", "D4"]
  tab.press("r")
  expect footprint_of(tab, "table") == ["B2", "B3", "B4", "C3"]
  tab.press("delete")
  expect status_of(tab, "table") == "Still in the hall"
  tab.press("ctrl+z")
  expect status_of(tab, "table") == "Stored on C3"
}

test "an arrow key that can't move a piece says so, and Backspace takes it out" {
  tab = open_tab("/")
  tab.click("Roll-up futon")
  tab.press("left")
  expect helpers.guidance(tab) == "There's no room for the futon that way."
  expect tab.is_disabled("Undo")
  tab.press("backspace")
  expect status_of(tab, "futon") == "Still in the hall"
}
