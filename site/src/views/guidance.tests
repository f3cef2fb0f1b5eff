import test_tabs { open_tab }
import ../helpers { guidance, put }

with test_tabs

test "the note by the room leads from the hall to three stars" {
  tab = open_tab("/")
  expect guidance(tab)
    == "The mattress is still in the hall. Drag it in, or pick it and then a square."
  put(tab, "Spring mattress", "A4")
  put(tab, "Drop-leaf table", "B2")
  expect guidance(tab) == "Everything has room to open. Run the day to see who gets in whose way."
  tab.click("Hint")
  expect guidance(tab) == "That's all three stars. Run the day and watch it work."
}
