import test_tabs { BrowserTab, css, open_tab }
import ./helpers { footprint_of, goals_of, hover_square, lift, open_with_a_wait, put, status_of }

with test_tabs

test "Forecast is off at first, and is remembered through a reload" {
  tab = open_tab("/")
  expect not tab.is_checked("Forecast")
  for is_on in [true, false] {
    tab.click("Forecast")
    tab.reload()
    expect tab.is_checked("Forecast") == is_on
  }
}

test "switching Forecast in another tab leaves Undo alone" {
  first = open_with_a_wait()
  open_tab("/").click("Forecast")
  expect first.is_checked("Forecast") and not first.is_disabled("Undo")
}

test "a click gives the piece its best facing, but only while Forecast is on" {
  tab = open_with_a_wait()
  tab.click("Forecast")
  put(tab, "Drop-leaf table", "D3")
  expect footprint_of(tab, "table") == ["C2", "C3", "C4", "D3"]
  expect goals_of(tab) == ["5 of 5", "10 of 11", "1 h 14 min"]

  tab.click("Undo")
  tab.click("Forecast")
  put(tab, "Drop-leaf table", "D3")
  expect footprint_of(tab, "table") == ["C4", "D3", "D4", "E4"]
  expect status_of(tab, "table") == "Opens into the tub"
  expect goals_of(tab) == ["4 of 5", "8 of 11", "22 min"]
}

test "an arrow key gives the best facing, which Turn and a click on the piece don't" {
  tab = open_with_a_wait()
  tab.click("Forecast")
  put(tab, "Drop-leaf table", "C3")
  tab.press("right")
  expect footprint_of(tab, "table") == ["C2", "C3", "C4", "D3"]
  tab.click("Turn")
  expect footprint_of(tab, "table") == ["C2", "D2", "D3", "E2"]
  tab.press("escape")
  helpers.press_square(tab, "D3")
  helpers.press_square(tab, "D3")
  expect footprint_of(tab, "table") == ["C2", "D2", "D3", "E2"] and not tab.is_disabled("Turn")
}

test "a drag previews the best facing, and the drop keeps it" {
  tab = open_with_a_wait()
  tab.click("Forecast")
  lift(tab, ".piece[data-kind=table]")
  hover_square(tab, "D3")
  expect footprint_of(tab, "table") == ["C2", "C3", "C4", "D3"]
  expect goals_of(tab) == ["5 of 5", "11 of 11", "17 min"]
  tab.pointer_up()
  expect goals_of(tab) == ["5 of 5", "10 of 11", "1 h 14 min"]
}
