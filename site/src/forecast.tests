import test_tabs { BrowserTab, css, open_tab, wait }
import ./helpers { footprint_of, goals_of, hover_square, lift, open_with_a_wait, put, status_of }
import ./rules/floor { Square }
import ./story/forecasts { Mark }

with test_tabs

test "Forecast is off at first, and is remembered through a reload" {
  tab = open_tab("/")
  expect not tab.is_checked("Forecast")
  for is_on in [true, false] {
    tab.click("Forecast")
    tab.reload()
    expect tab.is_checked("Forecast") == is_on
  }
}

test "switching Forecast in another tab leaves Undo alone" {
  first = open_with_a_wait()
  open_tab("/").click("Forecast")
  expect first.is_checked("Forecast") and not first.is_disabled("Undo")
}

test "a click gives the piece its best facing, but only while Forecast is on" {
  tab = open_with_a_wait()
  tab.click("Forecast")
  put(tab, "Drop-leaf table", "D3")
  expect footprint_of(tab, "table") == ["C2", "C3", "C4", "D3"]
  expect goals_of(tab) == ["5 of 5", "10 of 11", "1 h 14 min"]

  tab.click("Undo")
  tab.click("Forecast")
  put(tab, "Drop-leaf table", "D3")
  expect footprint_of(tab, "table") == ["C4", "D3", "D4", "E4"]
  expect status_of(tab, "table") == "Opens into the tub"
  expect goals_of(tab) == ["4 of 5", "8 of 11", "22 min"]
}

test "an arrow key gives the best facing, which Turn and a click on the piece don't" {
  tab = open_with_a_wait()
  tab.click("Forecast")
  put(tab, "Drop-leaf table", "C3")
  tab.press("right")
  expect footprint_of(tab, "table") == ["C2", "C3", "C4", "D3"]
  tab.click("Turn")
  expect footprint_of(tab, "table") == ["C2", "D2", "D3", "E2"]
  tab.press("escape")
  helpers.press_square(tab, "D3")
  helpers.press_square(tab, "D3")
  expect footprint_of(tab, "table") == ["C2", "D2", "D3", "E2"] and not tab.is_disabled("Turn")
}

test "a drag previews the best facing, and the drop keeps it" {
  tab = open_with_a_wait()
  tab.click("Forecast")
  lift(tab, ".piece[data-kind=table]")
  hover_square(tab, "D3")
  expect footprint_of(tab, "table") == ["C2", "C3", "C4", "D3"]
  expect goals_of(tab) == ["5 of 5", "11 of 11", "17 min"]
  tab.pointer_up()
  expect goals_of(tab) == ["5 of 5", "10 of 11", "1 h 14 min"]
}

// The squares that have each mark, from best to worse.
fn marks_of(tab: BrowserTab) -> List<Text> {
  names = List.filled_by(floor.square_count, square => floor.name_of(Square(square)))
  Mark.all.map(mark => {
    names
      .filter(name => tab.count(css(".forecast-mark.{mark.name}[data-square={name}]")) > 0)
      .join(" ")
  })
}

fn note_of(tab: BrowserTab) -> Text { tab.texts(css(".forecast-note p")).join("") }

test "the squares are marked while Forecast is on and a piece is picked" {
  tab = open_with_a_wait()
  wait(1s)
  expect tab.count(css(".forecast-mark")) == 0 and note_of(tab) == ""
  tab.click("Forecast")
  expect note_of(tab) == "Thinking about the table…"
  wait(1s)
  expect marks_of(tab) == ["A3 C3", "", "B2", "B1 A2 C2 D2 E2 B3 D3 E3 B4 C4 D4"]
  expect note_of(tab) == "Best on A3 and C3: 5 of 5 pieces, 11 of 11 tasks, 0 min of waiting."

  // The marks follow a move with no more thinking.
  helpers.press_square(tab, "C3")
  expect marks_of(tab) == ["", "", "A3 C3", "B1 A2 B2 C2 D2 E2 B3 D3 E3 B4 C4 D4"]
  expect note_of(tab) == "No square is better for the table."
  tab.press("escape")
  expect tab.count(css(".forecast-mark")) == 0
  expect note_of(tab) == "Pick a piece to see where it would do better."
}

test "a piece in the hall has a forecast too, and looking at it changes nothing" {
  tab = open_tab("/")
  tab.click("Forecast")
  tab.click("Spring mattress")
  wait(1s)
  expect marks_of(tab) == ["B1 A3 A4 D4", "B2 B3 D3 B4", "E2", "E1 A2 D2 E3"]
  expect note_of(tab)
    == "Best on B1, A3, A4 and D4: 4 of 5 pieces, 8 of 11 tasks, 0 min of waiting."
  expect goals_of(tab) == ["3 of 5", "7 of 11", "0 min"] and tab.is_disabled("Undo")
  expect tab.stored(:local, "fold-away-apartment") is none
}

test "marks never outlast the piece or the layout that they were for" {
  tab = open_tab("/")
  tab.click("Forecast")
  tab.click("Spring mattress")
  wait(1s)
  tab.click("Drop-leaf table")
  expect tab.count(css(".forecast-mark")) == 0
  wait(1s)
  expect tab.count(css(".forecast-mark[data-square=B3]")) == 1
  put(open_tab("/"), "Roll-up futon", "B3")
  expect tab.count(css(".forecast-mark[data-square=B3]")) == 0
  wait(1s)
  expect tab.count(css(".forecast-mark[data-square=B3]")) == 0
    and tab.count(css(".forecast-mark")) > 0
}
