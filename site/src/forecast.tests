import test_tabs { BrowserTab, css, open_tab, wait }
import ./helpers {
  footprint_of, ghost_of, goals_of, hover_square, lift, open_with_a_wait, put, status_of,
}
import ./rules/floor { Square, c4 }
import ./rules/furniture { Kind }
import ./rules/layout { laid_out }
import ./story/chapters { Chapter }
import ./story/examples { crowded_elif }
import ./story/forecasts { Mark }

with test_tabs

test "Forecast is off at first, and is remembered through a reload" {
  tab = open_tab("/")
  expect not tab.is_checked("Forecast")
  for is_on in [true, false] {
    tab.click("Forecast")
    tab.reload()
    expect tab.is_checked("Forecast") == is_on
  }
}

test "switching Forecast in another tab leaves Undo alone" {
  first = open_with_a_wait()
  open_tab("/").click("Forecast")
  expect first.is_checked("Forecast") and not first.is_disabled("Undo")
}

test "a click gives the piece its best facing, but only while Forecast is on" {
  tab = open_with_a_wait()
  tab.click("Forecast")
  put(tab, "Drop-leaf table", "D3")
  expect footprint_of(tab, "table") == ["C2", "C3", "C4", "D3"]
  expect goals_of(tab) == ["5 of 5", "10 of 11", "1 h 14 min"]

  tab.click("Undo")
  tab.click("Forecast")
  put(tab, "Drop-leaf table", "D3")
  expect footprint_of(tab, "table") == ["C4", "D3", "D4", "E4"]
  expect status_of(tab, "table") == "Opens into the tub"
  expect goals_of(tab) == ["4 of 5", "8 of 11", "22 min"]
}

test "an arrow key gives the best facing, which Turn and a click on the piece don't" {
  tab = open_with_a_wait()
  tab.click("Forecast")
  put(tab, "Drop-leaf table", "C3")
  tab.press("right")
  expect footprint_of(tab, "table") == ["C2", "C3", "C4", "D3"]
  tab.click("Turn")
  expect footprint_of(tab, "table") == ["C2", "D2", "D3", "E2"]
  tab.press("escape")
  for _ in 0..2 { tab.click(css(".part[data-kind=table][data-square=D3]")) }
  expect footprint_of(tab, "table") == ["C2", "D2", "D3", "E2"] and not tab.is_disabled("Turn")
}

test "a drag previews the best facing, and the drop keeps it" {
  tab = open_with_a_wait()
  tab.click("Forecast")
  lift(tab, ".piece[data-kind=table]")
  hover_square(tab, "D3")
  expect footprint_of(tab, "table") == ["C2", "C3", "C4", "D3"]
  expect goals_of(tab) == ["5 of 5", "11 of 11", "17 min"]
  tab.pointer_up()
  expect goals_of(tab) == ["5 of 5", "10 of 11", "1 h 14 min"]
}

// The squares that have each mark, from best to worse.
fn marks_of(tab: BrowserTab) -> List<Text> {
  names = List.filled_by(floor.square_count, square => floor.name_of(Square(square)))
  Mark.all.map(mark => {
    names
      .filter(name => tab.count(css(".forecast-mark.{mark.name}[data-square={name}]")) > 0)
      .join(" ")
  })
}

fn note_of(tab: BrowserTab) -> Text { tab.texts(css(".forecast-note p")).join("") }

test "the squares are marked while Forecast is on and a piece is picked" {
  tab = open_with_a_wait()
  wait(1s)
  expect tab.count(css(".forecast-mark")) == 0 and note_of(tab) == ""
  tab.click("Forecast")
  expect note_of(tab) == "Thinking about the table…"
  wait(1s)
  expect marks_of(tab) == ["A3 C3", "", "B2", "B1 A2 C2 D2 E2 B3 D3 E3 B4 C4 D4"]
  expect note_of(tab) == "Best on A3 and C3: 5 of 5 pieces, 11 of 11 tasks, 0 min of waiting."

  // The marks follow a move with no more thinking.
  helpers.press_square(tab, "C3")
  tab.hover(css("h1"))
  expect marks_of(tab) == ["", "", "A3 C3", "B1 A2 B2 C2 D2 E2 B3 D3 E3 B4 C4 D4"]
  expect note_of(tab) == "No square is better for the table."
  tab.press("escape")
  expect tab.count(css(".forecast-mark")) == 0
  expect note_of(tab) == "Pick a piece to see where it would do better."
}

test "a piece in the hall has a forecast too, and looking at it changes nothing" {
  tab = open_tab("/")
  tab.click("Forecast")
  tab.click("Spring mattress")
  wait(1s)
  expect marks_of(tab) == ["B1 A3 A4 D4", "B2 B3 D3 B4", "E2", "E1 A2 D2 E3"]
  expect note_of(tab)
    == "Best on B1, A3, A4 and D4: 4 of 5 pieces, 8 of 11 tasks, 0 min of waiting."
  expect goals_of(tab) == ["3 of 5", "7 of 11", "0 min"] and tab.is_disabled("Undo")
  expect tab.stored(:local, "fold-away-apartment") is none
}

test "marks never outlast the piece or the layout that they were for" {
  tab = open_tab("/")
  tab.click("Forecast")
  tab.click("Spring mattress")
  wait(1s)
  tab.click("Drop-leaf table")
  expect tab.count(css(".forecast-mark")) == 0
  wait(1s)
  expect tab.count(css(".forecast-mark[data-square=B3]")) == 1
  put(open_tab("/"), "Roll-up futon", "B3")
  expect tab.count(css(".forecast-mark[data-square=B3]")) == 0
  wait(1s)
  expect tab.count(css(".forecast-mark[data-square=B3]")) == 0
    and tab.count(css(".forecast-mark")) > 0
}

const reading_of_d3 =
  "D3, facing left, is worse: 5 of 5 pieces, 10 of 11 tasks, 1 h 14 min of waiting."

test "pointing at a square or dragging over it gives its facing and figures" {
  tab = open_with_a_wait()
  tab.click("Forecast")
  wait(1s)
  hover_square(tab, "D3")
  expect note_of(tab) == reading_of_d3 and ghost_of(tab, "table") == ["C2", "C3", "C4", "D3"]
  for unmarked in ["C1", "E4"] {
    hover_square(tab, unmarked)
    expect note_of(tab).starts_with("Best on") and ghost_of(tab, "table") == []
  }

  // The middle of the table is under its own mark.
  lift(tab, mark_on("B2"))
  hover_square(tab, "A3")
  expect note_of(tab)
    == "A3, facing right, is best: 5 of 5 pieces, 11 of 11 tasks, 0 min of waiting."
  tab.press("escape")
  tab.pointer_up()
  expect status_of(tab, "table") == "Stored on B2"
}

test "a square behind the wall bed can be pointed at" {
  tab = helpers.open_saved(:cleo, [(:wall_bed, c4, :back)])
  tab.click("Forecast")
  tab.click("Roll-up futon")
  wait(1s)
  hover_square(tab, "B3")
  expect note_of(tab).starts_with("B3, facing")
}

test "the keyboard reads a square without moving the piece, and then puts it there" {
  tab = open_with_a_wait()
  tab.press_in("Forecast", "space")
  wait(1s)
  tab.focus(css(".forecast-mark[data-square=C3]"))
  tab.press("tab")
  expect note_of(tab) == reading_of_d3 and status_of(tab, "table") == "Stored on B2"
  tab.press("enter")
  expect goals_of(tab) == ["5 of 5", "10 of 11", "1 h 14 min"]
  expect tab.is_focused(css(".forecast-mark.same[data-square=D3]"))

  tab.press("escape")
  tab.press_in("Drop-leaf table", "enter")
  expect note_of(tab).starts_with("Best on A3 and C3")
}

test "every square's reading is what the goals show once the piece is put there" {
  set_time_limit(120s)
  kind = each(Kind.all)
  tab = open_tab("/")
  helpers.store_layout(tab, :elif, Chapter.dev.solution().placements())
  tab.click("Forecast")
  tab.click(kind.label)
  wait(1s)
  var moves = 0
  for square in 0..floor.square_count {
    name = floor.name_of(square)
    mark = css(".forecast-mark[data-square={name}]")
    if tab.count(mark) == 0 { continue }
    promised = tab.attribute(mark, "aria-label") else ""
    tab.press_in(mark, "enter")
    goals = goals_of(tab)
    expect promised.ends_with(": {goals[0]} pieces, {goals[1]} tasks, {goals[2]} of waiting.")
    moves += 1
  }

  expect moves >= 5
}

test "a piece that's dragged in from the hall gets its marks on the way" {
  tab = open_tab("/")
  tab.click("Forecast")
  lift(tab, ".piece[data-kind=mattress]")
  hover_square(tab, "A4")
  wait(1s)
  expect marks_of(tab)[0] == "B1 A3 A4 D4"
  expect note_of(tab)
    == "A4, facing right, is best: 4 of 5 pieces, 8 of 11 tasks, 0 min of waiting."
  tab.pointer_up()
  expect goals_of(tab) == ["4 of 5", "8 of 11", "0 min"]
}

fn mark_on(name: Str) -> Text { ".forecast-mark[data-square={name}]" }

fn pick_the_piano(tab: BrowserTab) {
  helpers.store_layout(tab, :elif, laid_out(crowded_elif).placements())
  tab.click("Forecast")
  tab.click("Folding piano")
  wait(1s)
}

type Press = click | tap | enter

fn press_mark(tab: BrowserTab, name: Str, press: Press) {
  match press {
    :click => tab.click(css(mark_on(name)))
    :tap => tab.tap(css(mark_on(name)))
    :enter => tab.press_in(css(mark_on(name)), "enter")
  }
}

fn open_for(press: Press) -> BrowserTab {
  if press == :tap { helpers.open_on_a_phone(360) } else { open_tab("/") }
}

test "a mark that's drawn over furniture takes the piece, and the rest of that furniture picks it" {
  set_time_limit(120s)
  press = each(Press.all)
  tab = open_for(press)
  pick_the_piano(tab)
  press_mark(tab, "B3", press)
  expect footprint_of(tab, "piano") == ["B3", "B4", "C3"]
  expect goals_of(tab) == ["4 of 7", "7 of 23", "4 h 13 min"]
  expect tab.attribute("Folding piano", "aria-pressed") == "true"

  wall_bed = css(".part[data-kind=wall_bed][data-square=C4]")
  if press == :tap { tab.tap(wall_bed) } else { tab.click(wall_bed) }
  expect tab.attribute("Wall bed", "aria-pressed") == "true"
  tab.click("Undo")
  expect status_of(tab, "piano") == "Stored on A1" and tab.is_disabled("Undo")
}

test "the mark on a piece's own square turns it to its best facing, in one step" {
  set_time_limit(120s)
  press = each(Press.all)
  tab = open_for(press)
  helpers.arrange_badly(tab)
  expect goals_of(tab) == ["5 of 5", "9 of 11", "1 h 21 min"]
  tab.click("Forecast")
  wait(1s)
  for _ in 0..2 { press_mark(tab, "C3", press) }
  expect footprint_of(tab, "table") == ["B4", "C3", "C4", "D4"]
  expect tab.count(css(".goals .met")) == 3
  tab.click("Undo")
  expect goals_of(tab) == ["5 of 5", "9 of 11", "1 h 21 min"]
}

// Drags from a point of the window to E2, says what's held and where everything is then, and takes
// it all back.
fn drag_from(tab: BrowserTab, x: F64, y: F64) -> List<Text> {
  helpers.hover_point(tab, x, y)
  tab.pointer_down()
  hover_square(tab, "E2")
  tab.pointer_up()
  outcome = tab.texts(css(".piece[aria-pressed=true] b")) + tab.texts(css(".piece small"))
  expect not tab.is_disabled("Undo")
  while not tab.is_disabled("Undo") { tab.click("Undo") }
  outcome
}

// The marks are over the piano itself, each half of the wall bed, and bare floor.
test "a drag that starts on a mark goes just as it does before the marks are ready" {
  set_time_limit(120s)
  (name, dragged) =
    each(("A1", Kind.piano), ("C3", Kind.wall_bed), ("B3", Kind.wall_bed), ("D2", Kind.piano))
  tab = open_tab("/")
  pick_the_piano(tab)
  wait(3s)
  box = tab.bounding_box(css(mark_on(name)))
  (x, y) = (box.x + box.width / 2.0, box.y + box.height * 0.8)
  with_marks = drag_from(tab, x, y)
  expect with_marks[0] == dragged.label

  tab.reload()
  tab.click("Folding piano")
  expect tab.count(css(".forecast-mark")) == 0
  expect drag_from(tab, x, y) == with_marks
}
