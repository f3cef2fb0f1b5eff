import json
import test_tabs { BrowserTab, css }
import ./rules/floor { Square }
import ./rules/furniture { Facing, Kind, Placement, placed }
import ./story/chapters { Chapter }

pub fn store_layout(tab: BrowserTab, chapter: Chapter, placements: List<Placement>) {
  pieces = json.encode(placements)
  name = "\"{chapter.name}\""
  tab.store(:local, "fold-away-apartment", "\{\"chapter\":{name},\"layouts\":[[{name},{pieces}]]\}")
}

// Opens the page on a layout that was saved with its pieces in just this order.
pub fn open_saved(chapter: Chapter, spots: [(Kind, Square, Facing)]) -> BrowserTab {
  tab = test_tabs.open_tab("/")
  store_layout(tab, chapter, placed(spots))
  tab.reload()
  expect tab.count(css(".footprint")) == spots.size
  tab
}

pub fn open_on_a_phone(width: Int, height: Int = 740) -> BrowserTab {
  tab = test_tabs.open_blank_tab()
  tab.add_touch_screen()
  tab.resize(width, height)
  tab.visit("/")
  tab
}

// Slides a finger from a point of an element, or else from its middle, and lifts it.
pub fn swipe(tab: BrowserTab, selector: Str, right: F64, down: F64, from: (F64, F64)? = none) {
  box = tab.bounding_box(css(selector))
  (x, y) = from else (box.width / 2.0, box.height / 2.0)
  tab.finger_down(css(selector), x, y)
  tab.finger_move(css(selector), x + right, y + down)
  tab.finger_up()
}

pub fn clock(tab: BrowserTab) -> Text { tab.texts(css(".time")).join("") }

pub fn diary_of(tab: BrowserTab) -> List<Text> {
  (headlines, details) = (tab.texts(css(".entry b")), tab.texts(css(".entry small")))
  times = tab.texts(css(".entry time"))
  List.filled_by(times.size, i => "{times[i]} {headlines[i]}. {details[i]}")
}

pub fn open_chapter(tab: BrowserTab, number: Int) {
  tab.click(css("[role=tab]:nth-child({number})"))
}

pub fn press_square(tab: BrowserTab, name: Str) { tab.click(css(".tile[data-square={name}]")) }

pub fn put(tab: BrowserTab, piece: Str, square: Str) {
  tab.click(piece)
  press_square(tab, square)
}

// Where a square is, within <main>.
pub fn middle_of(tab: BrowserTab, name: Str) -> (F64, F64) {
  box = tab.bounding_box(css(".tile[data-square={name}]"))
  main = tab.bounding_box(css("main"))
  (box.x + box.width / 2.0 - main.x, box.y + box.height / 2.0 - main.y)
}

pub fn hover_square(tab: BrowserTab, name: Str) {
  (x, y) = middle_of(tab, name)
  tab.point_at(css("main"), x, y)
}

// Moves the mouse to a point of the window.
pub fn hover_point(tab: BrowserTab, x: F64, y: F64) {
  main = tab.bounding_box(css("main"))
  tab.point_at(css("main"), x - main.x, y - main.y)
}

pub fn lift(tab: BrowserTab, selector: Str) {
  tab.hover(css(selector))
  tab.pointer_down()
}

pub fn goals_of(tab: BrowserTab) -> List<Text> { tab.texts(css(".goals b")) }

// What the list of furniture says about a piece.
pub fn status_of(tab: BrowserTab, kind: Str) -> Text {
  tab.texts(css(".piece[data-kind={kind}] small")).join("")
}

// The squares that are chalked on the floor for a piece, in order of their names.
pub fn footprint_of(tab: BrowserTab, kind: Str) -> List<Text> {
  squares_in(tab, ".footprint[data-kind={kind}]")
}

// The squares that are drawn for a move that hasn't been made.
pub fn ghost_of(tab: BrowserTab, kind: Str) -> List<Text> {
  squares_in(tab, ".ghost[data-kind={kind}]")
}

fn squares_in(tab: BrowserTab, selector: Str) -> List<Text> {
  names = ["A", "B", "C", "D", "E"].flat_map(column => [1, 2, 3, 4].map(row => "{column}{row}"))
  names.filter(name => tab.count(css("{selector} [data-square={name}]")) > 0)
}

// The pieces that have a padlock, on which the list and the room have to agree.
pub fn locked_in(tab: BrowserTab) -> List<Kind> {
  listed = Kind.all.filter(kind => tab.count(css(".piece[data-kind={kind.name}] .padlock")) == 1)
  expect listed
    == Kind.all.filter(kind => tab.count(css("#room .padlock[data-kind={kind.name}]")) == 1)
  listed
}

// Picks a piece, and locks or unlocks it.
pub fn toggle_lock(tab: BrowserTab, kind: Kind) {
  tab.click(kind.label)
  tab.click("Lock")
}

pub fn guidance(tab: BrowserTab) -> Text { tab.texts(css(".guidance")).join("") }

// The table opens across the middle of the room, which cuts off the kitchen and the tub.
pub fn arrange_badly(tab: BrowserTab) {
  put(tab, "Spring mattress", "A4")
  put(tab, "Drop-leaf table", "C3")
  tab.click("Turn")
  tab.click("Turn")
}

pub fn arrange_well(tab: BrowserTab) {
  put(tab, "Spring mattress", "A4")
  put(tab, "Drop-leaf table", "C3")
  tab.click("Turn")
}

// Everything gets done, but with a wait that costs the third star.
pub fn open_with_a_wait() -> BrowserTab {
  tab = test_tabs.open_tab("/")
  put(tab, "Spring mattress", "A4")
  put(tab, "Drop-leaf table", "B2")
  expect goals_of(tab) == ["5 of 5", "11 of 11", "17 min"]
  tab
}
