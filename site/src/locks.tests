import random
import test_tabs { BrowserTab, css, open_tab, wait }
import ./helpers {
  diary_of, footprint_of, goals_of, guidance, hover_square, lift, locked_in, open_chapter,
  open_with_a_wait, press_square, put, status_of, toggle_lock,
}
import ./rules/floor
import ./rules/furniture { Kind }
import ./story/chapters { Chapter }
import ./story/examples { crowded_elif }

with test_tabs

fn has_table_on_b2(tab: BrowserTab) -> Bool {
  footprint_of(tab, "table") == ["A3", "B2", "B3", "C3"]
}

test "L locks the picked piece, which changes nothing about the day, and is saved" {
  tab = open_with_a_wait()
  (goals, diary) = (goals_of(tab), diary_of(tab))
  expect locked_in(tab) == [] and tab.attribute("Lock", "aria-pressed") == "false"
  tab.press("l")
  expect tab.is_disabled("Turn") and tab.is_disabled("Take out")
  expect tab.attribute("Lock", "aria-pressed") == "true"
  expect tab.attribute("Drop-leaf table", "aria-description") == "Stored on B2, locked"
  for _ in 0..2 {
    expect locked_in(tab) == [:table] and has_table_on_b2(tab)
    expect goals_of(tab) == goals and diary_of(tab) == diary and diary != []
    tab.reload()
  }

  expect tab.is_disabled("Lock")
  tab.click(css(".part[data-kind=table]"))
  tab.press("l")
  expect locked_in(tab) == [] and not tab.is_disabled("Turn") and not tab.is_disabled("Take out")
}

type Attempt = key(Text) | click(Text) | drag(handle: Text, to: Text?)

test "trying to move, turn or remove a locked piece only says that it's locked" {
  set_time_limit(120s)
  tab = open_with_a_wait()
  tab.press("l")
  if each(false, true) { tab.click("Forecast") }
  (in_room, in_list) = (".part[data-kind=table][data-square=B2]", ".piece[data-kind=table]")
  attempts: List<Attempt> = [
    :key("left"), :key("right"), :key("up"), :key("down"), :key("r"), :key("delete"),
    :key("backspace"), :click("D3"), :click("C1"), :drag(in_room, "D3"), :drag(in_room, none),
    :drag(in_list, "D3"), :drag(in_list, none),
  ]

  for attempt in attempts {
    tab.click("Roll-up futon")
    tab.click("Drop-leaf table")
    expect guidance(tab) != "The table is locked."
    match attempt {
      :key(name) => tab.press(name)
      :click(square) => press_square(tab, square)
      :drag(handle, to) => {
        lift(tab, handle)
        if to is some(square) { hover_square(tab, square) } else { tab.hover(css("h1")) }
        expect has_table_on_b2(tab) and tab.count(css(".in-the-air")) == 0
        tab.pointer_up()
      }
    }

    expect guidance(tab) == "The table is locked." and has_table_on_b2(tab)
  }

  // None of that was a step, so this takes back the lock.
  tab.click("Undo")
  expect locked_in(tab) == [] and has_table_on_b2(tab)
}

test "a piece that another tab locks in the middle of a drag stays where it is" {
  tab = open_with_a_wait()
  lift(tab, ".piece[data-kind=table]")
  hover_square(tab, "D3")
  if each(false, true) { tab.hover(css("h1")) }
  saved = tab.stored(:local, "fold-away-apartment") else panic("two pieces were put down")
  tab.store(:local, "fold-away-apartment", saved.replace(`["bo",[]]`, `["bo",["table"]]`))
  expect locked_in(tab) == [:table]
  tab.pointer_up()
  expect guidance(tab) == "The table is locked." and has_table_on_b2(tab)
}

test "Forecast marks no squares for a locked piece" {
  tab = open_with_a_wait()
  tab.click("Forecast")
  wait(1s)
  marks = tab.count(css(".forecast-mark"))
  tab.click("Lock")
  wait(1s)
  expect tab.count(css(".forecast-mark")) == 0
  expect tab.texts(css(".forecast-note p")) == ["The table is locked."]
  tab.click("Lock")
  wait(1s)
  expect tab.count(css(".forecast-mark")) == marks and marks > 0
}

test "a lock is one step of Undo, and the next chapter has it until it's changed there" {
  tab = open_with_a_wait()
  tab.click("Lock")
  tab.click("Undo")
  expect has_table_on_b2(tab) and locked_in(tab) == []
  tab.click("Undo")
  tab.click("Drop-leaf table")
  tab.press("l")
  expect status_of(tab, "table") == "Still in the hall" and tab.is_disabled("Lock")
  for _ in 0..2 { tab.click("Redo") }
  expect has_table_on_b2(tab) and locked_in(tab) == [:table]

  open_chapter(tab, 2)
  expect locked_in(tab) == [:table]
  toggle_lock(tab, :table)
  expect locked_in(tab) == []
  open_chapter(tab, 1)
  expect locked_in(tab) == [:table]
  open_chapter(tab, 3)
  expect locked_in(tab) == []
}

// Elif brings no furniture, so she can have stars while her chapter still follows Dev's.
test "a chapter that's left with a star keeps the locks that it had then" {
  tab = open_tab("/")
  helpers.store_layout(tab, :dev, Chapter.elif.solution().placements())
  toggle_lock(tab, :piano)
  open_chapter(tab, 4)
  open_chapter(tab, 3)
  toggle_lock(tab, :piano)
  expect locked_in(tab) == []
  open_chapter(tab, 4)
  expect locked_in(tab) == [:piano]
}

test "an older save has nothing locked, and a saved lock on a piece in the hall is dropped" {
  tab = open_tab("/")
  layouts = `{"layouts":[["bo",[{"kind":"tub","anchor":5,"facing":"front"}]]]`
  tab.store(:local, "fold-away-apartment", layouts + "}")
  tab.reload()
  expect status_of(tab, "tub") == "Stored on A2" and locked_in(tab) == []
  tab.store(:local, "fold-away-apartment", layouts + `,"locks":[["bo",["table","tub"]]]}`)
  put(tab, "Drop-leaf table", "C3")
  expect status_of(tab, "table") == "Stored on C3" and locked_in(tab) == [:tub]
}

test "whatever is pressed, a piece keeps its place for as long as it's locked" {
  set_time_limit(120s)
  var rng = random.new(u64(each(0..2))), steps_while_locked = 0
  (tab, kinds) = (open_with_a_wait(), Chapter.bo.furniture())
  keys = ["l", "l", "l", "r", "left", "down", "delete", "ctrl+z", "ctrl+shift+z"]
  for _ in 0..50 {
    before = locked_in(tab).map(kind => (kind, footprint_of(tab, kind.name)))
    tab.click(kinds[rng.below(kinds.size)].label)
    match rng.below(8) {
      0 => press_square(tab, floor.name_of(rng.below(floor.square_count)))
      1 => if not tab.is_disabled("Hint") { tab.click("Hint") }
      else => tab.press(keys[rng.below(keys.size)])
    }

    for (kind, footprint) in before { expect footprint_of(tab, kind.name) == footprint }
    if before != [] { steps_while_locked += 1 }
  }

  expect steps_while_locked > 20
}

fn refuse_and_lock(tab: BrowserTab, kinds: [Kind]) {
  tab.click("No thanks")
  for kind in kinds { toggle_lock(tab, kind) }
}

// The move that's offered, and the figures that it would come to.
fn offer_of(tab: BrowserTab) -> List<Text> {
  tab.click("Suggest")
  wait(1s)
  tab.texts(css(".suggestion p:nth-child(odd)"))
}

test "each lock makes Suggest look elsewhere, until nothing that's unlocked does better" {
  set_time_limit(120s)
  tab = open_with_a_wait()
  no_wait = "After: 5 of 5 pieces, 11 of 11 tasks, 0 min of waiting."
  expect offer_of(tab) == ["Move the futon to E2, facing front.", no_wait]
  refuse_and_lock(tab, [:futon])
  expect offer_of(tab) == ["Move the table to A3, facing right.", no_wait]
  refuse_and_lock(tab, [:table])
  expect offer_of(tab)
    == ["Move the tub to E2, facing front. Move the mattress to E4, facing left.", no_wait]
  refuse_and_lock(tab, [:mattress])
  expect offer_of(tab) == [
    "Move the kitchen to E1, facing left. Move the tub to D3, facing right.",
    "After: 5 of 5 pieces, 11 of 11 tasks, 14 min of waiting.",
  ]
  refuse_and_lock(tab, [:kitchen, :tub])
  expect offer_of(tab) == ["No move of one or two unlocked pieces does better."]
}

test "taking an offer leaves the locks as they were" {
  set_time_limit(120s)
  tab = helpers.open_saved(:elif, crowded_elif)
  expect goals_of(tab) == ["7 of 7", "19 of 23", "6 h 21 min"]
  toggle_lock(tab, :mattress)
  expect offer_of(tab) == [
    "Move the kitchen to E1, facing left. Move the tub to A3, facing right.",
    "After: 7 of 7 pieces, 20 of 23 tasks, 8 h 5 min of waiting.",
  ]
  tab.click("Do it")
  expect goals_of(tab) == ["7 of 7", "20 of 23", "8 h 5 min"]
  expect locked_in(tab) == [:mattress] and status_of(tab, "mattress") == "Stored on B2"
}

test "Hint goes round a locked piece, and then says to unlock it" {
  tab = open_tab("/")
  put(tab, "Roll-up futon", "B1")
  tab.click("Lock")
  tab.click("Hint")
  expect footprint_of(tab, "mattress") == ["A4", "B4", "C4", "D4"]
  tab.click("Hint")
  expect footprint_of(tab, "table") == ["B2", "B3", "B4", "C3"]
  expect goals_of(tab) == ["5 of 5", "10 of 11", "2 h 1 min"]

  saved = tab.stored(:local, "fold-away-apartment")
  tab.click("Hint")
  expect guidance(tab) == "For another hint, unlock the futon."
  expect tab.stored(:local, "fold-away-apartment") == saved
  tab.click("Undo")
  expect status_of(tab, "table") == "Still in the hall"
  tab.click("Redo")

  toggle_lock(tab, :futon)
  tab.click("Hint")
  expect status_of(tab, "futon") == "Stored on A1" and tab.count(css(".goals .met")) == 3
}

test "Lock fits a phone, and works by touch" {
  tab = helpers.open_on_a_phone(each(320, 360, 491, 777))
  tab.tap(css(".part[data-kind=futon]"))
  tab.tap("Lock")
  tab.tap(css(".tile[data-square=B3]"))
  expect locked_in(tab) == [:futon] and guidance(tab) == "The futon is locked."

  row = ["Turn", "Take out", "Lock", "Run the day"].map(label => tab.bounding_box(label))
  for i in 1..row.size { expect row[i - 1].x + row[i - 1].width < row[i].x }
}

test "on a phone, the switch and the words of a refusal are clear of the buttons above them" {
  tab = helpers.open_on_a_phone(360)
  toggle_lock(tab, :futon)
  tab.tap(css(".tile[data-square=B3]"))
  buttons = tab.bounding_box(css(".history"))
  for name in [".forecast-switch", ".complaint"] {
    expect buttons.y + buttons.height < tab.bounding_box(css(name)).y
  }
}

test "swiping the list along by a locked piece's card isn't an attempt to move it" {
  tab = helpers.open_on_a_phone(360)
  toggle_lock(tab, :futon)
  card = css(".piece[data-kind=futon]")
  before = tab.bounding_box(card).x
  tab.finger_down(card, 40.0, 20.0)
  for x in [60.0, 90.0, 120.0] { tab.finger_move(card, x, 20.0) }
  tab.finger_up()
  expect tab.bounding_box(card).x > before
  expect guidance(tab) != "The futon is locked."
}
