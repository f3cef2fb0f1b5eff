import test_tabs { BrowserTab, css, open_tab }
import ./helpers { guidance, hover_point, hover_square, lift, put, status_of }

with test_tabs

test "a piece is dragged in from the list, moved, and dragged out again" {
  tab = open_tab("/")
  lift(tab, ".piece[data-kind=table]")
  hover_square(tab, "B3")
  hover_square(tab, "C3")
  expect tab.attribute(css(".part[data-kind=table]"), "data-square") == "C3"
  expect status_of(tab, "table") == "Still in the hall"
  tab.pointer_up()
  expect status_of(tab, "table") == "Stored on C3"

  lift(tab, ".part[data-kind=futon]")
  hover_square(tab, "A3")
  tab.pointer_up()
  expect status_of(tab, "futon") == "Stored on A3"

  lift(tab, ".part[data-kind=kitchen]")
  tab.hover(css("h1"))
  tab.pointer_up()
  expect status_of(tab, "kitchen") == "Still in the hall"

  for _ in 0..3 { tab.click("Undo") }
  expect status_of(tab, "table") == "Still in the hall" and tab.is_disabled("Undo")
}

test "Escape ends a drag, and letting go afterward does nothing" {
  tab = open_tab("/")
  lift(tab, ".part[data-kind=futon]")
  hover_square(tab, "A3")
  tab.press("escape")
  hover_square(tab, "B3")
  tab.pointer_up()
  expect status_of(tab, "futon") == "Stored on A1" and tab.is_disabled("Undo")
}

test "a piece that's dropped where it doesn't fit says so" {
  tab = open_tab("/")
  lift(tab, ".piece[data-kind=mattress]")
  hover_square(tab, "C3")
  expect tab.count(css(".in-the-air")) == 1
  tab.pointer_up()
  expect tab.count(css(".in-the-air")) == 0
  expect guidance(tab) == "The mattress doesn't fit on C3, whichever way it faces."
}

test "a piece that strays outside, and is dropped on the doormat, stays where it was" {
  tab = open_tab("/")
  lift(tab, ".part[data-kind=futon]")
  tab.hover(css("h1"))
  hover_square(tab, "C1")
  tab.pointer_up()
  expect status_of(tab, "futon") == "Stored on A1" and tab.is_disabled("Undo")
  expect guidance(tab) == "The doormat has to stay clear."
}

fn open_on_a_laptop() -> BrowserTab {
  tab = open_tab("/")
  tab.resize(1280, 800)
  tab
}

test "a piece that's dropped on another is refused, unless it had a square on the way" {
  tab = open_on_a_laptop()
  lift(tab, ".piece[data-kind=table]")
  hover_square(tab, "E4")
  tab.pointer_up()
  expect guidance(tab) == "The tub is already stored there."
  expect status_of(tab, "table") == "Still in the hall" and tab.is_disabled("Undo")

  lift(tab, ".piece[data-kind=table]")
  for square in ["B2", "E4"] { hover_square(tab, square) }
  tab.pointer_up()
  expect status_of(tab, "table") == "Stored on B2"
}

test "a card's piece that's dragged away without crossing the room is only picked" {
  tab = open_on_a_laptop()
  lift(tab, ".piece[data-kind=futon]")
  tab.hover(css("h1"))
  tab.pointer_up()
  expect tab.attribute("Roll-up futon", "aria-pressed") == "true"
  expect status_of(tab, "futon") == "Stored on A1" and tab.is_disabled("Undo")
}

test "a locked piece's drag is refused at the drop, even back on its card" {
  tab = open_on_a_laptop()
  helpers.toggle_lock(tab, :futon)
  lift(tab, ".piece[data-kind=futon]")
  hover_square(tab, "B3")
  expect guidance(tab) != "The futon is locked."
  tab.hover(css(".piece[data-kind=futon]"))
  tab.pointer_up()
  expect guidance(tab) == "The futon is locked." and status_of(tab, "futon") == "Stored on A1"
}

test "a drop changes nothing if another tab has just taken its square" {
  tab = open_tab("/")
  lift(tab, ".piece[data-kind=table]")
  hover_square(tab, "B2")
  put(open_tab("/"), "Roll-up futon", "B2")
  expect tab.count(css(".part[data-kind=table]")) == 0
  tab.pointer_up()
  expect guidance(tab) == "Choose a square for the table." and tab.is_disabled("Undo")
  expect status_of(tab, "futon") == "Stored on B2"
}

type Stop = free_square | doormat | outside

test "only a drop outside the room takes a piece out, whichever way it came" {
  set_time_limit(120s)
  handle = each(".part[data-kind=futon][data-square=A1]", ".piece[data-kind=futon]")
  last = each(Stop.all)
  tab = open_tab("/")
  for on_the_way in Stop.all {
    lift(tab, handle)
    for stop in [Stop.free_square, on_the_way, last] {
      match stop {
        :free_square => hover_square(tab, "A3")
        :doormat => hover_square(tab, "C1")
        :outside => tab.hover(css("h1"))
      }
    }

    tab.pointer_up()
    expect (status_of(tab, "futon") == "Still in the hall") == (last == :outside)
    if last == :free_square { expect status_of(tab, "futon") == "Stored on A3" }
    tab.press("ctrl+z")
    expect status_of(tab, "futon") == "Stored on A1"
  }
}

test "a click on a placed piece's card leaves it where it is" {
  tab = open_tab("/")
  put(tab, "Spring mattress", "A4")
  tab.click("Spring mattress")
  expect status_of(tab, "mattress") == "Stored on A4"
}

test "a piece can be moved onto floor that it's only showing itself off on" {
  tab = open_tab("/")
  put(tab, "Spring mattress", "A4")
  test_tabs.wait(1s)
  hover_square(tab, "B4")
  tab.pointer_down()
  tab.pointer_up()
  expect helpers.footprint_of(tab, "mattress") == ["B4", "C4", "D4", "E4"]
}

fn open_cleos_chapter(width: Int, height: Int) -> BrowserTab {
  tab = open_tab("/")
  tab.resize(width, height)
  helpers.open_chapter(tab, 2)
  tab
}

fn slip(tab: BrowserTab, x: F64, y: F64) {
  hover_point(tab, x, y)
  tab.pointer_down()
  hover_point(tab, x + 3.0, y + 3.0)
  tab.pointer_up()
}

test "a click that slips on a card only picks its piece" {
  tab = open_cleos_chapter(1280, 800)
  slip(tab, 246.0, 396.0)
  expect status_of(tab, "futon") == "Stored on A1" and tab.is_disabled("Undo")
  expect tab.attribute("Roll-up futon", "aria-pressed") == "true"
}

test "a piece that's dropped on the edge of a card goes to the hall" {
  tab = open_cleos_chapter(1280, 800)
  lift(tab, ".part[data-kind=tub]")
  hover_point(tab, 246.0, 411.0)
  tab.pointer_up()
  expect status_of(tab, "tub") == "Still in the hall"
  tab.click("Undo")
  expect status_of(tab, "tub") == "Stored on E4" and tab.is_disabled("Undo")
}

const windows: List<(Int, Int)> = [(390, 800), (768, 1024), (844, 390), (1280, 800), (1440, 1000)]

// Points of the window all round the room's panel, both just outside it and on the next panels.
fn points_round_the_room(tab: BrowserTab, width: Int, height: Int) -> List<(F64, F64)> {
  room = tab.bounding_box(css(".stage"))
  var points = List<(F64, F64)>()
  for gap in [2.0, 24.0] {
    for tenths in 0..=10 {
      (x, y) = (room.x + room.width * F64(tenths) / 10.0, room.y + room.height * F64(tenths) / 10.0)
      points.extend([(room.x - gap, y), (room.x + room.width + gap, y)])
      points.extend([(x, room.y - gap), (x, room.y + room.height + gap)])
    }
  }

  points.filter(((x, y)) => 0.0 < x < F64(width) and 0.0 < y < F64(height))
}

test "in any window, a piece has no square while it's held outside the room's panel" {
  set_time_limit(120s)
  (width, height) = each(windows)
  tab = open_cleos_chapter(width, height)
  tab.click("Forecast")
  for handle in [".piece[data-kind=futon]", ".part[data-kind=futon][data-square=A1]"] {
    lift(tab, handle)
    hover_square(tab, "B2")
    expect tab.count(css(".footprint[data-kind=futon]")) == 1
    for (x, y) in points_round_the_room(tab, width, height) {
      hover_point(tab, x, y)
      expect (x, y, tab.count(css(".footprint[data-kind=futon]"))) == (x, y, 0)
    }

    tab.pointer_up()
    expect status_of(tab, "futon") == "Still in the hall"
    tab.click("Undo")
  }
}

test "a piece isn't put down once the wheel has taken the room from under the pointer" {
  tab = open_cleos_chapter(1000, 600)
  lift(tab, each(".piece[data-kind=futon]", ".part[data-kind=futon]"))
  hover_square(tab, "D4")
  square = tab.bounding_box(css(".tile[data-square=D4]"))
  tab.scroll_by(css(".tile[data-square=D4]"), 0.0, 300.0)
  room = tab.bounding_box(css(".stage"))
  expect room.y + room.height < square.y
  tab.pointer_up()
  expect status_of(tab, "futon") == "Still in the hall"
}

test "in any window, a press that never leaves the list only picks its piece, locked or not" {
  set_time_limit(120s)
  (width, height) = each(windows)
  tab = open_cleos_chapter(width, height)
  helpers.toggle_lock(tab, :kitchen)
  saved = tab.stored(:local, "fold-away-apartment")
  for kind in ["futon", "kitchen", "table"] {
    card = css(".piece[data-kind={kind}]")
    box = tab.bounding_box(card)
    (right, bottom) = (box.width - 8.0, box.height - 8.0)
    for (x, y) in [(8.0, 8.0), (right, 8.0), (right, bottom)] {
      tab.press("escape")
      tab.point_at(card, x, y)
      tab.pointer_down()
      tab.point_at(card, x + 3.0, y + 3.0)
      tab.pointer_up()
      expect tab.attribute(card, "aria-pressed") == "true" and tab.count(css(".complaint")) == 0
      expect tab.stored(:local, "fold-away-apartment") == saved
    }
  }
}
