import test_tabs { BrowserTab, css, open_tab }
import ./helpers { guidance, hover_point, hover_square, lift, put, status_of }

with test_tabs

test "a piece is dragged in from the list, moved, and dragged out again" {
  tab = open_tab("/")
  lift(tab, ".piece[data-kind=table]")
  hover_square(tab, "B3")
  hover_square(tab, "C3")
  expect tab.attribute(css(".part[data-kind=table]"), "data-square") == "C3"
  expect status_of(tab, "table") == "Still in the hall"
  tab.pointer_up()
  expect status_of(tab, "table") == "Stored on C3"

  lift(tab, ".part[data-kind=futon]")
  hover_square(tab, "A3")
  tab.pointer_up()
  expect status_of(tab, "futon") == "Stored on A3"

  lift(tab, ".part[data-kind=kitchen]")
  tab.hover(css("h1"))
  tab.pointer_up()
  expect status_of(tab, "kitchen") == "Still in the hall"

  for _ in 0..3 { tab.click("Undo") }
  expect status_of(tab, "table") == "Still in the hall" and tab.is_disabled("Undo")
}

test "Escape ends a drag, and letting go afterward does nothing" {
  tab = open_tab("/")
  lift(tab, ".part[data-kind=futon]")
  hover_square(tab, "A3")
  tab.press("escape")
  hover_square(tab, "B3")
  tab.pointer_up()
  expect status_of(tab, "futon") == "Stored on A1" and tab.is_disabled("Undo")
}

test "a piece that's dropped where it doesn't fit says so" {
  tab = open_tab("/")
  lift(tab, ".piece[data-kind=mattress]")
  hover_square(tab, "C3")
  expect tab.count(css(".in-the-air")) == 1
  tab.pointer_up()
  expect tab.count(css(".in-the-air")) == 0
  expect guidance(tab) == "The mattress doesn't fit on C3, whichever way it faces."
}

test "a piece that strays outside, and is dropped on the doormat, stays where it was" {
  tab = open_tab("/")
  lift(tab, ".part[data-kind=futon]")
  tab.hover(css("h1"))
  hover_square(tab, "C1")
  tab.pointer_up()
  expect status_of(tab, "futon") == "Stored on A1" and tab.is_disabled("Undo")
  expect guidance(tab) == "The doormat has to stay clear."
}

type Stop = free_square | doormat | outside

test "only a drop outside the room takes a piece out, whichever way it came" {
  set_time_limit(120s)
  handle = each(".part[data-kind=futon][data-square=A1]", ".piece[data-kind=futon]")
  last = each(Stop.all)
  tab = open_tab("/")
  for on_the_way in Stop.all {
    lift(tab, handle)
    for stop in [Stop.free_square, on_the_way, last] {
      match stop {
        :free_square => hover_square(tab, "A3")
        :doormat => hover_square(tab, "C1")
        :outside => tab.hover(css("h1"))
      }
    }

    tab.pointer_up()
    expect (status_of(tab, "futon") == "Still in the hall") == (last == :outside)
    if last == :free_square { expect status_of(tab, "futon") == "Stored on A3" }
    tab.press("ctrl+z")
    expect status_of(tab, "futon") == "Stored on A1"
  }
}

test "a click on a placed piece's card leaves it where it is" {
  tab = open_tab("/")
  put(tab, "Spring mattress", "A4")
  tab.click("Spring mattress")
  expect status_of(tab, "mattress") == "Stored on A4"
}

test "a piece can be moved onto floor that it's only showing itself off on" {
  tab = open_tab("/")
  put(tab, "Spring mattress", "A4")
  test_tabs.wait(1s)
  hover_square(tab, "B4")
  tab.pointer_down()
  tab.pointer_up()
  expect helpers.footprint_of(tab, "mattress") == ["B4", "C4", "D4", "E4"]
}

fn open_cleos_chapter(width: Int, height: Int) -> BrowserTab {
  tab = open_tab("/")
  tab.resize(width, height)
  helpers.open_chapter(tab, 2)
  tab
}

fn slip(tab: BrowserTab, x: F64, y: F64) {
  hover_point(tab, x, y)
  tab.pointer_down()
  hover_point(tab, x + 3.0, y + 3.0)
  tab.pointer_up()
}

test "a click that slips on a card only picks its piece" {
  tab = open_cleos_chapter(1280, 800)
  slip(tab, 246.0, 396.0)
  expect status_of(tab, "futon") == "Stored on A1" and tab.is_disabled("Undo")
  expect tab.attribute("Roll-up futon", "aria-pressed") == "true"
}

test "a piece that's dropped on the edge of a card goes to the hall" {
  tab = open_cleos_chapter(1280, 800)
  lift(tab, ".part[data-kind=tub]")
  hover_point(tab, 246.0, 411.0)
  tab.pointer_up()
  expect status_of(tab, "tub") == "Still in the hall"
  tab.click("Undo")
  expect status_of(tab, "tub") == "Stored on E4" and tab.is_disabled("Undo")
}
