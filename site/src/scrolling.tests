// A swipe that scrolls does nothing else.
import test_tabs { BrowserTab, css, wait }
import ./helpers { clock, open_on_a_phone, status_of, swipe }

with test_tabs

fn has_page_scrolled(tab: BrowserTab) -> Bool { tab.bounding_box(css("main")).y < 0.0 }

test "scrolling the page from the lanes keeps the piece that's picked" {
  tab = open_on_a_phone(390, height: 800)
  tab.tap("Drop-leaf table")
  swipe(tab, ".lanes", 0.0, -200.0)
  expect has_page_scrolled(tab) and clock(tab) == ""
  swipe(tab, ".lanes", 0.0, 200.0)
  tab.tap(css(".tile[data-square=B2]"))
  expect status_of(tab, "table") == "Stored on B2"
}

test "the day runs on, with no jump, as the page is scrolled from the lanes" {
  tab = open_on_a_phone(390, height: 800)
  tab.set_frame_rate(10)
  tab.tap("Run the day")
  swipe(tab, ".lanes", 0.0, -200.0)
  wait(2s)
  expect has_page_scrolled(tab) and tab.is_visible("Pause") and "18:05" < clock(tab) < "18:30"
}

test "a tap on the lanes, or a drag along them, winds the day, even after a scroll" {
  tab = open_on_a_phone(390, height: 800)
  swipe(tab, ".lanes", 0.0, -200.0)
  tab.tap("Time of day")
  expect clock(tab) == "06:00"

  lanes = tab.bounding_box(css(".lanes"))
  tab.finger_down(css(".lanes"), 40.0, 30.0)
  tab.finger_move(css(".lanes"), 100.0, 30.0)
  expect "01:00" < clock(tab) < "03:00"
  tab.finger_move(css(".lanes"), lanes.width / 2.0, 30.0)
  tab.finger_up()
  expect clock(tab) == "06:00"
}
