// A swipe that scrolls does nothing else.
import test_tabs { BrowserTab, css, wait }
import ./helpers { clock, open_on_a_phone, put, status_of, swipe }

with test_tabs

fn has_page_scrolled(tab: BrowserTab) -> Bool { tab.bounding_box(css("main")).y < 0.0 }

test "scrolling the page from the lanes keeps the piece that's picked" {
  tab = open_on_a_phone(390, height: 800)
  tab.tap("Drop-leaf table")
  swipe(tab, ".lanes", 0.0, -200.0)
  expect has_page_scrolled(tab) and clock(tab) == ""
  swipe(tab, ".lanes", 0.0, 200.0)
  tab.tap(css(".tile[data-square=B2]"))
  expect status_of(tab, "table") == "Stored on B2"
}

test "the day runs on, with no jump, as the page is scrolled from the lanes" {
  tab = open_on_a_phone(390, height: 800)
  tab.set_frame_rate(10)
  tab.tap("Run the day")
  swipe(tab, ".lanes", 0.0, -200.0)
  wait(2s)
  expect has_page_scrolled(tab) and tab.is_visible("Pause") and "18:05" < clock(tab) < "18:30"
}

test "a tap on the lanes, or a drag along them, winds the day, even after a scroll" {
  tab = open_on_a_phone(390, height: 800)
  swipe(tab, ".lanes", 0.0, -200.0)
  tab.tap("Time of day")
  expect clock(tab) == "06:00"

  lanes = tab.bounding_box(css(".lanes"))
  tab.finger_down(css(".lanes"), 40.0, 30.0)
  tab.finger_move(css(".lanes"), 100.0, 30.0)
  expect "01:00" < clock(tab) < "03:00"
  tab.finger_move(css(".lanes"), lanes.width / 2.0, 30.0)
  tab.finger_up()
  expect clock(tab) == "06:00"
}

const tables_card = ".piece[data-kind=table]"

fn swipe_the_list_along(tab: BrowserTab) {
  swipe(tab, tables_card, -160.0, 0.0, from: (200.0, 25.0))
}

fn has_list_scrolled(tab: BrowserTab) -> Bool { tab.bounding_box(css(tables_card)).x < 0.0 }

test "swiping the list along keeps the piece that's picked" {
  tab = open_on_a_phone(390, height: 800)
  tab.tap(css(".part[data-kind=futon]"))
  swipe_the_list_along(tab)
  expect has_list_scrolled(tab)
  tab.tap(css(".tile[data-square=A3]"))
  expect status_of(tab, "futon") == "Stored on A3"
    and status_of(tab, "table") == "Still in the hall"
}

test "the day runs on as the list, or a tablet's page, is scrolled from a card" {
  is_tablet = each(false, true)
  tab = if is_tablet {
    open_on_a_phone(768, height: 1024)
  } else {
    open_on_a_phone(390, height: 800)
  }

  tab.set_frame_rate(10)
  tab.tap("Run the day")
  if is_tablet { swipe(tab, tables_card, 0.0, -100.0) } else { swipe_the_list_along(tab) }

  wait(2s)
  expect if is_tablet { has_page_scrolled(tab) } else { has_list_scrolled(tab) }
  expect tab.is_visible("Pause") and "18:05" < clock(tab) < "18:30"
}

test "a finger drags a card's piece into the room, which puts the day away" {
  tab = open_on_a_phone(each(390, 759, 760, 768), height: 1024)
  tab.tap("Run the day")
  (x, y) = helpers.middle_of(tab, "B2")
  tab.finger_down(css(tables_card), 115.0, 25.0)
  tab.finger_move(css("main"), x, y)
  expect clock(tab) == "" and helpers.footprint_of(tab, "table").has("B2")
  tab.finger_up()
  expect status_of(tab, "table") == "Stored on B2"
}

const window_height = 600

// There's either a running day to lose, or an offer and a picked piece.
fn open_in_mid_game(width: Int, is_running: Bool) -> BrowserTab {
  tab = open_on_a_phone(width, height: window_height)
  put(tab, "Spring mattress", "A4")
  put(tab, "Drop-leaf table", "B2")
  if is_running {
    tab.click("Run the day")
  } else {
    tab.click("Suggest")
    wait(1s)
    tab.click("Roll-up futon")
  }

  expect tab.is_visible(if is_running { "Pause" } else { "Do it" })
  tab
}

// What's saved, the picked piece, the offer, the time, and whether the day is running.
fn state_of(tab: BrowserTab) -> (Text?, List<Text>) {
  (
    tab.stored(:local, "fold-away-apartment"),
    tab.texts(css(".piece[aria-pressed=true] b, .suggestion p, .time, .controls .primary")),
  )
}

// Slow, quick and slanting swipes, as how far each goes along the way that scrolls, and across it.
const swipes: List<(F64, F64)> = [(32.0, 0.0), (190.0, 0.0), (190.0, 180.0), (80.0, 80.0)]

// It goes toward the middle of the window, so that the finger stays on the screen.
fn swipe_inward(tab: BrowserTab, selector: Str, wide: F64, tall: F64) {
  tab.hover(css(selector))
  (box, main) = (tab.bounding_box(css(selector)), tab.bounding_box(css("main")))
  is_on_the_left = box.x + box.width / 2.0 < main.width / 2.0
  is_high_up = box.y + box.height / 2.0 < F64(window_height) / 2.0
  swipe(
    tab,
    selector,
    if is_on_the_left { wide } else { -wide },
    if is_high_up { tall } else { -tall },
  )
}

test "wherever a swipe scrolls the page from, it changes nothing else" {
  set_time_limit(120s)
  tab = open_in_mid_game(each(390, 768), each(false, true))
  before = state_of(tab)
  for start in [
    "[role=tab]:nth-child(2)", ".forecast-switch", ".controls .primary", ".suggestion .primary",
    ".legend", ".names select", ".lanes", ".diary li:first-child",
  ] {
    if tab.count(css(start)) == 0 { continue }
    for (along, across) in swipes {
      swipe_inward(tab, start, across, along)
      expect (start, along, across, state_of(tab)) == (start, along, across, before)
    }
  }
}

// Each starts at the edge nearest the room, so a slanting one is over the room's panel at once.
test "whichever way the list runs, a swipe that scrolls from a card changes nothing else" {
  set_time_limit(120s)
  width = each(390, 759, 760)
  tab = open_in_mid_game(width, each(false, true))
  before = state_of(tab)
  for (along, across) in swipes {
    if width < 760 {
      // Chromium takes an exact diagonal as vertical, so only a flatter one scrolls a row.
      swipe(tab, tables_card, -along, -min(across, along - 1.0), from: (210.0, 1.0))
      expect tab.bounding_box(css(tables_card)).x < 20.0
      tab.scroll_by(css(".pieces"), -2000.0, 0.0)
    } else {
      swipe(tab, ".piece[data-kind=kitchen]", across, -along, from: (233.0, 25.0))
      expect has_page_scrolled(tab)
      tab.scroll_by(css(".tray"), 0.0, -2000.0)
    }

    expect (along, across, state_of(tab)) == (along, across, before)
  }
}

test "a finger that slips on a card, and doesn't scroll, picks its piece" {
  tab = open_on_a_phone(390, height: 800)
  (right, down) = each((3.0, 3.0), (10.0, 0.0), (11.0, 12.0), (0.0, 30.0), (-80.0, 80.0))
  swipe(tab, tables_card, right, down)
  expect helpers.guidance(tab) == "Choose a square for the table."
}
