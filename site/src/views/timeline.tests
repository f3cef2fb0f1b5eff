import test_tabs { BrowserTab, css, open_tab }
import ../helpers { arrange_badly, arrange_well, clock, guidance }

with test_tabs

// The minutes at which an element starts and ends.
fn extent(tab: BrowserTab, selector: Str) -> (Int, Int) {
  [x, width] = ["x", "width"].map(name => {
    share = (tab.attribute(css(selector), name) else "").strip_suffix("%")?.to_float()
    ((share else panic("it isn't a percentage")) * 14.4).round().to_int_clamped(0, 1440)
  }) else panic("there are two")

  (x, x + width)
}

// Ada is home at minute 5, beside the kitchen at 6, and has it open by 11. She cooks for 40
// minutes, steps off in the next, and has stowed it by 56.
test "a lane shows when a piece is used, and a square shows when it's held" {
  tab = open_tab("/")
  arrange_well(tab)
  tab.type("Square to follow", "E1")
  expect extent(tab, `.lane[data-person=ada] .block[x="0.76%"][data-kind=kitchen]`) == (11, 52)
  expect extent(tab, `.square-lane .block[x="0.49%"][data-kind=kitchen]`) == (7, 56)
  expect tab.count(css(".square-lane .block")) == 4
  expect tab.count(css(".lane[data-person=ada] .block")) == 6
  expect tab.count(css(".lane .waiting")) == 0 and tab.count(css(".arrow")) == 0
}

// Bo goes the long way round to the tub, is in it from minute 42, and is out again by 73.
test "a wait is drawn in the lane of whoever waits, with an arrow to the other" {
  tab = open_tab("/")
  arrange_badly(tab)
  expect tab.count(css(".lane[data-person=ada] .waiting")) == 2
  expect extent(tab, `.lane[data-person=ada] .waiting[x="3.89%"]`) == (56, 73)

  // She then waits again, at the table, for him to come out from behind it.
  expect extent(tab, `.lane[data-person=ada] .waiting[x="5.21%"]`) == (75, 80)

  // Ada's lane starts 18 pixels down, and Bo's at 46.
  arrow = tab.attribute(css(`.arrow[x="4.44%"] path`), "d") else ""
  expect arrow.starts_with("M 0 42 V 57 ")
  expect tab.count(css(".lane[data-person=bo] .miss")) == 2
  expect tab.count(css(".lane[data-person=ada] .miss")) == 0
}

test "winding the day to a wait shows it in the room, and in words" {
  tab = open_tab("/")
  arrange_badly(tab)
  tab.type("Time of day", "65")
  expect clock(tab) == "19:05"
  expect tab.texts(css(".names small")) == ["waiting for Bo", "in the bath"]
  expect guidance(tab)
    == "Ada is waiting to eat: the table would block Bo's path from the tub to the door."
  expect tab.attribute(css(".thought[data-person=ada]"), "data-for") == "bo"
  expect tab.attribute(css(".disputed"), "data-square") == "E3"
  expect tab.attribute(css(".doll[data-person=bo]"), "data-posture") == "bathing"

  tab.type("Time of day", "72")
  expect tab.texts(css(".names small")) == ["waiting for Bo", "finishing up"]

  tab.type("Time of day", "76")
  expect tab.texts(css(".names small")) == ["waiting for Bo", "stowing the tub"]
  expect guidance(tab) == "Ada is waiting to eat: the table can't open until Bo is out of the way."
  expect tab.attribute(css(".thought[data-person=ada]"), "data-for") == "bo"
  expect tab.count(css(".wanted")) == 4

  tab.type("Time of day", "480")
  expect tab.texts(css(".names small")) == ["asleep", "asleep"]
  expect tab.count(css(".part[data-kind=mattress]")) == 3 and tab.count(css(".thought")) == 0
}

test "a square that's clicked during the day is followed, and nothing moves to it" {
  tab = open_tab("/")
  arrange_well(tab)
  tab.type("Time of day", "1")
  helpers.press_square(tab, "B4")
  expect tab.texts(css(".square-lane text")) == ["table", "mattress", "table"]
  expect helpers.status_of(tab, "table") == "Stored on C3"
}

test "until a square is chosen, the one that's followed is the one with the most lives" {
  tab = open_tab("/")
  arrange_well(tab)

  // Only B4, which is square 16, is used by two pieces.
  expect tab.value("Square to follow") == "16"
}

test "the mouse winds the day from the moment that it's pressed, and the keys go on from there" {
  tab = open_tab("/")
  lanes = tab.bounding_box(css(".lanes"))
  tab.point_at(css(".lanes"), lanes.width / 2.0, 30.0)
  tab.pointer_down()
  expect clock(tab) == "06:00"
  tab.point_at(css(".lanes"), lanes.width + 5.0, -200.0)
  tab.pointer_up()
  expect clock(tab) == "18:00"
  tab.press("left")
  expect clock(tab) == "17:59"
}
