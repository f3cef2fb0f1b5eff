import test_tabs { BrowserTab, css, open_tab, wait }
import ./helpers { clock, put }

with test_tabs

test "the day runs, pauses and carries on" {
  tab = open_tab("/")
  tab.set_frame_rate(10)
  expect clock(tab) == ""
  tab.click("Run the day")
  wait(2s)
  tab.click("Pause")
  paused_at = clock(tab)
  expect "18:05" < paused_at < "18:30"
  expect tab.count(css(".doll[data-person=ada]")) == 1 and tab.count(css(".doll")) == 1
  wait(2s)
  expect clock(tab) == paused_at
  tab.press("p")
  wait(1s)
  expect clock(tab) > paused_at
}

test "reaching for the furniture puts the day away, and it then starts over" {
  tab = open_tab("/")
  tab.set_frame_rate(10)
  tab.click("Run the day")
  wait(3s)
  put(tab, "Spring mattress", "A4")
  wait(1s)
  expect clock(tab) == "" and tab.count(css(".doll[data-person=ada]")) == 0
  tab.click("Run the day")
  expect clock(tab) == "18:00"
}

test "the clock on the wall agrees with the time" {
  tab = open_tab("/")
  tab.type("Time of day", "570")
  expect clock(tab) == "03:30"
  expect 105.0 <= angle_of(tab, ".hand.hour") < 106.0
  expect 180.0 <= angle_of(tab, ".hand:not(.hour)") < 186.0
}

fn angle_of(tab: BrowserTab, hand: Str) -> F64 {
  transform = tab.attribute(css(hand), "transform") else ""
  degrees =
    transform.strip_prefix("rotate(")?.strip_suffix(")")?.to_float() else panic("it isn't turned")
  degrees - (degrees / 360.0).floor() * 360.0
}

test "people are drawn on the squares where they are" {
  tab = open_tab("/")

  // At 18:08 Ada is opening the kitchen from C2, whose center is 2.5 along and 1.5 forward.
  tab.type("Time of day", "8")
  expect tab.texts(css(".names small")) == ["opening the kitchen", "on his rounds"]
  expect tab.attribute(css(".doll"), "transform") == "translate(133.0,171.5)"
}
