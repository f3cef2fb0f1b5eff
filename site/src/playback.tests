import test_tabs { BrowserTab, css, open_tab, wait }
import ./helpers { put }

with test_tabs

fn clock(tab: BrowserTab) -> Text { tab.texts(css(".time")).join("") }

test "the day runs, pauses and carries on" {
  tab = open_tab("/")
  tab.set_frame_rate(10)
  expect clock(tab) == ""
  tab.click("Run the day")
  wait(2s)
  tab.click("Pause")
  paused_at = clock(tab)
  expect "18:05" < paused_at < "18:30"
  expect tab.count(css(".doll[data-person=ada]")) == 1 and tab.count(css(".doll")) == 1
  wait(2s)
  expect clock(tab) == paused_at
  tab.press("p")
  wait(1s)
  expect clock(tab) > paused_at
}

test "reaching for the furniture puts the day away, and it then starts over" {
  tab = open_tab("/")
  tab.set_frame_rate(10)
  tab.click("Run the day")
  wait(3s)
  put(tab, "Spring mattress", "A4")
  wait(1s)
  expect clock(tab) == "" and tab.count(css(".doll[data-person=ada]")) == 0
  tab.click("Run the day")
  expect clock(tab) == "18:00"
}
