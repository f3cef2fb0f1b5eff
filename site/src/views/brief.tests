import test_tabs { css, open_tab }
import ../helpers { arrange_badly, arrange_well, clock, goals_of, open_chapter }

with test_tabs

// Ada has six tasks and Bo has five. Ada's meal and her drawing need the table, as Bo's meal does,
// and his sleep needs the mattress.
test "with furniture still in the hall, no star is earned" {
  tab = open_tab("/")
  expect goals_of(tab) == ["3 of 5", "7 of 11", "0 min"]
  expect tab.count(css(".goals .met")) == 0
  expect tab.texts(css(".entry b")) == [
    "Ada doesn't get to eat",
    "Bo doesn't get to eat",
    "Bo doesn't get to sleep",
    "Ada doesn't get to draw",
  ]
  expect tab.texts(css(".entry small"))[2] == "The mattress is still in the hall."
}

test "a good layout earns every star" {
  tab = open_tab("/")
  arrange_well(tab)
  expect goals_of(tab) == ["5 of 5", "11 of 11", "0 min"]
  expect tab.count(css(".goals .met")) == 3
  expect tab.is_visible("Nobody. The whole day runs like clockwork.")
}

test "the diary tells who waits for whom, and each line leads to its moment" {
  tab = open_tab("/")
  arrange_badly(tab)

  // Ada is at the table by 19:15, but can't open it until Bo has come out from behind it, at 19:20.
  // He has stowed the tub by 19:17, and would start cooking until 20:15. Ada sits down at 19:24,
  // and is still there by then.
  expect tab.texts(css(".entry time")) == ["18:56", "19:15", "19:17", "20:15", "20:15"]
  expect tab.texts(css(".entry b")) == [
    "Ada waits 17 min for Bo",
    "Ada waits 5 min for Bo",
    "Bo waits 59 min for Ada",
    "Bo doesn't get to cook",
    "Bo doesn't get to eat",
  ]
  expect tab.texts(css(".entry small")) == [
    "Can't eat yet: the table would block Bo's path from the tub to the door.",
    "Can't eat yet: the table can't open until Bo is out of the way.",
    "Can't cook yet: Ada needs D2 for the table.",
    "Ada was in the way, and now it's too late.",
    "There's nothing cooked.",
  ]
  expect goals_of(tab) == ["5 of 5", "9 of 11", "1 h 21 min"]
  expect tab.count(css(".goals .met")) == 1

  tab.click(css(".diary li:nth-child(3) button"))
  expect clock(tab) == "19:17"
  expect tab.attribute(css(".disputed"), "data-square") == "D2"
}

// In the last chapter's solution, Dev's piano needs a square that Cleo is cooking on.
test "someone who picks another task is in the diary, and marked on the timeline" {
  tab = open_tab("/")
  open_chapter(tab, 4)
  while not tab.is_disabled("Hint") { tab.click("Hint") }
  expect tab.texts(css(".entry.detour b")) == ["Dev goes to make coffee instead"]
  expect tab.texts(css(".entry.detour small"))
    == ["Can't practice yet: Cleo needs E3 for the kitchen."]
  expect tab.count(css(".lane .detour")) == 1
    and tab.count(css(".lane[data-person=dev] .detour")) == 1

  // Dev's lane starts 102 pixels down, and his arrows point up to Cleo's, at 74.
  expect tab.count(css(`.arrow path[d^="M 0 106 V 91 "]`)) == 2
}

test "the third goal gives each chapter's limit on waiting" {
  tab = open_tab("/")
  for index, limit in [
    "Nobody has to wait",
    "Waiting is 15 min at most",
    "Waiting is 1 h 30 min at most",
    "Waiting is 2 h at most",
  ] {
    open_chapter(tab, index + 1)
    expect tab.texts(css(".goals .aim"))[2] == limit
  }
}
