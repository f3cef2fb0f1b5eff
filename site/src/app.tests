import test_tabs { BrowserTab, becomes_true, css, open_tab, wait }
import ./helpers {
  arrange_badly, arrange_well, goals_of, open_chapter, open_on_a_phone, put, status_of,
  store_layout,
}
import ./rules/layout { laid_out }
import ./story/chapters { Chapter }
import ./story/examples { crowded_elif }

with test_tabs

test "the apartment has twenty squares, and starts with Ada's things in it" {
  tab = open_tab("/")
  expect tab.count(css(".tile")) == 20 and tab.count(css(".part")) == 3
  expect tab.attribute(css(".part[data-kind=kitchen]"), "data-square") == "D1"
}

fn stars_in_tabs(tab: BrowserTab) -> List<Int> {
  [1, 2, 3, 4].map(n => Int(tab.count(css("[role=tab]:nth-child({n}) .earned"))))
}

fn run_to_the_end(tab: BrowserTab) {
  tab.set_frame_rate(10)
  tab.type("Time of day", "1400")
  tab.click("Carry on")
  wait(3s)
}

test "a good day ends by letting the next roommate in, who finds the furniture where it was" {
  set_time_limit(120s)
  tab = open_tab("/")
  arrange_well(tab)
  tab.set_frame_rate(10)
  tab.click("Run the day")
  tab.click("Fast")
  expect becomes_true(30s, () => tab.is_visible("Like clockwork"))
  tab.click("Let Cleo in")
  expect tab.is_visible("Cleo is moving in") and tab.count(css("dialog")) == 0
  expect status_of(tab, "table") == "Stored on C3"
  expect status_of(tab, "wall_bed") == "Still in the hall"
  expect tab.texts(css(".names b")) == ["Ada", "Bo", "Cleo"]
  expect stars_in_tabs(tab) == [3, 0, 0, 0] and tab.is_disabled("Undo")
}

test "the first game in README.md runs as it's shown there" {
  tab = open_tab("/")
  put(tab, "Spring mattress", "A4")
  put(tab, "Drop-leaf table", "C3")
  expect goals_of(tab) == ["5 of 5", "11 of 11", "0 min"] and stars_in_tabs(tab) == [3, 0, 0, 0]
  run_to_the_end(tab)
  expect tab.is_visible("Like clockwork")
  tab.click("Let Cleo in")
  expect tab.is_visible("Cleo is moving in")
}

test "two stars are enough to be asked to go on" {
  tab = helpers.open_with_a_wait()
  run_to_the_end(tab)
  expect tab.count(css("dialog .earned")) == 2
  expect tab.is_visible("Everyone managed, with some waiting") and tab.is_visible("Let Cleo in")
}

test "a bad day ends by going back to the furniture" {
  tab = open_tab("/")
  arrange_badly(tab)
  run_to_the_end(tab)
  expect tab.is_visible("It fits, but somebody missed out")
  expect tab.count(css("dialog button")) == 1
  tab.click("Back to the furniture")
  expect tab.count(css("dialog")) == 0 and tab.is_visible("Hint")
}

test "a day with furniture still in the hall ends with no star" {
  tab = open_tab("/")
  run_to_the_end(tab)
  expect tab.is_visible("Some furniture never came out") and tab.count(css("dialog .earned")) == 0
  expect tab.texts(css("dialog button")) == ["Back to the furniture"]
}

test "the last chapter ends the story, with nobody to let in" {
  tab = open_tab("/")
  open_chapter(tab, 4)
  while not tab.is_disabled("Hint") { tab.click("Hint") }
  expect goals_of(tab) == ["7 of 7", "23 of 23", "1 h 25 min"]
  run_to_the_end(tab)
  expect tab.is_visible("Like clockwork") and tab.count(css("dialog .earned")) == 3
  expect tab.is_visible(
    "Five people live on twenty squares, and nobody else is coming. Well folded!"
  )
  expect tab.texts(css("dialog button")) == ["Back to the furniture"]
}

test "the verdict can be dismissed, and winding to the end by hand doesn't bring it up" {
  tab = open_tab("/")
  run_to_the_end(tab)
  expect tab.count(css("dialog")) == 1
  tab.press("escape")
  tab.type("Time of day", "600")
  tab.type("Time of day", "1440")
  expect tab.count(css("dialog")) == 0
  tab.click("Run the day")
  wait(1s)
  expect tab.count(css("dialog")) == 0 and tab.is_visible("Pause")
}

test "each chapter keeps its own layout, and hints win the last one" {
  tab = open_tab("/")
  arrange_badly(tab)
  open_chapter(tab, 4)
  for _ in 0..7 {
    if not tab.is_disabled("Hint") { tab.click("Hint") }
  }

  tab.reload()
  expect tab.is_visible("Elif is moving in") and stars_in_tabs(tab) == [1, 0, 0, 3]
  open_chapter(tab, 1)
  expect status_of(tab, "table") == "Stored on C3" and tab.count(css(".piece")) == 5
}

// Elif brings no furniture, so a good enough layout for Dev wins her chapter as it stands.
test "a chapter that's won without moving anything stays won" {
  tab = open_tab("/")
  store_layout(tab, :dev, Chapter.elif.solution().placements())
  open_chapter(tab, 4)
  expect stars_in_tabs(tab) == [0, 0, 3, 3]
  open_chapter(tab, 3)
  expect stars_in_tabs(tab) == [0, 0, 3, 3]

  tab.click("Folding piano")
  tab.click("Take out")
  open_chapter(tab, 4)
  expect stars_in_tabs(tab) == [0, 0, 0, 3] and status_of(tab, "piano") == "Stored on D3"
}

test "a chapter that's only been looked at, and has no star, still follows the one before" {
  tab = open_tab("/")
  open_chapter(tab, 2)
  open_chapter(tab, 1)
  arrange_well(tab)
  open_chapter(tab, 2)
  expect status_of(tab, "table") == "Stored on C3"
}

test "a chapter stops following at its first change, even one that's undone" {
  was_changed = each(false, true)
  tab = open_tab("/")
  open_chapter(tab, 2)
  if was_changed {
    helpers.toggle_lock(tab, :futon)
    tab.click("Undo")
  }

  open_chapter(tab, 1)
  put(tab, "Spring mattress", "A4")
  open_chapter(tab, 2)
  expect status_of(tab, "mattress")
    == if was_changed { "Still in the hall" } else { "Stored on A4" }
}

type Step = open(Chapter) | hint | take_out | undo | reload

test "a chapter only loses stars by a change that's made in it" {
  set_time_limit(120s)
  (visited, edited) = (each(Chapter.all), each(Chapter.all))
  tab = open_tab("/")
  store_layout(tab, :dev, Chapter.elif.solution().placements())
  for step in [
    Step.open(visited),
    :reload,
    :open(edited),
    :take_out,
    :hint,
    :undo,
    :open(visited),
  ] {
    before = stars_in_tabs(tab)
    match step {
      :open(chapter) => open_chapter(tab, Int(chapter) + 1)
      :hint => if not tab.is_disabled("Hint") { tab.click("Hint") }
      :take_out => {
        tab.click("Roll-up futon")
        tab.press("delete")
      }
      :undo => tab.press("ctrl+z")
      :reload => tab.reload()
    }

    for number, stars in stars_in_tabs(tab) {
      is_edited = number == Int(edited) and step is :hint | :take_out | :undo
      expect is_edited or stars >= before[number]
    }
  }
}

test "a saved layout that breaks the rules loses only the pieces at fault" {
  tab = open_tab("/")
  pieces = [
    `{"kind":"futon","anchor":0,"facing":"front"}`,
    `{"kind":"tub","anchor":0,"facing":"right"}`,
    `{"kind":"kitchen","anchor":2,"facing":"front"}`,
    `{"kind":"piano","anchor":12,"facing":"front"}`,
  ]

  tab.store(:local, "fold-away-apartment", `{"layouts":[["bo",[` + pieces.join(",") + "]]]}")
  tab.reload()
  expect tab.count(css(".part")) == 1 and status_of(tab, "futon") == "Stored on A1"
}

test "a save that can't be read starts a fresh game, which is then saved as usual" {
  tab = open_tab("/")
  tab.store(:local, "fold-away-apartment", "not a save")
  tab.reload()
  expect tab.is_visible("Bo is moving in")
  expect ["futon", "kitchen", "tub"].map(kind => status_of(tab, kind))
    == ["Stored on A1", "Stored on D1", "Stored on E4"]
  put(tab, "Spring mattress", "A4")
  tab.reload()
  expect status_of(tab, "mattress") == "Stored on A4"
}

test "the instructions open and close" {
  tab = open_tab("/")
  tab.click("How to play")
  expect tab.is_visible("House rules") and tab.texts(css(".help li b")) == ["Forecast", "Suggest"]
  expect tab.texts(css(".help p b")) == ["Lock"] and tab.is_visible("Lock or unlock it")
  tab.click("Got it")
  expect not tab.is_visible("House rules")
}

test "no run of clicks and keys breaks the page" {
  set_time_limit(120s)
  tab = open_tab("/")
  tab.set_frame_rate(4)
  tab.run_random_steps(80)
}

test "the fullest chapter fits a phone, and is played by tapping" {
  tab = open_on_a_phone(360)
  open_chapter(tab, 4)
  tab.tap("Folding piano")
  tab.tap(css(".tile[data-square=B3]"))
  expect status_of(tab, "piano") == "Stored on B3"
  expect not tab.overflows_horizontally(css("html"))
}

test "Forecast and Suggest fit a phone, and work by touch" {
  set_time_limit(120s)
  tab = open_on_a_phone(360)
  store_layout(tab, :elif, laid_out(crowded_elif).placements())
  tab.tap("Suggest")
  wait(1s)
  tab.tap("Forecast")
  expect not tab.overflows_horizontally(css("html"))
  tab.tap("Do it")
  expect goals_of(tab) == ["7 of 7", "21 of 23", "4 h 15 min"]

  // A finger that goes down on the piece and slides reads the squares before it lets go.
  tab.tap("Folding piano")
  wait(1s)
  promised = tab.attribute(css(".forecast-mark[data-square=E2]"), "aria-label") else ""
  (from, to) = (helpers.middle_of(tab, "A1"), helpers.middle_of(tab, "E2"))
  tab.finger_down(css("main"), from.0, from.1)
  tab.finger_move(css("main"), to.0, to.1)
  expect tab.texts(css(".forecast-note p")) == [promised] and promised.starts_with("E2")
  tab.finger_up()
  goals = goals_of(tab)
  expect promised.ends_with(": {goals[0]} pieces, {goals[1]} tasks, {goals[2]} of waiting.")
  expect status_of(tab, "piano") == "Stored on E2"
}
