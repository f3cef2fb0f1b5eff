import test_tabs { BrowserTab, css, open_tab, wait }
import ./helpers {
  footprint_of, ghost_of, goals_of, open_chapter, open_saved, open_with_a_wait, put, status_of,
}
import ./story/examples { blocked_dev, crowded_elif, stuck_elif }

with test_tabs

fn note_of(tab: BrowserTab) -> List<Text> { tab.texts(css(".suggestion p")) }

fn ask_and_wait(tab: BrowserTab) -> List<Text> {
  tab.click("Suggest")
  wait(1s)
  note_of(tab)
}

fn stars_of(tab: BrowserTab) -> Int { tab.count(css(".goals .met")) }

test "an offer is drawn and said, and nothing moves until it's taken" {
  set_time_limit(120s)
  tab = open_with_a_wait()
  tab.click("Suggest")
  expect note_of(tab) == ["Thinking about every move of one or two pieces…"]
  wait(1s)
  expect note_of(tab) == [
    "Move the futon to E2, facing front.",
    "Now: 5 of 5 pieces, 11 of 11 tasks, 17 min of waiting.",
    "After: 5 of 5 pieces, 11 of 11 tasks, 0 min of waiting.",
    "No task is saved or lost.",
  ]
  expect ghost_of(tab, "futon") == ["E2", "E3"] and tab.count(css(".ghost[data-kind], .trail")) == 2
  expect goals_of(tab) == ["5 of 5", "11 of 11", "17 min"]

  tab.click("Do it")
  expect footprint_of(tab, "futon") == ["E2", "E3"] and ghost_of(tab, "futon") == []
  expect stars_of(tab) == 3 and tab.is_disabled("Suggest") and note_of(tab) == []
  tab.click("Undo")
  expect status_of(tab, "futon") == "Stored on A1" and note_of(tab) == []
}

test "Suggest is disabled while any piece is in the hall" {
  tab = open_tab("/")
  expect tab.is_disabled("Suggest")
  put(tab, "Spring mattress", "A4")
  expect tab.is_disabled("Suggest")
  put(tab, "Drop-leaf table", "D3")
  expect not tab.is_disabled("Suggest")
}

test "a swap is one step of Undo, and when the offers run out, Hint still leads on" {
  set_time_limit(120s)
  tab = open_saved(:elif, crowded_elif)
  expect ask_and_wait(tab) == [
    "Move the futon to B2, facing back. Move the mattress to E4, facing back.",
    "Now: 7 of 7 pieces, 19 of 23 tasks, 6 h 21 min of waiting.",
    "After: 7 of 7 pieces, 21 of 23 tasks, 4 h 15 min of waiting.",
    "It saves Bo's sleep and Cleo's cooking.",
  ]
  expect ghost_of(tab, "futon") == ["B1", "B2"]
    and ghost_of(tab, "mattress") == ["E1", "E2", "E3", "E4"]
  tab.click("Do it")
  expect goals_of(tab) == ["7 of 7", "21 of 23", "4 h 15 min"]
  tab.click("Undo")
  expect [status_of(tab, "futon"), status_of(tab, "mattress")] == ["Stored on E4", "Stored on B2"]
  expect tab.is_disabled("Undo")
  tab.click("Redo")
  expect [status_of(tab, "futon"), status_of(tab, "mattress")] == ["Stored on B2", "Stored on E4"]

  expect ask_and_wait(tab) == [
    "Move the mattress to E1, facing front. Move the table to D3, facing right.",
    "Now: 7 of 7 pieces, 21 of 23 tasks, 4 h 15 min of waiting.",
    "After: 7 of 7 pieces, 23 of 23 tasks, 3 h 32 min of waiting.",
    "It saves Ada's drawing and Cleo's meal.",
  ]
  tab.click("Do it")
  expect ask_and_wait(tab)[0]
    == "Move the futon to A1, facing right. Move the piano to B2, facing front."
  tab.click("Do it")
  expect goals_of(tab) == ["7 of 7", "23 of 23", "3 h 2 min"] and stars_of(tab) == 2
  expect ask_and_wait(tab) == [
    "No move of one or two pieces does better.",
    "Try Hint, which leads to a three-star layout.",
  ]
  expect not tab.is_visible("Do it")
  for _ in 0..7 {
    if not tab.is_disabled("Hint") { tab.click("Hint") }
  }

  expect stars_of(tab) == 3 and note_of(tab) == []
}

test "offers mend a piece that can't be used, and go on to three stars" {
  set_time_limit(120s)
  tab = open_saved(:dev, blocked_dev)
  expect goals_of(tab)[0] == "6 of 7"
  expect ask_and_wait(tab)[0] == "Move the mattress to E4, facing left."
  tab.click("Do it")
  expect goals_of(tab) == ["7 of 7", "19 of 20", "2 h 40 min"]
  expect ask_and_wait(tab)[0]
    == "Move the futon to A1, facing right. Move the tub to A2, facing right."
  tab.click("Do it")
  expect goals_of(tab) == ["7 of 7", "20 of 20", "1 h 25 min"] and stars_of(tab) == 3
}

test "with a piece unusable and no offer, Suggest only denies the moves that it weighed" {
  set_time_limit(120s)
  tab = open_saved(:elif, stuck_elif)
  try_hint = "Try Hint, which leads to a three-star layout."
  expect goals_of(tab)[..2] == ["5 of 7", "17 of 23"]
  expect ask_and_wait(tab)
    == ["No move of one piece does better, and no move of two makes every piece usable.", try_hint]
  helpers.toggle_lock(tab, :futon)
  expect ask_and_wait(tab) == [
    "No move of one unlocked piece does better, and no move of two unlocked pieces makes every piece usable.",
    try_hint,
  ]
}

type Interruption = no_thanks | escape | visit | undo | turn | lock | hint | other_tab | run | wind

test "an offer or a search is dropped for good by a refusal, a change, a visit or the day" {
  set_time_limit(120s)
  (interruption, has_offer) = (each(Interruption.all), each(false, true))
  tab = open_saved(:dev, blocked_dev)
  put(tab, "Spring mattress", "E4")
  tab.click("Suggest")
  if has_offer { wait(1s) }
  expect tab.is_visible("Do it") == has_offer and note_of(tab) != []

  match interruption {
    :no_thanks => tab.click("No thanks")
    :escape => tab.press("escape")
    :visit => open_chapter(tab, 4)
    :undo => tab.click("Undo")
    :turn => {
      tab.click("Roll-up futon")
      expect note_of(tab) != []
      tab.click("Turn")
    }
    :lock => helpers.toggle_lock(tab, :futon)
    :hint => tab.click("Hint")
    :other_tab => open_tab("/").click("Hint")
    :run => tab.click("Run the day")
    :wind => tab.type("Time of day", "600")
  }

  expect note_of(tab) == []

  // Putting things back as they were doesn't bring it back.
  match interruption {
    :visit => open_chapter(tab, 3)
    :undo => tab.click("Redo")
    :turn | :lock | :hint => tab.click("Undo")
    :run | :wind => tab.click("Rearrange")
    :no_thanks | :escape | :other_tab => {}
  }

  expect note_of(tab) == []
  wait(2s)
  expect note_of(tab) == [] and tab.count(css(".ghost[data-kind]")) == 0
}

test "a search that was dropped doesn't answer for the next one" {
  set_time_limit(120s)
  tab = open_saved(:dev, blocked_dev)
  tab.click("Suggest")
  put(tab, "Spring mattress", "E4")
  expect ask_and_wait(tab)[0]
    == "Move the futon to A1, facing right. Move the tub to A2, facing right."
}

test "Undo during an offer takes back the last change, and the offer goes" {
  set_time_limit(120s)
  tab = open_with_a_wait()
  expect ask_and_wait(tab).size == 4
  tab.click("Undo")
  expect status_of(tab, "table") == "Still in the hall" and note_of(tab) == []
}

// Elif brings no furniture, so her chapter has a whole layout while it still follows Dev's.
test "looking leaves the layout, Undo, Redo and a chapter's following as they were" {
  set_time_limit(120s)
  tab = open_saved(:dev, blocked_dev)
  put(tab, "Spring mattress", "E4")
  tab.click("Undo")
  for chapter in [3, 4] {
    open_chapter(tab, chapter)
    saved = tab.stored(:local, "fold-away-apartment")
    expect ask_and_wait(tab).size == 4
    tab.click("No thanks")
    tab.press_in("Forecast", "space")
    tab.press_in("Wall bed", "enter")
    wait(1s)
    expect tab.count(css(".forecast-mark")) > 0
    tab.press_in("Forecast", "space")
    expect tab.stored(:local, "fold-away-apartment") == saved
    expect tab.is_disabled("Undo") and tab.is_disabled("Redo") == (chapter == 4)
  }

  open_chapter(tab, 3)
  tab.click("Redo")
  open_chapter(tab, 4)
  expect status_of(tab, "mattress") == "Stored on E4"
}

test "the keyboard asks for an offer and takes it, and Escape drops one before it lets go" {
  set_time_limit(120s)
  tab = open_saved(:dev, blocked_dev)
  tab.press_in("Suggest", "enter")
  wait(1s)
  tab.press_in("Do it", "enter")
  expect status_of(tab, "mattress") == "Stored on E4" and tab.is_focused("Suggest")
  tab.press("enter")
  tab.press_in("Wall bed", "enter")
  tab.press("escape")
  expect note_of(tab) == [] and not tab.is_disabled("Turn")
  tab.press("escape")
  expect tab.is_disabled("Turn")
}
