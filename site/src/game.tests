import random
import test_tabs { BrowserTab, css, open_tab }
import ./helpers { goals_of, open_chapter, put, status_of }

with test_tabs

fn take_out(tab: BrowserTab, piece: Str) {
  tab.click(piece)
  tab.click("Take out")
}

fn stars_and_waiting(tab: BrowserTab) -> (Int, Text) {
  (Int(tab.count(css(".goals .met"))), goals_of(tab)[2])
}

fn has_no_steps(tab: BrowserTab) -> Bool { tab.is_disabled("Undo") and tab.is_disabled("Redo") }

test "each chapter's steps outlast visits to another, but not a reload" {
  tab = open_tab("/")
  put(tab, "Spring mattress", "A4")
  put(tab, "Drop-leaf table", "B2")
  expect stars_and_waiting(tab) == (2, "17 min")
  tab.click("Hint")
  expect stars_and_waiting(tab) == (3, "0 min")

  open_chapter(tab, 2)
  expect has_no_steps(tab)
  take_out(tab, "Telescope tub")
  open_chapter(tab, 1)
  expect not tab.is_disabled("Undo")
  tab.click("Undo")
  expect status_of(tab, "table") == "Stored on B2" and stars_and_waiting(tab) == (2, "17 min")
  open_chapter(tab, 2)
  expect status_of(tab, "tub") == "Still in the hall"
  tab.click("Undo")
  expect status_of(tab, "tub") == "Stored on E4" and not tab.is_disabled("Redo")

  take_out(tab, "Roll-up futon")
  expect tab.is_disabled("Redo")
  open_chapter(tab, 1)
  tab.click("Redo")
  expect stars_and_waiting(tab) == (3, "0 min")

  tab.reload()
  expect has_no_steps(tab) and stars_and_waiting(tab) == (3, "0 min")
  open_chapter(tab, 2)
  expect has_no_steps(tab)
  expect ["futon", "tub", "table"].map(kind => status_of(tab, kind))
    == ["Still in the hall", "Stored on E4", "Stored on C3"]
}

test "another tab's change empties the steps of a chapter that isn't open, too" {
  first = open_tab("/")
  put(first, "Spring mattress", "A4")
  put(first, "Drop-leaf table", "B2")
  first.click("Undo")
  open_chapter(first, 2)
  take_out(first, "Telescope tub")

  take_out(open_tab("/"), "Roll-up futon")
  expect status_of(first, "futon") == "Still in the hall" and has_no_steps(first)
  open_chapter(first, 1)
  expect status_of(first, "mattress") == "Stored on A4" and has_no_steps(first)
}

// A plain account of one chapter's steps, each of which is a floor as the page showed it.
data Steps { to_undo: List<Text> = [], to_redo: List<Text> = [] }

type Move = visit | take_out | hint | undo | redo | reload | change_elsewhere

fn floor_shown(tab: BrowserTab) -> Text { tab.texts(css(".piece small")).join(", ") }

test "Undo and Redo follow the open chapter's own steps, whatever is done in between" {
  set_time_limit(120s)
  var rng = random.new(u64(each(0..4)))
  var steps = List.filled(Chapter.all.size, Steps {}), current = 0
  tab = open_tab("/")
  for _ in 0..60 {
    // A reload or another tab empties everything, so those are rare.
    move = if rng.chance(0.04) {
      [Move.reload, :change_elsewhere][rng.below(2)]
    } else {
      [Move.visit, :visit, :take_out, :hint, :undo, :undo, :redo][rng.below(7)]
    }

    before = floor_shown(tab)
    match move {
      :visit => {
        current = rng.below(Chapter.all.size)
        open_chapter(tab, current + 1)
      }
      :take_out | :hint => {
        button = if move == :hint { "Hint" } else { "Take out" }
        tab.click(["Roll-up futon", "Trunk kitchen", "Telescope tub"][rng.below(3)])
        if not tab.is_disabled(button) {
          tab.click(button)
          steps[current] = Steps { to_undo: steps[current].to_undo + [before] }
        }
      }
      :undo => {
        tab.press("ctrl+z")
        earlier = steps[current].to_undo.pop()
        if earlier is not none { steps[current].to_redo.push(before) }
        expect floor_shown(tab) == (earlier else before)
      }
      :redo => {
        tab.press("ctrl+shift+z")
        later = steps[current].to_redo.pop()
        if later is not none { steps[current].to_undo.push(before) }
        expect floor_shown(tab) == (later else before)
      }
      :reload => tab.reload()
      :change_elsewhere => {
        other = open_tab("/")
        if other.is_disabled("Hint") {
          take_out(other, "Roll-up futon")
        } else {
          other.click("Hint")
        }

        other.close()
      }
    }

    if move is :reload | :change_elsewhere { steps.fill(Steps {}) }
    expect tab.is_disabled("Undo") == steps[current].to_undo.is_empty()
    expect tab.is_disabled("Redo") == steps[current].to_redo.is_empty()
  }
}
