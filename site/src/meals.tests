// What the page shows of a meal whose cooking was missed.
import test_tabs { BrowserTab, css }
import ./helpers { diary_of, goals_of, open_saved }
import ./rules/floor { a1, a4, b2, b3, c3, d2, e4 }
import ./story/examples { crowded_elif }

with test_tabs

fn blocks(tab: BrowserTab, person: Str, kind: Str) -> Int {
  Int(tab.count(css(".lane[data-person={person}] .block[data-kind={kind}]")))
}

test "someone who's crowded out of the kitchen misses the meal too, and others still eat" {
  tab = open_saved(:bo, [
    (:futon, b2, :back),
    (:kitchen, d2, :front),
    (:tub, a1, :front),
    (:mattress, e4, :back),
    (:table, b3, :right),
  ])
  expect diary_of(tab).filter(line => line.starts_with("20:")) == [
    "20:15 Bo doesn't get to cook. Ada was in the way, and now it's too late.",
    "20:15 Bo doesn't get to eat. There's nothing cooked.",
  ]

  // Ada has the table once to eat, and once to draw.
  expect blocks(tab, "bo", "table") == 0 and blocks(tab, "ada", "table") == 2
  for y in [14, 23] {
    expect tab.count(css(".lane[data-person=bo] .miss[x='9.38%'][y='{y}']")) == 1
  }

  expect goals_of(tab)[..2] == ["5 of 5", "9 of 11"]
  expect tab.count(css(".goals .met")) == 1
}

test "with the kitchen in the hall, nobody eats, and the table is still drawn at" {
  tab = open_saved(:bo, [
    (:futon, a1, :front),
    (:tub, e4, :back),
    (:mattress, a4, :right),
    (:table, c3, :left),
  ])
  expect diary_of(tab) == [
    "18:05 Ada doesn't get to cook. The kitchen is still in the hall.",
    "18:05 Ada doesn't get to eat. There's nothing cooked.",
    "18:30 Bo doesn't get to cook. The kitchen is still in the hall.",
    "18:30 Bo doesn't get to eat. There's nothing cooked.",
    "06:00 Bo doesn't get to make coffee. The kitchen is still in the hall.",
    "07:00 Ada doesn't get to make coffee. The kitchen is still in the hall.",
  ]
  expect blocks(tab, "bo", "table") == 0 and blocks(tab, "ada", "table") == 1
  expect tab.texts(css(".lane .block[data-kind=table] text")) == ["drawing"]
  expect goals_of(tab)[..2] == ["4 of 5", "5 of 11"]
}

test "with the table in the hall too, a meal is put down to the table, and counted once" {
  tab = open_saved(:bo, [(:futon, a1, :front), (:tub, e4, :back), (:mattress, a4, :right)])
  expect diary_of(tab).filter(line => line.contains("to eat")) == [
    "18:30 Ada doesn't get to eat. The table is still in the hall.",
    "19:00 Bo doesn't get to eat. The table is still in the hall.",
  ]

  // Each of them still has a bath and a night's sleep.
  expect diary_of(tab).size == 7 and tab.count(css(".lane .block")) == 4
  expect goals_of(tab)[..2] == ["3 of 5", "4 of 11"]
}

test "a meal that wasn't cooked doesn't keep anyone else from their task" {
  tab = open_saved(:elif, crowded_elif)
  diary = diary_of(tab)
  expect not diary.any(line => line.contains("Dev doesn't get to make coffee"))
  expect blocks(tab, "dev", "kitchen") == 1 and blocks(tab, "cleo", "table") == 0

  cooking = diary.find_where(line => line.starts_with("16:00 Cleo doesn't get to cook."))
    else panic("she cooked")
  expect diary[cooking + 1] == "16:00 Cleo doesn't get to eat. There's nothing cooked."
}
