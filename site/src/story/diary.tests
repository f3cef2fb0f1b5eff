// These spell the diary out again from the day itself, without the score or the page's wording.
import random
import ../day/agenda { Holdup }
import ../day/errands { Errand, day_length }
import ../day/plans
import ../scene/replay
import ./chapters { Chapter }
import ./samples { Sample }

const names: List<Text> = ["Ada", "Bo", "Cleo", "Dev", "Elif"]

fn squares_in_words(squares: [Int]) -> Text {
  var text = ""
  for i, square in squares.sorted() {
    if i > 0 {
      text.add(if i == squares.size - 1 { " and " } else { ", " })
    }

    text.add("{["A", "B", "C", "D", "E"][square % 5]}{square / 5 + 1}")
  }

  text
}

fn why(errand: Errand, holdup: Holdup, day: Day, minute: Int) -> Text {
  "Can't {errand.verb} yet: {reason_for(errand, holdup, day, minute)}."
}

fn reason_for(errand: Errand, holdup: Holdup, day: Day, minute: Int) -> Text {
  (other, wanted) = (names[holdup.other], errand.furniture?.noun else "")
  match holdup.cause {
    :taken(kind) => "{other} has the {kind.noun}"
    :floor_held(kind) => "{other} needs {squares_in_words(holdup.squares)} for the {kind.noun}"
    :way_blocked(kind) => match day.home_at(minute).items
        .first_where(item => item.piece.kind() == kind)?.pose {
      some(:stowed) => "{other} is about to open the {kind.noun} across the way"
      else => "{other} has the {kind.noun} open across the way"
    }
    :would_trap(kind) => "the {wanted} would block {other}'s path from the {kind.noun} to the door"
    :in_the_way => "the {wanted} can't open until {other} is out of the way"
  }
}

fn waits_of(day: Day, who: Size) -> List<Entry> {
  var found = List<Entry>()
  for minute in 0..day_length {
    activity = day.activity_at(who, minute)
    :waiting(holdup) | :heading(_, _, some(holdup)) = activity else continue
    if minute > 0 and day.activity_at(who, minute - 1) == activity { continue }
    var length = 1
    while minute + length < day_length and day.activity_at(who, minute + length) == activity {
      length += 1
    }

    headline = "{names[who]} waits {words.duration(length)} for {names[holdup.other]}"
    detail = why(day.agendas[who].errands[holdup.errand], holdup, day, minute)
    found.push(Entry { minute, who, trouble: :wait, headline, detail })
  }

  found
}

fn detours_of(day: Day, who: Size) -> List<Entry> {
  schedule = day.agendas[who].errands
  day.detours.filter(detour => detour.who == who).map(detour => Entry {
    minute: detour.minute,
    who,
    trouble: :detour,
    headline: "{names[who]} goes to {schedule[detour.instead].verb} instead",
    detail: why(schedule[detour.holdup.errand], detour.holdup, day, detour.minute),
  })
}

fn misses_of(day: Day, who: Size) -> List<Entry> {
  var found = List<Entry>()
  for index, errand in day.agendas[who].errands {
    piece = errand.furniture?.noun else continue
    (minute, detail): (Int, Text) = match day.agendas[who].outcomes[index] {
      :done => continue
      :pending(_) => panic("the day is over")
      :crowded_out(holdup) =>
        (errand.latest, "{names[holdup.other]} was in the way, and now it's too late.")
      :out_of_time => (errand.latest, "Other things ran on too long.")
      :nothing_cooked(_) => {
        cooking = found.last() else panic("the cooking was missed")
        expect cooking.headline == "{names[who]} doesn't get to cook"
        (cooking.minute, "There's nothing cooked.")
      }
      :impossible(:not_placed) => (errand.earliest, "The {piece} is still in the hall.")
      :impossible(:hits(other)) =>
        (errand.earliest, "The {piece} can't open, because the {other.noun} is stored in its way.")
      :impossible(:no_way_in) => (
        errand.earliest,
        "While the {piece} opens, there's no path from the door to its footprints.",
      )
    }

    headline = "{names[who]} doesn't get to {errand.verb}"
    found.push(Entry { minute, who, trouble: :miss, headline, detail })
  }

  found
}

test "the diary tells of each wait, detour and miss once, in order and with the right names" (
  sample: Sample,
) {
  day = sample.play()
  told = entries(day, Score.of_day(sample.chapter, day))
  for i in 1..told.size { expect told[i - 1].minute <= told[i].minute }
  for i, entry in told {
    if entry.detail != "There's nothing cooked." { continue }
    expect i > 0 and told[i - 1].headline == "{names[entry.who]} doesn't get to cook"
  }

  var expected = List<Entry>()
  for who in 0..day.agendas.size {
    expected.append(waits_of(day, who) + detours_of(day, who) + misses_of(day, who))
  }

  expect told.size == expected.size
  for entry in expected {
    expect told.count(it => it == entry) == expected.count(it => it == entry)
  }
}

test "a floor gives the same day and words, however its pieces came to be there" (
  sample: Sample,
  seed: u64,
) {
  (chapter, first) = (sample.chapter, sample.layout())
  var rng = random.new(seed), placements = first.placements()
  rng.shuffle(edit placements)
  var second = Layout.of(placements)
  for piece in first.pieces {
    if rng.chance(0.3) {
      second.remove(piece.kind())
      expect second.put(piece)
    }
  }

  for kind in chapter.furniture() {
    expect plans.fault_of(first, kind) == plans.fault_of(second, kind)
  }

  (one, other) = (chapter.play(first), chapter.play(second))
  expect entries(one, Score.of_day(chapter, one)) == entries(other, Score.of_day(chapter, other))
  expect one == other
}

test "anyone can be named for anyone's trouble" {
  day = Chapter.elif.play(Chapter.elif.solution())
  for who, name in names {
    index =
      day.agendas[who].errands.find_where(it => it.furniture is not none) else panic("no task")
    errand = day.agendas[who].errands[index]
    for other, culprit in names {
      for cause in [
        agenda.Cause.taken(:tub), :floor_held(:tub), :way_blocked(:tub), :would_trap(:tub),
        :in_the_way,
      ] {
        holdup = Holdup { errand: index, other, cause, squares: [6, 5] }
        miss = of_miss(Miss { who, errand, outcome: :crowded_out(holdup) })
        expect miss.headline == "{name} doesn't get to {errand.verb}"
        expect miss.detail == "{culprit} was in the way, and now it's too late."

        wait = of_wait(day, Wait { who, from: 10, to: 75, holdup })
        expect wait.headline == "{name} waits 1 h 5 min for {culprit}"
        expect wait.detail == why(errand, holdup, day, 10)
        expect of_detour(day, Detour { minute: 10, who, holdup, instead: 0 }).detail == wait.detail
      }
    }
  }
}

test "what's said of someone who's waiting names whom they're waiting for" (sample: Sample) {
  day = sample.play()
  for wait in Score.of_day(sample.chapter, day).waits {
    errand = day.agendas[wait.who].errands[wait.holdup.errand]
    expect words.status(day, wait.who, wait.from) == "waiting for {names[wait.holdup.other]}"
    for minute in wait.from..wait.to {
      reason = reason_for(errand, wait.holdup, day, minute)
      expect words.wait_in_progress(day, wait, minute)
        == "{names[wait.who]} is waiting to {errand.verb}: {reason}."
    }
  }
}

// Reads a sentence as a player would, against the room that's drawn at the end of that minute.
fn expect_true_of_the_room(sentence: Str, chapter: Chapter, day: Day, minute: Int) {
  for index, prop in replay.tableau_at(day, chapter.residents(), F64(minute) + 0.999).props {
    noun = prop.piece.kind().noun
    if sentence.contains("has the {noun} open") { expect prop.motion.openness > 0.0 }
    for who, name in names {
      if sentence.contains("{name} is about to open the {noun}") {
        expect prop.motion.openness == 0.0
        expect day.activity_at(who, minute) is :heading(_, plan, _) and plan.item == index
      }
    }
  }
}

test "what's called open is drawn open, and what's about to open is stowed with someone on the way" (
  sample: Sample,
) {
  day = sample.play()
  score = Score.of_day(sample.chapter, day)
  for entry in entries(day, score) {
    expect_true_of_the_room(entry.detail, sample.chapter, day, entry.minute)
  }

  for wait in score.waits {
    for minute in wait.from..wait.to {
      note = words.wait_in_progress(day, wait, minute)
      expect_true_of_the_room(note, sample.chapter, day, minute)
    }
  }
}
