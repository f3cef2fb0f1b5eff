import ../day/errands
import ./people
import ./referee
import ./samples { Sample }

test "every chapter can be won with three stars" (chapter: Chapter) {
  expect chapter.solution().pieces.size == chapter.furniture().size
  expect Score.of_layout(chapter, chapter.solution()).stars() == 3
}

test "no chapter is won by keeping the last one's solution" (chapter: Chapter) {
  next = chapter.next() else return
  expect Score.of_layout(next, chapter.solution()).stars() < 2
}

test "furniture that's left in the hall earns no stars, though nobody waits" {
  score = Score.of_layout(:bo, Layout())
  expect score.minutes_waited() == 0 and score.stars() == 0
  expect score.misses.size == 11 and score.errand_count == 11
}

fn after_waiting(minutes: Int) -> Score {
  holdup = Holdup { errand: 0, other: 1, cause: :taken(:tub), squares: [] }
  Score {
    waits: [Wait { who: 0, from: 10, to: 10 + minutes, holdup }],
    misses: [],
    errand_count: 1,
    par: 15,
  }
}

expect after_waiting(15).stars() == 3 and after_waiting(16).stars() == 2

fn after_missing(outcomes: [Outcome]) -> Score {
  errand = people.Person.ada.schedule()[1]
  Score { ..after_waiting(0), misses: outcomes.map(outcome => Miss { who: 0, errand, outcome }) }
}

test "a missed task leaves one star, unless its piece could never be used" {
  crowded_out = Outcome.crowded_out(after_waiting(0).waits[0].holdup)
  expect after_missing([:out_of_time, crowded_out]).stars() == 1
  expect after_missing([crowded_out, :nothing_cooked(135)]).stars() == 1
  expect after_missing([crowded_out, :impossible(:not_placed)]).stars() == 0
  expect after_missing([:impossible(:hits(:tub))]).stars() == 0
  expect after_missing([:impossible(:no_way_in), :out_of_time]).stars() == 0
}

test "the stars and the goals' figures follow from the layout and the day" (sample: Sample) {
  (chapter, furnished) = (sample.chapter, sample.layout())
  day = chapter.play(furnished)
  var waited = 0, tasks = 0, done = 0
  for who, person in chapter.residents() {
    for minute in 0..errands.day_length {
      if day.activity_at(who, minute) is :waiting(_) | :heading(_, _, some(_)) { waited += 1 }
    }

    tasks += person.schedule().count(errand => errand.furniture is not none)
    done += day.spans[who].count(span => span.activity is :using(_, _, _))
  }

  score = Score.of_day(chapter, day)
  expect score.minutes_waited() == waited
  expect score.errand_count == tasks and score.misses.size == tasks - done

  home = referee.empty_home(furnished.pieces)
  goals = [
    chapter.furniture().all(kind => home.can_use(kind)),
    done == tasks,
    waited <= chapter.par,
  ]
  expect score.stars() == (goals.find(false) else 3)
}

test "a meal that's missed with its cooking costs no star of its own" (sample: Sample) {
  (chapter, furnished) = (sample.chapter, sample.layout())
  eating_anyway = chapter.residents()
    .map(person => person.schedule().map(errand => Errand { ..errand, is_meal: false }))
  expect Score.of_layout(chapter, furnished).stars()
    == Score.of_day(chapter, day.play(furnished, eating_anyway)).stars()
}

expect Chapter.all.map(chapter => chapter.par) == [0, 15, 90, 120]
