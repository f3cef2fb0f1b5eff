import ../rules/floor { a4, b4, c4, d4 }
import ../story/chapters { Chapter }
import ../story/samples { Sample }

test "the clock never skips a minute in which something moves" (chapter: Chapter) {
  day = chapter.play(chapter.solution())
  var time = 0.0, seen = Set<Int>()
  while time < F64(day_length) {
    seen.add(whole_minute(time))
    time = advance(day, time, 0.15)
  }

  expect day.scenes.all(scene => seen.has(scene.minute))
}

test "a piece opens and closes smoothly from one minute to the next" {
  day = Chapter.bo.play(Chapter.bo.solution())
  var last = List.filled(5, 0.0)
  for step in 0..400 {
    now = tableau_at(day, Chapter.bo.residents(), F64(step) / 4.0).props
      .map(it => it.motion.openness)
    for i, openness in now { expect (openness - last[i]).abs() < 0.07 }
    last = now
  }
}

test "at Bo's bedtime the mattress springs out, and then has his quilt on it" {
  (day, residents) = (Chapter.bo.play(Chapter.bo.solution()), Chapter.bo.residents())
  opening = day.scenes.first_where(scene => scene.home.items[3].pose == :opening(2))
    else panic("he goes to bed")
  mattress = tableau_at(day, residents, F64(opening.minute) + 0.5).props[3]
  expect mattress.motion == Motion { openness: 0.375, is_opening: true }
  expect mattress.squares == [a4, b4, c4, d4]

  quilts = tableau_at(day, residents, 480.0).props.map(prop => prop.quilt?.hue)
  expect quilts == [Person.ada.hue, none, none, Person.bo.hue, none]
}

test "any day can be shown, with everyone who's home and whom they're waiting for" (
  sample: Sample,
) {
  (day, residents) = (sample.play(), sample.chapter.residents())
  for scene in day.scenes {
    shown = tableau_at(day, residents, F64(scene.minute) + 0.5)
    expect shown.props.map(prop => prop.squares) == scene.home.items.map(item => item.held().list())
    for who, person in residents {
      if scene.home.people[who] == :hall { continue }
      waiting_for = if day.activity_at(who, scene.minute) is :waiting(holdup)
          | :heading(_, _, some(holdup)) {
        some(Person.all[holdup.other])
      } else {
        none
      }

      expect shown.figures.filter(it => it.person == person).map(it => it.waiting_for)
        == [waiting_for]
    }
  }
}
