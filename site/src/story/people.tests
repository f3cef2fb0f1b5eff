import ../day/errands { clock_text }
import ./chapters { Chapter }

// Each line has the first and last times to start, the length, and whether it waits its turn.
fn timetable(person: Person) -> List<Text> {
  person.schedule().map(errand => {
    hours = "{clock_text(errand.earliest)}-{clock_text(errand.latest)}"
    length = match errand.length {
      :lasting(minutes) => "for {minutes}"
      :until(minute) => "until {clock_text(minute)}"
    }

    "{hours} {errand.furniture?.noun else "out"} {length}{if errand.is_in_turn { ", in turn" } else { "" }}"
  })
}

// The chapters' limits on waiting and the stars of saved layouts all rest on these hours.
test "the roommates keep their hours" {
  expect timetable(:ada) == [
    "18:00-18:00 out until 18:05, in turn",
    "18:05-19:30 kitchen for 40",
    "18:30-20:30 table for 65, in turn",
    "21:45-23:00 tub for 45",
    "22:45-00:45 futon until 07:00, in turn",
    "07:00-08:30 kitchen for 20",
    "09:00-10:30 table for 210",
    "12:45-18:00 out until 18:00, in turn",
  ]
  expect timetable(:bo) == [
    "18:00-18:00 out until 18:30, in turn",
    "18:30-19:45 tub for 30",
    "18:30-20:15 kitchen for 25",
    "19:00-21:00 table for 35, in turn",
    "22:00-00:00 mattress until 06:00, in turn",
    "06:00-07:15 kitchen for 20",
    "06:45-18:00 out until 18:00, in turn",
  ]
  expect timetable(:cleo) == [
    "18:00-18:00 out until 07:15, in turn",
    "07:15-08:45 tub for 35",
    "08:15-10:15 wall bed until 15:00, in turn",
    "15:00-16:00 kitchen for 30",
    "15:15-16:45 table for 35, in turn",
    "17:00-18:00 out until 18:00, in turn",
  ]
  expect timetable(:dev) == [
    "18:00-18:00 out until 20:30, in turn",
    "20:30-21:45 piano for 50",
    "20:30-22:30 tub for 25",
    "21:50-18:00 out until 08:15, in turn",
    "08:15-10:15 futon until 14:45, in turn",
    "14:45-16:15 piano for 60",
    "14:45-16:45 kitchen for 15",
    "17:15-18:00 out until 18:00, in turn",
  ]
  expect timetable(:elif) == [
    "18:00-18:00 out until 22:40, in turn",
    "22:40-00:40 wall bed until 05:00, in turn",
    "05:00-06:30 kitchen for 15",
    "05:30-18:00 out until 14:00, in turn",
    "14:00-16:30 tub for 40",
    "16:30-18:00 out until 18:00, in turn",
  ]
}

test "each meal is known to be one, and comes straight after its cooking" (person: Person) {
  schedule = person.schedule()
  for index, errand in schedule {
    expect errand.is_meal == (errand.verb == "eat")
    expect errand.is_meal == (index > 0 and schedule[index - 1].verb == "cook")
  }
}

test "everyone gives up on their bed after two hours" (person: Person) {
  nights = person.schedule().filter(errand => errand.verb == "sleep")
  expect nights.map(night => night.latest - night.earliest) == [120]
}

test "every task can be started, with furniture that has arrived by then" (chapter: Chapter) {
  for errand in chapter.residents().flat_map(person => person.schedule()) {
    expect errand.earliest <= errand.latest
    if errand.furniture is some(kind) {
      expect chapter.furniture().has(kind)
      expect errand.latest < errand.ends(errand.latest) < day_length
    }
  }
}
