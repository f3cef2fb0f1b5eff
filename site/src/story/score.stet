// How a day went: who waited, what was missed, and the stars that it earns.
import ../day/agenda { Holdup, Outcome }
import ../day/day { Day }
import ../day/errands { Errand, Minute }
import ../rules/layout { Layout }
import ./chapters { Chapter }

pub data Wait { who: Size, from: Minute, to: Minute, holdup: Holdup }
pub data Miss { who: Size, errand: Errand, outcome: Outcome }

pub fn Wait.minutes(self) -> Int { @to - @from }

pub fn Miss.minute(self) -> Int { @outcome.time_missed(@errand) }

// Both lists are in order of time.
pub data Score { waits: List<Wait>, misses: List<Miss>, errand_count: Int, par: Int }

// Plays the layout's whole day, which takes a millisecond or two.
pub fn Score.of_layout(chapter: Chapter, layout: Layout) -> Score {
  Score.of_day(chapter, chapter.play(layout))
}

pub fn Score.of_day(chapter: Chapter, day: Day) -> Score {
  claim result.par == chapter.par

  // Every wait and every missed task is counted, and none is made up.
  claim every who, spans in day.spans {
    every span in spans {
      if span.activity is :waiting(holdup) | :heading(_, _, some(holdup)) {
        result.waits.has(Wait { who, from: span.from, to: span.to, holdup })
      }
    }
  }

  claim every wait in result.waits {
    wait.who < day.spans.size and any span in day.spans[wait.who] {
      span.from == wait.from
        and span.to == wait.to
        and span.activity is :waiting(holdup) | :heading(_, _, some(holdup))
        and holdup == wait.holdup
    }
  }

  claim every who, agenda in day.agendas {
    every index, errand in agenda.errands {
      if errand.furniture is not none and agenda.outcomes[index] != :done {
        result.misses.has(Miss { who, errand, outcome: agenda.outcomes[index] })
      }
    }
  }

  claim every miss in result.misses { is_missed(day, miss) }

  var score = Score { waits: waits_in(day), misses: [], errand_count: 0, par: chapter.par }
  for who, agenda in day.agendas {
    for index, errand in agenda.errands {
      // Going out is always possible, so it doesn't count.
      if errand.furniture is none { continue }
      score.errand_count += 1
      outcome = agenda.outcomes[index]
      if outcome != :done { score.misses.push(Miss { who, errand, outcome }) }
    }
  }

  score.misses.sort_by(miss => miss.minute())
  score
}

// In order of time.
pub fn waits_in(day: Day) -> List<Wait> {
  claim every who, spans in day.spans {
    every span in spans {
      if span.activity is :waiting(holdup) | :heading(_, _, some(holdup)) {
        result.has(Wait { who, from: span.from, to: span.to, holdup })
      }
    }
  }

  claim every wait in result {
    wait.who < day.spans.size and any span in day.spans[wait.who] {
      span.from == wait.from
        and span.to == wait.to
        and span.activity is :waiting(holdup) | :heading(_, _, some(holdup))
        and holdup == wait.holdup
    }
  }

  var waits = List<Wait>()
  for who, spans in day.spans {
    for span in spans {
      if span.activity.holdup() is some(holdup) {
        waits.push(Wait { who, from: span.from, to: span.to, holdup })
      }
    }
  }

  waits.sort_by(wait => wait.from)
  waits
}

spec fn is_missed(day: Day, miss: Miss) -> Bool {
  miss.who < day.agendas.size
    and miss.errand.furniture is not none
    and miss.outcome != :done
    and any index, errand in day.agendas[miss.who].errands {
      errand == miss.errand and day.agendas[miss.who].outcomes[index] == miss.outcome
    }
}

pub fn Score.minutes_waited(self) -> Int { @waits.sum(wait => wait.minutes()) }

// The tasks that are missed in this day but done in the other, whatever the reason for the miss.
pub fn Score.missed_unlike(self, other: Score) -> List<Miss> {
  @misses.filter(
    miss => not other.misses.any(it => it.who == miss.who and it.errand == miss.errand)
  )
}

// Each star needs the ones before it, so leaving the furniture out is no way to avoid waiting.
pub fn Score.stars(self) -> Int {
  claim 0 <= result <= 3
  claim (result >= 1) == every miss in @misses { miss.outcome is not :impossible(_) }
  claim (result >= 2) == @misses.is_empty()
  claim (result == 3) == (@misses.is_empty() and @waits.sum(wait => wait.to - wait.from) <= @par)

  if @misses.any(miss => miss.outcome is :impossible(_)) { return 0 }
  if not @misses.is_empty() { return 1 }
  if @minutes_waited() <= @par { 3 } else { 2 }
}
