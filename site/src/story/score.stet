// How a day went: who waited, what was missed, and the stars that it earns.
import ../day/agenda { Holdup, Outcome }
import ../day/day { Day }
import ../day/errands { Errand }

pub data Wait { who: Size, from: Int, to: Int, holdup: Holdup }
pub data Miss { who: Size, errand: Errand, outcome: Outcome }

pub fn Wait.minutes(self) -> Int { @to - @from }

// When they gave up, or when they would have started on something that was never possible.
pub fn Miss.minute(self) -> Int {
  if @outcome is :impossible(_) { @errand.earliest } else { @errand.latest }
}

// Both lists are in order of time.
pub data Score { waits: List<Wait>, misses: List<Miss>, errand_count: Int, par: Int }

pub fn Score.of(day: Day, par: Int) -> Score {
  var score = Score { waits: [], misses: [], errand_count: 0, par }
  for who, spans in day.spans {
    for span in spans {
      if span.stage is :waiting(holdup) {
        score.waits.push(Wait { who, from: span.from, to: span.to, holdup })
      }
    }
  }

  for who, agenda in day.agendas {
    for index, errand in agenda.errands {
      // Going out is always possible, so it doesn't count.
      if errand.furniture is none { continue }
      score.errand_count += 1
      outcome = agenda.outcomes[index]
      if outcome != :done { score.misses.push(Miss { who, errand, outcome }) }
    }
  }

  score.waits.sort_by(wait => wait.from)
  score.misses.sort_by(miss => miss.minute())
  score
}

pub fn Score.minutes_waited(self) -> Int { @waits.sum(wait => wait.minutes()) }

// Each star needs the ones before it, so leaving the furniture out is no way to avoid waiting.
pub fn Score.stars(self) -> Int {
  claim (result >= 2) == @misses.is_empty()
  claim (result == 3) == (@misses.is_empty() and @minutes_waited() <= @par)

  if @misses.any(miss => miss.outcome is :impossible(_)) { return 0 }
  if not @misses.is_empty() { return 1 }
  if @minutes_waited() <= @par { 3 } else { 2 }
}
