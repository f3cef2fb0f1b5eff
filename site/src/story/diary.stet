// The day's troubles, told in order.
import ../day/day { Day }
import ../day/household { Detour }
import ../rules/layout { Layout }
import ./chapters { Chapter }
import ./score { Miss, Score, Wait }
import ./words { name_of }

pub type Trouble = wait | detour | miss

pub data Entry { minute: Int, who: Size, trouble: Trouble, headline: Text, detail: Text }

pub fn entries(day: Day, score: Score) -> List<Entry> {
  all = score.waits.map(wait => of_wait(day, wait))
    + day.detours.map(detour => of_detour(day, detour))
    + score.misses.map(miss => of_miss(miss))

  // The sort is stable, as the score's is, so a missed meal stays straight after its cooking.
  all.sorted_by(entry => entry.minute)
}

// No layout can make the score or the diary panic. Nothing calls this: it makes the same calls as
// the page does, so that one claim covers them.
pub fn tell_any_day(chapter: Chapter, layout: Layout) {
  claim never panics

  day = chapter.play(layout)
  score = Score.of_day(chapter, day)
  prove every wait in score.waits {
    wait.who < day.agendas.size
      and wait.holdup.fits(day.agendas[wait.who].errands, day.agendas.size)
  }

  prove every miss in score.misses {
    miss.who < day.agendas.size
      and miss.errand.furniture is not none
      and if miss.outcome is :crowded_out(holdup) { holdup.other < day.agendas.size } else { true }
  }

  _ = score.stars()
  _ = entries(day, score)
}

fn of_wait(day: Day, wait: Wait) -> Entry {
  errand = day.agendas[wait.who].errands[wait.holdup.errand]
  Entry {
    minute: wait.from,
    who: wait.who,
    trouble: :wait,
    headline: "{name_of(wait.who)} waits {words.duration(wait.minutes())} for {name_of(wait.holdup.other)}",
    detail: "Can't {errand.verb} yet: {words.reason(errand, wait.holdup, day.home_at(wait.from))}.",
  }
}

fn of_detour(day: Day, detour: Detour) -> Entry {
  errands = day.agendas[detour.who].errands
  wanted = errands[detour.holdup.errand]
  Entry {
    minute: detour.minute,
    who: detour.who,
    trouble: :detour,
    headline: "{name_of(detour.who)} goes to {errands[detour.instead].verb} instead",
    detail: "Can't {wanted.verb} yet: {words.reason(wanted, detour.holdup, day.home_at(detour.minute))}.",
  }
}

fn of_miss(miss: Miss) -> Entry {
  kind = miss.errand.furniture else panic("going out is never missed")
  detail: Text = match miss.outcome {
    :crowded_out(holdup) => "{name_of(holdup.other)} was in the way, and now it's too late."
    :impossible(fault) => words.fault_sentence(kind, fault)
    :nothing_cooked(_) => "There's nothing cooked."
    else => "Other things ran on too long."
  }

  Entry {
    minute: miss.minute(),
    who: miss.who,
    trouble: :miss,
    headline: "{name_of(miss.who)} doesn't get to {miss.errand.verb}",
    detail,
  }
}
