// A whole day, played out ahead of time so that it can be wound forward and back.
import ../rules/apartment { Apartment }
import ../rules/layout { Layout }
import ./activity { Activity }
import ./agenda { Agenda, Holdup }
import ./errands { Errand, Minute, day_length }
import ./household { Detour, Household }

// How the apartment is from `minute` until the next scene.
pub data Scene { minute: Int, home: Apartment }

// A stretch of one resident's day, up to but not including `to`.
pub data Span { from: Minute, to: Minute, activity: Activity }

pub type Day {
  pub readonly scenes: List<Scene>,
  // These two have an entry for each resident.
  pub readonly spans: List<List<Span>>,
  pub readonly agendas: List<Agenda>,
  pub readonly detours: List<Detour>,
}
  claim not @scenes.is_empty()
  claim @spans.size == @agendas.size
  // Each wait, detour and miss names errands and people that there are.
  claim every who, spans in @spans {
    every span in spans { span.activity.fits(@agendas[who].errands, @agendas.size) }
  }
  claim every detour in @detours {
    detour.who < @agendas.size and detour.fits(@agendas[detour.who].errands, @agendas.size)
  }
  claim every agenda in @agendas { agenda.blames_only(@agendas.size) }

pub fn play(layout: Layout, schedules: [List<Errand>]) -> Day {
  // Layouts are saved, so one that panicked or hung here would do so again at each visit.
  claim never panics
  claim terminates
  claim result.agendas.size == schedules.size

  var life = Household(layout, schedules)
  var scenes = List<Scene>(), spans = List.filled(schedules.size, List<Span>())
  var minute: Minute = 0
  while minute < day_length {
    before = copy life
    life.live_through(minute)

    // Most of the day, nothing stirs. It then stays that way until somebody's alarm rings.
    next = if life == before { life.next_alarm(minute) } else { minute + 1 }
    if scenes.last() is not some(last) or last.home != life.home {
      scenes.push(Scene { minute, home: life.home })
    }

    for who, resident in life.residents { extend(edit spans[who], resident.activity, minute, next) }
    minute = next
  }

  var agendas = life.residents.map(resident => resident.agenda)
  for edit agenda in agendas { agenda.expire(day_length + 1) }
  Day { scenes, spans, agendas, detours: life.detours }
}

fn extend(edit spans: List<Span>, activity: Activity, from: Minute, to: Minute) {
  if not spans.is_empty() and spans[spans.size - 1].activity == activity {
    spans[spans.size - 1].to = to
  } else {
    spans.push(Span { from, to, activity })
  }
}

pub fn Day.scene_index(self, minute: Int) -> Size {
  max(@scenes.partition_point(scene => scene.minute <= minute), 1) - 1
}

pub fn Day.home_at(self, minute: Int) -> read Apartment { @scenes[@scene_index(minute)].home }

pub fn Day.activity_at(self, who: Size, minute: Int) -> read Activity {
  spans = @spans[who]
  spans[min(spans.partition_point(span => span.to <= minute), spans.size - 1)].activity
}
