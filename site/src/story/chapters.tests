// These play whole days in layouts that nobody chose, and check them in ways of their own.
import ../day/errands { day_length }
import ../day/household { Household }
import ../rules/apartment { Apartment }
import ../rules/floor { are_neighbors, door, b1 }
import ../rules/layout { laid_out }
import ./samples { Sample }

// Nobody moves by more than a square, and only someone beside a seat sets a piece moving.
fn expect_one_minute_apart(before: Apartment, after: Apartment) {
  for who, place in after.people {
    match (before.people[who].square(), place.square()) {
      (some(from), some(to)) => { expect from == to or are_neighbors(from, to) }
      (some(square), none) | (none, some(square)) => { expect square == door }
      (none, none) => {}
    }
  }

  for item in after.items {
    if item.pose is :opening(1) | :closing(1) {
      expect after.people.any(
        place => place is :standing(square)
          and item.piece.seats.any(seat => are_neighbors(square, seat))
      )
    }
  }
}

// `patience` is the most minutes that it may take to get to a piece, stow it or get out.
fn expect_a_tidy_day(day: Day, patience: Int = 30) {
  for i in 1..day.scenes.size {
    expect_one_minute_apart(day.scenes[i - 1].home, day.scenes[i].home)
  }

  for spans in day.spans {
    var since = 0
    for i, span in spans {
      // A wait at the piece splits the way there into several spans, which count as one.
      is_same_trip =
        i > 0 and (spans[i - 1].activity, span.activity) is (:heading(_, _, _), :heading(_, _, _))
      if not is_same_trip { since = span.from }
      if span.activity is :heading(_, _, _) | :stowing(_, _) | :leaving(_) {
        expect span.to - since <= patience
      }
    }
  }

  end = day.home_at(day_length)
  expect end.people.all(place => place == :hall)
  expect end.items.all(item => item.pose == :stowed)
}

test "nobody jumps, gets stuck or leaves anything open" (sample: Sample) {
  expect_a_tidy_day(sample.play())
}

// In a rush, one piece after another can be opened and stowed in front of someone. That has been
// seen to hold them up for 36 minutes, where a jam lasts for hours.
test "nobody gets stuck in a rush either" (seed: u64) {
  (layout, schedules) = samples.rush_hour(seed)
  expect_a_tidy_day(day.play(layout, schedules), patience: 60)
}

test "four people who each want the next one's square get past each other" {
  layout = laid_out([
    (:futon, a3, :front), (:kitchen, d3, :front), (:tub, a2, :right), (:mattress, e4, :left),
    (:table, c3, :back), (:piano, b1, :front),
  ])
  expect_a_tidy_day(Chapter.elif.play(layout))
}

test "whoever is shown using a piece is in it, while it's open" (sample: Sample) {
  day = sample.play()
  for who, spans in day.spans {
    for span in spans {
      :using(errand, index, _) = span.activity else continue

      // The span's last minute is the one in which they step off.
      for minute in span.from..span.to - 1 {
        home = day.home_at(minute)
        expect home.people[who] is :seated(item, _) and item == index
        expect home.items[index].pose == :open
        expect home.items[index].piece.kind() == day.agendas[who].errands[errand].furniture
      }
    }
  }
}

test "whoever is waited for is busy with the piece that's named" (sample: Sample) {
  layout = sample.layout()
  day = sample.chapter.play(layout)
  for who, spans in day.spans {
    for span in spans {
      :waiting(holdup) = span.activity else continue
      :taken(kind) | :floor_held(kind) | :way_blocked(kind) | :would_trap(kind) =
        holdup.cause else panic("they haven't set off yet")
      expect holdup.other != who and not holdup.squares.is_empty()

      // They may have let go of it in the very minute that the wait began.
      items = [span.from - 1, span.from].filter_map(
        minute => day.activity_at(holdup.other, minute).item()
      )
      expect items.any(item => layout.pieces[item].kind() == kind)
    }
  }
}

test "skipping the quiet minutes changes nothing" (sample: Sample) {
  set_time_limit(120s)
  layout = sample.layout()
  day = sample.chapter.play(layout)
  var life = Household(layout, sample.chapter.residents().map(person => person.schedule()))
  for minute in 0..day_length {
    life.live_through(minute)
    expect day.home_at(minute) == life.home
    for who, resident in life.residents { expect day.activity_at(who, minute) == resident.activity }
  }
}
