// The story, in which one more roommate moves in each time.
import ../day/day { Day }
import ../rules/floor { a1, a2, a3, a4, b4, c3, c4, d1, d3, d4, e1, e2, e4 }
import ../rules/furniture { Kind, Placement, placed }
import ../rules/layout { Layout }
import ./people { Person }

// `par` is the most minutes of waiting that still earn the third star.
pub table Chapter | newcomer: Person | par: Int {
  bo              | :bo              | 0
  cleo            | :cleo            | 15
  dev             | :dev             | 90
  elif            | :elif            | 120
}

pub fn Chapter.intro(self) -> Str {
  match self {
    :bo => "Ada had the place to herself. Now Bo is at the door with a table, and a mattress that springs out of its box."
    :cleo => "Cleo works nights and sleeps all day. Her wall bed can share its floor with the beds that are only out at night."
    :dev => "Dev has a piano and no bed, so he takes Ada's futon once she's up. It now has to lie open in daylight too."
    :elif => "Elif brings only a suitcase, and borrows the wall bed while Cleo is at work. That makes three beds out at midnight."
  }
}

pub fn Chapter.next(self) -> Chapter? { Chapter.all.get(Int(self) + 1) }

pub fn Chapter.residents(self) -> List<Person> { Person.all[..Int(@newcomer) + 1].list() }

pub fn Chapter.furniture(self) -> List<Kind> { @residents().flat_map(person => person.brings()) }

pub fn Chapter.play(self, layout: Layout) -> Day {
  claim never panics
  claim terminates
  claim result.agendas.size <= Person.all.size

  day.play(layout, @residents().map(person => person.schedule()))
}

// How Ada had things before anyone else came.
pub fn first_layout() -> Layout {
  Layout.of(placed([(:futon, a1, :front), (:kitchen, d1, :front), (:tub, e4, :back)]))
}

// One of the layouts that earn three stars.
pub fn Chapter.solution(self) -> Layout { Layout.of(@hints()) }

// Where the solution has each piece, in the order that hints give them away.
pub fn Chapter.hints(self) -> List<Placement> {
  placed(match self {
    :bo => [
      (:futon, a1, :front),
      (:kitchen, d1, :front),
      (:tub, e4, :back),
      (:mattress, a4, :right),
      (:table, c3, :left),
    ]
    :cleo => [
      (:wall_bed, e2, :left), (:mattress, d4, :left), (:table, a3, :right), (:futon, a2, :right),
      (:kitchen, d1, :front), (:tub, a1, :right),
    ]
    :dev => [
      (:wall_bed, a2, :right), (:mattress, b4, :back), (:table, c4, :back), (:futon, e4, :back),
      (:piano, a3, :right), (:kitchen, e1, :left), (:tub, d4, :back),
    ]
    :elif => [
      (:wall_bed, d1, :front), (:mattress, a4, :right), (:table, a3, :right), (:futon, a1, :right),
      (:piano, d3, :back), (:kitchen, e4, :back), (:tub, a2, :right),
    ]
  })
}
