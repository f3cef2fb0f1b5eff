// The story, in which one more roommate moves in each time.
import ../day/day { Day }
import ../rules/furniture { Kind, Placement, placed }
import ../rules/layout { Layout }
import ./people { Person }

// `par` is the most minutes of waiting that still earn the third star.
pub table Chapter | newcomer: Person | par: Int {
  bo              | :bo              | 0
  cleo            | :cleo            | 15
  dev             | :dev             | 90
  elif            | :elif            | 120
}

pub fn Chapter.intro(self) -> Str {
  match self {
    :bo => "Ada had the place to herself. Now Bo is at the door with a table, and a mattress that springs out of its box."
    :cleo => "Cleo works nights and sleeps all day. Her wall bed can share its floor with the beds that are only out at night."
    :dev => "Dev has a piano and no bed, so he takes Ada's futon once she's up. It now has to lie open in daylight too."
    :elif => "Elif brings only a suitcase, and borrows the wall bed while Cleo is at work. That makes three beds out at midnight."
  }
}

pub fn Chapter.next(self) -> Chapter? { Chapter.all.get(Int(self) + 1) }

pub fn Chapter.residents(self) -> List<Person> { Person.all[..Int(@newcomer) + 1].list() }

pub fn Chapter.furniture(self) -> List<Kind> { @residents().flat_map(person => person.brings()) }

pub fn Chapter.play(self, layout: Layout) -> Day {
  claim never panics
  claim terminates
  claim result.agendas.size <= Person.all.size

  day.play(layout, @residents().map(person => person.schedule()))
}

// How Ada had things before anyone else came.
pub fn first_layout() -> Layout {
  Layout.of(placed([(:futon, 0, :front), (:kitchen, 3, :front), (:tub, 19, :back)]))
}

// One of the layouts that earn three stars.
pub fn Chapter.solution(self) -> Layout { Layout.of(@hints()) }

// Where the solution has each piece, in the order that hints give them away.
pub fn Chapter.hints(self) -> List<Placement> {
  placed(match self {
    :bo => [
      (:futon, 0, :front), (:kitchen, 3, :front), (:tub, 19, :back), (:mattress, 15, :right),
      (:table, 12, :left),
    ]
    :cleo => [
      (:wall_bed, 9, :left), (:mattress, 18, :left), (:table, 10, :right), (:futon, 5, :right),
      (:kitchen, 3, :front), (:tub, 0, :right),
    ]
    :dev => [
      (:wall_bed, 5, :right), (:mattress, 16, :back), (:table, 17, :back), (:futon, 19, :back),
      (:piano, 10, :right), (:kitchen, 4, :left), (:tub, 18, :back),
    ]
    :elif => [
      (:wall_bed, 3, :front), (:mattress, 15, :right), (:table, 10, :right), (:futon, 0, :right),
      (:piano, 13, :back), (:kitchen, 19, :back), (:tub, 5, :right),
    ]
  })
}
