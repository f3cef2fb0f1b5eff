// The lives that one square of floor leads in a day.
import ../rules/floor { Square }
import ../rules/furniture { Kind }
import ./day { Day }
import ./errands { day_length }

pub data Tenancy { from: Int, to: Int, kind: Kind }

// The pieces that hold the square, in order of time.
pub fn of_square(day: Day, square: Square) -> List<Tenancy> {
  var found = List<Tenancy>()
  for index, scene in day.scenes {
    item = scene.home.items.first_where(item => item.held().has(square)) else continue
    (kind, to) = (item.piece.kind(), day.scenes.get(index + 1)?.minute else day_length)
    if found.last() is some(last) and last.kind == kind and last.to == scene.minute {
      found[found.size - 1].to = to
    } else {
      found.push(Tenancy { from: scene.minute, to, kind })
    }
  }

  found
}

// The square that the most pieces take turns on, and of those, the one that changes hands most.
pub fn busiest_square(day: Day) -> Square {
  squares = List.filled_by(floor.square_count, square => Square(square))
  busiest = squares.max_by(square => {
    tenancies = of_square(day, square)
    (Set.of(tenancies.map(tenancy => tenancy.kind)).size, tenancies.size)
  })

  busiest else floor.door
}
