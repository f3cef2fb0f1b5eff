test "a wall of blocked squares can be reached, but not passed" {
  expect reachable([1, 6, 11, 16], 0).sorted() == [0, 1, 5, 6, 10, 11, 15, 16]
}

test "nobody slips between two corners" { expect reachable([1, 5], 0).sorted() == [0, 1, 5] }

test "a walk goes round what's in its way" {
  expect step_toward([1, 6], 0, 2) == 5
  expect step_toward([1, 6, 11, 16], 0, 2) is none
  expect step_toward([], 2, 2) is none
}

// Works out the length of the shortest walk by relaxing every square until nothing can change.
fn plain_distance(blocked: [Square], from: Square, to: Square) -> Int? {
  var distances = List.filled(20, 99)
  distances[from] = 0
  for _ in 0..20 {
    for a in 0..20 {
      for b in 0..20 {
        if are_neighbors(a, b) and not blocked.has(b) {
          distances[b] = min(distances[b], distances[a] + 1)
        }
      }
    }
  }

  if distances[to] < 99 { distances[to] } else { none }
}

test "each step is along a shortest walk" (blocked: [Square; 5], from: Square, to: Square) {
  if from == to or blocked.has(to) { return }
  match step_toward(blocked, from, to) {
    some(next) => {
      expect plain_distance(blocked, next, to).map(rest => rest + 1)
        == plain_distance(blocked, from, to)
    }
    none => { expect plain_distance(blocked, from, to) is none }
  }
}
