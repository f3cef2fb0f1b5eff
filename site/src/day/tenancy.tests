import ../story/samples { Sample }

test "a square's life has the piece that's on it at each minute" (sample: Sample, square: Square) {
  day = sample.play()
  life = of_square(day, square)
  for minute in 0..day_length {
    holders = day.home_at(minute).items.filter(item => item.held().has(square))
    expect life.filter(it => it.from <= minute < it.to).map(it => it.kind)
      == holders.map(item => item.piece.kind())
  }
}
