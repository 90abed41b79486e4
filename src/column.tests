type Sample = Int where 250 <= it <= 260

test "a column gives back what it was given" (samples: List<Sample>) {
  numbers = samples.map(sample => Int(sample)).repeat(20) + [0, 1 << 56]
  var column = Column.new<u8>()
  for index, piece in numbers.chunks(50).list() {
    var more = Column.new<u8>()
    for number in piece { more.push(number) }
    if index % 2 == 0 {
      column.append(more)
    } else {
      column.extend_by(List.filled_by(piece.size, at => u8(at)), at => Size(piece[at]))
    }
  }

  expect List.filled_by(column.size(), index => column.get(index)) == numbers
}
