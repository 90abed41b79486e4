type Sample = Int where 250 <= it <= 260

test "a column gives back what it was given" (samples: List<Sample>) {
  numbers = samples.map(sample => Int(sample)).repeat(20) + [0, 1 << 56]
  var column = Column.new<u8>()
  for number in numbers { column.push(number) }
  expect List.filled_by(column.size(), index => column.get(index)) == numbers
}
