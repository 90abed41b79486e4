// A list of numbers that takes only a T for each, as long as most of them fit in one.
import ./widths { Width }

const group_size = 64

// A number that doesn't fit is kept in `large`, and marked in `small` by T's limit.
pub type Column<T> {
  small: List<T> = [],
  large: List<Int> = [],
  large_before: List<u32> = [],  // This counts the marks before each group of `small`.
}

pub fn Column.new<T: Width>() -> Column<T> { Column<T> {} }

pub inline fn Column.size<T: Width>(self) -> Size { @small.size }

pub inline fn Column.get<T: Width>(self, index: Int) -> Int {
  number = @small[index].int()
  if number < T.limit { number } else { @get_large(index) }
}

fn Column.get_large<T: Width>(self, index: Int) -> Int {
  group = index / group_size
  @large[@large_before[group] + marks_in(@small[group * group_size..index])]
}

fn marks_in<T: Width>(small: [T]) -> Int { small.count(number => number == T.of_int(T.limit)) }

pub inline fn Column.prefetch<T: Width>(self, index: Int) { @small.prefetch(index) }

pub inline fn Column.push<T: Width>(edit self, number: Int) {
  require number >= 0

  if @small.size % group_size == 0 { @large_before.push(u32(@large.size)) }
  @small.push(T.of_int(min(number, T.limit)))
  if number >= T.limit { @large.push(number) }
}

pub fn Column.truncate<T: Width>(edit self, size: Size) {
  require size <= @small.size

  @large.truncate(@large.size - marks_in(@small[size..]))
  @large_before.truncate(size.ceil_div(group_size))
  @small.truncate(size)
}
