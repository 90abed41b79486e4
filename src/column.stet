// A list of numbers that takes only a T for each, as long as most of them fit in one.
import ./widths { Width }

const group_size = 64

// A number that doesn't fit is kept in `large`, and marked in `small` by T's limit.
pub type Column<T> {
  pub readonly small: List<T> = [],
  large: List<Int> = [],
  large_before: List<u32> = [],  // This counts the marks before each group of `small`.
}

pub fn Column.new<T: Width>() -> Column<T> { Column<T> {} }

pub inline fn Column.size<T: Width>(self) -> Size { @small.size }

pub inline fn Column.get<T: Width>(self, index: Int) -> Int {
  number = @small[index].int()
  if number < T.limit { number } else { @get_large(index) }
}

fn Column.get_large<T: Width>(self, index: Int) -> Int {
  group = index / group_size
  @large[@large_before[group] + marks_in(@small[group * group_size..index])]
}

inline fn marks_in<T: Width>(small: [T]) -> Int {
  small.count(number => number == T.of_int(T.limit))
}

pub inline fn Column.prefetch<T: Width>(self, index: Int) { @small.prefetch(index) }

pub inline fn Column.push<T: Width>(edit self, number: Int) {
  require number >= 0

  if @small.size % group_size == 0 { @large_before.push(u32(@large.size)) }
  @small.push(T.of_int(min(number, T.limit)))
  if number >= T.limit { @large.push(number) }
}

pub fn Column.append<T: Width>(edit self, more: Column<T>) {
  @small.extend(more.small)
  @large.extend(more.large)
  @count_new_groups()
}

// Pushes `number_of` each item.
pub inline fn Column.extend_by<T: Width, U>(edit self, items: [U], number_of: fn(U) -> Size) {
  first = @small.size
  @small.grow_by(items.size, 0)
  edit added = @small[first..]
  for index, item in items {
    number = number_of(item)
    added[index] = T.of_int(min(number, T.limit))
    if number >= T.limit { @large.push(number) }
  }

  @count_new_groups()
}

simd fn Column.count_new_groups<T: Width>(edit self) {
  for group in @large_before.size..@small.size.ceil_div(group_size) {
    marks = if group == 0 {
      0
    } else {
      @large_before[group - 1] + marks_in(@small.chunk(group - 1, group_size))
    }

    @large_before.push(u32(marks))
  }
}
