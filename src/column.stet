// A list of numbers that takes only a T for each, as long as most of them fit in one.
import ./widths { Width }

const group_size = 64

// A number that doesn't fit is kept in `large`, and marked in `small` by T's limit.
pub type Column<T: Width> {
  pub readonly small: List<T> = [],
  large: List<Int> = [],
  large_before: List<u32> = [],  // This counts the marks before each group of `small`.
}
  claim @large.size == marks<T>(@small)
  claim every number in @large { number >= T.limit }
  claim every number in @small { 0 <= number.int() <= T.limit }
  claim @large_before.size == @small.size.ceil_div(group_size)
  claim are_counted(@small, @large_before)

// The numbers that the column stands for.
pub spec fn Column.numbers<T: Width>(self) -> [Int] { numbers_in(@small, @large) }

pub fn Column.new<T: Width>() -> Column<T> {
  claim result.numbers().is_empty()

  Column<T> {}
}

pub inline fn Column.size<T: Width>(self) -> Size { @small.size }

pub inline fn Column.get<T: Width>(self, index: Int) -> Int {
  claim result == @numbers()[index]

  number = @small[index].int()
  if number < T.limit { number } else { @get_large(index) }
}

fn Column.get_large<T: Width>(self, index: Int) -> Int {
  claim 0 <= index <= @small.size and result == @large.get(marks(@small[..index]))

  group = index / group_size
  @large[@large_before[group] + marks_in(@small[group * group_size..index])]
}

inline fn marks_in<T: Width>(small: [T]) -> Int {
  small.count(number => number == T.of_int(T.limit))
}

pub inline fn Column.prefetch<T: Width>(self, index: Int) { @small.prefetch(index) }

pub inline fn Column.push<T: Width>(edit self, number: Int) {
  require number >= 0
  claim @numbers() == (old self).numbers() + [number]

  if @small.size % group_size == 0 { @large_before.push(u32(@large.size)) }
  @small.push(T.of_int(min(number, T.limit)))
  if number >= T.limit { @large.push(number) }
}

pub fn Column.append<T: Width>(edit self, more: Column<T>) {
  claim @numbers() == (old self).numbers() + more.numbers()

  @small.extend(more.small)
  @large.extend(more.large)
  count_new_groups(@small, edit @large_before)
}

// Pushes `number_of` each item.
pub inline fn Column.extend_by<T: Width, U>(edit self, items: [U], number_of: fn(U) -> Size) {
  claim @small.size == old @small.size + items.size
    and (old self).numbers().is_prefix_of(@numbers())
  claim every i, item in items { @numbers()[old @small.size + i] == number_of(item) }

  spec before = self
  first = @small.size
  @small.grow_by(items.size, 0)
  edit added = @small[first..]
  for index, item in items {
    invariant @large.size == before.large.size + marks(added[..index])
    invariant every number in @large { number >= T.limit }
    invariant every i in 0..index { added[i].int() == min(number_of(items[i]), T.limit) }
    invariant every i in 0..index {
      number_at(added, @large[before.large.size..], i) == number_of(items[i])
    }

    number = number_of(item)
    added[index] = T.of_int(min(number, T.limit))
    if number >= T.limit { @large.push(number) }
  }

  prove @small == before.small + @small[first..]
    and @large == before.large + @large[before.large.size..]
  proof joins(before.small, before.large, @small[first..], @large[before.large.size..])
  count_new_groups(@small, edit @large_before)
}

simd fn count_new_groups<T: Width>(small: [T], edit large_before: List<u32>) {
  proved require are_counted(small, large_before)
  claim large_before.size == small.size.ceil_div(group_size) and are_counted(small, large_before)

  for group in large_before.size..small.size.ceil_div(group_size) {
    count = if group == 0 {
      0
    } else {
      large_before[group - 1] + marks_in(small.chunk(group - 1, group_size))
    }

    large_before.push(u32(count))
  }
}

// The rest is for the claims, and is never compiled.

spec fn marks<T: Width>(small: [T]) -> Int { small.count(number => number.int() == T.limit) }

spec fn number_at<T: Width>(small: [T], large: [Int], index: Int) -> Int {
  number = small.get(index) else return 0
  if number.int() < T.limit { number.int() } else { large.get(marks(small[..index])) else 0 }
}

spec fn numbers_in<T: Width>(small: [T], large: [Int]) -> [Int] {
  opaque

  claim result.size == small.size
    and every i, number in result { number == number_at(small, large, i) }

  range_list(0, small.size).map(i => number_at(small, large, i))
}

spec fn are_counted<T: Width>(small: [T], large_before: [u32]) -> Bool {
  large_before.size <= small.size.ceil_div(group_size) and every group, count in large_before {
    group * group_size < small.size and count == marks(small[..group * group_size])
  }
}

proof fn joins<T: Width>(small: [T], large: [Int], more_small: [T], more_large: [Int]) {
  require large.size == marks(small), every number in small { number.int() <= T.limit }
  claim numbers_in(small + more_small, large + more_large)
    == numbers_in(small, large) + numbers_in(more_small, more_large)
}
