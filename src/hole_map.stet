// The holes of an area, as the claims see them. Nothing here is compiled.

// Has the size of the hole that ends at each address. A hole may be empty.
pub type HoleMap = SpecMap<Int, Int>

pub spec fn size_at(holes: HoleMap, end: Int) -> Int { holes.get(end) else 0 }

// The widest of the holes that end above `low`, and no higher than `high`.
pub spec fn widest(holes: HoleMap, low: Int, high: Int) -> Int {
  opaque

  decreases high - low
  claim result >= 0 and every end in low + 1..high + 1 { size_at(holes, end) <= result }
  claim result == 0 or any end in low + 1..high + 1 { size_at(holes, end) == result }

  if high <= low { 0 } else { max(widest(holes, low, high - 1), size_at(holes, high)) }
}

pub proof fn widest_joins(holes: HoleMap, low: Int, middle: Int, high: Int) {
  require low <= middle <= high
  claim widest(holes, low, high) == max(widest(holes, low, middle), widest(holes, middle, high))
}

pub proof fn widest_agrees(a: HoleMap, b: HoleMap, low: Int, high: Int) {
  require every end in low + 1..high + 1 { size_at(a, end) == size_at(b, end) }
  claim widest(a, low, high) == widest(b, low, high)
}

// The two have the same sizes, except for ends above `low` and no higher than `high`.
pub spec fn agree_outside(a: HoleMap, b: HoleMap, low: Int, high: Int) -> Bool {
  every end: Int { low < end <= high or size_at(a, end) == size_at(b, end) }
}

// No hole has a size below 0 or begins below 0, and no two touch.
pub spec fn are_apart(holes: HoleMap) -> Bool {
  (every end, size in holes { 0 <= size <= end }) and every end, size in holes {
    every other, _ in holes { other >= end or other < end - size }
  }
}

// No hole, even an empty one, is inside these bytes or overlaps them.
pub spec fn is_clear_of(holes: HoleMap, start: Int, end: Int) -> Bool {
  every hole_end, size in holes { hole_end <= start or hole_end - size >= end }
}

// The end of the hole that begins at an address, or that address if none does.
pub spec fn end_from(holes: HoleMap, start: Int) -> Int {
  opaque

  claim if holes.has(result) and result - size_at(holes, result) == start {
    true
  } else {
    result == start and every end, size in holes { end - size != start }
  }

  holes.keys().first_where(end => end - size_at(holes, end) == start) else start
}

// `after` has the bytes from `start` up to `end` in one hole with those that they touch.
pub spec fn is_joined(before: HoleMap, after: HoleMap, start: Int, end: Int) -> Bool {
  (low, high) = (start - size_at(before, start), end_from(before, end))
  after.get(high) == high - low and not after.has(start) and every other: Int {
    other == high or other == start or after.get(other) == before.get(other)
  }
}

// The hole with this end is large enough, and no lower one is.
pub spec fn is_first_fit(holes: HoleMap, size: Int, end: Int) -> Bool {
  widest(holes, -1, end - 1) < size <= size_at(holes, end)
}

// An area that's all free, and an empty hole at `top`, above any block.
pub spec fn one_hole(size: Size, top: Int) -> HoleMap {
  SpecMap<Int, Int>().with_entry(size, size).with_entry(top, 0)
}

// Freeing up to `end` comes to the same from `start` in one map as from `other_start` in the other.
pub spec fn joins_alike(
  holes: HoleMap,
  start: Int,
  other: HoleMap,
  other_start: Int,
  end: Int,
) -> Bool {
  start - size_at(holes, start) == other_start - size_at(other, other_start)
    and end_from(holes, end) == end_from(other, end)
    and every at: Int {
      (if at == start { none } else { holes.get(at) })
        == if at == other_start { none } else { other.get(at) }
    }
}

// The hole below a block can be removed, and freed along with the block.
pub proof fn takes_hole_below(
  first: HoleMap,
  first_start: Int,
  holes: HoleMap,
  start: Int,
  end: Int,
) {
  require are_apart(holes), is_clear_of(holes, start, end), holes.has(start), start < end
  require joins_alike(first, first_start, holes, start, end)

  spec (rest, low) = (holes.without(start), start - size_at(holes, start))
  claim are_apart(rest) and is_clear_of(rest, low, end) and 0 <= low <= start
  claim joins_alike(first, first_start, rest, low, end)

  prove are_apart(rest) and not rest.has(low)
}
