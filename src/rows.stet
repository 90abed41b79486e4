// Searches and changes rows of 32 numbers. In a `simd fn`, each inline function here is a few
// vector instructions. Those that change one lane store the whole row, since a vector load that
// follows a narrower store has to wait for it.
import masks
import ./widths { Width }

pub const lanes = 32

// Returns `lanes` if there's no such lane.
pub inline fn first_at_least<T: Width>(row: [T; lanes], least: T) -> Int {
  claim 0 <= result <= lanes and (result == lanes or row[result].int() >= least.int())
  claim every lane in 0..result { row[lane].int() < least.int() }

  masks.bitmask_x32(lane => row[lane] >= least).trailing_zeros()
}

pub inline fn largest<T: Width>(row: [T; lanes]) -> T {
  claim result.int() == most_of(row, lanes)

  var most: T = 0
  for lane in 0..lanes { most = max(most, row[lane]) }

  most
}

pub inline fn largest_except<T: Width>(row: [T; lanes], at: Int) -> T {
  claim every lane in 0..lanes { lane == at or row[lane].int() <= result.int() }
  claim result.int() == 0
    or (result.int() > 0 and any lane in 0..lanes { lane != at and row[lane] == result })

  left_out = T.of_int(at)
  var most: T = 0
  for lane in 0..lanes {
    value = row[lane]
    most = max(most, if T.of_int(lane) == left_out { 0 } else { value })
  }

  most
}

pub inline fn largest_before<T: Width>(row: [T; lanes], at: Int) -> T {
  claim if 0 <= at <= lanes { result.int() == most_of(row, at) }

  end = T.of_int(at)
  var most: T = 0
  for lane in 0..lanes {
    invariant if at >= 0 { most.int() == most_of(row, min(lane, at)) }

    value = row[lane]
    most = max(most, if T.of_int(lane) < end { value } else { 0 })
  }

  most
}

pub inline fn set<T: Width>(edit row: [T; lanes], at: Int, value: T) {
  claim every lane in 0..lanes {
    row[lane] == if lane == at { value } else { (old row)[lane] }
  }

  chosen = T.of_int(at)
  var after = row
  for lane in 0..lanes {
    after[lane] = if T.of_int(lane) == chosen { value } else { after[lane] }
  }

  row = after
}

// Sets a lane to `value` if that's more than it has.
pub inline fn raise<T: Width>(edit row: [T; lanes], at: Int, value: T) {
  claim every lane in 0..lanes {
    row[lane].int() == max((old row)[lane].int(), if lane == at { value.int() } else { 0 })
  }

  chosen = T.of_int(at)
  var after = row
  for lane in 0..lanes {
    after[lane] = max(after[lane], if T.of_int(lane) == chosen { value } else { 0 })
  }

  row = after
}

// Raises each lane before `at` to the other row's, given that those fit in a u16.
pub inline fn raise_before<T: Width>(edit row: [u16; lanes], other: [T; lanes], at: Int) {
  proved require 0 <= at <= lanes and every lane in 0..at { 0 <= other[lane].int() <= u16.limit }
  claim most_of(row, lanes) == max(most_of(old row, lanes), most_of(other, at))

  for lane in 0..lanes {
    value = u16.wrap(other[lane].int())
    row[lane] = max(row[lane], if u16(lane) < u16(at) { value } else { 0 })
  }
}

// Puts `value` in place of `count` lanes from `at`, and moves the later ones to suit. The last lane
// stays as it is, so keep the filler for unused lanes there.
pub inline fn splice<T: Width>(edit row: [T; lanes], at: Int, count: Int, value: T) {
  require 0 <= at < lanes, 0 <= count <= 2
  claim every lane in 0..lanes {
    row[lane] == if lane == at { value } else { (old row)[spliced_from(lane, at, count)] }
  }

  before = row
  (chosen, shift) = (u32(at), u32.wrap(count - 1))  // Adding a shift of -1 is meant to wrap.
  var after = before
  for lane in 0..lanes {
    from = if u32(lane) > chosen and lane < lanes - 1 { u32(lane) +% shift } else { u32(lane) }
    moved = before[from & (lanes - 1)]
    after[lane] = if u32(lane) == chosen { value } else { moved }
  }

  row = after
}

// Moves the later lanes down. The last lane stays as it is.
pub inline fn remove<T: Width>(edit row: [T; lanes], at: Int) {
  claim every lane in 0..lanes {
    row[lane] == (old row)[if at <= lane < lanes - 1 { lane + 1 } else { lane }]
  }

  splice(edit row, at, 2, row[at + 1])
}

// Moves the lanes from `at` on to the start of another row.
pub fn move_upper<T: Width>(edit from: [T; lanes], edit to: [T; lanes], at: Int, filler: T) {
  require 0 <= at <= lanes
  claim every lane in 0..lanes {
    from[lane] == if lane < at { (old from)[lane] } else { filler }
  }

  claim every lane in 0..lanes {
    to[lane] == if lane + at < lanes { (old from)[lane + at] } else { (old to)[lane] }
  }

  for lane in at..lanes { to[lane - at] = replace(edit from[lane], filler) }
}

// The rest is for the claims, and is never compiled.

// The largest of the first `count` lanes, or 0.
pub spec fn most_of<T: Width>(row: [T; lanes], count: Int) -> Int {
  require 0 <= count <= lanes
  claim result >= 0 and every lane in 0..count { row[lane].int() <= result }
  claim result == 0 or any lane in 0..count { row[lane].int() == result }

  if count == 0 { 0 } else { max(most_of(row, count - 1), row[count - 1].int()) }
}

// The lane that a splice moves to this one.
pub spec fn spliced_from(lane: Int, at: Int, count: Int) -> Int {
  if at < lane < lanes - 1 { lane + count - 1 } else { lane }
}
