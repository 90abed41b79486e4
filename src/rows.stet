// Searches and changes rows of 32 numbers. In a `simd fn`, each inline function here is a few
// vector instructions. Those that change one lane store the whole row, since a vector load that
// follows a narrower store has to wait for it.
import masks
import ./widths { Width }

pub const lanes = 32

// Returns `lanes` if there's no such lane.
pub inline fn first_at_least<T: Width>(row: [T; lanes], least: T) -> Int {
  masks.bitmask_x32(lane => row[lane] >= least).trailing_zeros()
}

pub inline fn largest<T: Width>(row: [T; lanes]) -> T {
  var most: T = 0
  for lane in 0..lanes { most = max(most, row[lane]) }
  most
}

pub inline fn largest_except<T: Width>(row: [T; lanes], at: Int) -> T {
  left_out = T.of_int(at)
  var most: T = 0
  for lane in 0..lanes {
    value = row[lane]
    most = max(most, if T.of_int(lane) == left_out { 0 } else { value })
  }

  most
}

pub inline fn largest_before<T: Width>(row: [T; lanes], at: Int) -> T {
  end = T.of_int(at)
  var most: T = 0
  for lane in 0..lanes {
    value = row[lane]
    most = max(most, if T.of_int(lane) < end { value } else { 0 })
  }

  most
}

pub inline fn set<T: Width>(edit row: [T; lanes], at: Int, value: T) {
  chosen = T.of_int(at)
  var after = row
  for lane in 0..lanes {
    after[lane] = if T.of_int(lane) == chosen { value } else { after[lane] }
  }

  row = after
}

// Sets a lane to `value` if that's more than it has.
pub inline fn raise<T: Width>(edit row: [T; lanes], at: Int, value: T) {
  chosen = T.of_int(at)
  var after = row
  for lane in 0..lanes {
    after[lane] = max(after[lane], if T.of_int(lane) == chosen { value } else { 0 })
  }

  row = after
}

// Puts `value` in place of `count` lanes from `at`, and moves the later ones to suit. The last lane
// stays as it is, so keep the filler for unused lanes there.
pub inline fn splice<T: Width>(edit row: [T; lanes], at: Int, count: Int, value: T) {
  require 0 <= at < lanes, 0 <= count <= 2

  before = row
  (chosen, shift) = (u32(at), u32.wrap(count - 1))  // Adding a shift of -1 is meant to wrap.
  var after = before
  for lane in 0..lanes {
    from = if u32(lane) > chosen and lane < lanes - 1 { u32(lane) +% shift } else { u32(lane) }
    moved = before[from & (lanes - 1)]
    after[lane] = if u32(lane) == chosen { value } else { moved }
  }

  row = after
}

// Moves the later lanes down. The last lane stays as it is.
pub inline fn remove<T: Width>(edit row: [T; lanes], at: Int) {
  splice(edit row, at, 2, row[at + 1])
}

// Moves the lanes from `at` on to the start of another row.
pub fn move_upper<T: Width>(edit from: [T; lanes], edit to: [T; lanes], at: Int, filler: T) {
  for lane in at..lanes { to[lane - at] = replace(edit from[lane], filler) }
}
