// What first fit means, byte by byte. The claims about the heap are in these terms, and nothing
// here is compiled.
part proofs/first_fit

import ./history { Act, is_asked, is_freed, is_valid }
import ./hole_map {
  HoleMap, are_apart, end_from, is_clear_of, is_first_fit, is_joined, size_at, widest,
}
import ./layout { Amount }

// What has become of a request. It has no start if it was refused. Otherwise it took the lowest
// bytes of a hole of `hole_size`, and `widest_skipped` was the widest hole below that.
pub data Fate {
  size: Amount,
  start: Size?,
  hole_size: Size = 0,
  widest_skipped: Size = 0,
  is_freed: Bool = false,
}

// Has the fate of each request that has been made in one area.
pub type Fates = SpecMap<Int, Fate>

pub spec fn no_fates() -> Fates { SpecMap<Int, Fate>() }

pub spec fn Fate.is_live(self) -> Bool { not @is_freed and @start is not none }

// The request has a block now, with this byte in it.
pub spec fn Fate.covers(self, at: Int) -> Bool {
  not @is_freed and @start is some(start) and start <= at < start + @size
}

pub spec fn is_taken(fates: Fates, at: Int) -> Bool {
  opaque
  any _, fate in fates { fate.covers(at) }
}

// How many free bytes there are in a row from an address, in an area of this size.
pub spec fn room_at(fates: Fates, area: Size, at: Int) -> Int {
  opaque

  decreases area - at
  claim result == 0 or (result > 0 and 0 <= at and at + result <= area)
  claim every byte in at..at + result { not is_taken(fates, byte) }
  claim at < 0 or at + result >= area or is_taken(fates, at + result)

  if 0 <= at < area and not is_taken(fates, at) { 1 + room_at(fates, area, at + 1) } else { 0 }
}

pub spec fn lowest_fit(fates: Fates, area: Size, size: Int) -> Int? {
  opaque

  claim if result is some(start) { 0 <= start < area and room_at(fates, area, start) >= size }
  claim every at in 0..(result else area) { room_at(fates, area, at) < size }

  range_list(0, area).find_where(at => room_at(fates, area, at) >= size)
}

// The widest hole that begins below an address.
pub spec fn widest_below(fates: Fates, area: Size, at: Int) -> Int {
  opaque

  decreases at
  claim 0 <= result <= area and every low in 0..at { room_at(fates, area, low) <= result }
  claim result == 0 or any low in 0..at { room_at(fates, area, low) == result }

  if at <= 0 {
    0
  } else {
    max(widest_below(fates, area, at - 1), room_at(fates, area, at - 1))
  }
}

pub spec fn fate_of(fates: Fates, area: Size, size: Amount) -> Fate {
  start = lowest_fit(fates, area, size) else return Fate { size, start: none }
  Fate {
    size,
    start: Size(start),
    hole_size: Size(room_at(fates, area, start)),
    widest_skipped: Size(widest_below(fates, area, start)),
  }
}

pub spec fn after(fates: Fates, area: Size, act: Act) -> Fates {
  if not (0 <= act.request <= u32.max_value() and 1 <= act.size <= 1 << 56) { return fates }
  if not act.is_free {
    return fates.with_entry(act.request, fate_of(fates, area, Amount(act.size)))
  }

  fate = fates.get(act.request) else return fates
  fates.with_entry(act.request, Fate { ..fate, is_freed: true })
}

// Runs steps on an empty area.
pub spec fn run(acts: [Act], area: Size) -> Fates {
  opaque
  last = acts.last() else return no_fates()
  after(run(acts[..acts.size - 1], area), area, last)
}

// No block has gone higher than this, and one has gone that high.
pub spec fn is_reach(fates: Fates, reach: Int) -> Bool {
  opaque
  (every _, fate in fates {
    if fate.start is some(start) { start + fate.size <= reach }
  })
    and (reach == 0
      or any _, fate in fates { fate.start is some(start) and start + fate.size == reach })
}

pub spec fn refuses_nothing(fates: Fates) -> Bool {
  every _, fate in fates { fate.start is not none }
}

// Each block is inside the area, and no two live ones share a byte.
pub spec fn are_separate(fates: Fates, area: Size) -> Bool {
  opaque
  (every _, fate in fates {
    if fate.start is some(start) {
      fate.size <= fate.hole_size <= area - start and fate.widest_skipped < fate.size
    }
  })
    and every id, fate in fates {
      every other_id, other in fates {
        if id != other_id
            and not fate.is_freed
            and not other.is_freed
            and fate.start is some(a)
            and other.start is some(b) {
          a + fate.size <= b or b + other.size <= a
        }
      }
    }
}

// Whatever the steps are, no two blocks share a byte.
pub proof fn no_byte_is_shared(acts: [Act], area: Size) {
  decreases acts.size
  claim are_separate(run(acts, area), area)

  if acts.size > 0 {
    no_byte_is_shared(acts[..acts.size - 1], area)
    stay_separate(run(acts[..acts.size - 1], area), area, acts[acts.size - 1])
  }
}

// A request is refused only if a block is in its way at every address.
pub proof fn a_refusal_is_forced(fates: Fates, area: Size, size: Amount) {
  require fate_of(fates, area, size).start is none
  claim every at in 0..area - size + 1 {
    any byte in at..at + size { is_taken(fates, byte) }
  }
}
