// Lemmas about first fit, and about the map of holes that stands for an area's free bytes.
part of first_fit

pub proof fn runs_one_more(acts: [Act], area: Size, count: Int) {
  require 0 <= count < acts.size
  claim identical(run(acts[..count + 1], area), after(run(acts[..count], area), area, acts[count]))
}

// A live block has every byte from its start to its end.
pub proof fn is_clear_at(fates: Fates, area: Size, at: Int) {
  claim every _, fate in fates {
    if not fate.is_freed and fate.start is some(start) and room_at(fates, area, at) > 0 {
      start + fate.size <= at or at + room_at(fates, area, at) <= start
    }
  }
}

proof fn stay_separate(fates: Fates, area: Size, act: Act) {
  require are_separate(fates, area)
  claim are_separate(after(fates, area, act), area)

  if lowest_fit(fates, area, act.size) is some(start) { is_clear_at(fates, area, start) }
}

// The fates are those of the requests that were made, and say which have been freed.
pub proof fn has_each_request(acts: [Act], area: Size) {
  require is_valid(acts)
  decreases acts.size
  claim every id: Int { run(acts, area).has(id) == is_asked(acts, id) }
  claim every id, fate in run(acts, area) { fate.is_freed == is_freed(acts, id) }
  claim every act in acts {
    run(acts, area).get(act.request) is some(fate) and fate.size == act.size
  }

  if acts.size > 0 {
    (earlier, last) = (acts[..acts.size - 1], acts[acts.size - 1])
    history.grows_valid(earlier, last)
    has_each_request(earlier, area)
  }
}

// Later steps may free a block, but they never change where it landed or what it saw.
pub proof fn fates_are_final(acts: [Act], area: Size, count: Int) {
  require is_valid(acts), 0 <= count <= acts.size
  decreases acts.size - count
  claim every id, fate in run(acts[..count], area) {
    run(acts, area).get(id) is some(last) and last == Fate { ..fate, is_freed: last.is_freed }
  }

  if count == acts.size {} else {
    fates_are_final(acts, area, count + 1)
    history.begins_valid(acts, count)
    has_each_request(acts[..count], area)
  }
}

// The fates are the same, except that the holes of the second end at `area`.
pub spec fn is_cut_down(wide: Fates, narrow: Fates, area: Size) -> Bool {
  every id: Int {
    if wide.get(id) is some(fate) {
      narrow.get(id) is some(cut)
        and cut == Fate { ..fate, hole_size: cut.hole_size }
        and cut.hole_size == min(fate.hole_size, area - (fate.start else 0))
    } else {
      not narrow.has(id)
    }
  }
}

// An area can be cut down to where its blocks reach, and they land where they did.
pub proof fn can_be_cut_down(acts: [Act], wide: Size, narrow: Size, count: Int) {
  require is_valid(acts), narrow <= wide, is_reach(run(acts, wide), narrow), 0 <= count <= acts.size
  decreases count
  claim is_cut_down(run(acts[..count], wide), run(acts[..count], narrow), narrow)

  if count > 0 {
    can_be_cut_down(acts, wide, narrow, count - 1)
    runs_one_more(acts, wide, count - 1)
    (a, b, act) = (run(acts[..count - 1], wide), run(acts[..count - 1], narrow), acts[count - 1])
    prove history.may_follow(acts[..count - 1], act)
    if not act.is_free {
      fates_are_final(acts, wide, count)
      prove run(acts[..count], wide).get(act.request) == fate_of(a, wide, Amount(act.size))
      lands_alike(a, b, wide, narrow, Amount(act.size))
    }
  }
}

proof fn lands_alike(a: Fates, b: Fates, wide: Size, narrow: Size, size: Amount) {
  spec (fate, cut) = (fate_of(a, wide, size), fate_of(b, narrow, size))

  require is_cut_down(a, b, narrow),
    narrow <= wide,
    if fate.start is some(start) { start + size <= narrow }

  claim cut == Fate { ..fate, hole_size: cut.hole_size }
    and cut.hole_size == min(fate.hole_size, narrow - (fate.start else 0))

  prove every at: Int { is_taken(a, at) == is_taken(b, at) }
  prove every at in 0..narrow {
    room_at(b, narrow, at) == min(room_at(a, wide, at), narrow - at)
  }

  prove lowest_fit(a, wide, size) == lowest_fit(b, narrow, size)
}

// Every request was granted, and its block ends at or below this address.
pub spec fn all_end_by(fates: Fates, end: Int) -> Bool {
  every _, fate in fates { fate.start is some(start) and start + fate.size <= end }
}

// An area refuses nothing exactly when a wider one would put every block inside it.
pub proof fn is_enough(acts: [Act], wide: Size, narrow: Size, count: Int) {
  require is_valid(acts), narrow <= wide, 0 <= count <= acts.size
  decreases count

  spec (in_wide, in_narrow) = (run(acts[..count], wide), run(acts[..count], narrow))
  claim refuses_nothing(in_narrow) == all_end_by(in_wide, narrow)
  claim if refuses_nothing(in_narrow) { is_cut_down(in_wide, in_narrow, narrow) }

  if count > 0 {
    is_enough(acts, wide, narrow, count - 1)
    has_each_request(acts[..count - 1], wide)
    has_each_request(acts[..count - 1], narrow)
    (a, b, act) = (run(acts[..count - 1], wide), run(acts[..count - 1], narrow), acts[count - 1])
    stays_enough(a, b, wide, narrow, act)
  }
}

proof fn stays_enough(a: Fates, b: Fates, wide: Size, narrow: Size, act: Act) {
  require narrow <= wide, act.is_free or not (a.has(act.request) or b.has(act.request))
  require refuses_nothing(b) == all_end_by(a, narrow),
    if refuses_nothing(b) { is_cut_down(a, b, narrow) }

  spec (next_a, next_b) = (after(a, wide, act), after(b, narrow, act))
  claim refuses_nothing(next_b) == all_end_by(next_a, narrow)
  claim if refuses_nothing(next_b) { is_cut_down(next_a, next_b, narrow) }

  prove every id, fate in a {
    next_a.get(id) is some(next) and next.start == fate.start and next.size == fate.size
  }

  prove every id, fate in b { next_b.get(id) is some(next) and next.start == fate.start }
  if refuses_nothing(b)
      and not act.is_free
      and 1 <= act.size <= 1 << 56
      and 0 <= act.request <= u32.max_value() {
    size = Amount(act.size)
    prove next_a.get(act.request) == fate_of(a, wide, size)
      and next_b.get(act.request) == fate_of(b, narrow, size)
    if lowest_fit(b, narrow, size) is some(start) {
      prove every at: Int { is_taken(a, at) == is_taken(b, at) }
      prove room_at(a, wide, start) >= size
      lands_alike(a, b, wide, narrow, size)
    } else if lowest_fit(a, wide, size) is some(start) and start + size <= narrow {
      // The narrow area would have granted it too, so this can't happen.
      lands_alike(a, b, wide, narrow, size)
    }
  }
}

// The map has just the area's holes, whole, and an empty one at `top`.
pub spec fn are_holes_of(holes: HoleMap, fates: Fates, area: Size, top: Int) -> Bool {
  opaque
  are_apart(holes)
    and are_separate(fates, area)
    and area < top
    and (every end, size in holes { end <= area or (end == top and size == 0) })
    and (every _, fate in fates {
      if not fate.is_freed and fate.start is some(start) {
        is_clear_of(holes, start, start + fate.size)
      }
    })
    and every at in 0..area { is_taken(fates, at) or is_in_hole(holes, at) }
}

spec fn is_in_hole(holes: HoleMap, at: Int) -> Bool {
  opaque
  any end, size in holes { end - size <= at < end }
}

proof fn room_in_holes(holes: HoleMap, fates: Fates, area: Size, top: Int, at: Int) {
  require are_holes_of(holes, fates, area, top)
  claim every end, size in holes {
    if end - size <= at < end { room_at(fates, area, at) == end - at }
  }

  claim room_at(fates, area, at) == 0 or is_in_hole(holes, at)
}

// With no hole that large in the map, the request is refused.
pub proof fn is_refused(holes: HoleMap, fates: Fates, area: Size, top: Int, size: Amount) {
  require are_holes_of(holes, fates, area, top), size > area or widest(holes, -1, top) < size
  claim fate_of(fates, area, size) == Fate { size, start: none }

  if lowest_fit(fates, area, size) is some(start) { room_in_holes(holes, fates, area, top, start) }
}

// The map's first fit is the model's.
pub proof fn is_granted(
  holes: HoleMap,
  fates: Fates,
  area: Size,
  top: Int,
  size: Amount,
  end: Int,
) {
  require are_holes_of(holes, fates, area, top), is_first_fit(holes, size, end)

  spec (fate, start) = (fate_of(fates, area, size), end - size_at(holes, end))
  claim fate.start == start and fate.hole_size == size_at(holes, end) and end <= area
  claim fate.widest_skipped == widest(holes, -1, end - 1)

  room_in_holes(holes, fates, area, top, start)
  prove every at in 0..start { room_at(fates, area, at) <= widest(holes, -1, end - 1) } by {
    room_in_holes(holes, fates, area, top, at)
  }

  prove every other, other_size in holes {
    if other < end { other_size <= widest_below(fates, area, start) }
  } by {
    room_in_holes(holes, fates, area, top, other - other_size)
  }
}

// A new request takes the start of its hole, if it has one.
pub proof fn takes_hole(
  holes: HoleMap,
  fates: Fates,
  area: Size,
  top: Int,
  id: Int,
  size: Amount,
  end: Int,
) {
  require are_holes_of(holes, fates, area, top),
    is_first_fit(holes, size, end),
    not fates.has(id),
    0 <= id <= u32.max_value()

  spec (rest, next) = (
    holes.with_entry(end, size_at(holes, end) - size),
    fates.with_entry(id, fate_of(fates, area, size)),
  )
  claim are_holes_of(rest, next, area, top)

  is_granted(holes, fates, area, top, size, end)
  stay_separate(fates, area, Act { request: id, is_free: false, size, label: 0 })
  start = end - size_at(holes, end)
  prove are_apart(rest) and is_clear_of(rest, start, start + size)
  prove next.get(id) == fate_of(fates, area, size) and rest.get(end) == end - start - size
  prove every at in 0..area { is_taken(next, at) or is_in_hole(rest, at) }
}

// A request that has no block makes no difference to the holes.
pub proof fn takes_nothing(
  holes: HoleMap,
  fates: Fates,
  area: Size,
  top: Int,
  id: Int,
  fate: Fate,
) {
  require are_holes_of(holes, fates, area, top), fate.start is none, fates.get(id)?.start is none
  claim are_holes_of(holes, fates.with_entry(id, fate), area, top)
}

pub proof fn can_be_freed(holes: HoleMap, fates: Fates, area: Size, top: Int, id: Int) {
  require are_holes_of(holes, fates, area, top)
  claim are_apart(holes)
    and if fates.get(id) is some(fate) and not fate.is_freed and fate.start is some(start) {
      is_clear_of(holes, start, start + fate.size) and start + fate.size <= area
    }
}

pub proof fn gives_back(
  holes: HoleMap,
  joined: HoleMap,
  fates: Fates,
  area: Size,
  top: Int,
  id: Int,
  fate: Fate,
  start: Int,
) {
  require are_holes_of(holes, fates, area, top),
    fates.get(id) == fate,
    not fate.is_freed,
    fate.start == start
  require is_joined(holes, joined, start, start + fate.size)

  spec next = fates.with_entry(id, Fate { ..fate, is_freed: true })
  claim are_holes_of(joined, next, area, top)

  end = start + fate.size
  (low, high) = (start - size_at(holes, start), end_from(holes, end))
  can_be_freed(holes, fates, area, top, id)
  prove 0 <= low <= start and end <= high <= area

  prove every other, size in joined {
    if other == high { size == high - low } else { other != start and holes.get(other) == size }
  }

  prove are_apart(joined) and are_separate(next, area)
  prove every other_id, other in next {
    if not other.is_freed and other.start is some(from) {
      is_clear_of(joined, from, from + other.size)
    }
  } by {
    if other.start is some(from) {
      prove fates.get(other_id) == other and is_clear_of(holes, from, from + other.size)
      prove from + other.size <= start or end <= from
    }
  }

  prove every at in 0..area { is_taken(next, at) or is_in_hole(joined, at) } by {
    if low <= at < high {
      prove is_in_hole(joined, at)
    } else if is_taken(fates, at) {
      prove is_taken(next, at)
    } else {
      prove every other, size in holes {
        if other - size <= at < other { joined.get(other) == size }
      }
    }
  }
}
