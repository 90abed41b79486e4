// What the window's diagnosis means for the heap whose layout it was given. Nothing here is
// compiled.
import ./first_fit { Fate, Fates, is_taken, lowest_fit, room_at, run }
import ./history { Act, is_freed }
import ./layout { Amount, Layout }
import ./window { diagnose }

// The layout is that of an area of this size.
pub spec fn is_layout_of(layout: Layout, fates: Fates, area: Size) -> Bool {
  layout.shows(fates) and layout.end - layout.start == area
}

// A shortage is reported exactly when fewer bytes are free than are wanted.
pub proof fn a_shortage_is_real(layout: Layout, fates: Fates, area: Size, wanted: Amount) {
  require is_layout_of(layout, fates, area)
  claim (diagnose(layout, wanted) is :shortage) == (free_below(fates, area) < wanted)

  counts_free_bytes(layout, fates, layout.blocks.size)
}

// It says that a request fits exactly when `alloc` would grant it, and shows the hole it would
// take.
pub proof fn a_fit_is_where_it_would_land(
  layout: Layout,
  fates: Fates,
  area: Size,
  wanted: Amount,
) {
  require is_layout_of(layout, fates, area)

  spec fate = first_fit.fate_of(fates, area, wanted)
  claim if diagnose(layout, wanted) is :fits(hole) {
    fate.start == hole.start - layout.start and fate.hole_size == hole.end - hole.start
  } else {
    fate.start is none
  }

  takes_the_same(layout, fates)
  if lowest_fit(fates, area, wanted) is some(start) {
    at = layout.start + start
    prove every block in layout.blocks { not window.overlaps(block, at, at + wanted) } by {
      prove not is_taken(fates, max(block.start, at) - layout.start)
    }

    a_shortage_is_real(layout, fates, area, wanted)
    counts_between(fates, start, start + wanted)
    prove layout.blocks.count(block => window.overlaps(block, at, at + wanted)) == 0
  }

  if diagnose(layout, wanted) is :fits(hole) {
    start = hole.start - layout.start
    prove every at in start..hole.end - layout.start { not is_taken(fates, at) }
    prove hole.end == layout.end or is_taken(fates, hole.end - layout.start)
    prove room_at(fates, area, start) == hole.end - hole.start
  }
}

// If I free the blocks that it names, and any others, my request is granted.
pub proof fn freeing_them_makes_room(
  layout: Layout,
  acts: [Act],
  frees: [Act],
  area: Size,
  wanted: Amount,
) {
  require is_layout_of(layout, run(acts, area), area), are_frees(frees)
  claim if diagnose(layout, wanted) is :split(found)
      and every block in layout.blocks[found.first..found.last] { is_freed(frees, block.request) } {
    first_fit.fate_of(run(acts + frees, area), area, wanted).start is not none
  }

  takes_what_is_left(layout, acts, frees, area)
  if diagnose(layout, wanted) is :split(found)
      and every block in layout.blocks[found.first..found.last] { is_freed(frees, block.request) } {
    start = found.start - layout.start

    prove room_at(run(acts + frees, area), area, start) >= wanted
  }
}

// Any frees that get my request granted take at least as many blocks as it names.
pub proof fn no_fewer_would_do(
  layout: Layout,
  acts: [Act],
  frees: [Act],
  area: Size,
  wanted: Amount,
) {
  require is_layout_of(layout, run(acts, area), area), are_frees(frees)
  require first_fit.fate_of(run(acts + frees, area), area, wanted).start is not none
  claim if diagnose(layout, wanted) is :split(found) { frees.size >= found.last - found.first }

  takes_what_is_left(layout, acts, frees, area)
  at = layout.start + (lowest_fit(run(acts + frees, area), area, wanted) else 0)
  prove every block in layout.blocks {
    if window.overlaps(block, at, at + wanted) { is_freed(frees, block.request) }
  } by {
    prove not is_taken(run(acts + frees, area), max(block.start, at) - layout.start)
  }

  prove layout.blocks.count(block => window.overlaps(block, at, at + wanted))
    <= layout.blocks.count(block => is_freed(frees, block.request))
  each_frees_one(layout, run(acts, area), frees)
}

pub spec fn are_frees(acts: [Act]) -> Bool {
  every act in acts {
    act.is_free and 0 <= act.request <= u32.max_value() and 1 <= act.size <= 1 << 56
  }
}

// How many of the bytes below an address are free.
pub spec fn free_below(fates: Fates, at: Int) -> Int {
  opaque

  decreases at

  if at <= 0 { 0 } else { free_below(fates, at - 1) + Int(not is_taken(fates, at - 1)) }
}

proof fn counts_between(fates: Fates, low: Int, high: Int) {
  require 0 <= low <= high
  decreases high - low

  spec count = free_below(fates, high) - free_below(fates, low)
  claim count >= 0 and free_below(fates, 0) == 0
  claim if every at in low..high { is_taken(fates, at) } { count == 0 }
  claim if every at in low..high { not is_taken(fates, at) } { count == high - low }

  if low < high { counts_between(fates, low, high - 1) }
}

proof fn takes_the_same(layout: Layout, fates: Fates) {
  require layout.shows(fates)
  claim every at: Int {
    is_taken(fates, at) == layout.blocks.any(block => block.start <= layout.start + at < block.end)
  }
}

proof fn counts_free_bytes(layout: Layout, fates: Fates, gap: Size) {
  require layout.shows(fates), gap <= layout.blocks.size
  decreases gap

  spec end = layout.gap_end(gap) - layout.start
  claim free_below(fates, end) == end - layout.blocks[..gap].sum(block => block.end - block.start)

  takes_the_same(layout, fates)
  window.blocks_are_in_order(layout)
  start = layout.gap_start(gap) - layout.start
  counts_between(fates, start, end)
  if gap > 0 { counts_free_bytes(layout, fates, gap - 1) }
}

proof fn only_frees(acts: [Act], frees: [Act], area: Size) {
  require are_frees(frees)
  decreases frees.size
  claim every id: Int {
    run(acts + frees, area).get(id) == run(acts, area)
      .get(id)
      .map(fate => Fate { ..fate, is_freed: fate.is_freed or is_freed(frees, id) })
  }

  if frees.size == 0 {} else {
    (earlier, last) = (frees[..frees.size - 1], frees[frees.size - 1])
    only_frees(acts, earlier, area)
  }
}

proof fn takes_what_is_left(layout: Layout, acts: [Act], frees: [Act], area: Size) {
  require layout.shows(run(acts, area)), are_frees(frees)
  claim every at: Int {
    is_taken(run(acts + frees, area), at) == layout.blocks.any(
      block => block.start <= layout.start + at < block.end and not is_freed(frees, block.request)
    )
  }

  only_frees(acts, frees, area)
}

proof fn each_frees_one(layout: Layout, fates: Fates, frees: [Act]) {
  require layout.shows(fates)
  decreases frees.size
  claim layout.blocks.count(block => is_freed(frees, block.request)) <= frees.size

  if frees.size > 0 {
    (earlier, last) = (frees[..frees.size - 1], frees[frees.size - 1])
    each_frees_one(layout, fates, earlier)
    if layout.blocks.find_where(block => block.request == last.request) is some(at) {
      count_differs_at(
        layout.blocks,
        at,
        block => is_freed(frees, block.request),
        block => is_freed(earlier, block.request),
      )
    }
  }
}
