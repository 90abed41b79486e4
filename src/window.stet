// Finds the fewest blocks that stand between a request and a hole that's large enough.
import ./layout { Amount, Block, Layout }

// The blocks with indexes from `first` up to `last`, and the gaps on both sides of each. Freeing
// those blocks would leave one hole, from `start` up to `end`.
pub data Stretch { first: Size, last: Size, start: Size, end: Size }

pub fn Stretch.block_count(self) -> Int { @last - @first }

pub type Diagnosis =
  | fits(Stretch)   // This is the lowest hole that's large enough.
  | split(Stretch)  // There are enough free bytes, but this stretch's blocks keep them apart.
  | shortage        // The free bytes would be too few even if they were all together.

pub fn diagnose(layout: Layout, wanted: Amount) -> Diagnosis {
  // A shortage is reported when the free bytes are too few, and at no other time.
  claim (result is :shortage)
    == (layout.end - layout.start - layout.blocks.sum(block => block.end - block.start) < wanted)

  claim if result is :fits(hole) { hole.first == hole.last and makes_room(layout, hole, wanted) }
  claim if result is :split(found) {
    found.first < found.last and makes_room(layout, found, wanted)
  }

  // Wherever the request went, at least as many blocks would have to be freed.
  claim if result is :split(found) {
    every at in layout.start..layout.end - wanted + 1 {
      layout.blocks.count(block => overlaps(block, at, at + wanted)) >= found.last - found.first
    }
  }

  // A request that fits is shown at the lowest address that has room for it.
  claim if result is :fits(hole) {
    every at in layout.start..hole.start {
      layout.blocks.any(block => overlaps(block, at, at + wanted))
    }
  }

  // The hole that's shown is all of it: each of its ends touches a block or the area's edge.
  claim if result is :fits(hole) | :split(hole) {
    (hole.start == layout.start or layout.blocks.any(block => block.end == hole.start))
      and (hole.end == layout.end or layout.blocks.any(block => block.start == hole.end))
  }

  // Of the stretches with as few blocks, it has the fewest bytes, and of those it's the lowest.
  claim if result is :split(found) { wins_ties(layout, wanted, found, layout.blocks.size + 1) }

  if layout.free_bytes() < wanted { return :shortage }
  stretch = least_obstructed(layout, wanted)
  proof blocks_are_in_order(layout)
  prove every at in layout.start..layout.end - wanted + 1 {
    layout.blocks.count(block => overlaps(block, at, at + wanted)) >= stretch.last - stretch.first
  } by {
    bound_holds_at(layout, wanted, stretch.last - stretch.first, at)
  }

  prove if stretch.first == stretch.last {
    every at in layout.start..stretch.start {
      layout.blocks.any(block => overlaps(block, at, at + wanted))
    }
  } by {
    lower_places_are_taken(layout, wanted, stretch.first)
  }

  if stretch.block_count() == 0 { :fits(stretch) } else { :split(stretch) }
}

// Slides a window over the blocks, in one pass. Of the stretches with the fewest blocks, it returns
// the one whose blocks hold the fewest bytes, and of those the lowest.
fn least_obstructed(layout: Layout, wanted: Amount) -> Stretch {
  require wanted <= layout.end - layout.start
  claim is_wide_enough(layout, result.first, result.last, wanted)
  claim result.start == layout.gap_start(result.first) and result.end == layout.gap_end(result.last)
  claim needs_at_least(layout, wanted, result.last - result.first, layout.blocks.size + 1)
  claim if result.first == result.last { needs_at_least(layout, wanted, 1, result.first) }
  claim if result.first < result.last { wins_ties(layout, wanted, result, layout.blocks.size + 1) }

  proof blocks_are_in_order(layout)
  blocks = layout.blocks
  var best = Stretch { first: 0, last: blocks.size, start: layout.start, end: layout.end }
  var best_bytes = Int.max_value(), last: Size = 0, bytes = 0
  for first in 0..blocks.size + 1 {
    // No stretch that begins lower down beats the best so far.
    invariant needs_at_least(layout, wanted, best.last - best.first, first)

    invariant wins_ties(layout, wanted, best, first)
    invariant first == 0 or (best.first < first and best.first < best.last)
    invariant best_bytes
      == if first == 0 { Int.max_value() } else { held(layout, best.first, best.last) }

    // The window's far end never has to move back.
    invariant every gap in 0..last { not is_wide_enough(layout, first, gap, wanted) }

    start = layout.gap_start(first)
    while layout.gap_end(last) - start < wanted {
      invariant first <= last and bytes == held(layout, first, last)

      if last == blocks.size { return best }
      bytes += blocks[last].size()
      last += 1
    }

    stretch = Stretch { first, last, start, end: layout.gap_end(last) }
    if last == first { return stretch }
    if (stretch.block_count(), bytes) < (best.block_count(), best_bytes) {
      (best, best_bytes) = (stretch, bytes)
    }

    bytes -= blocks[first].size()
  }

  best
}

// The rest is for the claims, and is never compiled.

pub spec fn overlaps(block: Block, start: Int, end: Int) -> Bool {
  block.start < end and start < block.end
}

// The stretch is inside the area and holds the request, and only its own blocks have bytes in it.
spec fn makes_room(layout: Layout, stretch: Stretch, wanted: Int) -> Bool {
  stretch.last <= layout.blocks.size
    and layout.start <= stretch.start
    and stretch.start + wanted <= stretch.end <= layout.end
    and every i, block in layout.blocks {
      overlaps(block, stretch.start, stretch.end) == (stretch.first <= i < stretch.last)
    }
}

// The request would fit between the start of gap `first` and the end of gap `last`.
spec fn is_wide_enough(layout: Layout, first: Int, last: Int, wanted: Int) -> Bool {
  0 <= first <= last <= layout.blocks.size
    and layout.gap_end(last) - layout.gap_start(first) >= wanted
}

// No stretch that begins before gap `limit` is wide enough with fewer than `count` blocks.
spec fn needs_at_least(layout: Layout, wanted: Int, count: Int, limit: Int) -> Bool {
  every first in 0..limit {
    every last in 0..layout.blocks.size + 1 {
      if is_wide_enough(layout, first, last, wanted) { last - first >= count }
    }
  }
}

// The bytes in the blocks from `first` up to `last`.
spec fn held(layout: Layout, first: Int, last: Int) -> Int {
  require 0 <= first <= last <= layout.blocks.size

  layout.blocks[first..last].sum(block => block.end - block.start)
}

// No stretch that begins before gap `limit`, with as many blocks as `best`, is a better choice.
spec fn wins_ties(layout: Layout, wanted: Int, best: Stretch, limit: Int) -> Bool {
  count = best.last - best.first
  best.first <= best.last <= layout.blocks.size and every first in 0..limit {
    if is_wide_enough(layout, first, first + count, wanted) {
      (ours, theirs) = (held(layout, best.first, best.last), held(layout, first, first + count))
      ours < theirs or (ours == theirs and best.first <= first)
    }
  }
}

proof fn lower_places_are_taken(layout: Layout, wanted: Amount, gap: Size) {
  require gap <= layout.blocks.size, needs_at_least(layout, wanted, 1, gap)
  claim every at in layout.start..layout.gap_start(gap) {
    layout.blocks.any(block => overlaps(block, at, at + wanted))
  }
}

pub proof fn blocks_are_in_order(layout: Layout) {
  claim every j in 0..layout.blocks.size {
    every i in 0..j { layout.blocks[i].end <= layout.blocks[j].start }
  }
}

// The blocks in the way at any address are those of a stretch that's wide enough.
proof fn bound_holds_at(layout: Layout, wanted: Amount, count: Int, at: Int) {
  require needs_at_least(layout, wanted, count, layout.blocks.size + 1)
  require layout.start <= at <= layout.end - wanted
  claim layout.blocks.count(block => overlaps(block, at, at + wanted)) >= count

  blocks = layout.blocks
  first = blocks.find_where(block => block.end > at) else blocks.size
  last = blocks.find_where(block => block.start >= at + wanted) else blocks.size
  prove is_wide_enough(layout, first, last, wanted)
  prove blocks[first..last].count(block => overlaps(block, at, at + wanted)) == last - first
}
