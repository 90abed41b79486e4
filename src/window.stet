// Finds the fewest blocks that stand between a request and a hole that's large enough.
import ./layout { Amount, Block, Layout }

// The blocks with indexes from `first` up to `last`, and the gaps on both sides of each. Freeing
// those blocks would leave one hole, from `start` up to `end`.
pub data Stretch { first: Size, last: Size, start: Size, end: Size }

pub fn Stretch.block_count(self) -> Int { @last - @first }

pub type Diagnosis =
  | fits(Stretch)   // This is the lowest hole that's large enough.
  | split(Stretch)  // There are enough free bytes, but this stretch's blocks keep them apart.
  | shortage        // The free bytes would be too few even if they were all together.

pub fn diagnose(layout: Layout, wanted: Amount) -> Diagnosis {
  if layout.free_bytes() < wanted { return :shortage }
  stretch = least_obstructed(layout, wanted)
  if stretch.block_count() == 0 { :fits(stretch) } else { :split(stretch) }
}

// Slides a window over the blocks, in one pass. Of the stretches with the fewest blocks, it returns
// the one whose blocks hold the fewest bytes, and of those the lowest.
fn least_obstructed(layout: Layout, wanted: Amount) -> Stretch {
  require wanted <= layout.end - layout.start

  blocks = layout.blocks
  var best = Stretch { first: 0, last: blocks.size, start: layout.start, end: layout.end }
  var best_bytes = Int.max_value(), last: Size = 0, bytes = 0
  for first in 0..blocks.size + 1 {
    start = layout.gap_start(first)
    while layout.gap_end(last) - start < wanted {
      if last == blocks.size { return best }
      bytes += blocks[last].size()
      last += 1
    }

    stretch = Stretch { first, last, start, end: layout.gap_end(last) }
    if last == first { return stretch }
    if (stretch.block_count(), bytes) < (best.block_count(), best_bytes) {
      (best, best_bytes) = (stretch, bytes)
    }

    bytes -= blocks[first].size()
  }

  best
}
