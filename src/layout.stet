// Where the blocks of one area of memory lie, at one moment.
import ./first_fit { Fate, Fates }

// A number of bytes that can be asked for.
pub type Amount = Int where 1 <= it <= 1 << 56

// Requests are numbered from 0, in the order that they were made.
pub type RequestId = u32

// The bytes from `start` up to `end`, which were given to a request.
pub data Block { start: Size, end: Size, request: RequestId } where start < end

pub fn Block.size(self) -> Size { @end - @start }

// The blocks are in order of address. There's a gap before each of them, with the same index, and
// one more after the last. A gap may be empty.
pub data Layout { start: Size, end: Size, blocks: List<Block> }
  where start <= end,
    every block in blocks { start <= block.start and block.end <= end },
    every i in 1..blocks.size { blocks[i - 1].end <= blocks[i].start }

pub fn Layout.gap_start(self, gap: Size) -> Size {
  require gap <= @blocks.size

  if gap == 0 { @start } else { @blocks[gap - 1].end }
}

pub fn Layout.gap_end(self, gap: Size) -> Size {
  require gap <= @blocks.size

  if gap == @blocks.size { @end } else { @blocks[gap].start }
}

pub fn Layout.free_bytes(self) -> Int { @end - @start - @blocks.sum(block => block.size()) }

pub fn Layout.widest_gap(self) -> Int { @widest_gap_below(@end) }

// A gap that goes past the limit only counts up to it.
pub fn Layout.widest_gap_below(self, limit: Size) -> Int {
  var widest = 0
  for gap in 0..=@blocks.size {
    widest = max(widest, min(@gap_end(gap), limit) - @gap_start(gap))
  }

  widest
}

// The block is that of a live request, in an area that begins at `base`.
pub spec fn Block.is_of(self, fate: Fate, base: Int) -> Bool {
  fate.is_live() and fate.start == @start - base and fate.size == @end - @start
}

// The layout has the block of each live request, and no other.
pub spec fn Layout.shows(self, fates: Fates) -> Bool {
  opaque
  (every block in @blocks {
    fates.get(block.request) is some(fate) and block.is_of(fate, @start)
  })
    and every id, fate in fates {
      not fate.is_live() or @blocks.any(block => block.request == id)
    }
}
