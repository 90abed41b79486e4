// Makes a layout from a picture with a character for each byte. A dot is free, and a run of one
// letter is a block.
fn drawn(picture: Str) -> Layout {
  var blocks = List<Block>(), at = 0
  for run in picture.bytes.chunks_by(byte => byte) {
    if run[0] != '.' {
      blocks.push(Block { start: at, end: at + run.size, request: run[0] })
    }

    at += run.size
  }

  Layout { start: 0, end: picture.size, blocks }
}

fn verdict(picture: Str, wanted: Amount) -> Text {
  match diagnose(drawn(picture), wanted) {
    :fits(hole) => "fits at {hole.start}"
    :split(stretch) => "split {picture[stretch.start..stretch.end]}"
    :shortage => "shortage"
  }
}

expect verdict("....", 4) == "fits at 0"
expect verdict("..a...b....", 3) == "fits at 3"
expect verdict("aa...", 3) == "fits at 2"
expect verdict("", 1) == "shortage"
expect verdict("aaaa", 1) == "shortage"
expect verdict("..a..", 5) == "shortage"
expect verdict("..a..", 4) == "split ..a.."

// One large block is fewer than two small ones.
expect verdict(".a.b..cdddddd", 4) == "split .b.."
expect verdict(".a.b.c.d.eeeee", 5) == "split .eeeee"

// A tie goes to the fewest bytes, and then to the lowest address.
expect verdict("..aa..bc..d..", 5) == "split ..d.."
expect verdict("..a..b..", 5) == "split ..a.."

type Small = Int where 0 <= it <= 5

// Finds the lowest run of `wanted` free bytes after freeing the blocks whose bits are set.
fn room_at(layout: Layout, freed: Int, wanted: Int) -> Int? {
  var memory = List.filled(layout.end, u8('.'))
  memory[..layout.start].fill('x')
  for i, block in layout.blocks {
    if ((freed >> i) & 1) == 0 { memory[block.start..block.end].fill('x') }
  }

  memory.find_bytes(".".repeat(wanted))
}

fn bytes_in(layout: Layout, freed: Int) -> Int {
  var bytes = 0
  for i, block in layout.blocks { bytes += ((freed >> i) & 1) * (block.end - block.start) }
  bytes
}

test "the answer agrees with trying every set of blocks" (
  pieces: [(Small, Small); 7],
  start: Small,
  tail: Small,
) {
  var blocks = List<Block>(), at: Int = start, free: Int = tail
  for (gap, size) in pieces {
    if size > 0 {
      blocks.push(Block { start: at + gap, end: at + gap + size, request: 0 })
    }

    at += gap + size
    free += gap
  }

  layout = Layout { start, end: at + tail, blocks }
  for wanted in 1..=layout.end + 1 {
    match diagnose(layout, wanted) {
      :shortage => expect free < wanted
      :fits(hole) => expect room_at(layout, 0, wanted) == hole.start
      :split(stretch) => {
        expect free >= wanted
        named = (1 << stretch.last) - (1 << stretch.first)
        expect room_at(layout, named, wanted) == stretch.start

        // Any other set that makes room has more blocks, or more bytes, or makes it higher up.
        for freed in 0..1 << layout.blocks.size {
          count = u64(freed).count_ones()
          if freed == named or count > stretch.block_count() { continue }
          at = room_at(layout, freed, wanted) else continue
          expect (count, bytes_in(layout, freed), at)
            > (stretch.block_count(), bytes_in(layout, named), Int(stretch.start))
        }
      }
    }
  }
}
