// Says whose some blocks are, by adding them up for each label.
import ./layout { Block }
import ./sizes
import ./trace { LabelId, Trace }

// Any further labels share one line.
const named_labels = 6

// Has a total for every label of the trace, in order of first use.
fn by_label(trace: Trace, blocks: [Block], measure: fn(Block) -> Int) -> List<Int> {
  var totals = List.filled(trace.label_count(), 0)
  for block in blocks { totals[trace.label_of(block.request)] += measure(block) }
  totals
}

pub fn bytes_by_label(trace: Trace, blocks: [Block]) -> List<Int> {
  by_label(trace, blocks, block => block.size())
}

fn blocks_by_label(trace: Trace, blocks: [Block]) -> List<Int> { by_label(trace, blocks, _ => 1) }

// Picks the labels that have the largest totals, even if those are 0. Ties go to first use.
pub fn top_labels(totals: [Int], count: Size) -> List<LabelId> {
  var labels = List.filled_by(totals.size, label => LabelId(label))
  labels.sort_by_int(label => -totals[label])
  labels.truncate(count)
  labels
}

pub fn commonest_labels(trace: Trace, blocks: [Block], count: Size) -> List<LabelId> {
  top_labels(blocks_by_label(trace, blocks), count)
}

// Gives "log: 7B in 7 blocks".
pub fn share_text(name: Str, bytes: Int, blocks: Int) -> Text {
  "{name}: {sizes.text(bytes)} in {sizes.count(blocks, "block")}"
}

data Share { label: LabelId, blocks: Int, bytes: Int }

// Gives a line for each label that has any of these blocks.
pub fn text(trace: Trace, blocks: [Block]) -> Text {
  bytes = bytes_by_label(trace, blocks)
  var ranked = List<Share>()
  for label, count in blocks_by_label(trace, blocks) {
    if count > 0 {
      ranked.push(Share { label: LabelId(label), blocks: count, bytes: bytes[label] })
    }
  }

  ranked.sort_by(share => (-share.blocks, -share.bytes))
  named = ranked.first_items(named_labels)
  lines = named.map(share => line(trace.label_name(share.label), [share])).join("")
  if named.size == ranked.size { lines } else { lines + line("the rest", ranked[named.size..]) }
}

fn line(name: Str, summed: [Share]) -> Text {
  "  {share_text(name, summed.sum(share => share.bytes), summed.sum(share => share.blocks))}\n"
}
