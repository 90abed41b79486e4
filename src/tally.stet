// Says whose some blocks are, by adding them up for each label.
import ./layout { Block }
import ./sizes
import ./trace { LabelId, Trace }

// Any further labels share one line.
const named_labels = 6

data Share { label: LabelId, blocks: Int = 0, bytes: Int = 0 }

// Has a share for every label of the trace, in order of first use.
fn shares(trace: Trace, blocks: [Block]) -> List<Share> {
  var found = List.filled_by(trace.label_count(), label => Share { label: LabelId(label) })
  for block in blocks {
    edit share = found[trace.label_of(block.request)]
    share.blocks += 1
    share.bytes += block.size()
  }

  found
}

// Picks the labels that have the most of these blocks, even if that's none. Ties go to first use.
pub fn commonest_labels(trace: Trace, blocks: [Block], count: Size) -> List<LabelId> {
  var ranked = shares(trace, blocks)
  ranked.sort_by_int(share => -share.blocks)
  ranked.first_items(count).map(share => share.label)
}

// Gives lines such as "  log: 7B in 7 blocks".
pub fn text(trace: Trace, blocks: [Block]) -> Text {
  ranked = shares(trace, blocks)
    .filter(share => share.blocks > 0)
    .sorted_by(share => (-share.blocks, -share.bytes))
  named = ranked.first_items(named_labels)
  lines = named.map(share => line(trace.label_name(share.label), [share])).join("")
  if named.size == ranked.size { lines } else { lines + line("the rest", ranked[named.size..]) }
}

fn line(name: Str, summed: [Share]) -> Text {
  (bytes, blocks) = (summed.sum(share => share.bytes), summed.sum(share => share.blocks))
  "  {name}: {sizes.text(bytes)} in {sizes.count(blocks, "block")}\n"
}
