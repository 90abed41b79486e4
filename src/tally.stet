// Says whose some blocks are, by adding them up for each label.
import ./layout { Block }
import ./sizes
import ./trace { LabelId, Trace }

// Any further labels share one line.
const named_labels = 6

// Has a total for every label of the trace, in order of first use.
fn by_label<T: Plain>(trace: Trace, blocks: [Block], zero: T, add: fn(T, Block) -> T) -> List<T> {
  var totals = List.filled(trace.label_count(), zero)
  for block in blocks {
    label = trace.label_of(block.request)
    totals[label] = add(totals[label], block)
  }

  totals
}

pub fn bytes_by_label(trace: Trace, blocks: [Block]) -> List<Int> {
  by_label(trace, blocks, 0, (bytes, block) => bytes + block.size())
}

// Picks the labels that have the largest totals, even if those are 0. Ties go to first use.
pub fn top_labels(totals: [Int], count: Size) -> List<LabelId> {
  var labels = List.filled_by(totals.size, label => LabelId(label))
  labels.sort_by_int(label => -totals[label])
  labels.truncate(count)
  labels
}

pub fn commonest_labels(trace: Trace, blocks: [Block], count: Size) -> List<LabelId> {
  top_labels(by_label(trace, blocks, 0, (seen, _) => seen + 1), count)
}

// Gives "log: 7B in 7 blocks".
pub fn share_text(name: Str, bytes: Int, blocks: Int) -> Text {
  "{name}: {sizes.text(bytes)} in {sizes.count(blocks, "block")}"
}

data Share { blocks: Int = 0, bytes: Int = 0 }

fn Share.plus(self, block: Block) -> Share {
  Share { blocks: @blocks + 1, bytes: @bytes + block.size() }
}

// Gives a line for each label that has any of these blocks.
pub fn text(trace: Trace, blocks: [Block]) -> Text {
  var ranked = List<(LabelId, Share)>()
  for label, share in by_label(trace, blocks, Share {}, (total, block) => total.plus(block)) {
    if share.blocks > 0 { ranked.push((LabelId(label), share)) }
  }

  ranked.sort_by(((_, share)) => (-share.blocks, -share.bytes))
  named = ranked.first_items(named_labels)
  rest = ranked[named.size..].map(((_, share)) => share)
  lines = named.map(((label, share)) => line(trace.label_name(label), [share])).join("")
  if rest.is_empty() { lines } else { lines + line("the rest", rest) }
}

fn line(name: Str, summed: [Share]) -> Text {
  "  {share_text(name, summed.sum(share => share.bytes), summed.sum(share => share.blocks))}\n"
}
