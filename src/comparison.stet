// Answers `compare`, by replaying the trace with each of several labels kept apart in turn.
import parallel
import ./demand { largest_heap }
import ./heap { Heap }
import ./layout { Amount }
import ./replay { Outcome }
import ./sizes
import ./tally
import ./trace { LabelId, Trace }

// Each label takes a replay, so no more than this are tried unless they're named.
const usual_labels = 12

const headings: List<Text> = ["Refusals", "Widest hole", "Heap needed", "Area"]

// How the trace fares with one label apart, or with none for the session's own row.
data Row { apart: LabelId?, refusals: Size, widest_hole: Size, heap_needed: Size?, area_size: Size }

fn Row.of_session(trace: Trace, heap: Heap) -> Row {
  proved require heap.follows(trace) and heap.remembers()
  claim result.apart is none and demand.is_needed(trace, none, result.heap_needed)

  Row {
    apart: none,
    refusals: heap.refusals().size,
    widest_hole: heap.layout(trace, :main, heap.step).widest_gap(),
    heap_needed: demand.heap_needed(trace, none),
    area_size: 0,
  }
}

fn Row.of_replay(trace: Trace, heap_size: Amount, label: LabelId) -> Row {
  claim result.apart == label and demand.is_needed(trace, label, result.heap_needed)

  outcome = Outcome.of(trace, Heap.replay(trace, heap_size, label, none, :outcome))
  Row {
    apart: label,
    refusals: outcome.refusals.size,
    widest_hole: outcome.widest_main_hole,
    heap_needed: demand.heap_needed(trace, label),
    area_size: heap_size - outcome.border,
  }
}

pub fn answer(trace: Trace, heap: Heap, names: [Str]) -> Text {
  proved require heap.follows(trace) and heap.remembers()

  labels = if names.is_empty() {
    suspects(trace, heap)
  } else {
    Set.of(names.map(name => trace.find_label(name))).keys()
  }

  if labels.is_empty() { return "Nothing has been asked for yet.\n" }
  (unsorted, (own, fullest)) = parallel.both_complete(
    () => parallel.map(labels.sorted(), label => Row.of_replay(trace, heap.size, label)),
    () => (Row.of_session(trace, heap), demand.fullest(trace)),
  )

  // Labels are numbered by first use, and the sort leaves ties in that order.
  rows = unsorted.sorted_by(row => (row.refusals, row.heap_needed is none, row.heap_needed else 0))
  "Comparing {sizes.count(rows.size, "label")} over {sizes.count(heap.step, "step")}, "
    + "each kept apart in turn in the same {sizes.text(heap.size)}.\n"
    + table_text(trace, [own] + rows)
    + (if names.is_empty() { not_tried(trace.label_count() - labels.size) } else { "" })
    + "At its fullest the trace wants {figure_text(fullest)} at once, "
    + "so no smaller heap could grant it all.\n"
    + advice(trace, own, rows[0])
    + replay.ending
}

// The labels with the most live blocks at the session's last refusal, or now if there was none.
fn suspects(trace: Trace, heap: Heap) -> List<LabelId> {
  proved require heap.follows(trace) and heap.remembers()

  step = if heap.refusals().last() is some(id) { trace.asked_at(id) } else { heap.step }
  tally.commonest_labels(trace, heap.layout(trace, :main, step).blocks, usual_labels)
}

fn not_tried(count: Int) -> Text {
  if count == 0 { return "" }
  "Not tried: {sizes.count(count, "label")}. To try some, name them after compare.\n"
}

fn figure_text(figure: Size?) -> Text {
  if figure is some(size) { sizes.text(size) } else { "over {sizes.text(largest_heap)}" }
}

fn Row.title(self, trace: Trace) -> Str {
  if @apart is some(label) { trace.label_name(label) } else { "(your session)" }
}

// There's one for each heading.
fn Row.cells(self) -> List<Text> {
  [
    @refusals.with_commas(),
    sizes.text(@widest_hole),
    figure_text(@heap_needed),
    sizes.text(@area_size),
  ]
}

fn table_text(trace: Trace, rows: [Row]) -> Text {
  // A row's arrangement refuses nothing in the heap that it needs, and something in any smaller
  // one.
  proved require every row in rows { demand.is_needed(trace, row.apart, row.heap_needed) }

  var widths: List<Size> = headings.map(heading => heading.size)
  for row in rows {
    for column, cell in row.cells() { widths[column] = max(widths[column], cell.size) }
  }

  line(headings, widths, "Kept apart")
    + rows.map(row => line(row.cells(), widths, row.title(trace))).join("")
}

fn line(cells: [Text], widths: [Size], title: Str) -> Text {
  var text = ""
  for column, cell in cells { text.add("  {cell.pad_start(widths[column])}") }
  "{text}  {title}\n"
}

fn advice(trace: Trace, own: Row, best: Row) -> Text {
  if own.refusals == 0 { return "" }
  if best.refusals >= own.refusals {
    return "None of these has fewer refusals than your session.\n"
  }

  "Keeping {best.title(trace)} apart helps most:\n  replay {best.title(trace)}\n"
}
