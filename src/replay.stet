// Answers `replay`, by running the trace again on a new heap in which one label is kept apart.
import bitset { BitSet }
import ./commands { Alternative }
import ./drawing { Key, Picture }
import ./explain
import ./heap { Heap, Recall }
import ./layout { Amount, Layout, RequestId }
import ./overview { block_text, map_rows, step_text }
import ./sizes
import ./trace { Trace }

pub const ending = "That was only a replay. Your session hasn't changed.\n"

pub data AreaTooLarge { heap_size: Amount }

pub fn AreaTooLarge.message(self) -> Text {
  "the separate area is cut from the heap, so it can't be larger than {sizes.text(@heap_size)}"
}

// A replay needs only the trace, so it can be run before the session's own heap has caught up.
pub type Replay { heading: Text, findings: Findings }

type Findings = answer(Text) | outcome(Outcome)

// What's kept of a replayed heap, to show it beside the session's.
pub data Outcome { layout: Layout, border: Size, widest_main_hole: Size, refusals: List<RequestId> }

pub fn run(trace: Trace, heap_size: Amount, alternative: Alternative, has_color: Bool) -> Replay {
  label = trace.find_label(alternative.label)
  if (alternative.area_size else 0) > heap_size { fail AreaTooLarge { heap_size } }

  recall: Recall = if alternative.question is none { :outcome } else { :history }
  heap = Heap.replay(trace, heap_size, label, alternative.area_size, recall)
  findings: Findings = match alternative.question {
    some(question) => :answer(explain.answer(trace, heap, question, has_color))
    none => :outcome(Outcome.of(trace, heap))
  }

  (border, end) = heap.bounds(:separate)
  heading = "Replaying {sizes.count(heap.step, "step")}, with the top {sizes.text(end - border)} "
    + "of the same {sizes.text(heap_size)} kept for {alternative.label}.\n"
  Replay { heading, findings }
}

pub fn Outcome.of(trace: Trace, heap: Heap) -> Outcome {
  proved require heap.follows(trace)

  (layout, border) = (heap.whole_layout(trace), heap.bounds(:main).1)
  widest_main_hole = layout.widest_gap_below(border)
  Outcome { layout, border, widest_main_hole, refusals: heap.refusals() }
}

// What a replay's outcome is measured against, from the session's own heap.
pub type Baseline { layout: Layout, widest_hole: Size, refusals: List<RequestId>, has_color: Bool }

pub fn Baseline.of(trace: Trace, heap: Heap, has_color: Bool) -> Baseline {
  proved require heap.follows(trace) and heap.remembers()

  layout = heap.layout(trace, :main, heap.step)
  Baseline { widest_hole: layout.widest_gap(), layout, refusals: heap.refusals(), has_color }
}

// A replay that had no question needs a baseline.
pub fn Replay.answer(self, trace: Trace, baseline: Baseline?) -> Text {
  findings = match @findings {
    :answer(text) => text
    :outcome(outcome) =>
      outcome.before_and_after(trace, baseline else panic("an outcome needs one"))
  }

  @heading + findings + ending
}

fn Outcome.before_and_after(self, trace: Trace, baseline: Baseline) -> Text {
  key = Key.for_both(trace, baseline.layout, @layout, baseline.has_color)
  var picture = Picture.new(trace, @layout, key, map_rows)
  if @border < @layout.end { picture.mark(@border, @layout.end, '=') }
  "Your session:\n"
    + Picture.new(trace, baseline.layout, key, map_rows).rows(key)
    + "The replay, with the separate area marked (=):\n"
    + picture.rows(key)
    + picture.legend(trace, key)
    + "The widest hole goes from {sizes.text(baseline.widest_hole)} to "
    + "{sizes.text(@widest_main_hole)} in the main area, "
    + refusal_changes(trace, baseline.refusals, @refusals)
}

// Setting bytes aside can hurt as well as help, so both are reported.
fn refusal_changes(trace: Trace, before: [RequestId], after: [RequestId]) -> Text {
  (was_refused, is_refused) = (set_of(before), set_of(after))
  "and refusals from {before.size.with_commas()} to {after.size.with_commas()}.\n"
    + group_text(trace, "Now granted", before.filter(id => not is_refused.has(id)))
    + group_text(trace, "Still refused", after.filter(id => was_refused.has(id)))
    + group_text(trace, "Newly refused", after.filter(id => not was_refused.has(id)))
}

fn set_of(ids: [RequestId]) -> BitSet {
  var set = BitSet.new()
  for id in ids { set.add(id) }
  set
}

fn group_text(trace: Trace, title: Str, ids: [RequestId]) -> Text {
  last = ids.last() else return ""
  earlier = if ids.size > 1 { ", and {(ids.size - 1).with_commas()} before it" } else { "" }
  "  {title}: {block_text(trace, last)} at {step_text(trace.asked_at(last))}{earlier}.\n"
}
