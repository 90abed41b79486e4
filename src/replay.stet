// Answers `replay`, by running the trace again on a new heap in which one label is kept apart.
import bitset { BitSet }
import ./commands { Alternative }
import ./drawing { Key, Picture }
import ./explain
import ./heap { Heap }
import ./layout { Amount, Layout, RequestId }
import ./overview { block_text, map_rows, step_text }
import ./sizes
import ./trace { Trace }

pub data AreaTooLarge { heap_size: Amount }

pub fn AreaTooLarge.message(self) -> Text {
  "the separate area is cut from the heap, so it can't be larger than {sizes.text(@heap_size)}"
}

pub fn answer(trace: Trace, original: Heap, alternative: Alternative, has_color: Bool) -> Text {
  label = trace.find_label(alternative.label)
  if (alternative.area_size else 0) > original.size {
    fail AreaTooLarge { heap_size: original.size }
  }

  has_question = alternative.question is not none
  replayed = Heap.replay(trace, original.size, label, alternative.area_size, has_question)
  findings = if alternative.question is some(question) {
    explain.answer(trace, replayed, question, has_color)
  } else {
    comparison(trace, original, replayed, has_color)
  }

  (border, end) = replayed.bounds(:separate)
  "Replaying {sizes.count(replayed.step, "step")}, with the top {sizes.text(end - border)} of the "
    + "same {sizes.text(original.size)} kept for {alternative.label}.\n"
    + findings
    + "That was only a replay. Your session hasn't changed.\n"
}

fn comparison(trace: Trace, original: Heap, replayed: Heap, has_color: Bool) -> Text {
  before = original.layout(trace, :main, original.step)
  main = replayed.layout(trace, :main, replayed.step)
  separate = replayed.layout(trace, :separate, replayed.step)
  pictures(trace, before, main, separate, has_color)
    + "The widest hole goes from {sizes.text(before.widest_gap())} to "
    + "{sizes.text(main.widest_gap())} in the main area, "
    + refusal_changes(trace, original.refusals(), replayed.refusals())
}

fn pictures(trace: Trace, before: Layout, main: Layout, separate: Layout, has_color: Bool) -> Text {
  after = Layout { start: main.start, end: separate.end, blocks: main.blocks + separate.blocks }
  key = Key.new(trace, before, has_color)
  var picture = Picture.new(trace, after, key, map_rows)
  if separate.start < separate.end { picture.mark(separate.start, separate.end, '=') }
  "Your session:\n"
    + Picture.new(trace, before, key, map_rows).rows(key)
    + "The replay, with the separate area marked (=):\n"
    + picture.rows(key)
    + picture.legend(trace, key)
}

// Setting bytes aside can hurt as well as help, so both are reported.
fn refusal_changes(trace: Trace, before: [RequestId], after: [RequestId]) -> Text {
  (was_refused, is_refused) = (set_of(before), set_of(after))
  "and refusals from {before.size.with_commas()} to {after.size.with_commas()}.\n"
    + group_text(trace, "Now granted", before.filter(id => not is_refused.has(id)))
    + group_text(trace, "Still refused", after.filter(id => was_refused.has(id)))
    + group_text(trace, "Newly refused", after.filter(id => not was_refused.has(id)))
}

fn set_of(ids: [RequestId]) -> BitSet {
  var set = BitSet.new()
  for id in ids { set.add(id) }
  set
}

fn group_text(trace: Trace, title: Str, ids: [RequestId]) -> Text {
  last = ids.last() else return ""
  earlier = if ids.size > 1 { ", and {(ids.size - 1).with_commas()} before it" } else { "" }
  "  {title}: {block_text(trace, last)} at {step_text(trace.asked_at(last))}{earlier}.\n"
}
