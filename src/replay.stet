// Answers `replay`, by running the trace again on a new heap in which one label is kept apart.
import ./arena { Arena }
import ./commands { Alternative }
import ./drawing { Key, Picture }
import ./explain
import ./heap { Apart, Heap }
import ./layout { Amount, Layout, RequestId }
import ./overview { block_text, map_rows, step_text }
import ./sizes
import ./trace { LabelId, Trace }

pub data AreaTooLarge { heap_size: Amount }

pub fn AreaTooLarge.message(self) -> Text {
  "the separate area is cut from the heap, so it can't be larger than {sizes.text(@heap_size)}"
}

pub fn answer(trace: Trace, original: Heap, alternative: Alternative, has_color: Bool) -> Text {
  label = trace.find_label(alternative.label)
  size: Size = alternative.area_size else { room_needed(trace, original.size, label) }
  if size > original.size { fail AreaTooLarge { heap_size: original.size } }

  apart = Apart { label, size }
  var replayed = Heap.new(original.size, apart)
  replayed.catch_up(trace)
  findings = if alternative.question is some(question) {
    explain.answer(trace, replayed, question, has_color)
  } else {
    pictures(trace, original, replayed, apart, has_color) + comparison(trace, original, replayed)
  }

  "Replaying {sizes.count(replayed.step, "step")}, with the top {sizes.text(size)} of the same "
    + "{sizes.text(original.size)} kept for {alternative.label}.\n"
    + findings
    + "That was only a replay. Your session hasn't changed.\n"
}

// Returns how far the label reaches when it has the whole heap to itself. First fit puts its blocks
// in the same places in an area of just that size.
fn room_needed(trace: Trace, heap_size: Amount, label: LabelId) -> Size {
  var alone = Arena.new(0, heap_size), starts = Map<RequestId, Size>(), reach: Size = 0
  trace.each_event(0, :only(label), event => {
    size = trace.size_of(event.request)
    if event.is_free {
      if starts.swap_remove(event.request) is some(start) { alone.free(start) }
    } else if alone.allocate(event.request, size) is some(landing) {
      starts[event.request] = landing.start
      reach = max(reach, landing.start + size)
    }
  })

  reach
}

fn pictures(trace: Trace, original: Heap, replayed: Heap, apart: Apart, has_color: Bool) -> Text {
  before = original.layout(trace, :main, original.step)
  after = Layout {
    start: 0,
    end: replayed.size,
    blocks: replayed.layout(trace, :main, replayed.step).blocks
      + replayed.layout(trace, :separate, replayed.step).blocks,
  }

  key = Key.new(trace, before, has_color)
  var picture = Picture.new(trace, after, key, map_rows)
  if apart.size > 0 { picture.mark(after.end - apart.size, after.end, '=') }
  "Your session:\n"
    + Picture.new(trace, before, key, map_rows).rows(key)
    + "The replay, with the separate area marked (=):\n"
    + picture.rows(key)
    + picture.legend(trace, key)
}

fn comparison(trace: Trace, original: Heap, replayed: Heap) -> Text {
  var text = "The widest hole goes from {sizes.text(original.widest_hole(:main))} to "
    + "{sizes.text(replayed.widest_hole(:main))} in the main area, "
    + "and refusals from {original.refusals.size.with_commas()} "
    + "to {replayed.refusals.size.with_commas()}.\n"

  // Setting bytes aside can hurt as well as help, so both are reported.
  rescued = original.refusals.filter(id => replayed.landings[id] is not none)
  harmed = replayed.refusals.filter(id => original.landings[id] is not none)
  stuck = replayed.refusals.filter(id => original.landings[id] is none)
  text
    + group_text(trace, "Now granted", rescued)
    + group_text(trace, "Still refused", stuck)
    + group_text(trace, "Newly refused", harmed)
}

fn group_text(trace: Trace, title: Str, ids: [RequestId]) -> Text {
  last = ids.last() else return ""
  earlier = if ids.size > 1 { ", and {(ids.size - 1).with_commas()} before it" } else { "" }
  "  {title}: {block_text(trace, last)} at {step_text(trace.asked_at(last))}{earlier}.\n"
}
