// How much memory a trace needs, whatever the size of the session's heap. A figure is none if it's
// above the largest heap.
import ./first_fit { no_fates }
import ./holes { Holes }
import ./placer { Placer }
import ./trace { Event, LabelId, Selection, Step, Trace }

pub const largest_heap = 1 << 56

// Steps are read this many at a time.
const batch_size = 512

// The smallest heap that refuses nothing, with a label apart as `replay` keeps it, or with none.
pub fn heap_needed(trace: Trace, apart: LabelId?) -> Size? {
  label = apart else return area_needed(trace, :all)
  Size.of(try area_needed(trace, :only(label)) + try area_needed(trace, :without(label)))
}

// First fit only goes higher when it must, so until something is refused, blocks land in the same
// places whatever the area's size. One run in the largest heap finds how much of it they need.
fn area_needed(trace: Trace, selection: Selection) -> Size? {
  var notes = Placer.forgetful<Int>(largest_heap, trace), tree = Holes.new<Int>(largest_heap)
  notes.run(edit tree, trace, 0, selection, proof_only(no_fates()))
  if notes.refusals.is_empty() { notes.reach } else { none }
}

// The most bytes that were asked for and not yet freed after any step.
pub fn fullest(trace: Trace) -> Size? {
  var events = [Event { request: 0, is_free: false }; batch_size], wanted = 0, most: Size = 0
  for first in 0..Int(trace.last_step()) by batch_size {
    last = Step(min(first + batch_size, trace.last_step()))
    count = trace.read_events(Step(first), last, :all, edit events)
    for event in events[..count] {
      size = trace.size_of(event.request)
      wanted += if event.is_free { -size } else { size }
      most = try Size.of(max(most, wanted))
    }
  }

  most
}
