// Describes a heap as a whole.
import ./drawing { Key, Picture }
import ./heap { Heap }
import ./layout { Layout, RequestId }
import ./sizes
import ./trace { Step, Trace }

pub const map_rows = 4

pub fn step_text(step: Step) -> Text { "step {Int(step).with_commas()}" }

// Gives "log#3 (64B)".
pub fn block_text(trace: Trace, id: RequestId) -> Text {
  "{trace.name_of(id)} ({sizes.text(trace.size_of(id))})"
}

// Gives "13B of 16B is free (81%)", with the percentage rounded down.
pub fn room_text(layout: Layout) -> Text {
  require layout.start < layout.end

  (free, total) = (layout.free_bytes(), layout.end - layout.start)
  "{sizes.text(free)} of {sizes.text(total)} is free ({free * 100 / total}%)"
}

pub fn map(trace: Trace, heap: Heap, has_color: Bool) -> Text {
  proved require heap.follows(trace) and heap.remembers()

  layout = heap.layout(trace, :main, heap.step)
  key = Key.new(trace, layout, has_color)
  picture = Picture.new(trace, layout, key, map_rows)
  var text = "After {step_text(heap.step)}, {room_text(layout)}. "
    + "The widest hole is {sizes.text(layout.widest_gap())}.\n"

  text += picture.rows(key) + picture.scale() + picture.legend(trace, key)
  if heap.refusals().last() is some(id) {
    text.add("Refused: {sizes.count(heap.refusals().size, "request")}, most recently ")
    text.add("{block_text(trace, id)} at {step_text(trace.asked_at(id))}. Type why.\n")
  }

  text
}

// Says in one line what became of a request.
pub fn outcome(trace: Trace, heap: Heap, id: RequestId) -> Text {
  if heap.start_of(trace, id) is some(start) {
    "{block_text(trace, id)} landed at {sizes.text(start)}.\n"
  } else {
    "{block_text(trace, id)} was refused.\n"
  }
}
