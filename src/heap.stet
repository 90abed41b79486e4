// Runs a trace on a heap, and remembers what became of each request.
import ./arena { Arena, Landing }
import ./layout { Amount, Block, Layout, RequestId }
import ./trace { LabelId, Step, Trace }

// One label has the top `size` bytes of the heap to itself.
pub data Apart { label: LabelId, size: Size }

// A heap with no label apart has a separate area of no bytes.
pub type Area = main | separate

pub type Heap {
  pub readonly size: Amount,
  pub readonly apart: Apart?,
  pub readonly landings: List<Landing?> = [],  // There's one for each request, or none if refused.
  pub readonly refusals: List<RequestId> = [],
  pub readonly step: Step = 0,  // It has run this much of the trace.
  arenas: [Arena; 2],
}

pub fn Heap.new(size: Amount, apart: Apart? = none) -> Heap {
  require (apart?.size else 0) <= size

  border = size - (apart?.size else 0)
  Heap { size, apart, arenas: [Arena.new(0, border), Arena.new(border, size)] }
}

pub fn Heap.area_of(self, label: LabelId) -> Area {
  if @apart?.label == label { :separate } else { :main }
}

pub fn Heap.widest_hole(self, area: Area) -> Size { @arenas[Int(area)].widest_hole() }

// Runs the steps that have been added to the trace since the last call.
pub fn Heap.catch_up(edit self, trace: Trace) {
  trace.each_event(@step, :all, event => {
    id = event.request
    edit arena = @arenas[Int(@area_of(trace.label_of(id)))]
    if event.is_free {
      // Freeing a request that was refused does nothing, like freeing a null pointer.
      if @landings[id] is some(landing) { arena.free(landing.start) }
    } else {
      landing = arena.allocate(id, trace.size_of(id))
      if landing is none { @refusals.push(id) }
      @landings.push(landing)
    }
  })

  @step = trace.last_step()
}

// Returns an area's blocks as they were after a step.
pub fn Heap.layout(self, trace: Trace, area: Area, step: Step) -> Layout {
  require step <= @step

  arena = @arenas[Int(area)]
  if step == @step { return arena.layout() }

  var blocks = List<Block>()
  for index in trace.unfreed_at(step).iter() {
    id = RequestId(index)
    if @area_of(trace.label_of(id)) != area { continue }
    landing = @landings[id] else continue
    blocks.push(Block { start: landing.start, end: landing.start + trace.size_of(id), request: id })
  }

  blocks.sort_by_int(block => block.start)
  Layout { start: arena.start, end: arena.end, blocks }
}
