// Runs a trace on a heap, and remembers what became of each request.
import sorted/numbers
import ./first_fit
import ./holes { Holes }
import ./layout { Amount, Block, Layout, RequestId }
import ./placer { Placer, Sighting, Span }
import ./trace { LabelId, Selection, Step, Trace }
import ./widths { Width }

// One label has the top `size` bytes of the heap to itself.
pub data Apart { label: LabelId, size: Size }

// A heap with no label apart has a separate area of no bytes.
pub type Area = main | separate

// Narrow addresses take half the memory and half the vectors.
type AnyPlacer = narrow(Placer<u32>) | wide(Placer<Int>)

pub type Heap {
  pub readonly size: Amount,
  pub readonly apart: Apart? = none,
  pub readonly step: Step = 0,  // It has run this much of the trace.
  placer: AnyPlacer,
}

type AnyHoles = narrow(Holes<u32>) | wide(Holes<Int>)

// A heap that can run more steps. Questions are only given the heap, so their answers can't depend
// on how the allocator happens to be laid out.
pub type Runner { pub readonly heap: Heap, holes: AnyHoles }

pub fn Runner.new(size: Amount) -> Runner {
  if holes.can_hold<u32>(size) {
    heap = Heap { size, placer: :narrow(Placer.new<u32>(size)) }
    Runner { heap, holes: :narrow(Holes.new<u32>(size)) }
  } else {
    heap = Heap { size, placer: :wide(Placer.new<Int>(size)) }
    Runner { heap, holes: :wide(Holes.new<Int>(size)) }
  }
}

// Runs the steps that have been added to the trace since the last call.
pub fn Runner.catch_up(edit self, trace: Trace) {
  step = @heap.step
  if step == trace.last_step() { return }
  match edit @heap.placer {
    :narrow(placer) => if edit @holes is :narrow(tree) {
      placer.run(edit tree, trace, step, :all, proof_only(first_fit.no_fates()))
    }
    :wide(placer) => if edit @holes is :wide(tree) {
      placer.run(edit tree, trace, step, :all, proof_only(first_fit.no_fates()))
    }
  }

  @heap.step = trace.last_step()
}

// What a replayed heap can be asked afterward. Its `outcome` is its refusals and its last layout,
// which take much less to keep than its whole `history`.
pub type Recall = outcome | history

// Runs the whole trace on a new heap, with one label apart. With no `area_size`, the label's area
// is as large as it reaches when it has the whole heap to itself.
pub fn Heap.replay(
  trace: Trace,
  size: Amount,
  label: LabelId,
  area_size: Size?,
  recall: Recall,
) -> Heap {
  require (area_size else 0) <= size

  if holes.can_hold<u32>(size) {
    (placer, apart) = run_areas<u32>(trace, size, label, area_size, recall)
    Heap { size, apart, step: trace.last_step(), placer: :narrow(placer) }
  } else {
    (placer, apart) = run_areas<Int>(trace, size, label, area_size, recall)
    Heap { size, apart, step: trace.last_step(), placer: :wide(placer) }
  }
}

// The areas don't affect each other, so they're run in turn. First fit puts the label's blocks in
// the same places in an area that ends where they reach, so that one needn't be run again.
fn run_areas<A: Width>(
  trace: Trace,
  heap_size: Amount,
  label: LabelId,
  area_size: Size?,
  recall: Recall,
) -> (Placer<A>, Apart) {
  var placer = match recall {
    :outcome => Placer.forgetful<A>(area_size else heap_size, trace)
    :history => Placer.new<A>(area_size else heap_size)
  }

  var tree = Holes.new<A>(area_size else heap_size)
  placer.run(edit tree, trace, 0, :only(label), proof_only(first_fit.no_fates()))
  apart = Apart { label, size: area_size else placer.reach }
  placer.run_in_new_area(
    heap_size - apart.size,
    trace,
    :without(label),
    proof_only(first_fit.no_fates()),
  )
  (placer, apart)
}

// These are in order.
pub fn Heap.refusals(self) -> [RequestId] {
  match @placer {
    :narrow(placer) => placer.refusals
    :wide(placer) => placer.refusals
  }
}

pub fn Heap.area_of(self, label: LabelId) -> Area {
  if @apart?.label == label { :separate } else { :main }
}

// Returns an area's start and end.
pub fn Heap.bounds(self, area: Area) -> (Size, Size) {
  border = @size - (@apart?.size else 0)
  if area is :main { (0, border) } else { (border, @size) }
}

// Selects the steps that are run in the same area as a label's.
pub fn Heap.sharing_area_with(self, label: LabelId) -> Selection {
  apart = @apart else return :all
  if apart.label == label { :only(label) } else { :without(apart.label) }
}

// Returns how far into its area a block begins, or none if the request was refused.
pub inline fn Heap.offset_of(self, id: RequestId) -> Size? {
  match @placer {
    :narrow(placer) => placer.start_of(id)
    :wide(placer) => placer.start_of(id)
  }
}

// Finds the last of the requests from `first` up to `end` whose block ends in a span of any area.
pub fn Heap.last_ending_in(self, trace: Trace, span: Span, first: Size, end: Size) -> RequestId? {
  match @placer {
    :narrow(placer) => placer.last_ending_in(trace, span, first, end)
    :wide(placer) => placer.last_ending_in(trace, span, first, end)
  }
}

// Whether any of these requests' blocks starts in a span of any area.
pub fn Heap.any_starts_in(self, span: Span, ids: [RequestId]) -> Bool {
  match @placer {
    :narrow(placer) => placer.any_starts_in(span, ids)
    :wide(placer) => placer.any_starts_in(span, ids)
  }
}

// Returns a block's address, or none if the request was refused.
pub inline fn Heap.start_of(self, trace: Trace, id: RequestId) -> Size? {
  offset = try @offset_of(id)
  apart = @apart else return offset
  offset + (@size - apart.size) * Int(trace.label_of(id) == apart.label)
}

pub fn Heap.granted_start(self, trace: Trace, id: RequestId) -> Size {
  @start_of(trace, id) else panic("the request was granted")
}

pub fn Heap.sighting(self, trace: Trace, id: RequestId) -> Sighting {
  start = @granted_start(trace, id)
  seen = match @placer {
    :narrow(placer) => placer.sighting(id, trace.size_of(id))
    :wide(placer) => placer.sighting(id, trace.size_of(id))
  }

  // The separate area may have been run before it was cut down to size.
  Sighting { ..seen, hole_size: min(seen.hole_size, @size - start) }
}

// Returns an area's blocks as they were after a step.
pub fn Heap.layout(self, trace: Trace, area: Area, step: Step) -> Layout {
  (start, end) = @bounds(area)
  Layout { start, end, blocks: @blocks(trace, step, start, end) }
}

// Returns the blocks of both areas, after the last step that was run.
pub fn Heap.whole_layout(self, trace: Trace) -> Layout {
  Layout { start: 0, end: @size, blocks: @blocks(trace, @step, 0, @size) }
}

// Returns the blocks that began from `low` up to `high` after a step, in order.
fn Heap.blocks(self, trace: Trace, step: Step, low: Size, high: Size) -> List<Block> {
  require step <= @step

  // Each key has a request in its low half. If its start fits in the high half, they can be sorted
  // by vector instructions.
  has_starts = high <= 1 << 32
  var keys = trace.unfreed_at(step).iter().map(id => u64(id)), count: Size = 0
  for index in 0..keys.size {
    if keys.get(index + prefetch_distance) is some(later) { @prefetch_start(RequestId(later)) }
    start = @start_of(trace, RequestId(keys[index])) else continue
    if not low <= start < high { continue }
    keys[count] = keys[index] | if has_starts { u64(start) << 32 } else { 0 }
    count += 1
  }

  keys.truncate(count)
  if has_starts {
    numbers.sort_u64s(edit keys)
  } else {
    keys.sort_by_int(key => @granted_start(trace, RequestId(key)))
  }

  List.filled_by(count, index => {
    if keys.get(index + prefetch_distance) is some(later) { trace.prefetch_size(u32.wrap(later)) }
    request = u32.wrap(keys[index])
    start = if has_starts { Size(keys[index] >> 32) } else { @granted_start(trace, request) }
    Block { start, end: start + trace.size_of(request), request }
  })
}

const prefetch_distance = 32

inline fn Heap.prefetch_start(self, id: RequestId) {
  match @placer {
    :narrow(placer) => placer.prefetch_start(id)
    :wide(placer) => placer.prefetch_start(id)
  }
}
