// Runs a trace on a heap, and remembers what became of each request.
part proofs/heap

import sorted/numbers
import ./first_fit { Fate, Fates, no_fates, run }
import ./history { Act, is_asked, is_freed, picked }
import ./holes { Holes }
import ./layout { Amount, Block, Layout, RequestId }
import ./placer { OffsetRange, Placer, Sighting }
import ./trace { LabelId, Selection, Step, Trace }
import ./widths { Width }

// One label has the top `size` bytes of the heap to itself.
pub data Apart { label: LabelId, size: Size }

// A heap with no label apart has a separate area of no bytes.
pub type Area = main | separate

// Narrow addresses take half the memory and half the vectors.
type AnyPlacer = narrow(Placer<u32>) | wide(Placer<Int>)

pub type Heap {
  pub readonly size: Amount,
  pub readonly apart: Apart? = none,
  pub readonly step: Step = 0,  // It has run this much of the trace.
  placer: AnyPlacer,
}

type AnyHoles = narrow(Holes<u32>) | wide(Holes<Int>)

// A heap that can run more steps. Questions are only given the heap, so their answers can't depend
// on how the allocator happens to be laid out.
pub type Runner { pub readonly heap: Heap, holes: AnyHoles }

pub fn Runner.new(size: Amount) -> Runner {
  claim result.has_run([]) and result.heap.size == size and result.heap.step == 0

  if holes.can_hold<u32>(size) {
    (placer, tree) = begin<u32>(size)
    Runner { heap: Heap { size, placer: :narrow(placer) }, holes: :narrow(tree) }
  } else {
    (placer, tree) = begin<Int>(size)
    Runner { heap: Heap { size, placer: :wide(placer) }, holes: :wide(tree) }
  }
}

fn begin<A: Width>(size: Amount) -> (Placer<A>, Holes<A>) {
  claim has_run(result.0, result.1, size, [])

  (fresh, tree) = (Placer.new<A>(size), Holes.new<A>(size))
  (fresh, tree)
}

// Runs the steps that have been added to the trace since the last call.
pub fn Runner.catch_up(edit self, trace: Trace) {
  proved require @has_run(trace.steps())
  claim @has_run(trace.steps()) and @heap.size == old @heap.size
  claim @heap.follows(trace) and @heap.remembers() and @heap.apart is none
  claim if old @heap.step == trace.last_step() { identical(self, old self) }

  step = @heap.step
  if step < trace.last_step() {
    // The placer and the holes always have the same width.
    match edit @heap.placer {
      :narrow(placer) => if edit @holes is :narrow(tree) {
        placer.run(edit tree, trace, step, :all, proof_only(no_fates()))
      }
      :wide(placer) => if edit @holes is :wide(tree) {
        placer.run(edit tree, trace, step, :all, proof_only(no_fates()))
      }
    }

    @heap.step = trace.last_step()
  }

  proof is_caught_up(self, trace)
}

// What a replayed heap can be asked afterward. Its `outcome` is its refusals and its last layout,
// which take much less to keep than its whole `history`.
pub type Recall = outcome | history

// Runs the whole trace on a new heap, with one label apart. With no `area_size`, the label's area
// is as large as it reaches when it has the whole heap to itself.
pub fn Heap.replay(
  trace: Trace,
  size: Amount,
  label: LabelId,
  area_size: Size?,
  recall: Recall,
) -> Heap {
  require (area_size else 0) <= size
  claim result.follows(trace) and result.size == size and (recall is :outcome or result.remembers())
  claim result.apart is some(apart) and apart.label == label and match area_size {
    some(chosen) => apart.size == chosen
    none => first_fit.is_reach(run(picked(trace.steps(), :only(label)), size), apart.size)
  }

  heap = if holes.can_hold<u32>(size) {
    (placer, apart) = run_areas<u32>(trace, size, label, area_size, recall)
    Heap { size, apart, step: trace.last_step(), placer: :narrow(placer) }
  } else {
    (placer, apart) = run_areas<Int>(trace, size, label, area_size, recall)
    Heap { size, apart, step: trace.last_step(), placer: :wide(placer) }
  }

  proof is_replayed(heap, trace, area_size else size)
  heap
}

// The areas don't affect each other, so they're run in turn. First fit puts the label's blocks in
// the same places in an area that ends where they reach, so that one needn't be run again.
fn run_areas<A: Width>(
  trace: Trace,
  heap_size: Amount,
  label: LabelId,
  area_size: Size?,
  recall: Recall,
) -> (Placer<A>, Apart) {
  spec first_size = area_size else heap_size
  spec first = run(picked(trace.steps(), :only(label)), first_size)
  proved require first_size <= heap_size
  claim result.1.label == label and result.1.size <= first_size
  claim if area_size is some(chosen) {
    result.1.size == chosen
  } else {
    first_fit.is_reach(first, result.1.size)
  }

  claim result.0.records(
    first.union(run(picked(trace.steps(), :without(label)), Size(heap_size - result.1.size))),
    true,
  )
  claim recall is :outcome or not result.0.is_forgetful()

  var notes = match recall {
    :outcome => Placer.forgetful<A>(area_size else heap_size, trace)
    :history => Placer.new<A>(area_size else heap_size)
  }

  var tree = Holes.new<A>(area_size else heap_size)
  notes.run(edit tree, trace, 0, :only(label), proof_only(no_fates()))
  apart = Apart { label, size: area_size else notes.reach }

  proof placer.records_alike(notes, no_fates().union(first), first, true)
  proof has_selected(trace, :only(label), first_size, trace.steps().size)
  notes.run_in_new_area(heap_size - apart.size, trace, :without(label), proof_only(first))
  (notes, apart)
}

// These are in order.
pub fn Heap.refusals(self) -> [RequestId] {
  claim result == @noted_refusals()

  match @placer {
    :narrow(placer) => placer.refusals
    :wide(placer) => placer.refusals
  }
}

pub fn Heap.area_of(self, label: LabelId) -> Area {
  if @apart?.label == label { :separate } else { :main }
}

// Returns an area's start and end.
pub fn Heap.bounds(self, area: Area) -> (Size, Size) {
  border = @size - (@apart?.size else 0)
  if area is :main { (0, border) } else { (border, @size) }
}

// Selects the steps that are run in the same area as a label's.
pub fn Heap.sharing_area_with(self, label: LabelId) -> Selection {
  apart = @apart else return :all
  if apart.label == label { :only(label) } else { :without(apart.label) }
}

// Returns how far into its area a block begins, or none if the request was refused.
pub inline fn Heap.offset_of(self, id: RequestId) -> Size? {
  claim result == @noted_offset(id)

  match @placer {
    :narrow(placer) => placer.start_of(id)
    :wide(placer) => placer.start_of(id)
  }
}

// Finds the last of the requests from `first` up to `end` whose block ends in a range of any area.
pub fn Heap.last_ending_in(
  self,
  trace: Trace,
  range: OffsetRange,
  first: Size,
  end: Size,
) -> RequestId? {
  claim if result is some(found) { first <= found < end and @ends_in(trace, range, found) }
  claim every id in first..end {
    if @ends_in(trace, range, id) { result is some(found) and id <= found }
  }

  match @placer {
    :narrow(placer) => placer.last_ending_in(trace, range, first, end)
    :wide(placer) => placer.last_ending_in(trace, range, first, end)
  }
}

// Whether any of these requests' blocks starts in a range of any area.
pub fn Heap.any_starts_in(self, range: OffsetRange, ids: [RequestId]) -> Bool {
  claim result or every id in ids {
    not (@noted_offset(id) is some(start) and range.low <= start <= range.high)
  }

  match @placer {
    :narrow(placer) => placer.any_starts_in(range, ids)
    :wide(placer) => placer.any_starts_in(range, ids)
  }
}

// Returns a block's address, or none if the request was refused.
pub inline fn Heap.start_of(self, trace: Trace, id: RequestId) -> Size? {
  claim result == @noted_address(trace, id)

  offset = try @offset_of(id)
  apart = @apart else return offset
  offset + (@size - apart.size) * Int(trace.label_of(id) == apart.label)
}

pub fn Heap.granted_start(self, trace: Trace, id: RequestId) -> Size {
  @start_of(trace, id) else panic("the request was granted")
}

pub fn Heap.sighting(self, trace: Trace, id: RequestId) -> Sighting {
  proved require @follows(trace) and @remembers()
  claim @fate(trace, id) is some(fate)
    and result.hole_size == fate.hole_size
    and result.widest_skipped == fate.widest_skipped

  proof knows_each(self, trace)
  start = @granted_start(trace, id)
  seen = match @placer {
    :narrow(placer) => placer.sighting(id, trace.size_of(id))
    :wide(placer) => placer.sighting(id, trace.size_of(id))
  }

  prove @fate(trace, id) is some(fate) and @knows(id, fate, @base(@area_at(trace, id)))

  // The separate area may have been run before it was cut down to size.
  Sighting { ..seen, hole_size: min(seen.hole_size, @size - start) }
}

// Returns an area's blocks as they were after a step.
pub fn Heap.layout(self, trace: Trace, area: Area, step: Step) -> Layout {
  proved require @follows(trace) and @remembers()
  claim result.start == @base(area) and result.end == @base(area) + @area_size(area)
  claim step <= trace.steps().size and result.shows(@fates(trace.steps()[..step], area))

  (start, end) = @bounds(area)
  layout = Layout { start, end, blocks: @blocks(trace, step, start, end) }
  proof is_shown(self, trace, area, step, layout)
  layout
}

// Returns the blocks of both areas, after the last step that was run.
pub fn Heap.whole_layout(self, trace: Trace) -> Layout {
  proved require @follows(trace)
  claim every block in result.blocks {
    @fate(trace, block.request) is some(fate)
      and block.is_of(fate, @base(@area_at(trace, block.request)))
  }

  claim every id in 0..trace.request_count() {
    if @fate(trace, id) is some(fate) and fate.is_live() {
      result.blocks.any(block => block.request == id)
    }
  }

  proof knows_each(self, trace)
  Layout { start: 0, end: @size, blocks: @blocks(trace, @step, 0, @size) }
}

// Returns the blocks that began from `low` up to `high` after a step, in order.
fn Heap.blocks(self, trace: Trace, step: Step, low: Size, high: Size) -> List<Block> {
  require step <= @step
  claim step <= trace.steps().size and @lists(trace, step, low, high, result)

  // Each key has a request in its low half. If its start fits in the high half, they can be sorted
  // by vector instructions.
  has_starts = high <= 1 << 32
  ids = trace.unfreed_at(step).list()
  var keys = List<u64>()
  keys.reserve(ids.size)
  for index, id in ids {
    invariant every done in ids[..index] {
      if @is_within(trace, step, low, high, done) { keys.any(key => key % (1 << 32) == done) }
    }

    if ids.get(index + prefetch_distance) is some(later) { @prefetch_start(RequestId(later)) }
    start = @start_of(trace, RequestId(id)) else continue
    if not low <= start < high { continue }
    key = u64(id) + if has_starts { u64(start) * (1 << 32) } else { 0 }
    prove key % (1 << 32) == id and @is_key(trace, step, low, high, key)
    keys.push(key)
  }

  if has_starts {
    numbers.sort_u64s(edit keys)
  } else {
    keys.sort_by_int(key => @granted_start(trace, RequestId(key)))
  }

  prove every key in keys { @is_key(trace, step, low, high, key) }
  prove every id: Int {
    if @is_within(trace, step, low, high, id) { keys.any(key => key % (1 << 32) == id) }
  }

  blocks = List.filled_by(keys.size, index => {
    if keys.get(index + prefetch_distance) is some(later) { trace.prefetch_size(u32.wrap(later)) }
    request = u32.wrap(keys[index])
    start = if has_starts { Size(keys[index] >> 32) } else { @granted_start(trace, request) }
    Block { start, end: start + trace.size_of(request), request }
  })

  prove every i, key in keys {
    blocks[i].request == key % (1 << 32) and @is_listed(trace, step, low, high, blocks[i])
  }

  blocks
}

const prefetch_distance = 32

inline fn Heap.prefetch_start(self, id: RequestId) {
  match @placer {
    :narrow(placer) => placer.prefetch_start(id)
    :wide(placer) => placer.prefetch_start(id)
  }
}

// The rest is for the claims, and is never compiled.

pub spec fn Heap.base(self, area: Area) -> Int {
  if area is :main { 0 } else { @area_size(:main) }
}

pub spec fn Heap.area_size(self, area: Area) -> Size {
  separate = min(@apart?.size else 0, @size)
  Size(if area is :main { @size - separate } else { separate })
}

pub spec fn Heap.area_at(self, trace: Trace, id: Int) -> Area {
  if @apart?.label == trace.act(id, false).label { :separate } else { :main }
}

// Those of the steps that are run in an area.
pub spec fn Heap.acts(self, steps: [Act], area: Area) -> [Act] {
  if @apart is none and area is :separate { [] } else { picked(steps, @selection(area)) }
}

pub spec fn Heap.selection(self, area: Area) -> Selection {
  apart = @apart else return :all
  if area is :separate { :only(apart.label) } else { :without(apart.label) }
}

// What first fit makes of these steps, in one of the heap's areas.
pub spec fn Heap.fates(self, steps: [Act], area: Area) -> Fates {
  run(@acts(steps, area), @area_size(area))
}

pub spec fn Heap.fate(self, trace: Trace, id: Int) -> Fate? {
  @fates(trace.steps(), @area_at(trace, id)).get(id)
}

// The heap has run the whole trace, and all that it has noted is what first fit does. A heap that
// doesn't remember only knows its refusals, and the blocks that were never freed.
pub spec fn Heap.follows(self, trace: Trace) -> Bool {
  opaque
  @step == trace.steps().size
    and (@apart?.size else 0) <= @size
    and (every id in 0..trace.request_count() {
      @fate(trace, id) is some(fate) and @knows(id, fate, @base(@area_at(trace, id)))
    })
    and (every id in @noted_refusals() { id < trace.request_count() })
    and every i in 1..@noted_refusals().size { @noted_refusals()[i - 1] < @noted_refusals()[i] }
}

spec fn Heap.knows(self, id: Int, fate: Fate, base: Int) -> Bool {
  @noted_refusals().any(each => each == id) == (fate.start is none)
    and (@noted_offset(id) == fate.start or (fate.is_freed and not @remembers()))
    and if @remembers() and fate.start is some(start) {
      any seen: Fate {
        @has_sighting(id, seen)
          and seen.size == fate.size
          and seen.widest_skipped == fate.widest_skipped
          and min(seen.hole_size, @size - base - start) == fate.hole_size
      }
    }
}
