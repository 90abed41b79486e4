// How a heap's placer stands for what first fit does in its areas. Nothing here is compiled.
part of heap

pub spec fn Heap.remembers(self) -> Bool {
  match @placer {
    :narrow(notes) => not notes.is_forgetful()
    :wide(notes) => not notes.is_forgetful()
  }
}

pub spec fn Heap.noted_refusals(self) -> [RequestId] {
  match @placer {
    :narrow(notes) => notes.refusals
    :wide(notes) => notes.refusals
  }
}

pub spec fn Heap.noted_offset(self, id: Int) -> Int? {
  match @placer {
    :narrow(notes) => notes.noted_start(id)
    :wide(notes) => notes.noted_start(id)
  }
}

pub spec fn Heap.noted_address(self, trace: Trace, id: Int) -> Int? {
  offset = try @noted_offset(id)
  if @area_at(trace, id) is :main { offset } else { offset + @size - (@apart?.size else 0) }
}

pub spec fn Heap.ends_in(self, trace: Trace, range: OffsetRange, id: Int) -> Bool {
  @noted_offset(id) is some(start) and range.low <= start + trace.act(id, false).size <= range.high
}

spec fn Heap.has_sighting(self, id: Int, fate: Fate) -> Bool {
  match @placer {
    :narrow(notes) => notes.has_sighting(id, fate)
    :wide(notes) => notes.has_sighting(id, fate)
  }
}

spec fn Heap.records(self, known: Fates) -> Bool {
  match @placer {
    :narrow(notes) => notes.records(known, true)
    :wide(notes) => notes.records(known, true)
  }
}

spec fn has_run<A: Width>(notes: Placer<A>, tree: Holes<A>, size: Size, steps: [Act]) -> Bool {
  fates = run(picked(steps, :all), size)
  notes.has_area(size) and notes.is_at(tree, fates, no_fates()) and notes.has_just(fates)
}

// The runner has run as many of these steps as its heap says, and can go on from there.
pub spec fn Runner.has_run(self, steps: [Act]) -> Bool {
  @heap.apart is none and @heap.step <= steps.size and match (@heap.placer, @holes) {
    (:narrow(notes), :narrow(tree)) => has_run(notes, tree, @heap.size, steps[..@heap.step])
    (:wide(notes), :wide(tree)) =>
      @heap.size >= u32.limit - 1 and has_run(notes, tree, @heap.size, steps[..@heap.step])
    else => false
  }
}

// Two heaps of one size that have run the same steps are the same in every byte, however the steps
// were shared out between calls.
pub proof fn runs_agree(a: Runner, b: Runner, steps: [Act]) {
  require a.has_run(steps), b.has_run(steps), a.heap.size == b.heap.size, a.heap.step == b.heap.step
  claim identical(a.heap, b.heap)

  fates = run(picked(steps[..a.heap.step], :all), a.heap.size)
  if a.heap.placer is :narrow(left) and b.heap.placer is :narrow(right) {
    notes_agree(left, right, fates)
  }

  if a.heap.placer is :wide(left) and b.heap.placer is :wide(right) {
    notes_agree(left, right, fates)
  }
}

proof fn notes_agree<A: Width>(a: Placer<A>, b: Placer<A>, fates: Fates) {
  require a.records(no_fates().union(fates), true),
    a.has_just(fates),
    first_fit.is_reach(fates, a.reach)
  require b.records(no_fates().union(fates), true),
    b.has_just(fates),
    first_fit.is_reach(fates, b.reach)
  require a.is_set_up_like(b)
  claim identical(a, b)

  placer.is_decided(a, b, no_fates().union(fates))
}

// An area has the fates of the requests that it selects, up to a step.
pub proof fn has_selected(trace: Trace, selection: Selection, size: Size, step: Int) {
  require 0 <= step <= trace.steps().size

  spec (steps, fates) = (trace.steps()[..step], run(picked(trace.steps()[..step], selection), size))
  claim every id: Int {
    fates.has(id) == (is_asked(steps, id) and history.picks(selection, trace.act(id, false).label))
  }

  claim every id, fate in fates {
    0 <= id < trace.request_count()
      and fate.size == trace.act(id, false).size
      and fate.is_freed == is_freed(steps, id)
  }

  trace.is_history()
  history.begins_valid(trace.steps(), step)
  history.picks_valid(steps, selection)
  first_fit.has_each_request(picked(steps, selection), size)
  prove every act in steps {
    0 <= act.request < trace.request_count() and act == trace.act(act.request, act.is_free)
  }

  prove every id: Int {
    is_asked(picked(steps, selection), id)
      == (is_asked(steps, id) and history.picks(selection, trace.act(id, false).label))
  }

  prove every id, _ in fates {
    is_freed(picked(steps, selection), id) == is_freed(steps, id)
  }
}

// Each request has a fate in its own area, which is inside that area.
pub proof fn has_fates(heap: Heap, trace: Trace, area: Area) {
  spec fates = heap.fates(trace.steps(), area)
  claim every id: Int {
    fates.has(id) == (0 <= id < trace.request_count() and heap.area_at(trace, id) == area)
  }

  claim every id, fate in fates {
    fate.size == trace.act(id, false).size and fate.is_freed == is_freed(trace.steps(), id)
  }

  claim every _, fate in fates {
    if fate.start is some(start) { fate.size <= fate.hole_size <= heap.area_size(area) - start }
  }

  trace.is_history()
  has_selected(trace, heap.selection(area), heap.area_size(area), trace.steps().size)
  first_fit.no_byte_is_shared(heap.acts(trace.steps(), area), heap.area_size(area))
}

// What the placer recorded is what the heap should know, if `seen` differs from the true fates only
// by holes that go on past the heap's end.
proof fn follows_from(heap: Heap, trace: Trace, seen: Fates) {
  require heap.records(seen),
    heap.step == trace.steps().size,
    (heap.apart?.size else 0) <= heap.size
  require every id, _ in seen { 0 <= id < trace.request_count() }
  require every id in 0..trace.request_count() {
    heap.fate(trace, id) is some(fate)
      and seen.get(id) is some(noted)
      and fate == Fate { ..noted, hole_size: fate.hole_size }
      and if fate.start is some(start) {
        min(noted.hole_size, heap.size - heap.base(heap.area_at(trace, id)) - start)
          == fate.hole_size
      }
  }

  claim heap.follows(trace)

  if heap.placer is :narrow(notes) { placer.recalls(notes, seen) }
  if heap.placer is :wide(notes) { placer.recalls(notes, seen) }
  prove every id in 0..trace.request_count() {
    heap.fate(trace, id) is some(fate) and heap.knows(id, fate, heap.base(heap.area_at(trace, id)))
  }
}

proof fn is_caught_up(runner: Runner, trace: Trace) {
  require runner.has_run(trace.steps()), runner.heap.step == trace.steps().size
  claim runner.heap.follows(trace) and runner.heap.remembers()

  has_fates(runner.heap, trace, :main)
  follows_from(runner.heap, trace, no_fates().union(runner.heap.fates(trace.steps(), :main)))
}

// The separate area was run in `first_size` bytes, and then perhaps cut down.
proof fn is_replayed(heap: Heap, trace: Trace, first_size: Size) {
  spec acts = heap.acts(trace.steps(), :separate)
  spec (first, size) = (run(acts, first_size), heap.area_size(:separate))

  require heap.apart is some(apart) and apart.size <= first_size <= heap.size,
    heap.step == trace.steps().size
  require size == first_size or first_fit.is_reach(first, size)
  require heap.records(first.union(heap.fates(trace.steps(), :main)))

  claim heap.follows(trace)

  has_fates(heap, trace, :main)
  has_fates(heap, trace, :separate)
  if size != first_size {
    trace.is_history()
    history.picks_valid(trace.steps(), heap.selection(:separate))
    first_fit.can_be_cut_down(acts, first_size, size, acts.size)
  }

  follows_from(heap, trace, first.union(heap.fates(trace.steps(), :main)))
}

// What the heap has noted of each request, in terms of the trace.
pub proof fn knows_each(heap: Heap, trace: Trace) {
  require heap.follows(trace)
  claim heap.step == trace.steps().size and (heap.apart?.size else 0) <= heap.size
  claim every id: Int {
    is_asked(trace.steps(), id) == (0 <= id < trace.request_count())
  }

  claim every id in 0..trace.request_count() {
    heap.fate(trace, id) is some(fate)
      and fate.size == trace.act(id, false).size
      and fate.is_freed == is_freed(trace.steps(), id)
      and (heap.noted_offset(id) == fate.start or (fate.is_freed and not heap.remembers()))
      and if fate.start is some(start) {
        fate.size <= fate.hole_size <= heap.area_size(heap.area_at(trace, id)) - start
      }
  }

  trace.is_history()
  has_fates(heap, trace, :main)
  has_fates(heap, trace, :separate)
}

// The heap has noted a refusal exactly when first fit makes one in either area.
pub proof fn refusals_are_real(heap: Heap, trace: Trace) {
  require heap.follows(trace)
  claim (heap.apart?.size else 0) <= heap.size
  claim heap.noted_refusals().is_empty()
    == (first_fit.refuses_nothing(heap.fates(trace.steps(), :main))
      and first_fit.refuses_nothing(heap.fates(trace.steps(), :separate)))

  has_fates(heap, trace, :main)
  has_fates(heap, trace, :separate)
  prove every area: Area {
    every id, fate in heap.fates(trace.steps(), area) { heap.knows(id, fate, heap.base(area)) }
  }

  if heap.noted_refusals().first() is some(id) {
    prove heap.fate(trace, id) is some(fate) and fate.start is none
  }
}

// The request had a block after a step, which began from `low` up to `high`.
spec fn Heap.is_within(self, trace: Trace, step: Int, low: Int, high: Int, id: Int) -> Bool {
  0 <= step <= trace.steps().size
    and is_asked(trace.steps()[..step], id)
    and not is_freed(trace.steps()[..step], id)
    and @noted_address(trace, id) is some(start)
    and low <= start < high
}

spec fn Heap.is_key(self, trace: Trace, step: Int, low: Int, high: Int, key: Int) -> Bool {
  id = key % (1 << 32)
  @is_within(trace, step, low, high, id)
    and if high <= 1 << 32 { @noted_address(trace, id) == key / (1 << 32) }
}

spec fn Heap.is_listed(self, trace: Trace, step: Int, low: Int, high: Int, block: Block) -> Bool {
  @is_within(trace, step, low, high, block.request)
    and @noted_address(trace, block.request) == block.start
    and block.end - block.start == trace.act(block.request, false).size
}

spec fn Heap.lists(self, trace: Trace, step: Int, low: Int, high: Int, blocks: [Block]) -> Bool {
  (every block in blocks { @is_listed(trace, step, low, high, block) }) and every id: Int {
    if @is_within(trace, step, low, high, id) { blocks.any(block => block.request == id) }
  }
}

proof fn is_shown(heap: Heap, trace: Trace, area: Area, step: Int, layout: Layout) {
  require heap.follows(trace), heap.remembers(), 0 <= step <= trace.steps().size
  require layout.start == heap.base(area), layout.end == layout.start + heap.area_size(area)
  require heap.lists(trace, step, layout.start, layout.end, layout.blocks)

  spec fates = heap.fates(trace.steps()[..step], area)
  claim layout.shows(fates)

  knows_each(heap, trace)

  if heap.apart is not none or area is :main {
    had_fates(heap, trace, area, step)
    prove every block in layout.blocks {
      fates.get(block.request) is some(fate) and block.is_of(fate, layout.start)
    }
  }
}

// A request's fate at an earlier step is its final one, but for being freed.
pub proof fn had_fates(heap: Heap, trace: Trace, area: Area, step: Int) {
  require 0 <= step <= trace.steps().size, heap.apart is not none or area is :main

  spec (steps, fates) = (trace.steps()[..step], heap.fates(trace.steps()[..step], area))
  claim every id: Int {
    fates.has(id) == (is_asked(steps, id) and heap.area_at(trace, id) == area)
  }

  claim every id, fate in fates {
    0 <= id < trace.request_count()
      and heap.fate(trace, id) is some(last)
      and fate == Fate { ..last, is_freed: is_freed(steps, id) }
  }

  (selection, size) = (heap.selection(area), heap.area_size(area))
  trace.is_history()
  has_selected(trace, selection, size, step)
  history.picks_valid(trace.steps(), selection)
  first_fit.fates_are_final(picked(trace.steps(), selection), size, picked(steps, selection).size)
}
