// Works out how blocks came to be where they are. Few blocks are ever asked about, so the heap
// doesn't note their neighbors as it runs. They're found here, by going back through the trace.
part proofs/landings

import sorted { SortedMap }
import ./first_fit { run }
import ./heap { Area, Heap, had_fates, has_fates, knows_each }
import ./history { is_asked, is_freed, is_valid, picked, picks }
import ./layout { Layout, RequestId }
import ./past {
  Past, below_is_the_last, goes_back, holes_are_apart, is_asked_once, is_unwidened,
  landed_in_a_hole,
}
import ./placer { OffsetRange }
import ./trace { Event, Selection, Step, Trace, steps_per_read }
import ./window

// Where a block was put, and what the allocator saw at that moment.
pub data Landing {
  start: Size,
  hole_size: Size,       // The block took the lowest bytes of a hole this large.
  widest_skipped: Size,  // This is the widest hole at a lower address, or 0.
  below: RequestId?,     // This request's block was directly below it.
  // Freeing this request's block was the last thing to open the hole further.
  widened_by: RequestId?,
}

// A block that's being asked about. `index` is its place in the answer, and its hole goes from
// `offset` up to `hole_end`, counting from the start of the area.
data Target { id: RequestId, index: Size, offset: Size, hole_end: Size }

// The blocks must all have been in one area at the same time. Asking about many costs little more
// than asking about one.
pub fn of(trace: Trace, heap: Heap, ids: [RequestId]) -> List<Landing> {
  proved require heap.follows(trace) and heap.remembers() and can_be_told_together(trace, heap, ids)
  claim result.size == ids.size and every i, id in ids { result[i].is_true_of(trace, heap, id) }

  selection = heap.sharing_area_with(trace.label_of(ids.first() else return []))
  spec past = past_of(trace, heap, heap.area_at(trace, ids[0]))
  proof is_known(trace, heap, ids[0])
  var landings = List<Landing>(), targets = List<Target>()
  for index, id in ids {
    invariant landings.size == index and targets.size == index
    invariant every i, target in targets {
      target.index == i and target.id == ids[i] and target.is_of(past)
    }

    invariant every i, landing in landings { landing.was_seen(trace, heap, ids[i]) }

    start = heap.granted_start(trace, id)
    offset = start - heap.bounds(heap.area_of(trace.label_of(id))).0
    seen = heap.sighting(trace, id)
    proof knows_each(heap, trace)
    targets.push(Target { id, index, offset, hole_end: offset + seen.hole_size })
    landings.push(Landing {
      start,
      hole_size: seen.hole_size,
      widest_skipped: seen.widest_skipped,
      below: none,
      widened_by: none,
    })
  }

  prove every j in 0..targets.size {
    every i in 0..j {
      targets[i].offset != targets[j].offset and targets[i].id != targets[j].id
    }
  }

  targets.sort_by_int(target => target.id)
  prove every target in targets {
    target.index < ids.size and target.id == ids[target.index] and target.is_of(past)
  }

  below = find_blocks_below(trace, heap, selection, targets, proof_only(past))
  wideners = find_wideners(trace, heap, selection, targets, proof_only(past))
  for at, target in targets {
    invariant every done in targets[..at] { landings[done.index].has_neighbors(past, done.id) }

    edit landing = landings[target.index]
    (landing.below, landing.widened_by) = (below[at], wideners[at])
  }

  landings
}

// The block below a target is the last one before it to have ended where the target starts.
fn find_blocks_below(
  trace: Trace,
  heap: Heap,
  selection: Selection,
  targets: [Target],
  past: ProofOnly<Past>,
) -> List<RequestId?> {
  proved require is_past_of(past, trace, heap, selection) and are_targets(targets, past)
  claim result.size == targets.size
    and every i, target in targets { result[i] == past.below(target.id) }

  prove every target in targets { is_last_below(past, target) } by {
    below_is_the_last(past, target.id)
  }

  var found = List<RequestId?>.filled(targets.size, none), wanted = Map<Int, Size>()
  var range = empty_range, id: RequestId = 0
  for at, target in targets {
    invariant are_wanted(wanted, targets, past, range, id)
    invariant every i in 0..at { targets[i].offset == 0 or wanted.get(targets[i].offset) == i }

    if target.offset == 0 { continue }
    wanted[target.offset] = at
    (range, id) = (range.widened(target.offset, target.offset), max(id, target.id))
  }

  while not wanted.is_empty() {
    invariant found.size == targets.size and are_wanted(wanted, targets, past, range, id)
    invariant every i, target in targets {
      wanted.get(target.offset) == i or found[i] == past.below(target.id)
    }

    id = heap.last_ending_in(trace, range, 0, id) else panic("a block lands right after another")
    prove every _, at in wanted { past.below(targets[at].id) is some(below) and below <= id }
    end = (heap.offset_of(id) else panic("it has a block")) + trace.size_of(id)
    at = wanted.get(end) else continue
    if id > targets[at].id or not selection.has(trace.label_of(id)) { continue }
    prove past.end_of(id) == end and past.below(targets[at].id) == id
    found[at] = id
    _ = wanted.swap_remove(end)
  }

  found
}

const empty_range = OffsetRange { low: 1 << 56, high: 0 }

// A hole that's being followed back in time, and the places of the targets that landed in it.
data Trail { start: Size, places: List<Size> }

// `by_end` has the trails by where their holes end. They all lie in `range`. `found` has the
// widener of each target whose trail has ended, and the first `unseen` targets haven't been
// reached.
type Trails {
  by_end: SortedMap<Int, Trail> = SortedMap.new(),
  range: OffsetRange = empty_range,
  found: List<RequestId?>,
  unseen: Size,
}

// Between the free that last widened a hole and a target's landing there, the hole only lost
// blocks from its start. So each hole is followed back, until a block inside it is freed.
fn find_wideners(
  trace: Trace,
  heap: Heap,
  selection: Selection,
  targets: [Target],
  past: ProofOnly<Past>,
) -> List<RequestId?> {
  proved require is_past_of(past, trace, heap, selection) and are_targets(targets, past)
  claim result.size == targets.size
    and every i, target in targets { result[i] == past.widened_by(target.id) }

  var trails = Trails { found: List<RequestId?>.filled(targets.size, none), unseen: targets.size }
  var events = [Event { request: 0, is_free: false }; steps_per_read], step = trace.last_step()
  proof are_in_order(targets, past)
  loop {
    invariant step <= trace.steps().size
      and trails.is_at(targets, past, picked(trace.steps()[..step], selection).size)

    if trails.by_end.is_empty() {
      if trails.unseen == 0 { return take trails.found }
      spec before = trails
      spec count = picked(trace.steps()[..step], selection).size
      (trails.range, step) = (empty_range, trace.asked_at(targets[trails.unseen - 1].id))
      proof jumps(before, trails, targets, past, trace, heap, selection, count, step)
    }

    frees = trace.frees_by(step)
    if frees.is_empty() {
      // The holes that are left had never been used.
      proof is_finished(trails, targets, past, trace, heap, selection, step)
      return take trails.found
    }

    // A hole may have lain idle for most of the trace, so steps are only read if they matter.
    earlier = Step(max(Int(step) - steps_per_read, 0))
    (first, end) = (trace.requests_by(earlier), trace.requests_by(step))
    spec from = picked(trace.steps()[..earlier], selection).size
    proof is_a_stretch(past, trace, heap, selection, earlier, step)
    freed = frees[trace.frees_by(earlier).size..]
    if (trails.unseen > 0 and targets[trails.unseen - 1].id >= first)
        or heap.any_starts_in(trails.range, freed)
        or heap.last_ending_in(trace, trails.range, first, end) is not none {
      count = trace.read_events(earlier, step, selection, edit events)
      for index in reverse 0..count {
        invariant trails.is_at(targets, past, from + index)

        trails.go_back(
          trace,
          heap,
          targets,
          events[index],
          proof_only(past),
          proof_only(from + index),
          proof_only(selection),
        )
      }
    } else {
      proof skips_read(
        trails, targets, past, trace, heap, selection, earlier, step, first, end, freed,
      )
    }

    step = earlier
  }
}

// Goes back over the step that has `time` others before it.
inline fn Trails.go_back(
  edit self,
  trace: Trace,
  heap: Heap,
  targets: [Target],
  event: Event,
  past: ProofOnly<Past>,
  time: ProofOnly<Int>,
  selection: ProofOnly<Selection>,
) {
  proved require is_past_of(past, trace, heap, selection) and are_targets(targets, past)
  proved require past.acts.get(time) == trace.act(event.request, event.is_free)
    and @is_at(targets, past, time + 1)
  claim @is_at(targets, past, time)

  spec before = self
  if heap.offset_of(event.request) is some(start) {
    @undo(event, start, start + trace.size_of(event.request), past, proof_only(time + 1))
  }

  proof are_in_order(targets, past)
  proof steps_back(before, self, targets, past, time)
  if @unseen > 0 and event == Event { request: targets[@unseen - 1].id, is_free: false } {
    spec passed = self
    @unseen -= 1
    @follow(targets[@unseen], @unseen)
    proof begins_trail(passed, self, targets, past, time)
  }
}

fn Trails.follow(edit self, target: Target, place: Size) {
  proved require @by_end.is_valid()
  claim @has_followed(old self, target, place)

  var trail = @by_end.remove(target.hole_end) else Trail { start: target.offset, places: [] }
  trail.places.push(place)
  _ = @by_end.put(target.hole_end, trail)
  @range = @range.widened(target.offset, target.hole_end)
}

// Goes back over a step whose block lies from `start` up to `end`.
fn Trails.undo(
  edit self,
  event: Event,
  start: Size,
  end: Size,
  past: ProofOnly<Past>,
  count: ProofOnly<Int>,
) {
  proved require is_valid(past.acts) and @are_holes(past, count)
  proved require past.acts.get(count - 1) is some(act)
    and act.request == event.request
    and act.is_free == event.is_free
    and start + act.size == end
  proved require past.start_of(event.request) == start
  claim @has_undone(old self, past, count)

  proof touches_the_next(self, past, count, start, end)
  if not @range.has(end) { return }
  hole_end = first_end_from(@by_end, end) else return
  trail_start = @by_end.get(hole_end)?.start else panic("it was just found")
  if event.is_free and trail_start <= start {
    trail = @by_end.remove(hole_end) else panic("it was just found")
    for at, place in trail.places {
      invariant @found.size == old @found.size and every i, widener in @found {
        if trail.places[..at].any(done => done == i) {
          widener == event.request
        } else {
          widener == (old @found)[i]
        }
      }

      @found[place] = event.request
    }
  } else if not event.is_free and trail_start == end {
    edit trail = @by_end.get(hole_end) else panic("it was just found")
    (trail.start, @range.low) = (start, min(@range.low, start))
  }
}

fn first_end_from(by_end: SortedMap<Int, Trail>, least: Int) -> Int? {
  proved require by_end.is_valid()
  claim if result is some(end) { end >= least and by_end.get(end) is not none }
  claim every other: Int {
    if other >= least and by_end.get(other) is not none { result is some(end) and end <= other }
  }

  by_end.iter().at_least(least).first()?.key
}

// The rest is for the claims, and is never compiled.

// What happened in one of a heap's areas.
pub spec fn past_of(trace: Trace, heap: Heap, area: Area) -> Past {
  Past { acts: heap.acts(trace.steps(), area), area: heap.area_size(area) }
}

// The requests are in one area, and no two of their blocks start at one place.
pub spec fn can_be_told_together(trace: Trace, heap: Heap, ids: [RequestId]) -> Bool {
  every j, id in ids {
    heap.area_at(trace, id) == heap.area_at(trace, ids[0]) and every i in 0..j {
      heap.fate(trace, ids[i])?.start != heap.fate(trace, id)?.start
    }
  }
}

pub spec fn Landing.is_true_of(self, trace: Trace, heap: Heap, id: Int) -> Bool {
  @was_seen(trace, heap, id) and @has_neighbors(past_of(trace, heap, heap.area_at(trace, id)), id)
}

spec fn Landing.was_seen(self, trace: Trace, heap: Heap, id: Int) -> Bool {
  heap.fate(trace, id) is some(fate)
    and fate.start == @start - heap.base(heap.area_at(trace, id))
    and fate.hole_size == @hole_size
    and fate.widest_skipped == @widest_skipped
}

spec fn Landing.has_neighbors(self, past: Past, id: Int) -> Bool {
  @below == past.below(id) and @widened_by == past.widened_by(id)
}
