// Lemmas for the searches that work a story out. Nothing here is compiled.
part of landings

// The past is that of the selected steps, and the heap has noted where its blocks are.
spec fn is_past_of(past: Past, trace: Trace, heap: Heap, selection: Selection) -> Bool {
  past.acts == picked(trace.steps(), selection)
    and is_valid(past.acts)
    and has_noted(past, trace, heap, selection)
}

spec fn has_noted(past: Past, trace: Trace, heap: Heap, selection: Selection) -> Bool {
  opaque
  fates = run(past.acts, past.area)
  (every id: Int {
    fates.has(id)
      == (0 <= id < trace.request_count() and picks(selection, trace.act(id, false).label))
  })
    and every id, fate in fates {
      fate.size == trace.act(id, false).size and heap.noted_offset(id) == fate.start
    }
}

proof fn is_known(trace: Trace, heap: Heap, id: Int) {
  require heap.follows(trace), heap.remembers()

  spec area = heap.area_at(trace, id)
  claim is_past_of(past_of(trace, heap, area), trace, heap, heap.selection(area))

  trace.is_history()
  history.picks_valid(trace.steps(), heap.selection(area))
  knows_each(heap, trace)
  has_fates(heap, trace, area)
  prove every other: Int {
    (heap.area_at(trace, other) == area)
      == picks(heap.selection(area), trace.act(other, false).label)
  }
}

// Some of a layout's blocks, from index `first` on, were in one area at the same time.
pub proof fn are_together(
  trace: Trace,
  heap: Heap,
  area: Area,
  step: Int,
  layout: Layout,
  first: Int,
  ids: [RequestId],
) {
  require 0 <= step <= trace.steps().size, layout.shows(heap.fates(trace.steps()[..step], area))
  require 0 <= first <= layout.blocks.size - ids.size,
    every i, id in ids { id == layout.blocks[first + i].request }
  claim can_be_told_together(trace, heap, ids)

  if heap.apart is none and area is :separate {} else {
    had_fates(heap, trace, area, step)
    window.blocks_are_in_order(layout)
    prove every i, id in ids {
      heap.area_at(trace, id) == area
        and heap.fate(trace, id)?.start == layout.blocks[first + i].start - layout.start
    }
  }
}

spec fn Target.is_of(self, past: Past) -> Bool {
  run(past.acts, past.area).get(@id) is some(fate)
    and fate.start == @offset
    and @hole_end == @offset + fate.hole_size
}

spec fn are_targets(targets: [Target], past: Past) -> Bool {
  (every target in targets { target.is_of(past) }) and every j in 0..targets.size {
    every i in 0..j {
      targets[i].id < targets[j].id and targets[i].offset != targets[j].offset
    }
  }
}

// Finding the blocks below.

spec fn is_last_below(past: Past, target: Target) -> Bool {
  if past.below(target.id) is some(below) {
    target.offset > 0
      and 0 <= below < target.id
      and past.end_of(below) == target.offset
      and every other in below + 1..target.id + 1 { past.end_of(other) != target.offset }
  } else {
    target.offset == 0
  }
}

// Each entry is a target's offset and place. Its block below is older than `newest`.
spec fn are_wanted(
  wanted: Map<Int, Size>,
  targets: [Target],
  past: Past,
  range: OffsetRange,
  newest: Int,
) -> Bool {
  every offset, at in wanted {
    at < targets.size
      and targets[at].offset == offset
      and range.low <= offset <= range.high
      and past.below(targets[at].id) is some(below)
      and below < newest
  }
}

// Finding the wideners.

// Each trail is a whole hole after `count` steps, inside the range.
spec fn Trails.are_holes(self, past: Past, count: Int) -> Bool {
  opaque
  @by_end.is_valid() and every end: Int {
    if @by_end.get(end) is some(trail) {
      past.is_hole(count, trail.start, end) and @range.low <= trail.start and end <= @range.high
    }
  }
}

// The targets of each trail are in its hole, which no step from `count` to their landings widened.
spec fn Trails.are_followed(self, targets: [Target], past: Past, count: Int) -> Bool {
  opaque
  every end: Int {
    if @by_end.get(end) is some(trail) {
      every place in trail.places {
        targets.get(place) is some(target)
          and trail.start <= target.offset < end
          and past.widened_by(target.id) == past.widener(count, target.offset)
      }
    }
  }
}

// Each target has its answer, or has none yet and is unseen or on a trail.
spec fn Trails.loses_none(self, targets: [Target], past: Past) -> Bool {
  opaque
  @found.size == targets.size and @unseen <= targets.size and every i, target in targets {
    @found[i] == past.widened_by(target.id)
      or (@found[i] is none and (i < @unseen or @has_place(target.hole_end, i)))
  }
}

spec fn Trails.has_place(self, end: Int, place: Int) -> Bool {
  @by_end.get(end) is some(trail) and trail.places.any(each => each == place)
}

spec fn Trails.is_back_at(self, targets: [Target], past: Past, count: Int) -> Bool {
  0 <= count <= past.acts.size
    and @by_end.is_valid()
    and @found.size == targets.size
    and @unseen <= targets.size
    and @are_holes(past, count)
    and @are_followed(targets, past, count)
    and @loses_none(targets, past)
}

// The search has gone back to where `count` steps had been run.
spec fn Trails.is_at(self, targets: [Target], past: Past, count: Int) -> Bool {
  @is_back_at(targets, past, count)
    and (@unseen == 0 or past.time_of(targets[@unseen - 1].id) < count)
}

proof fn are_in_order(targets: [Target], past: Past) {
  require is_valid(past.acts), are_targets(targets, past)
  claim every target in targets {
    past.acts.get(past.time_of(target.id)) is some(act)
      and act.request == target.id
      and not act.is_free
  } by {
    is_asked_once(past, target.id)
  }

  claim every j in 0..targets.size {
    every i in 0..j { past.time_of(targets[i].id) < past.time_of(targets[j].id) }
  }

  claim every target in targets {
    every i, act in past.acts {
      if act.request == target.id and not act.is_free { i == past.time_of(target.id) }
    }
  }
}

// Steps of the trace from `from` to `to` select a stretch of the past.
proof fn is_a_stretch(
  past: Past,
  trace: Trace,
  heap: Heap,
  selection: Selection,
  from: Int,
  to: Int,
) {
  require is_past_of(past, trace, heap, selection), 0 <= from <= to <= trace.steps().size

  spec (low, high) =
    (picked(trace.steps()[..from], selection).size, picked(trace.steps()[..to], selection).size)
  claim low <= high <= past.acts.size
    and past.acts[low..high] == picked(trace.steps()[from..to], selection)
  claim past.acts[..high] == picked(trace.steps()[..to], selection)
}

proof fn knows_act(past: Past, trace: Trace, heap: Heap, selection: Selection, time: Int) {
  require is_past_of(past, trace, heap, selection), 0 <= time < past.acts.size

  spec act = past.acts[time]
  claim heap.noted_offset(act.request) == past.start_of(act.request)
    and act.size == trace.act(act.request, false).size

  first_fit.has_each_request(past.acts, past.area)
}

// Each trail has ended at the step before `count`, or has been moved back over it.
spec fn Trails.has_undone(self, before: Trails, past: Past, count: Int) -> Bool {
  @by_end.is_valid()
    and @unseen == before.unseen
    and @found.size == before.found.size
    and @range.low <= before.range.low
    and @range.high == before.range.high
    and (every end: Int {
      if before.by_end.get(end) is some(was) and not past.widens(count, was.start, end) {
        @by_end.get(end) is some(now)
          and now.places == was.places
          and now.start == past.low_before(count, was.start)
          and @range.low <= now.start
      } else {
        @by_end.get(end) is none
      }
    })
    and (every end: Int {
      if before.by_end.get(end) is some(was) and past.widens(count, was.start, end) {
        every place in was.places {
          place >= @found.size or @found[place] == past.acts.get(count - 1)?.request
        }
      }
    })
    and every i, widener in @found {
      widener == before.found[i] or any end: Int {
        before.by_end.get(end) is some(was)
          and past.widens(count, was.start, end)
          and before.has_place(end, i)
      }
    }
}

spec fn touches(past: Past, count: Int, low: Int, high: Int) -> Bool {
  past.widens(count, low, high) or past.low_before(count, low) != low
}

// A step only matters to the first trail that ends at or above its block's end.
proof fn touches_the_next(trails: Trails, past: Past, count: Int, start: Int, end: Int) {
  require is_valid(past.acts), trails.are_holes(past, count)
  require past.acts.get(count - 1) is some(act)
    and past.start_of(act.request) == start
    and start + act.size == end
  claim trails.by_end.is_valid() and start < end
  claim every high: Int {
    if trails.by_end.get(high) is some(trail) {
      trails.range.low <= trail.start < high <= trails.range.high
    }
  }

  claim every high: Int {
    if trails.by_end.get(high) is some(trail) and touches(past, count, trail.start, high) {
      trail.start <= end <= high and every other in end..high { trails.by_end.get(other) is none }
    }
  } by {
    if trails.by_end.get(high) is some(trail) {
      goes_back(past, count, trail.start, high)
      prove every other in end..high { trails.by_end.get(other) is none }
    }
  }
}

// A step whose block is nowhere near the range leaves the trails as they are.
spec fn is_irrelevant(past: Past, time: Int, range: OffsetRange) -> Bool {
  past.acts.get(time) is some(act)
    and if past.start_of(act.request) is some(start) {
      not range.low <= (if act.is_free { start } else { start + act.size }) <= range.high
    }
}

proof fn steps_back(before: Trails, after: Trails, targets: [Target], past: Past, time: Int) {
  require is_valid(past.acts),
    time >= 0,
    before.is_back_at(targets, past, time + 1),
    after.has_undone(before, past, time + 1)
  claim after.is_back_at(targets, past, time)

  prove every end: Int {
    if before.by_end.get(end) is some(was) {
      if past.widens(time + 1, was.start, end) {
        every at in was.start..end { past.widener(time + 1, at) == past.acts[time].request }
      } else {
        past.low_before(time + 1, was.start) <= was.start
          and past.is_hole(time, past.low_before(time + 1, was.start), end)
          and every at in was.start..end { past.widener(time + 1, at) == past.widener(time, at) }
      }
    }
  } by {
    if before.by_end.get(end) is some(was) { goes_back(past, time + 1, was.start, end) }
  }
}

spec fn Trails.has_followed(self, before: Trails, target: Target, place: Size) -> Bool {
  @by_end.is_valid()
    and @found == before.found
    and @unseen == before.unseen
    and @range.low == min(before.range.low, target.offset)
    and @range.high == max(before.range.high, target.hole_end)
    and (every end: Int {
      end == target.hole_end or @by_end.get(end) == before.by_end.get(end)
    })
    and @by_end.get(target.hole_end) is some(now)
    and if before.by_end.get(target.hole_end) is some(was) {
      now.start == was.start and now.places == was.places + [place]
    } else {
      now.start == target.offset and now.places == [place]
    }
}

proof fn begins_trail(before: Trails, after: Trails, targets: [Target], past: Past, time: Int) {
  require is_valid(past.acts),
    are_targets(targets, past),
    before.is_back_at(targets, past, time),
    before.unseen == after.unseen + 1

  spec target = targets[after.unseen]

  require past.time_of(target.id) == time,
    after.has_followed(Trails { ..before, unseen: after.unseen }, target, after.unseen)

  claim after.is_back_at(targets, past, time)

  landed_in_a_hole(past, target.id)
  if before.by_end.get(target.hole_end) is some(was) {
    holes_are_apart(past, time, was.start, target.hole_end, target.offset, target.hole_end)
  }
}

// With no trail to follow, the search can go straight to the next target.
proof fn jumps(
  before: Trails,
  after: Trails,
  targets: [Target],
  past: Past,
  trace: Trace,
  heap: Heap,
  selection: Selection,
  count: Int,
  step: Int,
) {
  require is_past_of(past, trace, heap, selection),
    are_targets(targets, past),
    before.is_at(targets, past, count)
  require identical(after, Trails { ..before, range: after.range }),
    before.unseen > 0,
    every end: Int { before.by_end.get(end) is none }

  spec id = targets[before.unseen - 1].id

  require trace.steps().get(step - 1) == trace.act(id, false)

  claim after.is_at(targets, past, picked(trace.steps()[..step], selection).size)

  is_a_stretch(past, trace, heap, selection, 0, step)
  prove picked(trace.steps()[..step], selection).has(trace.act(id, false))
}

// Before the first free, nothing had widened any hole.
proof fn is_finished(
  trails: Trails,
  targets: [Target],
  past: Past,
  trace: Trace,
  heap: Heap,
  selection: Selection,
  step: Int,
) {
  require is_past_of(past, trace, heap, selection),
    are_targets(targets, past),
    0 <= step <= trace.steps().size

  spec count = picked(trace.steps()[..step], selection).size

  require trails.is_at(targets, past, count),
    every id: Int { not is_freed(trace.steps()[..step], id) }

  claim every i, target in targets { trails.found[i] == past.widened_by(target.id) } by {
    is_unwidened(past, count, target.offset)
  }

  are_in_order(targets, past)
  prove every act in trace.steps()[..step] { not act.is_free } by {
    prove not is_freed(trace.steps()[..step], act.request)
  }
}

proof fn skips_steps(trails: Trails, targets: [Target], past: Past, from: Int, to: Int) {
  require is_valid(past.acts), 0 <= from <= to, trails.is_back_at(targets, past, to)
  require every time in from..to { is_irrelevant(past, time, trails.range) }
  decreases to - from
  claim trails.is_back_at(targets, past, from)

  if from < to {
    steps_back(trails, trails, targets, past, to - 1)
    skips_steps(trails, targets, past, from, to - 1)
  }
}

// Steps needn't be read if they have no target, and no block that touches the range.
proof fn skips_read(
  trails: Trails,
  targets: [Target],
  past: Past,
  trace: Trace,
  heap: Heap,
  selection: Selection,
  earlier: Int,
  step: Int,
  first: Int,
  end: Int,
  freed: [RequestId],
) {
  require is_past_of(past, trace, heap, selection),
    are_targets(targets, past),
    0 <= earlier <= step <= trace.steps().size

  spec (from, to) = (
    picked(trace.steps()[..earlier], selection).size,
    picked(trace.steps()[..step], selection).size,
  )

  require trails.is_at(targets, past, to),
    trails.unseen == 0 or targets[trails.unseen - 1].id < first
  require every id: Int { is_asked(trace.steps()[..earlier], id) == (0 <= id < first) }
  require every id: Int { is_asked(trace.steps()[..step], id) == (0 <= id < end) }
  require trace.frees_up_to(earlier).size <= trace.frees_up_to(step).size,
    freed == trace.frees_up_to(step)[trace.frees_up_to(earlier).size..]
  require every id in freed {
    not (heap.noted_offset(id) is some(start) and trails.range.low <= start <= trails.range.high)
  }

  require every id in first..end { not heap.ends_in(trace, trails.range, id) }

  claim trails.is_at(targets, past, from)

  trace.is_history()
  trace.frees_between(earlier, step)
  is_a_stretch(past, trace, heap, selection, earlier, step)
  prove every i in earlier..step {
    trace.steps()[i].is_free or first <= trace.steps()[i].request < end
  } by {
    history.begins_valid(trace.steps(), i)
    prove trace.steps()[..step][i] == trace.steps()[i]
      and is_asked(trace.steps()[..step], trace.steps()[i].request)
    prove not is_asked(trace.steps()[..earlier], trace.steps()[i].request)
  }

  prove every time in from..to { is_irrelevant(past, time, trails.range) } by {
    knows_act(past, trace, heap, selection, time)
  }

  skips_steps(trails, targets, past, from, to)
  if trails.unseen > 0 {
    id = targets[trails.unseen - 1].id
    prove is_asked(trace.steps()[..earlier], id) and picks(selection, trace.act(id, false).label)
  }
}
