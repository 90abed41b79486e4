// Lemmas for the searches that work a story out. Nothing here is compiled.
part of landings

// The past is that of the selected steps, and the heap has noted where its blocks are.
spec fn is_past_of(story: Past, trace: Trace, heap: Heap, area: Selection) -> Bool {
  story.acts == picked(trace.steps(), area)
    and is_valid(story.acts)
    and has_noted(story, trace, heap, area)
}

spec fn has_noted(story: Past, trace: Trace, heap: Heap, area: Selection) -> Bool {
  opaque
  fates = run(story.acts, story.area)
  (every id: Int {
    fates.has(id) == (0 <= id < trace.request_count() and picks(area, trace.act(id, false).label))
  })
    and every id, fate in fates {
      fate.size == trace.act(id, false).size and heap.noted_offset(id) == fate.start
    }
}

proof fn is_known(trace: Trace, heap: Heap, id: Int) {
  require heap.follows(trace), heap.remembers()

  spec area = heap.area_at(trace, id)
  claim is_past_of(past_of(trace, heap, area), trace, heap, heap.selection(area))

  trace.is_history()
  history.picks_valid(trace.steps(), heap.selection(area))
  knows_each(heap, trace)
  has_fates(heap, trace, area)
  prove every other: Int {
    (heap.area_at(trace, other) == area)
      == picks(heap.selection(area), trace.act(other, false).label)
  }
}

// Some of a layout's blocks, from index `first` on, were in one area at the same time.
pub proof fn are_together(
  trace: Trace,
  heap: Heap,
  area: Area,
  step: Int,
  layout: Layout,
  first: Int,
  ids: [RequestId],
) {
  require 0 <= step <= trace.steps().size, layout.shows(heap.fates(trace.steps()[..step], area))
  require 0 <= first <= layout.blocks.size - ids.size,
    every i, id in ids { id == layout.blocks[first + i].request }
  claim can_be_told_together(trace, heap, ids)

  if heap.apart is none and area is :separate {} else {
    had_fates(heap, trace, area, step)
    window.blocks_are_in_order(layout)
    prove every i, id in ids {
      heap.area_at(trace, id) == area
        and heap.fate(trace, id)?.start == layout.blocks[first + i].start - layout.start
    }
  }
}

spec fn Subject.is_of(self, story: Past) -> Bool {
  run(story.acts, story.area).get(@id) is some(fate)
    and fate.start == @offset
    and @hole_end == @offset + fate.hole_size
}

spec fn are_subjects(subjects: [Subject], story: Past) -> Bool {
  (every subject in subjects { subject.is_of(story) }) and every j in 0..subjects.size {
    every i in 0..j {
      subjects[i].id < subjects[j].id and subjects[i].offset != subjects[j].offset
    }
  }
}

// Finding the blocks below.

spec fn is_last_below(story: Past, subject: Subject) -> Bool {
  if story.below(subject.id) is some(below) {
    subject.offset > 0
      and 0 <= below < subject.id
      and story.end_of(below) == subject.offset
      and every other in below + 1..subject.id + 1 { story.end_of(other) != subject.offset }
  } else {
    subject.offset == 0
  }
}

// Each entry is a subject's offset and place. Its block below is older than `newest`.
spec fn are_wanted(
  wanted: Map<Int, Size>,
  subjects: [Subject],
  story: Past,
  range: OffsetRange,
  newest: Int,
) -> Bool {
  every offset, at in wanted {
    at < subjects.size
      and subjects[at].offset == offset
      and range.low <= offset <= range.high
      and story.below(subjects[at].id) is some(below)
      and below < newest
  }
}

// Finding the wideners.

// Each trail is a whole hole after `count` steps, inside the range.
spec fn Trails.are_holes(self, story: Past, count: Int) -> Bool {
  opaque
  @by_end.is_valid() and every end: Int {
    if @by_end.get(end) is some(trail) {
      story.is_hole(count, trail.start, end) and @range.low <= trail.start and end <= @range.high
    }
  }
}

// The subjects of each trail are in its hole, which no step from `count` to their landings widened.
spec fn Trails.are_followed(self, subjects: [Subject], story: Past, count: Int) -> Bool {
  opaque
  every end: Int {
    if @by_end.get(end) is some(trail) {
      every place in trail.places {
        subjects.get(place) is some(subject)
          and trail.start <= subject.offset < end
          and story.widened_by(subject.id) == story.widener(count, subject.offset)
      }
    }
  }
}

// Each subject has its answer, or has none yet and is unseen or on a trail.
spec fn Trails.loses_none(self, subjects: [Subject], story: Past) -> Bool {
  opaque
  @found.size == subjects.size and @unseen <= subjects.size and every i, subject in subjects {
    @found[i] == story.widened_by(subject.id)
      or (@found[i] is none and (i < @unseen or @has_place(subject.hole_end, i)))
  }
}

spec fn Trails.has_place(self, end: Int, place: Int) -> Bool {
  @by_end.get(end) is some(trail) and trail.places.any(each => each == place)
}

spec fn Trails.is_back_at(self, subjects: [Subject], story: Past, count: Int) -> Bool {
  0 <= count <= story.acts.size
    and @by_end.is_valid()
    and @found.size == subjects.size
    and @unseen <= subjects.size
    and @are_holes(story, count)
    and @are_followed(subjects, story, count)
    and @loses_none(subjects, story)
}

// The search has gone back to where `count` steps had been run.
spec fn Trails.is_at(self, subjects: [Subject], story: Past, count: Int) -> Bool {
  @is_back_at(subjects, story, count)
    and (@unseen == 0 or story.time_of(subjects[@unseen - 1].id) < count)
}

proof fn are_in_order(subjects: [Subject], story: Past) {
  require is_valid(story.acts), are_subjects(subjects, story)
  claim every subject in subjects {
    story.acts.get(story.time_of(subject.id)) is some(act)
      and act.request == subject.id
      and not act.is_free
  } by {
    past.is_asked_once(story, subject.id)
  }

  claim every j in 0..subjects.size {
    every i in 0..j {
      story.time_of(subjects[i].id) < story.time_of(subjects[j].id)
    }
  }

  claim every subject in subjects {
    every i, act in story.acts {
      if act.request == subject.id and not act.is_free { i == story.time_of(subject.id) }
    }
  }
}

// Steps of the trace from `from` to `to` select a stretch of the past.
proof fn is_a_stretch(story: Past, trace: Trace, heap: Heap, area: Selection, from: Int, to: Int) {
  require is_past_of(story, trace, heap, area), 0 <= from <= to <= trace.steps().size

  spec (low, high) =
    (picked(trace.steps()[..from], area).size, picked(trace.steps()[..to], area).size)
  claim low <= high <= story.acts.size
    and story.acts[low..high] == picked(trace.steps()[from..to], area)
  claim story.acts[..high] == picked(trace.steps()[..to], area)
}

proof fn knows_act(story: Past, trace: Trace, heap: Heap, area: Selection, time: Int) {
  require is_past_of(story, trace, heap, area), 0 <= time < story.acts.size

  spec act = story.acts[time]
  claim heap.noted_offset(act.request) == story.start_of(act.request)
    and act.size == trace.act(act.request, false).size

  first_fit.has_each_request(story.acts, story.area)
}

// Each trail has ended at the step before `count`, or has been moved back over it.
spec fn Trails.has_undone(self, before: Trails, story: Past, count: Int) -> Bool {
  @by_end.is_valid()
    and @unseen == before.unseen
    and @found.size == before.found.size
    and @range.low <= before.range.low
    and @range.high == before.range.high
    and (every end: Int {
      if before.by_end.get(end) is some(was) and not story.widens(count, was.start, end) {
        @by_end.get(end) is some(now)
          and now.places == was.places
          and now.start == story.low_before(count, was.start)
          and @range.low <= now.start
      } else {
        @by_end.get(end) is none
      }
    })
    and (every end: Int {
      if before.by_end.get(end) is some(was) and story.widens(count, was.start, end) {
        every place in was.places {
          place >= @found.size or @found[place] == story.acts.get(count - 1)?.request
        }
      }
    })
    and every i, widener in @found {
      widener == before.found[i] or any end: Int {
        before.by_end.get(end) is some(was)
          and story.widens(count, was.start, end)
          and before.has_place(end, i)
      }
    }
}

spec fn touches(story: Past, count: Int, low: Int, high: Int) -> Bool {
  story.widens(count, low, high) or story.low_before(count, low) != low
}

// A step only matters to the first trail that ends at or above its block's end.
proof fn touches_the_next(trails: Trails, story: Past, count: Int, start: Int, end: Int) {
  require is_valid(story.acts), trails.are_holes(story, count)
  require story.acts.get(count - 1) is some(act)
    and story.start_of(act.request) == start
    and start + act.size == end
  claim trails.by_end.is_valid() and start < end
  claim every high: Int {
    if trails.by_end.get(high) is some(trail) {
      trails.range.low <= trail.start < high <= trails.range.high
    }
  }

  claim every high: Int {
    if trails.by_end.get(high) is some(trail) and touches(story, count, trail.start, high) {
      trail.start <= end <= high and every other in end..high { trails.by_end.get(other) is none }
    }
  } by {
    if trails.by_end.get(high) is some(trail) {
      past.goes_back(story, count, trail.start, high)
      prove every other in end..high { trails.by_end.get(other) is none }
    }
  }
}

// A step whose block is nowhere near the range leaves the trails as they are.
spec fn is_irrelevant(story: Past, time: Int, range: OffsetRange) -> Bool {
  story.acts.get(time) is some(act)
    and if story.start_of(act.request) is some(start) {
      not range.low <= (if act.is_free { start } else { start + act.size }) <= range.high
    }
}

proof fn steps_back(before: Trails, after: Trails, subjects: [Subject], story: Past, time: Int) {
  require is_valid(story.acts),
    time >= 0,
    before.is_back_at(subjects, story, time + 1),
    after.has_undone(before, story, time + 1)
  claim after.is_back_at(subjects, story, time)

  prove every end: Int {
    if before.by_end.get(end) is some(was) {
      if story.widens(time + 1, was.start, end) {
        every at in was.start..end { story.widener(time + 1, at) == story.acts[time].request }
      } else {
        story.low_before(time + 1, was.start) <= was.start
          and story.is_hole(time, story.low_before(time + 1, was.start), end)
          and every at in was.start..end { story.widener(time + 1, at) == story.widener(time, at) }
      }
    }
  } by {
    if before.by_end.get(end) is some(was) { past.goes_back(story, time + 1, was.start, end) }
  }
}

spec fn Trails.has_followed(self, before: Trails, subject: Subject, place: Size) -> Bool {
  @by_end.is_valid()
    and @found == before.found
    and @unseen == before.unseen
    and @range.low == min(before.range.low, subject.offset)
    and @range.high == max(before.range.high, subject.hole_end)
    and (every end: Int {
      end == subject.hole_end or @by_end.get(end) == before.by_end.get(end)
    })
    and @by_end.get(subject.hole_end) is some(now)
    and if before.by_end.get(subject.hole_end) is some(was) {
      now.start == was.start and now.places == was.places + [place]
    } else {
      now.start == subject.offset and now.places == [place]
    }
}

proof fn begins_trail(before: Trails, after: Trails, subjects: [Subject], story: Past, time: Int) {
  require is_valid(story.acts),
    are_subjects(subjects, story),
    before.is_back_at(subjects, story, time),
    before.unseen == after.unseen + 1

  spec subject = subjects[after.unseen]

  require story.time_of(subject.id) == time,
    after.has_followed(Trails { ..before, unseen: after.unseen }, subject, after.unseen)

  claim after.is_back_at(subjects, story, time)

  past.landed_in_a_hole(story, subject.id)
  if before.by_end.get(subject.hole_end) is some(was) {
    past.holes_are_apart(story, time, was.start, subject.hole_end, subject.offset, subject.hole_end)
  }
}

// With no trail to follow, the search can go straight to the next subject.
proof fn jumps(
  before: Trails,
  after: Trails,
  subjects: [Subject],
  story: Past,
  trace: Trace,
  heap: Heap,
  area: Selection,
  count: Int,
  step: Int,
) {
  require is_past_of(story, trace, heap, area),
    are_subjects(subjects, story),
    before.is_at(subjects, story, count)
  require identical(after, Trails { ..before, range: after.range }),
    before.unseen > 0,
    every end: Int { before.by_end.get(end) is none }

  spec id = subjects[before.unseen - 1].id

  require trace.steps().get(step - 1) == trace.act(id, false)

  claim after.is_at(subjects, story, picked(trace.steps()[..step], area).size)

  is_a_stretch(story, trace, heap, area, 0, step)
  prove picked(trace.steps()[..step], area).has(trace.act(id, false))
}

// Before the first free, nothing had widened any hole.
proof fn is_finished(
  trails: Trails,
  subjects: [Subject],
  story: Past,
  trace: Trace,
  heap: Heap,
  area: Selection,
  step: Int,
) {
  require is_past_of(story, trace, heap, area),
    are_subjects(subjects, story),
    0 <= step <= trace.steps().size

  spec count = picked(trace.steps()[..step], area).size

  require trails.is_at(subjects, story, count),
    every id: Int { not is_freed(trace.steps()[..step], id) }

  claim every i, subject in subjects { trails.found[i] == story.widened_by(subject.id) } by {
    past.is_unwidened(story, count, subject.offset)
  }

  are_in_order(subjects, story)
  prove every act in trace.steps()[..step] { not act.is_free } by {
    prove not is_freed(trace.steps()[..step], act.request)
  }
}

proof fn skips_steps(trails: Trails, subjects: [Subject], story: Past, from: Int, to: Int) {
  require is_valid(story.acts), 0 <= from <= to, trails.is_back_at(subjects, story, to)
  require every time in from..to { is_irrelevant(story, time, trails.range) }
  decreases to - from
  claim trails.is_back_at(subjects, story, from)

  if from < to {
    steps_back(trails, trails, subjects, story, to - 1)
    skips_steps(trails, subjects, story, from, to - 1)
  }
}

// Steps needn't be read if they have no subject, and no block that touches the range.
proof fn skips_read(
  trails: Trails,
  subjects: [Subject],
  story: Past,
  trace: Trace,
  heap: Heap,
  area: Selection,
  earlier: Int,
  step: Int,
  first: Int,
  end: Int,
  freed: [RequestId],
) {
  require is_past_of(story, trace, heap, area),
    are_subjects(subjects, story),
    0 <= earlier <= step <= trace.steps().size

  spec (from, to) =
    (picked(trace.steps()[..earlier], area).size, picked(trace.steps()[..step], area).size)

  require trails.is_at(subjects, story, to),
    trails.unseen == 0 or subjects[trails.unseen - 1].id < first
  require every id: Int { is_asked(trace.steps()[..earlier], id) == (0 <= id < first) }
  require every id: Int { is_asked(trace.steps()[..step], id) == (0 <= id < end) }
  require trace.frees_up_to(earlier).size <= trace.frees_up_to(step).size,
    freed == trace.frees_up_to(step)[trace.frees_up_to(earlier).size..]
  require every id in freed {
    not (heap.noted_offset(id) is some(start) and trails.range.low <= start <= trails.range.high)
  }

  require every id in first..end { not heap.ends_in(trace, trails.range, id) }

  claim trails.is_at(subjects, story, from)

  trace.is_history()
  trace.frees_between(earlier, step)
  is_a_stretch(story, trace, heap, area, earlier, step)
  prove every i in earlier..step {
    trace.steps()[i].is_free or first <= trace.steps()[i].request < end
  } by {
    history.begins_valid(trace.steps(), i)
    prove trace.steps()[..step][i] == trace.steps()[i]
      and is_asked(trace.steps()[..step], trace.steps()[i].request)
    prove not is_asked(trace.steps()[..earlier], trace.steps()[i].request)
  }

  prove every time in from..to { is_irrelevant(story, time, trails.range) } by {
    knows_act(story, trace, heap, area, time)
  }

  skips_steps(trails, subjects, story, from, to)
  if trails.unseen > 0 {
    id = subjects[trails.unseen - 1].id
    prove is_asked(trace.steps()[..earlier], id) and picks(area, trace.act(id, false).label)
  }
}
