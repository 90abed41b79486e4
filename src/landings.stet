// Works out how blocks came to be where they are. Few blocks are ever asked about, so the heap
// doesn't note their neighbors as it runs. They're found here, by going back through the trace.
import sorted { SortedMap }
import ./heap { Heap }
import ./layout { RequestId }
import ./placer { Span }
import ./trace { Event, Selection, Step, Trace }

// Where a block was put, and what the allocator saw at that moment.
pub data Landing {
  start: Size,
  hole_size: Size,       // The block took the lowest bytes of a hole this large.
  widest_skipped: Size,  // This is the widest hole at a lower address, or 0.
  below: RequestId?,     // This request's block was directly below it.
  // Freeing this request's block was the last thing to open the hole further.
  widened_by: RequestId?,
}

// A block that's being asked about. `index` is its place in the answer, and its hole goes from
// `offset` up to `hole_end`, counting from the start of the area.
data Subject { id: RequestId, index: Size, offset: Size, hole_end: Size }

// The blocks must all have been in one area at the same time. Asking about many costs little more
// than asking about one.
pub fn of(trace: Trace, heap: Heap, ids: [RequestId]) -> List<Landing> {
  proved require heap.follows(trace) and heap.remembers()

  area = heap.sharing_area_with(trace.label_of(ids.first() else return []))
  var landings = List<Landing>(), subjects = List<Subject>()
  for index, id in ids {
    start = heap.granted_start(trace, id)
    offset = start - heap.bounds(heap.area_of(trace.label_of(id))).0
    seen = heap.sighting(trace, id)
    subjects.push(Subject { id, index, offset, hole_end: offset + seen.hole_size })
    landings.push(Landing {
      start,
      hole_size: seen.hole_size,
      widest_skipped: seen.widest_skipped,
      below: none,
      widened_by: none,
    })
  }

  subjects.sort_by_int(subject => subject.id)
  find_blocks_below(trace, heap, area, subjects, edit landings)
  find_wideners(trace, heap, area, subjects, edit landings)
  landings
}

// The block below a subject is the last one before it to have ended where the subject starts.
fn find_blocks_below(
  trace: Trace,
  heap: Heap,
  area: Selection,
  subjects: [Subject],
  edit landings: [Landing],
) {
  var wanted =
    Map.of(subjects.filter(subject => subject.offset > 0), subject => (subject.offset, subject))
  offsets = wanted.keys()
  span = Span { low: offsets.min() else return, high: offsets.max() else return }
  var id = subjects[subjects.size - 1].id
  while wanted.size > 0 {
    id = heap.last_ending_in(trace, span, 0, id) else panic("a block lands right after another")
    end = (heap.offset_of(id) else panic("it has a block")) + trace.size_of(id)
    subject = wanted.get(end) else continue
    if id > subject.id or not area.has(trace.label_of(id)) { continue }
    landings[subject.index].below = id
    _ = wanted.swap_remove(end)
  }
}

// A hole that's being followed back in time, and the indexes of the subjects that landed in it.
data Trail { start: Size, indexes: List<Size> }

// `by_end` has the trails by where their holes end. They all lie in `span`.
type Trails {
  by_end: SortedMap<Int, Trail> = SortedMap.new(),
  span: Span = Span { low: 1 << 56, high: 0 },
}

const batch_size = 512

// Between the free that last widened a hole and a subject's landing there, the hole only lost
// blocks from its start. So each hole is followed back, until a block inside it is freed.
fn find_wideners(
  trace: Trace,
  heap: Heap,
  area: Selection,
  subjects: [Subject],
  edit landings: [Landing],
) {
  var trails = Trails {}, unseen = subjects.size, step: Step = 0
  var events = [Event { request: 0, is_free: false }; batch_size]
  loop {
    if trails.by_end.is_empty() {
      if unseen == 0 { return }
      (trails, step) = (Trails {}, trace.asked_at(subjects[unseen - 1].id))
    }

    frees = trace.frees_by(step)
    if frees.is_empty() { return }  // The holes that are left had never been used.

    // A hole may have lain idle for most of the trace, so a batch is only read if it matters.
    earlier = Step(max(Int(step) - batch_size, 0))
    (first, end) = (trace.requests_by(earlier), trace.requests_by(step))
    if (unseen > 0 and subjects[unseen - 1].id >= first)
        or heap.any_starts_in(trails.span, frees[earlier - first..])
        or heap.last_ending_in(trace, trails.span, first, end) is not none {
      count = trace.read_events(earlier, step, area, edit events)
      for event in reverse events[..count] {
        start = heap.offset_of(event.request) else continue
        trails.undo(event, start, start + trace.size_of(event.request), edit landings)
        if unseen > 0 and event == Event { request: subjects[unseen - 1].id, is_free: false } {
          unseen -= 1
          trails.follow(subjects[unseen])
        }
      }
    }

    step = earlier
  }
}

fn Trails.follow(edit self, subject: Subject) {
  edit trail = @by_end.get_or_insert(subject.hole_end, Trail { start: subject.offset, indexes: [] })
  trail.indexes.push(subject.index)
  @span = Span { low: min(@span.low, subject.offset), high: max(@span.high, subject.hole_end) }
}

// Goes back over a step whose block lies from `start` up to `end`.
fn Trails.undo(edit self, event: Event, start: Size, end: Size, edit landings: [Landing]) {
  if not @span.has(end) { return }
  hole_end = @by_end.iter().at_least(end).first()?.key else return
  edit trail = @by_end.get(hole_end) else panic("it was just found")
  if event.is_free and trail.start <= start {
    for index in trail.indexes { landings[index].widened_by = event.request }
    _ = @by_end.remove(hole_end)
  } else if not event.is_free and trail.start == end {
    (trail.start, @span.low) = (start, min(@span.low, start))
  }
}
