// Runs steps of a trace through an allocator, and writes down where each block went.
part proofs/placer

import masks
import ./first_fit { Fate, Fates, after, are_holes_of, is_reach, run }
import ./history { Act, is_freed, picked, picks }
import ./hole_map
import ./holes { Holes, hint_count }
import ./layout { Amount, RequestId }
import ./seats { Seats }
import ./trace { Event, Selection, Step, Trace, steps_per_read }
import ./widths { Width }

// What the allocator saw as it placed a block. The block took the lowest bytes of a hole of
// `hole_size`, and `widest_skipped` is the widest hole at a lower address, or 0.
pub data Sighting { hole_size: Size, widest_skipped: Size }

// A sighting as it's usually kept. `hole_left` is one more than the bytes that the block left over.
data SmallSighting { hole_left: u16, widest_skipped: u16 }

// This stands for a sighting that doesn't fit.
const see_large = SmallSighting { hole_left: 0, widest_skipped: 0 }

data LargeSighting<A> { request: RequestId, hole_size: A, widest_skipped: A }

// Addresses fit in an A, and are counted from the start of the block's area. The allocator is kept
// elsewhere, since how it's laid out depends on how many steps it was given at a time.
pub type Placer<A> {
  area_size: Size,
  pub readonly reach: Size = 0,  // No block in this area has gone higher.
  pub readonly refusals: List<RequestId> = [],
  // There's a start for each seat, which is `refused()` if its request has no block.
  starts: List<A> = [],
  seats: Seats?,  // Without these, each request's seat is its id.
  keeps_sightings: Bool,
  sightings: List<SmallSighting> = [],
  large_sightings: List<LargeSighting<A>> = [],
}

inline fn refused<A: Width>() -> A { A.of_int(A.limit) }

// Remembers all about every request.
pub fn Placer.new<A: Width>(area_size: Size) -> Placer<A> {
  claim result.is_new(area_size) and not result.is_forgetful()

  Placer<A> { area_size, seats: none, keeps_sightings: true }
}

// Takes less time and far less memory. But it can only run this trace, and afterward it only knows
// the refusals and the starts of the blocks that were never freed.
pub fn Placer.forgetful<A: Width>(area_size: Size, trace: Trace) -> Placer<A> {
  claim result.is_new(area_size) and result.can_run(trace)

  Placer<A> { ..Placer.new<A>(area_size), seats: Seats.of(trace), keeps_sightings: false }
}

inline fn Placer.seat_of<A: Width>(self, id: RequestId) -> Int {
  claim result == seat(@seats, id)

  if @seats is some(seats) { seats.seat_of(id) } else { id }
}

// Returns none if the request was refused.
pub inline fn Placer.start_of<A: Width>(self, id: RequestId) -> Size? {
  claim result == @noted_start(id)

  start = @starts[@seat_of(id)]
  if start == refused<A>() { none } else { Size(start.int()) }
}

pub inline fn Placer.prefetch_start<A: Width>(self, id: RequestId) {
  @starts.prefetch(@seat_of(id))
}

pub fn Placer.sighting<A: Width>(self, id: RequestId, size: Size) -> Sighting {
  claim every fate: Fate {
    if @has_sighting(id, fate) and fate.size == size {
      result.hole_size == fate.hole_size and result.widest_skipped == fate.widest_skipped
    }
  }

  small = @sightings[id]
  if small != see_large {
    return Sighting { hole_size: size + small.hole_left - 1, widest_skipped: small.widest_skipped }
  }

  large = @large_sightings[@large_sightings.partition_point(earlier => earlier.request < id)]
  Sighting { hole_size: large.hole_size.int(), widest_skipped: large.widest_skipped.int() }
}

// The offsets from `low` up to and including `high`.
pub data OffsetRange { low: Size, high: Size }

pub inline fn OffsetRange.has(self, offset: Int) -> Bool { (@low <= offset) & (offset <= @high) }

// Returns the least range that has this one and the offsets from `low` to `high`.
pub fn OffsetRange.widened(self, low: Size, high: Size) -> OffsetRange {
  OffsetRange { low: min(@low, low), high: max(@high, high) }
}

// Finds the last of the requests from `first` up to `end` whose block ends in a range.
pub simd fn Placer.last_ending_in<A: Width>(
  self,
  trace: Trace,
  range: OffsetRange,
  first: Size,
  end: Size,
) -> RequestId? {
  require @seats is none
  claim if result is some(found) { first <= found < end and @ends_in(trace, range, found) }
  claim every id in first..end {
    if @ends_in(trace, range, id) { result is some(found) and id <= found }
  }

  var rest = end
  while rest > first {
    // None of the requests that have been passed over ends in the range.
    invariant every id in max(rest, first)..end { not @ends_in(trace, range, id) }

    // This passes over most requests 32 at a time.
    from = max(rest - 32, first)
    var candidates = u32.max_value() >> (32 - (rest - from))
    if rest - from == 32 {
      (starts, sizes) = (@starts[from..from + 32], trace.capped_sizes()[from..from + 32])
      candidates = masks.bitmask_x32(k => {
        (start, size) = (starts[k].int(), Int(sizes[k]))
        (start < range.high) & ((start >= range.low - size) | (size == u16.max_value()))
      })
    }

    while candidates != 0 {
      invariant every lane in 0..32 {
        if has_bit(candidates, lane) {
          from + lane < rest
        } else {
          from + lane >= rest or not @ends_in(trace, range, from + lane)
        }
      }

      lane = candidates.bit_width() - 1
      prove has_bit(candidates, lane)
        and every higher in lane + 1..32 { not has_bit(candidates, higher) }
      id = RequestId(from + lane)
      if @start_of(id) is some(start) and range.has(start + trace.size_of(id)) { return id }
      candidates ^= u32(1) << lane
    }

    rest = from
  }

  none
}

pub fn Placer.any_starts_in<A: Width>(self, range: OffsetRange, ids: [RequestId]) -> Bool {
  require @seats is none
  claim result or every id in ids {
    not (@noted_start(id) is some(start) and range.low <= start <= range.high)
  }

  ids.any(id => range.has(@starts[id].int()))
}

// Runs the selected steps after `from`, up to the end of the trace. `other` has the fates in any
// area that it ran before this one.
pub fn Placer.run<A: Width>(
  edit self,
  edit holes: Holes<A>,
  trace: Trace,
  from: Step,
  selection: Selection,
  other: ProofOnly<Fates>,
) {
  proved require from <= trace.steps().size
    and @can_run(trace)
    and is_elsewhere(other, trace, selection)
  proved require @is_at(holes, run(picked(trace.steps()[..from], selection), @area_size), other)
  claim @is_at(holes, run(picked(trace.steps(), selection), @area_size), other)
    and @is_set_up_like(old self)
  claim if (old self).has_just(run(picked(trace.steps()[..from], selection), @area_size))
      and selection is :all {
    @has_just(run(picked(trace.steps(), selection), @area_size))
  }

  spec before = self
  grow(edit @starts, @seats?.count else trace.request_count(), 0)
  if @keeps_sightings { grow(edit @sightings, trace.request_count(), see_large) }
  proof grows(
    before,
    self,
    other.union(run(picked(trace.steps()[..from], selection), @area_size)),
    other.is_empty(),
  )

  spec grown = self
  var events = [Event { request: 0, is_free: false }; steps_per_read], first = from
  while first < trace.last_step() {
    invariant @is_set_up_like(grown)
      and @starts.size == grown.starts.size
      and @sightings.size == grown.sightings.size
    invariant first <= trace.steps().size
      and @is_at(holes, run(picked(trace.steps()[..first], selection), @area_size), other)

    last = Step(min(Int(first) + steps_per_read, trace.last_step()))
    count = trace.read_events(first, last, selection, edit events)
    spec acts = picked(trace.steps(), selection)
    spec done = picked(trace.steps()[..first], selection).size
    proof history.picks_in_parts(trace.steps(), selection, first, last)
    prove acts[..done] == picked(trace.steps()[..first], selection)
    prove acts[..done + count] == picked(trace.steps()[..last], selection)
    prove acts[done..done + count] == picked(trace.steps()[first..last], selection)
    @run_events(
      edit holes,
      trace,
      events[..count],
      trace.requests_by(first),
      proof_only(Progress { selection, done, other }),
    )
    first = last
  }

  prove trace.steps()[..first] == trace.steps()
  proof if selection is :all { has_all_requests(trace, from, @area_size) }
}

// A new list of zeros costs nothing until it's used.
inline fn grow<T: Plain>(edit items: List<T>, size: Size, zero: T) {
  if items.is_empty() { items = List.filled(size, zero) } else { items.grow_to(size, zero) }
}

// Starts on an empty area, and runs the selected steps there. They must be ones that it hasn't run.
pub fn Placer.run_in_new_area<A: Width>(
  edit self,
  area_size: Size,
  trace: Trace,
  selection: Selection,
  other: ProofOnly<Fates>,
) {
  proved require @can_run(trace) and is_elsewhere(other, trace, selection) and @records(other, true)
  claim @records(other.union(run(picked(trace.steps(), selection), area_size)), true)
  claim @is_forgetful() == (old self).is_forgetful()

  (@area_size, @reach) = (area_size, 0)
  var holes = Holes.new<A>(area_size)
  proof begins(self, holes, trace.steps(), selection, other)
  @run(edit holes, trace, 0, selection, other)

  spec unsorted = self
  @refusals.sort()
  @large_sightings.sort_by(sighting => sighting.request)
  proof sorts(
    unsorted,
    self,
    other.union(run(picked(trace.steps(), selection), area_size)),
    other.is_empty(),
  )
}

// Nothing about an old block is in the cache, and the allocator has forgotten where it is. Looking
// up many of them together lets the waits overlap. `placed` requests have been run already.
inline fn Placer.prepare_frees<A: Width>(
  self,
  edit holes: Holes<A>,
  trace: Trace,
  events: [Event],
  placed: Size,
) {
  require events.size <= steps_per_read
  proved require holes.is_sound() and every start in @starts { start.int() >= 0 }
  claim holes.is_sound() and identical(holes.sizes, old holes.sizes)

  first_recent = placed + steps_per_read - hint_count
  var distant = [RequestId(0); steps_per_read], count = 0
  for event in events {
    distant[count] = event.request
    count += Int(event.request < first_recent)
  }

  for id in distant[..count] {
    @prefetch_start(id)
    trace.prefetch_size(id)
  }

  for id in distant[..count] {
    start = @starts[@seat_of(id)]
    if start != refused<A>() { holes.prepare_free(id, start) }
  }
}

simd fn Placer.run_events<A: Width>(
  edit self,
  edit holes: Holes<A>,
  trace: Trace,
  events: [Event],
  placed: Size,
  progress: ProofOnly<Progress>,
) {
  spec acts = picked(trace.steps(), progress.selection)
  spec done = progress.done
  proved require not @keeps_sightings or @sightings.size >= trace.request_count()
  proved require @can_run(trace) and is_elsewhere(progress.other, trace, progress.selection)
  proved require 0 <= done <= acts.size - events.size
    and trace.are_events(events, acts[done..done + events.size])
  proved require @is_at(holes, run(acts[..done], @area_size), progress.other)
  claim @is_at(holes, run(acts[..done + events.size], @area_size), progress.other)
    and @is_set_up_like(old self)
  claim @starts.size == old @starts.size and @sightings.size == old @sightings.size

  @prepare_frees(edit holes, trace, events, placed)
  for index, event in events {
    invariant @is_at(holes, run(acts[..done + index], @area_size), progress.other)

    spec fates = run(acts[..done + index], @area_size)
    proof is_due_at(trace, @seats, progress.selection, progress.other, @area_size, done + index)
    proof first_fit.runs_one_more(acts, @area_size, done + index)
    (id, size) = (event.request, trace.size_of(event.request))
    if event.is_free {
      @free(edit holes, id, size, proof_only(fates), proof_only(progress.other))
    } else {
      @allocate(edit holes, id, size, proof_only(fates), proof_only(progress.other))
    }
  }
}

// Freeing a request that was refused does nothing, like freeing a null pointer.
inline fn Placer.free<A: Width>(
  self,
  edit holes: Holes<A>,
  id: RequestId,
  size: Amount,
  fates: ProofOnly<Fates>,
  other: ProofOnly<Fates>,
) {
  proved require @is_at(holes, fates, other) and may_free(fates, other, id, size)
  claim fates.get(id) is some(fate)
    and @is_at(holes, fates.with_entry(id, Fate { ..fate, is_freed: true }), other)

  spec (before, fate) = (holes.sizes, fates[id])
  proof notes_free(self, fates, other, id)
  proof first_fit.can_be_freed(before, fates, @area_size, A.limit - 1, id)
  start = @starts[@seat_of(id)]
  if start == refused<A>() {
    proof first_fit.takes_nothing(before, fates, @area_size, A.limit - 1, id, Fate {
      ..fate,
      is_freed: true,
    })
  } else {
    holes.free(id, start, start + A.of_int(size))
    proof first_fit.gives_back(
      before,
      holes.sizes,
      fates,
      @area_size,
      A.limit - 1,
      id,
      fate,
      start.int(),
    )
  }
}

inline fn Placer.allocate<A: Width>(
  edit self,
  edit holes: Holes<A>,
  id: RequestId,
  size: Amount,
  fates: ProofOnly<Fates>,
  other: ProofOnly<Fates>,
) {
  spec fate = first_fit.fate_of(fates, old @area_size, size)
  proved require @is_at(holes, fates, other) and may_ask(@seats, fates, other, id)
  proved require not @keeps_sightings or id < @sightings.size
  claim @is_at(holes, fates.with_entry(id, fate), other) and @is_set_up_like(old self)
  claim @starts.size == old @starts.size and @sightings.size == old @sightings.size

  spec (before, sizes) = (self, holes.sizes)
  found = if size > @area_size {
    none
  } else {
    holes.allocate(id, A.of_int(size), @keeps_sightings)
  }

  fit = found else {
    proof first_fit.is_refused(sizes, fates, @area_size, A.limit - 1, size)
    proof first_fit.takes_nothing(sizes, fates, @area_size, A.limit - 1, id, fate)
    @starts[@seat_of(id)] = refused<A>()
    @refusals.push(id)
    proof notes_request(before, self, fates, other, id, fate)
    return
  }

  spec end = fit.start.int() + fit.hole_size.int()
  proof first_fit.is_granted(sizes, fates, @area_size, A.limit - 1, size, end)
  proof first_fit.takes_hole(sizes, fates, @area_size, A.limit - 1, id, size, end)
  @starts[@seat_of(id)] = fit.start
  @reach = max(@reach, fit.start.int() + size)
  if @keeps_sightings {
    (hole_left, skipped) = (fit.hole_size.int() - size + 1, fit.widest_skipped.int())
    if max(hole_left, skipped) <= u16.max_value() {
      @sightings[id] = SmallSighting { hole_left: u16(hole_left), widest_skipped: u16(skipped) }
    } else {
      @large_sightings.push(LargeSighting {
        request: id,
        hole_size: fit.hole_size,
        widest_skipped: fit.widest_skipped,
      })
    }
  }

  proof notes_request(before, self, fates, other, id, fate)
}
