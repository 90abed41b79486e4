// Runs steps of a trace through an allocator, and writes down where each block went.
import masks
import ./holes { Holes, hint_count }
import ./layout { RequestId }
import ./seats { Seats }
import ./trace { Event, Selection, Step, Trace }
import ./widths { Width }

// Steps are read this many at a time, so that what the frees need can be fetched ahead.
const batch_size = 512

// What the allocator saw as it placed a block. The block took the lowest bytes of a hole of
// `hole_size`, and `widest_skipped` is the widest hole at a lower address, or 0.
pub data Sighting { hole_size: Size, widest_skipped: Size }

// A sighting as it's usually kept. `hole_left` is one more than the bytes that the block left over.
data SmallSighting { hole_left: u16, widest_skipped: u16 }

// This stands for a sighting that doesn't fit.
const see_large = SmallSighting { hole_left: 0, widest_skipped: 0 }

data LargeSighting<A> { request: RequestId, hole_size: A, widest_skipped: A }

// Addresses fit in an A, and are counted from the start of the block's area. The allocator is kept
// elsewhere, since how it's laid out depends on how many steps it was given at a time.
pub type Placer<A> {
  area_size: Size,
  pub readonly reach: Size = 0,  // No block in this area has gone higher.
  pub readonly refusals: List<RequestId> = [],
  // There's a start for each seat, which is `refused()` if its request has no block.
  starts: List<A> = [],
  seats: Seats?,  // Without these, each request's seat is its id.
  keeps_sightings: Bool,
  sightings: List<SmallSighting> = [],
  large_sightings: List<LargeSighting<A>> = [],
}

inline fn refused<A: Width>() -> A { A.of_int(A.limit) }

// Remembers all about every request.
pub fn Placer.new<A: Width>(area_size: Size) -> Placer<A> {
  Placer<A> { area_size, seats: none, keeps_sightings: true }
}

// Takes less time and far less memory. But it can only run this trace, and afterward it only knows
// the refusals and the starts of the blocks that were never freed.
pub fn Placer.forgetful<A: Width>(area_size: Size, trace: Trace) -> Placer<A> {
  Placer<A> { ..Placer.new<A>(area_size), seats: Seats.of(trace), keeps_sightings: false }
}

inline fn Placer.seat_of<A: Width>(self, id: RequestId) -> Int {
  if @seats is some(seats) { seats.seat_of(id) } else { id }
}

// Returns none if the request was refused.
pub inline fn Placer.start_of<A: Width>(self, id: RequestId) -> Size? {
  start = @starts[@seat_of(id)]
  if start == refused<A>() { none } else { Size(start.int()) }
}

pub inline fn Placer.prefetch_start<A: Width>(self, id: RequestId) {
  @starts.prefetch(@seat_of(id))
}

pub fn Placer.sighting<A: Width>(self, id: RequestId, size: Size) -> Sighting {
  small = @sightings[id]
  if small != see_large {
    return Sighting { hole_size: size + small.hole_left - 1, widest_skipped: small.widest_skipped }
  }

  large = @large_sightings[@large_sightings.partition_point(earlier => earlier.request < id)]
  Sighting { hole_size: large.hole_size.int(), widest_skipped: large.widest_skipped.int() }
}

// The offsets from `low` up to and including `high`.
pub data Span { low: Size, high: Size }

pub inline fn Span.has(self, offset: Int) -> Bool { (@low <= offset) & (offset <= @high) }

// Finds the last of the requests from `first` up to `end` whose block ends in a span.
pub simd fn Placer.last_ending_in<A: Width>(
  self,
  trace: Trace,
  span: Span,
  first: Size,
  end: Size,
) -> RequestId? {
  require @seats is none

  var rest = end
  while rest > first {
    // This passes over most requests 32 at a time.
    from = max(rest - 32, first)
    var candidates = u32.max_value() >> (32 - (rest - from))
    if rest - from == 32 {
      (starts, sizes) = (@starts[from..from + 32], trace.capped_sizes()[from..from + 32])
      candidates = masks.bitmask_x32(k => {
        (start, size) = (starts[k].int(), Int(sizes[k]))
        (start < span.high) & ((start >= span.low - size) | (size == u16.max_value()))
      })
    }

    while candidates != 0 {
      lane = candidates.bit_width() - 1
      id = RequestId(from + lane)
      if @start_of(id) is some(start) and span.has(start + trace.size_of(id)) { return id }
      candidates ^= u32(1) << lane
    }

    rest = from
  }

  none
}

pub fn Placer.any_starts_in<A: Width>(self, span: Span, ids: [RequestId]) -> Bool {
  require @seats is none

  ids.any(id => span.has(@starts[id].int()))
}

// Runs the selected steps after `from`, up to the end of the trace.
pub fn Placer.run<A: Width>(
  edit self,
  edit holes: Holes<A>,
  trace: Trace,
  from: Step,
  selection: Selection,
) {
  grow(edit @starts, @seats?.count else trace.request_count(), 0)
  if @keeps_sightings { grow(edit @sightings, trace.request_count(), see_large) }

  var events = [Event { request: 0, is_free: false }; batch_size]
  for first in Int(from)..trace.last_step() by batch_size {
    last = Step(min(first + batch_size, trace.last_step()))
    count = trace.read_events(Step(first), last, selection, edit events)
    @run_events(edit holes, trace, events[..count], trace.requests_by(Step(first)))
  }
}

// A new list of zeros costs nothing until it's used.
inline fn grow<T: Plain>(edit items: List<T>, size: Size, zero: T) {
  if items.is_empty() { items = List.filled(size, zero) } else { items.grow_to(size, zero) }
}

// Starts on an empty area, and runs the selected steps there. They must be ones that it hasn't run.
pub fn Placer.run_in_new_area<A: Width>(
  edit self,
  area_size: Size,
  trace: Trace,
  selection: Selection,
) {
  (@area_size, @reach) = (area_size, 0)
  var holes = Holes.new<A>(area_size)
  @run(edit holes, trace, 0, selection)
  @refusals.sort()
  @large_sightings.sort_by(sighting => sighting.request)
}

// Nothing about an old block is in the cache, and the allocator has forgotten where it is. Looking
// up a batch of them together lets the waits overlap. `placed` requests have been run already.
inline fn Placer.prepare_frees<A: Width>(
  self,
  edit holes: Holes<A>,
  trace: Trace,
  events: [Event],
  placed: Size,
) {
  require events.size <= batch_size

  first_recent = placed + batch_size - hint_count
  var distant = [RequestId(0); batch_size], count = 0
  for event in events {
    distant[count] = event.request
    count += Int(event.request < first_recent)
  }

  for id in distant[..count] {
    @prefetch_start(id)
    trace.prefetch_size(id)
  }

  for id in distant[..count] {
    start = @starts[@seat_of(id)]
    if start != refused<A>() { holes.prepare_free(id, start) }
  }
}

simd fn Placer.run_events<A: Width>(
  edit self,
  edit holes: Holes<A>,
  trace: Trace,
  events: [Event],
  placed: Size,
) {
  @prepare_frees(edit holes, trace, events, placed)
  for event in events {
    (id, size) = (event.request, trace.size_of(event.request))
    if event.is_free {
      // Freeing a request that was refused does nothing, like freeing a null pointer.
      start = @starts[@seat_of(id)]
      if start != refused<A>() { holes.free(id, start, start + A.of_int(size)) }
    } else if not @allocate(edit holes, id, size) {
      @starts[@seat_of(id)] = refused<A>()
      @refusals.push(id)
    }
  }
}

inline fn Placer.allocate<A: Width>(
  edit self,
  edit holes: Holes<A>,
  id: RequestId,
  size: Size,
) -> Bool {
  if size > @area_size { return false }
  fit = holes.allocate(id, A.of_int(size), @keeps_sightings) else return false
  @starts[@seat_of(id)] = fit.start
  @reach = max(@reach, fit.start.int() + size)
  if not @keeps_sightings { return true }

  (hole_left, skipped) = (fit.hole_size.int() - size + 1, fit.widest_skipped.int())
  if max(hole_left, skipped) <= u16.max_value() {
    @sightings[id] = SmallSighting { hole_left: u16(hole_left), widest_skipped: u16(skipped) }
  } else {
    @large_sightings.push(LargeSighting {
      request: id,
      hole_size: fit.hole_size,
      widest_skipped: fit.widest_skipped,
    })
  }

  true
}
