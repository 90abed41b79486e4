// What happened in one area, as a story should tell it. Nothing here is compiled.
part proofs/past

import ./first_fit { Fate, Fates, is_taken, room_at, run }
import ./history { Act, is_valid }

// The steps that were run in an area of this size.
pub spec data Past { acts: List<Act>, area: Size }

// The fates after the first `count` steps.
pub spec fn Past.fates(self, count: Int) -> Fates {
  run(@acts[..max(0, min(count, @acts.size))], @area)
}

// How many steps came before the one that asked for a request.
pub spec fn Past.time_of(self, id: Int) -> Int {
  opaque

  claim 0 <= result <= @acts.size and every i in 0..result { @acts[i].request != id }
  claim result == @acts.size or @acts[result].request == id

  @acts.find_where(act => act.request == id) else @acts.size
}

// Where a request's block landed, or none if it never had one.
pub spec fn Past.start_of(self, id: Int) -> Int? {
  start = try run(@acts, @area).get(id)?.start
  start
}

// The request whose block had a byte after `count` steps.
pub spec fn Past.owner(self, count: Int, at: Int) -> Int? {
  opaque

  claim if result is some(id) {
    @fates(count).get(id) is some(fate) and fate.covers(at)
  } else {
    not is_taken(@fates(count), at)
  }

  @fates(count).keys().first_where(id => @fates(count).get(id) is some(fate) and fate.covers(at))
}

// The last request, in the first `count` steps, whose freeing left its bytes in one hole with this
// one.
pub spec fn Past.widener(self, count: Int, at: Int) -> Int? {
  opaque

  decreases count

  act = try @acts.get(count - 1)
  if act.is_free
      and @start_of(act.request) is some(start)
      and room_at(@fates(count), @area, min(start, at)) > max(start, at) - min(start, at) {
    act.request
  } else {
    @widener(count - 1, at)
  }
}

// As a request landed, this block was directly below it.
pub spec fn Past.below(self, id: Int) -> Int? { @owner(@time_of(id), (try @start_of(id)) - 1) }

// Before a request landed, freeing this block was the last thing to widen its hole.
pub spec fn Past.widened_by(self, id: Int) -> Int? { @widener(@time_of(id), try @start_of(id)) }

// After `count` steps, these bytes were a whole hole.
pub spec fn Past.is_hole(self, count: Int, low: Int, high: Int) -> Bool {
  opaque
  fates = @fates(count)
  0 <= low < high <= @area
    and (every at in low..high { not is_taken(fates, at) })
    and (low == 0 or is_taken(fates, low - 1))
    and (high == @area or is_taken(fates, high))
}

// A hole that no free has widened is memory that had never been used.
pub proof fn was_never_used(past: Past, count: Int, low: Int, high: Int, at: Int) {
  require is_valid(past.acts),
    0 <= count <= past.acts.size,
    past.is_hole(count, low, high),
    low <= at < high
  require past.widener(count, at) is none
  decreases count
  claim every earlier in 0..count + 1 {
    every byte in low..high { not is_taken(past.fates(earlier), byte) }
  }

  if count > 0 {
    goes_back(past, count, low, high)
    was_never_used(past, count - 1, past.low_before(count, low), high, at)
  }
}
