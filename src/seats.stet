// Gives each request a seat, which is an index that's its own until it's freed. Most blocks are
// freed soon, so there can be far fewer seats than requests.
import ./bits { count_all, count_below, ones_below }
import ./history { Act, is_freed }
import ./layout { RequestId }
import ./trace { Step, Trace }

// Requests take turns with this many seats, if they're freed before their seat is next needed.
const shared_seats = 8192

// Frees are judged this many steps at a time, as if they all came at the last of them.
const stride = 256

// `lasting` has a bit for each of 32 requests that has a seat to itself, starting at `first_seat`.
data Group { lasting: u32, first_seat: u32 }

pub type Seats { groups: List<Group>, pub readonly count: Size }

// Returns none if there would be as many seats as requests.
pub fn Seats.of(trace: Trace) -> Seats? {
  claim if result is some(seats) { seats.suit(trace.steps(), trace.request_count()) }

  var groups = List.filled(trace.request_count().ceil_div(32), Group {
    lasting: u32.max_value(),
    first_seat: 0,
  })

  var judged: Size = 0
  for first in 0..Int(trace.last_step()) by stride {
    invariant groups.size * 32 >= trace.request_count() and share_briefly(groups, trace.steps())

    last = Step(min(first + stride, trace.last_step()))
    (frees, first_recent) = (trace.frees_by(last), trace.requests_by(last) - shared_seats)
    for id in frees[judged..] {
      proof if id >= first_recent { is_freed_in_time(trace, last, id) }
      groups[id / 32].lasting = cleared_if(id >= first_recent, groups[id / 32].lasting, id % 32)
    }

    judged = frees.size
  }

  var count: Size = shared_seats
  for index in 0..groups.size {
    invariant count >= shared_seats and are_numbered(groups, index, count)

    if count >= trace.request_count() { return none }
    groups[index].first_seat = u32(count)
    count += count_all(groups[index].lasting)
  }

  if count >= trace.request_count() { return none }
  seats = Seats { groups, count }
  proof are_suitable(seats, trace.steps(), trace.request_count())
  seats
}

inline fn cleared_if(condition: Bool, mask: u32, bit: Int) -> u32 {
  require 0 <= bit < 32
  claim every each in 0..32 {
    has_bit(result, each) == (has_bit(mask, each) and not (condition and each == bit))
  }

  mask & ~(u32(Int(condition)) << bit)
}

// A request that's never freed keeps its seat. This has no branch, since it couldn't be predicted.
pub inline fn Seats.seat_of(self, id: RequestId) -> Int {
  claim result == @seat(id)

  group = @groups[id / 32]
  own = group.first_seat + count_below(group.lasting, id % 32)
  shared = Int(id % shared_seats)
  shared + ((own - shared) & -Int((group.lasting >> (id % 32)) & 1))
}

// The rest is for the claims, and is never compiled.

pub spec fn Seats.seat(self, id: Int) -> Int {
  opaque
  if is_lasting(@groups, id) {
    @groups[id / 32].first_seat + ones_below(@groups[id / 32].lasting, id % 32)
  } else {
    id % shared_seats
  }
}

// Of `count` requests, two only share a seat if both are freed, and the first is freed before the
// second is made.
pub spec fn Seats.suit(self, acts: [Act], count: Int) -> Bool {
  opaque
  every i, act in acts {
    every id in 0..count {
      if id != act.request and 0 <= act.request < count and @seat(id) == @seat(act.request) {
        is_freed(acts, id) and (id > act.request or is_freed(acts[..i], id))
      }
    }
  }
}

spec fn is_lasting(groups: [Group], id: Int) -> Bool {
  0 <= id < groups.size * 32 and has_bit(groups[id / 32].lasting, id % 32)
}

// The request is freed before its shared seat is next needed.
spec fn is_brief(acts: [Act], id: Int) -> Bool {
  opaque
  is_freed(acts, id)
    and every i, act in acts { act.request < id + shared_seats or is_freed(acts[..i], id) }
}

spec fn share_briefly(groups: [Group], acts: [Act]) -> Bool {
  every id in 0..groups.size * 32 { is_lasting(groups, id) or is_brief(acts, id) }
}

// The first `done` groups have seats of their own, one after another and below `count`.
spec fn are_numbered(groups: [Group], done: Int, count: Int) -> Bool {
  done <= groups.size and every j in 0..done {
    shared_seats <= groups[j].first_seat
      and groups[j].first_seat + ones_below(groups[j].lasting, 64) <= count
      and every i in 0..j {
        groups[i].first_seat + ones_below(groups[i].lasting, 64) <= groups[j].first_seat
      }
  }
}

proof fn is_freed_in_time(trace: Trace, step: Int, id: Int) {
  require 0 <= step <= trace.steps().size, is_freed(trace.steps()[..step], id)
  require every newer: Int {
    if history.is_asked(trace.steps()[..step], newer) { newer < id + shared_seats }
  }

  claim is_brief(trace.steps(), id)

  trace.is_history()
  prove every i in 0..step {
    history.is_asked(trace.steps()[..step], trace.steps()[i].request)
  }
}

proof fn are_suitable(seats: Seats, acts: [Act], count: Int) {
  require count <= seats.groups.size * 32,
    share_briefly(seats.groups, acts),
    are_numbered(seats.groups, seats.groups.size, seats.count)
  claim seats.suit(acts, count)

  prove every high in 0..count {
    every low in 0..high {
      if seats.seat(low) == seats.seat(high) {
        is_brief(acts, low) and is_brief(acts, high) and low + shared_seats <= high
      }
    }
  } by {
    bits.ranks_differ(seats.groups[low / 32].lasting)
  }
}
