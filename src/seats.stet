// Gives each request a seat, which is an index that's its own until it's freed. Most blocks are
// freed soon, so there can be far fewer seats than requests.
import ./layout { RequestId }
import ./trace { Step, Trace }

// Requests take turns with this many seats, if they're freed before their seat is next needed.
const shared_seats = 8192

// Frees are judged this many steps at a time, as if they all came at the last of them.
const stride = 256

// `lasting` has a bit for each of 32 requests that has a seat to itself, starting at `first_seat`.
data Group { lasting: u32, first_seat: u32 }

pub type Seats { groups: List<Group>, pub readonly count: Size }

// Returns none if there would be as many seats as requests.
pub fn Seats.of(trace: Trace) -> Seats? {
  var groups = List.filled(trace.request_count().ceil_div(32), Group {
    lasting: u32.max_value(),
    first_seat: 0,
  })

  var judged: Size = 0
  for first in 0..Int(trace.last_step()) by stride {
    last = Step(min(first + stride, trace.last_step()))
    (frees, first_recent) = (trace.frees_by(last), trace.requests_by(last) - shared_seats)
    for id in frees[judged..] {
      groups[id / 32].lasting ^= u32(Int(id >= first_recent)) << (id % 32)
    }

    judged = frees.size
  }

  var count: Size = shared_seats
  for edit group in groups {
    if count >= trace.request_count() { return none }
    group.first_seat = u32(count)
    count += group.lasting.count_ones()
  }

  if count < trace.request_count() { Seats { groups, count } } else { none }
}

// A request that's never freed keeps its seat. This has no branch, since it couldn't be predicted.
pub inline fn Seats.seat_of(self, id: RequestId) -> Int {
  group = @groups[id / 32]
  own = group.first_seat + (group.lasting & ~(u32.max_value() <<% (id % 32))).count_ones()
  shared = Int(id % shared_seats)
  shared + ((own - shared) & -Int((group.lasting >> (id % 32)) & 1))
}
