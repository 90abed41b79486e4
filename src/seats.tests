import ./trace { Name }

test "no two unfreed requests share a seat" {
  // The lifetimes are on both sides of the longest that lets a seat be shared.
  lifetimes = [1, 1, shared_seats - stride, shared_seats - 1, shared_seats, shared_seats + 1]
  var trace = Trace.new(), due = Map<Int, List<Int>>()
  for number in 1..=4 * shared_seats {
    _ = trace.ask("a", 1)
    due.get_or_insert(number + lifetimes[number % lifetimes.size], []).push(number)
    for freed in due.swap_remove(number) else [] {
      trace.free([Name { label: "a", numbers: :one(freed) }])
    }
  }

  seats = Seats.of(trace) else panic("over a third of the blocks are freed soon")
  var owners = List<RequestId?>.filled(seats.count, none)
  for step in 1..=trace.last_step() {
    event = trace.event_at(Step(step))
    edit owner = owners[seats.seat_of(event.request)]
    expect owner == if event.is_free { some(event.request) } else { none }
    owner = if event.is_free { none } else { event.request }
  }
}

expect Seats.of(Trace.new()) is none
