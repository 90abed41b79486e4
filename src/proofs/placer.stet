// How what a placer has written down stands for the requests' fates. Nothing here is compiled.
part of placer

// `done` of the selected steps have been run. `other` has the fates in another area.
spec data Progress { selection: Selection, done: Int, other: Fates }

spec fn seat(seats: Seats?, id: Int) -> Int {
  if seats is some(some_seats) { some_seats.seat(id) } else { id }
}

pub spec fn Placer.is_forgetful<A: Width>(self) -> Bool {
  @seats is not none or not @keeps_sightings
}

pub spec fn Placer.has_area<A: Width>(self, size: Size) -> Bool { @area_size == size }

pub spec fn Placer.is_new<A: Width>(self, area_size: Size) -> Bool {
  @area_size == area_size
    and @reach == 0
    and @refusals.is_empty()
    and @starts.is_empty()
    and @sightings.is_empty()
    and @large_sightings.is_empty()
}

pub spec fn Placer.is_set_up_like<A: Width>(self, other: Placer<A>) -> Bool {
  @area_size == other.area_size
    and identical(@seats, other.seats)
    and @keeps_sightings == other.keeps_sightings
}

pub spec fn Placer.can_run<A: Width>(self, trace: Trace) -> Bool { are_suitable(@seats, trace) }

spec fn are_suitable(seats: Seats?, trace: Trace) -> Bool {
  if seats is some(some_seats) { some_seats.suit(trace.steps(), trace.request_count()) }
}

// The start that's in a request's seat, or none for a refusal.
pub spec fn Placer.noted_start<A: Width>(self, id: Int) -> Int? {
  start = try @starts.get(seat(@seats, id))
  if start.int() == A.limit { none } else { start.int() }
}

pub spec fn Placer.ends_in<A: Width>(self, trace: Trace, range: OffsetRange, id: Int) -> Bool {
  @noted_start(id) is some(start) and range.low <= start + trace.act(id, false).size <= range.high
}

spec fn is_small(fate: Fate) -> Bool {
  fate.start is not none
    and max(fate.hole_size - fate.size + 1, fate.widest_skipped) <= u16.max_value()
}

spec fn is_large(fate: Fate) -> Bool { fate.start is not none and not is_small(fate) }

spec fn is_small_sighting(small: SmallSighting, fate: Fate) -> Bool {
  if is_small(fate) {
    small.hole_left >= 1
      and small.hole_left == fate.hole_size - fate.size + 1
      and small.widest_skipped == fate.widest_skipped
  } else {
    small == see_large
  }
}

spec fn is_large_sighting<A: Width>(large: LargeSighting<A>, fate: Fate) -> Bool {
  large.hole_size.int() == fate.hole_size and large.widest_skipped.int() == fate.widest_skipped
}

// The placer can look up what this request's block saw.
pub spec fn Placer.has_sighting<A: Width>(self, id: Int, fate: Fate) -> Bool {
  opaque
  fate.start is not none
    and @sightings.get(id) is some(small)
    and is_small_sighting(small, fate)
    and if is_large(fate) {
      (any large in @large_sightings { large.request == id and is_large_sighting(large, fate) })
        and every j in 0..@large_sightings.size {
          every i in 0..j { @large_sightings[i].request < @large_sightings[j].request }
        }
    }
}

spec fn has_starts<A: Width>(starts: [A], seats: Seats?, known: Fates) -> Bool {
  opaque
  every id, fate in known {
    if seats is none or not fate.is_freed {
      (fate.start else 0) < A.limit
        and starts.get(seat(seats, id)) is some(start)
        and start.int() == (fate.start else A.limit)
    }
  }
}

pub spec fn has_refusals(refusals: [RequestId], known: Fates, is_sorted: Bool) -> Bool {
  opaque
  (every id in refusals { known.get(id) is some(fate) and fate.start is none })
    and (every id, fate in known { fate.start is not none or refusals.any(each => each == id) })
    and every j in 0..refusals.size {
      every i in 0..j {
        if is_sorted { refusals[i] < refusals[j] } else { refusals[i] != refusals[j] }
      }
    }
}

spec fn has_small_sightings(sightings: [SmallSighting], known: Fates) -> Bool {
  opaque
  (every id, fate in known {
    sightings.get(id) is some(small) and is_small_sighting(small, fate)
  }) and every id, small in sightings { known.has(id) or small == see_large }
}

spec fn has_large_sightings<A: Width>(
  sightings: [LargeSighting<A>],
  known: Fates,
  is_sorted: Bool,
) -> Bool {
  opaque
  (every large in sightings {
    known.get(large.request) is some(fate) and is_large(fate) and is_large_sighting(large, fate)
  })
    and (every id, fate in known {
      not is_large(fate) or sightings.any(large => large.request == id)
    })
    and every j in 0..sightings.size {
      every i in 0..j {
        if is_sorted {
          sightings[i].request < sightings[j].request
        } else {
          sightings[i].request != sightings[j].request
        }
      }
    }
}

// It has written down these fates, as far as it keeps them, and no others.
pub spec fn Placer.records<A: Width>(self, known: Fates, is_sorted: Bool) -> Bool {
  (every start in @starts { start.int() >= 0 })
    and has_starts(@starts, @seats, known)
    and has_refusals(@refusals, known, is_sorted)
    and if @keeps_sightings {
      has_small_sightings(@sightings, known)
        and has_large_sightings(@large_sightings, known, is_sorted)
    }
}

// The allocator and the placer have both got as far as these fates.
pub spec fn Placer.is_at<A: Width>(self, holes: Holes<A>, fates: Fates, other: Fates) -> Bool {
  holes.is_sound()
    and @area_size < A.limit - 1
    and are_holes_of(holes.sizes, fates, @area_size, A.limit - 1)
    and is_reach(fates, @reach)
    and @records(other.union(fates), other.is_empty())
}

// These are the final fates of requests that the selection leaves out.
pub spec fn is_elsewhere(other: Fates, trace: Trace, selection: Selection) -> Bool {
  opaque
  every id, fate in other {
    0 <= id < trace.request_count()
      and not picks(selection, trace.act(id, false).label)
      and fate.is_freed == is_freed(trace.steps(), id)
  }
}

spec fn may_free(fates: Fates, other: Fates, id: Int, size: Int) -> Bool {
  not other.has(id) and fates.get(id) is some(fate) and not fate.is_freed and fate.size == size
}

// The request is the newest, and no request that needs its seat has it.
spec fn may_ask(seats: Seats?, fates: Fates, other: Fates, id: Int) -> Bool {
  not other.has(id)
    and (every earlier, _ in fates { earlier < id })
    and every each, fate in other.union(fates) {
      if seat(seats, each) == seat(seats, id) { seats is not none and fate.is_freed }
    }
}

proof fn is_due_at(
  trace: Trace,
  seats: Seats?,
  selection: Selection,
  other: Fates,
  area: Size,
  index: Int,
) {
  spec acts = picked(trace.steps(), selection)

  require are_suitable(seats, trace), is_elsewhere(other, trace, selection), 0 <= index < acts.size

  spec (fates, act) = (run(acts[..index], area), acts[index])
  claim if act.is_free {
    may_free(fates, other, act.request, act.size)
  } else {
    may_ask(seats, fates, other, act.request)
  }

  trace.is_history()
  history.picks_valid(trace.steps(), selection)
  history.begins_valid(acts, index)
  first_fit.has_each_request(acts[..index], area)
  at = history.index_of(trace.steps(), selection, index)
  prove act == trace.act(act.request, act.is_free)
    and picks(selection, act.label)
    and not other.has(act.request)
  if not act.is_free {
    prove every id, fate in fates {
      0 <= id < act.request and picks(selection, trace.act(id, false).label)
    }

    prove every id, fate in fates {
      if is_freed(trace.steps()[..at], id) { fate.is_freed }
    }

    prove every id, fate in fates {
      if seat(seats, id) == seat(seats, act.request) { seats is not none and fate.is_freed }
    }

    prove every id, fate in other {
      if seat(seats, id) == seat(seats, act.request) { seats is not none and fate.is_freed }
    }
  }
}

// A placer that has nothing in its area yet is ready to run it.
pub proof fn begins<A: Width>(
  placer: Placer<A>,
  holes: Holes<A>,
  steps: [Act],
  selection: Selection,
  other: Fates,
) {
  require holes.is_sound(), identical(holes.sizes, hole_map.one_hole(placer.area_size, A.limit - 1))
  require placer.area_size < A.limit - 1, placer.reach == 0, placer.records(other, true)
  claim placer.is_at(holes, run(picked(steps[..0], selection), placer.area_size), other)

  records_alike(placer, other, other.union(run([], placer.area_size)), other.is_empty())
}

pub proof fn records_alike<A: Width>(placer: Placer<A>, a: Fates, b: Fates, is_sorted: Bool) {
  require placer.records(a, true), every id: Int { a.get(id) == b.get(id) }
  claim placer.records(b, is_sorted)
}

proof fn grows<A: Width>(before: Placer<A>, grown: Placer<A>, known: Fates, is_sorted: Bool) {
  require before.records(known, is_sorted),
    identical(grown, Placer<A> { ..before, starts: grown.starts, sightings: grown.sightings })
  require before.starts.is_prefix_of(grown.starts),
    every i in before.starts.size..grown.starts.size { grown.starts[i].int() == 0 }
  require before.sightings.is_prefix_of(grown.sightings),
    every i in before.sightings.size..grown.sightings.size { grown.sightings[i] == see_large }
  claim grown.records(known, is_sorted)
}

proof fn sorts<A: Width>(before: Placer<A>, sorted: Placer<A>, known: Fates, was_sorted: Bool) {
  require before.records(known, was_sorted)
  require identical(sorted, Placer<A> {
    ..before,
    refusals: sorted.refusals,
    large_sightings: sorted.large_sightings,
  })

  require is_permutation(sorted.refusals, before.refusals),
    is_permutation(sorted.large_sightings, before.large_sightings)
  require every j in 0..sorted.refusals.size {
    every i in 0..j { sorted.refusals[i] <= sorted.refusals[j] }
  }

  require every j in 0..sorted.large_sightings.size {
    every i in 0..j {
      sorted.large_sightings[i].request <= sorted.large_sightings[j].request
    }
  }

  claim sorted.records(known, true)
}

proof fn notes_free<A: Width>(placer: Placer<A>, fates: Fates, other: Fates, id: Int) {
  require placer.records(other.union(fates), other.is_empty()),
    is_reach(fates, placer.reach),
    fates.has(id),
    not fates[id].is_freed

  spec next = fates.with_entry(id, Fate { ..fates[id], is_freed: true })
  claim placer.records(other.union(next), other.is_empty()) and is_reach(next, placer.reach)
  claim placer.noted_start(id) == fates[id].start

  prove other.union(fates).get(id) == fates[id]
  prove every each: Int {
    other.union(next).get(each)
      == if each == id { next.get(id) } else { other.union(fates).get(each) }
  }
}

proof fn notes_request<A: Width>(
  before: Placer<A>,
  noted: Placer<A>,
  fates: Fates,
  other: Fates,
  id: RequestId,
  fate: Fate,
) {
  require before.records(other.union(fates), other.is_empty()),
    is_reach(fates, before.reach),
    may_ask(before.seats, fates, other, id)
  require noted.is_set_up_like(before),
    (fate.start else 0) < A.limit,
    0 <= seat(before.seats, id) < before.starts.size
  require noted.starts.size == before.starts.size,
    every i, start in noted.starts {
      if i == seat(before.seats, id) {
        start.int() == (fate.start else A.limit)
      } else {
        start == before.starts[i]
      }
    }

  require if fate.start is some(start) {
    noted.refusals == before.refusals
      and noted.reach == max(before.reach, start + fate.size)
      and fate.size <= fate.hole_size
  } else {
    noted.refusals == before.refusals + [id] and noted.reach == before.reach
  }

  require if noted.keeps_sightings {
    id < before.sightings.size
      and noted.sightings.size == before.sightings.size
      and (every i, small in noted.sightings {
        if i == id and is_small(fate) {
          is_small_sighting(small, fate)
        } else {
          small == before.sightings[i]
        }
      })
      and if is_large(fate) {
        noted.large_sightings.last() is some(large)
          and noted.large_sightings == before.large_sightings + [large]
          and large.request == id
          and is_large_sighting(large, fate)
      } else {
        noted.large_sightings == before.large_sightings
      }
  }

  spec next = fates.with_entry(id, fate)
  claim noted.records(other.union(next), other.is_empty()) and is_reach(next, noted.reach)

  (known, more) = (other.union(fates), other.union(next))
  prove not known.has(id) and next.get(id) == fate
  prove every each: Int {
    more.get(each) == if each == id { some(fate) } else { known.get(each) }
  }

  prove if other.is_empty() {
    every each, _ in known { each < id }
  }

  prove has_starts(noted.starts, noted.seats, more)
  prove has_refusals(noted.refusals, more, other.is_empty())
  if noted.keeps_sightings {
    prove has_small_sightings(noted.sightings, more)
    prove has_large_sightings(noted.large_sightings, more, other.is_empty())
  }
}

// What can be looked up about a request that has been recorded.
pub proof fn recalls<A: Width>(placer: Placer<A>, known: Fates) {
  require placer.records(known, true)
  claim every id, fate in known {
    (placer.is_forgetful() and fate.is_freed) or placer.noted_start(id) == fate.start
  }

  claim every id, fate in known {
    placer.is_forgetful() or fate.start is none or placer.has_sighting(id, fate)
  }
}

// It has an entry for each of these requests, and for no other.
pub spec fn Placer.has_just<A: Width>(self, known: Fates) -> Bool {
  not @is_forgetful()
    and @sightings.size == @starts.size
    and every id in 0..@starts.size { known.has(id) }
}

// The fates decide every byte of a placer that remembers all.
pub proof fn is_decided<A: Width>(a: Placer<A>, b: Placer<A>, known: Fates) {
  require a.records(known, true), a.has_just(known), b.records(known, true), b.has_just(known)
  require a.area_size == b.area_size, a.reach == b.reach
  claim identical(a, b)

  prove a.starts.size == 0 or known.has(a.starts.size - 1)

  are_same_ids(a.refusals.map(id => Int(id)), b.refusals.map(id => Int(id)))
  (left, right) = (
    a.large_sightings.map(large => Int(large.request)),
    b.large_sightings.map(large => Int(large.request)),
  )
  are_same_ids(left, right)
}

proof fn are_same_ids(a: [Int], b: [Int]) {
  require every j in 0..a.size {
    every i in 0..j { a[i] < a[j] }
  }

  require every j in 0..b.size {
    every i in 0..j { b[i] < b[j] }
  }

  require every id in a { b.has(id) }, every id in b { a.has(id) }
  claim a == b
}

proof fn has_all_requests(trace: Trace, from: Int, area: Size) {
  require 0 <= from <= trace.steps().size
  claim every id: Int {
    run(picked(trace.steps(), :all), area).has(id) == (0 <= id < trace.request_count())
  }

  claim every id, _ in run(picked(trace.steps()[..from], :all), area) { id < trace.request_count() }

  trace.is_history()
  prove picked(trace.steps(), :all) == trace.steps()
    and picked(trace.steps()[..from], :all) == trace.steps()[..from]
  first_fit.has_each_request(trace.steps(), area)
  first_fit.has_each_request(trace.steps()[..from], area)
}
