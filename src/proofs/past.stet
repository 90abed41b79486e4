// Lemmas for following a hole back in time. Nothing here is compiled.
part of past

// The step just before `count` freed a block that's inside these bytes.
pub spec fn Past.widens(self, count: Int, low: Int, high: Int) -> Bool {
  @acts.get(count - 1) is some(act)
    and act.is_free
    and @start_of(act.request) is some(start)
    and low <= start < high
}

// Where a hole began one step earlier, if that step didn't widen it.
pub spec fn Past.low_before(self, count: Int, low: Int) -> Int {
  if @acts.get(count - 1) is some(act)
      and not act.is_free
      and @start_of(act.request) is some(start)
      and start + act.size == low {
    start
  } else {
    low
  }
}

// What one step does to the bytes.
proof fn takes_a_step(past: Past, count: Int) {
  require is_valid(past.acts), 1 <= count <= past.acts.size

  spec (act, before, after) = (past.acts[count - 1], past.fates(count - 1), past.fates(count))
  claim act.size >= 1
  claim if past.start_of(act.request) is some(start) {
    (with_block, without) = if act.is_free { (before, after) } else { (after, before) }
    0 <= start <= past.area - act.size
      and (act.is_free or start == 0 or is_taken(before, start - 1))
      and every at: Int {
        if start <= at < start + act.size {
          is_taken(with_block, at) and not is_taken(without, at)
        } else {
          is_taken(before, at) == is_taken(after, at)
        }
      }
  } else {
    every at: Int { is_taken(before, at) == is_taken(after, at) }
  }

  history.begins_valid(past.acts, count - 1)
  first_fit.runs_one_more(past.acts, past.area, count - 1)
  first_fit.has_each_request(past.acts[..count - 1], past.area)
  first_fit.fates_are_final(past.acts, past.area, count)
  first_fit.no_byte_is_shared(past.acts[..count], past.area)
  prove before.has(act.request) == act.is_free and after.has(act.request)
  fate = after[act.request]
  prove identical(after, before.with_entry(act.request, fate))
    and fate.size == act.size
    and past.start_of(act.request) == fate.start
  prove fate.is_freed == act.is_free
    and if act.is_free { before[act.request] == Fate { ..fate, is_freed: false } }
  if act.is_free {
    differs_by_one(after, before, past.area, act.request, before[act.request])
  } else {
    differs_by_one(before, after, past.area, act.request, fate)
  }
}

pub proof fn goes_back(past: Past, count: Int, low: Int, high: Int) {
  require is_valid(past.acts), 1 <= count <= past.acts.size, past.is_hole(count, low, high)

  spec act = past.acts[count - 1]
  claim 0 <= past.low_before(count, low) <= low < high and act.size >= 1
  claim if past.widens(count, low, high) {
    (past.start_of(act.request) else 0) + act.size <= high
      and every at in low..high { past.widener(count, at) == act.request }
  } else {
    past.is_hole(count - 1, past.low_before(count, low), high)
      and every at in low..high { past.widener(count, at) == past.widener(count - 1, at) }
  }

  takes_a_step(past, count)
  fates = past.fates(count)

  if not act.is_free and past.start_of(act.request) is some(start) {
    prove is_taken(fates, max(start, low)) or max(start, low) >= start + act.size
  }
}

// Holes that are there at one time are the same, or lie apart.
pub proof fn holes_are_apart(
  past: Past,
  count: Int,
  low: Int,
  high: Int,
  other_low: Int,
  other_high: Int,
) {
  require past.is_hole(count, low, high), past.is_hole(count, other_low, other_high)
  claim (low == other_low and high == other_high) or high < other_low or other_high < low
}

pub proof fn is_unwidened(past: Past, count: Int, at: Int) {
  require 0 <= count <= past.acts.size, every i in 0..count { not past.acts[i].is_free }
  decreases count
  claim past.widener(count, at) is none

  if count > 0 { is_unwidened(past, count - 1, at) }
}

// A request is asked for once, and after all older ones.
pub proof fn is_asked_once(past: Past, id: Int) {
  require is_valid(past.acts), run(past.acts, past.area).has(id)

  spec time = past.time_of(id)
  claim time < past.acts.size
    and not past.acts[time].is_free
    and past.acts[time].size == run(past.acts, past.area)[id].size
  claim every i, act in past.acts {
    if not act.is_free {
      (act.request == id) == (i == time) and (act.request < id) == (i < time)
    }
  }

  claim every i in 0..time { past.acts[i].request < id }

  first_fit.has_each_request(past.acts, past.area)
}

// A block took the start of a whole hole, whose size is in its fate.
pub proof fn landed_in_a_hole(past: Past, id: Int) {
  require is_valid(past.acts), past.start_of(id) is not none

  spec (fate, start) = (run(past.acts, past.area)[id], past.start_of(id) else 0)
  claim past.is_hole(past.time_of(id), start, start + fate.hole_size)

  time = past.time_of(id)
  is_asked_once(past, id)
  first_fit.fates_are_final(past.acts, past.area, time + 1)
}

pub spec fn Past.end_of(self, id: Int) -> Int? {
  fate = try run(@acts, @area).get(id)
  (try fate.start) + fate.size
}

// The block below a request is the last one before it to have ended where it starts.
pub proof fn below_is_the_last(past: Past, id: Int) {
  require is_valid(past.acts), past.start_of(id) is not none

  spec start = past.start_of(id) else 0
  claim if past.below(id) is some(below) {
    start > 0
      and 0 <= below < id
      and past.end_of(below) == start
      and every other in below + 1..id + 1 { past.end_of(other) != start }
  } else {
    start == 0
  }

  time = past.time_of(id)
  is_asked_once(past, id)
  landed_in_a_hole(past, id)
  first_fit.has_each_request(past.acts[..time], past.area)
  first_fit.fates_are_final(past.acts, past.area, time)
  if past.below(id) is some(below) {
    block = past.fates(time)[below]
    prove block.covers(start - 1) and not is_taken(past.fates(time), start)
    prove history.may_follow(past.acts[..past.time_of(below)], past.acts[past.time_of(below)])
    prove every other in below + 1..id { past.end_of(other) != start } by {
      is_asked_once(past, other)
      stays_taken(past, below, past.time_of(other), time, start - 1)
      takes_a_step(past, past.time_of(other) + 1)
    }
  }
}

// A block that's live at some time has been since it landed.
proof fn stays_taken(past: Past, id: Int, earlier: Int, later: Int, at: Int) {
  require is_valid(past.acts), past.time_of(id) < earlier <= later <= past.acts.size
  require past.fates(later).get(id) is some(fate) and fate.covers(at)
  claim is_taken(past.fates(earlier), at)

  first_fit.has_each_request(past.acts[..earlier], past.area)
  first_fit.has_each_request(past.acts[..later], past.area)
  first_fit.fates_are_final(past.acts[..later], past.area, earlier)
  prove past.acts[..earlier][past.time_of(id)].request == id
  prove past.fates(earlier).get(id) is some(fate) and fate.covers(at)
}

// The second has one more block than the first, unless that request was refused.
proof fn differs_by_one(fewer: Fates, more: Fates, area: Size, id: Int, fate: Fate) {
  require more.get(id) == fate,
    first_fit.are_separate(more, area),
    not (fewer.get(id) is some(gone) and gone.is_live())
  require every other: Int { other == id or fewer.get(other) == more.get(other) }
  claim every at: Int {
    if fate.covers(at) {
      is_taken(more, at) and not is_taken(fewer, at)
    } else {
      is_taken(fewer, at) == is_taken(more, at)
    }
  }
}
