import random

fn asked(labels: Str) -> Trace {
  var trace = Trace.new()
  for label in labels.words() { _ = trace.ask(label, 8) }
  trace
}

fn one(label: Str, number: Int) -> Name { Name { label, numbers: :one(number) } }

fn all_of(label: Str) -> Name { Name { label, numbers: :all } }

fn range(label: Str, first: Int, last: Int) -> Name { Name { label, numbers: :range(first, last) } }

fn free_of(request: RequestId) -> Event { Event { request, is_free: true } }

fn Trace.events(self, from: Step, to: Step, selection: Selection) -> List<Event> {
  var events = List.filled(to - from, free_of(0))
  count = @read_events(from, to, selection, edit events)
  events.truncate(count)
  events
}

test "each label numbers its own requests" {
  trace = asked("a b a")
  expect trace.name_of(1) == "b#1" and trace.name_of(2) == "a#2"
  expect trace.find_request("a", 2) == 2
  expect trace.find_request("a", each(0, 3, Int.min_value())) fails :unknown_request(_, 2)
  expect trace.find_request("c", 1) fails :unknown_label(_)
}

test "a label frees what's left of it, one step for each block" {
  var trace = asked("a b a a")
  trace.free([one("a", 2)])
  trace.free([all_of("a"), one("a", 3)])
  expect trace.events(4, 7, :all) == [free_of(2), free_of(0), free_of(3)]
  expect trace.freeing_steps([0, 1, 2, 3]) == Map.of_pairs([(0, 6), (2, 5), (3, 7)])
  expect trace.free([all_of("a")]) fails :nothing_to_free(_)

  id = trace.ask("a", 1)
  trace.free([all_of("a")])
  expect trace.freeing_steps([id]).get(id) == 9
}

test "a free with a wrong name frees nothing" {
  var trace = asked("a b")
  trace.free([one("b", 1)])
  before = copy trace
  expect trace.free([all_of("a"), one("b", 1)]) fails :already_freed(_, 3)
  expect trace.free([all_of("a"), all_of("c")]) fails :unknown_label(_)
  expect trace == before
}

test "a label passes over a long run of freed blocks, but not over a later block" {
  count = each(63, 64, 65, 200)
  var trace = asked("a b ".repeat(count))
  for round in 1..=3 {
    trace.free([all_of("a"), all_of("a")])
    expect trace.frees_by(trace.last_step()).size == count + round - 1
    expect trace.free([all_of("a")]) fails :nothing_to_free(_)
    _ = trace.ask("a", 1)
  }

  trace.free([all_of("b")])
  expect trace.unfreed_at(trace.last_step()).list() == [2 * count + 2]
}

test "a line's steps are counted without those that are freed or covered twice" {
  var trace = asked("a b a a a")
  trace.free([one("a", 2)])
  slices = [(0, 0, 3), (0, 2, 4), (1, 0, 1)].map(((label, from, to)) => RequestSlice {
    label: LabelId(label),
    from,
    to,
  })

  expect trace.count_left(slices) == 4
}

test "a range frees what's left of it in rising order, and a wrong one frees nothing" {
  var trace = asked("a b a a a a")
  trace.free([one("a", 3)])
  trace.free([range("a", 5, 5), range("a", 2, 5), one("a", 4), range("a", 4, 4)])
  expect trace.events(7, trace.last_step(), :all) == [free_of(5), free_of(2), free_of(4)]

  before = copy trace
  expect trace.free([one("a", 1), range("a", 2, 5)]) fails :nothing_to_free("a#2-5")
  expect trace.free([one("a", 1), range("a", 2, 1)]) fails :backward_range("a#2-1")
  expect trace.free([range("a", each(0, 6, Int.min_value()), 5)]) fails :unknown_request(_, 5)
  expect trace.free([range("a", 1, each(0, 6, Int.max_value()))]) fails :unknown_request(_, 5)
  expect trace.free([range("c", 1, 1)]) fails :unknown_label(_)
  expect trace == before
}

// The plain version of a line has the name of each block that's left, or is none for a mistake.
// `is_left` has an entry for each request of each label.
fn spelled_out(line: [Name], is_left: Map<Text, List<Bool>>) -> List<Name>? {
  from line

  var names = List<Name>()
  for name in line {
    left = try is_left.get(name.label)
    (first, last) = match name.numbers {
      :all => (1, left.size)
      :one(number) => (number, number)
      :range(from, to) => (from, to)
    }

    if not 1 <= first <= last <= left.size or not left[first - 1..last].has(true) { return none }
    for number in first..=last {
      if left[number - 1] { names.push_unique(one(name.label, number)) }
    }
  }

  names
}

// The labels get several hundred requests each, so that lines make skips and later ones use them.
test "a line with ranges does what typing the names of what's left would" (seed: u32) {
  var rng = random.new(seed), trace = Trace.new(), plain = Trace.new()
  var is_left = Map<Text, List<Bool>>()
  labels = ["a", "b"]
  for _ in 0..30 {
    grown = labels[rng.below(2)]
    for _ in 0..1 + rng.below(60) {
      _ = (trace.ask(grown, 1), plain.ask(grown, 1))
      is_left.get_or_insert(grown, []).push(true)
    }

    var line = List<Name>()
    for _ in 0..1 + rng.below(3) {
      label = labels[rng.below(2)]
      beyond = (is_left.get(label)?.size else 0) + 2
      (first, last) = (rng.below(beyond), rng.below(beyond))
      line.push(match rng.below(20) {
        0 => all_of(label)
        1..=2 => one(label, first)
        3 => range(label, first, last)
        else => range(label, min(first, last), max(first, last))
      })
    }

    if spelled_out(line, is_left) is some(names) {
      trace.free(line)
      for name in names {
        plain.free([name])
        if name.numbers is :one(number) { is_left[name.label][number - 1] = false }
      }
    } else {
      before = copy trace
      expect trace.free(line) fails Problem(_)
      expect trace == before
    }

    expect Trace { ..trace, skips: plain.skips } == plain
  }
}

// The plain version writes everything down.
data PlainRequest { label: LabelId, name: Text, size: Amount, asked_at: Step, freed_at: Step? }

test "a trace recalls all that a plain list of its steps would" (seed: u32) {
  var rng = random.new(seed), trace = Trace.new()
  var requests = List<PlainRequest>(), events = List<Event>(), unfreed = List<RequestId>()
  label_count = each(3, 300)  // Beyond 128 they share tags, and beyond 255 they aren't small.
  for step in 1..=label_count + rng.below(200) {
    if step <= label_count or unfreed.is_empty() or rng.below(2) == 0 {
      label = LabelId(
        if step <= label_count { step - 1 } else { rng.below(3) * (label_count / 129 * 64) }
      )
      size = if rng.below(4) == 0 { 65_533 + rng.below(4) } else { 1 + rng.below(9) }
      id = trace.ask("l{label}", size)
      name = "l{label}#{requests.count(request => request.label == label) + 1}"
      requests.push(PlainRequest { label, name, size, asked_at: Step(step), freed_at: none })
      unfreed.push(id)
      events.push(Event { request: id, is_free: false })
    } else {
      id = unfreed.swap_remove(rng.below(unfreed.size))
      (label, number) = requests[id].name.cut('#')
      trace.free([Name { label, numbers: :one(number?.to_int() else panic("it has one")) }])
      requests[id].freed_at = Step(step)
      events.push(free_of(id))
    }
  }

  ids = List.filled_by(requests.size, id => RequestId(id))
  freeing_steps = trace.freeing_steps(ids)
  expect requests == ids.map(id => PlainRequest {
    label: trace.label_of(id),
    name: trace.name_of(id),
    size: trace.size_of(id),
    asked_at: trace.asked_at(id),
    freed_at: freeing_steps.get(id),
  })

  for selection in [Selection.all, :only(0), :without(0), :only(1), :without(1)] {
    to = Step(rng.below(events.size + 1))
    from = Step(rng.below(to + 1))
    expect trace.events(from, to, selection)
      == events[from..to].filter(event => selection.has(requests[event.request].label))
    expect to == 0 or trace.event_at(to) == events[to - 1]
    expect trace.unfreed_at(to).list().map(id => RequestId(id)) == ids.filter(id => {
      requests[id].asked_at <= to and not (requests[id].freed_at is some(at) and at <= to)
    })
  }
}
