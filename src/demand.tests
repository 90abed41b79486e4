import ./heap { Heap, Runner }
import ./layout { Amount }
import ./trace { Name }

fn trace_of(requests: [(Str, Amount)]) -> Trace {
  var trace = Trace.new()
  for (label, size) in requests { _ = trace.ask(label, size) }
  trace
}

fn refuses_something(trace: Trace, apart: LabelId?, size: Amount) -> Bool {
  if apart is some(label) {
    return not Heap.replay(trace, size, label, none, :outcome).refusals().is_empty()
  }

  var runner = Runner.new(size)
  runner.catch_up(trace)
  not runner.heap.refusals().is_empty()
}

test "a trace can need more than it ever wants, unless a label is kept apart" {
  var trace = trace_of([("job", 10), ("log", 2), ("job", 10), ("log", 2)])
  trace.free([Name { label: "job", numbers: :all }])
  _ = trace.ask("frame", 16)
  expect fullest(trace) == 24
  expect [none, some(LabelId(0)), 1, 2].map(apart => heap_needed(trace, apart)) == [40, 40, 24, 40]
}

test "the figures are exact where narrow addresses end, and up to the largest heap" {
  total = each((1 << 32) - 3, largest_heap) + each(-1..=3)
  trace = trace_of([("a", total - 5), ("b", 5)])
  expect fullest(trace) == Size.of(total)
  expect heap_needed(trace, each(none, some(LabelId(0)), some(LabelId(1)))) == Size.of(total)
}

test "a trace may want more than an Int can count" {
  trace = trace_of(List<(Str, Amount)>.filled(300, ("a", largest_heap)))
  expect fullest(trace) is none
  expect heap_needed(trace, each(none, some(LabelId(0)))) is none
}

test "the fullest step is found in a long trace" {
  var trace = trace_of(List<(Str, Amount)>.filled(each(511, 512, 513, 2000), ("a", 3)))
  count = trace.request_count()
  trace.free([Name { label: "a", numbers: :all }])
  _ = trace.ask("b", 7)
  expect fullest(trace) == 3 * count
}

fn at_least(figure: Size?) -> Int {
  if figure is some(size) { size } else { largest_heap + 1 }
}

type Small = Int where 1 <= it <= 8
type Action = ask(Bool, Small) | free(Bool, Small)
type Actions = List<Action> where it.size <= 24

// Sizes are multiples of a unit, so that some need wide addresses and some more than any heap.
test "a heap refuses something just when it's smaller than is needed" (actions: Actions) {
  unit = each(1, 1 << 28, 1 << 52)
  var trace = trace_of([("a", unit), ("b", unit)])
  for action in actions {
    match action {
      :ask(is_a, size) => _ = trace.ask(if is_a { "a" } else { "b" }, size * unit)
      :free(is_a, number) => trace.free([
        Name { label: if is_a { "a" } else { "b" }, numbers: :one(number) },
      ]) catch _ {
        continue
      }
    }
  }

  apart = each(none, some(LabelId(0)))
  needed = at_least(heap_needed(trace, apart))
  expect at_least(fullest(trace)) <= needed
  for units in 1..=min(needed / unit + 2, largest_heap / unit) {
    for size in [max(units * unit - 1, 1), units * unit] {
      expect refuses_something(trace, apart, size) == (size < needed)
    }
  }
}
