import random
import ./commands
import ./landings { Landing }
import ./testing/plain_arena { Arena }
import ./seats { Seats }
import ./testing/samples { server_trace }
import ./trace { Name }

table Tag | text: Str {
  a       | "a"
  b       | "b"
  c       | "c"
}

type Small = Int where 1 <= it <= 8
type Action = ask(Tag, Small) | free_one(Tag, Small) | free_all(Tag)

fn Trace.perform(edit self, action: Action) {
  match action {
    :ask(tag, size) => _ = @ask(tag.text, size)
    :free_one(tag, number) => @free([Name { label: tag.text, numbers: :one(number) }])
    :free_all(tag) => @free([Name { label: tag.text, numbers: :all }])
  }
}

fn heap_after(trace: Trace, size: Amount) -> Heap {
  var runner = Runner.new(size)
  runner.catch_up(trace)
  runner.heap
}

test "the layout of a past step is the one that the heap had then" (
  actions: List<Action>,
  is_apart: Bool,
) {
  var trace = Trace.new(), runner = Runner.new(24), seen = List<(Area, Step, Layout)>()
  var heap = runner.heap
  for action in actions {
    trace.perform(action) catch _ { continue }  // It named a block that isn't there.
    runner.catch_up(trace)
    heap = if is_apart { Heap.replay(trace, 24, 0, 10, :history) } else { runner.heap }
    for area in Area.all {
      seen.push((area, heap.step, heap.layout(trace, area, heap.step)))
    }
  }

  for (area, step, layout) in seen { expect heap.layout(trace, area, step) == layout }
}

test "a refused request keeps its number, and freeing it does nothing" {
  var trace = Trace.new()
  for action in [Action.ask(:a, 6), :ask(:a, 6), :free_one(:a, 2), :ask(:a, 4)] {
    trace.perform(action)
  }

  heap = heap_after(trace, 10)
  expect heap.refusals() == [1]
  expect heap.layout(trace, :main, 4).blocks
    == [Block { start: 0, end: 6, request: 0 }, Block { start: 6, end: 10, request: 2 }]
}

test "neither area lends its bytes to the other" {
  var trace = Trace.new()
  for action in [Action.ask(:a, 4), :ask(:a, 2), :ask(:b, 7), :ask(:b, 1)] { trace.perform(action) }
  heap = Heap.replay(trace, 10, 0, 3, :history)
  expect List.filled_by(4, id => heap.start_of(trace, RequestId(id))) == [none, 7, 0, none]
}

// Sizes are a few times `unit`. Most blocks are freed soon, and some at any time or never.
fn random_trace(seed: u32, steps: Int, unit: Int) -> Trace {
  var rng = random.new(seed), trace = Trace.new(), unfreed = List<(Tag, Int)>(), counts = [0; 3]
  for _ in 0..steps {
    if unfreed.is_empty() or rng.below(20) < 11 {
      tag = Tag.all[rng.below(3)]
      _ = trace.ask(tag.text, 1 + rng.below(unit * (3 + 3 * Int(tag))))
      counts[Int(tag)] += 1
      unfreed.push((tag, counts[Int(tag)]))
    } else {
      choices = if rng.below(10) == 0 { unfreed.size } else { min(unfreed.size, 10) }
      (tag, number) = unfreed.remove(unfreed.size - 1 - rng.below(choices))
      trace.free([Name { label: tag.text, numbers: :one(number) }])
    }
  }

  trace
}

// Runs the trace in the plain way, on areas of the same sizes.
fn expect_plain_answers(trace: Trace, heap: Heap, every_nth: Int) {
  var arenas = Area.all.map(area => Arena.new(heap.bounds(area).0, heap.bounds(area).1))
  var plain = List<Landing?>(), refusals = List<RequestId>()
  for step in 1..=trace.last_step() {
    event = trace.event_at(Step(step))
    (id, area) = (event.request, heap.area_of(trace.label_of(event.request)))
    edit arena = arenas[Int(area)]
    if not event.is_free {
      plain.push(arena.allocate(id, trace.size_of(id)))
      if plain[id] is none { refusals.push(id) }
      expect heap.start_of(trace, id) == plain[id]?.start
      if step % every_nth == 1 and plain[id] is some(landing) {
        expect landings.of(trace, heap, [id]) == [landing]
      }
    } else if plain[id] is some(landing) {
      arena.free(landing.start)
    }

    if step % (10 * every_nth) == 0 or step == trace.last_step() {
      expect heap.layout(trace, area, Step(step)) == arena.layout()
      ids = arena.layout().blocks.map(block => block.request)
      expect landings.of(trace, heap, ids) == ids.filter_map(each_id => plain[each_id])
    }
  }

  expect heap.refusals() == refusals
}

test "a heap and its replays give the plain arena's answers" (seed: u32) {
  unit = each(1, 20_000, 1 << 40)
  (trace, size) = (random_trace(seed, 200, unit), 60 * unit)
  heap = heap_after(trace, size)
  expect_plain_answers(trace, heap, 3)
  for area_size in [none, some(Size(15 * unit))] {
    expect_plain_answers(trace, Heap.replay(trace, size, 0, area_size, :history), 3)
  }
}

test "so does a trace that's long enough for the allocator to forget its old blocks" {
  trace = random_trace(1, 3 * holes.hint_count, 5)
  heap = heap_after(trace, 30_000)
  expect not heap.refusals().is_empty()
  expect_plain_answers(trace, heap, 1000)
  replayed = Heap.replay(trace, heap.size, 1, none, :history)
  expect_plain_answers(trace, replayed, 1000)

  expect Seats.of(trace) is not none
  forgetful = Heap.replay(trace, heap.size, 1, none, :outcome)
  expect forgetful.whole_layout(trace) == replayed.whole_layout(trace)
  expect forgetful.refusals() == replayed.refusals()
}

test "a story reaches back to a hole that lay idle, and to a large block below it" {
  var trace = Trace.new()
  for (label, size) in [("a", 70_000), ("b", 5), ("a", 1)] { _ = trace.ask(label, size) }
  trace.free([Name { label: "b", numbers: :one(1) }])
  for number in 1..=1500 {
    _ = trace.ask("c", 8)
    trace.free([Name { label: "c", numbers: :one(number) }])
    if number == 700 { _ = trace.ask("b", 2) }
  }

  id = trace.ask("b", 3)
  heap = heap_after(trace, 1 << 20)
  expect landings.of(trace, heap, [id, 703]) == [
    Landing { start: 70_002, hole_size: 3, widest_skipped: 0, below: 703, widened_by: 1 },
    Landing { start: 70_000, hole_size: 5, widest_skipped: 0, below: 0, widened_by: 1 },
  ]
}

test "the demo's trace gives the plain arena's answers" {
  var trace = Trace.new()
  for line in server_trace.lines() {
    match commands.parse(line) {
      some(:alloc(label, size)) => _ = trace.ask(label, size)
      some(:free(names)) => trace.free(names)
      else => {}
    }
  }

  heap = heap_after(trace, 64 << 10)
  expect_plain_answers(trace, heap, 2)
  for label in 0..trace.label_count() {
    expect_plain_answers(trace, Heap.replay(trace, heap.size, LabelId(label), none, :history), 2)
  }
}
