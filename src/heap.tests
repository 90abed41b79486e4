import ./trace { Name }

table Tag | text: Str {
  a       | "a"
  b       | "b"
  c       | "c"
}

type Small = Int where 1 <= it <= 8
type Action = ask(Tag, Small) | free_one(Tag, Small) | free_all(Tag)

fn Trace.perform(edit self, action: Action) {
  match action {
    :ask(tag, size) => _ = @ask(tag.text, size)
    :free_one(tag, number) => @free([Name { label: tag.text, number }])
    :free_all(tag) => @free([Name { label: tag.text, number: none }])
  }
}

test "the layout of a past step is the one that the heap had then" (
  actions: List<Action>,
  is_apart: Bool,
) {
  var trace = Trace.new(), seen = List<(Area, Step, Layout)>()
  var heap = Heap.new(24, if is_apart { Apart { label: 0, size: 10 } } else { none })
  for action in actions {
    trace.perform(action) catch _ { continue }  // It named a block that isn't there.
    heap.catch_up(trace)
    for area in Area.all {
      seen.push((area, heap.step, heap.layout(trace, area, heap.step)))
    }
  }

  for (area, step, layout) in seen { expect heap.layout(trace, area, step) == layout }
}

test "a refused request keeps its number, and freeing it does nothing" {
  var trace = Trace.new(), heap = Heap.new(10)
  for action in [Action.ask(:a, 6), :ask(:a, 6), :free_one(:a, 2), :ask(:a, 4)] {
    trace.perform(action)
  }

  heap.catch_up(trace)
  expect heap.refusals == [1]
  expect heap.layout(trace, :main, 4).blocks
    == [Block { start: 0, end: 6, request: 0 }, Block { start: 6, end: 10, request: 2 }]
}

test "neither area lends its bytes to the other" {
  var trace = Trace.new(), heap = Heap.new(10, Apart { label: 0, size: 3 })
  for action in [Action.ask(:a, 4), :ask(:a, 2), :ask(:b, 7), :ask(:b, 1)] { trace.perform(action) }
  heap.catch_up(trace)
  expect heap.landings.map(landing => landing?.start) == [none, 7, 0, none]
}
