fn asked(labels: Str) -> Trace {
  var trace = Trace.new()
  for label in labels.words() { _ = trace.ask(label, 8) }
  trace
}

fn one(label: Str, number: Int) -> Name { Name { label, number } }

fn all_of(label: Str) -> Name { Name { label, number: none } }

test "each label numbers its own requests" {
  trace = asked("a b a")
  expect trace.name_of(1) == "b#1" and trace.name_of(2) == "a#2"
  expect trace.find_request("a", 2) == 2
  expect trace.find_request("a", each(0, 3, Int.min_value())) fails :unknown_request(_, 2)
  expect trace.find_request("c", 1) fails :unknown_label(_)
}

test "a label frees what's left of it, one step for each block" {
  var trace = asked("a b a a")
  trace.free([one("a", 2)])
  trace.free([all_of("a"), one("a", 3)])
  expect trace.events[4..] == [:free(2), :free(0), :free(3)]
  expect trace.requests.map(request => request.freed_at) == [6, none, 5, 7]
  expect trace.free([all_of("a")]) fails :nothing_to_free(_)

  id = trace.ask("a", 1)
  trace.free([all_of("a")])
  expect trace.requests[id].freed_at == 9
}

test "a free with a wrong name frees nothing" {
  var trace = asked("a b")
  trace.free([one("b", 1)])
  before = copy trace
  expect trace.free([all_of("a"), one("b", 1)]) fails :already_freed(_, 3)
  expect trace.free([all_of("a"), all_of("c")]) fails :unknown_label(_)
  expect trace == before
}
