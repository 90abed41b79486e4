// Runs a `free` line.
part of trace

// A label's requests from index `from` up to `to`.
data Span { label: LabelId, from: Size, to: Size }

// Only an index that's a multiple of this gets a skip, so that they take little memory.
const skip_spacing = 64

// Frees all that's named, or nothing if any name is wrong.
pub fn Trace.free(edit self, names: [Name]) {
  // A line is refused just when it has a wrong name, unless the trace is nearly full. However its
  // names overlap, it needs room for no more steps than there are requests.
  claim if (old self).steps().size + (old self).request_count() <= Step.max_value() {
    succeeds == every name in names { (old self).can_free(name) }
  }

  claim if fails { identical(self, old self) }
  claim (old self).steps().is_prefix_of(@steps()) and @request_count() == (old self).request_count()
  claim every act in @steps()[(old self).steps().size..] { act.is_free }
  claim if succeeds {
    every id: Int {
      is_freed(@steps(), id)
        == (is_freed((old self).steps(), id) or names.any(name => (old self).is_called(id, name)))
    }
  }

  // A line that's refused changes nothing, so its own skips are kept apart until it has been run.
  var spans = List<Span>(), new_skips: Skips = Map()
  for name in names { spans.push(@left_of(name, edit new_skips)) }

  room = Step.max_value() - @last_step()
  if @request_count() > room and @count_left(spans) > room { fail Problem.too_many_steps }

  for span in spans { @free_span(span, edit new_skips) }
  for start, end in new_skips { @skips[start] = end }
}

// The name stands for a request that hasn't been freed, and both ends of a range have been asked
// for.
pub spec fn Trace.can_free(self, name: Name) -> Bool {
  (any id: Int { @is_called(id, name) and not is_freed(@steps(), id) })
    and if name.numbers is :range(first, last) {
      @has_asked_for(name.label, first) and @has_asked_for(name.label, last)
    }
}

pub spec fn Trace.has_asked_for(self, label: Str, number: Int) -> Bool {
  any id: Int { @is_called(id, Name { label, numbers: :one(number) }) }
}

// Returns the requests that a name stands for, from the first that hasn't been freed.
fn Trace.left_of(self, name: Name, edit new_skips: Skips) -> Span {
  label = @find_label(name.label)
  match name.numbers {
    :all => @skip_freed(Span { label, from: 0, to: @labels[label].requests.size }, edit new_skips)
      else fail Problem.nothing_to_free(name.label)
    :one(number) => {
      id = @find_request(name.label, number)
      if @freed.has(id) {
        step = @freeing_steps([id]).get(id) else panic("a step freed it")
        fail Problem.already_freed(@name_of(id), step)
      }

      Span { label, from: number - 1, to: number }
    }
    :range(first, last) => {
      _ = (@find_request(name.label, first), @find_request(name.label, last))
      if first > last { fail Problem.backward_range(name.text()) }
      @skip_freed(Span { label, from: first - 1, to: last }, edit new_skips)
        else fail Problem.nothing_to_free(name.text())
    }
  }
}

// Moves a span's start past the requests that have been freed, or returns none if they all have.
// It adds skips over them, so that the same ones aren't read again for every name that covers them.
fn Trace.skip_freed(self, span: Span, edit new_skips: Skips) -> Span? {
  requests = @labels[span.label].requests
  var at = span.from, passed = List<Size>()
  while at < span.to and @freed.has(requests[at]) {
    if at % skip_spacing == 0 {
      passed.push(at)
      at = new_skips.get((span.label, at)) else @skips.get((span.label, at)) else at + 1
    } else {
      at += 1
    }
  }

  for start in passed { new_skips[(span.label, start)] = at }
  if at < span.to { Span { ..span, from: at } } else { none }
}

// Counts the steps that it would take to free the spans.
fn Trace.count_left(self, spans: [Span]) -> Size {
  var left = BitSet.new()
  for span in spans {
    for id in @labels[span.label].requests[span.from..span.to] {
      if not @freed.has(id) { left.add(id) }
    }
  }

  left.count()
}

// An earlier name on the line may have freed some of it, or all.
fn Trace.free_span(edit self, span: Span, edit new_skips: Skips) {
  var rest = span
  while @skip_freed(rest, edit new_skips) is some(left) {
    @add_free(@labels[left.label].requests[left.from])
    rest.from = left.from + 1
  }
}
