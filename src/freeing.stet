// Runs a `free` line.
part of trace

// A label's requests from index `from` up to `to`.
data Span { label: LabelId, from: Size, to: Size }

// Only an index that's a multiple of this gets a skip, so that they take little memory.
const skip_spacing = 64

// Frees all that's named, or nothing if any name is wrong.
pub fn Trace.free(edit self, names: [Name]) {
  // A line is refused just when it has a wrong name, unless the trace is nearly full. However its
  // names overlap, it needs room for no more steps than there are requests.
  claim if (old self).steps().size + (old self).request_count() <= Step.max_value() {
    succeeds == every name in names { (old self).can_free(name) }
  }

  claim if fails { identical(self, old self) }
  claim (old self).steps().is_prefix_of(@steps()) and @request_count() == (old self).request_count()
  claim every act in @steps()[(old self).steps().size..] { act.is_free }
  claim if succeeds {
    every id: Int {
      is_freed(@steps(), id)
        == (is_freed((old self).steps(), id) or names.any(name => (old self).is_called(id, name)))
    }
  }

  // So a range has the same effect as the names of what's left in it, in rising order.
  claim (old self).are_in_order(@steps()[(old self).steps().size..], names)

  proof recalls_all(self)

  // A line that's refused changes nothing, so its own skips are kept apart until it has been run.
  var spans = List<Span>(), new_skips: Skips = Map()
  for index, name in names {
    invariant pass_only_freed(new_skips, @labels, @freed) and spans.size == index
    invariant every i, span in spans { @can_free(names[i]) and @is_left_of(span, names[i]) }

    spans.push(@left_of(name, edit new_skips))
  }

  room = Step.max_value() - @last_step()
  if @request_count() > room and @count_left(spans) > room { fail Problem.too_many_steps }

  spec before = self
  for index, span in spans {
    invariant @only_frees_since(before) and pass_only_freed(new_skips, @labels, @freed)
    invariant every id: Int {
      @freed.has(id)
        == (before.freed.has(id) or names[..index].any(name => before.is_called(id, name)))
    }

    invariant before.are_in_order(@steps()[before.steps().size..], names)
    invariant every act in @steps()[before.steps().size..] {
      before.first_to_cover(names, act.request) < index
    }

    spec done = @steps().size
    @free_span(span, edit new_skips)
    prove every i in done..@steps().size {
      before.first_to_cover(names, @steps()[i].request) == index
    }
  }

  for start, end in new_skips {
    invariant pass_only_freed(@skips, @labels, @freed)

    @skips[start] = end
  }

  proof recalls_all(self)
}

// The name stands for a request that hasn't been freed, and both ends of a range have been asked
// for.
pub spec fn Trace.can_free(self, name: Name) -> Bool {
  (any id: Int { @is_called(id, name) and not is_freed(@steps(), id) })
    and if name.numbers is :range(first, last) {
      @has_asked_for(name.label, first) and @has_asked_for(name.label, last)
    }
}

pub spec fn Trace.has_asked_for(self, label: Str, number: Int) -> Bool {
  any id: Int { @is_called(id, Name { label, numbers: :one(number) }) }
}

// Returns the requests that a name stands for, from the first that hasn't been freed.
fn Trace.left_of(self, name: Name, edit new_skips: Skips) -> Span {
  proved require pass_only_freed(new_skips, @labels, @freed)
  claim pass_only_freed(new_skips, @labels, @freed)
  claim succeeds == @can_free(name)
  claim if succeeds { @is_left_of(result, name) }

  proof recalls_all(self)
  label = @find_label(name.label)
  match name.numbers {
    :all => @skip_freed(Span { label, from: 0, to: @labels[label].requests.size }, edit new_skips)
      else fail Problem.nothing_to_free(name.label)
    :one(number) => {
      id = @find_request(name.label, number)
      if @freed.has(id) {
        step = @freeing_steps([id]).get(id) else panic("a step freed it")
        fail Problem.already_freed(@name_of(id), step)
      }

      Span { label, from: number - 1, to: number }
    }
    :range(first, last) => {
      _ = (@find_request(name.label, first), @find_request(name.label, last))
      if first > last { fail Problem.backward_range(name.text()) }
      @skip_freed(Span { label, from: first - 1, to: last }, edit new_skips)
        else fail Problem.nothing_to_free(name.text())
    }
  }
}

// Moves a span's start past the requests that have been freed, or returns none if they all have.
// It adds skips over them, so that the same ones aren't read again for every name that covers them.
fn Trace.skip_freed(self, span: Span, edit new_skips: Skips) -> Span? {
  proved require @has_span(span) and pass_only_freed(new_skips, @labels, @freed)
  claim pass_only_freed(new_skips, @labels, @freed)
  claim every i in span.from..(result?.from else span.to) {
    @freed.has(@labels[span.label].requests[i])
  }

  claim if result is some(left) {
    left == Span { ..span, from: left.from }
      and span.from <= left.from < span.to
      and not @freed.has(@labels[span.label].requests[left.from])
  }

  requests = @labels[span.label].requests
  var at = span.from, passed = List<Size>()
  while at < span.to and @freed.has(requests[at]) {
    invariant span.from <= at <= requests.size and every start in passed { span.from <= start < at }
    invariant every i in span.from..at { @freed.has(requests[i]) }

    if at % skip_spacing == 0 {
      passed.push(at)
      at = new_skips.get((span.label, at)) else @skips.get((span.label, at)) else at + 1
    } else {
      at += 1
    }
  }

  for start in passed { new_skips[(span.label, start)] = at }

  if at < span.to { Span { ..span, from: at } } else { none }
}

// Counts the steps that it would take to free the spans.
fn Trace.count_left(self, spans: [Span]) -> Size {
  var left = BitSet.new()
  for span in spans {
    for id in @labels[span.label].requests[span.from..span.to] {
      if not @freed.has(id) { left.add(id) }
    }
  }

  left.count()
}

// An earlier name on the line may have freed some of it, or all.
fn Trace.free_span(edit self, span: Span, edit new_skips: Skips) {
  proved require @has_span(span) and pass_only_freed(new_skips, @labels, @freed)
  claim @only_frees_since(old self) and pass_only_freed(new_skips, @labels, @freed)
  claim every id: Int { @freed.has(id) == ((old @freed).has(id) or @is_in(id, span)) }
  claim @has_freed_upward(old self, span)

  var rest = span
  while @skip_freed(rest, edit new_skips) is some(left) {
    invariant rest.label == span.label and span.from <= rest.from <= rest.to and rest.to == span.to
    invariant @has_freed_upward(old self, Span { ..span, to: rest.from })
    invariant every id: Int {
      @freed.has(id) == ((old @freed).has(id) or @is_in(id, Span { ..span, to: rest.from }))
    }

    @add_free(@labels[left.label].requests[left.from])
    rest.from = left.from + 1
  }
}

// The rest is for the claims, and is never compiled.

// The requests come in the order of the first name that covers each, and then from the oldest.
pub spec fn Trace.are_in_order(self, acts: [Act], names: [Name]) -> Bool {
  every j in 0..acts.size {
    every i in 0..j {
      (a, b) = (acts[i].request, acts[j].request)
      @first_to_cover(names, a) < @first_to_cover(names, b)
        or (@first_to_cover(names, a) == @first_to_cover(names, b) and a < b)
    }
  }
}

spec fn Trace.first_to_cover(self, names: [Name], id: Int) -> Int {
  names.find_where(name => @is_called(id, name)) else names.size
}

spec fn Trace.has_span(self, span: Span) -> Bool {
  span.label < @labels.size and span.from <= span.to <= @labels[span.label].requests.size
}

spec fn Trace.is_in(self, id: Int, span: Span) -> Bool {
  @has_span(span) and any i in span.from..span.to { @labels[span.label].requests[i] == id }
}

// Of the requests that haven't been freed, the span has just those that the name stands for.
spec fn Trace.is_left_of(self, span: Span, name: Name) -> Bool {
  @has_span(span) and every id: Int { @freed.has(id) or @is_in(id, span) == @is_called(id, name) }
}

spec fn Trace.only_frees_since(self, before: Trace) -> Bool {
  identical(@labels, before.labels)
    and identical(@sizes, before.sizes)
    and identical(@request_labels, before.request_labels)
    and before.steps().is_prefix_of(@steps())
    and every i in before.steps().size..@steps().size { @steps()[i].is_free }
}

// The steps since then are for requests that were left in the span, from the oldest.
spec fn Trace.has_freed_upward(self, before: Trace, span: Span) -> Bool {
  every j in before.steps().size..@steps().size {
    id = @steps()[j].request
    @is_in(id, span)
      and not before.freed.has(id)
      and every i in before.steps().size..j { @steps()[i].request < id }
  }
}
