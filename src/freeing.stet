// Runs a `free` line.
part of trace

// A label's requests from index `from` up to, but not including, `to`.
data RequestSlice { label: LabelId, from: Size, to: Size }

// Only an index that's a multiple of this gets a skip, so that they take little memory.
const skip_spacing = 64

// Frees all that's named, or nothing if any name is wrong.
pub fn Trace.free(edit self, names: [Name]) {
  // A line is refused just when it has a wrong name, unless the trace is nearly full. However its
  // names overlap, it needs room for no more steps than there are requests.
  claim if (old self).steps().size + (old self).request_count() <= Step.max_value() {
    succeeds == every name in names { (old self).can_free(name) }
  }

  claim if fails { identical(self, old self) }
  claim (old self).steps().is_prefix_of(@steps()) and @request_count() == (old self).request_count()
  claim every act in @steps()[(old self).steps().size..] { act.is_free }
  claim if succeeds {
    every id: Int {
      is_freed(@steps(), id)
        == (is_freed((old self).steps(), id) or names.any(name => (old self).is_called(id, name)))
    }
  }

  // So a range has the same effect as the names of what's left in it, in rising order.
  claim (old self).are_in_order(@steps()[(old self).steps().size..], names)

  proof recalls_all(self)

  // A line that's refused changes nothing, so its own skips are kept apart until it has been run.
  var slices = List<RequestSlice>(), new_skips: Skips = Map()
  for index, name in names {
    invariant pass_only_freed(new_skips, @labels, @freed) and slices.size == index
    invariant every i, slice in slices { @can_free(names[i]) and @is_left_of(slice, names[i]) }

    slices.push(@left_of(name, edit new_skips))
  }

  room = Step.max_value() - @last_step()
  if @request_count() > room and @count_left(slices) > room { fail Problem.too_many_steps }

  spec before = self
  for index, slice in slices {
    invariant @only_frees_since(before) and pass_only_freed(new_skips, @labels, @freed)
    invariant every id: Int {
      @freed.has(id)
        == (before.freed.has(id) or names[..index].any(name => before.is_called(id, name)))
    }

    invariant before.are_in_order(@steps()[before.steps().size..], names)
    invariant every act in @steps()[before.steps().size..] {
      before.first_to_cover(names, act.request) < index
    }

    spec done = @steps().size
    @free_slice(slice, edit new_skips)
    prove every i in done..@steps().size {
      before.first_to_cover(names, @steps()[i].request) == index
    }
  }

  for start, end in new_skips {
    invariant pass_only_freed(@skips, @labels, @freed)

    @skips[start] = end
  }

  proof recalls_all(self)
}

// The name stands for a request that hasn't been freed, and both ends of a range have been asked
// for.
pub spec fn Trace.can_free(self, name: Name) -> Bool {
  (any id: Int { @is_called(id, name) and not is_freed(@steps(), id) })
    and if name.numbers is :range(first, last) {
      @has_asked_for(name.label, first) and @has_asked_for(name.label, last)
    }
}

pub spec fn Trace.has_asked_for(self, label: Str, number: Int) -> Bool {
  any id: Int { @is_called(id, Name { label, numbers: :one(number) }) }
}

// Returns the requests that a name stands for, from the first that hasn't been freed.
fn Trace.left_of(self, name: Name, edit new_skips: Skips) -> RequestSlice {
  proved require pass_only_freed(new_skips, @labels, @freed)
  claim pass_only_freed(new_skips, @labels, @freed)
  claim succeeds == @can_free(name)
  claim if succeeds { @is_left_of(result, name) }

  proof recalls_all(self)
  label = @find_label(name.label)
  match name.numbers {
    :all => @skip_freed(
      RequestSlice { label, from: 0, to: @labels[label].requests.size },
      edit new_skips,
    ) else fail Problem.nothing_to_free(name.label)
    :one(number) => {
      id = @find_request(name.label, number)
      if @freed.has(id) {
        step = @freeing_steps([id]).get(id) else panic("a step freed it")
        fail Problem.already_freed(@name_of(id), step)
      }

      RequestSlice { label, from: number - 1, to: number }
    }
    :range(first, last) => {
      _ = (@find_request(name.label, first), @find_request(name.label, last))
      if first > last { fail Problem.backward_range(name.text()) }
      @skip_freed(RequestSlice { label, from: first - 1, to: last }, edit new_skips)
        else fail Problem.nothing_to_free(name.text())
    }
  }
}

// Moves a slice's start past the requests that have been freed, or returns none if they all have.
// It adds skips over them, so that the same ones aren't read again for every name that covers them.
fn Trace.skip_freed(self, slice: RequestSlice, edit new_skips: Skips) -> RequestSlice? {
  proved require @has_slice(slice) and pass_only_freed(new_skips, @labels, @freed)
  claim pass_only_freed(new_skips, @labels, @freed)
  claim every i in slice.from..(result?.from else slice.to) {
    @freed.has(@labels[slice.label].requests[i])
  }

  claim if result is some(left) {
    left == RequestSlice { ..slice, from: left.from }
      and slice.from <= left.from < slice.to
      and not @freed.has(@labels[slice.label].requests[left.from])
  }

  requests = @labels[slice.label].requests
  var at = slice.from, passed = List<Size>()
  while at < slice.to and @freed.has(requests[at]) {
    invariant slice.from <= at <= requests.size
      and every start in passed { slice.from <= start < at }
    invariant every i in slice.from..at { @freed.has(requests[i]) }

    if at % skip_spacing == 0 {
      passed.push(at)
      at = new_skips.get((slice.label, at)) else @skips.get((slice.label, at)) else at + 1
    } else {
      at += 1
    }
  }

  for start in passed { new_skips[(slice.label, start)] = at }

  if at < slice.to { RequestSlice { ..slice, from: at } } else { none }
}

// Counts the steps that it would take to free the slices.
fn Trace.count_left(self, slices: [RequestSlice]) -> Size {
  var left = BitSet.new()
  for slice in slices {
    for id in @labels[slice.label].requests[slice.from..slice.to] {
      if not @freed.has(id) { left.add(id) }
    }
  }

  left.count()
}

// An earlier name on the line may have freed some of it, or all.
fn Trace.free_slice(edit self, slice: RequestSlice, edit new_skips: Skips) {
  proved require @has_slice(slice) and pass_only_freed(new_skips, @labels, @freed)
  claim @only_frees_since(old self) and pass_only_freed(new_skips, @labels, @freed)
  claim every id: Int {
    @freed.has(id) == ((old @freed).has(id) or @is_in(id, slice))
  }

  claim @has_freed_upward(old self, slice)

  var rest = slice
  while @skip_freed(rest, edit new_skips) is some(left) {
    invariant rest.label == slice.label
      and slice.from <= rest.from <= rest.to
      and rest.to == slice.to
    invariant @has_freed_upward(old self, RequestSlice { ..slice, to: rest.from })
    invariant every id: Int {
      @freed.has(id)
        == ((old @freed).has(id) or @is_in(id, RequestSlice { ..slice, to: rest.from }))
    }

    @add_free(@labels[left.label].requests[left.from])
    rest.from = left.from + 1
  }
}

// The rest is for the claims, and is never compiled.

// The requests come in the order of the first name that covers each, and then from the oldest.
pub spec fn Trace.are_in_order(self, acts: [Act], names: [Name]) -> Bool {
  every j in 0..acts.size {
    every i in 0..j {
      (a, b) = (acts[i].request, acts[j].request)
      @first_to_cover(names, a) < @first_to_cover(names, b)
        or (@first_to_cover(names, a) == @first_to_cover(names, b) and a < b)
    }
  }
}

spec fn Trace.first_to_cover(self, names: [Name], id: Int) -> Int {
  names.find_where(name => @is_called(id, name)) else names.size
}

spec fn Trace.has_slice(self, slice: RequestSlice) -> Bool {
  slice.label < @labels.size and slice.from <= slice.to <= @labels[slice.label].requests.size
}

spec fn Trace.is_in(self, id: Int, slice: RequestSlice) -> Bool {
  @has_slice(slice) and any i in slice.from..slice.to { @labels[slice.label].requests[i] == id }
}

// Of the requests that haven't been freed, the slice has just those that the name stands for.
spec fn Trace.is_left_of(self, slice: RequestSlice, name: Name) -> Bool {
  @has_slice(slice)
    and every id: Int { @freed.has(id) or @is_in(id, slice) == @is_called(id, name) }
}

spec fn Trace.only_frees_since(self, before: Trace) -> Bool {
  identical(@labels, before.labels)
    and identical(@sizes, before.sizes)
    and identical(@request_labels, before.request_labels)
    and before.steps().is_prefix_of(@steps())
    and every i in before.steps().size..@steps().size { @steps()[i].is_free }
}

// The steps since then are for requests that were left in the slice, from the oldest.
spec fn Trace.has_freed_upward(self, before: Trace, slice: RequestSlice) -> Bool {
  every j in before.steps().size..@steps().size {
    id = @steps()[j].request
    @is_in(id, slice)
      and not before.freed.has(id)
      and every i in before.steps().size..j { @steps()[i].request < id }
  }
}
