// How a trace's columns stand for its steps. Nothing here is compiled.
part of trace

// `owners` has each request's label.
spec data Columns { tags: List<u8>, frees: List<RequestId>, sizes: List<Int>, owners: List<Int> }

spec fn Columns.request_at(self, index: Int) -> Int {
  freed = frees_before(@tags, index)
  if @tags.get(index) is some(tag) and is_free(tag) {
    @frees.get(freed) else 0
  } else {
    index - freed
  }
}

spec fn Columns.act(self, id: Int, is_a_free: Bool) -> Act {
  Act {
    request: id,
    is_free: is_a_free,
    size: @sizes.get(id) else 0,
    label: @owners.get(id) else 0,
  }
}

spec fn Columns.steps(self) -> [Act] {
  opaque

  claim result.size == @tags.size
  claim every i, act in result { act == @act(@request_at(i), is_free(@tags[i])) }

  range_list(0, @tags.size).map(i => @act(@request_at(i), is_free(@tags[i])))
}

spec fn Columns.has_sizes(self) -> Bool {
  @frees.size == frees_before(@tags, @tags.size)
    and @sizes.size + @frees.size == @tags.size
    and @owners.size == @sizes.size
    and @tags.size <= u32.max_value()
    and (every size in @sizes { 1 <= size <= 1 << 56 })
    and every owner in @owners { 0 <= owner <= u32.max_value() }
}

// A step's tag has its request's label, and a free comes after its request.
spec fn Columns.is_right_at(self, index: Int) -> Bool {
  require 0 <= index < @tags.size

  id = @request_at(index)
  0 <= id < @owners.size
    and @tags[index] / 2 == @owners[id] % labels_in_tags
    and (not is_free(@tags[index]) or id < index - frees_before(@tags, index))
}

spec fn Columns.has_right_tags(self) -> Bool {
  opaque
  every i in 0..@tags.size { @is_right_at(i) }
}

// The list has the set's members, once each.
spec fn lists_once(frees: [RequestId], freed: BitSet) -> Bool {
  opaque
  (every id: Int { freed.has(id) == frees.any(each => each == id) }) and every j in 0..frees.size {
    every i in 0..j { frees[i] != frees[j] }
  }
}

// Each label has just its own requests, in order.
spec fn are_listed(labels: [Label], owners: [Int]) -> Bool {
  opaque
  (every number, label in labels { is_listed(label.requests, number, owners) })
    and every id, owner in owners {
      0 <= owner < labels.size and labels[owner].requests.any(each => each == id)
    }
}

spec fn is_listed(requests: [RequestId], label: Int, owners: [Int]) -> Bool {
  (every id in requests { id < owners.size and owners[id] == label })
    and every j in 0..requests.size {
      every i in 0..j { requests[i] < requests[j] }
    }
}

spec fn are_named(labels: [Label], ids: Map<Text, LabelId>) -> Bool {
  opaque
  (every number, label in labels { ids.get(label.name) == number })
    and every name, number in ids { number < labels.size and labels[number].name == name }
}

spec fn pass_only_freed(skips: Skips, labels: [Label], freed: BitSet) -> Bool {
  opaque
  every (number, from), to in skips {
    number < labels.size
      and from < to <= labels[number].requests.size
      and every i in from..to { freed.has(labels[number].requests[i]) }
  }
}

// Labels have been added, but none has a request yet.
spec fn adds_labels(before: [Label], after: [Label]) -> Bool {
  before.is_prefix_of(after) and every i in before.size..after.size { after[i].requests.is_empty() }
}

// The labels are the same, except that requests have been added to them.
spec fn adds_requests(before: [Label], after: [Label]) -> Bool {
  before.size == after.size and every i in 0..before.size {
    before[i].name == after[i].name and before[i].requests.is_prefix_of(after[i].requests)
  }
}

proof fn lists_request(before: [Label], after: [Label], owners: [Int], label: Int, id: RequestId) {
  require are_listed(before, owners),
    0 <= label < before.size,
    id == owners.size,
    after.size == before.size
  require every other in 0..after.size {
    after[other].requests
      == if other == label { before[other].requests + [id] } else { before[other].requests }
  }

  claim are_listed(after, owners + [label])
}

proof fn keeps_labels(before: [Label], after: [Label], ids: Map<Text, LabelId>) {
  require adds_requests(before, after), are_named(before, ids)
  claim are_named(after, ids)
}

// Steps that are added to the columns leave the earlier ones as they were.
proof fn extends(before: Columns, after: Columns) {
  require before.has_sizes(), before.has_right_tags(), before.tags.is_prefix_of(after.tags)
  require before.frees.is_prefix_of(after.frees),
    before.sizes.is_prefix_of(after.sizes),
    before.owners.is_prefix_of(after.owners)
  claim before.steps().is_prefix_of(after.steps())
  claim every i in 0..before.tags.size { after.is_right_at(i) }
  claim frees_before(after.tags, before.tags.size) == before.frees.size

  tags.counts_rise(before.tags, before.tags.size)
}

// What the first `count` steps have asked for and freed.
proof fn recalls(columns: Columns, count: Int) {
  require columns.has_sizes(), 0 <= count <= columns.tags.size
  decreases count

  spec (steps, freed) = (columns.steps()[..count], frees_before(columns.tags, count))
  claim freed <= columns.frees.size and count - freed <= columns.sizes.size
  claim every id: Int { is_asked(steps, id) == (0 <= id < count - freed) }
  claim every id: Int {
    is_freed(steps, id) == columns.frees[..freed].any(each => each == id)
  }

  if count > 0 { recalls(columns, count - 1) }
}

proof fn follows_at(columns: Columns, freed: BitSet, index: Int) {
  require columns.has_sizes(),
    columns.has_right_tags(),
    lists_once(columns.frees, freed),
    0 <= index < columns.tags.size
  claim history.may_follow(columns.steps()[..index], columns.steps()[index])

  recalls(columns, index)
  recalls(columns, index + 1)
  tags.counts_rise(columns.tags, index)
  (earlier, act) = (columns.steps()[..index], columns.steps()[index])
  if act.is_free {
    prove is_asked(earlier, act.request) and not is_freed(earlier, act.request)
  }
}

// Every trace is a valid history, whose steps are those of its requests.
pub proof fn Trace.is_history(self) {
  claim history.is_valid(@steps()) and @steps().size == @last_step()
  claim every act in @steps() {
    0 <= act.request < @request_count() and act == @act(act.request, act.is_free)
  }

  claim every id: Int { is_asked(@steps(), id) == (0 <= id < @request_count()) }

  prove every i in 0..@steps().size { history.may_follow(@steps()[..i], @steps()[i]) } by {
    follows_at(@columns(), @freed, i)
  }

  recalls(@columns(), @steps().size)
}

proof fn recalls_all(trace: Trace) {
  claim every id: Int { is_freed(trace.steps(), id) == trace.freed.has(id) }

  recalls(trace.columns(), trace.steps().size)
}

// The events of a group's chosen steps are in their places, after the `count` that came before.
spec fn Trace.has_read(
  self,
  events: [Event],
  count: Int,
  group: Int,
  chosen: u64,
  done: u64,
) -> Bool {
  every bit in 0..group_size {
    if has_bit(chosen, bit) and has_bit(done, bit) {
      events.get(count + ones_below(chosen, bit)) is some(event)
        and @steps().get(group * group_size + bit) == @act(event.request, event.is_free)
    }
  }
}

spec fn Trace.chooses(
  self,
  group: Int,
  from: Int,
  to: Int,
  selection: Selection,
  chosen: u64,
) -> Bool {
  0 <= from <= to <= @steps().size and every bit in 0..group_size {
    index = group * group_size + bit
    has_bit(chosen, bit) == (from <= index < to and picks(selection, @steps()[index].label))
  }
}

proof fn reads_group(
  trace: Trace,
  events: [Event],
  count: Int,
  group: Int,
  from: Int,
  to: Int,
  selection: Selection,
  chosen: u64,
  bit: Int,
) {
  require trace.chooses(group, from, to, selection, chosen),
    trace.has_read(events, count, group, chosen, chosen),
    0 <= bit <= group_size

  spec done = picked(trace.steps()[from..max(from, min(group * group_size, to))], selection)

  require count == done.size, trace.are_events(events, done)
  decreases bit

  spec more = picked(trace.steps()[from..max(from, min(group * group_size + bit, to))], selection)
  claim more.size == count + ones_below(chosen, bit) and trace.are_events(events, more)

  if bit > 0 {
    reads_group(trace, events, count, group, from, to, selection, chosen, bit - 1)
  }
}

// All of a batch's steps have been added to the columns.
proof fn adds_batch(before: Columns, after: Columns, batch: Batch, labels: [LabelId]) {
  require before.has_sizes(), before.has_right_tags(), before.tags.is_prefix_of(after.tags)
  require before.frees.is_prefix_of(after.frees), before.owners.is_prefix_of(after.owners)
  require after.sizes == before.sizes + batch.sizes.numbers(), after.owners.size == after.sizes.size
  require after.tags.size == before.tags.size + batch.tags.size, after.tags.size <= u32.max_value()
  require after.frees.size == before.frees.size + batch.frees.size
  require every k, label in batch.ask_labels {
    label < labels.size and after.owners[before.owners.size + k] == labels[label]
  }

  require every k, free in batch.frees {
    id = after.frees[before.frees.size + k]
    free.label < labels.size
      and id < before.sizes.size + free.asks_before
      and after.owners.get(id) == labels[free.label]
  }

  require every k, tag in batch.tags {
    if tag / 2 < labels.size {
      after.tags[before.tags.size + k] == labels[tag / 2] % labels_in_tags * 2 + tag % 2
    }
  }

  claim after.has_sizes() and after.has_right_tags() and before.steps().is_prefix_of(after.steps())
  claim every k, tag in batch.tags { after.steps()[before.tags.size + k].is_free == is_free(tag) }

  extends(before, after)
  added = after.tags[before.tags.size..]
  prove every tag in batch.tags { tag / 2 < labels.size }
  prove every k in 0..added.size + 1 {
    frees_before(after.tags, before.tags.size + k)
      == before.frees.size + frees_before(batch.tags, k)
  }
}

// By the step that asks for a request, only older ones have been freed.
proof fn frees_are_of_the_past(trace: Trace, step: Int, id: Int) {
  require trace.steps().get(step - 1) == trace.act(id, false)
  claim every freed in trace.frees[..frees_before(trace.tags.list(), step)] { freed < id }

  trace.is_history()
  recalls(trace.columns(), step - 1)
  prove every freed in trace.frees[..frees_before(trace.tags.list(), step)] {
    is_freed(trace.steps()[..step - 1], freed)
  }
}

proof fn lists_one_more(frees: [RequestId], before: BitSet, after: BitSet, id: RequestId) {
  require lists_once(frees, before),
    not before.has(id),
    every each: Int { after.has(each) == (each == id or before.has(each)) }
  claim lists_once(frees + [id], after)
}

// The trace's labels for a batch's requests.
spec fn owners_of(asks: [u8], numbers: [LabelId]) -> [Int] {
  opaque

  claim result.size == asks.size
    and every i, owner in result { owner == (numbers.get(asks[i]) else 0) }

  asks.map(label => Int(numbers.get(label) else 0))
}

// Each label has gained as many requests as it has of these.
spec fn has_pushed(before: [Label], after: [Label], owners: [Int]) -> Bool {
  adds_requests(before, after) and every i in 0..before.size {
    after[i].requests.size == before[i].requests.size + owners.count_of(i)
  }
}

spec fn is_named(
  labels: [Label],
  numbers: [LabelId],
  first: Int,
  free: batch.Free,
  id: Int,
) -> Bool {
  numbers.get(free.label) is some(number)
    and number < labels.size
    and labels[number].requests.get(free.number - 1) == id
    and id < first + free.asks_before
}

// A free that comes between two steps is among those that the later one adds.
pub proof fn Trace.frees_between(self, from: Int, to: Int) {
  require 0 <= from <= to <= @steps().size
  claim @frees_up_to(from).size <= @frees_up_to(to).size
  claim every i in from..to {
    if @steps()[i].is_free {
      @frees_up_to(to)[@frees_up_to(from).size..].any(id => id == @steps()[i].request)
    }
  } by {
    tags.counts_rise(@tags.list(), i)
  }

  tags.counts_rise(@tags.list(), to)
}
