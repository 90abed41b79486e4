// What a program asked of its heap, in order. A trace says nothing of where the blocks went, or
// whether they were granted at all, so it can be run on any heap.
//
// A trace can be very long, so it keeps only what can't be worked out again.
part growing, freeing, proofs/trace

import bitset { BitSet }
import masks
import ./batch { Batch }
import ./bits { count_all, count_below, ones_below }
import ./column { Column }
import ./history { Act, is_asked, is_freed, picked, picks }
import ./layout { Amount, RequestId }
import ./tags { Counts, Tags, frees_before, group_size, is_free }

// Each allocation and each free is one step. The first is step 1.
pub type Step = u32

// Labels are numbered from 0, in the order that they first appeared.
pub type LabelId = u32

// One step asks for a block, or frees it.
pub data Event { request: RequestId, is_free: Bool }

// Some of the steps, chosen by the labels of their blocks.
pub type Selection = all | only(LabelId) | without(LabelId)

pub fn Selection.has(self, label: LabelId) -> Bool {
  claim result == picks(self, label)

  match self {
    :all => true
    :only(chosen) => label == chosen
    :without(left_out) => label != left_out
  }
}

// Which of a label's requests are meant. They're numbered from 1, and a range has both its ends.
pub type Numbers = all | one(Int) | range(first: Int, last: Int)

pub data Name { label: Str, numbers: Numbers }

// A name as it's printed and typed.
pub spec fn Name.spelling(self) -> [u8] {
  match @numbers {
    :all => @label
    :one(number) => "{@label}#{number}"
    :range(first, last) => "{@label}#{first}-{last}"
  }
}

pub fn Name.text(self) -> Text {
  claim result == @spelling()

  match @numbers {
    :all => @label
    :one(number) => "{@label}#{number}"
    :range(first, last) => "{@label}#{first}-{last}"
  }
}

type Label { name: Text, requests: List<RequestId> = [] }

// For a label and an index into its requests, a later index. All from the one up to the other have
// been freed, so a search for what's left can skip them.
type Skips = Map<(LabelId, Size), Size>

// A step's tag is a byte. Its lowest bit is set for a free, and the rest are its label's lowest.
const labels_in_tags = 128

fn tag_of(label: LabelId, frees: Bool) -> u8 { u8(label % labels_in_tags * 2) + u8(Int(frees)) }

pub type Trace {
  tags: Tags = Tags.new(),
  sizes: Column<u16> = Column.new(),          // There's one for each request.
  request_labels: Column<u8> = Column.new(),  // There's one for each request.
  frees: List<RequestId> = [],                // These are in the order that they were freed.
  freed: BitSet = BitSet.new(),               // These are the same requests.
  labels: List<Label> = [],
  label_ids: Map<Text, LabelId> = Map(),
  skips: Skips = Map(),
}
  claim @columns().has_sizes() and @columns().has_right_tags() and @tags.total.frees == @frees.size
  claim lists_once(@frees, @freed) and pass_only_freed(@skips, @labels, @freed)
  claim are_listed(@labels, @request_labels.numbers()) and are_named(@labels, @label_ids)

spec fn Trace.columns(self) -> Columns {
  Columns {
    tags: @tags.list(),
    frees: @frees,
    sizes: @sizes.numbers(),
    owners: @request_labels.numbers(),
  }
}

// The steps that the trace stands for, in order.
pub spec fn Trace.steps(self) -> [Act] { @columns().steps() }

// The step that asks for a request, or frees it.
pub spec fn Trace.act(self, id: Int, frees: Bool) -> Act { @columns().act(id, frees) }

// The events begin with these steps.
pub spec fn Trace.are_events(self, events: [Event], acts: [Act]) -> Bool {
  acts.size <= events.size
    and every i, act in acts { act == @act(events[i].request, events[i].is_free) }
}

pub spec fn Trace.label(self, id: Int) -> Str { @labels.get(@act(id, false).label)?.name else "" }

// A request's place among those of its label, counted from 1.
pub spec fn Trace.number(self, id: Int) -> Int {
  label = @labels.get(@act(id, false).label) else return 0
  1 + (label.requests.find_where(each => each == id) else -1)
}

// A request's name as it's printed and typed.
pub spec fn Trace.spelling(self, id: Int) -> [u8] { "{@label(id)}#{@number(id)}" }

// The name stands for this request, and perhaps for others.
pub spec fn Trace.is_called(self, id: Int, name: Name) -> Bool {
  owner = @request_labels.numbers().get(id) else return false
  label = @labels.get(owner) else return false
  label.name == name.label and match name.numbers {
    :all => true
    :one(number) => label.requests.get(number - 1) == id
    :range(first, last) => any i, request in label.requests {
      request == id and first <= i + 1 <= last
    }
  }
}

pub type Problem =
  | unknown_label(Text)
  | unknown_request(Text, count: Size)
  | already_freed(Text, Step)
  | nothing_to_free(Text)
  | backward_range(Text)
  | too_many_steps

pub fn Problem.message(self) -> Text {
  match self {
    :unknown_label(label) => "nothing has been allocated with the label {label}"
    :unknown_request(label, count) => "the blocks of {label} are numbered from 1 to {count}"
    :already_freed(name, step) => "{name} was already freed, at step {Int(step).with_commas()}"
    :nothing_to_free(name) => "every block of {name} has already been freed"
    :backward_range(name) => "{name} runs backward: a range begins with its lower number"
    :too_many_steps => "a trace can't have more than {Int(Step.max_value()).with_commas()} steps"
  }
}

pub fn Trace.new() -> Trace {
  claim result.steps().is_empty()

  Trace {}
}

pub fn Trace.last_step(self) -> Step {
  claim result == @steps().size

  @tags.size()
}

pub fn Trace.request_count(self) -> Size { @sizes.size() }

pub fn Trace.label_count(self) -> Size { @labels.size }

pub fn Trace.label_name(self, label: LabelId) -> Str { @labels[label].name }

pub inline fn Trace.size_of(self, id: RequestId) -> Amount {
  claim id < @request_count() and result == @act(id, false).size

  @sizes.get(id)
}

// Has each request's size, or the largest u16 if that's less.
pub inline fn Trace.capped_sizes(self) -> [u16] {
  claim result.size == @request_count()
  claim every id, size in result { size == min(@act(id, false).size, u16.max_value()) }

  @sizes.small
}

pub inline fn Trace.prefetch_size(self, id: RequestId) { @sizes.prefetch(id) }

pub inline fn Trace.label_of(self, id: RequestId) -> LabelId {
  claim id < @request_count() and result == @act(id, false).label

  LabelId(@request_labels.get(id))
}

// A label's requests are numbered from 1.
pub fn Trace.number_of(self, id: RequestId) -> Size {
  claim result == @number(id)

  // A block's name stands for that block, and for no other.
  claim every other: Int {
    @is_called(other, Name { label: @label(id), numbers: :one(result) }) == (other == id)
  }

  requests = @labels[@label_of(id)].requests
  number = requests.partition_point(earlier => earlier <= id)
  number
}

pub fn Trace.name_of(self, id: RequestId) -> Text {
  claim result == @spelling(id)

  Name { label: @label_name(@label_of(id)), numbers: :one(@number_of(id)) }.text()
}

// Names one request, or all of a label's from one to another.
pub fn Trace.name_from(self, lowest: RequestId, highest: RequestId) -> Name {
  require lowest <= highest, @label_of(lowest) == @label_of(highest)
  claim every id: Int {
    @is_called(id, result)
      == (lowest <= id <= highest and @act(id, false).label == @act(lowest, false).label)
  }

  claim @has_ends(result, lowest, highest)

  (label, first, last) = (@label_name(@label_of(lowest)), @number_of(lowest), @number_of(highest))
  Name { label, numbers: if first == last { :one(first) } else { :range(first, last) } }
}

// The name's numbers are those of these requests.
pub spec fn Trace.has_ends(self, name: Name, lowest: Int, highest: Int) -> Bool {
  name.label == @label(lowest) and name.label == @label(highest) and match name.numbers {
    :all => false
    :one(number) => number == @number(lowest) and lowest == highest
    :range(first, last) => first == @number(lowest) and last == @number(highest) and first < last
  }
}

pub fn Trace.find_label(self, name: Str) -> LabelId {
  claim succeeds == @label_ids.has(name)
  claim if succeeds { result < @labels.size and @labels[result].name == name }

  @label_ids.get(name) else fail Problem.unknown_label(name)
}

pub fn Trace.find_request(self, label: Str, number: Int) -> RequestId {
  claim every id: Int {
    @is_called(id, Name { label, numbers: :one(number) }) == (succeeds and id == result)
  }

  requests = @labels[@find_label(label)].requests
  if not 1 <= number <= requests.size { fail Problem.unknown_request(label, requests.size) }
  requests[number - 1]
}

pub fn Trace.asked_at(self, id: RequestId) -> Step {
  claim @steps().get(result - 1) == @act(id, false)

  Step(@tags.find(false, id) + 1)
}

// Counts the requests that had been made by a step.
pub fn Trace.requests_by(self, step: Step) -> Size {
  claim step <= @steps().size and result <= @request_count()
  claim every id: Int { is_asked(@steps()[..step], id) == (0 <= id < result) }

  asks = @tags.counts_by(step).asks
  proof recalls(@columns(), step)
  asks
}

// Returns the requests that had been freed by a step, in the order that they were.
pub fn Trace.frees_by(self, step: Step) -> [RequestId] {
  claim step <= @steps().size and result == @frees_up_to(step)
  claim every id: Int {
    result.any(each => each == id) == is_freed(@steps()[..step], id)
  }

  count = @tags.counts_by(step).frees
  proof recalls(@columns(), step)
  @frees[..count]
}

pub spec fn Trace.frees_up_to(self, step: Int) -> [RequestId] {
  @frees[..min(frees_before(@tags.list(), step), @frees.size)]
}

// Returns the requests that had been made by a step, and not yet freed.
pub fn Trace.unfreed_at(self, step: Step) -> BitSet {
  claim step <= @steps().size and every id: Int {
    result.has(id) == (is_asked(@steps()[..step], id) and not is_freed(@steps()[..step], id))
  }

  Counts { asks, frees } = @tags.counts_by(step)
  proof recalls(@columns(), step)
  if frees < @frees.size / 2 {
    var freed = BitSet.new()
    for index, id in @frees[..frees] {
      invariant every each: Int { freed.has(each) == @frees[..index].any(done => done == each) }

      freed.add(id)
    }

    return freed.complement(asks)
  }

  var unfreed = @freed.complement(asks)
  for index in Int(frees)..@frees.size {
    invariant every id: Int {
      unfreed.has(id)
        == (0 <= id < asks and (not @freed.has(id) or any i in frees..index { @frees[i] == id }))
    }

    if @frees[index] < asks { unfreed.add(@frees[index]) }
  }

  unfreed
}

// Finds the step that freed each of these requests, and leaves out those that none has.
pub fn Trace.freeing_steps(self, ids: [RequestId]) -> Map<RequestId, Step> {
  claim every id, step in result { @steps().get(step - 1) == @act(id, true) }
  claim every id in ids { result.has(id) or not is_freed(@steps(), id) }

  proof recalls_all(self)
  var wanted = BitSet.new(), missing = Set<RequestId>(), steps = Map<RequestId, Step>()
  for index, id in ids {
    invariant every each in ids[..index] { missing.has(each) or not @freed.has(each) }
    invariant every each in missing { @freed.has(each) and wanted.has(each) }

    if not @freed.has(id) { continue }
    wanted.add(id)
    missing.add(id)
  }

  first = wanted.first_from(0) else return steps
  asked_at = @asked_at(RequestId(first))
  start = Int(@tags.counts_by(asked_at).frees)
  proof frees_are_of_the_past(self, asked_at, first)
  for index in start..@frees.size {
    invariant every id, step in steps { @steps().get(step - 1) == @act(id, true) }
    invariant every id in ids { steps.has(id) or missing.has(id) or not @freed.has(id) }
    invariant every id in missing {
      @freed.has(id) and wanted.has(id) and not @frees[..index].has(id)
    }

    id = @frees[index]
    if not wanted.has(id) { continue }
    steps[id] = Step(@tags.find(true, index) + 1)
    _ = missing.swap_remove(id)
    if missing.is_empty() { break }
  }

  steps
}

// Callers of `read_events` read this many steps at a time, so that what the frees need can be
// fetched ahead.
pub const steps_per_read = 512

// Reads come in short bursts, which the processor doesn't see as a stream. So each fetches what's
// about this many steps further on.
const read_ahead = 1024

// Writes the selected steps after `from`, up to and including `to`, and returns how many it wrote.
pub simd fn Trace.read_events(
  self,
  from: Step,
  to: Step,
  selection: Selection,
  edit events: [Event],
) -> Size {
  require from <= to <= @last_step(), to - from <= events.size
  claim result == picked(@steps()[from..to], selection).size
  claim @are_events(events, picked(@steps()[from..to], selection))

  var count: Size = 0
  for group in Int(from) / group_size..Int(to).ceil_div(group_size) {
    first = group * group_size
    chosen = @selected_in(group, selection) & bits.between(from - first, to - first)
    @read_group(group, chosen, edit events, count)
    proof reads_group(self, events, count, group, from, to, selection, chosen, group_size)
    count += count_all(chosen)
  }

  count
}

// Writes a group's chosen steps, after `count` others.
inline fn Trace.read_group(self, group: Int, chosen: u64, edit events: [Event], count: Size) {
  proved require group >= 0 and every bit in 0..group_size {
    if has_bit(chosen, bit) { group * group_size + bit < @steps().size }
  }

  claim @has_read(events, count, group, chosen, chosen)
  claim every i in 0..min(count, events.size) { events[i] == (old events)[i] }

  (start, frees) = @tags.group(group)
  @tags.prefetch(group * group_size + read_ahead)
  for line in 0..3 { @frees.prefetch(start.frees + read_ahead / 2 + 16 * line) }

  // Each kind has its own loop, since which comes next can't be predicted.
  proof bits.ranks_differ(chosen)
  var rest = chosen & ~frees
  while rest != 0 {
    invariant every bit in 0..group_size {
      if has_bit(rest, bit) { has_bit(chosen, bit) and not has_bit(frees, bit) }
    }

    invariant @has_read(events, count, group, chosen, ~frees & ~rest)

    bit = masks.first_set_bit(rest)
    request = RequestId(start.asks + count_below(~frees, bit))
    prove @steps()[group * group_size + bit] == @act(request, false)
    events[count + count_below(chosen, bit)] = Event { request, is_free: false }
    rest = masks.clear_first_set_bit(rest)
  }

  rest = chosen & frees
  while rest != 0 {
    invariant every bit in 0..group_size {
      if has_bit(rest, bit) { has_bit(chosen, bit) and has_bit(frees, bit) }
    }

    invariant @has_read(events, count, group, chosen, ~rest)

    bit = masks.first_set_bit(rest)
    request = @frees[start.frees + count_below(frees, bit)]
    prove @steps()[group * group_size + bit] == @act(request, true)
    events[count + count_below(chosen, bit)] = Event { request, is_free: true }
    rest = masks.clear_first_set_bit(rest)
  }
}

inline fn Trace.selected_in(self, group: Int, selection: Selection) -> u64 {
  claim every bit in 0..group_size {
    if @steps().get(group * group_size + bit) is some(act) {
      has_bit(result, bit) == picks(selection, act.label)
    }
  }

  match selection {
    :all => u64.max_value()
    :only(label) => @labeled_in(group, label)
    :without(label) => ~@labeled_in(group, label)
  }
}

inline fn Trace.labeled_in(self, group: Int, label: LabelId) -> u64 {
  claim every bit in 0..group_size {
    if @steps().get(group * group_size + bit) is some(act) {
      has_bit(result, bit) == (act.label == label)
    }
  }

  var steps = @tags.alike_in(group, tag_of(label, false))

  if @labels.size <= labels_in_tags and label < labels_in_tags { return steps }

  // Other labels have the same tag.
  var rest = steps
  steps = 0
  while rest != 0 {
    invariant every bit in 0..group_size {
      if @steps().get(group * group_size + bit) is some(act) {
        if act.label == label {
          has_bit(steps, bit) or has_bit(rest, bit)
        } else {
          not has_bit(steps, bit)
        }
      }
    }

    bit = masks.first_set_bit(rest)
    step = group * group_size + bit + 1
    if step <= @last_step() and @label_of(@event_at(Step(step)).request) == label {
      steps |= u64(1) << bit
    }

    rest = masks.clear_first_set_bit(rest)
  }

  steps
}

pub fn Trace.event_at(self, step: Step) -> Event {
  require 1 <= step <= @last_step()
  claim @steps()[step - 1] == @act(result.request, result.is_free)

  (before, frees) = (@tags.counts_by(step - 1), @tags.is_free_at(step - 1))
  Event { request: if frees { @frees[before.frees] } else { before.asks }, is_free: frees }
}
