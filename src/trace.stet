// What a program asked of its heap, in order. A trace says nothing of where the blocks went, or
// whether they were granted at all, so it can be run on any heap.
//
// A trace can be very long, so it keeps only what can't be worked out again.
import bitset { BitSet }
import masks
import ./batch { Batch, most_labels }
import ./bits { count_all, count_below }
import ./column { Column }
import ./layout { Amount, RequestId }
import ./tags { Counts, Tags, group_size }

// Each allocation and each free is one step. The first is step 1.
pub type Step = u32

// Labels are numbered from 0, in the order that they first appeared.
pub type LabelId = u32

// One step asks for a block, or frees it.
pub data Event { request: RequestId, is_free: Bool }

// Some of the steps, chosen by the labels of their blocks.
pub type Selection = all | only(LabelId) | without(LabelId)

pub fn Selection.has(self, label: LabelId) -> Bool {
  match self {
    :all => true
    :only(chosen) => label == chosen
    :without(left_out) => label != left_out
  }
}

// With no number, it stands for all of the label's requests that haven't been freed.
pub data Name { label: Str, number: Int? }

// The requests before index `freed_before` have all been freed.
type Label { name: Text, requests: List<RequestId> = [], freed_before: Size = 0 }

// A step's tag is a byte. Its lowest bit is set for a free, and the rest are its label's lowest.
const labels_in_tags = 128

fn tag_of(label: LabelId, is_free: Bool) -> u8 { u8(label % labels_in_tags * 2) + u8(Int(is_free)) }

pub type Trace {
  tags: Tags = Tags.new(),
  sizes: Column<u16> = Column.new(),          // There's one for each request.
  request_labels: Column<u8> = Column.new(),  // There's one for each request.
  frees: List<RequestId> = [],                // These are in the order that they were freed.
  freed: BitSet = BitSet.new(),               // These are the same requests.
  labels: List<Label> = [],
  label_ids: Map<Text, LabelId> = Map(),
}

pub type Problem =
  | unknown_label(Text)
  | unknown_request(Text, count: Size)
  | already_freed(Text, Step)
  | nothing_to_free(Text)
  | too_many_steps

pub fn Problem.message(self) -> Text {
  match self {
    :unknown_label(label) => "nothing has been allocated with the label {label}"
    :unknown_request(label, count) => "the blocks of {label} are numbered from 1 to {count}"
    :already_freed(name, step) => "{name} was already freed, at step {Int(step).with_commas()}"
    :nothing_to_free(label) => "every block of {label} has already been freed"
    :too_many_steps => "a trace can't have more than {Int(Step.max_value()).with_commas()} steps"
  }
}

pub fn Trace.new() -> Trace { Trace {} }

pub fn Trace.last_step(self) -> Step { @tags.size() }

pub fn Trace.request_count(self) -> Size { @sizes.size() }

pub fn Trace.label_count(self) -> Size { @labels.size }

pub fn Trace.label_name(self, label: LabelId) -> Str { @labels[label].name }

pub inline fn Trace.size_of(self, id: RequestId) -> Amount { @sizes.get(id) }

// Has each request's size, or the largest u16 if that's less.
pub inline fn Trace.capped_sizes(self) -> [u16] { @sizes.small }

pub inline fn Trace.prefetch_size(self, id: RequestId) { @sizes.prefetch(id) }

pub inline fn Trace.label_of(self, id: RequestId) -> LabelId { LabelId(@request_labels.get(id)) }

// A label's requests are numbered from 1, and each is known as label#number.
pub fn Trace.name_of(self, id: RequestId) -> Text {
  label = @labels[@label_of(id)]
  "{label.name}#{label.requests.partition_point(earlier => earlier <= id)}"
}

pub fn Trace.find_label(self, name: Str) -> LabelId {
  @label_ids.get(name) else fail Problem.unknown_label(name)
}

pub fn Trace.find_request(self, label: Str, number: Int) -> RequestId {
  requests = @labels[@find_label(label)].requests
  if not 1 <= number <= requests.size { fail Problem.unknown_request(label, requests.size) }
  requests[number - 1]
}

pub fn Trace.asked_at(self, id: RequestId) -> Step { Step(@tags.find(false, id) + 1) }

// Counts the requests that had been made by a step.
pub fn Trace.requests_by(self, step: Step) -> Size { @tags.counts_by(step).asks }

// Returns the requests that had been freed by a step, in the order that they were.
pub fn Trace.frees_by(self, step: Step) -> [RequestId] { @frees[..@tags.counts_by(step).frees] }

// Returns the requests that had been made by a step, and not yet freed.
pub fn Trace.unfreed_at(self, step: Step) -> BitSet {
  Counts { asks, frees } = @tags.counts_by(step)
  if frees < @frees.size / 2 {
    var freed = BitSet.new()
    for id in @frees[..frees] { freed.add(id) }
    return freed.complement(asks)
  }

  var unfreed = @freed.complement(asks)
  for id in @frees[frees..] {
    if id < asks { unfreed.add(id) }
  }

  unfreed
}

// Finds the step that freed each of these requests, and leaves out those that none has.
pub fn Trace.freeing_steps(self, ids: [RequestId]) -> Map<RequestId, Step> {
  var wanted = BitSet.new(), steps = Map<RequestId, Step>()
  for id in ids {
    if @freed.has(id) { wanted.add(id) }
  }

  first = wanted.first_from(0) else return steps
  count = wanted.count()
  for index in @tags.counts_by(@asked_at(RequestId(first))).frees..@frees.size {
    if not wanted.has(@frees[index]) { continue }
    steps[@frees[index]] = Step(@tags.find(true, index) + 1)
    if steps.size == count { break }
  }

  steps
}

// Reads come in short bursts, which the processor doesn't see as a stream. So each fetches what's
// about this many steps further on.
const read_ahead = 1024

// Writes the selected steps after `from`, up to and including `to`, and returns how many it wrote.
pub simd fn Trace.read_events(
  self,
  from: Step,
  to: Step,
  selection: Selection,
  edit events: [Event],
) -> Size {
  require from <= to <= @last_step(), to - from <= events.size

  var count: Size = 0
  for group in Int(from) / group_size..Int(to).ceil_div(group_size) {
    (start, frees) = @tags.group(group)
    first = group * group_size
    @tags.prefetch(first + read_ahead)
    for line in 0..3 { @frees.prefetch(start.frees + read_ahead / 2 + 16 * line) }

    chosen = @selected_in(group, selection)
      & (u64.max_value() <<% max(from - first, 0))
      & (u64.max_value() >> max(first + group_size - to, 0))

    // Each kind has its own loop, since which comes next can't be predicted.
    each_bit(chosen & ~frees, bit => {
      request = RequestId(start.asks + count_below(~frees, bit))
      events[count + count_below(chosen, bit)] = Event { request, is_free: false }
    })

    each_bit(chosen & frees, bit => {
      request = @frees[start.frees + count_below(frees, bit)]
      events[count + count_below(chosen, bit)] = Event { request, is_free: true }
    })

    count += count_all(chosen)
  }

  count
}

inline fn each_bit(mask: u64, visit: fn(Int)) {
  var rest = mask
  while rest != 0 {
    visit(masks.first_set_bit(rest))
    rest = masks.clear_first_set_bit(rest)
  }
}

inline fn Trace.selected_in(self, group: Int, selection: Selection) -> u64 {
  match selection {
    :all => u64.max_value()
    :only(label) => @labeled_in(group, label)
    :without(label) => ~@labeled_in(group, label)
  }
}

inline fn Trace.labeled_in(self, group: Int, label: LabelId) -> u64 {
  var steps = @tags.alike_in(group, tag_of(label, false))
  if @labels.size <= labels_in_tags { return steps }

  // Other labels have the same tag.
  each_bit(copy steps, bit => {
    step = group * group_size + bit + 1
    if step > @last_step() or @label_of(@event_at(Step(step)).request) != label {
      steps &= ~(u64(1) << bit)
    }
  })

  steps
}

pub fn Trace.event_at(self, step: Step) -> Event {
  require 1 <= step <= @last_step()

  (before, is_free) = (@tags.counts_by(step - 1), @tags.is_free_at(step - 1))
  Event { request: if is_free { @frees[before.frees] } else { before.asks }, is_free }
}

pub fn Trace.ask(edit self, label_name: Str, size: Amount) -> RequestId {
  if @last_step() == Step.max_value() { fail Problem.too_many_steps }
  label = @find_or_add_label(label_name)
  id = RequestId(@sizes.size())
  @tags.push(tag_of(label, false))
  @labels[label].requests.push(id)
  @sizes.push(size)
  @request_labels.push(label)
  id
}

fn Trace.find_or_add_label(edit self, name: Str) -> LabelId {
  if @label_ids.get(name) is some(known) { return known }
  label = LabelId(@labels.size)
  @labels.push(Label { name })
  @label_ids[name] = label
  label
}

// Frees all that's named, or nothing if any name is wrong.
pub fn Trace.free(edit self, names: [Name]) {
  var ids = List<RequestId>()
  for name in names { @add_unfreed(name, edit ids) }
  if Step.of(@last_step() + ids.size) is none { fail Problem.too_many_steps }

  for id in ids {
    if not @freed.add(id) { continue }  // Two of the names cover it.
    @tags.push(tag_of(@label_of(id), true))
    @frees.push(id)
  }

  for name in names {
    if name.number is not none { continue }
    edit label = @labels[@find_label(name.label)]
    label.freed_before = label.requests.size
  }
}

fn Trace.add_unfreed(self, name: Name, edit ids: List<RequestId>) {
  if name.number is some(number) {
    id = @find_request(name.label, number)
    if @freed.has(id) {
      step = @freeing_steps([id]).get(id) else panic("a step freed it")
      fail Problem.already_freed(@name_of(id), step)
    }

    ids.push(id)
  } else {
    label = @labels[@find_label(name.label)]
    unfreed = label.requests[label.freed_before..].filter(id => not @freed.has(id))
    if unfreed.is_empty() { fail Problem.nothing_to_free(name.label) }
    ids.append(unfreed)
  }
}

// Adds all of a batch's steps. If any is wrong, it adds none and returns false.
pub fn Trace.add_batch(edit self, batch: Batch) -> Bool {
  if Step.of(@last_step() + batch.tags.size) is none { return false }
  (before, label_count) = (@tags.total, @labels.size)
  var labels = [LabelId(0); most_labels]
  for index, name in batch.labels { labels[index] = @find_or_add_label(name) }

  // Each kind has its own loop, as in `read_events`.
  for index, label in batch.ask_labels {
    @labels[labels[label]].requests.push(RequestId(before.asks + index))
  }

  if not @add_frees(batch, labels) {
    for id in @frees.split_off(before.frees) { @freed.remove(id) }
    for label in batch.ask_labels { @labels[labels[label]].requests.pop() }
    for label in @labels.split_off(label_count) { _ = @label_ids.swap_remove(label.name) }
    return false
  }

  @sizes.append(batch.sizes)
  @request_labels.extend_by(batch.ask_labels, label => labels[label])
  var own_tags = [u8(0); 256]
  for tag in 0..2 * batch.labels.size { own_tags[tag] = tag_of(labels[tag / 2], tag % 2 == 1) }
  @tags.extend(batch.tags, own_tags)
  true
}

// An old request isn't in the cache, so it's fetched this many frees ahead.
const prefetch_distance = 48

// Stops at a free that's wrong. The batch's requests are in `labels` already, but not in `sizes`.
fn Trace.add_frees(edit self, batch: Batch, labels: [LabelId; most_labels]) -> Bool {
  ids = @find_freed(batch, labels) else return false
  for id in ids {
    if not @freed.add(id) { return false }
    @frees.push(id)
  }

  true
}

fn Trace.find_freed(self, batch: Batch, labels: [LabelId; most_labels]) -> List<RequestId>? {
  requests = List.filled_by(batch.labels.size, label => @labels[labels[label]].requests[..])
  var ids = List.filled(batch.frees.size, RequestId(0))
  for index, free in batch.frees {
    if batch.frees.get(index + prefetch_distance) is some(later) {
      requests[later.label].prefetch(Int(later.number) - 1)
    }

    id = try requests[free.label].get(Int(free.number) - 1)
    if id >= @sizes.size() + free.asks_before { return none }
    ids[index] = id
  }

  ids
}
