// What a program asked of its heap, in order. A trace says nothing of where the blocks went, or
// whether they were granted at all, so it can be run on any heap.
import ./layout { Amount, RequestId }

// Each allocation and each free is one step. The first is step 1.
pub type Step = u32

// Labels are numbered from 0, in the order that they first appeared.
pub type LabelId = u32

// `number` counts the label's requests from 1, so this one is known as label#number.
pub data Request { label: LabelId, number: u32, size: Amount, asked_at: Step, freed_at: Step? }

pub fn Request.is_freed_by(self, step: Step) -> Bool { @freed_at is some(freed) and freed <= step }

pub type Event = ask(RequestId) | free(RequestId)

// With no number, it stands for all of the label's requests that haven't been freed.
pub data Name { label: Str, number: Int? }

// The requests before index `freed_before` have all been freed.
type Label { name: Text, requests: List<RequestId> = [], freed_before: Size = 0 }

pub type Trace {
  pub readonly events: List<Event> = [],
  pub readonly requests: List<Request> = [],
  labels: List<Label> = [],
  label_ids: Map<Text, LabelId> = Map(),
}

pub type Problem =
  | unknown_label(Text)
  | unknown_request(Text, count: Size)
  | already_freed(Text, Step)
  | nothing_to_free(Text)
  | too_many_steps

pub fn Problem.message(self) -> Text {
  match self {
    :unknown_label(label) => "nothing has been allocated with the label {label}"
    :unknown_request(label, count) => "the blocks of {label} are numbered from 1 to {count}"
    :already_freed(name, step) => "{name} was already freed, at step {Int(step).with_commas()}"
    :nothing_to_free(label) => "every block of {label} has already been freed"
    :too_many_steps => "a trace can't have more than {Int(Step.max_value()).with_commas()} steps"
  }
}

pub fn Trace.new() -> Trace { Trace {} }

pub fn Trace.last_step(self) -> Step { Step(@events.size) }

pub fn Trace.label_count(self) -> Size { @labels.size }

pub fn Trace.label_name(self, label: LabelId) -> Str { @labels[label].name }

pub fn Trace.requests_of(self, label: LabelId) -> [RequestId] { @labels[label].requests }

pub fn Trace.name_of(self, id: RequestId) -> Text {
  request = @requests[id]
  "{@label_name(request.label)}#{request.number}"
}

pub fn Trace.find_label(self, name: Str) -> LabelId {
  @label_ids.get(name) else fail Problem.unknown_label(name)
}

pub fn Trace.find_request(self, label: Str, number: Int) -> RequestId {
  requests = @requests_of(@find_label(label))
  if not 1 <= number <= requests.size { fail Problem.unknown_request(label, requests.size) }
  requests[number - 1]
}

pub fn Trace.ask(edit self, label_name: Str, size: Amount) -> RequestId {
  asked_at = Step.of(@events.size + 1) else fail Problem.too_many_steps
  label = @label_ids.get(label_name) else { @add_label(label_name) }
  id = RequestId(@requests.size)
  @labels[label].requests.push(id)
  number = u32(@labels[label].requests.size)
  @requests.push(Request { label, number, size, asked_at, freed_at: none })
  @events.push(:ask(id))
  id
}

fn Trace.add_label(edit self, name: Str) -> LabelId {
  label = LabelId(@labels.size)
  @labels.push(Label { name })
  @label_ids[name] = label
  label
}

// Frees all that's named, or nothing if any name is wrong.
pub fn Trace.free(edit self, names: [Name]) {
  var ids = List<RequestId>()
  for name in names { @add_unfreed(name, edit ids) }
  if Step.of(@events.size + ids.size) is none { fail Problem.too_many_steps }

  for id in ids {
    if @requests[id].freed_at is not none { continue }  // Two of the names cover it.
    @events.push(:free(id))
    @requests[id].freed_at = @last_step()
  }

  for name in names {
    if name.number is not none { continue }
    edit label = @labels[@find_label(name.label)]
    label.freed_before = label.requests.size
  }
}

fn Trace.add_unfreed(self, name: Name, edit ids: List<RequestId>) {
  if name.number is some(number) {
    id = @find_request(name.label, number)
    if @requests[id].freed_at is some(step) { fail Problem.already_freed(@name_of(id), step) }
    ids.push(id)
  } else {
    label = @labels[@find_label(name.label)]
    unfreed = label.requests[label.freed_before..].filter(id => @requests[id].freed_at is none)
    if unfreed.is_empty() { fail Problem.nothing_to_free(name.label) }
    ids.append(unfreed)
  }
}
