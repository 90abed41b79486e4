// Adds single steps and batches to a trace.
part of trace

pub fn Trace.ask(edit self, label_name: Str, size: Amount) -> RequestId {
  claim if fails { identical(self, old self) }
  claim if succeeds {
    result == (old self).request_count()
      and @steps() == (old self).steps() + [@act(result, false)]
      and @act(result, false).size == size
      and @is_called(result, Name { label: label_name, numbers: :all })
  }

  if @last_step() == Step.max_value() { fail Problem.too_many_steps }
  spec before = @columns()
  id = RequestId(@sizes.size())
  label = find_or_add_label(edit @labels, edit @label_ids, label_name)
  spec named = @labels

  @tags.push(tag_of(label, false))
  @labels[label].requests.push(id)
  @sizes.push(size)
  @request_labels.push(label)
  proof lists_request(named, @labels, before.owners, label, id)
  proof keeps_labels(named, @labels, @label_ids)
  proof extends(before, @columns())
  prove @columns().is_right_at(before.tags.size)
  id
}

fn find_or_add_label(edit labels: List<Label>, edit ids: Map<Text, LabelId>, name: Str) -> LabelId {
  proved require are_named(labels, ids)
  claim are_named(labels, ids) and adds_labels(old labels, labels)
  claim result < labels.size and labels[result].name == name

  if ids.get(name) is some(known) { return known }
  label = LabelId(labels.size)
  labels.push(Label { name })
  ids[name] = label
  label
}

fn Trace.add_free(edit self, id: RequestId) {
  proved require not @freed.has(id)
  claim @steps() == (old self).steps() + [@act(id, true)] and @only_frees_since(old self)
  claim every each: Int { @freed.has(each) == (each == id or (old @freed).has(each)) }

  spec before = self
  @tags.push(tag_of(@label_of(id), true))
  @freed.add(id)
  @frees.push(id)
  proof lists_one_more(before.frees, before.freed, @freed, id)
  proof extends(before.columns(), @columns())
  prove @columns().is_right_at(before.steps().size)
}

// Adds all of a batch's steps. If any is wrong, it adds none and returns false.
pub fn Trace.add_batch(edit self, batch: Batch) -> Bool {
  // A batch with a wrong step leaves no step, request or label behind.
  claim if not result {
    @columns() == (old self).columns() and @labels == old @labels
  }

  claim (old self).steps().is_prefix_of(@steps())
  claim if result { @has_added(old self, batch) }

  if Step.of(@last_step() + batch.tags.size) is none { return false }
  spec before = self
  (first, label_count) = (@request_count(), @labels.size)
  var labels = List<LabelId>()
  for index, name in batch.labels {
    invariant are_named(@labels, @label_ids)
      and adds_labels(before.labels, @labels)
      and labels.size == index
    invariant every i, label in labels {
      label < @labels.size and @labels[label].name == batch.labels[i]
    }

    labels.push(find_or_add_label(edit @labels, edit @label_ids, name))
  }

  // Each kind has its own loop, as in `read_group`.
  spec named = @labels
  spec owners = before.request_labels.numbers()
  add_requests(edit @labels, batch.ask_labels, labels, first, proof_only(owners))
  ids = find_freed(@labels, batch, labels, first)
  if ids is not some(found) or not add_frees(edit @frees, edit @freed, found) {
    remove_requests(edit @labels, batch.ask_labels, labels, proof_only(named))
    remove_labels(edit @labels, edit @label_ids, label_count)
    return false
  }

  var own_tags = [u8(0); 256]
  for tag in 0..2 * labels.size { own_tags[tag] = tag_of(labels[tag / 2], tag % 2 == 1) }

  @tags.extend(batch.tags, own_tags)
  @sizes.append(batch.sizes)
  @request_labels.extend_by(batch.ask_labels, label => labels[label])
  prove @request_labels.numbers() == owners + owners_of(batch.ask_labels, labels)
  prove every k, free in batch.frees {
    @request_labels.numbers().get(@frees[before.frees.size + k]) == labels[free.label]
  } by {
    prove is_listed(
      @labels[labels[free.label]].requests,
      labels[free.label],
      @request_labels.numbers(),
    )
  }

  proof adds_batch(before.columns(), @columns(), batch, labels)
  proof keeps_labels(named, @labels, @label_ids)
  proof tags.counts_all(@tags)
  true
}

// The trace has gained just the batch's steps, in order, with its sizes, labels and names.
pub spec fn Trace.has_added(self, before: Trace, batch: Batch) -> Bool {
  (steps, first) = (before.steps().size, before.sizes.small.size)
  @steps().size == steps + batch.tags.size
    and (every k, tag in batch.tags { @steps()[steps + k].is_free == is_free(tag) })
    and (every k, label in batch.ask_labels {
      @act(first + k, false).size == batch.sizes.numbers()[k]
        and batch.labels.get(label) is some(name)
        and @is_called(first + k, Name { label: name, numbers: :all })
    })
    and every k, free in batch.frees {
      batch.labels.get(free.label) is some(name)
        and @frees.get(before.frees.size + k) is some(id)
        and @is_called(id, Name { label: name, numbers: :one(free.number) })
    }
}

// `numbers` has the trace's number for each of the batch's labels.
fn add_requests(
  edit labels: [Label],
  asks: [u8],
  numbers: [LabelId],
  first: Size,
  owners: ProofOnly<List<Int>>,
) {
  proved require are_listed(labels, owners) and first == owners.size
  claim every label in asks { label < numbers.size }
  claim are_listed(labels, owners + owners_of(asks, numbers))
  claim has_pushed(old labels, labels, owners_of(asks, numbers))

  spec added = owners_of(asks, numbers)
  for index, label in asks {
    // The labels list the requests that have been added so far, and have changed in no other way.
    invariant are_listed(labels, owners + added[..index])
      and has_pushed(old labels, labels, added[..index])

    id = RequestId(first + index)
    labels[numbers[label]].requests.push(id)
  }
}

fn remove_requests(
  edit labels: [Label],
  asks: [u8],
  numbers: [LabelId],
  before: ProofOnly<List<Label>>,
) {
  proved require has_pushed(before, labels, owners_of(asks, numbers))
  claim labels == before

  spec added = owners_of(asks, numbers)
  for index, label in asks {
    invariant has_pushed(before, labels, added[index..])

    labels[numbers[label]].requests.pop()
  }
}

fn remove_labels(edit labels: List<Label>, edit ids: Map<Text, LabelId>, count: Size) {
  proved require are_named(labels, ids) and count <= labels.size
  claim are_named(labels, ids) and labels == (old labels)[..count]

  while labels.size > count {
    label = labels.pop() else panic("there are more than `count`")
    _ = ids.swap_remove(label.name)
  }
}

// An old request isn't in the cache, so it's fetched this many frees ahead.
const prefetch_distance = 48

// Returns none if a free names no request before it. The batch's are in `labels` already.
fn find_freed(labels: [Label], batch: Batch, numbers: [LabelId], first: Size) -> List<RequestId>? {
  claim if result is some(found) {
    found.size == batch.frees.size
      and every k, free in batch.frees { is_named(labels, numbers, first, free, found[k]) }
  }

  requests = List.filled_by(numbers.size, label => labels[numbers[label]].requests[..])
  var ids = List.filled(batch.frees.size, RequestId(0))
  for index, free in batch.frees {
    if batch.frees.get(index + prefetch_distance) is some(later) {
      requests[later.label].prefetch(Int(later.number) - 1)
    }

    id = try requests[free.label].get(Int(free.number) - 1)
    if id >= first + free.asks_before { return none }
    ids[index] = id
  }

  ids
}

// Adds none and returns false if any would be freed twice.
fn add_frees(edit frees: List<RequestId>, edit freed: BitSet, ids: [RequestId]) -> Bool {
  proved require lists_once(frees, freed)
  claim lists_once(frees, freed) and frees == if result { old frees + ids } else { old frees }
  claim every id: Int { freed.has(id) or not (old freed).has(id) }

  for index, id in ids {
    invariant every each: Int {
      freed.has(each) == ((old freed).has(each) or ids[..index].any(done => done == each))
    }

    invariant every done in ids[..index] { not (old freed).has(done) }

    spec before = freed
    if not freed.add(id) {
      for undone, added in ids[..index] {
        invariant every each: Int {
          freed.has(each) == (before.has(each) and not ids[..undone].any(done => done == each))
        }

        freed.remove(added)
      }

      return false
    }
  }

  frees.extend(ids)
  true
}
