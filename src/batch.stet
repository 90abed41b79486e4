// Steps that each allocate or free one block, in a form that a trace can take in quickly.
import ./column { Column }
import ./layout { Amount }
import ./tags { counts_agree, frees_before, is_free }

// A batch's tags are bytes, and the scanner keeps one value to mean none.
pub const most_labels = 127

// An index into a batch's `labels`.
pub type LocalLabel = u8 where it < most_labels

// Frees label#number, after `asks_before` of the batch's allocations.
pub data Free { number: u32, asks_before: u32, label: LocalLabel }

pub type Batch {
  pub readonly labels: List<Text> = [],  // These are in the order that they first appear.
  pub readonly tags: List<u8> = [],      // Each is twice its step's label, plus 1 for a free.
  pub readonly ask_labels: List<u8> = [],
  pub readonly sizes: Column<u16> = Column.new(),
  pub readonly frees: List<Free> = [],
}
  claim are_in_step(@tags, @ask_labels, @frees)
  claim @sizes.numbers().size == @ask_labels.size
  claim every size in @sizes.numbers() { 1 <= size <= 1 << 56 }

pub fn Batch.new() -> Batch { Batch {} }

pub fn Batch.add_label(edit self, name: Str) -> LocalLabel {
  require @labels.size < most_labels

  @labels.push(name)
  LocalLabel(@labels.size - 1)
}

pub fn Batch.ask(edit self, label: LocalLabel, size: Amount) {
  @tags.push(2 * label)
  @ask_labels.push(label)
  @sizes.push(size)
}

pub fn Batch.free(edit self, label: LocalLabel, number: u32) {
  free = Free { number, asks_before: u32(@ask_labels.size), label }
  @tags.push(2 * label + 1)
  @frees.push(free)
}

// What one step does. `value` is an allocation's size, or the number of the block that's freed.
pub data Operation { label: LocalLabel, is_free: Bool, value: u32 } where value >= 1

// Adds steps until `next` returns none. Their kinds can't be predicted, so each is written down as
// both, and only counted as one.
pub inline fn Batch.extend(edit self, next: fn() -> Operation?) {
  var kinds = [u8(0); 256], labels = [u8(0); 256], sizes = [u32(0); 256]
  var frees = [Free { number: 0, asks_before: 0, label: 0 }; 256]
  loop {
    invariant are_in_step(@tags, @ask_labels, @frees)
    invariant @sizes.numbers().size == @ask_labels.size
    invariant every size in @sizes.numbers() { 1 <= size <= 1 << 56 }

    var asked: u8 = 0, freed: u8 = 0
    first_ask = u32(@ask_labels.size)
    for count in 0..255 {
      invariant asked + freed == count
      invariant are_in_step(
        @tags + kinds[..count],
        @ask_labels + labels[..asked],
        @frees + frees[..freed],
      )
      invariant every size in sizes[..asked] { size >= 1 }

      operation = next() else break
      spec (tags_so_far, labels_so_far, frees_so_far) =
        (@tags + kinds[..count], @ask_labels + labels[..asked], @frees + frees[..freed])
      kinds[count] = 2 * operation.label + u8(Int(operation.is_free))
      (labels[asked], sizes[asked]) = (operation.label, operation.value)
      frees[freed] = Free {
        number: operation.value,
        asks_before: first_ask + asked,
        label: operation.label,
      }

      spec free = frees[freed]
      asked += u8(Int(not operation.is_free))
      freed += u8(Int(operation.is_free))

      proof adds_ask(tags_so_far, labels_so_far, frees_so_far, operation.label)
      proof adds_free(tags_so_far, labels_so_far, frees_so_far, free)
      prove @tags + kinds[..count + 1] == tags_so_far + [kinds[count]]
      prove @ask_labels + labels[..asked]
        == if operation.is_free { labels_so_far } else { labels_so_far + [operation.label] }
      prove @frees + frees[..freed]
        == if operation.is_free { frees_so_far + [free] } else { frees_so_far }
    }

    @tags.extend(kinds[..asked + freed])
    @ask_labels.extend(labels[..asked])
    @sizes.extend_by(sizes[..asked], size => size)
    @frees.extend(frees[..freed])
    if asked + freed < 255 { return }
  }
}

// The rest is for the claims, and is never compiled.

// Each tag has its entry in the list for its kind, with the same label.
pub spec fn are_in_step(steps: [u8], ask_labels: [u8], frees: [Free]) -> Bool {
  opaque
  frees.size == frees_before(steps, steps.size)
    and ask_labels.size + frees.size == steps.size
    and every i, tag in steps {
      freed = frees_before(steps, i)
      if is_free(tag) {
        frees.get(freed) is some(free) and free.label == tag / 2 and free.asks_before == i - freed
      } else {
        ask_labels.get(i - freed) == tag / 2
      }
    }
}

proof fn adds_ask(steps: [u8], ask_labels: [u8], frees: [Free], label: LocalLabel) {
  require are_in_step(steps, ask_labels, frees)
  claim are_in_step(steps + [u8(2 * label)], ask_labels + [label], frees)
}

proof fn adds_free(steps: [u8], ask_labels: [u8], frees: [Free], free: Free) {
  require are_in_step(steps, ask_labels, frees), free.asks_before == ask_labels.size
  claim are_in_step(steps + [u8(2 * free.label + 1)], ask_labels, frees + [free])
}
