// Steps that each allocate or free one block, in a form that a trace can take in quickly.
import ./column { Column }
import ./layout { Amount }

// A batch's tags are bytes, and the scanner keeps one value to mean none.
pub const most_labels = 127

// An index into a batch's `labels`.
pub type LocalLabel = u8 where it < most_labels

// Frees label#number, after `asks_before` of the batch's allocations.
pub data Free { number: u32, asks_before: u32, label: LocalLabel }

pub type Batch {
  pub readonly labels: List<Text> = [],  // These are in the order that they first appear.
  pub readonly tags: List<u8> = [],      // Each is twice its step's label, plus 1 for a free.
  pub readonly ask_labels: List<u8> = [],
  pub readonly sizes: Column<u16> = Column.new(),
  pub readonly frees: List<Free> = [],
}

pub fn Batch.new() -> Batch { Batch {} }

pub fn Batch.add_label(edit self, name: Str) -> LocalLabel {
  require @labels.size < most_labels

  @labels.push(name)
  LocalLabel(@labels.size - 1)
}

pub fn Batch.ask(edit self, label: LocalLabel, size: Amount) {
  @tags.push(2 * label)
  @ask_labels.push(label)
  @sizes.push(size)
}

pub fn Batch.free(edit self, label: LocalLabel, number: u32) {
  @tags.push(2 * label + 1)
  @frees.push(Free { number, asks_before: u32(@ask_labels.size), label })
}

// `value` is an allocation's size, or the number of the block that's freed.
pub data Step { label: LocalLabel, is_free: Bool, value: u32 }

// Adds steps until `next` returns none. Their kinds can't be predicted, so each is written down as
// both, and only counted as one.
pub inline fn Batch.extend(edit self, next: fn() -> Step?) {
  var tags = [u8(0); 256], labels = [u8(0); 256], sizes = [u32(0); 256]
  var frees = [Free { number: 0, asks_before: 0, label: 0 }; 256]
  loop {
    var asked: u8 = 0, freed: u8 = 0
    first_ask = u32(@ask_labels.size)
    for count in 0..255 {
      step = next() else break
      tags[count] = 2 * step.label + u8(Int(step.is_free))
      (labels[asked], sizes[asked]) = (step.label, step.value)
      frees[freed] = Free { number: step.value, asks_before: first_ask + asked, label: step.label }
      asked += u8(Int(not step.is_free))
      freed += u8(Int(step.is_free))
    }

    @tags.extend(tags[..asked + freed])
    @ask_labels.extend(labels[..asked])
    @sizes.extend_by(sizes[..asked], size => size)
    @frees.extend(frees[..freed])
    if asked + freed < 255 { return }
  }
}
