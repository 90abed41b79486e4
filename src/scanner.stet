// Reads lines in bulk. Nearly every line of a long trace allocates or frees one block, and those
// are gathered into batches. A scan needs no session, so several can run at once.
//
// `commands.parse` reads the first line that has each label. After that, a line is recognized by
// its prefix, such as "alloc log " or "free log#", and only its number has to be read.
import masks
import ./commands
import ./trace { Batch, labels_in_tags, tag_of }

// A part of the text, which ends at `end` and begins where the last one ended. If it has a batch,
// its lines are just those steps, and perhaps blanks and comments.
pub data Part { end: Size, line_count: Size, batch: Batch? }

// A line is only recognized if it's shorter than this.
const window = 64

const shortest_prefix = "free a#".size

const slot_bits = 10
const slot_count = 1 << slot_bits

// No label has this tag, since a batch is cut before it would.
const no_tag = 255

// The prefix for each of a batch's tags, and a hash table of those tags.
type Prefixes {
  texts: [[u8; window]; 256] = [[0; window]; 256],
  sizes: [u8; 256] = [0; 256],
  slots: [u8; slot_count] = [no_tag; slot_count],
}

// `batch` has the steps of the last `line_count` lines before `at`, which aren't in a part yet.
type Scanner {
  at: Size = 0,
  line_count: Size = 0,
  batch: Batch = Batch {},
  prefixes: Prefixes = Prefixes {},
  parts: List<Part> = [],
}

// The text must be whole lines, though the last needn't have an ending.
pub fn scan(text: [u8]) -> List<Part> {
  var scanner = Scanner {}
  while scanner.at < text.size {
    scanner.read_familiar_lines(text)
    if scanner.at < text.size { scanner.read_any_line(text) }
  }

  scanner.end_batch()
  take scanner.parts
}

fn Scanner.read_any_line(edit self, text: [u8]) {
  line = text[@at..].cut('\n').0
  end = min(@at + line.size + 1, text.size)
  if @try_to_batch(line) {
    @line_count += 1
  } else {
    @end_batch()
    @parts.push(Part { end, line_count: 1, batch: none })
  }

  @at = end
}

// A line with a mistake is left for the shell to report.
fn Scanner.try_to_batch(edit self, line: [u8]) -> Bool {
  command = commands.parse(line) catch _ { return false }
  match command {
    none => true
    some(:alloc(label, size)) => @add_step(label, false, size)
    some(:free([name])) if name.number is some(number) => @add_step(name.label, true, number)
    else => false
  }
}

// Returns false if the number is too large for a batch.
fn Scanner.add_step(edit self, label_name: Str, is_free: Bool, number: Int) -> Bool {
  value = u32.of(number) else return false
  label = @batch.labels.find_where(known => known == label_name) else @add_label(label_name)
  @batch.tags.push(tag_of(u32(label), is_free))
  @batch.values.push(value)
  true
}

fn Scanner.add_label(edit self, name: Str) -> Int {
  if @batch.labels.size == labels_in_tags - 1 { @end_batch() }
  label = u32(@batch.labels.size)
  @batch.labels.push(name)
  @prefixes.add("alloc {name} ", tag_of(label, false))
  @prefixes.add("free {name}#", tag_of(label, true))
  label
}

fn Scanner.end_batch(edit self) {
  if @line_count == 0 { return }
  @parts.push(Part { end: @at, line_count: @line_count, batch: replace(edit @batch, Batch {}) })
  @prefixes.slots.fill(no_tag)
  @line_count = 0
}

fn Prefixes.add(edit self, prefix: [u8], tag: u8) {
  if prefix.size >= window { return }
  @texts[tag][..prefix.size].copy_from(prefix)
  @texts[tag][prefix.size..].fill(0)
  @sizes[tag] = u8(prefix.size)
  var slot = first_slot(@texts[tag], prefix.size)
  while @slots[slot] != no_tag { slot = (slot + 1) % slot_count }
  @slots[slot] = tag
}

// Hashes a prefix's size, its last seven bytes and the start of its label.
inline fn first_slot(line: [u8], prefix_size: Int) -> Int {
  last_bytes = line.load_le64(prefix_size - shortest_prefix) <<% 8
  mixed = last_bytes +% (u64(line.load_le32(3)) << 6) +% u64(prefix_size)
  Int((mixed *% 0x9e37_79b9_7f4a_7c15) >> (64 - slot_bits))
}

inline fn Prefixes.find(self, line: [u8], prefix_size: Int) -> u8? {
  var slot = first_slot(line, prefix_size)
  loop {
    tag = @slots[slot]
    common = masks.first_set_bit(masks.bitmask_x64(k => line[k] != @texts[tag][k]))
    if common == prefix_size and @sizes[tag] == prefix_size { return tag }
    if tag == no_tag { return none }
    slot = (slot + 1) % slot_count
  }
}

// For a letter that can end a size, this has one more than the power of two that it stands for.
const unit_codes = List.filled_by(256, byte => {
  u8("bkmg".bytes.find(u8(byte).lower_ascii()).map(index => 10 * index + 1) else 0)
})

// Stops at a line that isn't a known prefix and a number of up to eight digits, or that's near the
// end of the text. Nothing here branches on whether a line is a free, since that can't be
// predicted.
simd fn Scanner.read_familiar_lines(edit self, text: [u8]) {
  var at = @at
  steps_before = @batch.tags.size
  while at + window <= text.size {
    line = text[at..at + window]
    size = masks.first_set_bit(masks.bitmask_x64(k => line[k] == '\n'))
    if not shortest_prefix < size < window { break }

    word_end = size - Int(line[size - 1] == '\r')
    unit_code = unit_codes[line[word_end - 1]]
    has_unit = unit_code != 0
    digits_end = word_end - Int(has_unit)
    others = masks.bitmask_x64(k => line[k] -% '0' > 9)
    digit_count = (others <<% (window - digits_end)).leading_zeros()
    prefix_size = digits_end - digit_count
    if not 1 <= digit_count <= 8 or prefix_size < shortest_prefix { break }

    tag = @prefixes.find(line, prefix_size) else break
    number = last_digits(line.load_le64(digits_end - 8), digit_count)
    value = number <<% (unit_code - u8(Int(has_unit)))
    if (has_unit & (tag & 1 == 1)) or not 1 <= value <= u32.max_value() { break }

    @batch.tags.push(tag)
    @batch.values.push(u32(value))
    at += size + 1
  }

  @at = at
  @line_count += @batch.tags.size - steps_before
}

// Reads the decimal digits that are the last of eight bytes, by adding them in pairs.
inline fn last_digits(bytes: u64, count: Int) -> u64 {
  ones = bytes & (u64(0x0f0f_0f0f_0f0f_0f0f) <<% (64 - 8 * count))
  twos = ((ones *% (1 + (10 << 8))) >> 8) & 0x00ff_00ff_00ff_00ff
  fours = ((twos *% (1 + (100 << 16))) >> 16) & 0x0000_ffff_0000_ffff
  (fours *% (1 + (10_000 << 32))) >> 32
}
