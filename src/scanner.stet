// Reads lines in bulk. Nearly every line of a long trace allocates or frees one block, and those
// are gathered into batches. A scan needs no session, so several can run at once.
//
// `commands.parse` reads the first line that has each label. After that, a line is recognized by
// its prefix, such as "alloc log " or "free log#", and only its number has to be read.
import masks
import ./batch { Batch, LocalLabel, Operation, most_labels }
import ./commands

// A part of the text, which ends at `end` and begins where the last one ended. If it has a batch,
// its lines are just those steps, and perhaps blanks and comments.
pub data Part { end: Size, line_count: Size, batch: Batch? }

// A line is only recognized if it's shorter than this.
const window = 64

const shortest_prefix = "free a#".size

const slot_bits = 10
const slot_count = 1 << slot_bits

// A label's prefixes are entries `2 * label` and `2 * label + 1`, so none has this one.
const no_entry = 2 * most_labels

// The prefixes that have a batch's labels, and a hash table of their entries.
type Prefixes {
  texts: [[u8; window]; 256] = [[0; window]; 256],
  sizes: [u8; 256] = [0; 256],
  slots: [u8; slot_count] = [no_entry; slot_count],
}

// `batch` has the steps of the last `line_count` lines before `at`, which aren't in a part yet.
type Scanner {
  at: Size = 0,
  line_count: Size = 0,
  batch: Batch = Batch.new(),
  prefixes: Prefixes = Prefixes {},
  parts: List<Part> = [],
}

// The text must be whole lines, though the last needn't have an ending.
pub fn scan(text: [u8]) -> List<Part> {
  var scanner = Scanner {}
  while scanner.at < text.size {
    scanner.read_familiar_lines(text)
    if scanner.at < text.size { scanner.read_any_line(text) }
  }

  scanner.end_batch()
  take scanner.parts
}

fn Scanner.read_any_line(edit self, text: [u8]) {
  line = text[@at..].cut('\n').0
  end = min(@at + line.size + 1, text.size)
  if @try_to_batch(line) {
    @line_count += 1
  } else {
    @end_batch()
    @parts.push(Part { end, line_count: 1, batch: none })
  }

  @at = end
}

// A line with a mistake is left for the shell to report.
fn Scanner.try_to_batch(edit self, line: [u8]) -> Bool {
  command = commands.parse(line) catch _ { return false }
  match command {
    none => {}
    some(:alloc(name, size)) => {
      label = @find_or_add_label(name)
      @batch.ask(label, size)
    }
    some(:free([name])) if name.numbers is :one(wide) and u32.of(wide) is some(number) => {
      label = @find_or_add_label(name.label)
      @batch.free(label, number)
    }
    else => return false
  }

  true
}

// This may begin a new batch.
fn Scanner.find_or_add_label(edit self, name: Str) -> LocalLabel {
  if @batch.labels.find_where(known => known == name) is some(index) { return LocalLabel(index) }
  if @batch.labels.size == most_labels { @end_batch() }
  label = @batch.add_label(name)
  @prefixes.add("alloc {name} ", 2 * label)
  @prefixes.add("free {name}#", 2 * label + 1)
  label
}

fn Scanner.end_batch(edit self) {
  if @line_count == 0 { return }
  @parts.push(Part { end: @at, line_count: @line_count, batch: replace(edit @batch, Batch.new()) })
  @prefixes.slots.fill(no_entry)
  @line_count = 0
}

fn Prefixes.add(edit self, prefix: [u8], entry: u8) {
  if prefix.size >= window { return }
  @texts[entry][..prefix.size].copy_from(prefix)
  @texts[entry][prefix.size..].fill(0)
  @sizes[entry] = u8(prefix.size)
  var slot = first_slot(@texts[entry], prefix.size)
  while @slots[slot] != no_entry { slot = (slot + 1) % slot_count }
  @slots[slot] = entry
}

// Hashes a prefix's size, its last seven bytes and the start of its label.
inline fn first_slot(line: [u8], prefix_size: Int) -> Int {
  last_bytes = line.load_le64(prefix_size - shortest_prefix) <<% 8
  mixed = last_bytes +% (u64(line.load_le32(3)) << 6) +% u64(prefix_size)
  Int((mixed *% 0x9e37_79b9_7f4a_7c15) >> (64 - slot_bits))
}

inline fn Prefixes.find(self, line: [u8], prefix_size: Int) -> LocalLabel? {
  var slot = first_slot(line, prefix_size)
  loop {
    entry = @slots[slot]
    common = masks.first_set_bit(masks.bitmask_x64(k => line[k] != @texts[entry][k]))
    if common == prefix_size and @sizes[entry] == prefix_size { return LocalLabel(entry / 2) }
    if entry == no_entry { return none }
    slot = (slot + 1) % slot_count
  }
}

// Stops at a line that isn't familiar, or that's near the end of the text.
simd fn Scanner.read_familiar_lines(edit self, text: [u8]) {
  var at = @at
  steps_before = @batch.tags.size
  prefixes = @prefixes
  @batch.extend(() => {
    line = try text.slice(at, at + window)
    size = masks.first_set_bit(masks.bitmask_x64(k => line[k] == '\n'))
    operation = try prefixes.recognize(line, size)
    at += size + 1
    operation
  })

  @at = at
  @line_count += @batch.tags.size - steps_before
}

// A line is familiar if it's a known prefix and up to eight digits, perhaps with a unit.
inline fn Prefixes.recognize(self, line: [u8], size: Int) -> Operation? {
  if not shortest_prefix < size < window { return none }
  is_free = line[0] == 'f'
  var end = size, unit = 1
  if not line[end - 1].is_digit() {
    end -= Int(line[end - 1] == '\r')
    unit = units[line[end - 1]]
    end -= Int(unit != 0)
    if (is_free & (unit != 0)) or end < 8 { return none }
    unit = max(unit, 1)
  }

  // A digit is the only byte that has no high bits after this, even when 6 is added to it.
  bytes = line.load_le64(end - 8) ^ 0x3030_3030_3030_3030
  others =
    (bytes | ((bytes & 0x0f0f_0f0f_0f0f_0f0f) + 0x0606_0606_0606_0606)) & 0xf0f0_f0f0_f0f0_f0f0
  digit_count = others.leading_zeros() / 8
  if end - digit_count < shortest_prefix { return none }

  label = try @find(line, end - digit_count)
  value = Int(last_digits(bytes, digit_count)) * unit
  if not 1 <= value <= u32.max_value() { return none }
  Operation { label, is_free, value: u32(value) }
}

// What each letter after a size stands for, or 0. Larger ones wouldn't fit in an Operation.
const units = List.filled_by(256, byte => {
  "bkmg".bytes.find(u8(byte).lower_ascii()).map(index => 1 << (10 * index)) else 0
})

// Reads a number whose digits are the last `count` of eight bytes, by joining them in pairs.
inline fn last_digits(bytes: u64, count: Int) -> u64 {
  ones = bytes & ~(u64.max_value() >> (4 * count) >> (4 * count))
  twos = ((ones *% (1 + (10 << 8))) >> 8) & 0x00ff_00ff_00ff_00ff
  fours = ((twos *% (1 + (100 << 16))) >> 16) & 0x0000_ffff_0000_ffff
  (fours *% (1 + (10_000 << 32))) >> 32
}
