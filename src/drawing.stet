// Draws a layout as rows of cells, with a letter for each label.
import ./layout { Layout }
import ./sizes
import ./tally
import ./trace { LabelId, Trace }

const row_cells = 64

// The terminal's color for each letter in a key. The labels that are left over share the last.
const inks = [36, 33, 32, 35, 34, 31, 96, 93, 92, 95, 94, 91, 37]
const others = inks.size - 1

// Says how each label is drawn. `entry_of` gives each label's index in `labels`, or `others`.
pub type Key { labels: List<LabelId>, letters: List<u8>, entry_of: List<u8>, has_color: Bool }

pub fn Key.new(trace: Trace, layout: Layout, has_color: Bool) -> Key {
  Key.by_bytes(trace, has_color, () => tally.bytes_by_label(trace, layout.blocks))
}

// Two drawings that are shown together share a key, in which a label counts for the most that it
// holds in either.
pub fn Key.for_both(trace: Trace, first: Layout, second: Layout, has_color: Bool) -> Key {
  Key.by_bytes(trace, has_color, () => {
    in_first = tally.bytes_by_label(trace, first.blocks)
    in_second = tally.bytes_by_label(trace, second.blocks)
    List.filled_by(trace.label_count(), label => max(in_first[label], in_second[label]))
  })
}

// The twelve labels that hold the most bytes get letters, and the earliest of them picks first. So
// with up to twelve labels, every drawing has the same letters. With more, they can differ.
fn Key.by_bytes(trace: Trace, has_color: Bool, count_bytes: fn() -> List<Int>) -> Key {
  labels = if trace.label_count() > others {
    tally.top_labels(count_bytes(), others).sorted()
  } else {
    List.filled_by(trace.label_count(), label => LabelId(label))
  }

  var letters = List<u8>(), entry_of = List.filled(trace.label_count(), u8(others))
  for entry, label in labels {
    choices = trace.label_name(label).upper_ascii() + "ABCDEFGHIJKLMNOPQRSTUVWXYZ"
    letter = choices.bytes.first_where(byte => byte is 'A'..='Z' and not letters.has(byte))
    letters.push(letter else panic("a key is shorter than the alphabet"))
    entry_of[label] = u8(entry)
  }

  Key { labels, letters, entry_of, has_color }
}

// If there are too many labels for each to have a letter, another drawing may choose differently.
pub fn Key.may_vary(self) -> Bool { @labels.size < @entry_of.size }

fn Key.glyph(self, entry: Size, is_dense: Bool) -> Text {
  (dense, sparse) = if @letters.get(entry) is some(letter) {
    (letter, letter.lower_ascii())
  } else {
    (u8('#'), u8('+'))
  }

  glyph = Char(if is_dense { dense } else { sparse })
  if not @has_color { return "{glyph}" }
  "\u{1b}[{inks[entry]};{if is_dense { 7 } else { 1 }}m{glyph}\u{1b}[0m"
}

// A drawing of a layout. Each cell is a power of two bytes, so that the rows have round addresses.
pub type Picture {
  start: Size,
  end: Size,
  pub readonly cell_size: Int,
  cells: List<[Int; inks.size]>,  // These are the bytes that each of the key's entries has there.
  marks: List<u8>,
  block_counts: [Int; inks.size],
}

pub fn Picture.new(trace: Trace, layout: Layout, key: Key, max_rows: Int) -> Picture {
  size = layout.end - layout.start
  var shift = 0
  while (row_cells * max_rows) << shift < size { shift += 1 }

  var cells = List.filled(size.ceil_div(1 << shift), [0; inks.size]), block_counts = [0; inks.size]

  // The labels are scattered in memory, and in a loop of their own they're fetched side by side.
  entries = layout.blocks.map(block => key.entry_of[trace.label_of(block.request)])
  for index, block in layout.blocks {
    entry = entries[index]
    block_counts[entry] += 1
    (from, to) = (block.start - layout.start, block.end - layout.start)
    for cell in (from >> shift)..=((to - 1) >> shift) {
      cells[cell][entry] += min(to, (cell + 1) << shift) - max(from, cell << shift)
    }
  }

  Picture {
    start: layout.start,
    end: layout.end,
    cell_size: 1 << shift,
    marks: List.filled(cells.size, u8(' ')),
    cells,
    block_counts,
  }
}

// Puts a mark under each cell that has any of the bytes from `start` up to `end`.
pub fn Picture.mark(edit self, start: Size, end: Size, mark: u8) {
  require @start <= start < end <= @end

  @marks[(start - @start) / @cell_size..(end - @start).ceil_div(@cell_size)].fill(mark)
}

pub fn Picture.rows(self, key: Key) -> Text {
  addresses = List.filled_by(
    @cells.size.ceil_div(row_cells),
    row => sizes.text(@start + row * row_cells * @cell_size),
  )

  margin = max(6, addresses.map(address => address.size).max() else 0)
  var text = ""
  for row, address in addresses {
    (first, last) = (row * row_cells, min((row + 1) * row_cells, @cells.size))
    text.add("{address.pad_start(margin)} |")
    for cell in first..last { text.add(@glyph(cell, key)) }
    text.add("|\n")

    marks = @marks[first..last].trim_end()
    if not marks.is_empty() { text.add("{" ".repeat(margin)}  {marks.utf8_lossy()}\n") }
  }

  text
}

// A cell is only drawn as free if all of it is, so that even the smallest survivor shows.
fn Picture.glyph(self, cell: Size, key: Key) -> Text {
  held = @cells[cell]
  if held.sum() == 0 { return "." }
  largest = held.find_max_by(bytes => bytes) else panic("a cell has an entry for the others")
  key.glyph(largest, 2 * held.sum() >= min(@cell_size, @end - @start - cell * @cell_size))
}

pub fn Picture.scale(self) -> Text {
  "A cell is {sizes.text(@cell_size)}: a dot is free, and a small letter is less than half used.\n"
}

// Lists the labels that are in the picture.
pub fn Picture.legend(self, trace: Trace, key: Key) -> Text {
  var text = ""
  for entry, count in @block_counts {
    if count == 0 { continue }
    name = if key.labels.get(entry) is some(label) { trace.label_name(label) } else { "the rest" }
    bytes = @cells.sum(held => held[entry])
    text.add("  {key.glyph(entry, true)} {tally.share_text(name, bytes, count)}\n")
  }

  text
}
