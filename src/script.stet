// Feeds a file or a pipe to a shell.
import cores
import io
import ./scanner
import ./shell { Shell }

const byte_order_mark = "\u{feff}"

// A piece of a file this large stays in a core's cache from being read to being scanned.
const piece_size = 256 << 10

// A piece is read with this many more bytes, which are usually enough to finish its last line.
const overlap = 256

// Whole lines of a file, which are `bytes[start..end]`.
type Piece { bytes: List<u8>, start: Size, end: Size }

fn Piece.text(self) -> [u8] { @bytes[@start..@end] }

// A large file is read and scanned on several cores, and its pieces are run in order. As with a
// stream, only what it holds at the start is read.
pub fn run_file(take shell: Shell, path: Path) -> Shell {
  file = io.open(path)
  stat = file.stat()
  var current = take shell
  if stat.kind is not :file or stat.size <= piece_size {
    run_stream(edit current, file.into_reader())
    return current
  }

  cores.use_huge_pages()  // They would only slow a small run down.
  current.begin_script()
  var after = cores.fold(
    List.filled_by(stat.size.ceil_div(piece_size), index => index * piece_size),
    :in_order,
    current,
    from => {
      piece = read_piece(file, stat.size, from, min(from + piece_size, stat.size))
      parts = scanner.scan(piece.text())
      (piece, parts)
    },
    (edit running, take scanned) => running.run_parts(scanned.0.text(), scanned.1),
  )

  after.answer_waiting()
  after
}

// Reads the lines that begin from offset `from` up to `to`.
fn read_piece(file: io.File, file_size: Int, from: Int, to: Int) -> Piece {
  require 0 <= from < to <= file_size

  // Whether a line begins at `from` depends on the byte before it.
  offset = max(from - 1, 0)
  var bytes = read_range(file, offset, min(to + overlap, file_size))
  start = if from == 0 {
    bytes.size - without_mark(bytes).size
  } else {
    1 + (bytes[..to - from].find('\n') else return Piece { bytes: [], start: 0, end: 0 })
  }

  var searched = to - 1 - offset
  loop {
    if bytes[searched..].find('\n') is some(at) {
      return Piece { start, end: searched + at + 1, bytes }
    }

    searched = bytes.size
    if offset + searched == file_size { return Piece { bytes, start, end: searched } }
    bytes.append(read_range(file, offset + searched, min(offset + 2 * searched, file_size)))
  }
}

// It's an error if the file has become shorter.
fn read_range(file: io.File, from: Int, to: Int) -> List<u8> {
  file.read_exact(from, to - from) else fail file.error(:busy)
}

pub fn run_stream(edit shell: Shell, take input: io.Reader) {
  shell.begin_script()
  var unread = List<u8>(), is_first = true, has_ended = false
  while not has_ended and not shell.has_quit {
    chunk = input.next()
    has_ended = chunk is none
    end = if chunk is some(bytes) {
      unread.extend(bytes)
      unread.size - bytes.size + (bytes.find_last('\n') else continue) + 1
    } else {
      unread.size
    }

    text = if is_first { without_mark(unread[..end]) } else { unread[..end] }
    shell.run_parts(text, scanner.scan(text))
    shell.answer_waiting()  // The writer may be waiting for these before it sends more.
    unread.remove_range(0, end)
    is_first = false
  }
}

fn without_mark(start: [u8]) -> [u8] { start.strip_prefix(byte_order_mark) else start }
