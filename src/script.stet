// Feeds a file or a pipe to a shell.
import io
import ./scanner
import ./shell { Shell }

const byte_order_mark = "\u{feff}"

pub fn run_stream(edit shell: Shell, take input: io.Reader) {
  shell.begin_script()
  var unread = List<u8>(), is_first = true, has_ended = false
  while not has_ended and not shell.has_quit {
    chunk = input.next()
    has_ended = chunk is none
    end = if chunk is some(bytes) {
      unread.extend(bytes)
      unread.size - bytes.size + (bytes.find_last('\n') else continue) + 1
    } else {
      unread.size
    }

    text = if is_first { without_mark(unread[..end]) } else { unread[..end] }
    shell.run_parts(text, scanner.scan(text))
    shell.answer_waiting()  // The writer may be waiting for these before it sends more.
    unread.remove_range(0, end)
    is_first = false
  }
}

fn without_mark(start: [u8]) -> [u8] { start.strip_prefix(byte_order_mark) else start }
