// Looks after what's typed or pasted while the program is busy, and the line editor isn't reading.
//
// The terminal is then in its usual mode, which is the only one in which Ctrl-C stops the work. In
// that mode it gathers lines itself, and doesn't mark pastes.
import screen_io { ScreenIo }
import tasks
import terminal
import extra/prompt

// In that mode, Linux cuts a longer line down to this many bytes, and doesn't say so.
pub const cut_line_size = 4095

// Input that's already there is read in less time than this.
const glance = 10ms

// A long paste comes in pieces, and is taken to be over once none has come for this long.
const pause = 100ms

// The line editor gives up the terminal at Enter, Ctrl-C, Ctrl-D or Ctrl-Z.
const last_keys = ascii_set("\r\n\u{3}\u{4}\u{1a}")

// What either prompt read. What's left of a cut line can be a right command that frees other
// blocks, so its text isn't kept.
pub type Entry = text(List<u8>) | interrupted | eof | may_be_cut

pub fn read_entry(edit editor: prompt.Input) -> Entry {
  terminal.prompt(screen => with ScreenIo = screen, TypedAhead = Keys {} {
    ScreenIo.hold()
    look_ahead()
    entry = with ScreenIo = KeysFirst {} { editor.read() }
    if TypedAhead.is_refused() { return :may_be_cut }
    match take entry {
      :text(typed) => :text(typed.into_bytes())
      :interrupted => :interrupted
      :eof => :eof
    }
  })
}

// Throws away the input that has arrived, and returns whether any of it wasn't blank. With no line
// editor, it leaves the input alone.
pub fn drop_arrived() -> Bool {
  terminal.prompt(screen => with ScreenIo = screen {
    ScreenIo.hold()
    var has_text = false
    while next_keys(cut_line_size, pause) is some(keys) {
      if not keys.trim().is_empty() { has_text = true }
    }

    ScreenIo.release()
    has_text
  }) catch terminal.NoTerminal(_) {
    false
  }
}

// Takes the next line that's waiting, to measure it. Any later one is left where it is, since after
// `quit` it's meant for the shell.
fn look_ahead() {
  var size = 0
  while next_keys(1, glance) is some([key]) {
    TypedAhead.push(key)
    if last_keys.has(key) { break }
    size += 1
  }

  if size >= cut_line_size { TypedAhead.refuse() }
}

// Returns none if nothing comes in that time. A deadline could pass on a busy machine before the
// read had even looked, so this doesn't use one.
fn next_keys(max_bytes: Size, patience: Duration) -> List<u8>? {
  outcome = tasks.cancel_when(() => ScreenIo.read(max_bytes), () => { _ = tasks.sleep(patience) })
  match take outcome {
    :bytes(keys) => keys
    else => none
  }
}

// The line editor reads in a task of its own, so the keys that are kept for it are behind a port.
shared port TypedAhead = Keys { push, pop, refuse, is_refused }

type Keys { unread: Deque<u8> = Deque(), may_be_cut: Bool = false }

fn Keys.push(edit self, key: u8) { @unread.push_back(key) }
fn Keys.pop(edit self) -> u8? { @unread.pop_front() }
fn Keys.refuse(edit self) { @may_be_cut = true }
fn Keys.is_refused(self) -> Bool { @may_be_cut }

// Gives the line editor those keys, and then the terminal's. It never sees a line that's refused,
// so none can come back from its history.
type KeysFirst {}

KeysFirst is ScreenIo {
  forward size, palette, is_full_screen, release, draw, write, wait_for_resize

  fn hold(self) {}  // It has been held since the look ahead.

  fn read(self, max_bytes: Size) -> ScreenIo.read {
    if TypedAhead.is_refused() { return :closed }
    if TypedAhead.pop() is some(key) { :bytes([key]) } else { ScreenIo.read(max_bytes) }
  }

  fn suspend(self) -> ScreenIo.suspend {
    outcome = ScreenIo.suspend()
    look_ahead()
    outcome
  }
}
