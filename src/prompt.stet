// Talks with someone at a terminal, by the line editor or, if the terminal is too simple for that,
// by a plain prompt.
//
// While the program is busy, and all the time at the plain prompt, the terminal is in its usual
// mode, which is the only one in which Ctrl-C stops the work. In that mode it gathers lines itself,
// and doesn't mark pastes.
import io
import screen_io { ScreenIo }
import sockets
import tasks
import terminal
import extra/prompt as line_editor
import ./shell { BadLine, Shell, print }

const prompt_text = "heap> "

// In the usual mode, Linux cuts a longer line down to this many bytes, and doesn't say so.
const cut_line_size = 4095

const cut_line_message = "a line of {cut_line_size.with_commas()} bytes or more may have been cut, "
  + "so it wasn't run. It can go in a trace file."

// Input that's already there is read in less time than this.
const glance = 10ms

// A long paste comes in pieces, and is taken to be over once none has come for this long.
const pause = 100ms

// The line editor gives up the terminal at Enter, Ctrl-C, Ctrl-D or Ctrl-Z.
const last_keys = ascii_set("\r\n\u{3}\u{4}\u{1a}")

// Input that's thrown away is read this many bytes at a time.
const drop_buffer_size = 4096

// What either prompt read. What's left of a cut line can be a right command that frees other
// blocks, so its text isn't kept.
type Entry = text(List<u8>) | interrupted | eof | may_be_cut

// Why a line wasn't run. `stopped_at` is its number, if its entry had more to run.
data Refusal { message: Text, stopped_at: Int? = none }

pub fn converse(edit current: Shell) {
  current.greet()
  var editor = line_editor.Input.new(prompt_text, [])
  loop {
    current.begin_entry()
    entry = read_edited_entry(edit editor) catch terminal.NoTerminal(_) { read_plain_entry() }
    refusal: Refusal? = match entry {
      :text(typed) => run_entry(edit current, typed)
      :may_be_cut => Refusal { message: cut_line_message }
      :interrupted => none  // Ctrl-C drops the line, and not the session.
      :eof => return
    }

    if refusal is some(refused) {
      // This comes first, so that nothing that's typed in reply to the message is lost.
      has_dropped = drop_arrived()
      current.show(refused.text(has_dropped))
    }

    if current.has_quit { return }
    current.echo()
  }
}

// Runs what was typed or pasted, up to its first mistake.
fn run_entry(edit current: Shell, typed: [u8]) -> Refusal? {
  current.run_text(typed) catch BadLine(line) {
    has_more = typed.lines()[line.number..].any(later => not later.trim().is_empty())
    return Refusal { message: line.message, stopped_at: if has_more { line.number } else { none } }
  }

  none
}

fn Refusal.text(self, has_dropped: Bool) -> Text {
  var text = "{@message}\n"
  if @stopped_at is some(number) { text.add("That was line {number.with_commas()}. ") }
  if has_dropped or @stopped_at is not none { text.add("The lines after it weren't run.\n") }
  text
}

// Throws away the input that has arrived, and returns whether any of it wasn't blank. With no line
// editor, it leaves the input alone.
fn drop_arrived() -> Bool {
  terminal.prompt(screen => with ScreenIo = screen {
    ScreenIo.hold()
    var has_text = false
    while next_keys(drop_buffer_size, pause) is some(keys) {
      if not keys.trim().is_empty() { has_text = true }
    }

    ScreenIo.release()
    has_text
  }) catch terminal.NoTerminal(_) {
    false
  }
}

// The plain prompt.

// Here Ctrl-C is a signal, and the terminal drops the line itself.
fn read_plain_entry() -> Entry {
  sockets.receive_signals([:int], signals => {
    print(prompt_text)
    tasks.cancel_when(() => read_whole_line(), () => { _ = signals.next() })
  }) catch io.Error { reason: :canceled, .. } {
    :interrupted
  }
}

fn read_whole_line() -> Entry {
  // This limit counts the newline, which the last line may not have.
  found = io.read_stdin_line(cut_line_size) catch io.Error { reason: :too_large, .. } {
    return :may_be_cut
  }

  line = found else return :eof
  if line.size < cut_line_size { :text(line) } else { :may_be_cut }
}

// The line editor.

fn read_edited_entry(edit editor: line_editor.Input) -> Entry {
  terminal.prompt(screen => with ScreenIo = screen, TypedAhead = Keys {} {
    ScreenIo.hold()
    look_ahead()
    stop_editing = tasks.Notify.new()
    entry = tasks.cancel_on_wake(stop_editing, () => {
      with ScreenIo = KeysFirst { stop_editing } { editor.read() }
    }) catch canceled {
      if TypedAhead.is_refused() { return :may_be_cut }
      fail canceled
    }

    match take entry {
      :text(typed) => :text(typed.into_bytes())
      :interrupted => :interrupted
      :eof => :eof
    }
  })
}

// Takes the next line that's waiting, to measure it. Any later one is left where it is, since after
// `quit` it's meant for whatever started this program.
fn look_ahead() {
  var size = 0
  while next_keys(1, glance) is some([key]) {
    TypedAhead.push(key)
    if last_keys.has(key) { break }
    size += 1
  }

  if size >= cut_line_size { TypedAhead.refuse() }
}

// Returns none if nothing comes in that time. A deadline could pass on a busy machine before the
// read had even looked, so this doesn't use one.
fn next_keys(max_bytes: Size, patience: Duration) -> List<u8>? {
  outcome = tasks.cancel_when(() => ScreenIo.read(max_bytes), () => { _ = tasks.sleep(patience) })
  match take outcome {
    :bytes(keys) => keys
    else => none
  }
}

// The line editor reads in a task of its own, so the keys that are kept for it are behind a port.
shared port TypedAhead = Keys { push, pop, refuse, is_refused }

type Keys { unread: Deque<u8> = Deque(), may_be_cut: Bool = false }

fn Keys.push(edit self, key: u8) { @unread.push_back(key) }
fn Keys.pop(edit self) -> u8? { @unread.pop_front() }
fn Keys.refuse(edit self) { @may_be_cut = true }
fn Keys.is_refused(self) -> Bool { @may_be_cut }

// Gives the line editor those keys, and then the terminal's. If their line was refused, it cancels
// the editor instead, so that the line can't come back from the editor's history.
type KeysFirst { stop_editing: tasks.Notify }

KeysFirst is ScreenIo {
  forward size, palette, is_full_screen, release, draw, write, wait_for_resize

  fn hold(self) {}  // It has been held since the look ahead.

  fn read(self, max_bytes: Size) -> ScreenIo.read {
    if TypedAhead.is_refused() {
      @stop_editing.wake_all()
      _ = tasks.sleep(forever)  // The cancel ends this.
      return :canceled
    }

    if TypedAhead.pop() is some(key) { :bytes([key]) } else { ScreenIo.read(max_bytes) }
  }

  fn suspend(self) -> ScreenIo.suspend {
    outcome = ScreenIo.suspend()
    look_ahead()
    outcome
  }
}
