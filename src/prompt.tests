// The line editor and the plain prompt, on a simulated terminal. test/terminal.py uses a real one.
import server/scenarios { HostProcess, becomes_true, run_command, start_command }
import ./main { with_files, with_pinned }

// A prompt reads a byte at a time, and each simulated read takes 2 ms.
fn send(process: HostProcess, keys: Str, expected: Str) {
  process.type_text(keys)
  expect becomes_true(1s + 2ms * keys.size, () => process.terminal_output().contains(expected))
}

fn enter(process: HostProcess, line: Str, expected: Str) { send(process, "{line}\r", expected) }

fn pasted(lines: [Str]) -> Text { "\u{1b}[200~{lines.join("\r")}\u{1b}[201~" }

// Runs a scene at the prompt, with 2,000 live blocks of `log` that have a byte each. `ahead` is
// typed while they load.
fn with_logs(term: Str, ahead: Str = "", scene: fn(HostProcess)) {
  logs = "heap 2000\n" + "alloc log 1\n".repeat(2000)
  with_files([("logs", logs)], () => {
    process = start_command("NO_COLOR=1 TERM={term} logs", has_terminal: true)
    send(process, ahead, "heap>")
    scene(process)
  })
}

const long_free = "free" + List.filled_by(700, index => " log#{11 + index}").join("")

// Typing, and keys that edit or interrupt.

test "at a terminal, each change is drawn, and a slip doesn't end the session" with scenarios {
  with_pinned(() => {
    process = start_command("NO_COLOR=1 TERM={each("xterm", "dumb")} pinned", has_terminal: true)
    expect becomes_true(1s, () => process.terminal_output().contains("heap>"))
    enter(process, "free log#3", "the blocks of log are numbered from 1 to 2")
    enter(process, "free log #2", "#2 isn't a block's name, such as log#3")
    enter(process, "free log#1", "|.............LL.|")
    enter(process, "alloc big 9", "big#1 (9B) landed at 0.")
    process.type_text("quit\r")
    expect process.wait_for_exit(1s) == 0
  })
}

test "the prompt recalls a line, takes a paste of several, and outlasts Ctrl-C" with scenarios {
  with_pinned(() => {
    process = start_command("NO_COLOR=1 pinned", has_terminal: true)
    expect becomes_true(1s, () => process.terminal_output().contains("heap>"))
    enter(process, "alloc a 1", "a#1 (1B) landed at 0.")
    enter(process, "\u{1b}[A", "a#2 (1B) landed at 1B.")
    process.type_text("free a\u{3}")
    expect process.wait_for_exit(1s) is none
    enter(process, "\u{1b}[200~alloc b 1\ralloc c 2\u{1b}[201~", "|AABCC.L......LL.|")
    process.type_text("\u{4}")
    expect process.wait_for_exit(1s) == 0
  })
}

// Without a line editor, the terminal drops the line itself, and the program only sees a signal.
test "a prompt with no line editor outlasts Ctrl-C too" with scenarios {
  with_pinned(() => {
    process = start_command("NO_COLOR=1 TERM=dumb pinned", has_terminal: true)
    for prompts in 1..=3 {
      expect becomes_true(1s, () => process.terminal_output().count("heap>") == prompts)
      process.signal(:int)
      expect process.wait_for_exit(10s) is none
    }

    enter(process, "alloc a 1", "|A.....L......LL.|")
    process.type_text("quit\r")
    expect process.wait_for_exit(1s) == 0
  })
}

test "keys that are typed ahead still edit, recall and drop lines" with scenarios {
  with_logs("xterm", process => {
    keys = "free log#1-99\u{7f}\ralloc a 2\r\u{1b}[A\rfree log\u{3}why 1"
    enter(process, keys, "Wanted: 1B, after step 2,011.\r\nIt fits, in a hole of 5B at 4B.")
  })
}

// Lines that the terminal may have cut.

test "the plain prompt refuses a line that the terminal has cut" with scenarios {
  cut = long_free[..4095]
  expect cut.ends_with(" log")
  with_logs("dumb", process => {
    enter(process, cut, "may have been cut, so it wasn't run. It can go in a trace file.")
    expect becomes_true(1s, () => process.terminal_output().count("heap>") == 2)
    enter(process, "free log#11", "After step 2,001, 1B of 2,000B is free")
  })
}

// A line of this many bytes that frees log#1. Its start is a byte-order mark or nothing.
fn padded_free(start: Str, size: Int) -> Text {
  line = "{start}free log#1 # {"é".repeat(1000)}"
  line + "x".repeat(size - line.size)
}

test "the plain prompt runs a line just when it's too short to have been cut" with scenarios {
  size = each(4094, 4095, 4096, 9000)
  line = padded_free(each("", "\u{feff}"), size)
  with_logs("dumb", process => {
    enter(
      process,
      "{line}\rwhy 2",
      "Wanted: 2B, after step {if size < 4095 { "2,001" } else { "2,000" }}.",
    )
    expect process.terminal_output().count("may have been cut") == Int(size >= 4095)
  })
}

test "so it does if the input ends with no newline" with scenarios {
  size = each(4094, 4095, 4096)
  with_logs("dumb", process => {
    process.type_text(padded_free("", size))
    process.close_input()
    expect process.wait_for_exit(10s) == 0
    expect process.terminal_output().contains("After step 2,001") == (size < 4095)
    expect process.terminal_output().contains("may have been cut") == (size >= 4095)
  })
}

test "a file, a pipe and the line editor take a longer line" with scenarios {
  (logs, expected) = ("heap 2000\n" + "alloc log 1\n".repeat(2000), "After step 2,700, 700B of")
  with_files([("long", logs + long_free)], () => {
    expect run_command("TERM=dumb long").stdout.starts_with(expected)
    expect run_command("TERM=dumb", input: logs + long_free).stdout.starts_with(expected)
  })

  with_logs("xterm", process => enter(process, pasted([long_free]), expected))
}

// What Linux leaves of a line that's typed while the program is busy.
fn as_kept(line: Str) -> Str { line.first_bytes(4095) }

// What's left of each of these lines, once it's cut, is a right command that frees other blocks.
test "a line that's typed during a wait is run whole, or refused" with scenarios {
  set_time_limit(120s)
  size = each(40, 4094, 4095, 4096, 4097, 9000)
  line = "free log#1 log#2" + "log#300".pad_start(size - 16)
  (before, has_newline) = (each("", "free log#9\r"), each(true, false))
  with_logs("xterm", before + as_kept(line) + if has_newline { "\r" } else { "" }, process => {
    expect process.wait_for_exit(20s) is none
    enter(process, "\rwhy 1", "Wanted: 1B")

    is_refused = size >= 4095
    step = 2000 + before.count("free") + if is_refused { 0 } else { 3 }
    expect process.terminal_output().contains("Wanted: 1B, after step {step.with_commas()}.")
    expect process.terminal_output().count("may have been cut") == Int(is_refused)
  })
}

test "a line that may have been cut can't be recalled, but can be pasted again" with scenarios {
  with_logs("xterm", as_kept(long_free) + "\r", process => {
    expect process.wait_for_exit(20s) is none
    enter(process, "\u{1b}[A\rwhy 1", "Wanted: 1B, after step 2,000.")
    expect process.wait_for_exit(1s) is none
    enter(process, pasted([long_free]), "After step 2,700, 700B of")
  })
}

test "a line that may have been cut is refused after Ctrl-Z too" with scenarios {
  with_logs("xterm", process => {
    enter(process, "free log#1\u{1a}{as_kept(long_free)}\rfree log", "may have been cut")
    expect process.wait_for_exit(1s) is none
    enter(process, "\rwhy 1", "Wanted: 1B, after step 2,000.")
  })
}

// Input that comes with a mistake.

test "a paste stops at its mistake, even before quit, and says so" with scenarios {
  with_logs("xterm", process => {
    enter(
      process,
      pasted(["heap 64", "alloc a 8", "why a#9", "quit"]),
      "numbered from 1 to 1\r\nThat was line 3. The lines after it weren't run.\r\n",
    )

    expect process.wait_for_exit(1s) is none
    enter(process, "alloc b 8", "b#1 (8B) landed at 8B.")
  })
}

test "the plain prompt can't tell a paste from typing, so it runs each line" with scenarios {
  with_logs("dumb", process => {
    enter(process, "heap 64\ralloc a 8\rwhy a#9\ralloc b 8\rquit", "b#1 (8B) landed at 8B.")
    expect process.wait_for_exit(1s) == 0
    expect not process.terminal_output().contains("That was line")
  })
}

table PastedLine | text: Str        | is_wrong: Bool {
  request        | "alloc a 1"      | false
  question       | "map"            | false
  empty          | ""               | false
  spaces         | "  "             | false
  comment        | "# a note"       | false
  quit           | "quit"           | false
  bad_words      | "free log #2"    | true
  bad_change     | "free log#1 job" | true
  bad_question   | "why log#3"      | true
  bad_replay     | "replay log 17"  | true
}

type Paste = List<PastedLine> where it.size <= 6

test "a paste runs just the lines before its first mistake or quit" (paste: Paste) with scenarios {
  stop = paste.find_where(line => line.is_wrong or line is :quit) else paste.size
  steps = 7 + paste[..stop].count(line => line is :request)
  with_pinned(() => {
    process = start_command("NO_COLOR=1 pinned", has_terminal: true)
    enter(process, "alloc b 1", "After step 7,")  // A paste's lines are counted from its own start.
    process.type_text(pasted(paste.map(line => line.text)) + "\r")
    has_quit = paste.get(stop) == :quit
    expect process.wait_for_exit(2s) == if has_quit { some(0) } else { none }

    output = process.terminal_output()
    has_dropped =
      not has_quit and paste[min(stop + 1, paste.size)..].any(line => line is not :empty | :spaces)
    expect output.count("That was line") == Int(has_dropped)
    expect output.contains("\nThat was line {stop + 1}. The lines after it weren't run.\r\n")
      == has_dropped
    expect output.contains("After step {steps},") and not output.contains("After step {steps + 1},")
    if not has_quit { enter(process, "why 1", "Wanted: 1B, after step {steps}.") }
  })
}

// The ways that lines can come together, other than as one marked paste at the prompt.
type Arrival = while_loading | unmarked | behind_a_marked_paste

test "no input that came with a mistake is run, however it came" (
  paste: Paste,
  arrival: Arrival,
  ends_midway: Bool,
) with scenarios {
  stop = paste.find_where(line => line.is_wrong or line is :quit) else paste.size
  steps = 6 + paste[..stop].count(line => line is :request)
  (has_quit, is_wrong) = (paste.get(stop) == :quit, paste.get(stop)?.is_wrong else false)
  var keys = ""
  for index, line in paste {
    keys.add(
      if index == 0 and arrival is :behind_a_marked_paste { pasted([line.text]) } else { line.text }
    )
    keys.add("\r")
  }

  if ends_midway { keys.add("alloc b 1") }
  with_pinned(() => {
    process = start_command("NO_COLOR=1 pinned", has_terminal: true)
    if arrival is not :while_loading { send(process, "", "heap>") }
    process.type_text(keys)
    expect process.wait_for_exit(2s) == if has_quit { some(0) } else { none }

    has_dropped =
      is_wrong and (ends_midway or paste[stop + 1..].any(line => line is not :empty | :spaces))
    expect process.terminal_output().count("The lines after it weren't run.") == Int(has_dropped)
    if has_quit { return }

    // Enter only runs the unfinished line if there was no mistake.
    enter(process, "\rwhy 1", "Wanted: 1B, after step {steps + Int(ends_midway and not is_wrong)}.")
  })
}

test "input is dropped after a mistake until it pauses for a tenth of a second" with scenarios {
  with_logs("xterm", process => {
    process.type_text("free nope\r")
    for _ in 0..20 {
      expect process.wait_for_exit(80ms) is none
      process.type_text("free log\r")
    }

    expect process.wait_for_exit(120ms) is none
    enter(process, "why 1", "Wanted: 1B, after step 2,000.")
  })
}
