// heapsplit [TRACE...]
//
// Runs the commands in each trace file, and then those on standard input.
import cli
import io
import screen_io
import sockets
import system
import tasks
import terminal
import extra/prompt
import ./keyboard { Entry, cut_line_size }
import ./script
import ./shell { BadLine, OutputLost, Shell, print }

const prompt_text = "heap> "

// Explains a failed allocation by finding the blocks that stand between it and a large enough hole.
// It runs each trace, and then reads more commands from standard input. `help` lists them.
data Options { traces: List<cli.File> }

Options is cli.Cli { traces as "TRACE" }

// A line of a file or a pipe was wrong.
data BadScript { message: Text }

fn BadScript.new(name: Str, line: BadLine) -> BadScript {
  BadScript { message: "{name}:{line.number}: {line.message}" }
}

// Reads a line on a terminal that's too simple for a line editor. There Ctrl-C is a signal.
fn read_plain_entry() -> Entry {
  sockets.receive_signals([:int], signals => {
    print(prompt_text)
    tasks.cancel_when(() => read_whole_line(), () => { _ = signals.next() })
  }) catch io.Error { reason: :canceled, .. } {
    :interrupted
  }
}

fn read_whole_line() -> Entry {
  // This limit counts the newline, which the last line may not have.
  found = io.read_stdin_line(cut_line_size) catch io.Error { reason: :too_large, .. } {
    return :may_be_cut
  }

  line = found else return :eof
  if line.size < cut_line_size { :text(line) } else { :may_be_cut }
}

fn converse(edit current: Shell) {
  current.greet()
  var editor = prompt.Input.new(prompt_text, [])
  loop {
    current.begin_entry()
    entry = keyboard.read_entry(edit editor) catch terminal.NoTerminal(_) { read_plain_entry() }
    match entry {
      :text(typed) => current.run_entry(typed)
      :may_be_cut => current.refuse(
        "a line of {cut_line_size.with_commas()} bytes or more may have been cut, "
          + "so it wasn't run. It can go in a trace file."
      )
      :interrupted => {}  // Ctrl-C drops the line, and not the session.
      :eof => return
    }

    if current.has_quit { return }
    current.echo()
  }
}

fn run() {
  // The usage goes through `print` like any other output, so that losing it is reported.
  options = cli.read<Options>("heapsplit", prints_help: false) catch e {
    if e.reason is not :help { fail e }
    return print(e.help.map(line => "{line}\n").join(""))
  }

  has_color = terminal.palette(:output) is :ansi16 | :ansi256 | :true_color
  var current = Shell.new(has_color)
  for file in options.traces {
    current = script.run_file(current, file.path()) catch BadLine(line) {
      fail BadScript.new(file.text(), line)
    }

    if current.has_quit { return current.finish() }
  }

  if Terminal.is_terminal(:input) {
    converse(edit current)
  } else {
    script.run_stream(edit current, io.stdin()) catch BadLine(line) {
      fail BadScript.new("standard input", line)
    }
  }

  current.finish()
}

fn main() -> u8 {
  run() catch failure {
    return match failure {
      cli.Error(e) => cli.report(e)
      BadScript(bad) => io.report(1, "heapsplit: {system.unquoted_line(bad.message)}")
      OutputLost(lost) if lost.error.reason is :closed => 141
      OutputLost(lost) => io.report(3, "heapsplit: the output is incomplete: {lost.error}")
      io.Error(e) => io.report(2, "heapsplit: {e}")
      system.FsError(e) => io.report(2, "heapsplit: can't use the terminal: {e}")
      screen_io.Interrupted(_) => 130  // The signal itself ends the program once main returns.
    }
  }

  0
}
