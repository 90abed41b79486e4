// heapsplit [TRACE...]
//
// Runs the commands in each trace file, and then those on standard input.
import cli
import io
import screen_io
import system
import terminal
import ./prompt
import ./script
import ./shell { BadLine, OutputLost, Shell, print }

// Explains a failed allocation by finding the blocks that stand between it and a large enough hole.
// It runs each trace, and then reads more commands from standard input. `help` lists them.
data Options { traces: List<cli.File> }

Options is cli.Cli { traces as "TRACE" }

// A line of a file or a pipe was wrong.
data BadScript { message: Text }

fn BadScript.new(name: Str, line: BadLine) -> BadScript {
  BadScript { message: "{name}:{line.number}: {line.message}" }
}

fn run() {
  // The usage goes through `print` like any other output, so that losing it is reported.
  options = cli.read<Options>("heapsplit", prints_help: false) catch e {
    if e.reason is not :help { fail e }
    return print(e.help.map(line => "{line}\n").join(""))
  }

  has_color = terminal.palette(:output) is :ansi16 | :ansi256 | :true_color
  var current = Shell.new(has_color)
  for file in options.traces {
    current = script.run_file(current, file.path()) catch BadLine(line) {
      fail BadScript.new(file.text(), line)
    }

    if current.has_quit { return current.finish() }
  }

  if Terminal.is_terminal(:input) {
    prompt.converse(edit current)
  } else {
    script.run_stream(edit current, io.stdin()) catch BadLine(line) {
      fail BadScript.new("standard input", line)
    }
  }

  current.finish()
}

fn main() -> u8 {
  run() catch failure {
    return match failure {
      cli.Error(e) => cli.report(e)
      BadScript(bad) => io.report(1, "heapsplit: {system.unquoted_line(bad.message)}")
      OutputLost(lost) if lost.error.reason is :closed => 141
      OutputLost(lost) => io.report(3, "heapsplit: the output is incomplete: {lost.error}")
      io.Error(e) => io.report(2, "heapsplit: {e}")
      system.FsError(e) => io.report(2, "heapsplit: can't use the terminal: {e}")
      screen_io.Interrupted(_) => 130  // The signal itself ends the program once main returns.
    }
  }

  0
}
