// heapsplit [TRACE...]
//
// Runs the commands in each trace file, and then those on standard input.
import cli
import io
import screen_io
import system
import terminal
import extra/prompt
import ./commands
import ./replay
import ./session { Session }
import ./trace

const prompt_text = "heap> "

// Explains a failed allocation by finding the blocks that stand between it and a large enough hole.
// It runs each trace, and then reads more commands from standard input. `help` lists them.
data Options { traces: List<cli.File> }

Options is cli.Cli { traces as "TRACE" }

// The ways that a run can end before its input does.
type Stop = quit | bad_line(Text) | output_lost(io.Error)

// `is_behind` says that the heap has changed since anything was printed about it, and
// `needs_gap` that the last line printed was the end of an answer.
type Shell { session: Session, is_behind: Bool = false, needs_gap: Bool = false }

fn print(text: Str) {
  io.write_stdout(text) catch e { fail Stop.output_lost(e) }
}

fn Shell.show(edit self, answer: Str) {
  print(if @needs_gap { "\n{answer}" } else { answer })
  @needs_gap = true
}

fn Shell.run_line(edit self, line: [u8]) {
  command = commands.parse(line) else return
  if command is :quit { fail Stop.quit }
  if @session.run(command) is some(answer) { @show(answer) }
  if command is not :help { @is_behind = command.is_change() }
}

// Returns what was wrong with the line, if anything.
fn Shell.try_line(edit self, line: [u8]) -> Text? {
  @run_line(line) catch failure {
    match failure {
      commands.Mistake(mistake) => return mistake.message()
      trace.Problem(problem) => return problem.message()
      replay.AreaTooLarge(problem) => return problem.message()
      Stop(stop) => fail stop
    }
  }

  none
}

// Stops at the first bad line, since what follows it would describe some other heap.
fn Shell.run_script(edit self, name: Str, take input: io.Reader) {
  var line_number = 0
  input.each_line(line => {
    line_number += 1
    if @try_line(line) is some(message) { fail Stop.bad_line("{name}:{line_number}: {message}") }
  })
}

// Returns what was typed or pasted, or none at the end of the input.
fn read_entry(edit editor: prompt.Input) -> List<u8>? {
  entry = terminal.prompt(screen => with screen_io.ScreenIo = screen {
    editor.read()
  }) catch terminal.NoTerminal(_) {
    // This terminal is too simple for a line editor.
    print(prompt_text)
    return io.read_stdin_line(system.no_limit)
  }

  match take entry {
    :text(typed) => typed.into_bytes()
    :interrupted => some([])  // Ctrl-C drops the line, and not the session.
    :eof => none
  }
}

fn Shell.converse(edit self) {
  @show(@session.map() + "Type help for the commands.\n")
  var editor = prompt.Input.new(prompt_text, [])
  loop {
    print("\n")
    (@is_behind, @needs_gap) = (false, false)
    entry = read_entry(edit editor) else return
    for line in entry.split('\n') {
      mistake = @try_line(line) else continue
      @show("{mistake}\n")
      break
    }

    if @is_behind { @show(@session.echo()) }
  }
}

fn run(options: Options) {
  has_color = terminal.palette(:output) is :ansi16 | :ansi256 | :true_color
  var shell = Shell { session: Session.new(has_color) }
  {
    for file in options.traces { shell.run_script(file.text(), io.reader(file.path())) }
    if Terminal.is_terminal(:input) {
      shell.converse()
    } else {
      shell.run_script("standard input", io.stdin())
    }
  } catch Stop(:quit) {}

  if shell.is_behind { shell.show(shell.session.map()) }
}

fn main() -> u8 {
  options = cli.read<Options>("heapsplit") catch e { return cli.report(e) }
  run(options) catch failure {
    return match failure {
      Stop(:quit) => 0
      Stop(:bad_line(message)) => io.report(1, "heapsplit: {system.unquoted_line(message)}")
      Stop(:output_lost(e)) if e.reason is :closed => 141
      Stop(:output_lost(e)) => io.report(3, "heapsplit: the output is incomplete: {e}")
      io.Error(e) => io.report(2, "heapsplit: {e}")
      system.FsError(e) => io.report(2, "heapsplit: can't use the terminal: {e}")
      screen_io.Interrupted(_) => 130  // The signal itself ends the program once main returns.
    }
  }

  0
}
