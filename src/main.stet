// heapsplit [TRACE...]
//
// Runs the commands in each trace file, and then those on standard input.
import cli
import io
import system
import terminal
import ./commands
import ./replay
import ./session { Session }
import ./trace

// Explains a failed allocation by finding the blocks that stand between it and a large enough hole.
// It runs each trace, and then reads more commands from standard input. `help` lists them.
data Options { traces: List<cli.File> }

Options is cli.Cli { traces as "TRACE" }

// The ways that a run can end before its input does.
type Stop = quit | bad_line(Text) | output_lost(io.Error)

// `is_behind` says that the heap has changed since anything was printed about it.
type Shell { session: Session, is_behind: Bool = false }

fn print(text: Str) {
  io.write_stdout(text) catch e { fail Stop.output_lost(e) }
}

fn Shell.run_line(edit self, line: [u8]) {
  command = commands.parse(line) else return
  if command is :quit { fail Stop.quit }
  if @session.run(command) is some(answer) { print(answer) }
  if command is not :help { @is_behind = command.is_change() }
}

// Returns what was wrong with the line, if anything.
fn Shell.try_line(edit self, line: [u8]) -> Text? {
  @run_line(line) catch failure {
    match failure {
      commands.Mistake(mistake) => return mistake.message()
      trace.Problem(problem) => return problem.message()
      replay.AreaTooLarge(problem) => return problem.message()
      Stop(stop) => fail stop
    }
  }

  none
}

// Stops at the first bad line, since what follows it would describe some other heap.
fn Shell.run_script(edit self, name: Str, take input: io.Reader) {
  var line_number = 0
  input.each_line(line => {
    line_number += 1
    if @try_line(line) is some(message) { fail Stop.bad_line("{name}:{line_number}: {message}") }
  })
}

fn Shell.converse(edit self) {
  print(@session.map() + "Type help for the commands.\n")
  @is_behind = false
  loop {
    print("\nheap> ")
    line = io.read_stdin_line(system.no_limit) else return
    if @try_line(line) is some(message) { print("{message}\n") }
    if @is_behind { print(@session.echo()) }
    @is_behind = false
  }
}

fn run(options: Options) {
  has_color = terminal.palette(:output) is :ansi16 | :ansi256 | :true_color
  var shell = Shell { session: Session.new(has_color) }
  {
    for file in options.traces { shell.run_script(file.text(), io.reader(file.path())) }
    if Terminal.is_terminal(:input) {
      shell.converse()
    } else {
      shell.run_script("standard input", io.stdin())
    }
  } catch Stop(:quit) {}

  if shell.is_behind { print(shell.session.map()) }
}

fn main() -> u8 {
  options = cli.read<Options>("heapsplit") catch e { return cli.report(e) }
  run(options) catch failure {
    return match failure {
      Stop(:quit) => 0
      Stop(:bad_line(message)) => io.report(1, "heapsplit: {system.unquoted_line(message)}")
      Stop(:output_lost(e)) if e.reason is :closed => 141
      Stop(:output_lost(e)) => io.report(3, "heapsplit: the output is incomplete: {e}")
      io.Error(e) => io.report(2, "heapsplit: {e}")
    }
  }

  0
}
