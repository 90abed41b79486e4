// Runs lines of commands on a session, and prints the answers.
import io
import ./batch { Batch }
import ./commands
import ./replay
import ./scanner { Part }
import ./session { Session }
import ./trace

// Questions that come together are worked on together. Each replay holds a layout until it's
// printed, so only this many wait at once.
const most_waiting = 16

// A script stops at its first bad line, since what follows would describe some other heap.
pub data BadLine { number: Int, message: Text }

pub data OutputLost { error: io.Error }

data WaitingQuestion { line_number: Int, line: List<u8> }

pub type Shell {
  session: Session,
  pub readonly has_quit: Bool = false,
  is_behind: Bool = false,  // The heap has changed since anything was printed about it.
  needs_gap: Bool = false,  // The last line printed was the end of an answer.
  line_number: Int = 0,
  waiting: List<WaitingQuestion> = [],
}

pub fn Shell.new(has_color: Bool) -> Shell { Shell { session: Session.new(has_color) } }

pub fn print(text: Str) {
  io.write_stdout(text) catch error { fail OutputLost { error } }
}

// Prints an answer, with a blank line between it and the one before.
pub fn Shell.show(edit self, answer: Str) {
  print(if @needs_gap { "\n{answer}" } else { answer })
  @needs_gap = true
}

pub fn Shell.begin_script(edit self) { @line_number = 0 }

// Call this before a prompt, which takes the place of the gap.
pub fn Shell.begin_entry(edit self) {
  print("\n")
  (@is_behind, @needs_gap) = (false, false)
}

pub fn Shell.greet(edit self) { @show(@session.map() + "Type help for the commands.\n") }

// Shows what the last change did, unless a question has been answered since.
pub fn Shell.echo(edit self) {
  if @is_behind { @show(@session.echo()) }
}

// Draws the heap if the input ended with a change.
pub fn Shell.finish(edit self) {
  if @is_behind { @show(@session.map()) }
}

// Does the same as `run_lines`, given a scan of the text. A batch that has a wrong step is run a
// line at a time, which finds the step and says what's wrong with it.
pub fn Shell.run_parts(edit self, text: [u8], parts: [Part]) {
  var start: Size = 0
  for part in parts {
    if @has_quit { return }
    if part.batch is some(batch) and @try_batch(batch) {
      @line_number += part.line_count
    } else {
      @run_lines(text[start..part.end])
    }

    start = part.end
  }
}

fn Shell.try_batch(edit self, batch: Batch) -> Bool {
  claim if fails or not @waiting.is_empty() { @is_like(old self) }  // As for a single line.

  if batch.tags.is_empty() { return true }
  @answer_waiting()
  if not @session.add_batch(batch) { return false }
  @is_behind = true
  true
}

// Runs some lines, which are counted from 1, and answers all of their questions.
pub fn Shell.run_text(edit self, text: [u8]) {
  @begin_script()
  @run_lines(text)
  @answer_waiting()
}

// Questions at the end are left for `answer_waiting`.
fn Shell.run_lines(edit self, text: [u8]) {
  for line in text.lines() {
    if @has_quit { return }
    @line_number += 1
    @run_line(line)
  }
}

fn Shell.run_line(edit self, line: [u8]) {
  // A line that's refused changes nothing, and nor does one that follows a wrong question. So no
  // line takes effect while a question is still waiting.
  claim if fails or not @waiting.is_empty() { @is_like(old self) }

  parsed = commands.parse(line) catch mistake {
    @answer_waiting()
    fail BadLine { number: @line_number, message: mistake.message() }
  }

  command = parsed else return
  if command is :quit {
    @answer_waiting()
    @has_quit = true
  } else if command.is_change() {
    @answer_waiting()
    @session.change(command) catch problem {
      fail BadLine { number: @line_number, message: problem.message() }
    }

    @is_behind = true
  } else {
    @waiting.push(WaitingQuestion { line_number: @line_number, line })
    if @waiting.size == most_waiting { @answer_waiting() }
  }
}

pub fn Shell.answer_waiting(edit self) {
  claim @is_like(old self) and @waiting.is_empty()

  if @waiting.is_empty() { return }
  waiting = @waiting.take()
  questions = waiting.filter_map(question => {
    commands.parse(question.line) catch _ { panic("it was parsed before it waited") }
  })

  for index, reply in @session.ask(questions) {
    answer = reply.text() catch failure {
      message = match failure {
        trace.Problem(problem) => problem.message()
        replay.AreaTooLarge(problem) => problem.message()
      }

      fail BadLine { number: waiting[index].line_number, message }
    }

    @show(answer)
    if questions[index] is not :help { @is_behind = false }
  }
}

spec fn Shell.is_like(self, other: Shell) -> Bool {
  @session.is_like(other.session) and @has_quit == other.has_quit
}
