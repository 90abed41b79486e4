// The trace so far, the heap that it has made, and what each command does with them.
part proofs/session

import parallel
import ./batch { Batch }
import ./commands { Command }
import ./comparison
import ./explain
import ./heap { Heap, Runner }
import ./layout { Amount }
import ./overview
import ./replay { AreaTooLarge, Baseline, Replay }
import ./trace { Problem, Trace }

const default_heap_size = 64 << 10

// The heap only catches up with the trace when there's a question about it. That lets it run on one
// core while replays run on the others.
pub type Session { trace: Trace, runner: Runner, has_color: Bool }
  // The heap is what first fit makes of the steps that it has run.
  claim @runner.has_run(@trace.steps())

pub fn Session.new(has_color: Bool) -> Session {
  Session { trace: Trace.new(), runner: Runner.new(default_heap_size), has_color }
}

pub fn Session.change(edit self, command: Command) {
  require command.is_change()
  claim if fails { identical(self, old self) }

  match command {
    :heap(size) => (@trace, @runner) = (Trace.new(), Runner.new(size))
    :alloc(label, size) => _ = @trace.ask(label, size)
    :free(names) => @trace.free(names)
    :map | :why(_) | :replay(_) | :compare(_) | :help | :quit => panic("it's a change")
  }
}

// Returns false, and changes nothing, if any of its steps is wrong.
pub fn Session.add_batch(edit self, batch: Batch) -> Bool { @trace.add_batch(batch) }

// A failure is carried back from another core as a value, so that earlier answers aren't lost.
type Attempt<T> = done(T) | bad_name(Problem) | bad_area(AreaTooLarge)

fn attempt<T>(work: pure fn() -> T fails Problem | AreaTooLarge) -> Attempt<T> {
  :done(work() catch failure {
    return match failure {
      Problem(problem) => :bad_name(problem)
      AreaTooLarge(problem) => :bad_area(problem)
    }
  })
}

fn Attempt.result<T>(self) -> read T {
  match self {
    :done(value) => value
    :bad_name(problem) => fail problem
    :bad_area(problem) => fail problem
  }
}

// Works on all the questions at once, and returns a reply to each, in order.
pub fn Session.ask(edit self, questions: [Command]) -> List<Reply> {
  // Trying an alternative, or asking anything else, leaves the trace and the heap's size as they
  // were. The heap only catches up, so once it has, nothing at all changes.
  claim @is_like(old self) and @runner.heap.step == @trace.last_step()
  claim if old @runner.heap.step == old @trace.last_step() { identical(self, old self) }

  // Each reply is the one that its question would get alone.
  claim result.size == questions.size and every i, question in questions {
    identical(result[i].attempt, attempt_alone(@trace, @runner.heap, question, @has_color))
  }

  (trace, heap_size, has_color) = (@trace, @runner.heap.size, @has_color)
  edit runner = @runner
  (replays, (answers, baseline)) = parallel.both_complete(
    () => parallel.map(questions, question => run_replay(trace, heap_size, question, has_color)),
    () => {
      runner.catch_up(trace)
      answer_from_heap(trace, runner.heap, questions, has_color)
    },
  )

  parallel.filled_by(questions.size, index => Reply {
    attempt: if needs_baseline(questions[index]) {
      finish(trace, replays[index], answers[index], baseline)
    } else {
      finish(trace, replays[index], answers[index], none)
    },
  })
}

fn finish(
  trace: Trace,
  replayed: Attempt<Replay?>,
  answered: Attempt<Text?>,
  baseline: Baseline?,
) -> Attempt<Text> {
  attempt(() => match replayed.result() {
    some(found) => found.answer(trace, baseline)
    none => answered.result() else panic("any other question has an answer")
  })
}

// Returns none for any other kind of question.
fn run_replay(
  trace: Trace,
  heap_size: Amount,
  question: Command,
  has_color: Bool,
) -> Attempt<Replay?> {
  :replay(alternative) = question else return :done(none)
  attempt(() => some(replay.run(trace, heap_size, alternative, has_color)))
}

fn needs_baseline(question: Command) -> Bool { question is :replay(it) and it.question is none }

// Answers the questions that aren't replays, and finds the baseline if a replay needs it.
fn answer_from_heap(
  trace: Trace,
  heap: Heap,
  questions: [Command],
  has_color: Bool,
) -> (List<Attempt<Text?>>, Baseline?) {
  proved require heap.follows(trace) and heap.remembers()
  claim result.0.size == questions.size and every i, question in questions {
    identical(result.0[i], answer(trace, heap, question, has_color))
  }

  claim if questions.any(question => needs_baseline(question)) {
    identical(result.1, some(Baseline.of(trace, heap, has_color)))
  }

  any_needs_baseline = questions.any(question => needs_baseline(question))
  parallel.both_complete(
    () => parallel.map(questions, question => answer(trace, heap, question, has_color)),
    () => if any_needs_baseline { some(Baseline.of(trace, heap, has_color)) } else { none },
  )
}

fn answer(trace: Trace, heap: Heap, question: Command, has_color: Bool) -> Attempt<Text?> {
  proved require heap.follows(trace) and heap.remembers()

  attempt(() => match question {
    :map => overview.map(trace, heap, has_color)
    :why(subject) => explain.answer(trace, heap, subject, has_color)
    :compare(labels) => comparison.answer(trace, heap, labels)
    :help => commands.help()
    :replay(_) => none
    :heap(_) | :alloc(_, _) | :free(_) | :quit => panic("it's a question")
  })
}

pub type Reply { attempt: Attempt<Text> }

// Returns the answer, or fails with what was wrong with the question.
pub fn Reply.text(self) -> Str { @attempt.result() }

pub fn Session.map(edit self) -> Text {
  claim @is_like(old self) and @runner.heap.step == @trace.last_step()
  claim result == overview.map(@trace, @runner.heap, @has_color)

  @runner.catch_up(@trace)
  overview.map(@trace, @runner.heap, @has_color)
}

// Shows what a change did, for someone who has just typed it.
pub fn Session.echo(edit self) -> Text {
  claim @is_like(old self) and @runner.heap.step == @trace.last_step()

  map = @map()
  if @trace.last_step() == 0 { return map }
  event = @trace.event_at(@trace.last_step())
  if event.is_free { map } else { overview.outcome(@trace, @runner.heap, event.request) + map }
}

// The sessions have the same trace and settings. Their heaps may have run different amounts of it.
pub spec fn Session.is_like(self, other: Session) -> Bool {
  identical(@trace, other.trace)
    and @runner.heap.size == other.runner.heap.size
    and @has_color == other.has_color
}
