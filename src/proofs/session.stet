// No answer depends on which questions came before it.
//
// A question leaves a session like it was, and the same change keeps two like sessions alike. So
// after the same changes, with any questions between them, two sessions are alike, and those give
// the same answers. Nothing calls these functions: each makes its calls so that it can be proved.
part of session

// The reply to a question that's asked by itself.
spec fn attempt_alone(
  trace: Trace,
  heap: Heap,
  question: Command,
  has_color: Bool,
) -> Attempt<Text> {
  require heap.follows(trace) and heap.remembers()

  baseline = if needs_baseline(question) { some(Baseline.of(trace, heap, has_color)) } else { none }
  replayed = run_replay(trace, heap.size, question, has_color)
  finish(trace, replayed, answer(trace, heap, question, has_color), baseline)
}

// Like sessions give a question the same reply, whatever else each is asked along with it.
pub fn replies_agree(
  edit a: Session,
  edit b: Session,
  these: [Command],
  those: [Command],
) -> ProofOnly<Bool> {
  proved require a.is_like(b)
  claim result

  (left, right) = (a.ask(these), b.ask(those))
  proof heap.runs_agree(a.runner, b.runner, a.trace.steps())
  proof_only(
    every i,
    question in these {
      every j, other in those {
        if identical(question, other) { identical(left[i], right[j]) }
      }
    },
  )
}

// They also draw the same map, and show the same after a change.
pub fn drawings_agree(edit a: Session, edit b: Session, is_echo: Bool) -> Bool {
  proved require a.is_like(b)
  claim result

  (left, right) = if is_echo { (a.echo(), b.echo()) } else { (a.map(), b.map()) }
  proof heap.runs_agree(a.runner, b.runner, a.trace.steps())
  left == right
}

// A change has the same outcome in like sessions, and leaves them alike.
pub fn changes_agree(edit a: Session, edit b: Session, command: Command) -> ProofOnly<Bool> {
  require command.is_change()
  proved require a.is_like(b)
  claim result and a.is_like(b)

  (left, right) = (problem_with(edit a, command), problem_with(edit b, command))
  proof_only(identical(left, right))
}

fn problem_with(edit session: Session, command: Command) -> Problem? {
  session.change(command) catch problem { return problem }
  none
}

// So does a batch of them.
pub fn batches_agree(edit a: Session, edit b: Session, batch: Batch) -> Bool {
  proved require a.is_like(b)
  claim result and a.is_like(b)

  a.add_batch(batch) == b.add_batch(batch)
}
