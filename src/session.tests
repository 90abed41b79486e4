// No question changes a session, or the answer to another question.
import random
import ./testing/acts { random_acts, trace_text }
import ./testing/asking { say }
import ./testing/model_checks { model_size, session_after }

// Other tests can't see inside a session.
pub fn live_count(edit session: Session) -> Int {
  session.runner.catch_up(session.trace)
  session.runner.heap.whole_layout(session.trace).blocks.size
}

test "no line of an alternative's answer would change the session if it were typed" (seed: u32) {
  acts = random_acts(seed)
  label = acts[0].label()
  subjects = ["", "7", "16"] + acts.filter(act => act.size is not none).map(act => act.name)
  questions = subjects.map(subject => "replay {label} 4 why {subject} all")
  var session = session_after(acts)
  for question in questions + ["replay {label}", "replay {label} why", "compare"] {
    for line in say(edit session, question).lines() {
      command = (commands.parse(line) catch _ { none }) else continue
      expect not command.is_change()
    }
  }
}

test "questions that are asked together get the answers that they would alone" (seed: u32) {
  acts = random_acts(seed)
  label = acts[0].label()
  lines = [
    "replay {label}",
    "why",
    "replay {label} 9 why",
    "map",
    "why {acts[0].name}",
    "help",
    "compare",
    "compare {label}",
  ]
  var session = Session.new(false)
  _ = say(edit session, trace_text(model_size, acts))
  replies = session.ask(lines.filter_map(line => commands.parse(line)))
  expect session == session_after(acts)
  for index, line in lines { expect replies[index].text() == say(edit session, line) }
}

// The heap reads many steps at a time, and looks old blocks up ahead, so this trace is long enough
// for a question to change where those reads begin.
test "no answer depends on the questions that came before it" {
  var rng = random.new(each(1, 2, 3)), quiet = Session.new(false), curious = Session.new(false)
  var unfreed = List<Int>(), count = 0
  for step in 0..20_000 {
    line = if unfreed.is_empty() or rng.below(20) < 11 {
      count += 1
      unfreed.push(count)
      "alloc a {1 + rng.below(90)}"
    } else {
      "free a#{unfreed.swap_remove(rng.below(unfreed.size))}"
    }

    _ = (say(edit quiet, line), say(edit curious, line))
    if step > 0 and rng.below(2000) == 0 {
      _ = say(edit curious, ["map", "why", "why 300", "replay a", "help", "compare"][rng.below(6)])
    }
  }

  for line in ["map", "why all", "why 900 all", "why a#{count}", "replay a 60K", "compare"] {
    expect say(edit curious, line) == say(edit quiet, line)
  }

  expect curious.runner.heap == quiet.runner.heap
}
