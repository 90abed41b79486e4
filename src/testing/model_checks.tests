// Checks a session's answers against the byte model.
import ../session { Session }
import ./acts { Act, trace_text }
import ./asking { say }
import ./byte_model { Model }
import ./wording { bytes_text }

// A heap this small is drawn with a cell for each byte.
pub const model_size = 40

pub fn session_after(acts: [Act]) -> Session {
  var session = Session.new(false)
  _ = say(edit session, trace_text(model_size, acts) + "map")
  session
}

pub type About = present | past | replay

// Checks an answer to `why ... all`, and returns the line that frees the blocks that it blames.
// That line isn't printed for the session's past, and a replay only has its names.
pub fn check_answer(model: Model, size: Int, answer: Str, about: About = :present) -> Text? {
  is_short = model.is_short_of(size)
  expect answer.contains("plain shortage") == is_short
  if is_short {
    expect not answer.contains("It fits") and not answer.contains("  free ")
    return none
  }

  best = model.best_run(size) else panic("the area has that many bytes")
  if best.names.is_empty() {
    expect answer.contains("\nIt fits, in {best.text()}.\n") and not answer.contains("  free ")
    return none
  }

  stories = best.names.map(name => model.story(name) else panic("it has a block")).join("")
  advice = model.free_line(best.names)
  expect answer.contains("\nThat's fragmentation: ") and not answer.contains("It fits")
  expect answer.contains(
    "holding {model.bytes_of(best.names)}B. No fewer would do.\n{model.tally(best.names)}\n{stories}\nFree"
  )
  expect answer.contains("  free ") == (about is :present)
  match about {
    :present => expect answer.contains("{best.text()}:\n  {advice}\n")
    :past => expect answer.ends_with("{best.text()}.\n")
    :replay => expect answer.contains("{best.text()}:\n  {advice.trim_prefix("free ")}\n")
  }

  advice
}

// Follows any advice that the answer gives, on a session that has only had these acts.
pub fn check_and_follow(
  acts: [Act],
  model: Model,
  size: Int,
  answer: Str,
  about: About = :present,
) {
  advice = check_answer(model, size, answer, about) else return
  var session = session_after(acts)
  expect say(edit session, "{advice}\nalloc wanted {size}\nwhy wanted#1")
    .starts_with("wanted#1 ({size}B) landed at")
}

// Checks all that a replay says of each request, given the size that the label's area should have.
pub fn check_replay(edit session: Session, acts: [Act], label: Str, command: Str, area_size: Int) {
  border = model_size - area_size
  var models = [Model.new(0, border), Model.new(border, model_size)]
  for index, act in acts {
    edit model = models[Int(act.label() == label)]
    model.perform(act, index + 1)
    if act.size is some(size) and not model.memories.has(act.name) {
      answer = say(edit session, "{command} why {act.name} all")
      expect answer.contains("\n{act.name} ({size}B) was refused at step {index + 1}, in the ")
      _ = check_answer(model, size, answer, :replay)
    }
  }

  // With no question, it shows the replay beside the session.
  var own = Model.new(0, model_size)
  for act in acts { own.perform(act, 0) }
  asked = acts.filter(act => act.size is not none).map(act => act.name)
  before = asked.filter(name => not own.memories.has(name))
  after = asked.filter(name => not models.any(model => model.memories.has(name)))
  outcome = say(edit session, command)
  expect outcome.contains(
    "goes from {bytes_text(own.widest_below(model_size))} to {bytes_text(models[0].widest_below(border))} "
      + "in the main area, and refusals from {before.size} to {after.size}.\n"
  )

  for (title, names) in [
    ("Now granted", before.filter(name => not after.has(name))),
    ("Still refused", before.filter(name => after.has(name))),
    ("Newly refused", after.filter(name => not before.has(name))),
  ] {
    expect outcome.contains("  {title}: ") == not names.is_empty()
    if names.last() is some(last) { expect outcome.contains("  {title}: {last} (") }
  }

  for model in models {
    for name in model.memories.keys() {
      story = model.story(name) else panic("it was granted")
      expect say(edit session, "{command} why {name}").contains(".\n{story}That was only a replay.")
    }
  }

  for size in [1, 5, 9] {
    _ = check_answer(models[0], size, say(edit session, "{command} why {size} all"), :replay)
  }
}
