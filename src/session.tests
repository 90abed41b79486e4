// These tests give a session lines of text, and read its answers as a user would.
import random

// Runs each line, and returns what the last one answered.
fn Session.say(edit self, lines: Str) -> Text {
  var answer = ""
  for line in lines.lines() {
    command = commands.parse(line) else continue
    answer = ""
    if command.is_change() { @change(command) } else { answer = @ask([command])[0].text() }
  }

  answer
}

fn answer_to(lines: Str) -> Text {
  var session = Session.new(false)
  session.say(lines)
}

const pinned = "heap 16\nalloc job 6\nalloc log 1\nalloc job 6\nalloc log 2\nfree job\n"

test "a refusal is explained by the blocks that split the heap" {
  expect answer_to(pinned + "alloc big 9\nwhy") == """
    big#1 (9B) was refused at step 7.
    That's fragmentation: 13B of 16B is free (81%), but the widest hole is 6B.
         0 |......L......LL.|
            ~~~~~~^~~~~~~
    The best stretch (~) is split by 1 block (^) holding 1B. No fewer would do.

    log#1 (1B) landed at 6B in step 2, right after job#1, freed in step 5.
      The lowest hole that fit was 10B of memory that had never been used.

    Freeing it opens a hole of 13B at 0:
      free log#1

    """
}

test "an earlier refusal is explained by the heap that refused it" {
  answer = answer_to(pinned + "alloc big 9\nfree log\nalloc big 16\nwhy big#1")
  expect answer.contains("|......L......LL.|")
  expect answer.ends_with("before step 7 would have opened a hole of 13B at 0:\n  free log#1\n")
}

test "a story leaves out what happened after the refusal" {
  lines = "heap 7\nalloc a 1\nalloc b 3\nalloc c 1\nfree a\nalloc d 3\nfree b\n"
  expect answer_to(lines + "why")
    .contains("c#1 (1B) landed at 4B in step 3, right after b#1, still")
  expect answer_to(lines + "why c#1").contains("right after b#1, freed in step 6.")
}

test "a block that was granted has a story too" {
  expect answer_to(pinned + "alloc a 5\nalloc b 2\nwhy b#1") == """
    b#1 (2B) landed at 7B in step 8, right after log#1, still there.
      The lowest hole that fit was 6B, last widened by job#2, freed in step 6.
      The holes below it were too small: the widest was 1B.

    """
  expect answer_to(pinned + "why job#1")
    .starts_with("job#1 (6B) landed at 0 in step 1, at the very")
}

test "a shortage is called one, and blames no block" {
  expect answer_to(pinned + "why 14") == """
    Wanted: 14B, after step 6.
    That's a plain shortage, and not fragmentation.
    Only 13B of 16B is free (81%), which is 1B too little.
         0 |......L......LL.|
      L log: 3B in 2 blocks

    """
  expect answer_to(pinned + "why 17").contains("It wouldn't fit even if all 16B were free.")
  expect answer_to(pinned + "why 6").contains("It fits, in a hole of 6B at 0.")
  expect answer_to(pinned + "why").starts_with("Nothing has been refused.")
}

test "a long list of blockers waits for all, and a small stretch is drawn up close" {
  lines = "heap 1K\n" + "alloc a 1\nalloc b 1\n".repeat(512) + "free a\n"
  brief = answer_to(lines + "why 15")
  expect brief.contains("Up close:\n     0 |.B.B.B.B.B.B.B.|\n        ~^~^~^~^~^~^~^~\n")
  expect brief.contains("... and 1 more.") and not brief.contains("  free ")
  expect answer_to(lines + "why 15 all").ends_with("  free b#1 b#2 b#3 b#4 b#5 b#6 b#7\n")
}

// The model is written from the spec. It keeps the name of each byte's block, or "" if it's free.
type Model { owners: List<Text> }

fn Model.allocate(edit self, name: Str, size: Int, from: Int, to: Int) -> Int? {
  for start in from..=to - size {
    if @owners[start..start + size].any(owner => owner != "") { continue }
    for at in start..start + size { @owners[at] = name }
    return start
  }

  none
}

fn Model.free(edit self, name: Str) {
  for edit owner in @owners {
    if owner == name { owner = "" }
  }
}

// Tries the request at every address.
fn Model.fewest_blockers(self, size: Int) -> Int? {
  List
    .filled_by(
      @owners.size - size + 1,
      start => Set.of(@owners[start..start + size].filter(owner => owner != "")).size,
    )
    .min()
}

const model_size = 40

data Act { name: Text, size: Int? }  // With no size, it's a free.

fn Act.line(self) -> Text {
  if @size is some(size) { "alloc {@name[..1]} {size}" } else { "free {@name}" }
}

fn random_acts(seed: u32) -> List<Act> {
  var rng = random.new(seed), acts = List<Act>(), unfreed = List<Text>(), counts = [0; 3]
  for _ in 0..1 + rng.below(60) {
    if unfreed.is_empty() or rng.below(5) < 3 {
      label = rng.below(3)
      counts[label] += 1
      name = "{"abc"[label..label + 1]}#{counts[label]}"
      acts.push(Act { name, size: 1 + rng.below(3 + 3 * label) })
      unfreed.push(name)
    } else {
      acts.push(Act { name: unfreed.swap_remove(rng.below(unfreed.size)), size: none })
    }
  }

  acts
}

fn session_after(acts: [Act]) -> Session {
  var session = Session.new(false)
  _ = session.say("heap {model_size}\n" + acts.map(act => act.line()).join("\n") + "\nmap")
  session
}

test "every answer agrees with a model, and its advice works" (seed: u32) {
  acts = random_acts(seed)
  var session = session_after(acts), model = Model { owners: List<Text>.filled(model_size, "") }
  for index, act in acts {
    size = act.size else {
      model.free(act.name)
      continue
    }

    answer = session.say("why {act.name}")
    if model.allocate(act.name, size, 0, model_size) is some(start) {
      address = if start == 0 { "0" } else { "{start}B" }
      expect answer.starts_with("{act.name} ({size}B) landed at {address} in step {index + 1}, ")
      expect start == 0 or answer.contains("right after {model.owners[start - 1]},")
    } else {
      expect answer.starts_with("{act.name} ({size}B) was refused at step {index + 1}.")
      check_answer(acts[..index], model, size, session.say("why {act.name} all"))
    }
  }

  for size in 1..=model_size + 1 {
    check_answer(acts, model, size, session.say("why {size} all"))
  }
}

fn check_answer(acts: [Act], model: Model, size: Int, answer: Str) {
  is_short = model.owners.count(owner => owner == "") < size
  expect answer.contains("plain shortage") == is_short
  fewest = if is_short { none } else { model.fewest_blockers(size) }
  expect answer.contains("It fits") == (fewest == 0)

  advice = answer.lines().first_where(line => line.starts_with("  free ")) else {
    expect is_short or fewest == 0
    return
  }

  expect advice.words().count() - 1 == fewest
  var session = session_after(acts)
  expect session.say("{advice}\nalloc wanted {size}\nwhy wanted#1").contains("B) landed at")
}

test "a replay shows that keeping a label apart lets the request in" {
  expect answer_to(pinned + "alloc big 9\nreplay log") == """
    Replaying 7 steps, with the top 3B of the same 16B kept for log.
    Your session:
         0 |......L......LL.|
    The replay, with the separate area marked (=):
         0 |BBBBBBBBB....LLL|
                         ===
      L log: 3B in 2 blocks
      B big: 9B in 1 block
    The widest hole goes from 6B to 4B in the main area, and refusals from 1 to 0.
      Now granted: big#1 (9B) at step 7.
    That was only a replay. Your session hasn't changed.

    """
}

test "a replay reports the harm that it does, and can be asked why" {
  lines = pinned + "alloc big 15\nreplay log 2"
  expect answer_to(lines).contains("  Still refused: big#1 (15B) at step 7.\n")
  expect answer_to(lines).contains("  Newly refused: log#2 (2B) at step 4.\n")
  expect answer_to(lines + " why log#2")
    .contains("refused at step 4, in the separate area.\nThat's a plain shortage")
  expect answer_to(lines + " why 14").contains("in the main area.\nIt fits")
  expect answer_to(pinned + "replay big") fails trace.Problem.unknown_label(_)
  expect answer_to(pinned + "replay log 17") fails replay.AreaTooLarge { heap_size: 16 }
}

test "either area may have no bytes" {
  expect answer_to(pinned + "replay log 16 why").contains("The other area has the whole heap.")
  expect answer_to(pinned + "alloc big 17\nreplay big").contains("the top 0 of the same 16B")
}

test "a replay agrees with a model, and leaves the session as it was" (seed: u32, pick: u8) {
  acts = random_acts(seed)
  label = acts[0].name[..1]
  area_size = 1 + Int(pick) % model_size
  border = model_size - area_size
  var session = session_after(acts), model = Model { owners: List<Text>.filled(model_size, "") }
  _ = session.say("replay {label}\nreplay {label} {area_size}\nreplay {label} why 9")
  for act in acts {
    size = act.size else {
      model.free(act.name)
      continue
    }

    (from, to) = if act.name.starts_with(label) { (border, model_size) } else { (0, border) }
    outcome = match model.allocate(act.name, size, from, to) {
      some(0) => "landed at 0 "
      some(start) => "landed at {start}B "
      none => "was refused"
    }

    expect session.say("replay {label} {area_size} why {act.name}")
      .contains("\n{act.name} ({size}B) {outcome}")
  }

  expect session == session_after(acts)
}

test "the usual area is as far as the label reaches by itself" (seed: u32) {
  acts = random_acts(seed)
  label = acts[0].name[..1]
  var model = Model { owners: List<Text>.filled(model_size, "") }, reach = 0
  for act in acts.filter(each => each.name.starts_with(label)) {
    if act.size is some(size) {
      if model.allocate(act.name, size, 0, model_size) is some(at) { reach = max(reach, at + size) }
    } else {
      model.free(act.name)
    }
  }

  var session = session_after(acts)
  expect session.say("replay {label}").contains("with the top {reach}B of")
}

test "questions that are asked together get the answers that they would alone" (seed: u32) {
  acts = random_acts(seed)
  label = acts[0].name[..1]
  lines = ["replay {label}", "why", "replay {label} 9 why", "map", "why {acts[0].name}", "help"]
  var session = Session.new(false)
  _ = session.say("heap {model_size}\n" + acts.map(act => act.line()).join("\n"))
  replies = session.ask(lines.filter_map(line => commands.parse(line)))
  expect session == session_after(acts)
  for index, line in lines { expect replies[index].text() == session.say(line) }
}
