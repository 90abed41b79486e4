// What `replay` answers, with and without a question.
import ./testing/acts { random_acts }
import ./testing/asking { answer_to, say }
import ./testing/byte_model { Model }
import ./testing/model_checks { check_replay, model_size, session_after }
import ./testing/samples { pinned }

test "a replay shows that keeping a label apart lets the request in" {
  expect answer_to(pinned + "alloc big 9\nreplay log") == """
    Replaying 7 steps, with the top 3B of the same 16B kept for log.
    Your session:
         0 |......L......LL.|
    The replay, with the separate area marked (=):
         0 |BBBBBBBBB....LLL|
                         ===
      L log: 3B in 2 blocks
      B big: 9B in 1 block
    The widest hole goes from 6B to 4B in the main area, and refusals from 1 to 0.
      Now granted: big#1 (9B) at step 7.
    That was only a replay. Your session hasn't changed.

    """
}

test "a replay reports the harm that it does, and can be asked why" {
  lines = pinned + "alloc big 15\nreplay log 2"
  expect answer_to(lines).contains("  Still refused: big#1 (15B) at step 7.\n")
  expect answer_to(lines).contains("  Newly refused: log#2 (2B) at step 4.\n")
  expect answer_to(lines + " why log#2")
    .contains("refused at step 4, in the separate area.\nThat's a plain shortage")
  expect answer_to(lines + " why 14").contains("in the main area.\nIt fits")
  expect answer_to(pinned + "replay big") fails trace.Problem.unknown_label(_)
  expect answer_to(pinned + "replay log 17") fails replay.AreaTooLarge { heap_size: 16 }
}

test "a replay only names the blockers of an earlier refusal" {
  lines = "heap 40\nalloc job 8\nalloc log 2\nalloc job 8\nalloc user 2\nalloc job 8\nalloc log 2\n"
    + "alloc tag 4\nfree job\nalloc frame 20\nfree log#1\n"
  expect answer_to(lines + "replay tag why") == """
    Replaying 12 steps, with the top 4B of the same 40B kept for tag.
    frame#1 (20B) was refused at step 11, in the main area.
    That's fragmentation: 30B of 36B is free (83%), but the widest hole is 8B.
         0 |........LL........UU........LL......|
            ~~~~~~~~^^~~~~~~~~^^~~~~~~~~
    The best stretch (~) is split by 2 blocks (^) holding 4B. No fewer would do.

    log#1 (2B) landed at 8B in step 2, right after job#1, freed in step 8.
      The lowest hole that fit was 28B of memory that had never been used.
    user#1 (2B) landed at 18B in step 4, right after job#2, freed in step 9.
      The lowest hole that fit was 18B of memory that had never been used.

    Freeing them before step 11 would have opened a hole of 28B at 0:
      log#1 user#1
    That was only a replay. Your session hasn't changed.

    """
}

test "either area may have no bytes" {
  expect answer_to(pinned + "replay log 16 why").contains("The other area has the whole heap.")
  expect answer_to(pinned + "alloc big 17\nreplay big").contains("the top 0 of the same 16B")
}

test "a replay agrees with a model, and leaves the session as it was" (seed: u32, pick: u8) {
  acts = random_acts(seed)
  label = acts[0].label()
  area_size = 1 + Int(pick) % model_size
  var session = session_after(acts)
  _ = say(edit session, "replay {label}\nreplay {label} {area_size}\nreplay {label} why 9")
  check_replay(edit session, acts, label, "replay {label} {area_size}", area_size)
  expect session == session_after(acts)
}

test "the usual area is as far as the label reaches by itself" (seed: u32) {
  acts = random_acts(seed)
  label = acts[0].label()
  var model = Model.new(0, model_size)
  for act in acts.filter(each => each.label() == label) { model.perform(act, 0) }
  reach = model.memories.map((_, memory) => memory.hole.start + memory.size).max() else 0

  var session = session_after(acts)
  expect say(edit session, "replay {label}").contains("with the top {reach}B of")
  check_replay(edit session, acts, label, "replay {label}", reach)
}
