// What `why` answers: its verdict, its stories and its advice, for now and for an earlier refusal.
import server/scenarios { CommandResult, run_command }
import ./main { with_files, with_server_trace }
import ./session { live_count }
import ./testing/acts { random_acts }
import ./testing/asking { answer_to, say }
import ./testing/byte_model { Model }
import ./testing/model_checks { About, check_and_follow, model_size, session_after }
import ./testing/samples { pinned }

test "a refusal is explained by the blocks that split the heap" {
  expect answer_to(pinned + "alloc big 9\nwhy") == """
    big#1 (9B) was refused at step 7.
    That's fragmentation: 13B of 16B is free (81%), but the widest hole is 6B.
         0 |......L......LL.|
            ~~~~~~^~~~~~~
    The best stretch (~) is split by 1 block (^) holding 1B. No fewer would do.

    log#1 (1B) landed at 6B in step 2, right after job#1, freed in step 5.
      The lowest hole that fit was 10B of memory that had never been used.

    Freeing it opens a hole of 13B at 0:
      free log#1

    """
}

test "an earlier refusal is explained by the heap that refused it" {
  answer = answer_to(pinned + "alloc big 9\nfree log\nalloc big 16\nwhy big#1")
  expect answer.contains("|......L......LL.|")
  expect answer.contains(
    "before step 7 would have opened a hole of 13B at 0.\n\nNow, after step 10"
  )
}

// Only log#1 is in the way of the frame.
const frame_refused = "heap 32\nalloc job 12\nalloc log 4\nalloc job 12\nfree job\nalloc frame 20\n"

test "an earlier refusal is told as it was, and ends with what holds now" {
  (later, ending) = each(
    (
      "alloc user 10\nalloc user 1\nalloc cache 3\nfree user#1",
      "Now, after step 10, freeing 2 blocks opens a hole of 21B at 11B:\n  free log#1 cache#1",
    ),
    (
      "alloc user 8\nalloc user 8",
      "Now, after step 8, it's a plain shortage, and not fragmentation.",
    ),
    ("why\nfree log#1", "Now, after step 7, it fits, in a hole of 32B at 0."),
  )

  expect answer_to("{frame_refused}{later}\n{each("why", "why frame#1")}") == """
    frame#1 (20B) was refused at step 6.
    That's fragmentation: 28B of 32B is free (87%), but the widest hole is 16B.
         0 |............LLLL................|
            ~~~~~~~~~~~~^^^^~~~~~~~~~~~~~~~~
    The best stretch (~) is split by 1 block (^) holding 4B. No fewer would do.

    log#1 (4B) landed at 12B in step 2, right after job#1, freed in step 4.
      The lowest hole that fit was 20B of memory that had never been used.

    Freeing it before step 6 would have opened a hole of 32B at 0.

    {ending}

    """
}

test "an earlier shortage ends with what holds now too, except in a replay" {
  lines = "heap 16\nalloc job 6\nalloc log 2\nalloc job 6\nalloc frame 10\nfree job\n"
  expect answer_to(lines + "why") == """
    frame#1 (10B) was refused at step 4.
    That's a plain shortage, and not fragmentation.
    Only 2B of 16B is free (12%), which is 8B too little.
         0 |JJJJJJLLJJJJJJ..|
      J job: 12B in 2 blocks
      L log: 2B in 1 block

    Now, after step 6, freeing 1 block opens a hole of 16B at 0:
      free log#1

    """
  expect answer_to(lines + "replay log why frame#1") == """
    Replaying 6 steps, with the top 2B of the same 16B kept for log.
    frame#1 (10B) was refused at step 4, in the main area.
    That's a plain shortage, and not fragmentation.
    Only 2B of 14B is free (14%), which is 8B too little.
         0 |JJJJJJJJJJJJ..|
      J job: 12B in 2 blocks
    That was only a replay. Your session hasn't changed.

    """
}

test "the advice for now names up to six blocks, and more with all" {
  lines = "heap 32\n" + "alloc job 1\nalloc log 1\n".repeat(16) + "free job\n"
  expect answer_to(lines + "alloc frame 15\nalloc user 1\nwhy").ends_with("""
    ... and 1 more. Ask again with all at the end to have each one named.

    Freeing all 7 before step 49 would have opened a hole of 15B at 0.

    Now, after step 50, freeing 7 blocks opens a hole of 15B at 2B.
    Ask again with all at the end to have each one named.

    """)
  expect answer_to(lines + "alloc frame 15\nalloc user 1\nwhy all").ends_with("""
    log#7 (1B) landed at 13B in step 14, right after job#7, freed in step 39.
      The lowest hole that fit was 19B of memory that had never been used.

    Freeing them before step 49 would have opened a hole of 15B at 0.

    Now, after step 50, freeing 7 blocks opens a hole of 15B at 2B:
      free log#2-8

    """)
  expect answer_to(lines + "alloc frame 15\nfree log#2\nwhy")
    .ends_with("freeing 6 blocks opens a hole of 15B at 0:\n  free log#1-7\n")
}

test "the advice for now has commas in its numbers" {
  lines = "heap 4002\n" + "alloc a 1\nalloc b 1\n".repeat(2001) + "free a\nalloc c 2001\n"
  expect answer_to(lines + "free c\nwhy")
    .contains("\n\nNow, after step 6,005, freeing 1,000 blocks opens a hole of 2,001B at 0.\n")
}

test "a story leaves out what happened after the refusal" {
  lines = "heap 7\nalloc a 1\nalloc b 3\nalloc c 1\nfree a\nalloc d 3\nfree b\n"
  expect answer_to(lines + "why")
    .contains("c#1 (1B) landed at 4B in step 3, right after b#1, still")
  expect answer_to(lines + "why c#1").contains("right after b#1, freed in step 6.")
}

test "a block that was granted has a story too" {
  expect answer_to(pinned + "alloc a 5\nalloc b 2\nwhy b#1") == """
    b#1 (2B) landed at 7B in step 8, right after log#1, still there.
      The lowest hole that fit was 6B, last widened by job#2, freed in step 6.
      The holes below it were too small: the widest was 1B.

    """
  expect answer_to(pinned + "why job#1")
    .starts_with("job#1 (6B) landed at 0 in step 1, at the very")
}

test "a shortage is called one, and blames no block" {
  expect answer_to(pinned + "why 14") == """
    Wanted: 14B, after step 6.
    That's a plain shortage, and not fragmentation.
    Only 13B of 16B is free (81%), which is 1B too little.
         0 |......L......LL.|
      L log: 3B in 2 blocks

    """
  expect answer_to(pinned + "why 17").contains("It wouldn't fit even if all 16B were free.")
  expect answer_to(pinned + "why 6").contains("It fits, in a hole of 6B at 0.")
  expect answer_to(pinned + "why").starts_with("Nothing has been refused.")
}

test "a long list of blockers waits for all, and a small stretch is drawn up close" {
  lines = "heap 1K\n" + "alloc a 1\nalloc b 1\n".repeat(512) + "free a\n"
  brief = answer_to(lines + "why 15")
  expect brief.contains("Up close:\n     0 |.B.B.B.B.B.B.B.|\n        ~^~^~^~^~^~^~^~\n")
  expect brief.contains("... and 1 more.") and not brief.contains("  free ")
  expect answer_to(lines + "why 15 all").ends_with("  free b#1-7\n")
}

test "a block has its story whether it's live or freed" with scenarios {
  lines = "{pinned}alloc a 5\nalloc b 2\nwhy b#1\nwhy job#2\n"
  with_files([], () => {
    expect run_command("", input: lines) == CommandResult {
      stdout: """
        b#1 (2B) landed at 7B in step 8, right after log#1, still there.
          The lowest hole that fit was 6B, last widened by job#2, freed in step 6.
          The holes below it were too small: the widest was 1B.

        job#2 (6B) landed at 7B in step 3, right after log#1, still there.
          The lowest hole that fit was 9B of memory that had never been used.

        """,
    }
  })
}

test "ties go to the fewest bytes and then the lowest, until too few bytes are free"
    with scenarios {
  lines = "heap 14\nalloc gap 2\nalloc a 2\nalloc gap 2\nalloc b 1\nalloc gap 2\nalloc c 1\n"
    + "alloc gap 2\nalloc d 2\nfree gap\nwhy 5\nwhy 8\nwhy 9"
  with_files([], () => {
    expect run_command("", input: lines) == CommandResult {
      stdout: """
        Wanted: 5B, after step 12.
        That's fragmentation: 8B of 14B is free (57%), but the widest hole is 2B.
             0 |..AA..B..C..DD|
                    ~~^~~
        The best stretch (~) is split by 1 block (^) holding 1B. No fewer would do.

        b#1 (1B) landed at 6B in step 4, right after gap#2, freed in step 10.
          The lowest hole that fit was 8B of memory that had never been used.

        Freeing it opens a hole of 5B at 4B:
          free b#1

        Wanted: 8B, after step 12.
        That's fragmentation: 8B of 14B is free (57%), but the widest hole is 2B.
             0 |..AA..B..C..DD|
                    ~~^~~^~~
        The best stretch (~) is split by 2 blocks (^) holding 2B. No fewer would do.

        b#1 (1B) landed at 6B in step 4, right after gap#2, freed in step 10.
          The lowest hole that fit was 8B of memory that had never been used.
        c#1 (1B) landed at 9B in step 6, right after gap#3, freed in step 11.
          The lowest hole that fit was 5B of memory that had never been used.

        Freeing them opens a hole of 8B at 4B:
          free b#1 c#1

        Wanted: 9B, after step 12.
        That's a plain shortage, and not fragmentation.
        Only 8B of 14B is free (57%), which is 1B too little.
             0 |..AA..B..C..DD|
          A a: 2B in 1 block
          B b: 1B in 1 block
          C c: 1B in 1 block
          D d: 2B in 1 block

        """,
    }
  })
}

test "the range that why gives can be typed next" with scenarios {
  with_server_trace(() => {
    expect run_command("server.trace", input: "why\nfree log#6-8\nwhy 24K\n") == CommandResult {
      stdout: """
        frame#1 (24K) was refused at step 29.
        That's fragmentation: 62,836B of 64K is free (95%), but the widest hole is 9K.
             0 |............................UUUULLLL................l...........|
           16K |........................ll...................l..................|
           32K |.............Ll.......................l.........................|
                              ~~~~~~~~~~~~~~~~~~~~~~~~^~~~~~~~~~~~~~~~~~~~~~~~~~
           48K |..l...................................ll........................|
                ~~^~~~~~~~~~~~~~~~~~~~~~~~~~~~~~~~~~~~^^~~~~~~~~~~~~~~~~~~~~~~~~
        The best stretch (~) is split by 3 blocks (^) holding 224B. No fewer would do.

        log#6 (64B) landed at 42,536B in step 12, right after job#6, freed in step 21.
          The lowest hole that fit was 23,000B of memory that had never been used.
        log#7 (96B) landed at 49,768B in step 14, right after job#7, freed in step 22.
          The lowest hole that fit was 15,768B of memory that had never been used.
        log#8 (64B) landed at 59,080B in step 16, right after job#8, freed in step 23.
          The lowest hole that fit was 6,456B of memory that had never been used.

        Freeing them opens a hole of 29,144B at 36,392B:
          free log#6-8

        Wanted: 24K, after step 32.
        It fits, in a hole of 29,144B at 36,392B.
             0 |............................UUUULLLL................l...........|
           16K |........................ll...................l..................|
           32K |.............Ll.................................................|
                              ~~~~~~~~~~~~~~~~~~~~~~~~~~~~~~~~~~~~~~~~~~~~~~~~~~
           48K |................................................................|
                ~~~~~~~~~~~~~~~~~~~~~~~~~~~~~~~~~~~~~~~~~~~~~~~

        """,
    }
  })
}

test "every answer agrees with a model, and its advice works" (seed: u32) {
  acts = random_acts(seed)
  var session = session_after(acts), model = Model.new(0, model_size)
  var present = Model.new(0, model_size)
  for index, act in acts { present.perform(act, index + 1) }
  for index, act in acts {
    model.perform(act, index + 1)
    if act.size is some(size) and not model.memories.has(act.name) {
      answer = say(edit session, "why {act.name} all")
      is_past = index + 1 < acts.size
      ending = if is_past { present.ending(size, acts.size) } else { "" }
      expect answer.starts_with("{act.name} ({size}B) was refused at step {index + 1}.")
      expect answer.ends_with(ending)
      about: About = if is_past { :past } else { :present }
      check_and_follow(acts[..index], model, size, answer[..answer.size - ending.size], about)
    }
  }

  for name in model.memories.keys() { expect say(edit session, "why {name}") == model.story(name) }
  for size in 1..=model_size + 1 {
    check_and_follow(acts, model, size, say(edit session, "why {size} all"))
  }
}

// This goes by what a user would do with an answer, and not by its wording.
test "any free line that why prints works if it's typed next, and no fewer would" (seed: u32) {
  acts = random_acts(seed)
  var session = session_after([]), model = Model.new(0, model_size)
  var questions = Map.of([7, 16], size => ("why {size}", size))
  for index, act in acts {
    _ = say(edit session, act.line())
    model.perform(act, index + 1)
    if act.size is some(size) {
      questions["why {act.name} all"] = size
      if not model.memories.has(act.name) { questions["why"] = size }
    }

    for question, size in questions {
      for line in say(edit session, question)
          .lines()
          .filter(each => each.words().first() == "free") {
        var follower = copy session
        _ = say(edit follower, line)
        expect live_count(edit session) - live_count(edit follower)
          == model.best_run(size)?.names.size
        expect say(edit follower, "alloc wanted {size}\nwhy wanted#1")
          .starts_with("wanted#1 ({size}B) landed at")
      }
    }
  }
}
