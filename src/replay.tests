// What `replay` answers, with and without a question.
import server/scenarios { CommandResult, run_command }
import ./main { with_files, with_server_trace }
import ./testing/acts { random_acts }
import ./testing/asking { answer_to, say }
import ./testing/byte_model { Model }
import ./testing/model_checks { check_replay, model_size, session_after }
import ./testing/samples { pinned }

test "a replay shows that keeping a label apart lets the request in" {
  expect answer_to(pinned + "alloc big 9\nreplay log") == """
    Replaying 7 steps, with the top 3B of the same 16B kept for log.
    Your session:
         0 |......L......LL.|
    The replay, with the separate area marked (=):
         0 |BBBBBBBBB....LLL|
                         ===
      L log: 3B in 2 blocks
      B big: 9B in 1 block
    The widest hole goes from 6B to 4B in the main area, and refusals from 1 to 0.
      Now granted: big#1 (9B) at step 7.
    That was only a replay. Your session hasn't changed.

    """
}

test "a replay reports the harm that it does, and can be asked why" {
  lines = pinned + "alloc big 15\nreplay log 2"
  expect answer_to(lines).contains("  Still refused: big#1 (15B) at step 7.\n")
  expect answer_to(lines).contains("  Newly refused: log#2 (2B) at step 4.\n")
  expect answer_to(lines + " why log#2")
    .contains("refused at step 4, in the separate area.\nThat's a plain shortage")
  expect answer_to(lines + " why 14").contains("in the main area.\nIt fits")
  expect answer_to(pinned + "replay big") fails trace.Problem.unknown_label(_)
  expect answer_to(pinned + "replay log 17") fails replay.AreaTooLarge { heap_size: 16 }
}

test "a replay only names the blockers of an earlier refusal" {
  lines = "heap 40\nalloc job 8\nalloc log 2\nalloc job 8\nalloc user 2\nalloc job 8\nalloc log 2\n"
    + "alloc tag 4\nfree job\nalloc frame 20\nfree log#1\n"
  expect answer_to(lines + "replay tag why") == """
    Replaying 12 steps, with the top 4B of the same 40B kept for tag.
    frame#1 (20B) was refused at step 11, in the main area.
    That's fragmentation: 30B of 36B is free (83%), but the widest hole is 8B.
         0 |........LL........UU........LL......|
            ~~~~~~~~^^~~~~~~~~^^~~~~~~~~
    The best stretch (~) is split by 2 blocks (^) holding 4B. No fewer would do.

    log#1 (2B) landed at 8B in step 2, right after job#1, freed in step 8.
      The lowest hole that fit was 28B of memory that had never been used.
    user#1 (2B) landed at 18B in step 4, right after job#2, freed in step 9.
      The lowest hole that fit was 18B of memory that had never been used.

    Freeing them before step 11 would have opened a hole of 28B at 0:
      log#1 user#1
    That was only a replay. Your session hasn't changed.

    """
}

test "either area may have no bytes" {
  expect answer_to(pinned + "replay log 16 why").contains("The other area has the whole heap.")
  expect answer_to(pinned + "alloc big 17\nreplay big").contains("the top 0 of the same 16B")
}

test "a separate area can be too small for its label, and the session is still as it was"
    with scenarios {
  lines =
    "{pinned}alloc big 15\nreplay log 2\nreplay log 2 why log#2\nreplay log 2 why log#1\n" + "map\n"
  with_files([], () => {
    expect run_command("", input: lines) == CommandResult {
      stdout: """
        Replaying 7 steps, with the top 2B of the same 16B kept for log.
        Your session:
             0 |......L......LL.|
        The replay, with the separate area marked (=):
             0 |..............L.|
                              ==
          L log: 1B in 1 block
        The widest hole goes from 6B to 14B in the main area, and refusals from 1 to 2.
          Still refused: big#1 (15B) at step 7.
          Newly refused: log#2 (2B) at step 4.
        That was only a replay. Your session hasn't changed.

        Replaying 7 steps, with the top 2B of the same 16B kept for log.
        log#2 (2B) was refused at step 4, in the separate area.
        That's a plain shortage, and not fragmentation.
        Only 1B of 2B is free (50%), which is 1B too little.
           14B |L.|
          L log: 1B in 1 block
        That was only a replay. Your session hasn't changed.

        Replaying 7 steps, with the top 2B of the same 16B kept for log.
        log#1 (1B) landed at 14B in step 2, at the very bottom.
          The lowest hole that fit was 2B of memory that had never been used.
        That was only a replay. Your session hasn't changed.

        After step 7, 13B of 16B is free (81%). The widest hole is 6B.
             0 |......L......LL.|
        A cell is 1B: a dot is free, and a small letter is less than half used.
          L log: 3B in 2 blocks
        Refused: 1 request, most recently big#1 (15B) at step 7. Type why.

        """,
    }
  })
}

test "the separate area may be the whole heap, but no more" with scenarios {
  lines = "{pinned}replay log 16 why\nreplay log 17\nmap\n"
  with_files([], () => {
    expect run_command("", input: lines) == CommandResult {
      exit_code: 1,
      stderr: "heapsplit: standard input:8: the separate area is cut from the heap, so it can't be larger than 16B\n",
      stdout: """
        Replaying 6 steps, with the top 16B of the same 16B kept for log.
        job#2 (6B) was refused at step 3, in the main area.
        That's a plain shortage, and not fragmentation.
        The other area has the whole heap.
        That was only a replay. Your session hasn't changed.

        """,
    }
  })
}

test "a replay only names its blockers, and the session's come with free" with scenarios {
  with_server_trace(() => {
    expect run_command("server.trace", input: "replay user why 30K\nwhy 30K\n") == CommandResult {
      stdout: """
        Replaying 29 steps, with the top 7,524B of the same 64K kept for user.
        Wanted: 30K, after step 29, in the main area.
        That's fragmentation: 56,336B of 58,012B is free (97%), but the widest hole is 9K.
             0 |LLLL........................l.......................l...........|
                   ~~~~~~~~~~~~~~~~~~~~~~~~~^~~~~~~~~~~~~~~~~~~~~~~~^~~~~~~~~~~~
           16K |........................ll...................l..................|
                ~~~~~~~~~~~~~~~~~~~~~~~~^^~~~~~~~~~~~~~~~~~~~^~~~~~~~~~~~~~~~~~~
           32K |.............Ll.......................l.........................|
                ~~~~~~~~~~~~~~
           48K |..Ll...............................|
        The best stretch (~) is split by 4 blocks (^) holding 352B. No fewer would do.

        log#1 (96B) landed at 7K in step 2, right after job#1, freed in step 17.
          The lowest hole that fit was 50,844B of memory that had never been used.
        log#2 (64B) landed at 13,408B in step 4, right after job#2, freed in step 18.
          The lowest hole that fit was 44,604B of memory that had never been used.
        log#3 (128B) landed at 22,688B in step 6, right after job#3, freed in step 19.
          The lowest hole that fit was 35,324B of memory that had never been used.
        log#4 (64B) landed at 27,936B in step 8, right after job#4, freed in step 27.
          The lowest hole that fit was 30,076B of memory that had never been used.

        Freeing them in the replay would open a hole of 35,292B at 900B:
          log#1-4
        That was only a replay. Your session hasn't changed.

        Wanted: 30K, after step 29.
        That's fragmentation: 62,836B of 64K is free (95%), but the widest hole is 9K.
             0 |............................UUUULLLL................l...........|
           16K |........................ll...................l..................|
                                                             ~~~~~~~~~~~~~~~~~~~
           32K |.............Ll.......................l.........................|
                ~~~~~~~~~~~~~^^~~~~~~~~~~~~~~~~~~~~~~~^~~~~~~~~~~~~~~~~~~~~~~~~~
           48K |..l...................................ll........................|
                ~~^~~~~~~~~~~~~~~~~~~~~~~~~~~~~~~~~~~~~
        The best stretch (~) is split by 3 blocks (^) holding 360B. No fewer would do.

        log#5 (200B) landed at 36,192B in step 10, right after job#5, freed in step 20.
          The lowest hole that fit was 29,344B of memory that had never been used.
        log#6 (64B) landed at 42,536B in step 12, right after job#6, freed in step 21.
          The lowest hole that fit was 23,000B of memory that had never been used.
        log#7 (96B) landed at 49,768B in step 14, right after job#7, freed in step 22.
          The lowest hole that fit was 15,768B of memory that had never been used.

        Freeing them opens a hole of 31,080B at 28,000B:
          free log#5-7

        """,
    }

    expect run_command("server.trace", input: "  log#1-4\n") == CommandResult {
      exit_code: 1,
      stderr: "heapsplit: standard input:1: log#1-4 isn't a command: try help\n",
    }
  })
}

test "a replay agrees with a model, and leaves the session as it was" (seed: u32, pick: u8) {
  acts = random_acts(seed)
  label = acts[0].label()
  area_size = 1 + Int(pick) % model_size
  var session = session_after(acts)
  _ = say(edit session, "replay {label}\nreplay {label} {area_size}\nreplay {label} why 9")
  check_replay(edit session, acts, label, "replay {label} {area_size}", area_size)
  expect session == session_after(acts)
}

test "the usual area is as far as the label reaches by itself" (seed: u32) {
  acts = random_acts(seed)
  label = acts[0].label()
  var model = Model.new(0, model_size)
  for act in acts.filter(each => each.label() == label) { model.perform(act, 0) }
  reach = model.memories.map((_, memory) => memory.hole.start + memory.size).max() else 0

  var session = session_after(acts)
  expect say(edit session, "replay {label}").contains("with the top {reach}B of")
  check_replay(edit session, acts, label, "replay {label}", reach)
}
