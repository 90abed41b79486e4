// The names and ranges in an answer's `free` line.
import random
import ./testing/acts { Act }
import ./testing/asking { answer_to, say }
import ./testing/byte_model { Model }
import ./testing/model_checks { check_and_follow, check_replay, model_size, session_after }
import ./session { Session }

test "three blockers of a label are a range, which stands where the first of them stood" {
  lines = "heap 40\nalloc log 4\nalloc job 4\nalloc user 1\n"
    + "alloc job 6\nalloc log 1\n".repeat(2)
    + "alloc job 6\nalloc user 1\nalloc job 10\nfree log#1 job#1\nalloc job 7\nalloc log 1\nfree job\n"
  expect answer_to(lines + "why 35") + "\n" + answer_to(lines + "why 24") == """
    Wanted: 35B, after step 19.
    That's fragmentation: 35B of 40B is free (87%), but the widest hole is 10B.
         0 |.......LU......L......L......U..........|
            ~~~~~~~^^~~~~~~^~~~~~~^~~~~~~^~~~~~~~~~~
    The best stretch (~) is split by 5 blocks (^) holding 5B. No fewer would do.

    log#4 (1B) landed at 7B in step 14, right after job#6, freed in step 19.
      The lowest hole that fit was 1B, last widened by job#1, freed in step 12.
    user#1 (1B) landed at 8B in step 3, right after job#1, freed in step 12.
      The lowest hole that fit was 32B of memory that had never been used.
    log#2 (1B) landed at 15B in step 5, right after job#2, freed in step 15.
      The lowest hole that fit was 25B of memory that had never been used.
    log#3 (1B) landed at 22B in step 7, right after job#3, freed in step 16.
      The lowest hole that fit was 18B of memory that had never been used.
    user#2 (1B) landed at 29B in step 9, right after job#4, freed in step 17.
      The lowest hole that fit was 11B of memory that had never been used.

    Freeing them opens a hole of 40B at 0:
      free log#2-4 user#1 user#2

    Wanted: 24B, after step 19.
    That's fragmentation: 35B of 40B is free (87%), but the widest hole is 10B.
         0 |.......LU......L......L......U..........|
                            ~~~~~~^~~~~~~^~~~~~~~~~~
    The best stretch (~) is split by 2 blocks (^) holding 2B. No fewer would do.

    log#3 (1B) landed at 22B in step 7, right after job#3, freed in step 16.
      The lowest hole that fit was 18B of memory that had never been used.
    user#2 (1B) landed at 29B in step 9, right after job#4, freed in step 17.
      The lowest hole that fit was 11B of memory that had never been used.

    Freeing them opens a hole of 24B at 16B:
      free log#3 user#2

    """
}

test "a range stands at its lowest address, and not at its lowest number" {
  blocks = ["user", "slot", "cache", "slot", "slot"].map(label => "alloc job 8\nalloc {label} 1\n")
  swaps = [3, 2, 1].map(number => "free slot#{number}\nalloc log 1\n")
  lines = "heap 53\n{blocks.join("")}alloc job 8\n{swaps.join("")}free job\n"
  expect answer_to(lines + "why 48") == """
    Wanted: 48B, after step 23.
    That's fragmentation: 48B of 53B is free (90%), but the widest hole is 8B.
         0 |........U........L........C........L........L........|
            ~~~~~~~~^~~~~~~~~^~~~~~~~~^~~~~~~~~^~~~~~~~~^~~~~~~~~
    The best stretch (~) is split by 5 blocks (^) holding 5B. No fewer would do.

    user#1 (1B) landed at 8B in step 2, right after job#1, freed in step 18.
      The lowest hole that fit was 45B of memory that had never been used.
    log#3 (1B) landed at 17B in step 17, right after job#2, freed in step 19.
      The lowest hole that fit was 1B, last widened by slot#1, freed in step 16.
    cache#1 (1B) landed at 26B in step 6, right after job#3, freed in step 20.
      The lowest hole that fit was 27B of memory that had never been used.
    log#2 (1B) landed at 35B in step 15, right after job#4, freed in step 21.
      The lowest hole that fit was 1B, last widened by slot#2, freed in step 14.
    log#1 (1B) landed at 44B in step 13, right after job#5, freed in step 22.
      The lowest hole that fit was 1B, last widened by slot#3, freed in step 12.

    Freeing them opens a hole of 53B at 0:
      free user#1 log#1-3 cache#1

    """
}

test "the ending and a replay have ranges too, which pass over freed blocks" {
  var session = Session.new(false)
  _ = say(edit session, "heap 32\n" + "alloc node 4\nalloc node 1\n".repeat(6) + "alloc log 2")
  _ = say(edit session, "free node#1 node#3 node#5 node#7 node#9 node#11\nalloc frame 19\nfree log")
  answers = [
    say(edit session, "why"),
    say(edit session, "replay log why"),
    say(edit session, "free node#2-6\nwhy 19"),
  ]
  expect answers.join("\n") == """
    frame#1 (19B) was refused at step 20.
    That's fragmentation: 24B of 32B is free (75%), but the widest hole is 4B.
         0 |....N....N....N....N....N....NLL|
            ~~~~^~~~~^~~~~^~~~~
    The best stretch (~) is split by 3 blocks (^) holding 3B. No fewer would do.

    node#2 (1B) landed at 4B in step 2, right after node#1, freed in step 14.
      The lowest hole that fit was 28B of memory that had never been used.
    node#4 (1B) landed at 9B in step 4, right after node#3, freed in step 15.
      The lowest hole that fit was 23B of memory that had never been used.
    node#6 (1B) landed at 14B in step 6, right after node#5, freed in step 16.
      The lowest hole that fit was 18B of memory that had never been used.

    Freeing them before step 20 would have opened a hole of 19B at 0.

    Now, after step 21, freeing 3 blocks opens a hole of 19B at 0:
      free node#2-6

    Replaying 21 steps, with the top 2B of the same 32B kept for log.
    frame#1 (19B) was refused at step 20, in the main area.
    That's fragmentation: 24B of 30B is free (80%), but the widest hole is 4B.
         0 |....N....N....N....N....N....N|
            ~~~~^~~~~^~~~~^~~~~
    The best stretch (~) is split by 3 blocks (^) holding 3B. No fewer would do.

    node#2 (1B) landed at 4B in step 2, right after node#1, freed in step 14.
      The lowest hole that fit was 26B of memory that had never been used.
    node#4 (1B) landed at 9B in step 4, right after node#3, freed in step 15.
      The lowest hole that fit was 21B of memory that had never been used.
    node#6 (1B) landed at 14B in step 6, right after node#5, freed in step 16.
      The lowest hole that fit was 16B of memory that had never been used.

    Freeing them before step 20 would have opened a hole of 19B at 0:
      node#2-6
    That was only a replay. Your session hasn't changed.

    Wanted: 19B, after step 24.
    It fits, in a hole of 19B at 0.
         0 |...................N....N....N..|
            ~~~~~~~~~~~~~~~~~~~

    """
}

// Six blocks of `log` are in the way of 20 bytes. The one with this number lands at the bottom.
fn with_bystander(number: Int) -> Text {
  (wall, pair) = ("alloc wall 1\n", "alloc job 2\nalloc log 1\n")
  "heap 34\nalloc pad 1\nalloc job 6\n{wall.repeat(7)}{pair.repeat(number - 1)}"
    + "free pad\nalloc log 1\n{pair.repeat(7 - number)}free job\n"
}

test "a range never takes in a live block that isn't in the way" {
  (number, names) = each(
    (1, "log#2-7"),
    (2, "log#1 log#3-7"),
    (3, "log#1 log#2 log#4-7"),
    (4, "log#1-3 log#5-7"),
    (7, "log#1-6"),
  )

  lines = with_bystander(number) + "alloc frame 20\n"
  expect answer_to(lines + "why").ends_with(":\n  free {names}\n")
  expect answer_to(lines + "free frame\nwhy").ends_with(":\n  free {names}\n")
}

test "a replay's range goes by the blocks that were live at the step that it explains" {
  lines = with_bystander(4) + "alloc frame 20\nfree log#4\nalloc late 99\n"
  expect answer_to(lines + "replay late why frame#1").contains(":\n  log#1-3 log#5-7\n")
  expect answer_to(lines + "why frame#1").ends_with(":\n  free log#1-7\n")
}

test "a range spans a refused request, and its numbers have no commas" {
  pair = "alloc job 1\nalloc log 1\n"
  lines = "heap 4000\n{pair.repeat(500)}alloc log 9K\n{pair.repeat(1500)}free job\n"
  expect answer_to(lines + "why 2000 all").ends_with(":\n  free log#1-1001\n")
}

// Every block is small, and most have one label, so there are long runs with other blocks in them.
test "ranges agree with a model, now, for an earlier refusal and in a replay" (seed: u32) {
  var rng = random.new(seed), acts = List<Act>(), counts = [0; 3], unfreed = List<Text>()
  for round in 0..3 {
    while unfreed.size < model_size + 2 {
      label = max(rng.below(6) - 3, 0)
      counts[label] += 1
      unfreed.push("{"abc"[label..label + 1]}#{counts[label]}")
      acts.push(Act { name: unfreed[unfreed.size - 1], size: 1 })
    }

    for _ in 0..20 {
      acts.push(Act { name: unfreed.swap_remove(rng.below(unfreed.size)), size: none })
    }

    acts.push(Act { name: "z#{round + 1}", size: 14 })
  }

  var session = session_after(acts), model = Model.new(0, model_size)
  for index, act in acts { model.perform(act, index + 1) }
  for size in [8, 12, 16] {
    check_and_follow(acts, model, size, say(edit session, "why {size} all"))
  }

  if not model.memories.has("z#1") {
    expect say(edit session, "why z#1 all").ends_with(model.ending(14, acts.size))
  }

  check_replay(edit session, acts, "c", "replay c 4", 4)
}
