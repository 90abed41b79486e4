// The tally of blockers, as `why` prints it.
import random
import ./testing/acts { Act }
import ./testing/asking { answer_to, say }
import ./testing/byte_model { Model }
import ./testing/model_checks { check_answer, model_size, session_after }

// Each of these blocks is followed by a hole of `gap` bytes, and the first comes after one too.
fn spaced_out(blocks: [Str], gap: Int) -> Text {
  job = "alloc job {gap}\n"
  job + blocks.map(block => "alloc {block}\n{job}").join("") + "free job\n"
}

test "more than six blockers are tallied by blocks, then bytes, then first use" {
  blocks = "a 1,log 1,b 1,e 1,c 1,user 1,d 2,log 1,user 1,f 1,g 1".split(',').list()
  lines = "heap 60\n" + spaced_out(blocks, 4)
  expect answer_to(lines + each("why 48", "why 48 all")).contains("""
    The best stretch (~) is split by 9 blocks (^) holding 10B. No fewer would do.
      log: 2B in 2 blocks
      user: 2B in 2 blocks
      d: 2B in 1 block
      a: 1B in 1 block
      b: 1B in 1 block
      e: 1B in 1 block
      the rest: 1B in 1 block

    a#1 (1B) landed at 4B in step 2,
    """)
  expect answer_to(lines + "why 35")
    .contains("split by 6 blocks (^) holding 7B. No fewer would do.\n\nlog#1 (1B) landed")
}

test "a replay's blockers are tallied" {
  blocks = "log 1,cache 1,cache 1,".repeat(4).trim_suffix(",").split(',').list()
  lines = "heap 42\nalloc user 4\n" + spaced_out(blocks, 2)
  expect answer_to(lines + "replay user why 23").contains(
    "No fewer would do.\n  cache: 4B in 4 blocks\n  log: 3B in 3 blocks\n\nlog#1 (1B) landed"
  )
}

test "an earlier refusal's blockers are tallied, but not those of its ending" {
  lines = "heap 32\n" + "alloc job 1\nalloc log 1\n".repeat(16) + "free job\n"
  answer = answer_to(lines + "alloc frame 15\nalloc user 1\n" + each("why", "why all"))
  expect answer.contains("No fewer would do.\n  log: 7B in 7 blocks\n\nlog#1 (1B) landed")
  expect answer.count("  log: ") == 1
}

// Other generated traces seldom have so many blockers, or so many labels among them.
test "a tally agrees with a model" (seed: u32) {
  var rng = random.new(seed), acts = List<Act>(), counts = [0; 10]
  (label_count, jobs) = (1 + rng.below(10), 13)
  for job in 1..=jobs {
    label = rng.below(label_count)
    counts[label] += 1
    acts.push(Act { name: "z#{job}", size: 1 })
    acts.push(Act { name: "{Char(u8('a' + label))}#{counts[label]}", size: 1 + rng.below(2) })
  }

  for job in 1..=jobs { acts.push(Act { name: "z#{job}", size: none }) }
  var session = session_after(acts), model = Model.new(0, model_size)
  for index, act in acts { model.perform(act, index + 1) }
  for size in 14..=27 {
    _ = check_answer(model, size, say(edit session, "why {size} all"))
  }
}
