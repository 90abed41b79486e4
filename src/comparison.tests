// These tests ask a session to compare, and read its answers as a user would.
import random
import ./testing/acts { Act, draw_acts, trace_text }
import ./testing/asking { answer_to }
import ./testing/comparison_model { plain_answer }
import ./testing/samples { server_trace }

test "the demo's cure is to keep log apart" {
  expect answer_to(server_trace + "compare") == """
    Comparing 4 labels over 29 steps, each kept apart in turn in the same 64K.
      Refusals  Widest hole  Heap needed    Area  Kept apart
             1           9K      83,720B       0  (your session)
             0      31,760B      60,044B  1,676B  log
             2           9K      91,244B  7,524B  user
             2       4,468B      92,144B     57K  job
             3           9K      83,720B     24K  frame
    At its fullest the trace wants 59,144B at once, so no smaller heap could grant it all.
    Keeping log apart helps most:
      replay log
    That was only a replay. Your session hasn't changed.

    """
}

test "the heap that's needed may be smaller or larger than the session's" {
  steps = "alloc job 10\nalloc log 2\nalloc job 10\nalloc log 2\nfree job\nalloc frame 16\n"
  expect answer_to("heap 32\n{steps}compare") == """
    Comparing 3 labels over 7 steps, each kept apart in turn in the same 32B.
      Refusals  Widest hole  Heap needed  Area  Kept apart
             1          10B          40B     0  (your session)
             0          12B          24B    4B  log
             1           8B          40B   20B  job
             1          10B          40B   16B  frame
    At its fullest the trace wants 24B at once, so no smaller heap could grant it all.
    Keeping log apart helps most:
      replay log
    That was only a replay. Your session hasn't changed.

    """
  expect answer_to("heap 24\n{steps}replay log").contains("refusals from 1 to 0.")
  expect answer_to("heap 23\n{steps}compare log") == """
    Comparing 1 label over 7 steps, each kept apart in turn in the same 23B.
      Refusals  Widest hole  Heap needed  Area  Kept apart
             2          11B          40B     0  (your session)
             1           3B          24B    4B  log
    At its fullest the trace wants 24B at once, so no smaller heap could grant it all.
    Keeping log apart helps most:
      replay log
    That was only a replay. Your session hasn't changed.

    """
}

test "it says when no label helps, and ties go to the heap needed and then to first use" {
  lines = "heap 16\nalloc b 6\nalloc a 6\nalloc big 20\nfree big\nalloc c 6\n"
  expect answer_to(lines + each("compare", "compare c big a b")) == """
    Comparing 4 labels over 5 steps, each kept apart in turn in the same 16B.
      Refusals  Widest hole  Heap needed  Area  Kept apart
             2           4B          32B     0  (your session)
             2           4B          32B    6B  b
             2           4B          32B    6B  a
             2           4B          38B     0  big
             2           4B          38B    6B  c
    At its fullest the trace wants 32B at once, so no smaller heap could grant it all.
    None of these has fewer refusals than your session.
    That was only a replay. Your session hasn't changed.

    """
}

test "a named label is tried once, and a session with no refusal gets no advice" {
  lines = "heap 64\nalloc all 8\nalloc log 4\nalloc user 8\nfree all\nalloc log 12\n"
  expect answer_to(lines + "compare user all user # two labels") == """
    Comparing 2 labels over 5 steps, each kept apart in turn in the same 64B.
      Refusals  Widest hole  Heap needed  Area  Kept apart
             0          32B          32B     0  (your session)
             0          32B          32B    8B  all
             0          32B          32B    8B  user
    At its fullest the trace wants 24B at once, so no smaller heap could grant it all.
    That was only a replay. Your session hasn't changed.

    """
  expect answer_to(lines + "compare log nope") fails trace.Problem.unknown_label("nope")
}

test "with no steps there's nothing to compare, and no label to name" {
  expect answer_to("compare") == "Nothing has been asked for yet.\n"
  expect answer_to("compare log") fails trace.Problem.unknown_label("log")
}

test "a figure may be above the largest heap, and a column is as wide as its widest entry" {
  lines = "heap 65536T\nalloc a 32768T\nalloc b 1\nfree a\nalloc c 65535T\n"
  expect answer_to(lines + "compare") == """
    Comparing 3 labels over 4 steps, each kept apart in turn in the same 65,536T.
      Refusals              Widest hole              Heap needed     Area  Kept apart
             1                  32,768T             over 65,536T        0  (your session)
             0       1,099,511,627,775B  72,056,494,526,300,161B       1B  b
             1  36,028,797,018,963,967B             over 65,536T  32,768T  a
             1       1,099,511,627,775B             over 65,536T  65,535T  c
    At its fullest the trace wants 72,056,494,526,300,161B at once, so no smaller heap could grant it all.
    Keeping b apart helps most:
      replay b
    That was only a replay. Your session hasn't changed.

    """
  expect answer_to(lines + "alloc a 65536T\ncompare b") == """
    Comparing 1 label over 5 steps, each kept apart in turn in the same 65,536T.
      Refusals         Widest hole   Heap needed  Area  Kept apart
             2             32,768T  over 65,536T     0  (your session)
             1  1,099,511,627,775B  over 65,536T    1B  b
    At its fullest the trace wants over 65,536T at once, so no smaller heap could grant it all.
    Keeping b apart helps most:
      replay b
    That was only a replay. Your session hasn't changed.

    """
}

test "a heap that's needed sorts before one that's too large, and counts have commas" {
  lines = "heap 1\nalloc a 32768T\nalloc b 2\nfree a\nalloc c 65535T\n" + "alloc b 2\n".repeat(1000)
  expect answer_to(lines + "compare a b").starts_with("""
    Comparing 2 labels over 1,004 steps, each kept apart in turn in the same 1B.
      Refusals  Widest hole              Heap needed  Area  Kept apart
         1,003           1B             over 65,536T     0  (your session)
         1,003           1B  72,056,494,526,302,162B     0  b
         1,003           1B             over 65,536T     0  a

    """)
}

// Asks for one byte with each of the labels t1, t2 and so on.
fn one_each(count: Int) -> Text {
  List.filled_by(count, index => "alloc t{index + 1} 1\n").join("")
}

test "it tries the twelve labels with the most live blocks at the last refusal" {
  lines = "heap 40\nalloc job 10\n{one_each(12)}alloc log 1\nalloc log 1\nfree job\n"
    + "alloc frame 20\nfree log\nalloc t12 1\n"
  expect answer_to(lines + "compare") == """
    Comparing 12 labels over 20 steps, each kept apart in turn in the same 40B.
      Refusals  Widest hole  Heap needed  Area  Kept apart
             1          18B          44B     0  (your session)
             1          18B          44B    1B  t1
             1          18B          44B    1B  t2
             1          18B          44B    1B  t3
             1          18B          44B    1B  t4
             1          18B          44B    1B  t5
             1          18B          44B    1B  t6
             1          18B          44B    1B  t7
             1          18B          44B    1B  t8
             1          18B          44B    1B  t9
             1          18B          44B    1B  t10
             1          18B          44B    1B  t11
             1          16B          44B    2B  log
    Not tried: 3 labels. To try some, name them after compare.
    At its fullest the trace wants 34B at once, so no smaller heap could grant it all.
    None of these has fewer refusals than your session.
    That was only a replay. Your session hasn't changed.

    """
  expect answer_to(lines + "compare frame t12") == """
    Comparing 2 labels over 20 steps, each kept apart in turn in the same 40B.
      Refusals  Widest hole  Heap needed  Area  Kept apart
             1          18B          44B     0  (your session)
             1          17B          45B    2B  t12
             4           9B          44B   20B  frame
    At its fullest the trace wants 34B at once, so no smaller heap could grant it all.
    None of these has fewer refusals than your session.
    That was only a replay. Your session hasn't changed.

    """
}

test "with no refusal it goes by the blocks that are live now" {
  answer = answer_to("{one_each(13)}free t2\ncompare")
  expect answer.contains("  t13\nNot tried: 1 label. To try") and not answer.contains("  t2\n")
  expect not answer_to("{one_each(12)}free t2\ncompare").contains("Not tried")
}

test "a refused request isn't a live block" {
  answer = answer_to("heap 12\nalloc big 13\nalloc big 13\n{one_each(12)}alloc big 1\ncompare")
  expect answer.contains("Not tried: 1 label.") and not answer.contains("  big\n")
}

test "named labels are all tried, however many there are" {
  names = List.filled_by(140, index => " t{140 - index}").join("")
  answer = answer_to("{one_each(1200)}compare{names}")
  expect answer.starts_with("Comparing 140 labels") and answer.contains("  t140\nAt its fullest")
  expect answer_to("{one_each(1200)}compare").contains("  t12\nNot tried: 1,188 labels.")
}

expect answer_to("help").contains("\n  compare [LABEL...]  ")

// Returns a heap's size, and acts that are mostly small and may have more labels than are tried.
fn random_case(seed: u32) -> (Int, List<Act>) {
  var rng = random.new(seed)
  heap_size = 1 + rng.below(50)
  labels = List.filled_by(1 + rng.below(24), index => "t{index}")
  (heap_size, draw_acts(edit rng, 45, labels, (edit dice, _) => 1 + dice.below(9)))
}

test "the whole answer agrees with a model" (seed: u32) {
  (heap_size, acts) = random_case(seed)
  expect answer_to(trace_text(heap_size, acts) + "compare") == plain_answer(acts, heap_size)
}

// This goes by what a user would do with a row.
test "a row agrees with replay, and its heap is the smallest that refuses nothing" (seed: u32) {
  (heap_size, acts) = random_case(seed)
  lines = trace_text(heap_size, acts)
  rows = answer_to(lines + "compare").lines().map(row => row.words().list())
  [refused, hole, own_need, _, "(your", _] = rows[2] else panic("the session comes first")
  for row in rows {
    [refusals, widest, needed, area, label] = row else continue
    if not refusals[0].is_digit() { continue }
    replayed = answer_to("{lines}replay {label}")
    expect replayed.contains("with the top {area} of the same")
    expect replayed.contains(
      "from {hole} to {widest} in the main area, and refusals from {refused} to {refusals}.\n"
    )

    expect_smallest(needed, size => answer_to(trace_text(size, acts) + "replay {label} why"))
  }

  expect_smallest(own_need, size => answer_to(trace_text(size, acts) + "why"))
}

fn expect_smallest(needed: Str, why_in: fn(Int) -> Text) {
  size = sizes.parse(needed) else panic("it's a size")
  expect why_in(size).contains("Nothing has been refused.")
  expect size == 1 or why_in(size - 1).contains(" was refused at step ")
}
