// `free` lines with ranges, as the whole program runs them. trace.tests has their steps in detail.
import server/scenarios { CommandResult, run_command }
import ./main { with_pinned }

test "ranges, names and labels mix on a line" with scenarios {
  lines = "heap 32\n"
    + "alloc job 4\n".repeat(6)
    + "alloc my-log 2\n".repeat(2)
    + "alloc user 4\n"
    + "free job#2\nfree job#1-4 job#3-4 job#3 my-log#2-2 user\nmap\nalloc next 16\nwhy next#1\n"
  with_pinned(() => {
    expect run_command("", input: lines) == CommandResult {
      stdout: """
        After step 15, 22B of 32B is free (68%). The widest hole is 16B.
             0 |................JJJJJJJJMM......|
        A cell is 1B: a dot is free, and a small letter is less than half used.
          J job: 8B in 2 blocks
          M my-log: 2B in 1 block

        next#1 (16B) landed at 0 in step 16, at the very bottom.
          The lowest hole that fit was 16B, last widened by job#4, freed in step 13.

        """,
    }
  })
}

test "a range takes in a refused request" with scenarios {
  lines = "heap 16\nalloc a 4\nalloc a 20\nalloc a 4\nalloc a 4\nfree a#1-3\nmap\nfree a#2\n"
  with_pinned(() => {
    expect run_command("", input: lines) == CommandResult {
      exit_code: 1,
      stderr: "heapsplit: standard input:8: a#2 was already freed, at step 6\n",
      stdout: """
        After step 7, 12B of 16B is free (75%). The widest hole is 8B.
             0 |........AAAA....|
        A cell is 1B: a dot is free, and a small letter is less than half used.
          A a: 4B in 1 block
        Refused: 1 request, most recently a#2 (20B) at step 2. Type why.

        """,
    }
  })
}

test "a range can't end with a block that was never asked for" with scenarios {
  lines = "heap 16\n" + "alloc log 2\n".repeat(3) + "map\nfree log#2-4\nmap\n"
  with_pinned(() => {
    expect run_command("", input: lines) == CommandResult {
      exit_code: 1,
      stderr: "heapsplit: standard input:6: the blocks of log are numbered from 1 to 3\n",
      stdout: """
        After step 3, 10B of 16B is free (62%). The widest hole is 10B.
             0 |LLLLLL..........|
        A cell is 1B: a dot is free, and a small letter is less than half used.
          L log: 6B in 3 blocks

        """,
    }
  })
}

test "a range can't run backward" with scenarios {
  lines = "heap 16\n" + "alloc log 2\n".repeat(3) + "free log#3-1\n"
  with_pinned(() => {
    expect run_command("", input: lines) == CommandResult {
      exit_code: 1,
      stderr: "heapsplit: standard input:5: log#3-1 runs backward: a range begins with its lower number\n",
    }
  })
}

test "a range has to have something left" with scenarios {
  lines = "heap 16\n" + "alloc log 2\n".repeat(4) + "free log#2-3\nmap\nfree log#1 log#2-3\n"
  with_pinned(() => {
    expect run_command("", input: lines) == CommandResult {
      exit_code: 1,
      stderr: "heapsplit: standard input:8: every block of log#2-3 has already been freed\n",
      stdout: """
        After step 6, 12B of 16B is free (75%). The widest hole is 8B.
             0 |LL....LL........|
        A cell is 1B: a dot is free, and a small letter is less than half used.
          L log: 4B in 2 blocks

        """,
    }
  })
}
