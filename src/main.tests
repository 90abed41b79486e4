// The command line, files and pipes, and the messages and exit codes for their mistakes.
import server/scenarios { CommandResult, run_command, start_command }
import ./testing/samples { pinned, pinned_map, server_trace }

// Runs a scene that may start the real main, on a simulated machine that has these files. Other
// modules' tests use this too, since they can't name main themselves.
pub fn with_files(files: [(Str, Str)], scene: fn()) {
  contents = files.map(((name, text)) => (name, text.bytes))
  scenarios.run(main, autostart: false, files: contents, scene)
}

pub fn with_pinned(scene: fn()) { with_files([("pinned", pinned)], scene) }

pub fn with_server_trace(scene: fn()) { with_files([("server.trace", server_trace)], scene) }

test "a trace is drawn once, whether it's loaded or piped" with scenarios {
  with_pinned(() => {
    expect run_command("pinned") == CommandResult { stdout: pinned_map }
    expect run_command("", input: pinned) == CommandResult { stdout: pinned_map }
    expect run_command("pinned", input: "map") == CommandResult { stdout: pinned_map }
    expect run_command("pinned", input: "quit\nfree log") == CommandResult { stdout: pinned_map }
    expect run_command("pinned pinned") == CommandResult { stdout: pinned_map }
  })
}

test "a blank line comes between answers" with scenarios {
  with_pinned(() => {
    expect run_command("pinned", input: "map\nmap").stdout == "{pinned_map}\n{pinned_map}"
  })
}

test "the map names the last refusal" with scenarios {
  with_pinned(() => {
    expect run_command("pinned", input: "alloc big 9\nalloc big 7").stdout
      .ends_with("Refused: 2 requests, most recently big#2 (7B) at step 8. Type why.\n")
  })
}

test "each way to go wrong has its message and exit code" with scenarios {
  with_files([("twice", "alloc a 1\n\nfree a#1\nfree a#1\nmap\n")], () => {
    expect run_command("twice") == CommandResult {
      exit_code: 1,
      stderr: "heapsplit: twice:4: a#1 was already freed, at step 2\n",
    }

    expect run_command("", input: "alloc a") == CommandResult {
      exit_code: 1,
      stderr: "heapsplit: standard input:1: expected: alloc LABEL SIZE\n",
    }

    expect run_command("x")
      == CommandResult { exit_code: 2, stderr: "heapsplit: \"x\": no such file or folder\n" }
  })
}

test "the answers before a bad line are printed, and none after it" with scenarios {
  with_pinned(() => {
    (bad, message) = each(
      ("why log#3", "the blocks of log are numbered from 1 to 2"),
      ("free log#3", "the blocks of log are numbered from 1 to 2"),
      ("replay log 17", "the separate area is cut from the heap, so it can't be larger than 16B"),
      ("compare log nope", "nothing has been allocated with the label nope"),
      ("free log#1-", "log#1- isn't a range of blocks, such as log#6-8"),
      ("why log#1-2", "log#1-2 isn't a block's name, such as log#3"),
      ("map it", "expected: map"),
    )

    expect run_command("pinned", input: "map\n\n{bad}\nmap\nfree log\n") == CommandResult {
      exit_code: 1,
      stdout: pinned_map,
      stderr: "heapsplit: standard input:3: {message}\n",
    }
  })
}

test "a block's number that has come loose is a mistake, in a file or a pipe" with scenarios {
  (bad, word) = each(("free log #2", "#2"), ("free log#1 #3 too", "#3"))
  count = each(3, 15_000)  // The longer file is read in several pieces.
  steps = "alloc log 8\n".repeat(count)
  text = "heap 32\n{steps}{bad}\n{steps}map\n"
  message = "{count + 2}: {word} isn't a block's name, such as log#3\n"
  with_files([("slip", text)], () => {
    expect run_command("slip")
      == CommandResult { exit_code: 1, stderr: "heapsplit: slip:{message}" }
    expect run_command("", input: text)
      == CommandResult { exit_code: 1, stderr: "heapsplit: standard input:{message}" }
  })
}

test "other comments stay comments" with scenarios {
  lines = "#1 of the demos\nheap 32\nalloc log 8 #1\nalloc log 8\nalloc job 8\nalloc user 4\n"
    + "free log#1 # 2 stays\nfree job #done, as in #7\n"
  with_pinned(() => {
    expect run_command("", input: lines) == CommandResult {
      stdout: """
        After step 6, 20B of 32B is free (62%). The widest hole is 8B.
             0 |........LLLLLLLL........UUUU....|
        A cell is 1B: a dot is free, and a small letter is less than half used.
          L log: 8B in 1 block
          U user: 4B in 1 block

        """,
    }
  })
}

test "a question is answered before the change after it, however many wait" with scenarios {
  with_pinned(() => {
    expect run_command("pinned", input: "map\n".repeat(20) + "free log\nwhy 16\nquit\nmap").stdout
      .starts_with("{pinned_map}\n".repeat(20) + "Wanted: 16B, after step 8.\nIt fits")
  })
}

test "a byte-order mark and CR LF are dropped" with scenarios {
  with_pinned(() => {
    expect run_command("", input: "\u{feff}" + pinned.replace("\n", "\r\n"))
      == CommandResult { stdout: pinned_map }
  })
}

const inner_return = "a carriage return is in the middle of the line: end each line with a newline"

test "a trace with carriage returns for newlines is a mistake, however long" with scenarios {
  text = "# Two jobs\rheap 64\r" + "alloc job 40\r".repeat(each(2, 50_000))
  with_files([("mac.trace", text)], () => {
    expect run_command("mac.trace", input: "why\n")
      == CommandResult { exit_code: 1, stderr: "heapsplit: mac.trace:1: {inner_return}\n" }
    expect run_command("", input: text)
      == CommandResult { exit_code: 1, stderr: "heapsplit: standard input:1: {inner_return}\n" }
  })
}

test "a carriage return is passed over at either end of a line, but not inside it" with scenarios {
  lines = "heap 16\r\nalloc a 4 # first\r\r\n\ralloc map 4\r \nmap\r\nfree a\rmap\nmap\n"
  with_pinned(() => {
    expect run_command("", input: lines) == CommandResult {
      exit_code: 1,
      stderr: "heapsplit: standard input:5: {inner_return}\n",
      stdout: """
        After step 2, 8B of 16B is free (50%). The widest hole is 8B.
             0 |AAAAMMMM........|
        A cell is 1B: a dot is free, and a small letter is less than half used.
          A a: 4B in 1 block
          M map: 4B in 1 block

        """,
    }
  })
}

test "a file of several pieces does what it would through a pipe" with scenarios {
  steps = "alloc log 1 # {".".repeat(90)}\nalloc job 2\n".repeat(2500)
  text = "{steps}why job#9\nfree job\n{steps}{each("why 9", "free job#1", "quit")}\n{steps}map"
  with_files([("long", text)], () => {
    piped = run_command("", input: text)
    expect piped.stdout.starts_with("job#9 (2B) landed at 25B in step 18")
    expect run_command("long")
      == CommandResult { ..piped, stderr: piped.stderr.replace("standard input", "long") }
  })
}

test "an empty session can be asked questions, and heap forgets every block" with scenarios {
  lines = "compare\nwhy\nheap 16\nalloc a 4\nwhy 17\nheap 8\nmap\nwhy a#1\n"
  with_files([], () => {
    expect run_command("", input: lines) == CommandResult {
      exit_code: 1,
      stderr: "heapsplit: standard input:8: nothing has been allocated with the label a\n",
      stdout: """
        Nothing has been asked for yet.

        Nothing has been refused. To try a size, type one, as in why 4K.

        Wanted: 17B, after step 1.
        That's a plain shortage, and not fragmentation.
        It wouldn't fit even if all 16B were free.
             0 |AAAA............|
          A a: 4B in 1 block

        After step 0, 8B of 8B is free (100%). The widest hole is 8B.
             0 |........|
        A cell is 1B: a dot is free, and a small letter is less than half used.

        """,
    }
  })
}

test "a size may have a small unit, or commas where they belong" with scenarios {
  lines = "heap 4k\nalloc a 1,500B\nalloc b 1K\nalloc c 1\nmap\nalloc d 1,5K\nmap\n"
  with_files([], () => {
    expect run_command("", input: lines) == CommandResult {
      exit_code: 1,
      stderr: "heapsplit: standard input:6: 1,5K isn't a whole size from 1B to 65,536T, such as 512 or 4K\n",
      stdout: """
        After step 3, 1,571B of 4K is free (38%). The widest hole is 1,571B.
             0 |AAAAAAAAAAAAAAAAAAAAAAAAAAAAAAAAAAAAAAAAAAAAAAAAAAAAAAAAAAAAAAAA|
            1K |AAAAAAAAAAAAAAAAAAAAAAAAAAAAAABBBBBBBBBBBBBBBBBBBBBBBBBBBBBBBBBB|
            2K |BBBBBBBBBBBBBBBBBBBBBBBBBBBBBB..................................|
            3K |................................................................|
        A cell is 16B: a dot is free, and a small letter is less than half used.
          A a: 1,500B in 1 block
          B b: 1K in 1 block
          C c: 1B in 1 block

        """,
    }
  })
}

test "each file goes on from the one before, and then standard input does" with scenarios {
  lines = "alloc user 3\nquit\nfree log\nmap\n"
  with_files([("first.trace", "\u{feff}{pinned}"), ("second.trace", "free log#1\n")], () => {
    expect run_command("first.trace second.trace", input: lines) == CommandResult {
      stdout: """
        After step 8, 11B of 16B is free (68%). The widest hole is 10B.
             0 |UUU..........LL.|
        A cell is 1B: a dot is free, and a small letter is less than half used.
          L log: 2B in 1 block
          U user: 3B in 1 block

        """,
    }
  })
}

test "a missing file ends the run after the answers of the files before it" with scenarios {
  lines = "why 9\n"
  with_files([("first.trace", "{pinned}map\n")], () => {
    expect run_command("first.trace missing.trace", input: lines) == CommandResult {
      exit_code: 2,
      stderr: "heapsplit: \"missing.trace\": no such file or folder\n",
      stdout: """
        After step 6, 13B of 16B is free (81%). The widest hole is 6B.
             0 |......L......LL.|
        A cell is 1B: a dot is free, and a small letter is less than half used.
          L log: 3B in 2 blocks

        """,
    }
  })
}

test "--help prints the usage, and runs nothing" with scenarios {
  with_pinned(() => {
    expect run_command(each("--help", "-h", "pinned --help"), input: "map") == CommandResult {
      stdout: """
        usage: heapsplit [TRACE...]
        Explains a failed allocation by finding the blocks that stand between it and a large enough hole.
        It runs each trace, and then reads more commands from standard input. `help` lists them.
          -h, --help

        """,
    }
  })
}

test "a reader that goes away ends the tool with 141" with scenarios {
  with_pinned(() => {
    process = start_command("pinned", piped_input: "map")
    process.close_output()
    expect process.wait_for_exit(1m) == 141
  })
}
