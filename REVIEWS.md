# Reviews

## 2027-01-07, at 574e58d
Two bugs, both with a paste at the line editor. No wrong answer was found.

### Bugs
Both were seen in tmux with `TERM=xterm-256color`, pasting with `tmux paste-buffer -p`, after this:

    (python3 bench/make_trace.py; yes 'alloc tag 1' | head -2000) > /tmp/long.trace
    tmp/main /tmp/long.trace

That starts at step 10,083,447, with 2,000 live blocks of `tag`. Type `compare`, which takes some
seconds, and paste while it works. Pasting while the trace is still loading does the same. Either
paste does the right thing if it's made while the prompt is showing.

**1. A long line that's pasted during a wait is cut short and run, and frees the wrong blocks.**
- Input: the output of `echo free $(seq -f 'tag#%g' 11 710)`, which is 5,516 bytes with its newline.
- Right answer: 700 blocks are freed and 1,300 are left, or the line is refused and nothing changes.
  README.md says that the line editor has no limit on a line, and that the plain prompt refuses one
  that may have been cut.
- What it did: it ran the first 4,095 bytes, which end in `tag#532 tag`, and freed all 2,000 blocks
  with no warning. The map says `After step 10,085,447`, and `free tag#2000` then gets `tag#2000 was
  already freed`. There's no undo.

**2. A paste that's made during a wait goes on after its mistake.**
- Input: the three lines `free tag#1`, `free nope` and `free tag`, each with its newline.
- Right answer: 1,999 blocks are left, and it says `That was line 2. The lines after it weren't
  run.` README.md says that in the line editor, no line that was pasted after a mistake is run.
- What it did: it reported `nope`, ran `free tag` all the same, and left no block of `tag`. The same
  happens with no wait at all if the terminal doesn't mark its pastes (no bracketed paste).

### For the owner to decide
These follow the documented rules, but could hurt a user.
- **Should a replay's `free` line look like one to type?** On examples/server.trace,
  `replay user why 30K` gives `free log#1-4`. Typed in the session, that frees four blocks for good,
  and 30K still doesn't fit. Only the sentence above the line says that it's for the replay.
- **Should Ctrl-C during an answer end the program?** Stopping a slow `compare` loses all that was
  typed, and there's no way to save it.
- **Should a last line with no newline be run?** A file that's cut short in `free log#123`, just
  after `log`, freed all 100,000 blocks of `log` with no warning.
- **Should `free a # 1-2` be a mistake, as `free a #1-2` is?** It frees all of `a`.
- **Should a bare CR be a mistake?** examples/server.trace with CR for each newline is one long
  comment, so it loads as an empty heap with no warning.
- **Should an answer's range take in refused requests?** An answer that counted 3 blocks gave
  `free log#1-4`, which took four steps since log#2 had been refused. A later replay that grants
  log#2 then frees it too.
- **Should the plain prompt go on after a mistake in a paste?** With `TERM=dumb`, `free a` after
  `free nope` frees all of `a`.

### What was tried
- Some 2,500 random sessions of up to 25,000 lines, against a model written apart in Python. It
  checked the words and figures of `why`, `replay` and `compare`, but not the drawings. They had
  heaps from 1B to 65,536T, sizes around 2^16 and 2^32, up to 300 labels, labels such as `all`, `4K`
  and `a-1`, overlapping ranges, wrong frees, CR LF and a byte-order mark. All agreed.
- Odd ranges, sizes and labels by hand, and README.md's demo.
- Fourteen awkward traces of a million lines or more, with 250,000 blockers, 500,000 labels, or a
  million overlapping ranges. No run took over 1.3 s, and the six `free` lines that were typed back
  made the request fit.
- A file given twice, through a link, replaced or shortened while it loads, and with a line at each
  offset across the border of two pieces. The program piped into itself, and appending to its input.
- At a terminal: typing ahead, history, Ctrl-C, a paste of 200,000 lines, and `TERM=dumb`.

## 2027-01-07, at 6281b4e
A second look at the same code, so the two bugs above are still open. One more was found, a small
one in a drawing. No wrong verdict, figure or `free` line was found.

### Bug
**With more than twelve labels, `why` can draw a blocker with another label's letter, and no key.**
- Input:

      (echo heap 58; printf 'alloc %s 2\n' a b c d e f g h i j k
       printf '%s\n' 'alloc tmp 10' 'alloc lock 4' 'alloc tmp 10' 'alloc log 12' \
         'free tmp' 'alloc big 16' 'free lock' map why) | tmp/main

- Right answer: a letter means what the key on the screen says, or the drawing has its own key. No
  rule in NOTES.md says so, but the picture is there to show whose blocks are in the way.
- What it did: `map` gave the key `L log` and said `Type why.` Then `why` drew `log` as `O`, which no
  key has, and the blocker lock#1 as `L`. So by the only key, the picture blames `log`. The story
  below it does name lock#1.

      map  |AABBCCDDEEFFGGHHIIJJKK........................LLLLLLLLLLLL|
      why  |AABBCCDDEEFFGGHHIIJJ##..........LLLL..........OOOOOOOOOOOO|
                                  ~~~~~~~~~~^^^^~~~~~~~~~~

### For the owner to decide
- **Should `heap` throw a trace away with no warning?** `compare` says that examples/server.trace
  needs 60,044B with `log` apart. Typing `heap 60,044B` to show that empties the session, and no
  command tries the same steps in another size.
- **Is a load that's a little slower still "as fast" (rule 12)?** Against the build before ranges,
  the talk's trace loads as fast. But a million lines of `free a#1 a#2`, a million of `free a`, and
  10,000 of 100 names each, with their allocations, take 7%, 5% and 18% more instructions. No trace
  that was tried took over 0.2 s longer.
- **Should `why job#4` say that job#4 is gone?** On examples/server.trace it tells how it landed
  "right after log#3, still there". That means log#3, and job#4 itself was freed in step 27.
- **Should the labels that share `#` be added up to win a cell?** Of fourteen labels, a cell with
  120B of `log`, which has a letter, and 68B each of two that don't, is drawn as `#`. NOTES.md gives
  it to "the label that holds the most of it".
- **Should recording a talk with `2>&1 | tee log` bring the plain prompt?** It does on any terminal,
  so a paste goes on after its mistake, and Ctrl-C at the prompt ends `tee` and so the session.
  With just `| tee log`, the line editor is used.

### What was tried
- Some 25,000 drawings from 4,000 random sessions, against a model written apart in Python: each
  cell, mark, row address and key of `map`, `why`, "Up close" and `replay`, with heaps up to 65,536T
  and up to 40 labels. All agreed, given that each drawing picks its own letters and `#` is a sum.
- 16,000 traces with a damaged line, each read in bulk and line by line. They agreed, with no panic.
- Seven traces on this build and on 54f8edf, from before ranges. Each drew the same map.
- Twenty large runs, with growing and falling ranges, long labels, nothing but refusals, and a
  question after each allocation. The slowest was sixteen `compare`s at once, at 5.4 s.
- Labels in other scripts and with invisible characters, odd file names, a FIFO, closed input and
  output, color against `NO_COLOR`, and one core against four.
- At a terminal: pastes that stall midway, have tabs or control characters, or run to two million
  lines (24 s). Windows from 0 to 2,000 columns, resizing, Ctrl-Z, a hang-up and redirected output.
  Ctrl-C every 30 ms, as when it's held, never ended the session. Every 1 ms, it did.
