# Reviews

## 2027-01-07, at 574e58d
Two bugs, both with a paste at the line editor. No wrong answer was found.

### Bugs
Both were seen in tmux with `TERM=xterm-256color`, pasting with `tmux paste-buffer -p`, after this:

    (python3 bench/make_trace.py; yes 'alloc tag 1' | head -2000) > /tmp/long.trace
    tmp/main /tmp/long.trace

That starts at step 10,083,447, with 2,000 live blocks of `tag`. Type `compare`, which takes some
seconds, and paste while it works. Pasting while the trace is still loading does the same. Either
paste does the right thing if it's made while the prompt is showing.

**1. A long line that's pasted during a wait is cut short and run, and frees the wrong blocks.**
- Input: the output of `echo free $(seq -f 'tag#%g' 11 710)`, which is 5,516 bytes with its newline.
- Right answer: 700 blocks are freed and 1,300 are left, or the line is refused and nothing changes.
  README.md says that the line editor has no limit on a line, and that the plain prompt refuses one
  that may have been cut.
- What it did: it ran the first 4,095 bytes, which end in `tag#532 tag`, and freed all 2,000 blocks
  with no warning. The map says `After step 10,085,447`, and `free tag#2000` then gets `tag#2000 was
  already freed`. There's no undo.

**2. A paste that's made during a wait goes on after its mistake.**
- Input: the three lines `free tag#1`, `free nope` and `free tag`, each with its newline.
- Right answer: 1,999 blocks are left, and it says `That was line 2. The lines after it weren't
  run.` README.md says that in the line editor, no line that was pasted after a mistake is run.
- What it did: it reported `nope`, ran `free tag` all the same, and left no block of `tag`. The same
  happens with no wait at all if the terminal doesn't mark its pastes (no bracketed paste).

### For the owner to decide
These follow the documented rules, but could hurt a user.
- **Should a replay's `free` line look like one to type?** On examples/server.trace,
  `replay user why 30K` gives `free log#1-4`. Typed in the session, that frees four blocks for good,
  and 30K still doesn't fit. Only the sentence above the line says that it's for the replay.
- **Should Ctrl-C during an answer end the program?** Stopping a slow `compare` loses all that was
  typed, and there's no way to save it.
- **Should a last line with no newline be run?** A file that's cut short in `free log#123`, just
  after `log`, freed all 100,000 blocks of `log` with no warning.
- **Should `free a # 1-2` be a mistake, as `free a #1-2` is?** It frees all of `a`.
- **Should a bare CR be a mistake?** examples/server.trace with CR for each newline is one long
  comment, so it loads as an empty heap with no warning.
- **Should an answer's range take in refused requests?** An answer that counted 3 blocks gave
  `free log#1-4`, which took four steps since log#2 had been refused. A later replay that grants
  log#2 then frees it too.
- **Should the plain prompt go on after a mistake in a paste?** With `TERM=dumb`, `free a` after
  `free nope` frees all of `a`.

### What was tried
- Some 2,500 random sessions of up to 25,000 lines, against a model written apart in Python. It
  checked the words and figures of `why`, `replay` and `compare`, but not the drawings. They had
  heaps from 1B to 65,536T, sizes around 2^16 and 2^32, up to 300 labels, labels such as `all`, `4K`
  and `a-1`, overlapping ranges, wrong frees, CR LF and a byte-order mark. All agreed.
- Odd ranges, sizes and labels by hand, and README.md's demo.
- Fourteen awkward traces of a million lines or more, with 250,000 blockers, 500,000 labels, or a
  million overlapping ranges. No run took over 1.3 s, and the six `free` lines that were typed back
  made the request fit.
- A file given twice, through a link, replaced or shortened while it loads, and with a line at each
  offset across the border of two pieces. The program piped into itself, and appending to its input.
- At a terminal: typing ahead, history, Ctrl-C, a paste of 200,000 lines, and `TERM=dumb`.
