# Notes

## Rules that must always hold
1. If I free the blocks that it names, my request fits. Any `free` line that an answer prints makes
   my request fit if I type it next, unless it's refused as too long.
2. No smaller set of blocks would have done. So a `free` line frees no block but those in the way.
3. If there are too few free bytes, it says so. It never calls that fragmentation, or the reverse.
4. Trying an alternative, by `replay` or `compare`, never changes my session. No answer depends on
   which questions came before.
5. No two blocks share a byte. A request takes the lowest hole that fits, and is refused only if no
   hole is large enough.
6. What it tells me of when and why a block landed is what happened.
7. I don't wait for an answer, even on a trace of a million steps. That goes for a bare `compare`,
   however many labels there are.
8. A line that's refused changes nothing in my session, so a `free` line with a mistake frees
   nothing.
9. In a heap of the size that a row of `compare` needs, that row's arrangement refuses nothing. In
   any smaller heap, it refuses something.
10. The rows of `compare` agree with `replay`.
11. Typing a range has the same effect as typing, in rising order, the names of what's left in it.
12. A drawing by `why` has its own key, or uses no letter that `map` gave another label.
13. At the prompt, no line is ever run cut short. A line that the terminal may have cut is refused.
    This rule has a known limit: if I erase part of a cut line before the program reads it, by
    Backspace or Ctrl-W during a wait or at the plain prompt, what's left looks whole, and is run.
14. After a mistake in the line editor, no input that had already arrived is run.

## Other rules
A rule that's marked (owner) was decided by the owner.

### The heap and its trace
- The allocator adds no headers and no alignment, so that every address on the screen can be checked
  by eye. (owner)
- `heap` starts again without asking. (owner)
- Each allocation and each freed block is one step, counted from 1. A trace has at most 2^32 - 1.
- A refused request keeps its name, and may be freed, which does nothing. If a replay grants it,
  that free takes effect there.
- Freeing a block twice is a mistake. But a block that's covered twice on one line, by names, ranges
  or its label, is freed once, by the first of them.

### Reading lines
- A last line needs no newline, and `free a # 1-2` ends in a comment. (owner)
- A size is a whole number from 1 byte to 2^56.
- A label is any word without `#` or control characters.
- Text, on either side of a carriage return, is anything but spaces, tabs and carriage returns.

### Printing answers
- Sizes and addresses are shown exactly, and percentages are rounded down.
- Changes in a file or a pipe print nothing. If the input ends with one, the heap is drawn once.
- Questions that arrive together, with no change between them, are worked on up to 16 at a time.
  Their answers are printed in order when all are ready. None waits for more input.

### Why
- A shortage names no blocks, although freeing some would make room. (owner)
- An earlier refusal, even a shortage, ends with the verdict, hole and blocks that `why SIZE` gives
  now. The ending names up to six blocks without `all`.
- Blockers are tallied for earlier refusals and in replays too, but not in that ending. The order is
  most blocks, most bytes, then first use. Labels after the sixth are summed as `the rest`, even if
  there's only one.
- An advised range is split only at a live block of its label that isn't in the way. So it may span
  blocks that were freed, and refused requests. Typing it frees those requests too, so it can take
  more steps than the answer counts blocks. (owner)
- A `free` line is never broken into several. So one of 4,095 bytes or more, which is some 500 names
  or ranges, is refused if it's pasted back at the plain prompt, or during a wait. (owner)

### Replay
- The separate area is cut from the top of the same heap, since a replay with more memory would
  prove nothing about fragmentation. (owner)
- Neither area borrows from the other.
- `why SIZE` asks about the main area, and a shortage is that of the area in question. A story's
  "very bottom" and "lowest hole" are those of the block's own area.
- An earlier refusal has no ending for now. Its names and ranges go by the blocks that were live in
  the replay, at the step that's explained.

### Compare
- The session comes first, and then labels by fewest refusals, smallest heap needed and first use.
  The first label is advised only if it has fewer refusals than the session, and nothing is said
  either way if the session has none.
- When a bare `compare` picks its twelve labels, ties go to first use, and a refused request isn't a
  live block.
- A label that's named twice is tried once. An unknown one is a mistake even if there are no steps.
- A heap needed, or a trace at its fullest, that's above 2^56 bytes is `over 65,536T`. Those tie,
  and sort after any size.

### Drawings
- A cell is drawn as free only if all of it is. Otherwise it has the letter of the label that holds
  the most of it.
- Beyond twelve labels, those that hold the least share `#` and `+`. A label counts toward the
  twelve even if it holds nothing.
- The labels that share `#` count as one when a cell's letter is chosen. (owner)
- A replay's two drawings have the same letters, and there a label counts for the most that it holds
  in either. "Up close" shares the key above it.

### The prompt
- A marked paste's lines are counted from 1, blank ones too. After a mistake, a comment counts as a
  line that wasn't run, and a line of only spaces or tabs doesn't. An unfinished line, `quit` and
  Ctrl-D are dropped like any other input that had arrived.
- Ctrl-C drops the line, and Ctrl-D leaves. During an answer, Ctrl-C ends the program.
