# Notes

## Open questions about the spec
- Is it enough to refuse a long line that's pasted during a wait? The terminal cuts it before the
  program sees it. Stet's only modes that stop that also stop Ctrl-C from being a signal, and Ctrl-C
  is to stay as it is. One gap in rule 13 is left, as at the plain prompt: if I erase part of a cut
  line before the wait is over, by Backspace or Ctrl-W, what's left looks whole, and is run.

## Rules that must always hold
1. If I free the blocks that it names, my request fits. Any `free` line that an answer prints makes
   my request fit if I type it next, unless it's refused as too long.
2. No smaller set of blocks would have done. So a `free` line frees no block but those in the way.
3. If there are too few free bytes, it says so. It never calls that fragmentation, or the reverse.
4. Trying an alternative, by `replay` or `compare`, never changes my session. No answer depends on
   which questions came before.
5. No two blocks share a byte. A request takes the lowest hole that fits, and is refused only if no
   hole is large enough.
6. What it tells me of when and why a block landed is what happened.
7. I don't wait for an answer, even on a trace of a million steps. That goes for a bare `compare`,
   however many labels there are.
8. A line that's refused changes nothing in my session.
9. In a heap of the size that a row of `compare` needs, that row's arrangement refuses nothing. In
   any smaller heap, it refuses something.
10. The rows of `compare` agree with `replay`.
11. Typing a range has the same effect as typing, in rising order, the names of what's left in it.
12. A trace with no range in it makes the same heap as it did before ranges, and loads as fast.
13. At the prompt, no line is ever run cut short.
14. After a mistake in the line editor, no input that had already arrived is run.
15. A drawing by `why` has its own key, or uses no letter that `map` gave another label.

## Other rules
- Decided by the owner: the allocator is first fit, with no headers and no alignment, so that every
  address on the screen can be checked by eye.
- Decided by the owner: the separate area is cut from the top of the same heap, since a replay with
  more memory would prove nothing about fragmentation.
- Decided by the owner: a shortage names no blocks, although freeing some would make room.
- Decided by the owner: a long `free` line isn't split. So one of 4,095 bytes or more, which is some
  500 names or ranges, is refused if it's pasted back at the plain prompt, or during a wait.
- Decided by the owner: an advised range is split around a live block that isn't in the way. It may
  span blocks that were freed, and refused requests. Typing it frees those requests too, so it can
  take more steps than the answer counts blocks.
- Decided by the owner: the labels that share `#` count as one when a cell's letter is chosen.
- Decided by the owner: `heap` starts again without asking, a last line needs no newline, and
  `free a # 1-2` ends in a comment.
- Among stretches with equally few blocks, the one whose blocks hold the fewest bytes wins, and then
  the lowest.
- An earlier refusal, even a shortage, ends with the verdict, hole and blocks that `why SIZE` gives
  now. The ending names up to six blocks without `all`. A replay's answers have no such ending, and
  the blocks that they name are for the step that they explain.
- More than six blockers are tallied by label, with or without `all`, for earlier refusals and in
  replays, but not in the "Now" ending. The order is most blocks, most bytes, then first use. Labels
  after the sixth are summed as `the rest`, even if there's only one.
- Each allocation and each freed block is one step, counted from 1.
- A refused request keeps its name, and may be freed, which does nothing. If a replay grants it,
  that free takes effect there.
- Freeing a block twice is a mistake, and a `free` line with a mistake frees nothing. A block that's
  covered twice on one line, by names, ranges or its label, is freed once, by the first of them.
- In an answer, a label's blockers are cut into runs at each of its other live blocks. A run of
  three or more is a range, which stands where the first of them stood, and a shorter one is named.
  In a replay, live means in the replay, at the step that's explained.
- With no size given, the separate area is as large as the label reaches when it has the whole heap
  to itself. Neither area borrows from the other.
- In a replay, `why SIZE` asks about the main area, and a shortage is that of the area in question.
  A story's "very bottom" and "lowest hole" are those of the block's own area.
- `compare` puts the session first, and then labels by fewest refusals, smallest heap needed and
  first use. It advises the first label only if that has fewer refusals than the session, and says
  nothing either way if the session has none.
- A bare `compare` tries the twelve labels with the most live blocks at the session's last refusal,
  or now if there was none. Ties go to first use, and a refused request isn't a live block. Named
  labels are all tried, each once, and an unknown one is a mistake even if there are no steps.
- A heap needed, or a trace at its fullest, that's above 2^56 bytes is `over 65,536T`. Those tie,
  and sort after any size. At its fullest counts refused requests until they're freed.
- A size is a whole number from 1 byte to 2^56. Sizes and addresses are shown exactly, and
  percentages are rounded down. A trace has at most 2^32 - 1 steps.
- Text, on either side of a carriage return, is anything but spaces, tabs and carriage returns.
- A label is any word without `#` or control characters.
- A cell is drawn as free only if all of it is. Otherwise it has the letter of the label that holds
  the most of it. Beyond twelve labels, those that hold the least share `#` and `+`. A replay's two
  drawings have the same letters, and there a label counts for the most that it holds in either.
- A label counts toward the twelve even if it holds nothing. "Up close" shares the key above it.
- Changes in a file or a pipe print nothing. If the input ends with one, the heap is drawn once.
- Questions that arrive together, with no change between them, are worked on at once, up to 16 at a
  time. Their answers are printed in order when all are ready. None waits for more input.
- A marked paste's lines are counted from 1, blank ones too. After a mistake, a comment counts as a
  line that wasn't run, and a line of only spaces or tabs doesn't. An unfinished line, `quit` and
  Ctrl-D are dropped like any other input that had arrived.
- At the prompt, Ctrl-C drops the line, and Ctrl-D leaves. During an answer, Ctrl-C ends the
  program.
