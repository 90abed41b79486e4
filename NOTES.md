# Notes

## Open questions about the spec
- **Which allocator?** The spec names none. It's first fit, with no headers and no alignment, so
  that every address on the screen can be checked by eye.
- **Is the separate area extra memory?** No. It's cut from the top of the same heap, since a replay
  with more memory would prove nothing about fragmentation.
- **Does a shortage name blocks too?** No. If the free bytes together are too few, no block is
  blamed, although freeing some would make room.

## Rules that must always hold
1. If I free the blocks that it names, my request fits.
2. No smaller set of blocks would have done.
3. If there are too few free bytes, it says so. It never calls that fragmentation, or the reverse.
4. Trying an alternative never changes my session.
5. No two blocks share a byte, and a request is refused only if no hole is large enough.
6. What it tells me of when and why a block landed is what happened.
7. I don't wait for an answer, even on a trace of a million steps.
