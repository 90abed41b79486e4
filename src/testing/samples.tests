// The traces that the tests of several modules start from.

// Two log entries pin the heap, which is drawn as |......L......LL.|.
pub const pinned = "heap 16\nalloc job 6\nalloc log 1\nalloc job 6\nalloc log 2\nfree job\n"

pub const pinned_map = """
  After step 6, 13B of 16B is free (81%). The widest hole is 6B.
       0 |......L......LL.|
  A cell is 1B: a dot is free, and a small letter is less than half used.
    L log: 3B in 2 blocks

  """

// The example in README.md.
pub const server_trace: Text = server_bytes.utf8_lossy()

const server_bytes: [u8] = embed "../../examples/server.trace"
