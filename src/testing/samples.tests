// The traces that the tests of several modules start from.

// Two log entries pin the heap, which is drawn as |......L......LL.|.
pub const pinned = "heap 16\nalloc job 6\nalloc log 1\nalloc job 6\nalloc log 2\nfree job\n"

// The example in README.md.
pub const server_trace: Text = server_bytes.utf8_lossy()

const server_bytes: [u8] = embed "../../examples/server.trace"
