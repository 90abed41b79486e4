#!/bin/sh
# Asks the built program a talk's questions about ten million steps, from a file on every core and
# from a pipe on one. The answers are too long to keep here, so they're known by their checksum. If
# you change an answer on purpose, read the ones that a failure prints before you take the new sum.
set -eu

# Buffers are freed out of order soon after they're made, and a seventh of the blocks last longer.
awk 'function below(n) { seed = (seed * 48271) % 2147483647; return seed % n }
function ask(label, size) { print "alloc " label " " size; return label "#" ++count[label] }
BEGIN {
  seed = 1
  split("log key session user cache route", lasting)
  print "heap 85M"
  for (i = 0; i < 5200000; i++) {
    if (below(7) == 0) {
      slot = 1000 + below(900000)
      name = ask(lasting[1 + below(6)], 16 + below(below(40) == 0 ? 4080 : 200))
    } else {
      slot = below(1000)
      name = below(500) == 0 ? ask("upload", 1 + below(1048576)) \
        : ask(below(2) == 0 ? "request" : "reply", 64 + below(2 ^ (7 + below(8))))
    }
    if (slot in held) print "free " held[slot]
    held[slot] = name
  }
  print "free log key session"
  print "alloc frame 20M"
}' > trace

cat > questions <<'QUESTIONS'
map
why
why upload#8727
why 4M
why user#60000
replay cache
replay reply 6M
replay log why
QUESTIONS

expect_known_answers() {
  [ "$(cksum < out)" = "3405283995 11744" ] || { echo "wrong answers $1:"; cat out; exit 1; }
}

# A run takes about a second.
timeout 60 "$PROGRAM" trace < questions > out
expect_known_answers "from a file"

cat trace questions | STET_CORES=1 timeout 60 "$PROGRAM" > out
expect_known_answers "from a pipe, on one core"
