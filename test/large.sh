#!/bin/sh
# Asks the built program about a trace of over a million steps, and follows its advice.
set -eu

# The heap is filled with jobs, each followed by a log entry. The jobs are freed out of order, and
# then 100,000 requests each have to get past many holes that are too small.
awk 'BEGIN {
  n = 400000
  for (i = 0; i < n; i++) total += 64 + int(i / 1000) + 8
  print "heap " total
  for (i = 0; i < n; i++) { print "alloc job " 64 + int(i / 1000); print "alloc log 8" }
  for (i = 0; i < n; i++) print "free job#" (i * 7919) % n + 1
  for (i = 1; i <= 100000; i++) { print "alloc user " 300 + i % 100; print "free user#" i }
  print "alloc frame 1M"
}' > trace

# A run takes about a second. Anything quadratic would take many minutes.
ask() { timeout 30 "$PROGRAM" trace > out; }
expect_text() { grep -qF -- "$1" out || { echo "expected '$1' in:"; head -c 3000 out; exit 1; }; }

echo 'why all' | ask
expect_text 'frame#1 (1M) was refused at step 1,400,001.'
expect_text "That's fragmentation"
grep '^  free ' out > advice

{ cat advice; echo 'alloc frame 1M'; echo 'why frame#2'; } | ask
expect_text 'frame#2 (1M) landed at'

# The advice is one range, and leaving out its last block isn't enough.
grep -qx '  free log#[0-9]*-[0-9]*' advice || { echo 'not one range'; exit 1; }
last=$(sed 's/.*-//' advice)
all_but_last=$(sed "s/-.*/-$((last - 1))/" advice)
{ echo "$all_but_last"; echo 'alloc frame 1M'; echo 'why frame#2'; } | ask
expect_text 'frame#2 (1M) was refused'
expect_text 'split by 1 block'

# Once the trace has gone on, the advice is for the heap as it is now.
{ echo "$all_but_last"; echo 'why all'; } | ask
expect_text 'freeing 1 block opens'
[ "$(grep '^  free ' out)" = "  free log#$last" ] || { echo 'wrong advice'; exit 1; }

echo 'replay log' | ask
expect_text 'Now granted: frame#1 (1M)'

# The heap that a row needs is enough for its replay, and a byte less isn't.
echo 'compare' | ask
expect_text 'Keeping log apart helps most:'
needed=$(awk 'NF == 5 && $5 == "log" { print $3 }' out | tr -d ,B)
replay_in() {
  { echo "heap $1"; sed 1d trace; echo 'replay log why'; } | timeout 30 "$PROGRAM" > out
}
replay_in "$needed"
expect_text 'Nothing has been refused.'
replay_in $((needed - 1))
expect_text 'was refused at step'

# A label that's named again on the same line frees nothing more, so it shouldn't cost more either.
awk 'BEGIN {
  printf "alloc job 1\nfree"
  for (i = 0; i < 500000; i++) printf " job"
  print "\nmap"
}' | ask
expect_text 'After step 1,400,003,'

# Nor should ranges that overlap, on one line or on many, however much of them has been freed.
awk 'BEGIN {
  printf "alloc job 1\nfree"
  for (i = 1; i <= 400000; i++) printf " job#%d-400001 log#%d-400000", i, 400001 - i
  print "\nmap"
}' | ask
expect_text 'After step 1,800,003,'

awk 'BEGIN {
  for (i = 2; i <= 400000; i++) print "free log#2-" i
  print "map"
}' | ask
expect_text 'After step 1,800,000,'
expect_text 'log: 8B in 1 block'

# Each block has a label of its own, and every other one is freed.
awk 'BEGIN {
  n = 700000
  print "heap " 8 * n
  for (i = 1; i <= n; i++) print "alloc t" i " 8"
  for (i = 1; i <= n; i += 2) print "free t" i
  print "alloc frame 1M"
}' > trace

printf 'compare\nwhy\n' | ask
expect_text 'Comparing 12 labels over 1,050,001 steps'
expect_text '         1          16B   6,648,576B    8B  t24'  # The holes around it have joined.
expect_text 'Not tried: 699,989 labels.'
expect_text 'At its fullest the trace wants 5,600,000B at once'
expect_text '  the rest: 524,240B in 65,530 blocks'
