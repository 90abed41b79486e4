#!/bin/sh
# Tests the output and exit codes of the built program, $PROGRAM. It runs in an empty folder.
set -eu

# Runs a command, saves what it prints in the files out and err, and checks its exit code.
expect_exit() {
  expected_code=$1
  shift
  code=0
  "$@" < /dev/null > out 2> err || code=$?
  if [ "$code" != "$expected_code" ]; then
    echo "$*: expected exit code $expected_code, but got $code: $(cat err)"
    exit 1
  fi
}

expect_text() {
  grep -qF -- "$2" "$1" || { echo "expected '$2' in $1, but got: $(cat "$1")"; exit 1; }
}

printf 'heap 8\nalloc job 3\nalloc log 1\nfree job\n' > trace
expect_exit 0 "$PROGRAM" trace
expect_text out '|...L....|'

echo 'free job' >> trace
expect_exit 1 "$PROGRAM" trace
expect_text err 'trace:5: every block of job has already been freed'

expect_exit 2 "$PROGRAM" missing
expect_text err 'no such file or folder'

expect_exit 0 "$PROGRAM" --help
expect_text out usage

# Whatever is being printed, losing it is exit code 3.
[ -w /dev/full ] || exit 0
to_full_disk() { "$@" > /dev/full; }
echo 'alloc a 1' > change
echo 'help' > question
for argument in change question --help -h; do
  expect_exit 3 to_full_disk "$PROGRAM" "$argument"
  expect_text err 'heapsplit: the output is incomplete'
done
