#!/bin/sh
# Times a build on a talk's questions, and leaves its answers in tmp/talk.out: bench/talk.sh PROGRAM
set -eu
mkdir -p tmp
[ -f tmp/talk.trace ] || python3 bench/make_trace.py > tmp/talk.trace

cat > tmp/talk.questions <<'QUESTIONS'
map
why
why upload#9219
why 4M
why user#60000
replay cache
replay reply 6M
replay log why
QUESTIONS

python3 - "$1" <<'PYTHON'
import resource, subprocess, sys, time
start = time.time()
subprocess.run([sys.argv[1], "tmp/talk.trace"], check=True,
               stdin=open("tmp/talk.questions"), stdout=open("tmp/talk.out", "w"))
peak = resource.getrusage(resource.RUSAGE_CHILDREN).ru_maxrss
print(f"{time.time() - start:.2f} s, {peak // 1024} MB")
PYTHON
