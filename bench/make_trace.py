"""Prints a long trace of a busy server: make_trace.py [STEPS [SEED]]"""
import random
import sys
from collections import defaultdict

steps = int(sys.argv[1]) if len(sys.argv) > 1 else 10_000_000
rng = random.Random(int(sys.argv[2]) if len(sys.argv) > 2 else 1)

# Each label has a weight, a range of sizes and a range of lifetimes in steps.
LABELS = [
    ("request", 300, 64, 2048, 1, 2000),
    ("reply", 280, 256, 16384, 1, 3000),
    ("scratch", 250, 64, 8192, 1, 4000),
    ("upload", 2, 65536, 1 << 20, 1, 4000),
    ("log", 55, 16, 128, steps // 2, steps),
    ("key", 40, 16, 64, steps // 5, steps),
    ("session", 30, 64, 512, steps // 20, steps // 2),
    ("user", 25, 32, 256, steps // 4, steps),
    ("cache", 14, 128, 4096, steps // 20, steps),
    ("route", 4, 16, 1024, steps // 2, steps),
]
FREED_WHOLE = ["log", "session", "key"]


def draws():
    while True:
        yield from rng.choices(LABELS, [label[1] for label in LABELS], k=4096)


def main():
    lines = [f"heap {max(1, 87 * steps // 10_000_000)}M"]
    counts, due, ready = defaultdict(int), defaultdict(list), []
    labels, gone = draws(), {}
    for step in range(steps * 97 // 100):
        if step == steps * 969 // 1000:
            lines.append("free " + " ".join(FREED_WHOLE))
            gone = {name: counts[name] for name in FREED_WHOLE}
        ready += due.pop(step, ())
        if ready:
            name, number = ready.pop()
            if number > gone.get(name, 0):
                lines.append(f"free {name}#{number}")
            continue
        name, _, smallest, largest, shortest, longest = next(labels)
        counts[name] += 1
        lines.append(f"alloc {name} {int(smallest * (largest / smallest) ** rng.random())}")
        due[step + rng.randint(shortest, longest)].append((name, counts[name]))
    lines.append(f"alloc frame {max(1, 20 * 1024 * steps // 10_000_000)}K")
    lines += ["alloc log 16"] * 100
    print("\n".join(lines))


main()
