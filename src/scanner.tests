import random
import ./trace { Trace }

// The plain version parses each line, and adds its steps by themselves. It returns false at the
// first mistake.
fn add_lines(edit trace: Trace, text: [u8]) -> Bool {
  for line in text.lines() {
    {
      match commands.parse(line) {
        some(:alloc(label, size)) => _ = trace.ask(label, size)
        some(:free(names)) => trace.free(names)
        else => {}
      }
    } catch _ {
      return false
    }
  }

  true
}

// Each part must do what its lines would. A wrong one is skipped, so that later ones are tried.
fn expect_plain_steps(text: [u8]) {
  var trace = Trace.new(), start: Size = 0
  for part in scan(text) {
    lines = text[start..part.end]
    expect part.line_count == lines.lines().size
    var plain = copy trace
    is_right = add_lines(edit plain, lines)
    if part.batch is some(batch) {
      before = copy trace
      expect trace.add_batch(batch) == is_right
      expect trace == if is_right { plain } else { before }
    } else {
      trace = plain
    }

    start = part.end
  }

  expect start == text.size
}

// The padding keeps the lines before it away from the end, where none is recognized.
const padding = "#".repeat(window)

test "familiar lines make one batch" {
  text = "alloc a 1\nalloc a 4k\r\n\nfree a#2\nalloc b 99999999\nalloc b 3G\nmap\n{padding}"
  var expected = Batch.new()
  (a, b) = (expected.add_label("a"), expected.add_label("b"))
  expected.ask(a, 1)
  expected.ask(a, 4096)
  expected.free(a, 2)
  expected.ask(b, 99_999_999)
  expected.ask(b, 3 << 30)
  expect scan(text)[..2] == [
    Part { end: text.find_bytes("map") else 0, line_count: 6, batch: expected },
    Part { end: text.size - window, line_count: 1, batch: none },
  ]
}

test "a line that's almost familiar is read as it would be alone" {
  prefix = each("alloc a ", "free a#", "alloc a", "free a", "free a ", "alloc a#", "alloc a \u{0}")
  number = each(
    "",
    "0",
    "1",
    "02",
    "3",
    "1,000",
    "-1",
    "00000001",
    "99999999",
    "123456789",
    "4294967296",
    "4G",
  )
  for suffix in [
    "", "b", "K", "M", "T", "x", "\r", "K\r", "\r\r", "\r1", "\rK", " ", " 1", " # 1", "#1", "-",
    "-2",
  ] {
    expect_plain_steps("alloc a 1\nalloc a 2\n{prefix}{number}{suffix}\n{padding}")
  }
}

test "a label can be of any length" {
  label = "é" + "x".repeat(each(44..60))
  expect_plain_steps("alloc {label} 1\nalloc {label} 22\nfree {label}#2\n{padding}")
}

test "a wrong free undoes its whole batch" {
  wrong = each("a#1", "a#0", "a#102", "b#1", "c#1")
  fill = "alloc a 70000\n".repeat(each(0, 60, 100))
  expect_plain_steps("alloc a 1\nmap\nfree a#1\n{fill}free {wrong}\nalloc b 1\nmap\nfree a#1\n")
}

test "a generated trace is read as its lines would be" (seed: u32) {
  var rng = random.new(seed), text = ""
  var counts = List.filled(each(2, 300), 0), unfreed = List<Text>()
  for _ in 0..rng.below(600) {
    label = rng.below(counts.size)
    if rng.below(200) == 0 {
      text.add(["map\n", "\n", "free l{label}#{rng.below(9)}\n"][rng.below(3)])
    } else if unfreed.is_empty() or rng.below(3) > 0 {
      counts[label] += 1
      unfreed.push("l{label}#{counts[label]}")
      text.add("alloc l{label} {1 + rng.below(10.pow(rng.below(10)))}\n")
    } else {
      text.add("free {unfreed.swap_remove(rng.below(unfreed.size))}\n")
    }
  }

  expect_plain_steps(text)
}

test "so is any other text" (noise: List<u8>) {
  expect_plain_steps(concat(["alloc a 1\n", each("alloc a ", "free a#"), noise, "\n", padding]))
}
