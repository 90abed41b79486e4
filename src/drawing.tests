// Cells, marks, letters and keys.
import ./layout { Block }
import ./testing/acts { label_in, random_acts }
import ./testing/asking { answer_to, say }
import ./testing/byte_model { Model }
import ./testing/model_checks { model_size, session_after }

type Scene { trace: Trace, layout: Layout, key: Key, picture: Picture }

// Draws one row. Each block is a label, a start and an end.
fn scene(size: Size, placed: [(Str, Size, Size)], has_color: Bool = false) -> Scene {
  var trace = Trace.new(), blocks = List<Block>()
  for (label, start, end) in placed {
    blocks.push(Block { start, end, request: trace.ask(label, end - start) })
  }

  layout = Layout { start: 0, end: size, blocks }
  key = Key.new(trace, layout, has_color)
  Scene { picture: Picture.new(trace, layout, key, 1), trace, layout, key }
}

fn Scene.rows(self) -> Text { @picture.rows(@key) }

test "a small heap has a cell for each byte, and each label has its own letter" {
  drawn = scene(10, [("log", 0, 2), ("list", 2, 3), ("l", 5, 6), ("log", 9, 10)])
  expect drawn.rows() == "     0 |LLI..A...L|\n"
  expect drawn.picture.legend(drawn.trace, drawn.key)
    == "  L log: 3B in 2 blocks\n  I list: 1B in 1 block\n  A l: 1B in 1 block\n"
}

test "one byte shows even in the largest heap" {
  drawn = scene(1 << 56, [("x", 0, 1 << 50), ("y", (1 << 56) - 1, 1 << 56)])
  expect drawn.rows() == "     0 |X{".".repeat(62)}y|\n"
}

test "a shared cell goes to the label with more of it, and one that's half used has a capital" {
  drawn = scene(129, [("x", 0, 1), ("y", 1, 6), ("x", 8, 9), ("x", 128, 129)])
  expect drawn.rows() == "     0 |YYx{".".repeat(29)}X|\n"
}

test "marks go under every cell that they touch" {
  var drawn = scene(128, [("x", 5, 6)])
  drawn.picture.mark(3, 9, '~')
  drawn.picture.mark(5, 6, '^')
  expect drawn.rows() == "     0 |..X{".".repeat(61)}|\n         ~^~~\n"
}

test "the labels that hold the least share a sign" {
  names = "a b c d e f g h i j k l m n".words().list()
  drawn = scene(28, List.filled_by(14, i => (names[i], 2 * i, 2 * i + if i < 2 { 1 } else { 2 })))
  expect drawn.rows() == "     0 |#.#.CCDDEEFFGGHHIIJJKKLLMMNN|\n"
  expect drawn.picture.legend(drawn.trace, drawn.key).ends_with("  # the rest: 2B in 2 blocks\n")
}

expect scene(2, [("x", 0, 1)], has_color: true).rows() == "     0 |\u{1b}[36;7mX\u{1b}[0m.|\n"

// The rest read the letters and keys in a session's answers.

// Gives each of the labels a to k one block.
fn eleven_labels(size: Int) -> Text {
  "a b c d e f g h i j k".words().map(label => "alloc {label} {size}\n").join("")
}

test "among many labels, fragmentation is drawn with its own key" {
  lines = "heap 58\n{eleven_labels(2)}alloc tmp 10\nalloc lock 4\nalloc tmp 10\nalloc log 12\n"
    + "free tmp\nalloc big 16\nfree lock\n"
  expect answer_to(lines + "map") + "\n" + answer_to(lines + "why") == """
    After step 19, 24B of 58B is free (41%). The widest hole is 24B.
         0 |AABBCCDDEEFFGGHHIIJJKK........................LLLLLLLLLLLL|
    A cell is 1B: a dot is free, and a small letter is less than half used.
      A a: 2B in 1 block
      B b: 2B in 1 block
      C c: 2B in 1 block
      D d: 2B in 1 block
      E e: 2B in 1 block
      F f: 2B in 1 block
      G g: 2B in 1 block
      H h: 2B in 1 block
      I i: 2B in 1 block
      J j: 2B in 1 block
      K k: 2B in 1 block
      L log: 12B in 1 block
    Refused: 1 request, most recently big#1 (16B) at step 18. Type why.

    big#1 (16B) was refused at step 18.
    That's fragmentation: 20B of 58B is free (34%), but the widest hole is 10B.
         0 |AABBCCDDEEFFGGHHIIJJ##..........LLLL..........OOOOOOOOOOOO|
                                  ~~~~~~~~~~^^^^~~~~~~~~~~
      A a: 2B in 1 block
      B b: 2B in 1 block
      C c: 2B in 1 block
      D d: 2B in 1 block
      E e: 2B in 1 block
      F f: 2B in 1 block
      G g: 2B in 1 block
      H h: 2B in 1 block
      I i: 2B in 1 block
      J j: 2B in 1 block
      L lock: 4B in 1 block
      O log: 12B in 1 block
      # the rest: 2B in 1 block
    The best stretch (~) is split by 1 block (^) holding 4B. No fewer would do.

    lock#1 (4B) landed at 32B in step 13, right after tmp#1, freed in step 16.
      The lowest hole that fit was 26B of memory that had never been used.

    Freeing it before step 18 would have opened a hole of 24B at 22B.

    Now, after step 19, it fits, in a hole of 24B at 22B.

    """
}

test "a request that fits is drawn with a key from the thirteenth label on" {
  lines = "heap 32\n{eleven_labels(2)}alloc l 2\nfree b\n"
  expect answer_to(lines + "why 2") + "\n" + answer_to(lines + "alloc m 40\nwhy 2") == """
    Wanted: 2B, after step 13.
    It fits, in a hole of 2B at 2B.
         0 |AA..CCDDEEFFGGHHIIJJKKLL........|
              ~~

    Wanted: 2B, after step 14.
    It fits, in a hole of 2B at 2B.
         0 |AA..CCDDEEFFGGHHIIJJKKLL........|
              ~~
      A a: 2B in 1 block
      C c: 2B in 1 block
      D d: 2B in 1 block
      E e: 2B in 1 block
      F f: 2B in 1 block
      G g: 2B in 1 block
      H h: 2B in 1 block
      I i: 2B in 1 block
      J j: 2B in 1 block
      K k: 2B in 1 block
      L l: 2B in 1 block

    """
}

test "a replay's drawing has that key too, before the one that's up close" {
  lines = "heap 1K\n{eleven_labels(80)}alloc tmp 20\nalloc lock 4\nalloc tmp 20\nalloc log 100\n"
  expect answer_to(lines + "free tmp\nreplay log why 30") == """
    Replaying 17 steps, with the top 100B of the same 1K kept for log.
    Wanted: 30B, after step 17, in the main area.
    That's fragmentation: 40B of 924B is free (4%), but the widest hole is 20B.
         0 |AAAAAAAAAAAAAAAAAAAABBBBBBBBBBBBBBBBBBBBCCCCCCCCCCCCCCCCCCCCDDDD|
      256B |DDDDDDDDDDDDDDDDEEEEEEEEEEEEEEEEEEEEFFFFFFFFFFFFFFFFFFFFGGGGGGGG|
      512B |GGGGGGGGGGGGHHHHHHHHHHHHHHHHHHHHIIIIIIIIIIIIIIIIIIIIJJJJJJJJJJJJ|
      768B |JJJJJJJJKKKKKKKKKKKKKKKKKKKK.....L.....|
                                        ~~~~~^~~~~~
      A a: 80B in 1 block
      B b: 80B in 1 block
      C c: 80B in 1 block
      D d: 80B in 1 block
      E e: 80B in 1 block
      F f: 80B in 1 block
      G g: 80B in 1 block
      H h: 80B in 1 block
      I i: 80B in 1 block
      J j: 80B in 1 block
      K k: 80B in 1 block
      L lock: 4B in 1 block
    Up close:
      880B |....................LLLL....................|
            ~~~~~~~~~~~~~~~~~~~~^^^^~~~~~~~~~~~~~~~~~~~~
    The best stretch (~) is split by 1 block (^) holding 4B. No fewer would do.

    lock#1 (4B) landed at 900B in step 13, right after tmp#1, freed in step 16.
      The lowest hole that fit was 24B of memory that had never been used.

    Freeing it in the replay would open a hole of 44B at 880B:
      lock#1
    That was only a replay. Your session hasn't changed.

    """
}

test "a request that only the replay grants has its own letter, even among many labels" {
  jobs = "a b c d e g h i j k m n"
  lines = "heap 16\n" + jobs.words().map(job => "alloc {job} 1\n").join("")
  answer = answer_to(lines + "alloc log 1\nfree {jobs}\nalloc frame 14\nreplay log")
  expect answer.contains("|FFFFFFFFFFFFFF.L|") and answer.contains("  F frame: 14B in 1 block\n")
}

// The most bytes that a label has in any of these heaps, which each name every byte's block.
fn most_held(heaps: [List<Text>], label: Str) -> Int {
  heaps.map(owners => owners.count(owner => owner.starts_with(label))).max() else 0
}

// Checks an answer's drawing of each heap, and the legend of the last.
fn check_drawings(answer: Str, heaps: [List<Text>]) {
  rows = answer.lines().filter_map(line => line.strip_prefix("     0 |"))
  expect rows.size == heaps.size

  var glyphs = Map<Text, u8>()
  for index, owners in heaps {
    for at, owner in owners {
      glyph = rows[index][at]
      expect (glyph == '.') == (owner == "")
      if owner != "" { expect glyphs.get_or_insert(owner[..1], glyph) == glyph }
    }
  }

  for label, glyph in glyphs {
    if glyph == '#' {
      // A label only goes without a letter if twelve that hold as much have taken them all.
      held = most_held(heaps, label)
      expect glyphs.count((other, its) => its != '#' and most_held(heaps, other) >= held) == 12
    } else {
      held = most_held(heaps.last_items(1), label)
      expect glyphs.count((_, its) => its == glyph) == 1
      expect answer.contains("\n  {Char(glyph)} {label}: {held}B in ") == (held > 0)
    }
  }
}

test "each byte is drawn with its label's letter, in the session and in a replay" (seed: u32) {
  acts = random_acts(seed, "abcdefghijklmnopqrstuvwxyz")
  (label, border) = (acts[0].label(), model_size - each(1, 12))
  var own = Model.new(0, model_size), areas = [Model.new(0, border), Model.new(border, model_size)]
  for act in acts {
    own.perform(act, 0)
    areas[Int(act.label() == label)].perform(act, 0)
  }

  var session = session_after(acts)
  replayed = areas[0].owners + areas[1].owners[border..]
  check_drawings(say(edit session, "map"), [own.owners])
  check_drawings(say(edit session, "replay {label} {model_size - border}"), [own.owners, replayed])
}

// The label that an answer's key gives each glyph, from lines such as "  L log: 3B in 2 blocks".
fn key_in(answer: Str) -> Map<u8, Text> {
  var key = Map<u8, Text>()
  for line in answer.lines() {
    (entry, some(_)) = line.cut(':') else continue
    if entry.bytes is [' ', ' ', glyph, ' ', ..] { key[glyph] = entry[4..] }
  }

  key
}

// Reads a drawing as a user would, by its own key if it has one, and otherwise by the map's.
fn check_letters(answer: Str, map: Str, model: Model, label_count: Int) {
  row = answer.split('|').get(1) else return  // An area with no bytes isn't drawn.
  own_key = key_in(answer)
  for at, owner in model.owners[model.start..] {
    if owner == "" { continue }
    label = if row[at] == '#' { "the rest" } else { label_in(owner) }
    if label_count > 12 or answer.contains("\nThat's a plain shortage") {
      expect own_key.get(row[at]) == label
    } else {
      expect own_key.is_empty()
      if key_in(map).get(row[at]) is some(named) { expect named == label }
    }
  }
}

test "a drawing by why has its own key, or no letter that map gave another label" (seed: u32) {
  // A capital competes with its small letter.
  acts = random_acts(seed, "aAbBcCdDeEfFgGhHiIjJ"[..each(12, 13, 20)])
  (label, border) = (acts[0].label(), model_size - 4)
  label_count = Set.of(acts.map(act => act.name[0])).size
  var own = Model.new(0, model_size), areas = [Model.new(0, border), Model.new(border, model_size)]
  var session = session_after(acts)
  map = say(edit session, "map")
  for act in acts {
    edit area = areas[Int(act.label() == label)]
    own.perform(act, 0)
    area.perform(act, 0)
    if act.size is none { continue }
    if not own.memories.has(act.name) {
      check_letters(say(edit session, "why {act.name}"), map, own, label_count)
    }

    if not area.memories.has(act.name) {
      check_letters(say(edit session, "replay {label} 4 why {act.name}"), map, area, label_count)
    }
  }

  for size in [1, 5, 9] {
    check_letters(say(edit session, "why {size}"), map, own, label_count)
    check_letters(say(edit session, "replay {label} 4 why {size}"), map, areas[0], label_count)
  }
}
