import ./layout { Block }

type Scene { trace: Trace, layout: Layout, key: Key, picture: Picture }

// Draws one row. Each block is a label, a start and an end.
fn scene(size: Size, placed: [(Str, Size, Size)], has_color: Bool = false) -> Scene {
  var trace = Trace.new(), blocks = List<Block>()
  for (label, start, end) in placed {
    blocks.push(Block { start, end, request: trace.ask(label, end - start) })
  }

  layout = Layout { start: 0, end: size, blocks }
  key = Key.new(trace, layout, has_color)
  Scene { picture: Picture.new(trace, layout, key, 1), trace, layout, key }
}

fn Scene.rows(self) -> Text { @picture.rows(@key) }

test "a small heap has a cell for each byte, and each label has its own letter" {
  drawn = scene(10, [("log", 0, 2), ("list", 2, 3), ("l", 5, 6), ("log", 9, 10)])
  expect drawn.rows() == "     0 |LLI..A...L|\n"
  expect drawn.picture.legend(drawn.trace, drawn.key)
    == "  L log: 3B in 2 blocks\n  I list: 1B in 1 block\n  A l: 1B in 1 block\n"
}

test "one byte shows even in the largest heap" {
  drawn = scene(1 << 56, [("x", 0, 1 << 50), ("y", (1 << 56) - 1, 1 << 56)])
  expect drawn.rows() == "     0 |X{".".repeat(62)}y|\n"
}

test "a shared cell goes to the label with more of it, and one that's half used has a capital" {
  drawn = scene(129, [("x", 0, 1), ("y", 1, 6), ("x", 8, 9), ("x", 128, 129)])
  expect drawn.rows() == "     0 |YYx{".".repeat(29)}X|\n"
}

test "marks go under every cell that they touch" {
  var drawn = scene(128, [("x", 5, 6)])
  drawn.picture.mark(3, 9, '~')
  drawn.picture.mark(5, 6, '^')
  expect drawn.rows() == "     0 |..X{".".repeat(61)}|\n         ~^~~\n"
}

test "the labels that hold the least share a sign" {
  names = "a b c d e f g h i j k l m n".words().list()
  drawn = scene(28, List.filled_by(14, i => (names[i], 2 * i, 2 * i + if i < 2 { 1 } else { 2 })))
  expect drawn.rows() == "     0 |#.#.CCDDEEFFGGHHIIJJKKLLMMNN|\n"
  expect drawn.picture.legend(drawn.trace, drawn.key).ends_with("  # the rest: 2B in 2 blocks\n")
}

expect scene(2, [("x", 0, 1)], has_color: true).rows() == "     0 |\u{1b}[36;7mX\u{1b}[0m.|\n"
