import system { FakeDisk }

with Fs, Disk, FileInfo, FileControl = FakeDisk.new()

type LineSize = Int where 0 <= it <= 3

test "a file's pieces have each of its lines once" (sizes: List<LineSize>, has_mark: Bool) {
  // The longest lines go past the overlap, and the last has no ending.
  text = sizes.map(size => "x".repeat([0, 1, 7, 3 * overlap][size])).join("\n")
  io.save("trace", if has_mark { byte_order_mark + text } else { text })
  (file, step) = (io.open("trace"), each(1, 2, 5, 100))
  var joined = List<u8>()
  for from in 0..file.size() by step {
    piece = read_piece(file, file.size(), from, min(from + step, file.size()))
    expect joined.is_empty() or joined.ends_with("\n") or piece.text().is_empty()
    joined.extend(piece.text())
  }

  expect joined == text.bytes
}

test "a file that has shrunk is an error" {
  io.save("trace", "map\n")
  expect read_piece(io.open("trace"), 9, 0, 9) fails io.Error { reason: :busy, .. }
}
