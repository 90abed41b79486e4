import random

// The model keeps each byte's owner, and for a free byte, the last free that was part of
// its hole.
type Model { start: Size, owners: List<u32?>, widened_by: List<u32?> }

fn Model.new(start: Size, end: Size) -> Model {
  Model { start, owners: List<u32?>.filled(end, none), widened_by: List<u32?>.filled(end, none) }
}

fn Model.holes(self) -> List<(Size, Size)> {
  var holes = List<(Size, Size)>(), from = @start
  for at in @start..=@owners.size {
    if at < @owners.size and @owners[at] is none { continue }
    if at > from { holes.push((from, at - from)) }
    from = at + 1
  }

  holes
}

fn Model.allocate(edit self, request: u32, size: Amount) -> Landing? {
  holes = @holes()
  found = try holes.find_where(((_, hole_size)) => hole_size >= size)
  (start, hole_size) = holes[found]
  for at in start..start + size { @owners[at] = request }
  Landing {
    start,
    hole_size,
    widest_skipped: holes[..found].map(hole => hole.1).max() else 0,
    below: if start == @start { none } else { @owners[start - 1] },
    widened_by: @widened_by[start],
  }
}

fn Model.free(edit self, request: u32, address: Size) {
  for edit owner in @owners {
    if owner == request { owner = none }
  }

  for (start, size) in @holes() {
    if start <= address < start + size { @widened_by[start..start + size].fill(request) }
  }
}

fn owners_in(layout: Layout) -> List<u32?> {
  var owners = List<u32?>.filled(layout.end, none)
  for block in layout.blocks { owners[block.start..block.end].fill(block.request) }
  owners
}

test "an arena agrees with a plain array of bytes" (seed: u32, start: u8) {
  var rng = random.new(seed)
  var arena = Arena.new(start, Int(start) + 120, 2 + rng.below(4))
  var model = Model.new(arena.start, arena.end), live = List<(u32, Size)>()
  for step in 0..200 {
    // It fills up and then drains, so that nodes both split and disappear.
    if live.is_empty() or rng.below(10) < if step % 100 < 60 { 8 } else { 1 } {
      size = 1 + rng.below(6)
      landing = arena.allocate(u32(step), size)
      expect landing == model.allocate(u32(step), size)
      if landing is some(found) { live.push((u32(step), found.start)) }
    } else {
      (request, address) = live.swap_remove(rng.below(live.size))
      arena.free(address)
      model.free(request, address)
    }

    expect arena.widest_hole() == (model.holes().map(hole => hole.1).max() else 0)
    expect owners_in(arena.layout()) == model.owners
  }
}

test "a hole remembers the last free that widened it, even after part of it is used" {
  var arena = Arena.new(0, 100)
  for request in 0..4 { expect arena.allocate(u32(request), 10)?.widened_by is none }
  arena.free(20)
  arena.free(10)
  expect arena.allocate(4, 5)
    == Landing { start: 10, hole_size: 20, widest_skipped: 0, below: 0, widened_by: 1 }
  expect arena.allocate(5, 16)
    == Landing { start: 40, hole_size: 60, widest_skipped: 15, below: 3, widened_by: none }
  expect arena.allocate(6, 15)
    == Landing { start: 15, hole_size: 15, widest_skipped: 0, below: 4, widened_by: 1 }
}

test "an area of no bytes refuses everything" {
  var arena = Arena.new(7, 7)
  expect arena.allocate(0, 1) is none
}
