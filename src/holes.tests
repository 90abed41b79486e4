import random
import ./testing/plain_arena { Arena }

// Sizes are multiples of `unit`, give or take a byte, so that they fall on both sides of `large`.
fn compare_with_arena<A: Width>(seed: u32, unit: Int) {
  var rng = random.new(seed), live = List<(RequestId, Size, Size)>()
  var holes = Holes.new<A>(150 * unit, 2 + rng.below(4)), plain = Arena.new(0, 150 * unit)
  for step in 0..300 {
    // It fills up and then drains, so that nodes both split and disappear.
    if live.is_empty() or rng.below(10) < if step % 150 < 90 { 7 } else { 1 } {
      request = RequestId(step * (1 + rng.below(2) * (hint_count - 1)))  // Some share a hint.
      size = max(1, (1 + rng.below(5)) * unit + rng.below(3) - 1)
      fit = holes.allocate(request, A.of_int(size), true)
      landing = plain.allocate(request, size)
      expect fit.map(it => (it.start.int(), it.hole_size.int(), it.widest_skipped.int()))
        == landing.map(it => (Int(it.start), Int(it.hole_size), Int(it.widest_skipped)))
      if landing is some(found) { live.push((request, found.start, found.start + size)) }
    } else {
      (request, start, end) = live.swap_remove(rng.below(live.size))
      if rng.below(4) == 0 { holes.prepare_free(request, A.of_int(start)) }
      holes.free(request, A.of_int(start), A.of_int(end))
      plain.free(start)
    }
  }
}

test "narrow addresses give the plain arena's answers" (seed: u32) {
  compare_with_arena<u32>(seed, each(1, large / 3, large, 28_633_115))
}

test "wide addresses give the plain arena's answers" (seed: u32) {
  compare_with_arena<Int>(seed, each(1, large / 3, 1 << 48))
}

test "full nodes give the plain arena's answers" {
  var rng = random.new(1), holes = Holes.new<u32>(9000), plain = Arena.new(0, 9000)
  for round in 0..2 {
    var starts = List<Size>()
    for request in 0..3000 {
      start = plain.allocate(u32(request), 3)?.start else panic("there's room for them all")
      expect holes.allocate(u32(request), 3, false)?.start == u32(start)
      starts.push(start)
    }

    if round == 0 { rng.shuffle(edit starts) }
    for start in starts {
      holes.free(0, u32(start), u32(start + 3))
      plain.free(start)
    }
  }

  expect holes.height > 1
  expect holes.allocate(0, 9000, true) == Fit { start: 0, hole_size: 9000, widest_skipped: 0 }
}

test "the largest narrow area can be used whole" {
  size = u32.max_value() - 2
  expect can_hold<u32>(size) and not can_hold<u32>(size + 1)
  var holes = Holes.new<u32>(size)
  for request in 0..2 {
    expect holes.allocate(u32(request), size, true)?.start == 0
    expect holes.allocate(2, 1, true) is none
    holes.free(u32(request), 0, size)
  }
}

test "an area of no bytes refuses everything" {
  var holes = Holes.new<u32>(0)
  expect holes.allocate(0, each(u32(1), u32(large)), true) is none
}
