// Lemmas for freeing a block within one leaf. Nothing here is compiled.
part of holes

// A leaf whose floor and last end are around an address is the right one for it.
proof fn finds_leaf<A: Width>(tree: Holes<A>, id: Int, at: Int, lane: Int) {
  require tree.has_its_holes(), 0 <= id < tree.leaves.size, tree.leaf_places[id].floor.int() <= at

  spec (leaf, span) = (tree.leaves[id], tree.leaf_spans[id])

  require is_used(leaf.ends, lane),
    leaf.ends[lane].int() >= at,
    every each in 0..lane { leaf.ends[each].int() < at }

  claim tree.has_node(0, id) and holds(leaf, span, tree.sizes) and span.low < at <= span.high
  claim lane < lanes - 1
  claim tree.sizes.get(at)
    == if leaf.ends[lane].int() == at { some(leaf.sizes[lane].int()) } else { none }
}

// The next lane has the only hole that could touch the block's end.
proof fn finds_hole_above<A: Width>(
  leaf: Leaf<A>,
  span: Span,
  holes: HoleMap,
  start: Int,
  end: Int,
  lane: Int,
  next: Int,
) {
  require holds(leaf, span, holes),
    are_apart(holes),
    is_clear_of(holes, start, end),
    span.low < start < end
  require is_used(leaf.ends, lane),
    leaf.ends[lane].int() >= start,
    every each in 0..lane { leaf.ends[each].int() < start }
  require next == lane + Int(leaf.ends[lane].int() == start), is_used(leaf.ends, next)

  spec (next_end, next_size) = (leaf.ends[next].int(), leaf.sizes[next].int())
  claim next_size >= 0 and next_end - next_size >= end and holes.get(next_end) == next_size
  claim hole_map.end_from(holes, end) == if next_end - next_size == end { next_end } else { end }
  claim 0 <= size_at(holes, start) <= start
}

// `count` lanes from `lane` on make way for one hole. They're those that end from `start` to `end`.
proof fn splices_leaf<A: Width>(
  before: Holes<A>,
  after: Holes<A>,
  id: Int,
  lane: Int,
  count: Int,
  start: Int,
  end: Int,
  size: Int,
) {
  require before.has_its_holes(), before.has_room(), before.has_node(0, id)
  require identical(after, Holes<A> { ..before, leaves: after.leaves, sizes: after.sizes })
  require after.leaves.size == before.leaves.size

  spec (was, now, span) = (before.leaves[id], after.leaves[id], before.leaf_spans[id])

  require after.leaves == before.leaves.with_item_at(id, now),
    0 <= count <= 2,
    is_used(was.ends, lane)
  require lane + count < lanes, span.low < start < end, size >= 0
  require every each in 0..lane { was.ends[each].int() < start }
  require every each in lane..lane + count {
    was.ends[each].int() == start or was.ends[each].int() == end
  }

  require was.ends[lane + count].int() > end
  require is_used(was.ends, lane + count)
    or (count > 0 and was.ends[lane + count - 1].int() == end and end < A.limit)
  require every each in 0..lanes {
    from = rows.spliced_from(each, lane, count)
    if each == lane {
      now.ends[each].int() == end and now.sizes[each].int() == size
    } else {
      now.ends[each] == was.ends[from] and now.sizes[each] == was.sizes[from]
    }
  }

  require identical(after.sizes, before.sizes.without(start).with_entry(end, size))

  claim after.has_its_holes() and end <= span.high
  claim not is_used(was.ends, lanes - 2) and fills(was.ends, span) and fills(now.ends, span)

  keeps_tree(before, after)
  prove holds(was, span, before.sizes) and not is_used(was.ends, lanes - 2)
  prove fills(was.ends, span)
  prove end <= span.high
  prove every each in 0..lanes {
    if is_used(was.ends, each) and not lane <= each < lane + count {
      now.ends[if each < lane { each } else { each + 1 - count }] == was.ends[each]
    }
  }

  prove now.ends[lane].int() == end
  prove every each in lane + count..lanes { was.ends[each].int() > end }
  prove any each in 0..lanes { now.ends[each].int() == span.high }
  prove fills(now.ends, span)
  changes_leaf(before.leaves, before.leaf_spans, id, now, before.sizes, after.sizes)
}

// All that has changed is in a span, whose key is now at least `key`.
spec fn is_raised(before: HoleMap, after: HoleMap, span: Span, key: Int) -> Bool {
  span.low <= span.high
    and agree_outside(before, after, span.low, span.high)
    and min(widest(after, span.low, span.high), large)
      == max(min(widest(before, span.low, span.high), large), key)
}

// What the keys stand for after a free. No key is lowered, so the stale leaf keeps its old holes.
spec fn raised_keyed<A: Width>(
  tree: Holes<A>,
  id: Int,
  start: Int,
  end: Int,
  size: Int,
) -> HoleMap {
  kept = if id == tree.stale_leaf { tree.keyed } else { tree.keyed.without(start) }
  kept.with_entry(end, max(size, size_at(tree.keyed, end)))
}

proof fn raises_keyed<A: Width>(tree: Holes<A>, id: Int, start: Int, end: Int, size: Int) {
  require tree.is_sound(), tree.has_node(0, id)

  spec (span, stale) = (tree.span(0, id), tree.span(0, tree.stale_leaf))

  require span.low < start < end <= span.high,
    0 <= size_at(tree.sizes, start) <= size,
    size_at(tree.sizes, end) <= size

  spec (keyed, sizes) =
    (raised_keyed(tree, id, start, end, size), tree.sizes.without(start).with_entry(end, size))
  claim is_raised(tree.keyed, keyed, span, min(size, large))
  claim agree_outside(keyed, sizes, stale.low, stale.high)
  claim every at: Int { size_at(keyed, at) >= size_at(sizes, at) }
}
