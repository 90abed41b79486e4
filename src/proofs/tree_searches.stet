// Lemmas for what leaves the tree's shape alone. Nothing here is compiled.
part of holes

proof fn keeps_tree<A: Width>(before: Holes<A>, after: Holes<A>) {
  require before.is_tree(Tear {}), are_alike(after.branches, before.branches)
  require after.leaves.size == before.leaves.size, after.leaf_places.size == before.leaf_places.size
  require every id, place in after.leaf_places { place.parent == before.leaf_places[id].parent }
  require have_floors(after.leaf_places, after.leaf_spans)
  require after.leaf_spans == before.leaf_spans, after.branch_spans == before.branch_spans
  require after.branch_parents == before.branch_parents,
    after.root == before.root,
    after.height == before.height
  require after.spare_leaves == before.spare_leaves, after.spare_branches == before.spare_branches
  claim after.is_tree(Tear {})
  claim if branches_have_room(before.branches, -1) { branches_have_room(after.branches, -1) }
}

// What's known of a node's parent.
proof fn goes_up<A: Width>(tree: Holes<A>, level: Int, id: Int) {
  require tree.is_tree(Tear {}), tree.has_node(level, id), level < tree.height

  spec slot = tree.parent(level, id)
  claim leads_to(tree.branches, tree.branch_spans, slot, level, id)
  claim fills(tree.branches[slot / lanes].ends, tree.branch_spans[slot / lanes])
  claim tree.span(level, id)
    == lane_span(tree.branches[slot / lanes].ends, tree.branch_spans[slot / lanes], slot % lanes)
  claim level + 1 < tree.height or slot / lanes == tree.root
}

// What's known of a branch and one of its children.
proof fn goes_down<A: Width>(tree: Holes<A>, level: Int, id: Int, lane: Int) {
  require tree.is_tree(Tear {}), tree.has_node(level, id), level >= 1
  claim fills(tree.branches[id].ends, tree.branch_spans[id])
  claim if is_used(tree.branches[id].ends, lane) {
    tree.span(level - 1, tree.branches[id].children[lane])
      == lane_span(tree.branches[id].ends, tree.branch_spans[id], lane)
  }
}

// The largest value before a lane is that of all the holes before it.
proof fn measures_up_to<A: Width, T: Width>(
  values: [T; lanes],
  cap: Int,
  ends: [A; lanes],
  span: Span,
  holes: HoleMap,
  count: Int,
) {
  require fills(ends, span),
    measures(values, cap, ends, span.low, holes),
    0 <= count <= lanes,
    cap >= 0
  decreases count
  claim most_of(values, count)
    == min(widest(holes, span.low, min(low_of(ends, span.low, count), span.high)), cap)

  if count > 0 { measures_up_to(values, cap, ends, span, holes, count - 1) }
}

proof fn leaf_measures<A: Width>(leaf: Leaf<A>, span: Span, holes: HoleMap) {
  require holds(leaf, span, holes)
  claim fills(leaf.ends, span) and measures(leaf.sizes, A.limit, leaf.ends, span.low, holes)
  claim most_of(leaf.sizes, lanes) == widest(holes, span.low, span.high)

  measures_up_to(leaf.sizes, A.limit, leaf.ends, span, holes, lanes)
  prove every end in span.low + 1..span.high + 1 { size_at(holes, end) <= A.limit }
}

// No hole ends between a lane's and the one before it.
proof fn is_alone<A: Width>(leaf: Leaf<A>, span: Span, holes: HoleMap, lane: Int) {
  require holds(leaf, span, holes), is_used(leaf.ends, lane)
  claim span.low <= low_of(leaf.ends, span.low, lane) < leaf.ends[lane].int() <= span.high
  claim holes.get(leaf.ends[lane].int()) == leaf.sizes[lane].int() and leaf.sizes[lane].int() >= 0
  claim every end in low_of(leaf.ends, span.low, lane) + 1..leaf.ends[lane].int() {
    not holes.has(end)
  }
}

proof fn keys_measure<A: Width>(branch: Branch<A>, span: Span, holes: HoleMap) {
  require fills(branch.ends, span), is_keyed(branch, span.low, holes)
  claim measures(branch.keys, large, branch.ends, span.low, holes)
  claim most_of(branch.keys, lanes) == min(widest(holes, span.low, span.high), large)

  measures_up_to(branch.keys, large, branch.ends, span, holes, lanes)
}

// The first lane whose value is at least `size` has the lowest hole that large.
proof fn finds_first<A: Width, T: Width>(
  values: [T; lanes],
  cap: Int,
  ends: [A; lanes],
  span: Span,
  holes: HoleMap,
  size: Int,
  lane: Int,
) {
  require fills(ends, span), measures(values, cap, ends, span.low, holes), 1 <= size <= cap
  require 0 <= lane <= lanes, lane == lanes or values[lane].int() >= size
  require every before in 0..lane { values[before].int() < size }

  spec low = low_of(ends, span.low, lane)
  claim if lane == lanes {
    widest(holes, span.low, span.high) < size
  } else {
    is_used(ends, lane)
      and widest(holes, low, ends[lane].int()) >= size
      and most_of(values, lane) < size
      and widest(holes, -1, low) == max(widest(holes, -1, span.low), most_of(values, lane))
  }

  measures_up_to(values, cap, ends, span, holes, lane)
}

// The branch after one of its keys is set.
spec fn has_new_key<A: Width>(after: Branch<A>, before: Branch<A>, lane: Int, key: Int) -> Bool {
  after.ends == before.ends and after.children == before.children and every each in 0..lanes {
    if each == lane {
      after.keys[each] == key and after.widest[each].int() == 0
    } else {
      after.keys[each] == before.keys[each] and after.widest[each] == before.widest[each]
    }
  }
}

// The holes have changed within a node's span. Setting its key brings the next level up to date.
proof fn rekeys<A: Width>(
  tree: Holes<A>,
  before: [Branch<A>],
  after: [Branch<A>],
  level: Int,
  id: Int,
  fresh: HoleMap,
  stale: HoleMap,
) {
  spec slot = tree.parent(level, id)
  spec span = tree.span(level, id)

  require tree.is_tree(Tear {}), tree.has_node(level, id), level < tree.height
  require are_alike(before, tree.branches),
    are_keyed(before, tree.branch_spans, level, fresh, stale)
  require agree_outside(stale, fresh, span.low, span.high)
  require after.size == before.size,
    every other in 0..after.size {
      if other == slot / lanes {
        has_new_key(
          after[other],
          before[other],
          slot % lanes,
          min(widest(fresh, span.low, span.high), large),
        )
      } else {
        after[other] == before[other]
      }
    }

  claim are_alike(after, tree.branches)
    and are_keyed(after, tree.branch_spans, level + 1, fresh, stale)

  goes_up(tree, level, id)
  prove every other, whole in tree.branch_spans {
    if whole.level == level + 1 { is_keyed(after[other], whole.low, fresh) }
  } by {
    prove fills(before[other].ends, whole) and is_keyed(before[other], whole.low, stale)
  }
}

proof fn all_keyed<A: Width>(
  tree: Holes<A>,
  branches: [Branch<A>],
  fresh: HoleMap,
  stale: HoleMap,
) {
  require tree.has_rows(), are_keyed(branches, tree.branch_spans, tree.height, fresh, stale)
  claim are_keyed(branches, tree.branch_spans, 0, fresh, fresh)
}

proof fn none_keyed<A: Width>(tree: Holes<A>, fresh: HoleMap, stale: HoleMap) {
  require tree.has_rows(), are_keyed(tree.branches, tree.branch_spans, 0, stale, stale)
  claim are_keyed(tree.branches, tree.branch_spans, 0, fresh, stale)
}

// Changing the holes in one leaf's span leaves the other leaves right.
proof fn changes_leaf<A: Width>(
  leaves: [Leaf<A>],
  spans: [Span],
  id: Int,
  leaf: Leaf<A>,
  before: HoleMap,
  after: HoleMap,
) {
  require are_leaves(leaves, spans, before), are_disjoint(spans), leaves.size == spans.size
  require 0 <= id < spans.size, spans[id].level == 0, holds(leaf, spans[id], after)
  require every end: Int {
    spans[id].low < end <= spans[id].high or before.get(end) == after.get(end)
  }

  claim are_leaves(leaves.with_item_at(id, leaf), spans, after)
}

proof fn measures_all<A: Width>(sizes: [A; lanes], ends: [A; lanes], span: Span, holes: HoleMap) {
  require fills(ends, span),
    every lane in 0..lanes {
      sizes[lane].int()
        == if is_used(ends, lane) {
          widest(holes, low_of(ends, span.low, lane), ends[lane].int())
        } else {
          0
        }
    }

  claim measures(sizes, A.limit + 1, ends, span.low, holes)
    and measures(sizes, A.limit, ends, span.low, holes)
  claim most_of(sizes, lanes) == widest(holes, span.low, span.high)

  measures_up_to(sizes, A.limit + 1, ends, span, holes, lanes)
}

proof fn notes_widest<A: Width>(before: Holes<A>, after: Holes<A>, node: Int, lane: Int) {
  require before.has_its_holes(),
    before.has_fresh_keys(),
    after.is_rekeyed(before),
    identical(after.keyed, before.keyed)
  require 0 <= node < before.branches.size, 0 <= lane < lanes

  spec (was, now) = (before.branches[node], after.branches[node])

  require every id in 0..after.branches.size {
    id == node or after.branches[id] == before.branches[id]
  }

  require now.keys == was.keys,
    every each in 0..lanes { each == lane or now.widest[each] == was.widest[each] }
  require now.widest[lane].int() == widest(
    before.sizes,
    low_of(was.ends, before.branch_spans[node].low, lane),
    was.ends[lane].int(),
  )

  claim after.has_its_holes() and after.has_fresh_keys()

  span = before.branch_spans[node]
  prove if span.level >= 0 { is_keyed(now, span.low, before.sizes) }
}

proof fn searches_branch<A: Width>(tree: Holes<A>, level: Int, id: Int, key: Int, lane: Int) {
  require tree.is_sound(),
    tree.has_node(level, id),
    level >= 1,
    1 <= key <= large,
    0 <= lane <= lanes

  spec (branch, span) = (tree.branches[id], tree.branch_spans[id])

  require lane == lanes or branch.keys[lane] >= key,
    every before in 0..lane { branch.keys[before] < key }
  require widest(tree.keyed, -1, span.low) < key

  claim if lane == lanes {
    widest(tree.keyed, span.low, span.high) < key
  } else {
    child = tree.span(level - 1, branch.children[lane])
    child.level == level - 1
      and widest(tree.keyed, -1, child.low) < key <= widest(tree.keyed, child.low, child.high)
  }

  goes_down(tree, level, id, lane)
  keys_measure(branch, span, tree.keyed)
  finds_first(branch.keys, large, branch.ends, span, tree.keyed, key, lane)
}

proof fn searches_leaf<A: Width>(tree: Holes<A>, id: Int, size: Int, lane: Int) {
  require tree.has_its_holes(), tree.has_node(0, id), 1 <= size <= A.limit, 0 <= lane <= lanes

  spec (leaf, span) = (tree.leaves[id], tree.leaf_spans[id])

  require lane == lanes or leaf.sizes[lane].int() >= size,
    every before in 0..lane { leaf.sizes[before].int() < size }

  claim if lane == lanes {
    widest(tree.sizes, span.low, span.high) < size
  } else {
    skipped = widest(tree.sizes, -1, leaf.ends[lane].int() - 1)
    is_used(leaf.ends, lane)
      and tree.sizes.get(leaf.ends[lane].int()) == leaf.sizes[lane].int()
      and most_of(leaf.sizes, lane) < size
      and skipped == widest(tree.sizes, -1, low_of(leaf.ends, span.low, lane))
      and skipped == max(widest(tree.sizes, -1, span.low), most_of(leaf.sizes, lane))
  }

  leaf_measures(leaf, span, tree.sizes)
  finds_first(leaf.sizes, A.limit, leaf.ends, span, tree.sizes, size, lane)
  if lane < lanes { is_alone(leaf, span, tree.sizes, lane) }
}

// The lanes before one, and the holes from there up to `end`, are all of a node's up to `end`.
proof fn passes_lanes<A: Width>(tree: Holes<A>, level: Int, id: Int, lane: Int, end: Int) {
  require tree.has_its_holes(), tree.has_fresh_keys(), tree.has_node(level, id)

  spec span = tree.span(level, id)
  spec ends = if level == 0 { tree.leaves[id].ends } else { tree.branches[id].ends }

  require is_used(ends, lane),
    low_of(ends, span.low, lane) <= end,
    widest(tree.sizes, -1, end) < large

  spec most = if level == 0 {
    most_of(tree.leaves[id].sizes, lane)
  } else {
    most_of(tree.branches[id].keys, lane)
  }

  claim span.low <= end and most < large
  claim widest(tree.sizes, span.low, end)
    == max(most, widest(tree.sizes, low_of(ends, span.low, lane), end))
  claim if level == 0 {
    every each in 0..lanes { tree.leaves[id].sizes[each].int() >= 0 }
  }

  if level == 0 {
    leaf_measures(tree.leaves[id], span, tree.sizes)
  } else {
    measures_up_to(tree.branches[id].keys, large, ends, span, tree.sizes, lane)
  }
}

// Cutting a block from a hole leaves the keys as they were, so its leaf becomes the stale one.
proof fn shrinks_hole<A: Width>(before: Holes<A>, after: Holes<A>, id: Int, lane: Int) {
  require before.has_its_holes(), before.has_fresh_keys(), before.has_room(), before.has_node(0, id)
  require identical(after, Holes<A> {
    ..before,
    leaves: after.leaves,
    sizes: after.sizes,
    hints: after.hints,
    stale_leaf: after.stale_leaf,
  })

  require after.stale_leaf == id, after.leaves.size == before.leaves.size

  spec (was, now) = (before.leaves[id], after.leaves[id])

  require after.leaves == before.leaves.with_item_at(id, now),
    now.ends == was.ends,
    is_used(was.ends, lane)
  require every each in 0..lanes { each == lane or now.sizes[each] == was.sizes[each] }
  require 0 <= now.sizes[lane].int() <= was.sizes[lane].int()
  require identical(
    after.sizes,
    before.sizes.with_entry(was.ends[lane].int(), now.sizes[lane].int()),
  )

  claim after.is_sound()

  prove holds(was, before.leaf_spans[id], before.sizes)
  changes_leaf(before.leaves, before.leaf_spans, id, now, before.sizes, after.sizes)
}
