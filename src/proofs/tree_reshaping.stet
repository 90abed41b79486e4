// Lemmas for changing the tree's shape. Nothing here is compiled.
part of holes

spec fn summarizes<A: Width>(summary: Summary<A>, span: Span, holes: HoleMap) -> Bool {
  summary.key == min(widest(holes, span.low, span.high), large) and summary.end.int() == span.high
}

// A lane has what a lane of another branch had.
spec fn is_copied<A: Width>(after: Branch<A>, lane: Int, before: Branch<A>, from: Int) -> Bool {
  0 <= lane < lanes
    and 0 <= from < lanes
    and after.keys[lane] == before.keys[from]
    and after.children[lane] == before.children[from]
    and after.ends[lane] == before.ends[from]
    and after.widest[lane] == before.widest[from]
}

spec fn has_entry<A: Width>(branch: Branch<A>, lane: Int, child: Int, summary: Summary<A>) -> Bool {
  0 <= lane < lanes
    and branch.keys[lane] == summary.key
    and branch.children[lane] == child
    and branch.ends[lane] == summary.end
    and branch.widest[lane].int() == 0
}

spec fn is_described<A: Width>(
  after: Branch<A>,
  before: Branch<A>,
  at: Int,
  summary: Summary<A>,
) -> Bool {
  0 <= at < lanes
    and has_entry(after, at, before.children[at], summary)
    and every lane in 0..lanes { lane == at or is_copied(after, lane, before, lane) }
}

spec fn is_inserted<A: Width>(
  after: Branch<A>,
  before: Branch<A>,
  at: Int,
  child: Int,
  summary: Summary<A>,
) -> Bool {
  has_entry(after, at, child, summary) and every lane in 0..lanes {
    lane == at or is_copied(after, lane, before, rows.spliced_from(lane, at, 0))
  }
}

spec fn is_removed<A: Width>(after: Branch<A>, before: Branch<A>, at: Int) -> Bool {
  every lane in 0..lanes {
    is_copied(after, lane, before, if at <= lane < lanes - 1 { lane + 1 } else { lane })
  }
}

spec fn is_halved<A: Width>(
  whole: Branch<A>,
  lower: Branch<A>,
  upper: Branch<A>,
  half: Int,
) -> Bool {
  (every lane in 0..lanes {
    if lane < half {
      is_copied(lower, lane, whole, lane)
    } else {
      not is_used(lower.ends, lane) and lower.keys[lane] == 0
    }
  })
    and every lane in 0..lanes {
      if lane + half < lanes {
        is_copied(upper, lane, whole, lane + half)
      } else {
        not is_used(upper.ends, lane) and upper.keys[lane] == 0
      }
    }
}

spec fn has_child<A: Width>(branch: Branch<A>, id: Int) -> Bool {
  any lane in 0..lanes { is_used(branch.ends, lane) and branch.children[lane] == id }
}

// The tree is sound and its keys are fresh, but this leaf or this branch may have no room.
spec fn Holes.is_overfull<A: Width>(self, leaf: Int, branch: Int) -> Bool {
  @has_its_holes()
    and @has_fresh_keys()
    and @has_node(0, @stale_leaf)
    and leaves_have_room(@leaves, leaf)
    and branches_have_room(@branches, branch)
}

proof fn keeps_links<A: Width>(before: Holes<A>, after: Holes<A>, tear: Tear) {
  require before.has_shape(tear),
    after.branches == before.branches,
    after.root == before.root,
    after.height == before.height
  require after.leaf_spans == before.leaf_spans, after.branch_spans == before.branch_spans
  claim after.has_rows() and after.links_down(tear)
  claim if after.leaf_places == before.leaf_places and before.leaves_link_up(tear) {
    after.leaves_link_up(tear)
  }

  claim if after.branch_parents == before.branch_parents and before.branches_link_up(tear) {
    after.branches_link_up(tear)
  }
}

// Only its parent has a node as a child.
proof fn has_one_parent<A: Width>(tree: Holes<A>, level: Int, id: Int) {
  require tree.is_tree(Tear {}), tree.has_node(level, id), level < tree.height
  claim every node, span in tree.branch_spans {
    every lane in 0..lanes {
      if span.level == level + 1
          and is_used(tree.branches[node].ends, lane)
          and tree.branches[node].children[lane] == id {
        node * lanes + lane == tree.parent(level, id)
      }
    }
  } by {
    goes_up(tree, level, id)
  }
}

// Adding a node that isn't in the tree yet.

spec fn Holes.has_new_leaf<A: Width>(self, before: Holes<A>, id: Int) -> Bool {
  identical(self, Holes<A> {
    ..before,
    leaves: @leaves,
    leaf_places: @leaf_places,
    leaf_spans: @leaf_spans,
    spare_leaves: @spare_leaves,
  })
    and 0 <= id < @leaf_spans.size
    and @leaf_spans[id].level == -1
    and not @spare_leaves.any(spare => spare == id)
    and before.leaves.is_prefix_of(@leaves)
    and before.leaf_places.is_prefix_of(@leaf_places)
    and before.leaf_spans.is_prefix_of(@leaf_spans)
    and every added in before.leaves.size..@leaves.size {
      not is_used(@leaves[added].ends, lanes - 2)
    }
}

spec fn Holes.has_new_branch<A: Width>(self, before: Holes<A>, id: Int) -> Bool {
  identical(self, Holes<A> {
    ..before,
    branches: @branches,
    branch_parents: @branch_parents,
    branch_spans: @branch_spans,
    spare_branches: @spare_branches,
  })
    and 0 <= id < @branch_spans.size
    and @branch_spans[id].level == -1
    and not @spare_branches.any(spare => spare == id)
    and before.branches.is_prefix_of(@branches)
    and before.branch_parents.is_prefix_of(@branch_parents)
    and before.branch_spans.is_prefix_of(@branch_spans)
    and every added in before.branches.size..@branches.size {
      not is_used(@branches[added].ends, lanes - 2)
    }
}

proof fn adds_root<A: Width>(before: Holes<A>, after: Holes<A>, summary: Summary<A>) {
  spec (root, span) = (after.root, Span { level: after.height, low: -1, high: A.limit - 1 })

  require before.is_overfull(-1, before.root), after.height == before.height + 1
  require identical(after, Holes<A> {
    ..before,
    branches: after.branches,
    branch_parents: after.branch_parents,
    branch_spans: after.branch_spans,
    root,
    height: after.height,
  })

  require root < before.branches.size,
    before.branch_spans[root].level == -1,
    not before.spare_branches.any(spare => spare == root)
  require after.branches.size == before.branches.size,
    after.branches == before.branches.with_item_at(root, after.branches[root])
  require is_inserted(after.branches[root], before.branches[root], 0, before.root, summary),
    summarizes(summary, span, before.sizes)
  require root * lanes <= u32.limit,
    after.branch_parents == before.branch_parents.with_item_at(before.root, u32(root * lanes))
  require after.branch_spans == before.branch_spans.with_item_at(root, span)

  claim after.is_overfull(-1, before.root)

  prove is_blank(before.branches[root].ends, before.branches[root].keys)
  prove every lane in 1..lanes {
    not is_used(after.branches[root].ends, lane) and after.branches[root].keys[lane] == 0
  }

  prove fills(after.branches[root].ends, span) and is_keyed(after.branches[root], -1, before.sizes)
  prove every other in before.branch_spans { other.level <= before.height }
  prove after.has_rows()
  prove after.links_down(Tear {})
  prove after.leaves_link_up(Tear {})
  prove after.branches_link_up(Tear {})
}

// Telling children where they are.

// All is well, except that the branch's children may have the wrong parent.
spec fn Holes.needs_adopting<A: Width>(self, node: Int, level: Int, tear: Tear) -> Bool {
  @has_shape(tear)
    and level >= 0
    and @has_node(level + 1, node)
    and not node * lanes <= tear.slot < (node + 1) * lanes
    and @leaves_await(node, level, tear)
    and @branches_await(node, level, tear)
}

spec fn Holes.leaves_await<A: Width>(self, node: Int, level: Int, tear: Tear) -> Bool {
  opaque
  0 <= node < @branches.size and every id, span in @leaf_spans {
    if span.level == 0 and not (tear.level == 0 and id == tear.orphan) {
      leads_to(@branches, @branch_spans, @parent(0, id), 0, id)
        or (level == 0 and has_child(@branches[node], id))
    }
  }
}

spec fn Holes.branches_await<A: Width>(self, node: Int, level: Int, tear: Tear) -> Bool {
  opaque
  0 <= node < @branches.size and every id, span in @branch_spans {
    if 1 <= span.level < @height and not (tear.level == span.level and id == tear.orphan) {
      leads_to(@branches, @branch_spans, @parent(1, id), span.level, id)
        or (level == span.level and has_child(@branches[node], id))
    }
  }
}

spec fn Holes.is_adopted<A: Width>(self, node: Int, level: Int, id: Int) -> Bool {
  @parent(level, id) / lanes == node
    and leads_to(@branches, @branch_spans, @parent(level, id), level, id)
}

// The children before lane `count` have been told, and no other node's parent has changed.
spec fn Holes.has_adopted<A: Width>(
  self,
  before: Holes<A>,
  node: Int,
  level: Int,
  count: Int,
) -> Bool {
  0 <= node < @branches.size
    and @leaf_places.size == before.leaf_places.size
    and @branch_parents.size == before.branch_parents.size
    and (every id, place in @leaf_places {
      place.floor == before.leaf_places[id].floor
        and (place.parent == before.leaf_places[id].parent
          or (level == 0 and @is_adopted(node, 0, id)))
    })
    and (every id, parent in @branch_parents {
      parent == before.branch_parents[id] or (level >= 1 and @is_adopted(node, level, id))
    })
    and every lane in 0..count {
      if is_used(@branches[node].ends, lane) {
        @is_adopted(node, level, @branches[node].children[lane])
      }
    }
}

proof fn adopts<A: Width>(before: Holes<A>, after: Holes<A>, node: Int, level: Int, tear: Tear) {
  require before.needs_adopting(node, level, tear), after.has_adopted(before, node, level, lanes)
  require identical(after, Holes<A> {
    ..before,
    leaf_places: after.leaf_places,
    branch_parents: after.branch_parents,
  })

  claim after.is_tree(tear)

  keeps_links(before, after, tear)
  prove every lane in 0..lanes {
    if is_used(after.branches[node].ends, lane) {
      after.span(level, after.branches[node].children[lane]).level == level
    }
  }

  prove after.leaves_link_up(tear)
  prove after.branches_link_up(tear)
}

// Splitting a node in two.

spec fn divided(spans: [Span], lower: Int, upper: Int, border: Int) -> [Span] {
  require 0 <= lower < spans.size, 0 <= upper < spans.size

  spans
    .with_item_at(lower, Span { ..spans[lower], high: border })
    .with_item_at(upper, Span { ..spans[lower], low: border })
}

// The child in `slot` has given the top of its span to `upper`, which has no parent yet.
spec fn Holes.is_divided<A: Width>(self, slot: Int, level: Int, upper: Int) -> Bool {
  (node, lane) = (slot / lanes, slot % lanes)
  if not (slot >= 0 and level >= 0 and @has_node(level + 1, node) and node < @branches.size) {
    return false
  }

  whole = lane_span(@branches[node].ends, @branch_spans[node], lane)
  border = @span(level, upper).low
  is_used(@branches[node].ends, lane)
    and whole.low < border < whole.high
    and @span(level, @branches[node].children[lane]) == Span { ..whole, high: border }
    and @span(level, upper) == Span { ..whole, low: border }
    and are_leaves(@leaves, @leaf_spans, @sizes)
    and @has_fresh_keys()
    and @has_node(0, @stale_leaf)
    and @has_room()
}

spec fn Holes.awaits_link<A: Width>(self, slot: Int, level: Int, upper: Int) -> Bool {
  @is_tree(Tear { level, slot, orphan: upper }) and @is_divided(slot, level, upper)
}

proof fn divides_spans(spans: [Span], spare: [NodeId], lower: Int, upper: Int, border: Int) {
  require 0 <= lower < spans.size,
    0 <= upper < spans.size,
    spans[lower].level >= 0,
    spans[upper].level == -1
  require are_disjoint(spans), are_spare(spare, spans), not spare.any(id => id == upper)
  require spans[lower].low < border < spans[lower].high
  claim are_disjoint(divided(spans, lower, upper, border))
  claim are_spare(spare, divided(spans, lower, upper, border))
}

spec fn are_halves<A: Width>(
  whole: [A; lanes],
  lower: [A; lanes],
  upper: [A; lanes],
  half: Int,
) -> Bool {
  1 <= half < lanes
    and (every lane in 0..lanes {
      if lane < half { lower[lane] == whole[lane] } else { not is_used(lower, lane) }
    })
    and every lane in 0..lanes {
      if lane + half < lanes { upper[lane] == whole[lane + half] } else { not is_used(upper, lane) }
    }
}

proof fn divides_ends<A: Width>(
  whole: [A; lanes],
  lower: [A; lanes],
  upper: [A; lanes],
  span: Span,
  half: Int,
) {
  require are_halves(whole, lower, upper, half), fills(whole, span), is_used(whole, half)

  spec border = whole[half - 1].int()
  claim span.low < border < span.high
    and not is_used(lower, lanes - 2)
    and not is_used(upper, lanes - 2)
  claim fills(lower, Span { ..span, high: border }) and fills(upper, Span { ..span, low: border })
  claim every lane in half..lanes { upper[lane - half] == whole[lane] }
}

proof fn divides_leaf<A: Width>(before: Holes<A>, after: Holes<A>, id: Int, upper: Int, half: Int) {
  require before.is_overfull(id, -1), before.has_node(0, id), 0 <= upper < before.leaves.size
  require before.leaf_spans[upper].level == -1, not before.spare_leaves.any(spare => spare == upper)
  require identical(after, Holes<A> {
    ..before,
    leaves: after.leaves,
    leaf_places: after.leaf_places,
    leaf_spans: after.leaf_spans,
  })

  require after.leaves.size == before.leaves.size, after.leaf_places.size == before.leaf_places.size

  spec (whole, low, high) = (before.leaves[id], after.leaves[id], after.leaves[upper])

  require every other, leaf in after.leaves {
    other == id or other == upper or leaf == before.leaves[other]
  }

  require are_halves(whole.ends, low.ends, high.ends, half), is_used(whole.ends, half)
  require every lane in 0..lanes {
    low.sizes[lane].int() == if lane < half { whole.sizes[lane].int() } else { 0 }
  }

  require every lane in 0..lanes {
    high.sizes[lane].int() == if lane + half < lanes { whole.sizes[lane + half].int() } else { 0 }
  }

  spec border = whole.ends[half - 1].int()

  require after.leaf_spans == divided(before.leaf_spans, id, upper, border)
  require every other, place in after.leaf_places {
    if other == upper { place.floor.int() > border } else { place == before.leaf_places[other] }
  }

  spec slot = before.parent(0, id)
  claim after.awaits_link(slot, 0, upper)

  (span, tear) = (before.leaf_spans[id], Tear { level: 0, slot, orphan: upper })
  goes_up(before, 0, id)
  has_one_parent(before, 0, id)
  prove holds(whole, span, before.sizes)
  divides_ends(whole.ends, low.ends, high.ends, span, half)
  divides_spans(before.leaf_spans, before.spare_leaves, id, upper, border)
  prove holds(low, after.leaf_spans[id], after.sizes)
  prove holds(high, after.leaf_spans[upper], after.sizes)
  prove are_leaves(after.leaves, after.leaf_spans, after.sizes)
  prove after.has_rows()
  prove after.links_down(tear)
  prove leaves_have_room(after.leaves, -1)
}

proof fn halves_keys<A: Width>(
  whole: Branch<A>,
  lower: Branch<A>,
  upper: Branch<A>,
  half: Int,
  low: Int,
  holes: HoleMap,
) {
  require is_halved(whole, lower, upper, half), 1 <= half < lanes, is_keyed(whole, low, holes)
  claim is_keyed(lower, low, holes) and is_keyed(upper, whole.ends[half - 1].int(), holes)
}

proof fn divides_branch<A: Width>(
  before: Holes<A>,
  after: Holes<A>,
  id: Int,
  level: Int,
  upper: Int,
  half: Int,
) {
  require before.is_overfull(-1, id),
    1 <= level < before.height,
    before.has_node(level, id),
    0 <= upper < before.branches.size
  require before.branch_spans[upper].level == -1,
    not before.spare_branches.any(spare => spare == upper)
  require identical(after, Holes<A> {
    ..before,
    branches: after.branches,
    branch_spans: after.branch_spans,
  })

  require after.branches.size == before.branches.size

  spec (whole, low, high) = (before.branches[id], after.branches[id], after.branches[upper])

  require every other, branch in after.branches {
    other == id or other == upper or branch == before.branches[other]
  }

  require is_halved(whole, low, high, half), half >= 1, is_used(whole.ends, half)

  spec border = whole.ends[half - 1].int()

  require after.branch_spans == divided(before.branch_spans, id, upper, border)

  spec tear = Tear { level, slot: before.parent(level, id), orphan: upper }
  claim after.needs_adopting(upper, level - 1, tear) and after.is_divided(tear.slot, level, upper)

  span = before.branch_spans[id]
  goes_up(before, level, id)
  has_one_parent(before, level, id)
  divides_ends(whole.ends, low.ends, high.ends, span, half)
  divides_spans(before.branch_spans, before.spare_branches, id, upper, border)
  halves_keys(whole, low, high, half, span.low, before.sizes)
  prove after.has_fresh_keys()
  prove after.has_rows()
  prove every node, parent in after.branch_spans {
    every lane in 0..lanes {
      if parent.level >= 1
          and is_used(after.branches[node].ends, lane)
          and node * lanes + lane != tear.slot {
        after.span(parent.level - 1, after.branches[node].children[lane])
          == lane_span(after.branches[node].ends, parent, lane)
      }
    }
  } by {
    if node == upper {
      goes_down(before, level, id, lane + half)
    } else {
      goes_down(before, parent.level, node, lane)
    }
  }

  prove after.links_down(tear)
  prove every lane in half..lanes {
    if is_used(whole.ends, lane) { has_child(high, whole.children[lane]) }
  }

  prove after.leaves_await(upper, level - 1, tear)
  prove after.branches_await(upper, level - 1, tear)
  prove branches_have_room(after.branches, -1)
}

// The branch has two children where it had the one in lane `at`.
spec fn is_linked<A: Width>(
  after: Branch<A>,
  before: Branch<A>,
  at: Int,
  upper: Int,
  low: Summary<A>,
  high: Summary<A>,
) -> Bool {
  0 <= at < lanes
    and has_entry(after, at, before.children[at], low)
    and has_entry(after, at + 1, upper, high)
    and every lane in 0..lanes {
      at <= lane <= at + 1 or is_copied(after, lane, before, rows.spliced_from(lane, at + 1, 0))
    }
}

proof fn links_lanes<A: Width>(
  before: Branch<A>,
  after: Branch<A>,
  span: Span,
  at: Int,
  upper: Int,
  low: Summary<A>,
  high: Summary<A>,
  holes: HoleMap,
) {
  require is_linked(after, before, at, upper, low, high),
    fills(before.ends, span),
    is_keyed(before, span.low, holes)
  require is_used(before.ends, at), not is_used(before.ends, lanes - 2)

  spec (whole, border) = (lane_span(before.ends, span, at), low.end.int())

  require whole.low < border < whole.high
  require summarizes(low, Span { ..whole, high: border }, holes),
    summarizes(high, Span { ..whole, low: border }, holes)

  claim fills(after.ends, span) and is_keyed(after, span.low, holes)
  claim has_child(after, upper) and every lane in 0..lanes {
    if is_used(before.ends, lane) { has_child(after, before.children[lane]) }
  }

  prove every lane in 0..lanes {
    if is_used(before.ends, lane) {
      to = if lane < at { lane } else { lane + 1 }
      to < lanes and after.ends[to] == before.ends[lane] and has_child(after, before.children[lane])
    }
  }

  prove every lane in 0..lanes { is_keyed_at(after, span.low, holes, lane) }
}

proof fn links<A: Width>(
  before: Holes<A>,
  after: Holes<A>,
  slot: Int,
  level: Int,
  upper: Int,
  low: Summary<A>,
  high: Summary<A>,
) {
  spec (node, at) = (slot / lanes, slot % lanes)

  require before.awaits_link(slot, level, upper),
    identical(after, Holes<A> { ..before, branches: after.branches })
  require after.branches.size == before.branches.size

  spec (was, now) = (before.branches[node], after.branches[node])

  require after.branches == before.branches.with_item_at(node, now),
    is_linked(now, was, at, upper, low, high)
  require summarizes(low, before.span(level, was.children[at]), before.sizes),
    summarizes(high, before.span(level, upper), before.sizes)

  claim after.needs_adopting(node, level, Tear {})
  claim after.has_fresh_keys() and branches_have_room(after.branches, node)

  span = before.branch_spans[node]
  links_lanes(was, now, span, at, upper, low, high, before.sizes)
  prove after.has_rows()
  prove every lane in 0..lanes {
    if is_used(now.ends, lane) {
      after.span(level, now.children[lane]) == lane_span(now.ends, span, lane)
    }
  } by {
    if not at <= lane <= at + 1 {
      from = rows.spliced_from(lane, at + 1, 0)
      prove is_copied(now, lane, was, from)
      prove before.span(level, was.children[from]) == lane_span(was.ends, span, from)
    }
  }

  prove after.links_down(Tear {})
}

// Removing the hole that ends at `gone`. The one before it ends at `below`.

spec fn is_gone(before: HoleMap, gone: Int, below: Int) -> Bool {
  -1 <= below < gone and every end in below + 1..gone { not before.has(end) }
}

// Moves the borders at one node's level, and drops that node if it's empty.
spec fn shifted(spans: [Span], id: Int, is_empty: Bool, gone: Int, below: Int) -> [Span] {
  opaque

  require 0 <= id < spans.size
  claim result.size == spans.size and every other in 0..spans.size {
    result[other]
      == if is_empty and other == id {
        no_span()
      } else {
        spans[other].moved(spans[id].level, gone, below)
      }
  }

  moved = spans.map(span => span.moved(spans[id].level, gone, below))
  if is_empty { moved.with_item_at(id, no_span()) } else { moved }
}

spec fn tear_at(slot: Int, level: Int, is_dropped: Bool, gone: Int, below: Int) -> Tear {
  Tear { level, from: gone, to: below, slot: if is_dropped { slot } else { -1 } }
}

// The nodes up to a level have lost the hole, and it was under `slot`, which is at the next.
spec fn Holes.is_torn<A: Width>(
  self,
  slot: Int,
  level: Int,
  is_dropped: Bool,
  gone: Int,
  below: Int,
) -> Bool {
  (node, lane) = (slot / lanes, slot % lanes)
  identical(@sizes, @keyed.without(gone))
    and is_gone(@keyed, gone, below)
    and gone < A.limit - 1
    and are_leaves(@leaves, @leaf_spans, @sizes)
    and are_keyed(@branches, @branch_spans, level, @sizes, @keyed)
    and @has_room()
    and if level == @height {
      not is_dropped
    } else {
      slot >= 0
        and level >= 0
        and @has_node(level + 1, node)
        and node < @branches.size
        and is_used(@branches[node].ends, lane)
        and is_dropped != @has_node(level, @branches[node].children[lane])
        and surrounds(
          lane_span(@branches[node].ends, @branch_spans[node], lane),
          is_dropped,
          gone,
          below,
        )
    }
}

// The span has the hole, and is left empty just if it has nothing else.
spec fn surrounds(span: Span, is_empty: Bool, gone: Int, below: Int) -> Bool {
  span.low <= below < gone <= span.high and is_empty == (span.low == below and span.high == gone)
}

spec fn Holes.awaits_mending<A: Width>(
  self,
  slot: Int,
  level: Int,
  is_dropped: Bool,
  gone: Int,
  below: Int,
) -> Bool {
  @is_tree(tear_at(slot, level, is_dropped, gone, below))
    and @is_torn(slot, level, is_dropped, gone, below)
}

proof fn shifts_spans(
  spans: [Span],
  spare: [NodeId],
  id: NodeId,
  is_empty: Bool,
  gone: Int,
  below: Int,
) {
  require id < spans.size, spans[id].level >= 0, surrounds(spans[id], is_empty, gone, below)
  require are_disjoint(spans),
    are_spare(spare, spans),
    every span in spans { span.level < 0 or span.low < span.high }

  spec after = shifted(spans, id, is_empty, gone, below)
  claim are_disjoint(after) and are_spare(if is_empty { spare + [id] } else { spare }, after)
  claim every other, span in spans {
    other == id or span.level != spans[id].level or span.high <= below or gone <= span.low
  }
}

proof fn shortens_leaf<A: Width>(before: Holes<A>, after: Holes<A>, id: NodeId, lane: Int) {
  require before.has_its_holes(), before.has_fresh_keys(), before.has_room(), before.has_node(0, id)
  require identical(after, Holes<A> {
    ..before,
    leaves: after.leaves,
    sizes: after.sizes,
    leaf_spans: after.leaf_spans,
    spare_leaves: after.spare_leaves,
  })

  require after.leaves.size == before.leaves.size

  spec (was, now, span) = (before.leaves[id], after.leaves[id], before.leaf_spans[id])

  require after.leaves == before.leaves.with_item_at(id, now),
    is_used(was.ends, lane),
    not is_used(was.ends, lane + 1)
  require every each in 0..lanes {
    if each == lane {
      not is_used(now.ends, each) and now.sizes[each].int() == 0
    } else {
      now.ends[each] == was.ends[each] and now.sizes[each] == was.sizes[each]
    }
  }

  spec (gone, below, slot) =
    (was.ends[lane].int(), low_of(was.ends, span.low, lane), before.parent(0, id))

  require gone < A.limit - 1, identical(after.sizes, before.sizes.without(gone))
  require after.leaf_spans == shifted(before.leaf_spans, id, lane == 0, gone, below)
  require after.spare_leaves
    == if lane == 0 { before.spare_leaves + [id] } else { before.spare_leaves }

  claim after.awaits_mending(slot, 0, lane == 0, gone, below)

  tear = tear_at(slot, 0, lane == 0, gone, below)
  goes_up(before, 0, id)
  has_one_parent(before, 0, id)
  is_alone(was, span, before.sizes, lane)
  prove span.high == gone
    and surrounds(span, lane == 0, gone, below)
    and is_gone(before.sizes, gone, below)
  prove every other, each in before.leaf_spans { each.level < 0 or each.low < each.high } by {
    prove holds(before.leaves[other], each, before.sizes)
  }

  shifts_spans(before.leaf_spans, before.spare_leaves, id, lane == 0, gone, below)
  if lane != 0 {
    prove now.ends[lane - 1].int() == below
    prove fills(now.ends, after.leaf_spans[id])
    prove holds(now, after.leaf_spans[id], after.sizes)
  }

  prove every other, each in before.leaf_spans {
    if other != id and each.level == 0 {
      holds(before.leaves[other], after.leaf_spans[other], after.sizes)
    }
  } by {
    prove holds(before.leaves[other], each, before.sizes)
  }

  prove are_leaves(after.leaves, after.leaf_spans, after.sizes)
  none_keyed(before, after.sizes, before.sizes)
  prove after.links_down(tear)
  prove after.leaves_link_up(tear)
  prove have_floors(after.leaf_places, after.leaf_spans)
}

// The branch is right for its moved span. It has the children that it had, but for lane `dropped`.
spec fn is_shifted<A: Width>(
  after: Branch<A>,
  before: Branch<A>,
  span: Span,
  dropped: Int,
  holes: HoleMap,
  gone: Int,
  below: Int,
) -> Bool {
  moved = span.moved(span.level, gone, below)
  fills(after.ends, moved) and is_keyed(after, moved.low, holes) and every lane in 0..lanes {
    from = if lane < dropped { lane } else { lane + 1 }
    is_used(after.ends, lane) == is_used(before.ends, from)
      and if is_used(after.ends, lane) {
        after.children[lane] == before.children[from]
          and lane_span(after.ends, moved, lane)
            == lane_span(before.ends, span, from).moved(span.level - 1, gone, below)
      }
  }
}

proof fn passes_branch<A: Width>(
  branch: Branch<A>,
  span: Span,
  holes: HoleMap,
  gone: Int,
  below: Int,
) {
  require fills(branch.ends, span), is_keyed(branch, span.low, holes), is_gone(holes, gone, below)
  require span.high <= below or gone <= span.low
  claim is_shifted(branch, branch, span, lanes, holes.without(gone), gone, below)

  prove every lane in 0..lanes {
    is_keyed_at(branch, span.moved(span.level, gone, below).low, holes.without(gone), lane)
  }
}

proof fn describes_lane<A: Width>(
  before: Branch<A>,
  after: Branch<A>,
  span: Span,
  at: Int,
  summary: Summary<A>,
  holes: HoleMap,
  gone: Int,
  below: Int,
) {
  require fills(before.ends, span),
    is_keyed(before, span.low, holes),
    is_gone(holes, gone, below),
    is_used(before.ends, at)

  spec child = lane_span(before.ends, span, at)

  require surrounds(child, false, gone, below), is_described(after, before, at, summary)
  require summarizes(summary, child.moved(child.level, gone, below), holes.without(gone))

  claim surrounds(span, false, gone, below)
    and is_shifted(after, before, span, lanes, holes.without(gone), gone, below)

  prove every lane in 0..lanes {
    after.ends[lane].int()
      == if before.ends[lane].int() == gone { below } else { before.ends[lane].int() }
  }

  prove every lane in 0..at { before.ends[lane].int() <= child.low }
  prove fills(after.ends, span.moved(span.level, gone, below))
  prove every lane in 0..lanes { is_keyed_at(after, span.low, holes.without(gone), lane) }
}

proof fn removes_lane<A: Width>(
  before: Branch<A>,
  after: Branch<A>,
  span: Span,
  at: Int,
  holes: HoleMap,
  gone: Int,
  below: Int,
) {
  require fills(before.ends, span),
    is_keyed(before, span.low, holes),
    is_gone(holes, gone, below),
    is_used(before.ends, at)
  require surrounds(lane_span(before.ends, span, at), true, gone, below),
    is_removed(after, before, at)

  spec is_empty = not is_used(after.ends, 0)
  claim surrounds(span, is_empty, gone, below)
  claim if is_empty {
    is_blank(after.ends, after.keys)
      and every lane in 0..lanes { is_used(before.ends, lane) == (lane == at) }
  } else {
    is_shifted(after, before, span, at, holes.without(gone), gone, below)
  }

  prove every lane in 0..lanes {
    lane == at or is_copied(after, if lane < at { lane } else { lane - 1 }, before, lane)
  }

  prove every lane in 0..lanes { is_keyed_at(after, span.low, holes.without(gone), lane) } by {
    from = if at <= lane < lanes - 1 { lane + 1 } else { lane }
    prove is_copied(after, lane, before, from) and is_keyed_at(before, span.low, holes, from)
  }

  if not is_empty {
    prove if at > 0 { after.ends[at - 1].int() == below }
    prove fills(after.ends, span.moved(span.level, gone, below))
  }
}

proof fn mends<A: Width>(
  before: Holes<A>,
  after: Holes<A>,
  slot: Slot,
  level: Int,
  is_dropped: Bool,
  is_empty: Bool,
  gone: Int,
  below: Int,
) {
  spec (node, at) = (slot / lanes, slot % lanes)

  require before.awaits_mending(slot, level, is_dropped, gone, below), level < before.height
  require identical(after, Holes<A> {
    ..before,
    branches: after.branches,
    branch_spans: after.branch_spans,
    spare_branches: after.spare_branches,
  })

  require after.branches.size == before.branches.size

  spec (was, now, span) = (before.branches[node], after.branches[node], before.branch_spans[node])
  spec dropped = if is_dropped { at } else { lanes }

  require after.branches == before.branches.with_item_at(node, now),
    surrounds(span, is_empty, gone, below)
  require if is_empty {
    is_dropped
      and is_blank(now.ends, now.keys)
      and every lane in 0..lanes { is_used(was.ends, lane) == (lane == at) }
  } else {
    is_shifted(now, was, span, dropped, before.sizes, gone, below)
  }

  require after.branch_spans == shifted(before.branch_spans, node, is_empty, gone, below)
  require after.spare_branches
    == if is_empty { before.spare_branches + [node] } else { before.spare_branches }

  spec above = before.parent(level + 1, node)
  spec tear = tear_at(above, level + 1, is_empty, gone, below)
  claim after.is_torn(above, level + 1, is_empty, gone, below)
  claim if is_dropped and not is_empty {
    after.needs_adopting(node, level, tear)
  } else {
    after.is_tree(tear)
  }

  shifts_spans(before.branch_spans, before.spare_branches, node, is_empty, gone, below)
  prove every other, each in before.branch_spans {
    if other != node and each.level == level + 1 {
      is_shifted(
        before.branches[other],
        before.branches[other],
        each,
        lanes,
        before.sizes,
        gone,
        below,
      )
    }
  } by {
    passes_branch(before.branches[other], each, before.keyed, gone, below)
  }

  finds_parent(before, tear_at(slot, level, is_dropped, gone, below), level + 1, node)
  prove after.branch_spans[after.root] == before.branch_spans[after.root]
  prove are_keyed(after.branches, after.branch_spans, level + 1, after.sizes, after.keyed)
  prove after.has_rows()
  prove every other, parent in after.branch_spans {
    every lane in 0..lanes {
      if parent.level >= 1
          and is_used(after.branches[other].ends, lane)
          and other * lanes + lane != tear.slot {
        after.span(parent.level - 1, after.branches[other].children[lane])
          == lane_span(after.branches[other].ends, parent, lane).moved(level + 1, gone, below)
      }
    }
  } by {
    from = if other == node and lane >= dropped { lane + 1 } else { lane }
    (branch, whole) = (before.branches[other], before.branch_spans[other])
    prove whole.level == parent.level
      and is_used(branch.ends, from)
      and branch.children[from] == after.branches[other].children[lane]
    prove before.span(parent.level - 1, branch.children[from])
      == lane_span(branch.ends, whole, from).moved(level, gone, below)
  }

  prove after.links_down(tear)
  prove branches_have_room(after.branches, -1)
  prove every lane in 0..lanes {
    if is_used(was.ends, lane) and lane != dropped { has_child(now, was.children[lane]) }
  } by {
    to = if lane < dropped { lane } else { lane - 1 }
    prove is_used(now.ends, to) and now.children[to] == was.children[lane]
  }

  if is_dropped and not is_empty {
    prove after.leaves_await(node, level, tear)
    prove after.branches_await(node, level, tear)
  } else {
    prove after.leaves_link_up(tear)
    prove after.branches_link_up(tear)
  }
}

// Above a tear, a branch is the child of just one slot, which has its span.
proof fn finds_parent<A: Width>(tree: Holes<A>, tear: Tear, level: Int, id: Int) {
  require tree.is_tree(tear),
    tree.has_node(level, id),
    tear.level == level - 1,
    level >= 1,
    tear.orphan == -1
  require tear.slot == -1 or (tear.slot >= 0 and tear.slot / lanes == id)

  spec slot = tree.parent(level, id)
  claim if level == tree.height {
    id == tree.root
  } else {
    leads_to(tree.branches, tree.branch_spans, slot, level, id)
      and tree.span(level, id) == lane_span(
        tree.branches[slot / lanes].ends,
        tree.branch_spans[slot / lanes],
        slot % lanes,
      )
  }

  claim every node, span in tree.branch_spans {
    every lane in 0..lanes {
      if span.level == level + 1
          and is_used(tree.branches[node].ends, lane)
          and tree.branches[node].children[lane] == id {
        node * lanes + lane == slot
      }
    }
  } by {
    prove fills(tree.branches[node].ends, span)
      and fills(tree.branches[slot / lanes].ends, tree.branch_spans[slot / lanes])
    prove tree.span(level, id) == lane_span(tree.branches[node].ends, span, lane)
  }
}

proof fn is_mended<A: Width>(before: Holes<A>, after: Holes<A>, gone: Int, below: Int) {
  require before.is_tree(Tear { level: before.height, from: gone, to: below })
  require are_keyed(before.branches, before.branch_spans, before.height, before.sizes, before.keyed)
  require identical(after, Holes<A> { ..before, keyed: before.sizes })
  claim after.is_tree(Tear {}) and after.has_fresh_keys()
}
