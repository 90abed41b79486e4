// What it means for the tree of holes to be sound. Nothing here is compiled.
part of holes

// A node has the holes that end above `low`, and its last one ends at `high`. Leaves are at
// level 0.
spec data Span { level: Int, low: Int, high: Int }

// This is the span of a node that isn't in the tree.
spec fn no_span() -> Span { Span { level: -1, low: 0, high: 0 } }

spec fn is_used<A: Width>(ends: [A; lanes], lane: Int) -> Bool {
  0 <= lane < lanes and ends[lane].int() < A.limit
}

// The address above which a lane's holes end.
spec fn low_of<A: Width>(ends: [A; lanes], low: Int, lane: Int) -> Int {
  if 0 < lane <= lanes { ends[lane - 1].int() } else { low }
}

// The lanes that are in use come first, in order, and fill the span.
spec fn fills<A: Width>(ends: [A; lanes], span: Span) -> Bool {
  -1 <= span.low < span.high < A.limit
    and is_used(ends, 0)
    and not is_used(ends, lanes - 1)
    and (every lane in 0..lanes {
      if is_used(ends, lane) { span.low < ends[lane].int() <= span.high }
    })
    and (every j in 0..lanes {
      every i in 0..j { not is_used(ends, j) or ends[i].int() < ends[j].int() }
    })
    and any lane in 0..lanes { ends[lane].int() == span.high }
}

spec fn is_blank<A: Width, T: Width>(ends: [A; lanes], values: [T; lanes]) -> Bool {
  every lane in 0..lanes { not is_used(ends, lane) and values[lane].int() == 0 }
}

// The leaf has just the holes that end in its span.
spec fn holds<A: Width>(leaf: Leaf<A>, span: Span, holes: HoleMap) -> Bool {
  opaque
  fills(leaf.ends, span)
    and (every lane in 0..lanes {
      if is_used(leaf.ends, lane) {
        leaf.sizes[lane].int() >= 0 and holes.get(leaf.ends[lane].int()) == leaf.sizes[lane].int()
      } else {
        leaf.sizes[lane].int() == 0
      }
    })
    and every end in span.low + 1..span.high + 1 {
      if holes.has(end) {
        any lane in 0..lanes { leaf.ends[lane].int() == end }
      }
    }
}

// Each value is the widest hole in its lane, or `cap` if that's less.
spec fn measures<A: Width, T: Width>(
  values: [T; lanes],
  cap: Int,
  ends: [A; lanes],
  low: Int,
  holes: HoleMap,
) -> Bool {
  every lane in 0..lanes {
    values[lane].int()
      == if is_used(ends, lane) {
        min(widest(holes, low_of(ends, low, lane), ends[lane].int()), cap)
      } else {
        0
      }
  }
}

// A lane's key is right, and so is its exact size if it has one.
spec fn is_keyed_at<A: Width>(branch: Branch<A>, low: Int, holes: HoleMap, lane: Int) -> Bool {
  require 0 <= lane < lanes

  most = widest(holes, low_of(branch.ends, low, lane), branch.ends[lane].int())
  if is_used(branch.ends, lane) {
    branch.keys[lane] == min(most, large)
      and (branch.widest[lane].int() == 0 or branch.widest[lane].int() == most)
  } else {
    branch.keys[lane] == 0
  }
}

spec fn is_keyed<A: Width>(branch: Branch<A>, low: Int, holes: HoleMap) -> Bool {
  opaque
  every lane in 0..lanes { is_keyed_at(branch, low, holes, lane) }
}

// The branches up to a level have the keys of the `lower` holes, and the rest those of the `upper`.
spec fn are_keyed<A: Width>(
  branches: [Branch<A>],
  spans: [Span],
  level: Int,
  lower: HoleMap,
  upper: HoleMap,
) -> Bool {
  opaque
  branches.size == spans.size and every id, span in spans {
    if span.level > level {
      is_keyed(branches[id], span.low, upper)
    } else if span.level >= 0 {
      is_keyed(branches[id], span.low, lower)
    } else {
      every lane in 0..lanes { branches[id].keys[lane] == 0 }
    }
  }
}

spec fn are_leaves<A: Width>(leaves: [Leaf<A>], spans: [Span], holes: HoleMap) -> Bool {
  opaque
  leaves.size == spans.size and every id, span in spans {
    if span.level == 0 {
      holds(leaves[id], span, holes)
    } else {
      span.level == -1 and is_blank(leaves[id].ends, leaves[id].sizes)
    }
  }
}

// No two nodes of one level have an address in common.
spec fn are_disjoint(spans: [Span]) -> Bool {
  opaque
  every i, a in spans {
    every j, b in spans {
      i == j or a.level < 0 or a.level != b.level or a.high <= b.low or b.high <= a.low
    }
  }
}

spec fn are_spare(ids: [NodeId], spans: [Span]) -> Bool {
  opaque
  (every id in ids { id < spans.size and spans[id].level == -1 }) and every j in 0..ids.size {
    every i in 0..j { ids[i] != ids[j] }
  }
}

spec fn have_floors<A: Width>(places: [LeafPlace<A>], spans: [Span]) -> Bool {
  opaque
  places.size == spans.size and every id, span in spans {
    if span.level == 0 { span.low < places[id].floor.int() }
  }
}

spec fn Holes.span<A: Width>(self, level: Int, id: Int) -> Span {
  (if level == 0 { @leaf_spans.get(id) } else { @branch_spans.get(id) }) else no_span()
}

spec fn Holes.has_node<A: Width>(self, level: Int, id: Int) -> Bool {
  0 <= level <= @height and @span(level, id).level == level
}

spec fn Holes.parent<A: Width>(self, level: Int, id: Int) -> Int {
  (if level == 0 { @leaf_places.get(id)?.parent } else { @branch_parents.get(id) }) else 0
}

// The slot is in use, in a branch just above this level, and has this child.
spec fn leads_to<A: Width>(
  branches: [Branch<A>],
  spans: [Span],
  slot: Int,
  level: Int,
  id: Int,
) -> Bool {
  (node, lane) = (slot / lanes, slot % lanes)
  slot >= 0
    and node < branches.size
    and node < spans.size
    and spans[node].level == level + 1
    and is_used(branches[node].ends, lane)
    and branches[node].children[lane] == id
}

// The span that a branch gives one of its children.
spec fn lane_span<A: Width>(ends: [A; lanes], span: Span, lane: Int) -> Span {
  require 0 <= lane < lanes

  Span { level: span.level - 1, low: low_of(ends, span.low, lane), high: ends[lane].int() }
}

// A change to the tree's shape works its way up, and this is what it has yet to mend. The branches
// just above `level` still have `from` where their children have `to`. The child in `slot` needn't
// have the span that it should, and the node `orphan` at `level` needn't have a parent.
spec data Tear { level: Int = -1, from: Int = 0, to: Int = 0, slot: Int = -1, orphan: Int = -1 }

spec fn Span.moved(self, level: Int, from: Int, to: Int) -> Span {
  if @level != level { return self }
  Span {
    level,
    low: if @low == from { to } else { @low },
    high: if @high == from { to } else { @high },
  }
}

spec fn Holes.has_rows<A: Width>(self) -> Bool {
  opaque
  @branches.size == @branch_spans.size and every id, span in @branch_spans {
    if span.level == -1 {
      every lane in 0..lanes { not is_used(@branches[id].ends, lane) }
    } else {
      1 <= span.level <= @height
        and (span.level < @height or id == @root)
        and fills(@branches[id].ends, span)
    }
  }
}

spec fn Holes.links_down<A: Width>(self, tear: Tear) -> Bool {
  opaque
  @branches.size == @branch_spans.size and every id, span in @branch_spans {
    every lane in 0..lanes {
      if span.level >= 1 and is_used(@branches[id].ends, lane) and id * lanes + lane != tear.slot {
        @span(span.level - 1, @branches[id].children[lane])
          == lane_span(@branches[id].ends, span, lane).moved(tear.level, tear.from, tear.to)
      }
    }
  }
}

spec fn Holes.leaves_link_up<A: Width>(self, tear: Tear) -> Bool {
  opaque
  @leaf_places.size == @leaf_spans.size and every id, span in @leaf_spans {
    if span.level == 0 and not (tear.level == 0 and id == tear.orphan) {
      leads_to(@branches, @branch_spans, @leaf_places[id].parent, 0, id)
    }
  }
}

spec fn Holes.branches_link_up<A: Width>(self, tear: Tear) -> Bool {
  opaque
  @branch_parents.size == @branch_spans.size and every id, span in @branch_spans {
    if 1 <= span.level < @height and not (tear.level == span.level and id == tear.orphan) {
      leads_to(@branches, @branch_spans, @branch_parents[id], span.level, id)
    }
  }
}

// All that doesn't depend on the keys, on the holes' sizes or on how full the nodes are.
spec fn Holes.is_tree<A: Width>(self, tear: Tear) -> Bool {
  @has_shape(tear) and @leaves_link_up(tear) and @branches_link_up(tear)
}

// The same, but for what each node says of its parent.
spec fn Holes.has_shape<A: Width>(self, tear: Tear) -> Bool {
  @height >= 1
    and @leaves.size == @leaf_spans.size
    and @leaf_places.size == @leaf_spans.size
    and @branches.size == @branch_spans.size
    and @branch_parents.size == @branch_spans.size
    and @branch_spans.get(@root) == Span { level: @height, low: -1, high: A.limit - 1 }
    and @has_rows()
    and @links_down(tear)
    and are_disjoint(@leaf_spans)
    and are_disjoint(@branch_spans)
    and are_spare(@spare_leaves, @leaf_spans)
    and are_spare(@spare_branches, @branch_spans)
    and have_floors(@leaf_places, @leaf_spans)
}

// Each node can take another entry, except perhaps the one given.
spec fn leaves_have_room<A: Width>(leaves: [Leaf<A>], full: Int) -> Bool {
  opaque
  every id, leaf in leaves { id == full or not is_used(leaf.ends, lanes - 2) }
}

spec fn branches_have_room<A: Width>(branches: [Branch<A>], full: Int) -> Bool {
  opaque
  every id, branch in branches { id == full or not is_used(branch.ends, lanes - 2) }
}

// The keys are those of `keyed`, whose holes are larger than the real ones only in the stale leaf.
spec fn Holes.has_stale_keys<A: Width>(self) -> Bool {
  stale = @span(0, @stale_leaf)
  stale.level == 0
    and are_keyed(@branches, @branch_spans, 0, @keyed, @keyed)
    and agree_outside(@keyed, @sizes, stale.low, stale.high)
    and every end: Int { size_at(@keyed, end) >= size_at(@sizes, end) }
}

spec fn Holes.has_fresh_keys<A: Width>(self) -> Bool {
  identical(@keyed, @sizes) and are_keyed(@branches, @branch_spans, 0, @sizes, @sizes)
}

// The tree has just the holes in `sizes`, in order.
spec fn Holes.has_its_holes<A: Width>(self) -> Bool {
  @is_tree(Tear {}) and are_leaves(@leaves, @leaf_spans, @sizes)
}

spec fn Holes.has_room<A: Width>(self) -> Bool {
  leaves_have_room(@leaves, -1) and branches_have_room(@branches, -1)
}

pub spec fn Holes.is_sound<A: Width>(self) -> Bool {
  @has_its_holes() and @has_stale_keys() and @has_room()
}

// The branches differ only in their keys and exact sizes.
spec fn are_alike<A: Width>(a: [Branch<A>], b: [Branch<A>]) -> Bool {
  a.size == b.size and every id in 0..a.size {
    a[id].ends == b[id].ends and a[id].children == b[id].children
  }
}

spec fn Holes.is_rekeyed<A: Width>(self, before: Holes<A>) -> Bool {
  identical(self, Holes<A> { ..before, branches: @branches, keyed: @keyed })
    and are_alike(@branches, before.branches)
}
