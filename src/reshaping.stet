// Changes the shape of the tree of holes, which few steps do.
part of holes

// What a branch keeps about one of its children.
data Summary<A> { key: u16, end: A }

fn Leaf.blank<A: Width>() -> Leaf<A> {
  claim is_blank(result.ends, result.sizes)

  Leaf { sizes: [0; lanes], ends: [unused<A>(); lanes] }
}

fn Branch.blank<A: Width>() -> Branch<A> {
  claim is_blank(result.ends, result.keys)

  Branch { keys: [0; lanes], children: [0; lanes], ends: [unused<A>(); lanes], widest: [0; lanes] }
}

// Returns a blank leaf that isn't in the tree yet.
fn Holes.add_leaf<A: Width>(edit self) -> NodeId {
  proved require @has_its_holes()
  claim @has_its_holes() and @has_new_leaf(old self, result)

  node = @spare_leaves.pop() else {
    @leaves.push(Leaf.blank<A>())
    @leaf_places.push(LeafPlace { parent: 0, floor: 0 })
    @leaf_spans = proof_only(@leaf_spans + [no_span()])
    return NodeId(@leaves.size - 1)
  }

  node
}

// Returns a blank branch that isn't in the tree yet.
fn Holes.add_branch<A: Width>(edit self) -> NodeId {
  proved require @has_its_holes() and @has_fresh_keys()
  claim @has_its_holes() and @has_fresh_keys() and @has_new_branch(old self, result)

  node = @spare_branches.pop() else {
    @branches.push(Branch.blank<A>())
    @branch_parents.push(0)
    @branch_spans = proof_only(@branch_spans + [no_span()])
    return NodeId(@branches.size - 1)
  }

  node
}

simd fn Holes.summary<A: Width>(self, level: Int, node: NodeId) -> Summary<A> {
  proved require @has_node(level, node) and @has_rows() and are_leaves(@leaves, @leaf_spans, @sizes)
  proved require are_keyed(@branches, @branch_spans, level, @sizes, @keyed)
  claim summarizes(result, @span(level, node), @sizes)

  (key, ends) = if level == 0 {
    proof leaf_measures(@leaves[node], @leaf_spans[node], @sizes)
    (key_of(largest(@leaves[node].sizes)), @leaves[node].ends)
  } else {
    proof keys_measure(@branches[node], @branch_spans[node], @sizes)
    (largest(@branches[node].keys), @branches[node].ends)
  }

  Summary { key, end: ends[lanes_used(ends) - 1] }
}

// Tells each of a branch's children, which are at the given level, where it now is.
simd fn Holes.adopt<A: Width>(edit self, node: NodeId, level: Int, tear: ProofOnly<Tear>) {
  proved require @needs_adopting(node, level, tear)
  claim identical(self, Holes<A> {
    ..old self,
    leaf_places: @leaf_places,
    branch_parents: @branch_parents,
  })

  claim @is_tree(tear)

  spec before = self
  for lane in 0..lanes_used(@branches[node].ends) {
    invariant @has_adopted(before, node, level, lane)

    (child, slot) = (@branches[node].children[lane], Slot(node * lanes + lane))
    if level == 0 { @leaf_places[child].parent = slot } else { @branch_parents[child] = slot }
  }

  proof adopts(before, self, node, level, tear)
}

// Splits a leaf that has too many holes, and then each branch that this makes too full.
simd fn Holes.split<A: Width>(edit self, leaf: NodeId) {
  proved require @has_its_holes() and @has_stale_keys() and @has_node(0, leaf)
  proved require is_used(@leaves[leaf].ends, @fanout)
  proved require leaves_have_room(@leaves, leaf) and branches_have_room(@branches, -1)
  claim @is_sound() and identical(@sizes, old @sizes)

  @refresh_keys()
  var slot = @leaf_places[leaf].parent, level = 0
  var upper = @split_leaf(leaf)
  loop {
    // All is sound, except that `upper` has half of the child in `slot`, and no parent yet.
    invariant @awaits_link(slot, level, upper)

    node = slot / lanes
    @link(slot, level, upper)
    proof goes_down(self, level + 1, node, 0)
    if lanes_used(@branches[node].ends) <= @fanout {
      prove branches_have_room(@branches, -1)
      return
    }

    if node == @root { @add_root() }
    (slot, level) = (@branch_parents[node], level + 1)
    upper = @split_branch(node, level)
  }
}

// Moves the upper half of a leaf to a new one, which it returns.
inline fn Holes.split_leaf<A: Width>(edit self, leaf: NodeId) -> NodeId {
  proved require @is_overfull(leaf, -1)
    and @has_node(0, leaf)
    and is_used(@leaves[leaf].ends, @fanout)
  claim @awaits_link((old self).parent(0, leaf), 0, result) and identical(@sizes, old @sizes)

  (half, upper) = ((@fanout + 1) / 2, @add_leaf())
  spec before = self
  @leaves.edit_two(leaf, upper, (from, to) => {
    rows.move_upper(edit from.sizes, edit to.sizes, half, 0)
    rows.move_upper(edit from.ends, edit to.ends, half, unused<A>())
  })

  border = @leaves[leaf].ends[half - 1]
  @leaf_places[upper].floor = border + A.of_int(1)
  @leaf_spans = proof_only(divided(@leaf_spans, leaf, upper, border.int()))
  proof divides_leaf(before, self, leaf, upper, half)
  upper
}

// Moves the upper half of a branch, which is at the given level, to a new one, which it returns.
inline fn Holes.split_branch<A: Width>(edit self, node: NodeId, level: Int) -> NodeId {
  proved require @is_overfull(-1, node) and 1 <= level < @height and @has_node(level, node)
  proved require is_used(@branches[node].ends, @fanout)
  claim @awaits_link((old self).parent(level, node), level, result)
    and identical(@sizes, old @sizes)

  (half, upper) = ((@fanout + 1) / 2, @add_branch())
  spec before = self
  @branches.edit_two(node, upper, (from, to) => from.move_upper(edit to, half))
  spec border = @branches[node].ends[half - 1].int()
  @branch_spans = proof_only(divided(@branch_spans, node, upper, border))
  proof divides_branch(before, self, node, level, upper, half)
  @adopt(
    upper,
    level - 1,
    proof_only(Tear { level, slot: before.parent(level, node), orphan: upper }),
  )
  upper
}

// Gives a branch the node that was split from its child in `slot`.
inline fn Holes.link<A: Width>(edit self, slot: Slot, level: Int, upper: NodeId) {
  proved require @awaits_link(slot, level, upper)
  claim @is_overfull(-1, slot / lanes) and @has_node(level + 1, slot / lanes)
  claim identical(@sizes, old @sizes)

  spec before = self
  (node, lane) = (slot / lanes, slot % lanes)
  (low, high) = (@summary(level, @branches[node].children[lane]), @summary(level, upper))
  @branches[node].insert(lane + 1, upper, high)
  @branches[node].describe(lane, low)
  proof links(before, self, slot, level, upper, low, high)
  @adopt(node, level, proof_only(Tear {}))
}

// Puts a new root above the old one.
inline fn Holes.add_root<A: Width>(edit self) {
  spec node = old @root
  proved require @is_overfull(-1, node)
  claim @is_overfull(-1, node) and @height == old @height + 1 and @has_node(old @height, node)
  claim @branches[node].ends == (old @branches)[node].ends and @fanout == old @fanout
  claim identical(@sizes, old @sizes)

  root = @add_branch()
  spec before = self
  summary = @summary(@height, @root)
  @branches[root].insert(0, @root, summary)
  @branch_parents[@root] = root * lanes
  (@root, @height) = (root, @height + 1)
  @branch_spans = proof_only(
    @branch_spans.with_item_at(root, Span { level: @height, low: -1, high: A.limit - 1 })
  )
  proof adds_root(before, self, summary)
}

// Removes a leaf's last hole, and any node that this leaves empty.
simd fn Holes.remove_last<A: Width>(edit self, leaf: NodeId, lane: Int) {
  proved require @is_sound() and @has_node(0, leaf) and is_used(@leaves[leaf].ends, lane)
  proved require not is_used(@leaves[leaf].ends, lane + 1)
    and @leaves[leaf].ends[lane].int() < A.limit - 1
  claim @has_its_holes() and @has_fresh_keys() and @has_room()
  claim identical(@sizes, (old @sizes).without((old @leaves)[leaf].ends[lane].int()))

  @refresh_keys()
  spec before = self
  spec gone = @leaves[leaf].ends[lane].int()
  spec below = low_of(@leaves[leaf].ends, @leaf_spans[leaf].low, lane)
  (@leaves[leaf].sizes[lane], @leaves[leaf].ends[lane]) = (0, unused<A>())
  var is_empty = lane == 0, slot = @leaf_places[leaf].parent
  if is_empty { @spare_leaves.push(leaf) }
  @sizes = proof_only(@sizes.without(gone))
  @leaf_spans = proof_only(shifted(@leaf_spans, leaf, is_empty, gone, below))
  proof shortens_leaf(before, self, leaf, lane)

  height = @height
  for level in 0..height {
    // The nodes up to this level have lost the hole, and those above it still count on it.
    invariant @awaits_mending(slot, level, is_empty, gone, below)

    above = @branch_parents[slot / lanes]
    is_empty = @mend(slot, level, is_empty, proof_only(gone), proof_only(below))
    slot = above
  }

  spec torn = self
  @keyed = @sizes
  proof is_mended(torn, self, gone, below)
}

// Brings a slot up to date with its child, or removes it if the child has been dropped. Returns
// whether the slot's own branch is dropped.
inline fn Holes.mend<A: Width>(
  edit self,
  slot: Slot,
  level: Int,
  is_dropped: Bool,
  gone: ProofOnly<Int>,
  below: ProofOnly<Int>,
) -> Bool {
  proved require @awaits_mending(slot, level, is_dropped, gone, below) and level < @height
  claim @awaits_mending((old self).parent(level + 1, slot / lanes), level + 1, result, gone, below)
  claim @height == old @height and identical(@sizes, old @sizes)

  spec before = self
  (node, lane) = (slot / lanes, slot % lanes)
  if is_dropped {
    @branches[node].remove(lane)
    proof removes_lane(
      before.branches[node],
      @branches[node],
      @branch_spans[node],
      lane,
      @keyed,
      gone,
      below,
    )
  } else {
    summary = @summary(level, @branches[node].children[lane])
    @branches[node].describe(lane, summary)
    proof describes_lane(
      before.branches[node],
      @branches[node],
      @branch_spans[node],
      lane,
      summary,
      @keyed,
      gone,
      below,
    )
  }

  is_empty = @branches[node].ends[0] == unused<A>()
  if is_empty { @spare_branches.push(node) }
  @branch_spans = proof_only(shifted(@branch_spans, node, is_empty, gone, below))
  proof mends(before, self, slot, level, is_dropped, is_empty, gone, below)
  if is_dropped and not is_empty {
    @adopt(node, level, proof_only(Tear { level: level + 1, from: gone, to: below }))
  }

  is_empty
}

inline fn Branch.describe<A: Width>(edit self, lane: Int, summary: Summary<A>) {
  claim is_described(self, old self, lane, summary)

  @set_key(lane, summary.key)
  @ends[lane] = summary.end
}

inline fn Branch.insert<A: Width>(edit self, lane: Int, child: NodeId, summary: Summary<A>) {
  claim is_inserted(self, old self, lane, child, summary)

  rows.splice(edit @keys, lane, 0, summary.key)
  rows.splice(edit @children, lane, 0, child)
  rows.splice(edit @ends, lane, 0, summary.end)
  rows.splice(edit @widest, lane, 0, 0)
}

inline fn Branch.remove<A: Width>(edit self, lane: Int) {
  claim is_removed(self, old self, lane)

  rows.remove(edit @keys, lane)
  rows.remove(edit @children, lane)
  rows.remove(edit @ends, lane)
  rows.remove(edit @widest, lane)
}

fn Branch.move_upper<A: Width>(edit self, edit to: Branch<A>, half: Int) {
  claim if is_blank(old to.ends, old to.keys) { is_halved(old self, self, to, half) }

  rows.move_upper(edit @keys, edit to.keys, half, 0)
  rows.move_upper(edit @children, edit to.children, half, 0)
  rows.move_upper(edit @ends, edit to.ends, half, unused<A>())
  rows.move_upper(edit @widest, edit to.widest, half, 0)
}
