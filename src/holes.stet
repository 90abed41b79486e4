// A first-fit allocator for one area of memory, whose addresses start at 0 and fit in an A.
//
// The holes are kept in a B-tree, in order of address. A hole is found by its end, which stays the
// same as blocks are cut from its start, so an allocation never changes the tree's shape. Nodes are
// dropped when they're empty but never merged, which still keeps the height logarithmic in the
// number of frees.
//
// Each step depends on the one before it, so what costs time is a long chain of loads or a branch
// that's mispredicted. The usual paths have no branch that depends on the data, and they're inline,
// to be called from a `simd fn`.
part reshaping, proofs/tree, proofs/tree_searches, proofs/tree_frees, proofs/tree_reshaping

import masks
import ./hole_map {
  HoleMap, agree_outside, are_apart, is_clear_of, is_first_fit, is_joined, joins_alike, size_at,
  widest, widest_agrees, widest_joins,
}
import ./layout { RequestId }
import ./rows { first_at_least, lanes, largest, largest_before, largest_except, most_of }
import ./widths { Width }

// A branch's key for a child is the size of the widest hole under it, or this if that's less. Keys
// that narrow fit in one vector, and a request this large takes a slower path.
const large = 65_535

// The allocator remembers which leaf each of this many recent requests came from.
pub const hint_count = 8192

pub type Fanout = Int where 2 <= it <= lanes - 2

// An index into `leaves` at level 0, or into `branches` above that.
type NodeId = u32

// A lane of a branch, numbered as `branch * lanes + lane`.
type Slot = u32

// A hole may be empty. In any node the lanes that are in use come first, and the others have a size
// of 0 and end at `unused()`.
type Leaf<A> { sizes: [A; lanes], ends: [A; lanes] }

// `floor` is an address that's known to be above the holes of all earlier leaves.
type LeafPlace<A> { parent: Slot, floor: A }

// `ends` has the last end under each child. `widest` has the exact size behind a key of `large`, or
// 0 if the child has changed since that was measured.
type Branch<A> {
  keys: [u16; lanes],
  children: [NodeId; lanes],
  ends: [A; lanes],
  widest: [A; lanes],
}

pub type Holes<A> {
  leaves: List<Leaf<A>> = [],
  leaf_places: List<LeafPlace<A>> = [],
  branches: List<Branch<A>> = [],
  branch_parents: List<Slot> = [],
  spare_leaves: List<NodeId> = [],
  spare_branches: List<NodeId> = [],
  root: NodeId = 0,
  height: u8 = 1,  // This counts the levels of branches.
  fanout: Fanout,
  // The keys above this leaf may be too high. They're lowered during the next allocation, so that
  // its descent doesn't have to wait for them.
  stale_leaf: NodeId = 0,
  hints: Box<[NodeId; hint_count]> = Box.of([0; hint_count]),
  // These are the holes that the tree stands for, and those that its keys were worked out from.
  pub readonly sizes: ProofOnly<HoleMap> = proof_only(SpecMap<Int, Int>()),
  keyed: ProofOnly<HoleMap> = proof_only(SpecMap<Int, Int>()),
  leaf_spans: ProofOnly<List<Span>> = proof_only([]),
  branch_spans: ProofOnly<List<Span>> = proof_only([]),
}

// This compares every field that's compiled.
Holes<A: Equal> is Equal {
  fn equals(self, other: Holes<A>) -> Bool {
    @leaves == other.leaves
      and @leaf_places == other.leaf_places
      and @branches == other.branches
      and @branch_parents == other.branch_parents
      and @spare_leaves == other.spare_leaves
      and @spare_branches == other.spare_branches
      and @hints == other.hints
      and (@root, @height, @fanout, @stale_leaf)
        == (other.root, other.height, other.fanout, other.stale_leaf)
  }
}

// A block took the lowest bytes of a hole of `hole_size`. `widest_skipped` is the widest hole at a
// lower address, or 0.
pub data Fit<A> { start: A, hole_size: A, widest_skipped: A }

inline fn unused<A: Width>() -> A { A.of_int(A.limit) }

inline fn lanes_used<A: Width>(ends: [A; lanes]) -> Int { first_at_least(ends, unused<A>()) }

inline fn key_of<A: Width>(size: A) -> u16 { u16(min(size.int(), large)) }

// Whether an area is small enough for its addresses to be As.
pub fn can_hold<A: Width>(size: Size) -> Bool { size < A.limit - 1 }

// A node splits when it has more than `fanout` entries. Tests lower it to get a deep tree.
pub fn Holes.new<A: Width>(size: Size, fanout: Fanout = lanes - 2) -> Holes<A> {
  require can_hold<A>(size)
  claim result.is_sound() and identical(result.sizes, hole_map.one_hole(size, A.limit - 1))

  var leaf = Leaf.blank<A>(), root = Branch.blank<A>()
  (leaf.sizes[0], leaf.ends[0]) = (A.of_int(size), A.of_int(size))
  leaf.ends[1] = A.of_int(A.limit - 1)  // This empty hole means that every block has one above it.
  root.insert(0, 0, Summary { key: key_of(A.of_int(size)), end: leaf.ends[1] })

  spec sizes = hole_map.one_hole(size, A.limit - 1)
  spec span = Span { level: 0, low: -1, high: A.limit - 1 }
  prove fills(root.ends, span) and is_keyed(root, -1, sizes)
  holes = Holes<A> {
    leaves: [leaf],
    leaf_places: [LeafPlace { parent: 0, floor: 0 }],
    branches: [root],
    branch_parents: [0],
    fanout,
    sizes: proof_only(sizes),
    keyed: proof_only(sizes),
    leaf_spans: proof_only([span]),
    branch_spans: proof_only([Span { ..span, level: 1 }]),
  }

  holes
}

// Puts a block in the lowest hole that it fits, or returns none if there's no such hole. Unless
// `measures` is true, the result's `widest_skipped` means nothing.
pub inline fn Holes.allocate<A: Width>(
  edit self,
  request: RequestId,
  size: A,
  measures: Bool,
) -> Fit<A>? {
  proved require @is_sound() and size.int() >= 1
  claim @is_sound()
  claim if result is some(fit) {
    (end, hole_size) = (fit.start.int() + fit.hole_size.int(), fit.hole_size.int())
    is_first_fit(old @sizes, size.int(), end)
      and (old @sizes).get(end) == hole_size
      and identical(@sizes, (old @sizes).with_entry(end, hole_size - size.int()))
      and (not measures or fit.widest_skipped.int() == widest(old @sizes, -1, end - 1))
  } else {
    widest(@sizes, -1, A.limit - 1) < size.int() and identical(@sizes, old @sizes)
  }

  var node = @root, lane = 0, skipped: A = 0
  if size.int() >= large {
    @refresh_keys()
    (node, skipped) = try @find_large(size)
    lane = first_at_least(@leaves[node].sizes, size)
    proof searches_leaf(self, node, size.int(), lane)
    skipped = max(skipped, largest_before(@leaves[node].sizes, lane))
  } else {
    loop {
      node = try @find_small(key_of(size))
      lane = first_at_least(@leaves[node].sizes, size)
      @refresh_keys()
      proof searches_leaf(self, node, size.int(), lane)
      if lane < lanes { break }  // Otherwise the stale keys led it astray, and now they're right.
    }

    if measures { skipped = A.of_int(@widest_before(node, lane)) }
  }

  spec before = self
  edit leaf = @leaves[node]
  (hole_size, end) = (leaf.sizes[lane], leaf.ends[lane])
  rows.set(edit leaf.sizes, lane, hole_size - size)
  (@hints[request % hint_count], @stale_leaf) = (node, node)
  @sizes = proof_only(@sizes.with_entry(end.int(), hole_size.int() - size.int()))
  proof shrinks_hole(before, self, node, lane)
  Fit { start: end - hole_size, hole_size, widest_skipped: skipped }
}

// Returns the first leaf that has room for a small request, if the keys aren't too high.
inline fn Holes.find_small<A: Width>(self, key: u16) -> NodeId? {
  proved require @is_sound() and key >= 1
  claim if result is some(leaf) {
    @has_node(0, leaf) and widest(@sizes, -1, @span(0, leaf).low) < key
  } else {
    widest(@sizes, -1, A.limit - 1) < key
  }

  var node = @root
  for depth in 0..@height {
    spec span = @span(@height - depth, node)

    invariant span.level == @height - depth and widest(@keyed, -1, span.low) < key
    invariant if depth == 0 { node == @root } else { widest(@keyed, span.low, span.high) >= key }

    branch = @branches[node]
    child = first_at_least(branch.keys, key)
    proof searches_branch(self, @height - depth, node, key, child)
    if child == lanes { return none }
    node = branch.children[child]
  }

  node
}

// Makes the keys above the stale leaf exact.
inline fn Holes.refresh_keys<A: Width>(edit self) {
  proved require @has_its_holes() and @has_stale_keys()
  claim @is_rekeyed(old self) and @has_its_holes() and @has_fresh_keys()
  claim if branches_have_room(old @branches, -1) { branches_have_room(@branches, -1) }

  spec tree = self
  spec var node: Int = @stale_leaf
  proof leaf_measures(@leaves[node], @leaf_spans[node], @sizes)
  var key = key_of(largest(@leaves[@stale_leaf].sizes)), slot = @leaf_places[@stale_leaf].parent
  for level in 1..@height {
    spec span = tree.span(level - 1, node)

    // The branches below this level have exact keys, and the rest still have the stale ones.
    invariant are_keyed(@branches, @branch_spans, level - 1, @sizes, @keyed)
    invariant slot == tree.parent(level - 1, node)
    invariant key == min(widest(@sizes, span.low, span.high), large)

    spec before = @branches
    proof goes_up(tree, level - 1, node)
    edit branch = @branches[slot / lanes]
    others = largest_except(branch.keys, slot % lanes)
    branch.set_key(slot % lanes, key)
    proof rekeys(tree, before, @branches, level - 1, node, @sizes, @keyed)
    spec node = slot / lanes
    proof keys_measure(@branches[node], @branch_spans[node], @sizes)
    (key, slot) = (max(key, others), @branch_parents[slot / lanes])
  }

  spec before = @branches
  @branches[slot / lanes].set_key(slot % lanes, key)
  proof rekeys(tree, before, @branches, @height - 1, node, @sizes, @keyed)
  proof all_keyed(tree, @branches, @sizes, @keyed)
  @keyed = @sizes
  proof keeps_tree(tree, self)
}

inline fn Branch.set_key<A: Width>(edit self, lane: Int, key: u16) {
  claim has_new_key(self, old self, lane, key)

  rows.set(edit @keys, lane, key)
  @widest[lane] = 0
}

// Returns the widest hole before a lane of a leaf, given that none of them is large.
inline fn Holes.widest_before<A: Width>(self, leaf: NodeId, at: Int) -> u16 {
  spec end = low_of(@leaves[leaf].ends, @span(0, leaf).low, at)
  proved require @has_its_holes() and @has_fresh_keys() and @has_node(0, leaf)
  proved require is_used(@leaves[leaf].ends, at) and widest(@sizes, -1, end) < large
  claim result == widest(@sizes, -1, end)

  var passed = [u16(0); lanes], slot = @leaf_places[leaf].parent
  proof passes_lanes(self, 0, leaf, at, end)
  rows.raise_before(edit passed, @leaves[leaf].sizes, at)
  spec var node: Int = leaf
  for level in 0..@height {
    spec span = @span(level, node)

    invariant span.level == level and span.low <= end and slot == @parent(level, node)
    invariant most_of(passed, lanes) == widest(@sizes, span.low, end)
    invariant level < @height or node == @root

    proof goes_up(self, level, node)
    proof passes_lanes(self, level + 1, slot / lanes, slot % lanes, end)
    rows.raise_before(edit passed, @branches[slot / lanes].keys, slot % lanes)
    spec node = slot / lanes
    slot = @branch_parents[slot / lanes]
  }

  largest(passed)
}

// Returns the first leaf that has room for a large request, and the widest hole before that leaf.
simd fn Holes.find_large<A: Width>(edit self, size: A) -> (NodeId, A)? {
  proved require @has_its_holes() and @has_fresh_keys() and size.int() >= 1
  claim @is_rekeyed(old self) and @has_its_holes() and @has_fresh_keys()
  claim if (old self).has_room() { @has_room() }
  claim if result is some((leaf, skipped)) {
    span = @span(0, leaf)
    span.level == 0
      and skipped.int() == widest(@sizes, -1, span.low)
      and skipped.int() < size.int() <= widest(@sizes, span.low, span.high)
  } else {
    widest(@sizes, -1, A.limit - 1) < size.int()
  }

  var node = @root, skipped: A = 0
  for level in reverse 0..@height {
    spec span = @span(level, node)

    invariant span.level == level and skipped.int() == widest(@sizes, -1, span.low)
    invariant if level == @height {
      node == @root
    } else {
      widest(@sizes, span.low, span.high) >= size.int()
    }

    sizes = @measure(node, level)
    lane = first_at_least(sizes, size)
    proof goes_down(self, level + 1, node, lane)
    proof finds_first(
      sizes,
      A.limit,
      @branches[node].ends,
      @branch_spans[node],
      @sizes,
      size.int(),
      lane,
    )
    if lane == lanes { return none }
    (node, skipped) = (@branches[node].children[lane], max(skipped, largest_before(sizes, lane)))
  }

  (node, skipped)
}

// Returns the widest hole under each of a branch's children, which are at the given level.
simd fn Holes.measure<A: Width>(edit self, node: NodeId, level: Int) -> [A; lanes] {
  proved require @has_its_holes()
    and @has_fresh_keys()
    and level >= 0
    and @has_node(level + 1, node)
  claim @is_rekeyed(old self) and @has_its_holes() and @has_fresh_keys()
  claim measures(result, A.limit, @branches[node].ends, @branch_spans[node].low, @sizes)
  claim most_of(result, lanes) == widest(@sizes, @branch_spans[node].low, @branch_spans[node].high)

  spec (ends, span) = (@branches[node].ends, @branch_spans[node])
  keys = @branches[node].keys
  var sizes: [A; lanes] = [0; lanes]
  for lane in 0..lanes { sizes[lane] = A.of_int(keys[lane]) }

  var inexact = u64(masks.bitmask_x32(lane => keys[lane] == large))
  while inexact != 0 {
    invariant @is_rekeyed(old self) and @has_its_holes() and @has_fresh_keys()
    invariant every lane in 0..64 {
      if has_bit(inexact, lane) { is_used(ends, lane) }
    }

    invariant every lane in 0..lanes {
      has_bit(inexact, lane)
        or sizes[lane].int()
          == if is_used(ends, lane) {
            widest(@sizes, low_of(ends, span.low, lane), ends[lane].int())
          } else {
            0
          }
    }

    lane = masks.first_set_bit(inexact)
    inexact = masks.clear_first_set_bit(inexact)
    proof goes_down(self, level + 1, node, lane)
    if @branches[node].widest[lane] == 0 {
      child = @branches[node].children[lane]
      proof if level == 0 { leaf_measures(@leaves[child], @leaf_spans[child], @sizes) }
      most = largest(if level == 0 { @leaves[child].sizes } else { @measure(child, level - 1) })
      spec before = self
      @branches[node].widest[lane] = most
      proof notes_widest(before, self, node, lane)
    }

    prove is_keyed_at(@branches[node], span.low, @sizes, lane)
    sizes[lane] = @branches[node].widest[lane]
  }

  proof measures_all(sizes, ends, span, @sizes)
  sizes
}

// Returns the leaf with the first hole that ends at or above an address.
inline fn Holes.leaf_at<A: Width>(edit self, address: A) -> NodeId {
  proved require @is_tree(Tear {}) and 0 <= address.int() < A.limit
  claim identical(self, Holes<A> { ..old self, leaf_places: @leaf_places }) and @is_tree(Tear {})
  claim @has_node(0, result)

  var node = @root
  for depth in 0..@height {
    spec span = @span(@height - depth, node)

    invariant span.level == @height - depth and span.low < address.int() <= span.high

    branch = @branches[node]
    lane = first_at_least(branch.ends, address)
    proof goes_down(self, @height - depth, node, lane)
    node = branch.children[lane]
  }

  edit place = @leaf_places[node]
  place.floor = min(place.floor, address)
  node
}

// Makes freeing an old block faster, if it's called a little earlier.
pub inline fn Holes.prepare_free<A: Width>(edit self, request: RequestId, start: A) {
  proved require @is_sound() and 0 <= start.int() < A.limit
  claim @is_sound() and identical(@sizes, old @sizes)

  node = @leaf_at(start)
  spec before = self
  @hints[request % hint_count] = node
  proof keeps_tree(before, self)
  leaf = @leaves[node]
  for lane in [0, lanes / 2] {
    leaf.sizes.prefetch(lane)
    leaf.ends.prefetch(lane)
  }
}

// Frees a live block, and joins it to the holes that it touches.
pub inline fn Holes.free<A: Width>(edit self, request: RequestId, block_start: A, block_end: A) {
  proved require @is_sound() and 0 <= block_start.int() < block_end.int() < A.limit - 1
  proved require are_apart(@sizes) and is_clear_of(@sizes, block_start.int(), block_end.int())
  claim @is_sound() and is_joined(old @sizes, @sizes, block_start.int(), block_end.int())

  var node = @hints[request % hint_count], start = block_start
  loop {
    invariant @is_sound() and 0 <= start.int() <= block_start.int()

    // The hole below may have been removed, and then its bytes are freed along with the block's.
    invariant joins_alike(old @sizes, block_start.int(), @sizes, start.int(), block_end.int())

    ends = @leaves[node].ends
    lane = first_at_least(ends, start)
    if (start < @leaf_places[node].floor) | (ends[lane] == unused<A>()) {
      node = @leaf_at(start)  // The hint was wrong.
      continue
    }

    spec (before, from) = (self, start.int())
    proof finds_leaf(self, node, from, lane)
    edit leaf = @leaves[node]
    joins_below = leaf.ends[lane] == start
    next = lane + Int(joins_below)
    (next_size, next_end) = (leaf.sizes[next], leaf.ends[next])
    start -= zero_unless(joins_below, leaf.sizes[lane])
    prove start.int() == from - size_at(@sizes, from)
    if next_end == unused<A>() {
      // The next hole is in another leaf, so the hole below goes there along with the block.
      proof hole_map.takes_hole_below(old @sizes, block_start.int(), @sizes, from, block_end.int())
      @remove_last(node, lane)
      node = @leaf_at(start)
      spec torn = self
      @stale_leaf = node  // The last one may have been dropped.
      proof keeps_tree(torn, self)
      continue
    }

    proof finds_hole_above(
      before.leaves[node],
      @leaf_spans[node],
      @sizes,
      from,
      block_end.int(),
      lane,
      next,
    )
    joins_above = next_end - next_size == block_end
    end = block_end + zero_unless(joins_above, next_size)
    joined = Int(joins_below) + Int(joins_above)
    overflows = (joined == 0) & (leaf.ends[@fanout - 1] != unused<A>())
    rows.splice(edit leaf.sizes, lane, joined, end - start)
    rows.splice(edit leaf.ends, lane, joined, end)
    @sizes = proof_only(@sizes.without(from).with_entry(end.int(), end.int() - start.int()))
    prove is_joined(old @sizes, @sizes, block_start.int(), block_end.int())
    proof splices_leaf(before, self, node, lane, joined, from, end.int(), end.int() - start.int())
    prove overflows == (joined == 0 and is_used(@leaves[node].ends, @fanout))
    prove leaves_have_room(@leaves, if overflows { Int(node) } else { -1 })

    proof raises_keyed(before, node, from, end.int(), end.int() - start.int())
    spec raised = raised_keyed(before, node, from, end.int(), end.int() - start.int())
    @raise_keys(node, key_of(end - start), proof_only(raised))
    if overflows { @split(node) }

    return
  }
}

// An `if` would be a branch.
inline fn zero_unless<A: Width>(condition: Bool, size: A) -> A {
  claim result.int() == if condition { size.int() } else { 0 }

  A.of_int(size.int() & -Int(condition))
}

inline fn Holes.raise_keys<A: Width>(
  edit self,
  leaf: NodeId,
  key: u16,
  raised: ProofOnly<HoleMap>,
) {
  proved require @is_tree(Tear {}) and @has_node(0, leaf)
  proved require are_keyed(@branches, @branch_spans, 0, @keyed, @keyed)
  proved require is_raised(@keyed, raised, @span(0, leaf), key)
  claim @is_rekeyed(old self) and @is_tree(Tear {}) and identical(@keyed, raised)
  claim are_keyed(@branches, @branch_spans, 0, @keyed, @keyed)
  claim if branches_have_room(old @branches, -1) { branches_have_room(@branches, -1) }

  spec tree = self
  spec var node: Int = leaf
  var slot = @leaf_places[leaf].parent
  for level in 0..@height {
    invariant are_keyed(@branches, @branch_spans, level, raised, @keyed)
    invariant is_raised(@keyed, raised, tree.span(level, node), key)
    invariant slot == tree.parent(level, node)

    spec before = @branches
    proof goes_up(tree, level, node)
    prove is_keyed(@branches[slot / lanes], @branch_spans[slot / lanes].low, @keyed)
    edit branch = @branches[slot / lanes]
    rows.raise(edit branch.keys, slot % lanes, key)
    branch.widest[slot % lanes] = 0
    proof rekeys(tree, before, @branches, level, node, raised, @keyed)
    spec node = slot / lanes
    slot = @branch_parents[slot / lanes]
  }

  @keyed = raised
  proof keeps_tree(tree, self)
}
