// A first-fit allocator for one area of memory, whose addresses start at 0 and fit in an A.
//
// The holes are kept in a B-tree, in order of address. A hole is found by its end, which stays the
// same as blocks are cut from its start, so an allocation never changes the tree's shape. Nodes are
// dropped when they're empty but never merged, which still keeps the height logarithmic in the
// number of frees.
//
// Each step depends on the one before it, so what costs time is a long chain of loads or a branch
// that's mispredicted. The usual paths have no branch that depends on the data, and they're inline,
// to be called from a `simd fn`.
import masks
import ./layout { RequestId }
import ./rows { first_at_least, lanes, largest, largest_before, largest_except }
import ./widths { Width }

// A branch's key for a child is the size of the widest hole under it, or this if that's less. Keys
// that narrow fit in one vector, and a request this large takes a slower path.
const large = 65_535

// The allocator remembers which leaf each of this many recent requests came from.
pub const hint_count = 8192

pub type Fanout = Int where 2 <= it <= lanes - 2

// An index into `leaves` at level 0, or into `branches` above that.
type NodeId = u32

// A lane of a branch, numbered as `branch * lanes + lane`.
type Slot = u32

// A hole may be empty. In any node the lanes that are in use come first, and the others have a size
// of 0 and end at `unused()`.
type Leaf<A> { sizes: [A; lanes], ends: [A; lanes] }

// `floor` is an address that's known to be above the holes of all earlier leaves.
type LeafPlace<A> { parent: Slot, floor: A }

// `ends` has the last end under each child. `widest` has the exact size behind a key of `large`, or
// 0 if the child has changed since that was measured.
type Branch<A> {
  keys: [u16; lanes],
  children: [NodeId; lanes],
  ends: [A; lanes],
  widest: [A; lanes],
}

pub type Holes<A> {
  leaves: List<Leaf<A>> = [],
  leaf_places: List<LeafPlace<A>> = [],
  branches: List<Branch<A>> = [],
  branch_parents: List<Slot> = [],
  spare_leaves: List<NodeId> = [],
  spare_branches: List<NodeId> = [],
  root: NodeId = 0,
  height: u8 = 1,  // This counts the levels of branches.
  fanout: Fanout,
  // The keys above this leaf may be too high. They're lowered during the next allocation, so that
  // its descent doesn't have to wait for them.
  stale_leaf: NodeId = 0,
  hints: Box<[NodeId; hint_count]> = Box.of([0; hint_count]),
}

// A block took the lowest bytes of a hole of `hole_size`. `widest_skipped` is the widest hole at a
// lower address, or 0.
pub data Fit<A> { start: A, hole_size: A, widest_skipped: A }

inline fn unused<A: Width>() -> A { A.of_int(A.limit) }

inline fn lanes_used<A: Width>(ends: [A; lanes]) -> Int { first_at_least(ends, unused<A>()) }

inline fn key_of<A: Width>(size: A) -> u16 { u16(min(size.int(), large)) }

// Whether an area is small enough for its addresses to be As.
pub fn can_hold<A: Width>(size: Size) -> Bool { size < A.limit - 1 }

// A node splits when it has more than `fanout` entries. Tests lower it to get a deep tree.
pub fn Holes.new<A: Width>(size: Size, fanout: Fanout = lanes - 2) -> Holes<A> {
  require can_hold<A>(size)

  var holes = Holes<A> { fanout }
  (_, _) = (holes.add_leaf(), holes.add_branch())
  edit leaf = holes.leaves[0]
  (leaf.sizes[0], leaf.ends[0]) = (A.of_int(size), A.of_int(size))
  leaf.ends[1] = A.of_int(A.limit - 1)  // This empty hole means that every block has one above it.
  holes.summarize(0, 0)
  holes
}

// Puts a block in the lowest hole that it fits, or returns none if there's no such hole. Unless
// `measures` is true, the result's `widest_skipped` means nothing.
pub inline fn Holes.allocate<A: Width>(
  edit self,
  request: RequestId,
  size: A,
  measures: Bool,
) -> Fit<A>? {
  var node = @root, lane = 0, skipped: A = 0
  if size.int() >= large {
    (node, skipped) = try @find_large(size)
    lane = first_at_least(@leaves[node].sizes, size)
    skipped = max(skipped, largest_before(@leaves[node].sizes, lane))
  } else {
    key = key_of(size)
    loop {
      for _ in 0..@height {
        branch = @branches[node]
        child = first_at_least(branch.keys, key)
        if child == lanes { return none }
        node = branch.children[child]
      }

      lane = first_at_least(@leaves[node].sizes, size)
      @refresh_keys()
      if lane < lanes { break }
      node = @root  // The stale keys led it astray, and now they're right.
    }

    if measures { skipped = A.of_int(@widest_before(node, lane)) }
  }

  edit leaf = @leaves[node]
  hole_size = leaf.sizes[lane]
  fit = Fit { start: leaf.ends[lane] - hole_size, hole_size, widest_skipped: skipped }
  rows.set(edit leaf.sizes, lane, hole_size - size)
  (@hints[request % hint_count], @stale_leaf) = (node, node)
  fit
}

// Makes the keys above the stale leaf exact.
inline fn Holes.refresh_keys<A: Width>(edit self) {
  var key = key_of(largest(@leaves[@stale_leaf].sizes)), slot = @leaf_places[@stale_leaf].parent
  for _ in 1..@height {
    edit branch = @branches[slot / lanes]
    others = largest_except(branch.keys, slot % lanes)
    branch.set_key(slot % lanes, key)
    (key, slot) = (max(key, others), @branch_parents[slot / lanes])
  }

  @branches[slot / lanes].set_key(slot % lanes, key)
}

inline fn Branch.set_key<A: Width>(edit self, lane: Int, key: u16) {
  rows.set(edit @keys, lane, key)
  @widest[lane] = 0
}

// Returns the widest hole before a lane of a leaf, given that none of them is large.
inline fn Holes.widest_before<A: Width>(self, leaf: NodeId, at: Int) -> u16 {
  var passed = [u16(0); lanes], slot = @leaf_places[leaf].parent
  sizes = @leaves[leaf].sizes
  for lane in 0..lanes {
    size = u16.wrap(sizes[lane].int())  // Only those that fit are kept.
    passed[lane] = if u16(lane) < u16(at) { size } else { 0 }
  }

  for _ in 0..@height {
    branch = @branches[slot / lanes]
    for lane in 0..lanes {
      key = branch.keys[lane]
      passed[lane] = max(passed[lane], if u16(lane) < u16(slot % lanes) { key } else { 0 })
    }

    slot = @branch_parents[slot / lanes]
  }

  largest(passed)
}

// Returns the first leaf that has room for a large request, and the widest hole before that leaf.
simd fn Holes.find_large<A: Width>(edit self, size: A) -> (NodeId, A)? {
  @refresh_keys()
  var node = @root, skipped: A = 0
  for level in reverse 0..@height {
    sizes = @measure(node, level)
    lane = first_at_least(sizes, size)
    if lane == lanes { return none }
    (node, skipped) = (@branches[node].children[lane], max(skipped, largest_before(sizes, lane)))
  }

  (node, skipped)
}

// Returns the widest hole under each of a branch's children, which are at the given level.
simd fn Holes.measure<A: Width>(edit self, node: NodeId, level: Int) -> [A; lanes] {
  keys = @branches[node].keys
  var sizes: [A; lanes] = [0; lanes]
  for lane in 0..lanes { sizes[lane] = A.of_int(keys[lane]) }

  var inexact = u64(masks.bitmask_x32(lane => keys[lane] == large))
  while inexact != 0 {
    lane = masks.first_set_bit(inexact)
    inexact = masks.clear_first_set_bit(inexact)
    if @branches[node].widest[lane] == 0 {
      child = @branches[node].children[lane]
      widest = largest(if level == 0 { @leaves[child].sizes } else { @measure(child, level - 1) })
      @branches[node].widest[lane] = widest
    }

    sizes[lane] = @branches[node].widest[lane]
  }

  sizes
}

// Returns the leaf with the first hole that ends at or above an address.
inline fn Holes.leaf_at<A: Width>(edit self, address: A) -> NodeId {
  var node = @root
  for _ in 0..@height {
    branch = @branches[node]
    node = branch.children[first_at_least(branch.ends, address)]
  }

  edit place = @leaf_places[node]
  place.floor = min(place.floor, address)
  node
}

// Makes freeing an old block faster, if it's called a little earlier.
pub inline fn Holes.prepare_free<A: Width>(edit self, request: RequestId, start: A) {
  node = @leaf_at(start)
  @hints[request % hint_count] = node
  leaf = @leaves[node]
  for lane in [0, lanes / 2] {
    leaf.sizes.prefetch(lane)
    leaf.ends.prefetch(lane)
  }
}

// Frees a live block, and joins it to the holes that it touches.
pub inline fn Holes.free<A: Width>(edit self, request: RequestId, block_start: A, block_end: A) {
  var node = @hints[request % hint_count], start = block_start
  loop {
    ends = @leaves[node].ends
    lane = first_at_least(ends, start)
    if (start < @leaf_places[node].floor) | (ends[lane] == unused<A>()) {
      node = @leaf_at(start)  // The hint was wrong.
      continue
    }

    edit leaf = @leaves[node]
    joins_below = leaf.ends[lane] == start
    next = lane + Int(joins_below)
    (next_size, next_end) = (leaf.sizes[next], leaf.ends[next])
    start -= zero_unless(joins_below, leaf.sizes[lane])
    if next_end == unused<A>() {
      // The next hole is in another leaf, so the hole below goes there along with the block.
      @remove_last(node, lane)
      node = @leaf_at(start)
      @stale_leaf = node  // The last one may have been dropped.
      continue
    }

    joins_above = next_end - next_size == block_end
    end = block_end + zero_unless(joins_above, next_size)
    joined = Int(joins_below) + Int(joins_above)
    overflows = (joined == 0) & (leaf.ends[@fanout - 1] != unused<A>())
    rows.splice(edit leaf.sizes, lane, joined, end - start)
    rows.splice(edit leaf.ends, lane, joined, end)
    @raise_keys(node, key_of(end - start))
    if overflows { @split(node) }

    return
  }
}

// An `if` would be a branch.
inline fn zero_unless<A: Width>(condition: Bool, size: A) -> A {
  A.of_int(size.int() & -Int(condition))
}

inline fn Holes.raise_keys<A: Width>(edit self, leaf: NodeId, key: u16) {
  var slot = @leaf_places[leaf].parent
  for _ in 0..@height {
    edit branch = @branches[slot / lanes]
    rows.raise(edit branch.keys, slot % lanes, key)
    branch.widest[slot % lanes] = 0
    slot = @branch_parents[slot / lanes]
  }
}

// The rest changes the tree's shape, which few steps do.

fn Holes.add_leaf<A: Width>(edit self) -> NodeId {
  if @spare_leaves.pop() is some(node) { return node }
  @leaves.push(Leaf { sizes: [0; lanes], ends: [unused<A>(); lanes] })
  @leaf_places.push(LeafPlace { parent: 0, floor: 0 })
  NodeId(@leaves.size - 1)
}

fn Holes.add_branch<A: Width>(edit self) -> NodeId {
  if @spare_branches.pop() is some(node) { return node }
  @branches.push(Branch {
    keys: [0; lanes],
    children: [0; lanes],
    ends: [unused<A>(); lanes],
    widest: [0; lanes],
  })

  @branch_parents.push(0)
  NodeId(@branches.size - 1)
}

// Brings a slot up to date with its child, which is at the given level.
simd fn Holes.summarize<A: Width>(edit self, slot: Slot, level: Int) {
  child = @branches[slot / lanes].children[slot % lanes]
  (key, ends) = if level == 0 {
    (key_of(largest(@leaves[child].sizes)), @leaves[child].ends)
  } else {
    (largest(@branches[child].keys), @branches[child].ends)
  }

  edit branch = @branches[slot / lanes]
  branch.set_key(slot % lanes, key)
  branch.ends[slot % lanes] = ends[lanes_used(ends) - 1]
}

// Tells each of a branch's children, which are at the given level, where it now is.
simd fn Holes.adopt<A: Width>(edit self, node: NodeId, level: Int) {
  for lane in 0..lanes_used(@branches[node].ends) {
    (child, slot) = (@branches[node].children[lane], Slot(node * lanes + lane))
    if level == 0 { @leaf_places[child].parent = slot } else { @branch_parents[child] = slot }
  }
}

// Splits a leaf that has too many holes, and then each branch that this makes too full.
simd fn Holes.split<A: Width>(edit self, leaf: NodeId) {
  @refresh_keys()
  half = (@fanout + 1) / 2
  var upper = @add_leaf(), slot = @leaf_places[leaf].parent, level = 0
  @leaves.edit_two(leaf, upper, (from, to) => {
    rows.move_upper(edit from.sizes, edit to.sizes, half, 0)
    rows.move_upper(edit from.ends, edit to.ends, half, unused<A>())
  })

  @leaf_places[upper].floor = @leaves[leaf].ends[half - 1] + A.of_int(1)
  loop {
    node = slot / lanes
    @branches[node].insert(slot % lanes + 1, upper)
    @summarize(slot, level)
    @summarize(slot + 1, level)
    @adopt(node, level)
    if lanes_used(@branches[node].ends) <= @fanout { return }

    upper = @add_branch()
    @branches.edit_two(node, upper, (from, to) => from.move_upper(edit to, half))
    @adopt(upper, level)
    if node == @root {
      (@root, @height) = (@add_branch(), @height + 1)
      @branches[@root].children[0] = node
      @branch_parents[node] = @root * lanes
    }

    (slot, level) = (@branch_parents[node], level + 1)
  }
}

// Removes a leaf's last hole, and any node that this leaves empty.
simd fn Holes.remove_last<A: Width>(edit self, leaf: NodeId, lane: Int) {
  @refresh_keys()
  (@leaves[leaf].sizes[lane], @leaves[leaf].ends[lane]) = (0, unused<A>())
  var is_empty = lane == 0, slot = @leaf_places[leaf].parent
  if is_empty { @spare_leaves.push(leaf) }
  for level in 0..@height {
    node = slot / lanes
    if is_empty {
      @branches[node].remove(slot % lanes)
      @adopt(node, level)
      is_empty = lanes_used(@branches[node].ends) == 0
      if is_empty { @spare_branches.push(node) }
    } else {
      @summarize(slot, level)
    }

    slot = @branch_parents[node]
  }
}

// The new lane still has to be summarized.
inline fn Branch.insert<A: Width>(edit self, lane: Int, child: NodeId) {
  rows.splice(edit @keys, lane, 0, 0)
  rows.splice(edit @children, lane, 0, child)
  rows.splice(edit @ends, lane, 0, 0)
  rows.splice(edit @widest, lane, 0, 0)
}

inline fn Branch.remove<A: Width>(edit self, lane: Int) {
  rows.remove(edit @keys, lane)
  rows.remove(edit @children, lane)
  rows.remove(edit @ends, lane)
  rows.remove(edit @widest, lane)
}

fn Branch.move_upper<A: Width>(edit self, edit to: Branch<A>, half: Int) {
  rows.move_upper(edit @keys, edit to.keys, half, 0)
  rows.move_upper(edit @children, edit to.children, half, 0)
  rows.move_upper(edit @ends, edit to.ends, half, unused<A>())
  rows.move_upper(edit @widest, edit to.widest, half, 0)
}
