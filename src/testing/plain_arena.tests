// The plain first-fit allocator, which the tests compare the real one with. It notes all about each
// landing as it happens.
//
// The live blocks are kept in a B-tree, in order of address, and each has the hole that follows it.
// A branch knows the widest hole under each of its children, so one descent finds the lowest hole
// that's large enough. Nodes are dropped when they're empty but never merged, which still keeps the
// height logarithmic in the number of allocations.
import random
import ../landings { Landing }
import ../layout { Amount, Block, Layout, RequestId }

// A block and the hole after it, which may be empty. The first slot of an arena has no block, and
// stands for the hole at the bottom. It's never removed.
type Slot {
  start: Size,
  hole_start: Size,
  hole_size: Size,
  request: RequestId?,
  widened_by: RequestId?,
}

type Node = leaf(List<Slot>) | branch(List<Child>)

// `start` is the lowest address of any slot under the node.
type Child { start: Size, widest: Size, node: Node }

pub type Fanout = Int where 2 <= it <= 1024

pub type Arena { pub readonly start: Size, pub readonly end: Size, root: Child, fanout: Fanout }

// A node splits when it has more than `fanout` entries. Tests lower it to get a deep tree.
pub fn Arena.new(start: Size, end: Size, fanout: Fanout = 32) -> Arena {
  require start <= end

  bottom = Slot {
    start,
    hole_start: start,
    hole_size: end - start,
    request: none,
    widened_by: none,
  }

  Arena { start, end, root: Child.of(:leaf([bottom])), fanout }
}

pub fn Arena.widest_hole(self) -> Size { @root.widest }

// Returns none if no hole is large enough.
pub fn Arena.allocate(edit self, request: RequestId, size: Amount) -> Landing? {
  if @root.widest < size { return none }
  landing = @root.allocate(request, size, 0, @fanout)
  if @root.node.size() > @fanout {
    upper = @root.split()
    lower = replace(edit @root, Child { start: @start, widest: 0, node: :leaf([]) })
    @root = Child.of(:branch([lower, upper]))
  }

  landing
}

// Frees the live block that begins at `start`.
pub fn Arena.free(edit self, start: Size) {
  if @root.free(start) is not none { panic("every block has a slot before it") }
}

pub fn Arena.layout(self) -> Layout {
  var blocks = List<Block>()
  @root.node.add_blocks(edit blocks)
  Layout { start: @start, end: @end, blocks }
}

fn Node.size(self) -> Size {
  match self {
    :leaf(slots) => slots.size
    :branch(children) => children.size
  }
}

fn Node.start(self) -> Size {
  match self {
    :leaf(slots) => slots[0].start
    :branch(children) => children[0].start
  }
}

fn Node.widest(self) -> Size {
  var widest: Size = 0
  match self {
    :leaf(slots) => for slot in slots { widest = max(widest, slot.hole_size) }
    :branch(children) => for child in children { widest = max(widest, child.widest) }
  }

  widest
}

fn Node.add_blocks(self, edit blocks: List<Block>) {
  match self {
    :leaf(slots) => for slot in slots {
      request = slot.request else continue
      blocks.push(Block { start: slot.start, end: slot.hole_start, request })
    }
    :branch(children) => for child in children { child.node.add_blocks(edit blocks) }
  }
}

fn Child.of(take node: Node) -> Child { Child { start: node.start(), widest: node.widest(), node } }

// Moves the upper half of the entries to a new child.
fn Child.split(edit self) -> Child {
  half = @node.size() / 2
  upper: Node = match edit @node {
    :leaf(slots) => :leaf(slots.split_off(half))
    :branch(children) => :branch(children.split_off(half))
  }

  @widest = @node.widest()
  Child.of(upper)
}

// Puts a block in the lowest hole that it fits, and leaves it to the caller to split this node.
// `skipped_before` is the widest hole below the node.
fn Child.allocate(
  edit self,
  request: RequestId,
  size: Amount,
  skipped_before: Size,
  fanout: Fanout,
) -> Landing {
  require size <= @widest

  var at = 0, skipped = skipped_before
  landing = match edit @node {
    :leaf(slots) => {
      while slots[at].hole_size < size {
        skipped = max(skipped, slots[at].hole_size)
        at += 1
      }

      Slot { hole_start: start, hole_size, request: below, widened_by, .. } = slots[at]
      slots[at].hole_size = 0
      slots.insert(at + 1, Slot {
        start,
        hole_start: start + size,
        hole_size: hole_size - size,
        request,
        widened_by,
      })

      Landing { start, hole_size, widest_skipped: skipped, below, widened_by }
    }
    :branch(children) => {
      while children[at].widest < size {
        skipped = max(skipped, children[at].widest)
        at += 1
      }

      found = children[at].allocate(request, size, skipped, fanout)
      if children[at].node.size() > fanout {
        upper = children[at].split()
        children.insert(at + 1, upper)
      }

      found
    }
  }

  if landing.hole_size == @widest { @widest = @node.widest() }
  landing
}

// Removes the slot of the block at `start`, and gives its bytes to the hole before it. If that hole
// isn't under this node, it returns the slot instead, and the caller drops the node if it's empty.
fn Child.free(edit self, start: Size) -> Slot? {
  orphan = match edit @node {
    :leaf(slots) => {
      at = slots.count(slot => slot.start <= start) - 1
      slot = slots.remove(at)
      if slot.start != start { panic("only a live block is freed") }
      if at > 0 {
        @widest = max(@widest, slots[at - 1].absorb(slot))
        return none
      }

      slot
    }
    :branch(children) => {
      at = children.count(child => child.start <= start) - 1
      slot = children[at].free(start) else {
        @widest = max(@widest, children[at].widest)
        return none
      }

      if children[at].node.size() == 0 { _ = children.remove(at) }
      if at > 0 {
        @widest = max(@widest, children[at - 1].absorb(slot))
        return none
      }

      slot
    }
  }

  if @node.size() > 0 { (@start, @widest) = (@node.start(), @node.widest()) }
  orphan
}

// Gives a removed slot's bytes to the last hole under this node, and returns that hole's new size.
fn Child.absorb(edit self, removed: Slot) -> Size {
  hole_size = match edit @node {
    :leaf(slots) => slots[slots.size - 1].absorb(removed)
    :branch(children) => children[children.size - 1].absorb(removed)
  }

  @widest = max(@widest, hole_size)
  hole_size
}

fn Slot.absorb(edit self, removed: Slot) -> Size {
  @hole_size = removed.hole_start + removed.hole_size - @hole_start
  @widened_by = removed.request
  @hole_size
}

// The model keeps each byte's owner, and for a free byte, the last free that was part of
// its hole.
type Model { start: Size, owners: List<u32?>, widened_by: List<u32?> }

fn Model.new(start: Size, end: Size) -> Model {
  Model { start, owners: List<u32?>.filled(end, none), widened_by: List<u32?>.filled(end, none) }
}

fn Model.holes(self) -> List<(Size, Size)> {
  var holes = List<(Size, Size)>(), from = @start
  for at in @start..=@owners.size {
    if at < @owners.size and @owners[at] is none { continue }
    if at > from { holes.push((from, at - from)) }
    from = at + 1
  }

  holes
}

fn Model.allocate(edit self, request: u32, size: Amount) -> Landing? {
  holes = @holes()
  found = try holes.find_where(((_, hole_size)) => hole_size >= size)
  (start, hole_size) = holes[found]
  for at in start..start + size { @owners[at] = request }
  Landing {
    start,
    hole_size,
    widest_skipped: holes[..found].map(hole => hole.1).max() else 0,
    below: if start == @start { none } else { @owners[start - 1] },
    widened_by: @widened_by[start],
  }
}

fn Model.free(edit self, request: u32, address: Size) {
  for edit owner in @owners {
    if owner == request { owner = none }
  }

  for (start, size) in @holes() {
    if start <= address < start + size { @widened_by[start..start + size].fill(request) }
  }
}

fn owners_in(layout: Layout) -> List<u32?> {
  var owners = List<u32?>.filled(layout.end, none)
  for block in layout.blocks { owners[block.start..block.end].fill(block.request) }
  owners
}

test "an arena agrees with a plain array of bytes" (seed: u32, start: u8) {
  var rng = random.new(seed)
  var arena = Arena.new(start, Int(start) + 120, 2 + rng.below(4))
  var model = Model.new(arena.start, arena.end), live = List<(u32, Size)>()
  for step in 0..200 {
    // It fills up and then drains, so that nodes both split and disappear.
    if live.is_empty() or rng.below(10) < if step % 100 < 60 { 8 } else { 1 } {
      size = 1 + rng.below(6)
      landing = arena.allocate(u32(step), size)
      expect landing == model.allocate(u32(step), size)
      if landing is some(found) { live.push((u32(step), found.start)) }
    } else {
      (request, address) = live.swap_remove(rng.below(live.size))
      arena.free(address)
      model.free(request, address)
    }

    expect arena.widest_hole() == (model.holes().map(hole => hole.1).max() else 0)
    expect owners_in(arena.layout()) == model.owners
  }
}

test "a hole remembers the last free that widened it, even after part of it is used" {
  var arena = Arena.new(0, 100)
  for request in 0..4 { expect arena.allocate(u32(request), 10)?.widened_by is none }
  arena.free(20)
  arena.free(10)
  expect arena.allocate(4, 5)
    == Landing { start: 10, hole_size: 20, widest_skipped: 0, below: 0, widened_by: 1 }
  expect arena.allocate(5, 16)
    == Landing { start: 40, hole_size: 60, widest_skipped: 15, below: 3, widened_by: none }
  expect arena.allocate(6, 15)
    == Landing { start: 15, hole_size: 15, widest_skipped: 0, below: 4, widened_by: 1 }
}

test "an area of no bytes refuses everything" {
  var arena = Arena.new(7, 7)
  expect arena.allocate(0, 1) is none
}
