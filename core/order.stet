// A sequence of slots, each of them shown or hidden, that can say how many shown slots come before
// a given one. That number is the slot's position on the screen.
//
// It's a B+ tree that's only ever climbed: a table gives each slot's leaf, and each branch counts
// the shown slots below each of its children. A hidden slot changes no count, so adding or removing
// one usually touches a single leaf.
//
// A node is freed when it's empty, and is never merged with a neighbor. The height is still
// logarithmic in the number of slots ever added, since only a full root adds a level.

// A leaf has one bit of a u32 for each slot.
const width = 32
const half = width / 2

// The caller chooses each slot's number. They should be dense, since they index a table.
pub type Slot = u32

// These two are always the first and last slots, and are never shown. So the tree is never empty,
// and every place in it is next to some slot.
pub const head: Slot = 0
pub const tail: Slot = 1

pub type Spot = before(Slot) | after(Slot)

// An index into the leaves or the branches.
type Node = u32
type Fill = u32 where it <= width

const no_parent: Node = 0xffff_ffff

// Bit i of `shown` belongs to `slots[i]`.
type Leaf { parent: Node, size: Fill, shown: u32, slots: [Slot; width] }

type Branch {
  parent: Node,
  size: Fill,
  has_leaves: Bool,
  children: [Node; width],
  counts: [u32; width],
}

// Nodes of one kind, and the indexes of those that can be used again.
type Pool<T: Plain> { nodes: List<T>, vacant: List<Node> = [] }

pub type Order {
  leaves: Pool<Leaf>,
  branches: Pool<Branch>,
  leaf_of: List<Node>,
  pub readonly shown: Size,
}

pub fn Order.new() -> Order {
  var leaf = Leaf { parent: 0, size: 2, shown: 0, slots: [head; width] }
  leaf.slots[1] = tail
  Order {
    leaves: Pool { nodes: [leaf] },
    branches: Pool { nodes: [root_above(0, has_leaves: true, count: 0)] },
    leaf_of: [0, 0],
    shown: 0,
  }
}

// Adds a hidden slot, whose number mustn't be in use.
pub fn Order.add(edit self, slot: Slot, spot: Spot) {
  (neighbor, step) = match spot {
    :before(other) => (other, 0)
    :after(other) => (other, 1)
  }

  if @leaves.nodes[@leaf_of[neighbor]].size == width { @split_leaf(@leaf_of[neighbor]) }

  node = @leaf_of[neighbor]
  edit leaf = @leaves.nodes[node]
  at = index_of(leaf.slots, neighbor) + step
  insert_at(edit leaf.slots, leaf.size, at, slot)
  leaf.shown = (leaf.shown & bits_below(at)) | ((leaf.shown & ~bits_below(at)) << 1)
  leaf.size += 1

  if slot >= @leaf_of.size { @leaf_of.grow_to(Int(slot) + 1, 0) }
  @leaf_of[slot] = node
}

// Removes a hidden slot.
pub fn Order.remove(edit self, slot: Slot) {
  node = @leaf_of[slot]
  edit leaf = @leaves.nodes[node]
  at = index_of(leaf.slots, slot)
  remove_at(edit leaf.slots, leaf.size, at)
  leaf.shown = (leaf.shown & bits_below(at)) | ((leaf.shown >> 1) & ~bits_below(at))
  leaf.size -= 1

  if leaf.size == 0 {
    @remove_child(leaf.parent, node)
    @leaves.vacant.push(node)
  }
}

// Shows a hidden slot, and returns the position that it gets.
pub fn Order.show(edit self, slot: Slot) -> Size {
  @shown += 1
  @set_shown(slot, true)
}

// Hides a shown slot, and returns the position that it had.
pub fn Order.hide(edit self, slot: Slot) -> Size {
  @shown -= 1
  @set_shown(slot, false)
}

// How many shown slots come before this one.
pub fn Order.position(self, slot: Slot) -> Size {
  var child = @leaf_of[slot]
  leaf = @leaves.nodes[child]
  var position = leaf.shown_before(index_of(leaf.slots, slot)), node = leaf.parent
  while node != no_parent {
    branch = @branches.nodes[node]
    position += branch.shown_before(index_of(branch.children, child))
    (child, node) = (node, branch.parent)
  }

  position
}

// One climb both corrects the counts and adds up those to the left of the slot.
fn Order.set_shown(edit self, slot: Slot, is_shown: Bool) -> Size {
  var child = @leaf_of[slot]
  edit leaf = @leaves.nodes[child]
  bit = index_of(leaf.slots, slot)
  leaf.shown ^= u32(1) << bit

  var position = leaf.shown_before(bit), node = leaf.parent
  while node != no_parent {
    edit branch = @branches.nodes[node]
    at = index_of(branch.children, child)
    if is_shown { branch.counts[at] += 1 } else { branch.counts[at] -= 1 }
    position += branch.shown_before(at)
    (child, node) = (node, branch.parent)
  }

  position
}

// Moves the second half of a full leaf to a new one.
fn Order.split_leaf(edit self, node: Node) {
  @make_room(@leaves.nodes[node].parent)

  edit left = @leaves.nodes[node]
  var right = Leaf { ..left, size: half, shown: left.shown >> half }
  right.slots.copy_items(half, 0, half)
  left.size = half
  left.shown &= bits_below(half)

  sibling = @leaves.add(right)
  for slot in right.slots[..half] { @leaf_of[slot] = sibling }
  @branches.nodes[right.parent].add_sibling(node, sibling, u32(right.shown.count_ones()))
}

// Splits a branch if it's full, which gives half of its children a new parent.
fn Order.make_room(edit self, node: Node) {
  if @branches.nodes[node].size < width { return }

  if @branches.nodes[node].parent == no_parent {
    count = @branches.nodes[node].counts.sum()
    root = @branches.add(root_above(node, has_leaves: false, count: u32(count)))
    @branches.nodes[node].parent = root
  }

  // allow(may-not-terminate): each call is a level nearer to the root, and the tree is shallow.
  @make_room(@branches.nodes[node].parent)

  edit left = @branches.nodes[node]
  var right = Branch { ..left, size: half }
  right.children.copy_items(half, 0, half)
  right.counts.copy_items(half, 0, half)
  left.size = half

  sibling = @branches.add(right)
  for child in right.children[..half] {
    if right.has_leaves {
      @leaves.nodes[child].parent = sibling
    } else {
      @branches.nodes[child].parent = sibling
    }
  }

  @branches.nodes[right.parent].add_sibling(node, sibling, u32(right.counts[..half].sum()))
}

// Unlinks an empty child, and frees each branch that this leaves empty. The root never is, because
// the head and the tail are below it.
fn Order.remove_child(edit self, parent: Node, empty: Node) {
  var node = parent, child = empty
  loop {
    edit branch = @branches.nodes[node]
    at = index_of(branch.children, child)
    remove_at(edit branch.children, branch.size, at)
    remove_at(edit branch.counts, branch.size, at)
    branch.size -= 1
    if branch.size > 0 { return }

    (child, node) = (node, branch.parent)
    @branches.vacant.push(child)
  }
}

fn Leaf.shown_before(self, at: Size) -> Int { (@shown & bits_below(at)).count_ones() }

// This reads every count, so that it's a few vector instructions with no branch to mispredict. The
// sum can't wrap, because each shown slot has a different u32 for its number.
fn Branch.shown_before(self, at: Size) -> Int {
  end = i32(at)
  var sum: u32 = 0
  for k in 0..width {
    sum +%= if i32(k) < end { @counts[k] } else { 0 }
  }

  sum
}

// Adds the new half of a child that was split, which took `count` of its shown slots.
fn Branch.add_sibling(edit self, child: Node, sibling: Node, count: u32) {
  at = index_of(@children, child)
  @counts[at] -= count
  insert_at(edit @children, @size, at + 1, sibling)
  insert_at(edit @counts, @size, at + 1, count)
  @size += 1
}

fn root_above(child: Node, has_leaves: Bool, count: u32) -> Branch {
  var counts = [u32(0); width]
  counts[0] = count
  Branch { parent: no_parent, size: 1, has_leaves, children: [child; width], counts }
}

fn Pool.add(edit self, node: T) -> Node {
  if @vacant.pop() is some(index) {
    @nodes[index] = node
    return index
  }

  @nodes.push(node)
  Node(@nodes.size - 1)
}

// Comparing every item is faster than stopping at a match, which is a branch that can't be
// predicted. The unused end of a node may have stale copies of an item, so the first match is the
// one to use.
fn index_of(items: [u32; width], item: u32) -> Size {
  var matches: u32 = 0
  for k in 0..width {
    matches |= if items[k] == item { u32(1) << k } else { 0 }
  }

  if matches == 0 { panic("a slot or a node is listed by its parent") }
  matches.trailing_zeros()
}

fn insert_at(edit items: [u32; width], size: Int, at: Int, item: u32) {
  items.copy_items(at, at + 1, size - at)
  items[at] = item
}

fn remove_at(edit items: [u32; width], size: Int, at: Int) {
  items.copy_items(at + 1, at, size - at - 1)
}

fn bits_below(bit: Int) -> u32 { (u32(1) << bit) - 1 }
