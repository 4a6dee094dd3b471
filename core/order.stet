// A sequence of slots, each of them shown or hidden, that can say how many shown slots come before
// a given one. That number is the slot's position on the screen.
//
// It's a B+ tree that's only ever climbed: a table gives each slot's leaf, and each branch counts
// the shown slots before each of its children. A hidden slot changes no count, so adding or
// removing one usually touches a single leaf.
//
// A node is freed when it's empty, and is never merged with a neighbor. The height is still
// logarithmic in the number of slots ever added, since only a full root adds a level.

// A leaf has one bit of a u32 for each slot.
const width = 32
const half = width / 2

// How full a node is left when the list is built, or grows at one end.
const usual_fill = 28

// The caller chooses each slot's number. They should be dense, since they index a table.
pub type Slot = u32

// These two are always the first and last slots, and are never shown. So the tree is never empty,
// and every place in it is next to some slot.
pub const head: Slot = 0
pub const tail: Slot = 1

pub type Spot = before(Slot) | after(Slot)

// An index into the leaves or the branches.
type Node = u32
type Fill = u32 where it <= width

const no_parent: Node = 0xffff_ffff

// Where a node is listed: at this index in its parent's children.
type Link { parent: Node = no_parent, index: u32 = 0 }

// Bit i of `shown` belongs to `slots[i]`.
type Leaf {
  link: Link = Link {},
  size: Fill = 0,
  shown: u32 = 0,
  slots: [Slot; width] = [0; width],
}

// `through[i]` counts the shown slots below children 0 to i. Past the last child, it's the total.
type Branch {
  link: Link = Link {},
  size: Fill = 0,
  has_leaves: Bool,
  through: [u32; width] = [0; width],
  children: [Node; width] = [0; width],
}

// Nodes of one kind, and the indexes of those that can be used again.
type Pool<T: Plain> { nodes: List<T>, vacant: List<Node> = [] }

pub type Order {
  leaves: Pool<Leaf>,
  branches: Pool<Branch>,
  leaf_of: List<Node>,
  pub readonly shown: Size,
}

pub fn Order.new() -> Order { Order.showing(0) }

// Starts with this many shown slots, which are numbered from 2.
pub fn Order.showing(count: Size) -> Order {
  var order = Order {
    leaves: Pool { nodes: [] },
    branches: Pool { nodes: [] },
    leaf_of: [],
    shown: count,
  }

  // Room that's never written costs no memory, and saves a frame from copying these as they grow.
  order.leaves.nodes.reserve(3 * count / usual_fill)
  order.leaf_of.reserve(3 * count)
  order.leaf_of.grow_to(count + 2, 0)

  for start in 0..count + 2 by usual_fill {
    var leaf = Leaf { size: Fill(min(usual_fill, count + 2 - start)) }
    for bit in 0..Int(leaf.size) {
      at = start + bit
      slot = if at == 0 { head } else if at > count { tail } else { Slot(at + 1) }
      leaf.slots[bit] = slot
      leaf.shown |= u32(slot > tail) << bit
      order.leaf_of[slot] = Node(order.leaves.nodes.size)
    }

    order.leaves.nodes.push(leaf)
  }

  order.add_level(0, order.leaves.nodes.size, has_leaves: true)
  var start = 0
  while order.branches.nodes.size - start > 1 {
    end = order.branches.nodes.size
    order.add_level(start, end, has_leaves: false)
    start = end
  }

  order
}

// Gives parents to a run of leaves or branches that have none.
fn Order.add_level(edit self, start: Int, end: Int, has_leaves: Bool) {
  for first in start..end by usual_fill {
    var branch = Branch { has_leaves }
    for child in first..min(first + usual_fill, end) {
      count = if has_leaves { @leaves.nodes[child].total() } else { @branches.nodes[child].total() }
      branch.push(Node(child), count)
    }

    @link_children(@branches.add(branch), from: 0)
  }
}

// Adds a hidden slot, whose number mustn't be in use.
pub inline fn Order.add(edit self, slot: Slot, spot: Spot) {
  (neighbor, step) = match spot {
    :before(other) => (other, 0)
    :after(other) => (other, 1)
  }

  if @leaves.nodes[@leaf_of[neighbor]].size == width { @split_leaf(neighbor) }

  node = @leaf_of[neighbor]
  edit leaf = @leaves.nodes[node]
  at = index_of(leaf.slots, neighbor) + step
  insert_at(edit leaf.slots, leaf.size, at, slot)
  leaf.shown = (leaf.shown & bits_below(at)) | ((leaf.shown & ~bits_below(at)) << 1)
  leaf.size += 1
  @set_leaf(slot, node)
}

// Gives a slot a number that isn't in use, which frees its old one.
pub fn Order.rename(edit self, slot: Slot, to: Slot) {
  node = @leaf_of[slot]
  edit slots = @leaves.nodes[node].slots
  slots[index_of(slots, slot)] = to
  @set_leaf(to, node)
}

fn Order.set_leaf(edit self, slot: Slot, node: Node) {
  if slot >= @leaf_of.size { @leaf_of.grow_to(Int(slot) + 1, 0) }
  @leaf_of[slot] = node
}

// Removes a hidden slot.
pub inline fn Order.remove(edit self, slot: Slot) {
  node = @leaf_of[slot]
  edit leaf = @leaves.nodes[node]
  at = index_of(leaf.slots, slot)
  remove_at(edit leaf.slots, leaf.size, at)
  leaf.shown = (leaf.shown & bits_below(at)) | ((leaf.shown >> 1) & ~bits_below(at))
  leaf.size -= 1

  if leaf.size == 0 {
    @remove_child(leaf.link)
    @leaves.vacant.push(node)
  }
}

// Shows a hidden slot, and returns the position that it gets.
pub inline fn Order.show(edit self, slot: Slot) -> Size {
  @shown += 1
  @set_shown(slot, true)
}

// Hides a shown slot, and returns the position that it had.
pub inline fn Order.hide(edit self, slot: Slot) -> Size {
  @shown -= 1
  @set_shown(slot, false)
}

// How many shown slots come before this one.
pub inline fn Order.position(self, slot: Slot) -> Size {
  leaf = @leaves.nodes[@leaf_of[slot]]
  var position = leaf.shown_before(index_of(leaf.slots, slot)), link = leaf.link
  while link.parent != no_parent {
    position += @branches.nodes[link.parent].shown_before(link.index)
    link = @branches.nodes[link.parent].link
  }

  position
}

// One climb both corrects the counts and adds up those to the left of the slot.
inline fn Order.set_shown(edit self, slot: Slot, is_shown: Bool) -> Size {
  edit leaf = @leaves.nodes[@leaf_of[slot]]
  bit = index_of(leaf.slots, slot)
  leaf.shown ^= u32(1) << bit

  var position = leaf.shown_before(bit), link = leaf.link
  while link.parent != no_parent {
    edit branch = @branches.nodes[link.parent]
    position += branch.shown_before(link.index)

    // This changes every count, so that it's a few vector instructions with no branch to
    // mispredict.
    for k in 0..width {
      step = u32(u32(k) >= link.index)
      if is_shown { branch.through[k] += step } else { branch.through[k] -= step }
    }

    link = branch.link
  }

  position
}

// Splits the full leaf that has this slot. A list that grows at one end is likely to go on doing
// so, so the leaf at that end gets most of the room.
fn Order.split_leaf(edit self, slot: Slot) {
  node = @leaf_of[slot]
  @make_room(@leaves.nodes[node].link.parent)

  kept = if slot == tail { usual_fill } else if slot == head { width - usual_fill } else { half }
  edit left = @leaves.nodes[node]
  var right = Leaf { ..left, size: Fill(width - kept), shown: left.shown >> kept }
  right.slots.copy_items(kept, 0, width - kept)
  left.size = Fill(kept)
  left.shown &= bits_below(kept)

  sibling = @leaves.add(right)
  for moved in right.slots[..width - kept] { @leaf_of[moved] = sibling }
  @add_sibling(right.link, sibling, right.total())
}

// Splits a branch if it's full, which gives half of its children a new parent.
fn Order.make_room(edit self, node: Node) {
  if @branches.nodes[node].size < width { return }

  if @branches.nodes[node].link.parent == no_parent {
    var root = Branch { has_leaves: false }
    root.push(node, @branches.nodes[node].total())
    parent = @branches.add(root)
    @branches.nodes[node].link = Link { parent }
  }

  // allow(may-not-terminate): each call is a level nearer to the root, and the tree is shallow.
  @make_room(@branches.nodes[node].link.parent)

  edit left = @branches.nodes[node]
  var right = Branch { link: left.link, has_leaves: left.has_leaves }
  for k in half..width {
    right.push(left.children[k], left.through[k] - left.through[k - 1])
  }

  for k in half..width { left.through[k] = left.through[half - 1] }
  left.size = half

  sibling = @branches.add(right)
  @link_children(sibling, from: 0)
  @add_sibling(right.link, sibling, right.total())
}

// Adds the new part of a child that was split, which took `count` of its shown slots.
fn Order.add_sibling(edit self, child: Link, sibling: Node, count: u32) {
  edit branch = @branches.nodes[child.parent]
  insert_at(edit branch.children, branch.size, child.index + 1, sibling)
  insert_at(edit branch.through, branch.size, child.index, branch.through[child.index] - count)
  branch.size += 1
  @link_children(child.parent, from: child.index + 1)
}

// Unlinks an empty child, and frees each branch that this leaves empty. The root never is, because
// the head and the tail are below it.
fn Order.remove_child(edit self, child: Link) {
  var link = child
  while @branches.nodes[link.parent].size == 1 {
    @branches.vacant.push(link.parent)
    link = @branches.nodes[link.parent].link
  }

  edit branch = @branches.nodes[link.parent]
  remove_at(edit branch.children, branch.size, link.index)
  remove_at(edit branch.through, branch.size, link.index)
  branch.size -= 1
  @link_children(link.parent, from: link.index)
}

// Tells a branch's children where they now are.
fn Order.link_children(edit self, parent: Node, from: u32) {
  branch = @branches.nodes[parent]
  for index in from..branch.size {
    if branch.has_leaves {
      @leaves.nodes[branch.children[index]].link = Link { parent, index }
    } else {
      @branches.nodes[branch.children[index]].link = Link { parent, index }
    }
  }
}

fn Leaf.shown_before(self, at: Size) -> Int { (@shown & bits_below(at)).count_ones() }

fn Leaf.total(self) -> u32 { u32(@shown.count_ones()) }

fn Branch.shown_before(self, index: u32) -> Int {
  if index == 0 { 0 } else { @through[index - 1] }
}

fn Branch.total(self) -> u32 { @through[width - 1] }

// Adds a last child, which has `count` shown slots.
fn Branch.push(edit self, child: Node, count: u32) {
  @children[@size] = child
  for edit sum in @through[@size..] { sum += count }
  @size += 1
}

fn Pool.add(edit self, node: T) -> Node {
  if @vacant.pop() is some(index) {
    @nodes[index] = node
    return index
  }

  @nodes.push(node)
  Node(@nodes.size - 1)
}

// Comparing every item is faster than stopping at a match, which is a branch that can't be
// predicted. The unused end of a node may have stale copies of an item, so the first match is the
// one to use.
fn index_of(items: [u32; width], item: u32) -> Size {
  var matches: u32 = 0
  for k in 0..width {
    matches |= if items[k] == item { u32(1) << k } else { 0 }
  }

  if matches == 0 { panic("a slot or a node is listed by its parent") }
  matches.trailing_zeros()
}

fn insert_at(edit items: [u32; width], size: Int, at: Int, item: u32) {
  items.copy_items(at, at + 1, size - at)
  items[at] = item
}

fn remove_at(edit items: [u32; width], size: Int, at: Int) {
  items.copy_items(at + 1, at, size - at - 1)
}

fn bits_below(bit: Int) -> u32 { (u32(1) << bit) - 1 }
