// A sequence of slots, each of them shown or hidden, that can say how many shown slots come before
// a given one. That number is the slot's position on the screen.
//
// It's a B+ tree that's always entered from below: a table gives each slot's leaf, and each branch
// counts the shown slots before each of its children. A hidden slot changes no count, so adding or
// removing one usually touches a single leaf.
//
// A node is freed when it's empty, and is never merged with a neighbor. The height is still
// logarithmic in the number of slots ever added, since only a full root adds a level.

part proofs/order, proofs/order_links, proofs/order_tables

import ./limits { too_many_rows }

// A leaf has one bit of a u32 for each slot.
const width = 32
const half = width / 2

// How full a node is left when the list is built, or grows at one end.
const usual_fill = 28

// The caller chooses each slot's number. They should be dense, since they index a table.
pub type Slot = u32

// These two are always the first and last slots, and are never shown. So the tree is never empty,
// and every place in it is next to some slot.
pub const head: Slot = 0
pub const tail: Slot = 1

pub type Spot = before(Slot) | after(Slot)

pub fn Spot.neighbor(self) -> Slot {
  match self {
    :before(slot) | :after(slot) => slot
  }
}

// The spot on the same side of another slot.
pub fn Spot.at(self, slot: Slot) -> Spot {
  if self is :after(_) { :after(slot) } else { :before(slot) }
}

// The same spot, as the slot that's across it would name it.
pub fn Spot.seen_from(self, slot: Slot) -> Spot {
  if self is :after(_) { :before(slot) } else { :after(slot) }
}

// An index into the leaves or the branches.
type Node = u32
type Fill = u32 where it <= width
type Bit = Int where 0 <= it < width

const no_parent: Node = 0xffff_ffff

// Where a node is listed: at this index in its parent's children.
type Link { parent: Node = no_parent, index: u32 = 0 }

// Bit i of `shown` belongs to `slots[i]`.
type Leaf {
  link: Link = Link {},
  size: Fill = 0,
  shown: u32 = 0,
  slots: [Slot; width] = [0; width],
}

// `through[i]` counts the shown slots below children 0 to i. Past the last child, it's the total.
type Branch {
  link: Link = Link {},
  size: Fill = 0,
  has_leaves: Bool,
  through: [u32; width] = [0; width],
  children: [Node; width] = [0; width],
}

// Nodes of one kind, and the indexes of those that can be used again.
type Pool<T: Plain> { nodes: List<T>, vacant: List<Node> = [] }

// The last six fields are only for proofs, and proofs/order.stet says what they mean.
pub type Order {
  leaves: Pool<Leaf>,
  branches: Pool<Branch>,
  leaf_of: List<Node>,
  pub readonly shown: Size,
  ranks: ProofOnly<Table>,
  counts: ProofOnly<Table>,
  starts: ProofOnly<Table>,
  levels: ProofOnly<Table>,
  cuts: ProofOnly<List<Table>>,
  root: ProofOnly<Node>,
}

internal fn Order.new() -> Order { Order.showing(0) }

// Starts with this many shown slots, which are numbered from 2.
internal fn Order.showing(count: Size) -> Order {
  claim result.is_valid() and result.shown == count
  claim every slot: Slot { result.has(slot) == (slot < count + 2) }
  claim every slot: Slot {
    if tail < slot < count + 2 { result.shown_at(slot) == slot - 2 }
  }

  var order = Order.of_leaves(count)
  order.add_level(0, order.leaves.nodes.size, has_leaves: true)
  var start = 0
  while order.branches.nodes.size - start > 1 {
    invariant order.is_forest()
      and order.has_no_empty_leaf(but: -1)
      and order.has_top_row(false, start, order.branches.nodes.size)
    decreases order.branches.nodes.size - start

    end = order.branches.nodes.size
    order.add_level(start, end, has_leaves: false)
    start = end
  }

  order.root = proof_only(Node(start))
  order
}

// The leaves of a new order, with no branches above them yet.
fn Order.of_leaves(count: Size) -> Order {
  claim result.is_forest()
    and result.has_no_empty_leaf(but: -1)
    and result.has_top_row(true, 0, result.leaves.nodes.size)
  claim result.shown == count and result.size() == count + 2 and result.branches.nodes.is_empty()
  claim every slot: Slot { result.rank(slot) == first_rank(slot, count) }
  claim every rank in 0..count + 3 { result.counts.at(rank) == first_count(rank, count) }

  if count + 2 > Slot.max_value() { too_many_rows() }

  // Room that's never written costs no memory, and saves a frame from copying these as they grow.
  var leaves = List<Leaf>(), leaf_of = List<Node>()
  leaves.reserve(3 * count / usual_fill)
  leaf_of.reserve(3 * count)
  leaf_of.grow_to(count + 2, 0)

  for node in 0..(count + 2).ceil_div(usual_fill) {
    invariant leaves.size == node and leaf_of.size == count + 2
    invariant every other, leaf in leaves { leaf.is_first(other * usual_fill, count) }
    invariant every slot, other in leaf_of {
      rank = first_rank(slot, count)
      if rank < node * usual_fill { other == rank / usual_fill }
    }

    leaf = Leaf.first(node * usual_fill, count)
    prove every slot in 0..count + 2 {
      bit = first_rank(slot, count) - node * usual_fill
      leaf.slots[..leaf.size].has(Slot(slot)) == (0 <= bit < usual_fill)
    } by {
      bit = first_rank(slot, count) - node * usual_fill
      prove if 0 <= bit < usual_fill { leaf.slots[bit] == slot }
    }

    point_to(edit leaf_of, leaf.slots[..leaf.size], Node(node))
    leaves.push(leaf)
  }

  Order {
    starts: proof_only(Table { items: range_list(0, leaves.size).map(node => node * usual_fill) }),
    leaves: Pool { nodes: leaves },
    branches: Pool { nodes: [] },
    leaf_of,
    shown: count,
    ranks: proof_only(
      Table { items: range_list(0, count + 2).map(slot => first_rank(slot, count)) }
    ),
    counts: proof_only(
      Table { items: range_list(0, count + 3).map(rank => first_count(rank, count)) }
    ),
    levels: proof_only(Table { items: [] }),
    cuts: proof_only([]),
    root: proof_only(0),
  }
}

// The leaf of a new order that has `start` slots before it.
fn Leaf.first(start: Size, count: Size) -> Leaf {
  proved require start < count + 2 <= Slot.max_value()
  claim result.is_first(start, count)

  var leaf = Leaf { size: Fill(min(usual_fill, count + 2 - start)) }
  for bit in 0..Int(leaf.size) {
    at = start + bit
    slot = if at == 0 { head } else if at > count { tail } else { Slot(at + 1) }
    leaf.slots[bit] = slot
    leaf.shown |= if slot > tail { u32(1) << bit } else { 0 }
  }

  leaf
}

fn point_to(edit leaf_of: [Node], slots: [Slot], node: Node) {
  proved require every slot in slots { slot < leaf_of.size }
  claim every slot: Slot {
    if slot < leaf_of.size {
      leaf_of[slot] == if slots.has(slot) { node } else { (old leaf_of)[slot] }
    }
  }

  for slot in slots { leaf_of[slot] = node }
}

// Gives parents to a run of leaves or branches that have none.
fn Order.add_level(edit self, start: Size, end: Size, has_leaves: Bool) {
  spec made = old @branches.nodes.size
  spec level = (old self).level_of(has_leaves, start)

  proved require @is_forest() and @has_top_row(has_leaves, start, end)
  claim every node: Int { @keeps_node(old self, true, node) }
  claim @is_forest() and @has_top_row(false, made, @branches.nodes.size)
  claim @branches.nodes.size == made + (end - start).ceil_div(usual_fill)

  var first = start
  while first < end {
    invariant @is_forest() and @branches.vacant.is_empty() and start <= first <= end
    invariant first == min(start + (@branches.nodes.size - made) * usual_fill, end)
    invariant @branches.nodes.size == made + (first - start).ceil_div(usual_fill)
    invariant every node in start..end {
      @start_of(has_leaves, node) == (old self).start_of(has_leaves, node)
        and @end_of(has_leaves, node) == (old self).end_of(has_leaves, node)
    }

    invariant @is_row(has_leaves, first, end, level)
      and @is_row(false, made, @branches.nodes.size, level + 1)
    invariant if first > start {
      @cut(made, 0) == 0 and @cut(@branches.nodes.size - 1, width) == @end_of(has_leaves, first - 1)
    }

    invariant every node: Int { @keeps_node(old self, true, node) }
    invariant every node: Int { @levels.at(node) <= level + 1 }
    invariant every is_leaf: Bool, node: Int {
      if @is_orphan(is_leaf, node) {
        (is_leaf == has_leaves and first <= node < end) or (not is_leaf and node >= made)
      }
    }

    next = min(first + usual_fill, end)
    _ = @add_parent(first, next, has_leaves)
    first = next
  }
}

// Gives one parent to a short run of leaves or branches that have none.
fn Order.add_parent(edit self, start: Size, end: Size, has_leaves: Bool) -> Node {
  spec level = (old self).level_of(has_leaves, start)

  proved require @is_forest()
    and start < end <= start + width
    and @is_row(has_leaves, start, end, level)
  claim @is_forest() and @has_new_parent(old self, result, has_leaves, start, end)
  claim if (old @branches).vacant.is_empty() {
    @branches.vacant.is_empty()
      and result == old @branches.nodes.size
      and @branches.nodes.size == result + 1
  }

  spec cuts = @cuts_of_row(has_leaves, start, end)
  prove every k in 0..end - start {
    cuts.at(k) == @start_of(has_leaves, start + k)
      and cuts.at(k + 1) == @end_of(has_leaves, start + k)
      and 0 <= cuts.at(k) <= cuts.at(k + 1) <= @size()
  }

  proof rises(cuts, width)

  var branch = Branch { has_leaves }
  for child in start..end {
    invariant branch.size == child - start
    invariant every k in 0..child - start { branch.children[k] == start + k }
    invariant every k in 0..width {
      branch.through[k] == @counts.at(cuts.at(min(k + 1, child - start))) - @counts.at(cuts.at(0))
    }

    proof if has_leaves { leaf_counts(self, child, width) }
    count = if has_leaves { @leaves.nodes[child].total() } else { @branches.nodes[child].total() }
    prove count == @counts.at(cuts.at(child - start + 1)) - @counts.at(cuts.at(child - start))
    branch.push(Node(child), count)
  }

  parent = @add_branch(branch, proof_only(Level { value: level + 1 }), proof_only(cuts))
  prove every k in 0..end - start {
    @branch(parent).children[k] == start + k
      and (old self).is_used(has_leaves, @branch(parent).children[k])
  }

  prove @branch(parent).link.parent == no_parent
  @link_children(parent, from: 0)
  prove every node in start..end {
    @branch(parent).children[node - start] == node
      and @link_of(has_leaves, node).parent == parent
      and @link_of(has_leaves, node).index == node - start
  }

  prove @has_sound_pools()
  prove @has_sound_leaves()
  prove @has_sound_branches()
  prove @link_of(false, parent).parent == no_parent
  prove @has_new_parent(old self, parent, has_leaves, start, end)
  proof parent_was_added(old self, self, parent, has_leaves, start, end)
  parent
}

// Stores a branch that nothing links to yet.
inline fn Order.add_branch(
  edit self,
  branch: Branch,
  level: ProofOnly<Level>,
  cuts: ProofOnly<Table>,
) -> Node {
  proved require @has_sound_pools() and level.value > 0
  claim @has_sound_pools()
    and result < @branches.nodes.size
    and not (old self).is_used(false, result)
  claim @branches.nodes.size >= old @branches.nodes.size
  claim if (old @branches).vacant.is_empty() {
    @branches.vacant.is_empty()
      and result == old @branches.nodes.size
      and @branches.nodes.size == result + 1
  }

  claim every node: Int {
    identical(@branch(node), if node == result { branch } else { (old self).branch(node) })
  }

  claim every node: Int {
    @levels.at(node) == if node == result { level.value } else { (old @levels).at(node) }
  }

  claim every node: Int, k: Int {
    @cut(node, k) == if node == result { cuts.at(k) } else { (old self).cut(node, k) }
  }

  node = @branches.add(branch)
  @levels = proof_only(@levels.with_item(node, level.value))
  @cuts = proof_only(with_cuts(@cuts, node, cuts))
  node
}

// Adds a hidden slot, whose number mustn't be in use.
internal inline fn Order.add(edit self, slot: Slot, spot: Spot) {
  proved require @is_valid() and not @has(slot) and @has(spot.neighbor()) and spot.is_inside()
  claim @is_valid() and every other: Slot { @shown_at(other) == (old self).shown_at(other) }
  claim every other: Slot {
    (was, rank) =
      ((old self).rank(other), (old self).rank(spot.neighbor()) + Int(spot is :after(_)))
    @rank(other) == if other == slot { rank } else { was + Int(was >= rank) }
  }

  proof is_in_order(self)
  neighbor = spot.neighbor()
  if @leaves.nodes[@leaf_of[neighbor]].size == width { @split_leaf(neighbor) }

  node = @leaf_of[neighbor]
  @insert(slot, node, @index_in(node, neighbor) + Int(spot is :after(_)))
}

// Puts a hidden slot in a leaf that has room for it.
inline fn Order.insert(edit self, slot: Slot, node: Node, at: Size) {
  spec rank = (old @starts).at(node) + at

  proved require @is_tree() and not @has(slot) and @is_used(true, node)
  proved require at <= @leaf(node).size < width and 0 < rank < @size()
  claim @is_tree() and every other: Slot { @shown_at(other) == (old self).shown_at(other) }
  claim every other: Slot {
    was = (old self).rank(other)
    @rank(other) == if other == slot { rank } else { was + Int(was >= rank) }
  }

  // The boundaries after this leaf's start all move up by one.
  spec start = @starts.at(node)
  proof leaves_are_apart(self, node)

  edit leaf = @leaves.nodes[node]
  insert_at(edit leaf.slots, leaf.size, at, slot)
  leaf.shown = with_gap(leaf.shown, at)
  leaf.size += 1
  @set_leaf(slot, node)

  @ranks = proof_only(@ranks.shifted(rank - 1, 1).with_item(slot, rank))
  @counts = proof_only(@counts.with_repeat(rank))
  @starts = proof_only(@starts.shifted(start, 1))
  @cuts = proof_only(shifted_cuts(@cuts, start, 1))
  prove @has_sound_pools()

  prove @has_sound_leaves()

  proof cuts_miss_leaf(old self, node)
  prove @links_up()
}

// Gives a slot a number that isn't in use, which frees its old one.
internal fn Order.rename(edit self, slot: Slot, to: Slot) {
  proved require @is_valid() and @has(slot) and slot > tail and not @has(to)
  claim @is_valid() and @rank(slot) == -1
  claim every other: Slot {
    was = if other == to { slot } else { other }
    other == slot
      or (@rank(other) == (old self).rank(was) and @shown_at(other) == (old self).shown_at(was))
  }

  node = @leaf_of[slot]
  at = @index_in(node, slot)
  @leaves.nodes[node].slots[at] = to
  @set_leaf(to, node)
  @ranks = proof_only(@ranks.with_item(to, @rank(slot)).with_item(slot, -1))
  prove @has_sound_leaves()
}

fn Order.set_leaf(edit self, slot: Slot, node: Node) {
  claim @leaf_of.size == max(old @leaf_of.size, slot + 1) and @leaf_of[slot] == node
  claim every other, was in old @leaf_of { other == slot or @leaf_of[other] == was }

  if slot >= @leaf_of.size { @leaf_of.grow_to(Int(slot) + 1, 0) }
  @leaf_of[slot] = node
}

// Removes a hidden slot.
internal inline fn Order.remove(edit self, slot: Slot) {
  proved require @is_valid() and @has(slot) and slot > tail and @shown_at(slot) < 0
  claim @is_valid() and @is_without(slot, old self)

  node = @leaf_of[slot]
  @take_out(slot, node)
  if @leaves.nodes[node].size == 0 { @remove_leaf(node) }
}

inline fn Order.take_out(edit self, slot: Slot, node: Node) {
  proved require @is_tree() and @has(slot) and slot > tail and @shown_at(slot) < 0
  proved require @leaf_of.get(slot) == node
  claim @is_forest() and @has_one_root() and @is_used(true, node) and @has_no_empty_leaf(but: node)
  claim @is_without(slot, old self)

  spec rank = @rank(slot)
  proof leaves_are_apart(self, node)
  proof ranks_differ(self)

  at = @index_in(node, slot)
  edit leaf = @leaves.nodes[node]
  remove_at(edit leaf.slots, leaf.size, at)
  leaf.shown = without_bit(leaf.shown, at)
  leaf.size -= 1

  @ranks = proof_only(@ranks.shifted(rank, -1).with_item(slot, -1))
  @counts = proof_only(@counts.without(rank))
  @starts = proof_only(@starts.shifted(rank, -1))
  @cuts = proof_only(shifted_cuts(@cuts, rank, -1))
  prove @has_sound_pools()
  prove @has_sound_counts()
  prove @is_sound_leaf(node)
  prove every other: Int {
    if other != node and @is_used(true, other) { @is_sound_leaf(other) }
  }

  prove @has_sound_leaves()
  prove @links_down(Link {})
}

// Shows a hidden slot, and returns the position that it gets.
internal inline fn Order.show(edit self, slot: Slot) -> Size {
  proved require @is_valid() and @has(slot) and slot > tail and @shown_at(slot) < 0
  claim @is_valid() and @shows_one_more(old self, slot, result)

  if @shown >= u32.max_value() { too_many_rows() }
  @set_shown(slot, true)
}

// Hides a shown slot, and returns the position that it had.
internal inline fn Order.hide(edit self, slot: Slot) -> Size {
  proved require @is_valid() and @shown_at(slot) >= 0
  claim @is_valid() and (old self).shows_one_more(self, slot, result)

  @set_shown(slot, false)
}

// How many shown slots come before this one.
internal inline fn Order.position(self, slot: Slot) -> Size {
  proved require @is_valid() and @has(slot)
  claim if @shown_at(slot) >= 0 { result == @shown_at(slot) }
  claim terminates

  node = @leaf_of[slot]
  leaf = @leaves.nodes[node]
  bit = @index_in(node, slot)
  proof leaf_counts(self, node, bit)
  var position = leaf.shown_before(bit), link = leaf.link
  while link.parent != no_parent {
    invariant @has_climbed(link, @rank(slot), position)
    decreases @levels_left(link)

    prove @is_attached(false, link.parent) and @levels.at(link.parent) <= @levels.at(@root)
    position += @branches.nodes[link.parent].shown_before(link.index)
    prove 0 <= @levels_left(@branch(link.parent).link) < @levels_left(link)
    link = @branches.nodes[link.parent].link
  }

  position
}

// The slot that's on the other side of a spot from the one that it names.
internal fn Order.across(self, spot: Spot) -> Slot {
  proved require @is_valid() and @has(spot.neighbor()) and spot.is_inside()
  claim @has(result) and @rank(result) == @rank(spot.neighbor()) + spot.direction()
  claim terminates

  proof is_in_order(self)
  node = @leaf_of[spot.neighbor()]
  is_forward = spot is :after(_)
  at = @index_in(node, spot.neighbor()) + if is_forward { 1 } else { -1 }
  if 0 <= at < @leaves.nodes[node].size { return @leaves.nodes[node].slots[at] }

  leaf = @leaves.nodes[@nearest_leaf(@turning_point(node, is_forward), is_forward)]
  leaf.slots[if is_forward { 0 } else { leaf.size - 1 }]
}

// Climbs from a leaf to the first node that has a sibling on that side, and returns the sibling's
// link.
fn Order.turning_point(self, leaf: Node, is_forward: Bool) -> Link {
  spec edge = if is_forward { @end_of(true, leaf) } else { @start_of(true, leaf) }

  proved require @is_tree() and @is_used(true, leaf) and 0 < edge < @size()
  claim @is_child(result) and @edge_of(result, is_end: not is_forward) == edge
  claim terminates

  prove @is_linked(true, leaf)
  var link = @leaves.nodes[leaf].link
  loop {
    invariant @is_child(link) and @edge_of(link, is_end: is_forward) == edge
    decreases @levels_left(link)

    prove @levels.at(link.parent) <= @levels.at(@root) and link.parent != no_parent
    branch = @branches.nodes[link.parent]
    index = Int(link.index) + if is_forward { 1 } else { -1 }
    if 0 <= index < branch.size { return Link { ..link, index: u32(index) } }

    prove @is_sound_branch(link.parent) and link.parent != @root and @is_linked(false, link.parent)
    prove 0 <= @levels_left(branch.link) < @levels_left(link)
    link = branch.link
  }
}

// The first leaf at or below a child, or else the last.
fn Order.nearest_leaf(self, child: Link, is_first: Bool) -> Node {
  spec edge = @edge_of(child, is_end: not is_first)

  proved require @is_tree() and @is_child(child)
  claim @is_used(true, result)
  claim edge == if is_first { @start_of(true, result) } else { @end_of(true, result) }
  claim terminates

  var link = child
  loop {
    invariant @is_child(link) and @edge_of(link, is_end: not is_first) == edge
    decreases @levels.at(link.parent)

    branch = @branches.nodes[link.parent]
    node = branch.children[link.index]
    prove @is_sound_branch(link.parent) and @link_of(branch.has_leaves, node) == link
    prove @is_linked(branch.has_leaves, node)
    if branch.has_leaves { return node }

    prove @is_sound_branch(node)
    link = Link { parent: node, index: if is_first { 0 } else { @branches.nodes[node].size - 1 } }
  }
}

// Whether one slot comes before another.
internal fn Order.precedes(self, a: Slot, b: Slot) -> Bool {
  proved require @is_valid() and @has(a) and @has(b)
  claim result == (@rank(a) < @rank(b))
  claim terminates

  (leaf_a, leaf_b) = (@leaf_of[a], @leaf_of[b])
  if leaf_a == leaf_b { return @index_in(leaf_a, a) < @index_in(leaf_b, b) }

  // Every leaf is equally deep, so the two climbs meet.
  prove @is_linked(true, leaf_a) and @is_linked(true, leaf_b)
  var link_a = @leaves.nodes[leaf_a].link, link_b = @leaves.nodes[leaf_b].link
  while link_a.parent != link_b.parent {
    invariant @leads_to(link_a, @rank(a)) and @leads_to(link_b, @rank(b)) and link_a != link_b
    invariant @levels.at(link_a.parent) == @levels.at(link_b.parent)
    decreases @levels_left(link_a)

    prove @is_sound_branch(link_a.parent) and @is_sound_branch(link_b.parent)
    prove @is_attached(false, link_a.parent) and @is_attached(false, link_b.parent)
    prove @is_linked(false, link_a.parent) and @is_linked(false, link_b.parent)
    prove @levels.at(@branch(link_a.parent).link.parent) <= @levels.at(@root)
    prove 0 <= @levels_left(@branch(link_a.parent).link) < @levels_left(link_a)
    link_a = @branches.nodes[link_a.parent].link
    link_b = @branches.nodes[link_b.parent].link
  }

  prove @is_sound_branch(link_a.parent)
  link_a.index < link_b.index
}

inline fn Order.set_shown(edit self, slot: Slot, is_shown: Bool) -> Size {
  proved require @is_tree() and @has(slot) and slot > tail and is_shown == (@shown_at(slot) < 0)
  proved require if is_shown { @shown < u32.max_value() }
  claim @is_tree()
  claim if is_shown {
    @shows_one_more(old self, slot, result)
  } else {
    (old self).shows_one_more(self, slot, result)
  }

  spec rank = @rank(slot)
  spec step = if is_shown { 1 } else { -1 }

  node = @leaf_of[slot]
  bit = @index_in(node, slot)
  proof leaf_counts(self, node, bit)
  prove @is_linked(true, node)
  proof leaves_are_apart(self, node)
  proof ranks_differ(self)
  proof is_climbable(self, rank, step)
  edit leaf = @leaves.nodes[node]
  (passed, link) = (leaf.shown_before(bit), leaf.link)
  leaf.shown = with_flipped(leaf.shown, bit)

  position = @climb(link, passed, is_shown, proof_only(Level { value: rank }))
  if is_shown { @shown += 1 } else { @shown -= 1 }
  @counts = proof_only(@counts.raised(rank, step))
  prove every other: Int {
    identical(@branch(other), Branch {
      ..(old self).branch(other),
      through: @branch(other).through,
    })
  }

  prove @has_sound_pools()
  prove @has_sound_counts()
  prove @is_sound_leaf(node)
  prove every other: Int {
    if other != node and @is_used(true, other) { @is_sound_leaf(other) }
  }

  prove @has_sound_leaves()
  prove @has_sound_branches()
  prove @links_up()
  prove @links_down(Link {})
  position
}

// One climb both corrects the counts and adds up those to the left of a slot.
inline fn Order.climb(
  edit self,
  from: Link,
  passed: Int,
  is_shown: Bool,
  slot_rank: ProofOnly<Level>,
) -> Size {
  spec rank = slot_rank.value
  spec step = if is_shown { 1 } else { -1 }

  proved require @can_climb(rank, step)
    and @has_climbed(from, rank, passed)
    and @levels.at(from.parent) == 1
  claim result == @counts.at(rank) and @has_recounted(old self, Link {}, rank, step)

  var position = passed, link = from
  while link.parent != no_parent {
    invariant (old self).has_climbed(link, rank, position)
    invariant @has_recounted(old self, link, rank, step)
    decreases (old self).levels_left(link)

    spec earlier = self
    spec child = link
    prove identical(@branch(link.parent), (old self).branch(link.parent))
      and (old self).is_sound_branch(link.parent)
    prove @covers(link.parent, rank)
    edit branch = @branches.nodes[link.parent]
    position += branch.shown_before(link.index)
    branch.recount(link.index, is_shown)
    link = branch.link
    prove @is_recounted(old self, child.parent, rank, step)
    prove every other: Int {
      other == child.parent or identical(@branch(other), earlier.branch(other))
    }
  }

  position
}

// Splits the full leaf that has this slot. A list that grows at one end is likely to go on doing
// so, so the leaf at that end gets most of the room.
fn Order.split_leaf(edit self, slot: Slot) {
  proved require @is_tree() and @has(slot) and @leaf(@leaf_of[slot]).size == width
  claim @is_tree() and @leaf_of.size == old @leaf_of.size and @leaf(@leaf_of[slot]).size < width

  node = @leaf_of[slot]
  @make_room(@leaves.nodes[node].link.parent)
  prove @keeps_node(old self, true, node) and @branch(@link_of(true, node).parent).size < width

  kept = if slot == tail { usual_fill } else if slot == head { width - usual_fill } else { half }
  @cut_leaf(node, kept)
}

// Moves all but the first `kept` slots of a full leaf to a new one. Their parent has room for it.
fn Order.cut_leaf(edit self, node: Node, kept: Size) {
  proved require @is_tree()
    and @is_used(true, node)
    and @leaf(node).size == width
    and 0 < kept < width
  proved require @branch(@leaf(node).link.parent).size < width
  claim @is_tree() and @leaf_of.size == old @leaf_of.size
  claim every slot: Slot {
    if @has(slot) and (old @leaf_of)[slot] == node { @leaf(@leaf_of[slot]).size < width }
  }

  spec middle = @starts.at(node) + kept
  prove @is_sound_leaf(node)

  edit left = @leaves.nodes[node]
  proof bits_split(left.shown, kept)
  var right = Leaf { ..left, size: Fill(width - kept), shown: left.shown >> kept }
  right.slots.copy_items(kept, 0, width - kept)
  left.size = Fill(kept)
  left.shown &= bits_below(kept)

  sibling = @leaves.add(right)
  prove every k in 0..width - kept { right.slots[k] == (old self).leaf(node).slots[k + kept] }
  prove every slot: Slot {
    right.slots[..width - kept].has(slot)
      == (@has(slot) and @leaf_of[slot] == node and @rank(slot) >= middle)
  } by {
    prove if @has(slot) and @leaf_of[slot] == node and @rank(slot) >= middle {
      right.slots[@rank(slot) - middle] == slot
    }
  }

  point_to(edit @leaf_of, right.slots[..width - kept], sibling)
  @starts = proof_only(@starts.with_item(sibling, middle))
  prove not (old self).is_used(true, sibling)
  prove @has_sound_pools()
  prove @is_sound_leaf(node)
  prove @is_sound_leaf(sibling)
  prove every other: Int {
    if other != node and other != sibling and @is_used(true, other) { @is_sound_leaf(other) }
  }

  prove @has_sound_leaves()
  prove @has_split_leaf(old self, node, sibling)
  proof leaf_was_split(old self, self, node, sibling)
  prove @has_sound_branches()
  proof leaf_counts(self, sibling, width)
  @add_sibling(right.link, sibling, right.total())
  prove @leaf(node).size < width and @leaf(sibling).size < width
}

// Splits a branch if it's full, which gives half of its children a new parent.
fn Order.make_room(edit self, node: Node) {
  proved require @is_tree() and @is_used(false, node)
  claim @is_tree() and @has_room_below(old self, node)
  claim terminates
  decreases if @branch(node).size < width { 0 } else { @levels_left(Link { parent: node }) }

  if @branches.nodes[node].size < width { return }

  if @branches.nodes[node].link.parent == no_parent {
    root = @add_parent(node, Int(node) + 1, has_leaves: false)
    @root = proof_only(root)
    prove @keeps_node(old self, false, node) and @link_of(false, node).parent == root
    prove @is_tree()
  }

  spec rooted = self
  prove @is_linked(false, node) and @keeps_below(old self, (old @levels).at(node))

  // allow(deep-input): each call is a level nearer to the root, and the tree is shallow.
  @make_room(@branches.nodes[node].link.parent)
  prove @keeps_node(rooted, false, node) and @branch(@link_of(false, node).parent).size < width
  proof room_is_above(rooted, self, rooted.branch(node).link.parent)
  spec between = self
  @cut_branch(node)
  proof room_was_made(old self, between, self, node)
}

// Moves half of a full branch's children to a new one. Their parent has room for it.
fn Order.cut_branch(edit self, node: Node) {
  proved require @is_tree() and @is_used(false, node) and @branch(node).size == width
  proved require @branch(node).link.parent != no_parent
    and @branch(@branch(node).link.parent).size < width
  claim @is_tree() and @has_room_below(old self, node)

  sibling = @copy_half(node)
  spec halved = self
  proof branch_was_halved(old self, halved, node, sibling)
  prove (old self).is_linked(false, node)
    and @is_sound_branch(sibling)
    and not @branch(@branch(sibling).link.parent).has_leaves
  @add_sibling(@branches.nodes[sibling].link, sibling, @branches.nodes[sibling].total())
  proof room_is_kept(old self, halved, self, node, sibling)
}

fn Order.copy_half(edit self, node: Node) -> Node {
  proved require @is_tree() and @is_used(false, node) and @branch(node).size == width
  proved require @branch(node).link.parent != no_parent
  claim @has_sound_nodes() and @has_halved(old self, node, result)

  prove @is_sound_branch(node)
  right = @branches.nodes[node].split_off()
  spec cuts = @cuts[node]
  @cuts = proof_only(with_cuts(@cuts, node, cuts.half_from(0)))
  sibling = @add_branch(
    right,
    proof_only(Level { value: @levels.at(node) }),
    proof_only(cuts.half_from(half)),
  )
  prove every k in 0..half {
    (old self).link_of(right.has_leaves, right.children[k])
      == Link { parent: node, index: u32(k + half) }
  }

  prove every k in 0..half {
    (old self).is_used(right.has_leaves, @branch(sibling).children[k])
  }

  @link_children(sibling, from: 0)

  prove every child: Int {
    if (old self).is_used(true, child) {
      @leaf(child).link == (old self).leaf(child).link.halved(node, sibling)
    }
  } by {
    was = (old self).leaf(child).link
    prove (old self).is_attached(true, child)
    prove if was.parent == node and was.index >= half {
      right.has_leaves and @branch(sibling).children[was.index - half] == child
    }
  }

  prove every child: Int {
    if (old self).is_used(false, child) {
      @branch(child).link == (old self).branch(child).link.halved(node, sibling)
    }
  }

  prove @has_sound_pools()
  prove @is_sound_branch(node)
  prove @is_sound_branch(sibling)
  prove @has_sound_branches()
  sibling
}

// Adds the new part of a child that was split, which took `count` of its shown slots.
fn Order.add_sibling(edit self, child: Link, sibling: Node, count: u32) {
  spec are_leaves = (old self).branch(child.parent).has_leaves
  spec middle = (old self).start_of(are_leaves, sibling)

  proved require @awaits_sibling(child, sibling) and @branch(child.parent).size < width
  proved require count == @counts.at(@end_of(are_leaves, sibling)) - @counts.at(middle)
  claim @is_tree()
  claim @has_adopted(old self, child, sibling)

  prove @is_sound_branch(child.parent)

  edit branch = @branches.nodes[child.parent]
  insert_at(edit branch.children, branch.size, child.index + 1, sibling)
  insert_at(edit branch.through, branch.size, child.index, branch.through[child.index] - count)
  branch.size += 1
  @cuts =
    proof_only(with_cuts(@cuts, child.parent, @cuts[child.parent].with_cut(child.index, middle)))
  prove every k in 0..Int(@branch(child.parent).size) {
    node = @branch(child.parent).children[k]
    @is_used(are_leaves, node)
      and if k == child.index + 1 {
        node == sibling
      } else {
        node != sibling
          and @link_of(are_leaves, node).parent == child.parent
          and @link_of(are_leaves, node).index == k - Int(k > child.index)
      }
  }

  @link_children(child.parent, from: child.index + 1)

  prove @branch(child.parent).children[child.index + 1] == sibling
  prove every is_leaf: Bool, node: Int {
    was = (old self).link_of(is_leaf, node)
    is_later = (is_leaf == are_leaves and node == sibling)
      or (was.parent == child.parent and was.index > child.index)
    if @is_used(is_leaf, node) {
      @link_of(is_leaf, node).parent == was.parent
        and @link_of(is_leaf, node).index == was.index + Int(is_later)
    }
  } by {
    was = (old self).link_of(is_leaf, node)
    prove if was.parent == child.parent and was.index > child.index {
      (old self).is_linked(is_leaf, node)
        and is_leaf == are_leaves
        and @branch(child.parent).children[was.index + 1] == node
    }
  }

  prove @has_sound_pools()
  prove @is_sound_branch(child.parent)
  proof sibling_was_adopted(old self, self, child, sibling)
}

// Unlinks an empty leaf, and frees each branch that this leaves empty. The root never is, because
// the head and the tail are below it.
fn Order.remove_leaf(edit self, node: Node) {
  proved require @is_forest() and @has_one_root() and @has_no_empty_leaf(but: node)
  proved require @is_used(true, node) and @leaf(node).size == 0
  claim @is_tree()

  prove @is_linked(true, node)
  var link = @leaves.nodes[node].link
  @leaves.vacant.push(node)
  @starts = proof_only(@starts.with_item(node, -1))
  while @branches.nodes[link.parent].size == 1 {
    invariant @has_gap(link)
    decreases @levels_left(link)

    link = @free_branch(link)
  }

  @close_gap(link)
}

// Frees a branch whose only child has gone, and returns the gap that this leaves.
inline fn Order.free_branch(edit self, gap: Link) -> Link {
  proved require @has_gap(gap) and @branch(gap.parent).size == 1
  claim @has_gap(result) and 0 <= @levels_left(result) < (old self).levels_left(gap)

  prove @is_sound_branch(gap.parent) and @cut(gap.parent, 0) == @cut(gap.parent, width)
  prove gap.parent != @root and @is_linked(false, gap.parent)
  @branches.vacant.push(gap.parent)
  @levels = proof_only(@levels.with_item(gap.parent, -1))
  @branches.nodes[gap.parent].link
}

inline fn Order.close_gap(edit self, gap: Link) {
  proved require @has_gap(gap) and @branch(gap.parent).size != 1
  claim @is_tree()

  spec are_leaves = @branch(gap.parent).has_leaves
  prove @is_sound_branch(gap.parent)

  edit branch = @branches.nodes[gap.parent]
  remove_at(edit branch.children, branch.size, gap.index)
  remove_at(edit branch.through, branch.size, gap.index)
  branch.size -= 1
  @cuts = proof_only(with_cuts(@cuts, gap.parent, @cuts[gap.parent].without_cut(gap.index)))
  prove every k in 0..Int(@branch(gap.parent).size) {
    node = @branch(gap.parent).children[k]
    @is_used(are_leaves, node)
      and @link_of(are_leaves, node).parent == gap.parent
      and @link_of(are_leaves, node).index == k + Int(k >= gap.index)
  }

  @link_children(gap.parent, from: gap.index)

  prove every is_leaf: Bool, node: Int {
    was = (old self).link_of(is_leaf, node)
    if @is_used(is_leaf, node) {
      @link_of(is_leaf, node).parent == was.parent
        and @link_of(is_leaf, node).index
          == was.index - Int(was.parent == gap.parent and was.index > gap.index)
    }
  } by {
    was = (old self).link_of(is_leaf, node)
    prove if @is_used(is_leaf, node) and was.parent == gap.parent and was.index > gap.index {
      @branch(gap.parent).children[was.index - 1] == node
    }
  }

  prove @is_sound_branch(gap.parent)
  proof gap_was_closed(old self, self, gap)
}

// Tells a branch's children where they now are.
fn Order.link_children(edit self, parent: Node, from: u32) {
  proved require parent < @branches.nodes.size and @has_distinct_children(parent)
  claim @has_relinked(old self, parent, from, (old self).branch(parent).size)

  branch = @branches.nodes[parent]
  for index in from..branch.size {
    invariant @has_relinked(old self, parent, from, index)

    if branch.has_leaves {
      @leaves.nodes[branch.children[index]].link = Link { parent, index }
    } else {
      @branches.nodes[branch.children[index]].link = Link { parent, index }
    }
  }
}

// Where a slot is in its leaf.
inline fn Order.index_in(self, node: Node, slot: Slot) -> Bit {
  proved require @has_sound_pools()
    and @has_sound_leaves()
    and @has(slot)
    and @leaf_of.get(slot) == node
  claim result == @rank(slot) - @starts.at(node) and result < @leaf(node).size

  prove @leaf(node).slots[@rank(slot) - @starts.at(node)] == slot and @is_sound_leaf(node)
  index_of(@leaves.nodes[node].slots, slot)
}

fn Leaf.shown_before(self, at: Bit) -> Int { (@shown & bits_below(at)).count_ones() }

fn Leaf.total(self) -> u32 { u32(@shown.count_ones()) }

fn Branch.shown_before(self, index: u32) -> Int {
  proved require index < width

  if index == 0 { 0 } else { @through[index - 1] }
}

fn Branch.total(self) -> u32 { @through[width - 1] }

// Adds a last child, which has `count` shown slots.
fn Branch.push(edit self, child: Node, count: u32) {
  proved require @size < width
    and every k in Int(@size)..width { @through[k] + count <= u32.max_value() }
  claim @size == old @size + 1
  claim every k in 0..width {
    @children[k] == if k == old @size { child } else { (old @children)[k] }
  }

  claim every k in 0..width {
    @through[k] == (old @through)[k] + if k < old @size { 0 } else { count }
  }

  @children[@size] = child
  for edit sum in @through[@size..] { sum += count }
  @size += 1
}

// Counts one more shown slot below a child, or one fewer.
inline fn Branch.recount(edit self, index: u32, is_shown: Bool) {
  proved require every k in Int(index)..width {
    if is_shown { @through[k] < u32.max_value() } else { @through[k] > 0 }
  }

  claim every k in 0..width {
    @through[k] == Int((old @through)[k]) + if k < index { 0 } else if is_shown { 1 } else { -1 }
  }

  // This changes every count, so that it's a few vector instructions with no branch to mispredict.
  for k in 0..width {
    step = u32(u32(k) >= index)
    if is_shown { @through[k] += step } else { @through[k] -= step }
  }
}

// Moves the second half of a full branch's children to a new one.
fn Branch.split_off(edit self) -> Branch {
  proved require every k in half..width { @through[k] >= @through[half - 1] }
  claim @size == half
    and result.size == half
    and result.link == @link
    and result.has_leaves == @has_leaves
  claim every k in 0..half { result.children[k] == @children[k + half] }
  claim every k in 0..width { @through[k] == (old @through)[min(k, half - 1)] }
  claim every k in 0..width {
    result.through[k] == (old @through)[min(k + half, width - 1)] - (old @through)[half - 1]
  }

  var right = Branch { link: @link, size: half, has_leaves: @has_leaves }
  kept = @through[half - 1]
  for k in 0..half { right.children[k] = @children[k + half] }
  for k in 0..width { right.through[k] = @through[min(k + half, width - 1)] - kept }
  for k in half..width { @through[k] = kept }
  @size = half
  right
}

fn Pool.add(edit self, node: T) -> Node {
  proved require every index in @vacant { index < @nodes.size }

  if @vacant.pop() is some(index) {
    @nodes[index] = node
    return index
  }

  if @nodes.size >= no_parent { too_many_rows() }
  @nodes.push(node)
  Node(@nodes.size - 1)
}

// Comparing every item is faster than stopping at a match, which is a branch that can't be
// predicted. The unused end of a node may have stale copies of an item, so the first match is the
// one to use.
fn index_of(items: [u32; width], item: u32) -> Bit {
  proved require items.has(item)
  claim items[result] == item and every k in 0..result { items[k] != item }

  var matches: u32 = 0
  for k in 0..width {
    invariant every j in 0..width { has_bit32(matches, j) == (j < k and items[j] == item) }

    matches |= if items[k] == item { u32(1) << k } else { 0 }
  }

  if matches == 0 { panic("a slot or a node is listed by its parent") }
  matches.trailing_zeros()
}

fn insert_at(edit items: [u32; width], size: Int, at: Int, item: u32) {
  proved require 0 <= at <= size < width
  claim every k in 0..width {
    items[k] == if k == at { item } else { (old items)[k - Int(at < k <= size)] }
  }

  items.copy_items(at, at + 1, size - at)
  items[at] = item
}

fn remove_at(edit items: [u32; width], size: Int, at: Int) {
  proved require 0 <= at < size <= width
  claim every k in 0..width { items[k] == (old items)[k + Int(at <= k < size - 1)] }

  items.copy_items(at + 1, at, size - at - 1)
}

// Inserts a 0, and moves the higher bits up.
inline fn with_gap(bits: u32, at: Bit) -> u32 {
  proved require not has_bit32(bits, width - 1)
  claim every k in 0..width {
    has_bit32(result, k) == (k != at and has_bit32(bits, k - Int(k > at)))
  }

  (bits & bits_below(at)) | ((bits & ~bits_below(at)) << 1)
}

fn without_bit(bits: u32, at: Bit) -> u32 {
  claim every k in 0..width { has_bit32(result, k) == has_bit32(bits, k + Int(k >= at)) }

  (bits & bits_below(at)) | ((bits >> 1) & ~bits_below(at))
}

fn with_flipped(bits: u32, at: Bit) -> u32 {
  claim every k in 0..width { has_bit32(result, k) == (has_bit32(bits, k) != (k == at)) }

  bits ^ (u32(1) << at)
}

fn bits_below(bit: Bit) -> u32 { (u32(1) << bit) - 1 }
