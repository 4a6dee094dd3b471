// What an order means to its callers, and what keeps its tree sound.
//
// A slot's rank is how many slots come before it, whether they're shown or not. Proofs keep the
// `ranks` of the slots, and the `counts` of shown slots below each rank. Every node has a run of
// ranks. A leaf's begins at its item in `starts`, and a branch's is divided among its children at
// its `cuts`. Leaves are at level 0, and each branch is one of the `levels` above its children. A
// slot or a node that isn't in use has -1 for its rank, its start or its level.

part of order

pub spec fn Order.rank(self, slot: Slot) -> Int { @ranks.at(slot) }

pub spec fn Order.has(self, slot: Slot) -> Bool { @rank(slot) >= 0 }

// A slot's position on the screen, or -1 if it isn't shown.
pub spec fn Order.shown_at(self, slot: Slot) -> Int {
  rank = @rank(slot)
  if rank >= 0 and @counts.at(rank + 1) > @counts.at(rank) { @counts.at(rank) } else { -1 }
}

// Whether a spot is between the head and the tail.
pub spec fn Spot.is_inside(self) -> Bool { self != :before(head) and self != :after(tail) }

// Which way a spot lies from the slot that it names.
pub spec fn Spot.direction(self) -> Int {
  if self is :after(_) { 1 } else { -1 }
}

pub spec fn Order.is_valid(self) -> Bool {
  opaque

  @is_tree()
}

// The head and the tail are hidden at the ends, and the shown slots are in the order of their
// ranks.
pub proof fn is_in_order(order: Order) {
  require order.is_valid()
  claim order.rank(head) == 0
    and order.has(tail)
    and order.shown_at(head) < 0
    and order.shown_at(tail) < 0
  claim every slot: Slot {
    order.rank(slot) <= order.rank(tail) and -1 <= order.shown_at(slot) < order.shown
  }

  claim every a: Slot, b: Slot {
    if order.has(a) and order.rank(a) == order.rank(b) { a == b }
  }

  claim every a: Slot, b: Slot {
    if order.shown_at(a) >= 0 and order.shown_at(b) >= 0 {
      (order.rank(a) < order.rank(b)) == (order.shown_at(a) < order.shown_at(b))
    }
  }

  ranks_differ(order)
}

// Whether the only difference from `fewer` is that this slot is shown, at this position.
pub spec fn Order.shows_one_more(self, fewer: Order, slot: Slot, position: Int) -> Bool {
  @shown == fewer.shown + 1
    and @shown_at(slot) == position
    and fewer.shown_at(slot) < 0
    and (every other: Slot { @rank(other) == fewer.rank(other) })
    and every other: Slot {
      was = fewer.shown_at(other)
      other == slot or @shown_at(other) == was + Int(was >= position)
    }
}

pub spec fn Order.is_without(self, slot: Slot, before: Order) -> Bool {
  (every other: Slot { @shown_at(other) == before.shown_at(other) }) and every other: Slot {
    was = before.rank(other)
    @rank(other) == if other == slot { -1 } else { was - Int(was > before.rank(slot)) }
  }
}

spec fn Order.size(self) -> Int { @counts.items.size - 1 }

spec fn Order.leaf(self, node: Int) -> Leaf { leaf_in(@leaves.nodes, node) }

spec fn leaf_in(nodes: [Leaf], node: Int) -> Leaf {
  opaque

  if 0 <= node < nodes.size { nodes[node] } else { no_leaf() }
}

spec fn no_leaf() -> Leaf {
  opaque

  Leaf {}
}

spec fn Order.branch(self, node: Int) -> Branch { branch_in(@branches.nodes, node) }

spec fn branch_in(nodes: [Branch], node: Int) -> Branch {
  opaque

  if 0 <= node < nodes.size { nodes[node] } else { no_branch() }
}

spec fn no_branch() -> Branch {
  opaque

  Branch { has_leaves: false }
}

spec fn Order.cut(self, node: Int, k: Int) -> Int { cut_of(@cuts, node, k) }

spec fn Order.is_used(self, is_leaf: Bool, node: Int) -> Bool {
  if is_leaf { @starts.at(node) >= 0 } else { @levels.at(node) > 0 }
}

spec fn Order.level_of(self, is_leaf: Bool, node: Int) -> Int {
  if is_leaf { 0 } else { @levels.at(node) }
}

spec fn Order.link_of(self, is_leaf: Bool, node: Int) -> Link {
  if is_leaf { @leaf(node).link } else { @branch(node).link }
}

spec fn Order.start_of(self, is_leaf: Bool, node: Int) -> Int {
  if is_leaf { @starts.at(node) } else { @cut(node, 0) }
}

spec fn Order.end_of(self, is_leaf: Bool, node: Int) -> Int {
  if is_leaf { @starts.at(node) + @leaf(node).size } else { @cut(node, width) }
}

spec fn Order.is_orphan(self, is_leaf: Bool, node: Int) -> Bool {
  @is_used(is_leaf, node) and @link_of(is_leaf, node).parent == no_parent
}

spec fn Order.covers(self, node: Int, rank: Int) -> Bool {
  @is_used(false, node) and @cut(node, 0) <= rank < @cut(node, width)
}

spec fn Order.is_tree(self) -> Bool {
  @is_forest() and @has_one_root() and @has_no_empty_leaf(but: -1)
}

spec fn Order.is_forest(self) -> Bool {
  @has_sound_nodes() and @links_up() and @links_down(Link {})
}

spec fn Order.has_sound_nodes(self) -> Bool {
  @has_sound_pools() and @has_sound_counts() and @has_sound_leaves() and @has_sound_branches()
}

// No node that's in use is vacant, and none is vacant twice.
spec fn Order.has_sound_pools(self) -> Bool {
  @leaves.nodes.size <= no_parent
    and @branches.nodes.size <= no_parent
    and @cuts.size == @branches.nodes.size
    and (every node: Int {
      if @is_used(true, node) { 0 <= node < @leaves.nodes.size }
    })
    and (every node: Int {
      if @is_used(false, node) { 0 <= node < @branches.nodes.size }
    })
    and (every node in @leaves.vacant { node < @leaves.nodes.size and not @is_used(true, node) })
    and (every node in @branches.vacant {
      node < @branches.nodes.size and not @is_used(false, node)
    })
    and has_no_repeats(@leaves.vacant)
    and has_no_repeats(@branches.vacant)
}

spec fn has_no_repeats(nodes: [Node]) -> Bool {
  every j in 0..nodes.size {
    every i in 0..j { nodes[i] != nodes[j] }
  }
}

spec fn Order.has_sound_counts(self) -> Bool {
  @size() >= 2
    and @rank(head) == 0
    and @rank(tail) == @size() - 1
    and @counts.at(0) == 0
    and @counts.at(1) == 0
    and @counts.at(@size() - 1) == @shown
    and @counts.at(@size()) == @shown
    and @shown <= u32.max_value()
    and every j in 0..@size() + 1 {
      every i in 0..j { @counts.at(i) <= @counts.at(j) }
    }
}

// Each slot is in the leaf that `leaf_of` says.
spec fn Order.has_sound_leaves(self) -> Bool {
  (every node: Int {
    if @is_used(true, node) { @is_sound_leaf(node) }
  })
    and every slot: Slot {
      if @has(slot) {
        @leaf_of.get(slot) is some(node)
          and 0 <= @starts.at(node) <= @rank(slot) < @end_of(true, node)
          and @leaf(node).slots[@rank(slot) - @starts.at(node)] == slot
      }
    }
}

spec fn Order.is_sound_leaf(self, node: Int) -> Bool {
  (leaf, start) = (@leaf(node), @starts.at(node))
  start + leaf.size <= @size()
    and (every k in 0..Int(leaf.size) {
      @rank(leaf.slots[k]) == start + k
        and @leaf_of.get(leaf.slots[k]) is some(home)
        and home == node
    })
    and (every k in Int(leaf.size)..width { not has_bit32(leaf.shown, k) })
    and every k in 0..Int(leaf.size) {
      @counts.at(start + k + 1) == @counts.at(start + k) + Int(has_bit32(leaf.shown, k))
    }
}

spec fn Order.has_sound_branches(self) -> Bool {
  every node: Int {
    if @is_used(false, node) { @is_sound_branch(node) }
  }
}

spec fn Order.is_sound_branch(self, node: Int) -> Bool {
  branch = @branch(node)
  branch.has_leaves == (@levels.at(node) == 1)
    and branch.size > 0
    and (every k in 0..width + 1 { 0 <= @cut(node, k) <= @size() })
    and (every j in 0..width + 1 {
      every i in 0..j { @cut(node, i) <= @cut(node, j) }
    })
    and (every k in Int(branch.size)..width { @cut(node, k) == @cut(node, width) })
    and every k in 0..width {
      branch.through[k] == @counts.at(@cut(node, k + 1)) - @counts.at(@cut(node, 0))
    }
}

spec fn Order.links_up(self) -> Bool {
  (every node: Int { @is_attached(true, node) }) and every node: Int { @is_attached(false, node) }
}

spec fn Order.is_attached(self, is_leaf: Bool, node: Int) -> Bool {
  not @is_used(is_leaf, node) or @is_orphan(is_leaf, node) or @is_linked(is_leaf, node)
}

// Whether a node's parent lists it where it says, with the ranks that it has.
spec fn Order.is_linked(self, is_leaf: Bool, node: Int) -> Bool {
  Link { parent, index } = @link_of(is_leaf, node)
  @levels.at(parent) == @level_of(is_leaf, node) + 1
    and index < @branch(parent).size
    and @branch(parent).children[index] == node
    and @cut(parent, index) == @start_of(is_leaf, node)
    and @cut(parent, index + 1) == @end_of(is_leaf, node)
}

// Each child is in use and links back, apart from one that has left a gap.
spec fn Order.links_down(self, gap: Link) -> Bool {
  every parent: Node, index: u32 {
    branch = @branch(parent)
    if @is_used(false, parent)
        and index < branch.size
        and (parent != gap.parent or index != gap.index) {
      @is_used(branch.has_leaves, branch.children[index])
        and @link_of(branch.has_leaves, branch.children[index]) == Link { parent, index }
    }
  }
}

spec fn Order.has_one_root(self) -> Bool {
  @is_orphan(false, @root)
    and @cut(@root, 0) == 0
    and @cut(@root, width) == @size()
    and (every node: Int { @levels.at(node) <= @levels.at(@root) })
    and (every node: Int { not @is_orphan(true, node) })
    and every node: Int {
      if @is_orphan(false, node) { node == @root }
    }
}

spec fn Order.has_no_empty_leaf(self, but: Int) -> Bool {
  every node: Int {
    if @is_used(true, node) and node != but { @leaf(node).size > 0 }
  }
}

// Whether this is a tree, except that an empty child has been freed and its parent still lists it.
spec fn Order.has_gap(self, gap: Link) -> Bool {
  @has_sound_nodes()
    and @links_up()
    and @links_down(gap)
    and @has_one_root()
    and @has_no_empty_leaf(but: -1)
    and @is_used(false, gap.parent)
    and gap.index < @branch(gap.parent).size
    and @cut(gap.parent, gap.index) == @cut(gap.parent, gap.index + 1)
    and every is_leaf: Bool, node: Int {
      if @is_used(is_leaf, node) { @link_of(is_leaf, node) != gap }
    }
}

// Whether this is a tree, except that a child has been split and its parent hasn't been told.
spec fn Order.awaits_sibling(self, link: Link, sibling: Node) -> Bool {
  @has_sound_nodes()
    and @links_down(Link {})
    and @has_one_root()
    and @has_no_empty_leaf(but: -1)
    and @has_split_child(link, sibling)
}

spec fn Order.has_split_child(self, link: Link, sibling: Node) -> Bool {
  parent = @branch(link.parent)
  if link.index >= parent.size { return false }

  (are_leaves, child) = (parent.has_leaves, parent.children[link.index])
  @is_used(false, link.parent)
    and @is_used(are_leaves, sibling)
    and sibling != child
    and @link_of(are_leaves, sibling) == link
    and @level_of(are_leaves, child) == @levels.at(link.parent) - 1
    and @level_of(are_leaves, sibling) == @levels.at(link.parent) - 1
    and @cut(link.parent, link.index) == @start_of(are_leaves, child)
    and @end_of(are_leaves, child) == @start_of(are_leaves, sibling)
    and @end_of(are_leaves, sibling) == @cut(link.parent, link.index + 1)
    and every is_leaf: Bool, node: Int {
      if @is_used(is_leaf, node)
          and not (is_leaf == are_leaves and (node == child or node == sibling)) {
        @is_orphan(is_leaf, node) or @is_linked(is_leaf, node)
      }
    }
}

// Whether a node is as it was, apart from its link.
spec fn Order.keeps_node(self, before: Order, is_leaf: Bool, node: Int) -> Bool {
  @is_used(is_leaf, node) == before.is_used(is_leaf, node)
    and @level_of(is_leaf, node) == before.level_of(is_leaf, node)
    and @start_of(is_leaf, node) == before.start_of(is_leaf, node)
    and @end_of(is_leaf, node) == before.end_of(is_leaf, node)
    and (is_leaf or @branch(node).size == before.branch(node).size)
}

// Whether each child of a branch now has a parent with room, and nothing lower has changed.
spec fn Order.has_room_below(self, before: Order, branch: Node) -> Bool {
  every is_leaf: Bool, node: Int {
    (was, parent) = (before.link_of(is_leaf, node).parent, @link_of(is_leaf, node).parent)
    if before.is_used(is_leaf, node) and before.level_of(is_leaf, node) < before.levels.at(branch) {
      @keeps_node(before, is_leaf, node)
        and if was == branch {
          parent != no_parent and @branch(parent).size < width
        } else {
          parent == was
        }
    }
  }
}

spec fn Order.has_distinct_children(self, parent: Node) -> Bool {
  branch = @branch(parent)
  limit = if branch.has_leaves { @leaves.nodes.size } else { @branches.nodes.size }
  every j in 0..Int(branch.size) {
    branch.children[j] < limit and every i in 0..j { branch.children[i] != branch.children[j] }
  }
}

// Whether the only change is that these children of a branch now link back to it.
spec fn Order.has_relinked(self, before: Order, parent: Node, from: u32, to: u32) -> Bool {
  branch = before.branch(parent)
  @leaves.nodes.size == before.leaves.nodes.size
    and @branches.nodes.size == before.branches.nodes.size
    and (every node: Int {
      identical(@leaf(node), Leaf { ..before.leaf(node), link: @leaf(node).link })
    })
    and (every node: Int {
      identical(@branch(node), Branch { ..before.branch(node), link: @branch(node).link })
    })
    and (every index: u32 {
      if from <= index < min(to, width) {
        @link_of(branch.has_leaves, branch.children[index]) == Link { parent, index }
      }
    })
    and (every node: Int {
      @leaf(node).link == before.leaf(node).link
        or (branch.has_leaves and branch.lists(node, @leaf(node).link, parent, from, to))
    })
    and every node: Int {
      @branch(node).link == before.branch(node).link
        or (not branch.has_leaves and branch.lists(node, @branch(node).link, parent, from, to))
    }
}

spec fn Branch.lists(self, node: Int, link: Link, parent: Node, from: u32, to: u32) -> Bool {
  link.parent == parent and from <= link.index < min(to, width) and @children[link.index] == node
}

// Whether a climb from this rank has got to `link`, and counted the shown slots that it has passed.
spec fn Order.has_climbed(self, link: Link, rank: Int, position: Int) -> Bool {
  if link.parent == no_parent { return position == @counts.at(rank) }

  @is_used(false, link.parent)
    and link.index < @branch(link.parent).size
    and @cut(link.parent, link.index) <= rank < @cut(link.parent, link.index + 1)
    and position == @counts.at(rank) - @counts.at(@cut(link.parent, link.index))
}

spec fn Order.is_child(self, link: Link) -> Bool {
  @is_used(false, link.parent) and link.index < @branch(link.parent).size
}

// Where a child's run of ranks starts or ends.
spec fn Order.edge_of(self, link: Link, is_end: Bool) -> Int {
  @cut(link.parent, link.index + Int(is_end))
}

spec fn Order.leads_to(self, link: Link, rank: Int) -> Bool {
  @is_child(link) and @edge_of(link, is_end: false) <= rank < @edge_of(link, is_end: true)
}

spec fn Order.levels_left(self, link: Link) -> Int {
  if link.parent == no_parent { 0 } else { @levels.at(@root) + 1 - @levels.at(link.parent) }
}

// What a climb needs of the branches, to change the count at a rank by `step`.
spec fn Order.can_climb(self, rank: Int, step: Int) -> Bool {
  @has_sound_branches()
    and @has_sound_counts()
    and 0 <= rank < @size()
    and @counts.at(rank + 1) + step >= @counts.at(rank)
    and @shown + step <= u32.max_value()
    and (every node: Int {
      if @is_used(false, node) {
        0 <= node < @branches.nodes.size <= no_parent and @levels.at(node) <= @levels.at(@root)
      }
    })
    and (every node: Int {
      if @covers(node, rank) {
        if @is_orphan(false, node) {
          node == @root and @cut(node, 0) == 0
        } else {
          @is_linked(false, node)
        }
      }
    })
    and every a: Int, b: Int {
      if @covers(a, rank) and @covers(b, rank) and @levels.at(a) == @levels.at(b) { a == b }
    }
}

// Whether the branches that have changed are those below `link` that cover a rank.
spec fn Order.has_recounted(self, before: Order, link: Link, rank: Int, step: Int) -> Bool {
  @branches.nodes.size == before.branches.nodes.size and every node: Int {
    is_done = link.parent == no_parent or @levels.at(node) < @levels.at(link.parent)
    if is_done and @covers(node, rank) {
      @is_recounted(before, node, rank, step)
    } else {
      identical(@branch(node), before.branch(node))
    }
  }
}

spec fn Order.is_recounted(self, before: Order, node: Int, rank: Int, step: Int) -> Bool {
  (was, now) = (before.branch(node), @branch(node))
  identical(now, Branch { ..was, through: now.through }) and every k in 0..width {
    now.through[k] == was.through[k] + if rank < @cut(node, k + 1) { step } else { 0 }
  }
}

// The ranks and counts that an order starts with.
spec fn first_rank(slot: Int, count: Int) -> Int {
  if slot == head {
    0
  } else if slot == tail {
    count + 1
  } else if slot < count + 2 {
    slot - 1
  } else {
    -1
  }
}

spec fn first_count(rank: Int, count: Int) -> Int { min(max(rank - 1, 0), count) }

spec fn Leaf.is_first(self, start: Int, count: Int) -> Bool {
  @link.parent == no_parent
    and @size == min(usual_fill, count + 2 - start)
    and (every k in 0..Int(@size) { first_rank(@slots[k], count) == start + k })
    and every k in 0..width {
      has_bit32(@shown, k) == (k < @size and 0 < start + k <= count)
    }
}

// Whether these nodes have no parents, and each one's ranks follow the last one's.
spec fn Order.is_row(self, are_leaves: Bool, start: Int, end: Int, level: Int) -> Bool {
  (every node in start..end {
    @is_orphan(are_leaves, node) and @level_of(are_leaves, node) == level
  })
    and every node in start..end {
      every next in start..end {
        if next == node + 1 { @end_of(are_leaves, node) == @start_of(are_leaves, next) }
      }
    }
}

// Whether these nodes are the top level of a tree that's still being built.
spec fn Order.has_top_row(self, are_leaves: Bool, start: Int, end: Int) -> Bool {
  level = @level_of(are_leaves, start)
  0 <= start < end
    and (are_leaves or end <= @branches.nodes.size)
    and @branches.vacant.is_empty()
    and @is_row(are_leaves, start, end, level)
    and @start_of(are_leaves, start) == 0
    and @end_of(are_leaves, end - 1) == @size()
    and (every node: Int { @levels.at(node) <= level })
    and every is_leaf: Bool, node: Int {
      if @is_orphan(is_leaf, node) { is_leaf == are_leaves and start <= node < end }
    }
}

spec fn Order.cuts_of_row(self, are_leaves: Bool, start: Int, end: Int) -> Table {
  opaque

  claim every k in 0..width + 1 {
    result.at(k)
      == if start + k < end {
        @start_of(are_leaves, start + k)
      } else {
        @end_of(are_leaves, end - 1)
      }
  }

  Table {
    items: range_list(0, width + 1).map(k => if start + k < end {
      @start_of(are_leaves, start + k)
    } else {
      @end_of(are_leaves, end - 1)
    }),
  }
}

// A leaf's bits add up to the counts.
proof fn leaf_counts(order: Order, node: Int, bit: Int) {
  spec start = order.starts.at(node)
  spec leaf = order.leaf(node)

  require order.is_sound_leaf(node), 0 <= bit <= width

  claim ones_below(leaf.shown, bit)
    == order.counts.at(start + min(bit, leaf.size)) - order.counts.at(start)

  if bit > 0 {
    leaf_counts(order, node, bit - 1)
    one_more_bit(leaf.shown, bit - 1)
  }
}

// Only one branch on each level covers a rank.
proof fn is_alone(order: Order, node: Node, rank: Int) {
  require order.is_tree(), order.covers(node, rank)
  claim every other: Int {
    if order.covers(other, rank) and order.levels.at(other) == order.levels.at(node) {
      other == node
    }
  }

  decreases order.levels.at(order.root) - order.levels.at(node)

  if node != order.root { is_alone(order, order.branch(node).link.parent, rank) }
}

proof fn leaves_are_apart(order: Order, node: Node) {
  require order.is_tree(), order.is_used(true, node)
  claim every other: Int {
    if order.is_used(true, other) and other != node {
      order.end_of(true, other) <= order.starts.at(node)
        or order.end_of(true, node) <= order.starts.at(other)
    }
  } by {
    rank = max(order.starts.at(node), order.starts.at(other))
    is_alone(order, order.leaf(node).link.parent, rank)
  }
}

proof fn ranks_differ(order: Order) {
  require order.is_tree()
  claim every a: Slot, b: Slot {
    if order.has(a) and order.rank(a) == order.rank(b) { a == b }
  } by {
    leaves_are_apart(order, order.leaf_of[a])
  }
}

// Each cut is where some leaf starts or ends, so none is inside a leaf.
proof fn cuts_miss_leaf(order: Order, leaf: Node) {
  spec start = order.starts.at(leaf)
  spec end = order.end_of(true, leaf)

  require order.is_tree(), order.is_used(true, leaf)

  claim every node: Int {
    if order.is_used(false, node) { order.misses(node, start, end) }
  } by {
    cuts_miss_run(order, true, leaf, start, end, Node(node))
  }
}

spec fn Order.misses(self, node: Int, start: Int, end: Int) -> Bool {
  every k in 0..width + 1 { @cut(node, k) <= start or end <= @cut(node, k) }
}

proof fn cuts_miss_run(order: Order, is_leaf: Bool, owner: Node, start: Int, end: Int, node: Node) {
  require order.is_tree(),
    order.is_used(is_leaf, owner),
    order.level_of(is_leaf, owner) < order.levels.at(node)
  require order.start_of(is_leaf, owner) <= start < end <= order.end_of(is_leaf, owner)
  claim order.misses(node, start, end)
  decreases order.levels.at(node) - order.level_of(is_leaf, owner)

  prove order.is_linked(is_leaf, owner)

  parent = order.link_of(is_leaf, owner).parent
  prove order.is_sound_branch(parent) and order.is_sound_branch(node)
  rank = if start < order.cut(node, 0) { order.cut(node, 0) } else { start }
  if order.levels.at(parent) < order.levels.at(node) {
    cuts_miss_run(order, false, parent, start, end, node)
  } else if rank < end {
    is_alone(order, parent, rank)
    has_ranks(order, false, node)
  }
}

proof fn has_ranks(order: Order, is_leaf: Bool, node: Int) {
  require order.is_tree(), order.is_used(is_leaf, node)
  claim order.start_of(is_leaf, node) < order.end_of(is_leaf, node)
  decreases order.level_of(is_leaf, node)

  if not is_leaf {
    branch = order.branch(node)
    has_ranks(order, branch.has_leaves, branch.children[0])
  }
}

proof fn is_climbable(order: Order, rank: Int, step: Int) {
  require order.is_tree(), 0 <= rank < order.size(), order.shown + step <= u32.max_value()
  require order.counts.at(rank + 1) + step >= order.counts.at(rank)
  claim order.can_climb(rank, step)

  prove every a: Int, b: Int {
    if order.covers(a, rank)
        and order.covers(b, rank)
        and order.levels.at(a) == order.levels.at(b) {
      a == b
    }
  } by {
    is_alone(order, Node(a), rank)
  }
}
