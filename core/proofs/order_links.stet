// The four ways in which the tree's shape changes, and why its links are still sound after each.

part of order

// Whether only links have changed, apart from in these two branches.
spec fn Order.keeps_all_but(self, before: Order, a: Int, b: Int) -> Bool {
  identical(@starts, before.starts)
    and (every node: Int { @leaf(node).size == before.leaf(node).size })
    and (every node: Int, k: Int {
      node == a or node == b or @cut(node, k) == before.cut(node, k)
    })
    and (every node: Int {
      node == a or node == b or @levels.at(node) == before.levels.at(node)
    })
    and every node: Int {
      node == a
        or node == b
        or identical(@branch(node), Branch { ..before.branch(node), link: @branch(node).link })
    }
}

spec fn Order.has_closed(self, before: Order, gap: Link) -> Bool {
  (was, now) = (before.branch(gap.parent), @branch(gap.parent))
  @keeps_all_but(before, gap.parent, gap.parent)
    and identical(@levels, before.levels)
    and now.size == was.size - 1
    and now.has_leaves == was.has_leaves
    and (every k in 0..Int(now.size) { now.children[k] == was.children[k + Int(k >= gap.index)] })
    and (every k in 0..width + 1 {
      @cut(gap.parent, k) == before.cut(gap.parent, k + Int(gap.index < k < width))
    })
    and every is_leaf: Bool, node: Int {
      (link, new) = (before.link_of(is_leaf, node), @link_of(is_leaf, node))
      if @is_used(is_leaf, node) {
        new.parent == link.parent
          and new.index == link.index - Int(link.parent == gap.parent and link.index > gap.index)
      }
    }
}

proof fn gap_was_closed(before: Order, after: Order, gap: Link) {
  require before.has_gap(gap), after.has_closed(before, gap)
  require after.root == before.root, after.size() == before.size()
  claim after.links_up()
  claim after.links_down(Link {})
  claim after.has_one_root()
  claim after.has_no_empty_leaf(but: -1)
}

spec fn Order.has_adopted(self, before: Order, child: Link, sibling: Node) -> Bool {
  (was, now) = (before.branch(child.parent), @branch(child.parent))
  @keeps_all_but(before, child.parent, child.parent)
    and identical(@levels, before.levels)
    and now.size == was.size + 1
    and now.has_leaves == was.has_leaves
    and (every k in 0..Int(now.size) {
      now.children[k]
        == if k == child.index + 1 { sibling } else { was.children[k - Int(k > child.index)] }
    })
    and (every k in 0..width + 1 {
      @cut(child.parent, k)
        == if k == child.index + 1 {
          before.start_of(was.has_leaves, sibling)
        } else {
          before.cut(child.parent, k - Int(k > child.index))
        }
    })
    and every is_leaf: Bool, node: Int {
      (link, new) = (before.link_of(is_leaf, node), @link_of(is_leaf, node))
      is_later = (is_leaf == was.has_leaves and node == sibling)
        or (link.parent == child.parent and link.index > child.index)
      if @is_used(is_leaf, node) {
        new.parent == link.parent and new.index == link.index + Int(is_later)
      }
    }
}

proof fn sibling_was_adopted(before: Order, after: Order, child: Link, sibling: Node) {
  require before.awaits_sibling(child, sibling), after.has_adopted(before, child, sibling)
  require after.root == before.root, after.size() == before.size()
  claim after.links_up()
  claim after.links_down(Link {})
  claim after.has_one_root()
  claim after.has_no_empty_leaf(but: -1)

  parent = before.branch(child.parent)
  prove before.is_sound_branch(child.parent)
  prove after.cut(child.parent, width) == before.cut(child.parent, width)
  prove before.link_of(parent.has_leaves, parent.children[child.index]) == child
}

spec fn Order.has_halved(self, before: Order, full: Node, sibling: Node) -> Bool {
  (was, left, right) = (before.branch(full), @branch(full), @branch(sibling))
  @keeps_all_but(before, full, sibling)
    and not before.is_used(false, sibling)
    and @levels.at(full) == before.levels.at(full)
    and @levels.at(sibling) == before.levels.at(full)
    and left.size == half
    and right.size == half
    and left.has_leaves == was.has_leaves
    and right.has_leaves == was.has_leaves
    and right.link == was.link
    and (every k in 0..half { left.children[k] == was.children[k] })
    and (every k in 0..half { right.children[k] == was.children[k + half] })
    and (every k in 0..width + 1 { @cut(full, k) == before.cut(full, min(k, half)) })
    and (every k in 0..width + 1 { @cut(sibling, k) == before.cut(full, half + min(k, half)) })
    and (every node: Int {
      if before.is_used(true, node) {
        @leaf(node).link == before.leaf(node).link.halved(full, sibling)
      }
    })
    and every node: Int {
      if before.is_used(false, node) {
        @branch(node).link == before.branch(node).link.halved(full, sibling)
      }
    }
}

spec fn Link.halved(self, full: Node, sibling: Node) -> Link {
  if @parent == full and @index >= half {
    Link { parent: sibling, index: @index - half }
  } else {
    self
  }
}

proof fn branch_was_halved(before: Order, after: Order, full: Node, sibling: Node) {
  spec link = before.branch(full).link

  require before.is_tree(),
    before.is_used(false, full),
    before.branch(full).size == width,
    link.parent != no_parent
  require sibling != no_parent,
    after.has_halved(before, full, sibling),
    after.root == before.root,
    after.size() == before.size()

  claim after.links_down(Link {})
  claim after.has_one_root()
  claim after.has_no_empty_leaf(but: -1)
  claim after.has_split_child(link, sibling)
  claim after.branch(link.parent).size == before.branch(link.parent).size

  prove before.is_linked(false, full)
}

proof fn leaf_was_split(before: Order, after: Order, full: Node, sibling: Node) {
  require before.is_tree(), before.is_used(true, full), after.has_split_leaf(before, full, sibling)
  claim after.links_down(Link {})
  claim after.has_one_root()
  claim after.has_no_empty_leaf(but: -1)
  claim after.has_split_child(before.leaf(full).link, sibling)

  prove before.is_linked(true, full) and before.is_sound_branch(before.leaf(full).link.parent)
}

spec fn Order.has_split_leaf(self, before: Order, full: Node, sibling: Node) -> Bool {
  (was, left, right) = (before.leaf(full), @leaf(full), @leaf(sibling))
  identical(self, Order { ..before, leaves: @leaves, leaf_of: @leaf_of, starts: @starts })
    and not before.is_used(true, sibling)
    and identical(@starts, before.starts.with_item(sibling, before.starts.at(full) + left.size))
    and left.link == was.link
    and right.link == was.link
    and left.size > 0
    and right.size > 0
    and left.size + right.size == was.size
    and every node: Int {
      node == full or node == sibling or identical(@leaf(node), before.leaf(node))
    }
}

spec fn Order.has_new_parent(
  self,
  before: Order,
  parent: Node,
  are_leaves: Bool,
  start: Int,
  end: Int,
) -> Bool {
  branch = @branch(parent)
  @keeps_all_but(before, parent, parent)
    and not before.is_used(false, parent)
    and @levels.at(parent) == before.level_of(are_leaves, start) + 1
    and branch.size == end - start
    and branch.has_leaves == are_leaves
    and branch.link.parent == no_parent
    and (every k in 0..Int(branch.size) { branch.children[k] == start + k })
    and (every k in 0..width + 1 {
      @cut(parent, k) == before.cuts_of_row(are_leaves, start, end).at(k)
    })
    and every is_leaf: Bool, node: Int {
      link = @link_of(is_leaf, node)
      if is_leaf == are_leaves and start <= node < end {
        link.parent == parent and link.index == node - start
      } else if is_leaf or node != parent {
        link == before.link_of(is_leaf, node)
      } else {
        true
      }
    }
}

proof fn parent_was_added(
  before: Order,
  after: Order,
  parent: Node,
  are_leaves: Bool,
  start: Int,
  end: Int,
) {
  require before.is_forest(),
    start < end,
    before.is_row(are_leaves, start, end, before.level_of(are_leaves, start))
  require after.has_new_parent(before, parent, are_leaves, start, end), parent != no_parent
  claim after.links_up()
  claim after.links_down(Link {})
}

// Making room in a branch's parent changes nothing below the branch.
proof fn room_was_made(before: Order, between: Order, after: Order, branch: Node) {
  require between.keeps_below(before, before.levels.at(branch)),
    between.levels.at(branch) == before.levels.at(branch)
  require after.has_room_below(between, branch)
  claim after.has_room_below(before, branch)
}

spec fn Order.keeps_below(self, before: Order, level: Int) -> Bool {
  every is_leaf: Bool, node: Int {
    if before.is_used(is_leaf, node) and before.level_of(is_leaf, node) < level {
      @keeps_node(before, is_leaf, node)
        and @link_of(is_leaf, node).parent == before.link_of(is_leaf, node).parent
    }
  }
}

proof fn room_is_above(before: Order, after: Order, branch: Node) {
  require before.links_up(), after.has_room_below(before, branch), branch != no_parent
  claim after.keeps_below(before, before.levels.at(branch) - 1)
}

proof fn room_is_kept(before: Order, halved: Order, after: Order, full: Node, sibling: Node) {
  require before.is_used(false, full),
    before.is_linked(false, full),
    sibling != no_parent,
    full != no_parent
  require halved.has_halved(before, full, sibling),
    after.has_adopted(halved, before.branch(full).link, sibling)
  claim after.has_room_below(before, full)
}
