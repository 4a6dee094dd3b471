// To its callers, a layout is the order that it would have if every step had been taken. These
// lemmas show that putting a step off changes no answer.

part of layout

pub spec fn Layout.rank(self, slot: Slot) -> Int {
  opaque

  rank_after(@order, @steps, slot)
}

pub spec fn Layout.has(self, slot: Slot) -> Bool { @rank(slot) >= 0 }

pub spec fn Layout.shown_at(self, slot: Slot) -> Int {
  opaque

  shown_after(@order, @steps, slot)
}

pub spec fn Layout.is_valid(self) -> Bool {
  opaque

  @order.is_valid()
    and steps_fit(@order, @steps)
    and @steps.size == @logged -% @taken
    and @steps.size <= log_size
    and every index, step in @steps { @log[(@taken + index) % log_size] == step }
}

pub spec fn Layout.is_caught_up(self) -> Bool { @steps.is_empty() }

pub spec fn Layout.allows(self, step: Step) -> Bool {
  match step {
    :add(slot, spot) => not @has(slot) and @has(spot.neighbor()) and spot.is_inside()
    :remove(slot) => @has(slot) and slot > tail and @shown_at(slot) < 0
    :rename(slot, to) => @has(slot) and slot > tail and not @has(to)
  }
}

// Whether every step that adds, removes or renames a slot comes before a bookmark. With none, it's
// whether they've all been taken.
pub spec fn Layout.is_placed(self, slot: Slot, bookmark: Bookmark?) -> Bool {
  opaque

  every index, step in @steps {
    if step.is_about(slot) { index < @due(bookmark) }
  }
}

// The same, and also for each step that puts another slot beside it.
pub spec fn Layout.is_unnamed(self, slot: Slot, bookmark: Bookmark?) -> Bool {
  opaque

  every index, step in @steps {
    if step.names(slot) { index < @due(bookmark) }
  }
}

pub spec fn Layout.looks_like(self, before: Layout) -> Bool {
  @shown() == before.shown()
    and (every slot: Slot { @rank(slot) == before.rank(slot) })
    and every slot: Slot { @shown_at(slot) == before.shown_at(slot) }
}

pub spec fn Layout.keeps_bookmarks(self, before: Layout) -> Bool {
  (every slot: Slot, at: Bookmark? {
    if before.is_placed(slot, at) { @is_placed(slot, at) }
  })
    and every slot: Slot, at: Bookmark? {
      if before.is_unnamed(slot, at) { @is_unnamed(slot, at) }
    }
}

pub spec fn Layout.has_planned(self, before: Layout, step: Step) -> Bool {
  (every slot: Slot {
    @rank(slot) == step.new_rank(slot, before.rank(slot), before.rank(step.anchor()))
  })
    and (every slot: Slot {
      @shown_at(slot)
        == step.new_position(slot, before.shown_at(slot), before.shown_at(step.anchor()))
    })
    and (every slot: Slot, at: Bookmark? {
      if before.is_placed(slot, at) and not step.is_about(slot) { @is_placed(slot, at) }
    })
    and every slot: Slot, at: Bookmark? {
      if before.is_unnamed(slot, at) and not step.names(slot) { @is_unnamed(slot, at) }
    }
}

pub spec fn Layout.has_shown(self, before: Layout, slot: Slot, position: Int) -> Bool {
  @shown() == before.shown() + 1
    and (every other: Slot { @rank(other) == before.rank(other) })
    and every other: Slot {
      was = before.shown_at(other)
      @shown_at(other) == if other == slot { position } else { was + Int(was >= position) }
    }
}

pub spec fn Layout.has_removed(self, before: Layout, slot: Slot) -> Bool {
  @shown() == before.shown() - 1
    and (every other: Slot {
      @rank(other) == closed_up(before.rank(other), before.rank(slot), other == slot)
    })
    and every other: Slot {
      @shown_at(other) == closed_up(before.shown_at(other), before.shown_at(slot), other == slot)
    }
}

pub spec fn Layout.is_in_order(self) -> Bool {
  @rank(head) == 0
    and @has(tail)
    and @shown_at(head) < 0
    and @shown_at(tail) < 0
    and (every slot: Slot { @rank(slot) <= @rank(tail) })
    and (every slot: Slot {
      -1 <= @shown_at(slot) < @shown() and (@shown_at(slot) < 0 or @has(slot))
    })
    and (every a: Slot, b: Slot {
      if @has(a) and @rank(a) == @rank(b) { a == b }
    })
    and every a: Slot, b: Slot {
      if @shown_at(a) >= 0 and @shown_at(b) >= 0 {
        (@rank(a) < @rank(b)) == (@shown_at(a) < @shown_at(b))
      }
    }
}

pub proof fn is_in_order(layout: Layout) {
  require layout.is_valid()
  claim layout.is_in_order()

  ranks_stay_apart(layout.order, layout.steps)
  positions_stay_in_order(layout.order, layout.steps)
}

// How many of the steps that are left come before a bookmark.
spec fn Layout.due(self, bookmark: Bookmark?) -> Int {
  count = Int((bookmark else @taken) -% @taken)
  if count <= @steps.size { count } else { 0 }
}

spec fn Step.is_about(self, slot: Slot) -> Bool {
  match self {
    :add(own, _) | :remove(own) => slot == own
    :rename(from, to) => slot == from or slot == to
  }
}

spec fn Step.names(self, slot: Slot) -> Bool { @is_about(slot) or slot == @anchor() }

// The slot at which a step takes place.
spec fn Step.anchor(self) -> Slot {
  match self {
    :add(_, spot) => spot.neighbor()
    :remove(slot) | :rename(slot, _) => slot
  }
}

// A slot's rank after a step, given the ranks that it and the step's anchor had.
spec fn Step.new_rank(self, slot: Slot, was: Int, anchor: Int) -> Int {
  match self {
    :add(own, spot) => {
      rank = anchor + Int(spot is :after(_))
      if slot == own { rank } else { was + Int(was >= rank) }
    }
    :remove(own) => closed_up(was, anchor, slot == own)
    :rename(_, _) => @new_position(slot, was, anchor)
  }
}

spec fn Step.new_position(self, slot: Slot, was: Int, anchor: Int) -> Int {
  :rename(from, to) = self else return was
  if slot == to { anchor } else if slot == from { -1 } else { was }
}

spec fn closed_up(was: Int, gap: Int, is_gone: Bool) -> Int {
  if is_gone { -1 } else { was - Int(was > gap) }
}

spec fn rank_after(order: Order, steps: [Step], slot: Slot) -> Int {
  step = steps.last() else return order.rank(slot)
  earlier = steps[..steps.size - 1]
  step.new_rank(slot, rank_after(order, earlier, slot), rank_after(order, earlier, step.anchor()))
}

spec fn shown_after(order: Order, steps: [Step], slot: Slot) -> Int {
  step = steps.last() else return order.shown_at(slot)
  earlier = steps[..steps.size - 1]
  step.new_position(
    slot,
    shown_after(order, earlier, slot),
    shown_after(order, earlier, step.anchor()),
  )
}

// Whether the order will allow each step when it comes to be taken.
spec fn steps_fit(order: Order, steps: [Step]) -> Bool {
  step = steps.last() else return true
  steps_fit(order, steps[..steps.size - 1]) and fits_after(order, steps[..steps.size - 1], step)
}

spec fn fits_after(order: Order, earlier: [Step], step: Step) -> Bool {
  rank_after(order, earlier, step.anchor()) >= 0 and match step {
    :add(slot, spot) => rank_after(order, earlier, slot) < 0 and spot.is_inside()
    :remove(slot) => slot > tail and shown_after(order, earlier, slot) < 0
    :rename(slot, to) => slot > tail and rank_after(order, earlier, to) < 0
  }
}

proof fn ranks_stay_apart(order: Order, steps: [Step]) {
  require order.is_valid(), steps_fit(order, steps)
  claim rank_after(order, steps, head) == 0 and rank_after(order, steps, tail) > 0
  claim every slot: Slot {
    rank_after(order, steps, slot) <= rank_after(order, steps, tail)
  }

  claim every a: Slot, b: Slot {
    if rank_after(order, steps, a) >= 0
        and rank_after(order, steps, a) == rank_after(order, steps, b) {
      a == b
    }
  }

  if steps.size > 0 {
    ranks_stay_apart(order, steps[..steps.size - 1])
  } else {
    orders.is_in_order(order)
  }
}

proof fn positions_stay_in_order(order: Order, steps: [Step]) {
  require order.is_valid(), steps_fit(order, steps)
  claim shown_after(order, steps, head) < 0 and shown_after(order, steps, tail) < 0
  claim every slot: Slot {
    position = shown_after(order, steps, slot)
    -1 <= position < order.shown and (position < 0 or rank_after(order, steps, slot) >= 0)
  }

  claim every a: Slot, b: Slot {
    if shown_after(order, steps, a) >= 0 and shown_after(order, steps, b) >= 0 {
      (rank_after(order, steps, a) < rank_after(order, steps, b))
        == (shown_after(order, steps, a) < shown_after(order, steps, b))
    }
  }

  if steps.size > 0 {
    ranks_stay_apart(order, steps[..steps.size - 1])
    positions_stay_in_order(order, steps[..steps.size - 1])
  }
}

proof fn first_step_fits(order: Order, steps: [Step]) {
  require steps.size > 0, steps_fit(order, steps)
  claim fits_after(order, [], steps[0])

  if steps.size > 1 { first_step_fits(order, steps[..steps.size - 1]) }
}

proof fn first_step_was_taken(before: Order, after: Order, steps: [Step]) {
  require steps.size > 0, steps_fit(before, steps)
  require every slot: Slot {
    after.rank(slot) == steps[0].new_rank(slot, before.rank(slot), before.rank(steps[0].anchor()))
  }

  require every slot: Slot {
    after.shown_at(slot)
      == steps[0].new_position(slot, before.shown_at(slot), before.shown_at(steps[0].anchor()))
  }

  claim every slot: Slot {
    rank_after(after, steps[1..], slot) == rank_after(before, steps, slot)
  }

  claim every slot: Slot {
    shown_after(after, steps[1..], slot) == shown_after(before, steps, slot)
  }

  claim steps_fit(after, steps[1..])

  if steps.size > 1 { first_step_was_taken(before, after, steps[..steps.size - 1]) }
}

proof fn is_as_placed(order: Order, steps: [Step], slot: Slot) {
  require every step in steps { not step.is_about(slot) }, steps_fit(order, steps)
  claim (rank_after(order, steps, slot) >= 0) == order.has(slot)
  claim shown_after(order, steps, slot) == order.shown_at(slot)

  if steps.size > 0 { is_as_placed(order, steps[..steps.size - 1], slot) }
}

proof fn showing_commutes(before: Order, after: Order, steps: [Step], slot: Slot, position: Size) {
  require every step in steps { not step.is_about(slot) }, steps_fit(before, steps)
  require after.shows_one_more(before, slot, position)
  claim steps_fit(after, steps)
  claim every other: Slot {
    rank_after(after, steps, other) == rank_after(before, steps, other)
  }

  claim every other: Slot {
    was = shown_after(before, steps, other)
    shown_after(after, steps, other)
      == if other == slot { Int(position) } else { was + Int(was >= position) }
  }

  if steps.size > 0 {
    showing_commutes(before, after, steps[..steps.size - 1], slot, position)
  }
}

proof fn removal_commutes(before: Order, after: Order, steps: [Step], slot: Slot, position: Size) {
  require every step in steps { not step.names(slot) },
    steps_fit(before, steps),
    before.is_valid(),
    before.has(slot)
  require every other: Slot {
    after.rank(other) == closed_up(before.rank(other), before.rank(slot), other == slot)
  }

  require every other: Slot {
    after.shown_at(other) == closed_up(before.shown_at(other), position, other == slot)
  }

  claim steps_fit(after, steps) and rank_after(before, steps, slot) >= 0
  claim every other: Slot {
    rank_after(after, steps, other)
      == closed_up(rank_after(before, steps, other), rank_after(before, steps, slot), other == slot)
  }

  claim every other: Slot {
    shown_after(after, steps, other)
      == closed_up(shown_after(before, steps, other), position, other == slot)
  }

  if steps.size > 0 {
    removal_commutes(before, after, steps[..steps.size - 1], slot, position)
    ranks_stay_apart(before, steps[..steps.size - 1])
  }
}
