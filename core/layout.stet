// An Order whose hidden slots aren't rearranged until something has to read them. The steps wait in
// a short log. A batch takes those that its rows need, and a page, a move or a shown row that's
// inserted again takes them all, to compare places. Other posts only add to the log until it's
// full, so the tree usually stays in the interface thread's cache.

part proofs/layout

import ./order as orders { Order, Slot, Spot, head, tail }

// This limits the work that's left to a collection. A producer that fills the log takes some steps.
const log_size = 256
const steps_when_full = 32

pub type Step = add(Slot, Spot) | remove(Slot) | rename(Slot, Slot)

// A point in the log, which is the low bits of the number of steps before it.
pub type Bookmark = u32

// The steps before `taken` are in `order`, and those from there to `logged` are in `log`. A proof
// has those as `steps`.
pub type Layout {
  logged: Bookmark,
  taken: Bookmark,
  log: Box<[Step; log_size]>,
  order: Box<Order>,
  steps: ProofOnly<List<Step>>,
}

internal fn Layout.showing(count: Size) -> Layout {
  claim result.is_valid() and result.shown() == count
  claim every slot: Slot {
    result.has(slot) == (slot < count + 2) and result.is_placed(slot, 0)
  }

  claim every slot: Slot {
    if tail < slot < count + 2 { result.shown_at(slot) == slot - 2 }
  }

  Layout {
    logged: 0,
    taken: 0,
    log: Box.of([Step.remove(0); log_size]),
    order: Box.of(Order.showing(count)),
    steps: proof_only([]),
  }
}

internal fn Layout.shown(self) -> Size { @order.shown }

internal inline fn Layout.plan(edit self, step: Step) {
  proved require @is_valid() and @allows(step)
  claim @is_valid() and @shown() == (old self).shown() and @has_planned(old self, step)

  if @logged -% @taken == log_size { @take_steps(steps_when_full) }
  spec before = self
  @log[@logged % log_size] = step
  @logged +%= 1
  @steps = proof_only(@steps + [step])
  prove @steps[..@steps.size - 1] == before.steps
  prove every bookmark: Bookmark? { @due(bookmark) >= before.due(bookmark) }
  prove @has_planned(before, step)
}

internal fn Layout.bookmark(self) -> Bookmark {
  claim if @is_valid() {
    every slot: Slot { @is_placed(slot, result) and @is_unnamed(slot, result) }
  }

  @logged
}

// Makes sure that every step before a bookmark has been taken. A very old one may pass for a new
// one, but it does no harm to take a step early.
internal inline fn Layout.catch_up(edit self, bookmark: Bookmark) {
  proved require @is_valid()
  claim @is_valid() and @looks_like(old self) and @keeps_bookmarks(old self)
  claim every slot: Slot {
    if (old self).is_placed(slot, bookmark) { @is_placed(slot, none) and @is_placed(slot, 0) }
  }

  claim every slot: Slot {
    if (old self).is_unnamed(slot, bookmark) { @is_unnamed(slot, none) }
  }

  count = bookmark -% @taken
  if 0 < count <= @logged -% @taken { @take_steps(count) }
}

internal inline fn Layout.take_all_steps(edit self) {
  proved require @is_valid()
  claim @is_valid() and @looks_like(old self) and @keeps_bookmarks(old self) and @is_caught_up()

  if @logged != @taken { @take_steps(@logged -% @taken) }
}

simd fn Layout.take_steps(edit self, count: u32) {
  proved require @is_valid() and count <= @steps.size
  claim @is_valid() and @looks_like(old self) and @keeps_bookmarks(old self)
  claim @steps == (old @steps)[count..]

  for done in 0..count {
    // Taking a step changes nothing that a caller can see.
    invariant @is_valid() and @looks_like(old self)
    invariant @steps == (old @steps)[done..] and @taken == old @taken +% done

    @take_step()
  }
}

inline fn Layout.take_step(edit self) {
  proved require @is_valid() and @steps.size > 0
  claim @is_valid() and @looks_like(old self)
  claim @steps == (old @steps)[1..] and @taken == old @taken +% 1

  proof first_step_fits(@order, @steps)
  prove @log[@taken % log_size] == @steps[0]
  match @log[@taken % log_size] {
    :add(slot, spot) => @order.add(slot, spot)
    :remove(slot) => @order.remove(slot)
    :rename(slot, to) => @order.rename(slot, to)
  }

  proof first_step_was_taken(old @order, @order, @steps)
  @taken +%= 1
  @steps = proof_only(@steps[1..])
}

// These two need every step to have been taken.
internal inline fn Layout.across(self, spot: Spot) -> Slot {
  proved require @is_valid() and @is_caught_up() and @has(spot.neighbor()) and spot.is_inside()
  claim @has(result) and @rank(result) == @rank(spot.neighbor()) + spot.direction()

  @order.across(spot)
}

internal fn Layout.precedes(self, a: Slot, b: Slot) -> Bool {
  proved require @is_valid() and @is_caught_up() and @has(a) and @has(b)
  claim result == (@rank(a) < @rank(b))

  @order.precedes(a, b)
}

// These three need the step that placed the slot to have been taken.
internal inline fn Layout.position(self, slot: Slot) -> Size {
  proved require @is_valid() and @shown_at(slot) >= 0 and @is_placed(slot, none)
  claim result == @shown_at(slot)

  proof is_as_placed(@order, @steps, slot)
  @order.position(slot)
}

internal inline fn Layout.show(edit self, slot: Slot) -> Size {
  proved require @is_valid()
    and @has(slot)
    and slot > tail
    and @shown_at(slot) < 0
    and @is_placed(slot, none)
  claim @is_valid() and @keeps_bookmarks(old self) and @has_shown(old self, slot, result)

  proof is_as_placed(@order, @steps, slot)
  position = @order.show(slot)
  proof showing_commutes(old @order, @order, @steps, slot, position)
  position
}

// Removes a shown slot, which no step that's left may name, and returns the position that it had.
internal inline fn Layout.remove_shown(edit self, slot: Slot) -> Size {
  proved require @is_valid() and @shown_at(slot) >= 0 and @is_unnamed(slot, none)
  claim @is_valid() and @keeps_bookmarks(old self) and @has_removed(old self, slot)
  claim result == (old self).shown_at(slot)

  proof is_as_placed(@order, @steps, slot)
  position = @order.hide(slot)
  @order.remove(slot)
  proof removal_commutes(old @order, @order, @steps, slot, position)
  position
}
