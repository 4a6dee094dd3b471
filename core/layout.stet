// An Order whose hidden slots are rearranged only when a collection needs them to be. Producers
// write their steps to a short log, so the tree usually stays in the interface thread's cache.

import ./order { Order, Slot, Spot }

// This limits the work that's left to a collection. A producer that fills the log takes some steps.
const log_size = 256
const steps_when_full = 32

pub type Step = add(Slot, Spot) | remove(Slot) | rename(Slot, Slot)

// A point in the log, which is the low bits of the number of steps before it.
pub type Bookmark = u32

// Of the `logged` steps so far, the first `taken` are in `order` and the rest are in `log`.
pub type Layout { logged: Size, taken: Size, log: Box<[Step; log_size]>, order: Box<Order> }

pub fn Layout.showing(count: Size) -> Layout {
  Layout {
    logged: 0,
    taken: 0,
    log: Box.of([Step.remove(0); log_size]),
    order: Box.of(Order.showing(count)),
  }
}

pub fn Layout.shown(self) -> Size { @order.shown }

pub inline fn Layout.plan(edit self, step: Step) {
  if @logged - @taken == log_size { @take_steps(steps_when_full) }
  @log[@logged % log_size] = step
  @logged += 1
}

pub fn Layout.bookmark(self) -> Bookmark { u32.wrap(@logged) }

// Makes sure that every step before a bookmark has been taken. A very old one may pass for a new
// one, but it does no harm to take a step early.
pub inline fn Layout.catch_up(edit self, bookmark: Bookmark) {
  count = bookmark -% u32.wrap(@taken)
  if 0 < count <= @logged - @taken { @take_steps(count) }
}

simd fn Layout.take_steps(edit self, count: Size) {
  for _ in 0..count {
    match @log[@taken % log_size] {
      :add(slot, spot) => @order.add(slot, spot)
      :remove(slot) => @order.remove(slot)
      :rename(slot, to) => @order.rename(slot, to)
    }

    @taken += 1
  }
}

// These three need the step that placed the slot to have been taken.
pub inline fn Layout.position(self, slot: Slot) -> Size { @order.position(slot) }

pub inline fn Layout.show(edit self, slot: Slot) -> Size { @order.show(slot) }

// Removes a shown slot, which no step that's left may name, and returns the position that it had.
pub inline fn Layout.remove_shown(edit self, slot: Slot) -> Size {
  position = @order.hide(slot)
  @order.remove(slot)
  position
}
