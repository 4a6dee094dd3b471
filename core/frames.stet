// How a ledger turns its oldest pending rows into a batch of edits.

part of reconciler

fn Ledger.collect(edit self, budget: Size, top: Size) -> Batch<Value> fails BadTop {
  if top > 0 and top >= @layout.shown() { fail BadTop { top, rows: @layout.shown() } }

  if @pending() == 0 { return Batch { edits: [], scroll_by: 0, pending: 0 } }

  edits = @settle_oldest(budget)
  scroll_by = top_after(edits, top, @layout.shown()) - top
  Batch { edits, scroll_by, pending: @pending() }
}

// Settles up to `budget` rows, in whole bundles, oldest first, and returns their edits. A bundle
// that's larger than the whole budget is settled by itself, or it never would be.
simd fn Ledger.settle_oldest(edit self, budget: Size) -> List<Edit<Value>> {
  var edits = List<Edit<Value>>()
  edits.reserve(min(budget, @pending()))
  @backlog.prefetch_oldest(budget)

  var settled = 0
  while @backlog.oldest() is some(bundle) and settled < budget {
    size = @backlog.size_of(bundle)
    if settled > 0 and size > budget - settled { break }

    var cursor = bundle
    for _ in 0..size {
      (slot, pending) = @backlog.pop(edit cursor)
      settle(slot, pending, edit @layout, edit @slots, edit edits)
    }

    settled += size
  }

  edits
}

// Shows a row as it's wanted, and adds an edit if that makes a difference to the screen.
inline fn settle<Id: Key + Copy + Owned, Value: Owned>(
  slot: Slot,
  take pending: Pending<Id, Value>,
  edit layout: Layout,
  edit slots: Directory<Id>,
  edit edits: List<Edit<Value>>,
) {
  Pending { shown, ready_at, content } = take pending
  layout.catch_up(ready_at)

  match take content {
    :changed(value) => if shown == slot {
      edits.push(:update(layout.position(slot), value))
    } else if shown == not_shown {
      edits.push(:insert(layout.show(slot), value))
    } else {
      (from, to) = (layout.remove_shown(shown), layout.show(slot))
      edits.push(if from == to { :update(to, value) } else { :move(from, to, value) })
    }
    :unchanged => {
      (from, to) = (layout.remove_shown(shown), layout.show(slot))
      if from != to { edits.push(:move(from, to, none)) }
    }
    :removed(id) => {
      edits.push(:remove(layout.remove_shown(shown)))
      slots.retire(id)
    }
  }

  if shown != slot and shown != not_shown { slots.free_slot(shown) }
}
