// How a ledger turns pending rows into a batch of edits.

part of reconciler

// Returns the next frame's edits.
inline fn Ledger.next_edits(edit self, budget: Size) -> List<Edit<Value>> {
  proved require @is_valid()
  claim @has_made_batch(old self, result, budget)

  @edited = proof_only([])
  if @pending() == 0 { [] } else { @settle_oldest(budget) }
}

// Settles up to `budget` rows, in whole bundles, oldest first, and returns their edits. A bundle
// that's larger than the whole budget is settled by itself, or it never would be.
simd fn Ledger.settle_oldest(edit self, budget: Size) -> List<Edit<Value>> {
  proved require @is_valid() and @edited.is_empty()
  claim @has_made_batch(old self, result, budget)

  var edits = List<Edit<Value>>()
  edits.reserve(min(budget, @pending()))
  @backlog.prefetch_oldest(budget)

  var settled = 0
  while @oldest() is some(bundle) and settled < budget {
    invariant @has_edited(old self, edits)
      and @has_taken_oldest(old self)
      and @keeps_to(old self, budget)
    invariant settled == old @backlog.size - @backlog.size
    decreases @backlog.size

    size = @backlog.size_of(bundle)
    if settled > 0 and size > budget - settled { break }

    @settle_bundle(bundle, edit edits, proof_only(old self))
    settled += size
  }

  edits
}

// Settles a row ahead of its turn, if it's pending, and returns the edits. The rows that are tied
// to it come too, or their group would be split. But if it needs no edit, they can go on waiting.
simd fn Ledger.settle_early(edit self, id: Id) -> List<Edit<Value>> {
  proved require @is_valid()
  claim @has_edited(old self, result) and @has_taken_early(old self, id)

  @edited = proof_only([])
  @sweep()
  slot = @slots.get(id) else return []
  ticket = @backlog.find(slot) else return []
  bundle = @backlog.bundle_of(ticket)

  var edits = List<Edit<Value>>()
  spec (before, earlier) = (self, edits)
  pending = @backlog.withdraw(ticket)
  @settle(slot, pending, edit edits, proof_only(id), proof_only(before))
  proof edit_was_added(old self, before, self, earlier, edits, id)
  proof backlogs.starts_at_first(@backlog, bundle)
  if not edits.is_empty() { @settle_bundle(bundle, edit edits, proof_only(old self)) }
  edits
}

inline fn Ledger.oldest(edit self) -> BundleId? {
  proved require @is_valid()
  claim @is_valid()
    and @backlog.has_bundles_of(old @backlog)
    and (result is none) == (@backlog.size == 0)
  claim if result is some(bundle) {
    @backlog.is_open(bundle)
      and @backlog.count(bundle) > 0
      and @backlog.is_cursor(bundle, bundle)
      and every id: Id { @turn_of(id) == 0 or @turn_of(id) >= bundle }
  }

  bundle = @backlog.oldest()
  bundle
}

// `start` is the ledger as it was before any of these edits.
inline fn Ledger.settle_bundle(
  edit self,
  bundle: BundleId,
  edit edits: List<Edit<Value>>,
  start: ProofOnly<Ledger<Id, Value>>,
) {
  proved require @has_edited(start, edits)
    and @backlog.is_open(bundle)
    and @backlog.is_cursor(bundle, bundle)
  claim @has_edited(start, edits) and @has_taken_from(old self, bundle)
  claim edits.size >= old edits.size
  claim @backlog.count(bundle) == 0 and every id: Id { @turn_of(id) == 0 or @turn_of(id) != bundle }

  var cursor = bundle
  for done in 0..@backlog.size_of(bundle) {
    invariant @has_edited(start, edits) and @has_taken_from(old self, bundle)
    invariant @backlog.is_cursor(cursor, bundle) and @backlog.size == old @backlog.size - done

    spec (before, earlier) = (self, edits)
    id = @settle_next(edit cursor, edit edits)
    proof edit_was_added(start, before, self, earlier, edits, id)
  }
}

// Settles the next row of a bundle. A proof is given its id.
inline fn Ledger.settle_next(
  edit self,
  edit cursor: Ticket,
  edit edits: List<Edit<Value>>,
) -> ProofOnly<Id> {
  spec bundle = (old @backlog).bundle_at(old cursor)

  proved require @is_valid() and @backlog.is_cursor(cursor, bundle) and @backlog.count(bundle) > 0
  claim @backlog.is_cursor(cursor, bundle) and (old self).turn_of(result) == bundle
  claim @has_settled(old self, result) and @has_added_edit(old self, old edits, edits, result)

  (slot, pending) = @backlog.pop(edit cursor)
  prove has_owner(@slots.slots, slot) by { prove (old self).has_no_stray_slots() }
  id: ProofOnly<Id> = proof_only(@slots.slots.entry_list()[owner_index(@slots.slots, slot)].key)
  @settle(slot, pending, edit edits, id, proof_only(old self))
  id
}

// Brings a row up to date on the screen. It has just left the backlog, which had it `before`.
inline fn Ledger.settle(
  edit self,
  slot: Slot,
  take pending: Pending<Id, Value>,
  edit edits: List<Edit<Value>>,
  id: ProofOnly<Id>,
  before: ProofOnly<Ledger<Id, Value>>,
) {
  proved require before.is_valid() and before.slot_of(id) == slot and before.turn_of(id) > 0
  proved require identical(self, Ledger { ..before, backlog: @backlog })
  proved require @backlog.is_valid() and @backlog.has_lost(before.backlog, slot, pending)
  claim @has_settled(before, id) and @has_added_edit(before, old edits, edits, id)

  proof can_settle(before, id)
  Pending { seat, ready_at, content } = take pending
  (from, to) =
    settle_slot(edit @layout, slot, seat, ready_at, is_wanted: content is not :removed(_))
  match take content {
    :changed(value) if seat == no_seat => edits.push(:insert(to, value))
    :changed(value) =>
      edits.push(if from == to { :update(to, value) } else { :move(from, to, value) })
    :unchanged => if from != to { edits.push(:move(from, to, none)) }
    :removed(own) => {
      edits.push(:remove(from))
      @slots.retire(own)
    }
  }

  if seat != slot and seat != no_seat { @slots.free_slot(seat) }

  @screen = proof_only(with_row(without_row(@screen, id), to, row_with(@wanted, id)))
  @edited =
    proof_only(if edits.size > old edits.size { @edited + [Subject<Id> { id }] } else { @edited })
  proof row_was_settled(before, self, id, to)
  proof lists.row_was_replaced(old @screen, id, to, row_with(@wanted, id))
}

// Takes a row from its seat, and shows it in its own slot if it's wanted. It returns the
// position that the row had and the one that it gets, with 0 for either that there isn't.
inline fn settle_slot(
  edit layout: Layout,
  slot: Slot,
  seat: Slot,
  ready_at: Bookmark,
  is_wanted: Bool,
) -> (Size, Size) {
  proved require can_settle_slot(layout, slot, seat, ready_at, is_wanted)
  claim has_settled_slot(layout, old layout, slot, seat, is_wanted, result.1)
  claim seat == no_seat or result.0 == (old layout).shown_at(seat)

  proof layouts.is_in_order(layout)
  layout.catch_up(ready_at)
  if not is_wanted { return (layout.remove_shown(seat), 0) }

  if seat == slot {
    position = layout.position(slot)
    return (position, position)
  }

  from = if seat == no_seat { 0 } else { layout.remove_shown(seat) }
  (from, layout.show(slot))
}
