// How a Reconciler does its work.
//
// Both lists live in one Order. Each row has a slot, which is where it's wanted. If a row that's
// shown is moved, a spare slot holds its old place until it's settled or posted back there.
// Changes move only hidden slots, and edits only show and hide them. So however many changes a row
// gets, one edit settles it, and rows can be settled in any order.
//
// The rows of a group share a bundle in the backlog. Folding makes a row's changes inseparable, so
// groups that have a pending row in common share one too.

part of reconciler

// What has become of a pending row's value. A removed row's id stays in `slots` until the row
// leaves the screen, so that inserting it again folds into a move.
type Content<Id: Owned, Value: Owned> = unchanged | changed(Value) | removed(Id)

// `seat` is the slot that the row has on the screen, which is its own unless it's waiting to move.
// The layout has to reach `ready_at` before the row is settled, unless it was only updated.
type Pending<Id: Owned, Value: Owned> {
  seat: Slot,
  ready_at: Bookmark = 0,
  content: Content<Id, Value>,
}

// The head is never shown, so it can stand for no slot.
const no_seat = head

const one_new_row = Demand { rows: 1, new_rows: 1 }

// A row that isn't in the backlog is shown just as it's wanted. Only proofs have the two lists
// themselves, the demand of the last group that `asked` for room, and the ids of the rows that the
// last batch `edited`.
type Ledger<Id: Key + Copy + Owned, Value: Owned> {
  slots: Directory<Id>,
  layout: Layout,
  backlog: Backlog<Pending<Id, Value>>,
  bridges: Bridges,
  obstacles: Obstacles = Obstacles {},
  wanted: ProofOnly<List<Row<Id, Value>>>,
  screen: ProofOnly<List<Row<Id, Value>>>,
  asked: ProofOnly<Demand> = proof_only(Demand {}),
  edited: ProofOnly<List<Subject<Id>>> = proof_only([]),
}

// A change's ids, once they've been looked up. `is_new` says that this gave its row a slot, which
// has to be released if the change isn't made. `spot` is where an insert or a move puts the row.
type Target { slot: Slot, is_new: Bool = false, spot: Spot = :after(head) }

// The ledger of a screen that shows these rows, whose ids were given slots in the same order.
fn Ledger.of_slots(take slots: Directory<Id>, ids: [Id]) -> Ledger<Id, Value> {
  spec rows = lists.rows_of<Id, Value>(ids)

  proved require slots.is_valid() and has_numbered(slots, ids)
  claim result.is_valid() and result.backlog.size == 0
  claim identical(result.wanted, rows) and identical(result.screen, rows)

  prove every id: Id {
    index_of(rows, id) == if slots.slots.get(id) is some(slot) { Int(slot) - 2 } else { -1 }
  }

  prove every slot: Slot {
    if tail < slot < ids.size + 2 { has_owner(slots.slots, slot) }
  } by {
    prove slots.slots.get(ids[slot - 2]) == slot
  }

  prove has_distinct_ids(rows)
  Ledger {
    backlog: Backlog<Pending<Id, Value>>.new(),
    slots,
    layout: Layout.showing(ids.size),
    bridges: Bridges.new(ids.size),
    wanted: proof_only(rows),
    screen: proof_only(rows),
  }
}

fn Ledger.pending(self) -> Size { @backlog.size }

inline fn Ledger.update(
  edit self,
  id: Id,
  take value: Value,
  has_room: fn(Demand) -> Bool,
) -> Updated<Value> fails BadChange {
  proved require @is_valid()
  claim @is_valid() and fails == not (old self).wants(id)
  claim if fails bad { bad == BadChange { index: 0, flaw: :missing_row } }
  claim if succeeds {
    (result is :refused(_)) == ((old self).turn_of(id) == 0 and not has_room(one_new_row))
  }

  claim if succeeds and result is :refused(returned) { identical(returned, value) }
  claim if fails or result is :refused(_) {
    @is_as_before(old self)
  } else {
    @has_posted(old self, :update(id, value))
  }

  @sweep()
  slot = @slots.get(id) else fail BadChange { index: 0, flaw: :missing_row }
  found = @backlog.find(slot)
  if @is_removed(found) { fail BadChange { index: 0, flaw: :missing_row } }

  ticket = found else {
    if not has_room(one_new_row) { return :refused(value) }

    @make_room(1)
    @open(id, slot, seat: slot)
  }

  if take @revalue(id, value, ticket) is :changed(stale) { :replaced(stale) } else { :stored }
}

inline fn Ledger.post_one(
  edit self,
  take change: Change<Id, Value>,
  has_room: fn(Demand) -> Bool,
) -> Change<Id, Value>? fails BadChange {
  proved require @is_valid()
  claim @is_valid() and fails == (flaw_of(old @wanted, change) is not none)
  claim if fails bad { bad.index == 0 and flaw_of(old @wanted, change) == bad.flaw }
  claim if succeeds {
    (result is none) == ((old self).turn_of(change.id()) > 0 or has_room(one_new_row))
  }

  claim if succeeds and result is some(returned) { identical(returned, change) }
  claim if succeeds and result is none {
    @has_posted(old self, change) and @has_tied_nothing(old self, change.id())
  } else {
    @is_as_before(old self)
  }

  @sweep()
  var target = @look_up(change) else fail BadChange { index: 0, flaw: :missing_row }
  prove every id: Id { @is_idle(id) == (target.is_new and id == change.id()) }
  found = @ticket_of(target)
  if @check(change, edit target, @is_wanted(target, found), _ => none, @wanted) is some(flaw) {
    @release(change, target)
    fail BadChange { index: 0, flaw }
  }

  if found is none {
    if not has_room(one_new_row) {
      @release(change, target)
      return change
    }

    @make_room(1)
  }

  prove @keeps_turns(old self)
  proof kept_rows_agree(old self, self, [change], 1)
  @fold_alone(change, target, found)
  none
}

// Makes a change that has no flaw, and isn't in a group.
inline fn Ledger.fold_alone(
  edit self,
  take change: Change<Id, Value>,
  target: Target,
  found: Ticket?,
) {
  proved require @is_sound()
    and @slots.is_swept()
    and every id: Id { id == change.id() or not @is_idle(id) }
  proved require flaw_of(@wanted, change) is none and @is_aimed(change, target)
  proved require found == @backlog.tickets.get(target.slot)
    and (found is not none or @backlog.room() > 0)
  claim @is_valid() and @has_posted(old self, change) and @has_tied_nothing(old self, change.id())

  proof lists.change_was_made(@wanted, change)
  proof is_still_sound(self, self, target.slot)
  spec own = change.id()
  ticket = found else @open(change.id(), target.slot, seat_before(change, target))
  spec bundle = @turn_of(own)
  proof kept_rows_agree(old self, self, [change], 1)
  canceled = @fold(change, target, ticket)
  prove @has_tied(old self, own, bundle, is_canceled: canceled is not none)
  if take canceled is some(id) { @forget(id) }
}

inline fn Ledger.sweep(edit self) {
  proved require @is_valid()
  claim @is_valid() and @slots.is_swept() and identical(@slots.slots, old @slots.slots)

  @slots.sweep()
}

inline fn Ledger.make_room(edit self, more: Size) {
  proved require @is_sound()
  claim @is_sound()
    and @backlog.room() >= more
    and @keeps_turns(old self)
    and @has_seats_of(old self)

  @backlog.make_room(more)
}

// Makes a row pending, in a bundle of its own.
inline fn Ledger.open(edit self, _id: Id, slot: Slot, seat: Slot) -> BundleId {
  proved require @is_sound() and @backlog.room() > 0 and @turn_of(_id) == 0
  proved require slot == @slot_of(_id) and slot != head and seat == @seat_of(_id)
  claim @is_sound_but(slot) and @backlog.tickets.get(slot) == result and @backlog.count(result) == 1
  claim @backlog.has_gained(old @backlog, slot, Pending { seat, content: :unchanged }, result)
  claim @has_value_ready(_id) and every id: Id { (old self).turn_of(id) < result }
  claim @has_seats_of(old self)

  bundle = @backlog.open(slot, Pending { seat, content: :unchanged })
  bundle
}

// Finds the slot of a change's row. An insert's id gets one at once, so that it's only hashed once.
inline fn Ledger.look_up(edit self, change: Change<Id, Value>) -> Target? {
  spec had_slot = (old self).slot_of(change.id()) != head

  proved require @is_sound() and @slots.is_swept()
  claim @is_sound() and @slots.is_swept() and @is_as_before(old self)
  claim (result is none) == (not had_slot and change is not :insert(_, _, _))
  claim if result is some(target) {
    target.slot == @slot_of(change.id()) and target.slot != head and target.is_new != had_slot
  }

  claim every id: Id {
    @slot_of(id) == (old self).slot_of(id)
      or (id == change.id() and not had_slot and result is not none)
  }

  if change is not :insert(_, _, _) { return Target { slot: try @slots.get(change.id()) } }

  (slot, is_new) = @slots.get_or_add(change.id())
  proof if is_new {
    slot_was_given(old self, self, change.id())
  } else {
    is_still_sound(old self, self, head)
  }

  Target { slot, is_new }
}

fn Ledger.release(edit self, change: Change<Id, Value>, target: Target) {
  proved require @is_sound() and (not target.is_new or @is_idle(change.id()))
  claim @is_sound() and @is_as_before(old self)
  claim every id: Id {
    @is_idle(id) == ((old self).is_idle(id) and not (target.is_new and id == change.id()))
  }

  if target.is_new { @forget(change.id()) }
}

// Takes back the slot of a row that's in neither list.
inline fn Ledger.forget(edit self, id: Id) {
  proved require @is_sound() and @is_idle(id)
  claim @is_sound() and @is_as_before(old self) and @slots.is_swept() == (old @slots).is_swept()
  claim every other: Id {
    @is_idle(other) == ((old self).is_idle(other) and other != id)
  }

  @slots.remove(id)
  proof slot_was_taken_back(old self, self, id)
}

// Returns what's wrong with a change, or else fills in its spot. `group_wants` says whether a row
// is in the list, if an earlier change in the group has decided that. To a proof, that's `list`.
inline fn Ledger.check(
  self,
  change: Change<Id, Value>,
  edit target: Target,
  is_wanted: Bool,
  group_wants: fn(Slot) -> Bool?,
  list: ProofOnly<List<Row<Id, Value>>>,
) -> Flaw? {
  spec is_told_right = is_wanted == (index_of(list, change.id()) >= 0)
    and old target.slot == @slot_of(change.id())
    and old target.slot != head
    and every id: Id {
      has_row = index_of(list, id) >= 0
      if @slot_of(id) != head and group_wants(@slot_of(id)) is some(said) {
        said == has_row
      } else {
        has_row == @wants(id) and (id == change.id() or not @is_idle(id))
      }
    }

  proved require @is_sound() and @slots.is_swept()
  claim if is_told_right {
    result == flaw_of(list, change) and (result is not none or @is_aimed(change, target))
  }

  if change is :insert(_, _, _) {
    if is_wanted { return :duplicate_row }
  } else if not is_wanted {
    return :missing_row
  }

  :insert(_, _, place) | :move(_, place) = change else return none
  match place {
    :first => target.spot = :after(head)
    :last => target.spot = :before(tail)
    :before(id) | :after(id) => {
      slot = @slots.get(id) else return :missing_neighbor
      if slot == target.slot { return :beside_itself }

      has_neighbor = group_wants(slot) else (not @is_removed(@backlog.find(slot)))
      if not has_neighbor { return :missing_neighbor }
      target.spot = if place is :before(_) { :before(slot) } else { :after(slot) }
    }
  }

  none
}

inline fn Ledger.ticket_of(self, target: Target) -> Ticket? {
  proved require @backlog.is_valid() and (not target.is_new or @backlog.get(target.slot) is none)
  claim result == @backlog.tickets.get(target.slot)

  if target.is_new { none } else { @backlog.find(target.slot) }
}

fn Ledger.is_wanted(self, target: Target, ticket: Ticket?) -> Bool {
  proved require @is_sound() and ticket == @backlog.tickets.get(target.slot)
  claim every id: Id {
    if @slot_of(id) == target.slot and target.slot != head and @is_idle(id) == target.is_new {
      result == @wants(id)
    }
  }

  not target.is_new and not @is_removed(ticket)
}

fn Ledger.is_removed(self, ticket: Ticket?) -> Bool {
  proved require @is_sound()
    and (if ticket is some(found) { @backlog.has_ticket(found) } else { true })
  claim every id: Id {
    if @backlog.tickets.get(@slot_of(id)) == ticket {
      result == (@turn_of(id) > 0 and not @wants(id))
    }
  }

  found = ticket else return false
  proof backlogs.has_item(@backlog, found)
  @backlog.item(found).content is :removed(_)
}

// The slot on the screen of a row that this change is about to make pending.
fn seat_before<Id: Owned, Value: Owned>(change: Change<Id, Value>, target: Target) -> Slot {
  if change is :insert(_, _, _) { no_seat } else { target.slot }
}

// Makes a change that has no flaw. If that cancels a row that was never shown, it returns the id.
inline fn Ledger.fold(
  edit self,
  take change: Change<Id, Value>,
  target: Target,
  ticket: Ticket,
) -> Id? {
  spec is_canceled = (old change) is :remove(_) and index_of(old @screen, (old change).id()) < 0

  proved require @is_changing(change.id(), ticket)
    and @is_aimed(change, target)
    and flaw_of(@wanted, change) is none
  proved require @has_value_ready(change.id())
  claim @is_sound() and identical(@wanted, after_change(old @wanted, change))
  claim @has_kept_seats(old self, [change], 1)
  claim if is_canceled {
    result == change.id() and @has_withdrawn(old self, target.slot)
  } else {
    result is none and @keeps_tickets(old self)
  }

  match take change {
    :update(id, value) => _ = @revalue(id, value, ticket)
    :insert(id, value, _) => {
      @put(target, ticket, proof_only(old change), proof_only(Row { id, value }))
      spec before = self
      _ = set_content(edit @backlog, ticket, :changed(value), proof_only(target.slot))
      proof content_was_set(before, self, id)
      proof is_near_if_kept(old self, self, old change)
      if seat_of(@backlog, ticket) != no_seat { @clear_way_back(target.slot, ticket) }
    }
    :move(id, _) => {
      @relocate(id, target, ticket, proof_only(old change))
      proof is_near_if_kept(old self, self, old change)
      _ = @cancel_move_if_back(target.slot, ticket)
    }
    :remove(id) => return @remove(id, target.slot, ticket)
  }

  none
}

// Gives a row a new place in the wanted list.
fn Ledger.put(
  edit self,
  target: Target,
  ticket: Ticket,
  change: ProofOnly<Change<Id, Value>>,
  row: ProofOnly<Row<Id, Value>>,
) {
  proved require @is_changing(row.id, ticket) and @can_put(change, target, row.id)
  claim @is_sound_but(target.slot) and @keeps_tickets(old self) and @keeps_content(old self, row.id)
  claim identical(@wanted, with_row(old @wanted, place_in(old @wanted, change), some(row)))
  claim identical(row_with(@wanted, row.id), some(row)) and @seat_of(row.id) != target.slot
  claim @has_other_seats_of(old self, row.id)

  if seat_of(@backlog, ticket) == target.slot {
    @step_aside(target.slot, ticket, proof_only(row.id))
  }

  spec before = self
  proof can_add(self, change, target, row.id)
  proof is_at_its_place(self, target.slot, target.slot)
  @layout.plan(:add(target.slot, target.spot))
  @bridges.drop_if_stale(@pending())
  @bridges.add(target.slot, target.spot)
  set_seat(
    edit @backlog,
    ticket,
    seat_of(@backlog, ticket),
    @layout.bookmark(),
    proof_only(target.slot),
  )
  @wanted = proof_only(with_row(@wanted, place_in(@wanted, change), some(row)))
  proof row_was_put(before, self, change, target, row)
}

// Leaves a spare slot where a row is shown, so that its own can go elsewhere.
inline fn Ledger.step_aside(edit self, slot: Slot, ticket: Ticket, id: ProofOnly<Id>) {
  proved require @is_changing(id, ticket)
    and not @wants(id)
    and @slot_of(id) == slot
    and @seat_of(id) == slot
  claim @is_sound_but(slot)
    and @keeps_tickets(old self)
    and @keeps_content(old self, id)
    and @seat_of(id) != slot
    and @has_other_seats_of(old self, id)

  spare = @slots.take_slot()
  prove @layout.has(slot) and not @layout.has(spare) by {
    layouts.is_in_order(@layout)
    prove (old self).is_in_place(id)
      and (old self).has_no_stray_slots()
      and not has_owner(@slots.slots, spare)
  }

  @layout.plan(:rename(slot, spare))
  set_seat(edit @backlog, ticket, spare, @layout.bookmark(), proof_only(slot))

  proof is_apart(old self, id)
  prove @has_no_stray_slots()
  prove @is_in_place(id)
  prove @has_sound_places()
  prove @has_wanted_order()
  prove @has_sound_contents(slot)
}

// Takes a row out of the wanted list.
inline fn Ledger.lift(edit self, _id: Id, slot: Slot, ticket: Ticket) {
  proved require @is_changing(_id, ticket) and @wants(_id) and @slot_of(_id) == slot
  claim @is_sound_but(slot) and identical(@wanted, without_row(old @wanted, _id))
  claim every id: Id { @wants(id) == ((old self).wants(id) and id != _id) }
  claim @has_other_seats_of(old self, _id)

  proof is_at_its_place(self, slot, slot)
  if @bridges.ends_at(slot) { @bridge_both_sides(slot) }

  spec bridged = self
  prove @is_in_place(_id)
  if seat_of(@backlog, ticket) != slot { @layout.plan(:remove(slot)) }
  @bridges.drop_if_stale(@pending())
  @bridges.remove(slot)
  @obstacles.forget(slot)

  proof lists.row_was_removed(@wanted, _id)
  @wanted = proof_only(without_row(@wanted, _id))
  proof is_apart(bridged, _id)
  prove @has_sound_bridges()
  prove @has_no_stray_slots()
  prove @is_in_place(_id)
  prove @has_sound_places()
  prove @has_wanted_order()
  prove @has_sound_contents(slot)
}

inline fn Ledger.relocate(
  edit self,
  id: Id,
  target: Target,
  ticket: Ticket,
  change: ProofOnly<Change<Id, Value>>,
) {
  proved require @is_changing(id, ticket) and @has_value_ready(id) and @is_aimed(change, target)
  proved require change is :move(own, _) and own == id and flaw_of(@wanted, change) is none
  claim @is_sound()
    and @keeps_tickets(old self)
    and identical(@wanted, after_change(old @wanted, change))
    and @has_other_seats_of(old self, id)

  spec row = row_with(@wanted, id) else never
  @lift(id, target.slot, ticket)
  @put(target, ticket, change, proof_only(row))
  proof is_finished(self, id)
}

// Gives a row a new value, and returns the content that it had.
inline fn Ledger.revalue(
  edit self,
  _id: Id,
  take value: Value,
  ticket: Ticket,
) -> Content<Id, Value> {
  spec after = after_change(old @wanted, :update(_id, old value))

  proved require @is_changing(_id, ticket) and @wants(_id)
  claim @is_sound() and @keeps_tickets(old self) and identical(@wanted, after)
  claim every id: Id { @wants(id) == (old self).wants(id) }
  claim @has_seats_of(old self)

  proof lists.row_was_updated(@wanted, Row { id: _id, value })
  @wanted = proof_only(after)
  spec before = self
  stale = set_content(edit @backlog, ticket, :changed(value), proof_only(@slot_of(_id)))
  proof content_was_set(before, self, _id)
  stale
}

// Returns the id if the row was never shown, so that nothing more is to be done for it.
inline fn Ledger.remove(edit self, take id: Id, slot: Slot, ticket: Ticket) -> Id? {
  proved require @is_changing(id, ticket) and @wants(id) and @slot_of(id) == slot
  claim @is_sound() and identical(@wanted, without_row(old @wanted, id))
  claim @has_other_seats_of(old self, id)
  claim if index_of(@screen, id) < 0 {
    result == id and @has_withdrawn(old self, slot)
  } else {
    result is none and @keeps_tickets(old self)
  }

  @lift(id, slot, ticket)
  spec lifted = self
  prove @is_in_place(id)
  seat = seat_of(@backlog, ticket)
  if seat == no_seat {
    _ = @backlog.withdraw(ticket)
    proof row_was_canceled(lifted, self, id)
    return id
  }

  // Any step so far may have placed another row beside this one.
  set_seat(edit @backlog, ticket, seat, @layout.bookmark(), proof_only(slot))
  _ = set_content(edit @backlog, ticket, :removed(id), proof_only(slot))
  proof content_was_set(lifted, self, old id)
  none
}

inline fn seat_of<Id: Key + Copy + Owned, Value: Owned>(
  backlog: Backlog<Pending<Id, Value>>,
  ticket: Ticket,
) -> Slot {
  proved require backlog.is_valid() and backlog.has_ticket(ticket)
  claim every slot: Slot {
    if backlog.tickets.get(slot) == ticket { backlog.get(slot)?.seat == result }
  }

  backlog.item(ticket).seat
}

inline fn set_seat<Id: Key + Copy + Owned, Value: Owned>(
  edit backlog: Backlog<Pending<Id, Value>>,
  ticket: Ticket,
  seat: Slot,
  ready_at: Bookmark,
  slot: ProofOnly<Slot>,
) {
  proved require backlog.is_valid() and backlog.tickets.get(slot) == ticket
  claim is_edited(backlog, old backlog, slot)
  claim (old backlog).get(slot) is some(was)
    and identical(backlog.get(slot), some(Pending { ..was, seat, ready_at }))

  edit state = backlog.item(ticket)
  state.seat = seat
  state.ready_at = ready_at
  proof backlogs.item_was_edited(old backlog, backlog, slot, ticket)
}

inline fn set_content<Id: Key + Copy + Owned, Value: Owned>(
  edit backlog: Backlog<Pending<Id, Value>>,
  ticket: Ticket,
  take content: Content<Id, Value>,
  slot: ProofOnly<Slot>,
) -> Content<Id, Value> {
  proved require backlog.is_valid() and backlog.tickets.get(slot) == ticket
  claim is_edited(backlog, old backlog, slot)
  claim (old backlog).get(slot) is some(was)
    and identical(backlog.get(slot), some(Pending { ..was, content }))

  stale = replace(edit backlog.item(ticket).content, content)
  proof backlogs.item_was_edited(old backlog, backlog, slot, ticket)
  stale
}
