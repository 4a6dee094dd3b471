// What ties a ledger's directory, layout and backlog to the two lists that they stand for.

part of reconciler

// A row's own slot, or the head if it has none.
spec fn Ledger.slot_of(self, id: Id) -> Slot { slot_in(@slots.slots, id) }

spec fn slot_in<Id: Key + Copy + Owned>(slots: SpecMap<Id, Slot>, id: Id) -> Slot {
  slots.get(id) else head
}

spec fn Ledger.state_of(self, id: Id) -> Pending<Id, Value>? { @backlog.get(@slot_of(id)) }

// The bundle that a row is waiting in, or 0 if it isn't pending.
spec fn Ledger.turn_of(self, id: Id) -> Int { @backlog.bundle_with(@slot_of(id)) }

spec fn Ledger.wants(self, id: Id) -> Bool { index_of(@wanted, id) >= 0 }

// The slot that a row has on the screen.
spec fn Ledger.seat_of(self, id: Id) -> Slot {
  if @state_of(id) is some(state) {
    state.seat
  } else if @wants(id) {
    @slot_of(id)
  } else {
    no_seat
  }
}

spec fn Ledger.is_seated(self, id: Id) -> Bool { @wants(id) and @seat_of(id) == @slot_of(id) }

spec fn Ledger.has_seats_of(self, before: Ledger<Id, Value>) -> Bool {
  every id: Id { @is_seated(id) == before.is_seated(id) }
}

// Whether a row has a slot that it isn't using, which it only may partway through a post.
spec fn Ledger.is_idle(self, id: Id) -> Bool {
  @slot_of(id) != head and not @wants(id) and @turn_of(id) == 0
}

spec fn Ledger.is_valid(self) -> Bool {
  @is_sound() and every id: Id { not @is_idle(id) }
}

spec fn Ledger.is_sound(self) -> Bool { @is_sound_but(head) }

// Whether all is well, apart from the content of the row that's being changed in this slot.
spec fn Ledger.is_sound_but(self, slot: Slot) -> Bool {
  opaque

  claim if result {
    @has_sound_parts() and every id: Id {
      if @wants(id) { @slot_of(id) > tail }
    }
  }

  @has_sound_parts()
    and @has_no_stray_slots()
    and @has_sound_places()
    and @has_wanted_order()
    and @has_sound_bridges()
    and @has_sound_contents(slot)
}

spec fn Ledger.has_sound_parts(self) -> Bool {
  @slots.is_valid()
    and @layout.is_valid()
    and @bridges.is_valid()
    and @bridges.has(@obstacles.above)
    and @bridges.has(@obstacles.below)
    and @backlog.is_valid()
    and @backlog.get(head) is none
    and has_distinct_ids(@wanted)
    and has_distinct_ids(@screen)
    and @screen.size == @layout.shown()
}

spec fn Ledger.has_no_stray_slots(self) -> Bool {
  (every slot: Slot {
    if @backlog.get(slot) is not none { has_owner(@slots.slots, slot) }
  })
    and every slot: Slot {
      if @layout.has(slot) and slot > tail {
        @slots.spares.has(slot) or has_owner(@slots.slots, slot)
      }
    }
}

spec fn has_owner<Id: Key + Copy + Owned>(slots: SpecMap<Id, Slot>, slot: Slot) -> Bool {
  opaque

  any id: Id { slots.get(id) == slot }
}

spec fn Ledger.has_sound_places(self) -> Bool {
  every id: Id { @is_in_place(id) }
}

// A row is shown in its seat and wanted in its own slot, and its bookmark covers the steps to both.
spec fn Ledger.is_in_place(self, id: Id) -> Bool {
  (slot, seat, ready_at) = (@slot_of(id), @seat_of(id), @state_of(id)?.ready_at else 0)
  index_of(@screen, id) == (if seat == no_seat { -1 } else { @layout.shown_at(seat) })
    and (seat == no_seat or @layout.shown_at(seat) >= 0)
    and (not @wants(id)
      or (slot != head and @layout.has(slot) and @layout.is_placed(slot, ready_at)))
    and (seat == slot or (@layout.shown_at(slot) < 0 and @layout.has(slot) == @wants(id)))
    and (seat == slot
      or seat == no_seat
      or (@slots.spares.has(seat) and @layout.is_unnamed(seat, ready_at)))
}

spec fn Ledger.has_wanted_order(self) -> Bool {
  every a: Id, b: Id {
    if 0 <= index_of(@wanted, a) < index_of(@wanted, b) {
      @layout.rank(@slot_of(a)) < @layout.rank(@slot_of(b))
    }
  }
}

spec fn Ledger.has_sound_contents(self, but: Slot) -> Bool {
  every id: Id {
    @slot_of(id) == but or @slot_of(id) == head or @has_sound_content(id)
  }
}

spec fn Ledger.has_sound_content(self, id: Id) -> Bool {
  row = row_with(@wanted, id)
  state = @state_of(id) else return identical(row, row_with(@screen, id))
  match state.content {
    :changed(value) => identical(row, some(Row { id, value }))
    :unchanged => @wants(id) and identical(row, row_with(@screen, id))
    :removed(own) => own == id
      and not @wants(id)
      and state.seat != no_seat
      and @layout.is_unnamed(state.seat, state.ready_at)
  }
}

// Whether a target has the slot of a change's row, and the spot that it names.
spec fn Ledger.is_aimed(self, change: Change<Id, Value>, target: Target) -> Bool {
  if target.slot == head or target.slot != @slot_of(change.id()) { return false }

  :insert(_, _, place) | :move(_, place) = change else return true
  match place {
    :first => target.spot == :after(head)
    :last => target.spot == :before(tail)
    :before(other) => target.spot == :before(@slot_of(other)) and @slot_of(other) != head
    :after(other) => target.spot == :after(@slot_of(other)) and @slot_of(other) != head
  }
}

// Whether it's the same, apart from the slots of idle rows.
spec fn Ledger.is_as_before(self, before: Ledger<Id, Value>) -> Bool {
  identical(self, Ledger { ..before, slots: @slots })
    and @has_seats_of(before)
    and every id: Id { @turn_of(id) == before.turn_of(id) }
}

// Whether every row has the slot, the ticket and the bundle that it had.
spec fn Ledger.keeps_tickets(self, before: Ledger<Id, Value>) -> Bool {
  identical(@slots.slots, before.slots.slots)
    and @slots.is_swept() == before.slots.is_swept()
    and @backlog.has_bundles_of(before.backlog)
    and @backlog.room() == before.backlog.room()
}

proof fn is_still_sound<Id: Key + Copy + Owned, Value: Owned>(
  before: Ledger<Id, Value>,
  after: Ledger<Id, Value>,
  but: Slot,
) {
  require before.is_sound(), after.slots.is_valid(), after.backlog.is_valid()
  require identical(after, Ledger { ..before, slots: after.slots, backlog: after.backlog })
  require identical(after.slots.slots, before.slots.slots),
    identical(after.slots.spares, before.slots.spares)
  require every slot: Slot { identical(after.backlog.get(slot), before.backlog.get(slot)) }
  claim after.is_sound_but(but)
}

proof fn row_became_pending<Id: Key + Copy + Owned, Value: Owned>(
  before: Ledger<Id, Value>,
  after: Ledger<Id, Value>,
  id: Id,
) {
  spec slot = before.slot_of(id)

  require before.is_sound(), after.backlog.is_valid(), slot != head, before.state_of(id) is none
  require identical(after, Ledger { ..before, backlog: after.backlog })
  require after.state_of(id) is some(state)
    and state.seat == before.seat_of(id)
    and state.ready_at == 0
  require every other: Slot {
    other == slot or identical(after.backlog.get(other), before.backlog.get(other))
  }

  claim after.is_sound_but(slot)

  prove after.has_no_stray_slots()
  prove after.has_sound_places()
}

// A row that has no slot can be given a free one, and an idle row's can be taken back.
proof fn slot_was_given<Id: Key + Copy + Owned, Value: Owned>(
  before: Ledger<Id, Value>,
  after: Ledger<Id, Value>,
  id: Id,
) {
  spec slot = after.slot_of(id)

  require before.is_sound(),
    before.slot_of(id) == head,
    before.slots.is_free(slot),
    after.has_other_slots_of(before, id)

  claim after.is_sound() and after.is_idle(id) and after.is_as_before(before)

  prove not has_owner(before.slots.slots, slot)
  prove every other: Slot {
    if has_owner(before.slots.slots, other) { has_owner(after.slots.slots, other) }
  }

  prove before.has_no_stray_slots() and before.is_in_place(id)
  prove after.is_in_place(id) by { layouts.is_in_order(before.layout) }
  prove after.has_sound_places()
  prove after.has_wanted_order()
  prove after.has_sound_contents(head)
}

proof fn slot_was_taken_back<Id: Key + Copy + Owned, Value: Owned>(
  before: Ledger<Id, Value>,
  after: Ledger<Id, Value>,
  id: Id,
) {
  spec slot = before.slot_of(id)

  require before.is_sound(),
    before.is_idle(id),
    after.slot_of(id) == head,
    after.has_other_slots_of(before, id)

  claim after.is_sound() and after.is_as_before(before)

  prove every other: Slot {
    if other != slot and has_owner(before.slots.slots, other) {
      has_owner(after.slots.slots, other)
    }
  }

  prove before.has_no_stray_slots() and before.is_in_place(id)
  prove after.has_sound_places()
  prove after.has_sound_contents(head)
}

spec fn Ledger.has_other_slots_of(self, before: Ledger<Id, Value>, id: Id) -> Bool {
  @slots.is_valid()
    and identical(self, Ledger { ..before, slots: @slots })
    and identical(@slots.spares, before.slots.spares)
    and every other: Id {
      other == id or @slots.slots.get(other) == before.slots.slots.get(other)
    }
}

// With nothing pending, the screen is the list that's wanted.
proof fn is_up_to_date<Id: Key + Copy + Owned, Value: Owned>(ledger: Ledger<Id, Value>) {
  require ledger.is_sound()
  claim every id: Id {
    if ledger.turn_of(id) == 0 {
      identical(row_with(ledger.screen, id), row_with(ledger.wanted, id))
    }
  }

  claim are_in_order(ledger)
  claim if ledger.backlog.size == 0 { identical(ledger.screen, ledger.wanted) }

  layouts.is_in_order(ledger.layout)
  prove ledger.has_sound_places() and ledger.has_wanted_order() and ledger.has_sound_contents(head)
  prove every id: Id {
    if ledger.turn_of(id) == 0 {
      identical(row_with(ledger.screen, id), row_with(ledger.wanted, id))
    }
  }

  prove are_in_order(ledger)
  if ledger.backlog.size == 0 { lists.are_the_same(ledger.screen, ledger.wanted) }
}

spec fn are_in_order<Id: Key + Copy + Owned, Value: Owned>(ledger: Ledger<Id, Value>) -> Bool {
  every a: Id, b: Id {
    if ledger.turn_of(a) == 0 and ledger.turn_of(b) == 0 {
      (index_of(ledger.screen, a) < index_of(ledger.screen, b))
        == (index_of(ledger.wanted, a) < index_of(ledger.wanted, b))
    }
  }
}

// Whether the only change to a backlog is in this slot's item.
spec fn is_edited<Id: Key + Copy + Owned, Value: Owned>(
  after: Backlog<Pending<Id, Value>>,
  before: Backlog<Pending<Id, Value>>,
  slot: Slot,
) -> Bool {
  after.is_valid()
    and after.has_bundles_of(before)
    and after.room() == before.room()
    and every other: Slot {
      other == slot or identical(after.get(other), before.get(other))
    }
}

// Whether a change has brought its row into a bundle, along with any that were tied to it. The row
// itself leaves again if it's canceled.
spec fn Ledger.has_tied(
  self,
  before: Ledger<Id, Value>,
  id: Id,
  bundle: Int,
  is_canceled: Bool,
) -> Bool {
  was = before.turn_of(id)
  joining = if was == 0 { 1 } else if was == bundle { 0 } else { before.backlog.count(was) }
  identical(@slots.slots, before.slots.slots)
    and @slots.is_swept() == before.slots.is_swept()
    and bundle > 0
    and @backlog.is_open(bundle)
    and @turn_of(id) == (if is_canceled { 0 } else { bundle })
    and @backlog.size == before.backlog.size + Int(was == 0) - Int(is_canceled)
    and @backlog.room() == before.backlog.room() - Int(was == 0)
    and @backlog.count(bundle) == before.backlog.count(bundle) + joining - Int(is_canceled)
    and (every other: Int {
      other == bundle
        or (other == was and was > 0)
        or @backlog.count(other) == before.backlog.count(other)
    })
    and every other: Id {
      other == id
        or @turn_of(other)
          == if was > 0 and before.turn_of(other) == was { bundle } else { before.turn_of(other) }
    }
}

// How many pending rows have to appear with this one, counting itself.
spec fn Ledger.tied_to(self, id: Id) -> Int {
  if @turn_of(id) == 0 { 0 } else { @backlog.count(@turn_of(id)) }
}

// Whether the rows that were pending have the turns that they had, though maybe by other numbers.
spec fn Ledger.keeps_turns(self, before: Ledger<Id, Value>) -> Bool {
  @backlog.size == before.backlog.size
    and (every id: Id {
      (@turn_of(id) == 0) == (before.turn_of(id) == 0) and @tied_to(id) == before.tied_to(id)
    })
    and every a: Id, b: Id {
      (@turn_of(a) < @turn_of(b)) == (before.turn_of(a) < before.turn_of(b))
    }
}

// A post never unties two rows, and never drops a pending row that's in either list.
spec fn Ledger.keeps_ties(self, before: Ledger<Id, Value>) -> Bool {
  (every id: Id {
    if before.turn_of(id) > 0 { @is_pending_or_gone(id) }
  })
    and every a: Id, b: Id {
      if 0 < before.turn_of(a)
          and before.turn_of(a) == before.turn_of(b)
          and @turn_of(a) > 0
          and @turn_of(b) > 0 {
        @turn_of(a) == @turn_of(b)
      }
    }
}

spec fn Ledger.is_pending_or_gone(self, id: Id) -> Bool {
  @turn_of(id) > 0 or (not @wants(id) and index_of(@screen, id) < 0)
}

// What posting one change by itself does.
spec fn Ledger.has_posted(self, before: Ledger<Id, Value>, change: Change<Id, Value>) -> Bool {
  identical(@wanted, after_change(before.wanted, change))
    and @is_pending_or_gone(change.id())
    and @has_kept_seats(before, [change], 1)
    and @keeps_ties(before)
    and @backlog.size <= before.backlog.size + Int(before.turn_of(change.id()) == 0)
    and every id: Id { @tied_to(id) <= 1 or @tied_to(id) <= before.tied_to(id) }
}

// Whether every row has kept its turn, apart from one that may have left or joined at the back.
spec fn Ledger.has_tied_nothing(self, before: Ledger<Id, Value>, id: Id) -> Bool {
  (every other: Id {
    other == id or (@turn_of(other) == 0) == (before.turn_of(other) == 0)
  }) and @keeps_queue(before)
}

// The rows that were pending are in the order that they had, and any others come singly after them.
spec fn Ledger.keeps_queue(self, before: Ledger<Id, Value>) -> Bool {
  every a: Id, b: Id {
    if a != b and @turn_of(a) > 0 and @turn_of(b) > 0 {
      if before.turn_of(a) > 0 and before.turn_of(b) > 0 {
        (@turn_of(a) < @turn_of(b)) == (before.turn_of(a) < before.turn_of(b))
      } else if before.turn_of(a) > 0 {
        @turn_of(a) < @turn_of(b)
      } else {
        @turn_of(a) != @turn_of(b)
      }
    }
  }
}

// Whether a new directory has given these ids the first slots, in order.
spec fn has_numbered<Id: Key + Copy + Owned>(slots: Directory<Id>, ids: [Id]) -> Bool {
  (every index, id in ids { slots.slots.get(id) is some(slot) and slot == index + 2 })
    and every id: Id {
      if slots.slots.get(id) is some(slot) { 2 <= slot < ids.size + 2 and ids[slot - 2] == id }
    }
}

// Whether a change is being made to the row that has this ticket.
spec fn Ledger.is_changing(self, id: Id, ticket: Ticket) -> Bool {
  @is_sound_but(@slot_of(id))
    and @slot_of(id) != head
    and @backlog.tickets.get(@slot_of(id)) == ticket
}

// Whether a wanted row's value is pending, or else on the screen.
spec fn Ledger.has_value_ready(self, id: Id) -> Bool {
  row = row_with(@wanted, id)
  not @wants(id) or match @state_of(id)?.content else :unchanged {
    :changed(value) => identical(row, some(Row { id, value }))
    :unchanged => identical(row, row_with(@screen, id))
    :removed(_) => false
  }
}

spec fn Ledger.keeps_content(self, before: Ledger<Id, Value>, id: Id) -> Bool {
  @state_of(id) is some(now)
    and before.state_of(id) is some(was)
    and identical(now.content, was.content)
}

spec fn Ledger.has_withdrawn(self, before: Ledger<Id, Value>, slot: Slot) -> Bool {
  identical(@slots, before.slots)
    and before.backlog.get(slot) is some(state)
    and @backlog.has_lost(before.backlog, slot, state)
}

// No other row shares a slot with this one.
proof fn is_apart<Id: Key + Copy + Owned, Value: Owned>(ledger: Ledger<Id, Value>, id: Id) {
  spec slot = ledger.slot_of(id)

  require ledger.is_sound_but(slot), slot != head

  claim ledger.has_no_stray_slots()
    and ledger.has_sound_places()
    and ledger.has_wanted_order()
    and ledger.has_sound_bridges()
    and ledger.has_sound_contents(slot)
  claim every other: Id {
    if other != id {
      ledger.slot_of(other) != slot and ledger.seat_of(other) != slot
    }
  }

  claim every other: Slot {
    if ledger.has_same_rank(slot, other) { other == slot }
  }

  prove every other: Slot {
    if ledger.has_same_rank(slot, other) { other == slot }
  } by {
    layouts.is_in_order(ledger.layout)
  }
}

spec fn Ledger.has_same_rank(self, a: Slot, b: Slot) -> Bool {
  @layout.has(a) and @layout.rank(a) == @layout.rank(b)
}

proof fn is_finished<Id: Key + Copy + Owned, Value: Owned>(ledger: Ledger<Id, Value>, id: Id) {
  require ledger.is_sound_but(ledger.slot_of(id)), ledger.has_sound_content(id)
  claim ledger.is_sound()
}

proof fn content_was_set<Id: Key + Copy + Owned, Value: Owned>(
  before: Ledger<Id, Value>,
  after: Ledger<Id, Value>,
  id: Id,
) {
  spec slot = before.slot_of(id)

  require before.is_sound_but(slot), slot != head, after.has_sound_content(id)
  require identical(after, Ledger { ..before, backlog: after.backlog }),
    is_edited(after.backlog, before.backlog, slot)
  require before.state_of(id) is some(was)
    and after.state_of(id) is some(now)
    and now.seat == was.seat
    and (now.ready_at == was.ready_at or now.content is :removed(_))

  claim after.is_sound()

  is_apart(before, id)
  prove after.has_no_stray_slots()
  prove after.has_sound_places()
  prove after.has_sound_contents(head)
}

proof fn row_was_canceled<Id: Key + Copy + Owned, Value: Owned>(
  before: Ledger<Id, Value>,
  after: Ledger<Id, Value>,
  id: Id,
) {
  spec slot = before.slot_of(id)

  require before.is_sound_but(slot),
    slot != head,
    not before.wants(id),
    before.seat_of(id) == no_seat
  require identical(after, Ledger { ..before, backlog: after.backlog }),
    after.backlog.is_valid(),
    after.has_withdrawn(before, slot)

  claim after.is_sound()

  is_apart(before, id)
  prove after.is_in_place(id)
  prove after.has_sound_places()
  prove after.has_sound_contents(head)
}

// Where an insert or a move puts its row, in a list that doesn't have it.
spec fn place_in<Id: Key + Copy + Owned, Value: Owned>(
  rows: [Row<Id, Value>],
  change: Change<Id, Value>,
) -> Int {
  if change is :insert(_, _, place) | :move(_, place) { index_for(rows, place) } else { 0 }
}

spec fn Ledger.can_put(self, change: Change<Id, Value>, target: Target, id: Id) -> Bool {
  :insert(_, _, place) | :move(_, place) = change else return false
  id == change.id()
    and not @wants(id)
    and @is_aimed(change, target)
    and if place is :before(other) | :after(other) { @wants(other) } else { true }
}

proof fn can_add<Id: Key + Copy + Owned, Value: Owned>(
  ledger: Ledger<Id, Value>,
  change: Change<Id, Value>,
  target: Target,
  id: Id,
) {
  spec neighbor = target.spot.neighbor()
  spec rank = ledger.layout.rank(neighbor) + Int(target.spot is :after(_))

  require ledger.is_sound_but(target.slot),
    ledger.can_put(change, target, id),
    ledger.seat_of(id) != target.slot

  claim ledger.layout.allows(:add(target.slot, target.spot))
  claim every other: Id {
    if ledger.wants(other) {
      (index_of(ledger.wanted, other) < place_in(ledger.wanted, change))
        == (ledger.layout.rank(ledger.slot_of(other)) < rank)
    }
  }

  claim ledger.bridges.has(neighbor)
    and ledger.bridges.place(neighbor) + Int(target.spot is :after(_))
      == place_in(ledger.wanted, change) + 1
  claim not ledger.slots.spares.has(neighbor)
  claim every other: Id {
    if ledger.slot_of(other) == neighbor and neighbor != head { ledger.wants(other) }
  }

  layouts.is_in_order(ledger.layout)
}

proof fn row_was_put<Id: Key + Copy + Owned, Value: Owned>(
  before: Ledger<Id, Value>,
  after: Ledger<Id, Value>,
  change: Change<Id, Value>,
  target: Target,
  row: Row<Id, Value>,
) {
  spec slot = target.slot

  require before.is_sound_but(slot),
    before.can_put(change, target, row.id),
    before.seat_of(row.id) != slot
  require identical(after.slots, before.slots), identical(after.screen, before.screen)
  require after.obstacles == before.obstacles
  require identical(
    after.wanted,
    with_row(before.wanted, place_in(before.wanted, change), some(row)),
  )
  require after.layout.is_valid(),
    after.layout.shown() == before.layout.shown(),
    after.layout.has_planned(before.layout, :add(slot, target.spot))
  require after.bridges.is_valid(),
    after.bridges.has_added(before.bridges, slot, place_in(before.wanted, change) + 1)
  require is_edited(after.backlog, before.backlog, slot)
  require before.state_of(row.id) is some(was)
    and after.state_of(row.id) is some(now)
    and now.seat == was.seat
    and after.layout.is_placed(slot, now.ready_at)
    and after.layout.is_unnamed(now.seat, now.ready_at)

  claim after.is_sound_but(slot) and identical(row_with(after.wanted, row.id), some(row))

  can_add(before, change, target, row.id)
  is_apart(before, row.id)
  lists.row_was_added(before.wanted, place_in(before.wanted, change), row)
  prove after.has_no_stray_slots()
  prove after.has_sound_bridges()
  prove after.is_in_place(row.id)
  prove after.has_sound_places()
  prove after.has_wanted_order()
  prove after.has_sound_contents(slot)
}
