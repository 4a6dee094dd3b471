// Why a row can be given another slot between the same two neighbors.

part of reconciler

// Whether a wanted row has this slot, and is pending with this ticket.
spec fn Ledger.is_wanted_at(self, slot: Slot, ticket: Ticket) -> Bool {
  slot > tail and @bridges.has(slot) and @backlog.tickets.get(slot) == ticket
}

// The seat of the wanted row that has this slot.
spec fn Ledger.seat_in(self, slot: Slot) -> Slot { @backlog.get(slot)?.seat else slot }

spec fn Ledger.is_new_at(self, slot: Slot) -> Bool { @backlog.get(slot)?.seat == no_seat }

// Whether a row is shown, and no other wanted row lies between its slot and its seat.
spec fn Ledger.is_near_its_seat(self, slot: Slot) -> Bool {
  @seat_in(slot) != no_seat and every other: Slot {
    if @bridges.has(other) and other != slot {
      (@layout.rank(other) < @layout.rank(@seat_in(slot)))
        == (@layout.rank(other) < @layout.rank(slot))
    }
  }
}

// How many rows on from a spot this one is.
spec fn Ledger.steps_to(self, spot: Spot, slot: Slot) -> Int {
  distance = @bridges.place(slot) - @bridges.place(spot.neighbor())
  if spot is :after(_) { distance } else { -distance }
}

// Whether `end` is past a spot, with only rows that have yet to appear between them.
spec fn Ledger.has_new_rows_to(self, spot: Spot, end: Slot) -> Bool {
  @bridges.has(spot.neighbor())
    and @bridges.has(end)
    and @steps_to(spot, end) > 0
    and every slot: Slot {
      if @bridges.has(slot) and 0 < @steps_to(spot, slot) < @steps_to(spot, end) {
        @is_new_at(slot)
      }
    }
}

// Whether nothing has changed but where pending rows have their slots, and that some have been
// given back their seats.
spec fn Ledger.has_only_seated(self, before: Ledger<Id, Value>) -> Bool {
  identical(self, Ledger {
    ..before,
    slots: @slots,
    layout: @layout,
    backlog: @backlog,
    bridges: @bridges,
    obstacles: @obstacles,
  })
    and @keeps_tickets(before)
    and @bridges.has_places_of(before.bridges)
    and every slot: Slot {
      @seat_in(slot) == before.seat_in(slot) or @seat_in(slot) == slot
    }
}

// The same, for just one row.
spec fn Ledger.has_only_seated_one(self, before: Ledger<Id, Value>, slot: Slot) -> Bool {
  @has_only_seated(before) and every other: Slot {
    (other == slot and slot != head) or @backlog.get(other)?.seat == before.backlog.get(other)?.seat
  }
}

// What's known of the row that has a place in the wanted list.
proof fn is_wanted_in<Id: Key + Copy + Owned, Value: Owned>(ledger: Ledger<Id, Value>, slot: Slot) {
  spec seat = ledger.seat_in(slot)

  require ledger.is_sound(), ledger.bridges.has(slot), slot > tail

  claim 0 < ledger.bridges.place(slot) <= ledger.wanted.size
  claim every id: Id {
    (ledger.slot_of(id) == slot) == (id == ledger.wanted[ledger.bridges.place(slot) - 1].id)
  }

  claim every id: Id {
    if ledger.slot_of(id) == slot {
      ledger.wants(id) and ledger.seat_of(id) == seat and ledger.is_in_place(id)
    } else {
      ledger.seat_of(id) != slot
        and (seat == no_seat or (ledger.seat_of(id) != seat and ledger.slot_of(id) != seat))
    }
  }

  claim ledger.layout.has(slot) and has_owner(ledger.slots.slots, slot)
  claim seat == no_seat
    or seat == slot
    or (ledger.layout.has(seat) and seat > tail and not ledger.bridges.has(seat))
  claim ledger.layout.is_in_order()
  claim ledger.has_no_stray_slots()
    and ledger.has_sound_places()
    and ledger.has_wanted_order()
    and ledger.has_sound_bridges()
    and ledger.has_sound_contents(head)

  is_at_its_place(ledger, seat, head)
  id = ledger.wanted[ledger.bridges.place(slot) - 1].id
  layouts.is_in_order(ledger.layout)
  prove ledger.is_in_place(id)
}

proof fn is_wanted_unless_removed<Id: Key + Copy + Owned, Value: Owned>(
  ledger: Ledger<Id, Value>,
  slot: Slot,
) {
  require ledger.is_sound()
  claim if ledger.backlog.get(slot) is not none {
    slot > tail and any id: Id {
      ledger.slot_of(id) == slot and (not ledger.wants(id) or ledger.bridges.has(slot))
    }
  }

  prove ledger.has_no_stray_slots() and ledger.has_sound_bridges()
}

spec fn Ledger.has_other_seats_of(self, before: Ledger<Id, Value>, id: Id) -> Bool {
  every other: Id { other == id or @is_seated(other) == before.is_seated(other) }
}

// Seated rows are shown in the order of their slots, so none is in the way of a row that's kept.
proof fn is_near_if_kept<Id: Key + Copy + Owned, Value: Owned>(
  before: Ledger<Id, Value>,
  after: Ledger<Id, Value>,
  change: Change<Id, Value>,
) {
  spec id = change.id()

  require after.is_sound(), after.wants(id), change is :insert(_, _, _) | :move(_, _)
  require identical(after.wanted, after_change(before.wanted, change)),
    identical(after.screen, before.screen)
  require after.has_other_seats_of(before, id)

  claim if before.is_kept([change], 1, id) { after.is_near_its_seat(after.slot_of(id)) }

  if not before.is_kept([change], 1, id) { return }

  (slot, seat, at) = (after.slot_of(id), after.seat_of(id), index_of(after.wanted, id))
  (above, below) = (after.slot_at(at), after.slot_at(at + 2))
  is_at_its_place(after, slot, head)
  is_wanted_in(after, slot)
  places_follow_ranks(after, head)
  prove identical(after_changes(before.wanted, [change], 1), after.wanted)
  prove if after.wanted.get(at - 1) is some(row) {
    after.is_seated(row.id) and after.is_in_place(row.id)
  }

  prove if after.wanted.get(at + 1) is some(row) {
    after.is_seated(row.id) and after.is_in_place(row.id)
  }

  prove after.bridges.place(above) == at and after.bridges.place(below) == at + 2

  // The two neighbors are seated, so the order of the screen is that of their slots.
  prove after.layout.rank(above) < after.layout.rank(seat) < after.layout.rank(below)
}

// Which rows a group keeps depends only on the two lists, and on which are seated.
proof fn kept_rows_agree<Id: Key + Copy + Owned, Value: Owned>(
  a: Ledger<Id, Value>,
  b: Ledger<Id, Value>,
  group: [Change<Id, Value>],
  count: Size,
) {
  require identical(a.wanted, b.wanted), identical(a.screen, b.screen), b.has_seats_of(a)
  claim every id: Id { a.is_kept(group, count, id) == b.is_kept(group, count, id) }

  if count > 0 { kept_rows_agree(a, b, group, count - 1) }
}

proof fn next_seats_were_kept<Id: Key + Copy + Owned, Value: Owned>(
  start: Ledger<Id, Value>,
  before: Ledger<Id, Value>,
  after: Ledger<Id, Value>,
  group: [Change<Id, Value>],
  index: Size,
) {
  require index < group.size, identical(before.screen, start.screen)
  require identical(before.wanted, after_changes(start.wanted, group, index))
  require before.has_kept_seats(start, group, index),
    after.has_kept_seats(before, [group[index]], 1)
  claim after.has_kept_seats(start, group, index + 1)
}
