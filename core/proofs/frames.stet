// What's true as each row of a batch is settled.

part of reconciler

// Where a slot's owner is among the ids.
spec fn owner_index<Id: Key + Copy + Owned>(slots: SpecMap<Id, Slot>, slot: Slot) -> Int {
  opaque

  slots.entry_list().find_where(entry => entry.value == slot) else -1
}

spec fn can_settle_slot(
  layout: Layout,
  slot: Slot,
  seat: Slot,
  ready_at: Bookmark,
  is_wanted: Bool,
) -> Bool {
  layout.is_valid()
    and slot > tail
    and (if is_wanted {
      layout.has(slot) and layout.is_placed(slot, ready_at)
    } else {
      seat != no_seat
    })
    and (seat == slot or layout.shown_at(slot) < 0)
    and (seat == no_seat or layout.shown_at(seat) >= 0)
    and (seat == no_seat or (seat == slot and is_wanted) or layout.is_unnamed(seat, ready_at))
}

spec fn has_settled_slot(
  after: Layout,
  before: Layout,
  slot: Slot,
  seat: Slot,
  is_wanted: Bool,
  to: Int,
) -> Bool {
  is_vacated = seat != no_seat and not (seat == slot and is_wanted)
  from = if seat == no_seat { -1 } else { before.shown_at(seat) }
  after.is_valid()
    and after.keeps_bookmarks(before)
    and after.shown() == before.shown() - Int(seat != no_seat) + Int(is_wanted)
    and (if is_wanted { after.shown_at(slot) == to and after.is_placed(slot, 0) } else { true })
    and (every other: Slot {
      was = before.rank(other)
      after.rank(other)
        == if is_vacated and other == seat {
          -1
        } else {
          was - Int(is_vacated and was > before.rank(seat))
        }
    })
    and every other: Slot {
      other == slot
        or other == seat
        or after.shown_at(other)
          == displaced(before.shown_at(other), from, if is_wanted { to } else { -1 })
    }
}

proof fn can_settle<Id: Key + Copy + Owned, Value: Owned>(ledger: Ledger<Id, Value>, id: Id) {
  require ledger.is_sound(), ledger.turn_of(id) > 0
  claim ledger.is_in_place(id) and ledger.has_sound_content(id)
  claim ledger.state_of(id) is some(state)
    and can_settle_slot(
      ledger.layout,
      ledger.slot_of(id),
      state.seat,
      state.ready_at,
      ledger.wants(id),
    )
}

// Whether just this row has stopped being pending.
spec fn Ledger.has_settled(self, before: Ledger<Id, Value>, id: Id) -> Bool {
  bundle = before.turn_of(id)
  @is_valid()
    and bundle > 0
    and identical(@wanted, before.wanted)
    and @backlog.size == before.backlog.size - 1
    and @has_other_seats_of(before, id)
    and (every other: Id {
      @turn_of(other) == if other == id { 0 } else { before.turn_of(other) }
    })
    and every other: Int {
      @backlog.count(other) == before.backlog.count(other) - Int(other == bundle)
    }
}

proof fn row_was_settled<Id: Key + Copy + Owned, Value: Owned>(
  before: Ledger<Id, Value>,
  after: Ledger<Id, Value>,
  id: Id,
  to: Size,
) {
  spec slot = before.slot_of(id)
  spec seat = before.seat_of(id)

  require before.is_valid(),
    after.slots.is_valid(),
    after.backlog.is_valid(),
    identical(after.bridges, before.bridges),
    after.obstacles == before.obstacles,
    identical(after.wanted, before.wanted)
  require before.state_of(id) is some(state) and after.backlog.has_lost(before.backlog, slot, state)
  require has_settled_slot(after.layout, before.layout, slot, seat, before.wants(id), to)
  require every other: Id {
    after.slots.slots.get(other)
      == if other == id and not before.wants(id) { none } else { before.slots.slots.get(other) }
  }

  require every other: Slot {
    other == seat or after.slots.spares.has(other) == before.slots.spares.has(other)
  }

  require identical(
    after.screen,
    with_row(without_row(before.screen, id), to, row_with(before.wanted, id)),
  )

  claim after.has_settled(before, id)
  claim if before.wants(id) {
    to < before.screen.size + Int(index_of(before.screen, id) < 0)
  }

  is_still_sound(before, before, slot)
  is_apart(before, id)
  prove before.is_in_place(id) and before.has_sound_content(id)
  prove if before.wants(id) { to < after.layout.shown() } by { layouts.is_in_order(after.layout) }
  prove seat == no_seat or before.layout.has(seat) by { layouts.is_in_order(before.layout) }

  lists.row_was_replaced(before.screen, id, to, row_with(before.wanted, id))
  prove every other: Id {
    if other != id and seat != no_seat {
      before.seat_of(other) != seat and before.slot_of(other) != seat
    }
  }

  prove every other: Slot {
    if (other != slot or before.wants(id)) and has_owner(before.slots.slots, other) {
      has_owner(after.slots.slots, other)
    }
  }

  prove after.has_sound_parts()
  prove after.has_no_stray_slots()
  prove after.is_in_place(id)
  prove after.has_sound_places()
  prove after.has_wanted_order()
  prove after.has_sound_bridges()
  prove after.has_sound_contents(head)
  prove after.is_sound()
}

// Whether settling a row has added one edit for it, or else left the screen as it was.
spec fn Ledger.has_added_edit(
  self,
  before: Ledger<Id, Value>,
  earlier: [Edit<Value>],
  edits: [Edit<Value>],
  id: Id,
) -> Bool {
  if edits.size <= earlier.size {
    return identical(edits, earlier)
      and identical(@edited, before.edited)
      and identical(@screen, before.screen)
  }

  next = edits[edits.size - 1]
  identical(edits, earlier + [next])
    and identical(@edited, before.edited + [Subject { id }])
    and fits(next, before.screen.size)
    and identical(@screen, after_edit(before.screen, next, row_from(next, id)))
    and is_up_to_date_for(@wanted, next, id)
    and (next is :update(_, _) or not before.is_seated(id))
    and source_of(next) == index_of(before.screen, id)
    and every other: Id {
      other == id
        or index_of(@screen, other)
          == displaced(index_of(before.screen, other), source_of(next), destination_of(next))
    }
}

spec fn source_of<Value: Owned>(next: Edit<Value>) -> Int {
  if next is :update(at, _) | :move(at, _, _) | :remove(at) { at } else { -1 }
}

spec fn destination_of<Value: Owned>(next: Edit<Value>) -> Int {
  if next is :insert(at, _) | :update(at, _) | :move(_, at, _) { at } else { -1 }
}

// Whether these edits turn the screen that it started with into the one that it has, with one at
// most for each row that has been settled.
spec fn Ledger.has_edited(self, start: Ledger<Id, Value>, edits: [Edit<Value>]) -> Bool {
  @is_valid()
    and identical(@wanted, start.wanted)
    and start.screen.size == start.layout.shown()
    and identical(after_edits(start.screen, edits, @edited), some(@screen[..]))
    and edits.size == @edited.size
    and edits.size <= start.backlog.size - @backlog.size
    and takes_only_old_rows(edits)
    and (every id: Id { @turn_of(id) == 0 or @turn_of(id) == start.turn_of(id) })
    and (every index, subject in @edited {
      id = subject.id
      start.turn_of(id) > 0 and @turn_of(id) == 0 and is_up_to_date_for(@wanted, edits[index], id)
    })
    and (every id: Id {
      if start.is_seated(id) { @is_seated(id) }
    })
    and (every index, subject in @edited {
      edits[index] is :update(_, _) or not start.is_seated(subject.id)
    })
    and (every j in 0..@edited.size {
      every i in 0..j { @edited[i].id != @edited[j].id }
    })
    and every id: Id {
      if @turn_of(id) > 0 and index_of(@screen, id) >= 0 {
        position_after(edits, index_of(start.screen, id)) == some(index_of(@screen, id))
      }
    }
}

proof fn edit_was_added<Id: Key + Copy + Owned, Value: Owned>(
  start: Ledger<Id, Value>,
  before: Ledger<Id, Value>,
  after: Ledger<Id, Value>,
  earlier: [Edit<Value>],
  edits: [Edit<Value>],
  id: Id,
) {
  require before.has_edited(start, earlier),
    after.has_settled(before, id),
    after.has_added_edit(before, earlier, edits, id)
  claim after.has_edited(start, edits)

  if edits.size > earlier.size {
    // The row hasn't had an edit yet, so it's one that the batch started with, if it's shown.
    scroll.takes_another_old_row(edits, index_of(start.screen, id))
  }
}

// Whether all of the rows that have been settled were in this bundle.
spec fn Ledger.has_taken_from(self, before: Ledger<Id, Value>, bundle: Int) -> Bool {
  taken = before.backlog.size - @backlog.size
  (every id: Id {
    @turn_of(id) == before.turn_of(id) or (@turn_of(id) == 0 and before.turn_of(id) == bundle)
  })
    and (every other: Int {
      @backlog.count(other) == before.backlog.count(other) - if other == bundle { taken } else { 0 }
    })
    and (taken == 0 or any id: Id { @has_taken(before, id) })
}

spec fn Ledger.has_taken(self, before: Ledger<Id, Value>, id: Id) -> Bool {
  before.turn_of(id) > 0 and @turn_of(id) == 0
}

// Whether the rows that have been settled are all of those in the oldest bundles.
spec fn Ledger.has_taken_oldest(self, start: Ledger<Id, Value>) -> Bool {
  (every a: Id, b: Id {
    if @has_taken(start, a) and @turn_of(b) > 0 { start.turn_of(a) < start.turn_of(b) }
  }) and every id: Id { @turn_of(id) == 0 or @tied_to(id) == start.tied_to(id) }
}

// Whether the rows that have been settled fit a budget, or else are a single bundle.
spec fn Ledger.keeps_to(self, start: Ledger<Id, Value>, budget: Int) -> Bool {
  taken = start.backlog.size - @backlog.size
  (taken > 0 or every id: Id { not @has_taken(start, id) })
    and (taken <= budget
      or (budget > 0 and (any id: Id { taken == start.tied_to(id) }) and every a: Id, b: Id {
        if @has_taken(start, a) and @has_taken(start, b) { start.turn_of(a) == start.turn_of(b) }
      }))
}

spec fn Ledger.has_made_batch(
  self,
  start: Ledger<Id, Value>,
  edits: [Edit<Value>],
  budget: Int,
) -> Bool {
  @has_edited(start, edits)
    and @has_taken_oldest(start)
    and @keeps_to(start, budget)
    and (@backlog.size == 0 or @backlog.size < start.backlog.size or budget == 0)
}

// Whether this row has been settled, along with its bundle if there were any edits, and no other.
spec fn Ledger.has_taken_early(self, start: Ledger<Id, Value>, id: Id) -> Bool {
  @turn_of(id) == 0
    and Int(start.turn_of(id) > 0) <= start.backlog.size - @backlog.size <= start.tied_to(id)
    and (every other: Id { @tied_to(other) <= start.tied_to(other) })
    and every other: Id {
      if other != id and start.turn_of(other) > 0 {
        (@turn_of(other) == 0) == (@edited.size > 0 and start.turn_of(other) == start.turn_of(id))
      }
    }
}

// The scroll rule follows a row by its position, and that finds the same row.
proof fn stays_on_screen<Id: Key + Copy + Owned, Value: Owned>(
  rows: [Row<Id, Value>],
  edits: [Edit<Value>],
  subjects: [Subject<Id>],
  index: Int,
) {
  require 0 <= index < rows.size, edits.size == subjects.size
  claim if after_edits(rows, edits, subjects) is some(after)
      and position_after(edits, index) is some(position) {
    0 <= position < after.size and after[position].id == rows[index].id
  }

  if edits.size > 0 {
    stays_on_screen(rows, edits[..edits.size - 1], subjects[..edits.size - 1], index)
  }
}
