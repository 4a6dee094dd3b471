// Why reading the wanted list finds its rows, and changes nothing that a caller can see.

part of reconciler

// The head, a wanted row's slot or the tail. A row's place is one more than its index.
spec fn Ledger.slot_at(self, place: Int) -> Slot {
  if place <= 0 {
    head
  } else if place > @wanted.size {
    tail
  } else {
    @slot_of(@wanted[place - 1].id)
  }
}

spec fn Ledger.has_sound_bridges(self) -> Bool {
  @bridges.rows() == @wanted.size and every id: Id {
    if @wants(id) { @bridges.place(@slot_of(id)) == index_of(@wanted, id) + 1 }
  }
}

// Whether all that it has done is take steps from the log, and build bridges.
spec fn Ledger.has_only_read(self, before: Ledger<Id, Value>) -> Bool {
  identical(self, Ledger { ..before, layout: @layout, bridges: @bridges })
    and @layout.looks_like(before.layout)
    and @bridges.has_places_of(before.bridges)
}

spec fn Ledger.are_edges_of(self, page: Page<Id, Value>, above: Slot, below: Slot) -> Bool {
  lists.flaw_of_stretch(@wanted, page) is none
    and @bridges.place(above) == index_for(@wanted, page.start)
    and @bridges.place(below) == index_for(@wanted, page.end) + 1
}

spec fn Ledger.is_named_by(self, page: Page<Id, Value>, slot: Slot) -> Bool {
  0 < @bridges.place(slot) <= @wanted.size
    and entry_index(page, @wanted[@bridges.place(slot) - 1].id) >= 0
}

// No other slot has a place.
proof fn is_at_its_place<Id: Key + Copy + Owned, Value: Owned>(
  ledger: Ledger<Id, Value>,
  slot: Slot,
  but: Slot,
) {
  spec place = ledger.bridges.place(slot)

  require ledger.is_sound_but(but)

  claim ledger.has_sound_bridges()
  claim if place >= 0 { slot == ledger.slot_at(place) }
  claim if 0 < place <= ledger.wanted.size {
    index_of(ledger.wanted, ledger.wanted[place - 1].id) == place - 1
  }
}

proof fn places_follow_ranks<Id: Key + Copy + Owned, Value: Owned>(
  ledger: Ledger<Id, Value>,
  but: Slot,
) {
  require ledger.is_sound_but(but)
  claim every slot: Slot {
    if ledger.bridges.has(slot) { ledger.layout.has(slot) }
  } by {
    is_at_its_place(ledger, slot, but)
    layouts.is_in_order(ledger.layout)
  }

  claim every a: Slot, b: Slot {
    if 0 <= ledger.bridges.place(a) < ledger.bridges.place(b) {
      ledger.layout.rank(a) < ledger.layout.rank(b)
    }
  } by {
    is_at_its_place(ledger, a, but)
    is_at_its_place(ledger, b, but)
    layouts.is_in_order(ledger.layout)
  }
}
