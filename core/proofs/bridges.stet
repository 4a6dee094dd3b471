// Why a bridge always joins two slots that are next to each other in the list.

part of bridges

spec data Places { of_slots: List<Int>, rows: Int }

// The head has place 0, and the tail comes after the rows. A slot that isn't in the list has -1.
pub spec fn Bridges.place(self, slot: Slot) -> Int { @places.at(slot) }

pub spec fn Bridges.has(self, slot: Slot) -> Bool { @place(slot) >= 0 }

pub spec fn Bridges.rows(self) -> Int { @places.rows }

pub spec fn Bridges.is_across(self, spot: Spot, slot: Slot) -> Bool {
  @has(spot.neighbor())
    and @has(slot)
    and @place(slot) == @place(spot.neighbor()) + spot.direction()
}

pub spec fn Bridges.has_places_of(self, before: Bridges) -> Bool {
  identical(@places, before.places)
}

pub spec fn Bridges.has_added(self, before: Bridges, slot: Slot, place: Int) -> Bool {
  @rows() == before.rows() + 1 and every other: Slot {
    was = before.place(other)
    @place(other) == if other == slot { place } else { was + Int(was >= place) }
  }
}

pub spec fn Bridges.is_valid(self) -> Bool {
  opaque

  claim if result { @places.are_sound() }

  @places.are_sound() and every spot: Spot {
    if @far_ends.get(spot) is some(far_end) {
      @is_across(spot, far_end) and @far_ends.get(spot.seen_from(far_end)) == spot.neighbor()
    }
  }
}

spec fn Places.are_sound(self) -> Bool {
  @rows >= 0
    and @at(head) == 0
    and @at(tail) == @rows + 1
    and (every slot: Slot { -1 <= @at(slot) <= @rows + 1 })
    and every a: Slot, b: Slot {
      if @at(a) >= 0 and @at(a) == @at(b) { a == b }
    }
}

spec fn Places.at(self, slot: Int) -> Int {
  opaque

  if 0 <= slot < @of_slots.size { @of_slots[slot] } else { -1 }
}

spec fn first_places(rows: Size) -> Places {
  opaque

  claim result.rows == rows and result.at(head) == 0 and result.at(tail) == rows + 1
  claim every slot: Slot {
    slot <= tail or result.at(slot) == if slot < rows + 2 { slot - 1 } else { -1 }
  }

  Places { of_slots: [0, rows + 1] + range_list(1, rows + 1), rows }
}

spec fn Places.with_slot(self, slot: Slot, place: Int) -> Places {
  opaque

  claim result.rows == @rows + 1
  claim every other: Slot {
    place < 0
      or result.at(other)
        == if other == slot { place } else { @at(other) + Int(@at(other) >= place) }
  }

  Places {
    of_slots: range_list(0, max(@of_slots.size, slot + 1))
      .map(other => if other == slot { place } else { @at(other) + Int(@at(other) >= place) }),
    rows: @rows + 1,
  }
}

spec fn Places.without(self, slot: Slot) -> Places {
  opaque

  claim result.rows == @rows - 1
  claim every other: Slot {
    @at(slot) < 0
      or result.at(other)
        == if other == slot { -1 } else { @at(other) - Int(@at(other) > @at(slot)) }
  }

  Places {
    of_slots: range_list(0, @of_slots.size)
      .map(other => if other == slot { -1 } else { @at(other) - Int(@at(other) > @at(slot)) }),
    rows: @rows - 1,
  }
}
