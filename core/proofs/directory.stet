// What keeps a directory's maps and its vacant slots sound.

part of directory

pub spec fn Directory.is_valid(self) -> Bool {
  opaque

  claim if result { @has_distinct_slots() }

  @has_sound_maps()
    and @has_sound_positions()
    and (every id: Id {
      @slots.get(id) == if @retired.has(id) { none } else { @stored.get(id) }
    })
    and (every id in @retired { @stored.has(id) })
    and (every j in 0..@retired.size {
      every i in 0..j { @retired[i] != @retired[j] }
    })
}

// No slot is in use twice, and neither end of the order is given out.
pub spec fn Directory.has_distinct_slots(self) -> Bool {
  (every id: Id {
    if @slots.get(id) is some(slot) { slot > tail and not @spares.has(slot) }
  })
    and (every a: Id, b: Id {
      if @slots.get(a) is some(slot) and @slots.get(b) == slot { a == b }
    })
    and (every slot: Slot {
      if @spares.has(slot) { slot > tail }
    })
}

pub spec fn Directory.is_free(self, slot: Slot) -> Bool {
  slot > tail and not @spares.has(slot) and every id: Id { @slots.get(id) != slot }
}

pub spec fn Directory.is_without(self, id: Id, before: Directory<Id>) -> Bool {
  identical(@spares, before.spares) and identical(@slots, before.slots.without(id))
}

pub spec fn Directory.is_swept(self) -> Bool { @retired.is_empty() }

// Whether just the first `count` slots have been given out.
pub spec fn Directory.is_dense(self, count: Int) -> Bool {
  @vacant.is_empty() and @last_slot == tail + count
}

// The maps share out the entries of `stored`, and each slot is an id's, a spare or vacant, but
// never two of those.
spec fn Directory.has_sound_maps(self) -> Bool {
  (every id: Id {
    if @newest.has(id) { @stored.get(id) == @newest.get(id) }
  })
    and (every map in @older {
      every id: Id {
        if map.has(id) { @stored.get(id) == map.get(id) and not @newest.has(id) }
      }
    })
    and (every j in 0..@older.size {
      every i in 0..j {
        every id: Id { not (@older[i].has(id) and @older[j].has(id)) }
      }
    })
    and (every id: Id {
      if @stored.has(id) {
        @newest.has(id) or any map in @older { map.has(id) }
      }
    })
    and (every a: Id, b: Id {
      if @stored.get(a) is some(slot) and @stored.get(b) == slot { a == b }
    })
    and @last_slot >= tail
    and (every id: Id {
      if @stored.get(id) is some(slot) {
        tail < slot <= @last_slot and not @spares.has(slot) and not @vacant.has(slot)
      }
    })
    and (every slot: Slot {
      if @spares.has(slot) { tail < slot <= @last_slot }
    })
    and (every slot in @vacant { tail < slot <= @last_slot and not @spares.has(slot) })
    and (every j in 0..@vacant.size {
      every i in 0..j { @vacant[i] != @vacant[j] }
    })
}

spec fn Directory.has_sound_positions(self) -> Bool {
  has_positions(@newest, @positions) and every map in @older { has_positions(map, @positions) }
}

spec fn has_positions<Id: Key + Copy + Owned>(map: Map<Id, Slot>, positions: [u32]) -> Bool {
  every id: Id {
    if map.get(id) is some(slot) {
      slot < positions.size and map.position(id) == Int(positions[slot])
    }
  }
}
