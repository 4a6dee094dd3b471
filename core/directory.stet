// Gives each id a slot, and uses slots again once they're freed.
//
// A Map that grows rehashes all of its keys at once, and a producer that did that would hold the
// mailbox's lock, and so the frame, for milliseconds. So a map that's full is left as it is, and
// new ids go in a larger one. A list that grows to 800,000 rows has four maps.

part proofs/directory

import ./limits { too_many_rows }
import ./order { Slot, tail }

// The first map grows by itself up to this size, which is quick.
const first_capacity = 1 << 14

// From this size on, a map's spare room costs more than having another map to search.
const large_capacity = 1 << 17

// This limits the time that a sweep takes.
const most_retired = 64

// Each id is in one map. `newest` takes up to `capacity` of them, and none of the `older` is empty.
// Slots are numbered up to `last_slot`, and the `vacant` ones aren't in use. The `retired` ids are
// still in the maps, so sweep before looking one up. `positions` says where each slot's entry is in
// its map, which leads back to the id without a second copy of it.
//
// To a proof, it's the `slots` of the ids that aren't retired, and the `spares` that are in use.
pub type Directory<Id: Key + Copy + Owned> {
  newest: Map<Id, Slot>,
  vacant: List<Slot>,
  pub readonly last_slot: Slot,
  capacity: Size,
  older: List<Map<Id, Slot>>,
  retired: List<Id>,
  positions: List<u32>,
  stored: ProofOnly<SpecMap<Id, Slot>>,
  pub readonly slots: ProofOnly<SpecMap<Id, Slot>>,
  pub readonly spares: ProofOnly<SpecSet<Slot>>,
}

// `expected` is how many ids are about to be added. The first map takes at least half as many
// again.
internal fn Directory.new(
  expected: Size = 0,
  least_capacity: Size = first_capacity,
) -> Directory<Id> {
  claim result.is_valid() and result.is_swept() and result.is_dense(0)
  claim every id: Id { result.slots.get(id) is none }
  claim every slot: Slot { not result.spares.has(slot) }

  if expected > Slot.max_value() { too_many_rows() }

  capacity = max(1 << u64(expected + expected / 2).bit_width(), least_capacity)
  var newest = Map<Id, Slot>()
  newest.reserve(if capacity > least_capacity { capacity } else { expected })
  var positions = List<u32>()
  positions.reserve(3 * expected)
  Directory {
    newest,
    vacant: [],
    last_slot: tail,
    capacity,
    older: [],
    retired: [],
    positions,
    stored: proof_only(SpecMap<Id, Slot>()),
    slots: proof_only(SpecMap<Id, Slot>()),
    spares: proof_only(SpecSet<Slot>()),
  }
}

internal inline fn Directory.get(self, id: Id) -> Slot? {
  proved require @is_valid() and @is_swept()
  claim result == @slots.get(id)

  if @newest.get(id) is some(slot) { slot } else { @get_older(id) }
}

// A spare slot has no id.
internal fn Directory.id_of(self, slot: Slot) -> read Id? {
  proved require @is_valid()
  claim every id: Id {
    if @slots.get(id) == slot { result == id }
  }

  claim if @spares.has(slot) { result is none }

  at = try @positions.get(slot)
  if is_at(@newest, at, slot) { return @newest.key_at(at) }

  for map in reverse @older {
    if is_at(map, at, slot) { return map.key_at(at) }
  }

  none
}

fn is_at<Id: Key + Copy + Owned>(map: Map<Id, Slot>, at: u32, slot: Slot) -> Bool {
  at < map.size and map.value_at(at) == slot
}

// Returns an id's slot, and whether it was only just given one.
internal fn Directory.get_or_add(edit self, id: Id) -> (Slot, Bool) {
  proved require @is_valid() and @is_swept()
  claim @is_valid() and @is_swept() and identical(@spares, old @spares)
  claim @slots.get(id) == result.0 and result.1 == ((old @slots).get(id) is none)
  claim if result.1 { (old self).is_free(result.0) } else { identical(@slots, old @slots) }
  claim every other: Id { other == id or @slots.get(other) == (old @slots).get(other) }
  claim every count: Size {
    if result.1 and (old self).is_dense(count) { result.0 == count + 2 and @is_dense(count + 1) }
  }

  if @newest.size == @capacity { @start_map() }
  if @get_older(id) is some(slot) { return (slot, false) }

  unused = @vacant.last() else @slot_past_last()
  slot: Slot = @newest.get_or_insert(id, unused)
  if slot == unused {
    _ = @next_slot()
    @note_newest(slot)
    @stored = proof_only(@stored.with_entry(id, slot))
    @slots = proof_only(@slots.with_entry(id, slot))
  }

  (slot, slot == unused)
}

inline fn Directory.note_newest(edit self, slot: Slot) {
  if slot >= @positions.size { @positions.grow_to(Int(slot) + 1, 0) }
  @positions[slot] = u32.of(@newest.size - 1) else too_many_rows()
}

// Removes an id, and frees its slot.
internal fn Directory.remove(edit self, id: Id) {
  proved require @is_valid() and @slots.has(id)
  claim @is_valid() and @is_without(id, old self) and @is_swept() == (old self).is_swept()

  @erase(id)
  @slots = proof_only(@slots.without(id))
}

fn Directory.erase(edit self, id: Id) {
  proved require @has_sound_maps() and @has_sound_positions() and @stored.get(id) is not none
  claim @has_sound_maps() and @has_sound_positions()
  claim every other: Id {
    @stored.get(other) == if other == id { none } else { (old @stored).get(other) }
  }

  @stored = proof_only(@stored.without(id))
  if take_out(edit @newest, edit @positions, id) is some(slot) { return @vacant.push(slot) }

  for index in reverse 0..@older.size {
    invariant identical(@older, old @older) and @positions == old @positions
    invariant every later in index..@older.size { not @older[later].has(id) }

    slot = take_out(edit @older[index], edit @positions, id) else continue
    if @older[index].is_empty() { @older.remove(index) }
    return @vacant.push(slot)
  }

  panic("only an id that's there is removed")
}

// Removes an id from a map, whose last entry moves into the gap.
inline fn take_out<Id: Key + Copy + Owned>(
  edit map: Map<Id, Slot>,
  edit positions: List<u32>,
  id: Id,
) -> Slot? {
  proved require has_positions(map, positions)
  claim has_positions(map, positions) and result == (old map).get(id)
  claim every other: Id {
    map.get(other) == if other == id { none } else { (old map).get(other) }
  }

  claim every slot: Slot {
    positions.get(slot) == (old positions).get(slot) or any other: Id { map.get(other) == slot }
  }

  claim if result is none { identical(map, old map) and positions == old positions }

  slot = try map.swap_remove(id)
  gap = positions[slot]
  if gap < map.size { positions[map.value_at(gap)] = gap }
  slot
}

// Has an id removed by the next `sweep`, or at once if many are waiting for that.
internal fn Directory.retire(edit self, take id: Id) {
  proved require @is_valid() and @slots.has(id)
  claim @is_valid() and @is_without(id, old self)

  if @retired.size >= most_retired { return @remove(id) }

  @slots = proof_only(@slots.without(id))
  @retired.push(id)
}

internal inline fn Directory.sweep(edit self) {
  proved require @is_valid()
  claim @is_valid() and @is_swept()
  claim identical(@slots, old @slots) and identical(@spares, old @spares)

  while take @retired.pop() is some(id) {
    invariant @is_valid()

    @erase(id)
  }
}

// Returns a slot that no id has.
internal fn Directory.take_slot(edit self) -> Slot {
  proved require @is_valid()
  claim @is_valid() and (old self).is_free(result) and @is_swept() == (old self).is_swept()
  claim identical(@slots, old @slots) and identical(@spares, (old @spares).with_key(result))

  slot = @next_slot()
  @spares = proof_only(@spares.with_key(slot))
  slot
}

internal fn Directory.free_slot(edit self, slot: Slot) {
  proved require @is_valid() and @spares.has(slot)
  claim @is_valid()
  claim identical(@slots, old @slots) and identical(@spares, (old @spares).without(slot))

  @vacant.push(slot)
  @spares = proof_only(@spares.without(slot))
}

fn Directory.next_slot(edit self) -> Slot {
  @vacant.pop() else {
    @last_slot = @slot_past_last()
    @last_slot
  }
}

fn Directory.slot_past_last(self) -> Slot { @last_slot.checked_add(1) else too_many_rows() }

inline fn Directory.get_older(self, id: Id) -> Slot? {
  claim if result is none {
    every map in @older { not map.has(id) }
  } else {
    any map in @older { map.get(id) == result }
  }

  for map in reverse @older {
    if map.get(id) is some(slot) { return slot }
  }

  none
}

fn Directory.start_map(edit self) {
  if @capacity > Slot.max_value() { too_many_rows() }

  @older.push(replace(edit @newest, Map()))
  @capacity *= if @capacity < large_capacity { 4 } else { 2 }
  @newest.reserve(@capacity)
}
