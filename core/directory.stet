// Gives each id a slot, and uses slots again once they're freed.
//
// A Map that grows rehashes all of its keys at once, and a producer that did that would hold the
// mailbox's lock, and so the frame, for milliseconds. So a map that's full is left as it is, and
// new ids go in a larger one. A list that grows to 800,000 rows has four maps.

import ./order { Slot, tail }

// The first map grows by itself up to this size, which is quick.
const first_capacity = 1 << 14

// From this size on, a map's spare room costs more than having another map to search.
const large_capacity = 1 << 17

// This limits the time that a sweep takes.
const most_retired = 64

// Each id is in one map. `newest` takes up to `capacity` of them, and none of the `older` is empty.
// Slots are numbered up to `last_slot`, and the `vacant` ones aren't in use. The `retired` ids are
// still in the maps, so sweep before looking one up.
pub type Directory<Id: Key + Copy + Owned> {
  newest: Map<Id, Slot>,
  vacant: List<Slot>,
  pub readonly last_slot: Slot,
  capacity: Size,
  older: List<Map<Id, Slot>>,
  retired: List<Id>,
}

// `expected` is how many ids are about to be added. The first map takes at least half as many
// again.
pub fn Directory.new(expected: Size = 0, least_capacity: Size = first_capacity) -> Directory<Id> {
  capacity = max(1 << u64(expected + expected / 2).bit_width(), least_capacity)
  var newest = Map<Id, Slot>()
  newest.reserve(if capacity > least_capacity { capacity } else { expected })
  Directory { newest, vacant: [], last_slot: tail, capacity, older: [], retired: [] }
}

pub inline fn Directory.get(self, id: Id) -> Slot? {
  if @newest.get(id) is some(slot) { slot } else { @get_older(id) }
}

// Returns an id's slot, and whether it was only just given one.
pub fn Directory.get_or_add(edit self, id: Id) -> (Slot, Bool) {
  if @newest.size == @capacity { @start_map() }
  if @get_older(id) is some(slot) { return (slot, false) }

  unused = @vacant.last() else (@last_slot + 1)
  slot: Slot = @newest.get_or_insert(id, unused)
  if slot == unused { _ = @take_slot() }
  (slot, slot == unused)
}

// Removes an id, and frees its slot.
pub fn Directory.remove(edit self, id: Id) {
  if @newest.swap_remove(id) is some(slot) { return @free_slot(slot) }

  for index in reverse 0..@older.size {
    slot = @older[index].swap_remove(id) else continue
    if @older[index].is_empty() { @older.remove(index) }
    return @free_slot(slot)
  }

  panic("only an id that's there is removed")
}

// Has an id removed by the next `sweep`, or at once if many are waiting for that.
pub fn Directory.retire(edit self, take id: Id) {
  if @retired.size < most_retired { @retired.push(id) } else { @remove(id) }
}

pub inline fn Directory.sweep(edit self) {
  while take @retired.pop() is some(id) { @remove(id) }
}

// Returns a slot that no id has.
pub fn Directory.take_slot(edit self) -> Slot {
  @vacant.pop() else {
    @last_slot += 1
    @last_slot
  }
}

pub fn Directory.free_slot(edit self, slot: Slot) { @vacant.push(slot) }

inline fn Directory.get_older(self, id: Id) -> Slot? {
  for map in reverse @older {
    if map.get(id) is some(slot) { return slot }
  }

  none
}

fn Directory.start_map(edit self) {
  @older.push(replace(edit @newest, Map()))
  @capacity *= if @capacity < large_capacity { 4 } else { 2 }
  @newest.reserve(@capacity)
}
