import random

test "it behaves like a Map, however far it has got with growing" (seed: u64) {
  var rng = random.new(seed), plain = Map<Int, Slot>(), used = Set<Slot>()
  var directory = Directory<Int>.new(rng.below(10), least_capacity: 2)
  for _ in 0..3000 {
    id = rng.below(1000)
    expect directory.get(id) == plain.get(id)
    if plain.get(id) is some(slot) and rng.chance(0.5) {
      directory.remove(id)
      used.swap_remove(slot)
      plain.swap_remove(id)
    } else {
      (slot, is_new) = directory.get_or_add(id)
      expect slot > tail and used.add(slot) == is_new
      expect plain.put(id, slot) == if is_new { none } else { some(slot) }
    }

    expect directory.newest.size + directory.older.sum(map => map.size) == plain.size
    expect directory.newest.size <= directory.capacity
    expect directory.older.all(map => not map.is_empty())
  }

  for id in 0..1000 { expect directory.get(id) == plain.get(id) }
  for id, slot in plain { expect directory.id_of(slot) == id }
  for _ in 0..20 {
    spare = directory.take_slot()
    expect directory.id_of(spare) is none
  }
}
