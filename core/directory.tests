import random

test "it behaves like a Map, however far it has got with growing" (seed: u64) {
  var rng = random.new(seed), directory = Directory<Int>.new(), plain = Map<Int, u32>()
  for value in 0..3000 {
    key = rng.below(1000)
    expect directory.get(key) == plain.get(key)
    if not plain.has(key) {
      directory.add(key, u32(value))
      plain[key] = u32(value)
    } else if rng.chance(0.5) {
      directory.remove(key)
      plain.swap_remove(key)
    }

    expect directory.current.size + directory.retiring.size == plain.size <= directory.capacity
  }

  for key in 0..1000 { expect directory.get(key) == plain.get(key) }
}
