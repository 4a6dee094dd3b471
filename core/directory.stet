// A map that grows a little with each key that's added. A plain Map rehashes all of its keys at
// once, and a producer that did that would hold the mailbox's lock, and so the frame, for
// milliseconds.

const first_capacity = 64

// Each key is in one of the two maps. `current` has room for `capacity` keys, and when it's full it
// becomes `retiring`, which is emptied into a larger one.
pub type Directory<K: Key + Copy + Owned> {
  current: Map<K, u32>,
  retiring: Map<K, u32>,
  capacity: Size,
}

pub fn Directory.new() -> Directory<K> {
  Directory { current: Map(), retiring: Map(), capacity: first_capacity }
}

pub fn Directory.get(self, key: K) -> u32? {
  if @current.get(key) is some(value) { return value }
  if @retiring.is_empty() { none } else { @retiring.get(key) }
}

// Adds a key that isn't in the directory.
pub fn Directory.add(edit self, take key: K, value: u32) {
  if @current.size == @capacity {
    @retiring = replace(edit @current, Map())
    @capacity *= 2
    @current.reserve(@capacity)
  }

  @current.put(key, value)

  // At two keys for each one that's added, the old map is empty before the new one is full.
  for _ in 0..min(2, @retiring.size) { @move_one() }
}

pub fn Directory.remove(edit self, key: K) {
  if @current.swap_remove(key) is none { @retiring.swap_remove(key) }
}

fn Directory.move_one(edit self) {
  key = copy @retiring.key_at(@retiring.size - 1)
  value = @retiring.swap_remove(key) else panic("the key was just read")
  @current.put(key, value)
  if @retiring.is_empty() { @retiring = Map() }
}
