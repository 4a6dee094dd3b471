// A map from numbers to Bools, for what a group has named so far. Nearly every group is small, so
// the first few entries are kept in place, where they need no hashing or allocation.

const few = 8

pub type Marks { keys: [u32; few], values: [Bool; few], count: Size, rest: Map<u32, Bool> }
  where count <= few
  claim @count == few or @rest.is_empty()

pub fn Marks.new() -> Marks {
  claim every key: u32 { result.get(key) is none }

  Marks { keys: [0; few], values: [false; few], count: 0, rest: Map() }
}

pub inline fn Marks.get(self, key: u32) -> Bool? {
  if @keys[..@count].find(key) is some(at) { return @values[at] }
  if @count < few { none } else { @rest.get(key) }
}

// Returns the value that the key had.
pub inline fn Marks.put(edit self, key: u32, value: Bool) -> Bool? {
  claim result == (old self).get(key)
  claim every other: u32 {
    @get(other) == if other == key { some(value) } else { (old self).get(other) }
  }

  if @keys[..@count].find(key) is some(at) { return replace(edit @values[at], value) }
  if @count == few { return @rest.put(key, value) }

  @keys[@count] = key
  @values[@count] = value
  @count += 1
  none
}
