test "it behaves like a Map" (puts: List<(u8, Bool)>) {
  var marks = Marks.new(), plain = Map<u32, Bool>()
  for (pick, value) in puts {
    key = u32(pick % (2 * few))
    expect marks.get(key) == plain.get(key)
    expect marks.put(key, value) == plain.put(key, value)
  }
}
