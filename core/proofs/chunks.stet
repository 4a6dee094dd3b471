// What ties the chunks to the list that they stand for.

part of chunks

// A proof's values have no limit on their size, so they can't be kept in an ordinary list.
spec data Whole<Value: Owned> { rows: List<Value> }

spec fn Chunks.start_of(self, index: Int) -> Int { @ends.get(index - 1) else 0 }

spec fn Chunks.is_valid(self) -> Bool {
  @width > 0
    and 0 < @chunks.size == @ends.size
    and @ends[@ends.size - 1] == @whole.rows.size
    and (every j in 0..@ends.size {
      every i in 0..j { @ends[i] <= @ends[j] }
    })
    and every index in 0..@ends.size { @has_chunk(index) }
}

spec fn Chunks.has_chunk(self, index: Int) -> Bool {
  0 <= index < min(@ends.size, @chunks.size)
    and 0 <= @start_of(index) <= @ends[index] <= @whole.rows.size
    and identical(@chunks[index], @whole.rows[@start_of(index)..@ends[index]])
}

spec fn has_applied<Value: Owned>(after: [Value], rows: [Value], edits: [Edit<Value>]) -> Bool {
  fit_in_turn(rows, edits) and identical(after, after_all(rows, edits))
}
