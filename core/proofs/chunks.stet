// What ties the chunks to the list that they stand for.

part of chunks

spec fn Chunks.start_of(self, index: Int) -> Int { @ends.get(index - 1) else 0 }

spec fn Chunks.is_valid(self) -> Bool {
  @width > 0
    and 0 < @chunks.size == @ends.size
    and @ends[@ends.size - 1] == @whole.size
    and (every j in 0..@ends.size {
      every i in 0..j { @ends[i] <= @ends[j] }
    })
    and every index in 0..@ends.size { @has_chunk(index) }
}

spec fn Chunks.has_chunk(self, index: Int) -> Bool {
  0 <= index < min(@ends.size, @chunks.size)
    and 0 <= @start_of(index) <= @ends[index] <= @whole.size
    and identical(@chunks[index], @whole[@start_of(index)..@ends[index]])
}

spec fn has_applied<Value: Owned>(after: [Value], rows: [Value], edits: [Edit<Value>]) -> Bool {
  fit_in_turn(rows, edits) and identical(after, after_all(rows, edits))
}
