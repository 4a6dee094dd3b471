// Applies a batch to a plain list. An edit there shifts every row below it, so for a large batch
// the list is cut into chunks, and each edit shifts the rows of just one.

part proofs/chunks

import ./changes { Edit }
import ./lists { after_all, after_edit, fit_in_turn, fits, value_of }

// Cutting up a list and joining it again takes about as long as shifting each row this many times.
const shifts_per_row = 64

// A chunk starts with `width` rows, and is split when it has twice as many. It may become empty.
// `ends[i]` counts the rows in chunks 0 to i. Only proofs have the `whole` list.
type Chunks<Value: Owned> {
  chunks: List<List<Value>>,
  ends: List<Int>,
  width: Size,
  whole: ProofOnly<Whole<Value>>,
}

pub inline fn apply_edits<Value: Owned>(take edits: List<Edit<Value>>, edit rows: List<Value>) {
  claim fit_in_turn(old rows, edits) and identical(rows, after_all(old rows, edits))

  if shifts_many_rows(edits, rows.size) {
    // This balances the rows that an edit shifts against the ends that it has to correct.
    apply_in_chunks(edits, edit rows, width: (rows.size + edits.size).isqrt() / 4 + 1)
    return
  }

  for done, next in take edits {
    invariant has_applied(rows, old rows, (old edits)[..done])

    next.apply_to(edit rows)
  }
}

inline fn shifts_many_rows<Value: Owned>(edits: [Edit<Value>], rows: Size) -> Bool {
  if edits.size <= shifts_per_row { return false }

  var size: Int = rows, allowed = shifts_per_row * (rows + edits.size)
  for next in edits {
    if next is :move(at, _, _) | :remove(at) {
      size -= 1
      allowed -= max(size - at, 0)
    }

    if next is :move(_, at, _) | :insert(at, _) {
      allowed -= max(size - at, 0)
      size += 1
    }

    if allowed < 0 { return true }
  }

  false
}

simd fn apply_in_chunks<Value: Owned>(
  take edits: List<Edit<Value>>,
  edit rows: List<Value>,
  width: Size,
) {
  proved require width > 0
  claim has_applied(rows, old rows, edits)

  var chunks = Chunks<Value>.of(rows.take(), width)
  for done, next in take edits {
    invariant chunks.is_valid() and fit_in_turn(old rows, (old edits)[..done])
    invariant identical(chunks.whole.rows, after_all(old rows, (old edits)[..done]))

    chunks.apply(next)
  }

  rows = chunks.into_list()
}

// The first chunk keeps the list's memory, which the rows return to in the end.
fn Chunks.of(take rows: List<Value>, width: Size) -> Chunks<Value> {
  proved require width > 0
  claim result.is_valid() and identical(result.whole.rows, rows)

  var chunks = Chunks {
    ends: [rows.size],
    width,
    whole: proof_only(Whole { rows }),
    chunks: [rows],
  }

  while chunks.chunks[0].size > width { chunks.split(0, kept: chunks.chunks[0].size - width) }

  chunks
}

fn Chunks.into_list(take self) -> List<Value> {
  proved require @is_valid()
  claim identical(result, @whole.rows)

  var rest = take @chunks
  var rows = rest[0].take()
  for index in 1..rest.size {
    invariant identical(rows, (old self).whole.rows[..(old self).start_of(index)])

    rows.append(rest[index].take())
  }

  rows
}

inline fn Chunks.apply(edit self, take next: Edit<Value>) {
  proved require @is_valid()
  claim @is_valid() and fits(next, (old self).whole.rows.size)
  claim identical(@whole.rows, after_edit((old self).whole.rows, next, value_of(next)))

  match take next {
    :insert(at, value) => @insert(at, value)
    :update(at, value) => @put(at, value)
    :move(from, to, value) => {
      moved = @remove(from)
      @insert(to, value else moved)
    }
    :remove(at) => _ = @remove(at)
  }
}

inline fn Chunks.insert(edit self, at: Size, take value: Value) {
  proved require @is_valid()
  claim @is_valid() and at <= (old self).whole.rows.size
  claim identical(@whole.rows, (old self).whole.rows[..at] + [value] + (old self).whole.rows[at..])

  (index, offset) = @find(at, least_end: at)
  @whole = proof_only(Whole { rows: @whole.rows[..at] + [value] + @whole.rows[at..] })
  @chunks[index].insert(offset, value)
  for edit end in @ends[index..] { end += 1 }
  if @chunks[index].size >= 2 * @width { @split(index, kept: @width) }
}

inline fn Chunks.put(edit self, at: Size, take value: Value) {
  proved require @is_valid()
  claim @is_valid() and at < (old self).whole.rows.size
  claim identical(@whole.rows, (old self).whole.rows.with_item_at(at, value))

  (index, offset) = @find(at, least_end: at + 1)
  @whole = proof_only(Whole { rows: @whole.rows.with_item_at(at, value) })
  @chunks[index][offset] = value
}

inline fn Chunks.remove(edit self, at: Size) -> Value {
  proved require @is_valid()
  claim @is_valid() and at < (old self).whole.rows.size
  claim identical(@whole.rows, (old self).whole.rows.without(at))
    and identical(result, (old self).whole.rows[at])

  (index, offset) = @find(at, least_end: at + 1)
  @whole = proof_only(Whole { rows: @whole.rows.without(at) })
  for edit end in @ends[index..] { end -= 1 }
  @chunks[index].remove(offset)
}

// Returns the first chunk that reaches `least_end`, and the offset in it of position `at`.
inline fn Chunks.find(self, at: Size, least_end: Int) -> (Size, Int) {
  proved require @is_valid() and at <= least_end <= at + 1
  claim result.0 < @ends.size and least_end <= @ends[result.0]
  claim 0 <= result.1 and result.1 == at - @start_of(result.0)

  index = @ends.partition_point(end => end < least_end)
  if index == @ends.size { panic("an edit's position isn't in the list") }

  (index, at - (@ends[index] - @chunks[index].size))
}

fn Chunks.split(edit self, index: Size, kept: Size) {
  proved require @is_valid() and index < @chunks.size and kept <= @chunks[index].size
  claim @is_valid()
    and identical(@whole.rows, (old self).whole.rows)
    and @chunks[index].size == kept

  rest = @chunks[index].split_off(kept)
  @ends.insert(index, @ends[index] - rest.size)
  @chunks.insert(index + 1, rest)
}
