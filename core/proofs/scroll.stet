// Lemmas about the rows that stay.

part of scroll

proof fn keeps_order<Value: Owned>(edits: [Edit<Value>]) {
  claim every row: Int, other: Int {
    if position_after(edits, row) is some(a) and position_after(edits, other) is some(b) {
      (row < other) == (a < b)
    }
  }

  if edits.size > 0 { keeps_order(edits[..edits.size - 1]) }
}

proof fn rank_starts<Value: Owned>(edits: [Edit<Value>], row: Int) {
  require edits.is_empty()
  claim rank_of(edits, row) == row

  if row > 0 { rank_starts(edits, row - 1) }
}

// The last edit lowers a row's rank only if it takes away a row above it.
proof fn rank_step<Value: Owned>(edits: [Edit<Value>], row: Int) {
  require edits.size > 0

  spec earlier = edits[..edits.size - 1]

  claim rank_of(edits, row)
    == rank_of(earlier, row) - Int(any other in 0..row {
      position_after(earlier, other) is not none and position_after(edits, other) is none
    })

  keeps_order(earlier)
  if row > 0 { rank_step(edits, row - 1) }
}

// The same, where the rows above this one are those that are now above `position`.
proof fn rank_follows<Value: Owned>(edits: [Edit<Value>], index: Size, row: Int, position: Int) {
  require index < edits.size, takes_only_old_rows(edits), -far <= row <= far
  require every other: Int {
    if position_after(edits[..index], other) is some(at) { (other < row) == (at < position) }
  }

  spec takes_one_above = edits[index] is :remove(at) | :move(at, _, _) and at < position

  claim rank_of(edits[..index + 1], row) == rank_of(edits[..index], row) - Int(takes_one_above)

  rank_step(edits[..index + 1], row)
}

proof fn rank_bound<Value: Owned>(edits: [Edit<Value>], row: Int) {
  claim rank_of(edits, row) >= row - edits.size
  decreases edits.size + max(row, 0)

  if edits.size > 0 {
    rank_step(edits, row)
    rank_bound(edits[..edits.size - 1], row)
  } else if row > 0 {
    rank_bound(edits, row - 1)
  }
}

// It's enough to name the row that the last edit takes.
pub proof fn takes_another_old_row<Value: Owned>(edits: [Edit<Value>], row: Int) {
  require edits.size > 0, -1 <= row <= Int.max_value()

  spec earlier = edits[..edits.size - 1]

  require takes_only_old_rows(earlier)
  require if edits[edits.size - 1] is :remove(at) | :move(at, _, _) {
    position_after(earlier, row) == some(at)
  }

  claim takes_only_old_rows(edits)
}

proof fn rank_grows<Value: Owned>(edits: [Edit<Value>], row: Int, later: Int) {
  claim if row <= later { rank_of(edits, row) <= rank_of(edits, later) }
}

// The rows that are found by their ranks are the nearest that stay, on each side of the top.
proof fn are_nearest<Value: Owned>(edits: [Edit<Value>], top: Size, above: Int, below: Int) {
  require position_after(edits, above) is not none, rank_of(edits, above) == rank_of(edits, top) - 1
  require position_after(edits, below) is not none, rank_of(edits, below) == rank_of(edits, top)
  claim every a: Int, b: Int {
    if a < top <= b
        and (every row in a + 1..b { position_after(edits, row) is none })
        and position_after(edits, a) is not none
        and position_after(edits, b) is not none {
      a == above and b == below
    }
  }
}

proof fn top_stays<Value: Owned>(edits: [Edit<Value>], top: Size, size: Size, position: Int) {
  require position_after(edits, top) == some(position), position < size
  claim follows_the_rule(edits, top, size, position)

  keeps_order(edits)
}
