// Works out which row belongs at the top of the screen once a batch has been applied.
//
// A row is named here by the position that it had before the batch, and it stays if no edit moves
// or removes it. So row -1 and the row just past the end always stay, and stand for the two ends of
// the list.

part proofs/scroll

import ./changes { Edit }

// No row that's followed is further than this from the start, so no sum overflows.
const far = 1 << 60

// Returns how far a batch moves the top of the screen, given the list's new size.
internal fn adjustment<Value: Owned>(edits: [Edit<Value>], top: Size, size: Size) -> Int {
  proved require takes_only_old_rows(edits)
  claim 0 <= top + result < max(size, 1) and follows_the_rule(edits, top, size, top + result)
  claim if position_after(edits, top) is some(position) and position < size {
    top + result == position
  }

  claim never panics
  claim terminates

  top_after(edits, top, size) - top
}

// Returns the new position for the top of the screen, given the old one and the list's new size.
//
// The first row that stays, at or below the old top, keeps its distance from the top of the screen,
// as far as it can without showing a row that stays above the old top. If there's no such row, the
// top keeps its distance from the nearest one above, but goes no further than the last row.
inline fn top_after<Value: Owned>(edits: [Edit<Value>], top: Size, size: Size) -> Size {
  claim result < size or result == 0
  claim if position_after(edits, top) is some(position) and position < size { result == position }

  // If every row that stays is where it was, the screen doesn't move.
  claim if takes_only_old_rows(edits)
      and top < size
      and (every row: Int { (position_after(edits, row) else row) == row }) {
    result == top
  }

  claim if takes_only_old_rows(edits) { follows_the_rule(edits, top, size, result) }

  old_top = follow(edits, top)
  if old_top.stays and old_top.position < size {
    proof top_stays(edits, top, size, old_top.position)
    return old_top.position
  }

  above = staying_row(edits, old_top.rank - 1)
  below = staying_row(edits, old_top.rank)
  new_above = follow(edits, above).position
  new_below = follow(edits, below).position
  new_top = if new_below < size {
    max(new_below - (below - top), new_above + 1)
  } else {
    new_above + (top - above)
  }

  proof if takes_only_old_rows(edits) { are_nearest(edits, top, above, below) }
  prove if takes_only_old_rows(edits) { -1 <= above < top } by { rank_grows(edits, top, above) }
  prove if takes_only_old_rows(edits) { new_top >= 0 }
  min(new_top, max(size - 1, 0))
}

// The nearest rows that stay decide where the screen starts, whatever the order of the edits.
pub spec fn follows_the_rule<Value: Owned>(
  edits: [Edit<Value>],
  top: Size,
  size: Size,
  new_top: Int,
) -> Bool {
  every above: Int, below: Int {
    if above < top <= below
        and (every row in above + 1..below { position_after(edits, row) is none })
        and position_after(edits, above) is some(new_above)
        and position_after(edits, below) is some(new_below) {
      if new_below < size {
        new_below - new_top == min(below - top, new_below - new_above - 1)
      } else {
        new_top == min(new_above + top - above, max(size - 1, 0))
      }
    }
  }
}

// What a batch does to a row. `position` is where it ends up if it stays, and `rank` is how many of
// the rows above it stay.
type Fate { stays: Bool, position: Int, rank: Int }

fn follow<Value: Owned>(edits: [Edit<Value>], row: Int) -> Fate {
  proved require -far <= row <= far
  claim row - edits.size <= result.rank <= row
    and min(row, 0) <= result.position <= row + edits.size
  claim position_after(edits, row) == if result.stays { some(result.position) } else { none }
  claim if takes_only_old_rows(edits) { result.rank == rank_of(edits, row) }

  var stays = true, position = row, rank = row
  proof rank_starts(edits[..0], row)
  for index, next in edits {
    invariant row - index <= rank <= row and min(row, 0) <= position <= row + index
    invariant position_after(edits[..index], row) == if stays { some(position) } else { none }
    invariant every other: Int {
      if position_after(edits[..index], other) is some(at) { (other < row) == (at < position) }
    }

    invariant if takes_only_old_rows(edits) { rank == rank_of(edits[..index], row) }

    prove if takes_only_old_rows(edits) {
      rank_of(edits[..index + 1], row)
        == rank - Int(next is :remove(at) | :move(at, _, _) and at < position)
    } by {
      rank_follows(edits, index, row, position)
    }

    if next is :remove(at) | :move(at, _, _) {
      if at == position { stays = false }
      if at < position {
        position -= 1
        rank -= 1
      }
    }

    if next is :insert(at, _) | :move(_, at, _) and at <= position { position += 1 }
  }

  Fate { stays, position, rank }
}

// Finds the row that stays and has this rank. It's a binary search, because following one row after
// another would take quadratic time when a long run of them leaves.
fn staying_row<Value: Owned>(edits: [Edit<Value>], rank: Int) -> Int {
  proved require -far <= rank <= far - edits.size
  claim rank <= result <= rank + edits.size
  claim if takes_only_old_rows(edits) {
    rank_of(edits, result) == rank and position_after(edits, result) is not none
  }

  // Each edit takes away one row at most.
  var low = rank, high = rank + edits.size + 1
  proof rank_bound(edits, high)
  while high - low > 1 {
    invariant rank <= low < high <= rank + edits.size + 1
    invariant if takes_only_old_rows(edits) { rank_of(edits, low) <= rank < rank_of(edits, high) }

    middle = low + (high - low) / 2
    if follow(edits, middle).rank <= rank { low = middle } else { high = middle }
  }

  low
}

// Where the edits leave a row, or none if one of them moves or removes it.
pub spec fn position_after<Value: Owned>(edits: [Edit<Value>], start: Int) -> Int? {
  claim if start < 0 { result == some(start) }

  last = edits.last() else return start
  position = try position_after(edits[..edits.size - 1], start)
  match last {
    :update(_, _) => position
    :insert(at, _) => if at <= position { position + 1 } else { position }
    :remove(at) => if at == position {
      none
    } else if at < position {
      position - 1
    } else {
      position
    }
    :move(from, to, _) => {
      if from == position { return none }
      if from < position and to >= position { return position - 1 }
      if from > position and to <= position { position + 1 } else { position }
    }
  }
}

// Whether no edit moves or removes a row that an earlier one put in place. That's true of a batch,
// which has one edit at most for each row.
pub spec fn takes_only_old_rows<Value: Owned>(edits: [Edit<Value>]) -> Bool {
  every index in 0..edits.size {
    if edits[index] is :remove(at) | :move(at, _, _) {
      any row: Int { position_after(edits[..index], row) == some(at) }
    }
  }
}

// How many of the rows above this one stay. It's -1 for the start of the list.
spec fn rank_of<Value: Owned>(edits: [Edit<Value>], row: Int) -> Int {
  claim result <= row and (row < 0 or result >= 0)

  if row <= 0 { return row }
  rank_of(edits, row - 1) + if position_after(edits, row - 1) is none { 0 } else { 1 }
}
