// Works out which row belongs at the top of the screen once a batch has been applied.

import ./changes { Edit }

// Returns the new position for the top of the screen, given the old one and the list's new size.
//
// The top row stays on top. If it's moved or removed, the next row takes over as the anchor. That
// one holds its place on the screen if new rows fill the gap above it, and otherwise slides up.
pub fn top_after<Value: Owned>(edits: [Edit<Value>], top: Size, size: Size) -> Size {
  claim result < size or result == 0
  claim if position_after(edits, top) is some(position) and position < size { result == position }

  // The nearest rows that stay decide where the screen starts, whatever the order of the edits.
  // Row -1 and the row just past the end always stay, and stand for the two ends of the list.
  claim every above: Int, below: Int {
    if takes_only_old_rows(edits)
        and above < top <= below
        and (every row in above + 1..below { position_after(edits, row) is none })
        and position_after(edits, above) is some(new_above)
        and position_after(edits, below) is some(new_below) {
      if new_below < size {
        new_below - result == min(below - top, new_below - new_above - 1)
      } else {
        result == min(new_above + top - above, max(size - 1, 0))
      }
    }
  }

  // If every row that stays is where it was, the screen doesn't move.
  claim if takes_only_old_rows(edits)
      and top < size
      and (every row: Int { (position_after(edits, row) else row) == row }) {
    result == top
  }

  // The rows from `gap` up to `anchor` have all arrived in this batch.
  var gap: Int = top, anchor: Int = top, anchors_lost = 0
  for index, next in edits {
    invariant 0 <= gap <= anchor and anchors_lost >= 0
    invariant if position_after(edits[..index], top) is some(position) {
      anchor == position and anchors_lost == 0
    }

    if next is :remove(at) | :move(at, _, _) {
      if at < gap { gap -= 1 }
      if at < anchor { anchor -= 1 } else if at == anchor { anchors_lost += 1 }
    }

    if next is :insert(at, _) | :move(_, at, _) {
      if at < gap { gap += 1 }
      if at <= anchor { anchor += 1 }
    }
  }

  // With no row left to hold on to, the screen starts where the lost rows did, or at the last row.
  if anchor < size { max(anchor - anchors_lost, gap) } else { min(gap, max(size - 1, 0)) }
}

// Where the edits leave a row, or none if one of them moves or removes it.
spec fn position_after<Value: Owned>(edits: [Edit<Value>], start: Int) -> Int? {
  last = edits.last() else return start
  position = try position_after(edits[..edits.size - 1], start)
  match last {
    :update(_, _) => position
    :insert(at, _) => if at <= position { position + 1 } else { position }
    :remove(at) => if at == position {
      none
    } else if at < position {
      position - 1
    } else {
      position
    }
    :move(from, to, _) => {
      if from == position { return none }
      if from < position and to >= position { return position - 1 }
      if from > position and to <= position { position + 1 } else { position }
    }
  }
}

// Whether no edit moves or removes a row that an earlier one put in place. That's true of a batch,
// which has one edit at most for each row.
spec fn takes_only_old_rows<Value: Owned>(edits: [Edit<Value>]) -> Bool {
  every index in 0..edits.size {
    if edits[index] is :remove(at) | :move(at, _, _) {
      any row: Int { position_after(edits[..index], row) == some(at) }
    }
  }
}
