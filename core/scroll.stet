// Works out which row belongs at the top of the screen once a batch has been applied.

import ./changes { Edit }

// Returns the new position for the top of the screen, given the old one and the list's new size.
//
// The top row stays on top. If it's moved or removed, the next row takes over as the anchor. That
// one holds its place on the screen if new rows fill the gap above it, and otherwise slides up.
pub fn top_after<Value: Owned>(edits: [Edit<Value>], top: Size, size: Size) -> Size {
  claim result < size or result == 0
  claim if position_after(edits, top) is some(position) and position < size { result == position }

  // The rows from `gap` up to `anchor` have all arrived in this batch.
  var gap: Int = top, anchor: Int = top, anchors_lost = 0
  for index, next in edits {
    invariant 0 <= gap <= anchor and anchors_lost >= 0
    invariant if position_after(edits[..index], top) is some(position) {
      anchor == position and anchors_lost == 0
    }

    if next is :remove(at) | :move(at, _, _) {
      if at < gap { gap -= 1 }
      if at < anchor { anchor -= 1 } else if at == anchor { anchors_lost += 1 }
    }

    if next is :insert(at, _) | :move(_, at, _) {
      if at < gap { gap += 1 }
      if at <= anchor { anchor += 1 }
    }
  }

  // With no row left to hold on to, the screen starts where the lost rows did, or at the last row.
  if anchor < size { max(anchor - anchors_lost, gap) } else { min(gap, max(size - 1, 0)) }
}

// Where the edits leave a row, or none if one of them moves or removes it.
spec fn position_after<Value: Owned>(edits: [Edit<Value>], start: Int) -> Int? {
  last = edits.last() else return start
  position = try position_after(edits[..edits.size - 1], start)
  match last {
    :update(_, _) => position
    :insert(at, _) => if at <= position { position + 1 } else { position }
    :remove(at) => if at == position {
      none
    } else if at < position {
      position - 1
    } else {
      position
    }
    :move(from, to, _) => {
      if from == position { return none }
      if from < position and to >= position { return position - 1 }
      if from > position and to <= position { position + 1 } else { position }
    }
  }
}
