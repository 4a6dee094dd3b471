// Decides whether there's room for a post, or its producer has to wait for a frame.

// `max_pending` is how many distinct rows may wait for a frame. `max_tied` is how many rows may be
// tied to a single frame by groups that overlap, so set it to the usual budget. One group may
// exceed either limit by itself, since it could otherwise never be posted.
pub data Limits { max_pending: Size, max_tied: Size }

// What a group would take, if it were posted now.
pub data Demand {
  // The distinct rows that it changes, and how many of those aren't pending yet.
  rows: Size = 0,
  new_rows: Size = 0,
  // The total size of the bundles that it would join together, and the size of the largest.
  joined_rows: Size = 0,
  largest_bundle: Size = 0,
}

// The mailbox as a post finds it. It `is_behind_line` if others are waiting, and it isn't the
// first.
pub data Room { limits: Limits, pending: Size, is_behind_line: Bool }

// While anyone waits, nobody else adds a row. So the backlog drains until the first in line fits,
// however large its post is.
pub inline fn Room.admits(self, demand: Demand) -> Bool {
  (not @is_behind_line or demand.new_rows == 0) and has_room(@limits, @pending, demand)
}

pub fn has_room(limits: Limits, pending: Size, demand: Demand) -> Bool {
  // A limit is passed only by a group that has to pass it, or by a bundle that already had.
  claim if result and demand.new_rows > 0 and pending > 0 {
    pending + demand.new_rows <= limits.max_pending
  }

  claim if result and demand.new_rows + demand.joined_rows > limits.max_tied {
    demand.new_rows + demand.joined_rows <= max(demand.rows, demand.largest_bundle)
  }

  // Nothing waits if it's within both limits, or if there's no frame to wait for.
  claim if pending + demand.new_rows <= limits.max_pending
      and demand.new_rows + demand.joined_rows <= limits.max_tied {
    result
  }

  claim if pending == 0 and demand.joined_rows == 0 and demand.new_rows <= demand.rows { result }

  is_within_pending =
    demand.new_rows == 0 or pending == 0 or pending + demand.new_rows <= limits.max_pending

  // Waiting couldn't make the bundle smaller than the group, and needn't if no frame gets longer.
  tied = demand.new_rows + demand.joined_rows
  is_within_pending and tied <= max(limits.max_tied, max(demand.rows, demand.largest_bundle))
}

// How few rows have to be pending before the first in line is checked again. That can depend
// on whether it has just had its first check in line, or a later one.
pub data Recheck { after_first: Size, after_later: Size }

pub fn Recheck.of_group(pending: Size, changes: Size) -> Recheck {
  due = recheck_at(pending, changes)
  Recheck { after_first: due, after_later: due }
}

pub fn Recheck.of_page(limits: Limits, pending: Size, size: Size, rows: Size) -> Recheck {
  Recheck {
    after_first: first_recheck_at(limits, pending, size, rows),
    after_later: recheck_at(pending, size),
  }
}

// A group of up to this many changes takes about as long to check as a slow batch takes to collect.
const small_group = 256

// Returns how few rows have to be pending before a group that found no room is checked again. A
// check holds up the frames for a time that grows with the group, so a large one lets as many rows
// leave as it has changes.
fn recheck_at(pending: Size, changes: Size) -> Size {
  // A small group misses no chance, and a large one is checked at the latest when all have left.
  claim if pending > 0 and changes <= small_group { result == pending - 1 }
  claim if changes > small_group { result == 0 or pending - result == changes }

  max(pending - if changes <= small_group { 1 } else { changes }, 0)
}

// A large page may change only a few rows, and then it shouldn't wait for as long as a large group.
// So its first check in line is followed by one as soon as `max_pending` has room for those rows.
// That's done only once, since it can be refused again, as when it would tie too many together.
fn first_recheck_at(limits: Limits, pending: Size, size: Size, rows: Size) -> Size {
  claim result >= recheck_at(pending, size) and (result < pending or result == 0)
  claim every left: Size {
    if left < pending and left + rows <= limits.max_pending { left <= result }
  }

  max(recheck_at(pending, size), min(limits.max_pending - rows, pending - 1))
}

// Rows, and the nodes that order them, are numbered by u32s.
pub fn too_many_rows() -> never { panic("the list has too many rows to number") }
