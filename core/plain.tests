// The wanted list and the list on the screen, kept in the slow and obvious way, so
// that tests can judge the real code.

import random
import ./changes { BadChange, Batch, Change, Edit, Flaw, Place }

// A row's value. Each post has a new version, so a stale value can't pass for a fresh one.
pub data Cell { id: Int, version: Int }

pub type CellChange = Change<Int, Cell>

pub data Referee {
  list: List<Cell> = [],
  screen: List<Cell> = [],
  // The ids that each group changed, for the groups that haven't appeared yet.
  unseen: List<Set<Int>> = [],
  versions: Int = 0,
}

pub fn Referee.rejection_of(self, group: [CellChange]) -> BadChange? {
  var list = copy @list
  for index, change in group {
    if make_change(edit list, change) is some(flaw) { return BadChange { index, flaw } }
  }

  none
}

pub fn Referee.record_post(edit self, group: [CellChange]) {
  @unseen.push(Set())
  for change in group {
    expect make_change(edit @list, change) is none
    @unseen[@unseen.size - 1].add(change.id())

    // A row that's gone before it was shown is no longer anyone's to show.
    if change is :remove(id) and position_of(@screen, id) is none {
      for edit ids in @unseen { ids.swap_remove(id) }
    }
  }
}

// Applies a frame's batch, and fails the test if it breaks a rule. A bad position panics.
pub fn Referee.record_frame(edit self, batch: Batch<Cell>, top: Int) {
  // The rows above the top, and the rest, for as long as they're neither moved nor removed.
  var above = @screen[..top].map(cell => cell.id), below = @screen[top..].map(cell => cell.id)
  top_id = copy below.first()
  old_screen = copy @screen

  var edited = Set<Int>()
  for next in batch.edits {
    id = match next {
      :insert(_, cell) => cell.id
      :update(at, _) | :move(at, _, _) | :remove(at) => @screen[at].id
    }

    // A row gets one edit at most, which brings it up to date. So a row that has been removed
    // can't be inserted.
    expect edited.add(id)
    next.apply_to(edit @screen)
    expect @screen.filter(cell => cell.id == id) == @list.filter(cell => cell.id == id)

    // An edit that no unseen group explains is a late part of a group that has already appeared.
    expect @unseen.any(ids => ids.has(id))

    if next is :move(_, _, _) | :remove(_) {
      above.retain(other => other != id)
      below.retain(other => other != id)
    }
  }

  // The screen never jumps past a row that stayed, in either direction.
  new_top = top + batch.scroll_by
  expect 0 <= new_top < max(@screen.size, 1)
  if top_id is some(id) and below.has(id) { expect @screen[new_top].id == id }
  expect @screen[..new_top].all(cell => not below.has(cell.id))
  if new_top < @screen.size - 1 {
    expect @screen[new_top..].all(cell => not above.has(cell.id))
  }

  expect new_top == expected_top(old_screen, @screen, top, above, below)

  @unseen.retain(ids => not ids.has_any(edited))
}

// The same, for a change that's shown at once.
pub fn Referee.record_tap(edit self, change: CellChange, batch: Batch<Cell>, top: Int) {
  @record_post([change])
  @record_frame(batch, top)

  id = change.id()
  expect @screen.filter(cell => cell.id == id) == @list.filter(cell => cell.id == id)

  // If the row needed no edit, what its groups did to it has been undone, and will never appear.
  for edit ids in @unseen { ids.swap_remove(id) }
}

// The scroll rule, as NOTES.md words it. `above` and `below` are the ids of the rows that stayed,
// on either side of the old top.
fn expected_top(before: [Cell], after: [Cell], top: Int, above: [Int], below: [Int]) -> Int {
  if below.first() is some(id) {
    start = max(place_of(after, id) - (place_of(before, id) - top), 0)
    last_in_view = above.last_where(other => place_of(after, other) >= start) else return start
    return place_of(after, last_in_view) + 1
  }

  start = match above.last() {
    some(id) => place_of(after, id) + (top - place_of(before, id))
    none => top
  }

  if after.is_empty() { 0 } else { min(start, after.size - 1) }
}

fn place_of(list: [Cell], id: Int) -> Int { position_of(list, id) else panic("the row stayed") }

// Half of the groups have one change, and the others up to five.
pub fn Referee.draw_group(edit self, edit rng: random.Rng, ids: Int) -> List<CellChange> {
  var list = copy @list, group = List<CellChange>()
  for _ in 0..if rng.chance(0.5) { 1 } else { rng.below(6) } {
    @versions += 1
    change = draw_change(edit rng, list, ids, @versions)
    _ = make_change(edit list, change)
    group.push(change)
  }

  group
}

fn position_of(list: [Cell], id: Int) -> Int? { list.find_where(cell => cell.id == id) }

// Makes a change, or returns what's wrong with it and leaves the list alone.
fn make_change(edit list: List<Cell>, change: CellChange) -> Flaw? {
  match change {
    :insert(id, cell, place) => {
      if position_of(list, id) is not none { return :duplicate_row }
      if flaw_of_place(list, id, place) is some(flaw) { return flaw }
      put(edit list, cell, place)
    }
    :update(id, cell) => list[position_of(list, id) else return :missing_row] = cell
    :move(id, place) => {
      at = position_of(list, id) else return :missing_row
      if flaw_of_place(list, id, place) is some(flaw) { return flaw }
      cell = list.remove(at)
      put(edit list, cell, place)
    }
    :remove(id) => _ = list.remove(position_of(list, id) else return :missing_row)
  }

  none
}

fn flaw_of_place(list: [Cell], id: Int, place: Place<Int>) -> Flaw? {
  match place {
    :first | :last => none
    :before(other) | :after(other) if other == id => :beside_itself
    :before(other) | :after(other) if position_of(list, other) is none => :missing_neighbor
    :before(_) | :after(_) => none
  }
}

fn put(edit list: List<Cell>, cell: Cell, place: Place<Int>) {
  at = match place {
    :first => 0
    :last => list.size
    :before(other) => position_of(list, other) else panic("checked")
    :after(other) => (position_of(list, other) else panic("checked")) + 1
  }

  list.insert(at, cell)
}

// A change to one of `ids` rows. About one in twenty is drawn blindly, and so may have a flaw.
fn draw_change(edit rng: random.Rng, list: [Cell], ids: Int, version: Int) -> CellChange {
  is_blind = rng.chance(0.05)
  id = rng.below(ids)
  other = if is_blind or list.is_empty() { rng.below(ids) } else { list[rng.below(list.size)].id }
  place: Place<Int> = match rng.below(6) {
    0 => :first
    1 => :last
    2 | 3 => :before(other)
    else => :after(other)
  }

  kind = if is_blind {
    rng.below(4)
  } else if position_of(list, id) is none {
    0
  } else {
    rng.between(1, 3)
  }

  match kind {
    0 => :insert(id, Cell { id, version }, place)
    1 => :update(id, Cell { id, version })
    2 => :move(id, place)
    else => :remove(id)
  }
}
