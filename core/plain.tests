// The list that producers describe, kept in the slow and obvious way for tests to compare with.

import random
import ./changes { Change, Flaw, Place }

// A row's value. Each post has a new version, so a stale value can't pass for a fresh one.
pub data Cell { id: Int, version: Int }

pub type CellChange = Change<Int, Cell>

pub fn position_of(list: [Cell], id: Int) -> Int? { list.find_where(cell => cell.id == id) }

// Makes a change, or returns what's wrong with it and leaves the list alone.
pub fn describe(edit list: List<Cell>, change: CellChange) -> Flaw? {
  match change {
    :insert(id, cell, place) => {
      if position_of(list, id) is not none { return :duplicate_row }
      if flaw_of_place(list, id, place) is some(flaw) { return flaw }
      put(edit list, cell, place)
    }
    :update(id, cell) => list[position_of(list, id) else return :missing_row] = cell
    :move(id, place) => {
      at = position_of(list, id) else return :missing_row
      if flaw_of_place(list, id, place) is some(flaw) { return flaw }
      cell = list.remove(at)
      put(edit list, cell, place)
    }
    :remove(id) => _ = list.remove(position_of(list, id) else return :missing_row)
  }

  none
}

fn flaw_of_place(list: [Cell], id: Int, place: Place<Int>) -> Flaw? {
  match place {
    :first | :last => none
    :before(other) | :after(other) if other == id => :beside_itself
    :before(other) | :after(other) if position_of(list, other) is none => :missing_neighbor
    :before(_) | :after(_) => none
  }
}

fn put(edit list: List<Cell>, cell: Cell, place: Place<Int>) {
  at = match place {
    :first => 0
    :last => list.size
    :before(other) => position_of(list, other) else panic("checked")
    :after(other) => (position_of(list, other) else panic("checked")) + 1
  }

  list.insert(at, cell)
}

// A change to one of `ids` rows. About one in twenty is drawn blindly, and so may have a flaw.
pub fn draw_change(edit rng: random.Rng, list: [Cell], ids: Int, version: Int) -> CellChange {
  is_blind = rng.chance(0.05)
  id = rng.below(ids)
  other = if is_blind or list.is_empty() { rng.below(ids) } else { list[rng.below(list.size)].id }
  place: Place<Int> = match rng.below(6) {
    0 => :first
    1 => :last
    2 | 3 => :before(other)
    else => :after(other)
  }

  kind = if is_blind {
    rng.below(4)
  } else if position_of(list, id) is none {
    0
  } else {
    rng.between(1, 3)
  }

  match kind {
    0 => :insert(id, Cell { id, version }, place)
    1 => :update(id, Cell { id, version })
    2 => :move(id, place)
    else => :remove(id)
  }
}
