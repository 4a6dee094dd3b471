// What a page does to a plain list, worked out in the slow and obvious way, so that tests can judge
// the real code.

import random
import ./changes { BadPage, Entry, Frames, Page, Place }
import ./plain { Cell, CellChange }

pub type CellPage = Page<Int, Cell>

pub fn rejection_of_page(list: [Cell], page: CellPage) -> BadPage? {
  start = gap_at(list, page.start) else return :missing_start
  end = gap_at(list, page.end) else return :missing_end
  if end < start { return :end_before_start }

  for index, entry in page.entries {
    if page.entries[..index].any(earlier => earlier.id == entry.id) { return :duplicate_row(index) }
    if entry.value is none and not ids_of(list).has(entry.id) { return :missing_row(index) }
  }

  none
}

// The unnamed rows above the stretch, the page's rows, and the unnamed rows below it.
pub fn list_after(list: [Cell], page: CellPage) -> List<Cell> {
  named = page.entries.map(entry => entry.id)
  above = list[..gap_at(list, page.start) else panic("checked")]
  below = list[end_of(list, page)..]
  above.filter(cell => not named.has(cell.id))
    + page.entries.filter_map(
      entry => entry.value else list.first_where(cell => cell.id == entry.id)
    )
    + below.filter(cell => not named.has(cell.id))
}

// How many rows are above the end of a page's stretch, which comes early if it has more.
fn end_of(list: [Cell], page: CellPage) -> Int {
  start = gap_at(list, page.start) else panic("checked")
  end = gap_at(list, page.end) else panic("checked")
  if not page.has_more { return end }

  var early = start, previous = start - 1
  for at in page.entries.filter_map(entry => ids_of(list).find(entry.id)) {
    if start <= at < end and previous < at <= previous + 16 { early = at + 1 }
    previous = at
  }

  early
}

// The index of the first id that a re-sort repeats.
pub fn first_repeat(ids: [Int]) -> Int? {
  List.filled_by(ids.size, index => index).first_where(index => ids[..index].has(ids[index]))
}

// Rows that a re-sort doesn't name keep their positions, and the rest fill the others in its order.
pub fn list_sorted(list: [Cell], ids: [Int]) -> List<Cell> {
  var named = ids.filter_map(id => list.first_where(cell => cell.id == id))
  list.map(cell => if ids.has(cell.id) { named.remove(0) } else { cell })
}

// The changes that a page stands for, in the order that NOTES.md gives.
pub fn changes_of(list: [Cell], page: CellPage) -> List<CellChange> {
  (before, after) = (ids_of(list), ids_of(list_after(list, page)))
  fixed = rows_left_in_place(before, after, page.entries.map(entry => entry.id))
  old_gaps = before.split_where(id => fixed.has(id))
  new_gaps = after.split_where(id => fixed.has(id))

  var changes = List<CellChange>()
  for gap, arrivals in new_gaps {
    removals = old_gaps[gap].filter(id => not after.has(id))
    for turn in 0..max(arrivals.size, removals.size) {
      if arrivals.get(turn) is some(id) {
        changes.append(arriving(id, removals.get(turn), before, after, page))
      }

      if removals.get(turn) is some(id) { changes.push(:remove(id)) }
    }

    if fixed.get(gap) is some(id) { changes.append(updating(id, page)) }
  }

  changes
}

// Tries every choice of named rows to leave unmoved, beginning with those that favor the earliest.
fn rows_left_in_place(before: [Int], after: [Int], named: [Int]) -> List<Int> {
  var best: List<Int>? = none
  for choice in 0..1 << named.size {
    moved = named.filter(id => ((choice >> (named.reversed().find(id) else 0)) & 1) == 1)
    fixed = after.filter(id => before.has(id) and not moved.has(id))
    if fixed == before.filter(id => fixed.has(id)) and fixed.size > (best?.size else -1) {
      best = fixed
    }
  }

  best else panic("moving every named row gives the new list")
}

fn arriving(
  id: Int,
  replaced: Int?,
  before: [Int],
  after: [Int],
  page: CellPage,
) -> List<CellChange> {
  at = after.find(id) else panic("it arrives")
  place: Place<Int> = if at == 0 { :first } else { :after(after[at - 1]) }
  if before.has(id) { return [CellChange.move(id, place)] + updating(id, page) }

  cell = value_for(id, page) else panic("checked")
  [:insert(id, cell, if replaced is some(other) { :after(other) } else { place })]
}

fn updating(id: Int, page: CellPage) -> List<CellChange> {
  if value_for(id, page) is some(cell) { [:update(id, cell)] } else { [] }
}

fn value_for(id: Int, page: CellPage) -> Cell? {
  page.entries.first_where(entry => entry.id == id)?.value
}

fn ids_of(list: [Cell]) -> List<Int> { list.map(cell => cell.id) }

// How many rows are above a place.
fn gap_at(list: [Cell], place: Place<Int>) -> Int? {
  match place {
    :first => 0
    :last => list.size
    :before(id) => ids_of(list).find(id)
    :after(id) => ids_of(list).find(id).map(at => at + 1)
  }
}

// A page of up to seven of `ids` rows, which starts as a run of the list near its stretch. Some of
// its parts are drawn blindly, and so may have a flaw.
pub fn draw_page(edit rng: random.Rng, list: [Cell], ids: Int, version: Int) -> CellPage {
  start = rng.between(0, list.size)
  end = if rng.chance(0.05) { rng.between(0, list.size) } else { rng.between(start, list.size) }

  var named = ids_of(list[max(start - rng.below(3), 0)..].first_items(rng.below(6)))
  for _ in 0..rng.below(3) {
    id = rng.below(ids)
    if rng.chance(0.9) { named.retain(other => other != id) }
    named.insert(rng.between(0, named.size), id)
  }

  if rng.chance(0.3) { rng.shuffle(edit named) }
  entries = named.map(id => {
    has_value = rng.chance(if ids_of(list).has(id) { 0.2 } else { 0.95 })
    Entry<Int, Cell> { id, value: if has_value { Cell { id, version } } else { none } }
  })

  Page {
    start: draw_place(edit rng, list, start, ids),
    end: draw_place(edit rng, list, end, ids),
    entries,
    frames: Frames.all[rng.below(2)],
    has_more: rng.chance(0.3),
  }
}

// One of the two ways to name the place that has `gap` rows above it.
fn draw_place(edit rng: random.Rng, list: [Cell], gap: Int, ids: Int) -> Place<Int> {
  if rng.chance(0.03) { return :after(rng.below(ids)) }
  if rng.chance(0.5) {
    return if gap == 0 { :first } else { :after(list[gap - 1].id) }
  }

  if gap == list.size { :last } else { :before(list[gap].id) }
}
