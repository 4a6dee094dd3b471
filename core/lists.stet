// What changes and edits mean, said of plain lists. The claims about the two lists use these words.
// None of this is compiled, and it shares nothing with the code that it judges.

part proofs/lists

import ./changes { BadChange, BadPage, Change, Edit, Entry, Flaw, Page, Place }

// A row has no value here if it still has the one that the screen started with.
pub spec data Row<Id: Key + Copy + Owned, Value: Owned> { id: Id, value: Value? }

// The row that an edit is for.
pub spec data Subject<Id: Key + Copy + Owned> { id: Id }

// The rows that a screen starts with.
pub spec fn rows_of<Id: Key + Copy + Owned, Value: Owned>(ids: [Id]) -> [Row<Id, Value>] {
  ids.map(id => Row<Id, Value> { id, value: none })
}

// Where a row is in a list, or -1 if it isn't there.
pub spec fn index_of<Id: Key + Copy + Owned, Value: Owned>(rows: [Row<Id, Value>], id: Id) -> Int {
  opaque

  claim -1 <= result < rows.size and (result < 0 or rows[result].id == id)

  rows.find_where(row => row.id == id) else -1
}

pub spec fn row_with<Id: Key + Copy + Owned, Value: Owned>(
  rows: [Row<Id, Value>],
  id: Id,
) -> Row<Id, Value>? {
  opaque

  claim (result is none) == (index_of(rows, id) < 0)
  claim if result is some(row) { row.id == id }

  rows.get(index_of(rows, id))
}

pub spec fn has_distinct_ids<Id: Key + Copy + Owned, Value: Owned>(rows: [Row<Id, Value>]) -> Bool {
  opaque

  every index, row in rows { index_of(rows, row.id) == index }
}

// What's wrong with making a change to this list.
pub spec fn flaw_of<Id: Key + Copy + Owned, Value: Owned>(
  rows: [Row<Id, Value>],
  change: Change<Id, Value>,
) -> Flaw? {
  is_wanted = index_of(rows, change.id()) >= 0
  if change is :insert(_, _, _) and is_wanted { return :duplicate_row }
  if change is not :insert(_, _, _) and not is_wanted { return :missing_row }

  :insert(_, _, place) | :move(_, place) = change else return none
  :before(other) | :after(other) = place else return none
  if other == change.id() { return :beside_itself }
  if index_of(rows, other) < 0 { :missing_neighbor } else { none }
}

// The list after a change that has no flaw.
pub spec fn after_change<Id: Key + Copy + Owned, Value: Owned>(
  rows: [Row<Id, Value>],
  change: Change<Id, Value>,
) -> [Row<Id, Value>] {
  others = without_row(rows, change.id())
  match change {
    :insert(id, value, place) => with_row(others, index_for(others, place), Row { id, value })
    :update(id, value) => with_row(others, index_of(rows, id), Row { id, value })
    :move(id, place) => with_row(others, index_for(others, place), row_with(rows, id))
    :remove(_) => others
  }
}

pub spec fn index_for<Id: Key + Copy + Owned, Value: Owned>(
  rows: [Row<Id, Value>],
  place: Place<Id>,
) -> Int {
  match place {
    :first => 0
    :last => rows.size
    :before(other) => index_of(rows, other)
    :after(other) => index_of(rows, other) + 1
  }
}

pub spec fn without_row<Id: Key + Copy + Owned, Value: Owned>(
  rows: [Row<Id, Value>],
  id: Id,
) -> [Row<Id, Value>] {
  opaque

  if index_of(rows, id) < 0 { rows } else { rows.without(index_of(rows, id)) }
}

pub spec fn with_row<T: Exact>(rows: [T], at: Int, row: T?) -> [T] {
  opaque

  if row is some(added) and 0 <= at <= rows.size { rows[..at] + [added] + rows[at..] } else { rows }
}

// The list after the first `count` changes of a group.
pub spec fn after_changes<Id: Key + Copy + Owned, Value: Owned>(
  rows: [Row<Id, Value>],
  group: [Change<Id, Value>],
  count: Int,
) -> [Row<Id, Value>] {
  if 0 < count <= group.size {
    after_change(after_changes(rows, group, count - 1), group[count - 1])
  } else {
    rows
  }
}

pub spec fn has_no_flaws<Id: Key + Copy + Owned, Value: Owned>(
  rows: [Row<Id, Value>],
  group: [Change<Id, Value>],
  count: Int,
) -> Bool {
  every index, change in group {
    if index < count { flaw_of(after_changes(rows, group, index), change) is none }
  }
}

pub spec fn is_first_flaw<Id: Key + Copy + Owned, Value: Owned>(
  rows: [Row<Id, Value>],
  group: [Change<Id, Value>],
  bad: BadChange,
) -> Bool {
  has_no_flaws(rows, group, bad.index)
    and bad.index < group.size
    and flaw_of(after_changes(rows, group, bad.index), group[bad.index]) == bad.flaw
}

// Where a page first names a row, or -1 if it doesn't.
pub spec fn entry_index<Id: Key + Copy + Owned, Value: Owned>(
  page: Page<Id, Value>,
  id: Id,
) -> Int {
  opaque

  claim -1 <= result < page.entries.size and (result < 0 or page.entries[result].id == id)

  page.entries.find_where(entry => entry.id == id) else -1
}

pub spec fn has_place<Id: Key + Copy + Owned, Value: Owned>(
  rows: [Row<Id, Value>],
  place: Place<Id>,
) -> Bool {
  if place is :before(other) | :after(other) { index_of(rows, other) >= 0 } else { true }
}

pub spec fn flaw_of_stretch<Id: Key + Copy + Owned, Value: Owned>(
  rows: [Row<Id, Value>],
  page: Page<Id, Value>,
) -> BadPage? {
  if not has_place(rows, page.start) { return :missing_start }
  if not has_place(rows, page.end) { return :missing_end }
  if index_for(rows, page.end) < index_for(rows, page.start) { :end_before_start } else { none }
}

// Whether a place is the start of a page's sound stretch, or just after a row of it that's named.
pub spec fn could_end_early<Id: Key + Copy + Owned, Value: Owned>(
  rows: [Row<Id, Value>],
  page: Page<Id, Value>,
  end: Place<Id>,
) -> Bool {
  flaw_of_stretch(rows, page) is none
    and (end == page.start
      or (end is :after(id)
        and entry_index(page, id) >= 0
        and index_for(rows, page.start) <= index_of(rows, id) < index_for(rows, page.end)))
}

// Whether none of the first `count` entries repeats an id, or lacks a value that its row needs.
pub spec fn has_sound_entries<Id: Key + Copy + Owned, Value: Owned>(
  rows: [Row<Id, Value>],
  page: Page<Id, Value>,
  count: Int,
) -> Bool {
  every index, entry in page.entries {
    if index < count {
      entry_index(page, entry.id) == index
        and (entry.value is not none or index_of(rows, entry.id) >= 0)
    }
  }
}

pub spec fn is_sound_page<Id: Key + Copy + Owned, Value: Owned>(
  rows: [Row<Id, Value>],
  page: Page<Id, Value>,
) -> Bool {
  flaw_of_stretch(rows, page) is none and has_sound_entries(rows, page, page.entries.size)
}

pub spec fn is_first_flaw_of_page<Id: Key + Copy + Owned, Value: Owned>(
  rows: [Row<Id, Value>],
  page: Page<Id, Value>,
  bad: BadPage,
) -> Bool {
  if flaw_of_stretch(rows, page) is some(flaw) { return bad == flaw }

  :duplicate_row(index) | :missing_row(index) = bad else return false
  entry = page.entries.get(index) else return false
  has_sound_entries(rows, page, index)
    and if entry_index(page, entry.id) < index {
      bad is :duplicate_row(_)
    } else {
      bad is :missing_row(_) and entry.value is none and index_of(rows, entry.id) < 0
    }
}

// The list that a page with no flaw leaves.
pub spec fn after_page<Id: Key + Copy + Owned, Value: Owned>(
  rows: [Row<Id, Value>],
  page: Page<Id, Value>,
) -> [Row<Id, Value>] {
  opaque

  unnamed_among(rows, page, 0, index_for(rows, page.start))
    + page.entries.map(entry => Row {
      id: entry.id,
      value: entry.value else row_with(rows, entry.id)?.value,
    })
    + unnamed_among(rows, page, index_for(rows, page.end), rows.size)
}

spec fn unnamed_among<Id: Key + Copy + Owned, Value: Owned>(
  rows: [Row<Id, Value>],
  page: Page<Id, Value>,
  from: Int,
  to: Int,
) -> [Row<Id, Value>] {
  if not 0 <= from < to <= rows.size { return [] }

  earlier = unnamed_among(rows, page, from, to - 1)
  if entry_index(page, rows[to - 1].id) < 0 { earlier + [rows[to - 1]] } else { earlier }
}

// The unnamed rows above the stretch rank first, then the page's rows, and then the unnamed rows
// below it. Any other row has -1.
pub spec fn rank_after_page<Id: Key + Copy + Owned, Value: Owned>(
  rows: [Row<Id, Value>],
  page: Page<Id, Value>,
  id: Id,
) -> Int {
  (start, end, at) = (index_for(rows, page.start), index_for(rows, page.end), index_of(rows, id))
  if entry_index(page, id) >= 0 { return start + entry_index(page, id) }
  if at < start { at } else if at >= end { at + page.entries.size } else { -1 }
}

pub spec fn value_in<Id: Key + Copy + Owned, Value: Owned>(
  page: Page<Id, Value>,
  id: Id,
) -> Value? {
  entry = try page.entries.get(entry_index(page, id))
  entry.value
}

// A page changes a row only to give it the page's value, to move one that it names, or to remove
// one that it leaves out of its stretch.
pub spec fn is_asked_for<Id: Key + Copy + Owned, Value: Owned>(
  rows: [Row<Id, Value>],
  page: Page<Id, Value>,
  change: Change<Id, Value>,
) -> Bool {
  (index_of(rows, change.id()) < 0) == (change is :insert(_, _, _)) and match change {
    :insert(id, value, _) | :update(id, value) => identical(value_in(page, id), some(value))
    :move(id, _) => entry_index(page, id) >= 0
    :remove(id) => rank_after_page(rows, page, id) < 0
  }
}

// Whether the rows of the `kept` entries could all be left unmoved. They have to be in the list,
// and already in their new order, both among themselves and with each unnamed row that remains.
pub spec fn could_stay<Id: Key + Copy + Owned, Value: Owned>(
  rows: [Row<Id, Value>],
  page: Page<Id, Value>,
  kept: [Bool],
) -> Bool {
  kept.size == page.entries.size
    and (every index, entry in page.entries { not kept[index] or index_of(rows, entry.id) >= 0 })
    and every a: Id, b: Id {
      if kept.get(entry_index(page, a)) != false
          and kept.get(entry_index(page, b)) != false
          and 0 <= rank_after_page(rows, page, a) < rank_after_page(rows, page, b) {
        index_of(rows, a) < index_of(rows, b)
      }
    }
}

// Whether no choice of rows to leave unmoved would need fewer moves than this group has.
pub spec fn has_fewest_moves<Id: Key + Copy + Owned, Value: Owned>(
  rows: [Row<Id, Value>],
  page: Page<Id, Value>,
  group: [Change<Id, Value>],
) -> Bool {
  every kept: List<Bool> {
    if could_stay(rows, page, kept) {
      moves_in(group) <= wanted_among(rows, page.entries) - kept.count(is_kept => is_kept)
    }
  }
}

pub spec fn moves_in<Id: Key + Copy + Owned, Value: Owned>(group: [Change<Id, Value>]) -> Int {
  group.count(change => change is :move(_, _))
}

pub spec fn wanted_among<Id: Key + Copy + Owned, Value: Owned>(
  rows: [Row<Id, Value>],
  entries: [Entry<Id, Value>],
) -> Int {
  entries.count(entry => index_of(rows, entry.id) >= 0)
}

// Whether a page has no values, and leaves the list as it already is.
pub spec fn only_repeats<Id: Key + Copy + Owned, Value: Owned>(
  rows: [Row<Id, Value>],
  page: Page<Id, Value>,
) -> Bool {
  (every entry in page.entries { entry.value is none }) and identical(after_page(rows, page), rows)
}

// Whether a list has just the rows that it had, with their values. Those that `ids` doesn't name
// are where they were, and the rest are in its order.
pub spec fn is_resorted<Id: Key + Copy + Owned, Value: Owned>(
  after: [Row<Id, Value>],
  rows: [Row<Id, Value>],
  ids: [Id],
) -> Bool {
  after.size == rows.size
    and (every id: Id { identical(row_with(after, id), row_with(rows, id)) })
    and (every id: Id { ids.has(id) or index_of(after, id) == index_of(rows, id) })
    and every j in 0..ids.size {
      every i in 0..j {
        if index_of(rows, ids[i]) >= 0 and index_of(rows, ids[j]) >= 0 {
          index_of(after, ids[i]) < index_of(after, ids[j])
        }
      }
    }
}

// Whether this is a page that re-sorts the list, and is posted together.
pub spec fn is_page_for<Id: Key + Copy + Owned, Value: Owned>(
  page: Page<Id, Value>,
  rows: [Row<Id, Value>],
  ids: [Id],
) -> Bool {
  page.frames is :together
    and not page.has_more
    and is_sound_page(rows, page)
    and is_resorted(after_page(rows, page), rows, ids)
}

pub spec fn is_first_repeat<Id: Key + Copy + Owned>(ids: [Id], bad: BadPage) -> Bool {
  bad is :duplicate_row(index)
    and index < ids.size
    and ids[..index].all_distinct(id => id)
    and ids[..index].has(ids[index])
}

pub spec fn are_ids_of<Id: Key + Copy + Owned, Value: Owned>(
  ids: [Id],
  rows: [Row<Id, Value>],
) -> Bool {
  ids.size == rows.size and every index, id in ids { id == rows[index].id }
}

// The list after an edit that fits it. `fresh` stands for the edit's value, if it has one.
pub spec fn after_edit<T: Exact, Value: Owned>(rows: [T], next: Edit<Value>, fresh: T?) -> [T] {
  if not fits(next, rows.size) { return rows }

  match next {
    :insert(at, _) => with_row(rows, at, fresh)
    :update(at, _) => with_row(rows.without(at), at, fresh)
    :move(from, to, _) => with_row(rows.without(from), to, some(fresh else rows[from]))
    :remove(at) => rows.without(at)
  }
}

// The list after these edits are applied singly.
pub spec fn after_all<Value: Owned>(rows: [Value], edits: [Edit<Value>]) -> [Value] {
  last = edits.last() else return rows
  after_edit(after_all(rows, edits[..edits.size - 1]), last, value_of(last))
}

pub spec fn fit_in_turn<Value: Owned>(rows: [Value], edits: [Edit<Value>]) -> Bool {
  last = edits.last() else return true
  earlier = edits[..edits.size - 1]
  fit_in_turn(rows, earlier) and fits(last, after_all(rows, earlier).size)
}

// Whether an edit's positions are valid in a list of this size.
pub spec fn fits<Value: Owned>(next: Edit<Value>, size: Int) -> Bool {
  match next {
    :insert(at, _) => at <= size
    :update(at, _) | :remove(at) => at < size
    :move(from, to, _) => from < size and to < size
  }
}

pub spec fn value_of<Value: Owned>(next: Edit<Value>) -> Value? {
  match next {
    :insert(_, value) | :update(_, value) => some(value)
    :move(_, _, value) => value
    :remove(_) => none
  }
}

// The row that an edit brings to the screen, if it has a value.
pub spec fn row_from<Id: Key + Copy + Owned, Value: Owned>(
  next: Edit<Value>,
  id: Id,
) -> Row<Id, Value>? {
  if value_of(next) is none { none } else { Row { id, value: value_of(next) } }
}

// The screen after a batch, or none if any position isn't valid when its edit is applied. Edits
// have no ids, so `subjects` says which row each one is for, and it has to be the row at that
// position.
pub spec fn after_edits<Id: Key + Copy + Owned, Value: Owned>(
  rows: [Row<Id, Value>],
  edits: [Edit<Value>],
  subjects: [Subject<Id>],
) -> [Row<Id, Value>]? {
  if subjects.size != edits.size { return none }

  last = edits.last() else return rows
  count = edits.size - 1
  before = try after_edits(rows, edits[..count], subjects[..count])
  if fits(last, before.size) and is_at(before, last, subjects[count].id) {
    after_edit(before, last, row_from(last, subjects[count].id))
  } else {
    none
  }
}

// Whether an edit for this row agrees with the wanted list: it removes the row just if
// that list doesn't have it, and any value that it brings is the one there.
pub spec fn is_up_to_date_for<Id: Key + Copy + Owned, Value: Owned>(
  wanted: [Row<Id, Value>],
  next: Edit<Value>,
  id: Id,
) -> Bool {
  (next is :remove(_)) == (index_of(wanted, id) < 0)
    and (value_of(next) is none or identical(row_from(next, id), row_with(wanted, id)))
}

spec fn is_at<Id: Key + Copy + Owned, Value: Owned>(
  rows: [Row<Id, Value>],
  next: Edit<Value>,
  id: Id,
) -> Bool {
  if next is :update(at, _) | :move(at, _, _) | :remove(at) { at < rows.size and rows[at].id == id }
}
