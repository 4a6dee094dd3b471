// What ties a reading to the list and the page that it was made from, and what's true partway
// through working out the page's changes.

part of pages

pub spec fn Reading.is_of<Id: Key + Copy + Owned, Value: Owned>(
  self,
  rows: [Row<Id, Value>],
  page: Page<Id, Value>,
) -> Bool {
  first = @first(rows)
  is_sound_page(rows, page)
    and has_indexed(@indexes, @are_wanted, rows, page, page.entries.size)
    and (@above is none or first > 0)
    and is_widened(rows, page, index_for(rows, page.start), first, step: -1)
    and is_widened(rows, page, index_for(rows, page.end), first + @stretch.size, step: 1)
    and has_found(@stretch, rows, page, first)
}

// The index of the first row of the widened stretch.
spec fn Reading.first<Id: Key + Copy + Owned, Value: Owned>(self, rows: [Row<Id, Value>]) -> Int {
  if @above is some(id) { index_of(rows, id) + 1 } else { 0 }
}

// Whether the first `count` entries have been looked up.
pub spec fn has_indexed<Id: Key + Copy + Owned, Value: Owned>(
  indexes: Map<Id, Size>,
  are_wanted: [Bool],
  rows: [Row<Id, Value>],
  page: Page<Id, Value>,
  count: Int,
) -> Bool {
  are_wanted.size == count
    and count <= page.entries.size
    and (every index, is_wanted in are_wanted {
      is_wanted == (index_of(rows, page.entries[index].id) >= 0)
    })
    and every id: Id {
      (indexes.get(id) else -1)
        == if entry_index(page, id) < count { entry_index(page, id) } else { -1 }
    }
}

// Whether an edge of the stretch has been pushed out past every named row that touches it.
pub spec fn is_widened<Id: Key + Copy + Owned, Value: Owned>(
  rows: [Row<Id, Value>],
  page: Page<Id, Value>,
  from: Int,
  to: Int,
  step: Int,
) -> Bool {
  has_passed(rows, page, from, to, step)
    and if rows.get(to - Int(step < 0)) is some(row) { entry_index(page, row.id) < 0 } else { true }
}

pub spec fn has_passed<Id: Key + Copy + Owned, Value: Owned>(
  rows: [Row<Id, Value>],
  page: Page<Id, Value>,
  from: Int,
  to: Int,
  step: Int,
) -> Bool {
  (low, high) = if step < 0 { (to, from) } else { (from, to) }
  0 <= low <= high <= rows.size and every at in low..high { entry_index(page, rows[at].id) >= 0 }
}

pub spec fn has_found<Id: Key + Copy + Owned, Value: Owned>(
  stretch: [Found<Id>],
  rows: [Row<Id, Value>],
  page: Page<Id, Value>,
  first: Int,
) -> Bool {
  0 <= first and first + stretch.size <= rows.size and every position, found in stretch {
    id = rows[first + position].id
    match found {
      :named(index) => index == entry_index(page, id)
      :unnamed(own) => own == id and entry_index(page, id) < 0
    }
  }
}

// Whether each entry has its row's position, if that's among the first `count` of the stretch.
spec fn Reading.are_positions<Id: Key + Copy + Owned, Value: Owned>(
  self,
  positions: [Size?],
  rows: [Row<Id, Value>],
  page: Page<Id, Value>,
  count: Int,
) -> Bool {
  positions.size == page.entries.size and every index, entry in page.entries {
    position = index_of(rows, entry.id) - @first(rows)
    (positions[index] else -1) == if 0 <= position < count { position } else { -1 }
  }
}

// The index of the entry that names a row of the stretch, or -1 unless that row is unmoved.
spec fn unmoved_at<Id: Key + Copy + Owned>(
  stretch: [Found<Id>],
  unmoved: [Bool],
  position: Int,
) -> Int {
  if stretch.get(position) is some(:named(index)) and unmoved.get(index) == true {
    index
  } else {
    -1
  }
}

spec fn are_rising<Id: Key + Copy + Owned>(stretch: [Found<Id>], unmoved: [Bool]) -> Bool {
  every q in 0..stretch.size {
    every p in 0..q {
      unmoved_at(stretch, unmoved, q) < 0
        or unmoved_at(stretch, unmoved, p) < unmoved_at(stretch, unmoved, q)
    }
  }
}

// Turns never fall, and each unmoved row's comes just after its own entry.
spec fn are_turns<Id: Key + Copy + Owned>(
  turns: [Size],
  stretch: [Found<Id>],
  unmoved: [Bool],
) -> Bool {
  (every q, turn in turns {
    index = unmoved_at(stretch, unmoved, q)
    turn <= unmoved.size and (index < 0 or turn == index + 1)
  })
    and every q in 0..turns.size {
      every p in 0..q {
        turns[p] + Int(unmoved_at(stretch, unmoved, q) >= 0) <= turns[q]
      }
    }
}

spec fn has_ids_of<Id: Key + Copy + Owned, Value: Owned>(
  entries: [Entry<Id, Value>],
  whole: Page<Id, Value>,
) -> Bool {
  entries.size == whole.entries.size
    and every index, entry in entries { entry.id == whole.entries[index].id }
}

// Whether the values of the first `count` entries are in the changes, and the rest are still there.
pub spec fn has_lent<Id: Key + Copy + Owned, Value: Owned>(
  entries: [Entry<Id, Value>],
  whole: Page<Id, Value>,
  changes: [Change<Id, Value>],
  count: Int,
) -> Bool {
  has_ids_of(entries, whole) and every index, entry in whole.entries {
    if index < count {
      entries[index].value is none
        and (entry.value is none or any k in 0..changes.size { carries(changes[k], entry.id) })
    } else {
      identical(entries[index].value, entry.value)
    }
  }
}

spec fn carries<Id: Key + Copy + Owned, Value: Owned>(change: Change<Id, Value>, id: Id) -> Bool {
  change is :insert(own, _, _) | :update(own, _) and own == id
}

spec fn extends<T: Exact>(longer: [T], shorter: [T]) -> Bool {
  longer.size >= shorter.size and every k in 0..shorter.size { identical(longer[k], shorter[k]) }
}

// All that stays the same while a page's changes are worked out.
spec data Job<Id: Key + Copy + Owned, Value: Owned> {
  rows: List<Row<Id, Value>>,
  page: Page<Id, Value>,
  reading: Reading<Id>,
  positions: List<Size?>,
  unmoved: List<Bool>,
  turns: List<Size>,
}

spec fn Job.is_sound(self) -> Bool {
  has_distinct_ids(@rows)
    and @reading.is_of(@rows, @page)
    and @reading.are_positions(@positions, @rows, @page, @reading.stretch.size)
    and is_rise(@positions, @unmoved)
    and @turns.size == @reading.stretch.size
    and are_turns(@turns, @reading.stretch, @unmoved)
}

spec fn Job.rank(self, id: Id) -> Int { rank_after_page(@rows, @page, id) }

// Whether these changes have `placed` and `valued` the first entries, and `passed` the first rows
// of the stretch.
spec fn Job.has_planned(
  self,
  changes: [Change<Id, Value>],
  placed: Int,
  valued: Int,
  passed: Int,
) -> Bool {
  opaque

  claim if result { @is_sound() and 0 <= passed <= @reading.stretch.size }

  now = after_changes(@rows, changes, changes.size)
  @is_sound()
    and 0 <= passed <= @reading.stretch.size
    and has_no_flaws(@rows, changes, changes.size)
    and (every change in changes { is_asked_for(@rows, @page, change) })
    and 0 <= placed <= @page.entries.size
    and moves_in(changes)
      == wanted_among(@rows, @page.entries[..placed]) - members(@unmoved[..placed])
    and has_distinct_ids(now)
    and @has_rows(now, valued, passed)
    and @has_order(now, placed)
    and @has_leavers_in_order(now, placed)
}

spec fn Job.has_rows(self, now: [Row<Id, Value>], valued: Int, passed: Int) -> Bool {
  every id: Id {
    is_done = if entry_index(@page, id) >= 0 {
      entry_index(@page, id) < valued
    } else {
      index_of(@rows, id) < @reading.first(@rows) + passed
    }

    identical(
      row_with(now, id),
      if is_done { row_after_page(@rows, @page, id) } else { row_with(@rows, id) },
    )
  }
}

// The rows that won't be moved again are in the order that they'll end in.
spec fn Job.has_order(self, now: [Row<Id, Value>], placed: Int) -> Bool {
  every a: Id, b: Id {
    if @is_placed(a, placed) and @is_placed(b, placed) and @rank(a) < @rank(b) {
      0 <= index_of(now, a) < index_of(now, b)
    }
  }
}

// How many entries come before a row is removed, or -1 if it isn't.
spec fn Job.turn_of(self, id: Id) -> Int {
  if entry_index(@page, id) >= 0 { return -1 }

  @turns.get(index_of(@rows, id) - @reading.first(@rows)) else -1
}

// Until its turn comes, a row that will be removed lies just after the entries that come before
// that.
spec fn Job.has_leavers_in_order(self, now: [Row<Id, Value>], placed: Int) -> Bool {
  (every leaver: Id, other: Id {
    if @turn_of(leaver) > placed and @is_placed(other, placed) {
      (index_of(now, other) < index_of(now, leaver))
        == (@rank(other) < index_for(@rows, @page.start) + @turn_of(leaver))
    }
  })
    and every a: Id, b: Id {
      if placed < @turn_of(a) < @turn_of(b) { index_of(now, a) < index_of(now, b) }
    }
    and every leaver: Id {
      if @turn_of(leaver) > placed { index_of(now, leaver) >= 0 }
    }
}

spec fn Job.next_after(self, index: Int, passed: Int) -> Found<Id>? {
  if @turns.get(passed) is some(turn) and turn == index + 1 {
    @reading.stretch.get(passed)
  } else {
    none
  }
}

spec fn Job.is_placed(self, id: Id, placed: Int) -> Bool {
  index = entry_index(@page, id)
  @rank(id) >= 0 and (index < placed or @unmoved.get(index) == true)
}

spec fn Job.place_of(self, index: Int, passed: Int) -> Place<Id> {
  if @reading.are_wanted.get(index) == false and @next_after(index, passed) is some(:unnamed(id)) {
    return :after(id)
  }

  if @page.entries.get(index - 1) is some(entry) { return :after(entry.id) }
  if @reading.above is some(id) { :after(id) } else { :first }
}

// An unnamed row stays just if it's outside the widened stretch.
proof fn ranks_follow_reading<Id: Key + Copy + Owned, Value: Owned>(job: Job<Id, Value>) {
  spec first = job.reading.first(job.rows)
  spec start = index_for(job.rows, job.page.start)
  spec end = index_for(job.rows, job.page.end)

  require job.is_sound()

  claim 0 <= first <= start <= end <= first + job.reading.stretch.size
  claim every id: Id {
    at = index_of(job.rows, id)
    if entry_index(job.page, id) < 0 and first <= at < first + job.reading.stretch.size {
      start <= at < end
    }
  }

  claim if job.reading.above is some(id) { entry_index(job.page, id) < 0 }
  claim every id: Id {
    if job.unmoved.get(entry_index(job.page, id)) == true {
      first <= index_of(job.rows, id) < first + job.reading.stretch.size
    }
  }
}

proof fn planning_starts<Id: Key + Copy + Owned, Value: Owned>(job: Job<Id, Value>) {
  require job.is_sound()
  claim job.has_planned([], 0, 0, 0)

  ranks_follow_reading(job)
  prove job.has_order(job.rows, 0)
  prove job.has_leavers_in_order(job.rows, 0)
}

proof fn planning_ends<Id: Key + Copy + Owned, Value: Owned>(
  job: Job<Id, Value>,
  changes: [Change<Id, Value>],
) {
  spec size = job.page.entries.size

  require job.has_planned(changes, size, size, job.reading.stretch.size)

  claim has_no_flaws(job.rows, changes, changes.size)
  claim identical(after_changes(job.rows, changes, changes.size), after_page(job.rows, job.page))
  claim every change in changes { is_asked_for(job.rows, job.page, change) }
  claim moves_in(changes) == wanted_among(job.rows, job.page.entries) - members(job.unmoved)

  lists.page_leaves_one_list(after_changes(job.rows, changes, changes.size), job.rows, job.page)
}

proof fn row_was_passed<Id: Key + Copy + Owned, Value: Owned>(
  job: Job<Id, Value>,
  changes: [Change<Id, Value>],
  done: Int,
  passed: Int,
) {
  require job.has_planned(changes, done, done, passed), passed < job.reading.stretch.size, done >= 0
  require job.turns[passed] <= done
  claim match job.reading.stretch[passed] {
    :named(_) => job.has_planned(changes, done, done, passed + 1)
    :unnamed(id) =>
      job.has_planned(changes + [Change<Id, Value>.remove(id)], done, done, passed + 1)
  }

  now = after_changes(job.rows, changes, changes.size)
  at = job.reading.first(job.rows) + passed
  prove index_of(job.rows, job.rows[at].id) == at
  if job.reading.stretch[passed] is :unnamed(id) {
    change = Change<Id, Value>.remove(id)
    prove index_of(now, id) >= 0 and job.rank(id) < 0
    lists.change_was_added(job.rows, changes, change)
    lists.row_was_removed(now, id)
  }
}

proof fn entry_was_placed<Id: Key + Copy + Owned, Value: Owned>(
  job: Job<Id, Value>,
  changes: [Change<Id, Value>],
  index: Size,
  passed: Int,
) {
  spec entry = job.page.entries[index]
  spec place = job.place_of(index, passed)

  require index < job.page.entries.size, job.has_planned(changes, index, index, passed)

  claim if not job.reading.are_wanted[index] {
    entry.value is some(value)
      and job.has_planned(
        changes + [Change<Id, Value>.insert(entry.id, value, place)],
        index + 1,
        index + 1,
        passed,
      )
  } else if job.unmoved[index] {
    job.has_planned(changes, index + 1, index, passed)
  } else {
    job.has_planned(changes + [Change<Id, Value>.move(entry.id, place)], index + 1, index, passed)
  }

  ranks_follow_reading(job)
  now = after_changes(job.rows, changes, changes.size)
  prove entry_index(job.page, entry.id) == index
  prove job.has_rows(now, index, passed) and job.has_order(now, index)
  prove identical(row_with(now, entry.id), row_with(job.rows, entry.id))
  if job.unmoved[index] {
    prove job.has_order(now, index + 1) and job.has_leavers_in_order(now, index + 1)
  } else if row_with(now, entry.id) is some(row) {
    change = Change<Id, Value>.move(entry.id, place)
    row_arrives(job, now, index, passed, row)
    lists.change_was_added(job.rows, changes, change)
    prove job.has_rows(after_change(now, change), index, passed)
  } else if entry.value is some(value) {
    change = Change<Id, Value>.insert(entry.id, value, place)
    row_arrives(job, now, index, passed, Row { id: entry.id, value })
    lists.change_was_added(job.rows, changes, change)
    prove job.has_rows(after_change(now, change), index + 1, passed)
  }
}

// No row that's placed lies between an arrival and the last of those that rank before it.
proof fn row_arrives<Id: Key + Copy + Owned, Value: Owned>(
  job: Job<Id, Value>,
  now: [Row<Id, Value>],
  index: Size,
  passed: Int,
  row: Row<Id, Value>,
) {
  spec place = job.place_of(index, passed)
  spec others = lists.without_row(now, row.id)
  spec after = lists.with_row(others, index_for(others, place), some(row))

  require job.is_sound(),
    has_distinct_ids(now),
    job.has_rows(now, index, passed),
    job.has_order(now, index),
    job.has_leavers_in_order(now, index)
  require entry_index(job.page, row.id) == index, not job.unmoved[index]

  claim place is :first
    or (place is :after(other) and other != row.id and index_of(now, other) >= 0)
  claim has_distinct_ids(after) and job.has_order(after, index + 1)
  claim job.has_leavers_in_order(after, index + 1)
  claim every id: Id {
    identical(row_with(after, id), if id == row.id { some(row) } else { row_with(now, id) })
  }

  ranks_follow_reading(job)
  lists.ranks_differ(job.rows, job.page)
  prove every id: Id {
    if job.is_placed(id, index) { index_of(now, id) >= 0 }
  }

  at = index_for(now, place)
  if not job.reading.are_wanted[index] and job.next_after(index, passed) is some(:unnamed(leaver)) {
    prove job.turn_of(leaver) == index + 1
  } else {
    prove if place is :after(other) {
      job.is_placed(other, index) and job.rank(other) < job.rank(row.id)
    }
  }

  prove every id: Id {
    if job.is_placed(id, index) {
      (index_of(now, id) < at) == (job.rank(id) < job.rank(row.id))
    }
  }

  lists.row_was_removed(now, row.id)

  lists.row_was_added(others, index_for(others, place), row)
}

proof fn entry_was_updated<Id: Key + Copy + Owned, Value: Owned>(
  job: Job<Id, Value>,
  changes: [Change<Id, Value>],
  index: Size,
  passed: Int,
) {
  spec entry = job.page.entries[index]

  require index < job.page.entries.size,
    job.has_planned(changes, index + 1, index, passed),
    job.reading.are_wanted[index]

  claim if entry.value is some(value) {
    job.has_planned(
      changes + [Change<Id, Value>.update(entry.id, value)],
      index + 1,
      index + 1,
      passed,
    )
  } else {
    job.has_planned(changes, index + 1, index + 1, passed)
  }

  now = after_changes(job.rows, changes, changes.size)
  if entry.value is some(value) {
    change = Change<Id, Value>.update(entry.id, value)
    lists.change_was_added(job.rows, changes, change)
    lists.row_was_updated(now, Row { id: entry.id, value })
  }
}

proof fn moves_are_fewest<Id: Key + Copy + Owned, Value: Owned>(
  job: Job<Id, Value>,
  changes: [Change<Id, Value>],
) {
  require job.is_sound(),
    moves_in(changes) == wanted_among(job.rows, job.page.entries) - members(job.unmoved)
  require every other: List<Bool> {
    if is_rise(job.positions, other) { members(other) <= members(job.unmoved) }
  }

  claim has_fewest_moves(job.rows, job.page, changes)

  prove every kept: List<Bool> {
    if could_stay(job.rows, job.page, kept) { is_rise(job.positions, kept) }
  } by {
    // This is why only the rows of the widened stretch are searched.
    stayers_rise(job, kept)
  }
}

// A row from outside the widened stretch has to move, to get past the unnamed row at its edge.
proof fn stayers_rise<Id: Key + Copy + Owned, Value: Owned>(job: Job<Id, Value>, kept: [Bool]) {
  require job.is_sound(), could_stay(job.rows, job.page, kept)
  claim is_rise(job.positions, kept)

  ranks_follow_reading(job)
  first = job.reading.first(job.rows)
  last = first + job.reading.stretch.size

  // The unnamed rows on both sides of the stretch keep any row that stays inside it.
  prove if job.reading.above is some(id) { job.rank(id) == first - 1 }
  prove if job.rows.get(last) is some(row) {
    index_of(job.rows, row.id) == last and job.rank(row.id) == last + job.page.entries.size
  }
}

proof fn nothing_changes<Id: Key + Copy + Owned, Value: Owned>(
  rows: [Row<Id, Value>],
  page: Page<Id, Value>,
  changes: [Change<Id, Value>],
) {
  require has_distinct_ids(rows),
    is_sound_page(rows, page),
    only_repeats(rows, page),
    has_fewest_moves(rows, page, changes)
  require every change in changes { is_asked_for(rows, page, change) }
  claim changes.is_empty()

  lists.page_leaves_ranked_rows(rows, page)
  all = page.entries.map(_ => true)
  prove all.count(is_kept => is_kept) == page.entries.size
}
