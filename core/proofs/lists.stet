// What taking out a row, or putting one in, does to each of the others.

part of lists

pub proof fn row_was_removed<Id: Key + Copy + Owned, Value: Owned>(rows: [Row<Id, Value>], id: Id) {
  spec after = without_row(rows, id)
  spec at = index_of(rows, id)

  require has_distinct_ids(rows)

  claim has_distinct_ids(after) and after.size == rows.size - Int(at >= 0)
  claim every other: Id {
    was = index_of(rows, other)
    index_of(after, other) == if other == id { -1 } else { was - Int(was > at >= 0) }
  }

  claim every other: Id {
    other == id or identical(row_with(after, other), row_with(rows, other))
  }

  if at < 0 { return }
}

pub proof fn row_was_added<Id: Key + Copy + Owned, Value: Owned>(
  rows: [Row<Id, Value>],
  at: Int,
  added: Row<Id, Value>,
) {
  spec after = with_row(rows, at, some(added))

  require has_distinct_ids(rows), 0 <= at <= rows.size, index_of(rows, added.id) < 0

  claim has_distinct_ids(after) and after.size == rows.size + 1
  claim every other: Id {
    was = index_of(rows, other)
    index_of(after, other) == if other == added.id { at } else { was + Int(was >= at) }
  }

  claim every other: Id {
    identical(
      row_with(after, other),
      if other == added.id { some(added) } else { row_with(rows, other) },
    )
  }
}

pub proof fn is_found<Id: Key + Copy + Owned, Value: Owned>(
  rows: [Row<Id, Value>],
  id: Id,
  at: Int,
) {
  claim if 0 <= at < rows.size and rows[at].id == id { index_of(rows, id) >= 0 }
}

// Two lists are the same if they have the same rows, and agree on which of any two comes first.
pub proof fn are_the_same<Id: Key + Copy + Owned, Value: Owned>(
  a: [Row<Id, Value>],
  b: [Row<Id, Value>],
) {
  require has_distinct_ids(a), has_distinct_ids(b), keeps_order(a, b), keeps_order(b, a)
  require every id: Id { identical(row_with(a, id), row_with(b, id)) }
  claim identical(a, b)

  prove every id: Id { index_of(a, id) == index_of(b, id) } by {
    is_no_earlier(a, b, index_of(a, id))
  }
}

pub spec fn keeps_order<Id: Key + Copy + Owned, Value: Owned>(
  a: [Row<Id, Value>],
  b: [Row<Id, Value>],
) -> Bool {
  (every id: Id {
    if index_of(a, id) >= 0 { index_of(b, id) >= 0 }
  })
    and every x: Id, y: Id {
      if 0 <= index_of(a, x) < index_of(a, y) { index_of(b, x) < index_of(b, y) }
    }
}

proof fn is_no_earlier<Id: Key + Copy + Owned, Value: Owned>(
  a: [Row<Id, Value>],
  b: [Row<Id, Value>],
  index: Int,
) {
  require has_distinct_ids(a), keeps_order(a, b), index < a.size
  claim if index >= 0 { index_of(b, a[index].id) >= index }

  if index > 0 { is_no_earlier(a, b, index - 1) }
}

pub proof fn change_was_made<Id: Key + Copy + Owned, Value: Owned>(
  rows: [Row<Id, Value>],
  change: Change<Id, Value>,
) {
  spec after = after_change(rows, change)

  require has_distinct_ids(rows), flaw_of(rows, change) is none

  claim has_distinct_ids(after)
  claim every id: Id {
    (index_of(after, id) >= 0)
      == if id == change.id() { change is not :remove(_) } else { index_of(rows, id) >= 0 }
  }

  row_was_removed(rows, change.id())
}

pub proof fn row_was_updated<Id: Key + Copy + Owned, Value: Owned>(
  rows: [Row<Id, Value>],
  row: Row<Id, Value>,
) {
  spec after = with_row(without_row(rows, row.id), index_of(rows, row.id), some(row))

  require has_distinct_ids(rows), index_of(rows, row.id) >= 0

  claim has_distinct_ids(after)
  claim every id: Id { index_of(after, id) == index_of(rows, id) }
  claim every id: Id {
    identical(row_with(after, id), if id == row.id { some(row) } else { row_with(rows, id) })
  }
}

// Where a row ends up when another leaves one position and goes to a second. Any may be -1.
pub spec fn displaced(at: Int, from: Int, to: Int) -> Int {
  closed = at - Int(at > from >= 0)
  closed + Int(closed >= to >= 0)
}

pub proof fn row_was_replaced<Id: Key + Copy + Owned, Value: Owned>(
  rows: [Row<Id, Value>],
  id: Id,
  to: Size,
  row: Row<Id, Value>?,
) {
  spec from = index_of(rows, id)
  spec others = without_row(rows, id)
  spec after = with_row(others, to, row)

  require has_distinct_ids(rows)
  require if row is some(added) { added.id == id and to < rows.size + Int(from < 0) }

  claim has_distinct_ids(after) and after.size == rows.size - Int(from >= 0) + Int(row is not none)
  claim every other: Id {
    at = if row is none { -1 } else { Int(to) }
    index_of(after, other)
      == if other == id { at } else { displaced(index_of(rows, other), from, at) }
  }

  claim every other: Id {
    identical(row_with(after, other), if other == id { row } else { row_with(rows, other) })
  }

  claim if from < 0 {
    identical(others, rows)
  } else {
    identical(others, rows.without(from)) and identical(row_with(rows, id), some(rows[from]))
  }

  claim if row is none { identical(after, others) }
  claim if from == to and identical(row, row_with(rows, id)) { identical(after, rows) }

  row_was_removed(rows, id)
}

pub proof fn change_was_added<Id: Key + Copy + Owned, Value: Owned>(
  rows: [Row<Id, Value>],
  group: [Change<Id, Value>],
  change: Change<Id, Value>,
) {
  spec before = after_changes(rows, group, group.size)

  require has_no_flaws(rows, group, group.size), flaw_of(before, change) is none

  claim has_no_flaws(rows, group + [change], group.size + 1)
  claim identical(
    after_changes(rows, group + [change], group.size + 1),
    after_change(before, change),
  )
}

// Whether this is the list that a page leaves. It has just the rows that have a rank, in that
// order.
pub spec fn is_after_page<Id: Key + Copy + Owned, Value: Owned>(
  after: [Row<Id, Value>],
  rows: [Row<Id, Value>],
  page: Page<Id, Value>,
) -> Bool {
  has_distinct_ids(after)
    and (every id: Id {
      identical(row_with(after, id), row_after_page(rows, page, id))
    })
    and every a: Id, b: Id {
      if 0 <= rank_after_page(rows, page, a) < rank_after_page(rows, page, b) {
        index_of(after, a) < index_of(after, b)
      }
    }
}

// A row has the value that the page gives it, or else keeps its own.
pub spec fn row_after_page<Id: Key + Copy + Owned, Value: Owned>(
  rows: [Row<Id, Value>],
  page: Page<Id, Value>,
  id: Id,
) -> Row<Id, Value>? {
  if rank_after_page(rows, page, id) < 0 { return none }
  if value_in(page, id) is some(value) { Row { id, value } } else { row_with(rows, id) }
}

pub proof fn page_leaves_ranked_rows<Id: Key + Copy + Owned, Value: Owned>(
  rows: [Row<Id, Value>],
  page: Page<Id, Value>,
) {
  require has_distinct_ids(rows), is_sound_page(rows, page)
  claim is_after_page(after_page(rows, page), rows, page)

  (start, end) = (index_for(rows, page.start), index_for(rows, page.end))
  above = unnamed_among(rows, page, 0, start)
  below = unnamed_among(rows, page, end, rows.size)
  unnamed_are_in_order(rows, page, 0, start)
  unnamed_are_in_order(rows, page, end, rows.size)

  after = after_page(rows, page)
  past = above.size + page.entries.size
  prove every at, row in after {
    if at < above.size {
      identical(row, above[at])
    } else if at < past {
      entry_index(page, row.id) == at - above.size
        and identical(some(row), row_after_page(rows, page, row.id))
    } else {
      identical(row, below[at - past])
    }
  }

  prove every row in after { identical(some(row), row_after_page(rows, page, row.id)) }
  prove every j in 0..after.size {
    every i in 0..j {
      rank_after_page(rows, page, after[i].id) < rank_after_page(rows, page, after[j].id)
    }
  }

  prove every id: Id {
    if rank_after_page(rows, page, id) >= 0 { index_of(after, id) >= 0 }
  }
}

proof fn unnamed_are_in_order<Id: Key + Copy + Owned, Value: Owned>(
  rows: [Row<Id, Value>],
  page: Page<Id, Value>,
  from: Int,
  to: Int,
) {
  spec kept = unnamed_among(rows, page, from, to)

  require has_distinct_ids(rows), 0 <= from <= to <= rows.size

  claim every row in kept {
    entry_index(page, row.id) < 0
      and from <= index_of(rows, row.id) < to
      and identical(row_with(rows, row.id), some(row))
  }

  claim every j in 0..kept.size {
    every i in 0..j { index_of(rows, kept[i].id) < index_of(rows, kept[j].id) }
  }

  claim every id: Id {
    if entry_index(page, id) < 0 and from <= index_of(rows, id) < to { index_of(kept, id) >= 0 }
  }

  if from == to { return }

  unnamed_are_in_order(rows, page, from, to - 1)
}

pub proof fn page_leaves_one_list<Id: Key + Copy + Owned, Value: Owned>(
  after: [Row<Id, Value>],
  rows: [Row<Id, Value>],
  page: Page<Id, Value>,
) {
  require has_distinct_ids(rows), is_sound_page(rows, page), is_after_page(after, rows, page)
  claim identical(after, after_page(rows, page))

  page_leaves_ranked_rows(rows, page)
  are_the_same(after, after_page(rows, page))
}

pub proof fn ranks_differ<Id: Key + Copy + Owned, Value: Owned>(
  rows: [Row<Id, Value>],
  page: Page<Id, Value>,
) {
  require is_sound_page(rows, page)
  claim every a: Id, b: Id {
    if 0 <= rank_after_page(rows, page, a)
        and rank_after_page(rows, page, a) == rank_after_page(rows, page, b) {
      a == b
    }
  }
}
