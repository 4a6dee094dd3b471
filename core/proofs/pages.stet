// What ties a reading to the list and the page that it was made from.

part of pages

pub spec fn Reading.is_of<Id: Key + Copy + Owned, Value: Owned>(
  self,
  rows: [Row<Id, Value>],
  page: Page<Id, Value>,
) -> Bool {
  first = if @above is some(id) { index_of(rows, id) + 1 } else { 0 }
  is_sound_page(rows, page)
    and has_indexed(@indexes, @are_listed, rows, page, page.entries.size)
    and (@above is none or first > 0)
    and is_widened(rows, page, index_for(rows, page.start), first, step: -1)
    and is_widened(rows, page, index_for(rows, page.end), first + @stretch.size, step: 1)
    and has_found(@stretch, rows, page, first)
}

// Whether the first `count` entries have been looked up.
pub spec fn has_indexed<Id: Key + Copy + Owned, Value: Owned>(
  indexes: Map<Id, Size>,
  are_listed: [Bool],
  rows: [Row<Id, Value>],
  page: Page<Id, Value>,
  count: Int,
) -> Bool {
  are_listed.size == count
    and count <= page.entries.size
    and (every index, is_listed in are_listed {
      is_listed == (index_of(rows, page.entries[index].id) >= 0)
    })
    and every id: Id {
      (indexes.get(id) else -1)
        == if entry_index(page, id) < count { entry_index(page, id) } else { -1 }
    }
}

// Whether an edge of the stretch has been pushed out past every named row that touches it.
pub spec fn is_widened<Id: Key + Copy + Owned, Value: Owned>(
  rows: [Row<Id, Value>],
  page: Page<Id, Value>,
  from: Int,
  to: Int,
  step: Int,
) -> Bool {
  has_passed(rows, page, from, to, step)
    and if rows.get(to - Int(step < 0)) is some(row) { entry_index(page, row.id) < 0 } else { true }
}

pub spec fn has_passed<Id: Key + Copy + Owned, Value: Owned>(
  rows: [Row<Id, Value>],
  page: Page<Id, Value>,
  from: Int,
  to: Int,
  step: Int,
) -> Bool {
  (low, high) = if step < 0 { (to, from) } else { (from, to) }
  0 <= low <= high <= rows.size and every at in low..high { entry_index(page, rows[at].id) >= 0 }
}

pub spec fn has_found<Id: Key + Copy + Owned, Value: Owned>(
  stretch: [Found<Id>],
  rows: [Row<Id, Value>],
  page: Page<Id, Value>,
  first: Int,
) -> Bool {
  0 <= first and first + stretch.size <= rows.size and every position, found in stretch {
    id = rows[first + position].id
    match found {
      :named(index) => index == entry_index(page, id)
      :unnamed(own) => own == id and entry_index(page, id) < 0
    }
  }
}
