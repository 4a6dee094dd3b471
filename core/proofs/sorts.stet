// Why a re-sort's page has each row of the list once, and in the right place.

part of sorts

spec fn are_indexes<Id: Key + Copy + Owned>(indexes: Map<Id, Size>, ids: [Id]) -> Bool {
  (every index, id in ids { indexes.get(id) == index }) and every id: Id {
    if indexes.get(id) is some(index) { index < ids.size and ids[index] == id }
  }
}

// Whether these are the positions of the named rows among the first `count`, and their ids'
// indexes.
spec fn are_named<Id: Key + Copy + Owned>(
  positions: [Size],
  named: [Size],
  wanted: [Id],
  ids: [Id],
  count: Int,
) -> Bool {
  positions.size == named.size
    and 0 <= count <= wanted.size
    and (every turn, position in positions {
      position < count and named[turn] < ids.size and ids[named[turn]] == wanted[position]
    })
    and (every j in 0..positions.size {
      every i in 0..j { positions[i] < positions[j] }
    })
    and every position in 0..count {
      if ids.has(wanted[position]) {
        any turn in 0..positions.size { positions[turn] == position }
      }
    }
}

// Whether the first `count` positions have their new rows, and the rest of the list is as it was.
spec fn has_filled<Id: Key + Copy + Owned>(
  after: [Id],
  before: [Id],
  ids: [Id],
  positions: [Size],
  named: [Size],
  count: Int,
) -> Bool {
  after.size == before.size
    and 0 <= count <= positions.size
    and named.size == positions.size
    and (every turn in 0..count {
      positions[turn] < after.size
        and named[turn] < ids.size
        and after[positions[turn]] == ids[named[turn]]
    })
    and every position, id in before { ids.has(id) or after[position] == id }
}

spec fn is_reordered<Id: Key + Copy + Owned>(after: [Id], before: [Id], ids: [Id]) -> Bool {
  after.size == before.size
    and after.all_distinct(id => id)
    and (every id in after { before.has(id) })
    and (every id in before { after.has(id) })
    and (every position, id in before { ids.has(id) or after[position] == id })
    and every a in 0..after.size {
      every b in 0..after.size {
        every j in 0..ids.size {
          every i in 0..j {
            if after[a] == ids[i] and after[b] == ids[j] { a < b }
          }
        }
      }
    }
}

proof fn was_reordered<Id: Key + Copy + Owned>(
  after: [Id],
  before: [Id],
  ids: [Id],
  positions: [Size],
  unsorted: [Size],
  named: [Size],
) {
  require before.all_distinct(id => id), ids.all_distinct(id => id)
  require are_named(positions, unsorted, before, ids, before.size)
  require has_filled(after, before, ids, positions, named, positions.size)
  require is_permutation(named, unsorted)
  require every j in 0..named.size {
    every i in 0..j { named[i] <= named[j] }
  }

  claim is_reordered(after, before, ids)

  prove unsorted.all_distinct(index => index)
}

// Whether these entries have these ids, and no values.
spec fn are_bare<Id: Key + Copy + Owned, Value: Owned>(
  entries: [Entry<Id, Value>],
  ids: [Id],
) -> Bool {
  entries.size == ids.size
    and every index, entry in entries { entry.id == ids[index] and entry.value is none }
}

proof fn page_resorts<Id: Key + Copy + Owned, Value: Owned>(
  page: Page<Id, Value>,
  rows: [Row<Id, Value>],
  ids: [Id],
  wanted: [Id],
  order: [Id],
) {
  spec after = after_page(rows, page)

  require has_distinct_ids(rows), lists.are_ids_of(wanted, rows), is_reordered(order, wanted, ids)
  require page.start is :first, page.end is :last, are_bare(page.entries, order)

  claim is_sound_page(rows, page) and is_resorted(after, rows, ids)

  prove every index, id in order { entry_index(page, id) == index and index_of(rows, id) >= 0 }
  prove lists.are_ids_of(order, after)
  prove every id: Id { (entry_index(page, id) >= 0) == (index_of(rows, id) >= 0) }
  prove every id: Id { index_of(after, id) == entry_index(page, id) }
}
