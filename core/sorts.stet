// Works out the page of the whole list that a re-sort stands for.

part proofs/sorts

import ./changes { BadPage, Entry, Page }
import ./lists {
  Row, after_page, entry_index, has_distinct_ids, index_of, is_first_repeat, is_resorted,
  is_sound_page, row_with,
}

// `wanted` has the ids of the list's rows, in order.
internal fn page_for<Id: Key + Copy + Owned, Value: Owned>(
  take wanted: List<Id>,
  ids: [Id],
  rows: ProofOnly<List<Row<Id, Value>>>,
) -> Page<Id, Value> fails BadPage {
  proved require has_distinct_ids(rows) and lists.are_ids_of(wanted, rows)
  claim fails == not ids.all_distinct(id => id)
  claim if fails bad { is_first_repeat(ids, bad) }
  claim if succeeds { lists.is_page_for(result, rows, ids) }

  reorder(edit wanted, ids, indexes_of(ids))

  spec order = wanted
  var entries = List<Entry<Id, Value>>()
  entries.reserve(wanted.size)
  for id in take wanted { entries.push(Entry { id }) }

  page = Page { start: :first, end: :last, entries, frames: :together }
  proof page_resorts(page, rows, ids, old wanted, order)
  page
}

// Puts the rows that `ids` names in its order, in the positions that they have between them.
fn reorder<Id: Key + Copy + Owned>(edit wanted: List<Id>, ids: [Id], indexes: Map<Id, Size>) {
  proved require wanted.all_distinct(id => id) and are_indexes(indexes, ids)
  claim is_reordered(wanted, old wanted, ids)

  var positions = List<Size>(), named = List<Size>()
  for position, id in wanted {
    invariant are_named(positions, named, wanted, ids, position)

    index = indexes.get(id) else continue
    positions.push(position)
    named.push(index)
  }

  spec unsorted = named
  named.sort()
  for turn, position in positions {
    // The earliest of the named ids have the first positions, and no unnamed row is touched.
    invariant has_filled(wanted, old wanted, ids, positions, named, turn)

    wanted[position] = ids[named[turn]]
  }

  proof was_reordered(wanted, old wanted, ids, positions, unsorted, named)
}

fn indexes_of<Id: Key + Copy + Owned>(ids: [Id]) -> Map<Id, Size> fails BadPage {
  claim fails == not ids.all_distinct(id => id)
  claim if fails bad { is_first_repeat(ids, bad) }
  claim if succeeds { are_indexes(result, ids) }

  var indexes = Map<Id, Size>()
  indexes.reserve(ids.size)
  for index, id in ids {
    if indexes.put(id, index) is not none { fail BadPage.duplicate_row(index) }
  }

  indexes
}
