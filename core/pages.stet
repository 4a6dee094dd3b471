// Works out the changes that a page stands for, from what was read of the list around it.

part proofs/pages

import ./changes { Change, Entry, Page, Place }
import ./lists {
  Row, after_change, after_changes, after_page, could_stay, entry_index, flaw_of, has_distinct_ids,
  has_fewest_moves, has_no_flaws, index_for, index_of, is_asked_for, is_sound_page, wanted_among,
  moves_in, only_repeats, rank_after_page, row_after_page, row_with,
}
import ./rises { is_rise, longest_rise, members }

// A row that a page lies over is one of its entries, or else is going to be removed.
pub type Found<Id: Owned> = named(Size) | unnamed(Id)

// All that a page's changes depend on. `indexes` finds an id's entry, and `are_wanted` says which
// entries are in the list already.
//
// `stretch` is widened to take in any named rows that touch it, since those may not have to move.
// So the row `above` it, if there is one, precedes the page's rows in the new list. Only proofs
// have the `end` of the stretch before it was widened, which comes early if the page has more.
pub data Reading<Id: Key + Copy + Owned> {
  indexes: Map<Id, Size>,
  are_wanted: List<Bool>,
  above: Id?,
  stretch: List<Found<Id>>,
  end: ProofOnly<Place<Id>>,
}

// A page that found no room. It would have changed `rows` rows, and working that out took time in
// proportion to its `size`, which counts its entries and the rows that it would have removed.
pub data Refusal<Id: Owned, Value: Owned> { page: Page<Id, Value>, rows: Size, size: Size }

// Returns a page's changes, from the top of its stretch down, and moves the values of its
// entries into them.
internal fn take_changes<Id: Key + Copy + Owned, Value: Owned>(
  edit entries: List<Entry<Id, Value>>,
  reading: Reading<Id>,
  rows: ProofOnly<List<Row<Id, Value>>>,
  page: ProofOnly<Page<Id, Value>>,
) -> List<Change<Id, Value>> {
  proved require has_distinct_ids(rows)
    and reading.is_of(rows, page)
    and identical(entries, page.entries)
  claim has_no_flaws(rows, result, result.size)
  claim identical(after_changes(rows, result, result.size), after_page(rows, page))
  claim every change in result { is_asked_for(rows, page, change) }
  claim has_fewest_moves(rows, page, result)
  claim if only_repeats(rows, page) { result.is_empty() }
  claim has_lent(entries, page, result, entries.size)

  positions = reading.positions(rows, page)
  unmoved = longest_rise(positions)
  turns = reading.turns(unmoved)

  job: ProofOnly<Job<Id, Value>> =
    proof_only(Job { rows, page, reading, positions, unmoved, turns })
  proof planning_starts(job)
  var changes = List<Change<Id, Value>>(), passed = 0
  for index in 0..entries.size {
    invariant job.has_planned(changes, index, index, passed)
      and has_lent(entries, job.page, changes, index)

    remove_due(reading.stretch, turns, index, edit passed, edit changes, job)
    next = if turns.get(passed) == index + 1 { reading.stretch.get(passed) } else { none }
    place_entry(
      edit entries,
      index,
      reading,
      unmoved[index],
      next,
      edit changes,
      job,
      proof_only(passed),
    )
  }

  remove_due(reading.stretch, turns, entries.size, edit passed, edit changes, job)
  proof planning_ends(job, changes)
  prove has_fewest_moves(rows, job.page, changes) by { moves_are_fewest(job, changes) }
  proof if only_repeats(rows, job.page) { nothing_changes(rows, job.page, changes) }
  changes
}

// Makes a page whole again, once its changes have been handed back.
internal fn refuse<Id: Key + Copy + Owned, Value: Owned>(
  take page: Page<Id, Value>,
  take changes: List<Change<Id, Value>>,
  reading: Reading<Id>,
  rows: ProofOnly<List<Row<Id, Value>>>,
  whole: ProofOnly<Page<Id, Value>>,
) -> Refusal<Id, Value> {
  proved require reading.is_of(rows, whole)
    and has_lent(page.entries, whole, changes, page.entries.size)
  proved require every change in changes { is_asked_for(rows, whole, change) }
  claim identical(result.page, Page { ..page, entries: whole.entries })

  changed = rows_changed(changes)
  size = page.entries.size + changes.count(change => change is :remove(_))
  give_back(edit page.entries, changes, reading, rows, whole)
  Refusal { page, rows: changed, size }
}

// Gives a page's entries back the values that its changes took.
fn give_back<Id: Key + Copy + Owned, Value: Owned>(
  edit entries: List<Entry<Id, Value>>,
  take changes: List<Change<Id, Value>>,
  reading: Reading<Id>,
  rows: ProofOnly<List<Row<Id, Value>>>,
  whole: ProofOnly<Page<Id, Value>>,
) {
  proved require reading.is_of(rows, whole) and has_lent(entries, whole, changes, entries.size)
  proved require every change in changes { is_asked_for(rows, whole, change) }
  claim identical(entries, whole.entries)

  for done, change in take changes {
    invariant every index, entry in entries {
      identical(entry.value, whole.entries[index].value)
        or (entry.value is none
          and any k in done..(old changes).size { carries((old changes)[k], entry.id) })
    }

    if take change is :insert(id, value, _) | :update(id, value) {
      entries[reading.indexes[id]].value = value
    }
  }
}

// A row that's both moved and updated has two changes, which are next to each other.
fn rows_changed<Id: Key + Copy + Owned, Value: Owned>(changes: [Change<Id, Value>]) -> Size {
  var rows = 0
  for index, change in changes {
    if index == 0 or change.id() != changes[index - 1].id() { rows += 1 }
  }

  rows
}

// Where each entry's row is in the stretch, if it's there.
fn Reading.positions<Id: Key + Copy + Owned, Value: Owned>(
  self,
  rows: ProofOnly<List<Row<Id, Value>>>,
  page: ProofOnly<Page<Id, Value>>,
) -> List<Size?> {
  proved require has_distinct_ids(rows) and @is_of(rows, page)
  claim @are_positions(result, rows, page, @stretch.size)

  var positions = List<Size?>.filled(@are_wanted.size, none)
  for position, found in @stretch {
    invariant @are_positions(positions, rows, page, position)

    if found is :named(index) { positions[index] = position }
  }

  positions
}

// For each row of the stretch, how many entries are dealt with before it is. A removal follows the
// next arrival, unless an unmoved row comes first.
fn Reading.turns(self, unmoved: [Bool]) -> List<Size> {
  claim result.size == @stretch.size and every turn in result { turn <= unmoved.size }
  claim if are_rising(@stretch, unmoved) { are_turns(result, @stretch, unmoved) }

  var turns = List<Size>(), turn = 0
  turns.reserve(@stretch.size)
  for position, found in @stretch {
    invariant turns.size == position and 0 <= turn <= unmoved.size
    invariant if are_rising(@stretch, unmoved) {
      are_turns(turns, @stretch, unmoved)
        and (every earlier in turns { earlier <= turn })
        and every later in position..@stretch.size {
          unmoved_at(@stretch, unmoved, later) < 0 or turn <= unmoved_at(@stretch, unmoved, later)
        }
    }

    match found {
      :named(index) => if unmoved.get(index) == true { turn = index + 1 }
      :unnamed(_) => if unmoved.get(turn) == false { turn += 1 }
    }

    turns.push(turn)
  }

  turns
}

// Passes the rows of the stretch whose turn has come once `done` entries are dealt with, and
// removes those that aren't named.
inline fn remove_due<Id: Key + Copy + Owned, Value: Owned>(
  stretch: [Found<Id>],
  turns: [Size],
  done: Size,
  edit passed: Int,
  edit changes: List<Change<Id, Value>>,
  job: ProofOnly<Job<Id, Value>>,
) {
  proved require job.has_planned(changes, done, done, passed)
  proved require stretch == job.reading.stretch and turns == job.turns
  claim job.has_planned(changes, done, done, passed) and extends(changes, old changes)
  claim passed == stretch.size or turns[passed] > done

  while passed < stretch.size and turns[passed] <= done {
    decreases stretch.size - passed

    proof row_was_passed(job, changes, done, passed)
    if stretch[passed] is :unnamed(id) { changes.push(:remove(id)) }
    passed += 1
  }
}

// Adds the changes that give an entry's row its place and its value. `next` is the row of the
// stretch whose turn follows it.
//
// A new row goes just after the row that it replaces. If a frame falls between the two, the scroll
// rule then hands the top of the screen down to it, where from above it would be out of view.
inline fn place_entry<Id: Key + Copy + Owned, Value: Owned>(
  edit entries: List<Entry<Id, Value>>,
  index: Size,
  reading: Reading<Id>,
  is_unmoved: Bool,
  next: read Found<Id>?,
  edit changes: List<Change<Id, Value>>,
  job: ProofOnly<Job<Id, Value>>,
  passed: ProofOnly<Int>,
) {
  proved require job.has_planned(changes, index, index, passed)
    and has_lent(entries, job.page, changes, index)
  proved require index < entries.size
    and identical(reading, job.reading)
    and is_unmoved == job.unmoved[index]
    and identical(next, job.next_after(index, passed))
  claim job.has_planned(changes, index + 1, index + 1, passed)
    and has_lent(entries, job.page, changes, index + 1)

  proof entry_was_placed(job, changes, index, passed)
  value = entries[index].value.take()
  id = entries[index].id
  if not reading.are_wanted[index] {
    place: Place<Id> = if next is some(:unnamed(replaced)) {
      :after(replaced)
    } else {
      place_of(entries, index, reading)
    }

    changes.push(:insert(id, value else panic("a new row has a value"), place))
    return
  }

  if not is_unmoved { changes.push(:move(id, place_of(entries, index, reading))) }
  proof entry_was_updated(job, changes, index, passed)
  if take value is some(fresh) { changes.push(:update(id, fresh)) }
}

// Any other arrival goes after the row that precedes it in the new list, or first.
inline fn place_of<Id: Key + Copy + Owned, Value: Owned>(
  entries: [Entry<Id, Value>],
  index: Size,
  reading: Reading<Id>,
) -> Place<Id> {
  proved require index < entries.size

  if index > 0 { return :after(entries[index - 1].id) }
  if reading.above is some(id) { :after(id) } else { :first }
}
