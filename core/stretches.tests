// How a ledger reads its wanted list, among the old places of pending rows.

import random
import ./changes { Entry }
import ./plain { Cell, CellChange, Referee }

// The ids in the wanted list, as they're read from one end.
fn Reconciler.read_from(edit self, end: Spot) -> List<Id> {
  var ids = List<Id>(), slot = @ledger.across(end)
  while slot > tail {
    ids.push(@ledger.slots.id_of(slot) else panic("a row in the list has an id"))
    slot = @ledger.across(end.at(slot))
  }

  ids
}

test "the wanted list can be read either way, however many old places lie in it" (seed: u64) {
  var rng = random.new(seed), ids = List.filled_by(150, id => id)
  var rows = Reconciler<Int, Cell>.showing(ids)
  var referee = Referee { list: ids.map(id => Cell { id, version: 0 }) }
  for _ in 0..100 {
    var group = referee.draw_group(edit rng, ids.size)
    if rng.chance(0.05) {
      run = referee.list[rng.below(referee.list.size + 1)..].first_items(2 * least_span)
      group = run.map(cell => if rng.chance(0.5) {
        CellChange.remove(cell.id)
      } else {
        :move(cell.id, :last)
      })
    }

    rows.post(group) catch _ { continue }
    referee.record_post(group)
    if rng.chance(0.02) { _ = rows.collect(8, 0) }

    wanted = referee.list.map(cell => cell.id)
    expect rows.read_from(:after(head)) == wanted
    expect rows.read_from(:before(tail)) == wanted.reversed()
  }
}

test "a long run of old places is walked once, even if the rows around it change" {
  var rows = Reconciler<Int, Int>.showing(List.filled_by(100, id => id))
  for id in 2..98 { rows.post([:remove(id)]) }
  expect rows.read_from(:after(head)) == [0, 1, 98, 99]

  rows.post([:remove(1), :move(98, :first), :insert(100, 0, :before(99))])
  (above, below) = (rows.ledger.slots.get(0), rows.ledger.slots.get(100))
  expect above is some(slot) and rows.ledger.bridges.across(:after(slot)) == below
}

// A page of rows with no values.
fn page_of(ids: Str, start: Place<Char>, end: Place<Char>) -> Page<Char, Text> {
  Page { start, end, entries: ids.chars.map(id => Entry<Char, Text> { id }), frames: :together }
}

test "a page's stretch is widened to the named rows that touch it" {
  var rows = showing("abcdefgh")
  rows.post([:remove('f')])
  reading = rows.ledger.read(page_of("gcba", start: :after('c'), end: :before('g')))
  expect reading.above is none
  expect reading.stretch
    == [:named(3), :named(2), :named(1), :unnamed('d'), :unnamed('e'), :named(0)]

  apart = rows.ledger.read(page_of("ha", start: :before('d'), end: :after('d')))
  expect apart.above == 'c' and apart.stretch == [:unnamed('d')]
}

test "a page can't lean on a row that's still on the screen once it's removed" {
  var rows = showing("abc")
  rows.post([:remove('b')])
  expect rows.ledger.read(page_of("", :after('b'), :after('b'))) fails :missing_start
  expect rows.ledger.read(page_of("", :first, :before('b'))) fails :missing_end
  expect rows.ledger.read(page_of("ab", :first, :last)) fails :missing_row(1)
  expect rows.ledger.read(page_of("", :before('c'), :after('a'))).stretch.is_empty()
  expect rows.ledger.read(page_of("", :before('c'), :before('a'))) fails :end_before_start
}
