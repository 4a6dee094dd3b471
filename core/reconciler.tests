import random
import ./plain { Cell, describe, draw_change }

type Letters = Reconciler<Char, Text>

// A reconciler whose screen already shows these rows.
fn showing(ids: Str) -> Letters {
  var rows = Letters.new()
  for id in ids.chars { rows.post(:insert(id, "{id}", :last)) }
  _ = rows.collect(ids.size)
  rows
}

test "changes by identity become edits by position" {
  var rows = showing("abcd")
  rows.post(:remove('a'))
  rows.post(:insert('x', "X", :after('c')))
  rows.post(:move('d', :first))
  rows.post(:update('b', "B"))
  expect rows.collect(9) == [:remove(0), :insert(2, "X"), :move(3, 0, none), :update(1, "B")]
}

test "a burst of changes to one row is one edit" {
  var rows = showing("abc")
  for n in 0..=1000 {
    rows.post(:update('a', "{n}"))
    rows.post(:move('a', if n % 2 == 0 { :last } else { :after('b') }))
  }

  expect rows.pending() == 1
  expect rows.collect(9) == [:move(0, 2, "1000")]
}

test "a row that's inserted and removed never appears, though its neighbor does" {
  var rows = showing("ab")
  rows.post(:insert('x', "X", :after('a')))
  rows.post(:insert('y', "Y", :after('x')))
  rows.post(:remove('x'))
  expect rows.pending() == 1
  expect rows.collect(9) == [:insert(1, "Y")]
}

test "a row that's removed and inserted again stays on the screen" {
  var rows = showing("abc")
  rows.post(:remove('b'))
  rows.post(:insert('b', "B", :after('a')))
  expect rows.collect(9) == [:update(1, "B")]
}

test "a row that's moved back needs no edit" {
  var rows = showing("abc")
  rows.post(:move('a', :last))
  rows.post(:move('a', :before('b')))
  expect rows.collect(9).is_empty() and rows.pending() == 0
}

test "a busy row keeps its place in the queue" {
  var rows = showing("ab")
  for id in "aba".chars { rows.post(:update(id, "new")) }
  expect rows.collect(0).is_empty()
  expect rows.collect(1) == [:update(0, "new")]
  expect rows.collect(1) == [:update(1, "new")]
}

test "a row that's still on the screen can't be named once it's removed" {
  var rows = showing("ab")
  rows.post(:remove('a'))
  expect rows.post(:update('a', "A")) fails :missing_row
  expect rows.post(:move('b', :after('a'))) fails :missing_neighbor
  expect rows.post(:move('b', :after('b'))) fails :beside_itself
  expect rows.post(:insert('b', "B", :last)) fails :duplicate_row
  expect rows.collect(9) == [:remove(0)]
}

test "rows that come and go need no more memory" {
  var rows = Reconciler<Int, Int>.new()
  for id in 0..1000 {
    rows.post(:insert(id, id, :first))
    if id % 2 == 0 { _ = rows.collect(1) }
    rows.post(:remove(id))
    _ = rows.collect(1)
  }

  expect rows.rows.size == 1 and rows.numbers.is_empty()
}

test "the screen ends up as the list that was described" (seed: u64) {
  var rng = random.new(seed), rows = Reconciler<Int, Cell>.new()
  var list = List<Cell>(), screen = List<Cell>()
  ids = [3, 8, 200][rng.below(3)]
  for version in 0..600 {
    change = draw_change(edit rng, list, ids, version)
    var flaw: Flaw? = none
    rows.post(change) catch found { flaw = found }
    expect flaw == describe(edit list, change)

    if rng.chance(0.2) {
      for next in take rows.collect(rng.below(5)) { next.apply_to(edit screen) }
    }
  }

  for next in take rows.collect(ids) { next.apply_to(edit screen) }
  expect screen == list
}
