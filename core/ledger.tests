// What a ledger keeps, and what it counts, that no batch shows.

import ./helpers { demand_of, offer }

test "rows that come and go need no more memory" {
  var rows = Reconciler<Int, Int>.new()
  for id in 0..1000 {
    rows.post([:insert(id, id, :first)])
    if id % 2 == 0 { _ = rows.collect(1, 0) }
    rows.post([:remove(id)])
    _ = rows.collect(1, 0)
  }

  expect rows.ledger.slots.last_slot == tail + 1
  for id in 0..1000 { expect rows.ledger.slots.get(id) is none }
}

test "changes that are shown at once need no more memory" {
  var rows = Reconciler<Int, Int>.new()
  for id in 1..100 {
    expect rows.show_now(:insert(-id, 0, :after(0)), 0) fails BadChange { .. }
    _ = rows.show_now(:insert(id, 0, :first), 0)
    _ = rows.show_now(:move(id, :last), 0)
    expect rows.show_now(:remove(id), 0) == Batch { edits: [:remove(0)], scroll_by: 0, pending: 0 }
  }

  expect rows.ledger.slots.last_slot == tail + 2
}

test "a post that's refused, rejected or canceled out keeps no id and no slot" {
  var rows = Reconciler<Int, Int>.new()
  for id in 1..100 {
    expect not offer(edit rows, [:insert(id, 0, :first)], _ => false)
    expect not offer(edit rows, [:insert(id, 0, :first), :insert(-id, 0, :last)], _ => false)
    expect rows.post([:insert(id, 0, :after(0))]) fails BadChange { index: 0, .. }
    expect rows.post([:insert(id, 0, :last), :insert(-id, 0, :after(0))]) fails BadChange {
      index: 1,
      ..,
    }

    rows.post([:insert(id, 0, :last), :remove(id), :insert(id, 0, :first), :remove(id)])
    expect rows.ledger.slots.get(id) is none and rows.ledger.slots.get(-id) is none
  }

  expect rows.ledger.slots.last_slot == tail + 2 and rows.pending() == 0
}

test "a survey counts each row and each bundle once" {
  var rows = showing("abcdef")
  rows.post([:update('a', "A"), :update('b', "B"), :update('c', "C")])
  rows.post([:update('d', "D")])
  demand = demand_of(edit rows, [
    :remove('a'),
    :remove('b'),
    :remove('d'),
    :move('e', :first),
    :remove('e'),
  ])
  expect demand == Demand { rows: 4, new_rows: 1, joined_rows: 4, largest_bundle: 3 }
}
