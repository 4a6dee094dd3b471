test "a row that stopped one walk toward a seat doesn't stop another once it's removed" {
  var rows = showing("abc")
  rows.post([:remove('b'), :remove('c'), :insert('n', "n", :first), :insert('c', "c", :first)])
  expect rows.ledger.obstacles.get(:after(head)) == rows.ledger.slots.get('a')

  rows.post([:remove('a'), :remove('c'), :insert('b', "B", :first)])
  expect rows.collect(9, 0).edits == [:update(1, "B"), :remove(2), :insert(2, "n"), :remove(0)]
}
