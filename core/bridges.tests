// The rows are in slots 2 to 5, and a bridge joins 3 and 4.
fn bridged() -> Bridges {
  var bridges = Bridges.new(4)
  bridges.build(:after(3), 4)
  bridges
}

test "a bridge can be crossed either way" {
  bridges = bridged()
  expect bridges.across(:after(3)) == 4 and bridges.across(:before(4)) == 3
  expect bridges.across(:before(3)) is none and not bridges.ends_at(2)
}

test "a row that's put at one end of a bridge takes it over" {
  var bridges = bridged()
  bridges.add(6, :after(3))
  bridges.add(7, :before(4))
  expect bridges.across(:after(6)) == 7 and bridges.across(:before(7)) == 6
  expect not bridges.ends_at(3) and not bridges.ends_at(4)
}

test "the bridges on both sides of a row become one when it leaves" {
  var bridges = bridged()
  bridges.build(:before(3), 2)
  bridges.remove(3)
  expect bridges.across(:after(2)) == 4 and bridges.across(:before(4)) == 2
  expect not bridges.ends_at(3)
}

test "bridges are dropped only once too few rows are pending to need them" {
  var bridges = bridged()
  bridges.drop_if_stale(least_span)
  expect bridges.ends_at(3)
  bridges.drop_if_stale(0)
  expect not bridges.ends_at(3)
}
