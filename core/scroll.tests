// The row on top after these edits to "abcde", when `top` was on top before.
fn row_on_top(top: Char, take edits: List<Edit<Char>>) -> Char? {
  var rows = "abcde".char_list()
  start = try rows.find(top)
  for next in edits { next.apply_to(edit rows) }
  rows.get(top_after(edits, start, rows.size))
}

test row_on_top {
  'c', []                                     => 'c'
  'c', [:insert(0, 'x'), :insert(3, 'y')]     => 'c'
  'c', [:remove(0), :remove(2)]               => 'c'
  'c', [:move(4, 0, none), :move(1, 3, none)] => 'c'
  'c', [:update(2, 'C')]                      => 'C'
  'a', [:insert(0, 'x')]                      => 'a'
}

test "the screen doesn't follow a top row that leaves" {
  expect row_on_top('c', [:remove(2)]) == 'd'
  expect row_on_top('c', [:move(2, 0, none)]) == 'd'
  expect row_on_top('c', [:move(2, 4, none)]) == 'd'
  expect row_on_top('c', [:remove(2), :remove(2), :remove(1)]) == 'e'
}

test "a row that replaces the top one takes its place" {
  expect row_on_top('c', [:remove(2), :insert(2, 'x')]) == 'x'
  expect row_on_top('c', [:insert(2, 'x'), :remove(3)]) == 'x'
  expect row_on_top('c', [:insert(2, 'x'), :insert(3, 'y'), :remove(4)]) == 'y'
}

test "with no row left below, the screen stays at the end" {
  expect row_on_top('d', [:remove(3), :remove(3)]) == 'c'
  expect row_on_top('e', [:remove(4), :insert(4, 'x'), :insert(5, 'y')]) == 'x'
  expect row_on_top('c', List.filled(5, :remove(0))) is none
}

test "an empty screen fills from its first row" {
  edits: List<Edit<Char>> = [:insert(0, 'a'), :insert(1, 'b'), :insert(0, 'c')]
  expect top_after(edits, 0, 3) == 0
}
