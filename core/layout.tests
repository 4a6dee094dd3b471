test "catching up takes just the steps before a bookmark, even where bookmarks start again" {
  start: Bookmark = each(0, (1 << 32) - 2)
  var layout = Layout { ..Layout.showing(0), logged: start, taken: start }
  var bookmarks = List<Bookmark>()
  for slot in 2..6 {
    layout.plan(:add(Slot(slot), :after(head)))
    bookmarks.push(layout.bookmark())
  }

  layout.catch_up(bookmarks[2])
  layout.catch_up(bookmarks[0])
  expect layout.taken == start +% 3
  expect layout.show(4) == 0 and layout.show(2) == 1
}

test "once every step is taken, the order can be read" {
  var layout = Layout.showing(2)
  layout.plan(:add(4, :after(2)))
  layout.take_all_steps()
  expect layout.across(:after(2)) == 4 and layout.across(:before(3)) == 4
  expect layout.precedes(4, 3) and not layout.precedes(4, 2)
}
