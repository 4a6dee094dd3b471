// Today's answers at the limits that README.md lists, which the owner has chosen to leave.

import calm { BadPage, Batch, Closed, Entry, Frames, Page }
import tasks
import ../core/plain { Cell }
import ./helpers { History, fresh, history, let_others_run, letters, numbers, pages_of_sync, sync }
import ./reader { Counts, reader_of }

// While an update of e is pending, a page has a new row E in its place.
fn replace_pending_hold(frames: Frames) {
  calm.post(History, :update('e', fresh('e')))
  entries = letters("abcdEfgh")
    .map(id => Entry<Int, Cell> { id, value: if id == 'E' { fresh(id) } else { none } })

  calm.post_page(History, Page { start: :first, end: :last, entries, frames })
}

test "a hold that's already pending leaves a frame before its payment comes"
    with History = history(letters("abcdefgh")) {
  var reader = reader_of(letters("abcdefgh"), top: 4)
  replace_pending_hold(:spread)
  expect reader.draw(History, budget: 1)
    == Batch<Cell> { edits: [:remove(4)], scroll_by: 0, pending: 1 }
  expect reader.draw(History, budget: 1)
    == Batch<Cell> { edits: [:insert(4, fresh('E'))], scroll_by: 1, pending: 0 }
  expect reader.rows[reader.top].id == 'f'
}

test "a pending hold's payment ends on top if their page is posted together"
    with History = history(letters("abcdefgh")) {
  var reader = reader_of(letters("abcdefgh"), top: 4)
  replace_pending_hold(:together)
  expect reader.draw(History, budget: 1)
    == Batch<Cell> { edits: [:remove(4), :insert(4, fresh('E'))], scroll_by: 0, pending: 0 }
  expect reader.rows[reader.top].id == 'E'
}

test "a payment that ends a page is on top only if the next page comes before any frame"
    with History = history(numbers(1000)) {
  (has_frames_between, top_id, top) = each((true, 100, 100), (false, -99, 99))
  var reader = reader_of(numbers(1000), top: 99)
  server = numbers(1000).map(id => if id == 99 { -id } else { id })
  for page in pages_of_sync(server.chunks(100).map(ids => ids.map(fresh))) {
    calm.post_page(History, page)
    if has_frames_between { reader.draw_all(History) }
  }

  reader.draw_all(History)
  expect reader.counts == Counts { inserts: 1, updates: 999, removals: 1 }
  expect reader.ids() == server and reader.top == top and reader.rows[top].id == top_id
}

test "rows that a page passes over are removed, and come back with a later one"
    with History = history(letters("abcdefgh")) {
  var reader = reader_of(letters("abcdefgh"), top: 4)
  pages = pages_of_sync(["ae", "bcd", ""].map(ids => letters(ids).map(fresh)))
  for index, shown in ["aefgh", "aebcdfgh", "aebcd"] {
    calm.post_page(History, pages[index])
    reader.draw_all(History)
    expect reader.ids() == letters(shown)
  }

  expect reader.counts == Counts { inserts: 3, updates: 2, removals: 6 }
}

// Syncs rows 0 to 3 in two pages, and hides a row while the second is waiting. It returns the
// screen just after the tap and at the end, and any failure of the sync.
fn hide_during_sync(id: Int) -> (List<Int>, List<Int>, BadPage?) {
  var reader = reader_of(numbers(4))
  with History = history(numbers(4), max_pending: 2) {
    (tapped, failure) = tasks.all(
      () => {
        let_others_run()
        _ = reader.tap(History, :remove(id))
        shown = reader.ids()
        while History.pending() > 0 {
          _ = reader.draw(History)
          let_others_run()
        }

        shown
      },
      () => {
        sync([[fresh(0), fresh(1)], [fresh(2), fresh(3)]]) catch BadPage(bad) { return some(bad) }
        none
      },
    )
    (tapped, reader.ids(), failure)
  }
}

test "a page that's waiting undoes a later tap" {
  expect hide_during_sync(2) == ([0, 1, 3], [0, 1, 2, 3], none)
}

test "hiding the row that a waiting page starts after ends the sync" {
  expect hide_during_sync(1) == ([0, 2, 3], [0, 2, 3], some(:missing_start))
}

test "a tap beside a row that's waiting to move can seem lost"
    with History = history(letters("abcdefgh")) {
  calm.post(History, :move('d', :first))
  expect History.show_now(:move('a', :after('d')), 4)
    == Batch<Cell> { edits: [], scroll_by: 0, pending: 1 }
  expect History.collect(16, 4)
    == Batch<Cell> { edits: [:move(3, 0, none)], scroll_by: 0, pending: 0 }
}

test "a row that's canceled and inserted again leaves its group"
    with History = history(letters("abcdefgh")) {
  var reader = reader_of(letters("abcdefgh"), top: 4)
  calm.post_group(History, [:remove('b'), :insert('x', fresh('x'), :after('a'))])
  calm.post(History, :remove('x'))
  calm.post(History, :insert('x', fresh('x'), :after('a')))
  expect reader.draw(History, budget: 1).edits == [:remove(1)]
  expect reader.draw(History, budget: 1).edits == [:insert(1, fresh('x'))]
  expect reader.tops == letters("e") and History.pending() == 0
}

test "a re-sort needs room only if it moves a row"
    with History = history(letters("abcdefgh"), max_pending: 1) {
  calm.post(History, :update('a', fresh('a')))
  for ids in ["", "z", "bzd"] {
    expect History.try_post_sort(letters(ids)) == :posted
    expect History.pending() == 1
  }

  expect History.try_post_sort(letters("db")) == :full
  expect History.try_post_sort(letters("zz")) fails BadPage.duplicate_row(1)
  History.close()
  expect History.try_post_sort(letters("zz")) fails Closed {}
  expect History.collect(16, 4).edits == [:update(0, fresh('a'))]
}
