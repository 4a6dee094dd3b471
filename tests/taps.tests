// Changes that are shown at once, on a screen whose rows are the letters a to h, with e on top.

import calm { BadChange, BadTop, Batch, Change, Closed, Edit, Entry, Limits, Mailbox, Page }
import tasks
import ./helpers { Rows, let_others_run, showing_a_to_h }
import ./reader { reader_of_a_to_h }

const top = 4

fn updating(id: Char) -> Change<Char, Text> { :update(id, "{id.upper_ascii()}") }

fn post_updates(ids: Str) {
  for id in ids.chars { calm.post(Rows, updating(id)) }
}

fn batch(take edits: List<Edit<Text>>, scroll_by: Int = 0, pending: Size = 0) -> Batch<Text> {
  Batch { edits, scroll_by, pending }
}

test "a change that's shown at once leaves nothing for the next frame"
    with Rows = showing_a_to_h() {
  expect Rows.show_now(:remove('b'), top) == batch([:remove(1)], scroll_by: -1)
  expect Rows.collect(16, top - 1) == batch([])
}

test "it needs no room, and takes no producer's turn" with Rows = showing_a_to_h(max_pending: 2) {
  post_updates("ab")
  _ = tasks.all(
    () => post_updates("c"),
    () => {
      let_others_run()
      expect Rows.show_now(updating('g'), top) == batch([:update(6, "G")], pending: 2)
      let_others_run()
      expect Rows.collect(16, top) == batch([:update(0, "A"), :update(1, "B")])
    },
  )

  expect Rows.collect(16, top) == batch([:update(2, "C")])
}

test "a producer goes on when it makes room" with Rows = showing_a_to_h(max_pending: 2) {
  change: Change<Char, Text> = each(updating('a'), :move('a', :first), :remove('x'))
  calm.post(Rows, :move('a', :last))
  calm.post(Rows, :insert('x', "x", :last))
  _ = tasks.all(
    () => post_updates("c"),
    () => {
      let_others_run()
      expect Rows.show_now(change, top).pending == 1
    },
  )

  expect Rows.pending() == 2
}

test "what was pending for its row is folded in, and the rest keep their order"
    with Rows = showing_a_to_h() {
  post_updates("agc")
  expect Rows.show_now(:move('g', :first), top)
    == batch([:move(6, 0, "G")], scroll_by: 1, pending: 2)
  expect Rows.collect(1, top + 1) == batch([:update(1, "A")], pending: 1)
  expect Rows.collect(1, top + 1) == batch([:update(3, "C")])
}

test "a row can be placed beside one that isn't shown yet" with Rows = showing_a_to_h() {
  calm.post(Rows, :insert('x', "x", :after('b')))
  var reader = reader_of_a_to_h(top)
  expect reader.tap(Rows, :insert('n', "n", :after('x')))
    == batch([:insert(2, "n")], scroll_by: 1, pending: 1)
  expect reader.draw(Rows) == batch([:insert(2, "x")], scroll_by: 1)
  expect reader.rows.join(" ") == "a b x n c d e f g h"
}

test "a row that's already shown as it should be gets no edit" with Rows = showing_a_to_h() {
  calm.post(Rows, :insert('x', "x", :after('b')))
  expect Rows.show_now(:remove('x'), top) == batch([])
  expect Rows.show_now(:move('b', :after('a')), top) == batch([])
}

test "a call that fails reports its first failure, and changes nothing"
    with Rows = showing_a_to_h() {
  calm.post(Rows, :remove('c'))
  expect Rows.show_now(updating('c'), top) fails BadChange { index: 0, flaw: :missing_row }
  expect Rows.show_now(updating('c'), 8) fails BadTop { top: 8, rows: 8 }
  expect Rows.show_now(:remove('a'), 8) fails BadTop { top: 8, rows: 8 }
  Rows.close()
  expect Rows.show_now(updating('c'), 8) fails Closed {}
  expect Rows.collect(16, top) == batch([:remove(2)], scroll_by: -1)
}

test "it goes ahead of a full backlog in a long list" {
  limits = Limits { max_pending: 1024, max_tied: 16 }
  var mailbox = Mailbox<Int, Text>.showing(List.filled_by(100_000, id => id), limits)
  for id in 0..1024 { expect mailbox.try_post([:update(id, "new")]) is :posted }
  expect mailbox.show_now(:remove(50_005), 50_000) == batch([:remove(50_005)], pending: 1024)
  expect mailbox.collect(16, 50_000)
    == batch(List.filled_by(16, at => Edit<Text>.update(at, "new")), pending: 1008)
}

test "an edit to a tied row brings its groups, and nothing else" with Rows = showing_a_to_h() {
  post_updates("a")
  calm.post_group(Rows, [:insert('x', "x", :after('b')), :remove('b'), updating('h')])
  post_updates("c")
  calm.post_group(Rows, [updating('h'), :remove('d')])
  expect Rows.show_now(updating('x'), top)
    == batch([:insert(2, "X"), :remove(1), :update(7, "H"), :remove(3)], scroll_by: -1, pending: 2)
  expect Rows.collect(16, top - 1) == batch([:update(0, "A"), :update(2, "C")])
}

test "a tied row that needs no edit leaves its group waiting, and whole"
    with Rows = showing_a_to_h() {
  (posted, undoing): (Change<Char, Text>, Change<Char, Text>) =
    each((:insert('x', "x", :first), :remove('x')), (:move('b', :last), :move('b', :after('a'))))
  post_updates("a")
  calm.post_group(Rows, [posted, updating('g'), updating('h')])
  expect Rows.show_now(undoing, top) == batch([], pending: 3)
  expect Rows.collect(1, top) == batch([:update(0, "A")], pending: 2)
  expect Rows.collect(1, top) == batch([:update(6, "G"), :update(7, "H")])
}

test "the rest of a page comes too only if it was posted together" with Rows = showing_a_to_h() {
  frames = each(calm.Frames.all)
  entries = "ab".chars.map(id => Entry<Char, Text> { id, value: "new" })
  calm.post_page(Rows, Page { start: :first, end: :after('b'), entries, frames })
  expect Rows.show_now(updating('b'), top) == match frames {
    :together => batch([:update(1, "B"), :update(0, "new")])
    :spread => batch([:update(1, "B")], pending: 1)
  }
}
