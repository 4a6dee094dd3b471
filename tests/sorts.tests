// Re-sorts, as README.md shows them.

import calm { BadPage }
import tasks
import ./reader { Counts, History, Reader, fresh, history, let_others_run, letters, sort_as }

const x = Int('x')

test "a re-sort keeps a payment that isn't shown yet" with History = history(letters("abc")) {
  var reader = Reader.of(letters("abc"))
  calm.post(History, :insert(Int('d'), fresh(Int('d')), :last))
  sort_as(letters("cba"))
  reader.draw_all()
  expect reader.ids() == letters("cbad")
}

test "a re-sort skips a row that's on its way out" with History = history(letters("abc")) {
  var reader = Reader.of(letters("abc"))
  calm.post(History, :insert(x, fresh(x), :first))
  calm.post(History, :remove(Int('b')))
  sort_as(letters("cba"))
  reader.draw_all()
  expect reader.ids() == letters("xca")
  expect reader.counts == Counts { inserts: 1, moves: 1, removals: 1 }
}

test "a re-sort that repeats an id posts nothing" with History = history(letters("abc")) {
  expect sort_as(letters("aba")) fails BadPage.duplicate_row(2)
  expect History.pending() == 0
}

test "a re-sort that waited is of the list as it then is"
    with History = history(letters("abc"), max_pending: 2) {
  var reader = Reader.of(letters("abc")), moves = List<Int>()
  for id in letters("bc") { calm.post(History, :update(id, fresh(id))) }
  _ = tasks.all(
    () => {
      let_others_run()
      for _ in 0..3 {
        let_others_run()
        moves.push(reader.draw().edits.count(next => next is :move(_, _, _)))
      }
    },
    () => calm.post(History, :insert(x, fresh(x), :first)),
    () => {
      let_others_run()
      sort_as(letters("cba"))
    },
  )

  expect reader.ids() == letters("xcba") and reader.rows.map(row => row.version) == [1, 1, 1, 0]
  expect moves == [0, 0, 2] and History.pending() == 0
}
