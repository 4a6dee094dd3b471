// Re-sorts, as README.md shows them.

import calm { BadPage, Limits, Mailbox }
import cores
import random
import tasks
import ../core/plain { Cell, Referee }
import ../core/plain_pages { first_repeat, list_sorted }
import ./helpers { History, fresh, history, let_others_run, letters, numbers, sort_as }
import ./reader { Counts, reader_of }

const x = Int('x')

test "a re-sort keeps a payment that isn't shown yet" with History = history(letters("abc")) {
  var reader = reader_of(letters("abc"))
  calm.post(History, :insert(Int('d'), fresh(Int('d')), :last))
  sort_as(letters("cba"))
  reader.draw_all(History)
  expect reader.ids() == letters("cbad")
}

test "a re-sort skips a row that's on its way out" with History = history(letters("abc")) {
  var reader = reader_of(letters("abc"))
  calm.post(History, :insert(x, fresh(x), :first))
  calm.post(History, :remove(Int('b')))
  sort_as(letters("cba"))
  reader.draw_all(History)
  expect reader.ids() == letters("xca")
  expect reader.counts == Counts { inserts: 1, moves: 1, removals: 1 }
}

test "a re-sort that repeats an id posts nothing" with History = history(letters("abc")) {
  expect sort_as(letters("aba")) fails BadPage.duplicate_row(2)
  expect History.pending() == 0
}

test "a re-sort that waited is of the list as it then is"
    with History = history(letters("abc"), max_pending: 2) {
  var reader = reader_of(letters("abc")), moves = List<Int>()
  for id in letters("bc") { calm.post(History, :update(id, fresh(id))) }
  _ = tasks.all(
    () => {
      let_others_run()
      for _ in 0..3 {
        let_others_run()
        moves.push(reader.draw(History).edits.count(next => next is :move(_, _, _)))
      }
    },
    () => calm.post(History, :insert(x, fresh(x), :first)),
    () => {
      let_others_run()
      sort_as(letters("cba"))
    },
  )

  expect reader.ids() == letters("xcba") and reader.rows.map(row => row.version) == [1, 1, 1, 0]
  expect moves == [0, 0, 2] and History.pending() == 0
}

test "a re-sort only reorders, whatever is pending and whichever rows it names" (seed: u64) {
  var rng = random.new(seed)
  id_count = [4, 30][rng.below(2)]
  var reader = reader_of(List.filled_by(rng.below(id_count), id => id))
  var referee = Referee { list: reader.rows }
  with History =
      Mailbox<Int, Cell>.showing(reader.ids(), Limits { max_pending: 30, max_tied: 30 }) {
    for _ in 0..20 {
      group = referee.draw_group(edit rng, id_count)
      if referee.rejection_of(group) is none {
        calm.post_group(History, group)
        referee.record_post(group)
      }

      var ids = reader.ids()
      rng.shuffle(edit ids)
      if rng.chance(0.5) { ids.truncate(rng.below(id_count)) }
      if rng.chance(0.3) { ids.push(rng.below(id_count)) }
      if first_repeat(ids) is some(index) {
        expect sort_as(ids) fails BadPage.duplicate_row(index)
      } else {
        sort_as(ids)
        referee.list = list_sorted(referee.list, ids)
      }

      if rng.chance(0.3) {
        reader.draw_all(History)
        expect reader.rows == referee.list
      }
    }
  }
}

test "no payment is lost while the reader re-sorts and producers race"
    with History = history(numbers(4), max_pending: 3) {
  simulate(only: [], () => cores.each(3, core => if core > 0 {
    for n in 0..5 {
      calm.post(History, :insert(10 * core + n, fresh(10 * core + n), :first))
    }

    sort_as([3, 0, 2, 1])
  } else {
    var reader = reader_of(numbers(4))
    for frame in 0..100 {
      _ = tasks.sleep(16ms)
      if frame < 10 { _ = History.try_post_sort(reader.ids().reversed()) }
      _ = reader.draw(History, budget: 2)
    }

    expect reader.ids().sorted() == [0, 1, 2, 3, 10, 11, 12, 13, 14, 20, 21, 22, 23, 24]
  }))
}
