// Two pages re-sort a list of 100,000 rows, whose middle is on the screen. It panics if either
// takes more moves than it has to, or the screen goes wrong.

import calm { Entry, Limits, Mailbox, Page }

const size = 100_000
const budget = 16
const limits = Limits { max_pending: 16, max_tied: budget }

locked port History = Mailbox<Int, Int>

fn post_order(ids: [Int]) {
  entries = ids.map(id => Entry<Int, Int> { id })
  attempt = History.try_post_page(Page { start: :first, end: :last, entries, frames: :spread })
  if attempt is :full(_) { panic("a page had to wait for an empty mailbox") }
}

fn put_last_row_first(ids: [Int]) {
  post_order(ids[size - 1..] + ids[..size - 1])
  batch = History.collect(budget, size / 2)
  if batch.edits != [:move(size - 1, 0, none)] or batch.pending > 0 { panic("it wasn't one move") }
  if batch.scroll_by != 1 { panic("the screen jumped") }
}

fn reverse_rows(ids: [Int]) {
  post_order(ids.reversed())

  var screen = copy ids, top = size / 2, moves = 0
  while History.pending() > 0 {
    batch = History.collect(budget, top)
    if batch.edits.size > budget { panic("a frame is over its budget") }
    if batch.edits.any(change => change is not :move(_, _, none)) { panic("an edit isn't a move") }

    moves += batch.edits.size
    for change in batch.edits { change.apply_to(edit screen) }
    top += batch.scroll_by
  }

  if moves != size - 1 { panic("it wasn't a move for each row but one") }
  if screen != ids.reversed() { panic("the screen isn't reversed") }
}

fn main() {
  ids = List.filled_by(size, id => id)
  with History = Mailbox<Int, Int>.showing(ids, limits) { put_last_row_first(ids) }
  with History = Mailbox<Int, Int>.showing(ids, limits) { reverse_rows(ids) }
}
