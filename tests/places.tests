// Rows that are posted back where they're shown.

import calm { Batch, Change, Entry, Frames, Page }
import ../core/plain { Cell }
import ./reader { Counts, History, Reader, fresh, history, letters, numbers }

const a = Int('a')
const b = Int('b')
const c = Int('c')
const n = Int('n')

fn post_whole(ids: [Int], frames: Frames = :spread) {
  entries = ids.map(id => Entry { id, value: some(fresh(id)) })
  calm.post_page(History, Page { start: :first, end: :last, entries, frames })
}

test "emptying and refilling a list moves no row" with History = history(numbers(1000)) {
  has_tap = each(true, false)
  var reader = Reader.of(numbers(1000), top: 500)
  calm.post(History, :update(900, fresh(900)))
  post_whole([])
  post_whole([-1] + numbers(1000))
  if has_tap {
    expect reader.tap(:update(505, fresh(505)))
      == Batch<Cell> { edits: [:update(505, fresh(505))], scroll_by: 0, pending: 1000 }
    reader.counts = Counts {}
  }

  reader.draw_all()
  expect reader.counts == Counts { inserts: 1, updates: if has_tap { 999 } else { 1000 } }
  expect reader.ids() == [-1] + numbers(1000) and reader.tops == [500] and reader.top == 501
}

test "rows that are moved away and back get no edit" with History = history(letters("abcdefgh")) {
  var reader = Reader.of(letters("abcdefgh"), top: 4)
  moves: List<Change<Int, Cell>> = [
    :move(c, :last),
    :move(b, :last),
    :move(b, :after(a)),
    :move(c, :after(b)),
  ]
  for change in moves { calm.post(History, change) }
  reader.draw_all(budget: 1)
  expect reader.counts == Counts {}
}

test "a tap beside a row that was moved in place gets no edit"
    with History = history(letters("abcdefgh")) {
  calm.post(History, :move(b, :after(a)))
  batch = History.show_now(:move(c, :after(b)), 4)
  expect batch.edits.is_empty() and batch.scroll_by == 0
}

test "a tap beside a row that was inserted again goes where that's shown"
    with History = history(letters("abcdefgh")) {
  calm.post(History, :remove(b))
  calm.post(History, :insert(b, fresh(b), :after(a)))
  expect History.show_now(:insert(n, fresh(n), :after(b)), 4)
    == Batch<Cell> { edits: [:insert(2, fresh(n))], scroll_by: 1, pending: 1 }
  expect History.collect(16, 5).edits == [:update(1, fresh(b))]
}
