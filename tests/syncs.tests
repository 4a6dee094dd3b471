// Paged syncs, as README.md shows them.

import tasks
import ./reader { Counts, History, Reader, fresh, history, let_others_run, numbers, sync }

// Syncs a screen of `size` rows while frames are collected, and checks that it ends as the
// server's.
fn synced(server: [Int], top: Size, size: Size = 1000, page_size: Size = 100) -> Reader {
  var reader = Reader.of(numbers(size), top)
  pages = server.chunks(page_size).map(ids => ids.map(fresh))
  with History = history(reader.ids()) {
    _ = tasks.all(
      () => while not History.is_closed() or History.pending() > 0 {
        let_others_run()
        _ = reader.draw()
      },
      () => {
        sync(pages)
        History.close()
      },
    )
  }

  expect reader.rows == server.map(fresh)
  reader
}

test "a sync moves nothing when new payments have replaced two rows" {
  reader = synced(numbers(1000).map(id => if id is 10 | 99 { -id } else { id }), top: 50)
  expect reader.counts == Counts { inserts: 2, updates: 998, removals: 2 }
  expect reader.tops == [50] and reader.top == 50
}

test "a sync moves a row that has become the last of an earlier page" {
  var server = numbers(1000)
  server.insert(99, server.remove(900))
  reader = synced(server, top: 500)
  expect reader.counts == Counts { updates: 999, moves: 1 }
  expect reader.tops == [500] and reader.top == 501
}

test "a sync removes a run of rows that's longer than a page" {
  reader = synced(numbers(1000).filter(id => id is not 120..=269), top: 500)
  expect reader.counts == Counts { updates: 850, removals: 150 }
  expect reader.tops == [500] and reader.top == 350
}
