// Paged syncs, as README.md shows them.

import random
import tasks
import ../core/plain { Cell }
import ./helpers { History, fresh, history, let_others_run, numbers, sync }
import ./reader { Counts, Reader, reader_of }

// Syncs a screen of `size` rows while frames are collected, and checks that it ends as the
// server's.
fn synced(server: [Int], top: Size, size: Size = 1000, page_size: Size = 100) -> Reader<Int, Cell> {
  var reader = reader_of(numbers(size), top)
  pages = server.chunks(page_size).map(ids => ids.map(fresh))
  with History = history(reader.ids()) {
    _ = tasks.all(
      () => while not History.is_closed() or History.pending() > 0 {
        let_others_run()
        _ = reader.draw(History)
      },
      () => {
        sync(pages)
        History.close()
      },
    )
  }

  expect reader.rows == server.map(fresh)
  reader
}

test "a sync moves nothing when new payments have replaced two rows" {
  reader = synced(numbers(1000).map(id => if id is 10 | 99 { -id } else { id }), top: 50)
  expect reader.counts == Counts { inserts: 2, updates: 998, removals: 2 }
  expect reader.tops == [50] and reader.top == 50
}

test "a sync moves a row that has become the last of an earlier page" {
  var server = numbers(1000)
  server.insert(99, server.remove(900))
  reader = synced(server, top: 500)
  expect reader.counts == Counts { updates: 999, moves: 1 }
  expect reader.tops == [500] and reader.top == 501
}

test "a sync removes a run of rows that's longer than a page" {
  reader = synced(numbers(1000).filter(id => id is not 120..=269), top: 500)
  expect reader.counts == Counts { updates: 850, removals: 150 }
  expect reader.tops == [500] and reader.top == 350
}

test "a sync edits only the rows that differ, wherever its pages end" (seed: u64) {
  var rng = random.new(seed), server = List<Int>(), counts = Counts {}
  for id in 0..120 {
    is_different = id % 3 == 1 and rng.chance(0.5)
    (is_added, is_gone) = [(true, false), (false, true), (true, true)][rng.below(3)]
    if is_different and is_added {
      server.push(-id)
      counts.inserts += 1
    }

    if is_different and is_gone {
      counts.removals += 1
    } else {
      server.push(id)
      counts.updates += 1
    }
  }

  top = 3 * rng.below(40)
  reader = synced(server, top, size: 120, page_size: rng.between(1, 40))
  expect reader.counts == counts and reader.tops == [top]
}

test "a sync gives one move to a row that has risen far, wherever its pages end" (seed: u64) {
  var rng = random.new(seed), server = numbers(120)
  to = rng.below(60)
  server.insert(to, server.remove(rng.between(to + 50, 119)))
  reader = synced(server, top: 0, size: 120, page_size: rng.between(2, 12))
  expect reader.counts == Counts { updates: 119, moves: 1 }
}

test "a sync ends as the server's list, however different that is" (seed: u64) {
  var rng = random.new(seed)
  kept = [0.05, 0.5, 1.0][rng.below(3)]
  var server = [-1] + numbers(150).filter(_ => rng.chance(kept))
  rng.shuffle(edit server[rng.below(server.size)..])
  _ = synced(server, top: 0, size: 120, page_size: rng.between(1, 40))
}

test "a page reaches a last row that's up to 16 rows down, and moves one that's further" {
  deleted = each(15, 16)
  reader = synced(numbers(1000).filter(id => not 99 <= id < 99 + deleted), top: 500)
  expect reader.counts.removals == deleted and reader.counts.moves == Int(deleted == 16)
}
