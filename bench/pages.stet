// Times pages of 100 and of 100,000 rows, in the middle of a list of a million. A page holds the
// lock for the whole of its call, so that's how long it can hold up a frame.

import calm { Entry, Frames, Limits, Mailbox, Page }
import clock { FineClock }
import random
import ./report { print_times }
import ./samples { text_id }

const list_size = 1_000_000
const budget = 32
const limits = Limits { max_pending: 1024, max_tied: budget }

type Kind = unchanged | updated | shuffled | replaced

// Gives the stretch's rows their next order or ids, and returns the page that says so.
fn next_page<Id: Key + Copy + Owned>(
  edit rows: List<Int>,
  kind: Kind,
  frames: Frames,
  id_of: fn(Int) -> Id,
) -> Page<Id, Int> {
  var rng = random.new(u64(rows[0]))
  if kind is :shuffled { rng.shuffle(edit rows) }
  if kind is :replaced {
    for edit row in rows { row += list_size }
  }

  value = if kind is :updated | :replaced { some(0) } else { none }
  Page {
    start: :after(id_of(list_size / 2 - 1)),
    end: :before(id_of(list_size / 2 + rows.size)),
    entries: rows.map(row => Entry<Id, Int> { id: id_of(row), value }),
    frames,
  }
}

fn time_pages<Id: Key + Copy + Owned>(name: Str, size: Size, count: Size, id_of: fn(Int) -> Id) {
  for kind in Kind.all {
    for frames in Frames.all {
      var mailbox = Mailbox<Id, Int>.showing(List.filled_by(list_size, id_of), limits)
      var rows = List.filled_by(size, n => list_size / 2 + n)
      var posts = List<Int>()
      var batches = List<Int>()
      for _ in 0..count {
        page = next_page(edit rows, kind, frames, id_of)
        start = FineClock.nanos()
        if mailbox.try_post_page(page) is :full(_) { panic("nothing was pending") }
        posted = FineClock.nanos()
        _ = mailbox.collect(budget, 0)
        batches.push(FineClock.nanos() - posted)
        posts.push(posted - start)
        while mailbox.pending() > 0 { _ = mailbox.collect(budget, 0) }
      }

      title = "{name} ids, {size} rows, {kind}, {frames}"
      print_times("{title}: post", posts)
      print_times("{title}: first batch", batches)
    }
  }
}

fn main() {
  for (size, count) in [(100, 1001), (100_000, 7)] {
    time_pages("Int", size, count, row => row)
    time_pages("Text", size, count, text_id)
  }
}
