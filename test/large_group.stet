// One group replaces half a million rows around the top of the screen, in a random order, and adds
// a row above them. It panics if the scroll adjustment is wrong, or the collection isn't brief.

import calm { Change, Limits, Mailbox }
import random

const size = 1_000_000

// The collection takes under a second. One that took quadratic time would need many minutes.
const time_limit = 20s

locked port History = Mailbox<Int, Int>

fn main() {
  ids = List.filled_by(size, id => id)
  var holds = copy ids[size / 4..size * 3 / 4], rng = random.new(1)
  rng.shuffle(edit holds)

  var group: List<Change<Int, Int>> = [:insert(-1, 0, :first)]
  for hold in holds {
    group.extend([:insert(hold + size, 0, :after(hold)), :remove(hold)])
  }

  with History = Mailbox<Int, Int>.showing(ids, Limits { max_pending: 64, max_tied: 16 }) {
    calm.post_group(History, group)

    start = Clock.monotonic()
    batch = History.collect(16, size / 2)
    if Clock.monotonic() - start > time_limit { panic("the collection took too long") }
    if batch.edits.size != size + 1 { panic("the group didn't arrive whole") }
    if batch.scroll_by != 1 { panic("the screen jumped") }
  }
}
