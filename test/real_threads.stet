// Three real threads build, reorder and thin out a history of 120,000 rows with text ids, while the
// interface thread collects. It panics if a frame or the final list is wrong.

import calm { Change, Limits, Mailbox }
import cores
import tasks

const producers = 3
const pairs_each = 20_000
const budget = 64
const limits = Limits { max_pending: 512, max_tied: budget }

// Rows come and go in pairs whose amounts cancel out, so a split group leaves a frame unbalanced.
data Row { owner: Int, amount: Int }

locked port History = Mailbox<Text, Row>

fn id(owner: Int, amount: Int) -> Text { "{owner}/{amount}" }

fn inserting(owner: Int, amount: Int, take place: calm.Place<Text>) -> Change<Text, Row> {
  :insert(id(owner, amount), Row { owner, amount }, place)
}

fn produce(owner: Int) {
  for n in 1..=pairs_each {
    calm.post_group(History, [inserting(owner, n, :first), inserting(owner, -n, :last)])
  }

  for n in 1..=pairs_each {
    if n % 5 == 0 {
      calm.post_group(History, [:remove(id(owner, n)), :remove(id(owner, -n))])
    } else {
      calm.post(History, :move(id(owner, n), :before(id(owner, -n))))
    }
  }
}

fn draw_frames() -> List<Row> {
  var screen = List<Row>(), balance = 0
  while tasks.sleep(50us) is :woke {
    was_closed = History.is_closed()
    if History.pending() > limits.max_pending { panic("too many rows are pending") }

    batch = History.collect(budget, 0)
    if batch.edits.size > budget { panic("a frame is over its budget") }
    for change in batch.edits {
      if change is :insert(_, row) { balance += row.amount }
      if change is :remove(at) { balance -= screen[at].amount }
      change.apply_to(edit screen)
    }

    if balance != 0 { panic("a group was split between frames") }
    if was_closed and batch.pending == 0 { break }
  }

  screen
}

fn main() {
  var expected = List<Int>()
  for n in 1..=pairs_each {
    if n % 5 != 0 { expected.extend([n, -n]) }
  }

  with History = Mailbox<Text, Row>.new(limits) {
    (_, screen) = tasks.all(() => {
      cores.each(producers + 1, core => if core > 0 { produce(core) })
      History.close()
    }, draw_frames)

    for owner in 1..=producers {
      amounts = screen.filter(row => row.owner == owner).map(row => row.amount)
      if amounts != expected { panic("a producer's rows aren't as it described them") }
    }
  }
}
