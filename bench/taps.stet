// Times changes that are shown at once, with 1,024 and with 100,000 rows pending in a list of a
// million. The pending rows have all been moved, which leaves more work to a tap than updates do.

import calm { Change, Limits, Mailbox }
import clock { FineClock }
import random
import ./report { print_times }
import ./samples { random_move, text_id }

const list_size = 1_000_000
const budget = 32

// The row that's tapped. If it's tied, all of the pending rows are one group.
table Tapped  | taps: Size {
  not_pending | 200_000
  pending     | 200_000
  tied        | 21
}

fn post<Id: Key + Copy + Owned>(edit mailbox: Mailbox<Id, Int>, take group: List<Change<Id, Int>>) {
  if mailbox.try_post(group) is :full(_) { panic("the backlog is within the limit") }
}

// Rows 0 to `backlog` are pending before each tap.
fn time_taps<Id: Key + Copy + Owned>(
  name: Str,
  backlog: Size,
  tapped: Tapped,
  id_of: fn(Int) -> Id,
) {
  limits = Limits { max_pending: backlog, max_tied: budget }
  var mailbox = Mailbox<Id, Int>.showing(List.filled_by(list_size, id_of), limits)
  var rng = random.new(1), nanos = List<Int>()
  for row in 0..backlog {
    post(edit mailbox, [random_move(edit rng, row, list_size, id_of)])
  }

  for n in 0..tapped.taps {
    if tapped is :tied {
      post(
        edit mailbox,
        List.filled_by(backlog, row => random_move(edit rng, row, list_size, id_of)),
      )
    }

    row = if tapped is :not_pending {
      rng.between(backlog, list_size - 1)
    } else {
      rng.below(backlog)
    }

    change: Change<Id, Int> = match n % 3 {
      0 => :remove(id_of(row))
      1 => :update(id_of(row), n)
      else => random_move(edit rng, row, list_size, id_of)
    }

    start = FineClock.nanos()
    _ = mailbox.show_now(change, list_size / 2)
    nanos.push(FineClock.nanos() - start)

    if n % 3 == 0 { _ = mailbox.show_now(:insert(id_of(row), 0, :last), 0) }
    if tapped is :pending {
      post(edit mailbox, [random_move(edit rng, row, list_size, id_of)])
    }
  }

  print_times("{name} ids, {backlog} rows, {tapped}", nanos)
}

fn main() {
  for backlog in [1024, 100_000] {
    for tapped in Tapped.all {
      time_taps("Int", backlog, tapped, row => row)
      time_taps("Text", backlog, tapped, text_id)
    }
  }
}
