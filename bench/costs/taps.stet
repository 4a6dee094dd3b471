// A tap should cost about the same however many rows are pending.

import calm { Limits, Mailbox }
import ./measure { History, compare_nanos, cpu_nanos }

const long_backlog = 100_000
const tap_count = 100_000

pub fn compare_all() {
  compare_nanos("taps on pending rows", is_hard => time_taps(true, is_hard))
  compare_nanos("taps on another row", is_hard => time_taps(false, is_hard))
}

// The easy way has a short backlog. Only the taps are timed, with the posts that keep it full.
fn time_taps(is_pending: Bool, is_hard: Bool) -> Int {
  backlog = if is_hard { long_backlog } else { 20 }
  ids = List.filled_by(backlog + 1, id => id)
  with History = Mailbox<Int, Int>.showing(ids, Limits { max_pending: backlog, max_tied: 16 }) {
    for id in 0..backlog { calm.post(History, :move(id, :last)) }
    cpu_nanos(
      () => for n in 0..tap_count {
        id = if is_pending { backlog - 1 - n % backlog } else { backlog }
        _ = History.show_now(:move(id, :first), 0)
        if is_pending { calm.post(History, :move(id, :last)) }
      }
    )
  }
}
