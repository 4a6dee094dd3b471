// A payment history that three syncing threads flood with changes, while someone reads its middle.
// Each line of output is a frame. The row that they're reading stays on top throughout.

import calm { Limits, Mailbox }
import cores
import tasks

const accounts = 3
const saved_payments = 1000
const new_payments_each = 60
const frame_time = 16ms
const budget = 16

data Payment { id: Int, cents: Int, is_settled: Bool }

locked port History = Mailbox<Int, Payment>

// Each payment arrives as a hold, whose amount is revised many times. Then the hold is either
// dropped, or replaced by a settled payment.
fn sync(account: Int) {
  for n in 0..new_payments_each {
    id = saved_payments + n * accounts + account
    hold = -id
    calm.post(History, :insert(hold, Payment { id: hold, cents: 0, is_settled: false }, :first))
    for cents in 1..=100 {
      calm.post(History, :update(hold, Payment { id: hold, cents, is_settled: false }))
    }

    if n % 4 == 0 {
      calm.post(History, :remove(hold))
    } else {
      // As a group, these never leave the payment on the screen twice, or not at all.
      settled = Payment { id, cents: 100, is_settled: true }
      calm.post_group(History, [:insert(id, settled, :after(hold)), :remove(hold)])
    }
  }
}

fn draw_frames(take rows: List<Payment>) {
  var top = rows.size / 2
  while tasks.sleep(frame_time) is :woke {
    // This is read first, since posts may follow a batch that left nothing pending.
    was_closed = History.is_closed()

    batch = History.collect(budget, top)
    edits = batch.edits.size
    calm.apply_edits(take batch.edits, edit rows)
    top += batch.scroll_by

    Console.print(
      "{edits} edits, {batch.pending} pending, payment {rows[top].id} on top at row {top}"
    )

    if was_closed and batch.pending == 0 { break }
  }

  Console.print("{rows.size} payments, {rows.count(row => row.is_settled)} of them settled")
}

fn main() {
  saved = List.filled_by(saved_payments, id => Payment { id, cents: 250, is_settled: true })
  limits = Limits { max_pending: 4 * budget, max_tied: budget }
  with History = Mailbox<Int, Payment>.showing(saved.map(payment => payment.id), limits) {
    _ = tasks.all(
      () => {
        // Core 0 is left to the interface.
        cores.each(accounts + 1, core => if core > 0 { sync(core - 1) })
        History.close()
      },
      () => draw_frames(saved),
    )
  }
}
