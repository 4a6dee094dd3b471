// Putting a row back should cost about the same however many others are on their way back.

import calm { Limits, Mailbox }
import random
import ./measure { History, compare_nanos, cpu_nanos }

const total_rows = 30_000

pub fn compare_all() {
  for refill in Refill.all {
    compare_nanos("a refill that's {refill}", is_hard => time_refills(refill, is_hard))
  }
}

// How a list's rows come back, once each has been replaced by a new one. Those that are `overtaken`
// come back above all of the new rows and a shown one, so they can't keep their places.
type Refill = downward | upward | shuffled | before_new_rows | after_new_rows | overtaken

fn time_refill(refill: Refill, size: Size) -> Int {
  var ids = List.filled_by(size, id => id), rng = random.new(1)
  limits = Limits { max_pending: 2 * size, max_tied: 16 }
  with History = Mailbox<Int, Int>.showing([-1] + ids, limits) {
    for id in ids {
      place: calm.Place<Int> = if refill is :overtaken { :before(-1) } else { :after(id) }
      calm.post(History, :insert(size + id, 0, place))
      calm.post(History, :remove(id))
    }

    if refill is :upward | :after_new_rows { ids.reverse() }
    if refill is :shuffled { rng.shuffle(edit ids) }
    cpu_nanos(
      () => for id in ids {
        calm.post(History, :insert(id, 0, match refill {
          :downward | :upward | :shuffled => :after(size + id)
          :before_new_rows | :overtaken => :before(size)
          :after_new_rows => :after(2 * size - 1)
        }))
      }
    )
  }
}

// The easy way is to refill a hundred short lists.
fn time_refills(refill: Refill, is_hard: Bool) -> Int {
  lists = if is_hard { 1 } else { 100 }
  List.filled_by(lists, _ => time_refill(refill, total_rows / lists)).sum()
}
