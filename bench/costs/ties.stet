// Groups that tie rows together, in any order, should cost about as much as their changes alone.

import calm { Change, Limits, Mailbox }
import random
import ./measure { History, compare }

const chain_rows = 30_000

pub fn compare_all() {
  for direction in Direction.all {
    for stride in 1..=3 {
      for removes in [false, true] {
        chain = Chain { direction, stride, removes }
        compare("{chain}", is_hard => run_chain(chain, is_hard))
      }
    }
  }
}

type Direction = oldest_first | newest_first | outward | shuffled

// Groups tie each pending row to the one that's `stride` before it, in some order. If they remove
// that one, no more than two rows are ever tied together, but the bundle keeps a trace of each.
data Chain { direction: Direction, stride: Size, removes: Bool }

// The easy way is to post each change by itself.
fn run_chain(chain: Chain, is_hard: Bool) {
  var ids = List.filled_by(chain_rows, id => id), rng = random.new(1)
  match chain.direction {
    :oldest_first => {}
    :newest_first => ids.reverse()
    :outward => ids.sort_by_int(id => (id - chain_rows / 2).abs())
    :shuffled => rng.shuffle(edit ids)
  }

  limits = Limits { max_pending: chain_rows, max_tied: if chain.removes { 2 } else { chain_rows } }
  with History = Mailbox<Int, Int>.new(limits) {
    for id in 0..chain_rows { calm.post(History, :insert(id, 0, :last)) }
    for n in chain.stride..chain_rows {
      earlier = ids[n - chain.stride]
      group: List<Change<Int, Int>> = [
        :update(ids[n], 1),
        if chain.removes { :remove(earlier) } else { :update(earlier, 2) },
      ]
      if is_hard {
        calm.post_group(History, group)
      } else {
        for change in group { calm.post(History, change) }
      }
    }

    while History.pending() > 0 { _ = History.collect(16, 0) }
  }
}
