import random
import ./plain { Cell, Referee }
import ./reconciler { Reconciler }

const limits = Limits { max_pending: 10, max_tied: 4 }

fn fresh(rows: Size) -> Demand { Demand { rows, new_rows: rows } }

// A group of two rows, one of them new and the other in a bundle of this size.
fn joining(size: Size) -> Demand {
  Demand { rows: 2, new_rows: 1, joined_rows: size, largest_bundle: size }
}

test "new rows are taken up to the limit" {
  expect has_room(limits, 9, fresh(1)) and not has_room(limits, 10, fresh(1))
  expect has_room(limits, 4, fresh(6)) and not has_room(limits, 5, fresh(6))
}

test "a change to a pending row is always taken" {
  expect has_room(limits, 50, Demand { rows: 1, joined_rows: 50, largest_bundle: 50 })
}

test "a group that's larger than the limit waits until nothing is pending" {
  expect has_room(limits, 0, fresh(50)) and not has_room(limits, 1, fresh(50))
}

test "groups that overlap are taken until they would tie too many rows" {
  expect has_room(limits, 5, joining(3)) and not has_room(limits, 5, joining(4))
}

test "no mix of posts outgrows the limits or a frame's budget" (seed: u64) {
  var rng = random.new(seed), rows = Reconciler<Int, Cell>.new(), referee = Referee {}
  drawn = Limits { max_pending: rng.below(20), max_tied: rng.below(8) }
  var largest_group = 0
  for _ in 0..400 {
    group = referee.draw_group(edit rng, 20)
    pending = rows.pending()
    refused = rows.post_group(group, demand => has_room(drawn, pending, demand)) catch _ {
      continue
    }

    if refused is none {
      largest_group = max(largest_group, Set.of(group.map(change => change.id())).size)
      referee.record_post(group)
      expect rows.pending() <= max(drawn.max_pending, largest_group)
    } else {
      // With nothing to collect, the producer would wait forever.
      expect rows.pending() > 0
    }

    if rng.chance(0.2) {
      (budget, before) = (rng.between(1, 8), rows.pending())
      batch = rows.collect(budget, 0)
      referee.record_frame(batch, 0)
      settled = before - batch.pending
      expect batch.edits.size <= settled <= max(budget, max(drawn.max_tied, largest_group))
      expect settled > 0 or before == 0
    }
  }
}
