// Has the Referee of plain.tests judge a Reconciler's answers to random calls.

import random
import ./changes { BadChange }
import ./helpers { offer }
import ./plain { Cell, CellChange, Referee }
import ./reconciler { Reconciler }

fn show_to(edit referee: Referee, edit rows: Reconciler<Int, Cell>, change: CellChange, top: Size) {
  if referee.rejection_of([change]) is some(bad) {
    expect rows.show_now(change, top) fails BadChange(found) and found == bad
    return
  }

  referee.record_tap(change, rows.show_now(change, top), top)
}

test "a referee with plain lists finds no rule broken" (seed: u64, has_taps: Bool) {
  var rng = random.new(seed), rows = Reconciler<Int, Cell>.new(), referee = Referee {}
  ids = [3, 8, 200][rng.below(3)]
  for _ in 0..400 {
    group = referee.draw_group(edit rng, ids)
    var rejection: BadChange? = none
    was_posted = offer(edit rows, group, _ => true) catch bad {
      rejection = bad
      false
    }

    expect rejection == referee.rejection_of(group) and was_posted == (rejection is none)
    if rejection is none { referee.record_post(group) }

    if has_taps and referee.draw_group(edit rng, ids) is [change] {
      show_to(edit referee, edit rows, change, top: rng.below(max(referee.screen.size, 1)))
    }

    if rng.chance(0.3) {
      top = rng.below(max(referee.screen.size, 1))
      referee.record_frame(rows.collect(rng.below(12), top), top)
    }
  }

  referee.record_frame(rows.collect(ids, 0), 0)
  expect referee.screen == referee.list
}
