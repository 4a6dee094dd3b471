// A large group that has to wait should cost only a few times as much as one that doesn't.

import calm { Change, Limits, Mailbox }
import random
import tasks
import ./measure { History, compare, yield_to_others }

const wait_count = 40

pub fn compare_all() {
  var rng = random.new(1)
  for _ in 0..wait_count {
    wait = draw_wait(edit rng)
    compare("{wait}", is_hard => run_wait(wait, is_hard))
  }
}

// A group that comes while `backlog` rows are pending, in pairs. It adds `new_rows`, and updates
// the `shared` pending rows from `first_shared` on. Before each frame, another producer takes back
// `cancels` of the pending rows that come after those.
data Wait {
  limits: Limits,
  backlog: Size,
  new_rows: Size,
  first_shared: Size,
  shared: Size,
  repeats: Size,
  budget: Size,
  cancels: Size,
}

fn draw_wait(edit rng: random.Rng) -> Wait {
  backlog = 2 * rng.between(1000, 3000)
  shared = [0, 1, rng.below(backlog)][rng.below(3)]
  Wait {
    limits: Limits { max_pending: [backlog, 100 * backlog][rng.below(2)], max_tied: 16 },
    backlog,
    new_rows: rng.between(1000, 10_000),
    first_shared: [0, rng.below(backlog - shared), backlog - shared][rng.below(3)],
    shared,
    repeats: [0, rng.below(10_000)][rng.below(2)],
    budget: rng.between(1, 16),
    cancels: [0, rng.between(1, 4)][rng.below(2)],
  }
}

// The easy way is to post the group once the backlog has gone.
fn run_wait(wait: Wait, is_hard: Bool) {
  var group = List.filled_by(wait.new_rows, n => Change<Int, Int>.insert(-1 - n, 0, :last))
  for n in 0..wait.shared { group.push(:update(wait.first_shared + n, 1)) }
  for n in 0..wait.repeats { group.push(:update(-1, n)) }

  with History = Mailbox<Int, Int>.new(wait.limits) {
    for id in 0..wait.backlog by 2 {
      calm.post_group(History, [:insert(id, 0, :last), :insert(id + 1, 0, :last)])
    }

    _ = tasks.all(
      () => if is_hard { calm.post_group(History, group) },
      () => {
        // The backlog's rows from `start` to `end` are still pending.
        var start = 0, end = wait.backlog
        while start < end {
          for _ in 0..min(wait.cancels, end - max(start, wait.first_shared + wait.shared)) {
            yield_to_others()
            end -= 1
            calm.post(History, :remove(end))
          }

          yield_to_others()
          start += History.collect(wait.budget, 0).edits.size
        }
      },
    )

    if not is_hard { calm.post_group(History, group) }
    while History.pending() > 0 { _ = History.collect(wait.budget, 0) }
  }
}
