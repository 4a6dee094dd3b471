// Compares the mailbox with a plain line of producers. One call starts in each second, on a task of
// its own, and the two have to agree on how and when each call ends.

import calm { BadChange, BadTop, Closed, Edit, Limits, Mailbox }
import random
import tasks { CancelReason }
import ../core/model { Model }
import ../core/plain { Cell, CellChange, Referee }

const ids = 8

locked port Screen = Mailbox<Int, Cell>

type Call = post(List<CellChange>) | try_post(List<CellChange>) | collect(Size) | close
type Outcome = posted | full | rejected(BadChange) | collected(List<Edit<Cell>>) | closed

data Ending { second: Int, outcome: Outcome }

// `refused_at` is how many rows were pending when it was last checked as the first in line.
data Waiter { call: Int, group: List<CellChange>, refused_at: Int? }

// `endings` has one for each call so far, or none if that call is still in `line`.
type PlainMailbox {
  limits: Limits,
  referee: Referee = Referee {},
  model: Model<Cell> = Model<Cell>.showing([]),
  line: List<Waiter> = [],
  endings: List<Ending?> = [],
}

// The rules for waiting, as NOTES.md and README.md word them.
fn PlainMailbox.must_wait(self, group: [CellChange], is_behind_others: Bool) -> Bool {
  (demand, pending) = (@model.demand_of(group), @model.pending())
  if demand.new_rows > 0 {
    if is_behind_others { return true }
    if pending > 0 and pending + demand.new_rows > @limits.max_pending { return true }
  }

  tied = demand.new_rows + demand.joined_rows
  tied > @limits.max_tied and tied > demand.rows and tied > demand.largest_bundle
}

fn PlainMailbox.offer(edit self, group: [CellChange], is_behind_others: Bool) -> Outcome {
  if @referee.rejection_of(group) is some(bad) { return :rejected(bad) }
  if @must_wait(group, is_behind_others) { return :full }

  @referee.record_post(group)
  @model.post(group)
  :posted
}

fn PlainMailbox.start(edit self, call: Call) {
  (second, before) = (@endings.size, @model.pending())
  outcome: Outcome = match call {
    :post(group) | :try_post(group) => @offer(group, is_behind_others: not @line.is_empty())
    :collect(budget) => :collected(@model.collect(budget))
    :close => :closed
  }

  if call is :post(group) and outcome is :full {
    refused_at = if @line.is_empty() { some(before) } else { none }
    @line.push(Waiter { call: second, group, refused_at })
    @endings.push(none)
  } else {
    @endings.push(Ending { second, outcome })
  }

  if call is :close {
    for waiter in @line { @endings[waiter.call] = Ending { second, outcome: :closed } }
  } else if @model.pending() < before {
    @serve_line(second)
  }
}

fn PlainMailbox.serve_line(edit self, second: Int) {
  while not @line.is_empty() {
    (size, pending) = (@line[0].group.size, @model.pending())
    if size > 256 and pending > 0 and @line[0].refused_at is some(then) and then - pending < size {
      return
    }

    outcome = @offer(@line[0].group, is_behind_others: false)
    if outcome is :full {
      @line[0].refused_at = pending
      return
    }

    served = @line.remove(0)
    @endings[served.call] = Ending { second, outcome }
  }
}

fn outcome_of(call: Call) -> Outcome {
  match call {
    :post([change]) => calm.post(Screen, change)
    :post(group) => calm.post_group(Screen, group)
    :try_post(group) => if Screen.try_post(group) is :full(returned) {
      expect returned == group
      return :full
    }
    :collect(budget) => return :collected(Screen.collect(budget, 0).edits)
    :close => {
      Screen.close()
      return :closed
    }
  }

  :posted
}

// Some groups are padded to just under or over the size that counts as large.
fn draw_waiting_group(edit referee: Referee, edit rng: random.Rng) -> List<CellChange> {
  var group = referee.draw_group(edit rng, ids)
  if rng.chance(0.2) and group.last() is some(:insert(id, cell, _) | :update(id, cell)) {
    group.grow_to(rng.between(256, 257), :update(id, cell))
  }

  group
}

test "every call ends just when and how it would with a plain line" (seed: u64) {
  var rng = random.new(seed)
  limits = Limits { max_pending: rng.below(ids), max_tied: rng.below(ids) }
  var plain = PlainMailbox { limits }, calls = List<Call>()
  for second in 0..=60 {
    call: Call = match rng.below(10) {
      _ if second == 60 => :close
      0..=2 => :collect(rng.below(5))
      3..=5 => :post(draw_waiting_group(edit plain.referee, edit rng))
      else => :try_post(plain.referee.draw_group(edit rng, ids))
    }

    plain.start(call)
    calls.push(call)
  }

  with Screen = Mailbox<Int, Cell>.new(limits) {
    start = Clock.monotonic()
    endings = tasks.map_index(calls.size, max_tasks: calls.size, index => {
      _ = tasks.sleep(1s * index)
      outcome = outcome_of(calls[index]) catch failure {
        match failure {
          BadChange(bad) => :rejected(bad)
          Closed(_) => :closed
          BadTop(_) | CancelReason(_) => panic("the top is 0, and nothing is canceled")
        }
      }

      some(Ending { second: (Clock.monotonic() - start).seconds(), outcome })
    })

    expect endings == plain.endings
  }
}
