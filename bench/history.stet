// Times a payment history of 100,000 rows, to which three syncing threads post a million changes in
// bursts while the interface thread collects one batch after another. Its arguments are the kind of
// id, `int` or `text`, and the number of rounds.

import calm { Change, Limits, Mailbox }
import clock { FineClock }
import cores
import random
import ./samples { text_id }

const history_size = 100_000
const producers = 3
const changes_each = 1_000_000 / producers
const burst_size = 200
const page_size = 50
const budget = 32
const limits = Limits { max_pending: 1024, max_tied: budget }

// Most changes are to the first rows of the history, and some are to those around the screen's top.
const recent_rows = 300
const first_top = history_size * 2 / 5
const rows_around_top = 24

const payees: List<Text> = ["Corner Coffee", "City Transit Authority", "Greenfield Grocers", "Rent"]

type Status = held | settled | refunded
data Payment { payee: Text, cents: Int, status: Status }

locked port ByNumber = Mailbox<Int, Payment>
locked port ByText = Mailbox<Text, Payment>

data BadUsage {}

BadUsage is Shown {
  fn text(self) -> Text { "give `int` or `text`, and then the number of rounds" }
}

// A syncing thread. It has every third row to itself, so that its changes are never stale.
type Account {
  rng: random.Rng,
  recent: List<Int> = [],
  around_top: List<Int> = [],
  older: List<Int> = [],
  last_row: Int,
}

fn Account.new(number: Int) -> Account {
  var account = Account {
    rng: random.new(u64(number)),
    last_row: producers * history_size + number,
  }

  for row in number..history_size by producers {
    if row < recent_rows {
      account.recent.push(row)
    } else if (row - first_top).abs() <= rows_around_top / 2 {
      account.around_top.push(row)
    } else {
      account.older.push(row)
    }
  }

  account
}

fn Account.new_row(edit self) -> Int {
  @last_row += producers
  @last_row
}

fn Account.payment(edit self, status: Status) -> Payment {
  Payment { payee: payees[@rng.below(payees.size)], cents: @rng.below(20_000), status }
}

type Post<Id: Owned> = single(Change<Id, Payment>) | group(List<Change<Id, Payment>>)

fn draw_post<Id: Owned>(edit account: Account, id_of: fn(Int) -> Id) -> Post<Id> {
  recent = account.rng.below(account.recent.size)
  kind = account.rng.below(1000)
  match kind {
    0..=59 => {
      row = account.new_row()
      account.older.push(replace(edit account.recent[recent], row))
      :single(:insert(id_of(row), account.payment(:held), :first))
    }
    60..=109 => {
      row = account.new_row()
      near = account.rng.below(account.around_top.size)
      hold = if kind < 100 {
        replace(edit account.recent[recent], row)
      } else {
        replace(edit account.around_top[near], row)
      }

      :group([
        :insert(id_of(row), account.payment(:settled), :after(id_of(hold))),
        :remove(id_of(hold)),
      ])
    }
    110 => :group(List.filled_by(page_size, _ => {
      row = account.new_row()
      account.older.push(row)
      :insert(id_of(row), account.payment(:settled), :last)
    }))
    111..=120 => {
      row = account.older[account.rng.below(account.older.size)]
      other = account.older[account.rng.below(account.older.size)]
      :single(:move(id_of(row), if other == row { :last } else { :after(id_of(other)) }))
    }
    121..=130 => {
      at = account.rng.below(account.older.size)
      :single(:remove(id_of(account.older.swap_remove(at))))
    }
    else => :single(:update(id_of(account.recent[recent]), account.payment(:refunded)))
  }
}

// Prepares each burst, as if from a server's reply, and then posts it as fast as it can.
fn sync<Id: Key + Copy + Owned>(
  history: port Mailbox<Id, Payment>,
  number: Int,
  id_of: fn(Int) -> Id,
) {
  var account = Account.new(number), changes = 0
  while changes < changes_each {
    burst = List.filled_by(burst_size, _ => draw_post(edit account, id_of))
    for post in take burst {
      match take post {
        :single(change) => {
          changes += 1
          calm.post(history, change)
        }
        :group(group) => {
          changes += group.size
          calm.post_group(history, group)
        }
      }
    }
  }
}

// Counts times, in buckets that are about 3% apart, since a list of them all would swell the
// peak memory that this benchmark is run to measure.
type Times { counts: List<Int> = List.filled(64 * 32, 0), worst: Int = 0 }

fn Times.add(edit self, nanos: Int) {
  shift = max(u64(nanos).bit_width() - 6, 0)
  @counts[shift * 32 + (nanos >> shift)] += 1
  @worst = max(@worst, nanos)
}

fn Times.add_all(edit self, other: Times) {
  for bucket, count in other.counts { @counts[bucket] += count }
  @worst = max(@worst, other.worst)
}

fn Times.quantile(self, thousandths: Int) -> Int {
  var left = @counts.sum() * thousandths / 1000
  for bucket, count in @counts {
    shift = max(bucket / 32 - 1, 0)
    if left < count { return (bucket - shift * 32) << shift }
    left -= count
  }

  @worst
}

fn Times.summary(self) -> Text {
  "{@counts.sum()}, median {@quantile(500)} ns, 99% {@quantile(990)} ns, "
    + "99.9% {@quantile(999)} ns, worst {@worst} ns"
}

type Frames { all: Times = Times {}, with_edits: Times = Times {}, edits: Int = 0 }

port type Totals { frames: Frames = Frames {}, slowest: List<Int> = [], finished: Int = 0 }

locked port Results = Totals

pub fn Totals.add_round(edit self, frames: Frames) {
  @frames.all.add_all(frames.all)
  @frames.with_edits.add_all(frames.with_edits)
  @frames.edits += frames.edits
  @slowest.push(frames.all.worst)
}

// Returns true for the last producer of each round.
pub fn Totals.finish_producer(edit self) -> Bool {
  @finished += 1
  @finished % producers == 0
}

pub fn Totals.report(self, nanos: Int) -> Text {
  rounds = @slowest.size
  """
    a round:     {nanos / rounds / 1_000_000} ms, {@frames.edits / rounds} edits, slowest collection {@slowest.sorted()[rounds / 2]} ns
    collections: {@frames.all.summary()}
    with edits:  {@frames.with_edits.summary()}
    """
}

// The edits aren't applied, since inserting into a plain list would take most of the time.
fn draw_frames<Id: Key + Copy + Owned>(history: port Mailbox<Id, Payment>) -> Frames {
  var frames = Frames {}, top = first_top, was_closed = false
  loop {
    start = FineClock.nanos()
    batch = history.collect(budget, top)
    nanos = FineClock.nanos() - start
    frames.all.add(nanos)
    if not batch.edits.is_empty() { frames.with_edits.add(nanos) }
    frames.edits += batch.edits.size
    top += batch.scroll_by

    if batch.pending == 0 {
      if was_closed { return frames }
      was_closed = history.is_closed()
    }
  }
}

fn flood<Id: Key + Copy + Owned>(
  history: port Mailbox<Id, Payment>,
  id_of: concurrent fn(Int) -> Id,
) {
  cores.each(producers + 1, core => if core == 0 {
    Results.add_round(draw_frames(history))
  } else {
    sync(history, core - 1, id_of)
    if Results.finish_producer() { history.close() }
  })
}

fn round_by_number() {
  with ByNumber = Mailbox<Int, Payment>.showing(List.filled_by(history_size, row => row), limits) {
    flood(ByNumber, row => row)
  }
}

fn round_by_text() {
  with ByText = Mailbox<Text, Payment>.showing(List.filled_by(history_size, text_id), limits) {
    flood(ByText, text_id)
  }
}

fn main() {
  [kind, count] = Env.args() else fail BadUsage {}
  rounds = count.to_int() else fail BadUsage {}
  if rounds < 1 or (kind != "int" and kind != "text") { fail BadUsage {} }

  with Results = Totals {} {
    start = FineClock.nanos()
    for _ in 0..rounds {
      if kind == "int" { round_by_number() } else { round_by_text() }
    }

    Console.print(Results.report(FineClock.nanos() - start))
  }
}
