// Compares the mailbox with a plain line of producers. One call starts in each second, on a task of
// its own, and the two have to agree on how and when each call ends.

import calm { BadChange, BadPage, BadTop, Closed, Edit, Entry, Frames, Limits, Mailbox, Page }
import random
import tasks { CancelReason }
import ../core/model { Model }
import ../core/plain { Cell, CellChange, Referee }
import ../core/plain_pages {
  CellPage, changes_of, draw_page, first_repeat, list_sorted, rejection_of_page,
}

const ids = 8

locked port Screen = Mailbox<Int, Cell>

type Post = group(List<CellChange>) | page(CellPage) | sort(List<Int>)
type Call = post(Post) | try_post(Post) | show_now(CellChange) | collect(Size) | close

type Outcome =
  | posted
  | full
  | rejected(BadChange)
  | rejected_page(BadPage)
  | collected(List<Edit<Cell>>)
  | closed

data Ending { second: Int, outcome: Outcome }

// `refused_at` is how many rows were pending when it was last checked as the first in line.
data Waiter { call: Int, post: Post, refused_at: Int? }

// `endings` has one for each call so far, or none if that call is still in `line`.
type PlainMailbox {
  limits: Limits,
  referee: Referee = Referee {},
  model: Model<Cell> = Model<Cell>.showing([]),
  line: List<Waiter> = [],
  endings: List<Ending?> = [],
}

// The rules for waiting, as NOTES.md and README.md word them.
fn PlainMailbox.must_wait(
  self,
  group: [CellChange],
  frames: Frames,
  is_behind_others: Bool,
) -> Bool {
  (demand, pending) = (@model.demand_of(group), @model.pending())
  if demand.new_rows > 0 {
    if is_behind_others { return true }
    if pending > 0 and pending + demand.new_rows > @limits.max_pending { return true }
  }

  tied = demand.new_rows + demand.joined_rows
  frames is :together
    and tied > @limits.max_tied
    and tied > demand.rows
    and tied > demand.largest_bundle
}

fn PlainMailbox.offer(edit self, post: Post, is_behind_others: Bool) -> Outcome {
  (group, frames) = match post {
    :group(changes) => (copy changes, Frames.together)
    :page(page) => {
      if rejection_of_page(@referee.list, page) is some(bad) { return :rejected_page(bad) }
      (changes_of(@referee.list, page), page.frames)
    }
    :sort(order) => {
      if first_repeat(order) is some(index) { return :rejected_page(:duplicate_row(index)) }

      entries = list_sorted(@referee.list, order).map(cell => Entry<Int, Cell> { id: cell.id })
      page = Page { start: :first, end: :last, entries, frames: :together }
      return @offer(:page(page), is_behind_others)
    }
  }

  if @referee.rejection_of(group) is some(bad) { return :rejected(bad) }
  if @must_wait(group, frames, is_behind_others) { return :full }

  @referee.record_post(group)
  if post is :page(_) { @model.post_in(frames, group) } else { @model.post(group) }
  :posted
}

fn PlainMailbox.show_now(edit self, change: CellChange) -> Outcome {
  if @referee.rejection_of([change]) is some(bad) { return :rejected(bad) }

  @referee.record_post([change])
  :collected(@model.show_now(change))
}

fn PlainMailbox.start(edit self, call: Call) {
  (second, before) = (@endings.size, @model.pending())
  outcome: Outcome = match call {
    :post(post) | :try_post(post) => @offer(post, is_behind_others: not @line.is_empty())
    :show_now(change) => @show_now(change)
    :collect(budget) => :collected(@model.collect(budget))
    :close => :closed
  }

  if call is :post(post) and outcome is :full {
    refused_at = if @line.is_empty() { some(before) } else { none }
    @line.push(Waiter { call: second, post, refused_at })
    @endings.push(none)
  } else {
    @endings.push(Ending { second, outcome })
  }

  if call is :close {
    for waiter in @line { @endings[waiter.call] = Ending { second, outcome: :closed } }
  } else if @model.pending() < before {
    @serve_line(second)
  }
}

fn PlainMailbox.serve_line(edit self, second: Int) {
  while not @line.is_empty() {
    // No page here is large.
    size = if @line[0].post is :group(changes) { changes.size } else { 0 }
    pending = @model.pending()
    if size > 256 and pending > 0 and @line[0].refused_at is some(then) and then - pending < size {
      return
    }

    outcome = @offer(@line[0].post, is_behind_others: false)
    if outcome is :full {
      @line[0].refused_at = pending
      return
    }

    served = @line.remove(0)
    @endings[served.call] = Ending { second, outcome }
  }
}

fn outcome_of(call: Call) -> Outcome {
  match call {
    :post(:group([change])) => calm.post(Screen, change)
    :post(:group(group)) => calm.post_group(Screen, group)
    :post(:page(page)) => calm.post_page(Screen, page)
    :post(:sort(order)) => calm.post_sort(Screen, order)
    :try_post(:sort(order)) => if Screen.try_post_sort(order) is :full { return :full }
    :try_post(:page(page)) => if Screen.try_post_page(page) is :full(returned) {
      expect returned == page
      return :full
    }
    :try_post(:group(group)) => if Screen.try_post(group) is :full(returned) {
      expect returned == group
      return :full
    }
    :show_now(change) => return :collected(Screen.show_now(change, 0).edits)
    :collect(budget) => return :collected(Screen.collect(budget, 0).edits)
    :close => {
      Screen.close()
      return :closed
    }
  }

  :posted
}

// Some groups are padded to just under or over the size that counts as large.
fn draw_waiting_group(edit referee: Referee, edit rng: random.Rng) -> List<CellChange> {
  var group = referee.draw_group(edit rng, ids)
  if rng.chance(0.2) and group.last() is some(:insert(id, cell, _) | :update(id, cell)) {
    group.grow_to(rng.between(256, 257), :update(id, cell))
  }

  group
}

test "every call ends just when and how it would with a plain line" (
  seed: u64,
  has_pages: Bool,
  has_taps: Bool,
) {
  var rng = random.new(seed)
  limits = Limits { max_pending: rng.below(ids), max_tied: rng.below(ids) }
  var plain = PlainMailbox { limits }, calls = List<Call>()
  for second in 0..=60 {
    call: Call = match rng.below(if has_pages { 16 } else { 10 }) {
      _ if second == 60 => :close
      2 | 8 | 9 if has_taps and plain.referee.draw_group(edit rng, ids) is [change] =>
        :show_now(change)
      0..=2 => :collect(rng.below(5))
      3..=5 => :post(:group(draw_waiting_group(edit plain.referee, edit rng)))
      6..=9 => :try_post(:group(plain.referee.draw_group(edit rng, ids)))
      10 | 11 => :post(:page(draw_page(edit rng, plain.referee.list, ids, version: -second)))
      14 => :post(:sort(List.filled_by(rng.below(5), _ => rng.below(ids))))
      15 => :try_post(:sort(List.filled_by(rng.below(5), _ => rng.below(ids))))
      else => :try_post(:page(draw_page(edit rng, plain.referee.list, ids, version: -second)))
    }

    plain.start(call)
    calls.push(call)
  }

  with Screen = Mailbox<Int, Cell>.new(limits) {
    start = Clock.monotonic()
    endings = tasks.map_index(calls.size, max_tasks: calls.size, index => {
      _ = tasks.sleep(1s * index)
      outcome = outcome_of(calls[index]) catch failure {
        match failure {
          BadChange(bad) => :rejected(bad)
          BadPage(bad) => :rejected_page(bad)
          Closed(_) => :closed
          BadTop(_) | CancelReason(_) => panic("the top is 0, and nothing is canceled")
        }
      }

      some(Ending { second: (Clock.monotonic() - start).seconds(), outcome })
    })

    expect endings == plain.endings
  }
}
