// A post's cost should depend on its rows, and not on what else goes on in the mailbox. Each case
// here does the same work in an easy way and a hard way, and it panics if the hard way takes far
// more CPU time. test/costs.sh runs it.

import calm { BadPage, Change, Entry, Frames, Limits, Mailbox, Page }
import random
import tasks
import unix { Process }

const waits = 40
const chain_rows = 30_000
const long_list = 100_000
const small_pages = 5000

// The hard way takes up to about four times as long. Work that grows faster than its input takes
// tens or hundreds of times as long, at these sizes.
const most_ratio = 10

locked port History = Mailbox<Int, Int>

// Every task here is on one thread, so this counts them all, and no other process.
fn cpu_nanos<E>(work: fn() fails E) -> Int {
  start = Process.read_clock(:thread)
  work()
  Process.read_clock(:thread) - start
}

fn compare<E>(name: Str, run: fn(Bool) fails E) {
  compare_nanos(name, is_hard => cpu_nanos(() => run(is_hard)))
}

// The best of three runs counts, since the first may have to get its memory from the system.
fn compare_nanos<E>(name: Str, nanos: fn(Bool) -> Int fails E) {
  var ratio = 0
  for _ in 0..3 {
    ratio = nanos(true) / max(nanos(false), 1)
    if ratio < most_ratio { return }
  }

  Log.line("{name} took {ratio} times as long the hard way")
  panic("a post's cost grows faster than its rows")
}

// A group that comes while `backlog` rows are pending, in pairs. It adds `new_rows`, and updates
// the `shared` pending rows from `first_shared` on. Before each frame, another producer takes back
// `cancels` of the pending rows that come after those.
data Wait {
  limits: Limits,
  backlog: Size,
  new_rows: Size,
  first_shared: Size,
  shared: Size,
  repeats: Size,
  budget: Size,
  cancels: Size,
}

fn draw_wait(edit rng: random.Rng) -> Wait {
  backlog = 2 * rng.between(1000, 3000)
  shared = [0, 1, rng.below(backlog)][rng.below(3)]
  Wait {
    limits: Limits { max_pending: [backlog, 100 * backlog][rng.below(2)], max_tied: 16 },
    backlog,
    new_rows: rng.between(1000, 10_000),
    first_shared: [0, rng.below(backlog - shared), backlog - shared][rng.below(3)],
    shared,
    repeats: [0, rng.below(10_000)][rng.below(2)],
    budget: rng.between(1, 16),
    cancels: [0, rng.between(1, 4)][rng.below(2)],
  }
}

fn let_others_run() { _ = tasks.sleep(0s) }

// The easy way is to post the group once the backlog has gone.
fn run_wait(wait: Wait, is_hard: Bool) {
  var group = List.filled_by(wait.new_rows, n => Change<Int, Int>.insert(-1 - n, 0, :last))
  for n in 0..wait.shared { group.push(:update(wait.first_shared + n, 1)) }
  for n in 0..wait.repeats { group.push(:update(-1, n)) }

  with History = Mailbox<Int, Int>.new(wait.limits) {
    for id in 0..wait.backlog by 2 {
      calm.post_group(History, [:insert(id, 0, :last), :insert(id + 1, 0, :last)])
    }

    _ = tasks.all(
      () => if is_hard { calm.post_group(History, group) },
      () => {
        // The backlog's rows from `start` to `end` are still pending.
        var start = 0, end = wait.backlog
        while start < end {
          for _ in 0..min(wait.cancels, end - max(start, wait.first_shared + wait.shared)) {
            let_others_run()
            end -= 1
            calm.post(History, :remove(end))
          }

          let_others_run()
          start += History.collect(wait.budget, 0).edits.size
        }
      },
    )

    if not is_hard { calm.post_group(History, group) }
    while History.pending() > 0 { _ = History.collect(wait.budget, 0) }
  }
}

type Direction = oldest_first | newest_first | outward | shuffled

// Groups tie each pending row to the one that's `stride` before it, in some order. If they remove
// that one, no more than two rows are ever tied together, but the bundle keeps a trace of each.
data Chain { direction: Direction, stride: Size, removes: Bool }

// The easy way is to post each change by itself.
fn run_chain(chain: Chain, is_hard: Bool) {
  var ids = List.filled_by(chain_rows, id => id), rng = random.new(1)
  match chain.direction {
    :oldest_first => {}
    :newest_first => ids.reverse()
    :outward => ids.sort_by_int(id => (id - chain_rows / 2).abs())
    :shuffled => rng.shuffle(edit ids)
  }

  limits = Limits { max_pending: chain_rows, max_tied: if chain.removes { 2 } else { chain_rows } }
  with History = Mailbox<Int, Int>.new(limits) {
    for id in 0..chain_rows { calm.post(History, :insert(id, 0, :last)) }
    for n in chain.stride..chain_rows {
      earlier = ids[n - chain.stride]
      group: List<Change<Int, Int>> = [
        :update(ids[n], 1),
        if chain.removes { :remove(earlier) } else { :update(earlier, 2) },
      ]
      if is_hard {
        calm.post_group(History, group)
      } else {
        for change in group { calm.post(History, change) }
      }
    }

    while History.pending() > 0 { _ = History.collect(16, 0) }
  }
}

fn whole_page(ids: [Int], value: Int?, frames: Frames) -> Page<Int, Int> {
  Page { start: :first, end: :last, entries: ids.map(id => Entry<Int, Int> { id, value }), frames }
}

// What has become of the rest of a list, whose first rows are then replaced over and over.
type Rest = untouched | removed | reversed | moved_away

// The easy way has a short list. Only the pages are timed, and each comes with one that's backward.
fn time_small_pages(rest: Rest, is_hard: Bool) -> Int {
  ids = List.filled_by(if is_hard { long_list } else { 20 }, id => id)
  limits = Limits { max_pending: 2 * long_list, max_tied: 16 }
  with History = Mailbox<Int, Int>.showing(ids, limits) {
    last = ids.size - 1
    match rest {
      :untouched => {}
      :removed => calm.post_page(History, whole_page([0, last], none, :spread))
      :reversed => calm.post_page(History, whole_page(ids.reversed(), none, :spread))
      :moved_away => for id in 1..last { calm.post(History, :move(id, :last)) }
    }

    end: calm.Place<Int> = :before(if rest is :untouched { 1 } else { last })
    cpu_nanos(
      () => for n in 1..=small_pages {
        calm.post_page(History, Page { ..whole_page([-2 * n, -2 * n - 1], 0, :spread), end })
        calm.post_page(History, Page {
          ..whole_page([], none, :spread),
          start: :after(last),
          end: :first,
        }) catch BadPage.end_before_start {}
      }
    )
  }
}

// The easy way is to shuffle the list by a hundred pages, each for its own stretch.
fn run_shuffle(frames: Frames, is_hard: Bool) {
  var ids = List.filled_by(long_list, id => id), rng = random.new(1)
  size = if is_hard { long_list } else { long_list / 100 }
  with History = Mailbox<Int, Int>.showing(ids, Limits { max_pending: long_list, max_tied: 16 }) {
    for first in 0..long_list by size {
      rng.shuffle(edit ids[first..][..size])
      page = whole_page(ids[first..][..size], none, frames)
      calm.post_page(History, Page { ..page, start: :before(first), end: :after(first + size - 1) })
    }
  }
}

// A page that comes while the list's first rows are pending, in pairs. It keeps some of the rows,
// and updates the last of the pending ones and the `updates` that follow it.
data PageWait { max_pending: Size, kept: Size, updates: Size, frames: Frames }

// The easy way is to post the page once the backlog has gone.
fn run_page_wait(wait: PageWait, is_hard: Bool) {
  (ids, backlog) = (List.filled_by(20_000, id => id), 2000)
  var page = whole_page(ids[..wait.kept], none, wait.frames)
  for edit entry in page.entries {
    if backlog - 1 <= entry.id < backlog + wait.updates { entry.value = 1 }
  }

  with History =
      Mailbox<Int, Int>.showing(ids, Limits { max_pending: wait.max_pending, max_tied: 2 }) {
    for id in 0..backlog by 2 {
      calm.post_group(History, [:update(id, 0), :update(id + 1, 0)])
    }

    _ = tasks.all(
      () => if is_hard { calm.post_page(History, page) },
      () => for _ in 0..backlog / 2 {
        let_others_run()
        _ = History.collect(2, 0)
      },
    )

    if not is_hard { calm.post_page(History, page) }
  }
}

fn compare_pages() {
  for rest in Rest.all {
    compare_nanos("pages beside rows that are {rest}", is_hard => time_small_pages(rest, is_hard))
  }

  for frames in Frames.all {
    compare("a shuffle that's {frames}", is_hard => run_shuffle(frames, is_hard))
    for max_pending in [2000, 100_000] {
      for (kept, updates) in [(0, 0), (20_000, 1), (20_000, 200), (20_000, 10_000)] {
        wait = PageWait { max_pending, kept, updates, frames }
        compare("{wait}", is_hard => run_page_wait(wait, is_hard))
      }
    }
  }
}

// The easy way has a short backlog. Only the taps are timed, with the posts that keep it full.
fn time_taps(is_pending: Bool, is_hard: Bool) -> Int {
  backlog = if is_hard { long_list } else { 20 }
  ids = List.filled_by(backlog + 1, id => id)
  with History = Mailbox<Int, Int>.showing(ids, Limits { max_pending: backlog, max_tied: 16 }) {
    for id in 0..backlog { calm.post(History, :move(id, :last)) }
    cpu_nanos(
      () => for n in 0..long_list {
        id = if is_pending { backlog - 1 - n % backlog } else { backlog }
        _ = History.show_now(:move(id, :first), 0)
        if is_pending { calm.post(History, :move(id, :last)) }
      }
    )
  }
}

// How a list's rows come back, once each has been replaced by a new one. Those that are `overtaken`
// come back above all of the new rows and a shown one, so they can't keep their places.
type Refill = downward | upward | shuffled | before_new_rows | after_new_rows | overtaken

fn time_refill(refill: Refill, size: Size) -> Int {
  var ids = List.filled_by(size, id => id), rng = random.new(1)
  limits = Limits { max_pending: 2 * size, max_tied: 16 }
  with History = Mailbox<Int, Int>.showing([-1] + ids, limits) {
    for id in ids {
      place: calm.Place<Int> = if refill is :overtaken { :before(-1) } else { :after(id) }
      calm.post(History, :insert(size + id, 0, place))
      calm.post(History, :remove(id))
    }

    if refill is :upward | :after_new_rows { ids.reverse() }
    if refill is :shuffled { rng.shuffle(edit ids) }
    cpu_nanos(
      () => for id in ids {
        calm.post(History, :insert(id, 0, match refill {
          :downward | :upward | :shuffled => :after(size + id)
          :before_new_rows | :overtaken => :before(size)
          :after_new_rows => :after(2 * size - 1)
        }))
      }
    )
  }
}

// The easy way is to refill a hundred short lists.
fn time_refills(refill: Refill, is_hard: Bool) -> Int {
  lists = if is_hard { 1 } else { 100 }
  List.filled_by(lists, _ => time_refill(refill, chain_rows / lists)).sum()
}

// One group that changes every row of a long list, or adds as many, from one end or at random.
type Bulk = inserts | moves | removals | mixed
type Reach = top | bottom | anywhere

// The easy part is to post and collect the group, and the hard part is to apply its batch.
fn time_batch(bulk: Bulk, reach: Reach, is_hard: Bool) -> Int {
  var ids = List.filled_by(long_list, id => id), rng = random.new(1)
  var rows = ids.map(id => "{id}")
  var mailbox = Mailbox<Int, Text>.showing(ids, Limits { max_pending: 16, max_tied: 16 })
  if reach is :bottom { ids.reverse() }
  if reach is :anywhere { rng.shuffle(edit ids) }

  group: List<Change<Int, Text>> = ids.map(id => {
    match if bulk is :mixed { Bulk.all[id % 3] } else { bulk } {
      :inserts => :insert(-1 - id, "new", :before(id))
      :moves => :move(id, if reach is :top { :last } else { :first })
      else => :remove(id)
    }
  })

  start = Process.read_clock(:thread)
  if mailbox.try_post(group) is :full(_) { panic("nothing was pending") }
  batch = mailbox.collect(16, 0)
  collected = Process.read_clock(:thread)
  if not is_hard { return collected - start }

  calm.apply_edits(take batch.edits, edit rows)
  Process.read_clock(:thread) - collected
}

fn main() {
  for bulk in Bulk.all {
    for reach in Reach.all {
      compare_nanos("applying {bulk} at {reach}", is_hard => time_batch(bulk, reach, is_hard))
    }
  }

  for refill in Refill.all {
    compare_nanos("a refill that's {refill}", is_hard => time_refills(refill, is_hard))
  }

  compare_pages()
  compare_nanos("taps on pending rows", is_hard => time_taps(true, is_hard))
  compare_nanos("taps on another row", is_hard => time_taps(false, is_hard))

  var rng = random.new(1)
  for _ in 0..waits {
    wait = draw_wait(edit rng)
    compare("{wait}", is_hard => run_wait(wait, is_hard))
  }

  for direction in Direction.all {
    for stride in 1..=3 {
      for removes in [false, true] {
        chain = Chain { direction, stride, removes }
        compare("{chain}", is_hard => run_chain(chain, is_hard))
      }
    }
  }
}
