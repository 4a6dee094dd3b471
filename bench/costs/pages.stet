// A page's cost should depend on its own rows, and not on the rest of the list or on a wait.

import calm { BadPage, Entry, Frames, Limits, Mailbox, Page }
import random
import tasks
import ./measure { History, compare, compare_nanos, cpu_nanos, yield_to_others }

const long_list = 100_000
const small_pages = 5000

pub fn compare_all() {
  for rest in Rest.all {
    compare_nanos("pages beside rows that are {rest}", is_hard => time_small_pages(rest, is_hard))
  }

  for frames in Frames.all {
    compare("a shuffle that's {frames}", is_hard => run_shuffle(frames, is_hard))
    for max_pending in [2000, 100_000] {
      for (kept, updates) in [(0, 0), (20_000, 1), (20_000, 200), (20_000, 10_000)] {
        wait = PageWait { max_pending, kept, updates, frames }
        compare("{wait}", is_hard => run_page_wait(wait, is_hard))
      }
    }
  }
}

fn whole_page(ids: [Int], value: Int?, frames: Frames) -> Page<Int, Int> {
  Page { start: :first, end: :last, entries: ids.map(id => Entry<Int, Int> { id, value }), frames }
}

// What has become of the rest of a list, whose first rows are then replaced over and over.
type Rest = untouched | removed | reversed | moved_away

// The easy way has a short list. Only the pages are timed, and each comes with one that's backward.
fn time_small_pages(rest: Rest, is_hard: Bool) -> Int {
  ids = List.filled_by(if is_hard { long_list } else { 20 }, id => id)
  limits = Limits { max_pending: 2 * long_list, max_tied: 16 }
  with History = Mailbox<Int, Int>.showing(ids, limits) {
    last = ids.size - 1
    match rest {
      :untouched => {}
      :removed => calm.post_page(History, whole_page([0, last], none, :spread))
      :reversed => calm.post_page(History, whole_page(ids.reversed(), none, :spread))
      :moved_away => for id in 1..last { calm.post(History, :move(id, :last)) }
    }

    end: calm.Place<Int> = :before(if rest is :untouched { 1 } else { last })
    cpu_nanos(
      () => for n in 1..=small_pages {
        calm.post_page(History, Page { ..whole_page([-2 * n, -2 * n - 1], 0, :spread), end })
        calm.post_page(History, Page {
          ..whole_page([], none, :spread),
          start: :after(last),
          end: :first,
        }) catch BadPage.end_before_start {}
      }
    )
  }
}

// The easy way is to shuffle the list by a hundred pages, each for its own stretch.
fn run_shuffle(frames: Frames, is_hard: Bool) {
  var ids = List.filled_by(long_list, id => id), rng = random.new(1)
  size = if is_hard { long_list } else { long_list / 100 }
  with History = Mailbox<Int, Int>.showing(ids, Limits { max_pending: long_list, max_tied: 16 }) {
    for first in 0..long_list by size {
      rng.shuffle(edit ids[first..][..size])
      page = whole_page(ids[first..][..size], none, frames)
      calm.post_page(History, Page { ..page, start: :before(first), end: :after(first + size - 1) })
    }
  }
}

// A page that comes while the list's first rows are pending, in pairs. It keeps some of the rows,
// and updates the last of the pending ones and the `updates` that follow it.
data PageWait { max_pending: Size, kept: Size, updates: Size, frames: Frames }

// The easy way is to post the page once the backlog has gone.
fn run_page_wait(wait: PageWait, is_hard: Bool) {
  (ids, backlog) = (List.filled_by(20_000, id => id), 2000)
  var page = whole_page(ids[..wait.kept], none, wait.frames)
  for edit entry in page.entries {
    if backlog - 1 <= entry.id < backlog + wait.updates { entry.value = 1 }
  }

  with History =
      Mailbox<Int, Int>.showing(ids, Limits { max_pending: wait.max_pending, max_tied: 2 }) {
    for id in 0..backlog by 2 {
      calm.post_group(History, [:update(id, 0), :update(id + 1, 0)])
    }

    _ = tasks.all(
      () => if is_hard { calm.post_page(History, page) },
      () => for _ in 0..backlog / 2 {
        yield_to_others()
        _ = History.collect(2, 0)
      },
    )

    if not is_hard { calm.post_page(History, page) }
  }
}
