// Rows that are posted back where they're shown.

import calm { Batch, Change, Entry, Frames, Page, Place }
import random
import ../core/plain { Cell, Referee }
import ../core/plain_pages { changes_of, draw_page, list_after, rejection_of_page }
import ./helpers { History, fresh, history, letters, numbers }
import ./reader { Counts, reader_of }

const a = Int('a')
const b = Int('b')
const c = Int('c')
const n = Int('n')

fn post_whole(ids: [Int], frames: Frames = :spread) {
  entries = ids.map(id => Entry { id, value: some(fresh(id)) })
  calm.post_page(History, Page { start: :first, end: :last, entries, frames })
}

test "emptying and refilling a list moves no row" with History = history(numbers(1000)) {
  has_tap = each(true, false)
  var reader = reader_of(numbers(1000), top: 500)
  calm.post(History, :update(900, fresh(900)))
  post_whole([])
  post_whole([-1] + numbers(1000))
  if has_tap {
    expect reader.tap(History, :update(505, fresh(505)))
      == Batch<Cell> { edits: [:update(505, fresh(505))], scroll_by: 0, pending: 1000 }
    reader.counts = Counts {}
  }

  reader.draw_all(History)
  expect reader.counts == Counts { inserts: 1, updates: if has_tap { 999 } else { 1000 } }
  expect reader.ids() == [-1] + numbers(1000) and reader.tops == [500] and reader.top == 501
}

test "rows that are moved away and back get no edit" with History = history(letters("abcdefgh")) {
  var reader = reader_of(letters("abcdefgh"), top: 4)
  moves: List<Change<Int, Cell>> = [
    :move(c, :last),
    :move(b, :last),
    :move(b, :after(a)),
    :move(c, :after(b)),
  ]
  for change in moves { calm.post(History, change) }
  reader.draw_all(History, budget: 1)
  expect reader.counts == Counts {}
}

test "a tap beside a row that was moved in place gets no edit"
    with History = history(letters("abcdefgh")) {
  calm.post(History, :move(b, :after(a)))
  batch = History.show_now(:move(c, :after(b)), 4)
  expect batch.edits.is_empty() and batch.scroll_by == 0
}

test "a tap beside a row that was inserted again goes where that's shown"
    with History = history(letters("abcdefgh")) {
  calm.post(History, :remove(b))
  calm.post(History, :insert(b, fresh(b), :after(a)))
  expect History.show_now(:insert(n, fresh(n), :after(b)), 4)
    == Batch<Cell> { edits: [:insert(2, fresh(n))], scroll_by: 1, pending: 1 }
  expect History.collect(16, 5).edits == [:update(1, fresh(b))]
}

// Knows only the two lists, and which rows may be `waiting` to move or appear. No other may move.
type Watcher { referee: Referee, waiting: Set<Int> = Set() }

fn Watcher.record_post(edit self, change: Change<Int, Cell>) {
  @referee.record_post([change])
  if change is :insert(id, _, _) | :move(id, _) {
    @waiting.add(id)
    @excuse_if_in_place(id)
  }
}

// A page's rows have the neighbors that the whole page leaves them.
fn Watcher.record_page(edit self, page: Page<Int, Cell>) {
  arrivals = changes_of(@referee.list, page)
    .filter(change => change is :insert(_, _, _) | :move(_, _))
    .map(change => change.id())
  @referee.list = list_after(@referee.list, page)
  @waiting.extend(arrivals)
  for id in arrivals { @excuse_if_in_place(id) }
}

fn Watcher.excuse_if_in_place(edit self, id: Int) {
  (wanted, shown) = (@referee.list.map(row => row.id), @referee.screen.map(row => row.id))
  at = wanted.find(id) else panic("it was just placed")
  seat = shown.find(id) else return
  if wanted.get(at - 1) is some(above) and (@waiting.has(above) or shown[seat..].has(above)) {
    return
  }

  if wanted.get(at + 1) is some(below) and (@waiting.has(below) or shown[..seat].has(below)) {
    return
  }

  @waiting.swap_remove(id)
}

fn Watcher.record_batch(edit self, batch: Batch<Cell>) {
  for next in batch.edits {
    if next is :insert(_, row) { @waiting.swap_remove(row.id) }
    if next is :move(from, _, _) {
      id = @referee.screen[from].id
      expect @waiting.has(id)
      @waiting.swap_remove(id)
    }

    next.apply_to(edit @referee.screen)
  }

  if batch.pending == 0 { @waiting.clear() }
}

test "no frame or tap moves a row that was posted back where it's shown" (seed: u64) {
  var rng = random.new(seed)
  id_count = rng.between(3, 9)
  rows = reader_of(numbers(id_count)).rows
  var watcher = Watcher { referee: Referee { list: rows, screen: rows } }
  with History = history(numbers(id_count), max_tied: 99) {
    for round in 1..=200 {
      page = draw_page(edit rng, watcher.referee.list, id_count, version: -round)
      group = watcher.referee.draw_group(edit rng, id_count)
      if rng.chance(0.3) and rejection_of_page(watcher.referee.list, page) is none {
        calm.post_page(History, page)
        watcher.record_page(page)
      } else if watcher.referee.rejection_of(group) is none {
        for change in group { watcher.record_post(change) }
        if rng.chance(0.3) and group is [change] {
          watcher.record_batch(History.show_now(change, 0))
        } else {
          calm.post_group(History, group)
        }
      }

      if rng.chance(0.4) { watcher.record_batch(History.collect(rng.between(1, 9), 0)) }
    }
  }
}

// Inserts these rows into an empty list, from the top, from the bottom or at random, and names each
// place in any of the ways that it can be named.
fn draw_refill(edit rng: random.Rng, ids: [Int]) -> List<Change<Int, Cell>> {
  var order = numbers(ids.size), wanted = List<Int>()
  if rng.chance(0.5) { order.reverse() }
  if rng.chance(0.3) { rng.shuffle(edit order) }

  order.map(index => {
    at = wanted.count(other => other < index)
    place: Place<Int> = if rng.chance(0.5) {
      if at == 0 { :first } else { :after(ids[wanted[at - 1]]) }
    } else {
      if at == wanted.size { :last } else { :before(ids[wanted[at]]) }
    }

    wanted.insert(at, index)
    :insert(ids[index], fresh(ids[index]), place)
  })
}

test "however a list is refilled in the same order, and with whatever new rows, none moves" (
  seed: u64,
) {
  var rng = random.new(seed)
  shown = numbers(rng.between(1, 80))
  var reader = reader_of(shown, top: rng.below(shown.size))
  var ids = shown.filter(id => id == reader.top or rng.chance(0.9))
  for id in 1..rng.between(1, 80) { ids.insert(rng.between(0, ids.size), -id) }

  top_id = reader.top
  with History = history(shown, max_tied: 999) {
    if rng.chance(0.5) { calm.post(History, :update(rng.below(shown.size), fresh(0))) }
    post_whole([], Frames.all[rng.below(2)])
    refill = draw_refill(edit rng, ids)
    match rng.below(3) {
      0 => post_whole(ids, Frames.all[rng.below(2)])
      1 => calm.post_group(History, refill)
      else => for change in refill { calm.post(History, change) }
    }

    while History.pending() > 0 {
      id = ids[rng.below(ids.size)]
      _ = reader.tap(History, :update(id, fresh(id)))
      _ = reader.draw(History, budget: rng.between(1, 4))
    }
  }

  expect reader.ids() == ids and reader.counts.moves == 0 and reader.tops == [top_id]
}

// Replaces each hold by a payment with a negative id, and checks the top after every frame. The
// page `has_values` for the other rows too, or else only their ids.
fn settle_holds(size: Size, top: Size, holds: Set<Int>, has_values: Bool, budget: fn() -> Size) {
  var reader = reader_of(numbers(size), top)
  ids = numbers(size).map(id => if holds.has(id) { -1 - id } else { id })
  with History = history(numbers(size)) {
    entries = ids.map(id => Entry<Int, Cell> {
      id,
      value: if has_values or id < 0 { fresh(id) } else { none },
    })

    calm.post_page(History, Page { start: :first, end: :last, entries, frames: :spread })
    while History.pending() > 0 {
      _ = reader.draw(History, budget())
      expect reader.rows[reader.top].id == top or reader.rows[reader.top].id == ids[top]
    }
  }

  expect reader.ids() == ids and reader.top == top
}

test "a payment is on top though its hold leaves in the next frame" {
  settle_holds(size: 1000, top: 15, holds: Set.of([15]), has_values: true, budget: () => 16)
}

test "the screen doesn't jump as a run of holds settles a row at a time" {
  settle_holds(
    size: 1000,
    top: 500,
    holds: Set.of(numbers(800)[400..]),
    has_values: true,
    budget: () => 1,
  )
}

test "a spread page that replaces any rows one for one keeps the top, at any budgets" (seed: u64) {
  var rng = random.new(seed)
  (size, share) = (rng.between(1, 40), [0.1, 0.6, 1.0][rng.below(3)])
  holds = Set.of(numbers(size).filter(_ => rng.chance(share)))
  (top, most) = (rng.below(size), rng.between(1, 20))
  settle_holds(size, top, holds, has_values: rng.chance(0.5), budget: () => rng.between(1, most))
}
