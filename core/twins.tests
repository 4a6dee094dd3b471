// Compares a Reconciler with its plain version, the Model of model.tests.

import random
import ./helpers { demand_of, offer }
import ./limits { Limits, has_room }
import ./model { Model }
import ./pages { Refusal }
import ./plain { Cell, CellChange, Referee }
import ./plain_pages { CellPage, changes_of, draw_page, list_after, rejection_of_page }
import ./reconciler { Reconciler }

// A reconciler and its plain version, which are given the same calls and have to answer alike.
type Twins { rows: Reconciler<Int, Cell>, model: Model<Cell>, limits: Limits }

fn Twins.showing(ids: [Int], limits: Limits) -> Twins {
  Twins { rows: Reconciler<Int, Cell>.showing(ids), model: Model<Cell>.showing(ids), limits }
}

// Returns whether there was room. With `is_group`, even a single change is posted as a group.
fn Twins.offer(edit self, take group: List<CellChange>, is_group: Bool = false) -> Bool {
  (demand, pending) = (@model.demand_of(group), @model.pending())
  fits = has_room(@limits, pending, demand)
  was_posted = if is_group {
    surveyed = demand_of(edit @rows, group)
    expect surveyed == demand
    @rows.post_group(group, asked => has_room(@limits, pending, asked)) is none
  } else {
    offer(edit @rows, group, asked => asked == demand and fits)
  }

  expect was_posted == fits
  if fits { @model.post(group) }
  expect @rows.pending() == @model.pending()
  fits
}

// Returns whether there was room for a page, which stands for this group.
fn Twins.offer_page(edit self, page: CellPage, group: [CellChange]) -> Bool {
  (demand, pending) = (@model.demand_in(page.frames, group), @model.pending())
  fits = has_room(@limits, pending, demand)
  refused = @rows.post_page(page, asked => asked == demand and fits)
  if fits {
    expect refused is none
    @model.post_in(page.frames, group)
  } else {
    size = page.entries.size + group.count(change => change is :remove(_))
    expect refused == Refusal { page, rows: demand.rows, size }
  }

  expect @rows.pending() == @model.pending()
  fits
}

// The page for a re-sort of no rows is the whole list, as the reconciler reads it.
fn Twins.wanted_ids(edit self) -> List<Int> {
  @rows.page_to_sort([]).entries.map(entry => entry.id)
}

fn Twins.collect(edit self, budget: Size) {
  batch = @rows.collect(budget, 0)
  expect batch.edits == @model.collect(budget)
  expect batch.pending == @model.pending()
}

fn Twins.show_now(edit self, change: CellChange) {
  batch = @rows.show_now(change, 0)
  expect batch.edits == @model.show_now(change)
  expect batch.pending == @model.pending()
}

test "it gives the same demands and batches as its plain version" (seed: u64, has_taps: Bool) {
  var rng = random.new(seed)
  id_count = [3, 8, 40, 300][rng.below(4)]
  frame_chance = [0.003, 0.05, 0.4][rng.below(3)]
  ids = List.filled_by(rng.below(id_count), id => id)
  limits = Limits { max_pending: [5, 1000][rng.below(2)], max_tied: [3, 12, 1000][rng.below(3)] }

  var twins = Twins.showing(ids, limits)
  var referee = Referee { list: ids.map(id => Cell { id, version: 0 }) }
  for _ in 0..400 {
    group = referee.draw_group(edit rng, id_count)
    was_posted = twins.offer(group, is_group: rng.chance(0.5)) catch bad {
      expect referee.rejection_of(group) == bad
      false
    }

    if was_posted {
      referee.record_post(group)
      referee.unseen.clear()
    }

    if has_taps
        and referee.draw_group(edit rng, id_count) is [change]
        and referee.rejection_of([change]) is none {
      twins.show_now(change)
      referee.record_post([change])
    }

    if rng.chance(frame_chance) { twins.collect(rng.below(12)) }
  }

  twins.collect(id_count)
}

test "a page does what the changes that a plain version finds for it would" (seed: u64) {
  var rng = random.new(seed)
  id_count = [4, 10, 80][rng.below(3)]
  frame_chance = [0.02, 0.4][rng.below(2)]
  ids = List.filled_by(rng.below(id_count), id => id)
  limits = Limits { max_pending: [5, 1000][rng.below(2)], max_tied: [3, 1000][rng.below(2)] }

  var twins = Twins.showing(ids, limits)
  var referee = Referee { list: ids.map(id => Cell { id, version: 0 }) }
  for round in 1..=60 {
    group = referee.draw_group(edit rng, id_count)
    if referee.rejection_of(group) is none and twins.offer(group) { referee.record_post(group) }

    page = draw_page(edit rng, referee.list, id_count, version: -round)
    if rejection_of_page(referee.list, page) is some(flaw) {
      expect twins.offer_page(page, []) fails flaw
    } else if twins.offer_page(page, changes_of(referee.list, page)) {
      referee.list = list_after(referee.list, page)
    }

    expect twins.wanted_ids() == referee.list.map(cell => cell.id)
    if rng.chance(frame_chance) { twins.collect(rng.below(12)) }
  }

  twins.collect(id_count)
}

test "it gives the same batches as its plain version for a payment history" {
  var rng = random.new(1), recent = List.filled_by(100, id => id)
  limits = Limits { max_pending: 256, max_tied: 32 }
  var twins = Twins.showing(List.filled_by(1200, id => id), limits)
  for version in 0..2500 {
    (at, id) = (rng.below(recent.size), 2000 + 50 * version)
    cell = Cell { id, version }
    group: List<CellChange> = match version % 200 {
      0 => List.filled_by(50, n => :insert(id + n, cell, :last))
      1 => [:remove(100 + version / 200)]
      else => match rng.below(10) {
        0 => [:insert(id, cell, :first)]
        1 => [:insert(id, cell, :after(recent[at])), :remove(recent[at])]
        2 => [:move(rng.between(200, 699), :before(rng.between(700, 1199)))]
        else => [:update(recent[at], cell)]
      }
    }

    if group[0].id() == id { recent[at] = id }
    while not twins.offer(group) { twins.collect(32) }
  }

  while twins.rows.pending() > 0 { twins.collect(32) }
}

test "work that's put off changes no answer, however much of it there is" {
  ids = List.filled_by(300, id => id)
  var twins = Twins.showing(ids, Limits { max_pending: 300, max_tied: 1 })
  for round in 0..3 {
    for id in ids {
      change: CellChange = match round {
        0 => :move(id, :after((id * 7 + 1) % ids.size))
        1 => :remove(id)
        else => :insert(id, Cell { id, version: 1 }, if id == 0 { :last } else { :before(id / 2) })
      }

      expect twins.offer([change])
    }

    while twins.rows.pending() > 0 { twins.collect(32) }
  }
}
