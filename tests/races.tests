// Several producers and an interface thread use one mailbox at the same time, in many orders.

import calm { Change, Entry, Frames, Limits, Mailbox, Page }
import cores
import random
import tasks

const producers = 3
const payments_each = 8
const budget = 4
const limits = Limits { max_pending: 5, max_tied: budget }

// Every producer's groups change the status row, so they all get tied to one another.
type RowId = status | total(Int) | payment(Int, Int)

data Row { id: RowId, amount: Int }

locked port Screen = Mailbox<RowId, Row>

fn inserting(id: RowId, amount: Int, place: calm.Place<RowId>) -> Change<RowId, Row> {
  :insert(id, Row { id, amount }, place)
}

fn updating(id: RowId, amount: Int) -> Change<RowId, Row> { :update(id, Row { id, amount }) }

// Posts until the group is taken. If a post that timed out had been taken, the next try would be
// rejected, and if one that returned hadn't, the final list would be wrong.
fn post_impatiently(group: [Change<RowId, Row>]) {
  loop {
    tasks.limit_waits(20ms, () => calm.post_group(Screen, copy group)) catch tasks.CancelReason(_) {
      continue
    }

    return
  }
}

// Adds payments below a total, newest first. It takes back every third, and sends the first to the
// top at the end.
fn produce(owner: Int) {
  calm.post(Screen, inserting(:total(owner), 0, :last))
  var total = 0
  for n in 1..=payments_each {
    total += n
    post_impatiently([
      inserting(:payment(owner, n), n, :after(:total(owner))),
      updating(:total(owner), total),
      updating(:status, owner),
    ])

    if n % 3 == 0 {
      total -= n
      post_impatiently([:remove(:payment(owner, n)), updating(:total(owner), total)])
    }
  }

  calm.post(Screen, :move(:payment(owner, 1), :after(:total(owner))))
  calm.post(Screen, updating(:payment(owner, 1), 1))
}

fn payments_of(screen: [Row], owner: Int) -> List<Int> {
  screen.filter(row => row.id is :payment(other, _) and other == owner).map(row => row.amount)
}

fn adds_up(screen: [Row], owner: Int) -> Bool {
  total = screen.first_where(row => row.id == :total(owner))?.amount else 0
  total == payments_of(screen, owner).sum()
}

// Changes the status row, which is often tied to payments and totals that are still pending.
fn tap(edit screen: List<Row>, amount: Int) {
  for next in Screen.show_now(updating(:status, amount), 0).edits { next.apply_to(edit screen) }
  expect screen[0] == Row { id: :status, amount }
  for owner in 0..producers { expect adds_up(screen, owner) }
}

fn draw_frames(has_taps: Bool) {
  var screen = List<Row>()
  for frame in 0..200 {
    _ = tasks.sleep(16ms)
    if has_taps and frame % 3 == 0 { tap(edit screen, -frame) }
    expect Screen.pending() <= limits.max_pending

    batch = Screen.collect(budget, 0)
    expect batch.edits.size <= budget
    for next in batch.edits { next.apply_to(edit screen) }
    for owner in 0..producers { expect adds_up(screen, owner) }
  }

  expect screen.size == 1 + producers * 7
  for owner in 0..producers { expect payments_of(screen, owner) == [1, 8, 7, 5, 4, 2] }
}

test "every frame adds up, and the last has all that was posted"
    with Screen = Mailbox<RowId, Row>.new(limits) {
  has_taps = each(false, true)
  calm.post(Screen, inserting(:status, 0, :first))
  simulate(only: [], () => cores.each(producers + 1, core => if core == producers {
    draw_frames(has_taps)
  } else {
    produce(core)
  }))
}

// Posts one fresh page after another for the rows between an owner's total and the next, and ends
// with payments 1 to 4. A page that's posted together brings its total up to date.
fn produce_pages(owner: Int, frames: Frames) {
  var rng = random.new(u64(owner)), wanted = List<Int>()
  for round in reverse 0..6 {
    var amounts = List.filled_by(payments_each, n => n + 1)
    if round > 0 { rng.shuffle(edit amounts) }
    amounts.truncate(4)

    total = Row { id: :total(owner), amount: amounts.sum() }
    entries = [Entry<RowId, Row> { id: total.id, value: total }] + amounts.map(amount => {
      id = RowId.payment(owner, amount)
      Entry<RowId, Row> { id, value: if wanted.has(amount) { none } else { Row { id, amount } } }
    })

    page = Page { start: :before(total.id), end: :before(:total(owner + 1)), entries, frames }
    loop {
      tasks.limit_waits(20ms, () => calm.post_page(Screen, page)) catch tasks.CancelReason(_) {
        continue
      }

      break
    }

    wanted = amounts
  }
}

// Only producer 0 spreads its pages, and so may be seen partway through one.
fn draw_paged_frames() {
  var screen = List<Row>()
  for _ in 0..200 {
    _ = tasks.sleep(16ms)
    for next in Screen.collect(budget, 0).edits { next.apply_to(edit screen) }
    for owner in 1..producers { expect adds_up(screen, owner) }
  }

  expect screen.map(row => row.amount) == [10, 1, 2, 3, 4, 10, 1, 2, 3, 4, 10, 1, 2, 3, 4, 0]
}

test "pages for neighboring stretches leave each other alone"
    with Screen = Mailbox<RowId, Row>.new(limits) {
  for owner in 0..=producers { calm.post(Screen, inserting(:total(owner), 0, :last)) }
  simulate(only: [], () => cores.each(producers + 1, core => if core == producers {
    draw_paged_frames()
  } else {
    produce_pages(core, if core == 0 { :spread } else { :together })
  }))
}
