import random
import ./changes { Entry }
import ./limits { Limits, has_room }
import ./model { Model }
import ./plain { Cell, CellChange, Referee }
import ./plain_pages { CellPage, changes_of, draw_page, list_after, rejection_of_page }

type Letters = Reconciler<Char, Text>

fn Reconciler.post(edit self, take group: List<Change<Id, Value>>) {
  was_posted = @offer(group, _ => true)
  expect was_posted
}

// Returns whether the group was posted. A single change takes the path that `calm.post` does.
fn Reconciler.offer(
  edit self,
  take group: List<Change<Id, Value>>,
  fits: fn(Demand) -> Bool,
) -> Bool {
  if group.size != 1 { return @post_group(group, fits) is none }

  match take group.remove(0) {
    :update(id, value) => @update(id, value, fits) is not :refused(_)
    other => @post_one(other, fits) is none
  }
}

fn Reconciler.demand_of(edit self, take group: List<Change<Id, Value>>) -> Demand {
  var asked = Demand {}
  _ = @post_group(group, demand => {
    asked = demand
    false
  })

  asked
}

// A reconciler whose screen already shows these rows.
fn showing(ids: Str) -> Letters {
  var rows = Letters.new()
  for id in ids.chars { rows.post([:insert(id, "{id}", :last)]) }
  _ = rows.collect(ids.size, 0)
  rows
}

test "changes by identity become edits by position" {
  var rows = showing("abcd")
  rows.post([:remove('a')])
  rows.post([:insert('x', "X", :after('c'))])
  rows.post([:move('d', :first)])
  rows.post([:update('b', "B")])
  expect rows.collect(9, 0).edits
    == [:remove(0), :insert(2, "X"), :move(3, 0, none), :update(1, "B")]
}

test "a burst of changes to one row is one edit" {
  var rows = showing("abc")
  for n in 0..=1000 {
    rows.post([:update('a', "{n}")])
    rows.post([:move('a', if n % 2 == 0 { :last } else { :after('b') })])
  }

  expect rows.pending() == 1
  expect rows.collect(9, 0).edits == [:move(0, 2, "1000")]
}

test "a row that's inserted and removed never appears, though its neighbor does" {
  var rows = showing("ab")
  rows.post([:insert('x', "X", :after('a'))])
  rows.post([:insert('y', "Y", :after('x'))])
  rows.post([:remove('x')])
  expect rows.pending() == 1
  expect rows.collect(9, 0).edits == [:insert(1, "Y")]
}

test "a row that's removed and inserted again stays on the screen" {
  var rows = showing("abc")
  rows.post([:remove('b')])
  rows.post([:insert('b', "B", :after('a'))])
  expect rows.collect(9, 0).edits == [:update(1, "B")]
}

test "a row that's moved back needs no edit" {
  var rows = showing("abc")
  rows.post([:move('a', :last)])
  rows.post([:move('a', :before('b'))])
  expect rows.collect(9, 0).edits.is_empty() and rows.pending() == 0
}

test "a busy row keeps its place in the queue" {
  var rows = showing("ab")
  for id in "aba".chars { rows.post([:update(id, "new")]) }
  expect rows.collect(0, 0).edits.is_empty()
  expect rows.collect(1, 0).edits == [:update(0, "new")]
  expect rows.collect(1, 0).edits == [:update(1, "new")]
}

test "a row that's still on the screen can't be named once it's removed" {
  var rows = showing("ab")
  rows.post([:remove('a')])
  expect rows.post([:update('a', "A")]) fails BadChange { index: 0, flaw: :missing_row }
  expect rows.post([:move('b', :after('a'))]) fails BadChange { index: 0, flaw: :missing_neighbor }
  expect rows.post([:move('b', :after('b'))]) fails BadChange { index: 0, flaw: :beside_itself }
  expect rows.post([:insert('b', "B", :last)]) fails BadChange { index: 0, flaw: :duplicate_row }
  expect rows.collect(9, 0).edits == [:remove(0)]
}

test "rows that come and go need no more memory" {
  var rows = Reconciler<Int, Int>.new()
  for id in 0..1000 {
    rows.post([:insert(id, id, :first)])
    if id % 2 == 0 { _ = rows.collect(1, 0) }
    rows.post([:remove(id)])
    _ = rows.collect(1, 0)
  }

  expect rows.ledger.slots.last_slot == tail + 1
  for id in 0..1000 { expect rows.ledger.slots.get(id) is none }
}

test "changes that are shown at once need no more memory" {
  var rows = Reconciler<Int, Int>.new()
  for id in 1..100 {
    expect rows.show_now(:insert(-id, 0, :after(0)), 0) fails BadChange { .. }
    _ = rows.show_now(:insert(id, 0, :first), 0)
    _ = rows.show_now(:move(id, :last), 0)
    expect rows.show_now(:remove(id), 0) == Batch { edits: [:remove(0)], scroll_by: 0, pending: 0 }
  }

  expect rows.ledger.slots.last_slot == tail + 2
}

test "a post that's refused, rejected or canceled out keeps no id and no slot" {
  var rows = Reconciler<Int, Int>.new()
  for id in 1..100 {
    expect not rows.offer([:insert(id, 0, :first)], _ => false)
    expect not rows.offer([:insert(id, 0, :first), :insert(-id, 0, :last)], _ => false)
    expect rows.post([:insert(id, 0, :after(0))]) fails BadChange { index: 0, .. }
    expect rows.post([:insert(id, 0, :last), :insert(-id, 0, :after(0))]) fails BadChange {
      index: 1,
      ..,
    }

    rows.post([:insert(id, 0, :last), :remove(id), :insert(id, 0, :first), :remove(id)])
    expect rows.ledger.slots.get(id) is none and rows.ledger.slots.get(-id) is none
  }

  expect rows.ledger.slots.last_slot == tail + 2 and rows.pending() == 0
}

test "a group that doesn't fit what's left of a frame waits for the next" {
  var rows = showing("abcd")
  rows.post([:update('a', "A")])
  rows.post([:update('b', "B"), :remove('c')])
  expect rows.collect(2, 0).edits == [:update(0, "A")]
  expect rows.collect(2, 0).edits == [:update(1, "B"), :remove(2)]
}

test "a group that's larger than the budget gets a frame of its own" {
  var rows = showing("abcd")
  rows.post([:remove('a'), :remove('b'), :remove('c')])
  rows.post([:remove('d')])
  expect rows.collect(0, 0).edits.is_empty()
  expect rows.collect(2, 0).edits == [:remove(0), :remove(0), :remove(0)]
}

test "groups that share a row arrive together, when the oldest is due" {
  var rows = showing("abcde")
  rows.post([:update('a', "A"), :update('b', "B")])
  rows.post([:update('e', "E")])
  rows.post([:update('c', "C"), :update('d', "D")])
  rows.post([:update('d', "DD"), :update('b', "BB")])
  expect rows.collect(1, 0).edits
    == [:update(0, "A"), :update(1, "BB"), :update(2, "C"), :update(3, "DD")]
  expect rows.collect(1, 0).edits == [:update(4, "E")]
}

test "groups stay together even if the row that they shared never appears" {
  var rows = showing("ab")
  rows.post([:insert('x', "X", :first), :update('a', "A")])
  rows.post([:remove('x'), :update('b', "B")])
  expect rows.collect(1, 0).edits == [:update(0, "A"), :update(1, "B")]
}

test "each change in a group sees the ones before it" {
  var rows = showing("a")
  rows.post([
    :insert('x', "X", :first),
    :insert('y', "Y", :before('x')),
    :remove('x'),
    :insert('x', "XX", :last),
  ])

  expect rows.collect(9, 0).edits == [:insert(0, "Y"), :insert(2, "XX")]
}

test "a group with a bad change is rejected whole" {
  var rows = showing("ab")
  expect rows.post([:update('b', "B"), :remove('a'), :move('b', :after('a'))]) fails BadChange {
    index: 2,
    flaw: :missing_neighbor,
  }

  expect rows.pending() == 0
}

test "a group that's empty, or that cancels out, takes up no frame" {
  var rows = showing("a")
  rows.post([])
  rows.post([:insert('x', "X", :first), :remove('x')])
  expect rows.pending() == 0

  rows.post([:update('a', "A")])
  expect rows.collect(1, 0).edits == [:update(0, "A")]
}

test "a survey counts each row and each bundle once" {
  var rows = showing("abcdef")
  rows.post([:update('a', "A"), :update('b', "B"), :update('c', "C")])
  rows.post([:update('d', "D")])
  demand =
    rows.demand_of([:remove('a'), :remove('b'), :remove('d'), :move('e', :first), :remove('e')])
  expect demand == Demand { rows: 4, new_rows: 1, joined_rows: 4, largest_bundle: 3 }
}

test "a batch says how far to scroll, and how much is left" {
  var rows = showing("abc")
  for id in "xyz".chars { rows.post([:insert(id, "{id}", :first)]) }
  expect rows.collect(2, 1)
    == Batch { edits: [:insert(0, "x"), :insert(0, "y")], scroll_by: 2, pending: 1 }
}

// The group that replaces a hold with its payment, whose id is the same letter in upper case.
fn settling(hold: Char, is_payment_first: Bool = false) -> List<Change<Char, Text>> {
  payment = hold.upper_ascii()
  place: Place<Char> = if is_payment_first { :before(hold) } else { :after(hold) }
  [:insert(payment, "{payment}", place), :remove(hold)]
}

// The screen and the scroll adjustment, once these groups have reached "abcdefgh" in one frame.
fn frame_after(top: Char, take groups: List<List<Change<Char, Text>>>) -> (Text, Int) {
  ids = "abcdefgh"
  var rows = showing(ids), screen = ids.chars.map(id => "{id}")
  for group in take groups { rows.post(group) }

  batch = rows.collect(16, ids.char_list().find(top) else panic("the top is one of the rows"))
  for next in batch.edits { next.apply_to(edit screen) }
  (screen.join(""), batch.scroll_by)
}

test "the screen doesn't move when neighboring payments settle in one frame" {
  (first, second) = each(('d', 'e'), ('e', 'd'))
  is_payment_first = each(false, true)
  groups = [first, second].map(hold => settling(hold, is_payment_first))
  expect frame_after('e', copy groups) == ("abcDEfgh", 0)
}

test frame_after {
  'e', [[:insert('n', "n", :after('d'))], settling('e')]                  => ("abcdnEfgh", 1)
  'e', [[:remove('e')], [:remove('f')], [:insert('n', "n", :after('d'))]] => ("abcdngh", 0)
  'e', [[:remove('d')], [:remove('e')]]                                   => ("abcfgh", -1)
  'g', [settling('f'), settling('g'), settling('h')]                      => ("abcdeFGH", 0)
  'g', [[:remove('f')], [:remove('g')], [:remove('h')]]                   => ("abcde", -2)
  'e', [settling('d'), settling('f'), [:move('e', :last)]]                => ("abcDFghe", -1)
}

test "a top row that isn't on the screen is rejected, and no edit is lost" {
  var rows = showing("ab")
  rows.post([:insert('x', "X", :last)])
  expect rows.collect(9, 2) fails BadTop { top: 2, rows: 2 }
  expect rows.collect(9, 1).edits == [:insert(2, "X")]
}

fn show_to(edit referee: Referee, edit rows: Reconciler<Int, Cell>, change: CellChange, top: Size) {
  if referee.rejection_of([change]) is some(bad) {
    expect rows.show_now(change, top) fails BadChange(found) and found == bad
    return
  }

  referee.record_tap(change, rows.show_now(change, top), top)
}

test "a referee with plain lists finds no rule broken" (seed: u64, has_taps: Bool) {
  var rng = random.new(seed), rows = Reconciler<Int, Cell>.new(), referee = Referee {}
  ids = [3, 8, 200][rng.below(3)]
  for _ in 0..400 {
    group = referee.draw_group(edit rng, ids)
    var rejection: BadChange? = none
    rows.post(group) catch bad { rejection = bad }
    expect rejection == referee.rejection_of(group)
    if rejection is none { referee.record_post(group) }

    if has_taps and referee.draw_group(edit rng, ids) is [change] {
      show_to(edit referee, edit rows, change, top: rng.below(max(referee.screen.size, 1)))
    }

    if rng.chance(0.3) {
      top = rng.below(max(referee.screen.size, 1))
      referee.record_frame(rows.collect(rng.below(12), top), top)
    }
  }

  referee.record_frame(rows.collect(ids, 0), 0)
  expect referee.screen == referee.list
}

test "replacing any rows one for one, in any order, never moves the screen" (seed: u64) {
  var rng = random.new(seed), ids = List.filled_by(rng.between(1, 40), id => id)
  var rows = Reconciler<Int, Int>.showing(ids)
  rng.shuffle(edit ids)
  for id in ids[..rng.between(1, ids.size)] {
    place: Place<Int> = if rng.chance(0.5) { :before(id) } else { :after(id) }
    rows.post([:insert(id + ids.size, 0, place), :remove(id)])
  }

  top = rng.below(ids.size)
  while rows.pending() > 0 { expect rows.collect(rng.between(1, 80), top).scroll_by == 0 }
}

// A reconciler and its plain version, which are given the same calls and have to answer alike.
type Twins { rows: Reconciler<Int, Cell>, model: Model<Cell>, limits: Limits }

fn Twins.showing(ids: [Int], limits: Limits) -> Twins {
  Twins { rows: Reconciler<Int, Cell>.showing(ids), model: Model<Cell>.showing(ids), limits }
}

// Returns whether there was room. With `is_group`, even a single change is posted as a group.
fn Twins.offer(edit self, take group: List<CellChange>, is_group: Bool = false) -> Bool {
  (demand, pending) = (@model.demand_of(group), @model.pending())
  fits = has_room(@limits, pending, demand)
  was_posted = if is_group {
    surveyed = @rows.demand_of(group)
    expect surveyed == demand
    @rows.post_group(group, asked => has_room(@limits, pending, asked)) is none
  } else {
    @rows.offer(group, asked => asked == demand and fits)
  }

  expect was_posted == fits
  if fits { @model.post(group) }
  expect @rows.pending() == @model.pending()
  fits
}

// Returns whether there was room for a page, which stands for this group.
fn Twins.offer_page(edit self, page: CellPage, group: [CellChange]) -> Bool {
  (demand, pending) = (@model.demand_in(page.frames, group), @model.pending())
  fits = has_room(@limits, pending, demand)
  refused = @rows.post_page(page, asked => asked == demand and fits)
  if fits {
    expect refused is none
    @model.post_in(page.frames, group)
  } else {
    size = page.entries.size + group.count(change => change is :remove(_))
    expect refused == Refusal { page, rows: demand.rows, size }
  }

  expect @rows.pending() == @model.pending()
  fits
}

fn Twins.collect(edit self, budget: Size) {
  batch = @rows.collect(budget, 0)
  expect batch.edits == @model.collect(budget)
  expect batch.pending == @model.pending()
}

fn Twins.show_now(edit self, change: CellChange) {
  batch = @rows.show_now(change, 0)
  expect batch.edits == @model.show_now(change)
  expect batch.pending == @model.pending()
}

test "it gives the same demands and batches as its plain version" (seed: u64, has_taps: Bool) {
  var rng = random.new(seed)
  id_count = [3, 8, 40, 300][rng.below(4)]
  frame_chance = [0.003, 0.05, 0.4][rng.below(3)]
  ids = List.filled_by(rng.below(id_count), id => id)
  limits = Limits { max_pending: [5, 1000][rng.below(2)], max_tied: [3, 12, 1000][rng.below(3)] }

  var twins = Twins.showing(ids, limits)
  var referee = Referee { list: ids.map(id => Cell { id, version: 0 }) }
  for _ in 0..400 {
    group = referee.draw_group(edit rng, id_count)
    was_posted = twins.offer(group, is_group: rng.chance(0.5)) catch bad {
      expect referee.rejection_of(group) == bad
      false
    }

    if was_posted {
      referee.record_post(group)
      referee.unseen.clear()
    }

    if has_taps
        and referee.draw_group(edit rng, id_count) is [change]
        and referee.rejection_of([change]) is none {
      twins.show_now(change)
      referee.record_post([change])
    }

    if rng.chance(frame_chance) { twins.collect(rng.below(12)) }
  }

  twins.collect(id_count)
}

test "a page does what the changes that a plain version finds for it would" (seed: u64) {
  var rng = random.new(seed)
  id_count = [4, 10, 80][rng.below(3)]
  frame_chance = [0.02, 0.4][rng.below(2)]
  ids = List.filled_by(rng.below(id_count), id => id)
  limits = Limits { max_pending: [5, 1000][rng.below(2)], max_tied: [3, 1000][rng.below(2)] }

  var twins = Twins.showing(ids, limits)
  var referee = Referee { list: ids.map(id => Cell { id, version: 0 }) }
  for round in 1..=60 {
    group = referee.draw_group(edit rng, id_count)
    if referee.rejection_of(group) is none and twins.offer(group) { referee.record_post(group) }

    page = draw_page(edit rng, referee.list, id_count, version: -round)
    if rejection_of_page(referee.list, page) is some(flaw) {
      expect twins.offer_page(page, []) fails flaw
    } else if twins.offer_page(page, changes_of(referee.list, page)) {
      referee.list = list_after(referee.list, page)
    }

    expect twins.rows.read_from(:after(head)) == referee.list.map(cell => cell.id)
    if rng.chance(frame_chance) { twins.collect(rng.below(12)) }
  }

  twins.collect(id_count)
}

test "it gives the same batches as its plain version for a payment history" {
  var rng = random.new(1), recent = List.filled_by(100, id => id)
  limits = Limits { max_pending: 256, max_tied: 32 }
  var twins = Twins.showing(List.filled_by(1200, id => id), limits)
  for version in 0..2500 {
    (at, id) = (rng.below(recent.size), 2000 + 50 * version)
    cell = Cell { id, version }
    group: List<CellChange> = match version % 200 {
      0 => List.filled_by(50, n => :insert(id + n, cell, :last))
      1 => [:remove(100 + version / 200)]
      else => match rng.below(10) {
        0 => [:insert(id, cell, :first)]
        1 => [:insert(id, cell, :after(recent[at])), :remove(recent[at])]
        2 => [:move(rng.between(200, 699), :before(rng.between(700, 1199)))]
        else => [:update(recent[at], cell)]
      }
    }

    if group[0].id() == id { recent[at] = id }
    while not twins.offer(group) { twins.collect(32) }
  }

  while twins.rows.pending() > 0 { twins.collect(32) }
}

test "work that's put off changes no answer, however much of it there is" {
  ids = List.filled_by(300, id => id)
  var twins = Twins.showing(ids, Limits { max_pending: 300, max_tied: 1 })
  for round in 0..3 {
    for id in ids {
      change: CellChange = match round {
        0 => :move(id, :after((id * 7 + 1) % ids.size))
        1 => :remove(id)
        else => :insert(id, Cell { id, version: 1 }, if id == 0 { :last } else { :before(id / 2) })
      }

      expect twins.offer([change])
    }

    while twins.rows.pending() > 0 { twins.collect(32) }
  }
}

// The ids in the wanted list, as they're read from one end.
fn Reconciler.read_from(edit self, end: Spot) -> List<Id> {
  var ids = List<Id>(), slot = @ledger.across(end, proof_only(head))
  while slot > tail {
    ids.push(@ledger.slots.id_of(slot) else panic("a row in the list has an id"))
    slot = @ledger.across(end.at(slot), proof_only(head))
  }

  ids
}

test "the wanted list can be read either way, however many old places lie in it" (seed: u64) {
  var rng = random.new(seed), ids = List.filled_by(150, id => id)
  var rows = Reconciler<Int, Cell>.showing(ids)
  var referee = Referee { list: ids.map(id => Cell { id, version: 0 }) }
  for _ in 0..100 {
    var group = referee.draw_group(edit rng, ids.size)
    if rng.chance(0.05) {
      run = referee.list[rng.below(referee.list.size + 1)..].first_items(2 * least_span)
      group = run.map(cell => if rng.chance(0.5) {
        CellChange.remove(cell.id)
      } else {
        :move(cell.id, :last)
      })
    }

    rows.post(group) catch _ { continue }
    referee.record_post(group)
    if rng.chance(0.02) { _ = rows.collect(8, 0) }

    listed = referee.list.map(cell => cell.id)
    expect rows.read_from(:after(head)) == listed
    expect rows.read_from(:before(tail)) == listed.reversed()
  }
}

test "a long run of old places is walked once, even if the rows around it change" {
  var rows = Reconciler<Int, Int>.showing(List.filled_by(100, id => id))
  for id in 2..98 { rows.post([:remove(id)]) }
  expect rows.read_from(:after(head)) == [0, 1, 98, 99]

  rows.post([:remove(1), :move(98, :first), :insert(100, 0, :before(99))])
  (above, below) = (rows.ledger.slots.get(0), rows.ledger.slots.get(100))
  expect above is some(slot) and rows.ledger.bridges.across(:after(slot)) == below
}

// A page of rows with no values.
fn page_of(ids: Str, start: Place<Char>, end: Place<Char>) -> Page<Char, Text> {
  Page { start, end, entries: ids.chars.map(id => Entry<Char, Text> { id }), frames: :together }
}

test "a page's stretch is widened to the named rows that touch it" {
  var rows = showing("abcdefgh")
  rows.post([:remove('f')])
  reading = rows.ledger.read(page_of("gcba", start: :after('c'), end: :before('g')))
  expect reading.above is none
  expect reading.stretch
    == [:named(3), :named(2), :named(1), :unnamed('d'), :unnamed('e'), :named(0)]

  apart = rows.ledger.read(page_of("ha", start: :before('d'), end: :after('d')))
  expect apart.above == 'c' and apart.stretch == [:unnamed('d')]
}

test "a page can't lean on a row that's still on the screen once it's removed" {
  var rows = showing("abc")
  rows.post([:remove('b')])
  expect rows.ledger.read(page_of("", :after('b'), :after('b'))) fails :missing_start
  expect rows.ledger.read(page_of("", :first, :before('b'))) fails :missing_end
  expect rows.ledger.read(page_of("ab", :first, :last)) fails :missing_row(1)
  expect rows.ledger.read(page_of("", :before('c'), :after('a'))).stretch.is_empty()
  expect rows.ledger.read(page_of("", :before('c'), :before('a'))) fails :end_before_start
}
