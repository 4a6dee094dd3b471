// Tracks two lists, the one that's shown and the one that's wanted, and gives out the edits that
// turn the first into the second. It never waits, and knows nothing of threads.
//
// Both lists live in one Order. A row has a slot for where it's shown and a slot for where it's
// wanted, which are the same slot unless it has been moved. Changes touch only wanted slots, and
// edits only shown ones. So however many changes a row gets, one edit settles it, and rows can be
// settled in any order.
//
// The rows of a group share a bundle in the backlog. Folding makes a row's changes inseparable, so
// groups that have a pending row in common share one too.

import ./backlog { Backlog, BundleId, Ticket }
import ./changes { BadChange, BadTop, Batch, Change, Edit, Flaw, Place }
import ./directory { Directory }
import ./limits { Demand }
import ./order { Order, Slot, Spot, head, tail }
import ./scroll { top_after }

// An index into `rows`.
type RowNumber = u32

// A row that has no ticket is shown just as it's wanted.
type Row { wanted: Slot? = none, ticket: Ticket? = none }

// What has become of a pending row's value. A removed row's id stays in `numbers` until the row
// leaves the screen, so that inserting it again folds into a move.
type Content<Id: Owned, Value: Owned> = unchanged | changed(Value) | removed(Id)

type Pending<Id: Owned, Value: Owned> { row: RowNumber, shown: Slot?, content: Content<Id, Value> }

pub type Reconciler<Id: Key + Copy + Owned, Value: Owned> {
  numbers: Directory<Id>,
  rows: List<Row>,
  vacant: List<RowNumber>,
  order: Order,
  backlog: Backlog<Pending<Id, Value>>,
}

// `oldest` is the first of the bundles that a group would join.
pub type Survey { pub readonly demand: Demand, oldest: BundleId? }

pub fn Reconciler.new() -> Reconciler<Id, Value> {
  Reconciler {
    numbers: Directory<Id>.new(),
    rows: [],
    vacant: [],
    order: Order.new(),
    backlog: Backlog<Pending<Id, Value>>.new(),
  }
}

// Starts from a screen that already shows these rows, in this order.
pub fn Reconciler.showing(ids: [Id]) -> Reconciler<Id, Value> fails BadChange {
  var reconciler = Reconciler<Id, Value>.new()
  for index, id in ids {
    if reconciler.numbers.get(id) is not none { fail BadChange { index, flaw: :duplicate_row } }

    number = reconciler.add_row(id)
    slot = first_slot(number)
    reconciler.order.add(slot, :before(tail))
    _ = reconciler.order.show(slot)
    reconciler.rows[number].wanted = slot
  }

  reconciler
}

// How many distinct rows are waiting to be collected.
pub fn Reconciler.pending(self) -> Size { @backlog.size }

// Checks a group against the wanted list, and works out what posting it would take.
pub fn Reconciler.survey(self, group: [Change<Id, Value>]) -> Survey fails BadChange {
  // Whether each row that the group has named so far would now be in the list.
  var named = Map<Id, Bool>()
  var joined = Set<BundleId>(), demand = Demand {}, oldest: BundleId? = none
  for index, change in group {
    flaw = flaw_in(change, id => named.get(id) else (@wanted_slot(id) is not none))
    if flaw is some(found) { fail BadChange { index, flaw: found } }

    // Nothing is recorded for the last change, so a group of one allocates nothing.
    is_last = index == group.size - 1
    is_repeat = named.has(change.id())
    if not is_last { named[change.id()] = change is not :remove(_) }
    if is_repeat { continue }

    demand.rows += 1
    ticket = @ticket_of(change.id()) else {
      demand.new_rows += 1
      continue
    }

    bundle = @backlog.bundle_of(ticket)
    if joined.has(bundle) { continue }
    if not is_last { joined.add(bundle) }

    demand.joined_rows += @backlog.size_of(bundle)
    demand.largest_bundle = max(demand.largest_bundle, @backlog.size_of(bundle))
    if oldest is some(other) and @backlog.is_older(other, bundle) { continue }
    oldest = bundle
  }

  Survey { demand, oldest }
}

// Folds in a group's changes, in order. Nothing may have changed since the group was surveyed.
pub fn Reconciler.accept(edit self, take group: List<Change<Id, Value>>, survey: Survey) {
  // Joining the oldest bundle means that no row's turn is ever put off.
  bundle = survey.oldest else @backlog.open()
  for change in take group { @fold(change, bundle) }
  @backlog.close_if_empty(bundle)
}

fn flaw_in<Id: Key + Owned, Value: Owned>(
  change: Change<Id, Value>,
  is_listed: fn(Id) -> Bool,
) -> Flaw? {
  if change is :insert(_, _, _) {
    if is_listed(change.id()) { return :duplicate_row }
  } else if not is_listed(change.id()) {
    return :missing_row
  }

  neighbor = try change.neighbor()
  if neighbor == change.id() { return :beside_itself }
  if is_listed(neighbor) { none } else { :missing_neighbor }
}

fn Reconciler.wanted_slot(self, id: Id) -> Slot? { @rows[try @numbers.get(id)].wanted }

fn Reconciler.ticket_of(self, id: Id) -> Ticket? { @rows[try @numbers.get(id)].ticket }

// Makes a change that has no flaw.
fn Reconciler.fold(edit self, take change: Change<Id, Value>, bundle: BundleId) {
  match take change {
    :insert(id, value, place) => {
      number = @numbers.get(id) else @add_row(id)
      ticket = @touch(number, bundle)
      @put(ticket, place)
      @backlog.item(ticket).content = :changed(value)
    }
    :update(id, value) => {
      ticket = @touch(@number_of(id), bundle)
      @backlog.item(ticket).content = :changed(value)
    }
    :move(id, place) => @put(@touch(@number_of(id), bundle), place)
    :remove(id) => {
      ticket = @touch(@number_of(id), bundle)
      @take_out(ticket)
      if @backlog.item(ticket).shown is none {
        @forget(id, @backlog.withdraw(ticket).row)
      } else {
        @backlog.item(ticket).content = :removed(id)
      }
    }
  }
}

fn Reconciler.number_of(self, id: Id) -> RowNumber {
  @numbers.get(id) else panic("the survey found the row")
}

fn Reconciler.add_row(edit self, take id: Id) -> RowNumber {
  number = @vacant.pop() else {
    @rows.push(Row {})
    RowNumber(@rows.size - 1)
  }

  @numbers.add(id, number)
  number
}

fn Reconciler.forget(edit self, id: Id, number: RowNumber) {
  @numbers.remove(id)
  @rows[number] = Row {}
  @vacant.push(number)
}

// Makes a row pending in this bundle, along with any rows that it's already tied to.
fn Reconciler.touch(edit self, number: RowNumber, bundle: BundleId) -> Ticket {
  edit row = @rows[number]
  if row.ticket is some(ticket) {
    @backlog.merge(@backlog.bundle_of(ticket), bundle)
    return ticket
  }

  ticket = @backlog.add(bundle, Pending { row: number, shown: row.wanted, content: :unchanged })
  row.ticket = ticket
  ticket
}

// Takes a row out of the wanted list. A slot that's shown stays until the row is settled.
fn Reconciler.take_out(edit self, ticket: Ticket) {
  pending = @backlog.item(ticket)
  if @rows[pending.row].wanted.take() is some(slot) and pending.shown != slot {
    @order.remove(slot)
  }
}

// Gives a row a new place in the wanted list, using whichever of its slots isn't shown.
fn Reconciler.put(edit self, ticket: Ticket, place: Place<Id>) {
  @take_out(ticket)

  pending = @backlog.item(ticket)
  slot = if pending.shown is some(shown) { shown ^ 1 } else { first_slot(pending.row) }
  @order.add(slot, @spot(place))
  @rows[pending.row].wanted = slot
}

// A row's other slot differs in the lowest bit. Slots 0 and 1 are the head and the tail.
fn first_slot(number: RowNumber) -> Slot { 2 * number + 2 }

fn Reconciler.spot(self, place: Place<Id>) -> Spot {
  match place {
    :first => :after(head)
    :last => :before(tail)
    :before(id) => :before(@wanted_slot(id) else panic("the neighbor was checked"))
    :after(id) => :after(@wanted_slot(id) else panic("the neighbor was checked"))
  }
}

// Returns the next frame's batch. `top` is the position of the row at the top of the screen, or 0
// if there are no rows.
pub fn Reconciler.collect(edit self, budget: Size, top: Size) -> Batch<Value> fails BadTop {
  if top > 0 and top >= @order.shown { fail BadTop { top, rows: @order.shown } }

  edits = @settle_oldest(budget)
  scroll_by = top_after(edits, top, @order.shown) - top
  Batch { edits, scroll_by, pending: @pending() }
}

// Settles up to `budget` rows, oldest first, and returns their edits. A bundle that's larger than
// the whole budget is settled by itself, or it would never leave.
fn Reconciler.settle_oldest(edit self, budget: Size) -> List<Edit<Value>> {
  var edits = List<Edit<Value>>(), settled = 0
  edits.reserve(min(budget, @pending()))
  while settled < budget and @backlog.oldest() is some(bundle) {
    size = @backlog.size_of(bundle)
    if settled > 0 and size > budget - settled { break }

    settled += size
    while take @backlog.pop(bundle) is some(pending) {
      if take @settle(pending) is some(next) { edits.push(next) }
    }

    @backlog.close_if_empty(bundle)
  }

  edits
}

// Shows a row as it's wanted. Returns none if that makes no difference to the screen.
fn Reconciler.settle(edit self, take pending: Pending<Id, Value>) -> Edit<Value>? {
  Pending { row, shown, content } = take pending
  wanted = @rows[row].wanted
  @rows[row].ticket = none

  var from: Size? = none, to: Size? = none
  if shown is some(slot) and wanted == slot {
    from = @order.position(slot)
    to = from
  } else {
    if shown is some(slot) {
      from = @order.hide(slot)
      @order.remove(slot)
    }

    if wanted is some(slot) { to = @order.show(slot) }
  }

  match take (from, to, content) {
    (none, some(at), :changed(value)) => :insert(at, value)
    (some(at), none, :removed(id)) => {
      @forget(id, row)
      :remove(at)
    }
    (some(start), some(end), :changed(value)) => {
      if start == end { :update(end, value) } else { :move(start, end, value) }
    }
    (some(start), some(end), :unchanged) => if start == end {
      none
    } else {
      :move(start, end, none)
    }
    else => panic("a new row has a value, and only a removed row has no place")
  }
}
