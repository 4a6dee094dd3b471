// Tracks two lists, the one that's shown and the one that's wanted, and gives out the edits that
// turn the first into the second. It never waits, and knows nothing of threads.
//
// Both lists live in one Order. Each row has a slot, which is where it's wanted. If a row that's
// shown is moved, a spare slot holds its old place until it's settled. Changes touch only hidden
// slots, and edits only show and hide them. So however many changes a row gets, one edit settles
// it, and rows can be settled in any order.
//
// The rows of a group share a bundle in the backlog. Folding makes a row's changes inseparable, so
// groups that have a pending row in common share one too.

import ./backlog { Backlog, BundleId, Ticket }
import ./changes { BadChange, BadTop, Batch, Change, Edit, Flaw, Place }
import ./directory { Directory }
import ./limits { Demand }
import ./order { Order, Slot, Spot, head, tail }
import ./scroll { top_after }

// What has become of a pending row's value. A removed row's id stays in `slots` until the row
// leaves the screen, so that inserting it again folds into a move.
type Content<Id: Owned, Value: Owned> = unchanged | changed(Value) | removed(Id)

// `shown` is the slot that the row has on the screen, which is its own unless it has been moved.
type Pending<Id: Owned, Value: Owned> { slot: Slot, shown: Slot, content: Content<Id, Value> }

// The head is never shown, so it can stand for no slot.
const not_shown = head

// A row that isn't in the backlog is shown just as it's wanted.
pub type Reconciler<Id: Key + Copy + Owned, Value: Owned> {
  backlog: Backlog<Pending<Id, Value>>,
  slots: Directory<Id>,
  order: Order,
}

// `oldest` is a row in the first of the bundles that a group would join.
pub type Survey { pub readonly demand: Demand, oldest: Slot? }

pub fn Reconciler.new() -> Reconciler<Id, Value> {
  Reconciler {
    backlog: Backlog<Pending<Id, Value>>.new(),
    slots: Directory<Id>.new(),
    order: Order.new(),
  }
}

// Starts from a screen that already shows these rows, in this order.
pub fn Reconciler.showing(ids: [Id]) -> Reconciler<Id, Value> fails BadChange {
  var slots = Directory<Id>.new(ids.size)
  for index, id in ids {
    (_, is_new) = slots.get_or_add(id)
    if not is_new { fail BadChange { index, flaw: :duplicate_row } }
  }

  Reconciler { backlog: Backlog<Pending<Id, Value>>.new(), slots, order: Order.showing(ids.size) }
}

// How many distinct rows are waiting to be collected.
pub fn Reconciler.pending(self) -> Size { @backlog.size }

// Checks a group against the wanted list, and works out what posting it would take.
pub fn Reconciler.survey(self, group: [Change<Id, Value>]) -> Survey fails BadChange {
  // Whether each row that the group has named so far would now be in the list.
  var named = Map<Id, Bool>()
  var joined = Set<BundleId>(), demand = Demand {}, oldest: Slot? = none
  for index, change in group {
    flaw = flaw_in(change, id => named.get(id) else @is_listed(id))
    if flaw is some(found) { fail BadChange { index, flaw: found } }

    // Nothing is recorded for the last change, so a group of one allocates nothing.
    is_last = index == group.size - 1
    is_repeat = named.has(change.id())
    if not is_last { named[change.id()] = change is not :remove(_) }
    if is_repeat { continue }

    demand.rows += 1
    ticket = @ticket_of(change.id()) else {
      demand.new_rows += 1
      continue
    }

    bundle = @backlog.bundle_of(ticket)
    if joined.has(bundle) { continue }
    if not is_last { joined.add(bundle) }

    demand.joined_rows += @backlog.size_of(bundle)
    demand.largest_bundle = max(demand.largest_bundle, @backlog.size_of(bundle))
    if oldest is some(other) and @bundle_of(other) < bundle { continue }
    oldest = @backlog.item(ticket).slot
  }

  Survey { demand, oldest }
}

// Folds in a group's changes, in order. Nothing may have changed since the group was surveyed.
pub fn Reconciler.accept(edit self, take group: List<Change<Id, Value>>, survey: Survey) {
  @backlog.make_room(group.size)

  // Joining the oldest bundle means that no row's turn is ever put off.
  var bundle = survey.oldest.map(slot => @bundle_of(slot))
  for change in take group { @fold(change, edit bundle) }
}

fn flaw_in<Id: Key + Owned, Value: Owned>(
  change: Change<Id, Value>,
  is_listed: fn(Id) -> Bool,
) -> Flaw? {
  if change is :insert(_, _, _) {
    if is_listed(change.id()) { return :duplicate_row }
  } else if not is_listed(change.id()) {
    return :missing_row
  }

  neighbor = try change.neighbor()
  if neighbor == change.id() { return :beside_itself }
  if is_listed(neighbor) { none } else { :missing_neighbor }
}

fn Reconciler.is_listed(self, id: Id) -> Bool {
  slot = @slots.get(id) else return false
  ticket = @backlog.find(slot) else return true
  @backlog.item(ticket).content is not :removed(_)
}

fn Reconciler.ticket_of(self, id: Id) -> Ticket? { @backlog.find(try @slots.get(id)) }

fn Reconciler.bundle_of(self, slot: Slot) -> BundleId {
  @backlog.bundle_of(@backlog.find(slot) else panic("the row is pending"))
}

// Makes a change that has no flaw.
fn Reconciler.fold(edit self, take change: Change<Id, Value>, edit bundle: BundleId?) {
  slot = @slots.get(change.id()) else @slots.get_or_add(change.id()).0
  ticket = @touch(slot, if change is :insert(_, _, _) { not_shown } else { slot }, edit bundle)
  shown = @backlog.item(ticket).shown
  if change is :move(_, _) | :remove(_) and shown != slot { @order.remove(slot) }

  match take change {
    :insert(_, value, place) => {
      @put(ticket, place)
      @backlog.item(ticket).content = :changed(value)
    }
    :update(_, value) => @backlog.item(ticket).content = :changed(value)
    :move(_, place) => @put(ticket, place)
    :remove(id) => if shown == not_shown {
      _ = @backlog.withdraw(ticket)
      @slots.remove(id)
    } else {
      @backlog.item(ticket).content = :removed(id)
    }
  }
}

// Makes a row pending in this bundle, along with any rows that it's already tied to. If there's no
// bundle yet, it opens one.
fn Reconciler.touch(edit self, slot: Slot, shown: Slot, edit bundle: BundleId?) -> Ticket {
  joined = bundle else {
    opened = @backlog.open(slot, Pending { slot, shown, content: :unchanged })
    bundle = opened
    return opened
  }

  ticket = @backlog.find(slot)
    else return @backlog.add(joined, slot, Pending { slot, shown, content: :unchanged })

  @backlog.merge(@backlog.bundle_of(ticket), joined)
  ticket
}

// Gives a row a new place in the wanted list.
fn Reconciler.put(edit self, ticket: Ticket, place: Place<Id>) {
  slot = @backlog.item(ticket).slot
  if @backlog.item(ticket).shown == slot {
    spare = @slots.take_slot()
    @order.rename(slot, spare)
    @backlog.item(ticket).shown = spare
  }

  @order.add(slot, @spot(place))
}

fn Reconciler.spot(self, place: Place<Id>) -> Spot {
  match place {
    :first => :after(head)
    :last => :before(tail)
    :before(id) => :before(@slots.get(id) else panic("the neighbor was checked"))
    :after(id) => :after(@slots.get(id) else panic("the neighbor was checked"))
  }
}

// Returns the next frame's batch. `top` is the position of the row at the top of the screen, or 0
// if there are no rows.
pub fn Reconciler.collect(edit self, budget: Size, top: Size) -> Batch<Value> fails BadTop {
  if top > 0 and top >= @order.shown { fail BadTop { top, rows: @order.shown } }

  edits = @settle_oldest(budget)
  scroll_by = top_after(edits, top, @order.shown) - top
  Batch { edits, scroll_by, pending: @pending() }
}

// Settles up to `budget` rows, oldest first, and returns their edits.
fn Reconciler.settle_oldest(edit self, budget: Size) -> List<Edit<Value>> {
  var due = List<Pending<Id, Value>>(), edits = List<Edit<Value>>()
  due.reserve(min(budget, @pending()))
  @backlog.pop_oldest(budget, pending => due.push(pending))

  edits.reserve(due.size)
  for pending in take due {
    if take @settle(pending) is some(next) { edits.push(next) }
  }

  edits
}

// Shows a row as it's wanted. Returns none if that makes no difference to the screen.
fn Reconciler.settle(edit self, take pending: Pending<Id, Value>) -> Edit<Value>? {
  Pending { slot, shown, content } = take pending
  is_wanted = content is not :removed(_)

  var from: Size? = none, to: Size? = none
  if shown == slot and is_wanted {
    from = @order.position(slot)
    to = from
  } else {
    if shown != not_shown {
      from = @order.hide(shown)
      @order.remove(shown)
      if shown != slot { @slots.free_slot(shown) }
    }

    if is_wanted { to = @order.show(slot) }
  }

  match take (from, to, content) {
    (none, some(at), :changed(value)) => :insert(at, value)
    (some(at), none, :removed(id)) => {
      @slots.remove(id)
      :remove(at)
    }
    (some(start), some(end), :changed(value)) => {
      if start == end { :update(end, value) } else { :move(start, end, value) }
    }
    (some(start), some(end), :unchanged) => if start == end {
      none
    } else {
      :move(start, end, none)
    }
    else => panic("a new row has a value, and only a removed row has no place")
  }
}
