// How a Reconciler does its work.
//
// Both lists live in one Order. Each row has a slot, which is where it's wanted. If a row that's
// shown is moved, a spare slot holds its old place until it's settled. Changes touch only hidden
// slots, and edits only show and hide them. So however many changes a row gets, one edit settles
// it, and rows can be settled in any order.
//
// The rows of a group share a bundle in the backlog. Folding makes a row's changes inseparable, so
// groups that have a pending row in common share one too.

part of reconciler

// What has become of a pending row's value. A removed row's id stays in `slots` until the row
// leaves the screen, so that inserting it again folds into a move.
type Content<Id: Owned, Value: Owned> = unchanged | changed(Value) | removed(Id)

// `shown` is the slot that the row has on the screen, which is its own unless it has been moved.
// The layout has to reach `ready_at` before the row is settled, unless it was only updated.
type Pending<Id: Owned, Value: Owned> {
  shown: Slot,
  ready_at: Bookmark = 0,
  content: Content<Id, Value>,
}

// The head is never shown, so it can stand for no slot.
const not_shown = head

const one_new_row = Demand { rows: 1, new_rows: 1 }

// A row that isn't in the backlog is shown just as it's wanted.
type Ledger<Id: Key + Copy + Owned, Value: Owned> {
  slots: Directory<Id>,
  layout: Layout,
  backlog: Backlog<Pending<Id, Value>>,
}

// A change's ids, once they've been looked up. `is_new` says that this gave its row a slot, which
// has to be released if the change isn't made. `spot` is where an insert or a move puts the row.
type Target { slot: Slot, is_new: Bool = false, spot: Spot = :after(head) }

// The ledger of a screen that shows these rows, whose ids were given slots in the same order.
fn Ledger.of_slots(take slots: Directory<Id>, ids: [Id]) -> Ledger<Id, Value> {
  Ledger { backlog: Backlog<Pending<Id, Value>>.new(), slots, layout: Layout.showing(ids.size) }
}

fn Ledger.pending(self) -> Size { @backlog.size }

inline fn Ledger.update(
  edit self,
  id: Id,
  take value: Value,
  has_room: fn(Demand) -> Bool,
) -> Updated<Value> fails BadChange {
  @slots.sweep()
  slot = @slots.get(id) else fail BadChange { index: 0, flaw: :missing_row }
  if @backlog.find(slot) is some(ticket) {
    edit content = @backlog.item(ticket).content
    if content is :removed(_) { fail BadChange { index: 0, flaw: :missing_row } }
    return if take replace(edit content, :changed(value)) is :changed(stale) {
      :replaced(stale)
    } else {
      :stored
    }
  }

  if not has_room(one_new_row) { return :refused(value) }

  @backlog.make_room(1)
  _ = @backlog.open(slot, Pending { shown: slot, content: :changed(value) })
  :stored
}

inline fn Ledger.post_one(
  edit self,
  take change: Change<Id, Value>,
  has_room: fn(Demand) -> Bool,
) -> Change<Id, Value>? fails BadChange {
  @slots.sweep()
  var target = @look_up(change) else fail BadChange { index: 0, flaw: :missing_row }
  found = @ticket_of(target)
  if @check(change, edit target, @is_listed(target, found), _ => none) is some(flaw) {
    @release(change, target)
    fail BadChange { index: 0, flaw }
  }

  ticket = found else {
    if not has_room(one_new_row) {
      @release(change, target)
      return change
    }

    @backlog.make_room(1)
    @backlog.open(target.slot, state_before(change, target.slot))
  }

  if @fold(change, target, ticket) is some(id) { @slots.remove(id) }
  none
}

// Finds the slot of a change's row. An insert's id gets one at once, so that it's only hashed once.
inline fn Ledger.look_up(edit self, change: Change<Id, Value>) -> Target? {
  if change is not :insert(_, _, _) { return Target { slot: try @slots.get(change.id()) } }

  (slot, is_new) = @slots.get_or_add(change.id())
  Target { slot, is_new }
}

fn Ledger.release(edit self, change: Change<Id, Value>, target: Target) {
  if target.is_new { @slots.remove(change.id()) }
}

// Returns what's wrong with a change, or else fills in its spot. `group_lists` says whether a row
// is in the list, if an earlier change in the group has decided that.
inline fn Ledger.check(
  self,
  change: Change<Id, Value>,
  edit target: Target,
  is_listed: Bool,
  group_lists: fn(Slot) -> Bool?,
) -> Flaw? {
  if change is :insert(_, _, _) {
    if is_listed { return :duplicate_row }
  } else if not is_listed {
    return :missing_row
  }

  :insert(_, _, place) | :move(_, place) = change else return none
  match place {
    :first => target.spot = :after(head)
    :last => target.spot = :before(tail)
    :before(id) | :after(id) => {
      slot = @slots.get(id) else return :missing_neighbor
      if slot == target.slot { return :beside_itself }

      has_neighbor = group_lists(slot) else (not @is_removed(@backlog.find(slot)))
      if not has_neighbor { return :missing_neighbor }
      target.spot = if place is :before(_) { :before(slot) } else { :after(slot) }
    }
  }

  none
}

inline fn Ledger.ticket_of(self, target: Target) -> Ticket? {
  if target.is_new { none } else { @backlog.find(target.slot) }
}

fn Ledger.is_listed(self, target: Target, ticket: Ticket?) -> Bool {
  not target.is_new and not @is_removed(ticket)
}

fn Ledger.is_removed(self, ticket: Ticket?) -> Bool {
  ticket is some(found) and @backlog.item(found).content is :removed(_)
}

// The state of a row that this change is about to make pending.
fn state_before<Id: Owned, Value: Owned>(
  change: Change<Id, Value>,
  slot: Slot,
) -> Pending<Id, Value> {
  Pending { shown: if change is :insert(_, _, _) { not_shown } else { slot }, content: :unchanged }
}

// Makes a change that has no flaw. If that cancels a row that was never shown, it returns the id.
inline fn Ledger.fold(
  edit self,
  take change: Change<Id, Value>,
  target: Target,
  ticket: Ticket,
) -> Id? {
  shown = @backlog.item(ticket).shown
  match take change {
    :update(_, value) => @backlog.item(ticket).content = :changed(value)
    :insert(_, value, _) => {
      @put(target, ticket)
      @backlog.item(ticket).content = :changed(value)
    }
    :move(_, _) => {
      if shown != target.slot { @layout.plan(:remove(target.slot)) }
      @put(target, ticket)
    }
    :remove(id) => {
      if shown != target.slot { @layout.plan(:remove(target.slot)) }
      if shown == not_shown {
        _ = @backlog.withdraw(ticket)
        return id
      }

      // Any step so far may have placed another row beside this one.
      @backlog.item(ticket).ready_at = @layout.bookmark()
      @backlog.item(ticket).content = :removed(id)
    }
  }

  none
}

// Gives a row a new place in the wanted list.
fn Ledger.put(edit self, target: Target, ticket: Ticket) {
  if @backlog.item(ticket).shown == target.slot {
    spare = @slots.take_slot()
    @layout.plan(:rename(target.slot, spare))
    @backlog.item(ticket).shown = spare
  }

  @layout.plan(:add(target.slot, target.spot))
  @backlog.item(ticket).ready_at = @layout.bookmark()
}
