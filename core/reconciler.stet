// Tracks two lists, the one that's shown and the one that's wanted, and gives out the edits that
// turn the first into the second. It never waits, and knows nothing of threads.
//
// Both lists live in one Order. Each row has a slot, which is where it's wanted. If a row that's
// shown is moved, a spare slot holds its old place until it's settled. Changes touch only hidden
// slots, and edits only show and hide them. So however many changes a row gets, one edit settles
// it, and rows can be settled in any order.
//
// The rows of a group share a bundle in the backlog. Folding makes a row's changes inseparable, so
// groups that have a pending row in common share one too.

import ./backlog { Backlog, BundleId, Ticket }
import ./changes { BadChange, BadTop, Batch, Change, Edit, Flaw }
import ./directory { Directory }
import ./layout { Bookmark, Layout }
import ./limits { Demand }
import ./marks { Marks }
import ./order { Slot, Spot, head, tail }
import ./scroll { top_after }

// What has become of a pending row's value. A removed row's id stays in `slots` until the row
// leaves the screen, so that inserting it again folds into a move.
type Content<Id: Owned, Value: Owned> = unchanged | changed(Value) | removed(Id)

// `shown` is the slot that the row has on the screen, which is its own unless it has been moved.
// The layout has to reach `ready_at` before the row is settled, unless it was only updated.
type Pending<Id: Owned, Value: Owned> {
  shown: Slot,
  ready_at: Bookmark = 0,
  content: Content<Id, Value>,
}

// The head is never shown, so it can stand for no slot.
const not_shown = head

const one_new_row = Demand { rows: 1, new_rows: 1 }

// A row that isn't in the backlog is shown just as it's wanted.
pub type Reconciler<Id: Key + Copy + Owned, Value: Owned> {
  slots: Directory<Id>,
  layout: Layout,
  backlog: Backlog<Pending<Id, Value>>,
}

// A change's ids, once they've been looked up. `is_new` says that this gave its row a slot, which
// has to be released if the change isn't made. `spot` is where an insert or a move puts the row.
type Target { slot: Slot, is_new: Bool = false, spot: Spot = :after(head) }

// `oldest` is a row in the first of the bundles that a group would join, and `additions` is the
// most times that the group could add to the backlog.
type Survey { demand: Demand = Demand {}, oldest: Slot? = none, additions: Size = 0 }

// What became of an update's value. It may have replaced one that was still pending.
pub type Updated<Value: Owned> = stored | replaced(Value) | refused(Value)

pub fn Reconciler.new() -> Reconciler<Id, Value> {
  Reconciler {
    backlog: Backlog<Pending<Id, Value>>.new(),
    slots: Directory<Id>.new(),
    layout: Layout.showing(0),
  }
}

// Starts from a screen that already shows these rows, in this order.
pub fn Reconciler.showing(ids: [Id]) -> Reconciler<Id, Value> fails BadChange {
  var slots = Directory<Id>.new(ids.size)
  for index, id in ids {
    (_, is_new) = slots.get_or_add(id)
    if not is_new { fail BadChange { index, flaw: :duplicate_row } }
  }

  Reconciler { backlog: Backlog<Pending<Id, Value>>.new(), slots, layout: Layout.showing(ids.size) }
}

// How many distinct rows are waiting to be collected.
pub fn Reconciler.pending(self) -> Size { @backlog.size }

// Does what `post_one` would for an update, which is the most common change. It frees neither the
// id nor a value that it replaces, so that the caller can do that outside the lock.
pub inline fn Reconciler.update(
  edit self,
  id: Id,
  take value: Value,
  has_room: fn(Demand) -> Bool,
) -> Updated<Value> fails BadChange {
  @slots.sweep()
  slot = @slots.get(id) else fail BadChange { index: 0, flaw: :missing_row }
  if @backlog.find(slot) is some(ticket) {
    edit content = @backlog.item(ticket).content
    if content is :removed(_) { fail BadChange { index: 0, flaw: :missing_row } }
    return if take replace(edit content, :changed(value)) is :changed(stale) {
      :replaced(stale)
    } else {
      :stored
    }
  }

  if not has_room(one_new_row) { return :refused(value) }

  @backlog.make_room(1)
  _ = @backlog.open(slot, Pending { shown: slot, content: :changed(value) })
  :stored
}

// Folds in a change, or hands it back if `has_room` says no. It does what `post_group` would for a
// group of one, except that it doesn't ask about a row that's already pending.
pub inline fn Reconciler.post_one(
  edit self,
  take change: Change<Id, Value>,
  has_room: fn(Demand) -> Bool,
) -> Change<Id, Value>? fails BadChange {
  @slots.sweep()
  var target = @look_up(change) else fail BadChange { index: 0, flaw: :missing_row }
  found = @ticket_of(target)
  if @check(change, edit target, @is_listed(target, found), _ => none) is some(flaw) {
    @release(change, target)
    fail BadChange { index: 0, flaw }
  }

  ticket = found else {
    if not has_room(one_new_row) {
      @release(change, target)
      return change
    }

    @backlog.make_room(1)
    @backlog.open(target.slot, state_before(change, target.slot))
  }

  if @fold(change, target, ticket) is some(id) { @slots.remove(id) }
  none
}

// Folds in a group's changes, in order, or hands it back if `has_room` says no.
pub fn Reconciler.post_group(
  edit self,
  take group: List<Change<Id, Value>>,
  has_room: fn(Demand) -> Bool,
) -> List<Change<Id, Value>>? fails BadChange {
  @slots.sweep()
  var targets = List<Target>()
  targets.reserve(group.size)
  survey = @survey(group, edit targets) catch bad {
    for index, target in targets { @release(group[index], target) }
    fail bad
  }

  if not has_room(survey.demand) {
    for index, target in reverse targets { @release(group[index], target) }
    return group
  }

  @backlog.make_room(survey.additions)

  // Joining the oldest bundle means that no row's turn is ever put off.
  var bundle = survey.oldest.map(slot => @bundle_of(slot)), canceled = List<Id>()
  for index, change in take group {
    ticket = @tie(change, targets[index], edit bundle)
    if take @fold(change, targets[index], ticket) is some(id) { canceled.push(id) }
  }

  // These kept their slots until now, since the group may have inserted them again.
  for id in canceled {
    if @slots.get(id) is some(slot) and @backlog.find(slot) is none { @slots.remove(id) }
  }

  none
}

// Checks a group against the wanted list, and works out what posting it would take. Even if it
// fails, `targets` has every slot that it gave out.
fn Reconciler.survey(edit self, group: [Change<Id, Value>], edit targets: List<Target>) -> Survey
    fails BadChange {
  // Whether each row that the group has named so far would now be in the list.
  var named = Marks.new()
  var survey = Survey {}, joined = Marks.new(), oldest = BundleId.max_value()
  for index, change in group {
    var target = @look_up(change) else fail BadChange { index, flaw: :missing_row }
    found = @ticket_of(target)
    earlier = named.put(target.slot, change is not :remove(_))
    is_listed = earlier else @is_listed(target, found)
    problem = @check(change, edit target, is_listed, slot => named.get(slot))
    targets.push(target)
    if problem is some(flaw) { fail BadChange { index, flaw } }

    // A row that the group removed may have left the backlog, and is now put back.
    if earlier == false { survey.additions += 1 }
    if earlier is not none { continue }

    survey.demand.rows += 1
    ticket = found else {
      survey.demand.new_rows += 1
      survey.additions += 1
      continue
    }

    bundle = @backlog.bundle_of(ticket)
    if joined.put(bundle, true) is not none { continue }

    survey.demand.joined_rows += @backlog.size_of(bundle)
    survey.demand.largest_bundle = max(survey.demand.largest_bundle, @backlog.size_of(bundle))
    if bundle < oldest {
      oldest = bundle
      survey.oldest = target.slot
    }
  }

  survey
}

// Finds the slot of a change's row. An insert's id gets one at once, so that it's only hashed once.
inline fn Reconciler.look_up(edit self, change: Change<Id, Value>) -> Target? {
  if change is not :insert(_, _, _) { return Target { slot: try @slots.get(change.id()) } }

  (slot, is_new) = @slots.get_or_add(change.id())
  Target { slot, is_new }
}

fn Reconciler.release(edit self, change: Change<Id, Value>, target: Target) {
  if target.is_new { @slots.remove(change.id()) }
}

// Returns what's wrong with a change, or else fills in its spot. `group_lists` says whether a row
// is in the list, if an earlier change in the group has decided that.
inline fn Reconciler.check(
  self,
  change: Change<Id, Value>,
  edit target: Target,
  is_listed: Bool,
  group_lists: fn(Slot) -> Bool?,
) -> Flaw? {
  if change is :insert(_, _, _) {
    if is_listed { return :duplicate_row }
  } else if not is_listed {
    return :missing_row
  }

  :insert(_, _, place) | :move(_, place) = change else return none
  match place {
    :first => target.spot = :after(head)
    :last => target.spot = :before(tail)
    :before(id) | :after(id) => {
      slot = @slots.get(id) else return :missing_neighbor
      if slot == target.slot { return :beside_itself }

      has_neighbor = group_lists(slot) else (not @is_removed(@backlog.find(slot)))
      if not has_neighbor { return :missing_neighbor }
      target.spot = if place is :before(_) { :before(slot) } else { :after(slot) }
    }
  }

  none
}

inline fn Reconciler.ticket_of(self, target: Target) -> Ticket? {
  if target.is_new { none } else { @backlog.find(target.slot) }
}

fn Reconciler.is_listed(self, target: Target, ticket: Ticket?) -> Bool {
  not target.is_new and not @is_removed(ticket)
}

fn Reconciler.is_removed(self, ticket: Ticket?) -> Bool {
  ticket is some(found) and @backlog.item(found).content is :removed(_)
}

fn Reconciler.bundle_of(self, slot: Slot) -> BundleId {
  @backlog.bundle_of(@backlog.find(slot) else panic("the row is pending"))
}

// The state of a row that this change is about to make pending.
fn state_before<Id: Owned, Value: Owned>(
  change: Change<Id, Value>,
  slot: Slot,
) -> Pending<Id, Value> {
  Pending { shown: if change is :insert(_, _, _) { not_shown } else { slot }, content: :unchanged }
}

// Makes a change's row pending in this bundle, along with any rows that it's already tied to. If
// there's no bundle yet, it opens one.
inline fn Reconciler.tie(
  edit self,
  change: Change<Id, Value>,
  target: Target,
  edit bundle: BundleId?,
) -> Ticket {
  joined = bundle else {
    opened = @backlog.open(target.slot, state_before(change, target.slot))
    bundle = opened
    return opened
  }

  ticket = @ticket_of(target)
    else return @backlog.add(joined, target.slot, state_before(change, target.slot))

  @backlog.merge(@backlog.bundle_of(ticket), joined)
  ticket
}

// Makes a change that has no flaw. If that cancels a row that was never shown, it returns the id.
inline fn Reconciler.fold(
  edit self,
  take change: Change<Id, Value>,
  target: Target,
  ticket: Ticket,
) -> Id? {
  shown = @backlog.item(ticket).shown
  match take change {
    :update(_, value) => @backlog.item(ticket).content = :changed(value)
    :insert(_, value, _) => {
      @put(target, ticket)
      @backlog.item(ticket).content = :changed(value)
    }
    :move(_, _) => {
      if shown != target.slot { @layout.plan(:remove(target.slot)) }
      @put(target, ticket)
    }
    :remove(id) => {
      if shown != target.slot { @layout.plan(:remove(target.slot)) }
      if shown == not_shown {
        _ = @backlog.withdraw(ticket)
        return id
      }

      // Any step so far may have placed another row beside this one.
      @backlog.item(ticket).ready_at = @layout.bookmark()
      @backlog.item(ticket).content = :removed(id)
    }
  }

  none
}

// Gives a row a new place in the wanted list.
fn Reconciler.put(edit self, target: Target, ticket: Ticket) {
  if @backlog.item(ticket).shown == target.slot {
    spare = @slots.take_slot()
    @layout.plan(:rename(target.slot, spare))
    @backlog.item(ticket).shown = spare
  }

  @layout.plan(:add(target.slot, target.spot))
  @backlog.item(ticket).ready_at = @layout.bookmark()
}

// Returns the next frame's batch. `top` is the position of the row at the top of the screen, or 0
// if there are no rows.
pub fn Reconciler.collect(edit self, budget: Size, top: Size) -> Batch<Value> fails BadTop {
  if top > 0 and top >= @layout.shown() { fail BadTop { top, rows: @layout.shown() } }

  if @pending() == 0 { return Batch { edits: [], scroll_by: 0, pending: 0 } }

  edits = @settle_oldest(budget)
  scroll_by = top_after(edits, top, @layout.shown()) - top
  Batch { edits, scroll_by, pending: @pending() }
}

// Settles up to `budget` rows, in whole bundles, oldest first, and returns their edits. A bundle
// that's larger than the whole budget is settled by itself, or it never would be.
simd fn Reconciler.settle_oldest(edit self, budget: Size) -> List<Edit<Value>> {
  var edits = List<Edit<Value>>()
  edits.reserve(min(budget, @pending()))
  @backlog.prefetch_oldest(budget)

  var settled = 0
  while @backlog.oldest() is some(bundle) and settled < budget {
    size = @backlog.size_of(bundle)
    if settled > 0 and size > budget - settled { break }

    var cursor = bundle
    for _ in 0..size {
      (slot, pending) = @backlog.pop(edit cursor)
      settle(slot, pending, edit @layout, edit @slots, edit edits)
    }

    settled += size
  }

  edits
}

// Shows a row as it's wanted, and adds an edit if that makes a difference to the screen.
inline fn settle<Id: Key + Copy + Owned, Value: Owned>(
  slot: Slot,
  take pending: Pending<Id, Value>,
  edit layout: Layout,
  edit slots: Directory<Id>,
  edit edits: List<Edit<Value>>,
) {
  Pending { shown, ready_at, content } = take pending
  layout.catch_up(ready_at)

  match take content {
    :changed(value) => if shown == slot {
      edits.push(:update(layout.position(slot), value))
    } else if shown == not_shown {
      edits.push(:insert(layout.show(slot), value))
    } else {
      (from, to) = (layout.remove_shown(shown), layout.show(slot))
      edits.push(if from == to { :update(to, value) } else { :move(from, to, value) })
    }
    :unchanged => {
      (from, to) = (layout.remove_shown(shown), layout.show(slot))
      if from != to { edits.push(:move(from, to, none)) }
    }
    :removed(id) => {
      edits.push(:remove(layout.remove_shown(shown)))
      slots.retire(id)
    }
  }

  if shown != slot and shown != not_shown { slots.free_slot(shown) }
}
