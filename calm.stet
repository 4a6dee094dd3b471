// A mailbox between background threads and an interface thread. Producers post changes to a list by
// row identity, and the mailbox folds them together while they wait. Once per frame, the interface
// thread collects a short batch of edits by position.
//
//     locked port History = calm.Mailbox<Int, Payment>
//
//     with History = calm.Mailbox<Int, Payment>.new(limits) { … }  // around all of the threads
//     calm.post(History, :insert(id, payment, :first))             // on any producer
//     calm.post_page(History, page)                                // or a stretch's new rows
//     calm.post_sort(History, ids)                                 // or a new order
//     batch = History.collect(budget, top)                         // on the interface thread
//     batch = History.show_now(:remove(id), top)                   // there too, for a tap
//     calm.apply_edits(take batch.edits, edit rows)                // after either
//
// core/README.md defines the words that the comments and claims use.

pub module

import semaphore { Semaphore }
import tasks { CancelReason, Notify }
import ./core/changes
import ./core/chunks
import ./core/limits { Demand, Recheck, Room, has_room }
import ./core/lists {
  after_all, fit_in_turn, is_first_flaw, is_first_flaw_of_page, is_first_repeat, is_resorted,
}
import ./core/pages { Refusal }
import ./core/reconciler { Reconciler, Updated }

pub type Change<Id: Owned, Value: Owned> = changes.Change<Id, Value>
pub type Place<Id: Owned> = changes.Place<Id>
pub type Page<Id: Owned, Value: Owned> = changes.Page<Id, Value>
pub type Entry<Id: Owned, Value: Owned> = changes.Entry<Id, Value>
pub type Frames = changes.Frames
pub type Edit<Value: Owned> = changes.Edit<Value>
pub type Batch<Value: Owned> = changes.Batch<Value>
pub type Limits = limits.Limits
pub type BadChange = changes.BadChange
pub type Flaw = changes.Flaw
pub type BadPage = changes.BadPage
pub type BadTop = changes.BadTop

// The mailbox has been closed, so nothing was posted.
pub data Closed {}

Closed is Shown {
  fn text(self) -> Text { "the mailbox is closed" }
}

// Whether a group was posted. If it wasn't, it's handed back to be tried again.
pub type Attempt<Id: Owned, Value: Owned> = posted | full(List<Change<Id, Value>>)

// The same, for a page.
pub type PageAttempt<Id: Owned, Value: Owned> = posted | full(Page<Id, Value>)

// The same, for a re-sort, whose ids are only borrowed.
pub type SortAttempt = posted | full

// Producers that find no room wait in `line`, and only the first of them waits for `room_freed`.
// Only proofs have the number of changes in the `largest_group` that has been posted, which starts
// as 1, and in the `largest_spread` page. A page that's posted together counts as a group.
pub port type Mailbox<Id: Key + Copy + Owned, Value: Owned> {
  rows: Reconciler<Id, Value>,
  limits: Limits,
  line: Semaphore,
  room_freed: Notify,
  closed: Bool = false,
  largest_group: ProofOnly<Size> = proof_only(1),
  largest_spread: ProofOnly<Size> = proof_only(0),
}
  // Only a post that's itself larger than a limit takes the mailbox past it.
  claim @rows.pending() <= max(@limits.max_pending, max(@largest_group, @largest_spread))
  claim every id: Id { @rows.tied_to(id) <= max(@limits.max_tied, @largest_group) }
  claim @largest_group >= 1
  claim every method { @limits == old @limits and (@closed or not old @closed) }

// Returns a mailbox for a screen that has no rows yet.
pub fn Mailbox.new(limits: Limits) -> Mailbox<Id, Value> uses tasks {
  claim result.rows.starts_with([]) and result.limits == limits and not result.closed

  mailbox_for(Reconciler<Id, Value>.new(), limits)
}

// Returns a mailbox for a screen that already shows these rows, in this order. It fails with the
// index of an id that's repeated.
pub fn Mailbox.showing(ids: [Id], limits: Limits) -> Mailbox<Id, Value> fails BadChange uses tasks {
  claim if succeeds {
    result.rows.starts_with(ids) and result.limits == limits and not result.closed
  }

  mailbox_for(Reconciler<Id, Value>.showing(ids), limits)
}

fn mailbox_for<Id: Key + Copy + Owned, Value: Owned>(
  take rows: Reconciler<Id, Value>,
  limits: Limits,
) -> Mailbox<Id, Value> uses tasks {
  proved require rows.pending() == 0 and every id: Id { rows.turn_of(id) == 0 }

  Mailbox { rows, limits, line: Semaphore.new(1), room_freed: Notify.new() }
}

// Posts one change, as `post_group` does.
pub fn post<Id: Key + Copy + Owned, Value: Owned>(
  mailbox: port Mailbox<Id, Value>,
  take change: Change<Id, Value>,
) fails BadChange | Closed | CancelReason uses tasks {
  match take change {
    :update(id, value) => if take mailbox.try_update(id, value) is :refused(returned) {
      wait_and_post(mailbox, [:update(id, returned)])
    }
    other => if take mailbox.try_post_one(other) is some(returned) {
      wait_and_post(mailbox, [returned])
    }
  }
}

// Posts changes that will appear in the same frame, and waits its turn if there's no room for them.
// If it fails, none of them was posted.
//
// Only collecting is sure to make room, so the interface thread should use `show_now` or `try_post`
// instead.
pub fn post_group<Id: Key + Copy + Owned, Value: Owned>(
  mailbox: port Mailbox<Id, Value>,
  take group: List<Change<Id, Value>>,
) fails BadChange | Closed | CancelReason uses tasks {
  if take mailbox.try_post(group) is :full(returned) { wait_and_post(mailbox, returned) }
}

fn wait_and_post<Id: Key + Copy + Owned, Value: Owned>(
  mailbox: port Mailbox<Id, Value>,
  take group: List<Change<Id, Value>>,
) fails BadChange | Closed | CancelReason uses tasks {
  var held = group
  wait_in_line(mailbox, () => {
    (again, recheck) = try take mailbox.post_in_turn(held.take())
    held = again
    recheck
  })
}

// Makes a stretch of the list exactly a page's rows, by as few moves as possible, and waits its
// turn if there's no room for the rows that change. If it fails, none of it was posted.
//
// The interface thread should use `try_post_page` instead.
pub fn post_page<Id: Key + Copy + Owned, Value: Owned>(
  mailbox: port Mailbox<Id, Value>,
  take page: Page<Id, Value>,
) fails BadPage | Closed | CancelReason uses tasks {
  :full(returned) = take mailbox.try_post_page(page) else return

  var held = some(returned)
  wait_in_line(mailbox, () => {
    next = held.take() else panic("a page that was posted isn't offered again")
    (again, recheck) = try take mailbox.post_page_in_turn(next)
    held = again
    recheck
  })
}

// Puts these rows in this order, in the positions that they have between them when its turn comes.
// It never adds or removes a row, so it skips an id that isn't in the list. Otherwise it acts as a
// page of the whole list that's posted together.
//
// The interface thread should use `try_post_sort` instead.
pub fn post_sort<Id: Key + Copy + Owned, Value: Owned>(mailbox: port Mailbox<Id, Value>, ids: [Id])
    fails BadPage | Closed | CancelReason uses tasks {
  if mailbox.try_post_sort(ids) is :full {
    wait_in_line(mailbox, () => mailbox.post_sort_in_turn(ids))
  }
}

// Calls `offer` once it's this producer's turn, and again whenever its recheck is due, until it
// returns none.
fn wait_in_line<Id: Key + Copy + Owned, Value: Owned, E>(
  mailbox: port Mailbox<Id, Value>,
  offer: nonblocking fn() -> Recheck? fails E,
) fails E | CancelReason uses tasks {
  var due: Size? = none
  semaphore.with_permit_from(
    request => mailbox.handle_line(request),
    () => {
      was_posted = mailbox.room_freed().wait_until(() => {
        if due is some(most) and mailbox.pending() > most and not mailbox.is_closed() {
          return false
        }

        recheck = offer() else return true
        due = if due is none { recheck.after_first } else { recheck.after_later }
        false
      })

      if not was_posted {
        fail tasks.cancel_reason() else panic("only a cancel ends the wait early")
      }
    },
  )
}

// Applies a batch's edits to a plain list, and is quick however many there are. It panics if a
// position isn't in the list.
pub inline fn apply_edits<Value: Owned>(take edits: List<Edit<Value>>, edit rows: List<Value>) {
  // Rule 2.
  claim fit_in_turn(old rows, edits) and identical(rows, after_all(old rows, edits))

  chunks.apply_edits(edits, edit rows)
}

// Posts a group if that needs no wait. It doesn't take room that another producer is waiting for.
pub fn Mailbox.try_post(edit self, take group: List<Change<Id, Value>>) -> Attempt<Id, Value>
    fails BadChange | Closed uses tasks {
  claim if old @closed { fails Closed } else { succeeds or fails BadChange }
  claim if fails BadChange(bad) { is_first_flaw((old @rows).wanted(), group, bad) }
  claim if succeeds and result is :posted {
    @has_posted(old self, group)
  } else {
    @is_unchanged(old self)
  }

  claim if succeeds and result is :full(returned) { identical(returned, group) }
  claim if @pending() > (old self).pending() { found_no_line() }
  claim if @pending() < (old self).pending() { woke_any_line() }
  claim if succeeds and group.size == 1 {
    (result is :posted) == (old self).takes_change_to(group[0].id())
  }

  claim if succeeds and group.size != 1 {
    (result is :posted) == (old self).takes_group(group, @rows.asked())
  }

  if group.size != 1 { return @offer_group(group, has_turn: false) }
  if take @try_post_one(group.remove(0)) is some(returned) { :full([returned]) } else { :posted }
}

// Posts a page if that needs no wait. It doesn't take room that another producer is waiting for.
pub fn Mailbox.try_post_page(edit self, take page: Page<Id, Value>) -> PageAttempt<Id, Value>
    fails BadPage | Closed uses tasks {
  claim if old @closed { fails Closed } else { succeeds or fails BadPage }
  claim if fails BadPage(bad) { is_first_flaw_of_page((old @rows).wanted(), page, bad) }
  claim if succeeds { @rows.has_worked_out(old @rows, page) }
  claim if succeeds and result is :posted {
    @has_posted_page(old self, page.frames)
  } else {
    @is_unchanged(old self)
  }

  claim if succeeds and result is :full(returned) { identical(returned, page) }
  claim if @pending() > (old self).pending() { found_no_line() }
  claim if @pending() < (old self).pending() { woke_any_line() }
  claim if succeeds {
    (result is :posted) == (old self).takes_group(@rows.paged(), @rows.asked())
  }

  // A spread page that changes only pending rows never waits, and nor does any that changes none.
  claim if succeeds
      and page.frames is :spread
      and every change in @rows.paged() { (old @rows).is_pending(change.id()) } {
    result is :posted
  }

  claim if succeeds and @rows.paged().is_empty() { result is :posted }

  if take @offer_page(page, has_turn: false) is some(refusal) {
    :full(take refusal.page)
  } else {
    :posted
  }
}

// Posts a re-sort if that needs no wait. It doesn't take room that another producer is waiting for.
pub fn Mailbox.try_post_sort(edit self, ids: [Id]) -> SortAttempt fails BadPage | Closed
    uses tasks {
  claim if old @closed { fails Closed } else { succeeds or fails BadPage }
  claim if fails BadPage(bad) { is_first_repeat(ids, bad) }
  claim if succeeds { ids.all_distinct(id => id) }
  claim if succeeds and result is :posted {
    @has_sorted(old self, ids)
  } else {
    @is_unchanged(old self)
  }

  claim if @pending() > (old self).pending() { found_no_line() }
  claim if @pending() < (old self).pending() { woke_any_line() }
  claim if succeeds {
    (result is :posted) == (old self).takes_group(@rows.paged(), @rows.asked())
  }

  if @closed { fail Closed {} }

  page = @rows.page_to_sort(ids)
  if @try_post_page(page) is :posted { :posted } else { :full }
}

// Returns the next frame's batch, which has an edit for each of at most `budget` rows. The
// exception is rows that have to appear together: if the oldest such set is larger than a budget of
// 1 or more, it's the whole batch.
//
// `top` is the position of the row at the top of the screen, or 0 if there are no rows. Positions
// assume that every earlier batch has been applied, and that nothing else edits the screen's list.
pub fn Mailbox.collect(edit self, budget: Size, top: Size) -> Batch<Value> fails BadTop uses tasks {
  claim fails == (top > 0 and top >= (old @rows).screen().size)
  claim if succeeds {
    @rows.has_collected(old @rows, result, budget, top)
  } else {
    @is_unchanged(old self)
  }

  claim if succeeds {
    result.edits.size <= max(budget, max(@limits.max_tied, @largest_group))
  }

  claim if @pending() < (old self).pending() { woke_any_line() }

  before = @rows.pending()
  batch = @rows.collect(budget, top)
  @wake_if_below(before)
  batch
}

// Posts the interface thread's own change, and returns a batch that brings its row up to date.
// Apply that before asking for another. It needs no room, so it never waits or hands the change
// back. `top` is as for `collect`.
//
// Other rows go on waiting, except that an edit to this row brings any that a group has tied to it.
pub fn Mailbox.show_now(edit self, take change: Change<Id, Value>, top: Size) -> Batch<Value>
    fails BadChange | BadTop | Closed uses tasks {
  claim if old @closed {
    fails Closed
  } else if top > 0 and top >= (old @rows).screen().size {
    fails BadTop
  } else {
    succeeds or fails BadChange
  }

  claim if fails BadChange(bad) { is_first_flaw((old @rows).wanted(), [change], bad) }
  claim if succeeds {
    @rows.has_shown(old @rows, change, result, top)
  } else {
    @is_unchanged(old self)
  }

  claim @largest_group == old @largest_group and @largest_spread == old @largest_spread
  claim if @pending() < (old self).pending() { woke_any_line() }

  if @closed { fail Closed {} }

  before = @rows.pending()
  batch = @rows.show_now(change, top)
  @wake_if_below(before)
  batch
}

// How many distinct rows are waiting to be collected.
pub fn Mailbox.pending(self) -> Size { @rows.pending() }

// Makes every post fail from now on, including those that are waiting. What's pending can still be
// collected.
pub fn Mailbox.close(edit self) uses tasks {
  claim @closed and @is_unchanged(old self) and Mailbox.wake_line called

  @closed = true
  @wake_line()
}

pub fn Mailbox.is_closed(self) -> Bool { @closed }

// Does what `try_post_one` would for an update, and is kept apart for speed, since it leaves the id
// and any old value to be freed outside the lock. An update never makes room, so it wakes nobody.
internal fn Mailbox.try_update(edit self, id: Id, take value: Value) -> Updated<Value>
    fails BadChange | Closed uses tasks {
  spec group = [Change<Id, Value>.update(id, old value)]

  claim if old @closed { fails Closed } else { succeeds or fails BadChange }
  claim if fails BadChange(bad) { is_first_flaw((old @rows).wanted(), group, bad) }
  claim if succeeds and result is not :refused(_) {
    @has_posted(old self, group)
  } else {
    @is_unchanged(old self)
  }

  claim if succeeds and result is :refused(returned) { identical(returned, value) }
  claim if @pending() > (old self).pending() { found_no_line() }
  claim if succeeds {
    (result is not :refused(_)) == (old self).takes_change_to(id)
  }

  room = @room(has_turn: false)
  @rows.update(id, value, demand => room.admits(demand))
}

// Posts a change if that needs no wait, or else hands it back.
internal fn Mailbox.try_post_one(edit self, take change: Change<Id, Value>) -> Change<Id, Value>?
    fails BadChange | Closed uses tasks {
  claim if old @closed { fails Closed } else { succeeds or fails BadChange }
  claim if fails BadChange(bad) { is_first_flaw((old @rows).wanted(), [change], bad) }
  claim if succeeds and result is none {
    @has_posted(old self, [change])
  } else {
    @is_unchanged(old self)
  }

  claim if succeeds and result is some(returned) { identical(returned, change) }
  claim if @pending() > (old self).pending() { found_no_line() }
  claim if @pending() < (old self).pending() { woke_any_line() }
  claim if succeeds { (result is none) == (old self).takes_change_to(change.id()) }

  room = @room(has_turn: false)
  refused = @rows.post_one(change, demand => room.admits(demand))
  @wake_if_below(room.pending)
  refused
}

// The next three are for the first in line. If there's no room, each hands back what it took, and
// says when to try again.
internal fn Mailbox.post_in_turn(
  edit self,
  take group: List<Change<Id, Value>>,
) -> (List<Change<Id, Value>>, Recheck)? fails BadChange | Closed uses tasks {
  claim if old @closed { fails Closed } else { succeeds or fails BadChange }
  claim if fails BadChange(bad) { is_first_flaw((old @rows).wanted(), group, bad) }
  claim if succeeds and result is none {
    @has_posted(old self, group)
  } else {
    @is_unchanged(old self)
  }

  claim if succeeds and result is some((returned, _)) { identical(returned, group) }
  claim if @pending() < (old self).pending() { woke_any_line() }
  claim if succeeds {
    (result is none) == has_room(@limits, (old self).pending(), @rows.asked())
  }

  // The first in line never waits once the frames have emptied the mailbox.
  claim if succeeds and (old self).pending() == 0 { result is none }

  :full(returned) = take @offer_group(group, has_turn: true) else return none
  recheck = Recheck.of_group(@pending(), returned.size)
  (returned, recheck)
}

internal fn Mailbox.post_page_in_turn(
  edit self,
  take page: Page<Id, Value>,
) -> (Page<Id, Value>, Recheck)? fails BadPage | Closed uses tasks {
  claim if old @closed { fails Closed } else { succeeds or fails BadPage }
  claim if fails BadPage(bad) { is_first_flaw_of_page((old @rows).wanted(), page, bad) }
  claim if succeeds { @rows.has_worked_out(old @rows, page) }
  claim if succeeds and result is none {
    @has_posted_page(old self, page.frames)
  } else {
    @is_unchanged(old self)
  }

  claim if succeeds and result is some((returned, _)) { identical(returned, page) }
  claim if @pending() < (old self).pending() { woke_any_line() }
  claim if succeeds {
    (result is none) == has_room(@limits, (old self).pending(), @rows.asked())
  }

  claim if succeeds and (old self).pending() == 0 { result is none }

  // A spread page waits only for room among the pending rows, whatever is tied together.
  claim if succeeds
      and page.frames is :spread
      and (old self).pending() + @rows.asked().new_rows <= @limits.max_pending {
    result is none
  }

  Refusal { page: returned, rows, size } = try take @offer_page(page, has_turn: true)
  (returned, Recheck.of_page(@limits, @pending(), size, rows))
}

internal fn Mailbox.post_sort_in_turn(edit self, ids: [Id]) -> Recheck? fails BadPage | Closed
    uses tasks {
  claim if old @closed { fails Closed } else { succeeds or fails BadPage }
  claim if fails BadPage(bad) { is_first_repeat(ids, bad) }
  claim if succeeds and result is none {
    @has_sorted(old self, ids)
  } else {
    @is_unchanged(old self)
  }

  claim if @pending() < (old self).pending() { woke_any_line() }
  claim if succeeds {
    (result is none) == has_room(@limits, (old self).pending(), @rows.asked())
  }

  claim if succeeds and (old self).pending() == 0 { result is none }

  if @closed { fail Closed {} }

  page = @rows.page_to_sort(ids)
  (_, recheck) = try @post_page_in_turn(page)
  recheck
}

internal fn Mailbox.handle_line(edit self, request: semaphore.Request) -> semaphore.Response
    uses tasks {
  claim @is_unchanged(old self)

  @line.handle(request)
}

internal fn Mailbox.room_freed(self) -> Notify { @room_freed }

fn Mailbox.offer_group(
  edit self,
  take group: List<Change<Id, Value>>,
  has_turn: Bool,
) -> Attempt<Id, Value> fails BadChange | Closed uses tasks {
  room = @room(has_turn)
  size = group.size
  refused = @rows.post_group(group, demand => room.admits(demand))
  if take refused is some(returned) { return :full(returned) }

  @largest_group = proof_only(max(@largest_group, size))
  @wake_if_below(room.pending)
  :posted
}

fn Mailbox.offer_page(edit self, take page: Page<Id, Value>, has_turn: Bool) -> Refusal<Id, Value>?
    fails BadPage | Closed uses tasks {
  claim if old @closed { fails Closed } else { succeeds or fails BadPage }
  claim if @pending() > (old self).pending() { has_turn or found_no_line() }
  claim if @pending() < (old self).pending() { woke_any_line() }

  room = @room(has_turn)
  frames = page.frames
  refused = @rows.post_page(page, demand => room.admits(demand))
  if refused is not none { return refused }

  match frames {
    :together => @largest_group = proof_only(max(@largest_group, @rows.paged().size))
    :spread => @largest_spread = proof_only(max(@largest_spread, @rows.paged().size))
  }

  @wake_if_below(room.pending)
  none
}

// What every post starts with. One that `has_turn` is the first in line.
inline fn Mailbox.room(self, has_turn: Bool) -> Room fails Closed uses tasks {
  if @closed { fail Closed {} }

  Room {
    limits: @limits,
    pending: @pending(),
    is_behind_line: not has_turn and not @line.is_idle(),
  }
}

fn Mailbox.wake_if_below(self, pending_before: Size) uses tasks {
  if @rows.pending() < pending_before and not @line.is_idle() { @wake_line() }
}

fn Mailbox.wake_line(self) uses tasks { @room_freed.wake_all() }

// The claims above use these words, and those in core/rules.stet.

spec fn Mailbox.has_posted(self, before: Mailbox<Id, Value>, group: [Change<Id, Value>]) -> Bool {
  @rows.has_posted(before.rows, group)
    and (@largest_group == before.largest_group or @largest_group == group.size)
    and @largest_spread == before.largest_spread
}

spec fn Mailbox.has_posted_page(self, before: Mailbox<Id, Value>, frames: Frames) -> Bool {
  if frames is :together { return @has_posted(before, @rows.paged()) }

  @rows.has_spread(before.rows, @rows.paged())
    and @largest_group == before.largest_group
    and @largest_spread == max(before.largest_spread, @rows.paged().size)
}

// Rule 11. A re-sort only reorders, and its changes are one group.
spec fn Mailbox.has_sorted(self, before: Mailbox<Id, Value>, ids: [Id]) -> Bool {
  is_resorted(@rows.wanted(), before.rows.wanted(), ids) and @has_posted(before, @rows.paged())
}

spec fn Mailbox.is_unchanged(self, before: Mailbox<Id, Value>) -> Bool {
  @rows.is_unchanged(before.rows)
    and @largest_group == before.largest_group
    and @largest_spread == before.largest_spread
}

// A single change waits only if it adds a row, and there's a line or the mailbox is full.
spec fn Mailbox.takes_change_to(self, id: Id) -> Bool {
  @rows.is_pending(id) or (found_no_line() and @pending() < max(@limits.max_pending, 1))
}

// Any other group, or a page's changes, can also be held up by the rows that it would tie together.
spec fn Mailbox.takes_group(self, group: [Change<Id, Value>], demand: Demand) -> Bool {
  adds_no_row = every change in group { @rows.is_pending(change.id()) }
  (adds_no_row or found_no_line()) and has_room(@limits, @pending(), demand)
}

spec fn found_no_line() -> Bool { Semaphore.is_idle returned true }

spec fn woke_any_line() -> Bool { found_no_line() or Mailbox.wake_line called }
