// Tracks two lists, the screen and the wanted list, and gives out the edits that turn the first
// into the second. It never waits, and knows nothing of threads. This folder's README.md defines
// its words, and says what each file is for.

part rules, ledger, groups, frames, stretches, seats
part proofs/ledger, proofs/groups, proofs/frames, proofs/stretches, proofs/seats

import ./backlog as backlogs { Backlog, BundleId, Ticket }
import ./bridges { Bridges, least_span }
import ./changes { BadChange, BadPage, BadTop, Batch, Change, Edit, Flaw, Frames, Page, Place }
import ./directory { Directory }
import ./layout as layouts { Bookmark, Layout }
import ./limits { Demand, too_many_rows }
import ./lists {
  Row, Subject, after_change, after_changes, after_edit, after_edits, after_page, displaced,
  entry_index, fits, flaw_of, has_distinct_ids, has_no_flaws, has_place, has_sound_entries,
  index_for, index_of, is_asked_for, is_first_flaw, is_first_flaw_of_page, is_sound_page,
  is_up_to_date_for, row_from, row_with, with_row, without_row,
}
import ./marks { Marks }
import ./order { Slot, Spot, head, tail }
import ./pages { Found, Reading, Refusal, has_found, has_indexed, has_passed, is_widened }
import ./scroll { position_after, takes_only_old_rows }
import ./sorts

// Only proofs have the changes that were `worked_out` for the last page, and where it `ended`.
pub type Reconciler<Id: Key + Copy + Owned, Value: Owned> {
  ledger: Ledger<Id, Value>,
  worked_out: ProofOnly<List<Change<Id, Value>>> = proof_only([]),
  ended: ProofOnly<Place<Id>> = proof_only(:last),
}
  claim @ledger.is_valid()

// What became of an update's value. It may have replaced one that was still pending.
pub type Updated<Value: Owned> = stored | replaced(Value) | refused(Value)

pub fn Reconciler.new() -> Reconciler<Id, Value> {
  claim result.starts_with([])
  claim never panics except [too_many_rows]
  claim terminates

  Reconciler { ledger: Ledger<Id, Value>.of_slots(Directory<Id>.new(), []) }
}

// Starts from a screen that already shows these rows, in this order.
pub fn Reconciler.showing(ids: [Id]) -> Reconciler<Id, Value> fails BadChange {
  claim if succeeds { result.starts_with(ids) }
  claim if fails bad {
    bad.flaw is :duplicate_row and bad.index < ids.size and ids[..bad.index].has(ids[bad.index])
  }

  claim never panics except [too_many_rows]
  claim terminates

  var slots = Directory<Id>.new(ids.size)
  for index, id in ids {
    invariant slots.is_valid() and slots.is_swept() and slots.is_dense(index)

    (_, is_new) = slots.get_or_add(id)
    if not is_new { fail BadChange { index, flaw: :duplicate_row } }
  }

  Reconciler { ledger: Ledger<Id, Value>.of_slots(slots, ids) }
}

// How many distinct rows are waiting to be collected.
pub fn Reconciler.pending(self) -> Size { @ledger.pending() }

// Does what `post_one` would for an update, which is the most common change. It frees neither the
// id nor a value that it replaces, so that the caller can do that outside the lock.
pub inline fn Reconciler.update(
  edit self,
  id: Id,
  take value: Value,
  has_room: fn(Demand) -> Bool,
) -> Updated<Value> fails BadChange {
  spec group = [Change<Id, Value>.update(id, old value)]

  claim if fails bad { is_first_flaw((old self).wanted(), group, bad) }
  claim if succeeds {
    (result is not :refused(_)) == ((old self).is_pending(id) or has_room(one_new_row))
  }

  claim if succeeds and result is :refused(returned) { identical(returned, value) }
  claim if fails or result is :refused(_) {
    @is_unchanged(old self)
  } else {
    @has_posted(old self, group) and @took_one_at_most(old self, id)
  }

  claim never panics except [too_many_rows]
  claim terminates

  @ledger.update(id, value, has_room)
}

// Folds in a change, or hands it back if `has_room` says no. It does what `post_group` would for a
// group of one, except that it doesn't ask about a row that's already pending.
pub inline fn Reconciler.post_one(
  edit self,
  take change: Change<Id, Value>,
  has_room: fn(Demand) -> Bool,
) -> Change<Id, Value>? fails BadChange {
  claim if fails bad { is_first_flaw((old self).wanted(), [change], bad) }
  claim if succeeds {
    (result is none) == ((old self).is_pending(change.id()) or has_room(one_new_row))
  }

  claim if succeeds and result is some(returned) { identical(returned, change) }
  claim if succeeds and result is none {
    @has_posted(old self, [change]) and @took_one_at_most(old self, change.id())
  } else {
    @is_unchanged(old self)
  }

  claim never panics except [too_many_rows, "deep recursion"]
  claim terminates

  @ledger.post_one(change, has_room)
}

// Folds in a group's changes, in order, or hands it back if `has_room` says no.
pub fn Reconciler.post_group(
  edit self,
  take group: List<Change<Id, Value>>,
  has_room: fn(Demand) -> Bool,
) -> List<Change<Id, Value>>? fails BadChange {
  claim if fails bad { is_first_flaw((old self).wanted(), group, bad) }
  claim if succeeds { (old self).is_fair_demand(group, @asked()) }
  claim if succeeds { (result is none) == has_room(@asked()) }
  claim if succeeds and result is some(returned) { identical(returned, group) }
  claim if succeeds and result is none {
    @has_posted(old self, group) and @took_at_most(old self, @asked())
  } else {
    @is_unchanged(old self)
  }

  claim never panics except [too_many_rows, "deep recursion"]
  claim terminates

  proof tally_extremes(@ledger, group, group.size)

  @ledger.post_group(group, has_room)
}

// Works out a page's changes and folds them in, or hands it back if `has_room` says no.
pub fn Reconciler.post_page(
  edit self,
  take page: Page<Id, Value>,
  has_room: fn(Demand) -> Bool,
) -> Refusal<Id, Value>? fails BadPage {
  claim if fails bad { is_first_flaw_of_page((old self).wanted(), page, bad) }
  claim if succeeds { @has_worked_out(old self, page) }
  claim if succeeds { (old self).is_fair_demand(@paged(), @asked()) }
  claim if succeeds { (result is none) == has_room(@asked()) }
  claim if succeeds and result is some(refusal) { identical(refusal.page, page) }
  claim if fails or result is not none {
    @is_unchanged(old self)
  } else if page.frames is :together {
    @has_posted(old self, @paged()) and @took_at_most(old self, @asked())
  } else {
    @has_spread(old self, @paged()) and @took_singly(old self, @asked())
  }

  claim if succeeds and page.frames is :spread {
    @asked().joined_rows == 0 and @asked().largest_bundle == 0
  }

  claim never panics except [too_many_rows, "deep recursion"]
  claim terminates

  @ledger.sweep()
  reading = @ledger.read(page)
  rows: ProofOnly<List<Row<Id, Value>>> = @ledger.wanted
  as_read: ProofOnly<Page<Id, Value>> = proof_only(Page { ..page, end: reading.end })
  group = pages.take_changes(edit page.entries, reading, rows, as_read)
  @ended = reading.end
  @worked_out = proof_only(group)

  proof kept_rows_agree(old @ledger, @ledger, group, group.size)
  returned = try take @post_changes_of_page(group, page.frames, has_room)
  pages.refuse(page, returned, reading, rows, as_read)
}

// Folds in a page's changes, or hands them back if `has_room` says no.
fn Reconciler.post_changes_of_page(
  edit self,
  take group: List<Change<Id, Value>>,
  frames: Frames,
  has_room: fn(Demand) -> Bool,
) -> List<Change<Id, Value>>? {
  proved require has_no_flaws(@wanted(), group, group.size) and @ledger.inserts_only_new_rows(group)
  proved require @ledger.slots.is_swept()
  claim (old self).is_fair_demand(group, @asked()) and (result is none) == has_room(@asked())
  claim if result is some(returned) {
    identical(returned, group) and @is_unchanged(old self)
  } else if frames is :together {
    @has_posted(old self, group) and @took_at_most(old self, @asked())
  } else {
    @has_spread(old self, group) and @took_singly(old self, @asked())
  }

  claim if frames is :spread { @asked().joined_rows == 0 and @asked().largest_bundle == 0 }

  strays = @ledger.strays_in(group)
  proof tally_extremes(@ledger, group, group.size)
  refused = match frames {
    :together => @post_group(group, has_room)
    :spread => @ledger.post_singly(group, has_room)
  } catch _ {
    panic("a page's changes have no flaw")
  }

  if refused is not none { return refused }

  prove if frames is :together {
    @has_posted(old self, old group) and @took_at_most(old self, @asked())
  }

  prove if frames is :spread {
    @has_spread(old self, old group) and @took_singly(old self, @asked())
  }

  @ledger.recheck_strays(strays)
  none
}

// Returns the page that re-sorts the wanted list as it is now.
pub fn Reconciler.page_to_sort(edit self, ids: [Id]) -> Page<Id, Value> fails BadPage {
  claim fails == not ids.all_distinct(id => id)
  claim if fails bad { lists.is_first_repeat(ids, bad) }
  claim if succeeds { lists.is_page_for(result, @wanted(), ids) }
  claim @is_unchanged(old self)
  claim never panics except [too_many_rows, "deep recursion"]
  claim terminates

  sorts.page_for(@ledger.wanted_ids(), ids, @ledger.wanted)
}

// Returns the next frame's batch. `top` is the position of the row at the top of the screen, or 0
// if there are no rows.
pub fn Reconciler.collect(edit self, budget: Size, top: Size) -> Batch<Value> fails BadTop {
  claim fails == (top > 0 and top >= (old self).screen().size)
  claim if succeeds {
    @has_collected(old self, result, budget, top)
  } else {
    @is_unchanged(old self)
  }

  claim never panics except [too_many_rows, "deep recursion"]
  claim terminates

  @check_top(top)
  edits = @ledger.next_edits(budget)
  @batch_of(edits, top, proof_only(old self))
}

// Folds in a change, and returns a batch that brings its row up to date. It needs no room, since it
// leaves no new row pending.
pub fn Reconciler.show_now(edit self, take change: Change<Id, Value>, top: Size) -> Batch<Value>
    fails BadTop | BadChange {
  claim if top > 0 and top >= (old self).screen().size {
    fails BadTop
  } else {
    succeeds or fails BadChange
  }

  claim if fails BadChange(bad) { is_first_flaw((old self).wanted(), [change], bad) }
  claim if succeeds { @has_shown(old self, change, result, top) } else { @is_unchanged(old self) }
  claim never panics except [too_many_rows, "deep recursion"]
  claim terminates

  @check_top(top)
  proof is_up_to_date(@ledger)
  id = copy change.id()
  _ = @ledger.post_one(change, _ => true)
  proof lists.change_was_made(old @ledger.wanted, old change)
  edits = @ledger.settle_early(id)
  @batch_of(edits, top, proof_only(old self))
}

// The batch for the edits that have just been made. Only proofs have the state `before` the call.
inline fn Reconciler.batch_of(
  self,
  take edits: List<Edit<Value>>,
  top: Size,
  before: ProofOnly<Reconciler<Id, Value>>,
) -> Batch<Value> {
  proved require @has_applied(before, edits) and takes_only_old_rows(edits)
  claim identical(result.edits, edits) and result.pending == @pending() and @shows_what_is_settled()
  claim @has_kept_steady(before, result.edits, top, top + result.scroll_by)

  proof is_up_to_date(@ledger)
  proof if top < before.screen().size { stays_on_screen(before.screen(), edits, @edited(), top) }

  scroll_by = scroll.adjustment(edits, top, @ledger.layout.shown())
  Batch { edits, scroll_by, pending: @pending() }
}

inline fn Reconciler.check_top(self, top: Size) fails BadTop {
  seat = @ledger.layout.shown()
  if top > 0 and top >= seat { fail BadTop { top, rows: seat } }
}
