// The package's rules, in the words that the claims of a Reconciler and a Mailbox use. They're
// numbered as in NOTES.md. None of this is compiled.

part of reconciler

// The list that the posts have made, and the one that the batches have made.
pub spec fn Reconciler.wanted(self) -> [Row<Id, Value>] { @ledger.wanted }

pub spec fn Reconciler.screen(self) -> [Row<Id, Value>] { @ledger.screen }

// A pending row's place in the queue, which it shares with the rows that it's tied to. Any other
// row has 0.
pub spec fn Reconciler.turn_of(self, id: Id) -> Int { @ledger.turn_of(id) }

pub spec fn Reconciler.is_pending(self, id: Id) -> Bool { @turn_of(id) > 0 }

// Whether a wanted row is on the screen, and isn't waiting to move. It may be waiting for a
// value.
pub spec fn Reconciler.is_seated(self, id: Id) -> Bool { @ledger.is_seated(id) }

// How many pending rows have to appear with this one, counting itself.
pub spec fn Reconciler.tied_to(self, id: Id) -> Int { @ledger.tied_to(id) }

// The row that each edit of the last batch was for.
pub spec fn Reconciler.edited(self) -> [Subject<Id>] { @ledger.edited }

// The changes that were worked out for the last page.
pub spec fn Reconciler.paged(self) -> [Change<Id, Value>] { @worked_out }

// The demand that `has_room` was given for the last group or page.
pub spec fn Reconciler.asked(self) -> Demand { @ledger.asked }

// Rule 1. The rows that aren't pending are shown just as they're wanted, and in that order. So
// once nothing is pending, the screen is the wanted list.
pub spec fn Reconciler.shows_what_is_settled(self) -> Bool {
  (@pending() > 0 or identical(@screen(), @wanted()))
    and (every id: Id {
      @is_pending(id) or @is_seated(id) == (index_of(@wanted(), id) >= 0)
    })
    and (every id: Id {
      @is_pending(id) or identical(row_with(@screen(), id), row_with(@wanted(), id))
    })
    and every a: Id, b: Id {
      if not @is_pending(a) and not @is_pending(b) {
        (index_of(@screen(), a) < index_of(@screen(), b))
          == (index_of(@wanted(), a) < index_of(@wanted(), b))
      }
    }
}

pub spec fn Reconciler.starts_with(self, ids: [Id]) -> Bool {
  rows = lists.rows_of<Id, Value>(ids)
  identical(@screen(), rows) and identical(@wanted(), rows) and @pending() == 0 and every id: Id {
    @turn_of(id) == 0 and @is_seated(id) == (index_of(rows, id) >= 0)
  }
}

// What a call that fails, or finds no room, leaves behind.
pub spec fn Reconciler.is_unchanged(self, before: Reconciler<Id, Value>) -> Bool {
  identical(@wanted(), before.wanted())
    and identical(@screen(), before.screen())
    and @pending() == before.pending()
    and @ledger.has_seats_of(before.ledger)
    and every id: Id {
      @turn_of(id) == before.turn_of(id) and @tied_to(id) == before.tied_to(id)
    }
}

// A post changes the wanted list as it would a plain one. For rule 4, it ties its own rows
// together, and unties no others.
pub spec fn Reconciler.has_posted(
  self,
  before: Reconciler<Id, Value>,
  group: [Change<Id, Value>],
) -> Bool {
  has_no_flaws(before.wanted(), group, group.size)
    and identical(@wanted(), after_changes(before.wanted(), group, group.size))
    and identical(@screen(), before.screen())
    and @ledger.has_kept_seats(before.ledger, group, group.size)
    and (every a in group {
      every b in group { @are_tied(a.id(), b.id()) }
    })
    and every a: Id, b: Id {
      if before.is_pending(a) and before.turn_of(a) == before.turn_of(b) { @are_tied(a, b) }
    }
}

// The last page's changes are those of its whole stretch, or of the first part if it has more.
pub spec fn Reconciler.has_worked_out(
  self,
  before: Reconciler<Id, Value>,
  page: Page<Id, Value>,
) -> Bool {
  opaque

  before.are_changes_of(Page { ..page, end: @ended }, @paged())
    and if page.has_more {
      lists.could_end_early(before.wanted(), page, @ended)
    } else {
      @ended == page.end
    }
}

// Rule 8. A page's changes give its stretch just its rows, each is one that it asks for,
// and as few as possible are moves.
pub spec fn Reconciler.are_changes_of(
  self,
  page: Page<Id, Value>,
  group: [Change<Id, Value>],
) -> Bool {
  rows = @wanted()
  is_sound_page(rows, page)
    and identical(after_changes(rows, group, group.size), after_page(rows, page))
    and (every change in group { is_asked_for(rows, page, change) })
    and lists.has_fewest_moves(rows, page, group)
    and (group.is_empty() or not lists.only_repeats(rows, page))
}

// Rule 9. A spread page changes the wanted list as a group would, but ties no rows together.
// Rows that were pending keep their turns and ties, and its other rows come after them.
pub spec fn Reconciler.has_spread(
  self,
  before: Reconciler<Id, Value>,
  group: [Change<Id, Value>],
) -> Bool {
  has_no_flaws(before.wanted(), group, group.size)
    and identical(@wanted(), after_changes(before.wanted(), group, group.size))
    and identical(@screen(), before.screen())
    and @ledger.has_kept_seats(before.ledger, group, group.size)
    and (every id: Id {
      if group.any(change => change.id() == id) {
        @is_pending(id) or @is_canceled(id)
      } else {
        @is_pending(id) == before.is_pending(id)
      }
    })
    and every a: Id, b: Id {
      if a != b and @is_pending(a) and @is_pending(b) {
        if before.is_pending(a) and before.is_pending(b) {
          (@turn_of(a) < @turn_of(b)) == (before.turn_of(a) < before.turn_of(b))
        } else if before.is_pending(a) {
          @turn_of(a) < @turn_of(b)
        } else {
          @turn_of(a) != @turn_of(b)
        }
      }
    }
}

// Rule 12. A row is seated after the first `count` changes if it was before and they leave it
// there, or if they last put it between seated rows, or ends of the list, that it's already shown
// between.
spec fn Ledger.is_kept(self, group: [Change<Id, Value>], count: Int, id: Id) -> Bool {
  opaque

  if not 0 < count <= group.size { return @is_seated(id) }

  change = group[count - 1]
  if change.id() != id or change is :update(_, _) { return @is_kept(group, count - 1, id) }

  rows = after_changes(@wanted, group, count)
  (at, shown_at) = (index_of(rows, id), index_of(@screen, id))
  at >= 0
    and shown_at >= 0
    and (if rows.get(at - 1) is some(above) {
      @is_kept(group, count - 1, above.id) and index_of(@screen, above.id) < shown_at
    })
    and if rows.get(at + 1) is some(below) {
      @is_kept(group, count - 1, below.id) and index_of(@screen, below.id) > shown_at
    }
}

spec fn Ledger.has_kept_seats(
  self,
  before: Ledger<Id, Value>,
  group: [Change<Id, Value>],
  count: Int,
) -> Bool {
  opaque

  every id: Id {
    if before.is_kept(group, count, id) { @is_seated(id) }
  }
}

// Rule 12 again. A batch moves no row that was seated, or that a tap's `group` of one has kept so.
pub spec fn Reconciler.has_moved_none_seated(
  self,
  before: Reconciler<Id, Value>,
  group: [Change<Id, Value>],
  edits: [Edit<Value>],
) -> Bool {
  @ledger.has_kept_seats(before.ledger, group, group.size) and every index, subject in @edited() {
    if before.ledger.is_kept(group, group.size, subject.id) {
      edits.get(index) is some(:update(_, _))
    }
  }
}

// Whether two rows are waiting for the same frame, apart from one that no frame needs to show.
pub spec fn Reconciler.are_tied(self, a: Id, b: Id) -> Bool {
  (@is_pending(a) or @is_canceled(a))
    and (@is_pending(b) or @is_canceled(b))
    and (not @is_pending(a) or not @is_pending(b) or @turn_of(a) == @turn_of(b))
}

pub spec fn Reconciler.is_canceled(self, id: Id) -> Bool {
  index_of(@wanted(), id) < 0 and index_of(@screen(), id) < 0
}

// Whether a post added no more rows than it asked for, and tied no more together.
pub spec fn Reconciler.took_at_most(self, before: Reconciler<Id, Value>, demand: Demand) -> Bool {
  @pending() <= before.pending() + demand.new_rows and every id: Id {
    @tied_to(id) <= before.tied_to(id) or @tied_to(id) <= demand.new_rows + demand.joined_rows
  }
}

pub spec fn Reconciler.took_singly(self, before: Reconciler<Id, Value>, demand: Demand) -> Bool {
  @pending() <= before.pending() + demand.new_rows
    and every id: Id { @tied_to(id) <= max(before.tied_to(id), 1) }
}

pub spec fn Reconciler.took_one_at_most(self, before: Reconciler<Id, Value>, id: Id) -> Bool {
  @took_at_most(before, if before.is_pending(id) { Demand { joined_rows: 1 } } else { one_new_row })
}

// Whether a demand is one that the limits can rely on, for this group.
pub spec fn Reconciler.is_fair_demand(self, group: [Change<Id, Value>], demand: Demand) -> Bool {
  demand.new_rows <= demand.rows <= group.size
    and (demand.new_rows == 0) == (every change in group { @is_pending(change.id()) })
    and ((@pending() > 0 and group.size > 0) or demand.joined_rows == 0)
    and (demand.largest_bundle == 0 or any id: Id { @tied_to(id) == demand.largest_bundle })
}

// All that a collection does.
pub spec fn Reconciler.has_collected(
  self,
  before: Reconciler<Id, Value>,
  batch: Batch<Value>,
  budget: Size,
  top: Size,
) -> Bool {
  identical(@wanted(), before.wanted())
    and batch.pending == @pending()
    and @shows_what_is_settled()
    and @has_applied(before, batch.edits)
    and @has_only_news(before, batch.edits, none)
    and @has_moved_none_seated(before, [], batch.edits)
    and @has_kept_turns(before)
    and @has_kept_to(before, batch.edits, budget)
    and @has_kept_steady(before, batch.edits, top, top + batch.scroll_by)
}

// All that showing a change at once does. For rule 10, its row isn't pending, and so is shown just
// as it's wanted.
pub spec fn Reconciler.has_shown(
  self,
  before: Reconciler<Id, Value>,
  change: Change<Id, Value>,
  batch: Batch<Value>,
  top: Size,
) -> Bool {
  flaw_of(before.wanted(), change) is none
    and identical(@wanted(), after_change(before.wanted(), change))
    and batch.pending == @pending()
    and not @is_pending(change.id())
    and @shows_what_is_settled()
    and @has_applied(before, batch.edits)
    and @has_only_news(before, batch.edits, some(change.id()))
    and @has_moved_none_seated(before, [change], batch.edits)
    and @has_taken_only(before, batch.edits, change.id())
    and @has_kept_order(before)
    and @has_kept_steady(before, batch.edits, top, top + batch.scroll_by)
}

// Rule 4. A batch with any edits settles all of the rows that were tied to this one, and a batch
// with none leaves them all pending. No other row is settled.
pub spec fn Reconciler.has_taken_only(
  self,
  before: Reconciler<Id, Value>,
  edits: [Edit<Value>],
  id: Id,
) -> Bool {
  edits.size <= max(before.tied_to(id), 1) and every other: Id {
    if other != id and before.is_pending(other) {
      @is_pending(other) == (edits.is_empty() or before.turn_of(other) != before.turn_of(id))
    }
  }
}

// Rule 10. No row has joined the queue, and those that are left have their order and their ties.
pub spec fn Reconciler.has_kept_order(self, before: Reconciler<Id, Value>) -> Bool {
  @pending() <= before.pending()
    and (every id: Id {
      if @is_pending(id) { before.is_pending(id) and @tied_to(id) <= before.tied_to(id) }
    })
    and every a: Id, b: Id {
      if @is_pending(a) and @is_pending(b) {
        (@turn_of(a) < @turn_of(b)) == (before.turn_of(a) < before.turn_of(b))
      }
    }
}

// Rule 2. The edits make the new screen from the old one, and each position is valid when it's
// used.
pub spec fn Reconciler.has_applied(
  self,
  before: Reconciler<Id, Value>,
  edits: [Edit<Value>],
) -> Bool {
  identical(after_edits(before.screen(), edits, @edited()), some(@screen()))
}

// Rule 3. Each edit agrees with the wanted list as it is now, so a row that has been removed is
// never inserted. It's also for a row that it leaves settled, which was pending or has just been
// `changed`, and no row has two.
pub spec fn Reconciler.has_only_news(
  self,
  before: Reconciler<Id, Value>,
  edits: [Edit<Value>],
  changed: Id?,
) -> Bool {
  subjects = @edited()
  subjects.size == edits.size
    and (every index, subject in subjects {
      is_up_to_date_for(@wanted(), edits[index], subject.id)
        and (@was_settled(before, subject.id) or changed == subject.id)
    })
    and every j in 0..subjects.size {
      every i in 0..j { subjects[i].id != subjects[j].id }
    }
}

pub spec fn Reconciler.was_settled(self, before: Reconciler<Id, Value>, id: Id) -> Bool {
  before.is_pending(id) and not @is_pending(id)
}

// Rule 4. Each row that's left had a later turn than each that was settled, and still has it. So
// rows that are tied together are settled in one frame.
pub spec fn Reconciler.has_kept_turns(self, before: Reconciler<Id, Value>) -> Bool {
  (every a: Id, b: Id {
    if @was_settled(before, a) and @is_pending(b) { before.turn_of(a) < before.turn_of(b) }
  })
    and every id: Id {
      @turn_of(id) == 0
        or (@turn_of(id) == before.turn_of(id) and @tied_to(id) == before.tied_to(id))
    }
}

// Rule 5. A batch settles no more rows than its budget, unless they're all tied together. For rule
// 7, it settles at least one if it can.
pub spec fn Reconciler.has_kept_to(
  self,
  before: Reconciler<Id, Value>,
  edits: [Edit<Value>],
  budget: Size,
) -> Bool {
  settled = before.pending() - @pending()
  is_one_bundle = (any id: Id { settled == before.tied_to(id) }) and every a: Id, b: Id {
    if @was_settled(before, a) and @was_settled(before, b) {
      before.turn_of(a) == before.turn_of(b)
    }
  }

  edits.size <= settled
    and if budget == 0 {
      settled == 0
    } else {
      (settled <= budget or is_one_bundle) and (settled > 0 or @pending() == 0)
    }
}

// Rule 6. The screen starts where the scroll rule says, and a top row that stays is still on top.
pub spec fn Reconciler.has_kept_steady(
  self,
  before: Reconciler<Id, Value>,
  edits: [Edit<Value>],
  top: Size,
  new_top: Int,
) -> Bool {
  size = @ledger.layout.shown()
  size == @screen().size
    and 0 <= new_top
    and (new_top < size or new_top == 0)
    and scroll.follows_the_rule(edits, top, size, new_top)
    and if top < before.screen().size and position_after(edits, top) is not none {
      new_top < size and @screen()[new_top].id == before.screen()[top].id
    }
}
