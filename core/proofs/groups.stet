// What's true partway through a group's survey, and partway through folding it in.

part of reconciler

// The index of a group's first change to a row, or its size if it has none.
spec fn first_mention<Id: Key + Copy + Owned, Value: Owned>(
  group: [Change<Id, Value>],
  id: Id,
) -> Int {
  opaque

  claim 0 <= result <= group.size and (result == group.size or group[result].id() == id)

  group.find_where(change => change.id() == id) else group.size
}

// Whether one of the first `count` changes is to a row in this bundle.
spec fn Ledger.joins(self, group: [Change<Id, Value>], count: Int, bundle: Int) -> Bool {
  opaque

  bundle > 0 and any index, change in group { index < count and @turn_of(change.id()) == bundle }
}

proof fn joins_next<Id: Key + Copy + Owned, Value: Owned>(
  ledger: Ledger<Id, Value>,
  group: [Change<Id, Value>],
  index: Size,
) {
  require index < group.size
  claim every bundle: Int {
    ledger.joins(group, index + 1, bundle)
      == (ledger.joins(group, index, bundle)
        or (bundle > 0 and bundle == ledger.turn_of(group[index].id())))
  }

  claim every id: Id {
    if first_mention(group, id) < index and ledger.turn_of(id) > 0 {
      ledger.joins(group, index, ledger.turn_of(id))
    }
  }

  claim first_mention(group, group[index].id()) <= index
}

spec data Tally { rows: Int, new_rows: Int, joined_rows: Int, additions: Int }

// What the first `count` changes of a group would take.
spec fn Ledger.tally_of(self, group: [Change<Id, Value>], count: Int) -> Tally {
  claim 0 <= result.new_rows <= result.rows and result.joined_rows >= 0 and result.additions >= 0
  claim count < 0 or (result.rows <= count and result.additions <= count)

  if not 0 < count <= group.size {
    return Tally { rows: 0, new_rows: 0, joined_rows: 0, additions: 0 }
  }

  (so_far, change) = (@tally_of(group, count - 1), group[count - 1])
  is_first = first_mention(group, change.id()) == count - 1
  is_new = is_first and @turn_of(change.id()) == 0
  Tally {
    rows: so_far.rows + Int(is_first),
    new_rows: so_far.new_rows + Int(is_new),
    joined_rows: so_far.joined_rows
      + if @joins(group, count - 1, @turn_of(change.id())) { 0 } else { @tied_to(change.id()) },
    additions: so_far.additions + Int(is_new or (not is_first and change is :insert(_, _, _))),
  }
}

spec fn Ledger.is_demand_of(self, group: [Change<Id, Value>], count: Int, demand: Demand) -> Bool {
  tally = @tally_of(group, count)
  demand.rows == tally.rows
    and demand.new_rows == tally.new_rows
    and demand.joined_rows == tally.joined_rows
    and (demand.largest_bundle == 0 or any id: Id { @tied_to(id) == demand.largest_bundle })
}

spec fn Ledger.is_survey_of(self, group: [Change<Id, Value>], count: Int, survey: Survey) -> Bool {
  @is_demand_of(group, count, survey.demand)
    and survey.additions == @tally_of(group, count).additions
    and (survey.oldest is none or any id: Id { @is_pending_in(group, count, id, survey.oldest) })
    and every id: Id {
      if first_mention(group, id) < count and @turn_of(id) > 0 {
        survey.oldest is not none and @oldest_of(survey) <= @turn_of(id)
      }
    }
}

spec fn Ledger.is_pending_in(
  self,
  group: [Change<Id, Value>],
  count: Int,
  id: Id,
  slot: Slot?,
) -> Bool {
  opaque

  first_mention(group, id) < count and @turn_of(id) > 0 and slot == @slot_of(id)
}

spec fn Ledger.oldest_of(self, survey: Survey) -> Int {
  if survey.oldest is some(slot) { @backlog.bundle_with(slot) } else { BundleId.max_value() }
}

spec fn Ledger.has_joined(self, group: [Change<Id, Value>], count: Int, joined: Marks) -> Bool {
  every bundle: BundleId {
    (joined.get(bundle) is not none) == @joins(group, count, bundle)
  }
}

// Whether the idle rows are just those whose targets say that they're new.
spec fn Ledger.has_lent(self, group: [Change<Id, Value>], targets: [Target]) -> Bool {
  targets.size <= group.size
    and (every id: Id {
      if @is_idle(id) { first_mention(group, id) < targets.size }
    })
    and every index, target in targets {
      target.is_new
        == (@is_idle(group[index].id()) and first_mention(group, group[index].id()) == index)
    }
}

spec fn Ledger.has_aimed(self, group: [Change<Id, Value>], targets: [Target]) -> Bool {
  targets.size <= group.size and every index, target in targets { @is_aimed(group[index], target) }
}

spec fn Ledger.has_named(self, group: [Change<Id, Value>], count: Int, named: Marks) -> Bool {
  has_distinct_ids(after_changes(@wanted, group, count))
    and (every slot: Slot { named.get(slot) is none or has_owner(@slots.slots, slot) })
    and every id: Id { @is_named(group, count, named, id) }
}

spec fn Ledger.is_named(
  self,
  group: [Change<Id, Value>],
  count: Int,
  named: Marks,
  id: Id,
) -> Bool {
  is_wanted = index_of(after_changes(@wanted, group, count), id) >= 0
  if first_mention(group, id) < count {
    @slot_of(id) != head and named.get(@slot_of(id)) == is_wanted
  } else {
    is_wanted == @wants(id) and (@slot_of(id) == head or named.get(@slot_of(id)) is none)
  }
}

spec fn Ledger.is_found(
  self,
  group: [Change<Id, Value>],
  index: Size,
  slot: Slot,
  found: Ticket?,
  earlier: Bool?,
) -> Bool {
  change = group.get(index) else return false
  slot == @slot_of(change.id())
    and found == @backlog.tickets.get(slot)
    and earlier
      == if first_mention(group, change.id()) < index {
        some(change is not :insert(_, _, _))
      } else {
        none
      }
}

proof fn tallies_agree<Id: Key + Copy + Owned, Value: Owned>(
  before: Ledger<Id, Value>,
  after: Ledger<Id, Value>,
  group: [Change<Id, Value>],
  count: Size,
) {
  require before.backlog.is_valid(),
    after.backlog.is_valid(),
    after.keeps_turns(before),
    count <= group.size
  claim after.tally_of(group, count) == before.tally_of(group, count)

  if count > 0 { tallies_agree(before, after, group, count - 1) }
}

proof fn survey_still_holds<Id: Key + Copy + Owned, Value: Owned>(
  before: Ledger<Id, Value>,
  after: Ledger<Id, Value>,
  group: [Change<Id, Value>],
  count: Size,
  survey: Survey,
  joined: Marks,
) {
  require before.is_sound(),
    after.is_as_before(before),
    count <= group.size,
    after.keeps_slots(before)
  require before.is_survey_of(group, count, survey), before.has_joined(group, count, joined)
  claim after.is_survey_of(group, count, survey) and after.has_joined(group, count, joined)
}

spec fn Ledger.keeps_slots(self, before: Ledger<Id, Value>) -> Bool {
  every id: Id {
    before.slot_of(id) == head or @slot_of(id) == before.slot_of(id)
  }
}

proof fn additions_grow<Id: Key + Copy + Owned, Value: Owned>(
  ledger: Ledger<Id, Value>,
  group: [Change<Id, Value>],
  count: Size,
) {
  require count <= group.size <= Size.max_items()
  claim ledger.tally_of(group, count).additions <= ledger.tally_of(group, group.size).additions
  decreases group.size - count

  if count < group.size { additions_grow(ledger, group, count + 1) }
}

// A group has no new rows just if all of its rows are pending, and joins nothing if none are.
proof fn tally_extremes<Id: Key + Copy + Owned, Value: Owned>(
  ledger: Ledger<Id, Value>,
  group: [Change<Id, Value>],
  count: Size,
) {
  spec tally = ledger.tally_of(group, count)

  require ledger.backlog.is_valid(), count <= group.size

  claim (tally.new_rows == 0) == every index in 0..count { ledger.turn_of(group[index].id()) > 0 }
  claim if ledger.backlog.size == 0 { tally.joined_rows == 0 }

  if count > 0 { tally_extremes(ledger, group, count - 1) }
}

spec fn Ledger.can_fold(
  self,
  group: [Change<Id, Value>],
  targets: [Target],
  oldest: BundleId?,
) -> Bool {
  @is_sound()
    and @slots.is_swept()
    and targets.size == group.size
    and @has_lent(group, targets)
    and @has_aimed(group, targets)
    and has_no_flaws(@wanted, group, group.size)
    and @backlog.room() >= @tally_of(group, group.size).additions
    and @is_oldest_of(group, oldest)
}

spec fn Ledger.is_oldest_of(self, group: [Change<Id, Value>], oldest: BundleId?) -> Bool {
  (every id: Id {
    if first_mention(group, id) < group.size and @turn_of(id) > 0 {
      oldest is some(bundle) and bundle <= @turn_of(id)
    }
  })
    and if oldest is some(bundle) {
      bundle > 0 and any id: Id {
        first_mention(group, id) < group.size and @turn_of(id) == bundle
      }
    } else {
      true
    }
}

spec fn Ledger.can_tie(self, change: Change<Id, Value>, target: Target, bundle: BundleId?) -> Bool {
  turn = @turn_of(change.id())
  @is_sound()
    and @is_aimed(change, target)
    and flaw_of(@wanted, change) is none
    and (if turn == 0 {
      @backlog.room() > 0
    } else {
      not target.is_new and bundle is some(joined) and joined <= turn
    })
    and if bundle is some(joined) { joined > 0 and @backlog.is_open(joined) } else { true }
}

// Whether `joined` is the bundle that a group already had, or else a new one.
spec fn Ledger.is_bundle_for(self, bundle: BundleId?, joined: BundleId) -> Bool {
  bundle == joined
    or (bundle is none and @backlog.count(joined) == 0 and every id: Id { @turn_of(id) < joined })
}

spec fn Ledger.has_folded_one(
  self,
  before: Ledger<Id, Value>,
  change: Change<Id, Value>,
  bundle: BundleId?,
  joined: BundleId,
) -> Bool {
  id = change.id()
  @is_sound()
    and identical(@wanted, after_change(before.wanted, change))
    and identical(@screen, before.screen)
    and before.is_bundle_for(bundle, joined)
    and @has_tied(before, id, joined, is_canceled: not @wants(id) and index_of(@screen, id) < 0)
    and every other: Id { other == id or @wants(other) == before.wants(other) }
}

// Whether the first `count` changes have been made. The rows that are `gone` were canceled.
spec fn Ledger.has_folded(
  self,
  start: Ledger<Id, Value>,
  group: [Change<Id, Value>],
  count: Int,
  bundle: BundleId?,
  gone: SpecSet<Id>,
) -> Bool {
  opaque

  tally = start.tally_of(group, count)
  @is_sound()
    and @slots.is_swept()
    and start.is_sound()
    and identical(@slots.slots, start.slots.slots)
    and identical(@screen, start.screen)
    and identical(@wanted, after_changes(start.wanted, group, count))
    and @backlog.room() >= start.backlog.room() - tally.additions
    and @backlog.size + gone.size() == start.backlog.size + tally.new_rows
    and @has_folded_rows(start, group, count, bundle else 0, gone)
    and @has_folded_bundles(start, group, count, bundle, gone.size())
}

spec fn Ledger.has_folded_rows(
  self,
  start: Ledger<Id, Value>,
  group: [Change<Id, Value>],
  count: Int,
  bundle: Int,
  gone: SpecSet<Id>,
) -> Bool {
  every id: Id {
    if first_mention(group, id) < count {
      bundle > 0
        and @turn_of(id) == (if gone.has(id) { 0 } else { bundle })
        and @is_pending_or_gone(id)
    } else {
      not gone.has(id)
        and @wants(id) == start.wants(id)
        and @turn_of(id)
          == if start.joins(group, count, start.turn_of(id)) { bundle } else { start.turn_of(id) }
    }
  }
}

spec fn Ledger.has_folded_bundles(
  self,
  start: Ledger<Id, Value>,
  group: [Change<Id, Value>],
  count: Int,
  bundle: BundleId?,
  gone: Int,
) -> Bool {
  (tally, joined) = (start.tally_of(group, count), bundle else 0)
  uncounted = if start.joins(group, count, joined) { 0 } else { start.backlog.count(joined) }
  (every id: Id {
    if first_mention(group, id) < group.size and start.turn_of(id) > 0 {
      0 < joined <= start.turn_of(id)
    }
  })
    and (every other: Int {
      other <= 0
        or other == joined
        or start.joins(group, count, other)
        or @backlog.count(other) == start.backlog.count(other)
    })
    and if bundle is none {
      count == 0 and gone == 0
    } else {
      joined > 0
        and @backlog.is_open(joined)
        and @backlog.count(joined) + gone == tally.new_rows + tally.joined_rows + uncounted
        and (start.backlog.count(joined) == 0 or start.joins(group, group.size, joined))
    }
}

proof fn folding_starts<Id: Key + Copy + Owned, Value: Owned>(
  start: Ledger<Id, Value>,
  group: [Change<Id, Value>],
  targets: [Target],
  oldest: BundleId?,
) {
  require start.can_fold(group, targets, oldest)
  claim start.has_folded(start, group, 0, oldest, SpecSet<Id>())
}

proof fn can_fold_next<Id: Key + Copy + Owned, Value: Owned>(
  start: Ledger<Id, Value>,
  now: Ledger<Id, Value>,
  group: [Change<Id, Value>],
  targets: [Target],
  oldest: BundleId?,
  index: Size,
  bundle: BundleId?,
  gone: SpecSet<Id>,
) {
  require start.can_fold(group, targets, oldest),
    index < group.size,
    now.has_folded(start, group, index, bundle, gone)
  claim now.can_tie(group[index], targets[index], bundle)
    and first_mention(group, group[index].id()) <= index

  additions_grow(start, group, index + 1)
}

proof fn next_was_folded<Id: Key + Copy + Owned, Value: Owned>(
  start: Ledger<Id, Value>,
  before: Ledger<Id, Value>,
  after: Ledger<Id, Value>,
  group: [Change<Id, Value>],
  index: Size,
  bundle: BundleId?,
  joined: BundleId,
  gone: SpecSet<Id>,
) {
  spec id = group[index].id()
  spec now_gone = if after.turn_of(id) == 0 { gone.with_key(id) } else { gone.without(id) }

  require index < group.size, before.has_folded(start, group, index, bundle, gone)
  require after.has_folded_one(before, group[index], bundle, joined),
    flaw_of(before.wanted, group[index]) is none

  claim after.has_folded(start, group, index + 1, joined, now_gone)

  joins_next(start, group, index)
  prove not start.joins(group, index, 0)

  prove before.has_folded_rows(start, group, index, bundle else 0, gone)
    and before.has_folded_bundles(start, group, index, bundle, gone.size())
  prove after.has_folded_rows(start, group, index + 1, joined, now_gone)
}

proof fn folding_ends<Id: Key + Copy + Owned, Value: Owned>(
  start: Ledger<Id, Value>,
  end: Ledger<Id, Value>,
  group: [Change<Id, Value>],
  targets: [Target],
  oldest: BundleId?,
  bundle: BundleId?,
  gone: SpecSet<Id>,
) {
  require start.can_fold(group, targets, oldest),
    end.has_folded(start, group, group.size, bundle, gone)
  claim end.is_sound() and end.slots.is_swept() and end.has_posted_group(start, group)
  claim every id: Id {
    if end.is_idle(id) { gone.has(id) }
  }

  prove end.has_folded_rows(start, group, group.size, bundle else 0, gone)
    and end.has_folded_bundles(start, group, group.size, bundle, gone.size())
}

// What posting a group does.
spec fn Ledger.has_posted_group(
  self,
  before: Ledger<Id, Value>,
  group: [Change<Id, Value>],
) -> Bool {
  tally = before.tally_of(group, group.size)
  identical(@wanted, after_changes(before.wanted, group, group.size))
    and @keeps_ties(before)
    and (every id: Id {
      if first_mention(group, id) < group.size { @is_pending_or_gone(id) }
    })
    and (every a: Id, b: Id {
      if first_mention(group, a) < group.size
          and first_mention(group, b) < group.size
          and @turn_of(a) > 0
          and @turn_of(b) > 0 {
        @turn_of(a) == @turn_of(b)
      }
    })
    and @backlog.size <= before.backlog.size + tally.new_rows
    and every id: Id {
      @tied_to(id) <= before.tied_to(id) or @tied_to(id) <= tally.new_rows + tally.joined_rows
    }
}

spec fn Ledger.keeps_rows(self, before: Ledger<Id, Value>) -> Bool {
  identical(@wanted, before.wanted)
    and identical(@backlog, before.backlog)
    and @has_seats_of(before)
    and every id: Id { @turn_of(id) == before.turn_of(id) }
}

proof fn group_was_posted<Id: Key + Copy + Owned, Value: Owned>(
  before: Ledger<Id, Value>,
  roomy: Ledger<Id, Value>,
  after: Ledger<Id, Value>,
  group: [Change<Id, Value>],
) {
  require before.backlog.is_valid(),
    roomy.backlog.is_valid(),
    roomy.keeps_turns(before),
    identical(roomy.wanted, before.wanted)
  require after.has_posted_group(roomy, group), group.size <= Size.max_items()
  claim after.has_posted_group(before, group)

  tallies_agree(before, roomy, group, group.size)
}

// So no row that the group cancels comes back.
spec fn Ledger.inserts_only_new_rows(self, group: [Change<Id, Value>]) -> Bool {
  every change in group { @wants(change.id()) == (change is not :insert(_, _, _)) }
}

// What posting the first `count` changes of a group one by one does.
spec fn Ledger.has_posted_singly(
  self,
  start: Ledger<Id, Value>,
  group: [Change<Id, Value>],
  count: Int,
) -> Bool {
  identical(@wanted, after_changes(start.wanted, group, count))
    and identical(@screen, start.screen)
    and @backlog.size <= start.backlog.size + start.tally_of(group, count).new_rows
    and @keeps_queue(start)
    and (every id: Id { @tied_to(id) <= max(start.tied_to(id), 1) })
    and every id: Id {
      if first_mention(group, id) < count {
        @turn_of(id) > 0 or (@is_pending_or_gone(id) and start.wants(id))
      } else {
        (@turn_of(id) == 0) == (start.turn_of(id) == 0)
      }
    }
}

proof fn singles_start<Id: Key + Copy + Owned, Value: Owned>(
  start: Ledger<Id, Value>,
  now: Ledger<Id, Value>,
  group: [Change<Id, Value>],
) {
  require start.backlog.is_valid(), now.keeps_rows(start), identical(now.screen, start.screen)
  claim now.has_posted_singly(start, group, 0)
}

proof fn single_was_posted<Id: Key + Copy + Owned, Value: Owned>(
  start: Ledger<Id, Value>,
  before: Ledger<Id, Value>,
  after: Ledger<Id, Value>,
  group: [Change<Id, Value>],
  index: Size,
) {
  spec change = group[index]

  require index < group.size,
    start.inserts_only_new_rows(group),
    before.has_posted_singly(start, group, index)
  require start.backlog.is_valid(), before.backlog.is_valid(), after.backlog.is_valid()
  require has_distinct_ids(before.wanted),
    flaw_of(before.wanted, change) is none,
    identical(after.screen, before.screen)
  require after.has_posted(before, change), after.has_tied_nothing(before, change.id())

  claim after.has_posted_singly(start, group, index + 1)

  lists.change_was_made(before.wanted, change)
  prove if before.turn_of(change.id()) == 0 {
    first_mention(group, change.id()) == index and start.turn_of(change.id()) == 0
  }
}
