// How a ledger checks a whole group of changes, and then folds them into one bundle, or one by one.

part of reconciler

// `oldest` is a row in the first of the bundles that a group would join, and `additions` is the
// most times that the group could add to the backlog.
type Survey { demand: Demand = Demand {}, oldest: Slot? = none, additions: Size = 0 }

fn Ledger.post_group(
  edit self,
  take group: List<Change<Id, Value>>,
  has_room: fn(Demand) -> Bool,
) -> List<Change<Id, Value>>? fails BadChange {
  proved require @is_valid()
  claim @is_valid() and (fails or has_no_flaws(old @wanted, group, group.size))
  claim if fails bad { is_first_flaw(old @wanted, group, bad) }
  claim if succeeds {
    (old self).is_demand_of(group, group.size, @asked) and (result is none) == has_room(@asked)
  }

  claim if succeeds and result is some(returned) { identical(returned, group) }
  claim if succeeds and result is none {
    @has_posted_group(old self, group) and @has_kept_seats(old self, group, group.size)
  } else {
    @keeps_rows(old self)
  }

  (survey, targets) = @check_group(group)
  @note(survey.demand)
  if not has_room(survey.demand) {
    @release_all(group, targets)
    return group
  }

  @make_room(survey.additions)
  spec (roomy, posted) = (self, group)
  proof kept_rows_agree(old self, self, group, group.size)
  proof tallies_agree(old self, self, group, group.size)

  // Joining the oldest bundle means that no row's turn is ever put off.
  oldest = survey.oldest.map(slot => @bundle_of(slot))
  canceled = @fold_group(group, targets, oldest)
  @forget_canceled(canceled)
  proof group_was_posted(old self, roomy, self, posted)
  none
}

// Posts all of a group or none of it, but each change as if it were alone. So it asks for room for
// its rows, and not for any ties.
fn Ledger.post_singly(
  edit self,
  take group: List<Change<Id, Value>>,
  has_room: fn(Demand) -> Bool,
) -> List<Change<Id, Value>>? fails BadChange {
  spec tally = (old self).tally_of(old group, (old group).size)

  proved require @is_valid() and @inserts_only_new_rows(group)
  claim @is_valid() and (fails or has_no_flaws(old @wanted, group, group.size))
  claim if fails bad { is_first_flaw(old @wanted, group, bad) }
  claim if succeeds {
    @asked.rows == tally.rows
      and @asked.new_rows == tally.new_rows
      and @asked.joined_rows == 0
      and @asked.largest_bundle == 0
      and (result is none) == has_room(@asked)
  }

  claim if succeeds and result is some(returned) { identical(returned, group) }
  claim if succeeds and result is none {
    @has_posted_singly(old self, group, group.size) and @has_kept_seats(old self, group, group.size)
  } else {
    @keeps_rows(old self)
  }

  (survey, targets) = @check_group(group)
  @release_all(group, targets)
  demand = Demand { rows: survey.demand.rows, new_rows: survey.demand.new_rows }
  @note(demand)
  if not has_room(demand) { return group }

  proof singles_start(old self, self, group)
  for index, change in take group {
    // The changes so far are made, and each row that they made pending has a turn of its own.
    invariant @is_valid() and @asked == demand and @has_posted_singly(old self, old group, index)

    // Each row that they've put back where it's shown is seated.
    invariant @has_kept_seats(old self, old group, index)

    spec before = self
    _ = @post_one(change, _ => true)
    proof next_seats_were_kept(old self, before, self, old group, index)
    proof single_was_posted(old self, before, self, old group, index)
  }

  none
}

// Lets the claims speak of the demand that `has_room` is asked about.
inline fn Ledger.note(edit self, demand: Demand) {
  proved require @is_sound()
  claim @is_sound() and @asked == demand

  @asked = proof_only(demand)
}

// Surveys a group, and returns its targets too. The caller has to use or release the slots that
// they were given, unless it fails.
inline fn Ledger.check_group(edit self, group: [Change<Id, Value>]) -> (Survey, List<Target>)
    fails BadChange {
  proved require @is_valid()

  @sweep()
  var targets = List<Target>()
  targets.reserve(group.size)
  survey = @survey(group, edit targets) catch bad {
    @release_all(group, targets)
    fail bad
  }

  proof tallies_agree(old self, self, group, group.size)
  (survey, targets)
}

// Checks a group against the wanted list, and works out what posting it would take. Even if it
// fails, `targets` has every slot that it gave out.
fn Ledger.survey(edit self, group: [Change<Id, Value>], edit targets: List<Target>) -> Survey
    fails BadChange {
  proved require @is_valid() and @slots.is_swept() and targets.is_empty()
  claim @is_sound() and @slots.is_swept() and @is_as_before(old self) and @has_lent(group, targets)
  claim if fails bad { is_first_flaw(@wanted, group, bad) }
  claim if succeeds {
    targets.size == group.size
      and has_no_flaws(@wanted, group, group.size)
      and @has_aimed(group, targets)
      and @is_survey_of(group, group.size, result)
  }

  // Whether each row that the group has named so far would now be in the list.
  var named = Marks.new()
  var survey = Survey {}, joined = Marks.new(), oldest = BundleId.max_value()
  for index in 0..group.size {
    // Only slots have been given out, and the marks and the survey are right so far.
    invariant @is_sound()
      and @slots.is_swept()
      and @is_as_before(old self)
      and targets.size == index
      and @has_lent(group, targets)
      and @has_aimed(group, targets)
      and has_no_flaws(@wanted, group, index)
      and @has_named(group, index, named)
      and @is_survey_of(group, index, survey)
      and @has_joined(group, index, joined)
      and oldest == @oldest_of(survey)

    spec before = self
    (found, earlier) = @aim(group, index, edit targets, edit named)
    proof survey_still_holds(before, self, group, index, survey, joined)
    @tally(group, index, targets[index].slot, found, earlier, edit survey, edit joined, edit oldest)
  }

  survey
}

// Checks a group's next change, and adds its target. It returns the row's ticket, and whether an
// earlier change left the row in the list.
inline fn Ledger.aim(
  edit self,
  group: [Change<Id, Value>],
  index: Size,
  edit targets: List<Target>,
  edit named: Marks,
) -> (Ticket?, Bool?) fails BadChange {
  proved require @is_sound() and @slots.is_swept() and targets.size == index and index < group.size
  proved require @has_lent(group, targets) and @has_aimed(group, targets)
  proved require has_no_flaws(@wanted, group, index) and @has_named(group, index, named)
  claim @is_sound() and @slots.is_swept() and @is_as_before(old self) and @has_lent(group, targets)
  claim if fails bad { is_first_flaw(@wanted, group, bad) }
  claim if succeeds {
    targets.size == index + 1
      and @keeps_slots(old self)
      and @has_aimed(group, targets)
      and has_no_flaws(@wanted, group, index + 1)
      and @has_named(group, index + 1, named)
      and @is_found(group, index, targets[index].slot, result.0, result.1)
  }

  change = group[index]
  spec list = after_changes(@wanted, group, index)
  prove first_mention(group, change.id()) <= index and @is_named(group, index, named, change.id())
  var target = @look_up(change) else fail BadChange { index, flaw: :missing_row }
  prove if target.is_new { not has_owner((old @slots).slots, target.slot) }
  prove every slot: Slot {
    if has_owner((old @slots).slots, slot) { has_owner(@slots.slots, slot) }
  }

  prove every id: Id { @is_named(group, index, named, id) }
  found = @ticket_of(target)
  earlier = named.get(target.slot)
  is_wanted = earlier else @is_wanted(target, found)
  problem = @check(change, edit target, is_wanted, slot => named.get(slot), proof_only(list))
  targets.push(target)
  if problem is some(flaw) { fail BadChange { index, flaw } }

  _ = named.put(target.slot, change is not :remove(_))
  proof lists.change_was_made(list, change)
  (found, earlier)
}

// Adds a group's next change to its survey. `joined` has the bundles that it has counted, and
// `oldest` is the first of them.
inline fn Ledger.tally(
  self,
  _group: [Change<Id, Value>],
  _index: Size,
  slot: Slot,
  found: Ticket?,
  earlier: Bool?,
  edit survey: Survey,
  edit joined: Marks,
  edit oldest: BundleId,
) {
  proved require @is_sound()
    and _index < _group.size
    and @is_found(_group, _index, slot, found, earlier)
  proved require @is_survey_of(_group, _index, survey)
    and @has_joined(_group, _index, joined)
    and oldest == @oldest_of(survey)
  claim @is_survey_of(_group, _index + 1, survey)
    and @has_joined(_group, _index + 1, joined)
    and oldest == @oldest_of(survey)

  proof joins_next(self, _group, _index)

  // A row that the group removed may have left the backlog, and is now put back.
  if earlier == false { survey.additions += 1 }
  if earlier is not none { return }

  survey.demand.rows += 1
  ticket = found else {
    survey.demand.new_rows += 1
    survey.additions += 1
    return
  }

  bundle = @backlog.bundle_of(ticket)
  if joined.put(bundle, true) is not none { return }

  size = @backlog.size_of(bundle)
  survey.demand.joined_rows = Size.of(survey.demand.joined_rows + size) else too_many_rows()
  survey.demand.largest_bundle = max(survey.demand.largest_bundle, size)
  if bundle < oldest {
    oldest = bundle
    survey.oldest = slot
  }
}

// Takes back the slots that a survey gave out.
fn Ledger.release_all(edit self, group: [Change<Id, Value>], targets: [Target]) {
  proved require @is_sound() and @has_lent(group, targets)
  claim @is_valid() and @is_as_before(old self)

  for index, target in reverse targets {
    invariant every id: Id {
      @is_idle(id) == ((old self).is_idle(id) and first_mention(group, id) < index)
    }

    @release(group[index], target)
  }
}

// Makes a group's changes, and returns the ids of the rows that they canceled.
inline fn Ledger.fold_group(
  edit self,
  take group: List<Change<Id, Value>>,
  targets: [Target],
  oldest: BundleId?,
) -> List<Id> {
  proved require @can_fold(group, targets, oldest)
  claim @is_sound() and @slots.is_swept() and @has_posted_group(old self, group)
  claim @has_kept_seats(old self, group, group.size)
  claim every id: Id {
    if @is_idle(id) { result.has(id) }
  }

  claim every id in result { @is_pending_or_gone(id) }

  var bundle = oldest, canceled = List<Id>()
  spec var gone = SpecSet<Id>()
  proof folding_starts(self, group, targets, oldest)
  for index, change in take group {
    // The changes so far are made, and their rows are in one bundle unless they're gone.
    invariant @has_folded(old self, old group, index, bundle, gone)

    // Each row that they've put back where it's shown is seated.
    invariant @has_kept_seats(old self, old group, index)
    invariant every id: Id {
      if gone.has(id) { canceled.has(id) }
    }

    spec (before, own, earlier) = (self, change.id(), bundle)
    proof can_fold_next(old self, self, old group, targets, oldest, index, bundle, gone)
    if take @fold_tied(change, targets[index], edit bundle) is some(id) { canceled.push(id) }
    proof next_seats_were_kept(old self, before, self, old group, index)
    proof next_was_folded(old self, before, self, old group, index, earlier, bundle else 0, gone)
    spec gone = if @turn_of(own) == 0 { gone.with_key(own) } else { gone.without(own) }
  }

  proof folding_ends(old self, self, old group, targets, oldest, bundle, gone)
  canceled
}

// Makes one of a group's changes.
inline fn Ledger.fold_tied(
  edit self,
  take change: Change<Id, Value>,
  target: Target,
  edit bundle: BundleId?,
) -> Id? {
  proved require @can_tie(change, target, bundle)
  claim bundle is some(joined) and @has_folded_one(old self, change, old bundle, joined)
  claim if @turn_of(change.id()) == 0 { result == change.id() } else { result is none }
  claim @has_kept_seats(old self, [change], 1)

  proof lists.change_was_made(@wanted, change)
  ticket = @tie(change, target, edit bundle)
  proof kept_rows_agree(old self, self, [change], 1)
  @fold(change, target, ticket)
}

// These rows kept their slots until now, since their group may have inserted them again.
inline fn Ledger.forget_canceled(edit self, canceled: [Id]) {
  proved require @is_sound()
    and @slots.is_swept()
    and every id in canceled { @is_pending_or_gone(id) }
  proved require every id: Id {
    if @is_idle(id) { canceled.has(id) }
  }

  claim @is_valid() and @is_as_before(old self)

  for index, id in canceled {
    invariant @is_sound() and @slots.is_swept() and @is_as_before(old self)
    invariant every other: Id {
      if @is_idle(other) { canceled[index..].has(other) }
    }

    if @slots.get(id) is some(slot) and @backlog.find(slot) is none { @forget(id) }
  }
}

fn Ledger.bundle_of(self, slot: Slot) -> BundleId {
  proved require @backlog.is_valid() and @backlog.bundle_with(slot) > 0
  claim result == @backlog.bundle_with(slot)

  @backlog.bundle_of(@backlog.find(slot) else panic("the row is pending"))
}

// Makes a change's row pending in this bundle, along with any rows that it's already tied to. If
// there's no bundle yet, it opens one.
inline fn Ledger.tie(
  edit self,
  change: Change<Id, Value>,
  target: Target,
  edit bundle: BundleId?,
) -> Ticket {
  proved require @can_tie(change, target, bundle)
  claim @is_changing(change.id(), result) and @has_value_ready(change.id())
  claim @has_seats_of(old self)
  claim bundle is some(joined)
    and (old self).is_bundle_for(old bundle, joined)
    and @has_tied(old self, change.id(), joined, is_canceled: false)

  joined = bundle else {
    opened = @open(change.id(), target.slot, seat_before(change, target))
    bundle = opened
    return opened
  }

  ticket = @ticket_of(target) else {
    added = @backlog.add(joined, target.slot, Pending {
      seat: seat_before(change, target),
      content: :unchanged,
    })

    proof row_became_pending(old self, self, change.id())
    return added
  }

  @backlog.merge(@backlog.bundle_of(ticket), joined)
  proof is_still_sound(old self, self, target.slot)
  ticket
}
