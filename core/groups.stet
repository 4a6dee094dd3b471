// How a ledger checks a whole group of changes, and then folds them into one bundle.

part of reconciler

// `oldest` is a row in the first of the bundles that a group would join, and `additions` is the
// most times that the group could add to the backlog.
type Survey { demand: Demand = Demand {}, oldest: Slot? = none, additions: Size = 0 }

fn Ledger.post_group(
  edit self,
  take group: List<Change<Id, Value>>,
  has_room: fn(Demand) -> Bool,
) -> List<Change<Id, Value>>? fails BadChange {
  @slots.sweep()
  var targets = List<Target>()
  targets.reserve(group.size)
  survey = @survey(group, edit targets) catch bad {
    for index, target in targets { @release(group[index], target) }
    fail bad
  }

  if not has_room(survey.demand) {
    for index, target in reverse targets { @release(group[index], target) }
    return group
  }

  @backlog.make_room(survey.additions)

  // Joining the oldest bundle means that no row's turn is ever put off.
  var bundle = survey.oldest.map(slot => @bundle_of(slot)), canceled = List<Id>()
  for index, change in take group {
    ticket = @tie(change, targets[index], edit bundle)
    if take @fold(change, targets[index], ticket) is some(id) { canceled.push(id) }
  }

  // These kept their slots until now, since the group may have inserted them again.
  for id in canceled {
    if @slots.get(id) is some(slot) and @backlog.find(slot) is none { @slots.remove(id) }
  }

  none
}

// Checks a group against the wanted list, and works out what posting it would take. Even if it
// fails, `targets` has every slot that it gave out.
fn Ledger.survey(edit self, group: [Change<Id, Value>], edit targets: List<Target>) -> Survey
    fails BadChange {
  // Whether each row that the group has named so far would now be in the list.
  var named = Marks.new()
  var survey = Survey {}, joined = Marks.new(), oldest = BundleId.max_value()
  for index, change in group {
    var target = @look_up(change) else fail BadChange { index, flaw: :missing_row }
    found = @ticket_of(target)
    earlier = named.put(target.slot, change is not :remove(_))
    is_listed = earlier else @is_listed(target, found)
    problem = @check(change, edit target, is_listed, slot => named.get(slot), @wanted)
    targets.push(target)
    if problem is some(flaw) { fail BadChange { index, flaw } }

    // A row that the group removed may have left the backlog, and is now put back.
    if earlier == false { survey.additions += 1 }
    if earlier is not none { continue }

    survey.demand.rows += 1
    ticket = found else {
      survey.demand.new_rows += 1
      survey.additions += 1
      continue
    }

    bundle = @backlog.bundle_of(ticket)
    if joined.put(bundle, true) is not none { continue }

    survey.demand.joined_rows += @backlog.size_of(bundle)
    survey.demand.largest_bundle = max(survey.demand.largest_bundle, @backlog.size_of(bundle))
    if bundle < oldest {
      oldest = bundle
      survey.oldest = target.slot
    }
  }

  survey
}

fn Ledger.bundle_of(self, slot: Slot) -> BundleId {
  @backlog.bundle_of(@backlog.find(slot) else panic("the row is pending"))
}

// Makes a change's row pending in this bundle, along with any rows that it's already tied to. If
// there's no bundle yet, it opens one.
inline fn Ledger.tie(
  edit self,
  change: Change<Id, Value>,
  target: Target,
  edit bundle: BundleId?,
) -> Ticket {
  joined = bundle else {
    opened = @backlog.open(target.slot, Pending {
      shown: seat_before(change, target),
      content: :unchanged,
    })

    bundle = opened
    return opened
  }

  ticket = @ticket_of(target) else return @backlog.add(joined, target.slot, Pending {
    shown: seat_before(change, target),
    content: :unchanged,
  })

  @backlog.merge(@backlog.bundle_of(ticket), joined)
  ticket
}
