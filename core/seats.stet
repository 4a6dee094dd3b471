// How a row that's posted back where it's shown keeps its seat.
//
// A row that's placed gets a slot right beside its neighbor's, which may be far from its seat
// though no wanted row lies between them. It would then be moved past rows that are waiting too. So
// each move ends with `cancel_move_if_back`, each insert of a shown row with `clear_way_back`, and
// each page with `recheck_strays`.

part of reconciler

// The last rows that stopped a walk toward a seat, going up and going down, or else the head.
// Without them, each row that's inserted again would walk the same run of new rows, only to be
// stopped too.
//
// An old one can be trusted. It was both shown and wanted, which lasts until it's moved or removed,
// and `lift` then forgets it. Whether it lies in a row's way is checked each time.
type Obstacles { above: Slot = head, below: Slot = head }

inline fn Obstacles.get(self, way: Spot) -> Slot? {
  slot = if way is :after(_) { @below } else { @above }
  if slot == head { none } else { slot }
}

inline fn Obstacles.note(edit self, way: Spot, slot: Slot) {
  if way is :after(_) { @below = slot } else { @above = slot }
}

inline fn Obstacles.forget(edit self, slot: Slot) {
  if @above == slot { @above = head }
  if @below == slot { @below = head }
}

// Makes a row's seat its own slot again, if that lies between its neighbors in the wanted list. If
// the row is left waiting to move, it returns the side of its slot that its seat is on.
fn Ledger.cancel_move_if_back(edit self, slot: Slot, ticket: Ticket) -> Spot? {
  proved require @is_sound() and @is_wanted_at(slot, ticket)
  claim @is_sound() and @has_only_seated_one(old self, slot)
  claim (result is not none) == (@seat_in(slot) != no_seat and @seat_in(slot) != slot)
  claim if result is some(side) {
    side
      == if @layout.rank(@seat_in(slot)) < @layout.rank(slot) {
        :before(slot)
      } else {
        :after(slot)
      }
  }

  claim if (old self).is_near_its_seat(slot) { @seat_in(slot) == slot }

  proof is_wanted_in(self, slot)
  proof places_follow_ranks(self, head)
  seat = seat_of(@backlog, ticket)
  if seat == no_seat or seat == slot { return none }

  toward: Spot = if @precedes(seat, slot) { :before(slot) } else { :after(slot) }
  neighbor = @across(toward)
  if @precedes(neighbor, seat, toward) { return toward }

  away = toward.seen_from(slot)
  other = @across(away)
  prove @is_near_its_seat(slot)
  @step_back(slot, ticket, seat)

  // The old places around the seat are now on both sides of the row, so each side needs a bridge.
  @bridge_gap(toward, neighbor)
  @bridge_gap(away, other)
  none
}

// The same, for a row that has been inserted again. If only rows that have yet to appear lie
// between it and its seat, they give way, since a list can be refilled from either end.
fn Ledger.clear_way_back(edit self, slot: Slot, ticket: Ticket) {
  proved require @is_sound() and @is_wanted_at(slot, ticket)
  claim @is_sound() and @has_only_seated_one(old self, slot)
  claim if (old self).is_near_its_seat(slot) { @seat_in(slot) == slot }

  toward = @cancel_move_if_back(slot, ticket) else return

  proof is_wanted_in(self, slot)
  proof places_follow_ranks(self, head)
  seat = seat_of(@backlog, ticket)
  if @obstacles.get(toward) is some(known)
      and @precedes(slot, known, toward)
      and @precedes(known, seat, toward) {
    return
  }

  end = @end_of_new_rows(toward)
  if @precedes(end, seat, toward) { return @obstacles.note(toward, end) }

  @gather_new_rows(toward, end)
  _ = @cancel_move_if_back(slot, ticket)
}

// The slots of the rows that a page will place, and that are already waiting to move or to leave.
fn Ledger.strays_in(self, group: [Change<Id, Value>]) -> List<Slot> {
  proved require @is_sound() and @slots.is_swept()

  if @pending() == 0 { return [] }

  group.filter_map(change => {
    :insert(id, _, _) | :move(id, _) = change else return none
    slot = try @slots.get(id)
    ticket = try @backlog.find(slot)
    if change is :insert(_, _, _) or seat_of(@backlog, ticket) != slot { slot } else { none }
  })
}

// A page places its rows among others that it has yet to take out. So once it's posted, these get
// another chance, between the neighbors that it has left them.
fn Ledger.recheck_strays(edit self, strays: [Slot]) {
  proved require @is_valid()
  claim @is_valid() and @has_only_seated(old self)
  claim every id: Id {
    @turn_of(id) == (old self).turn_of(id)
      and @tied_to(id) == (old self).tied_to(id)
      and (@is_seated(id) or not (old self).is_seated(id))
  }

  for slot in strays {
    invariant @is_valid() and @has_only_seated(old self)

    proof is_wanted_unless_removed(self, slot)
    if @backlog.find(slot) is some(ticket) and not @is_removed(ticket) {
      _ = @cancel_move_if_back(slot, ticket)
    }
  }
}

// Undoes `step_aside`.
fn Ledger.step_back(edit self, slot: Slot, ticket: Ticket, seat: Slot) {
  proved require @is_sound() and @is_wanted_at(slot, ticket) and @is_near_its_seat(slot)
  proved require seat == @seat_in(slot) and seat != slot
  claim @is_sound() and @has_only_seated_one(old self, slot) and @seat_in(slot) == slot

  proof is_wanted_in(self, slot)
  spec id = @wanted[@bridges.place(slot) - 1].id
  @layout.plan(:remove(slot))
  @layout.plan(:rename(seat, slot))
  @slots.free_slot(seat)
  set_seat(edit @backlog, ticket, slot, @layout.bookmark(), proof_only(slot))

  prove @has_sound_parts()
  prove @has_no_stray_slots()
  prove @is_in_place(id)
  prove @has_sound_places()
  prove @has_wanted_order()
  prove @has_sound_bridges()
  prove @has_sound_contents(head)
}

inline fn Ledger.bridge_gap(edit self, spot: Spot, far_end: Slot) {
  proved require @is_sound() and @bridges.is_across(spot, far_end) and spot.is_inside()
  claim @is_sound() and @has_only_read(old self)

  proof places_follow_ranks(self, head)
  @layout.take_all_steps()
  if @layout.across(spot) != far_end { @bridges.build(spot, far_end) }
}

// The first row past a spot that's on the screen, or else the end of the list.
fn Ledger.end_of_new_rows(edit self, spot: Spot) -> Slot {
  proved require @is_sound() and @bridges.has(spot.neighbor()) and spot.is_inside()
  claim @is_sound() and @has_only_read(old self) and @has_new_rows_to(spot, result)

  var row = @across(spot)
  while @backlog.find(row) is some(ticket) and seat_of(@backlog, ticket) == no_seat {
    invariant @is_sound() and @has_only_read(old self) and @has_new_rows_to(spot, row)
    decreases @bridges.rows() + 1 - @steps_to(spot, row)

    proof is_wanted_unless_removed(self, row)
    row = @across(spot.at(row))
  }

  row
}

// Moves the slots of the new rows between a spot and `end` right up to that. Taking all of them as
// far as they can go keeps the next row that's put back from moving them again.
fn Ledger.gather_new_rows(edit self, spot: Spot, end: Slot) {
  proved require @is_sound() and @has_new_rows_to(spot, end)
  claim @is_sound() and @has_only_seated_one(old self, head)

  var gathered = end, row = @across(spot.seen_from(end))
  while row != spot.neighbor() {
    invariant @is_sound()
      and @has_only_seated_one(old self, head)
      and @has_new_rows_to(spot, gathered)
    invariant @bridges.is_across(spot.seen_from(gathered), row)
    decreases @steps_to(spot, row)

    next = @across(spot.seen_from(row))
    @close_up(row, spot.seen_from(gathered))
    gathered = row
    row = next
  }

  @bridge_gap(spot, gathered)
}

// Moves a new row's slot across the old places between it and its neighbor.
fn Ledger.close_up(edit self, slot: Slot, spot: Spot) {
  proved require @is_sound() and @is_new_at(slot) and @bridges.is_across(spot, slot) and slot > tail
  claim @is_sound() and @has_only_seated_one(old self, head)

  proof is_wanted_in(self, slot)
  proof is_at_its_place(self, spot.neighbor(), head)
  proof places_follow_ranks(self, head)
  proof layouts.is_in_order(@layout)
  spec id = @wanted[@bridges.place(slot) - 1].id
  ticket = @backlog.find(slot) else panic("a new row is pending")
  @layout.plan(:remove(slot))
  @layout.plan(:add(slot, spot))
  set_seat(edit @backlog, ticket, no_seat, @layout.bookmark(), proof_only(slot))

  prove @has_sound_parts()
  prove @has_no_stray_slots()
  prove @is_in_place(id)
  prove @has_sound_places()
  prove @has_wanted_order()
  prove @has_sound_bridges()
  prove @has_sound_contents(head)
}
