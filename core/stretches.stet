// How a ledger reads part of its wanted list. Its layout has those rows in order, but among the old
// places of rows that are waiting to leave or to move.

part of reconciler

// The row, or the end of the list, that's across a spot from the one that it names.
fn Ledger.across(edit self, spot: Spot, but: ProofOnly<Slot>) -> Slot {
  proved require @is_sound_but(but) and @bridges.has(spot.neighbor()) and spot.is_inside()
  proved require but == head or but == spot.neighbor()
  claim @is_sound_but(but) and @has_only_read(old self) and @bridges.is_across(spot, result)

  if @bridges.across(spot) is some(slot) { return slot }

  @layout.take_all_steps()
  proof reading_is_harmless(old self, self, but)
  spec caught_up = self
  (slot, passed) = @walk(spot, but)
  if passed >= least_span { @bridges.build(spot, slot) }
  proof reading_is_harmless(caught_up, self, but)
  slot
}

// Does what `across` does without a bridge, and also returns how many old places it passed.
inline fn Ledger.walk(self, spot: Spot, but: ProofOnly<Slot>) -> (Slot, Int) {
  spec goal = @slot_at(@bridges.place(spot.neighbor()) + spot.direction())

  proved require @is_sound_but(but) and @bridges.has(spot.neighbor()) and spot.is_inside()
  proved require (but == head or but == spot.neighbor()) and @layout.is_caught_up()
  claim @bridges.is_across(spot, result.0)

  proof places_follow_ranks(self, but)
  proof layouts.is_in_order(@layout)
  prove @bridges.is_across(spot, goal)
  var slot = @layout.across(spot), passed = 0
  while not @is_in_list(slot, but) {
    invariant passed >= 0 and @layout.has(slot)
    invariant if spot is :after(_) {
      @layout.rank(slot) == @layout.rank(spot.neighbor()) + passed + 1
        and @layout.rank(slot) <= @layout.rank(goal)
    } else {
      @layout.rank(slot) == @layout.rank(spot.neighbor()) - passed - 1
        and @layout.rank(slot) >= @layout.rank(goal)
    }

    decreases (@layout.rank(goal) - @layout.rank(slot)).abs()

    slot = @layout.across(spot.at(slot))
    passed = passed.checked_add(1) else too_many_rows()
  }

  (slot, passed)
}

inline fn Ledger.is_in_list(self, slot: Slot, but: ProofOnly<Slot>) -> Bool {
  proved require @is_sound_but(but) and @layout.has(slot) and (slot != but or slot == head)
  claim result == @bridges.has(slot)

  if slot <= tail { return true }

  proof is_at_its_place(self, slot, but)
  prove @has_no_stray_slots() and @has_sound_places() and @has_sound_contents(but)
  if @slots.id_of(slot) is none { return false }

  ticket = @backlog.find(slot) else return true
  proof backlogs.has_item(@backlog, ticket)
  @backlog.item(ticket).content is not :removed(_)
}

// Gives a row a bridge on each side, so that they can become one when it leaves the list.
fn Ledger.bridge_both_sides(edit self, slot: Slot) {
  proved require @is_sound_but(slot) and @bridges.has(slot) and slot > tail
  claim @is_sound_but(slot) and @has_only_read(old self)

  above = @across(:before(slot), proof_only(slot))
  below = @across(:after(slot), proof_only(slot))
  spec before = self
  @bridges.build(:before(slot), above)
  @bridges.build(:after(slot), below)
  proof reading_is_harmless(before, self, slot)
}
