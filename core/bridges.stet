// Shortcuts between rows that are next to each other in the wanted list, but far apart in its
// Order.
//
// A row that's removed or moved keeps its old place until it's settled, so a large post can leave a
// long run of such places. Whatever first crosses one to find a row's neighbor builds a bridge, and
// later searches take that. A row that gets its seat back in the middle of a run has one on each
// side. Most lists have no bridges, so posts seldom have any to keep up.

part proofs/bridges

import ./order { Slot, Spot, head, tail }

// A shorter run is quick enough to walk each time.
internal const least_span = 32

// A bridge has two entries in `far_ends`, one from each side. Only proofs have the `places` of the
// slots that are in the list.
pub type Bridges { far_ends: Map<Spot, Slot>, places: ProofOnly<Places> }

// For a list of this many rows, whose slots are numbered from 2.
internal fn Bridges.new(count: Size) -> Bridges {
  claim result.is_valid() and result.rows() == count
  claim every slot: Slot {
    if tail < slot < count + 2 { result.place(slot) == slot - 1 }
  }

  Bridges { far_ends: Map(), places: proof_only(first_places(count)) }
}

// The slot that's across a spot in the list, if a bridge starts there.
internal inline fn Bridges.across(self, spot: Spot) -> Slot? {
  proved require @is_valid()
  claim result == @far_ends.get(spot)
  claim if result is some(slot) { @is_across(spot, slot) }

  if @far_ends.is_empty() { none } else { @far_ends.get(spot) }
}

internal inline fn Bridges.ends_at(self, slot: Slot) -> Bool {
  claim result == (@far_ends.has(:before(slot)) or @far_ends.has(:after(slot)))

  not @far_ends.is_empty() and (@far_ends.has(:before(slot)) or @far_ends.has(:after(slot)))
}

internal fn Bridges.build(edit self, spot: Spot, far_end: Slot) {
  proved require @is_valid() and @is_across(spot, far_end)
  claim @is_valid() and @has_places_of(old self)

  @join(spot, far_end)
}

// Follows a row into the list. If it's put at one end of a bridge, it becomes that end.
internal inline fn Bridges.add(edit self, slot: Slot, spot: Spot) {
  spec place = (old self).place(spot.neighbor()) + Int(spot is :after(_))

  proved require @is_valid() and not @has(slot) and @has(spot.neighbor()) and spot.is_inside()
  claim @is_valid() and @has_added(old self, slot, place)

  if not @far_ends.is_empty() { @hand_over(spot, slot) }
  @places = proof_only(@places.with_slot(slot, place))
}

// Follows a row out of the list. If it had a bridge on each side, they become one.
internal inline fn Bridges.remove(edit self, slot: Slot) {
  spec place = (old self).place(slot)

  proved require @is_valid() and @has(slot) and slot > tail
  claim @is_valid() and @rows() == (old self).rows() - 1
  claim every other: Slot {
    was = (old self).place(other)
    @place(other) == if other == slot { -1 } else { was - Int(was > place) }
  }

  if not @far_ends.is_empty() { @bypass(slot) }
  @places = proof_only(@places.without(slot))
}

// Drops every bridge once most of them must have nothing left to cross, so that posts stop paying
// for them. Each old place belongs to a pending row.
internal inline fn Bridges.drop_if_stale(edit self, pending: Size) {
  proved require @is_valid()
  claim @is_valid() and @has_places_of(old self)

  if not @far_ends.is_empty() and @far_ends.size > 4 * pending / least_span { @far_ends = Map() }
}

fn Bridges.hand_over(edit self, spot: Spot, slot: Slot) {
  if @far_ends.swap_remove(spot) is some(far_end) { @join(spot.at(slot), far_end) }
}

fn Bridges.bypass(edit self, slot: Slot) {
  (above, below) = (@demolish(:before(slot)), @demolish(:after(slot)))
  if above is some(start) and below is some(end) { @join(:after(start), end) }
}

fn Bridges.join(edit self, spot: Spot, far_end: Slot) {
  @far_ends[spot] = far_end
  @far_ends[spot.seen_from(far_end)] = spot.neighbor()
}

// Returns the far end of the bridge that started at this spot.
fn Bridges.demolish(edit self, spot: Spot) -> Slot? {
  far_end = try @far_ends.swap_remove(spot)
  @far_ends.swap_remove(spot.seen_from(far_end))
  far_end
}
