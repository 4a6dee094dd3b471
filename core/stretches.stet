// How a ledger reads the part of its wanted list that a page lies over. Its layout has those rows
// in order, but among the old places of rows that are waiting to leave or to move.

part of reconciler

// A row is close below another if it's one of this many that follow it.
const close_rows = 16

// Checks a page against the wanted list, and reads what its changes depend on.
fn Ledger.read(edit self, page: Page<Id, Value>) -> Reading<Id> fails BadPage {
  proved require @is_valid() and @slots.is_swept()
  claim @is_valid() and @has_only_read(old self)
  claim if fails bad { is_first_flaw_of_page(@wanted, page, bad) }
  claim if succeeds { result.is_of(@wanted, Page { ..page, end: result.end }) }
  claim if succeeds {
    if page.has_more {
      lists.could_end_early(@wanted, page, result.end)
    } else {
      result.end == page.end
    }
  }

  (above, edge) = @edges_of(page)
  (below, end) = if page.has_more {
    @early_end(page, above, edge)
  } else {
    (edge, proof_only(page.end))
  }

  as_read: ProofOnly<Page<Id, Value>> = proof_only(Page { ..page, end })
  prove every id: Id { entry_index(as_read, id) == entry_index(page, id) }

  (indexes, are_wanted) = @look_up_entries(page)
  top = @widen(:before(above), indexes, as_read)
  bottom = @widen(:after(below), indexes, as_read)
  stretch = @rows_between(top, bottom, indexes, as_read)
  proof is_at_its_place(self, top, head)
  Reading { indexes, are_wanted, above: if top == head { none } else { @id_in(top) }, stretch, end }
}

// The rows, or the ends of the list, that lie just outside a page's stretch.
inline fn Ledger.edges_of(edit self, page: Page<Id, Value>) -> (Slot, Slot) fails BadPage {
  proved require @is_valid() and @slots.is_swept()
  claim @is_valid() and @has_only_read(old self)
  claim if fails bad { lists.flaw_of_stretch(@wanted, page) == bad }
  claim if succeeds { @are_edges_of(page, result.0, result.1) }

  start = @spot_for(page.start) else fail BadPage.missing_start
  end = @spot_for(page.end) else fail BadPage.missing_end
  above = if start is :after(slot) { slot } else { @across(start) }
  below = if end is :before(slot) { slot } else { @across(end) }
  if not @precedes(above, below) { fail BadPage.end_before_start }

  (above, below)
}

// Shortens the stretch from `above` to `below`, for a page that has more to come. It returns the
// new `below`, and gives a proof the place where the page then ends.
//
// A row that's far below the one before it has more likely been moved up than had all of the rows
// between them deleted.
fn Ledger.early_end(
  edit self,
  page: Page<Id, Value>,
  above: Slot,
  below: Slot,
) -> (Slot, ProofOnly<Place<Id>>) {
  proved require @is_valid() and @slots.is_swept() and @are_edges_of(page, above, below)
  claim @is_valid() and @has_only_read(old self)
  claim lists.could_end_early(@wanted, page, result.1)
    and @bridges.place(result.0) == index_for(@wanted, result.1) + 1

  var later: Slot? = none
  for index in reverse 0..=page.entries.size {
    invariant @is_valid() and @has_only_read(old self)
    invariant if later is some(row) { @is_named_by(page, row) }

    earlier = if index == 0 {
      above
    } else {
      @wanted_slot(page.entries[index - 1].id) else continue
    }

    if later is some(row)
        and @precedes(above, row)
        and @precedes(row, below)
        and @is_close_below(earlier, row) {
      spec id = @wanted[@bridges.place(row) - 1].id
      proof is_at_its_place(self, row, head)
      return (@across(:after(row)), proof_only(Place<Id>.after(id)))
    }

    if index > 0 { later = earlier }
  }

  (@across(:after(above)), proof_only(page.start))
}

fn Ledger.is_close_below(edit self, upper: Slot, row: Slot) -> Bool {
  proved require @is_sound() and @bridges.has(upper) and @bridges.has(row)
  claim @is_sound() and @has_only_read(old self)
  claim result == (0 < @bridges.place(row) - @bridges.place(upper) <= close_rows)

  var slot = upper
  for passed in 0..close_rows {
    invariant @bridges.place(slot) == @bridges.place(upper) + passed
    invariant not 0 < @bridges.place(row) - @bridges.place(upper) <= passed

    if slot == tail { return false }

    slot = @across(:after(slot))
    if slot == row { return true }
  }

  false
}

// Returns none if the place is beside a row that isn't in the list.
fn Ledger.spot_for(self, place: Place<Id>) -> Spot? {
  proved require @is_valid() and @slots.is_swept()
  claim (result is not none) == has_place(@wanted, place)
  claim if result is some(spot) {
    spot.is_inside()
      and @bridges.has(spot.neighbor())
      and @bridges.place(spot.neighbor()) - Int(spot is :before(_)) == index_for(@wanted, place)
  }

  match place {
    :first => :after(head)
    :last => :before(tail)
    :before(id) => :before(try @wanted_slot(id))
    :after(id) => :after(try @wanted_slot(id))
  }
}

inline fn Ledger.wanted_slot(self, id: Id) -> Slot? {
  proved require @is_valid() and @slots.is_swept()
  claim result == if @wants(id) { some(@slot_of(id)) } else { none }

  slot = try @slots.get(id)
  if @is_removed(@backlog.find(slot)) { none } else { slot }
}

inline fn Ledger.id_in(self, slot: Slot) -> read Id {
  proved require @is_sound() and @bridges.has(slot) and slot > tail
  claim 0 < @bridges.place(slot) <= @wanted.size and result == @wanted[@bridges.place(slot) - 1].id

  proof is_at_its_place(self, slot, head)
  @slots.id_of(slot) else panic("a row in the list has an id")
}

// Whether one slot is met before another, going down the list, or else the `way` that a spot faces.
inline fn Ledger.precedes(edit self, a: Slot, b: Slot, way: Spot = :after(head)) -> Bool {
  spec upper = if way is :after(_) { a } else { b }
  spec lower = if way is :after(_) { b } else { a }

  proved require @is_sound()
    and (@layout.has(a) or @bridges.has(a))
    and (@layout.has(b) or @bridges.has(b))
  claim @is_sound() and @has_only_read(old self)
  claim result == (@layout.rank(upper) < @layout.rank(lower))
  claim if @bridges.has(a) and @bridges.has(b) {
    result == (@bridges.place(upper) < @bridges.place(lower))
  }

  @layout.take_all_steps()
  proof places_follow_ranks(self, head)
  if way is :after(_) { @layout.precedes(a, b) } else { @layout.precedes(b, a) }
}

// Returns the index of each id's entry, and whether each entry's row is in the list.
fn Ledger.look_up_entries(self, page: Page<Id, Value>) -> (Map<Id, Size>, List<Bool>)
    fails BadPage {
  proved require @is_valid() and @slots.is_swept() and lists.flaw_of_stretch(@wanted, page) is none
  claim if fails bad { is_first_flaw_of_page(@wanted, page, bad) }
  claim if succeeds {
    has_sound_entries(@wanted, page, page.entries.size)
      and has_indexed(result.0, result.1, @wanted, page, page.entries.size)
  }

  var indexes = Map<Id, Size>(), are_wanted = List<Bool>()
  indexes.reserve(page.entries.size)
  are_wanted.reserve(page.entries.size)
  for index, entry in page.entries {
    invariant has_sound_entries(@wanted, page, index)
      and has_indexed(indexes, are_wanted, @wanted, page, index)

    prove 0 <= entry_index(page, entry.id) <= index
    if indexes.put(entry.id, index) is not none { fail BadPage.duplicate_row(index) }

    is_wanted = @wanted_slot(entry.id) is not none
    if not is_wanted and entry.value is none { fail BadPage.missing_row(index) }
    are_wanted.push(is_wanted)
  }

  (indexes, are_wanted)
}

// Goes from a row toward the side that `outward` names, and returns the first row that isn't named,
// or else the end of the list.
fn Ledger.widen(
  edit self,
  outward: Spot,
  indexes: Map<Id, Size>,
  page: ProofOnly<Page<Id, Value>>,
) -> Slot {
  spec step = outward.direction()
  spec offset = Int(outward is :after(_))
  spec edge = (old self).bridges.place(outward.neighbor()) - offset

  proved require @is_sound() and @bridges.has(outward.neighbor()) and 0 <= edge <= @wanted.size
  proved require every id: Id { (indexes.get(id) else -1) == entry_index(page, id) }
  claim @is_sound() and @has_only_read(old self) and @bridges.has(result)
  claim is_widened(@wanted, page, edge, @bridges.place(result) - offset, step)

  var slot = outward.neighbor()
  while slot > tail and indexes.has(@id_in(slot)) {
    invariant has_passed(@wanted, page, edge, @bridges.place(slot) - offset, step)
    decreases if step < 0 { @bridges.place(slot) } else { @wanted.size + 1 - @bridges.place(slot) }

    slot = @across(outward.at(slot))
  }

  slot
}

fn Ledger.rows_between(
  edit self,
  top: Slot,
  bottom: Slot,
  indexes: Map<Id, Size>,
  page: ProofOnly<Page<Id, Value>>,
) -> List<Found<Id>> {
  spec first = (old self).bridges.place(top)

  proved require @is_sound() and 0 <= first < @bridges.place(bottom)
  proved require every id: Id { (indexes.get(id) else -1) == entry_index(page, id) }
  claim @is_sound() and @has_only_read(old self)
  claim first + result.size + 1 == @bridges.place(bottom)
    and has_found(result, @wanted, page, first)

  proof is_at_its_place(self, top, head)
  var stretch = List<Found<Id>>(), slot = @across(:after(top))
  while slot != bottom {
    invariant @is_sound() and @has_only_read(old self) and has_found(stretch, @wanted, page, first)
    invariant @bridges.place(slot) == first + stretch.size + 1
      and @bridges.place(slot) <= @bridges.place(bottom)
    decreases @bridges.place(bottom) - @bridges.place(slot)

    id = @id_in(slot)
    stretch.push(if indexes.get(id) is some(index) { :named(index) } else { :unnamed(id) })
    slot = @across(:after(slot))
  }

  stretch
}

// The ids of the whole wanted list, in order.
fn Ledger.wanted_ids(edit self) -> List<Id> {
  proved require @is_sound()
  claim @is_sound() and @has_only_read(old self) and lists.are_ids_of(result, @wanted)

  var ids = List<Id>(), slot = @across(:after(head))
  while slot != tail {
    invariant @is_sound() and @has_only_read(old self) and @bridges.place(slot) == ids.size + 1
    decreases @bridges.rows() - ids.size

    ids.push(@id_in(slot))
    slot = @across(:after(slot))
  }

  ids
}

// The row, or the end of the list, that's across a spot from the one that it names. If that one
// is being lifted out of the list, its own content needn't be sound.
fn Ledger.across(edit self, spot: Spot) -> Slot {
  spec own = spot.neighbor()

  proved require (@is_sound() or @is_sound_but(own)) and @bridges.has(own) and spot.is_inside()
  claim if (old self).is_sound() { @is_sound() }
  claim if (old self).is_sound_but(own) { @is_sound_but(own) }
  claim @has_only_read(old self) and @bridges.is_across(spot, result)

  if @bridges.across(spot) is some(slot) { return slot }

  @layout.take_all_steps()
  (slot, passed) = @walk(spot, proof_only(if @is_sound() { head } else { own }))
  if passed >= least_span { @bridges.build(spot, slot) }
  slot
}

// Does what `across` does without a bridge, and also returns how many old places it passed. To a
// proof, all is sound `but` the content of one slot, which is the head if there's no exception.
inline fn Ledger.walk(self, spot: Spot, but: ProofOnly<Slot>) -> (Slot, Int) {
  spec goal = @slot_at(@bridges.place(spot.neighbor()) + spot.direction())

  proved require @is_sound_but(but) and @bridges.has(spot.neighbor()) and spot.is_inside()
  proved require (but == head or but == spot.neighbor()) and @layout.is_caught_up()
  claim @bridges.is_across(spot, result.0)

  proof places_follow_ranks(self, but)
  proof layouts.is_in_order(@layout)
  prove @bridges.is_across(spot, goal)
  var slot = @layout.across(spot), passed = 0
  while not @is_in_list(slot, but) {
    invariant if spot is :after(_) {
      @layout.rank(slot) == @layout.rank(spot.neighbor()) + passed + 1
        and @layout.rank(slot) <= @layout.rank(goal)
    } else {
      @layout.rank(slot) == @layout.rank(spot.neighbor()) - passed - 1
        and @layout.rank(slot) >= @layout.rank(goal)
    }

    decreases (@layout.rank(goal) - @layout.rank(slot)).abs()

    slot = @layout.across(spot.at(slot))
    passed = passed.checked_add(1) else too_many_rows()
  }

  (slot, passed)
}

inline fn Ledger.is_in_list(self, slot: Slot, but: ProofOnly<Slot>) -> Bool {
  proved require @is_sound_but(but) and @layout.has(slot) and (slot != but or slot == head)
  claim result == @bridges.has(slot)

  if slot <= tail { return true }

  proof is_at_its_place(self, slot, but)
  prove @has_no_stray_slots() and @has_sound_places() and @has_sound_contents(but)
  if @slots.id_of(slot) is none { return false }

  ticket = @backlog.find(slot) else return true
  proof backlogs.has_item(@backlog, ticket)
  @backlog.item(ticket).content is not :removed(_)
}

// Gives a row a bridge on each side, so that they can become one when it leaves the list.
fn Ledger.bridge_both_sides(edit self, slot: Slot) {
  proved require @is_sound_but(slot) and @bridges.has(slot) and slot > tail
  claim @is_sound_but(slot) and @has_only_read(old self)

  above = @across(:before(slot))
  below = @across(:after(slot))
  @bridges.build(:before(slot), above)
  @bridges.build(:after(slot), below)
}
