// What a backlog means to its callers, and what keeps its ring, its bundles and its index sound.

part of backlog

// The item that's waiting with this key.
pub spec fn Backlog.get(self, key: ItemKey) -> Item? {
  opaque

  @at(try @tickets.get(key)).item
}

// The bundle that has this key, or 0 if none does.
pub spec fn Backlog.bundle_with(self, key: ItemKey) -> Int {
  opaque

  if @tickets.get(key) is some(ticket) { @stub(ticket).bundle } else { 0 }
}

// How many items are in a bundle.
pub spec fn Backlog.count(self, bundle: Int) -> Int {
  opaque

  claim result >= 0

  count_in(@stubs, bundle)
}

// Whether items can be added to a bundle.
pub spec fn Backlog.is_open(self, bundle: Int) -> Bool {
  opaque

  0 < @start <= bundle < @end and @stub(bundle).bundle == bundle
}

// How many more items can be added.
pub spec fn Backlog.room(self) -> Int {
  min(@entries.size - (@end - @start), Ticket.max_value() - @end)
}

pub spec fn Backlog.has_ticket(self, ticket: Ticket) -> Bool {
  any key: ItemKey { @tickets.get(key) == ticket }
}

pub spec fn Backlog.bundle_at(self, cursor: Ticket) -> Int { @stub(cursor).bundle }

// Whether a cursor is in this bundle, and hasn't passed any item that's left there.
pub spec fn Backlog.is_cursor(self, cursor: Ticket, bundle: Int) -> Bool {
  @start <= bundle <= cursor < @end
    and @bundle_at(cursor) == bundle
    and every t in Int(@start)..Int(@end) {
      if @stub(t).has_item and @stub(t).bundle == bundle { @stub(t).rank >= @stub(cursor).rank }
    }
}

pub spec fn Backlog.has_gained(
  self,
  before: Backlog<Item>,
  key: ItemKey,
  item: Item,
  bundle: Int,
) -> Bool {
  @size == before.size + 1
    and @room() == before.room() - 1
    and identical(@get(key), some(item))
    and @bundle_with(key) == bundle
    and @is_open(bundle)
    and @count(bundle) == before.count(bundle) + 1
    and @differs_only_at(before, key, bundle)
}

pub spec fn Backlog.has_lost(self, before: Backlog<Item>, key: ItemKey, item: Item) -> Bool {
  bundle = before.bundle_with(key)
  @size == before.size - 1
    and @room() == before.room()
    and identical(before.get(key), some(item))
    and @get(key) is none
    and @is_open(bundle)
    and @count(bundle) == before.count(bundle) - 1
    and @differs_only_at(before, key, bundle)
}

spec fn Backlog.differs_only_at(self, before: Backlog<Item>, key: ItemKey, bundle: Int) -> Bool {
  (every other: ItemKey { other == key or identical(@get(other), before.get(other)) })
    and (every other: ItemKey {
      other == key or @bundle_with(other) == before.bundle_with(other)
    })
    and (every other: Int { other == bundle or @count(other) == before.count(other) })
}

pub spec fn Backlog.has_bundles_of(self, before: Backlog<Item>) -> Bool {
  @size == before.size
    and identical(@tickets, before.tickets)
    and (every key: ItemKey { @bundle_with(key) == before.bundle_with(key) })
    and (every bundle: Int { @count(bundle) == before.count(bundle) })
}

// Whether it has the same items, in the same bundles, and those are in the same order.
pub spec fn Backlog.is_renumbering_of(self, before: Backlog<Item>) -> Bool {
  @size == before.size
    and (every key: ItemKey { identical(@get(key), before.get(key)) })
    and @keeps_bundles_of(before)
}

spec fn Backlog.keeps_bundles_of(self, before: Backlog<Item>) -> Bool {
  (every key: ItemKey {
    @get(key) is none or @count(@bundle_with(key)) == before.count(before.bundle_with(key))
  })
    and every a: ItemKey, b: ItemKey {
      if @get(a) is not none and @get(b) is not none {
        (@bundle_with(a) < @bundle_with(b)) == (before.bundle_with(a) < before.bundle_with(b))
      }
    }
}

// Partway through a rebuild, the oldest bundles are in `front` and the others are in `back`.
spec fn is_split<Item: Owned>(
  whole: Backlog<Item>,
  front: Backlog<Item>,
  back: Backlog<Item>,
) -> Bool {
  front.size + back.size == whole.size
    and front.keeps_bundles_of(whole)
    and (every key: ItemKey {
      if back.get(key) is none {
        identical(front.get(key), whole.get(key))
      } else {
        front.get(key) is none
          and identical(back.get(key), whole.get(key))
          and back.bundle_with(key) == whole.bundle_with(key)
          and back.count(back.bundle_with(key)) == whole.count(whole.bundle_with(key))
      }
    })
    and every a: ItemKey, b: ItemKey {
      front.get(a) is none or back.get(b) is none or whole.bundle_with(a) < whole.bundle_with(b)
    }
}

// Whether some of a bundle's items have gone to the bundle that was `opened` in another backlog.
spec fn has_moved<Item: Owned>(
  old_from: Backlog<Item>,
  from: Backlog<Item>,
  bundle: Int,
  old_to: Backlog<Item>,
  to: Backlog<Item>,
  opened: Int,
) -> Bool {
  moved = to.count(opened)
  from.size == old_from.size - moved
    and from.count(bundle) == old_from.count(bundle) - moved
    and to.size == old_to.size + moved
    and to.room() == old_to.room() - moved
    and (every other: Int {
      other == bundle or from.count(other) == old_from.count(other)
    })
    and (every other: Int { other == opened or to.count(other) == old_to.count(other) })
    and (every key: ItemKey { old_to.bundle_with(key) < opened })
    and every key: ItemKey {
      if from.get(key) is none and old_from.get(key) is not none {
        old_from.bundle_with(key) == bundle
          and identical(to.get(key), old_from.get(key))
          and to.bundle_with(key) == opened
      } else {
        identical(from.get(key), old_from.get(key))
          and from.bundle_with(key) == old_from.bundle_with(key)
          and identical(to.get(key), old_to.get(key))
          and to.bundle_with(key) == old_to.bundle_with(key)
      }
    }
}

pub spec fn Backlog.is_valid(self) -> Bool {
  opaque

  claim if result { @has_tickets_for_items() }

  @has_sound_items() and @has_sound_bundles() and @has_sound_index(@end - scanned_entries)
}

// Each item has a ticket of its own, and is counted in an open bundle.
pub spec fn Backlog.has_tickets_for_items(self) -> Bool {
  (every key: ItemKey { @tickets.has(key) == (@get(key) is not none) })
    and (every key: ItemKey {
      bundle = @bundle_with(key)
      if @get(key) is none {
        bundle == 0
      } else {
        0 < bundle < Ticket.max_value() and @is_open(bundle) and @count(bundle) > 0
      }
    })
    and (every bundle: Int { @count(bundle) <= @size })
    and @size <= Ticket.max_value()
}

// What a proof remembers of an entry. `rank` is how many links lead to it from its bundle's first.
spec data Stub { has_item: Bool, bundle: Int, rank: Int }

spec fn Backlog.stub(self, ticket: Int) -> Stub {
  if 0 <= ticket < @stubs.size {
    @stubs[ticket]
  } else {
    Stub { has_item: false, bundle: 0, rank: 0 }
  }
}

spec fn Backlog.at(self, ticket: Int) -> Entry<Item> { @entries[ticket & (@entries.size - 1)] }

spec fn Backlog.last_rank(self, bundle: Int) -> Int { @stub(@at(bundle).far_end).rank }

spec fn Backlog.links_left(self, bundle: Int, ticket: Ticket) -> Int {
  if ticket == no_ticket { 0 } else { @last_rank(bundle) + 1 - @stub(ticket).rank }
}

spec fn count_in(stubs: [Stub], bundle: Int) -> Int {
  stubs.count(stub => stub.has_item and stub.bundle == bundle)
}

// The ring holds the items that `tickets` and `size` say, each in its key's newest entry.
spec fn Backlog.has_sound_items(self) -> Bool {
  1 <= @start <= @end <= @start + @entries.size
    and is_capacity(@entries.size)
    and @stubs.size == @end
    and @size == @stubs.count(stub => stub.has_item)
    and (every t in 0..Int(@start) { not @stubs[t].has_item })
    and (every t in Int(@start)..Int(@end) {
      entry = @at(t)
      @stub(t).has_item == (entry.item is not none)
        and @tags[t & (@entries.size - 1)] == u16.wrap(entry.key)
        and (entry.item is none or (@tickets.get(entry.key) is some(own) and own == t))
        and (if @tickets.get(entry.key) is some(newest) { t <= newest } else { true })
    })
    and every key: ItemKey {
      if @tickets.get(key) is some(t) {
        @start <= t < @end and @at(t).key == key and @at(t).item is not none
      }
    }
}

// Each open bundle's links lead through all of its entries, its size counts their items, and they
// have one hub, which leads to the first.
spec fn Backlog.has_sound_bundles(self) -> Bool {
  1 <= @start <= @end <= @start + @entries.size
    and is_capacity(@entries.size)
    and (every t in Int(@start)..Int(@end) { @at(t).size == count_in(@stubs, t) })
    and (every t in Int(@start)..Int(@end) {
      (bundle, far_end) = (@stub(t).bundle, @at(t).far_end)
      if bundle == t {
        @stub(t).rank == 0 and t <= far_end < @end and @stub(far_end).bundle == t
      } else {
        bundle < t
      }
    })
    and (every t in Int(@start)..Int(@end) {
      (bundle, hub) = (@stub(t).bundle, @at(t).hub)
      if bundle >= @start {
        hub == @at(bundle).hub
          and bundle <= hub < @end
          and @stub(hub).bundle == bundle
          and (hub == bundle or @at(hub).far_end == bundle)
      }
    })
    and (every t in Int(@start)..Int(@end) {
      (bundle, next) = (@stub(t).bundle, @at(t).next)
      if bundle < @start {
        not @stub(t).has_item
      } else {
        @stub(bundle).bundle == bundle
          and 0 <= @stub(t).rank <= @last_rank(bundle)
          and if t == @at(bundle).far_end {
            next == no_ticket
          } else {
            @start <= next < @end
              and @stub(next).bundle == bundle
              and @stub(next).rank == @stub(t).rank + 1
          }
      }
    })
    and every t in Int(@start)..Int(@end) {
      every u in Int(@start)..Int(@end) {
        if @stub(t).bundle >= @start
            and @stub(t).bundle == @stub(u).bundle
            and @stub(t).rank == @stub(u).rank {
          t == u
        }
      }
    }
}

spec fn Backlog.bucket(self, key: ItemKey) -> Int { bucket_among(@latest.size, key) }

spec fn bucket_among(buckets: Int, key: ItemKey) -> Int {
  opaque

  claim if buckets > 0 { 0 <= result < buckets }

  (Int(key *% 0x9e37_79b9) * buckets) >> 32
}

// Each item before `end` is listed, and each bucket links its listings from newest to oldest.
spec fn Backlog.has_sound_index(self, end: Int) -> Bool {
  if @entries.size <= scanned_entries { return true }

  is_capacity(@entries.size)
    and @listings.size == @entries.size
    and 0 < @latest.size <= @entries.size
    and (every t: Int {
      if @listed.has(t) { t < end }
    })
    and (every t in Int(@start)..end { @at(t).item is none or @listed.has(t) })
    and (every bucket, t in @latest {
      t < @start or (@listed.has(t) and @bucket(@at(t).key) == bucket)
    })
    and every t in Int(@start)..end {
      Listing { key, earlier } = @listings[t & (@entries.size - 1)]
      if @listed.has(t) {
        key == @at(t).key
          and earlier < t <= @latest[@bucket(key)]
          and (earlier < @start
            or (@listed.has(earlier) and @bucket(@at(earlier).key) == @bucket(key)))
          and every u in Int(@start)..t {
            if @listed.has(u) and @bucket(@at(u).key) == @bucket(key) { u <= earlier }
          }
      }
    }
}

spec fn is_capacity(size: Int) -> Bool {
  opaque

  least_capacity <= size <= most_capacity and size & (size - 1) == 0
}

// No other ticket that's in use has this one's place in the ring.
proof fn is_apart(size: Int, ticket: Int) {
  require is_capacity(size), 0 <= ticket <= Ticket.max_value()
  claim every other in 0..1 << 32 {
    if other != ticket and ticket - size < other < ticket + size {
      other & (size - 1) != ticket & (size - 1)
    }
  }
}

// The tickets of a block are side by side in the ring.
proof fn is_one_block(size: Int, ticket: Int) {
  require is_capacity(size), 0 <= ticket <= Ticket.max_value()

  spec first = ticket & ~(block_size - 1)

  claim 0 <= first <= ticket < first + block_size and (first & (size - 1)) + block_size <= size
  claim every t in first..first + block_size { t & (size - 1) == (first & (size - 1)) + t - first }
}

proof fn clears_top_bit(mask: u64) {
  require mask != 0

  spec top = mask.bit_width() - 1
  spec rest = mask ^ (u64(1) <<% top)

  claim rest < mask
  claim every k in 0..64 {
    if has_bit(mask, k) and k != top { has_bit(rest, k) and k < top }
  }
}

spec fn merged(stubs: [Stub], from: Int, into: Int, offset: Int) -> [Stub] {
  stubs.map(stub => if stub.bundle == from {
    Stub { ..stub, bundle: into, rank: stub.rank + offset }
  } else {
    stub
  })
}

proof fn bundles_were_merged<Item: Owned>(
  before: Backlog<Item>,
  after: Backlog<Item>,
  from: Ticket,
  into: Ticket,
) {
  spec offset = before.last_rank(into) + 1
  spec hub = after.at(into).hub

  require before.has_sound_bundles(), before.is_open(from), before.is_open(into), into < from
  require hub == before.at(into).hub or hub == before.at(from).hub
  require after.start == before.start,
    after.end == before.end,
    after.entries.size == before.entries.size
  require before.stubs.size == before.end, after.stubs == merged(before.stubs, from, into, offset)
  require every t in Int(before.start)..Int(before.end) {
    (was, now) = (before.at(t), after.at(t))
    is_joined = before.stub(t).bundle == from or before.stub(t).bundle == into
    now.next == (if t == before.at(into).far_end { from } else { was.next })
      and now.hub == (if is_joined { hub } else { was.hub })
      and if t == into {
        now.far_end == before.at(from).far_end and now.size == was.size + before.at(from).size
      } else {
        now.far_end == (if t == hub { into } else { was.far_end })
          and now.size == if t == from { 0 } else { was.size }
      }
  }

  claim after.has_sound_bundles()

  counts_merge(before.stubs, from, into, offset)
  prove every t in Int(before.start)..Int(before.end) {
    was = before.stub(t)
    after.stub(t)
      == if was.bundle == from {
        Stub { ..was, bundle: into, rank: was.rank + offset }
      } else {
        was
      }
  }
}

proof fn counts_merge(stubs: [Stub], from: Int, into: Int, offset: Int) {
  require from != into

  spec after = merged(stubs, from, into, offset)

  claim after.count(stub => stub.has_item) == stubs.count(stub => stub.has_item)
  claim count_in(after, from) == 0
  claim count_in(after, into) == count_in(stubs, into) + count_in(stubs, from)
  claim every other: Int {
    other == from or other == into or count_in(after, other) == count_in(stubs, other)
  }
}

proof fn counts_fit(stubs: [Stub], a: Int, b: Int) {
  require a != b
  claim count_in(stubs, a) + count_in(stubs, b) <= stubs.size
}

// A cursor can start in any bundle, and not only the oldest.
pub proof fn starts_at_first<Item: Owned>(backlog: Backlog<Item>, bundle: BundleId) {
  require backlog.is_valid(), backlog.is_open(bundle)
  claim backlog.is_cursor(bundle, bundle)
}

// A key's ticket leads to its item.
pub proof fn has_item<Item: Owned>(backlog: Backlog<Item>, ticket: Ticket) {
  require backlog.is_valid(), backlog.has_ticket(ticket)
  claim backlog.item_at(ticket) is not none
  claim every key: ItemKey {
    if backlog.tickets.get(key) == ticket { identical(backlog.get(key), backlog.item_at(ticket)) }
  }
}

pub spec fn Backlog.item_at(self, ticket: Ticket) -> Item? { @at(ticket).item }

// Editing an item in place leaves the rest of a backlog as it was.
pub proof fn item_was_edited<Item: Owned>(
  before: Backlog<Item>,
  after: Backlog<Item>,
  key: ItemKey,
  ticket: Ticket,
) {
  require before.is_valid(), before.tickets.get(key) == ticket, after.is_edit_of(before, ticket)
  claim after.is_valid() and after.has_bundles_of(before) and after.room() == before.room()
  claim every bundle: Int { after.is_open(bundle) == before.is_open(bundle) }
  claim every other: ItemKey {
    other == key or identical(after.get(other), before.get(other))
  }

  is_apart(before.entries.size, ticket)
}

pub spec fn Backlog.is_edit_of(self, before: Backlog<Item>, ticket: Ticket) -> Bool {
  entry = Entry { ..before.at(ticket), item: @at(ticket).item }
  entry.item is not none
    and identical(@entries, before.entries.with_item_at(ticket & (before.entries.size - 1), entry))
    and identical(self, Backlog { ..before, entries: @entries })
}
