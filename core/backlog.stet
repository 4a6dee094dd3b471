// The items that wait for a frame, in bundles that have to leave together. Bundles leave in the
// order in which they were opened, and any item can be found by its key, or withdrawn.
//
// Most of a call's time goes in fetching memory that another core wrote last. So items are written
// to a ring one after another, and read in much the same order. The newest are found by scanning
// two bytes of each key, and only those that wait for longer are put in a hash table. Neither has
// to be touched when an item leaves.

part proofs/backlog

import masks
import ./limits { too_many_rows }

const block_size = 32
const least_capacity = block_size
const most_capacity = 1 << 31
const scanned_entries = 8 * block_size
const entries_per_bucket = 2

// How many entries are fetched before they're needed.
const read_ahead = 64
const write_ahead = 4

// A ring that's larger than this is given up once it's nearly empty.
const kept_capacity = 4096

pub type ItemKey = u32

// Tickets count up from 1. One refers to its item until that leaves, or `make_room` is called.
pub type Ticket = u32

// The ticket of the item that opened a bundle, even if that has been withdrawn. So an older bundle
// has a lower id.
pub type BundleId = Ticket

const no_ticket: Ticket = 0

// `next` links the entries of a bundle, some of which may have lost their items. The first has the
// bundle's `size`, and its `far_end` is the last. Any other has a size of 0.
//
// They all name one of them as their `hub`, and if that isn't the first, its `far_end` is. So when
// a long bundle joins an older one, only its hub has to be told.
type Entry<Item: Owned> {
  item: Item?,
  key: ItemKey,
  hub: Ticket,
  far_end: Ticket = no_ticket,
  next: Ticket = no_ticket,
  size: u32 = 0,
}

// An entry's key, and the entry before it whose key has the same bucket.
type Listing { key: ItemKey, earlier: Ticket }

// The tickets from `start` to `end` are in use, and their low bits index `entries`, `tags` and
// `listings`. A tag is the low half of a key. `latest` has the last ticket that was listed in each
// bucket. Only proofs have the `tickets` of the keys that are waiting, a stub for each ticket so
// far, and the tickets that have been `listed`.
pub type Backlog<Item: Owned> {
  start: Ticket,
  end: Ticket,
  pub readonly size: Size,
  entries: List<Entry<Item>>,
  tags: List<u16>,
  listings: List<Listing>,
  latest: List<Ticket>,
  pub readonly tickets: ProofOnly<SpecMap<ItemKey, Ticket>>,
  stubs: ProofOnly<List<Stub>>,
  listed: ProofOnly<SpecSet<Int>>,
} where least_capacity <= entries.size <= most_capacity, tags.size == entries.size

internal fn Backlog.new(room: Size = 0) -> Backlog<Item> {
  claim result.is_valid() and result.size == 0 and result.room() >= room
  claim every key: ItemKey { result.get(key) is none }

  if room > most_capacity { too_many_rows() }

  capacity = 1 << u64(max(room, least_capacity) - 1).bit_width()
  listed = if capacity > scanned_entries { capacity } else { 0 }
  Backlog {
    start: 1,
    end: 1,
    size: 0,
    entries: List.filled_by(capacity, _ => Entry<Item> { item: none, key: 0, hub: no_ticket }),
    tags: List.filled(capacity, 0),
    listings: List.filled(listed, Listing { key: 0, earlier: no_ticket }),
    latest: List.filled(listed / entries_per_bucket, no_ticket),
    tickets: proof_only(SpecMap<ItemKey, Ticket>()),
    stubs: proof_only([Stub { has_item: false, bundle: 0, rank: 0 }]),
    listed: proof_only(SpecSet<Int>()),
  }
}

// Only a key's newest entry can still have its item.
internal inline fn Backlog.find(self, key: ItemKey) -> Ticket? {
  proved require @is_valid()
  claim result == @tickets.get(key)

  ticket = @newest_with(key)
  if ticket < @start or @entry(ticket).item is none { none } else { ticket }
}

internal fn Backlog.item(self, ticket: Ticket) -> edit Item {
  @entry(ticket).item else panic("a ticket isn't used after its item leaves")
}

internal fn Backlog.bundle_of(self, ticket: Ticket) -> BundleId {
  proved require @is_valid()
  claim every key: ItemKey {
    if @tickets.get(key) == ticket { result == @bundle_with(key) }
  }

  hub = @entry(ticket).hub
  min(hub, @entry(hub).far_end)
}

internal fn Backlog.size_of(self, bundle: BundleId) -> Size {
  proved require @is_valid()
  claim if @is_open(bundle) { result == @count(bundle) }

  @entry(bundle).size
}

// Makes sure that this many items can be added. That may give every item a new ticket.
internal inline fn Backlog.make_room(edit self, more: Size) {
  proved require @is_valid()
  claim @is_valid() and @room() >= more and @is_renumbering_of(old self)

  end = Int(@end) + more
  is_oversized = @entries.size > kept_capacity and @entries.size / 16 > @size + more
  if end - @start > @entries.size or end > Ticket.max_value() or is_oversized { @rebuild(more) }
}

// Adds an item in a new bundle, at the back of the queue.
internal inline fn Backlog.open(edit self, key: ItemKey, take item: Item) -> BundleId {
  proved require @is_valid() and @room() > 0 and @get(key) is none
  claim @is_valid() and @has_gained(old self, key, item, result) and @tickets.get(key) == result
  claim @count(result) == 1 and result == old @end
  claim every other: ItemKey { (old self).bundle_with(other) < result }

  @push(
    Entry { item, key, hub: @end, far_end: @end, size: 1 },
    proof_only(Stub { has_item: true, bundle: @end, rank: 0 }),
  )
}

internal inline fn Backlog.add(
  edit self,
  bundle: BundleId,
  key: ItemKey,
  take item: Item,
) -> Ticket {
  proved require @is_valid() and @room() > 0 and @get(key) is none and @is_open(bundle)
  claim @is_valid() and @has_gained(old self, key, item, bundle) and @tickets.get(key) == result

  spec stub = Stub { has_item: true, bundle, rank: @last_rank(bundle) + 1 }
  ticket = @push(Entry { item, key, hub: @entry(bundle).hub }, proof_only(stub))
  @append(bundle, ticket, ticket, 1)
  ticket
}

// Moves all of one bundle's items to the end of an older one, which keeps its place in the queue.
internal fn Backlog.merge(edit self, from: BundleId, into: BundleId) {
  proved require @is_valid() and @is_open(from) and @is_open(into) and into <= from
  claim @is_valid() and @is_open(into) and @size == old @size and @room() == (old self).room()
  claim identical(@tickets, old @tickets)
  claim every key: ItemKey { identical(@get(key), (old self).get(key)) }
  claim every key: ItemKey {
    was = (old self).bundle_with(key)
    @bundle_with(key) == if was == from { Int(into) } else { was }
  }

  claim @count(into)
    == (old self).count(into) + if from == into { 0 } else { (old self).count(from) }
  claim every other: Int {
    other == from or other == into or @count(other) == (old self).count(other)
  }

  if from == into { return }

  spec offset = @last_rank(into) + 1
  last = @entry(from).far_end
  @share_hub(from, into)
  size = replace(edit @entry(from).size, 0)
  proof is_apart(@entries.size, from)
  proof counts_fit(@stubs, from, into)
  @append(into, from, last, size)
  @stubs = proof_only(merged(@stubs, from, into, offset))
  prove every t in Int(@start)..Int(@end) {
    @at(t).key == (old self).at(t).key and identical(@at(t).item, (old self).at(t).item)
  }

  prove @has_sound_items()
  proof bundles_were_merged(old self, self, from, into)
}

// Gives two bundles one hub, which leads to `into`. It's the longer one's, so an entry only changes
// its hub when its bundle at least doubles.
fn Backlog.share_hub(edit self, from: BundleId, into: BundleId) {
  proved require @has_sound_bundles() and @is_open(from) and @is_open(into) and into < from
  claim @entries.size == old @entries.size
  claim @at(into).hub == (old self).at(into).hub or @at(into).hub == (old self).at(from).hub
  claim every t in Int(@start)..Int(@end) {
    (was, hub) = ((old self).at(t), @at(into).hub)
    identical(@at(t), Entry {
      ..was,
      hub: if @stub(t).bundle == from or @stub(t).bundle == into { hub } else { was.hub },
      far_end: if t == hub and t != into { into } else { was.far_end },
    })
  }

  (shorter, longer) = if @is_as_short(from, into) { (from, into) } else { (into, from) }
  hub = @entry(longer).hub
  @redirect(shorter, hub)
  proof is_apart(@entries.size, hub)
  if hub != into { @entry(hub).far_end = into }
}

// Whether a bundle has no more entries than another. Its size won't do, since that leaves out the
// entries that have lost their items.
fn Backlog.is_as_short(self, bundle: BundleId, other: BundleId) -> Bool {
  proved require @has_sound_bundles() and @is_open(bundle)

  var ticket = bundle, rival = other
  while ticket != no_ticket and rival != no_ticket {
    invariant ticket == no_ticket or (@start <= ticket < @end and @stub(ticket).bundle == bundle)
    decreases @links_left(bundle, ticket)

    ticket = @entry(ticket).next
    rival = @entry(rival).next
  }

  ticket == no_ticket
}

// Gives every entry of a bundle a new hub.
inline fn Backlog.redirect(edit self, from: BundleId, hub: Ticket) {
  proved require @has_sound_bundles() and @is_open(from)
  claim @entries.size == old @entries.size
  claim every t in Int(@start)..Int(@end) {
    was = (old self).at(t)
    identical(@at(t), Entry { ..was, hub: if @stub(t).bundle == from { hub } else { was.hub } })
  }

  var ticket = from
  while ticket != no_ticket {
    invariant ticket == no_ticket or (@start <= ticket < @end and @stub(ticket).bundle == from)
    invariant every t in Int(@start)..Int(@end) {
      was = (old self).at(t)
      is_done =
        @stub(t).bundle == from and (ticket == no_ticket or @stub(t).rank < @stub(ticket).rank)
      identical(@at(t), Entry { ..was, hub: if is_done { hub } else { was.hub } })
    }

    decreases (old self).links_left(from, ticket)

    proof is_apart(@entries.size, ticket)
    @entry(ticket).hub = hub
    ticket = @entry(ticket).next
  }
}

// Removes an item. More can be added to its bundle, even if that's now empty.
internal inline fn Backlog.withdraw(edit self, ticket: Ticket) -> Item {
  proved require @is_valid() and @has_ticket(ticket)
  claim @is_valid()
  claim every key: ItemKey {
    if (old @tickets).get(key) == ticket { @has_lost(old self, key, result) }
  }

  claim identical(@stubs, (old @stubs).with_item_at(ticket, Stub {
    ..(old self).stub(ticket),
    has_item: false,
  }))

  proof is_apart(@entries.size, ticket)
  proof is_apart(@entries.size, @stub(ticket).bundle)
  @entry(@bundle_of(ticket)).size -= 1
  @size -= 1
  @tickets = proof_only(@tickets.without(@at(ticket).key))
  @stubs = proof_only(@stubs.with_item_at(ticket, Stub { ..@stub(ticket), has_item: false }))
  item = @entry(ticket).item.take() else panic("an item is withdrawn only once")

  spec key = @at(ticket).key
  spec bundle = @stub(ticket).bundle
  prove every other: Int {
    count_in(@stubs, other) == count_in(old @stubs, other) - Int(other == bundle)
  }

  prove @is_valid()
  prove @differs_only_at(old self, key, bundle)
  prove (old self).bundle_with(key) == bundle and @is_open(bundle)
  prove @has_lost(old self, key, item)
  item
}

internal inline fn Backlog.prefetch_oldest(self, count: Size) {
  for ahead in 0..min(Int(@end) - @start, min(count, read_ahead)) {
    @entries.prefetch(@index_of(Int(@start) + ahead))
  }
}

// Returns the oldest bundle that has any items, and closes the empty ones before it.
internal inline fn Backlog.oldest(edit self) -> BundleId? {
  proved require @is_valid()
  claim @is_valid() and @has_bundles_of(old self) and (result is none) == (@size == 0)
  claim every key: ItemKey { identical(@get(key), (old self).get(key)) }
  claim if result is some(bundle) {
    @is_open(bundle)
      and @count(bundle) > 0
      and @is_cursor(bundle, bundle)
      and every key: ItemKey { @get(key) is none or @bundle_with(key) >= bundle }
  }

  while @start < @end {
    invariant @is_valid()

    if @entry(@start).size > 0 { return @start }
    @start += 1
  }

  none
}

// Withdraws the first item that's left in a bundle. `cursor` starts as the bundle's id.
internal inline fn Backlog.pop(edit self, edit cursor: Ticket) -> (ItemKey, Item) {
  spec bundle = (old self).bundle_at(old cursor)

  proved require @is_valid() and @is_cursor(cursor, bundle) and @count(bundle) > 0
  claim @is_valid() and @has_lost(old self, result.0, result.1)
  claim @is_cursor(cursor, bundle) and (old self).bundle_with(result.0) == bundle

  while @entry(cursor).item is none {
    invariant @is_cursor(cursor, bundle)
    decreases @links_left(bundle, cursor)

    cursor = @entry(cursor).next
  }

  (@entry(cursor).key, @withdraw(cursor))
}

fn Backlog.index_of(self, ticket: Int) -> Int { ticket & (@entries.size - 1) }

fn Backlog.entry(self, ticket: Ticket) -> edit Entry<Item> { @entries[@index_of(ticket)] }

fn Backlog.bucket_of(self, key: ItemKey) -> Int {
  claim result == @bucket(key)

  (Int(key *% 0x9e37_79b9) * @latest.size) >> 32
}

// Returns a ticket that's before `start` if no entry has this key.
simd fn Backlog.newest_with(self, key: ItemKey) -> Ticket {
  proved require @has_sound_items() and @has_sound_index(@end - scanned_entries)
  claim result < @start or (result < @end and @at(result).key == key)
  claim if @tickets.get(key) is some(ticket) { result == ticket }

  tag = u16.wrap(key)
  var end = Int(@end)
  while end > max(Int(@start), Int(@end) - scanned_entries) {
    invariant end <= @end
    invariant if @tickets.get(key) is some(wanted) { wanted < end }
    decreases end

    first = (end - 1) & ~(block_size - 1)
    proof is_one_block(@entries.size, end - 1)
    tags = @tags[@index_of(first)..][..block_size]
    var matches = u64(masks.bitmask_x32(k => tags[k] == tag)) & ((u64(1) << (end - first)) - 1)
    while matches != 0 {
      invariant matches < 1 << (end - first)
      invariant if @tickets.get(key) is some(wanted) and wanted >= first {
        has_bit(matches, wanted - first)
      }

      decreases matches

      bit = matches.bit_width() - 1
      ticket = Ticket(first + bit)
      if ticket < @start or @entry(ticket).key == key { return ticket }
      proof clears_top_bit(matches)
      matches ^= u64(1) << bit
    }

    end = first
  }

  if end <= @start { return no_ticket }

  var ticket = @latest[@bucket_of(key)]
  while ticket >= @start and @listings[@index_of(ticket)].key != key {
    invariant ticket < @start or (@listed.has(ticket) and @bucket(@at(ticket).key) == @bucket(key))
    invariant if @tickets.get(key) is some(wanted) { wanted <= ticket }
    decreases ticket

    ticket = @listings[@index_of(ticket)].earlier
  }

  ticket
}

inline fn Backlog.push(edit self, take entry: Entry<Item>, stub: ProofOnly<Stub>) -> Ticket {
  proved require @has_sound_items() and @has_sound_index(@end - scanned_entries)
  proved require @room() > 0
    and not @tickets.has(entry.key)
    and entry.item is not none
    and stub.has_item
  claim @has_sound_items() and @has_sound_index(@end - scanned_entries)
  claim result == old @end and @end == result + 1 and @size == old @size + 1
  claim identical(@tickets, (old @tickets).with_entry(entry.key, result))
  claim @stubs == old @stubs + [stub]
  claim @entries.size == old @entries.size and identical(@at(result), entry)
  claim every t in Int(@start)..Int(result) { identical(@at(t), (old self).at(t)) }

  ticket = @end
  proof is_apart(@entries.size, ticket)
  @tickets = proof_only(@tickets.with_entry(entry.key, ticket))
  @stubs = proof_only(@stubs + [stub])
  @tags[@index_of(ticket)] = u16.wrap(entry.key)
  @entry(ticket) = entry
  @entries.prefetch(@index_of(Int(ticket) + write_ahead))
  @end += 1
  @size += 1
  if ticket - @start >= scanned_entries { @list(ticket - scanned_entries) }
  ticket
}

// Puts an entry in the hash table, now that it's too old to be scanned.
fn Backlog.list(edit self, ticket: Ticket) {
  proved require @has_sound_index(ticket) and @start <= ticket and @entries.size > scanned_entries
  proved require ticket - @start < @entries.size
  claim @has_sound_index(ticket + 1)

  if @entry(ticket).item is none { return }

  key = @entry(ticket).key
  earlier = replace(edit @latest[@bucket_of(key)], ticket)
  @listings[@index_of(ticket)] = Listing { key, earlier }
  proof is_apart(@entries.size, ticket)
  @listed = proof_only(@listed.with_key(ticket))
}

// Links a run of entries, which has `size` items, to the end of a bundle.
fn Backlog.append(edit self, bundle: BundleId, first: Ticket, last: Ticket, size: u32) {
  proved require @end - @start <= @entries.size and @start <= bundle <= @at(bundle).far_end < @end
  proved require is_capacity(@entries.size) and @at(bundle).size + size <= u32.max_value()
  claim @entries.size == old @entries.size
  claim every t in Int(@start)..Int(@end) {
    was = (old self).at(t)
    identical(@at(t), Entry {
      ..was,
      far_end: if t == bundle { last } else { was.far_end },
      next: if t == (old self).at(bundle).far_end { first } else { was.next },
      size: if t == bundle { was.size + size } else { was.size },
    })
  }

  proof is_apart(@entries.size, bundle)
  proof is_apart(@entries.size, @at(bundle).far_end)

  old_last = replace(edit @entry(bundle).far_end, last)
  @entry(old_last).next = first
  @entry(bundle).size += size
}

// Moves the items to a new ring, with no gaps between them.
fn Backlog.rebuild(edit self, more: Size) {
  proved require @is_valid()
  claim @is_valid() and @room() >= more and @is_renumbering_of(old self)

  var fresh = Backlog<Item>.new(Size.of(@size + @size / 2 + more) else too_many_rows())
  while @oldest() is some(bundle) {
    // The oldest bundles have moved, and the new ring has room for the rest.
    invariant @is_valid() and fresh.is_valid() and fresh.room() >= @size + more
    invariant is_split(old self, fresh, self)
    decreases @size

    @move_bundle(bundle, edit fresh)
  }

  self = fresh
}

fn Backlog.move_bundle(edit self, bundle: BundleId, edit to: Backlog<Item>) {
  proved require @is_valid()
    and @is_open(bundle)
    and @is_cursor(bundle, bundle)
    and @count(bundle) > 0
  proved require to.is_valid() and to.room() >= @size
  proved require every key: ItemKey { @get(key) is none or to.get(key) is none }
  claim @is_valid() and to.is_valid() and @count(bundle) == 0
  claim has_moved(old self, self, bundle, old to, to, old to.end)

  var cursor = bundle
  (first_key, first) = @pop(edit cursor)
  opened = to.open(first_key, first)
  while @size_of(bundle) > 0 {
    invariant @is_valid() and @is_open(bundle) and @is_cursor(cursor, bundle)
    invariant to.is_valid() and to.is_open(opened)
    invariant has_moved(old self, self, bundle, old to, to, opened)
    decreases @size

    (key, item) = @pop(edit cursor)
    _ = to.add(opened, key, item)
  }
}
