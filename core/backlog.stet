// The items that wait for a frame, in bundles that have to leave together. Bundles leave in the
// order in which they were opened, and any item can be found by its key, or withdrawn.
//
// Most of a call's time goes in fetching memory that another core wrote last. So items are written
// to a ring one after another, and read in much the same order. The newest are found by scanning
// two bytes of each key, and only those that wait for longer are put in a hash table. Neither has
// to be touched when an item leaves.

import masks

const block_size = 32
const least_capacity = block_size
const scanned_entries = 8 * block_size
const entries_per_bucket = 2

// How many entries are fetched before they're needed.
const read_ahead = 64
const write_ahead = 4

// A ring that's larger than this is given up once it's nearly empty.
const kept_capacity = 4096

pub type ItemKey = u32

// Tickets count up from 1. One refers to its item until that leaves, or `make_room` is called.
pub type Ticket = u32

// The ticket of the item that opened a bundle, even if that has been withdrawn. So an older bundle
// has a lower id.
pub type BundleId = Ticket

const no_ticket: Ticket = 0

// `next` links the entries of a bundle, some of which may have lost their items. The first has the
// bundle's `size`, and its `far_end` is the last. Any other has a size of 0, and its `far_end` is
// the first.
type Entry<Item: Owned> {
  item: Item?,
  key: ItemKey,
  far_end: Ticket,
  next: Ticket = no_ticket,
  size: u32 = 0,
}

// An entry's key, and the entry before it whose key has the same bucket.
type Listing { key: ItemKey, earlier: Ticket }

// The tickets from `start` to `end` are in use, and their low bits index `entries`, `tags` and
// `listings`. A tag is the low half of a key. `latest` has the last ticket that was listed in each
// bucket.
pub type Backlog<Item: Owned> {
  start: Ticket,
  end: Ticket,
  pub readonly size: Size,
  entries: List<Entry<Item>>,
  tags: List<u16>,
  listings: List<Listing>,
  latest: List<Ticket>,
}

pub fn Backlog.new(room: Size = 0) -> Backlog<Item> {
  capacity = 1 << u64(max(room, least_capacity) - 1).bit_width()
  listed = if capacity > scanned_entries { capacity } else { 0 }
  Backlog {
    start: 1,
    end: 1,
    size: 0,
    entries: List.filled_by(capacity, _ => Entry<Item> { item: none, key: 0, far_end: no_ticket }),
    tags: List.filled(capacity, 0),
    listings: List.filled(listed, Listing { key: 0, earlier: no_ticket }),
    latest: List.filled(listed / entries_per_bucket, no_ticket),
  }
}

// Only a key's newest entry can still have its item.
pub inline fn Backlog.find(self, key: ItemKey) -> Ticket? {
  ticket = @newest_with(key)
  if ticket < @start or @entry(ticket).item is none { none } else { ticket }
}

pub fn Backlog.item(self, ticket: Ticket) -> edit Item {
  @entry(ticket).item else panic("a ticket isn't used after its item leaves")
}

pub fn Backlog.bundle_of(self, ticket: Ticket) -> BundleId { min(ticket, @entry(ticket).far_end) }

pub fn Backlog.size_of(self, bundle: BundleId) -> Size { @entry(bundle).size }

// Makes sure that this many items can be added. That may give every item a new ticket.
pub inline fn Backlog.make_room(edit self, more: Size) {
  end = Int(@end) + more
  is_oversized = @entries.size > kept_capacity and @entries.size / 16 > @size + more
  if end - @start > @entries.size or end > Ticket.max_value() or is_oversized { @rebuild(more) }
}

// Adds an item in a new bundle, at the back of the queue.
pub inline fn Backlog.open(edit self, key: ItemKey, take item: Item) -> BundleId {
  @push(Entry { item, key, far_end: @end, size: 1 })
}

pub inline fn Backlog.add(edit self, bundle: BundleId, key: ItemKey, take item: Item) -> Ticket {
  ticket = @push(Entry { item, key, far_end: bundle })
  @append(bundle, ticket, ticket, 1)
  ticket
}

// Moves all of one bundle's items to the end of an older one, which keeps its place in the queue.
pub fn Backlog.merge(edit self, from: BundleId, into: BundleId) {
  require into <= from

  if from == into { return }

  last = @entry(from).far_end
  var ticket = from
  while ticket != no_ticket {
    @entry(ticket).far_end = into
    ticket = @entry(ticket).next
  }

  size = replace(edit @entry(from).size, 0)
  @append(into, from, last, size)
}

// Removes an item. More can be added to its bundle, even if that's now empty.
pub fn Backlog.withdraw(edit self, ticket: Ticket) -> Item {
  @size -= 1
  @entry(@bundle_of(ticket)).size -= 1
  @entry(ticket).item.take() else panic("an item is withdrawn only once")
}

pub inline fn Backlog.prefetch_oldest(self, count: Size) {
  for ahead in 0..min(Int(@end) - @start, min(count, read_ahead)) {
    @entries.prefetch(@index_of(Int(@start) + ahead))
  }
}

// Returns the oldest bundle that has any items, and closes the empty ones before it.
pub inline fn Backlog.oldest(edit self) -> BundleId? {
  while @start < @end {
    if @size_of(@start) > 0 { return @start }
    @start += 1
  }

  none
}

// Withdraws the first item that's left in a bundle. `cursor` starts as the bundle's id.
pub inline fn Backlog.pop(edit self, edit cursor: Ticket) -> (ItemKey, Item) {
  while @entry(cursor).item is none { cursor = @entry(cursor).next }
  (@entry(cursor).key, @withdraw(cursor))
}

fn Backlog.index_of(self, ticket: Int) -> Int { ticket & (@entries.size - 1) }

fn Backlog.entry(self, ticket: Ticket) -> edit Entry<Item> { @entries[@index_of(ticket)] }

fn Backlog.bucket_of(self, key: ItemKey) -> Int { (Int(key *% 0x9e37_79b9) * @latest.size) >> 32 }

// Returns a ticket that's before `start` if no entry has this key.
simd fn Backlog.newest_with(self, key: ItemKey) -> Ticket {
  tag = u16.wrap(key)
  var end = Int(@end)
  while end > max(Int(@start), Int(@end) - scanned_entries) {
    first = (end - 1) & ~(block_size - 1)
    tags = @tags[@index_of(first)..][..block_size]
    var matches = u64(masks.bitmask_x32(k => tags[k] == tag)) & ((u64(1) << (end - first)) - 1)
    while matches != 0 {
      bit = matches.bit_width() - 1
      ticket = Ticket(first + bit)
      if ticket < @start or @entry(ticket).key == key { return ticket }
      matches ^= u64(1) << bit
    }

    end = first
  }

  if end <= @start { return no_ticket }

  var ticket = @latest[@bucket_of(key)]
  while ticket >= @start and @listings[@index_of(ticket)].key != key {
    ticket = @listings[@index_of(ticket)].earlier
  }

  ticket
}

inline fn Backlog.push(edit self, take entry: Entry<Item>) -> Ticket {
  require @end - @start < @entries.size

  ticket = @end
  @tags[@index_of(ticket)] = u16.wrap(entry.key)
  @entry(ticket) = entry
  @entries.prefetch(@index_of(Int(ticket) + write_ahead))
  @end += 1
  @size += 1
  if ticket - @start >= scanned_entries { @list(ticket - scanned_entries) }
  ticket
}

// Puts an entry in the hash table, now that it's too old to be scanned.
fn Backlog.list(edit self, ticket: Ticket) {
  if @entry(ticket).item is none { return }

  key = @entry(ticket).key
  earlier = replace(edit @latest[@bucket_of(key)], ticket)
  @listings[@index_of(ticket)] = Listing { key, earlier }
}

// Links a run of entries, which has `size` items, to the end of a bundle.
fn Backlog.append(edit self, bundle: BundleId, first: Ticket, last: Ticket, size: u32) {
  old_last = replace(edit @entry(bundle).far_end, last)
  @entry(old_last).next = first
  @entry(bundle).size += size
}

// Moves the items to a new ring, with no gaps between them.
fn Backlog.rebuild(edit self, more: Size) {
  var fresh = Backlog<Item>.new(@size + @size / 2 + more)
  while @oldest() is some(bundle) { @move_bundle(bundle, edit fresh) }
  self = fresh
}

fn Backlog.move_bundle(edit self, bundle: BundleId, edit to: Backlog<Item>) {
  var cursor = bundle
  (first_key, first) = @pop(edit cursor)
  opened = to.open(first_key, first)
  while @size_of(bundle) > 0 {
    (key, item) = @pop(edit cursor)
    _ = to.add(opened, key, item)
  }
}
