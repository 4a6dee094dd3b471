// The items that wait for a frame, in bundles that have to leave together. Bundles leave in the
// order in which they were opened, and any item can be withdrawn in constant time.

import ./chains { Chain, Chains, Link, no_link }

// Refers to an item until it's withdrawn or popped.
pub type Ticket = Link

// Refers to a bundle until it's closed or merged into another.
pub type BundleId = Link

type Entry<Item: Owned> { item: Item, bundle: BundleId }

// `serial` counts the bundles that were opened before this one.
type Bundle { members: Chain, serial: Int }

pub type Backlog<Item: Owned> {
  entries: Chains<Entry<Item>>,
  bundles: Chains<Bundle>,
  queue: Chain,
  next_serial: Int,
  pub readonly size: Size,
}

pub fn Backlog.new() -> Backlog<Item> {
  Backlog {
    entries: Chains<Entry<Item>>.new(),
    bundles: Chains<Bundle>.new(),
    queue: Chain.new(),
    next_serial: 0,
    size: 0,
  }
}

pub fn Backlog.item(self, ticket: Ticket) -> edit Item { @entries.at(ticket).item }

pub fn Backlog.bundle_of(self, ticket: Ticket) -> BundleId { @entries.at(ticket).bundle }

pub fn Backlog.size_of(self, bundle: BundleId) -> Size { @bundles.at(bundle).members.size }

pub fn Backlog.is_older(self, bundle: BundleId, other: BundleId) -> Bool {
  @bundles.at(bundle).serial < @bundles.at(other).serial
}

pub fn Backlog.oldest(self) -> BundleId? {
  if @queue.first == no_link { none } else { @queue.first }
}

// Adds an empty bundle at the back of the queue.
pub fn Backlog.open(edit self) -> BundleId {
  serial = @next_serial
  @next_serial += 1
  @bundles.push(edit @queue, Bundle { members: Chain.new(), serial })
}

pub fn Backlog.close_if_empty(edit self, bundle: BundleId) {
  if @size_of(bundle) == 0 { _ = @bundles.remove(edit @queue, bundle) }
}

pub fn Backlog.add(edit self, bundle: BundleId, take item: Item) -> Ticket {
  @size += 1
  @entries.push(edit @bundles.at(bundle).members, Entry { item, bundle })
}

// Moves all of one bundle's items to the end of another, which keeps its place in the queue.
pub fn Backlog.merge(edit self, from: BundleId, into: BundleId) {
  if from == into { return }

  var members = @bundles.remove(edit @queue, from).members
  while members.size > 0 {
    ticket = @entries.move_first(edit members, edit @bundles.at(into).members)
    @entries.at(ticket).bundle = into
  }
}

// Removes an item. Its bundle stays open even if that leaves it empty, so that more can be added.
pub fn Backlog.withdraw(edit self, ticket: Ticket) -> Item {
  bundle = @bundle_of(ticket)
  @size -= 1
  @entries.remove(edit @bundles.at(bundle).members, ticket).item
}

// Withdraws a bundle's first item.
pub fn Backlog.pop(edit self, bundle: BundleId) -> Item? {
  first = @bundles.at(bundle).members.first
  if first == no_link { none } else { @withdraw(first) }
}
