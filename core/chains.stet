// Any number of doubly linked lists whose items share one arena. An item keeps its link for as long
// as it's stored, even if it moves to another chain.

pub type Link = u32

pub const no_link: Link = 0xffff_ffff

// The ends of one list. The caller keeps it, and passes it to each call that changes that list.
pub type Chain { pub readonly first: Link, last: Link, pub readonly size: u32 }

pub fn Chain.new() -> Chain { Chain { first: no_link, last: no_link, size: 0 } }

type Node<T: Owned> { item: T?, previous: Link, next: Link }

// The vacant nodes are linked by `next`.
pub type Chains<T: Owned> { nodes: List<Node<T>>, vacant: Link }

pub fn Chains.new() -> Chains<T> { Chains { nodes: [], vacant: no_link } }

pub fn Chains.at(self, link: Link) -> edit T {
  @nodes[link].item else panic("a link isn't used after its item is removed")
}

// Stores an item at the end of a chain.
pub fn Chains.push(edit self, edit chain: Chain, take item: T) -> Link {
  var link = @vacant
  if link == no_link {
    link = Link(@nodes.size)
    @nodes.push(Node { item, previous: no_link, next: no_link })
  } else {
    @vacant = @nodes[link].next
    @nodes[link].item = item
  }

  @attach(edit chain, link)
  link
}

// Takes an item out of the chain that it's in.
pub fn Chains.remove(edit self, edit chain: Chain, link: Link) -> T {
  @detach(edit chain, link)
  @nodes[link].next = @vacant
  @vacant = link
  @nodes[link].item.take() else panic("an item is removed only once")
}

// Moves the first item of one chain to the end of another, and returns its link.
pub fn Chains.move_first(edit self, edit from: Chain, edit to: Chain) -> Link {
  link = from.first
  @detach(edit from, link)
  @attach(edit to, link)
  link
}

fn Chains.attach(edit self, edit chain: Chain, link: Link) {
  @nodes[link].previous = chain.last
  @nodes[link].next = no_link
  if chain.last == no_link { chain.first = link } else { @nodes[chain.last].next = link }
  chain.last = link
  chain.size += 1
}

fn Chains.detach(edit self, edit chain: Chain, link: Link) {
  previous = @nodes[link].previous
  next = @nodes[link].next
  if previous == no_link { chain.first = next } else { @nodes[previous].next = next }
  if next == no_link { chain.last = previous } else { @nodes[next].previous = previous }
  chain.size -= 1
}
