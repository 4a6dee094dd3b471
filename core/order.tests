import random

// An Order, and a plain list that has the same slots.
type Pair { order: Order = Order.new(), slots: List<Slot> = [head, tail], shown: List<u8> = [0, 0] }

// Adds a slot at an index from 1 to the tail's, naming the neighbor on either side.
fn Pair.add(edit self, slot: Slot, at: Int, is_after: Bool) {
  @order.add(slot, if is_after { :after(@slots[at - 1]) } else { :before(@slots[at]) })
  @slots.insert(at, slot)
  @shown.insert(at, 0)
}

fn Pair.toggle(edit self, at: Int) {
  position = if @shown[at] == 1 { @order.hide(@slots[at]) } else { @order.show(@slots[at]) }
  expect position == @shown[..at].count(flag => flag == 1)
  expect position == @order.position(@slots[at])
  @shown[at] ^= 1
}

fn Pair.remove(edit self, at: Int) -> Slot {
  if @shown[at] == 1 { @toggle(at) }
  @order.remove(@slots[at])
  _ = @shown.remove(at)
  @slots.remove(at)
}

fn Order.height(self) -> Int {
  var height = 1, node = @leaves.nodes[@leaf_of[head]].link.parent
  while node != no_parent {
    height += 1
    node = @branches.nodes[node].link.parent
  }

  height
}

test "a position counts only the shown slots before it" {
  var order = Order.new()
  order.add(2, :after(head))
  order.add(3, :before(tail))
  order.add(4, :before(3))
  expect order.show(3) == 0
  expect order.show(2) == 0
  expect order.show(4) == 1
  expect order.hide(3) == 2
}

test "it agrees with a plain list as it grows and shrinks" (seed: u64) {
  var rng = random.new(seed), pair = Pair {}, unused = List.filled_by(1500, i => Slot(i + 2))
  for _ in 0..2 {
    while unused.pop() is some(slot) {
      pair.add(slot, rng.between(1, pair.slots.size - 1), rng.chance(0.5))
      pair.toggle(rng.between(1, pair.slots.size - 2))
    }

    while pair.slots.size > 12 {
      unused.push(pair.remove(rng.between(1, pair.slots.size - 2)))
      pair.toggle(rng.between(1, pair.slots.size - 2))
    }
  }
}

test "a tall tree keeps its positions, wherever it grows and shrinks" {
  end = each("front", "middle", "back")
  var order = Order.new()
  for n in 0..20_000 {
    // Slots 2 and 3 end up side by side, and the later ones go between or around them.
    (spot, position): (Spot, Int) = match end {
      "front" => (:after(head), 0)
      "middle" if n > 1 => (:before(3), n - 1)
      else => (:before(tail), n)
    }

    order.add(Slot(n + 2), spot)
    expect order.show(Slot(n + 2)) == position
  }

  expect order.height() == 4

  for n in 2..20_000 {
    expect order.hide(Slot(n + 2)) == match end {
      "front" => 19_999 - n
      "middle" => 1
      else => 2
    }

    order.remove(Slot(n + 2))
  }

  expect order.leaves.nodes.size - order.leaves.vacant.size <= 2
}

test "a window that slides forever needs no more nodes" {
  var order = Order.new()
  for n in 0..50_000 {
    slot = Slot(n % 1000 + 2)
    if n >= 1000 {
      expect order.hide(slot) == 0
      order.remove(slot)
    }

    order.add(slot, :before(tail))
    expect order.show(slot) == min(n, 999)
  }

  expect order.leaves.nodes.size < 70 and order.branches.nodes.size < 10
}

test "a list that starts out shown has its slots in order, and can grow at both ends" {
  count = each(0, 1, 26, 27, 894, 895, 20_000)
  var order = Order.showing(count)
  expect order.shown == count
  for n in 0..count { expect order.position(Slot(n + 2)) == n }

  order.add(Slot(count + 2), :after(head))
  order.add(Slot(count + 3), :before(tail))
  expect order.show(Slot(count + 2)) == 0
  expect order.show(Slot(count + 3)) == count + 1
}

test "it finds each slot's neighbors, and which of two comes first" (seed: u64) {
  var rng = random.new(seed), pair = Pair {}
  for slot in 2..rng.between(2, 1500) {
    pair.add(Slot(slot), rng.between(1, pair.slots.size - 1), rng.chance(0.5))
  }

  // Taking out a run leaves nodes that are nearly empty, and frees others.
  start = rng.between(1, pair.slots.size - 1)
  for _ in 0..rng.below(pair.slots.size - start) { _ = pair.remove(start) }

  for at in 1..pair.slots.size {
    (earlier, slot, other) = (pair.slots[at - 1], pair.slots[at], rng.below(pair.slots.size))
    expect pair.order.across(:after(earlier)) == slot
    expect pair.order.across(:before(slot)) == earlier
    expect pair.order.precedes(slot, pair.slots[other]) == (at < other)
  }
}
