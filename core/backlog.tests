fn pop_bundle(edit backlog: Backlog<Int>) -> List<Int> {
  var cursor = backlog.oldest() else return []
  List.filled_by(backlog.size_of(cursor), _ => {
    (key, item) = backlog.pop(edit cursor)
    expect key == item
    item
  })
}

fn drain(edit backlog: Backlog<Int>) -> List<List<Int>> {
  var bundles = List<List<Int>>()
  while backlog.size > 0 { bundles.push(pop_bundle(edit backlog)) }
  bundles
}

// In these tests, an item is its own key.
fn open(edit backlog: Backlog<Int>, item: Int) {
  backlog.make_room(1)
  _ = backlog.open(u32(item), item)
}

fn ticket_of(backlog: Backlog<Int>, item: Int) -> Ticket {
  backlog.find(u32(item)) else panic("the item is waiting")
}

fn bundle_with(backlog: Backlog<Int>, item: Int) -> BundleId {
  backlog.bundle_of(ticket_of(backlog, item))
}

test "a merged bundle leaves when the one that took it in would have" {
  var backlog = Backlog<Int>.new()
  for item in [1, 2, 3] { open(edit backlog, item) }
  backlog.merge(bundle_with(backlog, 3), bundle_with(backlog, 1))
  expect drain(edit backlog) == [[1, 3], [2]]
}

// The numbers pick among the bundles or items that exist.
type Step = open | add(u8) | merge(u8, u8) | withdraw(u8, u8) | pop | rebuild

test "it behaves like a list of lists" (steps: List<Step>) {
  var backlog = Backlog<Int>.new(), plain = List<List<Int>>()
  for item, step in steps {
    match if plain.is_empty() { Step.open } else { step } {
      :open => {
        open(edit backlog, item)
        plain.push([item])
      }
      :add(pick) => {
        edit members = plain[Int(pick) % plain.size]
        backlog.make_room(1)
        _ = backlog.add(bundle_with(backlog, members[0]), u32(item), item)
        members.push(item)
      }
      :merge(first, second) => {
        picks = [first, second].map(pick => Int(pick) % plain.size).sorted()
        ids = picks.map(pick => bundle_with(backlog, plain[pick][0]))
        expect (ids[0] < ids[1]) == (picks[0] < picks[1])
        backlog.merge(ids[1], ids[0])
        if picks[0] != picks[1] {
          moved = plain.remove(picks[1])
          plain[picks[0]].append(moved)
        }
      }
      :withdraw(first, second) => {
        edit members = plain[Int(first) % plain.size]
        withdrawn = members.remove(Int(second) % members.size)
        expect backlog.withdraw(ticket_of(backlog, withdrawn)) == withdrawn
        plain.retain(bundle => not bundle.is_empty())
      }
      :pop => expect pop_bundle(edit backlog) == plain.remove(0)
      :rebuild => backlog.rebuild(0)
    }

    waiting = Set.of(plain.flatten())
    expect backlog.size == waiting.size
    for key in 0..=item {
      expect (backlog.find(u32(key)) is not none) == waiting.has(key)
    }

    for members in plain {
      bundle = bundle_with(backlog, members[0])
      expect backlog.size_of(bundle) == members.size
      for held in members {
        expect bundle_with(backlog, held) == bundle
          and backlog.item(ticket_of(backlog, held)) == held
      }
    }
  }

  expect drain(edit backlog) == plain
}

test "a steady turnover needs no more room, even behind an item that stays" {
  var backlog = Backlog<Int>.new()
  is_popped = each(true, false)
  open(edit backlog, 0)
  for item in 1..=100 {
    open(edit backlog, item)
    if is_popped {
      _ = pop_bundle(edit backlog)
    } else {
      _ = backlog.withdraw(ticket_of(backlog, item))
    }
  }

  expect backlog.entries.size == least_capacity
  expect drain(edit backlog) == [[if is_popped { 100 } else { 0 }]]
}

test "the room that a flood took is given back" {
  var backlog = Backlog<Int>.new()
  for item in 0..5000 { open(edit backlog, item) }
  expect drain(edit backlog).flatten() == List.filled_by(5000, item => item)
  open(edit backlog, 0)
  expect backlog.entries.size == least_capacity
}

test "keys are found however long they've waited, even if their tags are the same" {
  var backlog = Backlog<Int>.new()
  items = List.filled_by(3 * scanned_entries, n => n % 5 + ((n / 5) << 16))
  for item in items { open(edit backlog, item) }
  for item in items[..100] { expect pop_bundle(edit backlog) == [item] }
  for item in items[100..200] { _ = backlog.withdraw(ticket_of(backlog, item)) }
  for item in items[50..150] { open(edit backlog, item) }

  for index, item in items {
    found = backlog.find(u32(item)).map(ticket => backlog.item(ticket))
    expect found == if index < 50 or 150 <= index < 200 { none } else { some(item) }
  }
}

test "tickets start again before they run out" {
  var backlog = Backlog<Int>.new()
  backlog.start = Ticket.max_value() - 3
  backlog.end = backlog.start
  for item in 0..6 { open(edit backlog, item) }
  expect drain(edit backlog).flatten() == [0, 1, 2, 3, 4, 5]
}
