fn drain(edit backlog: Backlog<Int>) -> List<List<Int>> {
  var bundles = List<List<Int>>()
  while backlog.oldest() is some(bundle) {
    var items = List<Int>()
    while backlog.pop(bundle) is some(item) { items.push(item) }
    backlog.close_if_empty(bundle)
    bundles.push(items)
  }

  bundles
}

test "a merged bundle leaves when the one that took it in would have" {
  var backlog = Backlog<Int>.new()
  bundles = [1, 2, 3].map(item => backlog.bundle_of(backlog.add(backlog.open(), item)))
  backlog.merge(bundles[2], bundles[0])
  expect drain(edit backlog) == [[1, 3], [2]]
}

// The numbers pick among the bundles or items that exist.
type Step = open | add(u8) | merge(u8, u8) | withdraw(u8, u8)

// Each member is a ticket and its item.
type PlainBundle { id: BundleId, members: List<(Ticket, Int)> = [] }

test "it behaves like a list of lists" (steps: List<Step>) {
  var backlog = Backlog<Int>.new()
  var plain: List<PlainBundle> = [PlainBundle { id: backlog.open() }]
  for item, step in steps {
    match step {
      :open => plain.push(PlainBundle { id: backlog.open() })
      :add(pick) => {
        edit bundle = plain[Int(pick) % plain.size]
        bundle.members.push((backlog.add(bundle.id, item), item))
      }
      :merge(first, second) => {
        (from, into) = (Int(first) % plain.size, Int(second) % plain.size)
        expect backlog.is_older(plain[from].id, plain[into].id) == (from < into)
        backlog.merge(plain[from].id, plain[into].id)
        if from != into {
          moved = copy plain[from].members
          plain[into].members.append(moved)
          _ = plain.remove(from)
        }
      }
      :withdraw(first, second) => {
        edit members = plain[Int(first) % plain.size].members
        if members.is_empty() { continue }
        (ticket, withdrawn) = members.remove(Int(second) % members.size)
        expect backlog.withdraw(ticket) == withdrawn
      }
    }

    expect backlog.size == plain.sum(bundle => bundle.members.size)
    for bundle in plain {
      expect backlog.size_of(bundle.id) == bundle.members.size
      for (ticket, held) in bundle.members {
        expect backlog.bundle_of(ticket) == bundle.id and backlog.item(ticket) == held
      }
    }
  }

  expect drain(edit backlog) == plain.map(bundle => bundle.members.map(member => member.1))
}

test "a steady turnover uses the same tickets and bundles again" {
  var backlog = Backlog<Int>.new()
  for item in 0..100 {
    bundle = backlog.open()
    expect bundle == 0 and backlog.add(bundle, item) == 0
    _ = drain(edit backlog)
  }
}
