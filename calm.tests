import ./tests/helpers { let_others_run }

locked port Names = Mailbox<Int, Text>

fn names(max_pending: Size, max_tied: Size = 100) -> Mailbox<Int, Text> {
  Mailbox<Int, Text>.new(Limits { max_pending, max_tied })
}

fn appending(id: Int) -> Change<Int, Text> { :insert(id, "{id}", :last) }

test "rows that are already on the screen need no frame, and can be changed" {
  limits = Limits { max_pending: 9, max_tied: 9 }
  expect Mailbox<Int, Text>.showing([7, 8, 7], limits) fails BadChange {
    index: 2,
    flaw: :duplicate_row,
  }

  with Names = Mailbox<Int, Text>.showing([7, 8, 9], limits) {
    expect Names.pending() == 0
    post_group(Names, [:move(9, :first), :update(8, "eight"), :remove(7)])
    expect Names.collect(9, 1) == Batch<Text> {
      edits: [:move(2, 0, none), :update(2, "eight"), :remove(1)],
      scroll_by: 0,
      pending: 0,
    }
  }
}

test "a full mailbox hands a group back, but still folds" with Names = names(2) {
  post_group(Names, [appending(1), appending(2)])
  expect Names.try_post([appending(3)]) == :full([appending(3)])
  expect Names.try_post([:update(1, "one")]) == :posted
  expect Names.collect(9, 0).edits == [:insert(0, "one"), :insert(1, "2")]
  expect Names.try_post([appending(3)]) == :posted
}

test "a producer goes on as each frame makes room" with Names = names(3) {
  _ = tasks.all(
    () => {
      for id in 0..6 { post(Names, appending(id)) }
    },
    () => for pending in [3, 3, 2, 0] {
      let_others_run()
      expect Names.pending() == pending
      _ = Names.collect(2, 0)
    },
  )
}

test "an update waits for room unless its row is pending" with Names = names(1) {
  post(Names, appending(1))
  _ = Names.collect(9, 0)
  post(Names, appending(2))
  _ = tasks.all(
    () => post(Names, :update(1, "one")),
    () => {
      let_others_run()
      post(Names, :update(2, "two"))
      expect Names.collect(9, 0).edits == [:insert(1, "two")]
    },
  )

  expect Names.collect(9, 0).edits == [:update(0, "one")]
  expect post(Names, :update(3, "three")) fails BadChange { index: 0, flaw: :missing_row }
  Names.close()
  expect post(Names, :update(1, "late")) fails Closed {}
}

test "a single change doesn't take room that a group is waiting for" with Names = names(2) {
  change: Change<Int, Text> = each(:update(1, "one"), :remove(1))
  post(Names, appending(1))
  _ = tasks.all(
    () => post_group(Names, [appending(2), appending(3)]),
    () => {
      let_others_run()
      _ = Names.collect(9, 0)
      expect tasks.limit_waits(1s, () => post(Names, change)) fails CancelReason.timed_out
    },
  )

  expect Names.collect(9, 0).edits == [:insert(1, "2"), :insert(2, "3")]
}

test "a producer goes on when another cancels a pending row" with Names = names(1) {
  post(Names, appending(1))
  _ = tasks.all(
    () => post(Names, appending(2)),
    () => {
      let_others_run()
      post(Names, :remove(1))
    },
  )

  expect Names.collect(9, 0).edits == [:insert(0, "2")]
}

test "small posts can't keep a large group waiting" with Names = names(2) {
  post_group(Names, [appending(1), appending(2)])
  _ = tasks.all(
    () => post_group(Names, [appending(3), appending(4), appending(5)]),
    () => {
      let_others_run()
      post(Names, appending(6))
    },
    () => {
      _ = tasks.sleep(5s)
      expect Names.collect(2, 0).edits.size == 2
      expect Names.try_post([appending(7)]) is :full(_)
      let_others_run()
      expect Names.collect(2, 0).edits == [:insert(2, "3"), :insert(3, "4"), :insert(4, "5")]
    },
  )

  expect Names.collect(2, 0).edits == [:insert(5, "6")]
}

test "a small group doesn't take room that a large one is waiting for" with Names = names(3) {
  post(Names, appending(1))
  _ = tasks.all(
    () => post_group(Names, [appending(2), appending(3), appending(4)]),
    () => {
      let_others_run()
      expect Names.try_post([appending(5), appending(6)]) is :full(_)
      expect Names.try_post([:update(1, "one"), appending(5)]) is :full(_)
      expect Names.collect(9, 0).edits == [:insert(0, "1")]
    },
  )

  expect Names.collect(9, 0).edits == [:insert(1, "2"), :insert(2, "3"), :insert(3, "4")]
}

// A check holds the lock for as long as it takes to look up every row in the group.
test "a large group isn't checked again on every frame while it waits" with Names = names(64) {
  for id in 0..64 { post(Names, appending(id)) }
  _ = tasks.all(
    () => post_group(Names, List.filled_by(1000, n => appending(64 + n))),
    () => for _ in 0..64 {
      let_others_run()
      _ = Names.collect(1, 0)
    },
  )

  expect Names.pending() == 1000
  expect Names.post_in_turn.calls.size == 2
}

test "a large group goes on once as many rows have left as it has changes"
    with Names = names(1000) {
  (changes, rows_to_leave) = each((256, 1), (257, 257))
  for id in 0..1000 { post(Names, appending(id)) }
  _ = tasks.all(
    () => post_group(Names, [appending(-1)] + List.filled(changes - 1, :update(-1, "new"))),
    () => for left in 1..=rows_to_leave {
      let_others_run()
      expect Names.collect(1, 0).pending == 1000 - left
    },
  )

  expect Names.pending() == 1000 - rows_to_leave + 1
}

// A mailbox that shows rows 0 to 999, and has the first 64 of them pending.
fn crowded(max_pending: Size = 64, max_tied: Size = 100) -> Mailbox<Int, Text> {
  var mailbox =
    Mailbox<Int, Text>.showing(List.filled_by(1000, id => id), Limits { max_pending, max_tied })
  for id in 0..64 by 2 {
    _ = mailbox.try_post([:update(id, "old"), :update(id + 1, "old")])
  }

  mailbox
}

// A page for the whole list that has its first `rows` rows, and gives some of them values.
fn first_rows(rows: Size, has_value: fn(Int) -> Bool, frames: Frames = :spread) -> Page<Int, Text> {
  entries = List.filled_by(rows, id => Entry<Int, Text> {
    id,
    value: if has_value(id) { "new" } else { none },
  })

  Page { start: :first, end: :last, entries, frames }
}

// Two of those rows leave each second. This returns how many had left when the page was taken.
fn post_between_frames(page: Page<Int, Text>) -> Int {
  start = Clock.monotonic()
  (waited, _) = tasks.all(
    () => {
      post_page(Names, page)
      Clock.monotonic() - start
    },
    () => for _ in 0..32 {
      let_others_run()
      _ = Names.collect(2, 0)
    },
  )

  2 * waited.seconds()
}

test "a large page isn't worked out again on every frame while it waits" with Names = crowded() {
  // The second has no entries, and is large because of its stretch.
  expect post_between_frames(first_rows(each(1000, 0), _ => true)) == 64
  expect Names.post_page_in_turn.calls.size == 2
}

test "a large page that changes few rows goes on once there's room for those"
    with Names = crowded() {
  expect post_between_frames(first_rows(1000, id => id >= 990, each(Frames.all))) == 10
  expect Names.post_page_in_turn.calls.size == 2
}

test "a large page that would tie too many rows isn't worked out on every frame either"
    with Names = crowded(max_pending: 1000, max_tied: 2) {
  expect post_between_frames(first_rows(1000, id => id == 63 or id == 64, :together)) == 64
  expect Names.post_page_in_turn.calls.size == 3
}

test "a producer goes on when a group cancels pending rows" with Names = names(2) {
  post_group(Names, [appending(1), appending(2)])
  _ = tasks.all(
    () => post(Names, appending(3)),
    () => {
      let_others_run()
      post_group(Names, [:remove(1), :remove(2)])
    },
  )

  expect Names.collect(9, 0).edits == [:insert(0, "3")]
}

test "a group that only changes pending rows doesn't wait in line" with Names = names(2) {
  for id in [1, 2] { post(Names, appending(id)) }
  _ = tasks.all(
    () => post(Names, appending(3)),
    () => {
      let_others_run()
      expect Names.try_post([:update(1, "one"), :update(2, "two")]) == :posted
      expect Names.collect(9, 0).edits == [:insert(0, "one"), :insert(1, "two")]
    },
  )
}

test "groups that all change one row still fit the budget" with Names = names(100, max_tied: 4) {
  post(Names, :insert(0, "0 paid", :first))
  var screen = List<Text>()
  _ = tasks.all(
    () => while screen.size < 21 {
      let_others_run()
      batch = Names.collect(4, 0)
      expect batch.edits.size <= 4
      for next in batch.edits { next.apply_to(edit screen) }
      expect screen[0] == "{screen.size - 1} paid"
    },
    () => for id in 1..=20 { post_group(Names, [appending(id), :update(0, "{id} paid")]) },
  )
}

test "a producer that gives up has posted nothing, and leaves the line" with Names = names(1) {
  post(Names, appending(1))
  _ = tasks.map_index(2, n => {
    expect tasks.limit_waits(1s, () => post(Names, appending(n + 2))) fails CancelReason.timed_out
  })

  expect Names.collect(9, 0).edits == [:insert(0, "1")]
  expect Names.try_post([appending(2)]) == :posted
}

test "a change that went stale while it waited is rejected" with Names = names(1) {
  post(Names, appending(1))
  _ = tasks.all(
    () => {
      expect post(Names, :insert(2, "2", :after(1))) fails BadChange {
        index: 0,
        flaw: :missing_neighbor,
      }
    },
    () => {
      let_others_run()
      post(Names, :remove(1))
    },
  )
}

test "closing frees every waiting producer, and keeps what was posted" with Names = names(1) {
  post(Names, appending(1))
  _ = tasks.all(
    () => tasks.each_index(3, n => { expect post(Names, appending(n + 2)) fails Closed {} }),
    () => {
      let_others_run()
      Names.close()
    },
  )

  expect Names.is_closed()
  expect Names.try_post([:update(1, "one")]) fails Closed {}
  expect Names.collect(9, 0).edits == [:insert(0, "1")]
}

test "failures explain themselves" {
  bad = BadChange { index: 2, flaw: :missing_row }
  expect "{bad}" == "change 2 was rejected, because its row isn't in the list"
  expect "{BadTop { top: 5, rows: 3 }}" == "row 5 can't be on top of a list of 3"
  expect "{Closed {}}" == "the mailbox is closed"
}
