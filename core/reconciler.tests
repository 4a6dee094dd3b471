// Examples of how changes fold into batches. The tests of this module's parts, such as
// ledger.tests, also use these two helpers.

import random
import ./helpers { offer }

fn Reconciler.post(edit self, take group: List<Change<Id, Value>>) {
  was_posted = offer(edit self, group, _ => true)
  expect was_posted
}

// A reconciler whose screen already shows these rows.
fn showing(ids: Str) -> Reconciler<Char, Text> {
  var rows = Reconciler<Char, Text>.new()
  for id in ids.chars { rows.post([:insert(id, "{id}", :last)]) }
  _ = rows.collect(ids.size, 0)
  rows
}

test "changes by identity become edits by position" {
  var rows = showing("abcd")
  rows.post([:remove('a')])
  rows.post([:insert('x', "X", :after('c'))])
  rows.post([:move('d', :first)])
  rows.post([:update('b', "B")])
  expect rows.collect(9, 0).edits
    == [:remove(0), :insert(2, "X"), :move(3, 0, none), :update(1, "B")]
}

test "a burst of changes to one row is one edit" {
  var rows = showing("abc")
  for n in 0..=1000 {
    rows.post([:update('a', "{n}")])
    rows.post([:move('a', if n % 2 == 0 { :last } else { :after('b') })])
  }

  expect rows.pending() == 1
  expect rows.collect(9, 0).edits == [:move(0, 2, "1000")]
}

test "a row that's inserted and removed never appears, though its neighbor does" {
  var rows = showing("ab")
  rows.post([:insert('x', "X", :after('a'))])
  rows.post([:insert('y', "Y", :after('x'))])
  rows.post([:remove('x')])
  expect rows.pending() == 1
  expect rows.collect(9, 0).edits == [:insert(1, "Y")]
}

test "a row that's removed and inserted again stays on the screen" {
  var rows = showing("abc")
  rows.post([:remove('b')])
  rows.post([:insert('b', "B", :after('a'))])
  expect rows.collect(9, 0).edits == [:update(1, "B")]
}

test "a row that's moved back needs no edit" {
  var rows = showing("abc")
  rows.post([:move('a', :last)])
  rows.post([:move('a', :before('b'))])
  expect rows.collect(9, 0).edits.is_empty() and rows.pending() == 0
}

test "a busy row keeps its place in the queue" {
  var rows = showing("ab")
  for id in "aba".chars { rows.post([:update(id, "new")]) }
  expect rows.collect(0, 0).edits.is_empty()
  expect rows.collect(1, 0).edits == [:update(0, "new")]
  expect rows.collect(1, 0).edits == [:update(1, "new")]
}

test "a row that's still on the screen can't be named once it's removed" {
  var rows = showing("ab")
  rows.post([:remove('a')])
  expect rows.post([:update('a', "A")]) fails BadChange { index: 0, flaw: :missing_row }
  expect rows.post([:move('b', :after('a'))]) fails BadChange { index: 0, flaw: :missing_neighbor }
  expect rows.post([:move('b', :after('b'))]) fails BadChange { index: 0, flaw: :beside_itself }
  expect rows.post([:insert('b', "B", :last)]) fails BadChange { index: 0, flaw: :duplicate_row }
  expect rows.collect(9, 0).edits == [:remove(0)]
}

test "a group that doesn't fit what's left of a frame waits for the next" {
  var rows = showing("abcd")
  rows.post([:update('a', "A")])
  rows.post([:update('b', "B"), :remove('c')])
  expect rows.collect(2, 0).edits == [:update(0, "A")]
  expect rows.collect(2, 0).edits == [:update(1, "B"), :remove(2)]
}

test "a group that's larger than the budget gets a frame of its own" {
  var rows = showing("abcd")
  rows.post([:remove('a'), :remove('b'), :remove('c')])
  rows.post([:remove('d')])
  expect rows.collect(0, 0).edits.is_empty()
  expect rows.collect(2, 0).edits == [:remove(0), :remove(0), :remove(0)]
}

test "groups that share a row arrive together, when the oldest is due" {
  var rows = showing("abcde")
  rows.post([:update('a', "A"), :update('b', "B")])
  rows.post([:update('e', "E")])
  rows.post([:update('c', "C"), :update('d', "D")])
  rows.post([:update('d', "DD"), :update('b', "BB")])
  expect rows.collect(1, 0).edits
    == [:update(0, "A"), :update(1, "BB"), :update(2, "C"), :update(3, "DD")]
  expect rows.collect(1, 0).edits == [:update(4, "E")]
}

test "groups stay together even if the row that they shared never appears" {
  var rows = showing("ab")
  rows.post([:insert('x', "X", :first), :update('a', "A")])
  rows.post([:remove('x'), :update('b', "B")])
  expect rows.collect(1, 0).edits == [:update(0, "A"), :update(1, "B")]
}

test "each change in a group sees the ones before it" {
  var rows = showing("a")
  rows.post([
    :insert('x', "X", :first),
    :insert('y', "Y", :before('x')),
    :remove('x'),
    :insert('x', "XX", :last),
  ])

  expect rows.collect(9, 0).edits == [:insert(0, "Y"), :insert(2, "XX")]
}

test "a group with a bad change is rejected whole" {
  var rows = showing("ab")
  expect rows.post([:update('b', "B"), :remove('a'), :move('b', :after('a'))]) fails BadChange {
    index: 2,
    flaw: :missing_neighbor,
  }

  expect rows.pending() == 0
}

test "a group that's empty, or that cancels out, takes up no frame" {
  var rows = showing("a")
  rows.post([])
  rows.post([:insert('x', "X", :first), :remove('x')])
  expect rows.pending() == 0

  rows.post([:update('a', "A")])
  expect rows.collect(1, 0).edits == [:update(0, "A")]
}

test "a batch says how far to scroll, and how much is left" {
  var rows = showing("abc")
  for id in "xyz".chars { rows.post([:insert(id, "{id}", :first)]) }
  expect rows.collect(2, 1)
    == Batch { edits: [:insert(0, "x"), :insert(0, "y")], scroll_by: 2, pending: 1 }
}

// The group that replaces a hold with its payment, whose id is the same letter in upper case.
fn settling(hold: Char, is_payment_first: Bool = false) -> List<Change<Char, Text>> {
  payment = hold.upper_ascii()
  place: Place<Char> = if is_payment_first { :before(hold) } else { :after(hold) }
  [:insert(payment, "{payment}", place), :remove(hold)]
}

// The screen and the scroll adjustment, once these groups have reached "abcdefgh" in one frame.
fn frame_after(top: Char, take groups: List<List<Change<Char, Text>>>) -> (Text, Int) {
  ids = "abcdefgh"
  var rows = showing(ids), screen = ids.chars.map(id => "{id}")
  for group in take groups { rows.post(group) }

  batch = rows.collect(16, ids.char_list().find(top) else panic("the top is one of the rows"))
  for next in batch.edits { next.apply_to(edit screen) }
  (screen.join(""), batch.scroll_by)
}

test "the screen doesn't move when neighboring payments settle in one frame" {
  (first, second) = each(('d', 'e'), ('e', 'd'))
  is_payment_first = each(false, true)
  groups = [first, second].map(hold => settling(hold, is_payment_first))
  expect frame_after('e', copy groups) == ("abcDEfgh", 0)
}

test frame_after {
  'e', [[:insert('n', "n", :after('d'))], settling('e')]                  => ("abcdnEfgh", 1)
  'e', [[:remove('e')], [:remove('f')], [:insert('n', "n", :after('d'))]] => ("abcdngh", 0)
  'e', [[:remove('d')], [:remove('e')]]                                   => ("abcfgh", -1)
  'g', [settling('f'), settling('g'), settling('h')]                      => ("abcdeFGH", 0)
  'g', [[:remove('f')], [:remove('g')], [:remove('h')]]                   => ("abcde", -2)
  'e', [settling('d'), settling('f'), [:move('e', :last)]]                => ("abcDFghe", -1)
}

test "a top row that isn't on the screen is rejected, and no edit is lost" {
  var rows = showing("ab")
  rows.post([:insert('x', "X", :last)])
  expect rows.collect(9, 2) fails BadTop { top: 2, rows: 2 }
  expect rows.collect(9, 1).edits == [:insert(2, "X")]
}

test "replacing any rows one for one, in any order, never moves the screen" (seed: u64) {
  var rng = random.new(seed), ids = List.filled_by(rng.between(1, 40), id => id)
  var rows = Reconciler<Int, Int>.showing(ids)
  rng.shuffle(edit ids)
  for id in ids[..rng.between(1, ids.size)] {
    place: Place<Int> = if rng.chance(0.5) { :before(id) } else { :after(id) }
    rows.post([:insert(id + ids.size, 0, place), :remove(id)])
  }

  top = rng.below(ids.size)
  while rows.pending() > 0 { expect rows.collect(rng.between(1, 80), top).scroll_by == 0 }
}
