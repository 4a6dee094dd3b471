// Pages, posted to a screen whose rows are letters. A row starts with its id as its value.

import calm { BadPage, Batch, Closed, Edit, Entry, Frames, Page, Place }
import tasks { CancelReason }
import ./helpers { Rows, let_others_run, showing_a_to_h }
import ./reader { reader_of_a_to_h }

// A letter with a star after it has a value, which is that letter and the star.
fn page(
  entries: Str,
  start: Place<Char> = :first,
  end: Place<Char> = :last,
  frames: Frames = :spread,
) -> Page<Char, Text> {
  Page { start, end, entries: entries.words().map(entry_for), frames }
}

fn entry_for(word: Str) -> Entry<Char, Text> {
  Entry { id: Char(word[0]), value: if word.ends_with("*") { copy word } else { none } }
}

fn post_now(take posted: Page<Char, Text>) {
  attempt = Rows.try_post_page(posted)
  expect attempt is :posted
}

test "a page that matches the list leaves nothing pending" with Rows = showing_a_to_h() {
  frames = each(Frames.all)
  post_now(page("a b c d e f g h", frames: frames))
  post_now(page("b c d", :after('b'), :after('d'), frames))
  expect Rows.pending() == 0
}

test "a page's edits go from the top down, and keep the reader's place"
    with Rows = showing_a_to_h() {
  var reader = reader_of_a_to_h(top: 4)
  post_now(page("m* n* a b d e* f h g"))
  expect reader.draw(Rows) == Batch<Text> {
    edits: [:insert(0, "m*"), :insert(1, "n*"), :remove(4), :update(5, "e*"), :move(7, 8, none)],
    scroll_by: 1,
    pending: 0,
  }

  expect reader.rows.join(" ") == "m* n* a b d e* f h g" and reader.rows[reader.top] == "e*"
}

test "a page brings rows into its stretch, and removes those that it leaves out"
    with Rows = showing_a_to_h() {
  var reader = reader_of_a_to_h()
  post_now(page("h d n*", :after('b'), :before('f')))
  expect reader.draw(Rows).edits == [:move(7, 2, none), :remove(3), :insert(5, "n*"), :remove(4)]
  expect reader.rows.join(" ") == "a b h d n* f g"
}

test "a stretch may be empty" with Rows = showing_a_to_h() {
  var reader = reader_of_a_to_h()
  post_now(page("n* a", :before('f'), :after('e')))
  _ = reader.draw(Rows)
  expect reader.rows.join(" ") == "b c d e n* a f g h"
}

test "a page with no entries clears its stretch" with Rows = showing_a_to_h() {
  var reader = reader_of_a_to_h()
  post_now(page("", :before('c'), :after('e')))
  _ = reader.draw(Rows)
  expect reader.rows.join(" ") == "a b f g h"
}

test "a spread page replaces each hold with its payment promptly" with Rows = showing_a_to_h() {
  var reader = reader_of_a_to_h(top: 2)
  post_now(page("a B* C* d e f g h*"))
  for shown in ["a B* c d e f g h", "a B* C* d e f g h", "a B* C* d e f g h*"] {
    expect reader.draw(Rows, budget: 2).scroll_by == 0
    expect reader.rows.join(" ") == shown
  }

  expect Rows.pending() == 0
}

test "a page that's posted together is one batch" with Rows = showing_a_to_h() {
  var reader = reader_of_a_to_h(top: 2)
  post_now(page("a B* C* d e f g h*", frames: :together))
  batch = reader.draw(Rows, budget: 2)
  expect batch.edits.size == 5 and batch.scroll_by == 0 and batch.pending == 0
  expect reader.rows.join(" ") == "a B* C* d e f g h*"
}

test "a spread page folds into what's pending, which keeps its ties" with Rows = showing_a_to_h() {
  calm.post(Rows, :insert('x', "x", :after('a')))
  calm.post_group(Rows, [:update('c', "C"), :update('g', "G")])
  post_now(page("a b c d e f h"))
  expect Rows.pending() == 2
  expect Rows.collect(1, 0)
    == Batch<Text> { edits: [:update(2, "C"), :remove(6)], scroll_by: 0, pending: 0 }
}

test "a row that's moved and given a value takes one edit"
    with Rows = showing_a_to_h(max_pending: 2) {
  calm.post(Rows, :update('b', "B"))
  post_now(page("h* a", :first, :after('a'), each(Frames.all)))
  expect Rows.collect(16, 0).edits == [:update(1, "B"), :move(7, 0, "h*")]
}

test "the limit on tied rows holds up a page only if it's posted together"
    with Rows = showing_a_to_h(max_tied: 2) {
  calm.post_group(Rows, [:update('a', "A"), :update('h', "H")])
  together = page("a* b*", :first, :after('b'), :together)
  expect Rows.try_post_page(together) == :full(together)

  post_now(page("a* b*", :first, :after('b')))
  expect Rows.collect(2, 0).edits == [:update(0, "a*"), :update(7, "H")]
  expect Rows.collect(2, 0).edits == [:update(1, "b*")]
}

test "a page that fails reports its first flaw, and posts nothing" with Rows = showing_a_to_h() {
  expect Rows.try_post_page(page("a b a")) fails BadPage.duplicate_row(2)
  expect Rows.try_post_page(page("a z a")) fails BadPage.missing_row(1)
  expect Rows.try_post_page(page("z* z")) fails BadPage.duplicate_row(1)
  expect Rows.try_post_page(page("a a", start: :after('z'))) fails BadPage.missing_start
  expect Rows.try_post_page(page("a a", :last, :before('z'))) fails BadPage.missing_end
  expect Rows.try_post_page(
    page(each("", "e", "a a"), :after('e'), :before('e'))
  ) fails BadPage.end_before_start
  expect Rows.pending() == 0

  Rows.close()
  expect Rows.try_post_page(page("a a", start: :after('z'))) fails Closed {}
  expect Rows.try_post_page(page("a b c d e f g h")) fails Closed {}
}

test "a page that waited is worked out against the list as it then is"
    with Rows = showing_a_to_h(max_pending: 2) {
  var reader = reader_of_a_to_h()
  calm.post(Rows, :update('a', "a"))
  waiting = page("a b* c* d e f g h")
  expect Rows.try_post_page(waiting) == :full(waiting)
  _ = tasks.all(
    () => {
      let_others_run()
      post_now(page("a b c d e f g h"))
      calm.post(Rows, :move('a', :last))
      _ = reader.draw(Rows)
      expect reader.rows.join(" ") == "b c d e f g h a"
    },
    () => calm.post_page(Rows, waiting),
  )

  expect Rows.pending() == 3
  _ = reader.draw(Rows)
  expect reader.rows.join(" ") == "a b* c* d e f g h"
}

test "a page that gives up has posted nothing, and leaves the line"
    with Rows = showing_a_to_h(max_pending: 2) {
  calm.post(Rows, :update('a', "A"))
  waiting = page("a* b* c*", frames: each(Frames.all))
  expect tasks.limit_waits(1s, () => calm.post_page(Rows, waiting)) fails CancelReason.timed_out
  expect Rows.try_post([:update('d', "D")]) == :posted
  expect Rows.collect(16, 0).edits == [:update(0, "A"), :update(3, "D")]
}

test "a page that went stale while it waited is rejected"
    with Rows = showing_a_to_h(max_pending: 1) {
  calm.post(Rows, :update('a', "A"))
  _ = tasks.all(
    () => {
      expect calm.post_page(Rows, page("b a")) fails BadPage.missing_row(1)
    },
    () => {
      let_others_run()
      calm.post(Rows, :remove('a'))
      expect Rows.collect(16, 0).edits == [:remove(0)]
    },
  )

  expect Rows.pending() == 0
}

test "a page's failures explain themselves" {
  expect "{BadPage.missing_start}" == "the page starts beside a row that isn't in the list"
  expect "{BadPage.missing_end}" == "the page ends beside a row that isn't in the list"
  expect "{BadPage.end_before_start}" == "the page ends before it starts"
  expect "{BadPage.duplicate_row(2)}" == "entry 2 of the page repeats an id"
  expect "{BadPage.missing_row(1)}"
    == "entry 1 of the page has no value, and its row isn't in the list"
}
