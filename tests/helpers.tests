// The mailboxes and rows that tests of the whole package share, and README.md's ways to re-sort and
// to sync.

import calm { Entry, Limits, Mailbox, Page, Place }
import tasks
import ../core/plain { Cell }

pub locked port History = Mailbox<Int, Cell>

pub fn history(ids: [Int], max_pending: Size = 1024, max_tied: Size = 16) -> Mailbox<Int, Cell> {
  Mailbox<Int, Cell>.showing(ids, Limits { max_pending, max_tied })
}

pub locked port Rows = Mailbox<Char, Text>

pub fn showing_a_to_h(max_pending: Size = 16, max_tied: Size = 16) -> Mailbox<Char, Text> {
  Mailbox<Char, Text>.showing("abcdefgh".char_list(), Limits { max_pending, max_tied })
}

pub fn sort_as(ids: [Int]) { calm.post_sort(History, ids) }

pub fn sync(pages: [List<Cell>]) {
  for page in pages_of_sync(pages) { calm.post_page(History, page) }
}

pub fn pages_of_sync(pages: [List<Cell>]) -> List<Page<Int, Cell>> {
  var start: Place<Int> = :first, posts = List<Page<Int, Cell>>()
  for index, rows in pages {
    entries = rows.map(row => Entry { id: row.id, value: some(row) })
    has_more = index < pages.size - 1
    posts.push(Page { start, end: :last, entries, frames: :spread, has_more })
    if rows.last() is some(last) { start = :after(last.id) }
  }

  posts
}

// A row starts with version 0.
pub fn fresh(id: Int) -> Cell { Cell { id, version: 1 } }

pub fn letters(ids: Str) -> List<Int> { ids.chars.map(id => Int(id)) }

pub fn numbers(count: Size) -> List<Int> { List.filled_by(count, id => id) }

// Lets the other tasks run until they're all waiting.
pub fn let_others_run() { _ = tasks.sleep(1s) }
