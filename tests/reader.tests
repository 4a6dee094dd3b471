// README.md's ways to re-sort, to sync and to apply a batch, and a screen for trying them.

import calm { Batch, Change, Edit, Entry, Limits, Mailbox, Page, Place }
import tasks
import ../core/plain { Cell }

pub locked port History = Mailbox<Int, Cell>

pub fn history(ids: [Int], max_pending: Size = 1024, max_tied: Size = 16) -> Mailbox<Int, Cell> {
  Mailbox<Int, Cell>.showing(ids, Limits { max_pending, max_tied })
}

pub fn sort_as(ids: [Int]) { calm.post_sort(History, ids) }

pub fn sync(pages: [List<Cell>]) {
  for page in pages_of_sync(pages) { calm.post_page(History, page) }
}

pub fn pages_of_sync(pages: [List<Cell>]) -> List<Page<Int, Cell>> {
  var start: Place<Int> = :first, posts = List<Page<Int, Cell>>()
  for index, rows in pages {
    entries = rows.map(row => Entry { id: row.id, value: some(row) })
    has_more = index < pages.size - 1
    posts.push(Page { start, end: :last, entries, frames: :spread, has_more })
    if rows.last() is some(last) { start = :after(last.id) }
  }

  posts
}

// A row starts with version 0.
pub fn fresh(id: Int) -> Cell { Cell { id, version: 1 } }

pub fn letters(ids: Str) -> List<Int> { ids.chars.map(id => Int(id)) }

pub fn numbers(count: Size) -> List<Int> { List.filled_by(count, id => id) }

// Lets the other tasks run until they're all waiting.
pub fn let_others_run() { _ = tasks.sleep(1s) }

pub data Counts { inserts: Int = 0, updates: Int = 0, moves: Int = 0, removals: Int = 0 }

// `counts` has the edits so far, and `tops` the ids of the rows that batches have left on top.
pub data Reader { rows: List<Cell>, top: Size, counts: Counts = Counts {}, tops: List<Int> = [] }

pub fn Reader.of(ids: [Int], top: Size = 0) -> Reader {
  Reader { rows: ids.map(id => Cell { id, version: 0 }), top }
}

pub fn Reader.ids(self) -> List<Int> { @rows.map(row => row.id) }

pub fn Reader.draw(edit self, budget: Size = 16) -> Batch<Cell> {
  batch = History.collect(budget, @top)
  @apply(batch)
  batch
}

pub fn Reader.draw_all(edit self, budget: Size = 16) {
  while History.pending() > 0 { _ = @draw(budget) }
}

pub fn Reader.tap(edit self, take change: Change<Int, Cell>) -> Batch<Cell> {
  batch = History.show_now(change, @top)
  @apply(batch)
  batch
}

fn Reader.apply(edit self, take batch: Batch<Cell>) {
  for next in batch.edits {
    match next {
      :insert(_, _) => @counts.inserts += 1
      :update(_, _) => @counts.updates += 1
      :move(_, _, _) => @counts.moves += 1
      :remove(_) => @counts.removals += 1
    }
  }

  @top += batch.scroll_by
  calm.apply_edits(take batch.edits, edit @rows)
  if @rows.get(@top) is some(row) { @tops.push_unique(row.id) }
}
