// A screen that applies its batches as README.md says to, and keeps track of what they did.

import calm { Batch, Change, Mailbox }
import ../core/plain { Cell }

pub data Counts { inserts: Int = 0, updates: Int = 0, moves: Int = 0, removals: Int = 0 }

// `counts` has the edits so far, and `tops` the ids of the rows that batches have left on top.
pub type Reader<Id: Key + Copy + Owned, Value: Copy + Owned> {
  pub readonly rows: List<Value>,
  pub readonly top: Size,
  pub counts: Counts = Counts {},
  pub readonly tops: List<Id> = [],
  id_of: fn(Value) -> Id,
}

pub fn reader_of(ids: [Int], top: Size = 0) -> Reader<Int, Cell> {
  Reader { rows: ids.map(id => Cell { id, version: 0 }), top, id_of: id_of_cell }
}

fn id_of_cell(cell: Cell) -> Int { cell.id }

// Each row starts with its letter as its value.
pub fn reader_of_a_to_h(top: Size = 0) -> Reader<Char, Text> {
  Reader { rows: "abcdefgh".chars.map(id => "{id}"), top, id_of: first_letter }
}

fn first_letter(word: Text) -> Char { Char(word[0]) }

pub fn Reader.ids(self) -> List<Id> { @rows.map(row => @id_of(row)) }

pub fn Reader.draw(edit self, mailbox: port Mailbox<Id, Value>, budget: Size = 16) -> Batch<Value> {
  batch = mailbox.collect(budget, @top)
  @apply(batch)
  batch
}

pub fn Reader.draw_all(edit self, mailbox: port Mailbox<Id, Value>, budget: Size = 16) {
  while mailbox.pending() > 0 { _ = @draw(mailbox, budget) }
}

pub fn Reader.tap(
  edit self,
  mailbox: port Mailbox<Id, Value>,
  take change: Change<Id, Value>,
) -> Batch<Value> {
  batch = mailbox.show_now(change, @top)
  @apply(batch)
  batch
}

fn Reader.apply(edit self, take batch: Batch<Value>) {
  for next in batch.edits {
    match next {
      :insert(_, _) => @counts.inserts += 1
      :update(_, _) => @counts.updates += 1
      :move(_, _, _) => @counts.moves += 1
      :remove(_) => @counts.removals += 1
    }
  }

  @top += batch.scroll_by
  calm.apply_edits(take batch.edits, edit @rows)
  if @rows.get(@top) is some(row) { @tops.push_unique(@id_of(row)) }
}
