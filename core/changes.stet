// What producers post, and what the interface thread gets back.

import ./lists { after_edit, fits, value_of }

// Where a row goes in the list that the producers have described so far.
pub type Place<Id: Owned> = first | last | before(Id) | after(Id)

// A change that names rows by their identity. An id can be inserted again once it has been removed.
pub type Change<Id: Owned, Value: Owned> =
  | insert(Id, Value, Place<Id>)
  | update(Id, Value)
  | move(Id, Place<Id>)
  | remove(Id)

// A change that names rows by their position, once all earlier edits have been applied. A move
// takes the row out of its first position, and then inserts it at its second. It has a value if
// the row was also updated.
pub type Edit<Value: Owned> =
  | insert(Size, Value)
  | update(Size, Value)
  | move(Size, Size, Value?)
  | remove(Size)

// One frame's work. Apply the edits in order, and add `scroll_by` to the position of the row at the
// top of the screen. `pending` counts the rows that were left for later frames.
pub data Batch<Value: Owned> { edits: List<Edit<Value>>, scroll_by: Int, pending: Size }

// The position given for the top of the screen was past the last of the rows that are shown.
pub data BadTop { top: Size, rows: Size }

BadTop is Shown {
  fn text(self) -> Text { "row {@top} can't be on top of a list of {@rows}" }
}

// Why a change makes no sense for the list that the producers have described.
pub table Flaw     | message: Str {
  duplicate_row    | "its row is already in the list"
  missing_row      | "its row isn't in the list"
  missing_neighbor | "the row that it's placed beside isn't in the list"
  beside_itself    | "its row can't be placed beside itself"
}

// A post that was rejected whole, because of the change at this index in its group.
pub data BadChange { index: Size, flaw: Flaw }

BadChange is Shown {
  fn text(self) -> Text { "change {@index} was rejected, because {@flaw.message}" }
}

pub fn Change.id(self) -> read Id {
  match self {
    :insert(id, _, _) | :update(id, _) | :move(id, _) | :remove(id) => id
  }
}

// Makes this edit to a plain list. It panics if a position isn't in the list.
pub fn Edit.apply_to(take self, edit rows: List<Value>) {
  claim fits(self, old rows.size) and identical(rows, after_edit(old rows, self, value_of(self)))

  match take self {
    :insert(at, value) => rows.insert(at, value)
    :update(at, value) => rows[at] = value
    :move(from, to, value) => {
      moved = rows.remove(from)
      rows.insert(to, value else moved)
    }
    :remove(at) => _ = rows.remove(at)
  }
}
