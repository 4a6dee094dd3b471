// What producers post, and what the interface thread gets back.

import ./lists { after_edit, fits, value_of }

// Where a row goes in the wanted list, which has every change that has been posted.
pub type Place<Id: Owned> = first | last | before(Id) | after(Id)

// A change that names rows by their identity. An id can be inserted again once it has been removed.
pub type Change<Id: Owned, Value: Owned> =
  | insert(Id, Value, Place<Id>)
  | update(Id, Value)
  | move(Id, Place<Id>)
  | remove(Id)

// A row of a page. A value inserts the row, or updates it if it's in the list. An id alone keeps
// the value that the row has.
pub data Entry<Id: Owned, Value: Owned> { id: Id, value: Value? = none }

// A page's changes are shown together, as one group, or are spread over as many frames as they
// need.
pub type Frames = together | spread

// Says that the stretch of the list from `start` to `end` is now exactly these rows. Its other rows
// are removed, and named rows from outside it are brought in.
//
// If it `has_more`, later pages will cover the rest of that stretch, so it ends early. That's just
// after its last row that's already in the stretch, and close below the page's previous row that's
// in the list, or the start. If none is, it ends at its start.
pub data Page<Id: Owned, Value: Owned> {
  start: Place<Id>,
  end: Place<Id>,
  entries: List<Entry<Id, Value>>,
  frames: Frames,
  has_more: Bool = false,
}

// A change that names rows by their position, once all earlier edits have been applied. A move
// takes the row out of its first position, and then inserts it at its second. It has a value if
// the row was also updated.
pub type Edit<Value: Owned> =
  | insert(Size, Value)
  | update(Size, Value)
  | move(Size, Size, Value?)
  | remove(Size)

// One frame's work. Apply the edits in order, and add `scroll_by` to the position of the row at the
// top of the screen. `pending` counts the rows that were left for later frames.
pub data Batch<Value: Owned> { edits: List<Edit<Value>>, scroll_by: Int, pending: Size }

// The position given for the top of the screen was past the last of the rows that are shown.
pub data BadTop { top: Size, rows: Size }

BadTop is Shown {
  fn text(self) -> Text { "row {@top} can't be on top of a list of {@rows}" }
}

// Why a change makes no sense for the wanted list.
pub table Flaw     | message: Str {
  duplicate_row    | "its row is already in the list"
  missing_row      | "its row isn't in the list"
  missing_neighbor | "the row that it's placed beside isn't in the list"
  beside_itself    | "its row can't be placed beside itself"
}

// A post that was rejected whole, because of the change at this index in its group.
pub data BadChange { index: Size, flaw: Flaw }

BadChange is Shown {
  fn text(self) -> Text { "change {@index} was rejected, because {@flaw.message}" }
}

// Why a page was rejected. The last two have the index of an entry.
pub type BadPage =
  | missing_start
  | missing_end
  | end_before_start
  | duplicate_row(Size)
  | missing_row(Size)

BadPage is Shown {
  fn text(self) -> Text {
    match self {
      :missing_start => "the page starts beside a row that isn't in the list"
      :missing_end => "the page ends beside a row that isn't in the list"
      :end_before_start => "the page ends before it starts"
      :duplicate_row(index) => "entry {index} of the page repeats an id"
      :missing_row(index) => "entry {index} of the page has no value, and its row isn't in the list"
    }
  }
}

pub fn Change.id(self) -> read Id {
  match self {
    :insert(id, _, _) | :update(id, _) | :move(id, _) | :remove(id) => id
  }
}

// Makes this edit to a plain list. It panics if a position isn't in the list.
pub fn Edit.apply_to(take self, edit rows: List<Value>) {
  claim fits(self, old rows.size) and identical(rows, after_edit(old rows, self, value_of(self)))

  match take self {
    :insert(at, value) => rows.insert(at, value)
    :update(at, value) => rows[at] = value
    :move(from, to, value) => {
      moved = rows.remove(from)
      rows.insert(to, value else moved)
    }
    :remove(at) => _ = rows.remove(at)
  }
}
