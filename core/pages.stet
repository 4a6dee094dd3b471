// Works out the changes that a page stands for, from what was read of the list around it.

part proofs/pages

import ./changes { Page }
import ./lists { Row, entry_index, index_for, index_of, is_sound_page }

// A row that a page lies over is one of its entries, or else is going to be removed.
pub type Found<Id: Owned> = named(Size) | unnamed(Id)

// All that a page's changes depend on. `indexes` finds an id's entry, and `are_listed` says which
// entries are in the list already.
//
// `stretch` is widened to take in any named rows that touch it, since those may not have to move.
// So the row `above` it, if there is one, precedes the page's rows in the new list.
pub data Reading<Id: Key + Copy + Owned> {
  indexes: Map<Id, Size>,
  are_listed: List<Bool>,
  above: Id?,
  stretch: List<Found<Id>>,
}
