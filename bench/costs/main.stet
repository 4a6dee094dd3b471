// A call's cost should depend on its own rows, and not on what else goes on in the mailbox. Each of
// these modules checks that for one kind of work, by CPU time. test/costs.sh runs it.

import ./batches
import ./pages
import ./refills
import ./taps
import ./ties
import ./waits

fn main() {
  batches.compare_all()
  refills.compare_all()
  pages.compare_all()
  taps.compare_all()
  waits.compare_all()
  ties.compare_all()
}
