// The ids and changes that the benchmarks post.

import calm { Change }
import random

// An id such as a server would give a payment.
pub fn text_id(row: Int) -> Text { "pay_2027_{(u64(row) *% 0x9e37_79b9_7f4a_7c15).hex(16)}" }

// Moves one of `size` rows to just after any of the others.
pub fn random_move<Id: Key + Copy + Owned>(
  edit rng: random.Rng,
  row: Int,
  size: Size,
  id_of: fn(Int) -> Id,
) -> Change<Id, Int> {
  :move(id_of(row), :after(id_of((row + rng.between(1, size - 1)) % size)))
}
