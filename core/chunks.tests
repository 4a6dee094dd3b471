import random

// Edits that are valid in turn, for a list of this size. They may well name a row twice.
fn draw_edits(edit rng: random.Rng, rows: Size, count: Size) -> List<Edit<Text>> {
  var size = rows
  (least, most) = [(0, 0), (2, 2), (3, 3), (0, 3)][rng.below(4)]
  List.filled_by(count, n => match if size == 0 { 0 } else { rng.between(least, most) } {
    0 => {
      size += 1
      :insert(rng.below(size), "new {n}")
    }
    1 => :update(rng.below(size), "updated {n}")
    2 => :move(rng.below(size), rng.below(size), if n % 2 == 0 { "moved {n}" } else { none })
    else => {
      size -= 1
      :remove(rng.below(size + 1))
    }
  })
}

test "a batch gives the same list as its edits applied singly" (seed: u64) {
  var rng = random.new(seed)
  rows = List.filled_by(rng.below([5, 1000][rng.below(2)]), n => "{n}")
  edits = draw_edits(edit rng, rows.size, count: rng.below([20, 500][rng.below(2)]))

  var singly = copy rows, whole = copy rows, chunked = copy rows
  for next in edits { next.apply_to(edit singly) }
  apply_edits(edits, edit whole)
  apply_in_chunks(edits, edit chunked, width: rng.between(1, 8))
  expect whole == singly and chunked == singly
}

test "a long list isn't cut up for edits that shift few rows" {
  size = 1_000_000
  expect not shifts_many_rows(List.filled(32, Edit<Int>.move(0, 1, none)), size)
  expect not shifts_many_rows(List.filled_by(1000, at => Edit<Int>.update(at, 0)), size)
  expect not shifts_many_rows(List.filled_by(1000, n => Edit<Int>.insert(size + n, 0)), size)
  expect shifts_many_rows(List.filled(1000, Edit<Int>.insert(0, 0)), size)
}
