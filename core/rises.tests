import random

// Marks with a + the entries that are in the longest rise. A digit is an old position.
fn marked(entries: Str) -> Text {
  positions = entries.bytes.map(byte => byte.to_digit(10).map(digit => Size(digit)))
  longest_rise(positions).map(is_chosen => if is_chosen { "+" } else { "-" }).join("")
}

test marked {
  ""      => ""
  "nn"    => "--"
  "0123"  => "++++"
  "3210"  => "+---"
  "3012"  => "-+++"
  "0n132" => "+-++-"
  "2301"  => "++--"
}

test "no choice of entries is a longer rise, or as long and earlier" (seed: u64) {
  var rng = random.new(seed), positions = List<Size?>.filled_by(rng.below(9), at => some(Size(at)))
  positions.grow_by(rng.below(2), none)
  rng.shuffle(edit positions)

  var best = List.filled(positions.size, false)
  for bits in 0..1 << positions.size {
    choice = List.filled_by(positions.size, at => ((bits >> at) & 1) == 1)
    kept = List
      .filled_by(positions.size, at => at)
      .filter(at => choice[at])
      .filter_map(at => positions[at])
    if kept.size == choice.count(it => it)
        and kept.is_sorted()
        and (kept.size, choice) > (best.count(it => it), best) {
      best = choice
    }
  }

  expect longest_rise(positions) == best
}
