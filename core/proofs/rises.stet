// What a rise is, and why none is longer than the one that's found.

part of rises

pub spec fn is_rise(positions: [Size?], chosen: [Bool]) -> Bool {
  chosen.size == positions.size
    and (every i in 0..chosen.size {
      if chosen[i] { positions[i] is not none }
    })
    and every j in 0..chosen.size {
      every i in 0..j {
        if chosen[i] and chosen[j] { rises(positions, i, j) }
      }
    }
}

pub spec fn members(chosen: [Bool]) -> Int { chosen.count(is_chosen => is_chosen) }

spec fn rises(positions: [Size?], i: Int, j: Int) -> Bool {
  0 <= position_at(positions, i) < position_at(positions, j)
}

spec fn position_at(positions: [Size?], index: Int) -> Int {
  if 0 <= index < positions.size and positions[index] is some(position) { position } else { -1 }
}

// Lengths fall along any rise, and each but the last of a longest one has a next.
spec fn are_lengths(positions: [Size?], lengths: [Size], from: Int, longest: Int) -> Bool {
  lengths.size == positions.size
    and from >= 0
    and (every i in from..lengths.size {
      lengths[i] <= longest and (lengths[i] == 0) == (positions[i] is none)
    })
    and (every j in from..lengths.size {
      every i in from..j {
        if rises(positions, i, j) { lengths[i] > lengths[j] }
      }
    })
    and every i in from..lengths.size { lengths[i] <= 1 or has_next(positions, lengths, i) }
}

spec fn has_next(positions: [Size?], lengths: [Size], index: Int) -> Bool {
  0 <= index < lengths.size and any next in index + 1..lengths.size {
    lengths[next] == lengths[index] - 1 and rises(positions, index, next)
  }
}

spec fn are_starts(positions: [Size?], lengths: [Size], starts: [Size], from: Int) -> Bool {
  from >= 0
    and (every j in 0..starts.size {
      every i in 0..j { starts[i] >= starts[j] }
    })
    and (every i in from..lengths.size {
      if 0 < lengths[i] <= starts.size { starts[lengths[i] - 1] >= position_at(positions, i) }
    })
    and every k in 0..starts.size {
      any i in from..lengths.size {
        lengths[i] == k + 1 and position_at(positions, i) == starts[k]
      }
    }
}

proof fn is_no_longer(
  positions: [Size?],
  lengths: [Size],
  longest: Size,
  other: [Bool],
  count: Int,
) {
  require are_lengths(positions, lengths, from: 0, longest: longest),
    is_rise(positions, other),
    0 <= count <= other.size
  claim members(other[..count]) <= longest
  claim every next in count..other.size {
    if other[next] { members(other[..count]) + lengths[next] <= longest }
  }

  if count > 0 { is_no_longer(positions, lengths, longest, other, count - 1) }
}
