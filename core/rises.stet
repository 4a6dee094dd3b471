// Finds the most rows of a page that are already in the right order, so that the fewest are moved.
//
// Each of the page's entries may have an old position. A rise is some of those entries, whose old
// positions go up in the order of the page.

part proofs/rises

// Returns which entries are in the longest rise. Of several, it's the one whose entries are
// earliest.
internal fn longest_rise(positions: [Size?]) -> List<Bool> {
  claim is_rise(positions, result)
  claim every other: List<Bool> {
    if is_rise(positions, other) { members(other) <= members(result) }
  }

  claim never panics
  claim terminates

  (lengths, longest) = rise_lengths(positions)

  // Among entries that start equally long rises, an earlier one has a higher position. So the first
  // that's long enough can always follow the last that was chosen.
  var chosen = List<Bool>(), needed = longest
  chosen.reserve(lengths.size)
  for index, length in lengths {
    // The entries that are chosen so far rise, and a later one can finish a longest rise.
    invariant is_rise(positions[..index], chosen)
    invariant chosen.size == index and 0 <= needed and members(chosen) == longest - needed
    invariant needed == 0 or any next in index..lengths.size {
      lengths[next] == needed and every i in 0..index {
        if chosen[i] { rises(positions, i, next) }
      }
    }

    is_chosen = needed > 0 and length == needed
    chosen.push(is_chosen)
    if is_chosen { needed -= 1 }
  }

  prove every other: List<Bool> {
    if is_rise(positions, other) { members(other) <= longest }
  } by {
    is_no_longer(positions, lengths, longest, other, other.size)
  }

  chosen
}

// The length of the longest rise that starts at each entry, and the greatest of those.
fn rise_lengths(positions: [Size?]) -> (List<Size>, Size) {
  claim are_lengths(positions, result.0, from: 0, longest: result.1)
  claim result.1 == 0 or any index in 0..positions.size { result.0[index] == result.1 }

  // `starts[k]` is the highest position so far that starts a rise of k + 1 entries.
  var lengths = List<Size>.filled(positions.size, 0), starts = List<Size>()
  for index, entry in reverse positions {
    invariant are_lengths(positions, lengths, from: index, longest: starts.size)
    invariant are_starts(positions, lengths, starts, from: index)

    position = entry else continue
    followers = starts.partition_point(start => start > position)
    if followers == starts.size { starts.push(position) } else { starts[followers] = position }
    lengths[index] = followers + 1
  }

  (lengths, starts.size)
}
