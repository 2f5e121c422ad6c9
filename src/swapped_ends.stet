// A name such as `pyyaml` doesn't show where its words meet, so it may be cut in two anywhere. This
// finds the cut at which swapping its ends makes the newcomer.

import ./likeness { Likeness, Prepared }
import ./names { NameKey }
import ./words { joined }

// Moving one letter to the other end is a slip, and not a change in the order of words.
const min_part_size = 2

pub spec fn are_swapped_ends(order: [NameKey], letters: [Char]) -> Bool {
  order.size == 2 and order[0].size >= 2 and order[1].size >= 2 and order[1] + order[0] == letters
}

// Returns the registered name's two ends, in the order that the newcomer has them.
pub fn find_swapped_ends(
  registered: Prepared,
  newcomer: Prepared,
  likeness: Likeness,
) -> List<NameKey>? {
  proved require registered.letters.size == newcomer.letters.size
  claim if result is some(order) {
    are_swapped_ends(order, registered.letters)
      and likeness.equates_all(joined(order), newcomer.letters)
  }

  claim every order: List<NameKey> {
    if are_swapped_ends(order, registered.letters)
        and likeness.equates_all(joined(order), newcomer.letters) {
      result is not none
    }
  } by {
    swapped_ends_fit(order, registered.letters, newcomer.letters, likeness)
  }

  // A letter that has ruled out one cut tends to rule out the next, so it's tried first. This pays
  // even within 256 characters. With it, the worst names that were found take about 50 µs. Without
  // it, 256 of `n` beside 255 of `η` and an `h` take 300 µs, which nearly doubles their check.
  size = registered.letters.size
  var clashes = List<Clash>()
  for cut in min_part_size..size - min_part_size + 1 {
    invariant every tried in min_part_size..cut {
      not fits_throughout(registered.letters, tried, newcomer.letters, likeness)
    }

    is_ruled_out = clashes.any(clash => {
      moved = clash.in_registered - cut + if clash.in_registered < cut { size } else { 0 }
      not fits(registered, cut, newcomer, moved, likeness)
        or not fits(registered, cut, newcomer, clash.in_newcomer, likeness)
    })

    if is_ruled_out { continue }
    at = first_clash(registered, cut, newcomer, likeness)
      else return [copy registered.letters[cut..], copy registered.letters[..cut]]
    clashes.push(Clash { in_registered: before_the_swap(at, cut, size), in_newcomer: at })
  }

  none
}

// The positions of two letters that didn't match.
type Clash { in_registered: Size, in_newcomer: Size }

fn first_clash(registered: Prepared, cut: Size, newcomer: Prepared, likeness: Likeness) -> Size? {
  proved require cut <= registered.letters.size and registered.letters.size == newcomer.letters.size
  claim (result is none) == fits_throughout(registered.letters, cut, newcomer.letters, likeness)

  for at in 0..newcomer.letters.size {
    if not fits(registered, cut, newcomer, at, likeness) { return at }
  }

  none
}

// With the ends swapped at `cut`, the registered name's letter at `at` matches the newcomer's.
fn fits(registered: Prepared, cut: Size, newcomer: Prepared, at: Size, likeness: Likeness) -> Bool {
  claim result or not fits_throughout(registered.letters, cut, newcomer.letters, likeness)

  moved = before_the_swap(at, cut, registered.letters.size)
  likeness.is_glyph_match(registered.glyphs[moved], newcomer.glyphs[at])
}

fn before_the_swap(at: Size, cut: Size, size: Size) -> Size {
  if at + cut < size { at + cut } else { at + cut - size }
}

// With its ends swapped at `cut`, the registered name matches the newcomer, letter for letter.
spec fn fits_throughout(
  registered: [Char],
  cut: Int,
  newcomer: [Char],
  likeness: Likeness,
) -> Bool {
  0 <= cut <= registered.size
    and likeness.equates_all(registered[cut..] + registered[..cut], newcomer)
}

proof fn swapped_ends_fit(
  order: [NameKey],
  registered: [Char],
  newcomer: [Char],
  likeness: Likeness,
) {
  require are_swapped_ends(order, registered), likeness.equates_all(joined(order), newcomer)
  claim fits_throughout(registered, order[1].size, newcomer, likeness)
}
