// A name such as `pyyaml` doesn't show where its words meet, so it may be cut in two anywhere. This
// finds the cut at which swapping its ends makes the newcomer.

part proofs/swapped_ends

import ./likeness { Likeness, Prepared }
import ./names { NameKey, encoded, text_of }
import ./words { joined }

// Moving one letter to the other end is a slip, and not a change in the order of words.
const min_part_size = 2

pub spec fn are_swapped_ends(order: [NameKey], letters: [Char]) -> Bool {
  order.size == 2 and order[0].size >= 2 and order[1].size >= 2 and order[1] + order[0] == letters
}

// Returns the registered name's two ends, in the order that the newcomer has them.
pub fn find_swapped_ends(
  registered: [Char],
  newcomer: Prepared,
  likeness: Likeness,
) -> List<NameKey>? {
  proved require registered.size == newcomer.letters.size
  claim if result is some(order) {
    are_swapped_ends(order, registered) and likeness.equates_all(joined(order), newcomer.letters)
  }

  claim every order: List<NameKey> {
    if are_swapped_ends(order, registered)
        and likeness.equates_all(joined(order), newcomer.letters) {
      result is not none
    }
  }

  match likeness {
    :exact => swapped_parts(registered, newcomer.letters)
    :by_shape => swapped_lookalike_parts(likeness.prepare(registered), newcomer)
  }
}

fn swapped_parts(registered: [Char], newcomer: [Char]) -> List<NameKey>? {
  claim if result is some(order) {
    are_swapped_ends(order, registered) and joined(order) == newcomer
  }

  claim every order: List<NameKey> {
    if are_swapped_ends(order, registered) and joined(order) == newcomer { result is not none }
  } by {
    swapped_ends_are_a_rotation(order, registered)
  }

  size = registered.size
  if newcomer.size != size or size < 2 * min_part_size { return none }
  rotations = registered[min_part_size..] + registered[..size - min_part_size]
  cut = min_part_size + try find_run(rotations, newcomer)
  [copy registered[cut..], copy registered[..cut]]
}

// Returns where `run` is in `letters`. It searches them as text, since that takes linear time.
fn find_run(letters: [Char], run: [Char]) -> Size? {
  proved require run.size > 0
  claim if result is some(at) {
    at + run.size <= letters.size and letters[at..at + run.size] == run
  }

  claim every at in 0..=letters.size - run.size {
    if letters[at..at + run.size] == run { result is not none }
  } by {
    letters_are_found_as_bytes(letters, run, at)
  }

  text = text_of(letters)
  offset = try text.find_bytes(text_of(run))
  proof bytes_found_are_letters(letters, run, offset)
  text[..offset].char_count()
}

// Like `swapped_parts`, whose search can't be used for a likeness that isn't transitive.
fn swapped_lookalike_parts(registered: Prepared, newcomer: Prepared) -> List<NameKey>? {
  proved require registered.letters.size == newcomer.letters.size
  claim if result is some(order) {
    are_swapped_ends(order, registered.letters)
      and Likeness.by_shape.equates_all(joined(order), newcomer.letters)
  }

  claim every order: List<NameKey> {
    if are_swapped_ends(order, registered.letters)
        and Likeness.by_shape.equates_all(joined(order), newcomer.letters) {
      result is not none
    }
  } by {
    swapped_ends_fit(order, registered.letters, newcomer.letters)
  }

  // A letter that has ruled out one cut tends to rule out the next, so it's tried first. Otherwise
  // a long name that repeats itself would be read almost to its end for every cut.
  size = registered.letters.size
  var clashes = List<Clash>()
  for cut in min_part_size..size - min_part_size + 1 {
    invariant every tried in min_part_size..cut {
      not fits_throughout(registered.letters, tried, newcomer.letters)
    }

    is_ruled_out = clashes.any(clash => {
      moved = clash.in_registered - cut + if clash.in_registered < cut { size } else { 0 }
      not fits(registered, cut, newcomer, moved)
        or not fits(registered, cut, newcomer, clash.in_newcomer)
    })

    if is_ruled_out { continue }
    at = first_clash(registered, cut, newcomer)
      else return [copy registered.letters[cut..], copy registered.letters[..cut]]
    clashes.push(Clash { in_registered: before_the_swap(at, cut, size), in_newcomer: at })
  }

  none
}

// The positions of two letters that didn't look alike.
type Clash { in_registered: Size, in_newcomer: Size }

fn first_clash(registered: Prepared, cut: Size, newcomer: Prepared) -> Size? {
  proved require cut <= registered.letters.size and registered.letters.size == newcomer.letters.size
  claim (result is none) == fits_throughout(registered.letters, cut, newcomer.letters)

  for at in 0..newcomer.letters.size {
    if not fits(registered, cut, newcomer, at) { return at }
  }

  none
}

// With the ends swapped at `cut`, the registered name's letter at `at` looks like the newcomer's.
fn fits(registered: Prepared, cut: Size, newcomer: Prepared, at: Size) -> Bool {
  claim result or not fits_throughout(registered.letters, cut, newcomer.letters)

  moved = before_the_swap(at, cut, registered.letters.size)
  Likeness.by_shape.is_glyph_match(registered.glyphs[moved], newcomer.glyphs[at])
}

fn before_the_swap(at: Size, cut: Size, size: Size) -> Size {
  if at + cut < size { at + cut } else { at + cut - size }
}
