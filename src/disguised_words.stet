// What it takes to find a name's words when letters that look alike count as equal.

part of words

// Returns the same words without what's overlooked in them. Some may have had nothing else.
fn bare_words(words: [NameKey]) -> List<NameKey> {
  claim result == words.map(word => bare(word)).filter(word => word.size > 0)
  claim joined(result) == bare(joined(words))

  words.map(word => bare_letters(word)).filter(word => word.size > 0)
}

// Like `swapped_parts`, whose search can't be used for a likeness that isn't transitive.
fn swapped_lookalike_parts(registered: Prepared, newcomer: Prepared) -> List<NameKey>? {
  proved require registered.letters.size == newcomer.letters.size
  claim if result is some(order) {
    are_swapped_ends(order, registered.letters)
      and Likeness.by_shape.equates_all(joined(order), newcomer.letters)
  }

  claim every order: List<NameKey> {
    if are_swapped_ends(order, registered.letters)
        and Likeness.by_shape.equates_all(joined(order), newcomer.letters) {
      result is not none
    }
  } by {
    swapped_ends_fit(order, registered.letters, newcomer.letters)
  }

  // A letter that has ruled out one cut tends to rule out the next, so it's tried first. Otherwise
  // a long name that repeats itself would be read almost to its end for every cut.
  size = registered.letters.size
  var clashes = List<Clash>()
  for cut in min_part_size..size - min_part_size + 1 {
    invariant every tried in min_part_size..cut {
      not fits_throughout(registered.letters, tried, newcomer.letters)
    }

    is_ruled_out = clashes.any(clash => {
      moved = clash.in_registered - cut + if clash.in_registered < cut { size } else { 0 }
      not fits(registered, cut, newcomer, moved)
        or not fits(registered, cut, newcomer, clash.in_newcomer)
    })

    if is_ruled_out { continue }
    at = first_clash(registered, cut, newcomer)
      else return [copy registered.letters[cut..], copy registered.letters[..cut]]
    clashes.push(Clash { in_registered: before_the_swap(at, cut, size), in_newcomer: at })
  }

  none
}

// The positions of two letters that didn't look alike.
type Clash { in_registered: Size, in_newcomer: Size }

fn first_clash(registered: Prepared, cut: Size, newcomer: Prepared) -> Size? {
  proved require cut <= registered.letters.size and registered.letters.size == newcomer.letters.size
  claim (result is none) == fits_throughout(registered.letters, cut, newcomer.letters)

  for at in 0..newcomer.letters.size {
    if not fits(registered, cut, newcomer, at) { return at }
  }

  none
}

// With the ends swapped at `cut`, the registered name's letter at `at` looks like the newcomer's.
fn fits(registered: Prepared, cut: Size, newcomer: Prepared, at: Size) -> Bool {
  claim result or not fits_throughout(registered.letters, cut, newcomer.letters)

  moved = before_the_swap(at, cut, registered.letters.size)
  Likeness.by_shape.is_glyph_match(registered.glyphs[moved], newcomer.glyphs[at])
}

fn before_the_swap(at: Size, cut: Size, size: Size) -> Size {
  if at + cut < size { at + cut } else { at + cut - size }
}
