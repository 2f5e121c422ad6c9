// The terms and lemmas which show that no filler is missed, even in a search among skeletons.

part of fillers

proof fn skeleton_is_a_filler(fillers: Fillers, letters: [Char]) {
  claim if is_filler(fillers.words, letters, :by_shape) {
    is_filler(fillers.skeletons, stand_ins(letters), :exact)
  }

  prove every word in fillers.words {
    if Likeness.by_shape.equates_all(word, letters) { stand_ins(word) == stand_ins(letters) }
  } by {
    prove every at in 0..word.size { stand_in(word[at]) == stand_in(letters[at]) } by {
      appearance.lookalikes_share_a_stand_in(word[at], letters[at])
    }
  }
}

proof fn skeletons_are_fillers(fillers: Fillers, letters: [Char]) {
  require fillers.make_up(letters)
  claim are_fillers(fillers.skeletons, stand_ins(letters), :exact)

  prove every cut in 0..=letters.size {
    if is_filler(fillers.words, letters[..cut], :by_shape)
        and is_filler(fillers.words, letters[cut..], :by_shape) {
      are_fillers(fillers.skeletons, stand_ins(letters), :exact)
    }
  } by {
    skeleton_is_a_filler(fillers, letters[..cut])
    skeleton_is_a_filler(fillers, letters[cut..])
  }
}

// If the letters start with `first`, this has where it ends, and where each filler after it does.
spec fn has_starts(
  starts: [Size],
  first: NameKey,
  seconds: [NameKey],
  letters: [Char],
  likeness: Likeness,
) -> Bool {
  every cut in 0..=letters.size {
    if likeness.equates_all(first, letters[..cut]) {
      starts.has(cut) and every at in cut..=letters.size {
        if is_filler(seconds, letters[cut..at], likeness) { starts.has(at) }
      }
    }
  }
}

spec fn has_ends(
  ends: [Size],
  last: NameKey,
  others: [NameKey],
  letters: [Char],
  likeness: Likeness,
) -> Bool {
  every cut in 0..=letters.size {
    if likeness.equates_all(last, letters[cut..]) {
      ends.has(cut) and every at in 0..=cut {
        if is_filler(others, letters[at..cut], likeness) { ends.has(at) }
      }
    }
  }
}

pub proof fn listed_fillers_make_up(fillers: Fillers, listed: [NameKey], letters: [Char]) {
  require listed.size <= 2, listed.all(word => fillers.words.has(word))
  require Likeness.by_shape.equates_all(joined(listed), letters)
  claim fillers.make_up(letters)

  if listed.size == 2 {
    prove is_filler(fillers.words, letters[listed[0].size..], :by_shape)
  }
}
