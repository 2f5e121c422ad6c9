// The lemmas which show that names with the same words have the same letters.

part of word_order

pub proof fn same_words_have_same_letters(
  registered: [Char],
  spelling: Str,
  newcomer: [Char],
  likeness: Likeness,
) {
  spec are_same = to_arrange(registered, likeness).size == to_arrange(newcomer, likeness).size
    and is_permutation(stand_ins(bare(registered)), stand_ins(bare(newcomer)))
  claim if have_same_words(registered, spelling, newcomer, likeness) { are_same }

  prove every order: List<NameKey> {
    if is_word_order(order, registered, spelling, newcomer, likeness) { are_same }
  } by {
    if not are_swapped_ends(order, to_arrange(registered, likeness)) {
      reordering_keeps_letters(order, words_to_find(registered, spelling, likeness))
    }

    reordering_keeps_stand_ins(registered, joined(order), newcomer, likeness)
  }
}

pub proof fn open_words_have_same_letters(registered: [Char], spelling: Str, newcomer: [Char]) {
  claim if openly_have_same_words(registered, spelling, newcomer) {
    is_permutation(skeleton(registered), skeleton(newcomer))
  }

  // Either pair of keys has the same skeletons.
  same_words_have_same_letters(registered, spelling, newcomer, :exact)
  if Rejoined.of(registered, spelling, newcomer) is some(names) {
    same_words_have_same_letters(names.registered, names.spelling, names.newcomer, :exact)
  }
}

proof fn reordering_keeps_stand_ins(
  registered: [Char],
  reordered: [Char],
  newcomer: [Char],
  likeness: Likeness,
) {
  require is_permutation(to_arrange(registered, likeness), reordered)
  require likeness.equates_all(reordered, to_arrange(newcomer, likeness))
  claim is_permutation(stand_ins(bare(registered)), stand_ins(bare(newcomer)))

  if likeness is :exact {
    bare_is_unscoped(registered)
    bare_is_unscoped(newcomer)

    // Two orders of the same letters still are once the invisible ones are left out.
    permutation_filter(unscoped(registered), unscoped(newcomer), letter => counts_as_bare(letter))
    permutation_map(bare(registered), bare(newcomer), letter => stand_in(letter))
  } else {
    prove every at in 0..reordered.size {
      stand_in(reordered[at]) == stand_in(bare(newcomer)[at])
    } by {
      appearance.lookalikes_share_a_stand_in(reordered[at], bare(newcomer)[at])
    }
  }
}

proof fn reordering_keeps_letters(a: [NameKey], b: [NameKey]) {
  require is_permutation(a, b)
  claim is_permutation(joined(a), joined(b))

  prove every letter: Char { joined(a).count_of(letter) == joined(b).count_of(letter) } by {
    count_by_words(a, letter)  // A letter's count is a sum over the words.
    count_by_words(b, letter)  // So it is in the other order.
    permutation_sum(a, b, word => word.count_of(letter))  // No order changes a sum.
  }
}

proof fn count_by_words(words: [NameKey], letter: Char) {
  claim joined(words).count_of(letter) == words.sum(word => word.count_of(letter))
}
