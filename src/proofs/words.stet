// The terms and lemmas for the proofs about word order.

part of words

// The words whose bits aren't set.
spec fn unused(words: [NameKey], used: u32) -> [NameKey] {
  last = words.last() else return []
  earlier = unused(words[..words.size - 1], used)
  if has_bit32(used, words.size - 1) { earlier } else { earlier + [last] }
}

spec fn used_size(words: [NameKey], used: u32) -> Int {
  words.sum(word => word.size) - unused(words, used).sum(word => word.size)
}

spec fn spells(order: [NameKey], words: [NameKey], letters: [Char], likeness: Likeness) -> Bool {
  is_permutation(order, words) and likeness.equates_all(joined(order), letters)
}

spec fn are_places(
  places: [List<Bool>],
  words: [NameKey],
  letters: [Char],
  likeness: Likeness,
) -> Bool {
  places.size == words.size and every position, word in words {
    places[position].size == letters.size + 1 and every at, is_found in places[position] {
      end = at + word.size
      is_found == (end <= letters.size and likeness.equates_all(word, letters[at..end]))
    }
  }
}

// No order of the unused words spells the letters that are left. Those don't depend on the order in
// which the others were used, which is why a search may remember this.
spec fn is_dead_end(words: [NameKey], letters: [Char], used: u32, likeness: Likeness) -> Bool {
  opaque
  at = used_size(words, used)
  0 <= at <= letters.size and every order: List<NameKey> {
    not spells(order, unused(words, used), letters[at..], likeness)
  }
}

// The word at `position` can come next, and the others can follow it.
spec fn leads_on(
  words: [NameKey],
  letters: [Char],
  at: Int,
  used: u32,
  position: Int,
  likeness: Likeness,
) -> Bool {
  require 0 <= position < words.size <= max_words, 0 <= at <= letters.size

  not has_bit32(used, position)
    and words[position].size <= letters.size - at
    and likeness.equates_all(words[position], letters[at..at + words[position].size])
    and not is_dead_end(words, letters, used | (u32(1) <<% position), likeness)
}

proof fn no_word_leads_on(
  words: [NameKey],
  letters: [Char],
  at: Int,
  used: u32,
  likeness: Likeness,
) {
  require words.size <= max_words, used < 1 << words.size
  require at == used_size(words, used), 0 <= at <= letters.size
  require unused(words, used).size > 0 or at < letters.size
  require every position in 0..words.size {
    not leads_on(words, letters, at, used, position, likeness)
  }

  claim is_dead_end(words, letters, used, likeness)

  prove every order: List<NameKey> {
    not spells(order, unused(words, used), letters[at..], likeness)
  } by {
    unused_word_has_position(words, used, order[0])
    prove every position in 0..words.size {
      has_bit32(used, position) or words[position] != order[0]
    } by {
      first_word_leads_on(words, letters, at, used, position, order, likeness)
    }
  }
}

proof fn first_word_leads_on(
  words: [NameKey],
  letters: [Char],
  at: Int,
  used: u32,
  position: Int,
  order: List<NameKey>,
  likeness: Likeness,
) {
  require 0 <= position < words.size <= max_words, used < 1 << words.size
  require at == used_size(words, used), 0 <= at <= letters.size
  require spells(order, unused(words, used), letters[at..], likeness)
  require order.first() == words[position], not has_bit32(used, position)
  require order.size <= 1 << 48, every word in order { word.size <= 1 << 48 }
  claim leads_on(words, letters, at, used, position, likeness)

  (first, others, more) = (words[position], order[1..], used | (u32(1) <<% position))
  one_more_used(words, used, position)
  prove order == [first] + others
  joined_with_first(first, others)
  same_first_word(first, others, unused(words, more))
}

proof fn same_first_word(first: NameKey, a: [NameKey], b: [NameKey]) {
  require is_permutation([first] + a, [first] + b)
  claim is_permutation(a, b)
}

proof fn unused_word_has_position(words: [NameKey], used: u32, word: NameKey) {
  require unused(words, used).has(word)
  claim any position in 0..words.size { not has_bit32(used, position) and words[position] == word }
}

proof fn none_used(words: [NameKey]) { claim unused(words, 0) == words }

proof fn all_used(words: [NameKey], used: u32) {
  require words.size <= max_words, used < 1 << words.size
  claim (unused(words, used).size == 0) == (used == (1 << words.size) - 1)

  no_word_left(words, used)
  prove (every at in 0..32 { at >= words.size or has_bit32(used, at) })
    == (used == (1 << words.size) - 1) by bits
}

proof fn no_word_left(words: [NameKey], used: u32) {
  claim (unused(words, used).size == 0) == every at in 0..words.size { has_bit32(used, at) }
}

proof fn one_more_used(words: [NameKey], used: u32, position: Int) {
  require 0 <= position < words.size <= max_words, used < 1 << words.size
  require not has_bit32(used, position)

  spec more = used | (u32(1) <<% position)
  claim more < 1 << words.size
  claim used_size(words, more) == used_size(words, used) + words[position].size
  claim is_permutation([words[position]] + unused(words, more), unused(words, used))

  one_word_fewer(words, used, more, position)
  permutation_sum([words[position]] + unused(words, more), unused(words, used), word => word.size)
}

proof fn one_word_fewer(words: [NameKey], used: u32, more: u32, position: Int) {
  require position >= 0, not has_bit32(used, position)
  require every at in 0..words.size {
    has_bit32(more, at) == (has_bit32(used, at) or at == position)
  }

  claim if position < words.size {
    is_permutation([words[position]] + unused(words, more), unused(words, used))
  } else {
    unused(words, more) == unused(words, used)
  }

  if words.size > 0 {
    one_word_fewer(words[..words.size - 1], used, more, position)
  }
}

proof fn joined_with_first(first: [Char], others: [NameKey]) {
  claim joined([first] + others) == first + joined(others)
}

// In UTF-8, one text can only be found in another at the start of a character.
proof fn bytes_found_are_letters(letters: [Char], run: [Char], offset: Int) {
  spec text = encoded(letters)

  require run.size > 0, appears_at(text, encoded(run), offset)

  spec at = text[..offset].char_count()
  claim at + run.size <= letters.size and letters[at..at + run.size] == run

  names.encoding_reads_back(letters)
  names.encoding_reads_back(run)
  utf8_chars_cut(text, offset)
  after = text[offset + encoded(run).size..]
  prove text[offset..] == encoded(run) + after
}

proof fn letters_are_found_as_bytes(letters: [Char], run: [Char], at: Int) {
  require 0 <= at, at + run.size <= letters.size, letters[at..at + run.size] == run
  claim appears_at(encoded(letters), encoded(run), encoded(letters[..at]).size)
}

proof fn swapped_ends_are_a_rotation(order: [NameKey], letters: [Char]) {
  require are_swapped_ends(order, letters)

  spec at = order[1].size - 2
  claim (letters[2..] + letters[..letters.size - 2])[at..at + letters.size] == joined(order)
}

proof fn same_words_have_same_letters(
  registered: [Char],
  spelling: Str,
  newcomer: [Char],
  likeness: Likeness,
) {
  spec are_same = to_arrange(registered, likeness).size == to_arrange(newcomer, likeness).size
    and is_permutation(stand_ins(bare(registered)), stand_ins(bare(newcomer)))
  claim if have_same_words(registered, spelling, newcomer, likeness) { are_same }

  prove every order: List<NameKey> {
    if is_word_order(order, registered, spelling, newcomer, likeness) { are_same }
  } by {
    if not are_swapped_ends(order, to_arrange(registered, likeness)) {
      reordering_keeps_letters(order, words_to_find(registered, spelling, likeness))
    }

    reordering_keeps_stand_ins(registered, joined(order), newcomer, likeness)
  }
}

proof fn reordering_keeps_stand_ins(
  registered: [Char],
  reordered: [Char],
  newcomer: [Char],
  likeness: Likeness,
) {
  require is_permutation(to_arrange(registered, likeness), reordered)
  require likeness.equates_all(reordered, to_arrange(newcomer, likeness))
  claim is_permutation(stand_ins(bare(registered)), stand_ins(bare(newcomer)))

  if likeness is :exact {
    bare_is_unscoped(registered)
    bare_is_unscoped(newcomer)

    // Two orders of the same letters still are once the invisible ones are left out.
    permutation_filter(unscoped(registered), unscoped(newcomer), letter => counts_as_bare(letter))
    permutation_map(bare(registered), bare(newcomer), letter => stand_in(letter))
  } else {
    prove every at in 0..reordered.size {
      stand_in(reordered[at]) == stand_in(bare(newcomer)[at])
    } by {
      appearance.lookalikes_share_a_stand_in(reordered[at], bare(newcomer)[at])
    }
  }
}

proof fn reordering_keeps_letters(a: [NameKey], b: [NameKey]) {
  require is_permutation(a, b)
  claim is_permutation(joined(a), joined(b))

  prove every letter: Char { joined(a).count_of(letter) == joined(b).count_of(letter) } by {
    count_by_words(a, letter)  // A letter's count is a sum over the words.
    count_by_words(b, letter)  // So it is in the other order.
    permutation_sum(a, b, word => word.count_of(letter))  // No order changes a sum.
  }
}

proof fn count_by_words(words: [NameKey], letter: Char) {
  claim joined(words).count_of(letter) == words.sum(word => word.count_of(letter))
}

proof fn one_sorted_order(a: Str, b: Str, key: [Char]) {
  require has_sorted_letters(a, key), has_sorted_letters(b, key)
  claim a == b

  prove a.char_list() == b.char_list()

  utf8_back(a, b)
}

// With its ends swapped at `cut`, the registered name looks like the newcomer, letter for letter.
spec fn fits_throughout(registered: [Char], cut: Int, newcomer: [Char]) -> Bool {
  0 <= cut <= registered.size
    and Likeness.by_shape.equates_all(registered[cut..] + registered[..cut], newcomer)
}

proof fn swapped_ends_fit(order: [NameKey], registered: [Char], newcomer: [Char]) {
  require are_swapped_ends(order, registered),
    Likeness.by_shape.equates_all(joined(order), newcomer)
  claim fits_throughout(registered, order[1].size, newcomer)
}
