// The terms and lemmas which show that the search misses no order.

part of arrangement

// The words whose bits aren't set.
spec fn unused(words: [NameKey], used: u32) -> [NameKey] {
  last = words.last() else return []
  earlier = unused(words[..words.size - 1], used)
  if has_bit32(used, words.size - 1) { earlier } else { earlier + [last] }
}

spec fn used_size(words: [NameKey], used: u32) -> Int {
  words.sum(word => word.size) - unused(words, used).sum(word => word.size)
}

spec fn are_places(
  places: [List<Bool>],
  words: [NameKey],
  letters: [Char],
  likeness: Likeness,
) -> Bool {
  places.size == words.size and every position, word in words {
    places[position].size == letters.size + 1 and every at, is_found in places[position] {
      end = at + word.size
      is_found == (end <= letters.size and likeness.equates_all(word, letters[at..end]))
    }
  }
}

// No order of the unused words spells the letters that are left. Those don't depend on the order in
// which the others were used, which is why a search may remember this.
spec fn is_dead_end(words: [NameKey], letters: [Char], used: u32, likeness: Likeness) -> Bool {
  opaque
  at = used_size(words, used)
  0 <= at <= letters.size and every order: List<NameKey> {
    not spells(order, unused(words, used), letters[at..], likeness)
  }
}

// The word at `position` can come next, and the others can follow it.
spec fn leads_on(
  words: [NameKey],
  letters: [Char],
  at: Int,
  used: u32,
  position: Int,
  likeness: Likeness,
) -> Bool {
  require 0 <= position < words.size <= max_words, 0 <= at <= letters.size

  not has_bit32(used, position)
    and words[position].size <= letters.size - at
    and likeness.equates_all(words[position], letters[at..at + words[position].size])
    and not is_dead_end(words, letters, used | (u32(1) <<% position), likeness)
}

proof fn no_word_leads_on(
  words: [NameKey],
  letters: [Char],
  at: Int,
  used: u32,
  likeness: Likeness,
) {
  require words.size <= max_words, used < 1 << words.size
  require at == used_size(words, used), 0 <= at <= letters.size
  require unused(words, used).size > 0 or at < letters.size
  require every position in 0..words.size {
    not leads_on(words, letters, at, used, position, likeness)
  }

  claim is_dead_end(words, letters, used, likeness)

  prove every order: List<NameKey> {
    not spells(order, unused(words, used), letters[at..], likeness)
  } by {
    unused_word_has_position(words, used, order[0])
    prove every position in 0..words.size {
      has_bit32(used, position) or words[position] != order[0]
    } by {
      first_word_leads_on(words, letters, at, used, position, order, likeness)
    }
  }
}

proof fn first_word_leads_on(
  words: [NameKey],
  letters: [Char],
  at: Int,
  used: u32,
  position: Int,
  order: List<NameKey>,
  likeness: Likeness,
) {
  require 0 <= position < words.size <= max_words, used < 1 << words.size
  require at == used_size(words, used), 0 <= at <= letters.size
  require spells(order, unused(words, used), letters[at..], likeness)
  require order.first() == words[position], not has_bit32(used, position)
  require order.size <= 1 << 48, every word in order { word.size <= 1 << 48 }
  claim leads_on(words, letters, at, used, position, likeness)

  (first, others, more) = (words[position], order[1..], used | (u32(1) <<% position))
  one_more_used(words, used, position)
  prove order == [first] + others
  joined_with_first(first, others)
  same_first_word(first, others, unused(words, more))
}

proof fn same_first_word(first: NameKey, a: [NameKey], b: [NameKey]) {
  require is_permutation([first] + a, [first] + b)
  claim is_permutation(a, b)
}

proof fn unused_word_has_position(words: [NameKey], used: u32, word: NameKey) {
  require unused(words, used).has(word)
  claim any position in 0..words.size { not has_bit32(used, position) and words[position] == word }
}

proof fn none_used(words: [NameKey]) { claim unused(words, 0) == words }

proof fn all_used(words: [NameKey], used: u32) {
  require words.size <= max_words, used < 1 << words.size
  claim (unused(words, used).size == 0) == (used == (1 << words.size) - 1)

  no_word_left(words, used)
  prove (every at in 0..32 { at >= words.size or has_bit32(used, at) })
    == (used == (1 << words.size) - 1) by bits
}

proof fn no_word_left(words: [NameKey], used: u32) {
  claim (unused(words, used).size == 0) == every at in 0..words.size { has_bit32(used, at) }
}

proof fn one_more_used(words: [NameKey], used: u32, position: Int) {
  require 0 <= position < words.size <= max_words, used < 1 << words.size
  require not has_bit32(used, position)

  spec more = used | (u32(1) <<% position)
  claim more < 1 << words.size
  claim used_size(words, more) == used_size(words, used) + words[position].size
  claim is_permutation([words[position]] + unused(words, more), unused(words, used))

  one_word_fewer(words, used, more, position)
  permutation_sum([words[position]] + unused(words, more), unused(words, used), word => word.size)
}

proof fn one_word_fewer(words: [NameKey], used: u32, more: u32, position: Int) {
  require position >= 0, not has_bit32(used, position)
  require every at in 0..words.size {
    has_bit32(more, at) == (has_bit32(used, at) or at == position)
  }

  claim if position < words.size {
    is_permutation([words[position]] + unused(words, more), unused(words, used))
  } else {
    unused(words, more) == unused(words, used)
  }

  if words.size > 0 {
    one_word_fewer(words[..words.size - 1], used, more, position)
  }
}

proof fn joined_with_first(first: [Char], others: [NameKey]) {
  claim joined([first] + others) == first + joined(others)
}
