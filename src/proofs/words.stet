// The terms and lemmas for the proofs about word order.

part of words

// The words whose bits aren't set.
spec fn unused(words: [NameKey], used: u32) -> [NameKey] {
  last = words.last() else return []
  earlier = unused(words[..words.size - 1], used)
  if has_bit32(used, words.size - 1) { earlier } else { earlier + [last] }
}

proof fn none_used(words: [NameKey]) { claim unused(words, 0) == words }

proof fn all_used(words: [NameKey], used: u32) {
  require words.size <= max_words, used < 1 << words.size
  claim (unused(words, used).size == 0) == (used == (1 << words.size) - 1)

  no_word_left(words, used)
  prove (every at in 0..32 { at >= words.size or has_bit32(used, at) })
    == (used == (1 << words.size) - 1) by bits
}

proof fn no_word_left(words: [NameKey], used: u32) {
  claim (unused(words, used).size == 0) == every at in 0..words.size { has_bit32(used, at) }
}

proof fn one_more_used(words: [NameKey], used: u32, position: Int) {
  require 0 <= position < words.size <= max_words, used < 1 << words.size
  require not has_bit32(used, position)

  spec more = used | (u32(1) <<% position)
  claim more < 1 << words.size
  claim is_permutation([words[position]] + unused(words, more), unused(words, used))

  set_bit_if32(used, position, true)
  one_word_fewer(words, used, more, position)
}

proof fn one_word_fewer(words: [NameKey], used: u32, more: u32, position: Int) {
  require position >= 0, not has_bit32(used, position)
  require every at in 0..words.size {
    has_bit32(more, at) == (has_bit32(used, at) or at == position)
  }

  claim if position < words.size {
    is_permutation([words[position]] + unused(words, more), unused(words, used))
  } else {
    unused(words, more) == unused(words, used)
  }

  if words.size > 0 {
    one_word_fewer(words[..words.size - 1], used, more, position)
  }
}

proof fn joined_with_first(first: [Char], others: [NameKey]) {
  claim joined([first] + others) == first + joined(others)
}

// In UTF-8, one text can only be found in another at the start of a character.
proof fn bytes_found_are_letters(letters: [Char], run: [Char], offset: Int) {
  spec text = encoded(letters)

  require run.size > 0, appears_at(text, encoded(run), offset)

  spec at = text[..offset].char_count()
  claim at + run.size <= letters.size and letters[at..at + run.size] == run

  names.encoding_reads_back(letters)
  names.encoding_reads_back(run)
  utf8_match(text, encoded(run), offset)
  utf8_chars_cut(text, offset)
  utf8_chars_size(text[..offset])
  after = text[offset + encoded(run).size..]
  prove text[offset..] == encoded(run) + after
  utf8_chars_join(encoded(run), after)
  prove every k in 0..run.size { utf8_chars(text)[at + k] == Int(run[k]) }
}
