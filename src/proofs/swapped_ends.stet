// The terms and lemmas which show that no cut is missed.

part of swapped_ends

// In UTF-8, one text can only be found in another at the start of a character.
proof fn bytes_found_are_letters(letters: [Char], run: [Char], offset: Int) {
  spec text = encoded(letters)

  require run.size > 0, appears_at(text, encoded(run), offset)

  spec at = text[..offset].char_count()
  claim at + run.size <= letters.size and letters[at..at + run.size] == run

  names.encoding_reads_back(letters)
  names.encoding_reads_back(run)
  utf8_chars_cut(text, offset)
  after = text[offset + encoded(run).size..]
  prove text[offset..] == encoded(run) + after
}

proof fn letters_are_found_as_bytes(letters: [Char], run: [Char], at: Int) {
  require 0 <= at, at + run.size <= letters.size, letters[at..at + run.size] == run
  claim appears_at(encoded(letters), encoded(run), encoded(letters[..at]).size)
}

proof fn swapped_ends_are_a_rotation(order: [NameKey], letters: [Char]) {
  require are_swapped_ends(order, letters)

  spec at = order[1].size - 2
  claim (letters[2..] + letters[..letters.size - 2])[at..at + letters.size] == joined(order)
}

// With its ends swapped at `cut`, the registered name looks like the newcomer, letter for letter.
spec fn fits_throughout(registered: [Char], cut: Int, newcomer: [Char]) -> Bool {
  0 <= cut <= registered.size
    and Likeness.by_shape.equates_all(registered[cut..] + registered[..cut], newcomer)
}

proof fn swapped_ends_fit(order: [NameKey], registered: [Char], newcomer: [Char]) {
  require are_swapped_ends(order, registered),
    Likeness.by_shape.equates_all(joined(order), newcomer)
  claim fits_throughout(registered, order[1].size, newcomer)
}
