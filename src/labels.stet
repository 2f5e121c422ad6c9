// Any order of a name's words has the same letters, so the index files names under their sorted
// letters.

import ./appearance { skeleton }
import ./names { text_of }
import ./word_order {
  have_same_words, openly_have_same_words, open_words_have_same_letters,
  same_words_have_same_letters,
}

pub fn sorted_letters(key: [Char]) -> Text {
  claim has_sorted_letters(result, key)
  claim every label: Text {
    if has_sorted_letters(label, key) { label == result }
  } by {
    one_sorted_order(label, result, key)
  }

  text_of(key.sorted())
}

pub spec fn has_sorted_letters(label: Str, key: [Char]) -> Bool {
  opaque
  letters = label.chars.remaining()
  is_permutation(letters, key) and letters.sorted((a, b) => a < b)
}

// So a lookup by the newcomer's sorted letters finds every name whose words it has.
pub proof fn same_words_share_a_label(
  registered: [Char],
  spelling: Str,
  newcomer: [Char],
  label: Str,
) {
  require openly_have_same_words(registered, spelling, newcomer)
    or have_same_words(registered, spelling, newcomer, :by_shape)
  require has_sorted_letters(label, skeleton(newcomer))
  claim has_sorted_letters(label, skeleton(registered))

  open_words_have_same_letters(registered, spelling, newcomer)
  same_words_have_same_letters(registered, spelling, newcomer, :by_shape)
}

proof fn one_sorted_order(a: Str, b: Str, key: [Char]) {
  require has_sorted_letters(a, key), has_sorted_letters(b, key)
  claim a == b

  prove a.char_list() == b.char_list()

  utf8_back(a, b)
}
