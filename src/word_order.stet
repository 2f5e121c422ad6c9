// Finds a registered name's words in a newcomer, in any order.
//
// The newcomer is never split at its own separators. If it were, `parserjson` would get past
// `json-parser`, and its owner would then hold `parser-json`, which is the same name.

part scoped_accents, proofs/word_order

import ./appearance {
  bare, bare_is_unscoped, counts_as_bare, is_scope_mark, is_visible, skeleton, skeleton_of,
  stand_in, stand_ins, unscoped, without_scope_marks,
}
import ./arrangement { find_arrangement }
import ./likeness { Likeness }
import ./names { NameKey, key_of, text_of }
import ./swapped_ends { are_swapped_ends, find_swapped_ends }
import ./words { as_keys, as_texts, joined, letters_to_arrange, to_arrange, words_to_find }

// Every `SameWords` match starts here. It's `find_word_order` with no disguise, which also tries
// the two names with any accent that follows a scope mark joined to its letter.
pub fn find_open_word_order(registered: [Char], spelling: Str, newcomer: [Char]) -> List<Text>? {
  claim (result is not none) == openly_have_same_words(registered, spelling, newcomer)
  claim if result is some(order) {
    is_open_word_order(as_keys(order), registered, spelling, newcomer)
  }

  if Rejoined.of(registered, spelling, newcomer) is some(names)
      and find_word_order(names.registered, names.spelling, names.newcomer, :exact) is some(order) {
    return order
  }

  // Joining an accent can leave one end of a name too short to swap.
  find_word_order(registered, spelling, newcomer, :exact)
}

// Returns the registered name's words in the order that the newcomer has them, or none unless it
// has just those words. `spelling` is that name as it was written.
pub fn find_word_order(
  registered: [Char],
  spelling: Str,
  newcomer: [Char],
  likeness: Likeness,
) -> List<Text>? {
  claim if result is some(order) {
    is_word_order(as_keys(order), registered, spelling, newcomer, likeness)
  }

  claim (result is not none) == have_same_words(registered, spelling, newcomer, likeness)

  proof same_words_have_same_letters(registered, spelling, newcomer, likeness)
  (old_letters, new_letters) =
    (letters_to_arrange(registered, likeness), letters_to_arrange(newcomer, likeness))
  if old_letters.size != new_letters.size { return none }
  words = words_to_find(registered, spelling, likeness)
  prepared = likeness.prepare(new_letters)
  order = find_arrangement(words, prepared, likeness)
    else try find_swapped_ends(likeness.prepare(old_letters), prepared, likeness)
  as_texts(order)
}

// They have the same words with no disguise, as the keys stand or once they're rejoined.
pub spec fn openly_have_same_words(registered: [Char], spelling: Str, newcomer: [Char]) -> Bool {
  opaque
  have_same_words(registered, spelling, newcomer, :exact)
    or (Rejoined.of(registered, spelling, newcomer) is some(names)
      and have_same_words(names.registered, names.spelling, names.newcomer, :exact))
}

pub spec fn is_open_word_order(
  order: [NameKey],
  registered: [Char],
  spelling: Str,
  newcomer: [Char],
) -> Bool {
  opaque
  is_word_order(order, registered, spelling, newcomer, :exact)
    or (Rejoined.of(registered, spelling, newcomer) is some(names)
      and is_word_order(order, names.registered, names.spelling, names.newcomer, :exact))
}

// The newcomer is `order`, which is all of the registered name's words, or its two ends swapped.
// Where one word ends and the next starts is up to `words_of`, and that's only tested.
pub spec fn is_word_order(
  order: [NameKey],
  registered: [Char],
  spelling: Str,
  newcomer: [Char],
  likeness: Likeness,
) -> Bool {
  (words, letters) =
    (words_to_find(registered, spelling, likeness), to_arrange(registered, likeness))
  has_every_word = joined(words) == letters and is_permutation(order, words)
  likeness.equates_all(joined(order), to_arrange(newcomer, likeness))
    and (has_every_word or are_swapped_ends(order, letters))
}

pub spec fn have_same_words(
  registered: [Char],
  spelling: Str,
  newcomer: [Char],
  likeness: Likeness,
) -> Bool {
  opaque
  any order: List<NameKey> {
    is_word_order(order, registered, spelling, newcomer, likeness)
  }
}
