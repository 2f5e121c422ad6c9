// A key keeps its scope marks, so an accent that follows one isn't joined to its letter there. It
// still belongs to the word before it, as it does after a separator.

part of words

// They have the same words with no disguise, with those accents joined or as the keys stand.
pub spec fn openly_have_same_words(registered: [Char], spelling: Str, newcomer: [Char]) -> Bool {
  opaque
  have_same_words(registered, spelling, newcomer, :exact)
    or (Rejoined.of(registered, spelling, newcomer) is some(names)
      and have_same_words(names.registered, names.spelling, names.newcomer, :exact))
}

pub spec fn is_open_word_order(
  order: [NameKey],
  registered: [Char],
  spelling: Str,
  newcomer: [Char],
) -> Bool {
  opaque
  is_word_order(order, registered, spelling, newcomer, :exact)
    or (Rejoined.of(registered, spelling, newcomer) is some(names)
      and is_word_order(order, names.registered, names.spelling, names.newcomer, :exact))
}

pub fn find_open_word_order(registered: [Char], spelling: Str, newcomer: [Char]) -> List<Text>? {
  claim (result is not none) == openly_have_same_words(registered, spelling, newcomer)
  claim if result is some(order) {
    is_open_word_order(as_keys(order), registered, spelling, newcomer)
  }

  if Rejoined.of(registered, spelling, newcomer) is some(names)
      and find_word_order(names.registered, names.spelling, names.newcomer, :exact) is some(order) {
    return order
  }

  // Joining an accent can leave one end of a name too short to swap.
  find_word_order(registered, spelling, newcomer, :exact)
}

// So a lookup by the newcomer's sorted letters finds these names too.
pub proof fn open_words_share_a_label(
  registered: [Char],
  spelling: Str,
  newcomer: [Char],
  label: Str,
) {
  require openly_have_same_words(registered, spelling, newcomer),
    has_sorted_letters(label, skeleton(newcomer))
  claim has_sorted_letters(label, skeleton(registered))

  // Either pair of keys has the same skeletons.
  if have_same_words(registered, spelling, newcomer, :exact) {
    same_words_share_a_label(registered, spelling, newcomer, label, :exact)
  } else if Rejoined.of(registered, spelling, newcomer) is some(names) {
    same_words_share_a_label(names.registered, names.spelling, names.newcomer, label, :exact)
  }
}

// Two names as they'd be with hyphens for their scope marks.
type Rejoined { registered: NameKey, spelling: Text, newcomer: NameKey }

// Returns none if no accent follows a scope mark, or if whole letters would fuse too, as lone
// Hangul jamo can.
fn Rejoined.of(registered: [Char], spelling: Str, newcomer: [Char]) -> Rejoined? {
  claim if result is some(names) {
    skeleton(names.registered) == skeleton(registered)
      and skeleton(names.newcomer) == skeleton(newcomer)
  }

  if not has_scoped_accent(registered) and not has_scoped_accent(newcomer) { return none }
  hyphenated =
    text_of(spelling.chars.map(letter => if is_scope_mark(letter) { '-' } else { letter }))
  (old_key, new_key) = (key_of(hyphenated), key_of(text_of(without_scope_marks(newcomer))))
  if skeleton_of(old_key) != skeleton_of(registered) { return none }
  if skeleton_of(new_key) != skeleton_of(newcomer) { return none }
  Rejoined { registered: old_key, spelling: hyphenated, newcomer: new_key }
}

fn has_scoped_accent(key: [Char]) -> Bool {
  any at in 1..key.size { is_scope_mark(key[at - 1]) and not is_visible(key[at]) }
}
