// A key keeps its scope marks, so an accent that follows one isn't joined to its letter there. It
// still belongs to the word before it, as it does after a separator.

part of word_order

// Two names as they'd be with hyphens for their scope marks.
type Rejoined { registered: NameKey, spelling: Text, newcomer: NameKey }

// Returns none if no accent follows a scope mark, or if whole letters would fuse too, as lone
// Hangul jamo can.
fn Rejoined.of(registered: [Char], spelling: Str, newcomer: [Char]) -> Rejoined? {
  claim if result is some(names) {
    skeleton(names.registered) == skeleton(registered)
      and skeleton(names.newcomer) == skeleton(newcomer)
  }

  if not has_scoped_accent(registered) and not has_scoped_accent(newcomer) { return none }
  hyphenated =
    text_of(spelling.chars.map(letter => if is_scope_mark(letter) { '-' } else { letter }))
  (old_key, new_key) = (key_of(hyphenated), key_of(text_of(without_scope_marks(newcomer))))
  if skeleton_of(old_key) != skeleton_of(registered) { return none }
  if skeleton_of(new_key) != skeleton_of(newcomer) { return none }
  Rejoined { registered: old_key, spelling: hyphenated, newcomer: new_key }
}

fn has_scoped_accent(key: [Char]) -> Bool {
  any at in 1..key.size { is_scope_mark(key[at - 1]) and not is_visible(key[at]) }
}
