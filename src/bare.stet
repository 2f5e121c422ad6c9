// A key's bare letters are those that are left without its invisible characters and scope marks. A
// `Disguised` or `Padded` match compares just those.

part of appearance

// It isn't one of the invisible characters or accents that `look_alike` overlooks.
pub spec fn is_seen(letter: Char) -> Bool { seen_as(letter).size > 0 }

pub fn is_visible(letter: Char) -> Bool {
  claim result == is_seen(letter)

  is_printable_ascii(letter) or shape_size(letter) > 0
}

// These divide words too, so that `babel-core` has the words of `@babel/core`.
pub fn is_scope_mark(letter: Char) -> Bool { letter is '@' | '/' | ':' }

pub spec fn unscoped(key: [Char]) -> [Char] { key.filter(letter => letter is not '@' | '/' | ':') }

pub fn without_scope_marks(key: [Char]) -> List<Char> {
  claim result == unscoped(key)

  key.filter(letter => not is_scope_mark(letter))
}

// The letters that can be seen, apart from the scope marks and whatever looks like one.
pub spec fn bare(key: [Char]) -> [Char] { key.filter(letter => counts_as_bare(letter)) }

pub spec fn counts_as_bare(letter: Char) -> Bool {
  is_seen(letter)
    and not (look_alike([letter], ['@'])
      or look_alike([letter], ['/'])
      or look_alike([letter], [':']))
}

pub fn is_bare(letter: Char) -> Bool {
  claim result == counts_as_bare(letter)

  if is_printable_ascii(letter) { return not is_scope_mark(letter) }
  shape = appearance_of([letter])
  shape.size > 1 or (shape.size == 1 and not is_scope_mark(shape[0]))
}

pub fn bare_letters(key: [Char]) -> List<Char> {
  claim result == bare(key)

  key.filter(letter => is_bare(letter))
}
