// Cuts a registered name into its words.

import unicode
import ./appearance {
  bare, bare_is_unscoped, bare_letters, is_scope_mark, unscoped, without_scope_marks,
}
import ./likeness { Likeness }
import ./names { NameKey, is_separator, key_of, text_of }

// Putting n words in order can take 2^n steps, and anyone can register a name. So from this word
// on, the rest of a name moves as one.
pub const max_words = 12

// `spelling` is the name as it was written, which shows where its words are.
pub fn words_to_find(key: [Char], spelling: Str, likeness: Likeness) -> List<NameKey> {
  claim joined(result) == to_arrange(key, likeness)
  claim result.size <= max_words and result.all(word => word.size > 0)

  words = words_of(key, spelling)
  proof bare_is_unscoped(key)
  if likeness is :exact { words } else { bare_words(words) }
}

// The letters that a name's words are made of. A search by shape only has the bare ones.
pub spec fn to_arrange(key: [Char], likeness: Likeness) -> [Char] {
  if likeness is :exact { unscoped(key) } else { bare(key) }
}

pub fn letters_to_arrange(key: [Char], likeness: Likeness) -> List<Char> {
  claim result == to_arrange(key, likeness)

  if likeness is :exact { without_scope_marks(key) } else { bare_letters(key) }
}

pub spec fn joined(words: [NameKey]) -> [Char] { words.flat_map(word => word) }

pub spec fn as_keys(words: [Text]) -> [NameKey] { words.map(word => word.chars.remaining()) }

pub fn as_texts(words: [NameKey]) -> List<Text> {
  claim as_keys(result) == words

  words.map(word => text_of(word))
}

// Returns the same words without what's overlooked in them. Some may have had nothing else.
fn bare_words(words: [NameKey]) -> List<NameKey> {
  claim result == words.map(word => bare(word)).filter(word => word.size > 0)
  claim joined(result) == bare(joined(words))

  words.map(word => bare_letters(word)).filter(word => word.size > 0)
}

// The words are cut from the whole name's key. Their own keys needn't add up to that one, since an
// accent after a separator joins the letter before it.
fn words_of(key: [Char], spelling: Str) -> List<NameKey> {
  claim joined(result) == unscoped(key)
  claim result.size <= max_words and result.all(word => word.size > 0)

  letters = without_scope_marks(key)
  var words = List<NameKey>(), start: Size = 0
  for offset in later_word_starts(spelling).first_items(max_words - 1) {
    invariant start <= letters.size and joined(words) == letters[..start]

    end = without_scope_marks(key_of(spelling[..offset])).size
    if start < end < letters.size {
      words.push(letters[start..end])
      start = end
    }
  }

  if start < letters.size { words.push(letters[start..]) }
  words
}

// Returns the byte offset of each word but the first.
fn later_word_starts(name: Str) -> List<Int> {
  // An accent that's typed on its own has no case, and would seem to end a run of capitals.
  letters = unicode.char_indices(name)
    .filter(((_, letter)) => unicode.category(letter) is not :nonspacing_mark)
  var starts = List<Int>()
  first = letters.find_where(((_, letter)) => not is_gap(letter)) else return starts
  for at in first + 1..letters.size {
    (offset, letter) = letters[at]
    if not is_gap(letter) and starts_word(letters[at - 1].1, letter, letters.get(at + 1)?.1) {
      starts.push(offset)
    }
  }

  starts
}

fn is_gap(letter: Char) -> Bool { is_separator(letter) or is_scope_mark(letter) }

// A word starts after a gap, at either edge of a number, and at the P of `xmlParser` or
// `XMLParser`.
fn starts_word(previous: Char, letter: Char, next: Char?) -> Bool {
  if is_gap(previous) or previous.is_digit() != letter.is_digit() { return true }
  is_before_lower = next is some(following) and unicode.is_lower(following)
  unicode.is_upper(letter) and (not unicode.is_upper(previous) or is_before_lower)
}
