// Finds a registered name's words in a newcomer, in any order.
//
// The newcomer is never split at its own separators. If it were, `parserjson` would get past
// `json-parser`, and its owner would then hold `parser-json`, which is the same name.

import unicode
import ./names { NameKey, is_separator, key_of, text_of }

// Putting n words in order can take 2^n steps, and anyone can register a name. So from this word
// on, the rest of a name moves as one.
const max_words = 12

// Moving one letter to the other end is a slip, and not a change in the order of words.
const min_part_size = 2

// Any order of a name's words has the same letters, so names are indexed by those.
pub fn sorted_letters(key: [Char]) -> Text { text_of(without_scope_marks(key).sorted()) }

// Returns the words of `name` in the order that the newcomer has them, or none unless it has just
// those words.
pub fn find_word_order(name: Str, newcomer: [Char]) -> List<Text>? {
  (registered, letters) = (letters_of(name), without_scope_marks(newcomer))
  if registered.size != letters.size { return none }
  var dead_ends = Set<u32>()
  arrange(words_of(name), letters, 0, edit dead_ends) else swapped_parts(registered, letters)
}

// These divide words too, so that `babel-core` has the words of `@babel/core`.
fn is_scope_mark(letter: Char) -> Bool { letter is '@' | '/' | ':' }

fn without_scope_marks(key: [Char]) -> List<Char> {
  key.filter(letter => not is_scope_mark(letter))
}

fn letters_of(name: Str) -> List<Char> { without_scope_marks(key_of(name)) }

// The words are cut from the whole name's key. Their own keys needn't add up to that one, since an
// accent after a separator joins the letter before it.
fn words_of(name: Str) -> List<NameKey> {
  letters = letters_of(name)
  var words = List<NameKey>(), start: Size = 0
  for offset in later_word_starts(name).first_items(max_words - 1) {
    end = letters_of(name[..offset]).size
    if start < end < letters.size {
      words.push(letters[start..end])
      start = end
    }
  }

  if start < letters.size { words.push(letters[start..]) }
  words
}

// Returns the byte offset of each word but the first.
fn later_word_starts(name: Str) -> List<Int> {
  // An accent that's typed on its own has no case, and would seem to end a run of capitals.
  letters = unicode.char_indices(name)
    .filter(((_, letter)) => unicode.category(letter) is not :nonspacing_mark)
  var starts = List<Int>()
  first = letters.find_where(((_, letter)) => not is_gap(letter)) else return starts
  for at in first + 1..letters.size {
    (offset, letter) = letters[at]
    if not is_gap(letter) and starts_word(letters[at - 1].1, letter, letters.get(at + 1)?.1) {
      starts.push(offset)
    }
  }

  starts
}

fn is_gap(letter: Char) -> Bool { is_separator(letter) or is_scope_mark(letter) }

// A word starts after a gap, at either edge of a number, and at the P of `xmlParser` or
// `XMLParser`.
fn starts_word(previous: Char, letter: Char, next: Char?) -> Bool {
  if is_gap(previous) or previous.is_digit() != letter.is_digit() { return true }
  is_before_lower = next is some(following) and unicode.is_lower(following)
  unicode.is_upper(letter) and (not unicode.is_upper(previous) or is_before_lower)
}

// Spells `rest` with all the words that aren't used yet. `used` has a bit for each word, and
// `dead_ends` has the values of it that have led nowhere.
fn arrange(words: [NameKey], rest: [Char], used: u32, edit dead_ends: Set<u32>) -> List<Text>? {
  if used == (u32(1) << words.size) - 1 and rest.is_empty() { return [] }
  if dead_ends.has(used) { return none }
  for position, word in words {
    bit = u32(1) << position
    if used & bit != 0 or rest.first_items(word.size) != word { continue }
    var order = arrange(words, rest[word.size..], used | bit, edit dead_ends) else continue
    order.insert(0, text_of(word))
    return order
  }

  dead_ends.add(used)
  none
}

// A name such as `pyyaml` doesn't show where its words meet, so it may be cut in two anywhere.
fn swapped_parts(registered: [Char], newcomer: [Char]) -> List<Text>? {
  size = registered.size
  if newcomer.size != size or size < 2 * min_part_size { return none }
  rotations = text_of(registered[min_part_size..]) + text_of(registered[..size - min_part_size])
  offset = try rotations.find_bytes(text_of(newcomer))
  cut = min_part_size + rotations[..offset].char_count()
  [text_of(registered[cut..]), text_of(registered[..cut])]
}
