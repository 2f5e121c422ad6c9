// Says when two spellings are the same name.

import unicode

// A name without its case or separators. Everything else in the library compares these.
pub type NameKey = List<Char>

// Hyphens, underscores, dots and spaces, with Unicode's other dashes, connectors and spaces.
pub fn is_separator(letter: Char) -> Bool {
  claim result == counts_as_separator(letter)
  claim if letter is '-' | '_' | '.' | ' ' { result }
  claim if letter is 'a'..='z' | 'A'..='Z' | '0'..='9' { not result }

  if letter is '-' | '_' | '.' or letter.is_space() { return true }
  Int(letter) > 127 and unicode.category(letter) is :dash_punctuation | :connector_punctuation
}

// Returns the name's key, which is empty if the name has nothing but separators.
pub fn key_of(name: Str) -> NameKey { normalized(folded_letters(name)) }

pub spec fn differ_only_in_case_or_separators(a: Str, b: Str) -> Bool {
  caseless(a.chars.remaining()) == caseless(b.chars.remaining())
}

spec fn caseless(letters: [Char]) -> [Char] {
  letters.filter(letter => not counts_as_separator(letter)).map(letter => unicode.fold_char(letter))
}

spec fn counts_as_separator(letter: Char) -> Bool {
  if Int(letter) < 0x80 { return letter is '-' | '_' | '.' | ' ' | '\t'..='\r' }
  Int(letter) is 0x85 | 0xa0 | 0x1680 | 0x2000..=0x200a | 0x2028 | 0x2029 | 0x202f | 0x205f | 0x3000
    or unicode.category(letter) is :dash_punctuation | :connector_punctuation
}

pub proof fn respelling_keeps_the_key(a: Str, b: Str) {
  require differ_only_in_case_or_separators(a, b)
  claim key_of(a) == key_of(b)
}

fn folded_letters(name: Str) -> List<Char> {
  claim result == caseless(name.chars.remaining())

  name.char_list()
    .filter(letter => not is_separator(letter))
    .map(letter => unicode.fold_char(letter))
}

// Settles what can't be done a character at a time: ß is ss, and é is é however it was typed.
fn normalized(letters: [Char]) -> NameKey { unicode.name_key(text_of(letters)).char_list() }

pub fn text_of(letters: [Char]) -> Text {
  claim result == encoded(letters)
  claim result.chars.remaining() == letters

  var text = ""
  for letter in letters { text.push_char(letter) }
  text
}

// The letters in UTF-8.
pub spec fn encoded(letters: [Char]) -> [u8] { letters.flat_map(letter => utf8_of(Int(letter))) }
