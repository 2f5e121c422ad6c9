// Slow, obvious versions for the tests to compare with. They call nothing of the library's.

import unicode

// The textbook's whole table for optimal string alignment.
pub fn plain_distance(a: [Char], b: [Char]) -> Int {
  var cells = List.filled_by(a.size + 1, i => List.filled_by(b.size + 1, j => i + j))
  for i in 1..=a.size {
    for j in 1..=b.size {
      var best = cells[i - 1][j - 1] + Int(a[i - 1] != b[j - 1])
      best = min(best, min(cells[i - 1][j], cells[i][j - 1]) + 1)
      if i > 1 and j > 1 and a[i - 1] == b[j - 2] and a[i - 2] == b[j - 1] {
        best = min(best, cells[i - 2][j - 2] + 1)
      }

      cells[i][j] = best
    }
  }

  cells[a.size][b.size]
}

// Every word of at most `longest` letters from a, b and c, including the empty one.
pub fn small_words(longest: Size) -> List<List<Char>> {
  var words: List<List<Char>> = [[]], at = 0
  while words[at].size < longest {
    for letter in "abc".chars { words.push(words[at] + [letter]) }
    at += 1
  }

  words
}

pub fn is_plain_separator(letter: Char) -> Bool {
  letter == '.'
    or letter.is_space()
    or unicode.category(letter) is :dash_punctuation | :connector_punctuation
}

// What passes for each ASCII letter, in the case in which it does. These are code points, since a
// character that was mistyped in the library's table would look right there.
pub const imitations: List<(Text, Text)> = [
  ("a", "\u{251}\u{430}\u{3b1}\u{391}\u{410}"),
  ("b", "\u{185}\u{432}\u{44c}\u{3b2}\u{392}\u{412}\u{42c}"),
  ("c", "\u{1d04}\u{441}\u{421}"),
  ("d", "\u{111}\u{501}"),
  ("e", "\u{435}\u{3b5}\u{395}\u{415}"),
  ("g", "\u{261}\u{581}"),
  ("h", "\u{127}\u{4bb}\u{43d}\u{570}\u{397}\u{41d}"),
  ("i", "\u{131}\u{269}\u{456}\u{3b9}\u{399}\u{406}"),
  ("j", "\u{237}\u{458}\u{3f3}\u{37f}\u{408}"),
  ("k", "\u{138}\u{43a}\u{3ba}\u{39a}\u{41a}"),
  ("l", "1|\u{142}\u{1c0}\u{4cf}\u{4c0}"),
  ("m", "\u{43c}\u{3bc}\u{39c}\u{41c}"),
  ("n", "\u{43f}\u{3b7}\u{578}\u{39d}"),
  ("o", "0\u{f8}\u{1d0f}\u{43e}\u{3bf}\u{585}\u{39f}\u{41e}\u{555}"),
  ("p", "\u{440}\u{3c1}\u{3a1}\u{420}"),
  ("q", "\u{51b}"),
  ("r", "\u{433}"),
  ("s", "5$\u{a731}\u{455}\u{405}"),
  ("t", "\u{442}\u{3c4}\u{3a4}\u{422}"),
  ("u", "\u{1d1c}\u{3c5}\u{57d}\u{54d}"),
  ("v", "\u{1d20}\u{475}\u{3bd}\u{474}"),
  ("w", "\u{1d21}\u{51d}\u{461}\u{3c9}\u{51c}"),
  ("x", "\u{d7}\u{445}\u{3c7}\u{3a7}\u{425}"),
  ("y", "\u{443}\u{4af}\u{3b3}\u{3a5}\u{423}\u{4ae}"),
  ("z", "\u{1d22}\u{3b6}\u{396}"),
  ("", "\u{b7}\u{2d7}\u{2027}\u{2043}\u{2212}\u{2219}\u{2500}\u{2800}"),
]

// Eta, nu and upsilon, which are each in two rows.
const ambiguous = "\u{3b7}\u{3bd}\u{3c5}"

const imitated: Map<Char, Text> = Map.of_pairs(
  imitations
    .flat_map(((real, fakes)) => fakes.chars.map(fake => (unicode.fold_char(fake), real)))
    .filter(((fake, _)) => not ambiguous.chars.has(fake))
)

fn imitates(fake: Char, letter: Char) -> Bool {
  ambiguous.chars.has(fake)
    and imitations.any(
      ((real, fakes)) => real == "{letter}" and unicode.fold_simple(fakes).chars.has(fake)
    )
}

pub fn plain_look_alike(a: Str, b: Str) -> Bool {
  (left, right) = (plain_shapes(a).char_list(), plain_shapes(b).char_list())
  left.size == right.size and every at, shape in left {
    shape == right[at] or imitates(shape, right[at]) or imitates(right[at], shape)
  }
}

pub fn plain_shapes(key: Str) -> Text {
  unicode.nfkd(key).chars
    .filter(letter => unicode.category(letter) is not :nonspacing_mark)
    .filter(letter => not unicode.is_default_ignorable(letter) and not is_plain_separator(letter))
    .map(letter => unicode.fold_char(letter))
    .map(letter => imitated.get(letter) else "{letter}")
    .join("")
    .replace("i", "l")
    .replace("d", "cl")
    .replace("m", "rn")
    .replace("w", "vv")
}

pub fn plain_key(name: Str) -> Text {
  unicode.name_key(unicode.split_where(name, letter => is_plain_separator(letter)).join(""))
}

// The keys of a name's words, for names of up to 12.
pub fn plain_words(name: Str) -> List<Text> {
  // Each character with its accents, and a pattern of their kinds, such as AAAAa-0 for XMLIo_2.
  var pieces = List<Text>(), pattern = ""
  for letter in name.chars {
    if is_plain_separator(letter) or letter is '@' | '/' | ':' {
      pieces.push(" ")
      pattern.add("-")
    } else if unicode.category(letter) is :nonspacing_mark
        and pieces.find_last_where(piece => piece != " ") is some(at) {
      pieces[at].push_char(letter)
    } else {
      pieces.push("{letter}")
      pattern.add(kind_of(letter))
    }
  }

  for at in 1..pieces.size {
    edges = ["aA", "?A", "AAa", "0A", "0a", "0?", "A0", "a0", "?0"]
    if edges.any(edge => pattern[at - 1..].starts_with(edge)) { pieces[at].insert(0, " ") }
  }

  pieces.join("").words().map(word => plain_key(word))
}

fn kind_of(letter: Char) -> Str {
  if letter is '0'..='9' { return "0" }
  if unicode.is_upper(letter) { "A" } else if unicode.is_lower(letter) { "a" } else { "?" }
}
