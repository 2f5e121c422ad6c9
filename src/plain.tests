// Slow, obvious versions for the tests to compare with. They call nothing of the library's.

import unicode

// The textbook's whole table for optimal string alignment.
pub fn plain_distance(a: [Char], b: [Char]) -> Int { plain_distance_by(a, b, (x, y) => x == y) }

pub fn plain_distance_by(a: [Char], b: [Char], is_equal: fn(Char, Char) -> Bool) -> Int {
  var cells = List.filled_by(a.size + 1, i => List.filled_by(b.size + 1, j => i + j))
  for i in 1..=a.size {
    for j in 1..=b.size {
      var best = cells[i - 1][j - 1] + Int(not is_equal(a[i - 1], b[j - 1]))
      best = min(best, min(cells[i - 1][j], cells[i][j - 1]) + 1)
      if i > 1 and j > 1 and is_equal(a[i - 1], b[j - 2]) and is_equal(a[i - 2], b[j - 1]) {
        best = min(best, cells[i - 2][j - 2] + 1)
      }

      cells[i][j] = best
    }
  }

  cells[a.size][b.size]
}

// Every word of at most `longest` letters from the alphabet, including the empty one.
pub fn small_words(longest: Size, alphabet: Str = "abc") -> List<List<Char>> {
  var words: List<List<Char>> = [[]], at = 0
  while words[at].size < longest {
    for letter in alphabet.chars { words.push(words[at] + [letter]) }
    at += 1
  }

  words
}

pub fn is_plain_separator(letter: Char) -> Bool {
  letter == '.'
    or letter.is_space()
    or unicode.category(letter) is :dash_punctuation | :connector_punctuation
}

// What passes for each ASCII letter, in the case in which it does. These are code points, since a
// character that was mistyped in the library's table would look right there.
pub const imitations: List<(Text, Text)> = [
  ("a", "\u{251}\u{430}\u{3b1}\u{391}\u{410}"),
  ("b", "\u{185}\u{432}\u{44c}\u{3b2}\u{392}\u{412}\u{42c}"),
  ("c", "\u{1d04}\u{441}\u{421}"),
  ("d", "\u{111}\u{501}"),
  ("e", "\u{435}\u{3b5}\u{395}\u{415}"),
  ("g", "\u{261}\u{581}"),
  ("h", "\u{127}\u{4bb}\u{43d}\u{570}\u{397}\u{41d}"),
  ("i", "\u{131}\u{269}\u{456}\u{3b9}\u{399}\u{406}"),
  ("j", "\u{237}\u{458}\u{3f3}\u{37f}\u{408}"),
  ("k", "\u{138}\u{43a}\u{3ba}\u{39a}\u{41a}"),
  ("l", "1|\u{142}\u{1c0}\u{4cf}\u{4c0}"),
  ("m", "\u{43c}\u{3bc}\u{39c}\u{41c}"),
  ("n", "\u{43f}\u{3b7}\u{578}\u{39d}"),
  ("o", "0\u{f8}\u{1d0f}\u{43e}\u{3bf}\u{585}\u{39f}\u{41e}\u{555}"),
  ("p", "\u{440}\u{3c1}\u{3a1}\u{420}"),
  ("q", "\u{51b}"),
  ("r", "\u{433}"),
  ("s", "5$\u{a731}\u{455}\u{405}"),
  ("t", "\u{442}\u{3c4}\u{3a4}\u{422}"),
  ("u", "\u{1d1c}\u{3c5}\u{57d}\u{54d}"),
  ("v", "\u{1d20}\u{475}\u{3bd}\u{474}"),
  ("w", "\u{1d21}\u{51d}\u{461}\u{3c9}\u{51c}"),
  ("x", "\u{d7}\u{445}\u{3c7}\u{3a7}\u{425}"),
  ("y", "\u{443}\u{4af}\u{3b3}\u{3a5}\u{423}\u{4ae}"),
  ("z", "\u{1d22}\u{3b6}\u{396}"),
  ("", "\u{b7}\u{2d7}\u{2027}\u{2043}\u{2212}\u{2219}\u{2500}\u{2800}"),
  // The other letters and digits below U+10000 that Unicode lists as confusable with ASCII ones
  // (UTS 39), as rustc's `confusable_idents` lint reports them. Those that decompose to one of
  // these or to ASCII are left out, as is the long s, which it lists under f but is a case of s.
  ("2", "\u{1a7}\u{3e8}\u{14bf}\u{a644}\u{a6ef}\u{a75a}"),
  ("3", "\u{1b7}\u{21c}\u{417}\u{4e0}\u{2ccc}\u{a76a}\u{a7ab}"),
  ("4", "\u{13ce}"),
  ("5", "\u{1bc}"),
  ("6", "\u{431}\u{13ee}\u{2cd2}"),
  ("8", "\u{222}\u{223}\u{9ea}\u{a6a}\u{b03}"),
  ("9", "\u{9ed}\u{a67}\u{b68}\u{d6d}\u{2cca}\u{a76e}"),
  ("a", "\u{13aa}\u{15c5}\u{a4ee}"),
  ("b", "\u{13cf}\u{13f4}\u{1472}\u{15af}\u{15f7}\u{a4d0}\u{a7b4}"),
  ("c", "\u{3f2}\u{3f9}\u{13df}\u{2ca4}\u{2ca5}\u{a4da}\u{abaf}"),
  ("d", "\u{13a0}\u{13e7}\u{146f}\u{15de}\u{15ea}\u{a4d2}\u{a4d3}"),
  ("e", "\u{4bd}\u{13ac}\u{212e}\u{2d39}\u{a4f0}\u{ab32}"),
  ("f", "\u{3dc}\u{584}\u{15b4}\u{1e9d}\u{a4dd}\u{a798}\u{a799}\u{ab35}"),
  ("g", "\u{18d}\u{50c}\u{13c0}\u{13f3}\u{1d83}\u{a4d6}"),
  ("h", "\u{13bb}\u{13c2}\u{157c}\u{2c8e}\u{a4e7}"),
  ("i", "\u{26a}\u{13a5}\u{a647}\u{ab75}"),
  ("j", "\u{13ab}\u{148d}\u{a4d9}\u{a7b2}"),
  ("k", "\u{13e6}\u{16d5}\u{2c94}\u{a4d7}"),
  ("l", "\u{5d5}\u{5df}\u{627}\u{661}\u{6f1}\u{7ca}\u{13de}\u{14aa}\u{16c1}\u{2c92}\u{2cd0}"),
  ("l", "\u{2d4f}\u{a4e1}\u{a4f2}"),
  ("m", "\u{3fa}\u{13b7}\u{15f0}\u{16d6}\u{2c98}\u{a4df}"),
  ("n", "\u{57c}\u{2c9a}\u{a4e0}"),
  ("o", "\u{3c3}\u{5e1}\u{647}\u{665}\u{6be}\u{6c1}\u{6d5}\u{6f5}\u{7c0}\u{966}\u{9e6}"),
  ("o", "\u{a66}\u{ae6}\u{b20}\u{b66}\u{be6}\u{c02}\u{c66}\u{c82}\u{ce6}\u{d02}\u{d20}"),
  ("o", "\u{d66}\u{d82}\u{e50}\u{ed0}\u{101d}\u{1040}\u{10ff}\u{12d0}\u{1d11}\u{2c9e}\u{2c9f}"),
  ("o", "\u{2d54}\u{3007}\u{a4f3}\u{ab3d}"),
  ("p", "\u{13e2}\u{146d}\u{2ca2}\u{2ca3}\u{a4d1}"),
  ("q", "\u{563}\u{566}\u{2d55}"),
  ("r", "\u{1a6}\u{13a1}\u{13d2}\u{1587}\u{1d26}\u{2c85}\u{a4e3}\u{ab47}\u{ab48}\u{ab81}"),
  ("s", "\u{1bd}\u{54f}\u{13d5}\u{13da}\u{a4e2}\u{abaa}"),
  ("t", "\u{13a2}\u{2ca6}\u{a4d4}"),
  ("u", "\u{28b}\u{1200}\u{144c}\u{a4f4}\u{a79f}\u{ab4e}\u{ab52}"),
  ("v", "\u{5d8}\u{667}\u{6f7}\u{13d9}\u{142f}\u{2d38}\u{a4e6}\u{a6df}\u{aba9}"),
  ("w", "\u{26f}\u{561}\u{13b3}\u{13d4}\u{a4ea}\u{ab83}"),
  ("x", "\u{1541}\u{157d}\u{16b7}\u{2cac}\u{2d5d}\u{a4eb}\u{a7b3}"),
  ("y", "\u{263}\u{28f}\u{10e7}\u{13a9}\u{13bd}\u{1d8c}\u{1eff}\u{2ca8}\u{a4ec}\u{ab5a}"),
  ("z", "\u{13c3}\u{a4dc}\u{ab93}"),
  ("aa", "\u{a732}\u{a733}"),
  ("ae", "\u{c6}\u{e6}\u{4d4}\u{4d5}"),
  ("ao", "\u{a734}\u{a735}"),
  ("au", "\u{a736}\u{a737}"),
  ("av", "\u{a738}\u{a739}\u{a73a}\u{a73b}"),
  ("ay", "\u{a73c}\u{a73d}"),
  ("bl", "\u{42b}"),
  ("dz", "\u{2a3}"),
  ("ll", "\u{1c1}\u{5f0}"),
  ("lo", "\u{42e}"),
  ("ls", "\u{2aa}"),
  ("lz", "\u{2ab}"),
  ("oe", "\u{152}\u{153}"),
  ("oo", "\u{a698}\u{a699}\u{a74e}\u{a74f}"),
  ("tf", "\u{a777}"),
  ("t3", "\u{a728}"),
  ("ts", "\u{2a6}"),
  ("ue", "\u{1d6b}"),
  ("uo", "\u{ab63}"),
  // Those above U+FFFF, numerals included, as ICU's spoof checker gives them. Four letters of
  // Warang Citi pass for something else in their other case, which is left out: U+118A4 for Y,
  // U+118BC for T, U+118C6 for 7 and U+118D5 for 6.
  ("3", "\u{118ca}\u{16f3b}"),
  ("4", "\u{118af}"),
  ("7", "\u{104d2}"),
  ("8", "\u{1031a}\u{1e8cb}"),
  ("9", "\u{118ac}\u{118cc}\u{118d6}"),
  ("a", "\u{102a0}\u{16f40}"),
  ("b", "\u{10282}\u{102a1}\u{10301}"),
  ("c", "\u{102a2}\u{10302}\u{10415}\u{1043d}\u{1051c}\u{118e9}\u{118f2}"),
  ("e", "\u{10286}\u{118a6}\u{118ae}"),
  ("f", "\u{10287}\u{102a5}\u{10525}\u{118a2}\u{118c2}"),
  ("h", "\u{102cf}"),
  ("i", "\u{118c3}"),
  ("k", "\u{10518}"),
  ("l", "\u{1028a}\u{10309}\u{10320}\u{1041b}\u{10526}\u{118a3}\u{118b2}\u{16f16}\u{16f28}"),
  ("l", "\u{1e8c7}"),
  ("m", "\u{102b0}\u{10311}\u{11700}\u{118e3}"),
  ("n", "\u{10513}"),
  ("o", "\u{10292}\u{102ab}\u{10404}\u{1042c}\u{104c2}\u{104ea}\u{10516}\u{114d0}\u{118b5}"),
  ("o", "\u{118c8}\u{118d7}\u{118e0}"),
  ("p", "\u{10295}"),
  ("r", "\u{104b4}\u{16f35}"),
  ("s", "\u{10296}\u{10420}\u{10448}\u{118bb}\u{118c1}\u{16f3a}"),
  ("t", "\u{10297}\u{102b1}\u{10315}\u{16f0a}"),
  ("u", "\u{104ce}\u{104f6}\u{118b8}\u{118d8}\u{16f42}"),
  ("v", "\u{1051d}\u{11706}\u{118a0}\u{118c0}\u{16f08}"),
  ("w", "\u{1170a}\u{1170e}\u{1170f}\u{118e6}\u{118ef}"),
  ("x", "\u{10290}\u{102b4}\u{10317}\u{10322}\u{10527}\u{118ec}"),
  ("y", "\u{102b2}\u{118dc}\u{16f43}"),
  ("z", "\u{102f5}\u{118a9}\u{118c4}\u{118e5}"),
]

// Eta, nu and upsilon, which are each in two rows.
const ambiguous = "\u{3b7}\u{3bd}\u{3c5}"

const imitated: Map<Char, Text> = Map.of_pairs(
  imitations
    .flat_map(((real, fakes)) => fakes.chars.map(fake => (unicode.fold_char(fake), real)))
    .filter(((fake, _)) => not ambiguous.chars.has(fake))
)

fn imitates(fake: Char, letter: Char) -> Bool {
  ambiguous.chars.has(fake)
    and imitations.any(
      ((real, fakes)) => real == "{letter}" and unicode.fold_simple(fakes).chars.has(fake)
    )
}

pub fn plain_look_alike(a: Str, b: Str) -> Bool {
  (left, right) = (plain_shapes(a).char_list(), plain_shapes(b).char_list())
  left.size == right.size and every at, shape in left {
    shape == right[at] or imitates(shape, right[at]) or imitates(right[at], shape)
  }
}

pub fn plain_letters_alike(a: Char, b: Char) -> Bool { a == b or plain_look_alike("{a}", "{b}") }

pub fn plain_visible(key: Str) -> List<Char> {
  key.chars.filter(letter => not plain_shapes("{letter}").is_empty())
}

pub fn plain_shapes(key: Str) -> Text {
  // The lunate sigma would decompose to a plain one.
  unicode.nfkd(key.replace("\u{3f2}", "c")).chars
    .filter(letter => unicode.category(letter).label is not "Mn" | "Me" | "Cc" | "Cf")
    .filter(letter => not unicode.is_default_ignorable(letter) and not is_plain_separator(letter))
    .map(letter => unicode.fold_char(letter))
    .map(letter => imitated.get(letter) else "{letter}")
    .join("")
    .replace("i", "l")
    .replace("d", "cl")
    .replace("m", "rn")
    .replace("w", "vv")
}

pub fn plain_key(name: Str) -> Text {
  unicode.name_key(unicode.split_where(name, letter => is_plain_separator(letter)).join(""))
}

// The keys of a name's words, for names of up to 12.
pub fn plain_words(name: Str) -> List<Text> {
  // Each character with its accents, and a pattern of their kinds, such as AAAAa-0 for XMLIo_2.
  var pieces = List<Text>(), pattern = ""
  for letter in name.chars {
    if is_plain_separator(letter) or letter is '@' | '/' | ':' {
      pieces.push(" ")
      pattern.add("-")
    } else if unicode.category(letter) is :nonspacing_mark
        and pieces.find_last_where(piece => piece != " ") is some(at) {
      pieces[at].push_char(letter)
    } else {
      pieces.push("{letter}")
      pattern.add(kind_of(letter))
    }
  }

  for at in 1..pieces.size {
    edges = ["aA", "?A", "AAa", "0A", "0a", "0?", "A0", "a0", "?0"]
    if edges.any(edge => pattern[at - 1..].starts_with(edge)) { pieces[at].insert(0, " ") }
  }

  pieces.join("").words().map(word => plain_key(word))
}

fn kind_of(letter: Char) -> Str {
  if letter is '0'..='9' { return "0" }
  if unicode.is_upper(letter) { "A" } else if unicode.is_lower(letter) { "a" } else { "?" }
}

pub fn direction_controls() -> List<Char> {
  ranges = unicode.property_ranges("Bidi_Control") else panic("it's one of Unicode's properties")
  var controls = List<Char>()
  for at in 0..ranges.size by 2 {
    for code in ranges[at]..=ranges[at + 1] { controls.push(Char(u32(code))) }
  }

  controls
}

// Some character would join the next one that's visible.
fn has_plain_split_letter(key: [Char]) -> Bool {
  is_visible = key.map(letter => not plain_visible("{letter}").is_empty())
  any first in 0..key.size {
    is_visible[first + 1..].find(true) is some(gap)
      and plain_key("{key[first]}{key[first + 1 + gap]}").char_count() == 1
  }
}

pub fn is_plainly_acceptable(name: Str) -> Bool {
  key = plain_key(name).char_list()
  1 <= key.size <= 256
    and not direction_controls().any(control => name.chars.has(control))
    and not has_plain_split_letter(key)
}
