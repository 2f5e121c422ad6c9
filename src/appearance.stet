// Simplifies a key to the shapes of its letters, so that names which look alike become equal.

part bare, glyphs, shapes, skeleton, proofs/appearance

import unicode
import ./names { encoded, is_separator, text_of }

// A place where two names look alike but have different characters. `at` is a position in the
// registered name's canonical form, counted in characters from 0. One side is empty where the other
// has only an invisible character or a mark.
pub data Substitution { at: Size, registered: Text, newcomer: Text }

pub spec fn look_alike(a: [Char], b: [Char]) -> Bool { are_alike(shapes(a), shapes(b)) }

spec fn are_alike(a: [Char], b: [Char]) -> Bool {
  a.size == b.size and every at in 0..a.size {
    a[at] == b[at] or may_be_read_as(a[at], b[at]) or may_be_read_as(b[at], a[at])
  }
}

// Eta, nu and upsilon.
spec fn may_be_read_as(shape: Char, letter: Char) -> Bool {
  (Int(shape), letter) is (0x3b7, 'n' | 'h') | (0x3bd, 'v' | 'n') | (0x3c5, 'u' | 'y')
}

spec fn shapes(key: [Char]) -> [Char] { key.flat_map(letter => seen_as(letter)) }

// Outside ASCII this takes the code's word, which the tests check for every character.
spec fn seen_as(letter: Char) -> [Char] {
  opaque
  match letter {
    '0' => ['o']
    '1' | 'i' | '|' => ['l']
    '5' | '$' => ['s']
    'd' => ['c', 'l']
    'm' => ['r', 'n']
    'w' => ['v', 'v']
    '\0'..='\u{1f}' | '\u{7f}' => []
    _ if Int(letter) < 0x80 => [letter]
    else => shape_outside_ascii(letter) else []
  }
}

pub spec fn outline(key: [Char]) -> [u8] { encoded(shapes(key).map(shape => blurred(shape))) }

// Names are indexed by this. Those that look alike have the same one, and so do a few that don't.
pub fn outline_of(key: [Char]) -> Text {
  claim result == outline(key)

  text_of(appearance_of(key).map(shape => blurred(shape)))
}

pub proof fn lookalikes_share_an_outline(a: [Char], b: [Char]) {
  require look_alike(a, b)
  claim outline(a) == outline(b)

  prove shapes(a).map(shape => blurred(shape)) == shapes(b).map(shape => blurred(shape))
}

// Gives one value to all the shapes that `passes_for` links.
fn blurred(shape: Char) -> Char {
  if shape is 'η' | 'ν' | 'h' | 'v' { 'n' } else if shape is 'υ' | 'y' { 'u' } else { shape }
}

// These Greek letters look like one letter when they're small, and another as capitals. A key has
// no case, so they keep shapes of their own, which pass for both.
table passes_for(shape: Char, other: Char) -> Bool {
  'η' | 'n' or 'h' => true
  'ν' | 'v' or 'n' => true
  'υ' | 'u' or 'y' => true
  _   | _          => false
}

fn have_one_appearance(a: [Char], b: [Char]) -> Bool {
  claim result == look_alike(a, b)

  are_alike_shapes(appearance_of(a), appearance_of(b))
}

inline fn are_alike_shapes(left: [Char], right: [Char]) -> Bool {
  claim result == are_alike(left, right)

  left.size == right.size and every at in 0..left.size {
    left[at] == right[at] or passes_for(left[at], right[at]) or passes_for(right[at], left[at])
  }
}

pub fn letters_look_alike(a: Char, b: Char) -> Bool {
  claim result == look_alike([a], [b])

  // Most names are in ASCII, where this needs no lists.
  if is_printable_ascii(a) and is_printable_ascii(b) { return ascii_twin(a) == ascii_twin(b) }
  have_one_appearance([a], [b])
}

fn is_printable_ascii(letter: Char) -> Bool { letter is ' '..='~' }

// One of the ASCII characters that look like this one, and the same one for each of them.
fn ascii_twin(letter: Char) -> Char {
  match letter {
    '0' => 'o'
    '1' | 'i' | '|' => 'l'
    '5' | '$' => 's'
    else => letter
  }
}

fn appearance_of(key: [Char]) -> List<Char> {
  claim result == shapes(key)

  var appearance = List<Char>()
  for letter in key { add_shape(edit appearance, letter) }
  appearance
}

fn add_shape(edit appearance: List<Char>, letter: Char) {
  claim appearance == old appearance + seen_as(letter)

  shape = shape_outside_ascii(letter) else return add_plain_shape(edit appearance, letter)
  appearance.extend(shape)
}

fn shape_outside_ascii(letter: Char) -> List<Char>? {
  claim (result is none) == (Int(letter) <= 127)

  if Int(letter) <= 127 { return none }

  // This comes first, since a letter may not look like what it decomposes to, as ϲ does to ς.
  if shape_of(letter) is some(listed) { return listed.char_list() }

  // This takes accents off, and undoes ligatures and wide, circled or mathematical letters.
  var shape = List<Char>()
  for piece in unicode.nfkd("{letter}").chars {
    if not is_overlooked(piece) { add_plain_shape(edit shape, unicode.fold_char(piece)) }
  }

  shape
}

fn add_plain_shape(edit appearance: List<Char>, letter: Char) {
  shape = shape_of(letter) else return appearance.push(letter)
  appearance.extend(shape.char_list())
}

// Signs that could pass for a hyphen, a dot or a space, though Unicode doesn't class them so.
const false_separators = "\u{b7}\u{2d7}\u{2027}\u{2043}\u{2212}\u{2219}\u{2500}\u{2800}".char_list()

fn is_overlooked(letter: Char) -> Bool {
  unicode.category(letter) is :nonspacing_mark | :enclosing_mark | :control | :format
    or unicode.is_default_ignorable(letter)
    or is_separator(letter)
    or false_separators.has(letter)
}

// The substitutions run from left to right, each has the characters that are at its place in the
// two keys, and the keys are the same everywhere else.
pub spec fn are_all_differences(
  substitutions: [Substitution],
  registered: [Char],
  newcomer: [Char],
) -> Bool {
  decreases substitutions.size

  last = substitutions.last() else return registered == newcomer
  (before, after) = (last.registered.chars.remaining(), last.newcomer.chars.remaining())
  end = last.at + before.size
  new_at = newcomer.size - (registered.size - end) - after.size
  end <= registered.size
    and new_at >= 0
    and registered[last.at..end] == before
    and newcomer[new_at..] == after + registered[end..]
    and are_all_differences(
      substitutions[..substitutions.size - 1],
      registered[..last.at],
      newcomer[..new_at],
    )
}

// The two sides differ, but look alike.
pub spec fn Substitution.is_disguise(self) -> Bool {
  (before, after) = (@registered.chars.remaining(), @newcomer.chars.remaining())
  before != after and look_alike(before, after)
}

// Returns the places where two keys differ, from left to right, or none unless they look alike.
pub fn find_substitutions(registered: [Char], newcomer: [Char]) -> List<Substitution>? {
  claim (result is not none) == look_alike(registered, newcomer)
  claim if result is some(found) { are_all_differences(found, registered, newcomer) }
  claim if result is some(found) {
    every change in found { change.is_disguise() }
  }

  if not have_one_appearance(registered, newcomer) { return none }
  var substitutions = List<Substitution>(), i: Size = 0, j: Size = 0
  while i < registered.size or j < newcomer.size {
    // What's behind is accounted for.
    invariant are_all_differences(substitutions, registered[..i], newcomer[..j])

    // What's ahead still looks alike.
    invariant look_alike(registered[i..], newcomer[j..])

    (old_size, new_size) = shortest_alike_starts(registered[i..], newcomer[j..])
    (before, after) = (registered[i..i + old_size], newcomer[j..j + new_size])
    proof alike_parts(registered[i..], old_size, newcomer[j..], new_size)
    if before != after {
      substitutions.push(Substitution {
        at: i,
        registered: text_of(before),
        newcomer: text_of(after),
      })
    }

    (i, j) = (i + old_size, j + new_size)
  }

  substitutions
}

// Given two runs of letters that look alike, returns the sizes of their shortest starts that do.
fn shortest_alike_starts(a: [Char], b: [Char]) -> (Size, Size) {
  proved require a.size > 0 or b.size > 0
  claim result.0 <= a.size and result.1 <= b.size
  claim shapes(a[..result.0]).size == shapes(b[..result.1]).size

  if a.first() == b.first() { return (1, 1) }
  if a.first() is some(letter) and shape_size(letter) == 0 { return (1, 0) }
  if b.first() is some(letter) and shape_size(letter) == 0 { return (0, 1) }

  var i: Size = 1, j: Size = 1, lead = shape_size(a[0]) - shape_size(b[0])
  while lead != 0 {
    invariant i <= a.size and j <= b.size and lead == shapes(a[..i]).size - shapes(b[..j]).size

    if lead < 0 {
      (i, lead) = (i + 1, lead + shape_size(a[i]))
    } else {
      (j, lead) = (j + 1, lead - shape_size(b[j]))
    }
  }

  (i, j)
}

fn shape_size(letter: Char) -> Int {
  claim result == seen_as(letter).size

  appearance_of([letter]).size
}
