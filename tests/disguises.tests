// Disguises a popular name as an impostor would, by what its characters look like as they're typed.

import random
import unicode
import /src/plain { direction_controls, imitations }
import ./helpers { index_of, report_on }

// No slips are allowed, so those can't make up for a shape that's missed.
fn is_refused_as_lookalike(name: Str, disguised: Str) -> Bool {
  report = report_on(index_of([name], max_distance: 0, fillers: []), disguised)
  report.recommendation == :refuse and report.matches[0].resemblances is [:looks_alike(_), ..]
}

test "each character that passes for a letter is seen through, even beside that letter" {
  for (real, fakes) in imitations {
    for fake in fakes.chars {
      expect is_refused_as_lookalike("x{real}{real}", "x{real}{fake}")
    }
  }
}

// A row may stand for two letters, and the name has to stay within 256.
type Choices = List<(u8, u8?)> where it.size <= 127

test "a name is refused whichever of its letters are disguised" (choices: Choices) {
  var name = "o", disguised = "0"
  for (row, choice) in choices {
    (real, fakes) = imitations[Int(row) % imitations.size]
    name += real
    letters = fakes.char_list()
    disguised += if choice is some(at) { "{letters[Int(at) % letters.size]}" } else { real }
  }

  expect is_refused_as_lookalike(name, disguised)
}

// These have no width, but are letters. Hangul's vowels and final consonants are drawn in their
// syllable, and the iota subscript is a case of iota, so it has to count as that.
fn is_letter_without_width(code: Int) -> Bool { code is 0x1161..=0x11ff | 0xd7b0..=0xd7ff | 0x345 }

test "nothing that takes no room on a screen can disguise a name" {
  controls = direction_controls()
  for code in 0..0x110000 {
    letter = Char.of(u32(code)) else continue
    if unicode.char_width(letter) == 0
        and not is_letter_without_width(code)
        and not letter.is_space() {
      name = "{letter}a{letter}b{letter}"
      if controls.has(letter) {
        expect is_refused_as_lookalike("ab", name) fails :direction_control
      } else {
        expect is_refused_as_lookalike("ab", name)
      }
    }
  }
}

// These aren't one name, since a subscript that's typed on its own is a letter.
test "an iota subscript and an accent look alike in either order" {
  expect is_refused_as_lookalike(
    "\u{1fb3}\u{301}",
    each("\u{3b1}\u{345}\u{301}", unicode.upper("\u{1fb3}\u{301}")),
  )
}

const invisible = "\u{200b}\u{ad}\u{2060}\u{fe0f}\u{301}\u{20dd}\0".char_list()

// Swaps some letters for lookalikes, one for one, and adds invisible characters and accents.
fn disguised(name: Str, edit rng: random.Rng) -> Text {
  var result = ""
  for letter in name.chars {
    fakes =
      imitations.filter(((real, _)) => real == "{letter}").flat_map(((_, row)) => row.char_list())
    result.push_char(if rng.below(2) == 0 { rng.choice(fakes) else letter } else { letter })
    if rng.below(4) == 0 { result.push_char(invisible[rng.below(invisible.size)]) }
  }

  result
}

fn any_letter(edit rng: random.Rng) -> Char { Char(u32(Int('a') + rng.below(26))) }

fn any_words(edit rng: random.Rng) -> List<Text> {
  List.filled_by(
    1 + rng.below(4),
    _ => List.filled_by(4 + rng.below(4), _ => "{any_letter(edit rng)}").join(""),
  )
}

fn make_a_slip(edit letters: List<Char>, kind: Int, at: Int, edit rng: random.Rng) {
  match kind {
    0 => letters.insert(at, any_letter(edit rng))
    1 => _ = letters.remove(at)
    2 => letters[at] = any_letter(edit rng)
    else => letters.swap(at, at + 1)
  }
}

// Makes one slip, or puts the words in any order, or swaps the two ends.
fn changed(words: [Text], edit rng: random.Rng) -> Text {
  var letters = words.join("").char_list()
  at = rng.below(letters.size - 1)
  kind = rng.below(6)
  match kind {
    0..=3 => make_a_slip(edit letters, kind, at, edit rng)
    4 => letters = letters[max(at, 2)..] + letters[..max(at, 2)]
    else => {
      var order = copy words
      rng.shuffle(edit order)
      return order.join("-")
    }
  }

  letters.map(letter => "{letter}").join("")
}

test "no disguise of either name gets a slip or a rearrangement allowed" (seed: u64) {
  var rng = random.new(seed)
  words = any_words(edit rng)
  var (registered, newcomer) = (words.join("-"), changed(words, edit rng))
  if rng.below(2) == 0 {
    newcomer = disguised(newcomer, edit rng)
  } else {
    // In small letters, since a capital would start a word, and words stop at 12.
    registered = unicode.lower(disguised(registered, edit rng))
  }

  index = index_of([registered], fillers: [])
  expect report_on(index, newcomer).recommendation != :allow
}

// Adds up to four scope marks or lookalikes of them, anywhere.
fn with_scope_marks(name: Str, edit rng: random.Rng) -> Text {
  var letters = name.chars.map(letter => "{letter}")
  for _ in 0..rng.below(5) {
    letters.insert(rng.below(letters.size + 1), ["@", "/", ":", "\u{ff0f}"][rng.below(4)])
  }

  letters.join("")
}

test "no scope marks in either name get a slip allowed, even a disguised one" (seed: u64) {
  var rng = random.new(seed)
  name = any_words(edit rng).join("-")
  var letters = name.replace("-", "").char_list()
  make_a_slip(edit letters, rng.below(4), rng.below(letters.size - 1), edit rng)
  var newcomer = letters.map(letter => "{letter}").join("")
  if rng.below(2) == 0 { newcomer = disguised(newcomer, edit rng) }

  index = index_of([with_scope_marks(name, edit rng)], fillers: [])
  report = report_on(index, with_scope_marks(newcomer, edit rng))
  expect report.recommendation != :allow
}

const fillers: List<Text> = ["js", "node", "py", "python", "api"]

fn some_fillers(edit rng: random.Rng) -> List<Text> {
  List.filled_by(rng.below(3), _ => fillers[rng.below(fillers.size)])
}

test "no disguise gets a popular name allowed with other fillers, and perhaps a slip" (seed: u64) {
  var rng = random.new(seed)
  stem = any_words(edit rng).join("-") + "-{any_letter(edit rng)}q"
  registered = (some_fillers(edit rng) + [stem] + some_fillers(edit rng)).join("-")
  var letters = stem.replace("-", "").char_list()
  if rng.below(2) == 0 {
    make_a_slip(edit letters, rng.below(4), rng.below(letters.size - 1), edit rng)
  }

  typed = letters.map(letter => "{letter}").join("")
  newcomer =
    (some_fillers(edit rng) + [typed] + some_fillers(edit rng)).join(["", "-"][rng.below(2)])

  index = index_of([registered], fillers: fillers)
  expect report_on(index, disguised(newcomer, edit rng)).recommendation != :allow
}
