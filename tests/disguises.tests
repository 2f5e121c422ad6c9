// Disguises a popular name as an impostor would, by what its characters look like as they're typed.

import unicode
import /lookalike { Index }
import /src/plain { imitations }
import /src/rules { Policy }

// No slips are allowed, so those can't make up for a shape that's missed.
fn is_refused_as_lookalike(name: Str, disguised: Str) -> Bool {
  var index = Index.new(Policy { max_distance: 0, popular_from: 0, protection_period: 0s })
  index.register(name, "ann", 0, Moment.epoch())
  report = index.check(disguised, "eve", Moment.epoch())
  report.recommendation == :refuse and report.matches[0].resemblances is [:looks_alike(_), ..]
}

test "each character that passes for a letter is seen through, even beside that letter" {
  for (real, fakes) in imitations {
    for fake in fakes.chars {
      expect is_refused_as_lookalike("x{real}{real}", "x{real}{fake}")
    }
  }
}

test "a name is refused whichever of its letters are disguised" (choices: List<(u8, u8?)>) {
  var name = "o", disguised = "0"
  for (row, choice) in choices {
    (real, fakes) = imitations[Int(row) % imitations.size]
    name += real
    letters = fakes.char_list()
    disguised += if choice is some(at) { "{letters[Int(at) % letters.size]}" } else { real }
  }

  expect is_refused_as_lookalike(name, disguised)
}

// These have no width, but are letters. Hangul's vowels and final consonants are drawn in their
// syllable, and the iota subscript is a case of iota, so it has to count as that.
fn is_letter_without_width(code: Int) -> Bool { code is 0x1161..=0x11ff | 0xd7b0..=0xd7ff | 0x345 }

test "nothing that takes no room on a screen can disguise a name" {
  for code in 0..0x110000 {
    letter = Char.of(u32(code)) else continue
    if unicode.char_width(letter) == 0
        and not is_letter_without_width(code)
        and not letter.is_space() {
      expect is_refused_as_lookalike("ab", "{letter}a{letter}b{letter}")
    }
  }
}

// These aren't one name, since a subscript that's typed on its own is a letter.
test "an iota subscript and an accent look alike in either order" {
  expect is_refused_as_lookalike(
    "\u{1fb3}\u{301}",
    each("\u{3b1}\u{345}\u{301}", unicode.upper("\u{1fb3}\u{301}")),
  )
}
