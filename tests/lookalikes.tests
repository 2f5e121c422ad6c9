// What a check makes of a name that looks like a registered one, as its characters are typed.

import unicode
import /src/plain { direction_controls, imitations }
import ./helpers { day, index_of, nothing_found, report_on, verdict }

test "a lookalike is found however many of its characters differ" {
  var index = index_of(["serde_json"], max_distance: 2)
  index.register("left-pad", "bob", 9_999, day(0))
  expect verdict(index, "5ercle_j50n") == (:refuse, [("serde_json", :imitates_popular)])
  expect verdict(index, "1eft-pacl") == (:review, [("left-pad", :close)])
}

test "a name in Greek capitals is refused if it reads as a popular one" {
  index = index_of(["python"], max_distance: 2)
  expect verdict(index, "\u{3a1}\u{3a5}\u{3a4}\u{397}\u{39f}\u{39d}")
    == (:refuse, [("python", :imitates_popular)])
}

test "a popular name is refused in letters that Unicode lists as confusable with its own" {
  (name, disguised) = each(
    ("concurrency", "\u{3f2}on\u{3f2}urren\u{3f2}y"),
    ("ffmpeg", "\u{3dc}\u{3dc}MPE\u{50c}"),
    ("sass", "\u{54f}A\u{54f}\u{54f}"),
    ("react", "\u{13a1}\u{13ac}\u{13aa}\u{13df}\u{13a2}"),
  )
  index = index_of([name], max_distance: 2)
  expect verdict(index, disguised) == (:refuse, [(name, :imitates_popular)])
}

test "control characters don't hide a popular name" {
  index = index_of(["requests"], max_distance: 2)
  name = each("requests\0\0\0", "re\u{7f}qu\u{1}ests\u{1f}", "requests\u{80}\u{81}\u{9f}")
  expect verdict(index, name) == (:refuse, [("requests", :imitates_popular)])
}

test "a popular name is refused in lookalike letters above U+FFFF" {
  (name, places) = each(
    ("c\u{1042c}l\u{1042c}rama", "1 3"),
    ("C\u{10404}L\u{10404}RAMA", "1 3"),
    ("\u{10302}on\u{10302}urren\u{10302}y", "0 3 9"),
  )
  report = report_on(index_of(["colorama", "concurrency"]), name)
  expect report.recommendation == :refuse
  [found] = report.matches else panic("one match")
  [:looks_alike(changes)] = found.resemblances else panic("it only looks alike")
  expect found.reason == :imitates_popular
    and changes.map(change => "{change.at}").join(" ") == places
}

test "most letters with a stroke, some small capitals, and 3 for e count only as slips" {
  index = index_of(["requests", "express"])
  name = each("r\u{247}qu\u{247}sts", "\u{1d07}x\u{1d18}\u{280}\u{1d07}ss", "r3qu3sts")
  expect report_on(index, name) == nothing_found
}

// No slips are allowed, so those can't make up for a shape that's missed.
fn is_refused_as_lookalike(name: Str, disguised: Str) -> Bool {
  report = report_on(index_of([name], max_distance: 0, fillers: []), disguised)
  report.recommendation == :refuse and report.matches[0].resemblances is [:looks_alike(_), ..]
}

test "each character that passes for a letter is seen through, even beside that letter" {
  for (real, fakes) in imitations {
    for fake in fakes.chars {
      expect is_refused_as_lookalike("x{real}{real}", "x{real}{fake}")
    }
  }
}

// A row may stand for two letters, and the name has to stay within 256.
type Choices = List<(u8, u8?)> where it.size <= 127

test "a name is refused whichever of its letters are disguised" (choices: Choices) {
  var name = "o", disguised = "0"
  for (row, choice) in choices {
    (real, fakes) = imitations[Int(row) % imitations.size]
    name += real
    letters = fakes.char_list()
    disguised += if choice is some(at) { "{letters[Int(at) % letters.size]}" } else { real }
  }

  expect is_refused_as_lookalike(name, disguised)
}

// These have no width, but are letters. Hangul's vowels and final consonants are drawn in their
// syllable, and the iota subscript is a case of iota, so it has to count as that.
fn is_letter_without_width(code: Int) -> Bool { code is 0x1161..=0x11ff | 0xd7b0..=0xd7ff | 0x345 }

test "nothing that takes no room on a screen can disguise a name" {
  controls = direction_controls()
  for code in 0..0x110000 {
    letter = Char.of(u32(code)) else continue
    if unicode.char_width(letter) == 0
        and not is_letter_without_width(code)
        and not letter.is_space() {
      name = "{letter}a{letter}b{letter}"
      if controls.has(letter) {
        expect is_refused_as_lookalike("ab", name) fails :direction_control
      } else {
        expect is_refused_as_lookalike("ab", name)
      }
    }
  }
}

// These aren't one name, since a subscript that's typed on its own is a letter.
test "an iota subscript and an accent look alike in either order" {
  expect is_refused_as_lookalike(
    "\u{1fb3}\u{301}",
    each("\u{3b1}\u{345}\u{301}", unicode.upper("\u{1fb3}\u{301}")),
  )
}
