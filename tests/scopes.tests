// What a check makes of `@`, `/` and `:`.

import random
import unicode
import /src/disguise { Disguise, DisguisedCharacter }
import /src/resemblance { Resemblance }
import /src/slips { Slip }
import ./helpers { index_of, nothing_found, only_match, report_on }
import ./impostor { any_words, make_a_slip, with_disguises }

fn disguised(slips: [Slip], in_newcomer: [DisguisedCharacter] = []) -> Resemblance {
  :disguised(Disguise { change: :slips(copy slips), in_registered: [], in_newcomer })
}

test "a slip is reviewed though the scope marks are dropped too" {
  (name, way) = each(
    ("babel-croe", disguised([:swapped(8, 'o', 'r')])),
    ("babel-cor", disguised([:dropped(10, 'e')])),
    (
      "babe1-croe",
      disguised(
        [:swapped(8, 'o', 'r')],
        [DisguisedCharacter { at: 4, character: '1', looks_like: 'l' }],
      ),
    ),
  )
  expect only_match(index_of(["@babel/core"]), name) == (:close, way)
  expect report_on(index_of(["@babel/core"], max_distance: 0), name) == nothing_found
}

test "a slip is reviewed though scope marks are added too" {
  expect only_match(index_of(["babel-core"]), "@babel/croe")
    == (:close, disguised([:swapped(6, 'o', 'r')]))
}

test "two slips without the scope marks need a distance of 2" {
  expect report_on(index_of(["@babel/core"]), "babel-cro") == nothing_found
  expect only_match(index_of(["@babel/core"], max_distance: 2), "babel-cro")
      is some((:close, :disguised(found)))
    and found.change is :slips([_, _])
}

test "scope marks that are left out don't change the order of the six ways" {
  index = index_of(["@babel/core"])
  expect only_match(index, "babel-core") is some((:imitates_popular, :same_words(_)))
  expect only_match(index, "@babel/croe") is some((:imitates_popular, :mistyped(_)))
  expect only_match(index, "babel-core-js") is some((:close, :padded(_)))
  expect only_match(index_of(["@babel/core"], max_distance: 2), "babel-core-js")
    == (:close, disguised([:added(11, 'j'), :added(11, 's')]))
}

test "a slip without the scope marks is allowed to the owner, or by an exception" {
  var index = index_of(["@babel/core"])
  expect only_match(index, "babel-croe", "ann") is some((:own_name, _))
  index.approve_exception("babel-croe", "@babel/core")
  expect only_match(index, "babel-croe") is some((:approved, _))
}

test "an accent after a scope mark belongs to the word before it" {
  index = index_of(["cafe{each("-", "/", ":", "@")}\u{301}club"])
  expect only_match(index, "club-café") == (:imitates_popular, :same_words(["club", "café"]))
}

test "every accented letter is joined across a scope mark" {
  for code in 0..0x20000 {
    letter = Char.of(u32(code)) else continue
    parts = unicode.nfd(unicode.name_key("{letter}")).char_list()
    if parts.size < 2 or unicode.category(parts[1]) is not :nonspacing_mark { continue }
    index = index_of(["ab{parts[0]}/{parts[1..].map(part => "{part}").join("")}-club"])
    expect only_match(index, "club-ab{letter}") is some((:imitates_popular, :same_words(_)))
  }
}

test "an end that's only long enough with its accent apart can still be swapped" {
  expect only_match(index_of(["abce/\u{301}"]), "e/\u{301}abc")
    == (:imitates_popular, :same_words(["e\u{301}", "abc"]))
}

test "words that would fuse without their scope mark are still found, beside such an accent" {
  index = index_of(["\u{1100}/\u{1161}/e/\u{301}"])
  expect only_match(index, "e/\u{301}/\u{1161}/\u{1100}")
    is some((:imitates_popular, :same_words(_)))
}

test "an accented name's words are refused in any order, whatever comes before each accent" (
  seed: u64,
) {
  var rng = random.new(seed)
  pool: List<(Text, Text)> = [
    ("cafe", "\u{301}"),
    ("viê", "\u{323}"),
    ("a", "\u{302}\u{301}"),
    ("\u{43c}\u{43e}\u{438}", "\u{306}"),
    ("\u{304b}", "\u{3099}"),
    ("q", "\u{301}"),
    ("club", ""),
  ]
  var words = List.filled_by(2 + rng.below(3), _ => pool[rng.below(pool.size)])
  index = index_of([with_any_gaps(words, edit rng)], max_distance: 0)
  rng.shuffle(edit words)
  [found] = report_on(index, with_any_gaps(words, edit rng)).matches else panic("one match")
  expect found.reason is :taken | :imitates_popular
  expect found.resemblances is [:same_name] or found.resemblances.any(way => way is :same_words(_))
}

// Each word is its letters, and then the accents of the last one.
fn with_any_gaps(words: [(Text, Text)], edit rng: random.Rng) -> Text {
  gaps = ["", "-", "/", ":", "@", "::", "/-"]
  words.map(((letters, accents)) => "{letters}{gaps[rng.below(gaps.size)]}{accents}").join("-")
}

// Adds up to four scope marks or lookalikes of them, anywhere.
fn with_scope_marks(name: Str, edit rng: random.Rng) -> Text {
  var letters = name.chars.map(letter => "{letter}")
  for _ in 0..rng.below(5) {
    letters.insert(rng.below(letters.size + 1), ["@", "/", ":", "\u{ff0f}"][rng.below(4)])
  }

  letters.join("")
}

test "no scope marks in either name get a slip allowed, even a disguised one" (seed: u64) {
  var rng = random.new(seed)
  name = any_words(edit rng).join("-")
  var letters = name.replace("-", "").char_list()
  make_a_slip(edit letters, rng.below(4), rng.below(letters.size - 1), edit rng)
  var newcomer = letters.map(letter => "{letter}").join("")
  if rng.below(2) == 0 { newcomer = with_disguises(newcomer, edit rng) }

  index = index_of([with_scope_marks(name, edit rng)], fillers: [])
  report = report_on(index, with_scope_marks(newcomer, edit rng))
  expect report.recommendation != :allow
}
