// The names that can't be checked or registered.

import unicode
import /lookalike { canonical_name }
import /src/plain { direction_controls, is_plainly_acceptable }
import ./helpers { day, index_of, nothing_found, only_match, report_on, verdict }

test "a short name can't bring more invisible characters than the limit leaves room for" {
  alphabet = "abcdefghijklmnopqrstuvwxyz".char_list()
  index =
    index_of(alphabet.flat_map(a => alphabet.map(b => "{a}{b}")), max_distance: 2, popularity: 0)
  report = report_on(index, "os" + "\u{200b}".repeat(254))
  expect report.recommendation == :review and report.matches.size == 676

  for count in [255, 200_000] {
    expect index.check("os" + "\u{200b}".repeat(count), "eve", day(0)) fails :name_too_long
  }
}

test "the limit of 256 characters counts a name's canonical form" {
  var index = index_of(["a".repeat(256)])
  expect verdict(index, "A-".repeat(256)) == (:refuse, [("a".repeat(256), :taken)])
  expect report_on(index, each("ß".repeat(128), "e\u{301}".repeat(256))) == nothing_found

  name = each("a".repeat(257), "ß".repeat(129))
  expect index.check(name, "eve", day(0)) fails :name_too_long
  expect index.register(name, "eve", 0, day(0)) fails :name_too_long
  expect index.get(name) is none
}

test "the other calls take a name that can't be registered" {
  name = each("a".repeat(257), "\u{202e}stseuqer", "\u{1112}\u{200b}\u{1161}")
  var index = index_of(["requests"])
  expect canonical_name(name) == name and index.get(name) is none
  expect index.retire(name, day(0)) fails :unknown_name(name)
  expect index.transfer(name, "eve") fails :unknown_name(name)
  expect index.set_popularity(name, 1) fails :unknown_name(name)
  index.approve_exception(name, "requests")
  expect index.check(name, "eve", day(0)) fails _
  expect index.withdraw_exception(name, "requests")
}

test "a name that's written backward can't be checked or registered, even by the original's owner" {
  var index = index_of(["requests"])
  (name, applicant) = ("\u{202e}stseuqer", each("eve", "ann"))
  expect index.check(name, applicant, day(0)) fails :direction_control
  expect index.register(name, applicant, 0, day(0)) fails :direction_control
  expect index.get(name) is none
}

test "other invisible characters, and letters that run from right to left, are accepted" {
  var index = index_of(["requests"])
  expect verdict(index, "requests\u{200b}") == (:refuse, [("requests", :imitates_popular)])

  hebrew = "\u{5e9}\u{5dc}\u{5d5}\u{5dd}"
  expect report_on(index, hebrew) == nothing_found
  expect index.register(hebrew, "eve", 0, day(0)) succeeds
}

test "a slip can't be checked or registered with one of its letters split" {
  var index = index_of(["한국어", "\u{995}\u{9cb}\u{9ae}\u{9b2}"])
  (before, after) =
    each(("\u{1112}", "\u{1161}\u{11ab}국아"), ("\u{995}\u{9c7}", "\u{9be}\u{9ae}\u{9b0}"))
  expect only_match(index, before + after) is some((:imitates_popular, :mistyped(_)))

  name = "{before}\u{200b}{after}"
  expect index.check(name, "eve", day(0)) fails :split_letter
  expect index.register(name, "eve", 0, day(0)) fails :split_letter
  expect index.get(name) is none
}

test "an invisible character between two letters, or before an accent, splits no letter" {
  index = index_of(["한국어", "requests"])
  expect only_match(index, "한\u{200b}국아") is some((:close, :disguised(_)))
  expect only_match(index, "re\u{200b}\u{301}quests") is some((:imitates_popular, :looks_alike(_)))
}

test "a scope mark between a letter's parts doesn't split it, and they count as slips" {
  expect report_on(index_of(["한국어"]), "\u{1112}/\u{1161}\u{11ab}국아") == nothing_found
}

test "an accent that joins a vowel's first part doesn't split it, and the parts count as slips" {
  (index, parts) = (index_of(["\u{d9a}\u{ddc}ab"]), "\u{d9a}\u{dd9}\u{dca}\u{dcf}")
  expect only_match(index, "{parts}ab") is some((:imitates_popular, :looks_alike(_)))
  expect report_on(index, "{parts}ba") == nothing_found
}

test "a name that can't be seen at all isn't blank" {
  var index = index_of(["한국어"])
  expect report_on(index, "\u{200b}") == nothing_found
  expect index.register("\u{200b}", "eve", 0, day(0)) succeeds
}

test "no character that Unicode lists as a direction control is accepted, anywhere in a name" {
  controls = direction_controls()
  expect controls.size == 12
  var index = index_of(["requests"])
  for control in controls {
    for name in ["requests{control}", "{control}", "-{control}-Tokio", "e{control}\u{301}"] {
      expect index.check(name, "ann", day(0)) fails :direction_control
      expect index.register(name, "ann", 0, day(0)) fails :direction_control
    }
  }
}

test "whichever letter is typed in parts, nothing between them gets a slip allowed" {
  gap = each("\u{200b}", "\u{20dd}", "-\u{ad}\u{301}\0")
  for code in 0..0x20000 {
    letter = Char.of(u32(code)) else continue
    parts = unicode.nfd("{letter}").chars.map(part => "{part}")
    if parts.size < 2 { continue }
    index = index_of(["{letter}ab"])
    for cut in 1..parts.size {
      name = parts[..cut].join("") + gap + parts[cut..].join("") + "ba"
      if is_plainly_acceptable(name) {
        expect report_on(index, name).recommendation != :allow
      } else {
        expect index.check(name, "eve", day(0)) fails :split_letter
      }
    }
  }
}
