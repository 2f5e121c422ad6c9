// What a check makes of a slip or a rearrangement behind a disguise.

import random
import unicode
import /lookalike { Index }
import /src/disguise { Change, Disguise, DisguisedCharacter }
import ./helpers { day, index_of, nothing_found, only_match, report_on, verdict }
import ./impostor { any_words, make_a_slip, with_disguises }

test "a disguise doesn't get a mistyped or rearranged name allowed" {
  (registered, name) = each(
    ("serde_json", "js0n-serde"),
    ("serde_json", "json-\u{200b}serde"),
    ("requests", "reqe\u{200b}usts"),
    ("colorama", "c0l0rma"),
    ("js0n-serde", "serde-json"),
  )
  expect report_on(index_of([registered], fillers: []), name).recommendation == :review
}

// The name has to be reviewed, for one match that's close in no other way.
fn disguise_of(index: Index, name: Str) -> Disguise {
  some((:close, :disguised(disguise))) = only_match(index, name) else panic("it's only disguised")
  disguise
}

fn character(at: Size, typed: Char, looks_like: Char?) -> DisguisedCharacter {
  DisguisedCharacter { at, character: typed, looks_like }
}

fn in_newcomer(change: Change, characters: [DisguisedCharacter]) -> Disguise {
  Disguise { change, in_registered: [], in_newcomer: copy characters }
}

test "disguised words are shown in their new order, with the disguised character" {
  index = index_of(["serde_json"], max_distance: u8(each(0, 1)))
  (name, disguised) = each(
    ("js0n-serde", character(2, '0', 'o')),
    ("json-\u{200b}serde", character(4, '\u{200b}', none)),
    ("js\u{43e}n-serde", character(2, '\u{43e}', 'o')),
  )
  expect disguise_of(index, name) == in_newcomer(:words(["json", "serde"]), [disguised])
}

test "a match that needs no disguise isn't called one" {
  index = index_of(["serde_json"])
  expect only_match(index, "json-serde") == (:imitates_popular, :same_words(["json", "serde"]))

  wider = index_of(["requests"], max_distance: 2)
  expect only_match(wider, "reqeusts\u{200b}") is some((:close, :mistyped([_, _])))
}

test "a disguised slip is found if it's within the distance" {
  (name, disguised) =
    each(("reqe\u{200b}usts", character(4, '\u{200b}', none)), ("réqeusts", character(1, 'é', 'e')))
  expect disguise_of(index_of(["requests"]), name)
    == in_newcomer(:slips([:swapped(3, 'u', 'e')]), [disguised])
  expect report_on(index_of(["requests"], max_distance: 0), name) == nothing_found
}

test "disguised characters aren't counted among the slips" {
  (names, zeros) =
    (["colorama", "moment"].map(name => "{name}"), [character(1, '0', 'o'), character(3, '0', 'o')])
  expect disguise_of(index_of(names), "c0l0rma") == in_newcomer(:slips([:dropped(5, 'a')]), zeros)
  expect report_on(index_of(names), "c0l0rm") == nothing_found
  expect disguise_of(index_of(names, max_distance: 2), "c0l0rm")
    == in_newcomer(:slips([:dropped(5, 'a'), :dropped(7, 'a')]), zeros)
  expect disguise_of(index_of(names), "c\u{1042c}l\u{1042c}rma").change
    == :slips([:dropped(5, 'a')])
}

test "a slip isn't found beside a rearrangement, or beside one letter that's written as two" {
  index = index_of(["serde_json", "colorama", "moment"])
  expect report_on(index, each("json-sedre", "rnomnet")) == nothing_found
}

test "the disguise may be in the registered name, or be honest" {
  expect disguise_of(index_of(["js0n-serde"]), "serde-json")
    == in_newcomer(:words(["serde", "js", "0", "n"]), [character(7, 'o', '0')])
  expect disguise_of(index_of(["rustls"]), "rustix")
    == in_newcomer(:slips([:replaced(5, 's', 'x')]), [character(4, 'i', 'l')])
}

test "a disguise in a registered name may hide where its words meet" {
  expect only_match(index_of(["html2text"]), "text2html")
    == (:imitates_popular, :same_words(["text", "2", "html"]))
  expect report_on(index_of(["html\u{ff12}text"]), "text2html") == nothing_found
}

test "a slip's position counts the registered name's invisible characters" {
  expect disguise_of(index_of(["\u{200b}requ\u{ad}ests"]), "reqeusts") == Disguise {
    change: :slips([:swapped(4, 'u', 'e')]),
    in_registered: [character(0, '\u{200b}', none), character(5, '\u{ad}', none)],
    in_newcomer: [],
  }
}

test "a false scope mark is a disguise, but a real one isn't" {
  expect disguise_of(index_of(["@babel/core"]), "@core\u{ff0f}babel")
    == in_newcomer(:words(["core", "babel"]), [character(5, '\u{ff0f}', none)])
}

test "a disguise that hides both words and a slip is shown as words" {
  expect disguise_of(index_of(["a-b-core"]), "b-a-c0re").change == :words(["b", "a", "core"])
}

test "names with nothing visible are close to each other, and to no long name" {
  index = index_of(["\u{200b}\u{200b}\u{200b}"])
  expect only_match(index, "\u{ad}") is some((:imitates_popular, :looks_alike(_)))
  expect disguise_of(index, "x").change == :slips([:added(3, 'x')])
  expect report_on(index, "xy") == nothing_found
}

test "a disguised name is only allowed to the owner, or by an exception of its own" {
  var index = index_of(["serde_json"])
  index.approve_exception("serde_json", "json-serde")
  expect report_on(index, "js0n-serde").recommendation == :review
  expect verdict(index, "js0n-serde", "ann") == (:allow, [("serde_json", :own_name)])

  index.approve_exception("js0n-serde", "serde_json")
  expect verdict(index, "js0n-serde") == (:allow, [("serde_json", :approved)])
  expect report_on(index, "json-5erde").recommendation == :review
}

test "a retired name is protected from disguises until its period is over" {
  var index = index_of(["serde_json"])
  index.retire("serde_json", day(0))
  expect index.check("js0n-serde", "eve", day(180) - 1us).recommendation == :review
  expect index.check("js0n-serde", "eve", day(180)) == nothing_found
}

// Makes one slip, or puts the words in any order, or swaps the two ends.
fn changed(words: [Text], edit rng: random.Rng) -> Text {
  var letters = words.join("").char_list()
  at = rng.below(letters.size - 1)
  kind = rng.below(6)
  match kind {
    0..=3 => make_a_slip(edit letters, kind, at, edit rng)
    4 => letters = letters[max(at, 2)..] + letters[..max(at, 2)]
    else => {
      var order = copy words
      rng.shuffle(edit order)
      return order.join("-")
    }
  }

  letters.map(letter => "{letter}").join("")
}

test "no disguise of either name gets a slip or a rearrangement allowed" (seed: u64) {
  var rng = random.new(seed)
  words = any_words(edit rng)
  var (registered, newcomer) = (words.join("-"), changed(words, edit rng))
  if rng.below(2) == 0 {
    newcomer = with_disguises(newcomer, edit rng)
  } else {
    // In small letters, since a capital would start a word, and words stop at 12.
    registered = unicode.lower(with_disguises(registered, edit rng))
  }

  index = index_of([registered], fillers: [])
  expect report_on(index, newcomer).recommendation != :allow
}
