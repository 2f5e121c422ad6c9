// Runs the index beside a plain list that's scanned in full, on short names that often collide.

import random
import unicode
import /lookalike { Index }
import /src/catalog { Listing }
import /src/plain {
  is_plainly_acceptable, plain_distance, plain_distance_by, plain_key, plain_letters_alike,
  plain_look_alike, plain_visible, plain_words,
}
import /src/resemblance { Resemblance }
import /src/rules { Policy, Reason, Recommendation }
import ./helpers { day }

const popular_from = 2
const protected_days = 3

data Entry { name: Text, owner: Text, popularity: u64, retired_on: Int? = none }

type Model {
  max_distance: u8,
  fillers: List<Text>,
  entries: List<Entry> = [],
  exceptions: List<Text> = [],
  today: Int = 0,
}

fn unscoped(name: Str) -> Text {
  plain_key(name).replace("@", "").replace("/", "").replace(":", "")
}

fn pair(a: Str, b: Str) -> Text { [plain_key(a), plain_key(b)].sorted().join(" ") }

fn every_order(words: [Text]) -> List<Text> {
  if words.is_empty() { return [""] }
  var orders = List<Text>()
  for at, word in words {
    for rest in every_order(words[..at] + words[at + 1..]) { orders.push(word + rest) }
  }

  orders
}

fn rearrangements(words: [Text], whole: Str) -> List<Text> {
  var found = every_order(words)
  letters = whole.chars.map(letter => "{letter}")
  for cut in 2..letters.size - 1 { found.push((letters[cut..] + letters[..cut]).join("")) }
  found
}

// Leaves out what's invisible, and the scope marks with their lookalikes.
fn bare(key: Str) -> Text {
  plain_visible(key)
    .filter(letter => not "@/:".chars.any(mark => plain_letters_alike(letter, mark)))
    .map(letter => "{letter}")
    .join("")
}

fn is_letter_for_letter(a: Str, b: Str) -> Bool {
  (left, right) = (a.char_list(), b.char_list())
  left.size == right.size and every at, letter in left { plain_letters_alike(letter, right[at]) }
}

fn Model.position(self, name: Str) -> Int? {
  @entries.find_where(entry => plain_key(entry.name) == plain_key(name))
}

fn Model.is_protected(self, entry: Entry) -> Bool {
  if entry.retired_on is some(retired_on) { @today < retired_on + protected_days } else { true }
}

// A resemblance, with no more of its differences than how many there are.
type Way =
  | same_name
  | looks_alike
  | same_words
  | mistyped(Int)
  | disguised_words
  | disguised_slips(Int)
  | padded(slips: Int, stem_size: Int, fillers: Int)

fn way_of(resemblance: Resemblance) -> Way {
  match resemblance {
    :same_name => :same_name
    :looks_alike(_) => :looks_alike
    :same_words(_) => :same_words
    :mistyped(slips) => :mistyped(slips.size)
    :disguised(disguise) => match disguise.change {
      :words(_) => :disguised_words
      :slips(slips) => :disguised_slips(slips.size)
    }
    :padded(padding) => :padded(
      slips: Int(padding.slip is not none),
      stem_size: padding.stem.char_count(),
      fillers: [padding.in_registered, padding.in_newcomer].sum(
        name => name.before.size + name.after.size
      ),
    )
  }
}

fn Model.ways(self, entry: Entry, name: Str) -> List<Way> {
  (registered, newcomer) = (plain_key(entry.name), plain_key(name))
  if registered == newcomer { return [:same_name] }
  var ways = List<Way>()
  if plain_look_alike(registered, newcomer) { ways.push(:looks_alike) }

  // An accent joins its letter once the scope mark between them is gone, though it needn't.
  apart = (unscoped(entry.name), unscoped(name))
  forms = Set.of([apart, (unicode.nfc(apart.0), unicode.nfc(apart.1))])
  if forms.any(((whole, typed)) => rearrangements(plain_words(entry.name), whole).has(typed)) {
    ways.push(:same_words)
  }

  distance = plain_distance(registered.char_list(), newcomer.char_list())
  if distance <= @max_distance { ways.push(:mistyped(distance)) }
  if ways.is_empty() and @disguised_way(entry, name) is some(way) { ways.push(way) }
  if ways.is_empty() and @padded_way(entry, name) is some(way) { ways.push(way) }
  ways
}

fn Model.disguised_way(self, entry: Entry, name: Str) -> Way? {
  (registered, newcomer) = (plain_key(entry.name), plain_key(name))
  (old_letters, new_letters) = (bare(registered), bare(newcomer))
  if old_letters.char_count() == new_letters.char_count() {
    orders = rearrangements(plain_words(entry.name).map(word => bare(word)), old_letters)
    if orders.any(order => is_letter_for_letter(order, new_letters)) { return :disguised_words }
  }

  distance =
    plain_distance_by(old_letters.char_list(), new_letters.char_list(), plain_letters_alike)
  if distance <= @max_distance { :disguised_slips(distance) } else { none }
}

// Returns none unless the text is at most two fillers.
fn Model.fewest_fillers(self, text: Str) -> Int? {
  if text.is_empty() { return 0 }
  if @fillers.any(filler => is_letter_for_letter(filler, text)) { return 1 }
  if @fillers.any(a => @fillers.any(b => is_letter_for_letter(a + b, text))) { 2 } else { none }
}

// Returns each run of the pieces that has only fillers around it, and how many those are.
fn Model.runs(self, pieces: [Text]) -> List<(Text, Int)> {
  var runs = List<(Text, Int)>()
  for start in 0..pieces.size {
    before = @fewest_fillers(pieces[..start].join("")) else continue
    for end in start + 1..=pieces.size {
      after = @fewest_fillers(pieces[end..].join("")) else continue
      runs.push((pieces[start..end].join(""), before + after))
    }
  }

  runs
}

fn Model.padded_way(self, entry: Entry, name: Str) -> Way? {
  if @fillers.is_empty() or entry.popularity < popular_from { return none }
  middles = @runs(bare(plain_key(name)).chars.map(letter => "{letter}"))
  var readings = List<(Int, Int, Int)>()
  for (stem, beside_stem) in @runs(plain_words(entry.name).map(word => bare(word))) {
    size = stem.char_count()
    if size < 2 or (beside_stem > 0 and @fewest_fillers(stem) is not none) { continue }
    for (middle, beside_middle) in middles {
      if (middle.char_count() - size).abs() > 1 { continue }
      slips = plain_distance_by(stem.char_list(), middle.char_list(), plain_letters_alike)
      is_near = slips == 0 or (slips == 1 and size >= 6 and @max_distance > 0)
      if is_near and beside_stem + beside_middle > 0 {
        readings.push((slips, -size, beside_stem + beside_middle))
      }
    }
  }

  best = try readings.sorted().first()
  :padded(slips: best.0, stem_size: -best.1, fillers: best.2)
}

fn Model.reason(self, entry: Entry, name: Str, applicant: Str) -> Reason? {
  ways = @ways(entry, name)
  if not @is_protected(entry) or ways.is_empty() { return none }
  if entry.owner == applicant { return :own_name }
  if ways.has(:same_name) { return :taken }
  if @exceptions.has(pair(entry.name, name)) { return :approved }
  is_very_close = ways.any(way => way is :looks_alike | :same_words | :mistyped(1))
  if entry.popularity >= popular_from and is_very_close { :imitates_popular } else { :close }
}

fn Model.close_account(edit self, owner: Str, closed_on: Int) -> List<Text> {
  var names = List<Text>()
  for edit entry in @entries {
    if entry.owner != owner or entry.retired_on is not none { continue }
    entry.retired_on = closed_on
    names.push(entry.name)
  }

  names.sorted_by(name => name.chars.map(letter => Int(letter)))
}

// What names are made from.
data Vocabulary {
  words: List<Text>,
  gaps: List<Text>,
  prefixes: List<Text>,
  fillers: List<Text> = [],
}

const simple_vocabulary = Vocabulary {
  words: ["m", "rn", "go", "o"],
  gaps: ["-", "_", ""],
  prefixes: [""],
}

// Each row has words that are the same, look alike or only nearly do.
const related_words: List<List<Text>> = [
  ["xml", "XML", "Xml", "xMl", "xrn1"],
  ["io", "IO", "Io", "10", "l0"],
  ["2", "v2", "V2", "2v", "\u{b2}"],
  ["és", "És", "E\u{301}S", "e-\u{301}s", "e/\u{301}s", "\u{435}\u{455}"],
  ["ß", "ss", "SS", "5$", "\u{1e9e}"],
  ["\u{fb01}", "Fi", "fI", "f\u{200b}l", "f\u{2212}1"],
  ["ΟΣ", "ος", "Οσ", "oσ", "\u{ff4f}Σ"],
  ["nu", "vy", "hu", "\u{39d}\u{3a5}", "\u{3ae}y"],
  ["\u{ac00}", "\u{1100}\u{1161}", "日本", "本日", "\u{1d404}"],
  ["ab", "ba", "a\u{200b}b", "\u{200b}", "b\u{ff0f}"],
]

fn varied_vocabulary(edit rng: random.Rng) -> Vocabulary {
  Vocabulary {
    words: related_words[rng.below(related_words.size)]
      + related_words[rng.below(related_words.size)],
    gaps: ["", "", "", "-", "_", ".", " ", "\u{2013}", "/", "::"],
    prefixes: ["", "", "", "", "_", "@"],
  }
}

// Its fillers overlap, make up one another, look alike and turn up in the other words.
fn padded_vocabulary(edit rng: random.Rng) -> Vocabulary {
  fillers: List<Text> = [
    "js",
    "J5",
    "s",
    "n0de",
    "Node.JS",
    "no",
    "de",
    "\u{3b7}o",
    "@ho",
    "s\u{200b}s",
  ]
  stems: List<Text> = ["lodash", "Lodahs", "1odas", "nodes", "h\u{f3}des", "q", "d3", "\u{200b}"]
  chosen = List.filled_by(3, _ => pick(fillers, edit rng))
  Vocabulary {
    words: chosen + [pick(fillers, edit rng)] + List.filled_by(3, _ => pick(stems, edit rng)),
    gaps: ["", "-", "-", "/"],
    prefixes: ["", "", "@", pick(chosen, edit rng), pick(chosen, edit rng) + "-"],
    fillers: chosen,
  }
}

fn pick(choices: [Text], edit rng: random.Rng) -> Text { choices[rng.below(choices.size)] }

fn Vocabulary.name(self, edit rng: random.Rng) -> Text {
  var name = pick(@prefixes, edit rng) + pick(@words, edit rng)
  for _ in 0..rng.below(3) { name += pick(@gaps, edit rng) + pick(@words, edit rng) }
  if rng.below(4) == 0 { unicode.upper(name) } else { name }
}

fn random_owner(edit rng: random.Rng) -> Text { ["ann", "bob"][rng.below(2)] }

type Step = register | retire | transfer | set_popularity | approve | withdraw | wait

fn take_step(edit index: Index, edit model: Model, vocabulary: Vocabulary, edit rng: random.Rng) {
  (name, other_name) = (vocabulary.name(edit rng), vocabulary.name(edit rng))
  (owner, popularity) = (random_owner(edit rng), u64(rng.below(4)))
  position = model.position(name)
  match Step.all[rng.below(Step.all.size)] {
    :register => {
      if position is some(at) {
        if model.is_protected(model.entries[at]) and model.entries[at].owner != owner {
          expect index.register(name, owner, popularity, day(model.today)) fails :taken(_)
          return
        }

        _ = model.entries.remove(at)
      }

      index.register(name, owner, popularity, day(model.today))
      model.entries.push(Entry { name, owner, popularity })
    }
    :retire => {
      retired_on = model.today + rng.below(5) - 2
      if position is some(at) and model.entries[at].retired_on is none {
        index.retire(name, day(retired_on))
        model.entries[at].retired_on = retired_on
      } else {
        expect index.retire(name, day(retired_on)) fails _
      }
    }
    :transfer => {
      model.entries[position else return].owner = owner
      index.transfer(name, owner)
    }
    :set_popularity => {
      model.entries[position else return].popularity = popularity
      index.set_popularity(name, popularity)
    }
    :approve => {
      if plain_key(name) == plain_key(other_name) { return }
      index.approve_exception(name, other_name)
      model.exceptions.push(pair(name, other_name))
    }
    :withdraw => {
      expect index.withdraw_exception(name, other_name)
        == model.exceptions.has(pair(name, other_name))
      model.exceptions.retain(kept => kept != pair(name, other_name))
    }
    :wait => model.today += 1
  }
}

data Finding { name: Text, popularity: u64, ways: List<Way>, reason: Reason }

const gravest_first: List<Reason> = [:taken, :imitates_popular, :close, :approved, :own_name]

// Returns what was found.
fn compare_checks(index: Index, model: Model, name: Str, applicant: Str) -> List<Finding> {
  var expected = model.entries.filter_map(entry => {
    reason = try model.reason(entry, name, applicant)
    Finding {
      name: entry.name,
      popularity: entry.popularity,
      ways: model.ways(entry, name),
      reason,
    }
  })

  expected.sort_by(
    found => (
      gravest_first.find(found.reason) else panic("it has every reason"),
      -i128(found.popularity),
      found.name[..],
    )
  )

  report = index.check(name, applicant, day(model.today))
  reported = report.matches.map(found => Finding {
    name: found.listing.name,
    popularity: found.listing.popularity,
    ways: found.resemblances.map(way_of),
    reason: found.reason,
  })

  expect reported == expected

  reasons = expected.map(found => found.reason)
  advice: Recommendation = if reasons.has(:taken) or reasons.has(:imitates_popular) {
    :refuse
  } else if reasons.has(:close) {
    :review
  } else {
    :allow
  }

  expect report.recommendation == advice
  expected
}

// Fills a new index, with a check after every step, and returns all that those found.
fn compare_run(max_distance: u8, vocabulary: Vocabulary, edit rng: random.Rng) -> List<Finding> {
  var index = Index.new(Policy {
    max_distance,
    popular_from,
    protection_period: protected_days * 24h,
    fillers: vocabulary.fillers,
  })

  fillers = vocabulary.fillers.map(filler => bare(plain_key(filler)))
  var model = Model { max_distance, fillers }, seen = List<Finding>()
  for _ in 0..200 {
    take_step(edit index, edit model, vocabulary, edit rng)
    seen += compare_checks(index, model, vocabulary.name(edit rng), random_owner(edit rng))
  }

  seen
}

test "the index agrees with a full scan after every change" {
  set_time_limit(120s)
  (max_distance, is_varied) = (u8(each(0..=3)), each(false, true))
  var seen = List<Finding>(), rng = random.new(max_distance)
  for _ in 0..20 {
    vocabulary = if is_varied { varied_vocabulary(edit rng) } else { simple_vocabulary }
    seen += compare_run(max_distance, vocabulary, edit rng)
  }

  expect Reason.all.all(reason => seen.any(found => found.reason == reason))
  expect seen.any(found => found.ways == [:looks_alike])
    and seen.any(found => found.ways == [:same_words])
  if is_varied {
    expect seen.any(found => found.ways == [:disguised_words])
    expect max_distance == 0 or seen.any(found => found.ways is [:disguised_slips(_)])
  }
}

test "with fillers, the index agrees with a full scan after every change" {
  set_time_limit(480s)
  (max_distance, round) = (u8(each(0..=2)), u8(each(0..2)))
  var seen = List<Finding>(), rng = random.new(2 * max_distance + round)
  for _ in 0..4 {
    seen += compare_run(max_distance, padded_vocabulary(edit rng), edit rng)
  }

  expect seen.any(found => found.ways is [:padded(0, _, 3)])
  expect seen.any(found => found.ways is [:padded(1, _, _)]) == (max_distance > 0)
}

// Closing isn't one of the steps, since it would leave the other runs few live names to compare.
test "the index agrees with a full scan as accounts are closed and used again" {
  var rng = random.new(u8(each(0..8))), most_retired = 0
  vocabulary = varied_vocabulary(edit rng)
  var model = Model { max_distance: 1, fillers: [] }
  var index =
    Index.new(Policy { max_distance: 1, popular_from, protection_period: protected_days * 24h })
  for _ in 0..10 {
    for _ in 0..50 { take_step(edit index, edit model, vocabulary, edit rng) }
    (owner, closed_on) = (random_owner(edit rng), model.today + rng.below(9) - 4)
    retired = model.close_account(owner, closed_on)
    expect index.close_account(owner, day(closed_on)) == retired
    most_retired = max(most_retired, retired.size)

    for entry in model.entries {
      expect index.get(entry.name) == Listing {
        name: entry.name,
        owner: entry.owner,
        popularity: entry.popularity,
        retired_at: entry.retired_on.map(day),
      }
    }

    for name in retired {
      _ = compare_checks(index, model, name, random_owner(edit rng))
    }
  }

  expect most_retired >= 3
}

test "fillers only add padded matches, and their order and repeats don't show" (seed: u64) {
  var rng = random.new(seed)
  vocabulary = padded_vocabulary(edit rng)
  names = List.filled_by(30, _ => vocabulary.name(edit rng))
  (max_distance, newcomer) = (u8(rng.below(3)), vocabulary.name(edit rng))
  reports = [[], vocabulary.fillers, vocabulary.fillers.reversed() + vocabulary.fillers].map(
    fillers => {
      var index = Index.new(Policy { max_distance, popular_from, protection_period: 0s, fillers })
      for name in names { index.register(name, "ann", popular_from, day(0)) }
      index.check(newcomer, "bob", day(0))
    }
  )

  expect reports[1] == reports[2]
  expect reports[1].matches.filter(found => found.resemblances is not [:padded(_)])
    == reports[0].matches
  expect (reports[1].recommendation == :refuse) == (reports[0].recommendation == :refuse)
}

test "a popular name's words are refused in any order, however they're joined" (seed: u64) {
  var rng = random.new(seed)
  vocabulary = varied_vocabulary(edit rng)
  name =
    vocabulary.name(edit rng) + pick(vocabulary.gaps, edit rng) + pick(vocabulary.words, edit rng)
  var index = Index.new(Policy { max_distance: 0, popular_from, protection_period: 0s })
  index.register(name, "ann", popular_from, day(0))

  var words = plain_words(name)
  rng.shuffle(edit words)
  newcomer = words.join(pick(vocabulary.gaps, edit rng))
  expect index.check(newcomer, "bob", day(0)).recommendation == :refuse
}

test "any text can be registered and checked just if it's acceptable" (
  registered: Text,
  newcomer: Text,
  max_distance: u8,
  endings: List<Text>,
  popularity: u64,
) {
  fillers = endings.map(ending => "x{ending}")
  var index = Index.new(Policy { max_distance, popular_from, protection_period: 0s, fillers })
  if is_plainly_acceptable("x{registered}") {
    index.register("x{registered}", "ann", popularity, day(0))
    expect index.check("X-{registered}", "bob", day(0)).recommendation == :refuse
  } else {
    expect index.register("x{registered}", "ann", popularity, day(0)) fails _
  }

  for name in ["{fillers.first() else ""}x{registered}", "{newcomer}x", "{registered}x"] {
    if is_plainly_acceptable(name) {
      expect index.check(name, "bob", day(0)) succeeds
    } else {
      expect index.check(name, "bob", day(0)) fails _
    }
  }
}
