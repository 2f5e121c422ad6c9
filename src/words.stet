// Finds a registered name's words in a newcomer, in any order.
//
// The newcomer is never split at its own separators. If it were, `parserjson` would get past
// `json-parser`, and its owner would then hold `parser-json`, which is the same name.

part disguised_words, scoped_accents, proofs/words

import unicode
import ./appearance {
  bare, bare_letters, counts_as_bare, is_scope_mark, is_visible, skeleton, skeleton_of, stand_in,
  stand_ins, bare_is_unscoped, unscoped, without_scope_marks,
}
import ./likeness { Likeness, Prepared }
import ./names { NameKey, encoded, is_separator, key_of, text_of }

// Putting n words in order can take 2^n steps, and anyone can register a name. So from this word
// on, the rest of a name moves as one.
const max_words = 12

// Moving one letter to the other end is a slip, and not a change in the order of words.
const min_part_size = 2

// Any order of a name's words has the same letters, so names are indexed by those.
pub fn sorted_letters(key: [Char]) -> Text {
  claim has_sorted_letters(result, key)
  claim every label: Text {
    if has_sorted_letters(label, key) { label == result }
  } by {
    one_sorted_order(label, result, key)
  }

  text_of(key.sorted())
}

pub spec fn has_sorted_letters(label: Str, key: [Char]) -> Bool {
  opaque
  letters = label.chars.remaining()
  is_permutation(letters, key) and letters.sorted((a, b) => a < b)
}

// So a lookup by the newcomer's sorted letters finds every name whose words it has.
pub proof fn same_words_share_a_label(
  registered: [Char],
  spelling: Str,
  newcomer: [Char],
  label: Str,
  likeness: Likeness,
) {
  require have_same_words(registered, spelling, newcomer, likeness),
    has_sorted_letters(label, skeleton(newcomer))
  claim has_sorted_letters(label, skeleton(registered))

  same_words_have_same_letters(registered, spelling, newcomer, likeness)
}

// The newcomer is `order`, which is all of the registered name's words, or its two ends swapped.
// Where one word ends and the next starts is up to `words_of`, and that's only tested.
pub spec fn is_word_order(
  order: [NameKey],
  registered: [Char],
  spelling: Str,
  newcomer: [Char],
  likeness: Likeness,
) -> Bool {
  (words, letters) =
    (words_to_find(registered, spelling, likeness), to_arrange(registered, likeness))
  has_every_word = joined(words) == letters and is_permutation(order, words)
  likeness.equates_all(joined(order), to_arrange(newcomer, likeness))
    and (has_every_word or are_swapped_ends(order, letters))
}

pub spec fn have_same_words(
  registered: [Char],
  spelling: Str,
  newcomer: [Char],
  likeness: Likeness,
) -> Bool {
  opaque
  any order: List<NameKey> {
    is_word_order(order, registered, spelling, newcomer, likeness)
  }
}

spec fn are_swapped_ends(order: [NameKey], letters: [Char]) -> Bool {
  order.size == 2 and order[0].size >= 2 and order[1].size >= 2 and order[1] + order[0] == letters
}

pub spec fn joined(words: [NameKey]) -> [Char] { words.flat_map(word => word) }

spec fn to_arrange(key: [Char], likeness: Likeness) -> [Char] {
  if likeness is :exact { unscoped(key) } else { bare(key) }
}

pub spec fn as_keys(words: [Text]) -> [NameKey] { words.map(word => word.chars.remaining()) }

// Returns the registered name's words in the order that the newcomer has them, or none unless it
// has just those words. `spelling` is that name as it was written.
pub fn find_word_order(
  registered: [Char],
  spelling: Str,
  newcomer: [Char],
  likeness: Likeness,
) -> List<Text>? {
  claim if result is some(order) {
    is_word_order(as_keys(order), registered, spelling, newcomer, likeness)
  }

  claim (result is not none) == have_same_words(registered, spelling, newcomer, likeness)

  proof same_words_have_same_letters(registered, spelling, newcomer, likeness)
  (old_letters, new_letters) =
    (letters_to_arrange(registered, likeness), letters_to_arrange(newcomer, likeness))
  if old_letters.size != new_letters.size { return none }
  var dead_ends = Set<u32>()
  words = words_to_find(registered, spelling, likeness)
  prepared = likeness.prepare(new_letters)
  places = words.map(word => likeness.places_of(likeness.prepare(word), prepared))
  proof none_used(words)
  if arrange(words, new_letters, likeness, places, 0, 0, edit dead_ends) is some(order) {
    return as_texts(order)
  }

  ends = match likeness {
    :exact => swapped_parts(old_letters, new_letters)
    :by_shape => swapped_lookalike_parts(likeness.prepare(old_letters), prepared)
  }

  as_texts(try ends)
}

fn letters_to_arrange(key: [Char], likeness: Likeness) -> List<Char> {
  claim result == to_arrange(key, likeness)

  if likeness is :exact { without_scope_marks(key) } else { bare_letters(key) }
}

pub fn words_to_find(key: [Char], spelling: Str, likeness: Likeness) -> List<NameKey> {
  claim joined(result) == to_arrange(key, likeness)
  claim result.size <= max_words and result.all(word => word.size > 0)

  words = words_of(key, spelling)
  proof bare_is_unscoped(key)
  if likeness is :exact { words } else { bare_words(words) }
}

pub fn as_texts(words: [NameKey]) -> List<Text> {
  claim as_keys(result) == words

  words.map(word => text_of(word))
}

// The words are cut from the whole name's key. Their own keys needn't add up to that one, since an
// accent after a separator joins the letter before it.
fn words_of(key: [Char], spelling: Str) -> List<NameKey> {
  claim joined(result) == unscoped(key)
  claim result.size <= max_words and result.all(word => word.size > 0)

  letters = without_scope_marks(key)
  var words = List<NameKey>(), start: Size = 0
  for offset in later_word_starts(spelling).first_items(max_words - 1) {
    invariant start <= letters.size and joined(words) == letters[..start]

    end = without_scope_marks(key_of(spelling[..offset])).size
    if start < end < letters.size {
      words.push(letters[start..end])
      start = end
    }
  }

  if start < letters.size { words.push(letters[start..]) }
  words
}

// Returns the byte offset of each word but the first.
fn later_word_starts(name: Str) -> List<Int> {
  // An accent that's typed on its own has no case, and would seem to end a run of capitals.
  letters = unicode.char_indices(name)
    .filter(((_, letter)) => unicode.category(letter) is not :nonspacing_mark)
  var starts = List<Int>()
  first = letters.find_where(((_, letter)) => not is_gap(letter)) else return starts
  for at in first + 1..letters.size {
    (offset, letter) = letters[at]
    if not is_gap(letter) and starts_word(letters[at - 1].1, letter, letters.get(at + 1)?.1) {
      starts.push(offset)
    }
  }

  starts
}

fn is_gap(letter: Char) -> Bool { is_separator(letter) or is_scope_mark(letter) }

// A word starts after a gap, at either edge of a number, and at the P of `xmlParser` or
// `XMLParser`.
fn starts_word(previous: Char, letter: Char, next: Char?) -> Bool {
  if is_gap(previous) or previous.is_digit() != letter.is_digit() { return true }
  is_before_lower = next is some(following) and unicode.is_lower(following)
  unicode.is_upper(letter) and (not unicode.is_upper(previous) or is_before_lower)
}

// Spells `letters[at..]` with all the words that aren't used yet. `places` says where each word
// fits, so that a step compares no letters. `used` has a bit for each word, and `dead_ends` has the
// values of it that have led nowhere.
fn arrange(
  words: [NameKey],
  letters: [Char],
  likeness: Likeness,
  places: [List<Bool>],
  at: Size,
  used: u32,
  edit dead_ends: Set<u32>,
) -> List<NameKey>? {
  proved require words.size <= max_words and used < 1 << words.size
  proved require are_places(places, words, letters, likeness)
  proved require at == used_size(words, used) and at <= letters.size
  proved require every dead in dead_ends { is_dead_end(words, letters, dead, likeness) }
  claim every dead in dead_ends { is_dead_end(words, letters, dead, likeness) }
  claim if result is some(order) {
    spells(order, unused(words, used), letters[at..], likeness)
  } else {
    is_dead_end(words, letters, used, likeness)
  }

  proof all_used(words, used)
  if used == (u32(1) << words.size) - 1 and at == letters.size { return [] }
  if dead_ends.has(used) { return none }
  for position, word in words {
    // None of the words that have been tried can come next.
    invariant every tried in 0..position { not leads_on(words, letters, at, used, tried, likeness) }

    bit = u32(1) << position
    if used & bit != 0 or not places[position][at] { continue }
    proof one_more_used(words, used, position)
    var order = arrange(
      words,
      letters,
      likeness,
      places,
      at + word.size,
      used | bit,
      edit dead_ends,
    ) else continue
    proof joined_with_first(word, order)
    order.insert(0, word)
    return order
  }

  proof no_word_leads_on(words, letters, at, used, likeness)
  dead_ends.add(used)
  none
}

// A name such as `pyyaml` doesn't show where its words meet, so it may be cut in two anywhere.
fn swapped_parts(registered: [Char], newcomer: [Char]) -> List<NameKey>? {
  claim if result is some(order) {
    are_swapped_ends(order, registered) and joined(order) == newcomer
  }

  claim every order: List<NameKey> {
    if are_swapped_ends(order, registered) and joined(order) == newcomer { result is not none }
  } by {
    swapped_ends_are_a_rotation(order, registered)
  }

  size = registered.size
  if newcomer.size != size or size < 2 * min_part_size { return none }
  rotations = registered[min_part_size..] + registered[..size - min_part_size]
  cut = min_part_size + try find_run(rotations, newcomer)
  [copy registered[cut..], copy registered[..cut]]
}

// Returns where `run` is in `letters`. It searches them as text, since that takes linear time.
fn find_run(letters: [Char], run: [Char]) -> Size? {
  proved require run.size > 0
  claim if result is some(at) {
    at + run.size <= letters.size and letters[at..at + run.size] == run
  }

  claim every at in 0..=letters.size - run.size {
    if letters[at..at + run.size] == run { result is not none }
  } by {
    letters_are_found_as_bytes(letters, run, at)
  }

  text = text_of(letters)
  offset = try text.find_bytes(text_of(run))
  proof bytes_found_are_letters(letters, run, offset)
  text[..offset].char_count()
}
