// Finds a slip or a rearrangement behind invisible characters, accents and lookalike letters.

part proofs/disguise

import ./appearance { is_seen, is_visible, look_alike, skeleton, stand_in, stand_ins, visible }
import ./distance { distance_by, edit_distance, prefix_distance }
import ./likeness { Likeness }
import ./slips { Slip, find_mistyping, run_left_to_right, with_slips }
import ./words {
  as_keys, bare, counts_in_a_word, find_word_order, have_same_words, is_in_a_word, is_scope_mark,
  is_word_order, joined, unscoped,
}

// All that differs between two names, where a disguise hides how close they are.
pub data Disguise {
  // What turns the registered name into the newcomer, once these characters are seen through.
  change: Change,
  in_registered: List<DisguisedCharacter>,
  in_newcomer: List<DisguisedCharacter>,
}

pub type Change =
  // The registered name's words in the newcomer's order, without their overlooked characters.
  | words(List<Text>)
  // The fewest slips, from left to right. Their positions count overlooked characters too, and a
  // swapped pair may have some between them.
  | slips(List<Slip>)

// `at` is a position in the canonical form of the name that has the character, counted from 0.
pub data DisguisedCharacter {
  at: Size,
  character: Char,
  // The registered name's character that it stands for, or none if it's overlooked.
  looks_like: Char?,
}

pub spec fn are_close_in_disguise(
  registered: [Char],
  spelling: Str,
  newcomer: [Char],
  max_distance: Int,
) -> Bool {
  have_same_words(registered, spelling, newcomer, :by_shape)
    or distance_by(visible(registered), visible(newcomer), :by_shape) <= max_distance
}

// The change and the disguised characters are all that differs between the two names.
pub spec fn Disguise.is_real(self, registered: [Char], spelling: Str, newcomer: [Char]) -> Bool {
  opaque
  if have_same_words(registered, spelling, newcomer, :by_shape) {
    @has_real_words(registered, spelling, newcomer)
  } else {
    @has_real_slips(registered, newcomer)
  }
}

spec fn Disguise.has_real_words(self, registered: [Char], spelling: Str, newcomer: [Char]) -> Bool {
  @change is :words(order)
    and is_word_order(as_keys(order), registered, spelling, newcomer, :by_shape)
    and explain(@in_registered, registered, :words, bare(registered))
    and explain(@in_newcomer, newcomer, :words, joined(as_keys(order)))
}

spec fn Disguise.has_real_slips(self, registered: [Char], newcomer: [Char]) -> Bool {
  @change is :slips(slips)
    and slips.size == distance_by(visible(registered), visible(newcomer), :by_shape)
    and slips.all(slip => is_at_a_compared_place(slip, registered, :slips))
    and run_left_to_right(among_compared(slips, registered, :slips), 0)
    and with_slips(visible(registered), among_compared(slips, registered, :slips)) is some(typed)
    and explain(@in_registered, registered, :slips, visible(registered))
    and explain(@in_newcomer, newcomer, :slips, typed)
}

// Each character really is disguised, and seeing through them all makes `letters` of the key.
pub spec fn explain(
  characters: [DisguisedCharacter],
  key: [Char],
  search: Search,
  letters: [Char],
) -> Bool {
  characters.all(one => one.is_disguised(search))
    and seen_through(key, characters) is some(plain)
    and letters == if search is :words { unscoped(plain) } else { plain }
}

spec fn DisguisedCharacter.is_disguised(self, search: Search) -> Bool {
  letter =
    @looks_like else return not search.counts(@character) and @character is not '@' | '/' | ':'
  letter != @character and look_alike([letter], [@character])
}

// Gives none unless the characters run from left to right, and each is at its place in the key.
spec fn seen_through(key: [Char], characters: [DisguisedCharacter]) -> [Char]? {
  decreases characters.size

  last = characters.last() else return key
  if last.at >= key.size or key[last.at] != last.character { return none }
  before = try seen_through(key[..last.at], characters[..characters.size - 1])
  after = key[last.at + 1..]
  if last.looks_like is some(letter) { before + [letter] + after } else { before + after }
}

pub spec fn is_at_a_compared_place(slip: Slip, key: [Char], search: Search) -> Bool {
  at = slip.position()
  at == key.size or (at < key.size and search.counts(key[at]))
}

// The same slips, with positions that only count the key's compared letters.
pub spec fn among_compared(slips: [Slip], key: [Char], search: Search) -> [Slip] {
  slips.map(slip => slip.moved_to(search.count_before(key, min(slip.position(), key.size))))
}

// However `plain` is disguised, it gets no further from the registered name.
pub proof fn a_disguise_adds_no_slips(registered: [Char], plain: [Char], disguised: [Char]) {
  require Likeness.by_shape.equates_all(visible(plain), visible(disguised))
  claim distance_by(visible(registered), visible(disguised), :by_shape)
    <= edit_distance(registered, plain)

  prefixes_get_no_further(registered, registered.size, plain, plain.size, visible(disguised))
}

// So a search among skeletons finds every name that's within the distance, disguised or not.
pub proof fn skeletons_are_no_further(a: [Char], b: [Char]) {
  claim edit_distance(skeleton(a), skeleton(b)) <= distance_by(visible(a), visible(b), :by_shape)
  claim edit_distance(skeleton(a), skeleton(b)) <= edit_distance(a, b)

  a_disguise_adds_no_slips(a, b, b)
  stand_ins_are_no_further(visible(a), visible(a).size, visible(b), visible(b).size)
}

// Returns the words if the newcomer has them, and otherwise the slips. `spelling` is the registered
// name as it was written.
pub fn find_disguise(
  registered: [Char],
  spelling: Str,
  newcomer: [Char],
  max_distance: u8,
) -> Disguise? {
  claim (result is not none) == are_close_in_disguise(registered, spelling, newcomer, max_distance)
  claim if result is some(found) { found.is_real(registered, spelling, newcomer) }

  find_disguised_words(registered, spelling, newcomer)
    else find_disguised_slips(registered, newcomer, max_distance)
}

fn find_disguised_words(registered: [Char], spelling: Str, newcomer: [Char]) -> Disguise? {
  claim (result is not none) == have_same_words(registered, spelling, newcomer, :by_shape)
  claim if result is some(found) { found.has_real_words(registered, spelling, newcomer) }

  order = try find_word_order(registered, spelling, newcomer, :by_shape)
  reordered = letters_of_words(order)
  Disguise {
    change: :words(order),
    in_registered: disguised_characters(registered, :words, compared_letters(registered, :words)),
    in_newcomer: disguised_characters(newcomer, :words, reordered),
  }
}

fn letters_of_words(words: [Text]) -> List<Char> {
  claim result == joined(as_keys(words))

  var letters = List<Char>()
  for word in words { letters.append(word.char_list()) }

  letters
}

fn find_disguised_slips(registered: [Char], newcomer: [Char], max_distance: u8) -> Disguise? {
  claim (result is not none)
    == (distance_by(visible(registered), visible(newcomer), :by_shape) <= max_distance)
  claim if result is some(found) { found.has_real_slips(registered, newcomer) }

  (old_letters, new_letters) =
    (compared_letters(registered, :slips), compared_letters(newcomer, :slips))
  found = try find_mistyping(old_letters, new_letters, max_distance, :by_shape)
  Disguise {
    change: :slips(placed(found.slips, registered, :slips)),
    in_registered: disguised_characters(registered, :slips, old_letters),
    in_newcomer: disguised_characters(newcomer, :slips, found.typed),
  }
}

// What's being looked for. A scope mark can be mistyped, but is no part of a word.
pub type Search = words | slips

spec fn Search.counts(self, letter: Char) -> Bool {
  if self is :words { counts_in_a_word(letter) } else { is_seen(letter) }
}

spec fn Search.letters_of(self, key: [Char]) -> [Char] { key.filter(letter => @counts(letter)) }

// How many of the key's first `count` letters are compared.
spec fn Search.count_before(self, key: [Char], count: Int) -> Int {
  opaque

  require 0 <= count <= key.size
  claim 0 <= result <= count

  @letters_of(key[..count]).size
}

fn Search.compares(self, letter: Char) -> Bool {
  claim result == @counts(letter)

  match self {
    :words => is_in_a_word(letter)
    :slips => is_visible(letter)
  }
}

fn compared_letters(key: [Char], search: Search) -> List<Char> {
  claim result == search.letters_of(key)
  claim result == if search is :words { bare(key) } else { visible(key) }

  key.filter(letter => search.compares(letter))
}

// `read_as` has what each of the key's compared letters stands for.
pub fn disguised_characters(
  key: [Char],
  search: Search,
  read_as: [Char],
) -> List<DisguisedCharacter> {
  proved require Likeness.by_shape.equates_all(read_as, search.letters_of(key))
  claim explain(result, key, search, read_as)

  var found = List<DisguisedCharacter>(), next: Size = 0
  for at, character in key {
    invariant next == search.letters_of(key[..at]).size and next <= read_as.size
    invariant explain(found, key[..at], search, read_as[..next])

    proof next_compared_letter(key, search, at)
    proof one_more_character(found, key, at)
    if search.compares(character) {
      if character != read_as[next] {
        found.push(DisguisedCharacter { at, character, looks_like: read_as[next] })
      }

      next += 1
    } else if not is_scope_mark(character) {
      found.push(DisguisedCharacter { at, character, looks_like: none })
    }
  }

  found
}

// Gives slips among a key's compared letters their positions in the whole key.
pub fn placed(slips: [Slip], key: [Char], search: Search) -> List<Slip> {
  claim among_compared(result, key, search) == slips
  claim result.all(slip => is_at_a_compared_place(slip, key, search))

  places = compared_places(key, search)
  slips.map(slip => slip.moved_to(places[slip.position()]))
}

// Returns the position of each compared letter, and then of the key's end.
fn compared_places(key: [Char], search: Search) -> List<Size> {
  claim every count, place in result {
    place <= key.size
      and search.count_before(key, place) == count
      and (place == key.size or search.counts(key[place]))
  }

  var places = List<Size>()
  for at, letter in key {
    invariant places.size == search.count_before(key, at)

    if search.compares(letter) { places.push(at) }
  }

  places.push(key.size)
  places
}
