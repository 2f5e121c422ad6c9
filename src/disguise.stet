// Finds a slip or a rearrangement behind invisible characters, accents and lookalike letters. Scope
// marks are left out of both names, and aren't reported.

part proofs/disguise

import ./appearance {
  bare, bare_letters, counts_as_bare, is_bare, is_scope_mark, look_alike, skeleton, stand_in,
  stand_ins, unscoped,
}
import ./distance { distance_by, edit_distance, prefix_distance }
import ./likeness { Likeness }
import ./slips { Slip, find_mistyping, run_left_to_right, with_slips }
import ./word_order { find_word_order, have_same_words, is_word_order }
import ./words { as_keys, joined }

// All that differs between two names, where a disguise hides how close they are.
pub data Disguise {
  // What turns the registered name into the newcomer, once these characters are seen through.
  change: Change,
  in_registered: List<DisguisedCharacter>,
  in_newcomer: List<DisguisedCharacter>,
}

pub type Change =
  // The registered name's words in the newcomer's order, without their overlooked characters.
  | words(List<Text>)
  // The fewest slips, from left to right. Their positions count overlooked characters and scope
  // marks too, and a swapped pair may have some between them.
  | slips(List<Slip>)

// `at` is a position in the canonical form of the name that has the character, counted from 0.
pub data DisguisedCharacter {
  at: Size,
  character: Char,
  // The registered name's character that it stands for, or none if it's overlooked.
  looks_like: Char?,
}

pub spec fn are_close_in_disguise(
  registered: [Char],
  spelling: Str,
  newcomer: [Char],
  max_distance: Int,
) -> Bool {
  have_same_words(registered, spelling, newcomer, :by_shape)
    or distance_by(bare(registered), bare(newcomer), :by_shape) <= max_distance
}

// The change and the disguised characters are all that differs between the two names.
pub spec fn Disguise.is_real(self, registered: [Char], spelling: Str, newcomer: [Char]) -> Bool {
  opaque
  if have_same_words(registered, spelling, newcomer, :by_shape) {
    @has_real_words(registered, spelling, newcomer)
  } else {
    @has_real_slips(registered, newcomer)
  }
}

spec fn Disguise.has_real_words(self, registered: [Char], spelling: Str, newcomer: [Char]) -> Bool {
  @change is :words(order)
    and is_word_order(as_keys(order), registered, spelling, newcomer, :by_shape)
    and explain(@in_registered, registered, bare(registered))
    and explain(@in_newcomer, newcomer, joined(as_keys(order)))
}

spec fn Disguise.has_real_slips(self, registered: [Char], newcomer: [Char]) -> Bool {
  @change is :slips(slips)
    and slips.size == distance_by(bare(registered), bare(newcomer), :by_shape)
    and slips.all(slip => is_at_a_bare_place(slip, registered))
    and run_left_to_right(among_bare(slips, registered), 0)
    and with_slips(bare(registered), among_bare(slips, registered)) is some(typed)
    and explain(@in_registered, registered, bare(registered))
    and explain(@in_newcomer, newcomer, typed)
}

// Each character really is disguised, and seeing through them all makes `letters` of the key.
pub spec fn explain(characters: [DisguisedCharacter], key: [Char], letters: [Char]) -> Bool {
  characters.all(one => one.is_disguised())
    and seen_through(key, characters) is some(plain)
    and letters == unscoped(plain)
}

spec fn DisguisedCharacter.is_disguised(self) -> Bool {
  letter =
    @looks_like else return not counts_as_bare(@character) and @character is not '@' | '/' | ':'
  letter != @character and look_alike([letter], [@character])
}

// Gives none unless the characters run from left to right, and each is at its place in the key.
spec fn seen_through(key: [Char], characters: [DisguisedCharacter]) -> [Char]? {
  decreases characters.size

  last = characters.last() else return key
  if last.at >= key.size or key[last.at] != last.character { return none }
  before = try seen_through(key[..last.at], characters[..characters.size - 1])
  after = key[last.at + 1..]
  if last.looks_like is some(letter) { before + [letter] + after } else { before + after }
}

pub spec fn is_at_a_bare_place(slip: Slip, key: [Char]) -> Bool {
  at = slip.position()
  at == key.size or (at < key.size and counts_as_bare(key[at]))
}

// The same slips, with positions that only count the key's bare letters.
pub spec fn among_bare(slips: [Slip], key: [Char]) -> [Slip] {
  slips.map(slip => slip.moved_to(count_before(key, min(slip.position(), key.size))))
}

// However `plain` is disguised, it gets no further from the registered name.
pub proof fn a_disguise_adds_no_slips(registered: [Char], plain: [Char], disguised: [Char]) {
  require Likeness.by_shape.equates_all(bare(plain), bare(disguised))
  claim distance_by(bare(registered), bare(disguised), :by_shape)
    <= edit_distance(registered, plain)

  prefixes_get_no_further(registered, registered.size, plain, plain.size, bare(disguised))
}

// So a search among skeletons finds every name that's within the distance, disguised or not.
pub proof fn skeletons_are_no_further(a: [Char], b: [Char]) {
  claim edit_distance(skeleton(a), skeleton(b)) <= distance_by(bare(a), bare(b), :by_shape)
  claim edit_distance(skeleton(a), skeleton(b)) <= edit_distance(a, b)

  a_disguise_adds_no_slips(a, b, b)
  stand_ins_are_no_further(bare(a), bare(a).size, bare(b), bare(b).size)
}

// Returns the words if the newcomer has them, and otherwise the slips. `spelling` is the registered
// name as it was written.
pub fn find_disguise(
  registered: [Char],
  spelling: Str,
  newcomer: [Char],
  max_distance: u8,
) -> Disguise? {
  claim (result is not none) == are_close_in_disguise(registered, spelling, newcomer, max_distance)
  claim if result is some(found) { found.is_real(registered, spelling, newcomer) }

  find_disguised_words(registered, spelling, newcomer)
    else find_disguised_slips(registered, newcomer, max_distance)
}

fn find_disguised_words(registered: [Char], spelling: Str, newcomer: [Char]) -> Disguise? {
  claim (result is not none) == have_same_words(registered, spelling, newcomer, :by_shape)
  claim if result is some(found) { found.has_real_words(registered, spelling, newcomer) }

  order = try find_word_order(registered, spelling, newcomer, :by_shape)
  reordered = letters_of_words(order)
  Disguise {
    change: :words(order),
    in_registered: disguised_characters(registered, bare_letters(registered)),
    in_newcomer: disguised_characters(newcomer, reordered),
  }
}

fn letters_of_words(words: [Text]) -> List<Char> {
  claim result == joined(as_keys(words))

  var letters = List<Char>()
  for word in words { letters.append(word.char_list()) }

  letters
}

fn find_disguised_slips(registered: [Char], newcomer: [Char], max_distance: u8) -> Disguise? {
  claim (result is not none)
    == (distance_by(bare(registered), bare(newcomer), :by_shape) <= max_distance)
  claim if result is some(found) { found.has_real_slips(registered, newcomer) }

  (old_letters, new_letters) = (bare_letters(registered), bare_letters(newcomer))
  found = try find_mistyping(old_letters, new_letters, max_distance, :by_shape)
  Disguise {
    change: :slips(placed(found.slips, registered)),
    in_registered: disguised_characters(registered, old_letters),
    in_newcomer: disguised_characters(newcomer, found.typed),
  }
}

// How many of the key's first `count` letters are bare.
spec fn count_before(key: [Char], count: Int) -> Int {
  opaque

  require 0 <= count <= key.size
  claim 0 <= result <= count and result <= bare(key).size

  bare(key[..count]).size
}

// `read_as` has what each of the key's bare letters stands for.
pub fn disguised_characters(key: [Char], read_as: [Char]) -> List<DisguisedCharacter> {
  proved require Likeness.by_shape.equates_all(read_as, bare(key))
  claim explain(result, key, read_as)

  var found = List<DisguisedCharacter>(), next: Size = 0
  for at, character in key {
    invariant next == count_before(key, at) and next <= read_as.size
    invariant explain(found, key[..at], read_as[..next])

    proof one_more_letter(key, at)
    proof one_more_character(found, key, at)
    if is_bare(character) {
      if character != read_as[next] {
        found.push(DisguisedCharacter { at, character, looks_like: read_as[next] })
      }

      next += 1
    } else if not is_scope_mark(character) {
      found.push(DisguisedCharacter { at, character, looks_like: none })
    }
  }

  found
}

// Gives slips among a key's bare letters their positions in the whole key.
pub fn placed(slips: [Slip], key: [Char]) -> List<Slip> {
  claim among_bare(result, key) == slips
  claim result.all(slip => is_at_a_bare_place(slip, key))

  places = bare_places(key)
  slips.map(slip => slip.moved_to(places[slip.position()]))
}

// Returns the position of each bare letter, and then of the key's end.
fn bare_places(key: [Char]) -> List<Size> {
  claim every count, place in result {
    place <= key.size
      and count_before(key, place) == count
      and (place == key.size or counts_as_bare(key[place]))
  }

  var places = List<Size>()
  for at, letter in key {
    invariant places.size == count_before(key, at)

    if is_bare(letter) { places.push(at) }
  }

  places.push(key.size)
  places
}
