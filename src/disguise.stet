// Finds a slip or a rearrangement behind invisible characters, accents and lookalike letters.

part proofs/disguise

import ./appearance { is_seen, is_visible, skeleton, stand_in, stand_ins, visible }
import ./distance { distance_by, edit_distance, prefix_distance }
import ./likeness { Likeness }
import ./slips { Slip, find_mistyping }
import ./words { find_word_order, have_same_words, is_in_a_word, is_scope_mark }

// All that differs between two names, where a disguise hides how close they are.
pub data Disguise {
  // What turns the registered name into the newcomer, once these characters are seen through.
  change: Change,
  in_registered: List<DisguisedCharacter>,
  in_newcomer: List<DisguisedCharacter>,
}

pub type Change =
  // The registered name's words in the newcomer's order, without their overlooked characters.
  | words(List<Text>)
  // The fewest slips, from left to right. Their positions count overlooked characters too.
  | slips(List<Slip>)

// `at` is a position in the canonical form of the name that has the character, counted from 0.
pub data DisguisedCharacter {
  at: Size,
  character: Char,
  // The registered name's character that it stands for, or none if it's overlooked.
  looks_like: Char?,
}

pub spec fn are_close_in_disguise(
  registered: [Char],
  spelling: Str,
  newcomer: [Char],
  max_distance: Int,
) -> Bool {
  have_same_words(registered, spelling, newcomer, :by_shape)
    or distance_by(visible(registered), visible(newcomer), :by_shape) <= max_distance
}

// However `plain` is disguised, it gets no further from the registered name.
pub proof fn a_disguise_adds_no_slips(registered: [Char], plain: [Char], disguised: [Char]) {
  require Likeness.by_shape.equates_all(visible(plain), visible(disguised))
  claim distance_by(visible(registered), visible(disguised), :by_shape)
    <= edit_distance(registered, plain)

  prefixes_get_no_further(registered, registered.size, plain, plain.size, visible(disguised))
}

// So a search among skeletons finds every name that's within the distance, disguised or not.
pub proof fn skeletons_are_no_further(a: [Char], b: [Char]) {
  claim edit_distance(skeleton(a), skeleton(b)) <= distance_by(visible(a), visible(b), :by_shape)
  claim edit_distance(skeleton(a), skeleton(b)) <= edit_distance(a, b)

  a_disguise_adds_no_slips(a, b, b)
  stand_ins_are_no_further(visible(a), visible(a).size, visible(b), visible(b).size)
}

// Returns the words if the newcomer has them, and otherwise the slips. `spelling` is the registered
// name as it was written.
pub fn find_disguise(
  registered: [Char],
  spelling: Str,
  newcomer: [Char],
  max_distance: u8,
) -> Disguise? {
  claim (result is not none) == are_close_in_disguise(registered, spelling, newcomer, max_distance)

  find_disguised_words(registered, spelling, newcomer)
    else find_disguised_slips(registered, newcomer, max_distance)
}

fn find_disguised_words(registered: [Char], spelling: Str, newcomer: [Char]) -> Disguise? {
  order = try find_word_order(registered, spelling, newcomer, :by_shape)
  reordered = order.flat_map(word => word.char_list())
  Disguise {
    change: :words(order),
    in_registered: disguised_characters(registered, :words, compared_letters(registered, :words)),
    in_newcomer: disguised_characters(newcomer, :words, reordered),
  }
}

fn find_disguised_slips(registered: [Char], newcomer: [Char], max_distance: u8) -> Disguise? {
  (old_letters, new_letters) =
    (compared_letters(registered, :slips), compared_letters(newcomer, :slips))
  found = try find_mistyping(old_letters, new_letters, max_distance, :by_shape)
  places = visible_places(registered)
  Disguise {
    change: :slips(found.slips.map(slip => slip.moved_to(places[slip.position()]))),
    in_registered: disguised_characters(registered, :slips, old_letters),
    in_newcomer: disguised_characters(newcomer, :slips, found.typed),
  }
}

// What's being looked for. A scope mark can be mistyped, but is no part of a word.
type Search = words | slips

fn Search.compares(self, letter: Char) -> Bool {
  match self {
    :words => is_in_a_word(letter)
    :slips => is_visible(letter)
  }
}

fn compared_letters(key: [Char], search: Search) -> List<Char> {
  key.filter(letter => search.compares(letter))
}

// `read_as` has what each of the key's compared letters stands for.
fn disguised_characters(key: [Char], search: Search, read_as: [Char]) -> List<DisguisedCharacter> {
  var found = List<DisguisedCharacter>(), next: Size = 0
  for at, character in key {
    if search.compares(character) {
      if character != read_as[next] {
        found.push(DisguisedCharacter { at, character, looks_like: read_as[next] })
      }

      next += 1
    } else if not is_scope_mark(character) {
      found.push(DisguisedCharacter { at, character, looks_like: none })
    }
  }

  found
}

// Returns the position of each visible letter, and then of the key's end.
fn visible_places(key: [Char]) -> List<Size> {
  var places = List<Size>()
  for at, letter in key {
    if is_visible(letter) { places.push(at) }
  }

  places.push(key.size)
  places
}
