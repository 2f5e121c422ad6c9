// Searches the orders of some words for one that spells the newcomer.

part proofs/arrangement

import ./likeness { Likeness, Prepared }
import ./names { NameKey }
import ./words { joined, max_words }

pub spec fn spells(
  order: [NameKey],
  words: [NameKey],
  letters: [Char],
  likeness: Likeness,
) -> Bool {
  is_permutation(order, words) and likeness.equates_all(joined(order), letters)
}

pub fn find_arrangement(
  words: [NameKey],
  newcomer: Prepared,
  likeness: Likeness,
) -> List<NameKey>? {
  proved require words.size <= max_words
  claim if result is some(order) { spells(order, words, newcomer.letters, likeness) }
  claim every order: List<NameKey> {
    if spells(order, words, newcomer.letters, likeness) { result is not none }
  }

  var dead_ends = Set<u32>()
  places = words.map(word => likeness.places_of(likeness.prepare(word), newcomer))
  proof none_used(words)
  arrange(words, newcomer.letters, likeness, places, 0, 0, edit dead_ends)
}

// Spells `letters[at..]` with all the words that aren't used yet. `places` says where each word
// fits, so that a step compares no letters. `used` has a bit for each word, and `dead_ends` has the
// values of it that have led nowhere.
fn arrange(
  words: [NameKey],
  letters: [Char],
  likeness: Likeness,
  places: [List<Bool>],
  at: Size,
  used: u32,
  edit dead_ends: Set<u32>,
) -> List<NameKey>? {
  proved require words.size <= max_words and used < 1 << words.size
  proved require are_places(places, words, letters, likeness)
  proved require at == used_size(words, used) and at <= letters.size
  proved require every dead in dead_ends { is_dead_end(words, letters, dead, likeness) }
  claim every dead in dead_ends { is_dead_end(words, letters, dead, likeness) }
  claim if result is some(order) {
    spells(order, unused(words, used), letters[at..], likeness)
  } else {
    is_dead_end(words, letters, used, likeness)
  }

  proof all_used(words, used)
  if used == (u32(1) << words.size) - 1 and at == letters.size { return [] }
  if dead_ends.has(used) { return none }
  for position, word in words {
    // None of the words that have been tried can come next.
    invariant every tried in 0..position { not leads_on(words, letters, at, used, tried, likeness) }

    bit = u32(1) << position
    if used & bit != 0 or not places[position][at] { continue }
    proof one_more_used(words, used, position)
    var order = arrange(
      words,
      letters,
      likeness,
      places,
      at + word.size,
      used | bit,
      edit dead_ends,
    ) else continue
    proof joined_with_first(word, order)
    order.insert(0, word)
    return order
  }

  proof no_word_leads_on(words, letters, at, used, likeness)
  dead_ends.add(used)
  none
}
