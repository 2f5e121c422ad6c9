// Says in which ways a newcomer resembles one registered name.

import ./appearance { Substitution, are_all_differences, find_substitutions, look_alike }
import ./disguise { Disguise, are_close_in_disguise, find_disguise }
import ./distance { edit_distance }
import ./padding { Padding, find_padding, share_a_stem }
import ./pairing { Pairing }
import ./slips { Slip, find_slips, run_left_to_right, with_slips }
import ./word_order { find_open_word_order, is_open_word_order, openly_have_same_words }
import ./words { as_keys }

// One way in which a newcomer could be mistaken for a registered name, with the exact differences.
pub type Resemblance =
  // They differ only in case or separators, if at all.
  | same_name
  // They differ only in characters that look alike.
  | looks_alike(List<Substitution>)
  // The newcomer is made of the registered name's words, in this order.
  | same_words(List<Text>)
  // The fewest slips that turn the registered name into the newcomer, from left to right.
  | mistyped(List<Slip>)
  // They're close in none of those ways, but a disguise hides slips or rearranged words.
  | disguised(Disguise)
  // They're close in none of those five ways, but the registered name is popular, and the newcomer
  // is one of its stems with fillers added, dropped or changed.
  | padded(Padding)

// They're close in one of the six ways. `is_popular` is about the registered name.
pub spec fn are_close(pairing: Pairing, is_popular: Bool) -> Bool {
  are_close_without_fillers(pairing) or (is_popular and share_a_stem(pairing))
}

pub spec fn are_close_without_fillers(pairing: Pairing) -> Bool {
  Pairing { registered, spelling, newcomer, max_distance, .. } = pairing
  are_openly_close(registered, spelling, newcomer, max_distance)
    or are_close_in_disguise(registered, spelling, newcomer, max_distance)
}

// They're close by one kind of change alone.
pub spec fn are_openly_close(
  registered: [Char],
  spelling: Str,
  newcomer: [Char],
  max_distance: Int,
) -> Bool {
  edit_distance(registered, newcomer) <= max_distance
    or look_alike(registered, newcomer)
    or openly_have_same_words(registered, spelling, newcomer)
}

// Each of `ways` has the real differences, and no way in which two different names are close is
// left out.
pub spec fn are_the_resemblances(ways: [Resemblance], pairing: Pairing, is_popular: Bool) -> Bool {
  opaque
  Pairing { registered, spelling, newcomer, max_distance, .. } = pairing
  if registered == newcomer { return ways is [:same_name] }
  fewest = edit_distance(registered, newcomer)
  are_real = every way in ways {
    match way {
      :same_name => false
      :looks_alike(changes) => are_all_differences(changes, registered, newcomer)
        and changes.all(change => change.is_disguise())
      :same_words(order) => is_open_word_order(as_keys(order), registered, spelling, newcomer)
      :mistyped(slips) => slips.size == fewest
        and run_left_to_right(slips, 0)
        and with_slips(registered, slips) == newcomer
      :disguised(disguise) => disguise.is_real(registered, spelling, newcomer)
      :padded(padding) => padding.is_real(pairing)
    }
  }

  is_only_disguised = are_close_in_disguise(registered, spelling, newcomer, max_distance)
    and not are_openly_close(registered, spelling, newcomer, max_distance)
  is_only_padded = is_popular and share_a_stem(pairing) and not are_close_without_fillers(pairing)

  are_real
    and ways.count(way => way is :looks_alike(_)) == Int(look_alike(registered, newcomer))
    and ways.count(way => way is :same_words(_))
      == Int(openly_have_same_words(registered, spelling, newcomer))
    and ways.count(way => way is :mistyped(_)) == Int(fewest <= max_distance)
    and ways.count(way => way is :disguised(_)) == Int(is_only_disguised)
    and ways.count(way => way is :padded(_)) == Int(is_only_padded)
}

// Returns an empty list if the two aren't close.
pub fn find_resemblances(pairing: Pairing, is_popular: Bool) -> List<Resemblance> {
  claim result.has(:same_name) == (pairing.registered == pairing.newcomer)
  claim result.is_empty() != are_close(pairing, is_popular)
  claim are_the_resemblances(result, pairing, is_popular)
  claim result.any(way => way.is_strong()) == are_openly_close(
    pairing.registered,
    pairing.spelling,
    pairing.newcomer,
    min(pairing.max_distance, 1),
  )

  Pairing { registered, spelling, newcomer, max_distance, .. } = pairing
  proof distance.only_itself_at_no_distance(registered, newcomer)
  if registered == newcomer { return [:same_name] }
  var ways = List<Resemblance>()
  if find_substitutions(registered, newcomer) is some(found) { ways.push(:looks_alike(found)) }
  if find_open_word_order(registered, spelling, newcomer) is some(words) {
    ways.push(:same_words(words))
  }

  if find_slips(registered, newcomer, max_distance) is some(slips) { ways.push(:mistyped(slips)) }
  if not ways.is_empty() { return ways }

  // Each of these only counts if no earlier way does.
  if find_disguise(registered, spelling, newcomer, max_distance) is some(found) {
    return [:disguised(found)]
  }

  if is_popular and find_padding(pairing) is some(found) { return [:padded(found)] }
  []
}

// Two names that are close without fillers resemble each other in the same ways with any others.
pub proof fn fillers_change_no_other_way(a: Pairing, b: Pairing, is_popular: Bool) {
  require a.registered == b.registered, a.spelling == b.spelling, a.newcomer == b.newcomer
  require a.max_distance == b.max_distance, are_close_without_fillers(a)
  claim find_resemblances(a, is_popular) == find_resemblances(b, is_popular)
}

// People often make one slip, but seldom the very two or more that lead to another name. Honest
// names can seem disguised, as `rustix` does beside `rustls`, or padded, as `numpy` does beside
// `num`.
pub fn Resemblance.is_strong(self) -> Bool {
  match self {
    :same_name | :looks_alike(_) | :same_words(_) => true
    :mistyped(slips) => slips.size == 1
    :disguised(_) | :padded(_) => false
  }
}
