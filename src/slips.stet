// Works out the typing slips between two keys.

import ./distance {
  Comparison, distance_by, edit_distance, prefix_distance, later_letters_are_ignored,
}
import ./likeness { Likeness }

// One typing slip. `at` is a position in the registered name's canonical form, counted in
// characters from 0.
pub type Slip =
  // The newcomer has an extra letter before this position.
  | added(at: Size, letter: Char)
  | dropped(at: Size, letter: Char)
  | replaced(at: Size, registered: Char, newcomer: Char)
  // The newcomer has `second` and then `first`.
  | swapped(at: Size, first: Char, second: Char)

pub fn Slip.position(self) -> Size {
  match self {
    :added(at, _) | :dropped(at, _) | :replaced(at, _, _) | :swapped(at, _, _) => at
  }
}

pub fn Slip.moved_to(self, at: Size) -> Slip {
  match self {
    :added(_, letter) => :added(at, letter)
    :dropped(_, letter) => :dropped(at, letter)
    :replaced(_, registered, newcomer) => :replaced(at, registered, newcomer)
    :swapped(_, first, second) => :swapped(at, first, second)
  }
}

// What some slips make of a key, or none if one of them names a letter that isn't there. They're
// made from last to first, so that none moves another's position.
pub spec fn with_slips(key: [Char], slips: [Slip]) -> [Char]? {
  slip = slips.first() else return key
  with_slip(try with_slips(key, slips[1..]), slip)
}

spec fn with_slip(key: [Char], slip: Slip) -> [Char]? {
  match slip {
    :added(at, letter) => spliced(key, at, [], [letter])
    :dropped(at, letter) => spliced(key, at, [letter], [])
    :replaced(at, registered, newcomer) => spliced(key, at, [registered], [newcomer])
    :swapped(at, first, second) => spliced(key, at, [first, second], [second, first])
  }
}

spec fn spliced(key: [Char], at: Size, before: [Char], after: [Char]) -> [Char]? {
  end = at + before.size
  if end <= key.size and key[at..end] == before { key[..at] + after + key[end..] } else { none }
}

// The slips are all at `start` or later, and each ends before the next begins. So no letter is in
// two of them, and every position is one in the key as it was before any.
pub spec fn run_left_to_right(slips: [Slip], start: Int) -> Bool {
  slip = slips.first() else return true
  (at, size) = match slip {
    :added(at, _) => (at, 0)
    :dropped(at, _) | :replaced(at, _, _) => (at, 1)
    :swapped(at, _, _) => (at, 2)
  }

  at >= start and run_left_to_right(slips[1..], at + size)
}

// Returns the fewest slips that turn one key into the other, from left to right, or none if that
// takes more than `limit`.
pub fn find_slips(registered: [Char], newcomer: [Char], limit: u8) -> List<Slip>? {
  claim (result is none) == (edit_distance(registered, newcomer) > limit)
  claim if result is some(slips) {
    slips.size == edit_distance(registered, newcomer) and with_slips(registered, slips) == newcomer
  }

  claim if result is some(slips) { run_left_to_right(slips, 0) }

  find_mistyping(registered, newcomer, limit, :exact)?.slips
}

// `typed` is what the slips make of the registered key. It only differs from the newcomer in
// letters that count as equal.
pub data Mistyping { slips: List<Slip>, typed: List<Char> }

pub fn find_mistyping(
  registered: [Char],
  newcomer: [Char],
  limit: u8,
  likeness: Likeness,
) -> Mistyping? {
  spec fewest = distance_by(registered, newcomer, likeness)
  claim (result is none) == (fewest > limit)
  claim if result is some(found) {
    found.slips.size == fewest
      and run_left_to_right(found.slips, 0)
      and with_slips(registered, found.slips) == found.typed
      and likeness.equates_all(found.typed, newcomer)
  }

  rows = compare_prefixes(registered, newcomer, limit, likeness)
  prove every size in 0..=registered.size {
    every column in 0..=newcomer.size {
      prefix_distance(rows[size].letters, size, newcomer, column, likeness)
        == prefix_distance(registered, size, newcomer, column, likeness)
    }
  } by {
    later_letters_are_ignored(rows[size].letters, registered, newcomer, likeness)
  }

  var i = registered.size, j = newcomer.size, slips = List<Slip>()
  var left = try rows[i].distance_to_prefix(j)
  var typed = copy newcomer

  // Walks back from the ends of both keys, along a path that never costs more than it has to.
  while i > 0 or j > 0 {
    invariant i <= registered.size and j <= newcomer.size
    invariant left == prefix_distance(registered, i, newcomer, j, likeness) and left <= limit
    invariant slips.size + left == fewest
    invariant likeness.equates_all(typed, newcomer) and typed[..j] == newcomer[..j]
    invariant with_slips(registered, slips) == registered[..i] + typed[j..]
    invariant run_left_to_right(slips, i)

    if i > 0 and rows[i - 1].distance_to_prefix(j) == left - 1 {
      slips.insert(0, :dropped(at: i - 1, letter: registered[i - 1]))
      (i, left) = (i - 1, left - 1)
    } else if j > 0 and rows[i].distance_to_prefix(j - 1) == left - 1 {
      slips.insert(0, :added(at: i, letter: newcomer[j - 1]))
      (j, left) = (j - 1, left - 1)
    } else if rows[i - 1].distance_to_prefix(j - 1) == left - 1 {
      slips.insert(
        0,
        :replaced(at: i - 1, registered: registered[i - 1], newcomer: newcomer[j - 1]),
      )
      (i, j, left) = (i - 1, j - 1, left - 1)
    } else if likeness.is_match(registered[i - 1], newcomer[j - 1])
        and rows[i - 1].distance_to_prefix(j - 1) == left {
      typed[j - 1] = registered[i - 1]
      (i, j) = (i - 1, j - 1)
    } else {
      slips.insert(0, :swapped(at: i - 2, first: registered[i - 2], second: registered[i - 1]))
      (typed[j - 2], typed[j - 1]) = (registered[i - 1], registered[i - 2])
      (i, j, left) = (i - 2, j - 2, left - 1)
    }
  }

  Mistyping { slips, typed }
}

// Compares `target` with each prefix of `key`, starting with the empty one.
fn compare_prefixes(
  key: [Char],
  target: [Char],
  limit: u8,
  likeness: Likeness,
) -> List<Comparison> {
  claim result.size == key.size + 1
  claim every size, row in result {
    row.letters == key[..size]
      and row.target.letters == target
      and row.limit == limit
      and row.likeness == likeness
  }

  var rows: List<Comparison> = [Comparison.new(target, limit, likeness)]
  for at, letter in key { rows.push(rows[at].after(letter)) }

  rows
}
