// The lemmas which show that no disguise is missed, and that what's reported of one is real.

part of disguise

pub proof fn stand_ins_are_no_further(a: [Char], i: Int, b: [Char], j: Int) {
  require 0 <= i <= a.size, 0 <= j <= b.size
  claim prefix_distance(stand_ins(a), i, stand_ins(b), j, :exact)
    <= prefix_distance(a, i, b, j, :by_shape)
  decreases i + j

  if i > 0 and j > 0 {
    stand_ins_are_no_further(a, i - 1, b, j)
    stand_ins_are_no_further(a, i, b, j - 1)
    stand_ins_are_no_further(a, i - 1, b, j - 1)
    appearance.lookalikes_share_a_stand_in(a[i - 1], b[j - 1])
  }

  if i > 1 and j > 1 {
    stand_ins_are_no_further(a, i - 2, b, j - 2)
    appearance.lookalikes_share_a_stand_in(a[i - 1], b[j - 2])
    appearance.lookalikes_share_a_stand_in(a[i - 2], b[j - 1])
  }
}

// How many of the key's first `count` letters are visible.
spec fn seen_before(key: [Char], count: Int) -> Int {
  opaque

  require 0 <= count <= key.size
  claim 0 <= result <= count and result <= visible(key).size

  visible(key[..count]).size
}

proof fn one_more_letter(key: [Char], at: Int) {
  require 0 <= at < key.size
  claim seen_before(key, at + 1) == seen_before(key, at) + Int(is_seen(key[at]))
  claim if is_seen(key[at]) { visible(key)[seen_before(key, at)] == key[at] }
}

proof fn prefixes_get_no_further(a: [Char], i: Int, b: [Char], j: Int, disguised: [Char]) {
  require 0 <= i <= a.size, 0 <= j <= b.size, Likeness.by_shape.equates_all(visible(b), disguised)
  claim prefix_distance(visible(a), seen_before(a, i), disguised, seen_before(b, j), :by_shape)
    <= prefix_distance(a, i, b, j, :exact)
  decreases i + j

  if i > 0 and j > 0 {
    prefixes_get_no_further(a, i - 1, b, j, disguised)
    prefixes_get_no_further(a, i, b, j - 1, disguised)
    prefixes_get_no_further(a, i - 1, b, j - 1, disguised)
    one_more_letter(a, i - 1)
    one_more_letter(b, j - 1)
  }

  if i > 1 and j > 1 {
    prefixes_get_no_further(a, i - 2, b, j - 2, disguised)
    one_more_letter(a, i - 2)
    one_more_letter(b, j - 2)
  }
}

proof fn next_compared_letter(key: [Char], search: Search, at: Int) {
  require 0 <= at < key.size

  spec count = search.letters_of(key[..at]).size
  claim search.letters_of(key[..at + 1]).size == count + Int(search.counts(key[at]))
  claim if search.counts(key[at]) {
    count < search.letters_of(key).size and search.letters_of(key)[count] == key[at]
  }
}

proof fn one_more_character(found: [DisguisedCharacter], key: [Char], at: Int) {
  require 0 <= at < key.size
  claim if seen_through(key[..at], found) is some(plain) {
    seen_through(key[..at + 1], found) == plain + [key[at]]
  }
}
