// The lemmas which show that no disguise is missed, and that what's reported of one is real.

part of disguise

pub proof fn stand_ins_are_no_further(a: [Char], i: Int, b: [Char], j: Int) {
  require 0 <= i <= a.size, 0 <= j <= b.size
  claim prefix_distance(stand_ins(a), i, stand_ins(b), j, :exact)
    <= prefix_distance(a, i, b, j, :by_shape)
  decreases i + j

  if i > 0 and j > 0 {
    stand_ins_are_no_further(a, i - 1, b, j)
    stand_ins_are_no_further(a, i, b, j - 1)
    stand_ins_are_no_further(a, i - 1, b, j - 1)
    appearance.lookalikes_share_a_stand_in(a[i - 1], b[j - 1])
  }

  if i > 1 and j > 1 {
    stand_ins_are_no_further(a, i - 2, b, j - 2)
    appearance.lookalikes_share_a_stand_in(a[i - 1], b[j - 2])
    appearance.lookalikes_share_a_stand_in(a[i - 2], b[j - 1])
  }
}

proof fn one_more_letter(key: [Char], at: Int) {
  require 0 <= at < key.size
  claim count_before(key, at + 1) == count_before(key, at) + Int(counts_as_bare(key[at]))
  claim if counts_as_bare(key[at]) { bare(key)[count_before(key, at)] == key[at] }
}

proof fn prefixes_get_no_further(a: [Char], i: Int, b: [Char], j: Int, disguised: [Char]) {
  require 0 <= i <= a.size, 0 <= j <= b.size, Likeness.by_shape.equates_all(bare(b), disguised)
  claim prefix_distance(bare(a), count_before(a, i), disguised, count_before(b, j), :by_shape)
    <= prefix_distance(a, i, b, j, :exact)
  decreases i + j

  if i > 0 and j > 0 {
    prefixes_get_no_further(a, i - 1, b, j, disguised)
    prefixes_get_no_further(a, i, b, j - 1, disguised)
    prefixes_get_no_further(a, i - 1, b, j - 1, disguised)
    one_more_letter(a, i - 1)
    one_more_letter(b, j - 1)
  }

  if i > 1 and j > 1 {
    prefixes_get_no_further(a, i - 2, b, j - 2, disguised)
    one_more_letter(a, i - 2)
    one_more_letter(b, j - 2)
  }
}

proof fn one_more_character(found: [DisguisedCharacter], key: [Char], at: Int) {
  require 0 <= at < key.size
  claim if seen_through(key[..at], found) is some(plain) {
    seen_through(key[..at + 1], found) == plain + [key[at]]
  }
}
