// The lemmas about shapes and bare letters, and those which show that the substitutions are real.

part of appearance

// If two keys look alike, so do their parts, when they're cut after as much of their shapes.
proof fn alike_parts(a: [Char], i: Int, b: [Char], j: Int) {
  require 0 <= i <= a.size, 0 <= j <= b.size
  require look_alike(a, b), shapes(a[..i]).size == shapes(b[..j]).size
  claim look_alike(a[..i], b[..j]) and look_alike(a[i..], b[j..])

  shapes_of_parts(a, i)
  shapes_of_parts(b, j)
}

proof fn shapes_of_parts(key: [Char], cut: Int) {
  require 0 <= cut <= key.size

  spec size = shapes(key[..cut]).size
  claim size <= shapes(key).size
  claim shapes(key[..cut]) == shapes(key)[..size] and shapes(key[cut..]) == shapes(key)[size..]
}

proof fn shapes_of_one(letter: Char) { claim shapes([letter]) == seen_as(letter) }

pub proof fn lookalikes_share_a_stand_in(a: Char, b: Char) {
  claim if look_alike([a], [b]) { stand_in(a) == stand_in(b) }

  shapes_of_one(a)
  shapes_of_one(b)
}

pub proof fn bare_is_unscoped(key: [Char]) {
  claim bare(unscoped(key)) == bare(key)

  if key.last() is some(last) { bare_is_unscoped(key[..key.size - 1]) }
}
