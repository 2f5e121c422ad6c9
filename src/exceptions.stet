// The pairs of names that the operators have allowed to exist side by side.

import ./names { NameKey }

pub type Pair = (NameKey, NameKey)

// Each pair is kept in both orders.
pub type Exceptions { pairs: Set<Pair> }
  claim every pair in @pairs { pair.0 != pair.1 and @pairs.has((pair.1, pair.0)) }

pub spec fn is_same_pair(a: Pair, b: Pair) -> Bool { a == b or (a.0 == b.1 and a.1 == b.0) }

pub fn Exceptions.new() -> Exceptions { Exceptions { pairs: Set() } }

pub fn Exceptions.covers(self, pair: Pair) -> Bool { @pairs.has(pair) }

pub fn Exceptions.add(edit self, pair: Pair) {
  proved require pair.0 != pair.1

  @pairs.add(pair)
  @pairs.add((pair.1, pair.0))
}

// Returns false if the pair had no exception.
pub fn Exceptions.remove(edit self, pair: Pair) -> Bool {
  was_covered = @pairs.swap_remove(pair)
  @pairs.swap_remove((pair.1, pair.0))
  was_covered
}
