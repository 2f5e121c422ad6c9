// Says when a comparison counts two characters as equal.

import ./appearance { letters_look_alike, look_alike }

// Looking alike isn't transitive, since η passes for both n and h. So letters can't be replaced by
// their shapes and then compared exactly, and each comparison has to ask about each pair.
pub type Likeness = exact | by_shape

pub spec fn Likeness.equates(self, a: Char, b: Char) -> Bool {
  a == b or (self is :by_shape and look_alike([a], [b]))
}

pub inline fn Likeness.is_match(self, a: Char, b: Char) -> Bool {
  claim result == @equates(a, b)

  a == b or (self is :by_shape and letters_look_alike(a, b))
}

pub spec fn Likeness.equates_all(self, a: [Char], b: [Char]) -> Bool {
  claim if self is :exact { result == (a == b) }

  a.size == b.size and every at in 0..a.size { @equates(a[at], b[at]) }
}

pub fn Likeness.starts_with(self, letters: [Char], start: [Char]) -> Bool {
  claim result == (start.size <= letters.size and @equates_all(start, letters[..start.size]))

  start.size <= letters.size and every at in 0..start.size { @is_match(start[at], letters[at]) }
}

pub fn Likeness.ends_with(self, letters: [Char], end: [Char]) -> Bool {
  claim result
    == (end.size <= letters.size and @equates_all(end, letters[letters.size - end.size..]))

  end.size <= letters.size and @starts_with(letters[letters.size - end.size..], end)
}
