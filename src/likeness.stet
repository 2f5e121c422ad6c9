// Says when a comparison counts two characters as equal.

import ./appearance { Glyph, letters_look_alike, look_alike }

// Looking alike isn't transitive, since η passes for both n and h. So letters can't be replaced by
// their shapes and then compared exactly, and each comparison has to ask about each pair.
pub type Likeness = exact | by_shape

pub spec fn Likeness.equates(self, a: Char, b: Char) -> Bool {
  a == b or (self is :by_shape and look_alike([a], [b]))
}

pub inline fn Likeness.is_match(self, a: Char, b: Char) -> Bool {
  claim result == @equates(a, b)

  a == b or (self is :by_shape and letters_look_alike(a, b))
}

pub spec fn Likeness.equates_all(self, a: [Char], b: [Char]) -> Bool {
  claim if self is :exact { result == (a == b) }

  a.size == b.size and every at in 0..a.size { @equates(a[at], b[at]) }
}

pub fn Likeness.starts_with(self, letters: [Char], start: [Char]) -> Bool {
  claim result == (start.size <= letters.size and @equates_all(start, letters[..start.size]))

  start.size <= letters.size and every at in 0..start.size { @is_match(start[at], letters[at]) }
}

pub fn Likeness.ends_with(self, letters: [Char], end: [Char]) -> Bool {
  claim result
    == (end.size <= letters.size and @equates_all(end, letters[letters.size - end.size..]))

  end.size <= letters.size and @starts_with(letters[letters.size - end.size..], end)
}

pub inline fn Likeness.glyph(self, letter: Char) -> Glyph {
  claim result.letter == letter

  if self is :exact { Glyph.without_shape(letter) } else { Glyph.with_shape(letter) }
}

pub inline fn Likeness.is_glyph_match(self, a: Glyph, b: Glyph) -> Bool {
  claim result == @equates(a.letter, b.letter)

  a.letter == b.letter or (self is :by_shape and a.looks_like(b))
}

// Letters that a search is about to compare many times.
pub type Prepared { pub readonly letters: List<Char>, pub readonly glyphs: List<Glyph> }
  claim @glyphs.size == @letters.size
    and every at, glyph in @glyphs { glyph.letter == @letters[at] }

pub fn Likeness.prepare(self, letters: [Char]) -> Prepared {
  claim result.letters == letters

  Prepared { letters, glyphs: letters.map(letter => @glyph(letter)) }
}

// Returns whether the run is found at each position of the letters, and at their end.
pub fn Likeness.places_of(self, run: Prepared, among: Prepared) -> List<Bool> {
  spec size = run.letters.size
  spec letters = among.letters
  claim result.size == letters.size + 1
  claim every at, is_found in result {
    is_found == (at + size <= letters.size and @equates_all(run.letters, letters[at..at + size]))
  }

  List.filled_by(among.glyphs.size + 1, at => {
    at + run.glyphs.size <= among.glyphs.size
      and every i, glyph in run.glyphs { @is_glyph_match(glyph, among.glyphs[at + i]) }
  })
}
