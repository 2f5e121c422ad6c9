// Outside ASCII, a letter's shape takes far longer to work out than to compare. So a search that
// comes back to a letter compares its glyph, which keeps the shape.

part of appearance

pub type Glyph { pub readonly letter: Char, shape: List<Char>? }
  claim if @shape is some(known) { known == shapes([@letter]) }

pub fn Glyph.with_shape(letter: Char) -> Glyph {
  claim result.letter == letter

  Glyph { letter, shape: appearance_of([letter]) }
}

// For a search that's exact, and so never asks what the letter looks like.
pub fn Glyph.without_shape(letter: Char) -> Glyph {
  claim result.letter == letter

  Glyph { letter, shape: none }
}

pub fn Glyph.looks_like(self, other: Glyph) -> Bool {
  claim result == look_alike([@letter], [other.letter])

  if @shape is some(left) and other.shape is some(right) { return are_alike_shapes(left, right) }
  letters_look_alike(@letter, other.letter)
}
