// A key's skeleton has one character for each of its bare letters, and the same one for letters
// that look alike. So no disguise or scope mark changes it, and a slip changes it by one slip at
// most.

part of appearance

pub spec fn skeleton(key: [Char]) -> [Char] { stand_ins(bare(key)) }

pub spec fn stand_ins(letters: [Char]) -> [Char] { letters.map(letter => stand_in(letter)) }

pub spec fn stand_in(letter: Char) -> Char {
  opaque
  shape = seen_as(letter)
  if shape.size == 0 { return ' ' }
  if shape.size == 1 {
    blurred(shape[0])
  } else {
    merged(shape[0], shape[1], shape[shape.size - 1])
  }
}

pub fn skeleton_of(key: [Char]) -> List<Char> {
  claim result == skeleton(key)

  var letters = List<Char>(), shape = List<Char>()
  for at, letter in key {
    invariant letters == skeleton(key[..at])

    proof shapes_of_one(letter)
    shape.clear()
    add_shape(edit shape, letter)
    last = shape.last() else continue
    if shape.size == 1 and is_scope_mark(last) { continue }
    letters.push(if shape.size == 1 { blurred(last) } else { merged(shape[0], shape[1], last) })
  }

  letters
}

// Hashes a shape of several letters, as m and each Hangul syllable have, to one character above
// U+FFFF. A collision only gives a check more names to compare.
fn merged(first: Char, second: Char, last: Char) -> Char {
  hash = Int(blurred(first)) * 4096 + Int(blurred(second)) * 128 + Int(blurred(last))
  Char(u32(0x10000 + hash % 0x100000))
}
