// Draws names, and changes and disguises them as an impostor would.

import random
import /src/plain { imitations }

const invisible = "\u{200b}\u{ad}\u{2060}\u{fe0f}\u{301}\u{20dd}\0".char_list()

// Swaps some letters for lookalikes, one for one, and adds invisible characters and accents.
pub fn with_disguises(name: Str, edit rng: random.Rng) -> Text {
  var result = ""
  for letter in name.chars {
    fakes =
      imitations.filter(((real, _)) => real == "{letter}").flat_map(((_, row)) => row.char_list())
    result.push_char(if rng.below(2) == 0 { rng.choice(fakes) else letter } else { letter })
    if rng.below(4) == 0 { result.push_char(invisible[rng.below(invisible.size)]) }
  }

  result
}

pub fn any_letter(edit rng: random.Rng) -> Char { Char(u32(Int('a') + rng.below(26))) }

pub fn any_words(edit rng: random.Rng) -> List<Text> {
  List.filled_by(
    1 + rng.below(4),
    _ => List.filled_by(4 + rng.below(4), _ => "{any_letter(edit rng)}").join(""),
  )
}

pub fn make_a_slip(edit letters: List<Char>, kind: Int, at: Int, edit rng: random.Rng) {
  match kind {
    0 => letters.insert(at, any_letter(edit rng))
    1 => _ = letters.remove(at)
    2 => letters[at] = any_letter(edit rng)
    else => letters.swap(at, at + 1)
  }
}
