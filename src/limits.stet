// Says which names can be checked or registered.

import unicode
import ./appearance { is_seen, is_visible }

// Each match lists all of a newcomer's disguised characters, so this bounds a match's size.
pub const max_name_size = 256

pub spec fn is_acceptable(key: [Char]) -> Bool {
  opaque
  0 < key.size <= 256 and not has_direction_control(key) and not splits_a_letter(key)
}

// These can have a name displayed in another order than the one in which it's compared.
pub fn has_direction_control(key: [Char]) -> Bool {
  key.any(letter => Int(letter) is 0x61c | 0x200e | 0x200f | 0x202a..=0x202e | 0x2066..=0x2069)
}

// Only invisible characters and accents keep a character from joining an earlier one. An accent
// that's kept from its letter doesn't count, since it's overlooked wherever it is.
pub spec fn splits_a_letter(key: [Char]) -> Bool {
  opaque
  any second in 0..key.size {
    any first in 0..second - 1 {
      is_seen(key[second])
        and would_join(key[first], key[second])
        and every between in first + 1..second { not is_seen(key[between]) }
    }
  }
}

// A letter in parts can be displayed as the whole one, but would be compared as several.
pub fn has_split_letter(key: [Char]) -> Bool {
  claim result == splits_a_letter(key)

  for second, letter in key {
    if not can_join(letter) { continue }

    // The first part may be an accent itself, as it is in some Kannada vowels.
    for gap in reverse 1..second {
      invariant every between in gap..second { not is_seen(key[between]) }

      if is_visible(key[gap]) { break }
      if is_visible(letter) and would_join(key[gap - 1], letter) { return true }
    }
  }

  false
}

fn would_join(first: Char, second: Char) -> Bool {
  claim if result { can_join(second) }

  can_join(second) and unicode.nfc("{first}{second}").char_count() == 1
}

// No other visible character joins the one before it. These are the spacing marks, Hangul's vowels
// and final consonants, and two vowels of Kirat Rai.
fn can_join(letter: Char) -> Bool {
  Int(letter) is 0x1161..=0x11c2 | 0x16d67 | 0x16d68 or unicode.category(letter) is :spacing_mark
}
