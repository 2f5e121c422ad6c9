// Says which names can be checked or registered.

import unicode
import ./appearance { is_seen }

pub spec fn is_acceptable(key: [Char]) -> Bool {
  0 < key.size <= 256 and not changes_direction(key) and not splits_a_letter(key)
}

pub spec fn changes_direction(key: [Char]) -> Bool {
  any letter in key { Int(letter) is 0x61c | 0x200e | 0x200f | 0x202a..=0x202e | 0x2066..=0x2069 }
}

// Only invisible characters and accents keep a character from joining an earlier one. An accent
// that's kept from its letter doesn't count, since it's overlooked wherever it is.
pub spec fn splits_a_letter(key: [Char]) -> Bool {
  opaque
  any second in 0..key.size {
    any first in 0..second - 1 {
      is_seen(key[second])
        and would_join(key[first], key[second])
        and every between in first + 1..second { not is_seen(key[between]) }
    }
  }
}

// Each match lists all of a newcomer's disguised characters, so this bounds a match's size.
pub const max_name_size = 256

fn would_join(first: Char, second: Char) -> Bool {
  unicode.nfc("{first}{second}").char_count() == 1
}
