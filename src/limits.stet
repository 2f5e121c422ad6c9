// Says which names can be checked or registered.

import unicode
import ./appearance { is_seen, is_visible }

pub spec fn is_acceptable(key: [Char]) -> Bool {
  opaque
  0 < key.size <= 256 and not has_direction_control(key) and not splits_a_letter(key)
}

// These can have a name displayed in another order than the one in which it's compared.
pub fn has_direction_control(key: [Char]) -> Bool {
  key.any(letter => Int(letter) is 0x61c | 0x200e | 0x200f | 0x202a..=0x202e | 0x2066..=0x2069)
}

// Only invisible characters and accents keep a character from joining an earlier one. An accent
// that's kept from its letter doesn't count, since it's overlooked wherever it is.
pub spec fn splits_a_letter(key: [Char]) -> Bool {
  opaque
  any second in 0..key.size {
    any first in 0..second - 1 {
      is_seen(key[second])
        and would_join(key[first], key[second])
        and every between in first + 1..second { not is_seen(key[between]) }
    }
  }
}

// Each match lists all of a newcomer's disguised characters, so this bounds a match's size.
pub const max_name_size = 256

// A letter in parts can be displayed as the whole one, but would be compared as several.
pub fn has_split_letter(key: [Char]) -> Bool {
  claim result == splits_a_letter(key)

  // The first part may be an accent itself, as it is in some Kannada vowels.
  var last_visible: Size = 0
  for second, letter in key {
    invariant last_visible <= second and (last_visible == 0 or is_seen(key[last_visible]))
    invariant every between in last_visible + 1..second { not is_seen(key[between]) }

    if not is_visible(letter) { continue }
    if any first in last_visible..second - 1 { would_join(key[first], letter) } { return true }
    last_visible = second
  }

  false
}

fn would_join(first: Char, second: Char) -> Bool {
  unicode.nfc("{first}{second}").char_count() == 1
}
