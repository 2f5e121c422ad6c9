// The words that say nothing, such as `js` and `py`, and where a name has them.

import ./names { NameKey, key_of }
import ./words { bare_letters }

// The words are sorted, so that their order in the policy can't show in a report.
pub type Fillers { pub readonly words: List<NameKey> }

// What's compared of a filler.
pub fn filler_letters(filler: Str) -> NameKey { bare_letters(key_of(filler)) }

pub fn Fillers.of(fillers: [Text]) -> Fillers {
  Fillers { words: Set.of(fillers.map(filler => filler_letters(filler))).keys().sorted() }
}
