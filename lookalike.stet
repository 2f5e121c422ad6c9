// An index of a registry's package names, which finds those that a newcomer could be mistaken for.

import ./src/names { key_of, text_of }

// Returns the name without its case or separators. Two names are the same name if these are equal.
export fn canonical_name(name: Str) -> Text { text_of(key_of(name)) }
