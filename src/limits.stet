// Says which names can be checked or registered.

pub spec fn is_acceptable(key: [Char]) -> Bool { 0 < key.size <= 256 }

// Each match lists all of a newcomer's disguised characters, so this bounds a match's size.
pub const max_name_size = 256
