// Says which names can be checked or registered.

pub spec fn is_acceptable(key: [Char]) -> Bool { 0 < key.size <= 256 }
