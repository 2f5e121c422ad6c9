// An index of the ids that share a label, such as an appearance.

import fnv

// Only a label's hash is kept, to save memory. So `get` may return other ids too, and its caller
// has to compare the names themselves.
pub type Groups { ids: Map<u64, List<u32>> }

pub fn Groups.new() -> Groups { Groups { ids: Map() } }

pub fn Groups.get(self, label: Str) -> [u32] {
  claim every id: u32 { result.has(id) == @holds(label, id) }

  @ids.get(fnv.hash_64(label)) else []
}

// The id is filed under this label. Unlike code's, a proof's label may be too long to hash.
pub spec fn Groups.holds(self, label: [u8], id: u32) -> Bool {
  label.size <= 1 << 48 and @ids.get(fnv.hash_64(label)) is some(ids) and ids.has(id)
}

pub fn Groups.add(edit self, label: Str, id: u32) {
  claim @holds(label, id)
  claim every other: List<u8> {
    every kept: u32 {
      if (old self).holds(other, kept) { @holds(other, kept) }
    }
  }

  @ids.get_or_insert(fnv.hash_64(label), []).push(id)
}
