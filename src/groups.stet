// An index of the ids that share a label, such as an appearance.

import fnv

// Only a label's hash is kept, to save memory. So `get` may return other ids too, and its caller
// has to compare the names themselves.
pub type Groups { ids: Map<u64, List<u32>> }

pub fn Groups.new() -> Groups { Groups { ids: Map() } }

pub fn Groups.get(self, label: Str) -> [u32] { @ids.get(fnv.hash_64(label)) else [] }

pub fn Groups.add(edit self, label: Str, id: u32) {
  claim @get(label).has(id)
  claim every other: Text {
    every kept in (old self).get(other) { @get(other).has(kept) }
  }

  @ids.get_or_insert(fnv.hash_64(label), []).push(id)
}
