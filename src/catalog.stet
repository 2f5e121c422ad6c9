// Holds the listings, and the indexes that find those near a key without a scan.

part proofs/catalog

import ./appearance { look_alike, outline, outline_of, skeleton, skeleton_of }
import ./disguise
import ./distance { edit_distance }
import ./fillers { Fillers }
import ./groups { Groups }
import ./labels { has_sorted_letters, sorted_letters }
import ./names { NameKey, key_of }
import ./padding { have_near_cores, slips_allowed }
import ./pairing { Pairing }
import ./resemblance { are_close }
import ./trie { Trie }
import ./word_order { have_same_words, openly_have_same_words }

// What the index knows about one registered name.
pub data Listing {
  // The name as it was registered, with its case and separators.
  name: Text,
  // The service's id for an account or a team, which is compared exactly.
  owner: Text,
  // Any measure where more is more popular, such as downloads in the last month.
  popularity: u64,
  retired_at: Moment? = none,
}

// The indexes hold positions in `listings`. No listing is ever removed, so those stay valid.
// Spellings and words are indexed by a key's skeleton, so that no disguise can hide them.
// `by_spelling` also has each name under its cores, which are what's left without its fillers.
// Those don't depend on a listing's spelling or popularity, so a name is only ever filed once.
pub type Catalog {
  pub readonly fillers: Fillers,
  listings: Map<NameKey, Listing>,
  by_spelling: Trie,
  by_appearance: Groups,
  by_words: Groups,
}
  claim every key, listing in @listings { key == key_of(listing.name) }
  claim @by_spelling.ids_are_below(@listings.size)
  claim every position, entry in @listings.entry_list() {
    u32.of(position) is some(id)
      and @by_spelling.holds(skeleton(entry.key), id)
      and @by_appearance.holds(outline(entry.key), id)
      and is_filed_by_letters(@by_words, skeleton(entry.key), id)
      and is_filed_by_cores(@by_spelling, @fillers, skeleton(entry.key), id)
  }

spec fn is_filed_by_cores(trie: Trie, fillers: Fillers, key: [Char], id: u32) -> Bool {
  every core: List<Char> {
    if fillers.is_core(core, key) { trie.holds(core, id) }
  }
}

spec fn is_filed_by_letters(groups: Groups, key: [Char], id: u32) -> Bool {
  every label: Text {
    if has_sorted_letters(label, key) { groups.holds(label, id) }
  }
}

pub fn Catalog.new(fillers: Fillers) -> Catalog {
  claim result.fillers == fillers
  claim every key: NameKey { result.get(key) is none }

  Catalog {
    fillers,
    listings: Map(),
    by_spelling: Trie.new(),
    by_appearance: Groups.new(),
    by_words: Groups.new(),
  }
}

pub fn Catalog.get(self, key: [Char]) -> Listing? {
  claim if result is some(listing) { key_of(listing.name) == key }

  @listings.get(key)
}

// Returns the owner's listings that aren't retired. It looks at every name.
pub fn Catalog.live_listings(self, owner: Str) -> List<Listing> {
  claim every key: NameKey {
    if @get(key) is some(held) and held.owner == owner and held.retired_at is none {
      result.has(held)
    }
  }

  claim every held in result {
    @get(key_of(held.name)) == held and held.owner == owner and held.retired_at is none
  }

  claim every i in 0..result.size {
    every j in 0..i { result[j].name != result[i].name }
  }

  @listings.filter_map((_, listing) => {
    if listing.owner == owner and listing.retired_at is none { listing } else { none }
  })
}

// Adds a listing, or replaces the one that has this key.
pub fn Catalog.put(edit self, key: NameKey, take listing: Listing) {
  proved require key == key_of(listing.name)
  claim @get(key) == listing and @fillers == old @fillers
  claim every other: NameKey { other == key or @get(other) == (old self).get(other) }

  if not @listings.has(key) {
    (id, letters) = (u32(@listings.size), skeleton_of(key))
    file_by_spelling(edit @by_spelling, @fillers, letters, id)
    @by_appearance.add(outline_of(key), id)
    @by_words.add(sorted_letters(letters), id)
  }

  @listings[key] = listing
}

fn file_by_spelling(edit trie: Trie, fillers: Fillers, letters: [Char], id: u32) {
  claim trie.holds(letters, id) and is_filed_by_cores(trie, fillers, letters, id)
  claim if (old trie).ids_are_below(id) { trie.ids_are_below(id + 1) }
  claim every other: List<Char> {
    every kept: u32 {
      if (old trie).holds(other, kept) { trie.holds(other, kept) }
    }
  }

  trie.add(letters, id)
  cores = fillers.cores(letters)
  for at, core in cores {
    invariant every done in cores[..at] { trie.holds(done, id) }

    trie.add(core, id)
  }
}

// Returns the keys that may resemble `newcomer`, each once.
pub fn Catalog.candidates(self, newcomer: [Char], max_distance: u8) -> List<NameKey> {
  claim every key: NameKey {
    if @may_be_close(key, newcomer, max_distance) { result.has(key) }
  }

  letters = skeleton_of(newcomer)
  label = sorted_letters(letters)
  var ids = Set.of(@ids_by_spelling(letters, max_distance))
  ids.extend(@by_appearance.get(outline_of(newcomer)))
  ids.extend(@by_words.get(label))
  proof close_names_are_filed_nearby(self, newcomer, max_distance, label)
  @keys_at(ids)
}

// The name is registered, and the newcomer is close to it, or would be if it were popular.
pub spec fn Catalog.may_be_close(self, key: NameKey, newcomer: [Char], max_distance: u8) -> Bool {
  held = @get(key) else return false
  pairing = Pairing {
    registered: key,
    spelling: held.name,
    newcomer,
    max_distance,
    fillers: @fillers,
  }

  are_close(pairing, is_popular: true)
}

// Searches near a newcomer's skeleton, and near each of its cores.
fn Catalog.ids_by_spelling(self, letters: [Char], max_distance: u8) -> List<u32> {
  claim every key: List<Char> {
    every id: u32 {
      if @by_spelling.holds(key, id) and edit_distance(key, letters) <= max_distance {
        result.has(id)
      }
    }
  }

  claim every key: NameKey {
    every id: u32 {
      if is_filed_by_cores(@by_spelling, @fillers, skeleton(key), id)
          and have_near_cores(@fillers, skeleton(key), letters, max_distance) {
        result.has(id)
      }
    }
  }

  var ids = @by_spelling.ids_near(letters, max_distance)
  cores = @fillers.cores(letters)
  for at, core in cores {
    invariant every done in cores[..at] {
      every key: List<Char> {
        every id: u32 {
          if @by_spelling.holds(key, id)
              and edit_distance(key, done) <= slips_allowed(done.size + 1, max_distance) {
            ids.has(id)
          }
        }
      }
    }

    // The stem is a letter longer than the core if the newcomer has dropped one.
    ids.append(@by_spelling.ids_near(core, slips_allowed(core.size + 1, max_distance)))
  }

  ids
}

fn Catalog.keys_at(self, ids: Set<u32>) -> List<NameKey> {
  claim every id: u32 {
    if ids.has(id) and id < @listings.size { result.has(@listings.key_at(id)) }
  }

  ids.map(id => @listings.key_at(id))
}
