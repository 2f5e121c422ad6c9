// The lemmas which show that a check's lookups miss no close name.

part of catalog

// The id is where one of the newcomer's lookups goes. `label` has its sorted letters.
spec fn Catalog.is_filed_nearby(
  self,
  key: NameKey,
  id: u32,
  newcomer: [Char],
  max_distance: u8,
  label: Str,
) -> Bool {
  (whole, letters) = (skeleton(key), skeleton(newcomer))
  (@by_spelling.holds(whole, id) and edit_distance(whole, letters) <= max_distance)
    or (is_filed_by_cores(@by_spelling, @fillers, whole, id)
      and have_near_cores(@fillers, whole, letters, max_distance))
    or @by_appearance.holds(outline(newcomer), id)
    or @by_words.holds(label, id)
}

proof fn close_names_are_filed_nearby(
  catalog: Catalog,
  newcomer: [Char],
  max_distance: u8,
  label: Str,
) {
  require newcomer.size <= 1 << 48, has_sorted_letters(label, skeleton(newcomer))
  claim every key: NameKey {
    if catalog.may_be_close(key, newcomer, max_distance) {
      any id: u32 {
        id < catalog.listings.size
          and catalog.listings.key_at(id) == key
          and catalog.is_filed_nearby(key, id, newcomer, max_distance, label)
      }
    }
  } by {
    if catalog.get(key) is some(held) {
      close_names_share_a_place(
        Pairing {
          registered: key,
          spelling: held.name,
          newcomer,
          max_distance,
          fillers: catalog.fillers,
        },
        label,
      )
    }
  }
}

// Each way of being close shows in what one of the indexes files a name under.
proof fn close_names_share_a_place(pairing: Pairing, label: Str) {
  spec (key, spelling, newcomer) = (pairing.registered, pairing.spelling, pairing.newcomer)

  require are_close(pairing, is_popular: true), has_sorted_letters(label, skeleton(newcomer))

  claim edit_distance(skeleton(key), skeleton(newcomer)) <= pairing.max_distance
    or have_near_cores(pairing.fillers, skeleton(key), skeleton(newcomer), pairing.max_distance)
    or outline(key) == outline(newcomer)
    or has_sorted_letters(label, skeleton(key))

  disguise.skeletons_are_no_further(key, newcomer)
  padding.a_shared_stem_has_near_cores(pairing)
  if look_alike(key, newcomer) { appearance.lookalikes_share_an_outline(key, newcomer) }
  if openly_have_same_words(key, spelling, newcomer)
      or have_same_words(key, spelling, newcomer, :by_shape) {
    labels.same_words_share_a_label(key, spelling, newcomer, label)
  }
}
