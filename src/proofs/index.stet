// The lemmas which show that fillers change no match that's found without them.

part of lookalike

spec fn Index.is_right_match(
  self,
  found: Match,
  key: NameKey,
  newcomer: NameKey,
  applicant: Str,
  now: Moment,
) -> Bool {
  @protected(key, now) == found.listing
    and @is_close(key, newcomer)
    and @has_found_resemblances(found, key, newcomer)
    and @has_right_reason(found, key, newcomer, applicant)
}

spec fn Index.lists_every_close_name(self, report: Report, newcomer: NameKey, now: Moment) -> Bool {
  every key: NameKey {
    if @protected(key, now) is some(listing) and @is_close(key, newcomer) { report.lists(listing) }
  }
}

proof fn matches_are_kept(
  plain: Index,
  first: Report,
  filled: Index,
  second: Report,
  newcomer: NameKey,
  applicant: Str,
  now: Moment,
) {
  require differ_only_in_fillers(plain, filled)
  require plain.lists_every_close_name(first, newcomer, now)
  require every found in first.matches {
    plain.is_right_match(found, key_of(found.listing.name), newcomer, applicant, now)
  }

  require filled.lists_every_close_name(second, newcomer, now)
  require every found in second.matches {
    filled.is_right_match(found, key_of(found.listing.name), newcomer, applicant, now)
  }

  claim every found in first.matches { second.matches.has(found) } by {
    prove second.lists(found.listing) by {
      closeness_is_kept(plain, filled, key_of(found.listing.name), newcomer)
    }

    ways_are_kept(plain, filled, found.listing, newcomer)
  }

  claim every found in second.matches {
    if found.reason is :taken | :imitates_popular { first.matches.has(found) }
  } by {
    prove first.lists(found.listing)
    ways_are_kept(plain, filled, found.listing, newcomer)
  }
}

proof fn closeness_is_kept(plain: Index, filled: Index, key: NameKey, newcomer: NameKey) {
  require differ_only_in_fillers(plain, filled), plain.is_close(key, newcomer)
  claim filled.catalog.get(key) is some(held)
    and resemblance.are_close_without_fillers(filled.pairing(key, held.name, newcomer))

  prove plain.catalog.fillers.words.size == 0

  if plain.catalog.get(key) is some(listing) {
    padding.nothing_is_padded_without_fillers(plain.pairing(key, listing.name, newcomer))
  }
}

proof fn ways_are_kept(plain: Index, filled: Index, listing: Listing, newcomer: NameKey) {
  spec key = key_of(listing.name)
  spec before = plain.pairing(key, listing.name, newcomer)
  spec after = filled.pairing(key, listing.name, newcomer)

  require differ_only_in_fillers(plain, filled), resemblance.are_close_without_fillers(after)

  claim find_resemblances(before, plain.counts_as_popular(listing))
    == find_resemblances(after, filled.counts_as_popular(listing))

  resemblance.fillers_change_no_other_way(before, after, plain.counts_as_popular(listing))
}
