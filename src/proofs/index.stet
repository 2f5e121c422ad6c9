// The lemmas which show that fillers change no match that's found without them.

part of lookalike

spec fn Index.is_right_match(
  self,
  found: Match,
  key: NameKey,
  newcomer: NameKey,
  applicant: Str,
  now: Moment,
) -> Bool {
  @protected(key, now) == found.listing
    and @is_close(key, newcomer)
    and @ignores_fillers(found, key, newcomer)
    and @has_right_reason(found, key, newcomer, applicant)
}

spec fn Index.lists_every_close_name(self, report: Report, newcomer: NameKey, now: Moment) -> Bool {
  every key: NameKey {
    if @protected(key, now) is some(listing) and @is_close(key, newcomer) { report.lists(listing) }
  }
}

proof fn matches_are_kept(
  plain: Index,
  first: Report,
  filled: Index,
  second: Report,
  newcomer: NameKey,
  applicant: Str,
  now: Moment,
) {
  require differ_only_in_fillers(plain, filled)
  require plain.lists_every_close_name(first, newcomer, now)
  require every found in first.matches {
    plain.is_right_match(found, key_of(found.listing.name), newcomer, applicant, now)
  }

  require filled.lists_every_close_name(second, newcomer, now)
  require every found in second.matches {
    filled.is_right_match(found, key_of(found.listing.name), newcomer, applicant, now)
  }

  claim every found in first.matches { second.matches.has(found) } by {
    prove second.lists(found.listing) by {
      closeness_is_kept(plain, filled, key_of(found.listing.name), newcomer)
    }
  }

  claim every found in second.matches {
    if found.reason is :taken | :imitates_popular { first.matches.has(found) }
  } by {
    prove first.lists(found.listing)
  }
}

proof fn closeness_is_kept(plain: Index, filled: Index, key: NameKey, newcomer: NameKey) {
  require differ_only_in_fillers(plain, filled), plain.is_close(key, newcomer)
  claim filled.catalog.get(key) is some(held)
    and are_close(key, held.name, newcomer, filled.policy.max_distance)

  prove plain.catalog.fillers.words.size == 0

  if plain.catalog.get(key) is some(listing) {
    padding.nothing_is_padded_without_fillers(plain.pairing(key, listing.name, newcomer))
  }
}
