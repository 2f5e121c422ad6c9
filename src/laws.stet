// What's proved about several checks at once, or about a name that an impostor has made.

part of lookalike

// Changing a newcomer's case or separators never changes the answer.
pub proof fn respelling_keeps_the_report(
  index: Index,
  a: Str,
  b: Str,
  applicant: Str,
  now: Moment,
) {
  require differ_only_in_case_or_separators(a, b)
  claim if index.check(a, applicant, now) returns first
      and index.check(b, applicant, now) returns second {
    first == second
  }

  names.respelling_keeps_the_key(a, b)
}

// A slip of someone else's name is only allowed by an exception for those two names, whatever scope
// marks are added, dropped or moved, before the slip or after it.
pub proof fn scope_marks_hide_no_slip(
  index: Index,
  key: NameKey,
  rescoped: NameKey,
  mistyped: NameKey,
  name: Str,
  applicant: Str,
  now: Moment,
) {
  require index.is_held_against(key, applicant, now)
  require unscoped(rescoped) == unscoped(key), unscoped(key_of(name)) == unscoped(mistyped)
  require edit_distance(rescoped, mistyped) <= index.policy.max_distance
  claim if index.check(name, applicant, now) returns report and report.recommendation is :allow {
    index.exceptions.covers((key, key_of(name)))
  }

  // Names that differ only in scope marks have the same bare letters.
  bare_is_unscoped(key)
  bare_is_unscoped(rescoped)
  bare_is_unscoped(mistyped)
  bare_is_unscoped(key_of(name))
  a_disguise_adds_no_slips(rescoped, mistyped, key_of(name))
}

// A stem of someone else's popular name, with any fillers around it and in any disguise, is only
// allowed by an exception for those two names.
pub proof fn no_imitation_is_allowed(
  index: Index,
  key: NameKey,
  imitation: Imitation,
  name: Str,
  applicant: Str,
  now: Moment,
) {
  require index.is_held_against(key, applicant, now)
  require Likeness.by_shape.equates_all(imitation.letters(), bare(key_of(name)))

  claim if index.catalog.get(key) is some(held)
      and index.counts_as_popular(held)
      and imitation.is_of(index.pairing(key, held.name, key_of(name)))
      and index.check(name, applicant, now) returns report
      and report.recommendation is :allow {
    index.exceptions.covers((key, key_of(name)))
  } by {
    if index.catalog.get(key) is some(listing) {
      padding.imitations_share_a_stem(imitation, index.pairing(key, listing.name, key_of(name)))
    }
  }
}

// Of two indexes that differ only in that one has fillers, that one has each of the other's
// matches, exactly as it is, and refuses the same names.
pub proof fn fillers_only_add_matches(
  plain: Index,
  filled: Index,
  name: Str,
  applicant: Str,
  now: Moment,
) {
  require differ_only_in_fillers(plain, filled)
  claim if plain.check(name, applicant, now) returns first
      and filled.check(name, applicant, now) returns second {
    (every found in first.matches { second.matches.has(found) })
      and (first.recommendation is :refuse) == (second.recommendation is :refuse)
  }

  if plain.check(name, applicant, now) returns before
      and filled.check(name, applicant, now) returns after {
    matches_are_kept(plain, before, filled, after, key_of(name), applicant, now)
  }
}

// They're the same, except that `plain` has no fillers.
spec fn differ_only_in_fillers(plain: Index, filled: Index) -> Bool {
  plain.policy == Policy { ..filled.policy, fillers: [] }
    and identical(plain.exceptions, filled.exceptions)
    and every key: NameKey { plain.catalog.get(key) == filled.catalog.get(key) }
}
