// An index of a registry's package names, which finds those that a newcomer could be mistaken for.

part src/laws, src/proofs/index

import ./src/appearance { bare, bare_is_unscoped, unscoped }
import ./src/catalog { Catalog, Listing }
import ./src/disguise { a_disguise_adds_no_slips }
import ./src/distance { edit_distance, no_distance_to_itself }
import ./src/exceptions { Exceptions, Pair, is_same_pair }
import ./src/fillers { Fillers, filler_letters }
import ./src/likeness { Likeness }
import ./src/limits {
  has_direction_control, has_split_letter, is_acceptable, max_name_size, splits_a_letter,
}
import ./src/names { NameKey, differ_only_in_case_or_separators, key_of, text_of }
import ./src/padding { Imitation }
import ./src/pairing { Pairing }
import ./src/report { Match, Report }
import ./src/resemblance { are_close, are_openly_close, are_the_resemblances, find_resemblances }
import ./src/rules { Policy }

// Why a call failed. A call that fails changes nothing.
pub type Problem =
  | blank_name
  // Its canonical form has more than 256 characters.
  | name_too_long
  // It has one of Unicode's twelve characters that set the direction of text.
  | direction_control
  // Invisible characters or accents come between two parts of one letter.
  | split_letter
  | unknown_name(Text)
  // Someone else holds the name, under this spelling.
  | taken(Text)
  | already_retired(Text)
  // An exception was asked for between two spellings of one name.
  | same_name
  // Nothing of this filler is left to compare.
  | blank_filler(Text)

Problem is Shown {
  fn text(self) -> Text {
    match self {
      :blank_name => "a name needs more than separators"
      :name_too_long => "a name's canonical form can't have more than {max_name_size} characters"
      :direction_control => "a name can't have a direction control"
      :split_letter => "a name can't have a letter that's split by invisible characters or accents"
      :unknown_name(name) => "{name} isn't registered"
      :taken(name) => "{name} belongs to someone else"
      :already_retired(name) => "{name} is already retired"
      :same_name => "an exception needs two different names"
      :blank_filler(filler) => "nothing is left of the filler \"{filler}\" to compare"
    }
  }
}

// Returns the name without its case or separators. Two names are the same name if these are equal.
export fn canonical_name(name: Str) -> Text {
  claim result.chars.remaining() == key_of(name)

  text_of(key_of(name))
}

// A registry's names. It's held in memory, so the service fills it each time that it starts.
pub type Index { policy: Policy, catalog: Catalog, exceptions: Exceptions }
  claim @catalog.fillers.are_those_of(@policy.fillers)
  claim every key: NameKey { @catalog.get(key) is none or is_acceptable(key) }
  claim every method { @policy == old @policy }
  claim every method except [approve_exception, withdraw_exception] {
    identical(@exceptions, old @exceptions)
  }

export fn Index.new(policy: Policy) -> Index fails Problem {
  claim if policy.fillers.any(filler => bare(key_of(filler)).size == 0) {
    fails :blank_filler(_)
  } else {
    succeeds
  }

  claim if succeeds {
    result.policy == policy
      and (every key: NameKey { result.catalog.get(key) is none })
      and (every pair: Pair { not result.exceptions.covers(pair) })
  }

  for filler in policy.fillers {
    if filler_letters(filler).is_empty() { fail :blank_filler(filler) }
  }

  Index { policy, catalog: Catalog.new(Fillers.of(policy.fillers)), exceptions: Exceptions.new() }
}

// Returns the listing of any spelling of a name, even if its protection has ended.
export fn Index.get(self, name: Str) -> Listing? { @catalog.get(key_of(name)) }

// Finds the protected names that are close to the one that `applicant` wants to publish, and
// recommends what to do. It doesn't reserve the name.
export fn Index.check(self, name: Str, applicant: Str, now: Moment) -> Report fails Problem {
  spec newcomer = key_of(name)
  claim succeeds == is_acceptable(newcomer)
  claim if fails problem { problem.is_true_of(newcomer) }

  // Every protected name is found if it's within the distance, looks alike or has the same words,
  // even behind a disguise, and every popular one if it shares a stem.
  claim every key: NameKey {
    if succeeds and @protected(key, now) is some(listing) and @is_close(key, newcomer) {
      result.lists(listing)
    }
  }

  // Each match is a close name's listing, as it stands.
  claim if succeeds {
    every found in result.matches {
      @get(found.listing.name) == found.listing and @is_close(key_of(found.listing.name), newcomer)
    }
  }

  // Each has the real differences, and the reason that the rules give.
  claim if succeeds {
    every found in result.matches {
      @has_real_differences(found, key_of(found.listing.name), newcomer)
        and @has_right_reason(found, key_of(found.listing.name), newcomer, applicant)
    }
  }

  // Each has just what `find_resemblances` gives, so fillers play no part in a match that's found
  // without them.
  claim if succeeds {
    every found in result.matches {
      @has_found_resemblances(found, key_of(found.listing.name), newcomer)
    }
  }

  // No name is listed once its protection has ended.
  claim if succeeds {
    every found in result.matches { @policy.protects(found.listing, now) }
  }

  // A name that's protected for someone else is always refused, whatever the exceptions.
  claim if succeeds and @is_held_against(newcomer, applicant, now) {
    result.recommendation is :refuse
  }

  // A name that's close to someone else's is only allowed by an exception for those two.
  claim every key: NameKey {
    if succeeds and result.recommendation is :allow and @is_held_against(key, applicant, now) {
      not @is_close(key, newcomer) or @exceptions.covers((key, newcomer))
    }
  }

  // Nor is a mistyped name allowed, whatever lookalikes, invisible characters or scope marks it
  // has.
  claim every key: NameKey {
    every plain: NameKey {
      if succeeds
          and result.recommendation is :allow
          and @is_held_against(key, applicant, now)
          and Likeness.by_shape.equates_all(bare(plain), bare(newcomer)) {
        edit_distance(key, plain) > @policy.max_distance or @exceptions.covers((key, newcomer))
      }
    }
  } by {
    a_disguise_adds_no_slips(key, plain, newcomer)
  }

  // It's always allowed if it's close to nobody else's, or has an exception for each such name.
  claim if succeeds and result.recommendation is not :allow {
    any key: NameKey {
      @is_held_against(key, applicant, now)
        and @is_close(key, newcomer)
        and not @exceptions.covers((key, newcomer))
    }
  }

  // It's refused, and not just reviewed, if and only if one of these reasons comes up.
  claim if succeeds {
    (result.recommendation is :refuse)
      == result.matches.any(found => found.reason is :taken | :imitates_popular)
  }

  proof no_distance_to_itself(newcomer)
  Report.of(@matches(acceptable_key(name), applicant, now))
}

// Records that the service has published a name, whatever `check` recommended. If the owner holds
// it already, this updates its spelling and popularity, and ends any retirement.
export fn Index.register(edit self, name: Str, owner: Str, popularity: u64, now: Moment)
    fails Problem {
  // Nobody is given a name that's protected for someone else. Anyone may have any other that's
  // acceptable.
  claim succeeds
    == (is_acceptable(key_of(name)) and not (old self).is_held_against(key_of(name), owner, now))
  claim if fails problem {
    if is_acceptable(key_of(name)) {
      problem is :taken(_)
    } else {
      problem.is_true_of(key_of(name))
    }
  }

  claim if succeeds { @get(name) == Listing { name, owner, popularity } }
  claim @changes_only(old self, key_of(name), succeeds)

  key = acceptable_key(name)
  if @protected(key, now) is some(held) and held.owner != owner { fail :taken(held.name) }
  @catalog.put(key, Listing { name, owner, popularity })
}

// Retires a name. It stays protected until the policy's period has passed since `at`.
export fn Index.retire(edit self, name: Str, at: Moment) fails Problem {
  claim succeeds == ((old self).get(name) is some(was) and was.retired_at is none)
  claim if fails {
    if (old self).get(name) is none { fails :unknown_name(_) } else { fails :already_retired(_) }
  }

  claim if succeeds and (old self).get(name) is some(was) {
    @get(name) == Listing { ..was, retired_at: at }
  }

  claim @changes_only(old self, key_of(name), succeeds)

  (key, listing) = @find(name)

  // A second date could cut the protection short.
  if listing.retired_at is not none { fail :already_retired(listing.name) }
  @catalog.put(key, Listing { ..listing, retired_at: at })
}

// Retires each of the owner's live names as of `at`, and returns them as they were last registered,
// in order of their code points. A name that's retired already keeps its date, and isn't returned.
// It looks at every name, and keeps no record of the account.
export fn Index.close_account(edit self, owner: Str, at: Moment) -> List<Text> {
  // None of the owner's names is left live.
  claim every key: NameKey {
    if @catalog.get(key) is some(held) and held.owner == owner { held.retired_at is not none }
  }

  // Those that were live get the date. Any other name stays as it was, and so does its protection.
  claim every key: NameKey {
    if (old @catalog).get(key) is some(was) and was.owner == owner and was.retired_at is none {
      @catalog.get(key) == Listing { ..was, retired_at: at } and result.has(was.name)
    } else {
      @catalog.get(key) == (old @catalog).get(key)
    }
  }

  // It returns no other name, and none twice.
  claim every name in result {
    (old self).get(name) is some(was)
      and was.name == name
      and was.owner == owner
      and was.retired_at is none
  }

  claim every i in 1..result.size { result[i - 1] < result[i] }

  live = @catalog.live_listings(owner)
  for done, listing in live {
    invariant every key: NameKey {
      if (old @catalog).get(key) is some(was) and live[..done].has(was) {
        @catalog.get(key) == Listing { ..was, retired_at: at }
      } else {
        @catalog.get(key) == (old @catalog).get(key)
      }
    }

    @catalog.put(key_of(listing.name), Listing { ..listing, retired_at: at })
  }

  live.map(listing => listing.name).sorted()
}

// Gives a name to another owner. A retired name stays retired.
export fn Index.transfer(edit self, name: Str, owner: Str) fails Problem {
  claim if (old self).get(name) is none { fails :unknown_name(_) } else { succeeds }
  claim if (old self).get(name) is some(was) { @get(name) == Listing { ..was, owner } }
  claim @changes_only(old self, key_of(name), succeeds)

  (key, listing) = @find(name)
  @catalog.put(key, Listing { ..listing, owner })
}

export fn Index.set_popularity(edit self, name: Str, popularity: u64) fails Problem {
  claim if (old self).get(name) is none { fails :unknown_name(_) } else { succeeds }
  claim if (old self).get(name) is some(was) { @get(name) == Listing { ..was, popularity } }
  claim @changes_only(old self, key_of(name), succeeds)

  (key, listing) = @find(name)
  @catalog.put(key, Listing { ..listing, popularity })
}

// Lets two close names exist side by side. Their order doesn't matter, and neither has to be
// registered yet.
export fn Index.approve_exception(edit self, name: Str, other_name: Str) fails Problem {
  spec asked = (key_of(name), key_of(other_name))
  claim fails == (asked.0.is_empty() or asked.1.is_empty() or asked.0 == asked.1)
  claim if fails {
    if asked.0.is_empty() or asked.1.is_empty() { fails :blank_name } else { fails :same_name }
  }

  claim every pair: Pair {
    @exceptions.covers(pair)
      == ((old @exceptions).covers(pair) or (succeeds and is_same_pair(pair, asked)))
  }

  claim identical(@catalog, old @catalog)

  (key, other_key) = (nonblank_key(name), nonblank_key(other_name))
  if key == other_key { fail :same_name }
  @exceptions.add((key, other_key))
}

// Returns false if the two names had no exception.
export fn Index.withdraw_exception(edit self, name: Str, other_name: Str) -> Bool {
  spec asked = (key_of(name), key_of(other_name))
  claim result == (old @exceptions).covers(asked)
  claim every pair: Pair {
    @exceptions.covers(pair) == ((old @exceptions).covers(pair) and not is_same_pair(pair, asked))
  }

  claim identical(@catalog, old @catalog)

  @exceptions.remove((key_of(name), key_of(other_name)))
}

fn Index.matches(self, newcomer: NameKey, applicant: Str, now: Moment) -> List<Match> {
  claim every key: NameKey {
    if @protected(key, now) is some(listing) and @is_close(key, newcomer) {
      any found in result {
        found.listing == listing and @has_right_reason(found, key, newcomer, applicant)
      }
    }
  }

  claim every found in result {
    key = key_of(found.listing.name)
    @protected(key, now) == found.listing
      and @is_close(key, newcomer)
      and @has_real_differences(found, key, newcomer)
      and @has_found_resemblances(found, key, newcomer)
      and @has_right_reason(found, key, newcomer, applicant)
  }

  @catalog.candidates(newcomer, @policy.max_distance)
    .filter_map(key => @match_with(key, newcomer, applicant, now))
}

fn Index.match_with(self, key: NameKey, newcomer: NameKey, applicant: Str, now: Moment) -> Match? {
  claim (result is not none) == (@protected(key, now) is not none and @is_close(key, newcomer))
  claim if result is some(found) {
    @protected(key, now) == found.listing and key_of(found.listing.name) == key
  }

  claim if result is some(found) { @has_real_differences(found, key, newcomer) }
  claim if result is some(found) { @has_found_resemblances(found, key, newcomer) }
  claim if result is some(found) { @has_right_reason(found, key, newcomer, applicant) }

  listing = try @protected(key, now)
  pairing = Pairing {
    registered: key,
    spelling: listing.name,
    newcomer,
    max_distance: @policy.max_distance,
    fillers: @catalog.fillers,
  }

  resemblances = find_resemblances(pairing, @policy.is_popular(listing))
  if resemblances.is_empty() { return none }
  has_exception = @exceptions.covers((key, newcomer))
  reason = @policy.judge(listing, resemblances, applicant, has_exception)
  Match { listing, resemblances, reason }
}

fn Index.protected(self, key: NameKey, now: Moment) -> Listing? {
  claim (result is not none) == (@catalog.get(key) is some(held) and @policy.protects(held, now))
  claim result is none or result == @catalog.get(key)

  listing = try @catalog.get(key)
  if @policy.protects(listing, now) { listing } else { none }
}

fn Index.find(self, name: Str) -> (NameKey, Listing) {
  key = key_of(name)
  listing = @catalog.get(key) else fail Problem.unknown_name(name)
  (key, listing)
}

fn nonblank_key(name: Str) -> NameKey {
  key = key_of(name)
  if key.is_empty() { fail Problem.blank_name }
  key
}

// Returns the key of a name that can be checked or registered.
fn acceptable_key(name: Str) -> NameKey {
  key = nonblank_key(name)
  if key.size > max_name_size { fail Problem.name_too_long }
  if has_direction_control(key) { fail Problem.direction_control }
  if has_split_letter(key) { fail Problem.split_letter }
  key
}

// This is really wrong with the name.
spec fn Problem.is_true_of(self, key: NameKey) -> Bool {
  match self {
    :blank_name => key.size == 0
    :name_too_long => key.size > 256
    :direction_control => has_direction_control(key)
    :split_letter => splits_a_letter(key)
    else => false
  }
}

// The name is protected for someone other than `applicant`.
spec fn Index.is_held_against(self, key: NameKey, applicant: Str, now: Moment) -> Bool {
  @catalog.get(key) is some(held) and held.owner != applicant and @policy.protects(held, now)
}

spec fn Index.pairing(self, key: [Char], spelling: Str, newcomer: [Char]) -> Pairing {
  Pairing {
    registered: key,
    spelling,
    newcomer,
    max_distance: @policy.max_distance,
    fillers: @catalog.fillers,
  }
}

// The name is registered, and the newcomer is close to it in some way.
spec fn Index.is_close(self, key: NameKey, newcomer: NameKey) -> Bool {
  held = @catalog.get(key) else return false
  are_close(@pairing(key, held.name, newcomer), @counts_as_popular(held))
}

spec fn Index.counts_as_popular(self, listing: Listing) -> Bool {
  listing.popularity >= @policy.popular_from
}

spec fn Index.has_real_differences(self, found: Match, key: NameKey, newcomer: NameKey) -> Bool {
  pairing = @pairing(key, found.listing.name, newcomer)
  are_the_resemblances(found.resemblances, pairing, @counts_as_popular(found.listing))
}

spec fn Index.has_found_resemblances(self, found: Match, key: NameKey, newcomer: NameKey) -> Bool {
  pairing = @pairing(key, found.listing.name, newcomer)
  found.resemblances == find_resemblances(pairing, @counts_as_popular(found.listing))
}

// The table of reasons in README.md.
spec fn Index.has_right_reason(
  self,
  found: Match,
  key: NameKey,
  newcomer: NameKey,
  applicant: Str,
) -> Bool {
  if found.listing.owner == applicant { return found.reason is :own_name }
  if key == newcomer { return found.reason is :taken }
  if @exceptions.covers((key, newcomer)) { return found.reason is :approved }
  is_very_close = are_openly_close(key, found.listing.name, newcomer, min(@policy.max_distance, 1))
  if @counts_as_popular(found.listing) and is_very_close {
    found.reason is :imitates_popular
  } else {
    found.reason is :close
  }
}

// No other name's listing has changed, and nothing at all has unless the call succeeded.
spec fn Index.changes_only(self, before: Index, key: NameKey, succeeded: Bool) -> Bool {
  (succeeded or identical(self, before)) and every other: NameKey {
    other == key or @catalog.get(other) == before.catalog.get(other)
  }
}
