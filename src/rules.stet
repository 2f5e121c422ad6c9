// The registry's policy, and the decisions that follow from it.

import ./catalog { Listing }
import ./resemblance { Resemblance }

// The choices that a registry's operators make.
pub data Policy {
  // Names this many typing slips apart, or fewer, are close. Most registries want 1 or 2.
  max_distance: u8,
  // A name is popular if its popularity is at least this.
  popular_from: u64,
  // How long a retired name stays protected.
  protection_period: Period,
  // Words that say nothing, such as `js` and `py`, which imitators add to a popular name, drop or
  // change. Their order and any repeats don't matter.
  fillers: List<Text> = [],
}

pub type Period = Duration where it >= 0s, "a protection period can't be negative"

// A name that isn't protected is left out of checks, and anyone may register it.
pub fn Policy.protects(self, listing: Listing, now: Moment) -> Bool {
  claim if listing.retired_at is none { result }
  claim if listing.retired_at is some(retired_at) {
    result == (now.micros() < retired_at.micros() + @protection_period.micros())
  }

  retired_at = listing.retired_at else return true

  // Adding the period to a date could be clamped, but the time between two dates is exact.
  now - retired_at < @protection_period
}

pub fn Policy.is_popular(self, listing: Listing) -> Bool { listing.popularity >= @popular_from }

pub type Recommendation = allow | review | refuse

// What one close name means for a newcomer. The gravest reasons come first.
pub table Reason   | recommendation: Recommendation {
  // It's the same name, and it's someone else's.
  taken            | :refuse
  // It strongly resembles someone else's popular name.
  imitates_popular | :refuse
  // It's close to someone else's name in any other way.
  close            | :review
  // These two names have an exception.
  approved         | :allow
  // The applicant owns the registered name.
  own_name         | :allow
}

pub fn Policy.judge(
  self,
  listing: Listing,
  ways: [Resemblance],
  applicant: Str,
  has_exception: Bool,
) -> Reason {
  if listing.owner == applicant { return :own_name }
  if ways.has(:same_name) { return :taken }
  if has_exception { return :approved }
  if @is_popular(listing) and ways.any(way => way.is_strong()) { :imitates_popular } else { :close }
}
