// What the tests of a whole index share. Unless a test says otherwise, its index has
// `usual_policy`, Ann registered each name on day 0 and it's popular, and Eve asks on that day.

import /lookalike { Index }
import /src/report { Report }
import /src/resemblance { Resemblance }
import /src/rules { Policy, Reason, Recommendation }

pub const usual_policy = Policy {
  max_distance: 1,
  popular_from: 10_000,
  protection_period: 180 * 24h,
  fillers: ["js"],
}

pub const popular: u64 = 1_000_000

pub const nothing_found = Report { recommendation: :allow, matches: [] }

pub fn day(number: Int) -> Moment { Moment.epoch() + number * 24h }

pub fn index_of(
  names: [Text],
  max_distance: u8 = usual_policy.max_distance,
  fillers: [Text] = usual_policy.fillers,
  popularity: u64 = popular,
) -> Index {
  var index = Index.new(Policy { ..usual_policy, max_distance, fillers })
  for name in names { index.register(name, "ann", popularity, day(0)) }
  index
}

pub fn report_on(index: Index, name: Str, applicant: Str = "eve", now: Moment = day(0)) -> Report {
  index.check(name, applicant, now)
}

// Returns the recommendation, and each match's name and reason.
pub fn verdict(
  index: Index,
  name: Str,
  applicant: Str = "eve",
  now: Moment = day(0),
) -> (Recommendation, List<(Text, Reason)>) {
  report = index.check(name, applicant, now)
  (report.recommendation, report.matches.map(found => (found.listing.name, found.reason)))
}

// Returns none unless there's one match, which is close in one way. Its reason has to decide the
// recommendation.
pub fn only_match(
  index: Index,
  name: Str,
  applicant: Str = "eve",
  now: Moment = day(0),
) -> (Reason, Resemblance)? {
  report = index.check(name, applicant, now)
  [found] = report.matches else return none
  [way] = found.resemblances else return none
  expect report.recommendation == found.reason.recommendation
  (found.reason, way)
}
