// The answer to a check.

import ./catalog { Listing }
import ./resemblance { Resemblance }
import ./rules { Reason, Recommendation }

// A protected name that the newcomer is close to.
pub data Match { listing: Listing, resemblances: List<Resemblance>, reason: Reason }

pub data Report {
  // What the gravest match calls for.
  recommendation: Recommendation,
  // In order of their reasons, then with the most popular first, and then by name.
  matches: List<Match>,
}

pub fn Report.of(take matches: List<Match>) -> Report {
  claim is_permutation(result.matches, old matches)
  claim (result.recommendation is :refuse)
    == result.matches.any(found => found.reason.recommendation is :refuse)
  claim (result.recommendation is :allow)
    == result.matches.all(found => found.reason.recommendation is :allow)

  matches.sort_by(
    found => (Int(found.reason), -i128(found.listing.popularity), found.listing.name[..])
  )
  recommendation = matches.first()?.reason.recommendation else Recommendation.allow
  Report { recommendation, matches }
}

pub spec fn Report.lists(self, listing: Listing) -> Bool {
  any found in @matches { found.listing == listing }
}
