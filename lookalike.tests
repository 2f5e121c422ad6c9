// The calls that change an index, and how a check's matches lead to its recommendation. Each other
// subject has a file in tests/, such as the disguises, the fillers or closing an account.

import ./src/rules { Recommendation }
import ./tests/helpers { day, index_of, nothing_found, only_match, popular, report_on, verdict }

// The distance is 2. Ann's names are only just popular, and Bob's are just short of that.
fn registry() -> Index {
  var index = index_of(["serde_json", "requests", "react"], max_distance: 2, popularity: 10_000)
  for name in ["left-pad", "fast-yaml-parser"] { index.register(name, "bob", 9_999, day(0)) }
  index
}

test "any spelling of a name reaches the same listing" {
  var index = registry()
  index.set_popularity("LeftPad", 5)
  index.retire("left.pad", day(3))
  index.transfer("LEFT_PAD", "cat")
  expect index.get("leftpad")
    == Listing { name: "left-pad", owner: "cat", popularity: 5, retired_at: day(3) }
}

test "a name can't be registered for a second owner under another spelling" {
  var index = registry()
  expect index.register("Serde-JSON", "eve", 0, day(9999)) fails :taken("serde_json")
  expect index.get("serde_json")?.owner == "ann"
}

test "a retired name is free at the very end of its period, and no sooner" {
  var index = registry()
  index.retire("left-pad", day(10))
  expect index.register("leftpad", "eve", 0, day(190) - 1us) fails :taken("left-pad")
  index.register("leftpad", "eve", 0, day(190))
  expect index.get("left-pad") == Listing { name: "leftpad", owner: "eve", popularity: 0 }
}

test "a retirement that's dated in the far future protects the name until then" {
  var index = registry()
  last_moment = Moment.checked_from_micros(1 << 59) else panic("it's in range")
  index.retire("left-pad", last_moment)
  expect index.register("left-pad", "eve", 0, each(day(0), last_moment)) fails :taken("left-pad")
}

test "retiring a name again can't shorten its protection" {
  var index = registry()
  index.retire("left-pad", day(10))
  expect index.retire("leftpad", day(0)) fails :already_retired("left-pad")
}

test "an owner can take back a retired name" {
  var index = registry()
  index.retire("left-pad", day(10))
  index.register("left_pad", "bob", 7, day(11))
  expect index.get("left-pad") == Listing { name: "left_pad", owner: "bob", popularity: 7 }
}

test "a retired name keeps its date when it's transferred, and its new owner can take it back" {
  var index = index_of(["left-pad"])
  index.retire("left-pad", day(10))
  index.transfer("left-pad", "bob")
  expect index.get("left-pad")?.retired_at == day(10)
  expect verdict(index, "left-pad", "ann", day(20)) == (:refuse, [("left-pad", :taken)])
  expect index.register("left-pad", "ann", popular, day(20)) fails :taken("left-pad")

  index.register("left-pad", "bob", popular, day(20))
  expect index.get("left-pad") == Listing { name: "left-pad", owner: "bob", popularity: popular }
  expect verdict(index, "left-pad", now: day(1000)) == (:refuse, [("left-pad", :taken)])
}

test "registering a name again replaces the popularity that protected it" {
  var index = index_of(["requests"])
  expect report_on(index, "reqeusts").recommendation == :refuse
  expect only_match(index, "requests-js") is some((:close, :padded(_)))

  index.register("Requests", "ann", 0, day(0))
  expect verdict(index, "reqeusts") == (:review, [("Requests", :close)])
  expect report_on(index, "requests-js") == nothing_found
}

test "blank and unknown names are refused" {
  var index = registry()
  expect index.register(each("", "-_."), "ann", 0, day(0)) fails :blank_name
  expect index.retire("tokio", day(0)) fails :unknown_name("tokio")
  expect index.transfer("tokio", "ann") fails :unknown_name("tokio")
  expect index.set_popularity("tokio", 1) fails :unknown_name("tokio")
}

fn advice(name: Str, applicant: Str) -> Recommendation {
  report_on(registry(), name, applicant).recommendation
}

test advice {
  "tokio", "eve"    => :allow
  "LeftPad", "eve"  => :refuse
  "LeftPad", "bob"  => :allow
  "reqeusts", "eve" => :refuse
  "reqeusts", "ann" => :allow
  "reqeust", "eve"  => :review
  "reqeus", "eve"   => :allow
  "left-pat", "eve" => :review
}

test "a match has the listing, the exact differences and the reason" {
  expect report_on(registry(), "Serde-Jsno").matches == [
    Match {
      listing: Listing { name: "serde_json", owner: "ann", popularity: 10_000 },
      resemblances: [:mistyped([:swapped(7, 'o', 'n')])],
      reason: :imitates_popular,
    },
  ]
}

test "owning one close name doesn't excuse the others, which are listed gravest first" {
  var index = registry()
  for (name, owner, popularity) in [
    ("reach", "eve", 50_000),
    ("read", "cat", 1),
    ("real", "cat", 2),
    ("reap", "cat", 1),
  ] {
    index.register(name, owner, u64(popularity), day(0))
  }

  expect verdict(index, "reac")
    == (
      :refuse,
      [
        ("react", :imitates_popular),
        ("real", :close),
        ("read", :close),
        ("reap", :close),
        ("reach", :own_name),
      ],
    )
}

test "a retired name counts as a live one until its period is over" {
  var index = registry()
  index.retire("requests", day(10))
  name = each("requests", "reqests")
  expect index.check(name, "eve", day(190) - 1us).recommendation == :refuse
  expect index.check(name, "eve", day(190)) == nothing_found
}

test "a blank name can't be checked" {
  expect registry().check(each("", "-"), "eve", day(0)) fails :blank_name
}

test "an exception covers its pair in either order and any spelling, until it's withdrawn" {
  var index = registry()
  (name, other_name) = each(("P-React", "react"), ("REACT", "preact"))
  index.approve_exception(name, other_name)
  expect verdict(index, "preact", "cat") == (:allow, [("react", :approved)])

  expect index.withdraw_exception("preact", "react")
  expect not index.withdraw_exception("react", "preact")
  expect index.check("preact", "cat", day(0)).recommendation == :refuse
}

test "an exception covers no other pair, even by way of a name that two of them share" {
  var index = registry()
  index.approve_exception("preact", "react")
  index.register("preact", "cat", 0, day(0))
  expect verdict(index, "xreact", "cat")
    == (:refuse, [("react", :imitates_popular), ("preact", :own_name)])

  index.approve_exception("xreact", "react")
  expect verdict(index, "xreact") == (:review, [("preact", :close), ("react", :approved)])
}

test "an owner is refused her own name until it has an exception, which outlasts an account" {
  var index = index_of(["react"])
  index.register("preact", "bob", popular, day(0))
  expect verdict(index, "react", "ann")
    == (:refuse, [("preact", :imitates_popular), ("react", :own_name)])

  index.approve_exception("react", "preact")
  expect verdict(index, "react", "ann") == (:allow, [("preact", :approved), ("react", :own_name)])

  _ = index.close_account("bob", day(0))
  expect verdict(index, "preact", now: day(179))
    == (:refuse, [("preact", :taken), ("react", :approved)])
  expect verdict(index, "preact", now: day(180)) == (:allow, [("react", :approved)])
}

test "no exception can make two names of one" {
  var index = registry()
  expect index.approve_exception("left-pad", "LeftPad") fails :same_name
  expect index.approve_exception("left-pad", "-") fails :blank_name
}

test "a name that's close in two ways is listed once, with both" {
  [found] = report_on(registry(), "serde_js0n").matches else panic("one match")
  expect found.resemblances is [:looks_alike(_), :mistyped(_)]
}
