// What closing an account does to its names, and to everyone else's.

import /lookalike { Index }
import /src/catalog { Listing }
import ./helpers { day, index_of, nothing_found, only_match, popular, verdict }

fn is_live(index: Index, name: Str) -> Bool {
  index.get(name) is some(listing) and listing.retired_at is none
}

test "closing an account retires its names, and changes nothing else about them" {
  var index = index_of(["left-pad"])
  index.register("Zod", "ann", 50, day(0))
  index.register("@ann/utils", "ann", popular, day(0))
  index.register("lodash", "bob", popular, day(0))
  expect index.close_account("ann", day(10)) == ["@ann/utils", "Zod", "left-pad"]

  name: Text = each("left-pad", "@ann/utils")
  expect index.get(name) == Listing { name, owner: "ann", popularity: popular, retired_at: day(10) }
  expect index.get("Zod")
    == Listing { name: "Zod", owner: "ann", popularity: 50, retired_at: day(10) }
  expect index.get("lodash") == Listing { name: "lodash", owner: "bob", popularity: popular }
}

test "a closed account's names are protected until the very end of the period" {
  var index = index_of(["left-pad"])
  _ = index.close_account("ann", day(10))

  last_moment = day(190) - 1us
  expect verdict(index, "leftpad", now: last_moment) == (:refuse, [("left-pad", :taken)])
  expect index.register("leftpad", "eve", popular, last_moment) fails :taken("left-pad")
  expect verdict(index, "left-pda", now: last_moment)
    == (:refuse, [("left-pad", :imitates_popular)])
  expect only_match(index, "left-pad-js", now: last_moment) is some((:close, :padded(_)))

  expect index.check(each("leftpad", "left-pda", "left-pad-js"), "eve", day(190)) == nothing_found
  index.register("leftpad", "eve", popular, day(190))
  expect index.get("left-pad") == Listing { name: "leftpad", owner: "eve", popularity: popular }
}

test "a name is returned once, as it was last registered" {
  var index = index_of(["left-pad", "LeftPad"])
  expect index.close_account("ann", day(10)) == ["LeftPad"]
}

// In UTF-16, the last would come before U+FF41.
test "names are returned in order of their code points" {
  names: List<Text> = ["B", "_c", "a", "a-z", "ab", "z", "é", "\u{ff41}x", "\u{1d41a}y"]
  var index = index_of(names.reversed())
  expect index.close_account("ann", day(10)) == names
}

test "ownership counts as it stands at the call" {
  var index = index_of(["alpha", "bravo"])
  index.register("charlie", "bob", popular, day(0))
  index.transfer("alpha", "bob")
  index.transfer("charlie", "ann")
  expect index.close_account("ann", day(10)) == ["bravo", "charlie"]
  expect is_live(index, "alpha")
}

test "ids are compared exactly, and the empty one is like any other" {
  var index = index_of(["alpha"])
  index.register("bravo", "", popular, day(0))
  expect index.close_account(each("Ann", "an", "ann "), day(10)).is_empty()
  expect is_live(index, "alpha") and is_live(index, "bravo")
  expect index.close_account("", day(10)) == ["bravo"]
}

test "a closed account's exceptions stay, and its id may register names again" {
  var index = index_of(["react"])
  index.approve_exception("react", "preact")
  _ = index.close_account("ann", day(10))
  expect verdict(index, "preact", now: day(20)) == (:allow, [("react", :approved)])

  names: List<Text> = ["react", "webpack"]
  for name in names { index.register(name, "ann", popular, day(20)) }
  for name in names {
    expect is_live(index, name)
      and verdict(index, name, now: day(1000)) == (:refuse, [(name, :taken)])
  }
}

// By the closing, its period is over, is running, is just starting or has yet to start.
test "a name that's retired already keeps its period, and isn't returned" {
  retired_on = each(1, 199, 200, 5000)
  var index = index_of(["alpha", "bravo"])
  index.retire("alpha", day(retired_on))
  expect index.close_account("ann", day(200)) == ["bravo"]
  expect index.get("alpha")?.retired_at == day(retired_on)
  expect verdict(index, "alpha", now: day(retired_on + 180) - 1us) == (:refuse, [("alpha", :taken)])
  expect index.check("alpha", "eve", day(retired_on + 180)) == nothing_found
}

test "closing an account again only retires the names that it has gained since" {
  var index = index_of(["alpha", "bravo"])
  _ = index.close_account("ann", day(10))
  expect index.close_account("ann", day(each(0, 10, 20))).is_empty()

  index.register("bravo", "ann", popular, day(30))
  expect index.close_account("ann", day(40)) == ["bravo"]
  expect index.get("alpha")?.retired_at == day(10) and index.get("bravo")?.retired_at == day(40)
}
