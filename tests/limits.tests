// The names that can't be checked or registered.

import /lookalike { Index, canonical_name }
import /src/report { Report }
import /src/rules { Policy }

const start = Moment.epoch()
const nothing_found = Report { recommendation: :allow, matches: [] }

fn index_of(names: [Text], max_distance: u8 = 1, popularity: u64 = 1_000_000) -> Index {
  var index = Index.new(Policy {
    max_distance,
    popular_from: 10_000,
    protection_period: 180 * 24h,
    fillers: ["js"],
  })

  for name in names { index.register(name, "ann", popularity, start) }
  index
}

test "a short name can't bring more invisible characters than the limit leaves room for" {
  alphabet = "abcdefghijklmnopqrstuvwxyz".char_list()
  index = index_of(alphabet.flat_map(a => alphabet.map(b => "{a}{b}")), 2, 0)
  report = index.check("os" + "\u{200b}".repeat(254), "eve", start)
  expect report.recommendation == :review and report.matches.size == 676

  for count in [255, 200_000] {
    expect index.check("os" + "\u{200b}".repeat(count), "eve", start) fails :name_too_long
  }
}

test "the limit of 256 characters counts a name's canonical form" {
  var index = index_of(["a".repeat(256)])
  report = index.check("A-".repeat(256), "eve", start)
  expect report.recommendation == :refuse and report.matches.map(found => found.reason) == [:taken]
  expect index.check(each("ß".repeat(128), "e\u{301}".repeat(256)), "eve", start) == nothing_found

  name = each("a".repeat(257), "ß".repeat(129))
  expect index.check(name, "eve", start) fails :name_too_long
  expect index.register(name, "eve", 0, start) fails :name_too_long
  expect index.get(name) is none
}

test "the other calls take a name that can't be registered" {
  name = "a".repeat(257)
  var index = index_of(["requests"])
  expect canonical_name(name) == name and index.get(name) is none
  expect index.retire(name, start) fails :unknown_name(name)
  expect index.transfer(name, "eve") fails :unknown_name(name)
  expect index.set_popularity(name, 1) fails :unknown_name(name)
  index.approve_exception(name, "requests")
  expect index.check(name, "eve", start) fails _
  expect index.withdraw_exception(name, "requests")
}
