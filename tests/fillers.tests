// What a check makes of a popular name with fillers added, dropped or changed.

import /lookalike { Index }
import /src/disguise { DisguisedCharacter }
import /src/padding { Padding, Trimmings }
import /src/report { Report }
import /src/resemblance { Resemblance }
import /src/rules { Policy, Reason, Recommendation }

const usual_fillers: List<Text> = ["js", "node", "py", "python", "rs", "rust", "api"]
const start = Moment.epoch()

// Ann's names are all popular.
fn index_of(names: [Text], max_distance: u8 = 1, fillers: [Text] = usual_fillers) -> Index {
  var index =
    Index.new(Policy { max_distance, popular_from: 10_000, protection_period: 180 * 24h, fillers })
  for name in names { index.register(name, "ann", 1_000_000, start) }
  index
}

// Returns none unless the name is reviewed, for one match that's close in no other way.
fn padding_of(index: Index, name: Str, now: Moment = start) -> Padding? {
  report = index.check(name, "eve", now)
  [found] = report.matches else return none
  [:padded(padding)] = found.resemblances else return none
  if report.recommendation == :review and found.reason == :close { padding } else { none }
}

fn is_padded(index: Index, name: Str, now: Moment = start) -> Bool {
  padding_of(index, name, now) is not none
}

fn is_allowed(index: Index, name: Str, now: Moment = start) -> Bool {
  index.check(name, "eve", now) == Report { recommendation: :allow, matches: [] }
}

fn verdict(index: Index, name: Str) -> (Recommendation, List<Resemblance>) {
  report = index.check(name, "eve", start)
  (report.recommendation, report.matches.flat_map(found => found.resemblances))
}

fn around(before: [Text], after: [Text], disguised: [DisguisedCharacter] = []) -> Trimmings {
  Trimmings { before, after, disguised }
}

fn padded(stem: Str, in_registered: Trimmings, in_newcomer: Trimmings) -> Padding {
  Padding { stem, slip: none, in_registered, in_newcomer }
}

const nothing = around([], [])

test "up to two fillers may be added at each end" {
  index = index_of(["requests"])
  for name in ["python-requests", "@python/requests"] {
    expect padding_of(index, name) == padded("requests", nothing, around(["python"], []))
  }

  expect padding_of(index, "node-js-requests-api-py")
    == padded("requests", nothing, around(["node", "js"], ["api", "py"]))
  expect is_allowed(index, each("py-node-js-requests", "requests-oauthlib", "requests-api-client"))
}

test "with no fillers in the policy, nothing is padded" {
  name = each(
    "python-requests",
    "@python/requests",
    "node-js-requests-api-py",
    "py-node-js-requests",
    "requests-oauthlib",
    "requests-api-client",
  )
  expect is_allowed(index_of(["requests"], fillers: []), name)
}

test "a filler may be dropped or changed, and the longest stem is shown" {
  index = index_of(["python-dateutil"])
  python = around(["python"], [])
  expect padding_of(index, "dateutil") == padded("dateutil", python, nothing)
  expect padding_of(index, "py-dateutil") == padded("dateutil", python, around(["py"], []))
  expect padding_of(index, "python-dateutil-js")
    == padded("pythondateutil", nothing, around([], ["js"]))
}

test "a name that's close in another way isn't padded too" {
  index = index_of(["python-dateutil"])
  expect verdict(index, "dateutil-python") is (:refuse, [:same_words(_)])
  expect verdict(index, "python3-dateutil") is (:refuse, [:mistyped(_)])
  expect verdict(index_of(["tokio"], 2), "tokio-rs") is (:review, [:mistyped(_)])
}

test "a name's stems follow its latest spelling" {
  var index = index_of([each("python-dateutil", "pythondateutil")])
  index.register("pythondateutil", "ann", 1_000_000, start)
  expect is_allowed(index, "dateutil")
  index.register("PythonDateutil", "ann", 1_000_000, start)
  expect is_padded(index, "dateutil")
}

test "a stem of six letters may have one slip, and a filler none" {
  names: List<Text> = ["requests", "lodash", "tokio"]
  index = index_of(names)
  expect padding_of(index, "python-reqeusts")?.slip == :swapped(3, 'u', 'e')
  expect padding_of(index, "python3-requests")?.slip == :added(0, '3')
  expect is_padded(index, "lodahs-js") and is_padded(index, "tokio-rs")
  expect is_allowed(index, "tokoi-rs") and is_allowed(index, "pyhton-requests")

  strict = index_of(names, 0)
  expect is_padded(strict, "python-requests") and is_allowed(strict, "python-reqeusts")
  expect is_allowed(index_of(names, 2), "python-reqeust")
}

fn zero_at(at: Size) -> DisguisedCharacter {
  DisguisedCharacter { at, character: '0', looks_like: 'o' }
}

test "each disguised character is shown, in a stem or a filler of either name" {
  index = index_of(["opencv", "n0de-sqlite"])
  expect padding_of(index, "n0de-0pencv")
    == padded("opencv", nothing, around(["node"], [], [zero_at(1), zero_at(4)]))

  overlooked = DisguisedCharacter { at: 8, character: '\u{200b}', looks_like: none }
  expect padding_of(index, "node-open\u{200b}cv")
    == padded("opencv", nothing, around(["node"], [], [overlooked]))

  sqlite = padded("sqlite", around(["node"], [], [zero_at(1)]), around([], ["js"]))
  expect padding_of(index, "sqlite-js") == sqlite
  expect padding_of(index, "sqlte-js") == Padding { ..sqlite, slip: :dropped(7, 'i') }
}

test "a stem has two letters or more, keeps its order, and is only fillers if it's the whole name" {
  index = index_of(["d3", "q", "num", "node-api", "serde_json"])
  for name in ["d3.js", "node-api-rs", "serde-json-rs", "numpy"] { expect is_padded(index, name) }
  for name in ["num-py", "NU.MPY"] {
    expect index.check(name, "eve", start) == index.check("numpy", "eve", start)
  }

  for name in ["q-js", "rust-api", "json-serde-rs", "serde-rs-json"] {
    expect is_allowed(index, name)
  }
}

test "a name is only padded while it's popular and protected" {
  var index = index_of([])
  index.register("opencv", "ann", 9_999, start)
  expect is_allowed(index, "node-opencv")
  index.set_popularity("opencv", 10_000)
  expect is_padded(index, "node-opencv")
  index.set_popularity("opencv", 9_999)
  expect is_allowed(index, "node-opencv")

  index.set_popularity("opencv", 10_000)
  index.retire("opencv", start)
  expect is_padded(index, "node-opencv", start + 180 * 24h - 1us)
  expect is_allowed(index, "node-opencv", start + 180 * 24h)
}

fn reasons(index: Index, name: Str, applicant: Str) -> (Recommendation, List<(Text, Reason)>) {
  report = index.check(name, applicant, start)
  expect report.matches.all(found => found.resemblances is [:padded(_)])
  (report.recommendation, report.matches.map(found => (found.listing.name, found.reason)))
}

test "each name that shares a stem is listed, and needs its own exception" {
  var index = index_of(["opencv"])
  index.register("opencv-python", "bob", 500_000, start)
  expect reasons(index, "node-opencv", "eve")
    == (:review, [("opencv", :close), ("opencv-python", :close)])
  expect reasons(index, "node-opencv", "ann")
    == (:review, [("opencv-python", :close), ("opencv", :own_name)])

  index.approve_exception("node-opencv", "opencv-python")
  expect reasons(index, "node-opencv", "ann")
    == (:allow, [("opencv-python", :approved), ("opencv", :own_name)])
  expect reasons(index, "node-opencv", "eve")
    == (:review, [("opencv", :close), ("opencv-python", :approved)])
  expect reasons(index, "opencv-js", "ann")
    == (:review, [("opencv-python", :close), ("opencv", :own_name)])
}

test "one filler is shown where two would do" {
  index = index_of(["opencv"], fillers: ["node", "js", "Node.JS", "JS"])
  expect padding_of(index, "nodejs-opencv") == padded("opencv", nothing, around(["nodejs"], []))
}
