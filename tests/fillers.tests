// What a check makes of a popular name with fillers added, dropped or changed.

import random
import /lookalike { Index }
import /src/disguise { DisguisedCharacter }
import /src/padding { Padding, Trimmings }
import /src/rules { Policy }
import ./helpers {
  day, index_of, nothing_found, only_match, popular, report_on, usual_policy, verdict,
}
import ./impostor { any_letter, any_words, make_a_slip, with_disguises }

const fillers: List<Text> = ["js", "node", "py", "python", "rs", "rust", "api"]

// Returns none unless the name is reviewed, for one match that's close in no other way.
fn padding_of(index: Index, name: Str, now: Moment = day(0)) -> Padding? {
  (:close, :padded(padding)) = try only_match(index, name, now: now) else return none
  padding
}

fn is_padded(index: Index, name: Str, now: Moment = day(0)) -> Bool {
  padding_of(index, name, now) is not none
}

fn around(before: [Text], after: [Text], disguised: [DisguisedCharacter] = []) -> Trimmings {
  Trimmings { before, after, disguised }
}

fn padded(stem: Str, in_registered: Trimmings, in_newcomer: Trimmings) -> Padding {
  Padding { stem, slip: none, in_registered, in_newcomer }
}

const nothing = around([], [])

test "up to two fillers may be added at each end" {
  index = index_of(["requests"], fillers: fillers)
  for name in ["python-requests", "@python/requests"] {
    expect padding_of(index, name) == padded("requests", nothing, around(["python"], []))
  }

  expect padding_of(index, "node-js-requests-api-py")
    == padded("requests", nothing, around(["node", "js"], ["api", "py"]))
  expect report_on(index, each("py-node-js-requests", "requests-oauthlib", "requests-api-client"))
    == nothing_found
}

test "with no fillers in the policy, nothing is padded" {
  name = each(
    "python-requests",
    "@python/requests",
    "node-js-requests-api-py",
    "py-node-js-requests",
    "requests-oauthlib",
    "requests-api-client",
  )
  expect report_on(index_of(["requests"], fillers: []), name) == nothing_found
}

test "a filler may be dropped or changed, and the longest stem is shown" {
  index = index_of(["python-dateutil"], fillers: fillers)
  python = around(["python"], [])
  expect padding_of(index, "dateutil") == padded("dateutil", python, nothing)
  expect padding_of(index, "py-dateutil") == padded("dateutil", python, around(["py"], []))
  expect padding_of(index, "python-dateutil-js")
    == padded("pythondateutil", nothing, around([], ["js"]))
}

test "a name that's close in another way isn't padded too" {
  index = index_of(["python-dateutil"], fillers: fillers)
  expect only_match(index, "dateutil-python") is some((:imitates_popular, :same_words(_)))
  expect only_match(index, "python3-dateutil") is some((:imitates_popular, :mistyped(_)))
  expect only_match(index_of(["tokio"], max_distance: 2, fillers: fillers), "tokio-rs")
    is some((:close, :mistyped(_)))
}

test "a name's stems follow its latest spelling" {
  var index = index_of([each("python-dateutil", "pythondateutil")], fillers: fillers)
  index.register("pythondateutil", "ann", popular, day(0))
  expect report_on(index, "dateutil") == nothing_found
  index.register("PythonDateutil", "ann", popular, day(0))
  expect is_padded(index, "dateutil")
}

test "a stem of six letters may have one slip, and a filler none" {
  names: List<Text> = ["requests", "lodash", "tokio"]
  index = index_of(names, fillers: fillers)
  expect padding_of(index, "python-reqeusts")?.slip == :swapped(3, 'u', 'e')
  expect padding_of(index, "python3-requests")?.slip == :added(0, '3')
  expect is_padded(index, "lodahs-js") and is_padded(index, "tokio-rs")
  for name in ["tokoi-rs", "pyhton-requests"] { expect report_on(index, name) == nothing_found }

  strict = index_of(names, max_distance: 0, fillers: fillers)
  expect is_padded(strict, "python-requests")
    and report_on(strict, "python-reqeusts") == nothing_found
  expect report_on(index_of(names, max_distance: 2, fillers: fillers), "python-reqeust")
    == nothing_found
}

fn zero_at(at: Size) -> DisguisedCharacter {
  DisguisedCharacter { at, character: '0', looks_like: 'o' }
}

test "each disguised character is shown, in a stem or a filler of either name" {
  index = index_of(["opencv", "n0de-sqlite"], fillers: fillers)
  expect padding_of(index, "n0de-0pencv")
    == padded("opencv", nothing, around(["node"], [], [zero_at(1), zero_at(4)]))

  overlooked = DisguisedCharacter { at: 8, character: '\u{200b}', looks_like: none }
  expect padding_of(index, "node-open\u{200b}cv")
    == padded("opencv", nothing, around(["node"], [], [overlooked]))

  sqlite = padded("sqlite", around(["node"], [], [zero_at(1)]), around([], ["js"]))
  expect padding_of(index, "sqlite-js") == sqlite
  expect padding_of(index, "sqlte-js") == Padding { ..sqlite, slip: :dropped(7, 'i') }
}

test "a stem has two letters or more, keeps its order, and is only fillers if it's the whole name" {
  index = index_of(["d3", "q", "num", "node-api", "serde_json"], fillers: fillers)
  for name in ["d3.js", "node-api-rs", "serde-json-rs", "numpy"] { expect is_padded(index, name) }
  for name in ["num-py", "NU.MPY"] { expect report_on(index, name) == report_on(index, "numpy") }

  for name in ["q-js", "rust-api", "json-serde-rs", "serde-rs-json"] {
    expect report_on(index, name) == nothing_found
  }
}

test "a filler counts at the start of a scope, but not at its end" {
  index = index_of(["@babel/core"])
  expect padding_of(index, "@js-babel/core") == padded("babelcore", nothing, around(["js"], []))
  expect report_on(index, "@babeljs/core") == nothing_found
}

test "a name is only padded while it's popular and protected" {
  var index = index_of([], fillers: fillers)
  index.register("opencv", "ann", 9_999, day(0))
  expect report_on(index, "node-opencv") == nothing_found
  index.set_popularity("opencv", 10_000)
  expect is_padded(index, "node-opencv")
  index.set_popularity("opencv", 9_999)
  expect report_on(index, "node-opencv") == nothing_found

  index.set_popularity("opencv", 10_000)
  index.retire("opencv", day(0))
  expect is_padded(index, "node-opencv", day(180) - 1us)
  expect report_on(index, "node-opencv", now: day(180)) == nothing_found
}

fn are_all_padded(index: Index, name: Str, applicant: Str) -> Bool {
  report_on(index, name, applicant).matches.all(found => found.resemblances is [:padded(_)])
}

test "each name that shares a stem is listed, and needs its own exception" {
  var index = index_of(["opencv"], fillers: fillers)
  index.register("opencv-python", "bob", 500_000, day(0))
  expect verdict(index, "node-opencv") == (:review, [("opencv", :close), ("opencv-python", :close)])
  expect verdict(index, "node-opencv", "ann")
    == (:review, [("opencv-python", :close), ("opencv", :own_name)])
  for applicant in ["eve", "ann"] { expect are_all_padded(index, "node-opencv", applicant) }

  index.approve_exception("node-opencv", "opencv-python")
  expect verdict(index, "node-opencv", "ann")
    == (:allow, [("opencv-python", :approved), ("opencv", :own_name)])
  expect verdict(index, "node-opencv")
    == (:review, [("opencv", :close), ("opencv-python", :approved)])
  expect verdict(index, "opencv-js", "ann")
    == (:review, [("opencv-python", :close), ("opencv", :own_name)])
  expect are_all_padded(index, each("node-opencv", "opencv-js"), each("eve", "ann"))
}

test "one filler is shown where two would do" {
  index = index_of(["opencv"], fillers: ["node", "js", "Node.JS", "JS"])
  expect padding_of(index, "nodejs-opencv") == padded("opencv", nothing, around(["nodejs"], []))
}

test "an index can't be made with a filler of which nothing is left" {
  filler: Text = each("", "-", "@/", "\u{200b}", "\u{301}", "\u{ff0f}")
  expect Index.new(Policy { ..usual_policy, fillers: ["js", filler] }) fails :blank_filler(filler)
}

const drawn_fillers: List<Text> = ["js", "node", "py", "python", "api"]

fn some_fillers(edit rng: random.Rng) -> List<Text> {
  List.filled_by(rng.below(3), _ => drawn_fillers[rng.below(drawn_fillers.size)])
}

test "no disguise gets a popular name allowed with other fillers, and perhaps a slip" (seed: u64) {
  var rng = random.new(seed)
  stem = any_words(edit rng).join("-") + "-{any_letter(edit rng)}q"
  registered = (some_fillers(edit rng) + [stem] + some_fillers(edit rng)).join("-")
  var letters = stem.replace("-", "").char_list()
  if rng.below(2) == 0 {
    make_a_slip(edit letters, rng.below(4), rng.below(letters.size - 1), edit rng)
  }

  typed = letters.map(letter => "{letter}").join("")
  newcomer =
    (some_fillers(edit rng) + [typed] + some_fillers(edit rng)).join(["", "-"][rng.below(2)])

  index = index_of([registered], fillers: drawn_fillers)
  expect report_on(index, with_disguises(newcomer, edit rng)).recommendation != :allow
}
