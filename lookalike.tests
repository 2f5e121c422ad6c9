import ./src/disguise { Change, Disguise, DisguisedCharacter }
import ./src/rules { Recommendation }
import ./tests/helpers {
  day, index_of, nothing_found, only_match, report_on, usual_policy, verdict,
}

// The distance is 2. Ann's names are only just popular, and Bob's are just short of that.
fn registry() -> Index {
  var index = index_of(["serde_json", "requests", "react"], max_distance: 2, popularity: 10_000)
  for name in ["left-pad", "fast-yaml-parser"] { index.register(name, "bob", 9_999, day(0)) }
  index
}

test "any spelling of a name reaches the same listing" {
  var index = registry()
  index.set_popularity("LeftPad", 5)
  index.retire("left.pad", day(3))
  index.transfer("LEFT_PAD", "cat")
  expect index.get("leftpad")
    == Listing { name: "left-pad", owner: "cat", popularity: 5, retired_at: day(3) }
}

test "a name can't be registered for a second owner under another spelling" {
  var index = registry()
  expect index.register("Serde-JSON", "eve", 0, day(9999)) fails :taken("serde_json")
  expect index.get("serde_json")?.owner == "ann"
}

test "a retired name is free at the very end of its period, and no sooner" {
  var index = registry()
  index.retire("left-pad", day(10))
  expect index.register("leftpad", "eve", 0, day(190) - 1us) fails :taken("left-pad")
  index.register("leftpad", "eve", 0, day(190))
  expect index.get("left-pad") == Listing { name: "leftpad", owner: "eve", popularity: 0 }
}

test "a retirement that's dated in the far future protects the name until then" {
  var index = registry()
  last_moment = Moment.checked_from_micros(1 << 59) else panic("it's in range")
  index.retire("left-pad", last_moment)
  expect index.register("left-pad", "eve", 0, each(day(0), last_moment)) fails :taken("left-pad")
}

test "retiring a name again can't shorten its protection" {
  var index = registry()
  index.retire("left-pad", day(10))
  expect index.retire("leftpad", day(0)) fails :already_retired("left-pad")
}

test "an owner can take back a retired name" {
  var index = registry()
  index.retire("left-pad", day(10))
  index.register("left_pad", "bob", 7, day(11))
  expect index.get("left-pad") == Listing { name: "left_pad", owner: "bob", popularity: 7 }
}

test "blank and unknown names are refused" {
  var index = registry()
  expect index.register(each("", "-_."), "ann", 0, day(0)) fails :blank_name
  expect index.retire("tokio", day(0)) fails :unknown_name("tokio")
  expect index.transfer("tokio", "ann") fails :unknown_name("tokio")
  expect index.set_popularity("tokio", 1) fails :unknown_name("tokio")
}

fn advice(name: Str, applicant: Str) -> Recommendation {
  report_on(registry(), name, applicant).recommendation
}

test advice {
  "tokio", "eve"    => :allow
  "LeftPad", "eve"  => :refuse
  "LeftPad", "bob"  => :allow
  "reqeusts", "eve" => :refuse
  "reqeusts", "ann" => :allow
  "reqeust", "eve"  => :review
  "reqeus", "eve"   => :allow
  "left-pat", "eve" => :review
}

test "a match has the listing, the exact differences and the reason" {
  expect report_on(registry(), "Serde-Jsno").matches == [
    Match {
      listing: Listing { name: "serde_json", owner: "ann", popularity: 10_000 },
      resemblances: [:mistyped([:swapped(7, 'o', 'n')])],
      reason: :imitates_popular,
    },
  ]
}

test "owning one close name doesn't excuse the others, which are listed gravest first" {
  var index = registry()
  for (name, owner, popularity) in [
    ("reach", "eve", 50_000),
    ("read", "cat", 1),
    ("real", "cat", 2),
    ("reap", "cat", 1),
  ] {
    index.register(name, owner, u64(popularity), day(0))
  }

  expect verdict(index, "reac")
    == (
      :refuse,
      [
        ("react", :imitates_popular),
        ("real", :close),
        ("read", :close),
        ("reap", :close),
        ("reach", :own_name),
      ],
    )
}

test "a retired name counts as a live one until its period is over" {
  var index = registry()
  index.retire("requests", day(10))
  name = each("requests", "reqests")
  expect index.check(name, "eve", day(190) - 1us).recommendation == :refuse
  expect index.check(name, "eve", day(190)) == nothing_found
}

test "a blank name can't be checked" {
  expect registry().check(each("", "-"), "eve", day(0)) fails :blank_name
}

test "an exception covers its pair in either order and any spelling, until it's withdrawn" {
  var index = registry()
  (name, other_name) = each(("P-React", "react"), ("REACT", "preact"))
  index.approve_exception(name, other_name)
  expect verdict(index, "preact", "cat") == (:allow, [("react", :approved)])

  expect index.withdraw_exception("preact", "react")
  expect not index.withdraw_exception("react", "preact")
  expect index.check("preact", "cat", day(0)).recommendation == :refuse
}

test "an exception covers no other pair, even by way of a name that two of them share" {
  var index = registry()
  index.approve_exception("preact", "react")
  index.register("preact", "cat", 0, day(0))
  expect verdict(index, "xreact", "cat")
    == (:refuse, [("react", :imitates_popular), ("preact", :own_name)])

  index.approve_exception("xreact", "react")
  expect verdict(index, "xreact") == (:review, [("preact", :close), ("react", :approved)])
}

test "no exception can make two names of one" {
  var index = registry()
  expect index.approve_exception("left-pad", "LeftPad") fails :same_name
  expect index.approve_exception("left-pad", "-") fails :blank_name
}

test "a lookalike is found however many of its characters differ" {
  expect verdict(registry(), "5ercle_j50n") == (:refuse, [("serde_json", :imitates_popular)])
  expect verdict(registry(), "1eft-pacl") == (:review, [("left-pad", :close)])
}

test "a name that's close in two ways is listed once, with both" {
  [found] = report_on(registry(), "serde_js0n").matches else panic("one match")
  expect found.resemblances is [:looks_alike(_), :mistyped(_)]
}

test "rearranged words are found however the newcomer is separated" {
  name = each("parser-yaml-fast", "ParserYamlFast", "parseryamlfast", "par.sery.amlf.ast")
  [found] = report_on(registry(), name).matches else panic("one match")
  expect found.resemblances == [:same_words(["parser", "yaml", "fast"])] and found.reason == :close
}

test "rearranging a popular name is refused, but a mere anagram isn't close" {
  expect advice("json-serde", "eve") == :refuse
  expect report_on(registry(), "nosj-edres").matches.is_empty()
}

test "a name's words are found though a separator comes between a letter and its accent" {
  var index = registry()
  index.register("my-cafe-\u{301}club", "ann", 0, day(0))
  [found] = report_on(index, "club-café-my").matches else panic("one match")
  expect found.resemblances == [:same_words(["club", "café", "my"])]
}

test "a name in Greek capitals is refused if it reads as a popular one" {
  var index = registry()
  index.register("python", "ann", 10_000, day(0))
  expect verdict(index, "\u{3a1}\u{3a5}\u{3a4}\u{397}\u{39f}\u{39d}")
    == (:refuse, [("python", :imitates_popular)])
}

test "a popular name is refused in letters that Unicode lists as confusable with its own" {
  var index = registry()
  (name, disguised) = each(
    ("concurrency", "\u{3f2}on\u{3f2}urren\u{3f2}y"),
    ("ffmpeg", "\u{3dc}\u{3dc}MPE\u{50c}"),
    ("sass", "\u{54f}A\u{54f}\u{54f}"),
    ("react", "\u{13a1}\u{13ac}\u{13aa}\u{13df}\u{13a2}"),
  )
  index.register(name, "ann", 10_000, day(0))
  expect verdict(index, disguised) == (:refuse, [(name, :imitates_popular)])
}

test "control characters don't hide a popular name" {
  name = each("requests\0\0\0", "re\u{7f}qu\u{1}ests\u{1f}", "requests\u{80}\u{81}\u{9f}")
  expect verdict(registry(), name) == (:refuse, [("requests", :imitates_popular)])
}

test "a popular name is refused in lookalike letters above U+FFFF" {
  (name, places) = each(
    ("c\u{1042c}l\u{1042c}rama", "1 3"),
    ("C\u{10404}L\u{10404}RAMA", "1 3"),
    ("\u{10302}on\u{10302}urren\u{10302}y", "0 3 9"),
  )
  report = report_on(index_of(["colorama", "concurrency"]), name)
  expect report.recommendation == :refuse
  [found] = report.matches else panic("one match")
  [:looks_alike(changes)] = found.resemblances else panic("it only looks alike")
  expect found.reason == :imitates_popular
    and changes.map(change => "{change.at}").join(" ") == places
}

test "a disguise doesn't get a mistyped or rearranged name allowed" {
  (registered, name) = each(
    ("serde_json", "js0n-serde"),
    ("serde_json", "json-\u{200b}serde"),
    ("requests", "reqe\u{200b}usts"),
    ("colorama", "c0l0rma"),
    ("js0n-serde", "serde-json"),
  )
  expect report_on(index_of([registered], fillers: []), name).recommendation == :review
}

// The name has to be reviewed, for one match that's close in no other way.
fn disguise_of(index: Index, name: Str) -> Disguise {
  some((:close, :disguised(disguise))) = only_match(index, name) else panic("it's only disguised")
  disguise
}

fn character(at: Size, typed: Char, looks_like: Char?) -> DisguisedCharacter {
  DisguisedCharacter { at, character: typed, looks_like }
}

fn in_newcomer(change: Change, characters: [DisguisedCharacter]) -> Disguise {
  Disguise { change, in_registered: [], in_newcomer: copy characters }
}

test "disguised words are shown in their new order, with the disguised character" {
  index = index_of(["serde_json"], max_distance: u8(each(0, 1)))
  (name, disguised) = each(
    ("js0n-serde", character(2, '0', 'o')),
    ("json-\u{200b}serde", character(4, '\u{200b}', none)),
    ("js\u{43e}n-serde", character(2, '\u{43e}', 'o')),
  )
  expect disguise_of(index, name) == in_newcomer(:words(["json", "serde"]), [disguised])
}

test "a match that needs no disguise isn't called one" {
  index = index_of(["serde_json"])
  expect only_match(index, "json-serde") == (:imitates_popular, :same_words(["json", "serde"]))

  wider = index_of(["requests"], max_distance: 2)
  expect only_match(wider, "reqeusts\u{200b}") is some((:close, :mistyped([_, _])))
}

test "a disguised slip is found if it's within the distance" {
  (name, disguised) =
    each(("reqe\u{200b}usts", character(4, '\u{200b}', none)), ("réqeusts", character(1, 'é', 'e')))
  expect disguise_of(index_of(["requests"]), name)
    == in_newcomer(:slips([:swapped(3, 'u', 'e')]), [disguised])
  expect report_on(index_of(["requests"], max_distance: 0), name) == nothing_found
}

test "disguised characters aren't counted among the slips" {
  (names, zeros) =
    (["colorama", "moment"].map(name => "{name}"), [character(1, '0', 'o'), character(3, '0', 'o')])
  expect disguise_of(index_of(names), "c0l0rma") == in_newcomer(:slips([:dropped(5, 'a')]), zeros)
  expect report_on(index_of(names), "c0l0rm") == nothing_found
  expect disguise_of(index_of(names, max_distance: 2), "c0l0rm")
    == in_newcomer(:slips([:dropped(5, 'a'), :dropped(7, 'a')]), zeros)
  expect disguise_of(index_of(names), "c\u{1042c}l\u{1042c}rma").change
    == :slips([:dropped(5, 'a')])
}

test "a slip isn't found beside a rearrangement, or beside one letter that's written as two" {
  index = index_of(["serde_json", "colorama", "moment"])
  expect report_on(index, each("json-sedre", "rnomnet")) == nothing_found
}

test "the disguise may be in the registered name, or be honest" {
  expect disguise_of(index_of(["js0n-serde"]), "serde-json")
    == in_newcomer(:words(["serde", "js", "0", "n"]), [character(7, 'o', '0')])
  expect disguise_of(index_of(["rustls"]), "rustix")
    == in_newcomer(:slips([:replaced(5, 's', 'x')]), [character(4, 'i', 'l')])
}

test "a disguise in a registered name may hide where its words meet" {
  expect only_match(index_of(["html2text"]), "text2html")
    == (:imitates_popular, :same_words(["text", "2", "html"]))
  expect report_on(index_of(["html\u{ff12}text"]), "text2html") == nothing_found
}

test "a slip's position counts the registered name's invisible characters" {
  expect disguise_of(index_of(["\u{200b}requ\u{ad}ests"]), "reqeusts") == Disguise {
    change: :slips([:swapped(4, 'u', 'e')]),
    in_registered: [character(0, '\u{200b}', none), character(5, '\u{ad}', none)],
    in_newcomer: [],
  }
}

test "a false scope mark is a disguise, but a real one isn't" {
  expect disguise_of(index_of(["@babel/core"]), "@core\u{ff0f}babel")
    == in_newcomer(:words(["core", "babel"]), [character(5, '\u{ff0f}', none)])
}

test "a disguise that hides both words and a slip is shown as words" {
  expect disguise_of(index_of(["a-b-core"]), "b-a-c0re").change == :words(["b", "a", "core"])
}

test "names with nothing visible are close to each other, and to no long name" {
  index = index_of(["\u{200b}\u{200b}\u{200b}"])
  expect only_match(index, "\u{ad}") is some((:imitates_popular, :looks_alike(_)))
  expect disguise_of(index, "x").change == :slips([:added(3, 'x')])
  expect report_on(index, "xy") == nothing_found
}

test "a disguised name is only allowed to the owner, or by an exception of its own" {
  var index = index_of(["serde_json"])
  index.approve_exception("serde_json", "json-serde")
  expect report_on(index, "js0n-serde").recommendation == :review
  expect verdict(index, "js0n-serde", "ann") == (:allow, [("serde_json", :own_name)])

  index.approve_exception("js0n-serde", "serde_json")
  expect verdict(index, "js0n-serde") == (:allow, [("serde_json", :approved)])
  expect report_on(index, "json-5erde").recommendation == :review
}

test "a retired name is protected from disguises until its period is over" {
  var index = index_of(["serde_json"])
  index.retire("serde_json", day(0))
  expect index.check("js0n-serde", "eve", day(180) - 1us).recommendation == :review
  expect index.check("js0n-serde", "eve", day(180)) == nothing_found
}

test "an index can't be made with a filler of which nothing is left" {
  filler: Text = each("", "-", "@/", "\u{200b}", "\u{301}", "\u{ff0f}")
  expect Index.new(Policy { ..usual_policy, fillers: ["js", filler] }) fails :blank_filler(filler)
}
