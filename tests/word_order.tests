// What a check makes of a registered name's words in another order.

import ./helpers { day, index_of, nothing_found, only_match, popular, report_on }

test "rearranged words are found however the newcomer is separated" {
  index = index_of(["fast-yaml-parser"], max_distance: 2, popularity: 9_999)
  name = each("parser-yaml-fast", "ParserYamlFast", "parseryamlfast", "par.sery.amlf.ast")
  expect only_match(index, name) == (:close, :same_words(["parser", "yaml", "fast"]))
}

test "rearranging a popular name is refused, but a mere anagram isn't close" {
  index = index_of(["serde_json"], max_distance: 2)
  expect report_on(index, "json-serde").recommendation == :refuse
  expect report_on(index, "nosj-edres") == nothing_found
}

test "a name's words are found though a separator comes between a letter and its accent" {
  index = index_of(["my-cafe-\u{301}club"], max_distance: 2, popularity: 0)
  expect only_match(index, "club-café-my") == (:close, :same_words(["club", "café", "my"]))
}

test "a name's words follow its latest spelling" {
  var index = index_of(["react"])
  expect report_on(index, "trace") == nothing_found
  index.register("r-e-a-c-t", "ann", popular, day(0))
  expect only_match(index, "trace") == (:imitates_popular, :same_words(["t", "r", "a", "c", "e"]))
}

test "small letters after a run of capitals take its last capital" {
  index = index_of(["ParseHTMLtoPDF"])
  expect report_on(index, "pdf-to-html-parse") == nothing_found
  expect only_match(index, "pdf-lto-htm-parse")
    == (:imitates_popular, :same_words(["pdf", "lto", "htm", "parse"]))
}
