import ./plain { plain_words }

fn split(name: Str) -> Text {
  words_of(key_of(name), name).map(word => text_of(word)).join(" ")
}

test split {
  "fast-yaml_parser.js"         => "fast yaml parser js"
  "--FastXMLParser"             => "fast xml parser"
  "html2text"                   => "html 2 text"
  "@babel/core"                 => "babel core"
  "@/"                          => ""
  "a-b-c-d-e-f-g-h-i-j-k-l-m-n" => "a b c d e f g h i j k lmn"
}

test "letters that a key joins across a separator stay in one word" {
  expect split("my-cafe-\u{301}club") == "my café club"
  expect split("js-\u{1100}-\u{1161}") == "js \u{ac00}"
  expect split("x-l\u{304}-\u{323}") == "x \u{1e39}"
}

test "a name has the same words however its accents were typed" {
  capital = each("É", "E\u{301}")
  expect split("CAF{capital}S-du-monde") == "cafés du monde"
  expect split("XML{capital}cole-js") == "xml école js"
}

test "a long name is cut where the plain version cuts it" (words: List<(u8, u8)>) {
  var name = ""
  for (kind, size) in words.first_items(12) {
    name += ["-a", "_b", ".c", "/d", "E"][kind % 5] + "x".repeat(Int(size) + 1)
  }

  expect split(name) == plain_words(name).join(" ")
}
