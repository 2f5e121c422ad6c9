import random
import ./labels { sorted_letters }
import ./words { max_words }

fn order(name: Str, newcomer: Str) -> Text? {
  find_word_order(key_of(name), name, key_of(newcomer), :exact).map(words => words.join(" "))
}

test order {
  "fast-yaml-parser", "parser-yaml-fast" => some("parser yaml fast")
  "fast-yaml-parser", "YAMLfas-tparser"  => some("yaml fast parser")
  "@babel/core", "babel-core"            => some("babel core")
  "go-good-x", "good-go-x"               => some("good go x")
  "pyyaml", "yaml-py"                    => some("yaml py")
  "caféclub", "club-café"                => some("club café")
  "pyyaml", "yyamlp"                     => none
  "pyyaml", "lpyyam"                     => none
  "listen", "silent"                     => none
  "json-parser", "parser"                => none
  "json-parser", "parser-json-json"      => none
}

test "any order of a name's words is found, and has the same label" (numbers: List<u8>, seed: u64) {
  var words = numbers.first_items(max_words).map(n => ["a", "ab", "b", "ba", "aab"][n % 5])
  name = words.join("-")
  var rng = random.new(seed)
  rng.shuffle(edit words)
  newcomer = key_of(words.join(""))
  expect find_word_order(key_of(name), name, newcomer, :exact) is some(found)
    and found.join("") == words.join("")
    and found.sorted().join("-") == words.sorted().join("-")
  expect sorted_letters(newcomer) == sorted_letters(key_of(name))
}

test "words that fit in every order but never finish don't take long" {
  name = List.filled_by(11, n => "a".repeat(n + 1)).join("-") + "-bc"
  expect order(name, "a".repeat(66) + "cb") is none
}

test "an accent that a key joins across a separator can't move with the next word" {
  expect order("cafe-\u{301}club", "\u{301}club-cafe") is none
}

fn order_by_shape(name: Str, newcomer: Str) -> Text? {
  find_word_order(key_of(name), name, key_of(newcomer), :by_shape).map(words => words.join(" "))
}

test order_by_shape {
  "fast-yaml-parser", "par5er-yam1-fa\u{200b}st" => some("parser yaml fast")
  "js0n-serde", "serde-json"                     => some("serde js 0 n")
  "ab-\u{200b}-c\u{200b}d-ef", "cd-ab-ef"        => some("cd ab ef")
  "@babel/core", "core\u{ff0f}babel"             => some("core babel")
  "pyyaml", "yám1-py"                            => some("yaml py")
  "p\u{200b}yyaml", "yyamlp"                     => none
  "hash-map", "map-\u{3b7}ash"                   => some("map hash")
  "hash-map", "map-nash"                         => none
  "hash-map", "rnap-hash"                        => none
}

test "the longest name that nearly fits at every cut isn't found" {
  (odd, plain) = ("n".repeat(255) + "h", "n".repeat(256))
  expect order_by_shape(odd, plain) is none and order_by_shape(plain, odd) is none
}
