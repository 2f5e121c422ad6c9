import ./names { text_of }
import ./words { words_to_find }

test "fillers lose their order, their repeats and all but their bare letters" {
  fillers = Fillers.of(["py", "Node.JS", "@js/", "J\u{200b}S", "py"])
  expect fillers.words.map(word => text_of(word)) == ["js", "nodejs", "py"]
}

fn usual() -> Fillers {
  Fillers.of(["js", "node", "nodejs", "py", "python", "api", "ap1"])
}

fn spelled(letters: Str) -> Text? {
  usual().spell(letters.char_list()).map(words => words.map(word => text_of(word)).join(" "))
}

test spelled {
  ""           => some("")
  "n0de"       => some("node")
  "nodejs"     => some("nodejs")
  "nodejsnode" => some("nodejs node")
  "pypy"       => some("py py")
  "api"        => some("api")
  "apiap1"     => some("api ap1")
  "pypypy"     => none
  "pyt"        => none
  "nocle"      => none
}

fn stems_of(name: Str) -> Text {
  letters = bare_letters(key_of(name))
  usual()
    .stems(words_to_find(key_of(name), name, :by_shape))
    .map(span => text_of(letters[span.start..span.end]))
    .sorted()
    .join(" ")
}

test stems_of {
  "python-dateutil"            => "dateutil pythondateutil"
  "PythonDateutil"             => "dateutil pythondateutil"
  "pythondateutil"             => "pythondateutil"
  "@n0de/sql\u{200b}ite"       => "n0desqlite sqlite"
  "pyjs-ab"                    => "ab pyjsab"
  "py-py-py-ab"                => "pyab pypyab pypypyab"
  "js-ab-py"                   => "ab abpy jsab jsabpy"
  "ab-py-cd"                   => "abpycd"
  "node-api"                   => "nodeapi"
  "py-py-py"                   => "pypypy"
  "js"                         => "js"
  "q-js"                       => "qjs"
  "q"                          => ""
  "@/"                         => ""
  "a-b-c-d-e-f-g-h-i-j-k-js"   => "abcdefghijk abcdefghijkjs"
  "a-b-c-d-e-f-g-h-i-j-k-l-js" => "abcdefghijkljs"
}

test "fillers that overlap leave no span between them" {
  expect Fillers.of(["aba"]).spans("ababa".char_list()).map(span => (span.start, span.end))
    == [(0, 5), (0, 2), (3, 5)]
}
