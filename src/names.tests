import unicode

fn canonical(name: Str) -> Text { text_of(key_of(name)) }

test canonical {
  "serde_json"              => "serdejson"
  "Serde-JSON"              => "serdejson"
  "..serde -_json\t"        => "serdejson"
  "serde\u{2013}json\u{a0}" => "serdejson"
  "@types/node"             => "@types/node"
  "Straße"                  => "strasse"
  "CAFE\u{301}"             => "café"
  "cafe-\u{301}"            => "café"
  "-_."                     => ""
  ""                        => ""
}

test "a separator can go anywhere" (before: Text, after: Text) {
  separator = each("-", "_", ".", " ", "\u{2010}", "\u{ff3f}")
  expect key_of("{before}{separator}{after}") == key_of("{before}{after}")
}

test "every cased letter has the key of its capital and of its small form" {
  for code in 0..0x20000 {
    letter = Char.of(u32(code)) else continue
    if not unicode.is_upper(letter) and not unicode.is_lower(letter) { continue }
    name = "{letter}"
    expect key_of(unicode.lower(name)) == key_of(name)

    // Unicode's default rules pair I with i, which leaves the dotless ı a letter of its own.
    expect (key_of(unicode.upper(name)) == key_of(name)) == (letter != 'ı')
  }
}

test "a key is its own key" (name: Text) { expect key_of(canonical(name)) == key_of(name) }
