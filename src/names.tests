import unicode

fn canonical(name: Str) -> Text { text_of(key_of(name)) }

test canonical {
  "serde_json"              => "serdejson"
  "Serde-JSON"              => "serdejson"
  "..serde -_json\t"        => "serdejson"
  "serde\u{2013}json\u{a0}" => "serdejson"
  "@types/node"             => "@types/node"
  "Straße"                  => "strasse"
  "CAFE\u{301}"             => "café"
  "cafe-\u{301}"            => "café"
  "-_."                     => ""
  ""                        => ""
}

test "a separator can go anywhere" (before: Text, after: Text) {
  separator = each("-", "_", ".", " ", "\u{2010}", "\u{ff3f}")
  expect key_of("{before}{separator}{after}") == key_of("{before}{after}")
}

test "every cased letter has the key of its capital and of its small form" {
  for code in 0..0x20000 {
    letter = Char.of(u32(code)) else continue
    if not unicode.is_upper(letter) and not unicode.is_lower(letter) { continue }
    name = "{letter}"
    expect key_of(unicode.lower(name)) == key_of(name)

    // Unicode's default rules pair I with i, which leaves the dotless ı a letter of its own.
    expect (key_of(unicode.upper(name)) == key_of(name)) == (letter != 'ı')
  }
}

test "a key is its own key" (name: Text) { expect key_of(canonical(name)) == key_of(name) }

// Unicode's categories Pd and Pc, and its property White_Space.
fn is_listed_separator(code: Int) -> Bool {
  is_dash = code is 0x2d | 0x58a | 0x5be | 0x1400 | 0x1806 | 0x2010..=0x2015 | 0x2e17 | 0x2e1a
    or code is 0x2e3a | 0x2e3b | 0x2e40 | 0x2e5d | 0x301c | 0x3030 | 0x30a0 | 0xfe31 | 0xfe32
    or code is 0xfe58 | 0xfe63 | 0xff0d | 0x10d6e | 0x10ead
  is_connector =
    code is 0x5f | 0x203f | 0x2040 | 0x2054 | 0xfe33 | 0xfe34 | 0xfe4d..=0xfe4f | 0xff3f
  is_space = code is 0x9..=0xd | 0x20 | 0x85 | 0xa0 | 0x1680 | 0x2000..=0x200a
    or code is 0x2028 | 0x2029 | 0x202f | 0x205f | 0x3000
  is_dash or is_connector or is_space
}

test "of all characters, a key leaves out just the dot and the listed separators" {
  for code in 0..0x110000 {
    letter = Char.of(u32(code)) else continue
    expect key_of("{letter}").is_empty() == (letter == '.' or is_listed_separator(code))
  }
}

test "ASCII names that differ in more than case or separators keep different keys" {
  letters = List
    .filled_by(128, code => Char(u8(code)))
    .filter(letter => letter != '.' and not is_listed_separator(Int(letter)))
  for first in letters {
    for second in letters {
      expect canonical("{first}{second}") == "{first}{second}".lower_ascii()
    }
  }
}

test "an ASCII name of any length loses nothing but its case and separators" (
  codes: List<u8>,
  repeats: u8,
) {
  letters = codes.map(code => Char(code % 128))
  kept = letters.filter(letter => letter != '.' and not is_listed_separator(Int(letter)))
  expect canonical(text_of(letters).repeat(repeats)) == text_of(kept).lower_ascii().repeat(repeats)
}
