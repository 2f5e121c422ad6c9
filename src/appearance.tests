import unicode
import ./names { key_of }
import ./plain { plain_letters_alike, plain_shapes }

fn names_look_alike(a: Str, b: Str) -> Bool { have_one_appearance(key_of(a), key_of(b)) }

test names_look_alike {
  "lodash", "10da5h"                             => true
  "jellyfish", "jeIlyfish"                       => true
  "modern", "rnodem"                             => true
  "docker-www", "clocker-vvvvvv"                 => true
  "scope", "\u{455}\u{441}\u{43e}\u{440}\u{435}" => true
  "HTTP", "\u{41d}\u{422}\u{422}\u{420}"         => true
  "resume", "résumé"                             => true
  "file", "\u{fb01}\u{ff4c}\u{1d404}"            => true
  "left-pad", "le\u{200b}ft\u{2212}pad"          => true
  "navy", "\u{39d}a\u{3bd}\u{3a5}"               => true
  "\u{3bd}\u{3bd}ar\u{3b7}", "wam"               => true
  "nue", "vue"                                   => false
  "hash", "nash"                                 => false
  "ruby", "ryby"                                 => false
  "lodash", "lodesh"                             => false
  "base64", "base32"                             => false
  "c", "c++"                                     => false
}

test "each substitution is as small as it can be" {
  expect find_substitutions(key_of("my-modern"), key_of("my\u{200b}rn0dem")) == [
    Substitution { at: 2, registered: "", newcomer: "\u{200b}" },
    Substitution { at: 2, registered: "m", newcomer: "rn" },
    Substitution { at: 3, registered: "o", newcomer: "0" },
    Substitution { at: 6, registered: "rn", newcomer: "m" },
  ]
}

const disguises: List<(Text, Text)> = [
  ("r", "r"),
  ("n", "n"),
  ("v", "v"),
  ("m", "rn"),
  ("m", "r\u{200b}n"),
  ("w", "vv"),
  ("d", "c1"),
  ("é", "e"),
  ("", "\u{301}"),
  ("\u{fb01}", "fl"),
]

test "the substitutions turn the registered name into the newcomer" (choices: List<(u8, Bool)>) {
  var registered = List<Char>(), newcomer = List<Char>()
  for (choice, is_reversed) in choices {
    (a, b) = disguises[Int(choice) % disguises.size]
    registered += (if is_reversed { b } else { a }).char_list()
    newcomer += (if is_reversed { a } else { b }).char_list()
  }

  substitutions = find_substitutions(registered, newcomer) else panic("they look alike")
  for change in reverse substitutions {
    end = change.at + change.registered.char_count()
    expect text_of(registered[change.at..end]) == change.registered
    expect change.registered != change.newcomer
    registered = registered[..change.at] + change.newcomer.char_list() + registered[end..]
  }

  expect registered == newcomer
}

// A row that gave "i" or "m" would never match, since those are simplified further.
test "every shape in the table is already simplified, and its letter can be in a key" {
  for code in 0..0x110000 {
    letter = Char.of(u32(code)) else continue
    shape = shape_of(letter) else continue
    expect text_of(appearance_of(shape.char_list())) == shape
    expect unicode.fold_char(letter) == letter and text_of(appearance_of([letter])) == shape
  }
}

test "every character has the shape that the plain version gives it" {
  for code in 0..0x110000 {
    letter = Char.of(u32(code)) else continue
    key = key_of("{letter}")
    expect text_of(appearance_of(key)) == plain_shapes(text_of(key))
  }
}

// An outline that says too little gives the right reports, but makes a check compare more names.
test "an outline only merges the letters that one Greek letter can pass for" {
  expect outline_of(key_of("abcefghjklnopqrstuvxyz2346789")) == "abcefgnjklnopqrstunxuz2346789"
}

test "two letters look alike just when the plain version says so" {
  letters = key_of(concat([List.filled_by(128, code => u8(code)), "éηνυмσ日\u{200b}"]).utf8_lossy())
  for a in letters {
    for b in letters { expect letters_look_alike(a, b) == plain_letters_alike(a, b) }
  }
}

test "a skeleton leaves out what's invisible, and has one character for each other letter" {
  expect skeleton_of(key_of("ré\u{200b}q\u{301}-u1\u{43c}")) == skeleton_of(key_of("requim"))
  expect skeleton_of(key_of("modern")).size == 6
}

// As with an outline, one that says too little would only show in how long a check takes.
test "a skeleton keeps apart the letters that don't look alike, even those with long shapes" {
  syllables = List.filled_by(11172, at => Char(u32(0xac00 + at)))
  letters = "abcdefgjklmnopqrstuwxz2346789".char_list() + syllables
  expect Set.of(skeleton_of(letters)).size == letters.size
}
