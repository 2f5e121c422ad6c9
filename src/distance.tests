import ./plain { plain_distance, small_words }

fn measured(name: [Char], target: [Char], limit: u8) -> Size? {
  var comparison = Comparison.new(target, limit)
  for letter in name {
    comparison = comparison.after(letter)
    if comparison.is_hopeless() { return none }
  }

  comparison.distance_to_prefix(target.size)
}

fn distance(name: Str, target: Str, limit: u8) -> Size? {
  measured(name.char_list(), target.char_list(), limit)
}

test distance {
  "serde", "serde", 0    => some(0)
  "serde", "sedre", 1    => some(1)
  "serde", "serd", 1     => some(1)
  "serde", "sserde", 1   => some(1)
  "serde", "sérde", 1    => some(1)
  "kitten", "sitting", 2 => none
  "kitten", "sitting", 3 => some(3)
  "ca", "abc", 255       => some(3)
  "", "ab", 2            => some(2)
}

test "every pair of small words has the textbook's distance" {
  limit = u8(each(0..=4))
  words = small_words(4)
  for a in words {
    for b in words {
      exact = plain_distance(a, b)
      expect measured(a, b, limit) == if exact <= limit { Size.of(exact) } else { none }
    }
  }
}

test "a start that's already too far off is hopeless" {
  target = "serde".char_list()
  one_off = Comparison.new(target, 1).after('x')
  expect not one_off.is_hopeless() and one_off.after('y').is_hopeless()
}

test "a letter that can't come next makes the comparison hopeless" {
  limit = u8(each(0..=2))
  for target in small_words(4) {
    for start in small_words(4) {
      var comparison = Comparison.new(target, limit)
      for letter in start { comparison = comparison.after(letter) }
      wanted = comparison.next_letters() else continue
      expect "abcd".chars.all(
        letter => wanted.has(letter) or comparison.after(letter).is_hopeless()
      )
    }
  }
}
