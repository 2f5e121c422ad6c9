import ./plain { plain_distance, plain_distance_by, plain_letters_alike, small_words }

fn slips(registered: Str, newcomer: Str) -> List<Slip>? {
  find_slips(registered.char_list(), newcomer.char_list(), 2)
}

test slips {
  "serde", "serde"   => some([])
  "serde", "serdes"  => some([:added(at: 5, letter: 's')])
  "serde", "erde"    => some([:dropped(at: 0, letter: 's')])
  "éclair", "éclaír" => some([:replaced(at: 4, registered: 'i', newcomer: 'í')])
  "serde", "sedre"   => some([:swapped(at: 2, first: 'r', second: 'd')])
  "tokio", "otki"    => some([:swapped(at: 0, first: 't', second: 'o'), :dropped(at: 4, letter: 'o')])
  "serde", "se"      => none
}

test "a doubled letter is reported at its last place" {
  expect slips("hello", "helo") == [:dropped(at: 3, letter: 'l')]
}

test "small words have as many slips as the textbook's distance" {
  words = small_words(3)
  for a in words {
    for b in words { expect find_slips(a, b, 3)?.size == plain_distance(a, b) }
  }
}

test "by shape, a letter that only looks different is no slip, even in a swap" {
  found = find_mistyping("tokio".char_list(), "t01ko".char_list(), 1, :by_shape)
  expect found == Mistyping { slips: [:swapped(2, 'k', 'i')], typed: "toiko".char_list() }
}

// Eta passes for both n and h, which don't pass for each other.
test "by shape, small words have as many slips as the textbook's distance" {
  words = small_words(3, "nh\u{3b7}o0")
  for a in words {
    for b in words {
      expect find_mistyping(a, b, 3, :by_shape)?.slips.size
        == plain_distance_by(a, b, plain_letters_alike)
    }
  }
}
