import ./plain { plain_distance, small_words }

fn slips(registered: Str, newcomer: Str) -> List<Slip>? {
  find_slips(registered.char_list(), newcomer.char_list(), 2)
}

test slips {
  "serde", "serde"   => some([])
  "serde", "serdes"  => some([:added(at: 5, letter: 's')])
  "serde", "erde"    => some([:dropped(at: 0, letter: 's')])
  "éclair", "éclaír" => some([:replaced(at: 4, registered: 'i', newcomer: 'í')])
  "serde", "sedre"   => some([:swapped(at: 2, first: 'r', second: 'd')])
  "tokio", "otki"    => some([:swapped(at: 0, first: 't', second: 'o'), :dropped(at: 4, letter: 'o')])
  "serde", "se"      => none
}

test "a doubled letter is reported at its last place" {
  expect slips("hello", "helo") == [:dropped(at: 3, letter: 'l')]
}

test "small words have as many slips as the textbook's distance" {
  words = small_words(3)
  for a in words {
    for b in words { expect find_slips(a, b, 3)?.size == plain_distance(a, b) }
  }
}
