import ./plain { plain_letters_alike, small_words }

test "by shape, swapped ends are found just where trying every cut finds them" {
  words = small_words(5, "nh\u{3b7}").filter(word => word.size == 5)
  for a in words {
    for b in words {
      cut = [2, 3].first_where(cut => every at in 0..5 {
        plain_letters_alike(a[(at + cut) % 5], b[at])
      })

      (registered, newcomer) = (Likeness.by_shape.prepare(a), Likeness.by_shape.prepare(b))
      expect swapped_lookalike_parts(registered, newcomer).map(ends => ends[1].size) == cut
    }
  }
}
