import ./plain { plain_letters_alike, small_words }

test "swapped ends are found just where trying every cut finds them" {
  likeness = each(Likeness.all)
  words = small_words(5, "nh\u{3b7}").filter(word => word.size == 5)
  for a in words {
    for b in words {
      cut = [2, 3].first_where(cut => every at in 0..5 {
        letter = a[(at + cut) % 5]
        if likeness is :exact { letter == b[at] } else { plain_letters_alike(letter, b[at]) }
      })

      (registered, newcomer) = (likeness.prepare(a), likeness.prepare(b))
      expect find_swapped_ends(registered, newcomer, likeness).map(ends => ends[1].size) == cut
    }
  }
}
