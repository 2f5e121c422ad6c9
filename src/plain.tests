// Slow, obvious versions for the tests to compare with. They call nothing of the library's.

// The textbook's whole table for optimal string alignment.
pub fn plain_distance(a: [Char], b: [Char]) -> Int {
  var cells = List.filled_by(a.size + 1, i => List.filled_by(b.size + 1, j => i + j))
  for i in 1..=a.size {
    for j in 1..=b.size {
      var best = cells[i - 1][j - 1] + Int(a[i - 1] != b[j - 1])
      best = min(best, min(cells[i - 1][j], cells[i][j - 1]) + 1)
      if i > 1 and j > 1 and a[i - 1] == b[j - 2] and a[i - 2] == b[j - 1] {
        best = min(best, cells[i - 2][j - 2] + 1)
      }

      cells[i][j] = best
    }
  }

  cells[a.size][b.size]
}

// Every word of at most `longest` letters from a, b and c, including the empty one.
pub fn small_words(longest: Size) -> List<List<Char>> {
  var words: List<List<Char>> = [[]], at = 0
  while words[at].size < longest {
    for letter in "abc".chars { words.push(words[at] + [letter]) }
    at += 1
  }

  words
}
