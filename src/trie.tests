import ./plain { plain_distance, small_words }

fn trie_of(keys: [List<Char>]) -> Trie {
  var trie = Trie.new()
  for id, key in keys { trie.add(key, u32(id)) }
  trie
}

fn scanned(keys: [List<Char>], target: [Char], limit: u8) -> List<u32> {
  var ids = List<u32>()
  for id, key in keys {
    if plain_distance(key, target) <= limit { ids.push(u32(id)) }
  }

  ids
}

test "an empty trie has nothing near" { expect Trie.new().ids_near(['a'], 255).is_empty() }

test "a key may have several ids" {
  trie = trie_of(["ab", "abc", "ab", "ab"].map(key => key.char_list()))
  expect trie.ids_near(['a', 'b'], 0) == [0, 2, 3]
}

test "among all small words, a search finds just what a scan does" {
  limit = u8(each(0..=3))
  keys = small_words(4)
  trie = trie_of(keys)
  for target in keys {
    expect trie.ids_near(target, limit).sorted() == scanned(keys, target, limit)
  }
}

type SmallLimit = u8 where it <= 5

test "among any words, a search finds just what a scan does" (
  words: List<List<u8>>,
  typed: List<u8>,
  limit: SmallLimit,
) {
  keys = words.map(word => in_four_letters(word))
  target = in_four_letters(typed)
  expect trie_of(keys).ids_near(target, limit).sorted() == scanned(keys, target, limit)
}

fn in_four_letters(bytes: [u8]) -> List<Char> { bytes.map(byte => Char("abcd"[byte % 4])) }

test "a search leaves the branches that are too far off" {
  trie = trie_of(["serde", "tokio", "rand"].map(name => name.char_list()))
  start = Branch { node: root, comparison: Comparison.new("serde".char_list(), 0) }
  expect trie.branches_below(start).map(branch => trie.nodes[branch.node].letter) == ['s']
}

fn Trie.visits(self, branch: Branch) -> Int {
  1 + @branches_below(branch).sum(below => @visits(below))
}

test "at every depth, a search follows only the starts that are close to a start of the target" {
  limit = u8(each(0..=2))
  (keys, target) = (small_words(6), "abcab".char_list())
  hopeful =
    keys.count(key => any size in 0..=target.size { plain_distance(key, target[..size]) <= limit })
  start = Branch { node: root, comparison: Comparison.new(target, limit) }
  expect trie_of(keys).visits(start) == hopeful
}
