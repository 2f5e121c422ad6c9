// The terms and lemmas which show that the trie loses no key, and that a search misses none.

part of trie

spec fn Branch.looks_for(self, target: [Char], limit: u8) -> Bool {
  @comparison.target.letters == target
    and @comparison.limit == limit
    and @comparison.likeness is :exact
}

spec fn Trie.leads_to(self, branch: Branch, key: [Char]) -> Bool {
  letters = branch.comparison.letters
  letters.is_prefix_of(key) and node_of(@nodes, letters) == branch.node
}

spec fn Trie.is_close_below(self, branch: Branch, key: [Char]) -> Bool {
  @leads_to(branch, key)
    and key.size > branch.comparison.letters.size
    and node_of(@nodes, key) is not none
    and edit_distance(key, branch.comparison.target.letters) <= branch.comparison.limit
}

spec fn keeps_children(before: [Node], after: [Node]) -> Bool {
  every parent: u32 {
    every letter: Char {
      if child_of(before, parent, letter) is some(child) {
        child_of(after, parent, letter) == child
      }
    }
  }
}

spec fn keeps_ids(before: [Node], after: [Node]) -> Bool {
  before.size <= after.size and every at in 0..after.size {
    after[at].id == if at < before.size { before[at].id } else { none }
  }
}

spec fn keeps_siblings(before: [Node], after: [Node]) -> Bool {
  before.size <= after.size and every at in 0..before.size {
    after[at].letter == before[at].letter and after[at].next_sibling == before[at].next_sibling
  }
}

proof fn chains_stay(before: [Node], after: [Node]) {
  require keeps_siblings(before, after)
  claim every node: u32 {
    every letter: Char {
      if node < before.size {
        sibling_with(after, node, letter) == sibling_with(before, node, letter)
      }
    }
  }
}

proof fn keys_stay(before: [Node], after: [Node], key: [Char]) {
  require keeps_children(before, after)
  claim if node_of(before, key) is some(node) { node_of(after, key) == node }

  if key.size > 0 { keys_stay(before, after, key[..key.size - 1]) }
}

proof fn key_is_path(trie: Trie, key: [Char]) {
  claim if node_of(trie.nodes, key) is some(node) {
    node < trie.nodes.size and trie.paths[node] == key
  }

  if key.size > 0 { key_is_path(trie, key[..key.size - 1]) }
}

proof fn prefix_has_node(nodes: [Node], key: [Char], size: Int) {
  require node_of(nodes, key) is not none, 0 <= size < key.size
  claim node_of(nodes, key[..size]) is some(node) and child_of(nodes, node, key[size]) is not none

  if size < key.size - 1 { prefix_has_node(nodes, key[..key.size - 1], size) }
}
