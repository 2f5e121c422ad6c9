// The index by spelling: a tree of the keys' letters, whose search leaves a branch as soon as
// nothing in it can be close enough.

part proofs/trie

import ./distance { Comparison, edit_distance }

// A node's children are a chain of siblings, newest first, so that a node owns no memory. Links are
// positions in the list of nodes.
type Node { letter: Char, first_child: u32 = no_node, next_sibling: u32 = no_node, id: u32? = none }

const root: u32 = 0

// Nothing links to the root, so its position is free to stand for no link.
const no_node: u32 = 0

// `paths` has the letters that lead to each node, which shows that two keys never share one.
// Most keys have only one id, so `later_ids` has the others, by the position of their node.
pub type Trie {
  nodes: List<Node>,
  later_ids: Map<u32, List<u32>>,
  paths: ProofOnly<List<List<Char>>>,
}
  claim @nodes.size > 0 and @paths.size == @nodes.size and @paths[root].size == 0
  claim every at in 0..@nodes.size { @nodes[at].first_child < @nodes.size }
  claim every at in 1..@nodes.size { @nodes[at].next_sibling < at }
  claim every parent: u32 {
    every letter: Char {
      if child_of(@nodes, parent, letter) is some(child) {
        @paths[child] == @paths[parent] + [letter]
      }
    }
  }

// The id is stored under this key.
pub spec fn Trie.holds(self, key: [Char], id: u32) -> Bool {
  node_of(@nodes, key) is some(node) and @node_holds(node, id)
}

spec fn Trie.node_holds(self, node: u32, id: u32) -> Bool {
  node < @nodes.size
    and @nodes[node].id is some(first)
    and (first == id or (@later_ids.get(node) is some(later) and later.has(id)))
}

pub spec fn Trie.ids_are_below(self, count: Int) -> Bool {
  @nodes.all(node => if node.id is some(id) { id < count } else { true })
    and every _, later in @later_ids { later.all(id => id < count) }
}

spec fn node_of(nodes: [Node], key: [Char]) -> u32? {
  last = key.last() else return root
  child_of(nodes, try node_of(nodes, key[..key.size - 1]), last)
}

spec fn child_of(nodes: [Node], parent: u32, letter: Char) -> u32? {
  if parent < nodes.size { sibling_with(nodes, nodes[parent].first_child, letter) } else { none }
}

// The first node that has `letter`, in the chain that starts at `node`.
spec fn sibling_with(nodes: [Node], node: u32, letter: Char) -> u32? {
  claim if result is some(found) { found < nodes.size }
  decreases node

  if node == no_node or node >= nodes.size { return none }
  if nodes[node].letter == letter { return node }
  next = nodes[node].next_sibling
  if next < node { sibling_with(nodes, next, letter) } else { none }
}

pub fn Trie.new() -> Trie {
  // The root's letter is never read.
  Trie { nodes: [Node { letter: ' ' }], later_ids: Map(), paths: proof_only([[]]) }
}

pub fn Trie.add(edit self, key: [Char], id: u32) {
  claim @holds(key, id)
  claim if (old self).ids_are_below(id + 1) { @ids_are_below(id + 1) }
  claim every other: List<Char> {
    every kept: u32 {
      if (old self).holds(other, kept) { @holds(other, kept) }
    }
  }

  node = @grow_path(key)
  spec grown = self
  if @nodes[node].id is none {
    @nodes[node].id = id
  } else {
    @later_ids.get_or_insert(node, []).push(id)
  }

  // Every key keeps its node, and no other key has this one.
  proof chains_stay(grown.nodes, @nodes)
  prove every other: List<Char> {
    if node_of(grown.nodes, other) is some(found) {
      node_of(@nodes, other) == found and grown.paths[found] == other
    }
  } by {
    keys_stay(grown.nodes, @nodes, other)
    key_is_path(grown, other)
  }
}

// Returns the key's node, adding any that are missing on the way to it.
fn Trie.grow_path(edit self, key: [Char]) -> u32 {
  claim node_of(@nodes, key) == result and result < @nodes.size
  claim keeps_children(old @nodes, @nodes) and keeps_ids(old @nodes, @nodes)
  claim identical(@later_ids, old @later_ids)

  var node = root
  for at, letter in key {
    invariant node_of(@nodes, key[..at]) == node and node < @nodes.size

    spec before = @nodes
    node = @child_or_insert(node, letter)
    proof keys_stay(before, @nodes, key[..at])
  }

  node
}

fn Trie.child_or_insert(edit self, parent: u32, letter: Char) -> u32 {
  require parent < @nodes.size
  claim child_of(@nodes, parent, letter) == result
  claim keeps_children(old @nodes, @nodes) and keeps_ids(old @nodes, @nodes)
  claim identical(@later_ids, old @later_ids)

  if @child(parent, letter) is some(child) { return child }
  added = u32(@nodes.size)
  @nodes.push(Node { letter, next_sibling: @nodes[parent].first_child })
  @nodes[parent].first_child = added
  @paths = proof_only(@paths + [@paths[parent] + [letter]])
  proof chains_stay(old @nodes, @nodes)
  added
}

fn Trie.child(self, parent: u32, letter: Char) -> u32? {
  claim result == child_of(@nodes, parent, letter)

  var node = @nodes[parent].first_child
  while node != no_node {
    invariant sibling_with(@nodes, node, letter) == child_of(@nodes, parent, letter)

    if @nodes[node].letter == letter { return node }
    node = @nodes[node].next_sibling
  }

  none
}

// A node that the search has still to visit, and how its path compares with the target.
type Branch { node: u32, comparison: Comparison }

// Returns the ids of the keys that are within `limit` slips of `target`.
pub fn Trie.ids_near(self, target: [Char], limit: u8) -> List<u32> {
  claim every key: List<Char> {
    every id: u32 {
      if @holds(key, id) and edit_distance(key, target) <= limit { result.has(id) }
    }
  }

  var found = List<u32>()
  var pending: List<Branch> = [Branch { node: root, comparison: Comparison.new(target, limit) }]
  while pending.pop() is some(branch) {
    invariant every waiting in pending { waiting.looks_for(target, limit) }

    invariant every key: List<Char> {
      every id: u32 {
        if @holds(key, id) and edit_distance(key, target) <= limit {
          found.has(id) or any waiting in pending { @leads_to(waiting, key) }
        }
      }
    }

    if @nodes[branch.node].id is some(id) and branch.comparison.is_close() {
      found.push(id)
      if @later_ids.get(branch.node) is some(later) { found.extend(later) }
    }

    pending.append(@branches_below(branch))
  }

  found
}

// Returns the children that may still lead to a close key.
fn Trie.branches_below(self, branch: Branch) -> List<Branch> {
  spec letters = branch.comparison.letters
  spec target = branch.comparison.target.letters
  spec limit = branch.comparison.limit
  proved require branch.comparison.likeness is :exact
  claim every child in result { child.looks_for(target, limit) }

  claim every key: List<Char> {
    if @is_close_below(branch, key) {
      any child in result { @leads_to(child, key) }
    }
  }

  prove every key: List<Char> {
    if @is_close_below(branch, key) { child_of(@nodes, branch.node, key[letters.size]) is not none }
  } by {
    prefix_has_node(@nodes, key, letters.size)
  }

  // Most branches have no slip to spare, and so most children needn't be compared.
  wanted = branch.comparison.next_letters()
  var below = List<Branch>(), node = @nodes[branch.node].first_child
  while node != no_node {
    invariant every key: List<Char> {
      if @is_close_below(branch, key) {
        sibling_with(@nodes, node, key[letters.size])
            == child_of(@nodes, branch.node, key[letters.size])
          or any child in below { @leads_to(child, key) }
      }
    }

    letter = @nodes[node].letter
    if wanted.map(choices => choices.has(letter)) else true {
      comparison = branch.comparison.after(letter)
      if not comparison.is_hopeless() { below.push(Branch { node, comparison }) }
    }

    node = @nodes[node].next_sibling
  }

  below
}
