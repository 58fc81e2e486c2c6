// Finds the longest of many texts that some bytes start with, in a time that depends on how far
// those bytes agree with one of them, and not on how many there are.
//
// Besides the root, there's a node only where a text ends or two of them part.

// `path` is all the bytes from the root. If that's a whole text, `index` says which.
type Node { path: List<u8>, index: Size? = none }

// The child of each node, by the next byte of its path.
type Children = Map<(Size, u8), Size>

pub type PrefixTree {
  // For proofs, the texts in the order that they were added.
  pub readonly texts: ProofOnly<List<List<u8>>>,
  nodes: List<Node>,
  children: Children,
}
  claim @nodes.size > 0 and @nodes[0].path.is_empty()
  // The nodes that have an index are just the texts.
  claim every node in @nodes {
    if node.index is some(index) { index < @texts.size and @texts[index] == node.path }
  }
  claim every text in @texts {
    any node in @nodes { node.path == text and node.index is not none }
  }
  // A child's path goes on from its parent's.
  claim every key, child in @children {
    key.0 < @nodes.size
      and child < @nodes.size
      and goes_on(@nodes[key.0].path, key.1, @nodes[child].path)
  }
  // If one node's path starts another's, a child of the first is on the way to the second.
  claim every above in 0..@nodes.size {
    every below in 0..@nodes.size {
      if above != below and @nodes[above].path.is_prefix_of(@nodes[below].path) {
        leads_to(@nodes, @children, above, @nodes[below].path)
      }
    }
  }

spec fn goes_on(start: [u8], byte: u8, path: [u8]) -> Bool {
  start.is_prefix_of(path) and start.size < path.size and path[start.size] == byte
}

spec fn leads_to(nodes: [Node], children: Children, from: Size, path: [u8]) -> Bool {
  require from < nodes.size

  nodes[from].path.size < path.size
    and children.get((from, path[nodes[from].path.size])) is some(child)
    and child < nodes.size
    and nodes[child].path.is_prefix_of(path)
}

pub fn PrefixTree.new() -> PrefixTree {
  claim result.texts.is_empty()

  PrefixTree { texts: proof_only([]), nodes: [Node { path: [] }], children: Map() }
}

// Returns the child whose path the bytes start with, given that they start with its parent's.
fn PrefixTree.step(self, parent: Size, bytes: [u8]) -> Size? {
  proved require parent < @nodes.size and @nodes[parent].path.is_prefix_of(bytes)
  claim if result is some(child) {
    child < @nodes.size
      and @nodes[child].path.is_prefix_of(bytes)
      and @children.get((parent, bytes[@nodes[parent].path.size])) == child
  } else {
    not leads_to(@nodes, @children, parent, bytes)
  }

  depth = @nodes[parent].path.size
  child = try @children.get((parent, try bytes.get(depth)))
  if bytes[depth..].starts_with(@nodes[child].path[depth..]) { child } else { none }
}

// Returns the index of the longest text that the bytes start with.
pub fn PrefixTree.longest_start(self, bytes: [u8]) -> Size? {
  claim if result is some(index) { index < @texts.size and @texts[index].is_prefix_of(bytes) }
  claim every text in @texts {
    not text.is_prefix_of(bytes) or (result is some(index) and text.size <= @texts[index].size)
  }

  var node: Size = 0, best = @nodes[0].index
  while @step(node, bytes) is some(child) {
    // The bytes start with this node's path, and `best` is the last text on the way to it.
    invariant node < @nodes.size and @nodes[node].path.is_prefix_of(bytes)
    invariant if best is some(index) { index < @texts.size and @texts[index].is_prefix_of(bytes) }
    invariant every other in @nodes {
      if other.index is not none and other.path.is_prefix_of(@nodes[node].path) {
        best is some(index) and other.path.size <= @texts[index].size
      }
    }

    node = child
    best = @nodes[node].index else best
  }

  best
}

// Puts a node with this path right below `parent`, and above any child that was in its place.
fn PrefixTree.insert(edit self, parent: Size, path: [u8]) -> Size {
  proved require parent < @nodes.size
  proved require @nodes[parent].path.is_prefix_of(path) and @nodes[parent].path.size < path.size
  proved require if @children.get((parent, path[@nodes[parent].path.size])) is some(child) {
    path.is_prefix_of(@nodes[child].path) and path.size < @nodes[child].path.size
  }

  claim result < @nodes.size and @nodes[result].path == path and @texts == old @texts

  node = @nodes.size
  key = (parent, path[@nodes[parent].path.size])
  if @children.get(key) is some(child) { @children[(node, @nodes[child].path[path.size])] = child }
  @children[key] = node
  @nodes.push(Node { path })
  node
}

pub fn PrefixTree.add(edit self, text: [u8], index: Size) {
  proved require index == @texts.size
  claim @texts == old @texts + [text]

  var node: Size = 0
  while text.get(@nodes[node].path.size) is some(byte) {
    invariant node < @nodes.size and @nodes[node].path.is_prefix_of(text)

    if @step(node, text) is some(child) {
      node = child
    } else if @children.get((node, byte)) is some(other) {
      node = @insert(node, text.common_prefix(@nodes[other].path))
    } else {
      node = @insert(node, text)
    }
  }

  @nodes[node].index = index
  @texts = proof_only(@texts + [text])
}
