// Which pages have been written to.
//
// It's a mark on each such page and on the nodes above it. A list of the pages would keep the order
// of the calls, and marks on the pages alone could only be found by reading them all.
import ./tree { Tree, is_falling }

pub type Touched { pub readonly tree: Tree, marks: List<Bool> }
  claim @marks.size == @tree.size()
  claim every node in 0..@tree.root() { not @marks[node] or @marks[@tree.parent(node)] }

pub spec fn Touched.has(self, node: Int) -> Bool { 0 <= node < @marks.size and @marks[node] }

pub fn Touched.new(tree: Tree) -> Touched {
  claim result.tree == tree

  Touched { tree, marks: List.filled(tree.size(), false) }
}

pub fn Touched.add(edit self, page: Size) {
  proved require page < @tree.page_count
  claim never panics
  claim terminates
  claim @tree == old @tree
  claim every other in 0..@tree.page_count {
    @has(other) == (other == page or (old self).has(other))
  }

  var node = page
  while not @marks[node] {
    invariant node == page or (node >= @tree.page_count and @marks[page])

    invariant every other in 0..@tree.root() {
      not @marks[other] or @marks[@tree.parent(other)] or @tree.parent(other) == node
    }

    decreases @tree.root() - node

    @marks[node] = true
    if node == @tree.root() { break }
    node = @tree.parent(node)
  }
}

// Clears the marks, and returns the nodes that had one, highest number first.
pub fn Touched.take_nodes(edit self) -> List<Size> {
  claim @tree == old @tree and @tree.are_branches(result)
  claim every node in 0..@tree.size() {
    result.has(node) == (old self).has(node) and not @has(node)
  }

  prove if not @marks[@tree.root()] {
    every node in 0..@tree.size() { not @marks[node] }
  } by {
    prove every node in 0..@tree.size() { not @marks[node] } by { @is_reached([], node) }
  }

  if not @marks[@tree.root()] { return [] }

  var nodes: List<Size> = [@tree.root()], visited = 0
  while nodes.get(visited) is some(node) and node >= @tree.page_count {
    invariant 0 <= visited <= nodes.size and nodes.size > 0 and nodes[0] == @tree.root()
    invariant is_falling(nodes)
    invariant every at, found in nodes { @has(found) and found + at <= @tree.root() }

    // Apart from the root, the nodes so far are just the marked children of those visited.
    invariant every found in nodes {
      found == @tree.root() or (visited > 0 and @tree.parent(found) >= nodes[visited - 1])
    }

    invariant @has_children_of(nodes, nodes[..visited])
    decreases @tree.size() - visited

    for child in reverse @tree.first_child(node)..@tree.children_end(node) {
      invariant every at, found in nodes { @has(found) and child <= found <= @tree.root() - at }
      invariant every other in child..@tree.children_end(node) {
        not @marks[other] or nodes.has(other)
      }

      if @marks[child] { nodes.push(child) }
    }

    visited += 1
  }

  prove @has_children_of(nodes, nodes)
  prove every node in 0..@tree.size() { not @marks[node] or nodes.has(node) }

  for node in nodes { @marks[node] = false }
  nodes
}

// Whether the nodes include every marked child of these parents.
spec fn Touched.has_children_of(self, nodes: [Size], parents: [Size]) -> Bool {
  every child in 0..@tree.root() {
    if @has(child) and parents.has(@tree.parent(child)) { nodes.has(child) }
  }
}

// Every mark can be reached from the root.
proof fn Touched.is_reached(self, nodes: [Size], node: Size) {
  require @has_children_of(nodes, nodes), not @has(@tree.root()) or nodes.has(@tree.root())
  claim not @has(node) or nodes.has(node)
  decreases @tree.root() - node

  if node < @tree.root() { @is_reached(nodes, @tree.parent(node)) }
}
