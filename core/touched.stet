// Which pages have been written to.
//
// It's a mark on each such page and on the nodes above it. A list of the pages would keep the order
// of the calls, and marks on the pages alone could only be found by reading them all.
import ./tree { Tree }

pub type Touched { pub readonly tree: Tree, marks: List<Bool> }
  claim @marks.size == @tree.size()

pub fn Touched.new(tree: Tree) -> Touched {
  Touched { tree, marks: List.filled(tree.size(), false) }
}

pub fn Touched.add(edit self, page: Size) {
  proved require page < @tree.page_count

  var node = page
  while not @marks[node] {
    @marks[node] = true
    if node == @tree.root() { break }
    node = @tree.parent(node)
  }
}

// Clears the marks, and returns the nodes that had one, highest number first.
pub fn Touched.take_nodes(edit self) -> List<Size> {
  if not @marks[@tree.root()] { return [] }

  var nodes: List<Size> = [@tree.root()], visited = 0
  while nodes.get(visited) is some(node) and node >= @tree.page_count {
    for child in reverse @tree.first_child(node)..@tree.children_end(node) {
      if @marks[child] { nodes.push(child) }
    }

    visited += 1
  }

  for node in nodes { @marks[node] = false }
  nodes
}
