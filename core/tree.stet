// The shape of a tree whose leaves are an image's pages, so that a few pages can be dealt with
// without a look at the rest.
//
// Nodes are numbered from 0, pages first. Each later node is the parent of the first 16 that don't
// have one yet, and the last, which is the root, of those that are left.
import ./settings { PageCount, Settings }

const fan_out = 16

pub data Tree { page_count: PageCount }

pub fn Tree.of(settings: Settings) -> Tree { Tree { page_count: settings.page_count() } }

pub fn Tree.size(self) -> Size { @page_count + (@page_count - 1).ceil_div(fan_out - 1) }

pub fn Tree.root(self) -> Size { @size() - 1 }

pub fn Tree.parent(self, node: Size) -> Size {
  proved require node < @root()
  claim node < result <= @root()

  @page_count + node / fan_out
}

pub fn Tree.first_child(self, node: Size) -> Size {
  proved require @page_count <= node <= @root()

  (node - @page_count) * fan_out
}

pub fn Tree.children_end(self, node: Size) -> Size {
  proved require @page_count <= node <= @root()
  claim @first_child(node) < result <= node

  min(@first_child(node) + fan_out, node)
}

// Whether these are some of the tree's nodes and all those above them, highest number first.
pub spec fn Tree.are_branches(self, nodes: [Size]) -> Bool {
  is_falling(nodes) and every node in nodes {
    node <= @root() and (node == @root() or nodes.has(@parent(node)))
  }
}

pub spec fn is_falling(nodes: [Size]) -> Bool {
  every later in 0..nodes.size {
    every earlier in 0..later { nodes[earlier] > nodes[later] }
  }
}

pub spec fn is_rising(nodes: [Size]) -> Bool {
  every later in 0..nodes.size {
    every earlier in 0..later { nodes[earlier] < nodes[later] }
  }
}
