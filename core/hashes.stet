// A hash tree of an image's pages (Merkle, 1979). Its leaves tell whether a page has changed, with
// no copy of what it held, and its root stands for the whole image.
import sha256 { sha256 }
import ./settings { Settings }
import ./tree { Tree }

pub const digest_size = 32

pub type Digest = [u8; digest_size]

pub type Hashes { pub readonly settings: Settings, nodes: List<Digest> }
  claim @nodes.size == Tree.of(@settings).size()

pub fn Hashes.of(settings: Settings, image: [u8]) -> Hashes {
  proved require image.size == settings.image_size()

  // Every vacant slot has the same hash, so it's worked out once.
  blank = List.filled(settings.block_size, u8(0))
  blank_hash = sha256(blank)

  tree = Tree.of(settings)
  var nodes = List.filled(tree.size(), blank_hash)
  for page in 0..tree.page_count {
    bytes = settings.page(image, page)
    if bytes != blank { nodes[page] = sha256(bytes) }
  }

  for node in tree.page_count..tree.size() { nodes[node] = hash_of_children(tree, nodes, node) }
  Hashes { settings, nodes }
}

pub fn Hashes.root(self) -> Digest { @nodes[Tree.of(@settings).root()] }

// Catches up with an image, and returns the pages that differ, in rising order. `touched` has every
// node that may be out of date, highest number first.
pub fn Hashes.refresh(edit self, image: [u8], touched: [Size]) -> List<Size> {
  tree = Tree.of(@settings)
  var changed = List<Size>()
  for node in reverse touched {
    if node < tree.page_count {
      hash = sha256(@settings.page(image, node))
      if hash != @nodes[node] { changed.push(node) }
      @nodes[node] = hash
    } else {
      @nodes[node] = hash_of_children(tree, @nodes, node)
    }
  }

  changed
}

fn hash_of_children(tree: Tree, nodes: [Digest], node: Size) -> Digest {
  proved require nodes.size == tree.size() and tree.page_count <= node < tree.size()

  sha256(nodes[tree.first_child(node)..tree.children_end(node)].flat_map(hash => copy hash[..]))
}
