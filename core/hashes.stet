// A hash tree of an image's pages (Merkle, 1979). Its leaves tell whether a page has changed, with
// no copy of what it held, and its root stands for the whole image.
import sha256 { sha256, sha256_of }
import ./image { Image }
import ./settings { Settings }
import ./tree { Tree, is_rising }

part proofs/hashes

pub const digest_size = 32

pub type Digest = [u8; digest_size]

pub type Hashes {
  pub readonly settings: Settings,
  nodes: List<Digest>,
  hashed: ProofOnly<List<u8>>,
}
  claim @nodes.size == Tree.of(@settings).size()
  claim every node, hash in @nodes { hash[..] == hash_at(@view(), node) }

// The image that these are the hashes of.
pub spec fn Hashes.view(self) -> Image { Image { settings: @settings, bytes: @hashed } }

pub fn Hashes.of(settings: Settings, image: [u8]) -> Hashes {
  require image.size == settings.image_size()
  claim result.view() == Image { settings, bytes: image }

  spec view = Image { settings, bytes: image }

  // Every vacant slot has the same hash, so it's worked out once.
  blank = List.filled(settings.block_size, u8(0))
  blank_hash = sha256(blank)

  tree = Tree.of(settings)
  var nodes = List.filled(tree.size(), blank_hash)
  for page in 0..tree.page_count {
    invariant every at, hash in nodes {
      if at < page { hash[..] == hash_at(view, at) } else { hash == blank_hash }
    }

    bytes = settings.page(image, page)
    if bytes != blank { nodes[page] = sha256(bytes) }
  }

  for node in tree.page_count..tree.size() {
    invariant every at in 0..node { nodes[at][..] == hash_at(view, at) }

    proof joins_children(view, nodes, tree.first_child(node), tree.children_end(node))
    nodes[node] = hash_of_children(tree, nodes, node)
  }

  Hashes { settings, nodes, hashed: proof_only(image) }
}

pub fn Hashes.root(self) -> Digest {
  claim result[..] == root_of(@view())

  @nodes[Tree.of(@settings).root()]
}

// Catches up with an image of the same size, and returns the pages that differ, in rising order.
// `touched` has every node that may be out of date, highest number first.
pub fn Hashes.refresh_touched(edit self, image: [u8], touched: [Size]) -> List<Size> {
  spec before = (old self).view()
  spec after = Image { settings: before.settings, bytes: image }
  proved require image.size == @settings.image_size() and Tree.of(@settings).are_branches(touched)
  proved require every page in 0..@settings.page_count() {
    touched.has(page) or after.page(page) == before.page(page)
  }

  claim @view() == after and is_rising(result)
  claim every page in result { page < @settings.page_count() }
  claim every page in 0..@settings.page_count() {
    result.has(page) == (hash_at(after, page) != hash_at(before, page))
  }

  tree = Tree.of(@settings)
  prove every node in 0..tree.size() {
    if not touched.has(node) { hash_at(after, node) == hash_at(before, node) }
  } by {
    untouched_hash_stays(before, after, touched, node)
  }

  var changed = List<Size>()
  for at, node in reverse touched {
    spec next = if at == 0 { tree.size() } else { touched[at - 1] }

    invariant every other, hash in @nodes {
      hash[..] == if other < next { hash_at(after, other) } else { hash_at(before, other) }
    }

    invariant every page in changed {
      page < next and page < tree.page_count and hash_at(after, page) != hash_at(before, page)
    }

    invariant every page in 0..tree.page_count {
      page >= next or changed.has(page) or hash_at(after, page) == hash_at(before, page)
    }

    if node < tree.page_count {
      hash = sha256(@settings.page(image, node))
      if hash != @nodes[node] { changed.push(node) }
      @nodes[node] = hash
    } else {
      proof joins_children(after, @nodes, tree.first_child(node), tree.children_end(node))
      @nodes[node] = hash_of_children(tree, @nodes, node)
    }
  }

  @hashed = proof_only(image)
  changed
}

// Catches up with an image of any size, by hashing all of it. Returns the pages that differ or are
// new, in rising order.
pub fn Hashes.refresh_all(edit self, settings: Settings, image: [u8]) -> List<Size> {
  require image.size == settings.image_size()
  spec before = (old self).view()
  spec after = Image { settings, bytes: image }
  claim @view() == after and is_rising(result)
  claim every page in result { page < settings.page_count() }
  claim every page in 0..settings.page_count() {
    result.has(page)
      == (page >= before.page_count() or hash_at(after, page) != hash_at(before, page))
  }

  earlier = replace(edit self, Hashes.of(settings, image))
  had = earlier.settings.page_count()
  var changed = List<Size>()
  for page in 0..settings.page_count() {
    if page >= had or @nodes[page] != earlier.nodes[page] { changed.push(page) }
  }

  changed
}

fn hash_of_children(tree: Tree, nodes: [Digest], node: Size) -> Digest {
  proved require nodes.size == tree.size() and tree.page_count <= node < tree.size()
  claim result[..] == sha256_of(joined(nodes[tree.first_child(node)..tree.children_end(node)]))

  sha256(nodes[tree.first_child(node)..tree.children_end(node)].flat_map(hash => copy hash[..]))
}

// The claims above are written in these terms, which are never compiled.

pub spec fn root_of(image: Image) -> [u8] { hash_at(image, Tree.of(image.settings).root()) }

pub spec fn hash_at(image: Image, node: Int) -> [u8] {
  opaque

  claim result.size == digest_size

  sha256_of(input_at(image, node))
}

// What a node is the hash of: a page, or else its children's hashes.
pub spec fn input_at(image: Image, node: Int) -> [u8] {
  tree = Tree.of(image.settings)
  if not (tree.page_count <= node <= tree.root()) { return image.page(node) }
  hashes_between(image, tree.first_child(node), tree.children_end(node))
}

// The hashes of some nodes, end to end.
spec fn hashes_between(image: Image, from: Int, to: Int) -> [u8] {
  opaque

  claim if 0 <= from <= to { result.size == (to - from) * digest_size }
  decreases to

  if not (0 <= from < to) { return [] }
  tree = Tree.of(image.settings)
  last = to - 1
  input = if tree.page_count <= last <= tree.root() {
    hashes_between(image, tree.first_child(last), tree.children_end(last))
  } else {
    image.page(last)
  }

  hashes_between(image, from, last) + sha256_of(input)
}

spec fn joined(hashes: [Digest]) -> [u8] { hashes.flat_map(hash => hash[..]) }

// Whether the two images' trees hold no collision of SHA-256. Nobody knows of any that do.
pub spec fn never_collide(a: Image, b: Image) -> Bool {
  every node in 0..Tree.of(a.settings).size() {
    if hash_at(a, node) == hash_at(b, node) { input_at(a, node) == input_at(b, node) }
  }
}
