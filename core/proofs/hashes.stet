part of hashes

proof fn one_more_hash(image: Image, from: Int, to: Int) {
  require 0 <= from < to
  claim hashes_between(image, from, to)
    == hashes_between(image, from, to - 1) + hash_at(image, to - 1)
}

proof fn hash_among(image: Image, from: Int, to: Int, node: Int) {
  require 0 <= from <= node < to
  claim hashes_between(image, from, to)[(node - from) * digest_size..][..digest_size]
    == hash_at(image, node)
  decreases to

  if node < to - 1 { hash_among(image, from, to - 1, node) }
}

proof fn joins_children(image: Image, nodes: [Digest], from: Int, to: Int) {
  require 0 <= from <= to <= nodes.size
  require every at in from..to { nodes[at][..] == hash_at(image, at) }
  claim joined(nodes[from..to]) == hashes_between(image, from, to)
  decreases to

  if from < to { joins_children(image, nodes, from, to - 1) }
}

proof fn same_hashes_between(a: Image, b: Image, from: Int, to: Int) {
  require 0 <= from <= to, every at in from..to { hash_at(a, at) == hash_at(b, at) }
  claim hashes_between(a, from, to) == hashes_between(b, from, to)
  decreases to

  if from < to {
    same_hashes_between(a, b, from, to - 1)

    // Both go on with the same hash.
    one_more_hash(a, from, to)
    one_more_hash(b, from, to)
  }
}

proof fn untouched_hash_stays(before: Image, after: Image, touched: [Size], node: Size) {
  spec tree = Tree.of(before.settings)

  require after.settings == before.settings, tree.are_branches(touched)
  require every page in 0..tree.page_count {
    touched.has(page) or after.page(page) == before.page(page)
  }

  require node < tree.size(), not touched.has(node)

  claim hash_at(after, node) == hash_at(before, node)

  decreases node

  if node >= tree.page_count {
    prove every child in tree.first_child(node)..tree.children_end(node) {
      hash_at(after, child) == hash_at(before, child)
    } by {
      untouched_hash_stays(before, after, touched, child)
    }

    same_hashes_between(before, after, tree.first_child(node), tree.children_end(node))
  }
}

proof fn root_fixes_hash(a: Image, b: Image, node: Size) {
  spec tree = Tree.of(a.settings)

  require a.settings == b.settings,
    root_of(a) == root_of(b),
    never_collide(a, b),
    node < tree.size()

  claim hash_at(a, node) == hash_at(b, node)

  decreases tree.size() - node

  if node < tree.root() {
    spec parent = tree.parent(node)
    root_fixes_hash(a, b, parent)
    hash_among(a, tree.first_child(parent), tree.children_end(parent), node)
    hash_among(b, tree.first_child(parent), tree.children_end(parent), node)
  }
}

// Every byte counts toward the root, so only a collision could give two images the same one.
pub proof fn root_fixes_image(a: Image, b: Image) {
  require a.settings == b.settings,
    a.bytes.size == a.settings.image_size(),
    b.bytes.size == a.bytes.size
  require root_of(a) == root_of(b), never_collide(a, b)
  claim a.bytes == b.bytes

  prove every at in 0..a.bytes.size { a.bytes[at] == b.bytes[at] } by {
    spec page = at / a.settings.block_size
    root_fixes_hash(a, b, page)
  }
}
