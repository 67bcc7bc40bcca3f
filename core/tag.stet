// A tag says which block a slot holds. The block's preferred slot and its priority follow from the
// tag alone, and the tag from the file's path and the block's offset.
import sha256
import splitmix
import ./settings { BlockCount, tag_size }

// Stands for a file. It's 192 bits of a SHA-256 hash, so nobody can find two paths that share one.
pub data Owner { first: u64, second: u64, third: u64 }

// A file's blocks are numbered from 1, which leaves the tag of all zeros for a vacant slot.
pub data Tag { owner: Owner, number: u64 }

pub const vacant = Tag { owner: Owner { first: 0, second: 0, third: 0 }, number: 0 }

pub fn Owner.of(salt: [u8; 16], path: Str) -> Owner {
  // Every other claim knows a file by its owner, so none would notice if this left out part of the
  // path, and let one file overwrite another.
  claim result == Owner.load(sha256.sha256_of(salt[..] + path.bytes))

  var hash = sha256.Sha256.new()
  hash.add(salt)
  proof hash.digest_after_matches_spec(salt, path)
  Owner.load(hash.digest_with(path))
}

fn Owner.load(bytes: [u8]) -> Owner {
  require bytes.size >= 24

  Owner { first: bytes.load_le64(0), second: bytes.load_le64(8), third: bytes.load_le64(16) }
}

// The tag of the file's block with this index, counting from 0.
pub fn Owner.tag(self, index: Size) -> Tag { Tag { owner: self, number: u64(index) + 1 } }

// The slot that the block prefers.
pub fn Tag.home(self, slot_count: BlockCount) -> Size {
  claim result < slot_count

  Int(scatter(@owner.first, @number).mul_high(u64(slot_count)))
}

// Whether this block wins a slot that both want. Every block outranks a vacant slot.
//
// The rank is unrelated to the home. A newcomer then displaces only a few of the blocks in a run of
// full slots, where an order by home would shift all of those after it.
pub fn Tag.outranks(self, other: Tag) -> Bool {
  (mine, theirs) = (@rank(), other.rank())
  if mine != theirs { mine > theirs } else { @words() > other.words() }
}

fn Tag.rank(self) -> u64 { scatter(@owner.second, @number) }

pub fn Tag.words(self) -> (u64, u64, u64, u64) {
  (@owner.first, @owner.second, @owner.third, @number)
}

// Returns the nth output of SplitMix64, so that a file's path is only hashed once for all its
// blocks.
fn scatter(seed: u64, n: u64) -> u64 { splitmix.mix(seed +% n *% splitmix.increment) }

pub fn Tag.load(bytes: [u8]) -> Tag {
  require bytes.size == tag_size

  Tag { owner: Owner.load(bytes), number: bytes.load_le64(24) }
}

pub fn Tag.store(self, edit bytes: [u8]) {
  require bytes.size == tag_size
  claim Tag.load(bytes) == self

  bytes.store_le64(0, @owner.first)
  bytes.store_le64(8, @owner.second)
  bytes.store_le64(16, @owner.third)
  bytes.store_le64(24, @number)
}

// A tag can be stored in only one way.
pub proof fn one_encoding(a: [u8], b: [u8]) {
  require a.size == tag_size, b.size == tag_size, Tag.load(a) == Tag.load(b)
  claim a == b
}
