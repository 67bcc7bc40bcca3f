// Checks that an image has no past: it recovers the files, rebuilds them, and compares every byte.
// The image may have come from anywhere, so nothing in it is trusted.
import ./disk { Disk }
import ./file { path_start }
import ./layout
import ./rebuild { Document }
import ./record { entry_of, record_of }
import ./settings { Settings }
import ./tag { Owner, Tag, vacant }

part proofs/checker

pub type Damage =
  | bad_header
  | wrong_size(Size)   // It holds the size that the header calls for.
  | broken_file(Size)  // It holds the slot of a block that isn't part of a whole file.
  | differs(Size)      // It holds the offset of the first byte that isn't as in the rebuild.

Damage is Shown {
  fn text(self) -> Text {
    match self {
      :bad_header => "the image doesn't begin with a volume's header"
      :wrong_size(size) => "the image should be {size} bytes long"
      :broken_file(slot) => "the block in slot {slot} isn't part of a whole file"
      :differs(offset) => "the image differs from a fresh rebuild at byte {offset}"
    }
  }
}

data Found { tag: Tag, slot: Size }

pub fn open(take image: List<u8>) -> Disk fails Damage {
  claim if succeeds { file.is_intact(result) and result.image == old image }

  settings = Settings.from_header(image) else fail :bad_header
  if image.size != settings.image_size() { fail :wrong_size(settings.image_size()) }
  disk = Disk.unchecked(settings, image)
  compare_with_rebuild(disk)
  disk
}

pub fn compare_with_rebuild(disk: Disk) fails Damage {
  claim if succeeds {
    disk.view().is_sound() and record.has_whole_files(disk.view())
  }

  rebuilt = rebuild.image_of(disk.settings, recover(disk))
  if disk.image != rebuilt { fail :differs(disk.image.common_prefix(rebuilt).size) }
}

// Finds the files by reading every tag, so it doesn't depend on where their blocks are.
fn recover(disk: Disk) -> List<Document> fails Damage {
  claim if succeeds { rebuild.can_be_stored(disk.settings, result) }

  blocks = sorted_blocks(disk)
  runs = blocks.chunks_by(block => block.tag.owner)
  proof sorted_runs(blocks)
  var documents = List<Document>()
  for done, owned in runs {
    invariant documents.size == done
    invariant rebuild.total_blocks(disk.settings, documents) == runs[..done].sum(run => run.size)
    invariant every at, document in documents { is_made_of(disk, document, runs[at]) }

    document = recover_file(disk, owned) else fail Damage.broken_file(owned[0].slot)
    documents.push(document)
  }

  documents
}

// Returns every block, in order of owner and then of number.
fn sorted_blocks(disk: Disk) -> List<Found> {
  claim result.size <= disk.settings.block_count and are_in_order(result)
  claim every block in result { is_on(disk, block) }

  var blocks = List<Found>()
  for slot in 0..disk.settings.block_count {
    invariant blocks.size <= slot and every block in blocks { is_on(disk, block) }

    tag = disk.tag_at(slot)
    if tag != vacant { blocks.push(Found { tag, slot }) }
  }

  blocks.sort_by(block => block.tag.words())
  blocks
}

// Takes all the blocks that have one owner, in order, and returns none unless they make up its
// file.
fn recover_file(disk: Disk, blocks: [Found]) -> Document? {
  proved require 0 < blocks.size <= disk.settings.block_count
  proved require every block in blocks { is_on(disk, block) }
  claim if result is some(document) { is_made_of(disk, document, blocks) }

  owner = blocks[0].tag.owner
  for index, block in blocks {
    if block.tag != owner.tag(index) { return none }
  }

  first = disk.block(blocks[0].slot)
  size = try Size.of(first.load_le64(0))
  path_size = try Size.of(first.load_le64(8))
  if file.blocks_needed(disk.settings, path_size, size) != blocks.size { return none }

  proof mul_monotonic(blocks.size, disk.settings.block_count, disk.settings.block_size)
  prove path_start + path_size + size <= record.capacity(disk.settings)
  path = try concat(record_pieces(disk, blocks, path_start, path_size)).into_text()
  if not file.is_path(path) or Owner.of(disk.settings.salt, path) != owner { return none }
  Document { path, pieces: record_pieces(disk, blocks, path_start + path_size, size) }
}

// Borrows some bytes of the record that these blocks hold.
fn record_pieces(disk: Disk, blocks: [Found], start: Size, size: Size) -> List<[u8]> {
  proved require start + size <= blocks.size * disk.settings.block_size
  proved require start + size <= record.capacity(disk.settings)
  proved require every block in blocks { is_on(disk, block) }
  claim joined_end_to_end(result).size == size

  block_size = disk.settings.block_size
  var pieces = List<[u8]>(), at = start
  while at < start + size {
    invariant start <= at <= start + size and pieces.size <= at - start
    invariant joined_end_to_end(pieces).size == at - start
    decreases start + size - at

    prove at / block_size < blocks.size
    piece =
      disk.block(blocks[at / block_size].slot)[at % block_size..].first_items(start + size - at)
    pieces.push(piece)
    at += piece.size
  }

  pieces
}
