// Checks that an image has no past: it finds the files, rebuilds them, and compares every byte.
// The image may have come from anywhere, so nothing in it is trusted.
import ./disk { Disk }
import ./file { path_start }
import ./image { Image }
import ./layout
import ./rebuild { Document }
import ./record { entry_of, record_of }
import ./settings { Settings }
import ./tag { Owner, Tag, vacant }

part proofs/checker

pub type Damage =
  | bad_header
  | wrong_size(Size)   // It holds the size that the header calls for.
  | broken_file(Size)  // It holds the slot of a block that isn't part of a whole file.
  | differs(Size)      // It holds the offset of the first byte that isn't as in the rebuild.

Damage is Shown {
  fn text(self) -> Text {
    match self {
      :bad_header => "the image doesn't begin with a volume's header"
      :wrong_size(size) => "the image should be {size} bytes long"
      :broken_file(slot) => "the block in slot {slot} isn't part of a whole file"
      :differs(offset) => "the image differs from a fresh rebuild at byte {offset}"
    }
  }
}

// Whether an image is the one that its files should have.
pub spec fn is_right(image: Image) -> Bool { image.is_sound() and record.has_whole_files(image) }

data Found { tag: Tag, slot: Size }

pub fn open(take image: List<u8>) -> Disk fails Damage {
  claim if succeeds { file.is_intact(result) and result.image == old image }
  claim if succeeds { result.marked_against == old image }
  claim every written: Settings {
    if is_right(Image { settings: written, bytes: old image }) {
      succeeds and result.settings == written
    }
  }

  prove every written: Settings {
    if is_right(Image { settings: written, bytes: image }) {
      Settings.from_header(image) == written and image.size == written.image_size()
    }
  }

  settings = Settings.from_image(image) catch bad {
    fail match bad {
      :header => :bad_header
      :size(size) => :wrong_size(size)
    }
  }

  disk = Disk.unchecked(settings, image)
  compare_with_rebuild(disk)
  disk
}

pub fn compare_with_rebuild(disk: Disk) fails Damage {
  claim succeeds == is_right(disk.view())

  rebuilt = rebuild.image_of(disk.settings, find_files(disk))
  prove if is_right(disk.view()) { disk.image == rebuilt } by {
    record.same_files_same_bytes(disk.view(), Image { settings: disk.settings, bytes: rebuilt })
  }

  if disk.image != rebuilt { fail :differs(disk.image.common_prefix(rebuilt).size) }
}

// Finds the files by reading every tag, so it doesn't depend on where their blocks are.
pub fn find_files(disk: Disk) -> List<Document> fails Damage {
  claim if succeeds { rebuild.can_be_stored(disk.settings, result) }
  claim if is_right(disk.view()) { succeeds and rebuild.are_files_of(disk.view(), result) }

  blocks = sorted_blocks(disk)
  runs = blocks.chunks_by(block => block.tag.owner)
  proof sorted_runs(blocks)
  var documents = List<Document>()
  for done, owned in runs {
    invariant documents.size == done
    invariant rebuild.total_blocks(disk.settings, documents) == runs[..done].sum(run => run.size)
    invariant every at, document in documents { is_made_of(disk, document, runs[at]) }
    invariant if is_right(disk.view()) {
      every document in documents {
        entry_of(disk.view(), document.owner(disk.settings)) == document.entry()
      }
    }

    prove if is_right(disk.view()) { are_whole_file(disk, owned) } by {
      run_is_whole_file(disk, blocks, owned)
    }

    document = assemble_file(disk, owned) else fail Damage.broken_file(stray_slot(disk, owned))
    documents.push(document)
  }

  prove every owner: Owner {
    if entry_of(disk.view(), owner) is not none {
      any block in blocks { block.tag.owner == owner }
    }
  } by {
    prove disk.view().has(owner.tag(0))
  }

  documents
}

// Returns every block, in order of owner and then of number.
fn sorted_blocks(disk: Disk) -> List<Found> {
  claim result.size <= disk.settings.block_count and are_in_order(result)
  claim are_all_blocks(disk, result)

  var blocks = List<Found>()
  for slot in 0..disk.settings.block_count {
    invariant blocks.size <= slot and blocks.all_distinct(block => block.slot)
    invariant every block in blocks { block.slot < slot and is_on(disk, block) }
    invariant every at in 0..slot {
      disk.tags()[at] == vacant or any block in blocks { block.tag == disk.tags()[at] }
    }

    tag = disk.tag_at(slot)
    if tag != vacant { blocks.push(Found { tag, slot }) }
  }

  blocks.sort_by(block => block.tag.words())
  blocks
}

// Takes all the blocks that have one owner, in order, and returns none unless they make up its
// file.
fn assemble_file(disk: Disk, blocks: [Found]) -> Document? {
  proved require 0 < blocks.size <= disk.settings.block_count
  proved require every block in blocks { is_on(disk, block) }
  claim if result is some(document) { is_made_of(disk, document, blocks) }
  claim if is_right(disk.view()) and are_whole_file(disk, blocks) {
    result is some(document) and entry_of(disk.view(), blocks[0].tag.owner) == document.entry()
  }

  owner = blocks[0].tag.owner
  for index, block in blocks {
    if block.tag != owner.tag(index) { return none }
  }

  first = disk.block(blocks[0].slot)
  prove if is_right(disk.view()) {
    record.stores(disk.view(), owner, entry_of(disk.view(), owner))
      and first == record_of(disk.view(), owner)[..first.size]
  } by {
    record.is_stored(disk.view(), owner)
    record.block_in_record(disk.view(), owner, 0)
    prove first == disk.view().block_of(owner.tag(0))
  }

  size = try Size.of(first.load_le64(0))
  path_size = try Size.of(first.load_le64(8))
  if file.blocks_needed(disk.settings, path_size, size) != blocks.size { return none }

  proof mul_monotonic(blocks.size, disk.settings.block_count, disk.settings.block_size)
  prove path_start + path_size + size <= record.capacity(disk.settings)
  path = try concat(record_pieces(disk, blocks, path_start, path_size)).into_text()
  if not file.is_path(path) or Owner.of(disk.settings.salt, path) != owner { return none }
  Document { path, pieces: record_pieces(disk, blocks, path_start + path_size, size) }
}

// Takes the blocks that `assemble_file` refused. They may be a whole file and some leftovers, so
// this returns the slot of one that such a file wouldn't need.
fn stray_slot(disk: Disk, blocks: [Found]) -> Size {
  proved require blocks.size > 0

  if blocks[0].tag.number == 0 { return blocks[0].slot }
  for at in 1..blocks.size {
    (one, other) = (blocks[at - 1], blocks[at])

    // Of two copies, the file has the one that a read would reach.
    if one.tag == other.tag {
      return if disk.find(one.tag) == one.slot { other.slot } else { one.slot }
    }
  }

  blocks[blocks.size - 1].slot
}

// Borrows some bytes of the record that these blocks hold.
fn record_pieces(disk: Disk, blocks: [Found], start: Size, size: Size) -> List<[u8]> {
  proved require 0 < blocks.size <= disk.settings.block_count and are_numbered(blocks)
  proved require start + size <= blocks.size * disk.settings.block_size
  proved require start + size <= record.capacity(disk.settings)
  proved require every block in blocks { is_on(disk, block) }
  claim joined_end_to_end(result).size == size
  claim if disk.view().is_sound() {
    joined_end_to_end(result) == record_of(disk.view(), blocks[0].tag.owner)[start..start + size]
  }

  spec owner = blocks[0].tag.owner
  block_size = disk.settings.block_size
  var pieces = List<[u8]>(), at = start
  while at < start + size {
    invariant start <= at <= start + size and pieces.size <= at - start
    invariant joined_end_to_end(pieces).size == at - start
    invariant if disk.view().is_sound() {
      joined_end_to_end(pieces) == record_of(disk.view(), owner)[start..at]
    }

    decreases start + size - at

    prove at / block_size < blocks.size
    proof record.block_in_record(disk.view(), owner, at / block_size)
    prove if disk.view().is_sound() {
      disk.block(blocks[at / block_size].slot) == disk.view().block_of(owner.tag(at / block_size))
    }

    piece =
      disk.block(blocks[at / block_size].slot)[at % block_size..].first_items(start + size - at)
    pieces.push(piece)
    at += piece.size
  }

  pieces
}
