// Checks that an image has no past: it recovers the files, rebuilds them, and compares every byte.
// The image may have come from anywhere, so nothing in it is trusted.
import ./disk { Disk }
import ./file { path_start }
import ./rebuild { Document }
import ./settings { Settings }
import ./tag { Owner, Tag, vacant }

pub type Damage =
  | bad_header
  | wrong_size(Size)   // It holds the size that the header calls for.
  | broken_file(Size)  // It holds the slot of a block that isn't part of a whole file.
  | differs(Size)      // It holds the offset of the first byte that isn't as in the rebuild.

Damage is Shown {
  fn text(self) -> Text {
    match self {
      :bad_header => "the image doesn't begin with a volume's header"
      :wrong_size(size) => "the image should be {size} bytes long"
      :broken_file(slot) => "the block in slot {slot} isn't part of a whole file"
      :differs(offset) => "the image differs from a fresh rebuild at byte {offset}"
    }
  }
}

data Found { tag: Tag, slot: Size }

pub fn open(take image: List<u8>) -> Disk fails Damage {
  settings = Settings.from_header(image) else fail :bad_header
  if image.size != settings.image_size() { fail :wrong_size(settings.image_size()) }
  disk = Disk.unchecked(settings, image)
  compare_with_rebuild(disk)
  disk
}

pub fn compare_with_rebuild(disk: Disk) fails Damage {
  rebuilt = rebuild.image_of(disk.settings, recover(disk))
  if disk.image != rebuilt { fail :differs(disk.image.common_prefix(rebuilt).size) }
}

// Finds the files by reading every tag, so it doesn't depend on where their blocks are.
fn recover(disk: Disk) -> List<Document> fails Damage {
  var blocks = List<Found>()
  for slot in 0..disk.settings.block_count {
    tag = disk.tag_at(slot)
    if tag != vacant { blocks.push(Found { tag, slot }) }
  }

  blocks.sort_by(block => block.tag.words())
  blocks.chunks_by(block => block.tag.owner).map(owned => {
    recover_file(disk, owned) else fail Damage.broken_file(owned[0].slot)
  })
}

// Takes all the blocks that have one owner, in order, and returns none unless they make up its
// file.
fn recover_file(disk: Disk, blocks: [Found]) -> Document? {
  owner = blocks[0].tag.owner
  var record = List<u8>()
  record.reserve_exact(blocks.size * disk.settings.block_size)
  for index, block in blocks {
    if block.tag != owner.tag(index) { return none }
    record.extend(disk.block(block.slot))
  }

  size = try Size.of(record.load_le64(0))
  path_size = try Size.of(record.load_le64(8))
  if file.blocks_needed(disk.settings, path_size, size) != blocks.size { return none }

  contents_start = path_start + path_size
  path: Text = try record[path_start..contents_start].utf8()
  if not file.is_path(path) or Owner.of(disk.settings.salt, path) != owner { return none }
  record.truncate(contents_start + size)
  record.remove_range(0, contents_start)
  Document { path, contents: record }
}
