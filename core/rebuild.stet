// Builds the image of some files from nothing. It never moves a block, and shares none of the
// disk's code for doing so, which makes it a fair check on that code.
import ./file
import ./settings { BlockSize, Settings, header_size, tag_size }
import ./tag { Owner, Tag }

// The contents are borrowed in pieces, so that a check holds two images and no third copy.
pub data Document { path: Text, pieces: List<[u8]> }

fn Document.size(self) -> Size { @pieces.sum(piece => piece.size) }

// The documents have to fit, and have different paths.
pub fn image_of(settings: Settings, documents: [Document]) -> List<u8> {
  var tags = List<Tag>()
  for document in documents {
    owner = Owner.of(settings.salt, document.path)
    for index in 0..file.blocks_needed(settings, document.path.size, document.size()) {
      tags.push(owner.tag(index))
    }
  }

  slots = choose_slots(settings, tags)
  var image = List.filled(settings.image_size(), u8(0))
  image[..header_size].copy_from(settings.header())
  for at, slot in slots {
    tags[at].store(edit image[header_size + slot * tag_size..][..tag_size])
  }

  var placed = 0
  for document in documents {
    placed += write_record(
      edit image[settings.slots_start()..],
      settings.block_size,
      slots[placed..],
      document,
    )
  }

  image
}

// Writes a document's record to as many of the slots as it needs, and returns how many that was.
fn write_record(
  edit blocks: [u8],
  block_size: BlockSize,
  slots: [Size],
  document: Document,
) -> Size {
  head =
    concat([u64(document.size()).le_bytes(), u64(document.path.size).le_bytes(), document.path])
  var parts: List<[u8]> = [head], written = 0
  parts.extend(document.pieces)
  for part in parts {
    var rest = part
    while not rest.is_empty() {
      skip = written % block_size
      count = min(rest.size, block_size - skip)
      blocks[slots[written / block_size] * block_size + skip..][..count].copy_from(rest[..count])
      rest = rest[count..]
      written += count
    }
  }

  written.ceil_div(block_size)
}

// Blocks choose in order of priority, and each takes the first vacant slot from its home on.
fn choose_slots(settings: Settings, tags: [Tag]) -> List<Size> {
  require tags.size <= settings.block_count

  // A vacant slot leads to itself, and a taken one to a later slot with none vacant in between.
  // Searches shorten these links, so that an image made of colliding paths can't stall the checker.
  var onward = List.filled_by<Size>(settings.block_count, slot => slot)
  var slots = List.filled<Size>(tags.size, 0)
  for index in tags.sorted_indexes((a, b) => a.outranks(b)) {
    var slot = tags[index].home(settings.block_count)
    while onward[slot] != slot {
      onward[slot] = onward[onward[slot]]
      slot = onward[slot]
    }

    slots[index] = slot
    onward[slot] = (slot + 1) % settings.block_count
  }

  slots
}
