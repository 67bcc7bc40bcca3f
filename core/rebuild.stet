// Builds the image of some files from nothing. It never moves a block, and shares none of the
// disk's code for doing so, which makes it a fair check on that code.
import ./file
import ./settings { Settings, header_size, tag_size }
import ./tag { Owner, Tag }

pub data Document { path: Text, contents: List<u8> }

// The documents have to fit, and have different paths.
pub fn image_of(settings: Settings, documents: [Document]) -> List<u8> {
  var tags = List<Tag>()
  for document in documents {
    owner = Owner.of(settings.salt, document.path)
    for index in 0..file.blocks_needed(settings, document.path.size, document.contents.size) {
      tags.push(owner.tag(index))
    }
  }

  slots = choose_slots(settings, tags)
  slots_start = settings.slots_start()
  var image = List.filled(settings.image_size(), u8(0)), placed = 0
  image[..header_size].copy_from(settings.header())
  for document in documents {
    for piece in record_of(document).chunks(settings.block_size) {
      tag_start = header_size + slots[placed] * tag_size
      tags[placed].store(edit image[tag_start..tag_start + tag_size])
      start = slots_start + slots[placed] * settings.block_size
      image[start..start + piece.size].copy_from(piece)
      placed += 1
    }
  }

  image
}

fn record_of(document: Document) -> List<u8> {
  concat([
    u64(document.contents.size).le_bytes(),
    u64(document.path.size).le_bytes(),
    document.path,
    document.contents,
  ])
}

// Blocks choose in order of priority, and each takes the first vacant slot from its home on.
fn choose_slots(settings: Settings, tags: [Tag]) -> List<Size> {
  require tags.size <= settings.block_count

  // A vacant slot leads to itself, and a taken one to a later slot with none vacant in between.
  // Searches shorten these links, so that an image made of colliding paths can't stall the checker.
  var onward = List.filled_by<Size>(settings.block_count, slot => slot)
  var slots = List.filled<Size>(tags.size, 0)
  for index in tags.sorted_indexes((a, b) => a.outranks(b)) {
    var slot = tags[index].home(settings.block_count)
    while onward[slot] != slot {
      onward[slot] = onward[onward[slot]]
      slot = onward[slot]
    }

    slots[index] = slot
    onward[slot] = (slot + 1) % settings.block_count
  }

  slots
}
