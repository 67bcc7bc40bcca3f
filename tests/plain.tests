// The plain version: the image that some files must have, and the update between two images, worked
// out slowly from the formats' descriptions. It calls none of the package's code, and must stay
// that way.
import pastless { Page, Settings }
import sha256
import splitmix

pub type Files = Map<Text, List<u8>>

data Block { tag: List<u8>, bytes: List<u8>, home: Int, priority: List<u64> }

pub fn blocks_used(settings: Settings, files: Files) -> Int { all_blocks(settings, files).size }

pub fn image_of(settings: Settings, files: Files) -> List<u8> {
  var slots = List.filled_by<Block?>(settings.block_count, _ => none)
  for block in all_blocks(settings, files).sorted_by(block => block.priority).reversed() {
    var slot = block.home
    while slots[slot] is not none { slot = (slot + 1) % slots.size }
    slots[slot] = block
  }

  var image = header_of(settings)
  for slot in slots { image.extend(slot?.tag else List.filled(32, u8(0))) }
  while image.size % settings.block_size != 0 { image.push(0) }
  for slot in slots {
    image.extend(slot?.bytes else List.filled(settings.block_size, u8(0)))
  }

  image
}

pub fn changed_pages(settings: Settings, before: [u8], after: [u8]) -> List<Page> {
  var pages = List<Page>()
  for offset in 0..after.size by settings.block_size {
    bytes = after[offset..offset + settings.block_size]
    is_added = offset >= before.size
    if is_added or not before[offset..].starts_with(bytes) { pages.push(Page { offset, bytes }) }
  }

  pages
}

// Like a file, the image is lengthened by a write past its end.
pub fn write_pages(edit image: List<u8>, pages: [Page]) {
  for page in pages {
    image.grow_to(page.offset + page.bytes.size, 0)
    for at, byte in page.bytes { image[page.offset + at] = byte }
  }
}

// The settings, the image and the pages needn't agree, so a test can forge an update with it.
pub fn update_bytes(settings: Settings, image: [u8], pages: [Page]) -> List<u8> {
  var bytes = concat(["PASTUPD1", header_of(settings), hash_of_image(settings, image)])
  bytes.put_le64(u64(pages.size))
  for page in pages {
    bytes.extend(concat([u64(page.offset).le_bytes(), page.bytes]))
  }

  with_checksum(bytes)
}

pub fn with_checksum(bytes: [u8]) -> List<u8> { concat([bytes, sha256.sha256(bytes)]) }

pub fn without_checksum(bytes: [u8]) -> List<u8> { bytes[..bytes.size - 32] }

fn header_of(settings: Settings) -> List<u8> {
  var header = copy "PASTLES1".bytes
  header.put_le32(u32(settings.block_size))
  header.put_le32(u32(settings.block_count))
  header.extend(settings.salt)
  header
}

fn hash_of_image(settings: Settings, image: [u8]) -> List<u8> {
  var queue = List<u8>()
  for page in image.chunks(settings.block_size) { queue.extend(sha256.sha256(page)) }
  while queue.size > 32 {
    taken = min(16 * 32, queue.size)
    queue = concat([queue[taken..], sha256.sha256(queue[..taken])])
  }

  queue
}

fn all_blocks(settings: Settings, files: Files) -> List<Block> {
  var blocks = List<Block>()
  for path, contents in files {
    var record = concat([u64(contents.size).le_bytes(), u64(path.size).le_bytes(), path, contents])
    while record.size % settings.block_size != 0 { record.push(0) }

    hash = sha256.sha256(concat([settings.salt, path]))
    (first, second, third) = (hash.load_le64(0), hash.load_le64(8), hash.load_le64(16))
    var homes = first, ranks = second, number: u64 = 0
    for bytes in record.chunks(settings.block_size) {
      number += 1
      blocks.push(Block {
        tag: concat([hash[..24], number.le_bytes()]),
        bytes: copy bytes,
        home: Int(i128(splitmix.next(edit homes)) * settings.block_count / (1 << 64)),
        priority: [splitmix.next(edit ranks), first, second, third, number],
      })
    }
  }

  blocks
}
