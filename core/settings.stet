// A volume's settings, and where they put each part of its image.
//
// An image is a header, then a tag for each slot, then zeros up to a block boundary, and then the
// slots, each of which holds one block. All numbers are little-endian.
import ./image { Image }

pub const header_size = 32
pub const tag_size = 32

const magic = "PASTLES1"

// At both upper limits, an image is about as large as a List can be.
pub type BlockSize = Int where 32 <= it <= 1 << 16
pub type BlockCount = Int where 1 <= it <= 1 << 31

// The tags can take as many pages as the slots do, and the header one more.
internal type PageCount = Int where 2 <= it <= (1 << 32) + 1

pub data Settings {
  block_count: BlockCount,
  block_size: BlockSize = 4096,

  // Positions are derived from the salt too, so someone who doesn't know it can't choose paths that
  // collide and slow the volume down. It's stored in the image, and hides nothing from a reader.
  salt: [u8; 16] = [0; 16],
}

// Why some bytes can't be an image, whatever their slots hold.
internal type BadShape =
  | header
  | size(Size)  // It holds the size that the header calls for.

pub fn Settings.image_size(self) -> Size { @slots_start() + @block_count * @block_size }

internal fn Settings.slots_start(self) -> Size {
  (header_size + @block_count * tag_size).round_up(@block_size)
}

// The whole image, header and tags included, is this many pages of the block size.
internal fn Settings.page_count(self) -> PageCount {
  claim result * @block_size == @image_size()

  (header_size + @block_count * tag_size).ceil_div(@block_size) + @block_count
}

internal fn Settings.page(self, image: [u8], index: Size) -> [u8] {
  proved require image.size == @image_size() and index < @page_count()
  claim result == Image { settings: self, bytes: image }.page(index)

  image[index * @block_size..][..@block_size]
}

internal fn Settings.header(self) -> List<u8> {
  var header = copy magic.bytes
  header.put_le32(u32(@block_size))
  header.put_le32(u32(@block_count))
  header.extend(@salt)
  header
}

// Returns none if the image doesn't begin with a header.
internal fn Settings.from_header(image: [u8]) -> Settings? {
  if image.size < header_size or not image.starts_with(magic) { return none }

  var salt = [u8(0); 16]
  salt[..].copy_from(image[16..header_size])
  Settings {
    block_size: try BlockSize.of(image.load_le32(8)),
    block_count: try BlockCount.of(image.load_le32(12)),
    salt,
  }
}

// Returns the settings in an image's header, if the image is as long as they call for.
internal fn Settings.from_image(image: [u8]) -> Settings fails BadShape {
  claim succeeds
    == (Settings.from_header(image) is some(found) and image.size == found.image_size())
  claim if succeeds { Settings.from_header(image) == result }

  settings = Settings.from_header(image) else fail :header
  if image.size != settings.image_size() { fail :size(settings.image_size()) }
  settings
}
