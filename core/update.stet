// An update is the pages that have changed in an image, and a hash of the whole new image.
//
// It doesn't name the image that it follows, since that would be a hash of deleted contents.
import sha256 { sha256 }
import ./hashes { Digest, Hashes, digest_size }
import ./settings { Settings, header_size }

// An update's bytes are the magic, the image's header, the root of its hashes, the number of pages,
// each page's offset and bytes, and then the SHA-256 of all that.
const magic = "PASTUPD1"
const header_start = 8
const root_start = header_start + header_size
const count_start = root_start + digest_size
const pages_start = count_start + 8
const offset_size = 8

// One block's worth of an image, and where in the image it goes.
pub data Page { offset: Size, bytes: List<u8> }

pub type Update { settings: Settings, root: Digest, changed: List<Page> }

Update is Equal

// The bytes aren't a whole update.
pub data DamagedUpdate {}

DamagedUpdate is Shown {
  fn text(self) -> Text { "the bytes aren't a whole, undamaged update" }
}

// The update is whole, but doesn't go with the image.
pub data WrongImage {}

WrongImage is Shown {
  fn text(self) -> Text {
    "the update doesn't turn this image into the one it was taken from"
  }
}

// Copies the pages with these indexes from an image that has these hashes.
pub fn of_pages(image: [u8], hashes: Hashes, indexes: [Size]) -> Update {
  settings = hashes.settings
  changed = indexes.map(index => {
    Page { offset: index * settings.block_size, bytes: settings.page(image, index) }
  })

  Update { settings, root: hashes.root(), changed }
}

// Puts an update's pages into an image. If that gives the image that it was taken from, this
// returns its hashes.
pub fn apply(update: Update, edit image: [u8]) -> Hashes? {
  if image.size != update.settings.image_size() { return none }
  for page in update.changed {
    image[page.offset..page.offset + page.bytes.size].copy_from(page.bytes)
  }

  hashes = Hashes.of(update.settings, image)
  if hashes.root() == update.root { hashes } else { none }
}

// The pages to write over the stored image, by rising offset. There may be none.
pub fn Update.pages(self) -> [Page] { @changed }

// The bytes to store before the image is touched. They aren't encrypted.
pub fn Update.to_bytes(self) -> List<u8> {
  var bytes = concat([magic, @settings.header(), @root, u64(@changed.size).le_bytes()])

  // Growing the list would leave copies of the pages in freed memory.
  bytes.reserve_exact(page_start(@settings, @changed.size) + digest_size - bytes.size)
  for page in @changed {
    bytes.put_le64(u64(page.offset))
    bytes.extend(page.bytes)
  }

  bytes.extend(sha256(bytes))
  bytes
}

// Reads back what `to_bytes` gave. The checksum catches damage, but anyone can forge it, so nothing
// under it is trusted.
pub fn Update.from_bytes(bytes: [u8]) -> Update fails DamagedUpdate {
  decode(bytes) else fail DamagedUpdate {}
}

fn decode(bytes: [u8]) -> Update? {
  end = bytes.size - digest_size
  if end < pages_start or not bytes.starts_with(magic) { return none }
  settings = try Settings.from_header(bytes[header_start..root_start])
  count = try Size.of(bytes.load_le64(count_start))
  if count > settings.page_count() or page_start(settings, count) != end { return none }
  if bytes[end..] != sha256(bytes[..end]) { return none }

  var changed = List<Page>()
  for at in 0..count {
    page = try decode_page(settings, bytes[page_start(settings, at)..page_start(settings, at + 1)])
    if changed.last() is some(last) and last.offset >= page.offset { return none }
    changed.push(page)
  }

  var root = [u8(0); digest_size]
  root[..].copy_from(bytes[root_start..count_start])
  Update { settings, root, changed }
}

fn decode_page(settings: Settings, bytes: [u8]) -> Page? {
  proved require bytes.size == offset_size + settings.block_size

  offset = try Size.of(bytes.load_le64(0))
  if offset % settings.block_size != 0 or offset + settings.block_size > settings.image_size() {
    return none
  }

  Page { offset, bytes: bytes[offset_size..] }
}

// Where an update's bytes have the page that follows this many others.
fn page_start(settings: Settings, earlier: Size) -> Size {
  proved require earlier <= settings.page_count()

  pages_start + earlier * (offset_size + settings.block_size)
}
