// An update is the pages that have changed in an image, and a hash of the whole new image.
//
// It doesn't name the image that it follows, since that would be a hash of deleted contents.
import sha256 { sha256, sha256_of }
import ./hashes { Digest, Hashes, digest_size, root_of }
import ./image { Image, zeros }
import ./settings { Settings, header_size }
import ./tree { is_rising }

part proofs/update

// An update's bytes are the magic, the image's header, the root of its hashes, the number of pages,
// each page's offset and bytes, and then the SHA-256 of all that.
const magic = "PASTUPD1"
const header_start = 8
const root_start = header_start + header_size
const count_start = root_start + digest_size
const pages_start = count_start + 8
const offset_size = 8

// One block's worth of an image, and where in the image it goes.
pub data Page { offset: Size, bytes: List<u8> }

pub type Update { settings: Settings, root: Digest, changed: List<Page> }
  claim @changed.size <= @settings.page_count() and are_in_order(@changed)
  claim every page in @changed { fits(@settings, page) }

Update is Equal

// The bytes aren't a whole update.
pub data DamagedUpdate {}

DamagedUpdate is Shown {
  fn text(self) -> Text { "the bytes aren't a whole, undamaged update" }
}

// The update is whole, but doesn't go with the image.
pub data WrongImage {}

WrongImage is Shown {
  fn text(self) -> Text {
    "the update doesn't turn this image into the one it was taken from"
  }
}

// Copies the pages with these indexes from an image that has these hashes.
pub fn of_pages(image: [u8], hashes: Hashes, indexes: [Size]) -> Update {
  proved require image == hashes.view().bytes and image.size == hashes.settings.image_size()
  proved require is_rising(indexes)
    and every index in indexes { index < hashes.settings.page_count() }
  claim is_from(result, hashes.view()) and result.pages().size == indexes.size
  claim every at, index in indexes {
    result.pages()[at].offset == index * hashes.settings.block_size
  }

  proof pigeonhole_in_range(indexes, index => index, 0, hashes.settings.page_count())
  changed = indexes.map(index => copy_page(hashes.settings, image, index))
  Update { settings: hashes.settings, root: hashes.root(), changed }
}

fn copy_page(settings: Settings, image: [u8], index: Size) -> Page {
  proved require image.size == settings.image_size() and index < settings.page_count()
  claim result.offset == index * settings.block_size and fits(settings, result)
  claim appears_at(image, result.bytes, result.offset)

  Page { offset: index * settings.block_size, bytes: settings.page(image, index) }
}

// Puts an update's pages into an image, which may lack some of them at its end. If that gives the
// image that it was taken from, this returns its hashes.
pub fn apply(update: Update, edit image: List<u8>) -> Hashes? {
  spec outcome = applied(update, old image)
  claim (result is not none) == (completes(update, old image.size) and is_named_by(update, outcome))
  claim if result is some(found) { found.view() == outcome and image == outcome.bytes }

  // This comes first, so that a forged header can't ask for more memory than the pages take.
  if not update.can_complete(image.size) { return none }
  size = update.settings.image_size()
  image.reserve_exact(size - image.size)
  image.grow_to(size, 0)
  spec lengthened = image
  for done, page in update.changed {
    invariant image == written(lengthened, update.changed[..done])

    image[page.offset..page.offset + page.bytes.size].copy_from(page.bytes)
  }

  hashes = Hashes.of(update.settings, image)
  if hashes.root() == update.root { hashes } else { none }
}

// Whether an image of this size isn't too long, and lacks nothing that the update doesn't hold.
fn Update.can_complete(self, size: Size) -> Bool {
  claim result == completes(self, size)

  var end = size
  for page in @changed {
    // The pages so far hold every byte from the image's end up to `end`.
    invariant size <= end and every at in size..end { has_byte(@changed, at) }

    if page.offset <= end { end = max(end, page.offset + page.bytes.size) }
  }

  prove not has_byte(@changed, end)
  end == @settings.image_size()
}

// The pages to write over the stored image, by rising offset. There may be none.
pub fn Update.pages(self) -> [Page] { @changed }

// The bytes to store before the image is touched. They aren't encrypted.
pub fn Update.to_bytes(self) -> List<u8> {
  claim spells(result, self)

  var bytes = concat([magic, @settings.header(), @root, u64(@changed.size).le_bytes()])

  // Growing the list would leave copies of the pages in freed memory.
  bytes.reserve_exact(page_start(@settings, @changed.size) + digest_size - bytes.size)
  for done, page in @changed {
    invariant bytes.size == page_start(@settings, done) and spells_up_to(bytes, self, done)

    bytes.put_le64(u64(page.offset))
    bytes.extend(page.bytes)
  }

  bytes.extend(sha256(bytes))
  bytes
}

// Reads back what `to_bytes` gave. The checksum catches damage, but anyone can forge it, so nothing
// under it is trusted.
pub fn Update.from_bytes(bytes: [u8]) -> Update fails DamagedUpdate {
  claim if succeeds { spells(bytes, result) }
  claim every update: Update {
    if spells(bytes, update) { succeeds and result == update }
  }

  decode(bytes) else fail DamagedUpdate {}
}

fn decode(bytes: [u8]) -> Update? {
  claim if result is some(found) { spells(bytes, found) }
  claim every update: Update {
    if spells(bytes, update) { result == update }
  }

  prove every update: Update {
    if spells(bytes, update) {
      Settings.from_header(bytes[header_start..root_start]) == update.settings
        and bytes.load_le64(count_start) == update.changed.size
    }
  }

  end = bytes.size - digest_size
  if end < pages_start or not bytes.starts_with(magic) { return none }
  settings = try Settings.from_header(bytes[header_start..root_start])
  count = try Size.of(bytes.load_le64(count_start))
  if count > settings.page_count() or page_start(settings, count) != end { return none }
  if bytes[end..] != sha256(bytes[..end]) { return none }

  var changed = List<Page>()
  for at in 0..count {
    invariant changed.size == at and are_in_order(changed)
    invariant every earlier, found in changed {
      fits(settings, found) and spells_page(bytes, settings, earlier, found)
    }

    invariant every update: Update {
      if spells(bytes, update) {
        update.settings == settings
          and update.changed.size == count
          and changed == update.changed[..at]
      }
    }

    prove every update: Update {
      if spells(bytes, update) {
        decode_page(settings, bytes[page_start(settings, at)..page_start(settings, at + 1)])
          == update.changed[at]
      }
    } by {
      prove spells_page(bytes, settings, at, update.changed[at])
        and fits(settings, update.changed[at])
    }

    page = try decode_page(settings, bytes[page_start(settings, at)..page_start(settings, at + 1)])
    if changed.last() is some(last) and last.offset >= page.offset { return none }
    changed.push(page)
  }

  var root = [u8(0); digest_size]
  root[..].copy_from(bytes[root_start..count_start])
  Update { settings, root, changed }
}

fn decode_page(settings: Settings, bytes: [u8]) -> Page? {
  proved require bytes.size == offset_size + settings.block_size
  claim if result is some(page) {
    fits(settings, page)
      and page.offset == bytes.load_le64(0)
      and page.bytes == bytes[offset_size..]
  }

  claim every page: Page {
    if fits(settings, page)
        and page.offset == bytes.load_le64(0)
        and page.bytes == bytes[offset_size..] {
      result == page
    }
  }

  offset = try Size.of(bytes.load_le64(0))
  if offset % settings.block_size != 0 or offset + settings.block_size > settings.image_size() {
    return none
  }

  Page { offset, bytes: bytes[offset_size..] }
}

// Where an update's bytes have the page that follows this many others.
fn page_start(settings: Settings, earlier: Size) -> Size {
  proved require earlier <= settings.page_count()

  pages_start + earlier * (offset_size + settings.block_size)
}

// The claims above are written in these terms, which are never compiled.

// Whether it's a whole page of an image with these settings.
pub spec fn fits(settings: Settings, page: Page) -> Bool {
  page.bytes.size == settings.block_size
    and page.offset % settings.block_size == 0
    and page.offset + settings.block_size <= settings.image_size()
}

pub spec fn are_in_order(pages: [Page]) -> Bool {
  every later in 0..pages.size {
    every earlier in 0..later { pages[earlier].offset < pages[later].offset }
  }
}

pub spec fn is_named_by(update: Update, image: Image) -> Bool {
  image.settings == update.settings
    and image.bytes.size == update.settings.image_size()
    and root_of(image) == update.root[..]
}

// Whether all that the update holds, but for which pages it has, comes from this image.
pub spec fn is_from(update: Update, image: Image) -> Bool {
  is_named_by(update, image)
    and every page in update.changed { appears_at(image.bytes, page.bytes, page.offset) }
}

pub spec fn has_page(pages: [Page], offset: Int) -> Bool {
  any page in pages { page.offset == offset }
}

pub spec fn has_byte(pages: [Page], at: Int) -> Bool {
  any page in pages { page.offset <= at < page.offset + page.bytes.size }
}

// Whether the update holds every byte that an image of this size lacks, and that has none too many.
pub spec fn completes(update: Update, size: Int) -> Bool {
  size <= update.settings.image_size()
    and every at in size..update.settings.image_size() { has_byte(update.changed, at) }
}

pub spec fn applied(update: Update, image: [u8]) -> Image {
  lengthened = image + zeros(update.settings.image_size() - image.size)
  Image { settings: update.settings, bytes: written(lengthened, update.changed) }
}

// The image with each page written over it in turn, if it lies inside.
pub spec fn written(image: [u8], pages: [Page]) -> [u8] {
  claim result.size == image.size

  last = pages.last() else return image
  before = written(image, pages[..pages.size - 1])
  end = last.offset + last.bytes.size
  if end > image.size { before } else { before[..last.offset] + last.bytes + before[end..] }
}

// Whether these are the update's bytes.
pub spec fn spells(bytes: [u8], update: Update) -> Bool {
  end = page_start(update.settings, update.changed.size)
  bytes.size == end + digest_size
    and spells_up_to(bytes, update, update.changed.size)
    and bytes[end..] == sha256_of(bytes[..end])
}

spec fn spells_up_to(bytes: [u8], update: Update, count: Int) -> Bool {
  pages_start <= bytes.size
    and bytes[..header_start] == magic.bytes
    and bytes[header_start..root_start] == update.settings.header()
    and bytes[root_start..count_start] == update.root[..]
    and bytes[count_start..pages_start].load_le64(0) == update.changed.size
    and every at, page in update.changed {
      at >= count or spells_page(bytes, update.settings, at, page)
    }
}

spec fn spells_page(bytes: [u8], settings: Settings, earlier: Int, page: Page) -> Bool {
  start = pages_start + earlier * (offset_size + settings.block_size)
  end = start + offset_size + settings.block_size
  0 <= start
    and end <= bytes.size
    and bytes[start..start + offset_size].load_le64(0) == page.offset
    and bytes[start + offset_size..end] == page.bytes
}
