part of update

// Writing some of an image's pages over other bytes mends those pages, and changes nothing else.
pub proof fn written_byte(stored: [u8], pages: [Page], source: [u8], at: Int) {
  require stored.size == source.size, 0 <= at < stored.size
  require every page in pages { appears_at(source, page.bytes, page.offset) }
  claim written(stored, pages)[at] == if has_byte(pages, at) { source[at] } else { stored[at] }
  decreases pages.size

  if pages.size > 0 { written_byte(stored, pages[..pages.size - 1], source, at) }
}

pub proof fn mends(update: Update, image: Image, stored: [u8]) {
  require is_from(update, image), stored.size <= image.bytes.size
  require every at in 0..image.bytes.size {
    has_byte(update.pages(), at) or (at < stored.size and stored[at] == image.bytes[at])
  }

  claim completes(update, stored.size) and applied(update, stored) == image

  spec lengthened = stored + zeros(image.bytes.size - stored.size)
  prove every at in 0..image.bytes.size {
    written(lengthened, update.changed)[at] == image.bytes[at]
  } by {
    written_byte(lengthened, update.changed, image.bytes, at)
  }
}

pub proof fn same_pages_same_update(a: Update, b: Update, image: Image) {
  spec page_size = image.settings.block_size

  require is_from(a, image), is_from(b, image)
  require every index in 0..image.page_count() {
    has_page(a.pages(), index * page_size) == has_page(b.pages(), index * page_size)
  }

  claim a == b

  prove every page in a.changed { has_page(b.changed, page.offset) } by {
    has_an_index(image, page)
  }

  prove every page in b.changed { has_page(a.changed, page.offset) } by {
    has_an_index(image, page)
  }

  same_offsets(a.changed, b.changed, min(a.changed.size, b.changed.size))
  prove a.changed.size == b.changed.size
}

proof fn has_an_index(image: Image, page: Page) {
  spec index = page.offset / image.settings.block_size

  require fits(image.settings, page)

  claim 0 <= index < image.page_count() and index * image.settings.block_size == page.offset
}

proof fn same_offsets(a: [Page], b: [Page], count: Int) {
  require are_in_order(a), are_in_order(b), 0 <= count <= min(a.size, b.size)
  require every page in a { has_page(b, page.offset) }
  require every page in b { has_page(a, page.offset) }
  claim every at in 0..count { a[at].offset == b[at].offset }
  decreases count

  if count > 0 { same_offsets(a, b, count - 1) }
}
