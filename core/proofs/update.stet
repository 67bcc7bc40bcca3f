part of update

// Writing some of an image's pages over other bytes mends those pages, and changes nothing else.
pub proof fn written_byte(stored: [u8], pages: [Page], source: [u8], at: Int) {
  require stored.size == source.size, 0 <= at < stored.size
  require every page in pages { appears_at(source, page.bytes, page.offset) }
  claim written(stored, pages)[at] == if has_byte(pages, at) { source[at] } else { stored[at] }
  decreases pages.size

  if pages.size > 0 { written_byte(stored, pages[..pages.size - 1], source, at) }
}
