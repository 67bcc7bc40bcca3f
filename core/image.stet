// What the bytes of an image mean, and the proof that a sound image is fixed by the blocks that it
// holds. Nothing here is compiled.
import ./layout
import ./settings { Settings, header_size, tag_size }
import ./tag { Tag, vacant }

pub spec data Image { settings: Settings, bytes: [u8] }

// Each slot's tag.
pub spec fn Image.tags(self) -> [Tag] {
  opaque

  claim result.size == @settings.block_count

  range_list(0, @settings.block_count)
    .map(slot => { Tag.load(@span(header_size + slot * tag_size, tag_size)) })
}

// Each slot's bytes.
pub spec fn Image.blocks(self) -> [[u8]] {
  opaque

  claim result.size == @settings.block_count
  claim every block in result { block.size == @settings.block_size }

  range_list(0, @settings.block_count).map(slot => {
    @span(@settings.slots_start() + slot * @settings.block_size, @settings.block_size)
  })
}

pub spec fn Image.page_count(self) -> Int { @settings.page_count() }

// The bytes of one page. The header and the tags are on pages too.
pub spec fn Image.page(self, index: Int) -> [u8] {
  opaque

  claim result.size == @settings.block_size

  @span(index * @settings.block_size, @settings.block_size)
}

pub spec fn Image.span(self, start: Int, size: Size) -> [u8] {
  claim result.size == size

  if 0 <= start and start + size <= @bytes.size { @bytes[start..start + size] } else { zeros(size) }
}

pub spec fn zeros(size: Int) -> [u8] { repeated_byte(0, size) }

// Whether all that isn't a tag or a slot is as it should be: the header, and the gap after the
// tags.
pub spec fn Image.is_framed(self) -> Bool {
  opaque

  @bytes.size == @settings.image_size()
    and @span(0, header_size) == @settings.header()
    and every at in header_size + @settings.block_count * tag_size..@settings.slots_start() {
      @bytes[at] == 0
    }
}

pub spec fn Image.used(self) -> Int { @tags().count(held => held != vacant) }

pub spec fn Image.has(self, tag: Tag) -> Bool { tag != vacant and @tags().has(tag) }

// The bytes of the block with this tag, or zeros if there isn't one.
pub spec fn Image.block_of(self, tag: Tag) -> [u8] {
  opaque

  claim result.size == @settings.block_size
  claim @has(tag) or result == zeros(@settings.block_size)

  if tag != vacant and @tags().find(tag) is some(slot) {
    @blocks()[slot]
  } else {
    zeros(@settings.block_size)
  }
}

// Whether each slot holds the bytes that go with its tag in the source, and so zeros if it's
// vacant.
pub spec fn Image.has_bytes_from(self, source: Image) -> Bool {
  every slot in 0..@settings.block_count { @blocks()[slot] == source.block_of(@tags()[slot]) }
}

// A sound image has its blocks in the one allowed layout, and nothing in it but them and the
// header.
pub spec fn Image.is_sound(self) -> Bool {
  opaque

  @is_framed() and layout.is_settled(@tags(), @settings.block_count) and @has_bytes_from(self)
}

pub proof fn same_blocks_same_bytes(a: Image, b: Image) {
  require a.settings == b.settings, a.is_sound(), b.is_sound()
  require every tag: Tag {
    a.has(tag) == b.has(tag) and a.block_of(tag) == b.block_of(tag)
  }

  claim a.bytes == b.bytes

  layout.only_one_layout(a.tags(), b.tags(), a.settings.block_count)
  prove every at in 0..a.bytes.size { a.bytes[at] == b.bytes[at] } by { same_byte(a, b, at) }
}

// Every byte is part of the frame, a tag or a slot.
proof fn same_byte(a: Image, b: Image, at: Int) {
  require a.settings == b.settings, a.is_framed(), b.is_framed(), 0 <= at < a.bytes.size
  require a.tags() == b.tags(), a.blocks() == b.blocks()
  claim a.bytes.size == b.bytes.size and a.bytes[at] == b.bytes[at]

  spec settings = a.settings
  prove a.bytes.size == settings.image_size() and b.bytes.size == a.bytes.size
  if header_size <= at < header_size + settings.block_count * tag_size {
    spec slot = (at - header_size) / tag_size
    spec start = header_size + slot * tag_size
    prove a.tags()[slot] == b.tags()[slot]
    tag.one_encoding(a.span(start, tag_size), b.span(start, tag_size))
  } else if at >= settings.slots_start() {
    spec slot = (at - settings.slots_start()) / settings.block_size
    spec offset = (at - settings.slots_start()) % settings.block_size

    // Both images have this byte at the same place in the same slot.
    byte_in_slot(a, slot, offset)
    byte_in_slot(b, slot, offset)
  }
}

pub proof fn byte_in_slot(image: Image, slot: Int, offset: Int) {
  spec settings = image.settings

  require image.bytes.size == settings.image_size()
  require 0 <= slot < settings.block_count, 0 <= offset < settings.block_size

  spec at = settings.slots_start() + slot * settings.block_size + offset
  claim at < image.bytes.size and image.blocks()[slot][offset] == image.bytes[at]
}

pub proof fn Image.is_empty_if_zeroed(self) {
  require @bytes.size == @settings.image_size(), @bytes[..header_size] == @settings.header()
  require every at in header_size..@bytes.size { @bytes[at] == 0 }
  claim @is_sound() and @used() == 0 and every held in @tags() { held == vacant }

  prove every slot in 0..@settings.block_count { @tags()[slot] == vacant }
}

// Whether this is the other image, with new bytes in one slot.
pub spec fn Image.is_with_block(self, other: Image, slot: Int, block: [u8]) -> Bool {
  0 <= slot < other.settings.block_count
    and @settings == other.settings
    and @tags() == other.tags()
    and @blocks() == other.blocks().with_item_at(slot, block)
    and (@is_framed() or not other.is_framed())
}

// Slots don't overlap each other, the tags or the frame.
pub proof fn Image.only_slot_changed(self, before: Image, slot: Int) {
  spec start = @settings.slots_start() + slot * @settings.block_size

  require @settings == before.settings, 0 <= slot < @settings.block_count
  require @bytes.size == @settings.image_size(), before.bytes.size == @bytes.size
  require every at in 0..@bytes.size {
    start <= at < start + @settings.block_size or @bytes[at] == before.bytes[at]
  }

  claim @is_with_block(before, slot, @span(start, @settings.block_size))

  prove every other in 0..@settings.block_count {
    other == slot or @blocks()[other] == before.blocks()[other]
  }
}

pub proof fn Image.only_tag_changed(self, before: Image, slot: Int) {
  spec start = header_size + slot * tag_size

  require @settings == before.settings, 0 <= slot < @settings.block_count
  require before.is_framed(), before.bytes.size == @bytes.size
  require every at in 0..@bytes.size {
    start <= at < start + tag_size or @bytes[at] == before.bytes[at]
  }

  claim @is_framed() and @blocks() == before.blocks()
  claim @tags() == before.tags().with_item_at(slot, Tag.load(@span(start, tag_size)))
}

pub proof fn Image.bytes_follow_chain(self, before: Image, tag: Tag, chain: [Size]) {
  require @settings == before.settings, before.has_bytes_from(before), not before.has(tag)
  require layout.is_shifted_along(before.tags(), @tags(), tag, chain)
  require @blocks()[chain[0]] == zeros(@settings.block_size)
  require every i in 1..chain.size { @blocks()[chain[i]] == before.blocks()[chain[i - 1]] }
  require every slot in 0..@settings.block_count {
    chain.has(slot) or @blocks()[slot] == before.blocks()[slot]
  }

  claim @has_bytes_from(before)
}

pub proof fn Image.is_sound_if_bytes_followed(self, before: Image) {
  require @settings == before.settings, @is_framed(), @has_bytes_from(before)
  require layout.is_settled(@tags(), @settings.block_count)
  claim @is_sound()
  claim every tag: Tag {
    if @has(tag) { @block_of(tag) == before.block_of(tag) }
  }
}

// No tag is in two slots, so changing one slot's bytes changes one block.
pub proof fn Image.only_block_changed(self, before: Image, slot: Int, block: [u8]) {
  require before.is_sound(), @is_with_block(before, slot, block), before.tags()[slot] != vacant
  claim @is_sound() and @block_of(before.tags()[slot]) == block
  claim every tag: Tag {
    tag == before.tags()[slot] or @block_of(tag) == before.block_of(tag)
  }

  layout.has_no_tag_twice(@tags(), @settings.block_count)
}

// Each byte is on the page that its offset says, whatever the image's size.
pub proof fn Image.same_byte_if_same_page(self, other: Image, at: Int) {
  spec index = at / @settings.block_size

  require @settings.block_size == other.settings.block_size, 0 <= at < other.bytes.size
  require @bytes.size == @settings.image_size(), other.bytes.size == other.settings.image_size()

  claim 0 <= index < other.page_count() and (index < @page_count()) == (at < @bytes.size)
  claim if index < @page_count() and @page(index) == other.page(index) {
    @bytes[at] == other.bytes[at]
  }
}
