// Which files an image holds, and the proof that they fix its blocks. Nothing here is compiled.
import ./file { path_start }
import ./image { Image, zeros }
import ./layout
import ./settings { Settings }
import ./tag { Owner, Tag, vacant }

pub spec data Entry { path: [u8], contents: [u8] }

// Where the entry's record ends, and its padding starts.
pub spec fn Entry.end(self) -> Int { path_start + @path.size + @contents.size }

// The bytes cut short, or extended with zeros.
pub spec fn resized(bytes: [u8], size: Int) -> [u8] {
  if 0 <= size <= bytes.size { bytes[..size] } else { bytes + zeros(size - bytes.size) }
}

// The bytes with a part written at an offset, after filling any gap with zeros.
pub spec fn overwritten(bytes: [u8], offset: Int, part: [u8]) -> [u8] {
  require offset >= 0

  resized(bytes, offset) + part + bytes[min(offset + part.size, bytes.size)..]
}

pub spec fn blocks_for(settings: Settings, size: Int) -> Int {
  opaque

  claim (result - 1) * settings.block_size < size <= result * settings.block_size
  claim if size > 0 { 0 < result <= size }

  size.ceil_div(settings.block_size)
}

pub spec fn capacity(settings: Settings) -> Int {
  opaque

  claim result == settings.block_count * settings.block_size and 32 <= result <= 1 << 47

  settings.block_count * settings.block_size
}

// An owner's blocks end to end, with zeros for any that it lacks, as far as any file could reach.
pub spec fn record_of(image: Image, owner: Owner) -> [u8] {
  opaque

  claim result.size == capacity(image.settings)

  block_size = image.settings.block_size
  range_list(0, capacity(image.settings))
    .map(at => { image.block_of(owner.tag(at / block_size))[at % block_size] })
}

// Whether the owner has its first `count` blocks, and no others.
pub spec fn has_blocks(image: Image, owner: Owner, count: Int) -> Bool {
  every tag: Tag {
    if tag.owner == owner { image.has(tag) == (1 <= tag.number <= count) }
  }
}

// Whether the record is the entry's two sizes, its path and its contents, and then only zeros.
pub spec fn spells(record: [u8], entry: Entry) -> Bool {
  entry.end() <= record.size <= 1 << 47
    and record.load_le64(0) == entry.contents.size
    and record.load_le64(8) == entry.path.size
    and record[path_start..path_start + entry.path.size] == entry.path
    and record[path_start + entry.path.size..entry.end()] == entry.contents
    and every at in entry.end()..record.size { record[at] == 0 }
}

// Whether the path is a valid one whose hash is this owner.
pub spec fn is_named(settings: Settings, owner: Owner, path: [u8]) -> Bool {
  opaque

  path.size <= 1 << 48
    and path.utf8() is some(text)
    and file.is_path(text)
    and Owner.of(settings.salt, text) == owner
}

// Whether the owner's blocks are exactly this file, or it has none and there's no file.
pub spec fn stores(image: Image, owner: Owner, stored: Entry?) -> Bool {
  entry = stored else return has_blocks(image, owner, 0)
  has_blocks(image, owner, blocks_for(image.settings, entry.end()))
    and spells(record_of(image, owner), entry)
    and is_named(image.settings, owner, entry.path)
}

// The owner's file, if it has one.
pub spec fn entry_of(image: Image, owner: Owner) -> Entry? {
  opaque

  record = record_of(image, owner)
  contents_start = path_start + Int(record.load_le64(8))
  end = contents_start + Int(record.load_le64(0))
  if not image.has(owner.tag(0)) or end > record.size { return none }
  Entry { path: record[path_start..contents_start], contents: record[contents_start..end] }
}

// Whether every block is part of a whole file.
pub spec fn has_whole_files(image: Image) -> Bool {
  opaque

  every owner: Owner { stores(image, owner, entry_of(image, owner)) }
}

// Whether no blocks have changed but this owner's.
pub spec fn spares_others(before: Image, after: Image, owner: Owner) -> Bool {
  after.settings == before.settings and every tag: Tag {
    if tag.owner != owner {
      after.has(tag) == before.has(tag) and after.block_of(tag) == before.block_of(tag)
    }
  }
}

// Whether this is now the owner's file, and every other file is as it was.
pub spec fn sets_only(before: Image, after: Image, owner: Owner, stored: Entry?) -> Bool {
  after.settings == before.settings and entry_of(after, owner) == stored and every other: Owner {
    other == owner or entry_of(after, other) == entry_of(before, other)
  }
}

// The main rule: the settings and the files fix every byte.
pub proof fn same_files_same_bytes(a: Image, b: Image) {
  require a.settings == b.settings, a.is_sound(), b.is_sound()
  require has_whole_files(a), has_whole_files(b)
  require every owner: Owner { entry_of(a, owner) == entry_of(b, owner) }
  claim a.bytes == b.bytes

  prove every tag: Tag {
    a.has(tag) == b.has(tag) and a.block_of(tag) == b.block_of(tag)
  } by {
    same_file_same_block(a, b, tag, entry_of(a, tag.owner))
  }

  image.same_blocks_same_bytes(a, b)
}

proof fn same_file_same_block(a: Image, b: Image, tag: Tag, stored: Entry?) {
  require a.settings == b.settings, stores(a, tag.owner, stored), stores(b, tag.owner, stored)
  claim a.has(tag) == b.has(tag) and a.block_of(tag) == b.block_of(tag)

  if a.has(tag) and stored is some(entry) {
    one_spelling(record_of(a, tag.owner), record_of(b, tag.owner), entry)
    block_in_record(a, tag.owner, Int(tag.number) - 1)
    block_in_record(b, tag.owner, Int(tag.number) - 1)
  }
}

// The same files take as many blocks, however many slots there are.
pub proof fn same_files_same_room(a: Image, b: Image) {
  require a.settings.block_size == b.settings.block_size, a.is_sound(), b.is_sound()
  require has_whole_files(a), has_whole_files(b)
  require every owner: Owner { entry_of(a, owner) == entry_of(b, owner) }
  claim a.used() == b.used()

  // Which blocks a file has depends only on its size and the block size.
  prove every tag: Tag { a.has(tag) == b.has(tag) } by {
    is_stored(a, tag.owner)
    is_stored(b, tag.owner)
  }

  uses_no_more(a, b)
  uses_no_more(b, a)
}

proof fn uses_no_more(a: Image, b: Image) {
  require a.is_sound(), every tag: Tag { not a.has(tag) or b.has(tag) }
  claim a.used() <= b.used()

  layout.has_no_tag_twice(a.tags(), a.settings.block_count)
  pigeonhole(
    a.tags().filter(held => held != vacant),
    held => held,
    b.tags().filter(held => held != vacant),
  )
}

proof fn one_spelling(a: [u8], b: [u8], entry: Entry) {
  require a.size == b.size, spells(a, entry), spells(b, entry)
  claim a == b
}

pub proof fn is_stored(image: Image, owner: Owner) {
  require has_whole_files(image)
  claim stores(image, owner, entry_of(image, owner))
}

// A change to one owner's blocks that leaves it a whole file, or nothing, harms no other file.
pub proof fn one_file_changed(before: Image, after: Image, owner: Owner, stored: Entry?) {
  require has_whole_files(before), spares_others(before, after, owner), stores(after, owner, stored)
  claim has_whole_files(after) and sets_only(before, after, owner, stored)

  prove every other: Owner {
    if other != owner {
      stores(after, other, entry_of(before, other))
        and entry_of(after, other) == entry_of(before, other)
    }
  } by {
    same_blocks_same_record(before, after, other)
  }
}

pub proof fn same_blocks_same_record(a: Image, b: Image, owner: Owner) {
  require a.settings == b.settings
  require every tag: Tag { tag.owner != owner or a.block_of(tag) == b.block_of(tag) }
  claim record_of(a, owner) == record_of(b, owner)
}

pub proof fn blocks_fit(image: Image, owner: Owner, count: Int) {
  require has_blocks(image, owner, count), 0 <= count <= 1 << 56
  claim count <= image.used() <= image.settings.block_count

  pigeonhole(
    range_list(0, count),
    index => owner.tag(index),
    image.tags().filter(held => held != vacant),
  )
}

pub proof fn block_in_record(image: Image, owner: Owner, index: Int) {
  require 0 <= index < image.settings.block_count

  spec block_size = image.settings.block_size
  spec start = index * block_size
  claim 0 <= start and start + block_size <= capacity(image.settings)
  claim record_of(image, owner)[start..start + block_size] == image.block_of(owner.tag(index))
}

// If an owner's blocks outside a range are as they were, then so is that part of its record.
pub proof fn rest_of_record(before: Image, after: Image, owner: Owner, from: Int, to: Int) {
  require after.settings == before.settings
  require every tag: Tag {
    tag.owner != owner or from < tag.number <= to or after.block_of(tag) == before.block_of(tag)
  }

  spec block_size = after.settings.block_size
  claim every at in 0..capacity(after.settings) {
    from * block_size <= at < to * block_size
      or record_of(after, owner)[at] == record_of(before, owner)[at]
  }
}

pub proof fn zeros_past_last_block(image: Image, owner: Owner, count: Int) {
  require has_blocks(image, owner, count), count >= 0
  claim every at in count * image.settings.block_size..capacity(image.settings) {
    record_of(image, owner)[at] == 0
  }
}

// New bytes in the slot of one of an owner's blocks change just that part of its record.
pub proof fn one_block_changed(before: Image, after: Image, owner: Owner, index: Int, slot: Int) {
  require 0 <= index < before.settings.block_count, 0 <= slot < after.settings.block_count
  require before.is_sound(), after.is_with_block(before, slot, after.blocks()[slot])
  require before.tags()[slot] == owner.tag(index)

  spec start = index * before.settings.block_size
  spec end = start + before.settings.block_size
  claim after.is_sound() and spares_others(before, after, owner)
  claim 0 <= start and end <= capacity(before.settings)
  claim record_of(before, owner)[start..end] == before.blocks()[slot]
  claim record_of(after, owner)
    == overwritten(record_of(before, owner), start, after.blocks()[slot])

  after.only_block_changed(before, slot, after.blocks()[slot])
  block_in_record(before, owner, index)
  block_in_record(after, owner, index)
  rest_of_record(before, after, owner, index, index + 1)
}

pub proof fn more_bytes_more_blocks(settings: Settings, fewer: Int, more: Int) {
  claim if fewer <= more { blocks_for(settings, fewer) <= blocks_for(settings, more) }
}
