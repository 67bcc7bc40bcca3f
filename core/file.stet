// How a file is kept in blocks.
//
// A file's record is the size of its contents and the size of its path, in 8 bytes each, then the
// path, and then the contents. The record is cut into blocks, and the last is padded with zeros.
// There's no directory or free list, since either would have an order.
import ./disk { Disk }
import ./image { Image, zeros }
import ./layout
import ./record { Entry, blocks_for, entry_of, has_blocks, record_of, sets_only, spares_others }
import ./settings { Settings }
import ./tag { Owner, Tag }

// The smallest block has room for both sizes.
pub const path_start = 16

// Each block that's added or dropped could move all the others, which is more than a Size can
// count.
pub type Moves = Int where it >= 0

const most_blocks = 1 << 31
pub const most_moves = most_blocks * (most_blocks - 1)

pub data File { owner: Owner, path_size: Size, size: Size }

// A file's size is an Int here, since one that a caller asks for may be larger than any list.
pub fn blocks_needed(settings: Settings, path_size: Size, size: Int) -> Int {
  require 0 <= size <= 1 << 57
  claim result == blocks_for(settings, path_start + path_size + size)

  (path_start + path_size + size).ceil_div(settings.block_size)
}

// Whether a path is names joined by single slashes. No file can then be spelled in two ways, and a
// program that exports a volume can't be led outside its folder by "..", where only "/" separates
// names.
pub fn is_path(path: Str) -> Bool {
  not path.has(0) and path.split('/').all(name => name != "" and name != "." and name != "..")
}

// Every call starts and ends with a disk like this.
pub spec fn is_intact(disk: Disk) -> Bool {
  disk.is_sound() and record.has_whole_files(disk.view())
}

// Whether the disk is intact and has this file, with these sizes.
pub spec fn File.is_on(self, disk: Disk) -> Bool {
  is_intact(disk)
    and entry_of(disk.view(), @owner) is some(entry)
    and entry.path.size == @path_size
    and entry.contents.size == @size
}

pub spec fn File.entry(self, disk: Disk) -> Entry {
  entry_of(disk.view(), @owner) else Entry { path: [], contents: [] }
}

pub fn File.find(disk: Disk, path: Str) -> File? {
  proved require is_intact(disk)
  claim (result is none) == (entry_of(disk.view(), Owner.of(disk.settings.salt, path)) is none)
  claim if result is some(found) {
    found.owner == Owner.of(disk.settings.salt, path) and found.is_on(disk)
  }

  owner = Owner.of(disk.settings.salt, path)
  File.starting_at(disk, try disk.find(owner.tag(0)))
}

// Returns every file, in no useful order.
pub fn File.all(disk: Disk) -> List<File> {
  proved require is_intact(disk)
  claim every found in result { found.is_on(disk) }
  claim result.all_distinct(found => found.owner)
  claim every owner: Owner {
    entry_of(disk.view(), owner) is none or any found in result { found.owner == owner }
  }

  proof layout.has_no_tag_twice(disk.tags(), disk.settings.block_count)
  var files = List<File>()
  for slot in 0..disk.settings.block_count {
    // The files so far are just those whose first blocks have been passed.
    invariant every found in files { disk.tags()[..slot].has(found.owner.tag(0)) }
    invariant every at in 0..slot {
      disk.tags()[at].number != 1 or any found in files { found.owner == disk.tags()[at].owner }
    }

    if disk.tag_at(slot).number == 1 { files.push(File.starting_at(disk, slot)) }
  }

  files
}

fn File.starting_at(disk: Disk, slot: Size) -> File {
  require slot < disk.settings.block_count
  proved require is_intact(disk) and disk.tags()[slot].number == 1
  claim result.owner == disk.tags()[slot].owner and result.is_on(disk)

  spec owner = disk.tags()[slot].owner
  proof record.is_stored(disk.view(), owner)
  proof record.block_in_record(disk.view(), owner, 0)
  block = disk.block(slot)
  prove block == disk.view().block_of(owner.tag(0))
  File {
    owner: disk.tag_at(slot).owner,
    size: Int(block.load_le64(0)),
    path_size: Int(block.load_le64(8)),
  }
}

pub fn File.block_count(self, settings: Settings) -> Int {
  claim result == blocks_for(settings, @end())

  blocks_needed(settings, @path_size, @size)
}

pub fn File.path(self, disk: Disk) -> Text {
  proved require @is_on(disk)
  claim result.bytes == @entry(disk).path
  claim is_path(result) and Owner.of(disk.settings.salt, result) == @owner

  proof record.is_stored(disk.view(), @owner)
  @read_record(disk, path_start, @path_size).into_text() else panic("a stored path is text")
}

pub fn File.read(self, disk: Disk, offset: Size, size: Size) -> List<u8> {
  require offset + size <= @size
  proved require @is_on(disk)
  claim result == @entry(disk).contents[offset..offset + size]

  proof record.is_stored(disk.view(), @owner)
  @read_record(disk, @contents_start() + offset, size)
}

// Each function that changes the disk needs room for what it adds. One that adds or drops blocks
// returns how many moves that took.

// Adds a file that the disk doesn't have.
pub fn create(edit disk: Disk, path: Str, contents: [u8]) -> Moves {
  spec before = (old disk).view()
  spec owner = Owner.of(before.settings.salt, path)
  spec entry = Entry { path: path.bytes, contents }
  proved require is_intact(disk) and is_path(path) and entry_of(before, owner) is none
  proved require blocks_for(disk.settings, entry.end()) <= disk.free()
  claim is_intact(disk) and sets_only(before, disk.view(), owner, entry)
  claim disk.used == old disk.used + blocks_for(disk.settings, entry.end())
  claim result <= most_moves

  file = File {
    owner: Owner.of(disk.settings.salt, path),
    path_size: path.size,
    size: contents.size,
  }

  proof record.is_stored(before, owner)
  proof record.zeros_past_last_block(before, owner, 0)
  moves = file.add_blocks(edit disk, 0, file.block_count(disk.settings))
  proof file.fits(disk)
  file.write_sizes(edit disk)
  file.write_record(edit disk, path_start, path)
  file.write_record(edit disk, file.contents_start(), contents)
  prove record.spells(record_of(disk.view(), owner), entry)
  proof record.one_file_changed(before, disk.view(), owner, entry)
  moves
}

pub fn File.remove(self, edit disk: Disk) -> Moves {
  spec before = (old disk).view()
  proved require @is_on(disk)
  claim is_intact(disk) and sets_only(before, disk.view(), @owner, none)
  claim disk.used == old disk.used - blocks_for(disk.settings, @end())
  claim result <= most_moves

  proof @fits(disk)
  moves = @drop_blocks(edit disk, 0, @block_count(disk.settings))
  proof record.one_file_changed(before, disk.view(), @owner, none)
  moves
}

// Cuts the contents short, or extends them with zeros.
pub fn File.resize(edit self, edit disk: Disk, size: Size) -> Moves {
  spec before = (old disk).view()
  spec was = (old self).entry(old disk)
  spec entry = Entry { ..was, contents: record.resized(was.contents, size) }
  spec extra_blocks =
    blocks_for(before.settings, entry.end()) - blocks_for(before.settings, was.end())
  proved require @is_on(disk) and extra_blocks <= disk.free()
  claim self == File { ..old self, size } and @is_on(disk)
  claim sets_only(before, disk.view(), @owner, entry) and disk.used == old disk.used + extra_blocks

  proof record.is_stored(before, @owner)
  proof @fits(disk)
  had = @block_count(disk.settings)
  needed = blocks_needed(disk.settings, @path_size, size)
  proof record.more_bytes_more_blocks(disk.settings, was.end(), entry.end())
  proof record.more_bytes_more_blocks(disk.settings, entry.end(), was.end())
  moves = if needed > had {
    @add_blocks(edit disk, had, needed)
  } else {
    @drop_blocks(edit disk, needed, had)
  }

  // What's cut from the new last block would otherwise stay behind in its padding.
  is_cut = size < @size
  @size = size
  proof @fits(disk)
  if is_cut { @erase_padding(edit disk) }
  prove every at in path_start..record.capacity(disk.settings) {
    record_of(disk.view(), @owner)[at]
      == if at < entry.end() { record_of(before, @owner)[at] } else { 0 }
  }

  @write_sizes(edit disk)
  prove record.spells(record_of(disk.view(), @owner), entry)
  proof record.one_file_changed(before, disk.view(), @owner, entry)
  moves
}

// Replaces some of the contents, which moves nothing.
pub fn File.write(self, edit disk: Disk, offset: Size, bytes: [u8]) {
  require offset + bytes.size <= @size
  spec before = (old disk).view()
  spec was = @entry(old disk)
  spec entry = Entry { ..was, contents: record.overwritten(was.contents, offset, bytes) }
  proved require @is_on(disk)
  claim @is_on(disk)
    and sets_only(before, disk.view(), @owner, entry)
    and disk.used == old disk.used

  proof record.is_stored(before, @owner)
  @write_record(edit disk, @contents_start() + offset, bytes)
  proof record.one_file_changed(before, disk.view(), @owner, entry)
}

fn File.contents_start(self) -> Int { path_start + @path_size }

pub spec fn File.end(self) -> Int { path_start + @path_size + @size }

// Whether the disk has just the blocks that this file needs, whatever is in them so far.
spec fn File.has_its_blocks(self, disk: Disk) -> Bool {
  disk.is_sound() and has_blocks(disk.view(), @owner, blocks_for(disk.settings, @end()))
}

proof fn File.fits(self, disk: Disk) {
  require @has_its_blocks(disk)
  claim blocks_for(disk.settings, @end()) <= disk.used <= disk.settings.block_count
  claim @end() <= record.capacity(disk.settings)

  record.blocks_fit(disk.view(), @owner, blocks_for(disk.settings, @end()))
}

// Whether the change was only to the bytes in this file's blocks, which now make up this record.
spec fn File.is_rewritten(self, before: Disk, after: Disk, bytes: [u8]) -> Bool {
  @has_its_blocks(after)
    and after.used == before.used
    and spares_others(before.view(), after.view(), @owner)
    and record_of(after.view(), @owner) == bytes
}

fn File.add_blocks(self, edit disk: Disk, from: Size, to: Size) -> Moves {
  spec before = (old disk).view()
  proved require disk.is_sound() and has_blocks(before, @owner, from)
  proved require from <= to and to - from <= disk.free()
  claim disk.is_sound() and disk.used == old disk.used + to - from and result <= most_moves
  claim has_blocks(disk.view(), @owner, to) and spares_others(before, disk.view(), @owner)
  claim record_of(disk.view(), @owner) == record_of(before, @owner)

  var moves = 0
  for index in from..to {
    // A new block holds zeros, which is also how a missing one reads.
    invariant every tag: Tag { disk.view().block_of(tag) == before.block_of(tag) }
    invariant has_blocks(disk.view(), @owner, index) and spares_others(before, disk.view(), @owner)
    invariant 0 <= moves <= (index - from) * (most_blocks - 1)

    moves += disk.insert(@owner.tag(index)).moves
  }

  proof record.same_blocks_same_record(before, disk.view(), @owner)
  moves
}

fn File.drop_blocks(self, edit disk: Disk, from: Size, to: Size) -> Moves {
  spec before = (old disk).view()
  proved require disk.is_sound() and has_blocks(before, @owner, to) and from <= to <= disk.used
  claim disk.is_sound() and disk.used == old disk.used - (to - from) and result <= most_moves
  claim has_blocks(disk.view(), @owner, from) and spares_others(before, disk.view(), @owner)
  claim every at in 0..record.capacity(disk.settings) {
    record_of(disk.view(), @owner)[at]
      == if at < from * disk.settings.block_size { record_of(before, @owner)[at] } else { 0 }
  }

  var moves = 0
  for index in from..to {
    invariant every tag: Tag {
      if tag.owner == @owner and from < tag.number <= index {
        not disk.view().has(tag)
      } else {
        disk.view().has(tag) == before.has(tag)
          and disk.view().block_of(tag) == before.block_of(tag)
      }
    }

    invariant 0 <= moves <= (index - from) * (most_blocks - 1)

    moves += disk.remove(@slot_of(disk, index))
  }

  proof record.rest_of_record(before, disk.view(), @owner, from, to)
  proof record.zeros_past_last_block(disk.view(), @owner, from)
  moves
}

fn File.erase_padding(self, edit disk: Disk) {
  spec before = (old disk).view()
  spec was = record_of(before, @owner)
  proved require @has_its_blocks(disk) and @end() <= was.size
  claim @is_rewritten(old disk, disk, was[..@end()] + zeros(was.size - @end()))

  last = @block_count(disk.settings) - 1
  slot = @slot_of(disk, last)
  disk.erase_from(slot, @contents_start() + @size - last * disk.settings.block_size)
  proof record.one_block_changed(before, disk.view(), @owner, last, slot)
  proof record.zeros_past_last_block(before, @owner, last + 1)
}

fn File.write_sizes(self, edit disk: Disk) {
  spec was = record_of((old disk).view(), @owner)
  proved require @has_its_blocks(disk)
  claim @is_rewritten(
    old disk,
    disk,
    record_of(disk.view(), @owner)[..path_start] + was[path_start..],
  )
  claim record_of(disk.view(), @owner).load_le64(0) == @size
  claim record_of(disk.view(), @owner).load_le64(8) == @path_size

  proof @fits(disk)
  var sizes = [u8(0); path_start]
  sizes[..].store_le64(0, u64(@size))
  sizes[..].store_le64(8, u64(@path_size))
  @write_record(edit disk, 0, sizes)
}

fn File.read_record(self, disk: Disk, start: Size, size: Size) -> List<u8> {
  spec whole = record_of(disk.view(), @owner)
  proved require @has_its_blocks(disk) and start + size <= @end() <= whole.size
  claim result == whole[start..start + size]

  block_size = disk.settings.block_size
  var bytes = List<u8>(), index = start / block_size, skip = start % block_size
  bytes.reserve_exact(size)
  while bytes.size < size {
    // What's been read so far is the start of what was asked for.
    invariant bytes.size <= size and bytes == whole[start..start + bytes.size]
    invariant 0 <= index and 0 <= skip < block_size
    invariant bytes.size == size or index * block_size + skip == start + bytes.size
    decreases size - bytes.size

    proof record.block_in_record(disk.view(), @owner, index)
    bytes.extend(disk.block(@slot_of(disk, index))[skip..].first_items(size - bytes.size))
    index += 1
    skip = 0
  }

  bytes
}

fn File.write_record(self, edit disk: Disk, start: Size, bytes: [u8]) {
  spec was = record_of((old disk).view(), @owner)
  proved require @has_its_blocks(disk) and start + bytes.size <= @end() <= was.size
  claim @is_rewritten(old disk, disk, record.overwritten(was, start, bytes))

  proof @fits(disk)
  block_size = disk.settings.block_size
  var done = 0, index = start / block_size, skip = start % block_size
  while done < bytes.size {
    invariant 0 <= done <= bytes.size and 0 <= index and 0 <= skip < block_size
    invariant done == bytes.size or index * block_size + skip == start + done
    invariant @is_rewritten(old disk, disk, record.overwritten(was, start, bytes[..done]))
    decreases bytes.size - done

    spec before = disk.view()
    prove index < blocks_for(disk.settings, @end())
    piece = bytes[done..].first_items(block_size - skip)
    slot = @slot_of(disk, index)
    disk.write(slot, skip, piece)
    proof record.one_block_changed(before, disk.view(), @owner, index, slot)
    done += piece.size
    index += 1
    skip = 0
  }
}

fn File.slot_of(self, disk: Disk, index: Size) -> Size {
  proved require disk.is_sound() and disk.view().has(@owner.tag(index))
  claim never panics
  claim result < disk.settings.block_count and disk.tags()[result] == @owner.tag(index)
  claim disk.view().blocks()[result] == disk.view().block_of(@owner.tag(index))

  disk.find(@owner.tag(index)) else panic("a file has every block up to its size")
}
