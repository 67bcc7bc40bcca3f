// How a file is kept in blocks.
//
// A file's record is the size of its contents and the size of its path, in 8 bytes each, then the
// path, and then the contents. The record is cut into blocks, and the last is padded with zeros.
// There's no directory or free list, since either would have an order.
import ./disk { Disk }
import ./settings { Settings }
import ./tag { Owner }

// The smallest block has room for both sizes.
pub const path_start = 16

pub data File { owner: Owner, path_size: Size, size: Size }

// A file's size is an Int here, since one that a caller asks for may be larger than any list.
pub fn blocks_needed(settings: Settings, path_size: Size, size: Int) -> Int {
  (path_start + path_size + size).ceil_div(settings.block_size)
}

// Whether a path is names joined by single slashes. No file can then be spelled in two ways, and a
// program that exports a volume can't be led outside its folder by "..".
pub fn is_path(path: Str) -> Bool {
  not path.has(0) and path.split('/').all(name => name != "" and name != "." and name != "..")
}

pub fn File.find(disk: Disk, path: Str) -> File? {
  owner = Owner.of(disk.settings.salt, path)
  File.starting_at(disk, try disk.find(owner.tag(0)))
}

// Returns every file, in no useful order.
pub fn File.all(disk: Disk) -> List<File> {
  var files = List<File>()
  for slot in 0..disk.settings.block_count {
    if disk.tag_at(slot).number == 1 { files.push(File.starting_at(disk, slot)) }
  }

  files
}

fn File.starting_at(disk: Disk, slot: Size) -> File {
  block = disk.block(slot)
  File {
    owner: disk.tag_at(slot).owner,
    size: Int(block.load_le64(0)),
    path_size: Int(block.load_le64(8)),
  }
}

pub fn File.block_count(self, settings: Settings) -> Int {
  blocks_needed(settings, @path_size, @size)
}

pub fn File.path(self, disk: Disk) -> Text {
  @read_record(disk, path_start, @path_size).into_text() else panic("a stored path is text")
}

pub fn File.read(self, disk: Disk, offset: Size, size: Size) -> List<u8> {
  require offset + size <= @size

  @read_record(disk, @contents_start() + offset, size)
}

// Each function that changes the disk needs room for what it adds. One that adds or drops blocks
// returns how many moves that took.

// Adds a file that the disk doesn't have.
pub fn create(edit disk: Disk, path: Str, contents: [u8]) -> Size {
  file = File {
    owner: Owner.of(disk.settings.salt, path),
    path_size: path.size,
    size: contents.size,
  }

  moves = file.add_blocks(edit disk, 0, file.block_count(disk.settings))
  file.write_sizes(edit disk)
  file.write_record(edit disk, path_start, path)
  file.write(edit disk, 0, contents)
  moves
}

pub fn File.remove(self, edit disk: Disk) -> Size {
  @drop_blocks(edit disk, 0, @block_count(disk.settings))
}

// Cuts the contents short, or extends them with zeros.
pub fn File.resize(edit self, edit disk: Disk, size: Size) -> Size {
  had = @block_count(disk.settings)
  needed = blocks_needed(disk.settings, @path_size, size)
  moves = if needed > had {
    @add_blocks(edit disk, had, needed)
  } else {
    @drop_blocks(edit disk, needed, had)
  }

  // What's cut from the new last block would otherwise stay behind in its padding.
  if size < @size {
    kept = @contents_start() + size - (needed - 1) * disk.settings.block_size
    disk.erase_from(@slot_of(disk, needed - 1), kept)
  }

  @size = size
  @write_sizes(edit disk)
  moves
}

// Replaces some of the contents, which moves nothing.
pub fn File.write(self, edit disk: Disk, offset: Size, bytes: [u8]) {
  require offset + bytes.size <= @size

  @write_record(edit disk, @contents_start() + offset, bytes)
}

fn File.contents_start(self) -> Size { path_start + @path_size }

fn File.add_blocks(self, edit disk: Disk, from: Size, to: Size) -> Size {
  var moves = 0
  for index in from..to { moves += disk.insert(@owner.tag(index)).moves }
  moves
}

fn File.drop_blocks(self, edit disk: Disk, from: Size, to: Size) -> Size {
  var moves = 0
  for index in from..to { moves += disk.remove(@slot_of(disk, index)) }
  moves
}

fn File.write_sizes(self, edit disk: Disk) {
  var sizes = [u8(0); path_start]
  sizes[..].store_le64(0, u64(@size))
  sizes[..].store_le64(8, u64(@path_size))
  @write_record(edit disk, 0, sizes)
}

fn File.read_record(self, disk: Disk, start: Size, size: Size) -> List<u8> {
  block_size = disk.settings.block_size
  var bytes = List<u8>(), index = start / block_size, skip = start % block_size
  bytes.reserve_exact(size)
  while bytes.size < size {
    bytes.extend(disk.block(@slot_of(disk, index))[skip..].first_items(size - bytes.size))
    index += 1
    skip = 0
  }

  bytes
}

fn File.write_record(self, edit disk: Disk, start: Size, bytes: [u8]) {
  block_size = disk.settings.block_size
  var done = 0, index = start / block_size, skip = start % block_size
  while done < bytes.size {
    piece = bytes[done..].first_items(block_size - skip)
    disk.write(@slot_of(disk, index), skip, piece)
    done += piece.size
    index += 1
    skip = 0
  }
}

fn File.slot_of(self, disk: Disk, index: Size) -> Size {
  disk.find(@owner.tag(index)) else panic("a file has every block up to its size")
}
