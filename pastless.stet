// A file system whose image depends only on its settings and on the paths and contents that it has
// now. The image can't show when a file arrived, or what was deleted.
//
// Each call that changes a volume returns how many times it had to move a block to another slot.
// That number isn't kept anywhere. A call that fails changes nothing.

pub module

import ./core/checker
import ./core/disk { Disk }
import ./core/file { File }
import ./core/settings

pub type BlockSize = settings.BlockSize

pub type BlockCount = settings.BlockCount

pub type Settings = settings.Settings
pub type Damage = checker.Damage

// No problem holds a path, so that logging one can't record who wrote, and when.
pub type Problem =
  | bad_path
  | missing
  | already_exists
  | full(Int)  // It holds how many more free blocks the call needed.

Problem is Shown {
  fn text(self) -> Text {
    match self {
      :bad_path => "a path has to be names joined by single slashes, with no NUL, \".\" or \"..\""
      :missing => "no file has that path"
      :already_exists => "a file already has that path"
      :full(blocks) => "the volume is {blocks.with_noun("block", "blocks")} short"
    }
  }
}

pub type Volume { disk: Disk }
  claim every pub method {
    if fails { identical(self, old self) }
  }

// Returns an empty volume. Its whole image is allocated now.
pub fn Volume.new(settings: Settings) -> Volume { Volume { disk: Disk.new(settings) } }

// Returns the volume that has this image, if the image passes `check`.
pub fn Volume.open(take image: List<u8>) -> Volume fails Damage {
  Volume { disk: checker.open(image) }
}

// Rebuilds the volume's files in a fresh image, and fails unless that's the same byte for byte.
// There are no checksums, so a changed byte in a file's contents just makes it another file.
pub fn Volume.check(self) fails Damage { checker.compare_with_rebuild(@disk) }

pub fn Volume.settings(self) -> Settings { @disk.settings }

// The bytes to store or to hand over. They aren't encrypted.
pub fn Volume.image(self) -> [u8] { @disk.image }

pub fn Volume.free_blocks(self) -> Size { @disk.free() }

pub fn Volume.has(self, path: Str) -> Bool { File.find(@disk, path) is not none }

pub fn Volume.size(self, path: Str) -> Size fails Problem { @existing(path).size }

// Returns the paths that start with the prefix, such as "tips/", sorted by their bytes. It reads
// every slot's tag and every file's path.
pub fn Volume.paths(self, prefix: Str = "") -> List<Text> {
  File.all(@disk)
    .map(found => found.path(@disk))
    .into_filtered(path => path.starts_with(prefix))
    .sorted()
}

pub fn Volume.read(self, path: Str) -> List<u8> fails Problem {
  found = @existing(path)
  found.read(@disk, 0, found.size)
}

// Returns up to `size` bytes from an offset. There are fewer only if the file ends first.
pub fn Volume.read_at(self, path: Str, offset: Size, size: Size) -> List<u8> fails Problem {
  found = @existing(path)
  if offset >= found.size { [] } else { found.read(@disk, offset, min(size, found.size - offset)) }
}

// Adds a file, unless one already has that path.
pub fn Volume.create(edit self, path: Str, contents: [u8]) -> ignorable Size fails Problem {
  if @lookup(path) is not none { fail :already_exists }
  @need_room(file.blocks_needed(@disk.settings, path.size, contents.size))
  file.create(edit @disk, path, contents)
}

// Adds a file, or replaces all the contents of the one that has that path.
pub fn Volume.write(edit self, path: Str, contents: [u8]) -> ignorable Size fails Problem {
  found = @lookup(path) else return @create(path, contents)
  @resize_and_write(found, contents.size, 0, contents)
}

// Writes at an offset in a file. If that's past its end, the gap is filled with zeros, which take
// room like any other bytes. Writing no bytes does nothing.
pub fn Volume.write_at(edit self, path: Str, offset: Size, bytes: [u8]) -> ignorable Size
    fails Problem {
  found = @existing(path)
  if bytes.is_empty() { return 0 }
  @resize_and_write(found, max(found.size, offset + bytes.size), offset, bytes)
}

pub fn Volume.append(edit self, path: Str, bytes: [u8]) -> ignorable Size fails Problem {
  found = @existing(path)
  @resize_and_write(found, found.size + bytes.size, found.size, bytes)
}

// Cuts a file short, or extends it with zeros.
pub fn Volume.resize(edit self, path: Str, size: Size) -> ignorable Size fails Problem {
  @resize_and_write(@existing(path), size, 0, [])
}

// Gives a file a path that no file has. Positions come from the path, so this rewrites all the
// file's blocks, and counts each as a move. It holds a copy of the contents meanwhile.
pub fn Volume.rename(edit self, from: Str, to: Str) -> ignorable Size fails Problem {
  found = @existing(from)
  if @lookup(to) is not none { fail :already_exists }
  needed = file.blocks_needed(@disk.settings, to.size, found.size)
  @need_room(needed - found.block_count(@disk.settings))

  contents = found.read(@disk, 0, found.size)
  shifted_back = found.remove(edit @disk)
  needed + shifted_back + file.create(edit @disk, to, contents)
}

pub fn Volume.remove(edit self, path: Str) -> ignorable Size fails Problem {
  @existing(path).remove(edit @disk)
}

fn Volume.lookup(self, path: Str) -> File? fails Problem {
  if not file.is_path(path) { fail :bad_path }
  File.find(@disk, path)
}

fn Volume.existing(self, path: Str) -> File fails Problem { @lookup(path) else fail :missing }

fn Volume.resize_and_write(edit self, found: File, size: Int, offset: Size, bytes: [u8]) -> Size
    fails Problem {
  needed = file.blocks_needed(@disk.settings, found.path_size, size)
  @need_room(needed - found.block_count(@disk.settings))

  var changed = found
  moves = changed.resize(edit @disk, size)
  changed.write(edit @disk, offset, bytes)
  moves
}

fn Volume.need_room(self, more_blocks: Int) fails Problem {
  if more_blocks > @disk.free() { fail :full(more_blocks - @disk.free()) }
}
