// A file system whose image depends only on its settings and on the paths and contents that it has
// now. The image can't show when a file arrived, or what was deleted.
//
// Each call that changes a volume returns how many times it had to move a block to another slot.
// That number isn't kept anywhere. A call that fails changes nothing.

pub module

import ./core/disk { Disk }
import ./core/file { File }
import ./core/settings

pub type BlockSize = settings.BlockSize

pub type BlockCount = settings.BlockCount

pub type Settings = settings.Settings

// No problem holds a path, so that logging one can't record who wrote, and when.
pub type Problem =
  | bad_path
  | missing
  | already_exists
  | full(Int)  // It holds how many more free blocks the call needed.

Problem is Shown {
  fn text(self) -> Text {
    match self {
      :bad_path => "a path has to be names joined by single slashes, with no NUL, \".\" or \"..\""
      :missing => "no file has that path"
      :already_exists => "a file already has that path"
      :full(blocks) => "the volume is {blocks.with_noun("block", "blocks")} short"
    }
  }
}

pub type Volume { disk: Disk }

// Returns an empty volume. Its whole image is allocated now.
pub fn Volume.new(take settings: Settings) -> Volume { Volume { disk: Disk.new(settings) } }

pub fn Volume.settings(self) -> Settings { @disk.settings }

// The bytes to store or to hand over. They aren't encrypted.
pub fn Volume.image(self) -> [u8] { @disk.image }

pub fn Volume.free_blocks(self) -> Size { @disk.free() }

pub fn Volume.has(self, path: Str) -> Bool { File.find(@disk, path) is not none }

pub fn Volume.size(self, path: Str) -> Size fails Problem { @existing(path).size }

// Returns the paths that start with the prefix, such as "tips/", sorted by their bytes. It reads
// every slot's tag and every file's path.
pub fn Volume.paths(self, prefix: Str = "") -> List<Text> {
  File.all(@disk)
    .map(found => found.path(@disk))
    .into_filtered(path => path.starts_with(prefix))
    .sorted()
}

pub fn Volume.read(self, path: Str) -> List<u8> fails Problem {
  found = @existing(path)
  found.read(@disk, 0, found.size)
}

// Adds a file, unless one already has that path.
pub fn Volume.create(edit self, path: Str, contents: [u8]) -> ignorable Size fails Problem {
  if @lookup(path) is not none { fail :already_exists }
  @need_room(file.blocks_needed(@disk.settings, path.size, contents.size))
  file.create(edit @disk, path, contents)
}

pub fn Volume.remove(edit self, path: Str) -> ignorable Size fails Problem {
  @existing(path).remove(edit @disk)
}

fn Volume.lookup(self, path: Str) -> File? fails Problem {
  if not file.is_path(path) { fail :bad_path }
  File.find(@disk, path)
}

fn Volume.existing(self, path: Str) -> File fails Problem { @lookup(path) else fail :missing }

fn Volume.need_room(self, more_blocks: Int) fails Problem {
  if more_blocks > @disk.free() { fail :full(more_blocks - @disk.free()) }
}
