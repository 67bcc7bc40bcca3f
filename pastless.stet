// A file system whose image depends only on its settings and on the paths and contents that it has
// now. The image can't show when a file arrived, or what was deleted.
//
// Each call that changes a file returns how many times it had to move a block to another slot.
// That number isn't kept anywhere. A call that fails changes nothing.

pub module

// Images and paths may come from anywhere.
must not panic
must terminate
must be proved

import ./core/baseline { Baseline }
import ./core/checker
import ./core/disk { Disk }
import ./core/file { File }
import ./core/growth
import ./core/hashes { Hashes, hash_at }
import ./core/image { Image }
import ./core/record { Entry, entry_of, overwritten, resized }
import ./core/settings
import ./core/stored_image
import ./core/tag { Owner }
import ./core/update

pub type BlockSize = settings.BlockSize

pub type BlockCount = settings.BlockCount

pub type Settings = settings.Settings
pub type Damage = checker.Damage
pub type Moves = file.Moves
pub type Update = update.Update
pub type Page = update.Page
pub type DamagedUpdate = update.DamagedUpdate
pub type WrongImage = update.WrongImage
pub type Mismatch = stored_image.Mismatch

// No problem holds a path, so that logging one can't record who wrote, and when.
pub type Problem =
  | bad_path
  | missing
  | already_exists
  | full(Int)  // It holds how many more free blocks the call needed.

Problem is Shown {
  fn text(self) -> Text {
    match self {
      :bad_path => "a path has to be names joined by single slashes, with no NUL, \".\" or \"..\""
      :missing => "no file has that path"
      :already_exists => "a file already has that path"
      :full(blocks) => "the volume is {blocks.with_noun("block", "blocks")} short"
    }
  }
}

// `grow` was asked for fewer blocks than the volume has.
pub data CannotShrink {}

CannotShrink is Shown {
  fn text(self) -> Text { "the volume already has more blocks than that" }
}

pub type Volume { disk: Disk, baseline: Baseline }
  // Its image is the header and whole files in the one allowed layout, and every other byte is
  // zero.
  claim file.is_intact(@disk)
  claim every pub method {
    if fails { identical(self, old self) }
  }

  claim @baseline.suits(@disk)
  claim every pub method except [take_update, show_stored] {
    @baseline_view() == (old self).baseline_view()
  }

// Returns an empty volume. Its whole image is allocated now.
pub fn Volume.new(settings: Settings) -> Volume {
  claim result.settings() == settings and result.free_blocks() == settings.block_count
  claim every owner: Owner { result.file_of(owner) is none }
  claim result.baseline_view().bytes == result.image()

  Volume.on(Disk.new(settings))
}

// Returns the volume that has this image, if the image passes `check`.
pub fn Volume.open(take image: List<u8>) -> Volume fails Damage {
  claim if succeeds {
    result.image() == old image and result.baseline_view().bytes == old image
  }

  Volume.on(checker.open(image))
}

// Returns the volume that an update was taken from, given an image that differs from that volume's
// only in the update's pages, and may be cut short where it has only those left. The caller still
// has to write those pages to its stored image, since no later update has them.
pub fn Volume.recover(take image: List<u8>, latest: Update) -> Volume fails WrongImage {
  spec outcome = update.applied(latest, old image)
  claim succeeds
    == (update.completes(latest, old image.size)
      and update.is_named_by(latest, outcome)
      and checker.is_right(outcome))
  claim if succeeds {
    result.disk.view() == outcome and result.baseline_view().bytes == outcome.bytes
  }

  hashes = update.apply(latest, edit image) else fail WrongImage {}

  // Only a forged update can get this far and be refused.
  disk = checker.open(image) catch _ { fail WrongImage {} }
  if disk.settings != hashes.settings { fail WrongImage {} }
  Volume { disk, baseline: Baseline.new(hashes) }
}

// Rebuilds the volume's files in a fresh image, and fails unless that's the same byte for byte.
// There are no checksums, so a changed byte in a file's contents just makes it another file.
pub fn Volume.check(self) fails Damage {
  claim succeeds == checker.is_right(@disk.view())

  checker.compare_with_rebuild(@disk)
}

pub fn Volume.settings(self) -> Settings { @disk.settings }

// The bytes to store or to hand over. They aren't encrypted.
pub fn Volume.image(self) -> [u8] { @disk.image }

// Returns the pages of the image that differ from when the last update was taken, or else from when
// the volume was made, opened or recovered. If it has been shown an image since, they're the pages
// that differ from that one. Any page past the earlier image's end differs.
pub fn Volume.take_update(edit self) -> Update {
  spec before = (old self).baseline_view()
  spec now = (old self).view()
  claim @disk.view() == now and @baseline_view() == now and update.is_from(result, now)
  claim every page in 0..now.page_count() {
    update.has_page(result.pages(), page * now.settings.block_size)
      == (page >= before.page_count() or hash_at(now, page) != hash_at(before, page))
  }

  changed = @baseline.catch_up(edit @disk)
  update.of_pages(@disk.image, @baseline.hashes, changed)
}

// Shows the volume the image that's stored, so that its next update has just the pages that differ
// from that image or lie past its end. The image needn't pass `check`. Only its hashes are kept.
pub fn Volume.show_stored(edit self, image: [u8]) fails Mismatch {
  claim succeeds == stored_image.matches(image, @settings())
  claim @view() == (old self).view() and @free_blocks() == (old self).free_blocks()
  claim if succeeds {
    @baseline_view().bytes == image and @baseline_view().settings.salt == @settings().salt
  }

  stored = stored_image.settings_of(image, @disk.settings)
  @baseline.reset_to(stored, image, edit @disk)
}

// Gives the volume this many blocks in all. It rebuilds the whole image, and holds both the old and
// the new one meanwhile. The next update has all the pages that this changed or added.
pub fn Volume.grow(edit self, block_count: BlockCount) fails CannotShrink {
  spec was = old self
  spec added = block_count - was.settings().block_count
  claim succeeds == (added >= 0)
  claim if added == 0 { identical(self, was) }
  claim if succeeds {
    @settings() == Settings { ..was.settings(), block_count }
      and @free_blocks() == was.free_blocks() + added
  }

  claim every owner: Owner { @file_of(owner) == was.file_of(owner) }

  if block_count < @disk.settings.block_count { fail CannotShrink {} }
  if block_count > @disk.settings.block_count { @disk = growth.grown(@disk, block_count) }
}

pub fn Volume.free_blocks(self) -> Size { @disk.free() }

pub fn Volume.has(self, path: Str) -> Bool {
  claim result == (@file_at(path) is not none)

  File.find(@disk, path) is not none
}

pub fn Volume.size(self, path: Str) -> Size fails Problem {
  claim succeeds == @is_file(path)
  claim if succeeds { result == @contents(path).size }

  @existing(path).size
}

// Returns the paths that start with the prefix, such as "tips/", sorted by their bytes. It reads
// every slot's tag and every file's path.
pub fn Volume.paths(self, prefix: Str = "") -> List<Text> {
  claim result.is_sorted() and result.all_distinct(path => path)
  claim every path in result { path.starts_with(prefix) and @is_file(path) }
  claim every path in result { @file_at(path) is some(entry) and entry.path == path.bytes }
  claim every owner: Owner {
    if @file_of(owner) is some(entry) and prefix.bytes.is_prefix_of(entry.path) {
      any path in result { @owner_of(path) == owner }
    }
  }

  File.all(@disk)
    .map(found => found.path(@disk))
    .into_filtered(path => path.starts_with(prefix))
    .sorted()
}

pub fn Volume.read(self, path: Str) -> List<u8> fails Problem {
  claim succeeds == @is_file(path)
  claim if succeeds { result == @contents(path) }

  found = @existing(path)
  found.read(@disk, 0, found.size)
}

// Returns up to `size` bytes from an offset. There are fewer only if the file ends first.
pub fn Volume.read_at(self, path: Str, offset: Size, size: Size) -> List<u8> fails Problem {
  spec whole = @contents(path)
  claim succeeds == @is_file(path)
  claim if succeeds {
    result == whole[min(offset, whole.size)..min(offset + size, whole.size)]
  }

  found = @existing(path)
  if offset >= found.size { [] } else { found.read(@disk, offset, min(size, found.size - offset)) }
}

// Adds a file, unless one already has that path.
pub fn Volume.create(edit self, path: Str, contents: [u8]) -> ignorable Moves fails Problem {
  spec was = old self
  claim succeeds
    == (file.is_path(path) and not was.is_file(path) and was.has_room(path, contents.size))
  claim if succeeds { @is_with_file(was, path, contents) }

  if @lookup(path) is not none { fail :already_exists }
  @need_room(file.blocks_needed(@disk.settings, path.size, contents.size))
  file.create(edit @disk, path, contents)
}

// Adds a file, or replaces all the contents of the one that has that path.
pub fn Volume.write(edit self, path: Str, contents: [u8]) -> ignorable Moves fails Problem {
  claim succeeds == (file.is_path(path) and (old self).has_room(path, contents.size))
  claim if succeeds { @is_with_file(old self, path, contents) }

  found = @lookup(path) else return @create(path, contents)
  @resize_and_write(found, contents.size, 0, contents)
}

// Writes at an offset in a file. If that's past its end, the gap is filled with zeros, which take
// room like any other bytes. Writing no bytes does nothing.
pub fn Volume.write_at(edit self, path: Str, offset: Size, bytes: [u8]) -> ignorable Moves
    fails Problem {
  spec was = (old self).contents(path)
  spec now = if bytes.is_empty() { was } else { overwritten(was, offset, bytes) }
  claim succeeds == ((old self).is_file(path) and (old self).has_room(path, now.size))
  claim if succeeds { @is_with_file(old self, path, now) }

  found = @existing(path)
  if bytes.is_empty() { return 0 }
  @resize_and_write(found, max(found.size, offset + bytes.size), offset, bytes)
}

pub fn Volume.append(edit self, path: Str, bytes: [u8]) -> ignorable Moves fails Problem {
  spec now = (old self).contents(path) + bytes
  claim succeeds == ((old self).is_file(path) and (old self).has_room(path, now.size))
  claim if succeeds { @is_with_file(old self, path, now) }

  found = @existing(path)
  @resize_and_write(found, found.size + bytes.size, found.size, bytes)
}

// Cuts a file short, or extends it with zeros.
pub fn Volume.resize(edit self, path: Str, size: Size) -> ignorable Moves fails Problem {
  claim succeeds == ((old self).is_file(path) and (old self).has_room(path, size))
  claim if succeeds {
    @is_with_file(old self, path, resized((old self).contents(path), size))
  }

  @resize_and_write(@existing(path), size, 0, [])
}

// Gives a file a path that no file has. Positions come from the path, so this rewrites all the
// file's blocks, and counts each as a move. It holds a copy of the contents meanwhile.
pub fn Volume.rename(edit self, from: Str, to: Str) -> ignorable Moves fails Problem {
  spec was = old self
  spec moved = Entry { path: to.bytes, contents: was.contents(from) }
  spec extra_blocks = record.blocks_for(was.settings(), moved.end()) - was.blocks_at(from)
  claim succeeds
    == (was.is_file(from)
      and file.is_path(to)
      and not was.is_file(to)
      and extra_blocks <= was.free_blocks())
  claim if succeeds {
    @settings() == was.settings()
      and @free_blocks() == was.free_blocks() - extra_blocks
      and @file_at(from) is none
      and @file_at(to) == moved
      and every other: Owner {
        other == was.owner_of(from)
          or other == was.owner_of(to)
          or @file_of(other) == was.file_of(other)
      }
  }

  found = @existing(from)
  if @lookup(to) is not none { fail :already_exists }
  needed = file.blocks_needed(@disk.settings, to.size, found.size)
  @need_room(needed - found.block_count(@disk.settings))

  contents = found.read(@disk, 0, found.size)
  shifted_back = found.remove(edit @disk)
  needed + shifted_back + file.create(edit @disk, to, contents)
}

pub fn Volume.remove(edit self, path: Str) -> ignorable Moves fails Problem {
  claim succeeds == (old self).is_file(path)
  claim if succeeds { @is_changed_from(old self, path, none) }

  @existing(path).remove(edit @disk)
}

fn Volume.on(take disk: Disk) -> Volume {
  proved require file.is_intact(disk) and disk.marked_against == disk.image
  claim identical(result.disk, old disk)

  baseline = Baseline.new(Hashes.of(disk.settings, disk.image))
  Volume { disk, baseline }
}

fn Volume.lookup(self, path: Str) -> File? fails Problem {
  if not file.is_path(path) { fail :bad_path }
  File.find(@disk, path)
}

fn Volume.existing(self, path: Str) -> File fails Problem { @lookup(path) else fail :missing }

fn Volume.resize_and_write(edit self, found: File, size: Int, offset: Size, bytes: [u8]) -> Moves
    fails Problem {
  spec before = (old self).disk
  spec was = found.entry(before)
  spec entry = Entry { ..was, contents: overwritten(resized(was.contents, size), offset, bytes) }
  spec extra_blocks =
    record.blocks_for(before.settings, entry.end()) - record.blocks_for(before.settings, was.end())
  proved require found.is_on(@disk) and offset + bytes.size <= size <= 1 << 57
  claim succeeds == (extra_blocks <= before.free())
  claim if succeeds {
    record.sets_only(before.view(), @disk.view(), found.owner, entry)
      and @disk.used == before.used + extra_blocks
  } else {
    identical(self, old self)
  }

  needed = file.blocks_needed(@disk.settings, found.path_size, size)
  @need_room(needed - found.block_count(@disk.settings))

  var changed = found
  moves = changed.resize(edit @disk, size)
  changed.write(edit @disk, offset, bytes)
  moves
}

fn Volume.need_room(self, more_blocks: Int) fails Problem {
  if more_blocks > @disk.free() { fail :full(more_blocks - @disk.free()) }
}

// The claims above are written in these terms, which are never compiled. A file is known by its
// owner, which is the hash of its path.

// The image that the next update is measured from.
internal spec fn Volume.baseline_view(self) -> Image { @baseline.view() }

internal spec fn Volume.view(self) -> Image { @disk.view() }

internal spec fn Volume.owner_of(self, path: Str) -> Owner { Owner.of(@disk.settings.salt, path) }

internal spec fn Volume.file_of(self, owner: Owner) -> Entry? { entry_of(@disk.view(), owner) }

internal spec fn Volume.file_at(self, path: Str) -> Entry? { @file_of(@owner_of(path)) }

internal spec fn Volume.is_file(self, path: Str) -> Bool {
  file.is_path(path) and @file_at(path) is not none
}

spec fn Volume.contents(self, path: Str) -> [u8] { @file_at(path)?.contents else [] }

spec fn Volume.stored_path(self, path: Str) -> [u8] { @file_at(path)?.path else path.bytes }

spec fn Volume.blocks_at(self, path: Str) -> Int {
  entry = @file_at(path) else return 0
  record.blocks_for(@disk.settings, entry.end())
}

// Whether the free blocks and its own are enough for the file to have this size.
spec fn Volume.has_room(self, path: Str, size: Int) -> Bool {
  end = file.path_start + @stored_path(path).size + size
  record.blocks_for(@disk.settings, end) <= @disk.free() + @blocks_at(path)
}

// Whether this is the other volume with just one file changed, and with no block gone astray.
spec fn Volume.is_changed_from(self, was: Volume, path: Str, stored: Entry?) -> Bool {
  record.sets_only(was.disk.view(), @disk.view(), was.owner_of(path), stored)
    and @disk.free() + @blocks_at(path) == was.disk.free() + was.blocks_at(path)
}

spec fn Volume.is_with_file(self, was: Volume, path: Str, contents: [u8]) -> Bool {
  @is_changed_from(was, path, Entry { path: was.stored_path(path), contents })
}

internal proof fn Volume.is_fixed_by_its_files(self, other: Volume) {
  require @settings() == other.settings()
  require every owner: Owner { @file_of(owner) == other.file_of(owner) }
  claim @image() == other.image()

  record.same_files_same_bytes(@disk.view(), other.disk.view())
}
