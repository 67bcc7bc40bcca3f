// What the tests of updates, recovery, growing and showing share. Unlike plain.tests, this calls
// the package.
import pastless { Page, Settings, Update, Volume }
import ./plain

// With 8 blocks, both of these files want slot 6, and `h` wins it.
pub const just_a: List<(Text, Text)> = [("a", "one")]
pub const a_and_h: List<(Text, Text)> = [("a", "one"), ("h", "two")]

// Its blocks have 64 bytes, so 8 of them follow five pages of header and tags. No update has been
// taken, so the first will have these files.
pub fn new_volume(block_count: Int, files: [(Text, Text)] = []) -> Volume {
  var volume = Volume.new(Settings { block_count, block_size: 64 })
  for (path, contents) in files { volume.create(path, contents) }
  volume
}

pub fn offsets_of(update: Update) -> List<Size> { update.pages().map(page => page.offset) }

// Takes an update, which has to hold the image's pages at just these offsets.
pub fn take_pages(edit volume: Volume, offsets: [Size]) -> ignorable Update {
  before = copy volume.image()
  update = volume.take_update()
  expect volume.image() == before
  expect offsets_of(update) == offsets
  for page in update.pages() { expect page.bytes == before[page.offset..][..64] }
  update
}

// Returns the updates that add "a" and then "c", and the image with both.
pub fn add_a_then_c() -> (Update, Update, List<u8>) {
  var volume = new_volume(8, just_a)
  first = take_pages(edit volume, [192, 704])
  volume.create("c", "three")
  second = take_pages(edit volume, [64, 384])
  (first, second, volume.image())
}

// Takes an update, which has to be the plain model's, and writes it over the stored image. It also
// recovers a copy that `crash` has left half written, and returns the volume that this gives.
pub fn save_and_check(
  edit volume: Volume,
  edit stored: List<u8>,
  crash: fn(edit List<u8>, [Page]),
) -> Volume {
  update = volume.take_update()
  pages = plain.changed_pages(volume.settings(), stored, volume.image())
  expect update.pages() == pages
  expect update.to_bytes() == plain.update_bytes(volume.settings(), volume.image(), pages)
  expect Update.from_bytes(update.to_bytes()) == update

  var crashed = copy stored
  crash(edit crashed, pages)
  recovered = Volume.recover(crashed, update)
  expect recovered.image() == volume.image()

  plain.write_pages(edit stored, pages)
  expect stored == volume.image()
  recovered
}
