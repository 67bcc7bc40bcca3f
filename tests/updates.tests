// Taking updates, on a volume of 13 pages: five of header and tags, and then its eight slots.
import pastless { Settings, Update, Volume }
import ./plain

pub fn new_volume() -> Volume { Volume.new(Settings { block_count: 8, block_size: 64 }) }

// Takes an update, which has to hold the image's pages at just these offsets.
pub fn take_pages(edit volume: Volume, offsets: [Size]) -> ignorable Update {
  before = copy volume.image()
  update = volume.take_update()
  expect volume.image() == before
  expect update.pages().map(page => page.offset) == offsets
  for page in update.pages() { expect page.bytes == before[page.offset..][..64] }
  update
}

test "an update has the pages that changed since the last, and later calls don't alter it" {
  var volume = new_volume()
  expect volume.image().size == 832
  take_pages(edit volume, [])
  volume.create("a", "one")
  first = take_pages(edit volume, [192, 704])
  take_pages(edit volume, [])
  volume.write_at("a", 0, "O")
  take_pages(edit volume, [704])
  expect first.pages()[1].bytes.contains("one")
}

test "updates follow a block that's pushed aside and shifts back" {
  var volume = new_volume()
  volume.create("a", "one")
  just_a = copy volume.image()
  first = take_pages(edit volume, [192, 704])
  volume.create("h", "two")
  second = take_pages(edit volume, [192, 256, 704, 768])
  volume.remove("h")
  third = take_pages(edit volume, [192, 256, 704, 768])
  for at in [1, 3] { expect third.pages()[at].bytes.all(byte => byte == 0) }

  var stored = copy new_volume().image()
  for update in [first, second, third] { plain.write_pages(edit stored, update.pages()) }
  expect stored == just_a
}

test "a page that changed and changed back isn't in an update" {
  var volume = new_volume()
  volume.create("a", "one")
  take_pages(edit volume, [192, 704])
  volume.create("h", "two")
  volume.remove("h")
  volume.rename("a", "c")
  volume.rename("c", "a")
  volume.write("a", "one")
  expect volume.create("c", "x".repeat(500)) fails :full(2)
  take_pages(edit volume, [])
}

test "an opened volume's first update has what changed since it was opened" {
  var first = new_volume()
  first.create("a", "one")
  var opened = Volume.open(first.image())
  opened.write("a", "one")
  opened.create("c", "three")
  take_pages(edit opened, [64, 384])
  take_pages(edit first, [192, 704])
}
