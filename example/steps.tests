// Follows the written steps of README.md's "Saving in place" and nothing more, as someone might who
// hadn't read its example. It calls none of the example's code, and only changes with those words.
import io
import pastless { DamagedUpdate, Page, Settings, Update, Volume }
import system { FakeDisk, Rewind }
import ./faults

with Fs, Disk, FileInfo, FileControl, Rewind = FakeDisk.new()

fn store(update: Update) {
  file = io.open_to_write("desk/draft")
  file.write_at(0, update.to_bytes())
  file.sync()
  io.rename("desk/draft", "desk/update")
}

fn write(pages: [Page]) {
  file = io.open_to_write("desk/image")
  for page in pages { file.write_at(page.offset, page.bytes) }
  file.sync()
}

fn wipe(path: Path) {
  file = io.open_to_write(path)
  file.write_at(0, List.filled(file.size(), u8(0)))
  file.sync()
  file.resize(0)
  file.sync()
}

fn cut_last_pages(pages: [Page], image_size: Size) {
  file = io.open_to_write("desk/image")
  var end = image_size
  while pages.first_where(page => page.offset + page.bytes.size == end) is some(last) {
    end = last.offset
    file.write_at(end, List.filled(last.bytes.size, u8(0)))
  }

  file.sync()
  file.resize(end)
  file.sync()
}

fn save(edit volume: Volume) {
  update = volume.take_update()
  store(update)
  write(update.pages())
  wipe("desk/update")
}

fn start() -> Volume {
  wipe("desk/draft")
  io.sync("desk")
  update = Update.from_bytes(io.open_to_write("desk/update").read_all()) catch DamagedUpdate(_) {
    volume = Volume.open(io.read("desk/image"))
    wipe("desk/update")
    return volume
  }

  volume = Volume.recover(io.read("desk/image"), update)
  cut_last_pages(update.pages(), volume.image().size)
  write(update.pages())
  wipe("desk/update")
  volume
}

test "no series of faults loses or tears a tip that the written steps have saved" (seed: u16) {
  faults.expect_no_loss(each(1000, 4096, 5000), seed, start, save)
}

// Does all of a first save but its wipe.
fn begin_with_long_update() -> Volume {
  var volume = Volume.new(Settings { block_count: 64 })
  io.make_folders("desk")
  io.save("desk/image", volume.image())
  volume.create("a", "o".repeat(10_000))
  volume.create("b", "x".repeat(9000))
  update = volume.take_update()
  store(update)
  write(update.pages())
  volume
}

fn expect_shorter_update_to_outlast_a_crash(take volume: Volume) {
  volume.write("a", "n".repeat(10_000))
  update = volume.take_update()
  store(update)
  write(update.pages()[..1])
  Disk.restart(0)
  contents = start().read("a")
  expect contents.size == 10_000 and contents.count(byte => byte == 'n') == 10_000
}

test "a tip is whole after a crash in a save that follows a larger one" {
  volume = begin_with_long_update()
  wipe("desk/update")
  expect_shorter_update_to_outlast_a_crash(volume)
}

test "a tip is whole after a crash anywhere in a larger save's wipe, and another in the next save" {
  _ = begin_with_long_update()
  changes = each(0..=8)
  Disk.power_loss_after = changes
  wipe("desk/update") catch _ { expect changes < 8 }
  Disk.restart(each(0..8))
  expect_shorter_update_to_outlast_a_crash(start())
}
