// Keeps tips in the folder desk/, and lists them. `PATH TEXT` stores one, and `PATH` deletes it.
must wipe memory

import io
import pastless { Settings, Update, Volume }
import system

const image_file: Path = "desk/image"
const draft_file: Path = "desk/draft"
const update_file: Path = "desk/update"

data TooManyArguments {}

fn main() {
  system.private_file_modes()
  io.make_private_folders("desk")
  _lock = io.lock("desk/lock")  // Two runs at once would mix their pages.
  if not io.exists(image_file) { store_empty_image() }
  var volume = start()
  match Env.args().map(arg => "{arg}") {
    [path, text] => _ = volume.write(path, text)
    [path] => if volume.has(path) { volume.remove(path) }
    [] => {}
    else => fail TooManyArguments {}
  }

  save(edit volume)
  for path in volume.paths() { Console.print("{path}: {volume.read(path).utf8_lossy()}") }
}

fn store_empty_image() {
  var salt = [u8(0); 16]
  salt[..].copy_from(Random.bytes(16))
  io.save(image_file, Volume.new(Settings { block_count: 64, salt }).image())
}

// If this fails, drop the volume and call `start` again, since no later update has these pages.
fn save(edit volume: Volume) {
  update = volume.take_update()
  if update.pages().is_empty() { return }
  store_update(update)
  write_pages(update)
  wipe(update_file)
}

// Loads the volume, and finishes any save that a crash interrupted.
fn start() -> Volume {
  wipe(draft_file)
  update = read_update() else {
    // The last update was at least partly wiped, so all its pages are in the image.
    volume = Volume.open(io.read(image_file))
    wipe(update_file)
    return volume
  }

  volume = Volume.recover(io.read(image_file), update)
  cut_off_last_pages(update, volume.image().size)
  write_pages(update)
  wipe(update_file)
  volume
}

// The update has to be safely on the disk before the image is touched.
fn store_update(update: Update) {
  draft = io.open_to_write(draft_file)
  draft.write_at(0, update.to_bytes())
  draft.sync()
  draft.close()
  io.rename(draft_file, update_file)
}

// Returns none unless a whole update is stored.
fn read_update() -> Update? {
  // Opening the file like this syncs its folder, and creates it on the first run.
  bytes = io.open_to_write(update_file).read_all()
  Update.from_bytes(bytes) catch _ { none }
}

fn write_pages(update: Update) {
  image = io.open_to_write(image_file)
  for page in update.pages() { image.write_at(page.offset, page.bytes) }
  image.sync()
}

// Wipes as many of the image's last pages as the update holds in a row. If a sync failed as the
// image grew, its new space may keep nothing until it has been cut off.
fn cut_off_last_pages(update: Update, image_size: Size) {
  var end = image_size
  for page in reverse update.pages() {
    if page.offset + page.bytes.size == end { end = page.offset }
  }

  wipe(image_file, from: end)
}

// Just cutting, removing or replacing a file would leave its bytes in the host's free space.
fn wipe(path: Path, from: Size = 0) {
  file = io.open_to_write(path)
  size = Size.of(file.size() - from) else fail file.error(:changed)
  file.write_at(from, List.filled(size, u8(0)))
  file.sync()
  file.resize(from)
  file.sync()
}
