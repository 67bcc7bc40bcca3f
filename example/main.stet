// Keeps tips in the folder desk/, and lists them. `PATH TEXT` stores one, and `PATH` deletes it.
must wipe memory

import io
import pastless { Settings, Update, Volume }
import system

const image_file: Path = "desk/image"
const draft_file: Path = "desk/draft"
const update_file: Path = "desk/update"

data TooManyArguments {}

fn main() {
  system.private_file_modes()
  io.make_private_folders("desk")
  _lock = io.lock("desk/lock")  // Two runs at once would mix their pages.
  var volume = start()
  match Env.args().map(arg => "{arg}") {
    [path, text] => _ = volume.write(path, text)
    [path] => if volume.has(path) { volume.remove(path) }
    [] => {}
    else => fail TooManyArguments {}
  }

  save(edit volume)
  for path in volume.paths() { Console.print("{path}: {volume.read(path).utf8_lossy()}") }
}

// Loads the volume, and finishes any save that a crash interrupted.
fn start() -> Volume {
  if not io.exists(image_file) {
    var salt = [u8(0); 16]
    salt[..].copy_from(Random.bytes(16))
    io.save(image_file, Volume.new(Settings { block_count: 64, salt }).image())
  }

  wipe(draft_file)

  // Opening the file like this makes its name durable, and creates it on the first run.
  kept = io.open_to_write(update_file).read_all()
  update = Update.from_bytes(kept) catch _ {
    // The last update was at least partly wiped, so all its pages are in the image.
    volume = Volume.open(io.read(image_file))
    wipe(update_file)
    return volume
  }

  volume = Volume.recover(io.read(image_file), update)

  // If a sync failed as the image grew, its new space may keep nothing until it has been cut off.
  var end = volume.image().size
  for page in reverse update.pages() {
    if page.offset + page.bytes.size == end { end = page.offset }
  }

  wipe(image_file, from: end)
  finish(update)
  volume
}

// If this fails, drop the volume and call `start` again, since no later update has these pages.
fn save(edit volume: Volume) {
  update = volume.take_update()
  if update.pages().is_empty() { return }

  // The update has to be safely on the disk before the image is touched.
  draft = io.open_to_write(draft_file)
  draft.write_at(0, update.to_bytes())
  draft.sync()
  draft.close()
  io.rename(draft_file, update_file)
  finish(update)
}

fn finish(update: Update) {
  image = io.open_to_write(image_file)
  for page in update.pages() { image.write_at(page.offset, page.bytes) }
  image.sync()
  wipe(update_file)
}

// Just cutting, removing or replacing a file would leave its bytes in the host's free space.
fn wipe(path: Path, from: Size = 0) {
  file = io.open_to_write(path)
  size = Size.of(file.size() - from) else fail file.error(:changed)
  file.write_at(from, List.filled(size, u8(0)))
  file.sync()
  file.resize(from)
  file.sync()
}
