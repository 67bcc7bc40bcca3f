// Takes a volume of 256 MiB through two different histories, and compares the images. One is saved
// in place as it goes.
import pastless { Settings, Update, Volume }
import random
import ./filling { fill_up }

const settings = Settings { block_count: 1 << 16 }
const file_count = 15_000

// Most tips take a few blocks, and one takes 32 MiB.
fn tip(number: Int) -> List<u8> {
  size = if number == 0 { 32 << 20 } else { number * 7919 % 16_000 }
  List.filled(size, u8(number % 255 + 1))
}

fn direct_history() -> Volume {
  var volume = Volume.new(settings)
  for number in 0..file_count { volume.create("tips/{number}", tip(number)) }
  volume
}

fn save(edit volume: Volume, edit stored: [u8]) {
  for page in volume.take_update().pages() { stored[page.offset..][..4096].copy_from(page.bytes) }
}

fn winding_history() -> Volume {
  var volume = Volume.new(settings), rng = random.new(1)
  var stored = copy volume.image()
  var numbers = List.filled_by(file_count, number => number)
  rng.shuffle(edit numbers)
  for number in numbers {
    contents = tip(number)
    cut = rng.below(contents.size + 1)
    volume.write("draft", concat([contents[..cut], "a line that's taken back"]))
    volume.resize("draft", cut)
    volume.append("draft", contents[cut..])
    volume.rename("draft", "tips/{number}")
    save(edit volume, edit stored)
  }

  fill_up(edit volume, "filler")
  volume.check()
  save(edit volume, edit stored)
  if stored != volume.image() { panic("the updates missed a change") }

  // The last save is interrupted before it has written a page.
  volume.remove("filler")
  recovered = Volume.recover(stored, Update.from_bytes(volume.take_update().to_bytes()))
  if recovered.image() != volume.image() { panic("recovery gave another image") }
  volume
}

fn main() {
  volume = Volume.open(winding_history().image())
  if volume.image() != direct_history().image() { panic("the histories left different images") }
  if volume.paths().size != file_count { panic("the listing is wrong") }
  for number in 0..file_count {
    if volume.read("tips/{number}") != tip(number) { panic("a tip changed") }
  }
}
