// Growing a volume, and saving it in place afterward.
import pastless { CannotShrink, Settings, Update, Volume, WrongImage }
import ./helpers { a_and_h, just_a, new_volume, take_pages }
import ./plain

fn slot(volume: Volume, index: Size) -> [u8] {
  volume.image()[volume.image().size - (volume.settings().block_count - index) * 64..][..64]
}

test "an empty volume grows into a new one of that size, and keeps its other settings" {
  salt = [u8(each(0, 7)); 16]
  var volume = Volume.new(Settings { block_count: 8, block_size: 64, salt })
  volume.grow(9)
  expect volume.settings() == Settings { block_count: 9, block_size: 64, salt }
  expect volume.free_blocks() == 9 and volume.paths().is_empty()
  expect volume.image().size == 896 and volume.image() == Volume.new(volume.settings()).image()
}

test "files move to the slots that they'd have in the larger volume" {
  var volume = new_volume(8, a_and_h)
  expect slot(volume, 7).contains("aone") and slot(volume, 6).contains("htwo")
  volume.grow(16)
  expect volume.image().size == 1600 and volume.image() == new_volume(16, a_and_h).image()
  expect slot(volume, 13).contains("aone") and slot(volume, 12).contains("htwo")
  expect volume.read("a") == "one".bytes and volume.read("h") == "two".bytes
  expect volume.free_blocks() == 14
  expect volume.check() succeeds
  expect Volume.open(volume.image()).paths() == ["a", "h"]
}

test "a full volume grows, and the added blocks are free at once" {
  contents = List.filled_by(495, at => u8(at % 255 + 1))
  var volume = new_volume(8)
  volume.create("a", contents)
  expect volume.free_blocks() == 0
  expect volume.create("c", "x".repeat(100)) fails :full(2)
  volume.grow(9)
  expect volume.create("c", "x".repeat(100)) fails :full(1)
  volume.grow(10)
  volume.create("c", "x".repeat(100))
  expect volume.free_blocks() == 0 and volume.image().size == 1024
  expect volume.read("a") == contents
}

test "the sizes that a volume had on the way leave no mark" {
  var volume = new_volume(8)
  volume.create("h", "two")
  volume.create("b", "gone")
  volume.create("a", "one")
  volume.grow(9)
  volume.remove("b")
  volume.grow(12)
  volume.grow(16)
  expect volume.image() == new_volume(16, a_and_h).image()
}

test "growing to the same count does nothing, and to fewer is refused though the files would fit" {
  var volume = new_volume(8, just_a)
  before = copy volume.image()
  count = each(8, 7, 1)
  if count == 8 { volume.grow(count) } else { expect volume.grow(count) fails CannotShrink {} }
  expect volume.image() == before and volume.free_blocks() == 7
  take_pages(edit volume, [192, 704])
  expect "{CannotShrink {}}" == "the volume already has more blocks than that"
}

test "the update after growing has the pages that differ, and every added page, even one of zeros" {
  var volume = new_volume(8)
  volume.grow(10)
  take_pages(edit volume, [0, 832, 896, 960])
  take_pages(edit volume, [])
}

test "an update is measured from the last, whatever sizes and files came and went since" {
  var direct = new_volume(8, a_and_h)
  _ = direct.take_update()
  var winding = copy direct, stored = copy direct.image()
  direct.grow(16)
  winding.create("b", "gone")
  winding.grow(9)
  winding.remove("a")
  winding.grow(16)
  winding.remove("b")
  winding.create("a", "one")

  offsets = [0, 192, 256, 384, 448, 704, 768] + List.filled_by<Size>(12, at => 832 + at * 64)
  update = take_pages(edit direct, offsets)
  expect winding.take_update().to_bytes() == update.to_bytes()
  plain.write_pages(edit stored, update.pages())
  expect stored == direct.image()
}

test "a save that grows the image is recovered at any length that a crash could leave" {
  var volume = new_volume(8, a_and_h)
  earlier = volume.take_update()
  var stored = copy volume.image()
  volume.grow(16)
  update = Update.from_bytes(volume.take_update().to_bytes())
  filler = u8(each(0, 255))
  for size in 832..=1600 {
    stored.grow_to(size, filler)
    expect Volume.recover(stored, update).image() == volume.image()
  }

  expect Volume.recover(stored + [0], update) fails WrongImage {}
  expect Volume.recover(volume.image(), earlier) fails WrongImage {}
}
