// Finishing a save that was interrupted, and refusing an image that the update doesn't belong to.
import pastless { DamagedUpdate, Page, Settings, Update, Volume, WrongImage }
import ./helpers { add_a_then_c, just_a, new_volume, take_pages }
import ./plain

test "recovery gives the update's volume, whatever its pages held" {
  var volume = new_volume(8, just_a)
  take_pages(edit volume, [192, 704])
  var stored = copy volume.image()
  volume.create("h", "two")
  update = take_pages(edit volume, [192, 256, 704, 768])

  // The first 16 are the subsets of pages that were written, and the last is garbage in all four.
  subset = each(0..=16)
  for at, page in update.pages() {
    if subset == 16 { stored[page.offset..][..64].fill(255) }
    if ((subset >> at) & 1) == 1 { plain.write_pages(edit stored, [page]) }
  }

  var recovered = Volume.recover(stored, update)
  expect recovered.image() == volume.image()
  expect recovered.read("a") == "one".bytes and recovered.read("h") == "two".bytes
  expect recovered.check() succeeds
  take_pages(edit recovered, [])
  recovered.remove("h")
  take_pages(edit recovered, [192, 256, 704, 768])
}

test "an image that missed an update is refused, though the result would pass the checker" {
  (_, second, _) = add_a_then_c()
  var stored = copy new_volume(8).image()
  expect Volume.recover(stored, second) fails WrongImage {}
  plain.write_pages(edit stored, second.pages())
  expect Volume.open(stored).paths() == ["c"]
}

test "recovery refuses an image that has changed, is too long, or lacks more than the update holds" {
  (first, second, both) = add_a_then_c()
  expect Volume.recover(both, second).image() == both
  expect Volume.recover(both, first) fails WrongImage {}
  expect Volume.recover(both.replace("one", "One"), second) fails WrongImage {}
  expect Volume.recover(both + [0], second) fails WrongImage {}
  for size in 0..both.size {
    expect Volume.recover(both[..size], second) fails WrongImage {}
  }
}

test "recovering with an old update brings a deleted tip back, as README.md warns" {
  var volume = new_volume(8, just_a)
  kept = volume.take_update()
  volume.remove("a")
  expect Volume.recover(volume.image(), kept).read("a") == "one".bytes
}

test "an image that was cut short is accepted just if the update holds all that's missing" {
  var volume = new_volume(8, just_a)
  kept = copy volume.image()
  take_pages(edit volume, [192, 704])
  volume.create("h", "two")
  update = take_pages(edit volume, [192, 256, 704, 768])
  for size in 704..=832 {
    var recovered = Volume.recover(kept[..size], update)
    expect recovered.read("a") == "one".bytes and recovered.read("h") == "two".bytes
    expect recovered.image().size == 832 and recovered.image() == volume.image()
    take_pages(edit recovered, [])
  }

  // These are refused even where all that the update doesn't hold is zeros.
  for size in 0..704 {
    expect Volume.recover(kept[..size], update) fails WrongImage {}
  }

  expect Volume.recover(kept + [0], update) fails WrongImage {}
  expect Volume.recover(kept[..768].replace("PAST", "past"), update) fails WrongImage {}
}

test "an update that holds every page needs none of the image" {
  var volume = new_volume(1, just_a)
  expect Volume.recover([], volume.take_update()).image() == volume.image()
}

// Returns an update with these settings in its header, this image's hash and a right checksum.
fn forge(settings: Settings, image: [u8], pages: [Page]) -> Update {
  Update.from_bytes(plain.update_bytes(settings, image, pages))
}

test "a forged update can't have an image lengthened by more than the pages that it holds" {
  volume = new_volume(8)
  largest = Settings { block_count: 1 << 31, block_size: 1 << 16 }
  offsets = [0, largest.image_size() - (1 << 16)]
  pages = offsets.map(offset => Page { offset, bytes: List.filled(1 << 16, u8(0)) })
  forged = forge(largest, volume.image(), pages)
  expect Volume.recover(volume.image(), forged) fails WrongImage {}
}

test "a changed byte is mended if it's on one of the update's pages, and otherwise refused" {
  var volume = Volume.new(Settings { block_count: 12, block_size: each(32, 47, 64) })
  volume.create("a", "one")
  _ = volume.take_update()
  if each(true, false) { volume.create("c", "three".repeat(40)) }
  update = volume.take_update()
  for at in 0..volume.image().size {
    var stored = copy volume.image()
    stored[at] ^= 1
    if update.pages().any(page => page.offset <= at < page.offset + page.bytes.size) {
      expect Volume.recover(stored, update).image() == volume.image()
    } else {
      expect Volume.recover(stored, update) fails WrongImage {}
    }
  }
}

test "a crash can destroy the header, if it shares a page with a tag" {
  settings = Settings { block_count: 4, salt: [7; 16] }
  var volume = Volume.new(settings)
  var stored = copy volume.image()
  volume.create("a", "one")
  stored[..4096].fill(u8(each(0, 255)))
  recovered = Volume.recover(stored, volume.take_update())
  expect recovered.settings() == settings and recovered.image() == volume.image()
}

test "a forged update can't bring in an image that fails the checker" {
  volume = new_volume(8)
  var marked = copy volume.image()
  marked[each(0, 8, 12, 40, 300, 831)] = 1
  pages = plain.changed_pages(volume.settings(), volume.image(), marked)
  forged = forge(volume.settings(), marked, pages)
  expect Volume.recover(volume.image(), forged) fails WrongImage {}
}

test "a forged update can't cut an image into pages of another size" {
  volume = new_volume(8)
  other = Volume.new(Settings { block_count: 1, block_size: 416 })
  expect other.image().size == volume.image().size
  forged = forge(other.settings(), volume.image(), [])
  expect Volume.recover(volume.image(), forged) fails WrongImage {}
}

test "bytes that were edited and given a new checksum give no other volume" (
  edits: List<(u8, u8)>,
) {
  (_, second, both) = add_a_then_c()
  var body = plain.without_checksum(second.to_bytes())
  for (at, byte) in edits { body[Int(at) % body.size] = byte }
  forged = Update.from_bytes(plain.with_checksum(body)) catch _ { return }
  expect forged.to_bytes() == plain.with_checksum(body)
  recovered = Volume.recover(both, forged) catch _ { return }
  expect recovered.image() == both
}

test "a damaged update and a wrong image each say which they are" {
  expect "{DamagedUpdate {}}" == "the bytes aren't a whole, undamaged update"
  expect "{WrongImage {}}" == "the update doesn't turn this image into the one it was taken from"
}
