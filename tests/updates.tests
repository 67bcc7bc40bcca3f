// Taking and keeping updates.
import pastless { DamagedUpdate, Page, Update, Volume }
import ./helpers { add_a_then_c, just_a, new_volume, take_pages }
import ./plain

test "an update has the pages that changed since the last, and later calls don't alter it" {
  var volume = new_volume(8)
  expect volume.image().size == 832
  take_pages(edit volume, [])
  volume.create("a", "one")
  first = take_pages(edit volume, [192, 704])
  take_pages(edit volume, [])
  volume.write_at("a", 0, "O")
  take_pages(edit volume, [704])
  expect first.pages()[1].bytes.contains("one")
}

test "updates follow a block that's pushed aside and shifts back" {
  var volume = new_volume(8, just_a)
  with_a = copy volume.image()
  first = take_pages(edit volume, [192, 704])
  volume.create("h", "two")
  second = take_pages(edit volume, [192, 256, 704, 768])
  volume.remove("h")
  third = take_pages(edit volume, [192, 256, 704, 768])
  for at in [1, 3] { expect third.pages()[at].bytes.all(byte => byte == 0) }

  var stored = copy new_volume(8).image()
  for update in [first, second, third] { plain.write_pages(edit stored, update.pages()) }
  expect stored == with_a
}

test "a page that changed and changed back isn't in an update" {
  var volume = new_volume(8, just_a)
  take_pages(edit volume, [192, 704])
  volume.create("h", "two")
  volume.remove("h")
  volume.rename("a", "c")
  volume.rename("c", "a")
  volume.write("a", "one")
  expect volume.create("c", "x".repeat(500)) fails :full(2)
  take_pages(edit volume, [])
}

test "an opened volume's first update has what changed since it was opened" {
  var first = new_volume(8, just_a)
  var opened = Volume.open(first.image())
  opened.write("a", "one")
  opened.create("c", "three")
  take_pages(edit opened, [64, 384])
  take_pages(edit first, [192, 704])
}

test "an update's bytes show nothing of the order of the calls" {
  var direct = new_volume(8), winding = new_volume(8)
  direct.create("a", "one")
  direct.create("h", "two")
  winding.create("h", "two")
  winding.create("b", "gone")
  winding.create("a", "one")
  winding.remove("b")
  expect direct.take_update().to_bytes() == winding.take_update().to_bytes()
}

fn removal_of(contents: [u8]) -> Update {
  var volume = new_volume(8)
  volume.create("a", contents)
  take_pages(edit volume, [192, 704])
  volume.remove("a")
  update = take_pages(edit volume, [192, 704])
  for page in update.pages() { expect page.bytes.all(byte => byte == 0) }
  update
}

test "an update's bytes hold nothing of what was deleted" {
  expect removal_of("one").to_bytes() == removal_of("a longer secret").to_bytes()
}

test "an update's bytes read back, unless they're cut short, lengthened, damaged or wiped" {
  update = if each(true, false) { add_a_then_c().1 } else { new_volume(8).take_update() }
  bytes = update.to_bytes()
  expect Update.from_bytes(bytes).pages() == update.pages()
  for size in 0..bytes.size {
    expect Update.from_bytes(bytes[..size]) fails DamagedUpdate {}
  }

  expect Update.from_bytes(bytes + [0]) fails DamagedUpdate {}
  expect Update.from_bytes(bytes + bytes) fails DamagedUpdate {}
  expect Update.from_bytes(List.filled(bytes.size, u8(0))) fails DamagedUpdate {}
  for bit in 0..bytes.size * 8 {
    var damaged = copy bytes
    damaged[bit / 8] ^= u8(1 << (bit % 8))
    expect Update.from_bytes(damaged) fails DamagedUpdate {}
  }
}

test "a right checksum doesn't excuse pages that are misplaced, repeated or out of order" {
  volume = new_volume(8)
  (first, second) = each((0, 768), (0, 832), (0, 769), (1, 768), (64, 64), (128, 64), (0, 1 << 56))
  pages = [first, second].map(offset => Page { offset, bytes: List.filled(64, u8(1)) })
  bytes = plain.update_bytes(volume.settings(), volume.image(), pages)
  if (first, second) == (0, 768) {
    expect Update.from_bytes(bytes).pages() == pages
  } else {
    expect Update.from_bytes(bytes) fails DamagedUpdate {}
  }
}

test "a right checksum doesn't excuse a wrong magic, setting, count, offset or length" {
  bytes = add_a_then_c().1.to_bytes()
  body = plain.without_checksum(bytes)
  (magic, image_magic, block_size_and_count, page_count, first_offset) = (0, 8, 16, 72, 80)
  for at in [magic, image_magic, block_size_and_count, page_count, first_offset] {
    for number in [1, 3, 1 << 55, u64.max_value()] {
      var forged = copy body
      forged.store_le64(at, number)
      expect Update.from_bytes(plain.with_checksum(forged)) fails DamagedUpdate {}
    }
  }

  for size in 0..=bytes.size {
    if size != body.size {
      expect Update.from_bytes(plain.with_checksum(bytes[..size])) fails DamagedUpdate {}
    }
  }
}
