// Gives the checker images that have a past, or that no volume could have made.
import pastless { Settings, Volume }
import sha256
import ./plain { Files }

// With these settings, slot n's tag is the image's block n + 1, and the slot itself is block n + 9.
const settings = Settings { block_count: 8, block_size: 32 }

fn tag_start(slot: Int) -> Int { (slot + 1) * 32 }

fn slot_start(slot: Int) -> Int { (slot + 9) * 32 }

// They take 3 blocks and 1.
fn tips() -> Files {
  Map.of_pairs([("a", copy "#".repeat(60).bytes), ("b", copy "###".bytes)])
}

fn sample() -> List<u8> { plain.image_of(settings, tips()) }

fn slots_where(image: [u8], are_used: Bool) -> List<Int> {
  List
    .filled_by(8, slot => slot)
    .filter(slot => (image.load_le64(tag_start(slot) + 24) != 0) == are_used)
}

fn copy_slot(from_image: [u8], from: Int, edit image: [u8], to: Int) {
  image[tag_start(to)..][..32].copy_from(from_image[tag_start(from)..][..32])
  image[slot_start(to)..][..32].copy_from(from_image[slot_start(from)..][..32])
}

fn erase_slot(edit image: [u8], slot: Int) {
  copy_slot(plain.image_of(settings, Files()), 0, edit image, slot)
}

test "an image that the plain version made opens" {
  volume = Volume.open(sample())
  expect volume.settings() == settings and volume.free_blocks() == 4
  expect volume.read("b") == "###".bytes
}

test "a changed bit is refused, unless it gives the exact image of other contents" {
  original = sample()
  var accepted = 0
  for at in 0..original.size {
    for bit in 0..8 {
      var image = copy original
      image[at] ^= 1 << bit
      volume = Volume.open(image) catch _ { continue }
      files = Map.of(volume.paths(), path => (path, volume.read(path)))
      expect image == plain.image_of(settings, files)
      accepted += 1
    }
  }

  // Those are the contents' bits, and the bits that add some of the padding's zeros to a file: one
  // makes 3 into 7, one 3 into 11, one 60 into 61, and one 60 into 62.
  expect accepted == 63 * 8 + 4
}

test "a leftover byte in a vacant slot is found" {
  var image = sample()
  at = slot_start(slots_where(image, false)[0]) + 5
  image[at] = 1
  expect Volume.open(image) fails :differs(found) and found == at
}

test "a block in any other slot is found" {
  original = sample()
  (from, to) = (slots_where(original, true)[each(0..4)], slots_where(original, false)[each(0..4)])
  var image = copy original
  copy_slot(original, from, edit image, to)
  expect Volume.open(image) fails :broken_file(_)  // There are two of it now.
  erase_slot(edit image, from)
  expect Volume.open(image) fails :differs(_)
}

test "two blocks in each other's slots are found" {
  original = sample()
  used = slots_where(original, true)
  first = each(0..3)
  second = each(first + 1..4)
  var image = copy original
  copy_slot(original, used[first], edit image, used[second])
  copy_slot(original, used[second], edit image, used[first])
  expect Volume.open(image) fails :differs(_)
}

test "a leftover between the tags and the slots is found" {
  var image = plain.image_of(Settings { block_count: 8 }, tips())
  at = each(9 * 32, 4095)
  image[at] = 1
  expect Volume.open(image) fails :differs(found) and found == at
}

test "a file that gives a huge size for its contents or its path is refused" {
  var image = plain.image_of(settings, Map.of_pairs([("b", tips()["b"])]))
  slot = slots_where(image, true)[0]
  image.store_le64(slot_start(slot) + each(0, 8), each(1 << 48, 1 << 56, 1 << 63, u64.max_value()))
  expect Volume.open(image) fails :broken_file(found) and found == slot
}

test "part of a deleted file is found" {
  var image = plain.image_of(settings, Map.of_pairs([("a", tips()["a"])]))
  erase_slot(edit image, slots_where(image, true)[each(0..3)])
  expect Volume.open(image) fails :broken_file(_)
}

test "a block that's left over from a longer file is the one that's blamed" {
  var image = plain.image_of(settings, Map.of_pairs([("a", tips()["a"])]))
  slots = slots_where(image, true).sorted_by(slot => image.load_le64(tag_start(slot) + 24))

  // The file now ends with its second block, but the third is still there.
  image.store_le64(slot_start(slots[0]), 2 * 32 - 17)
  expect Volume.open(image) fails :broken_file(found) and found == slots[2]
}

type Choice = Int where 0 <= it < 4
type BlockNumber = Int where 0 <= it <= 5

// A block in one of the sample's vacant slots, with the same owner as one of its used slots.
data Stray { vacant: Choice, used: Choice, number: BlockNumber, byte: u8 }

test "whatever blocks are added to whole files, one of the added ones is blamed" (
  salt: [u8; 16],
  first: Stray,
  others: List<Stray>,
) {
  var image = plain.image_of(Settings { ..settings, salt }, tips())
  (used, vacant) = (slots_where(image, true), slots_where(image, false))
  strays = others + [first]
  for stray in strays {
    slot = vacant[stray.vacant]
    image.copy_items(tag_start(used[stray.used]), tag_start(slot), 24)
    image.store_le64(tag_start(slot) + 24, u64(stray.number))
    image[slot_start(slot)..][..32].fill(stray.byte)
  }

  expect Volume.open(image) fails :broken_file(found)
    and strays.any(stray => vacant[stray.vacant] == found)
}

test "when a file loses a block, one of its others is blamed" (salt: [u8; 16]) {
  var image = plain.image_of(Settings { ..settings, salt }, tips())
  owner = sha256.sha256(concat([salt, "a"]))
  var owned = slots_where(image, true).filter(slot => image[tag_start(slot)..][..24] == owner[..24])
  erase_slot(edit image, owned.remove(each(0..3)))
  expect Volume.open(image) fails :broken_file(found) and owned.has(found)
}

test "a file with a path that no call accepts is refused" {
  image = plain.image_of(settings, Map.of_pairs([(each("", "../a", "a//b"), List<u8>())]))
  expect Volume.open(image) fails :broken_file(_)
}

test "an image has to have the size that its header gives, before anything is allocated" {
  var image = sample()
  expect Volume.open(image[..image.size - 1]) fails :wrong_size(544)
  expect Volume.open(image + [0]) fails :wrong_size(544)
  expect Volume.open(image[..31]) fails :bad_header
  image.store_le32(8, 1 << 16)
  image.store_le32(12, 1 << 31)
  expect Volume.open(image) fails :wrong_size(_)
}

test "whatever is overwritten, an image that opens is the plain one for its files" (
  edits: List<(u16, u8)>,
) {
  var image = sample()
  for (at, byte) in edits { image[Int(at) % image.size] = byte }
  volume = Volume.open(image) catch _ { return }
  files = Map.of(volume.paths(), path => (path, volume.read(path)))
  expect image == plain.image_of(volume.settings(), files)
}
