fn small_volume(block_count: Int) -> Volume { Volume.new(Settings { block_count, block_size: 32 }) }

// No byte is zero, so a stray one shows up in padding.
fn letters(size: Size) -> List<u8> { List.filled_by(size, at => u8(at % 26) + 'a') }

test "a file reads back, wherever in a block it ends" {
  size = each(0..100)
  var volume = small_volume(8)
  volume.create("tips/a", letters(size))
  expect volume.read("tips/a") == letters(size)
  expect volume.size("tips/a") == size
  expect volume.free_blocks() == 8 - (16 + 6 + size).ceil_div(32)
}

test "a path can be longer than a block" {
  path = "tips/" + "é".repeat(100)
  var volume = small_volume(8)
  volume.create(path, "hello")
  expect volume.paths() == [path]
  expect volume.read(path) == "hello".bytes
}

test "paths that differ at all name different files, however long they are" {
  stem = "x".repeat(each(0, 300, 70_000))
  paths = ["e", "E", "e ", " e", "e.", "é", "e\u{301}"].map(ending => "{stem}{ending}")
  var volume = Volume.new(Settings { block_count: 200 })
  for at, path in paths { volume.write(path, letters(at)) }

  reopened = Volume.open(volume.image())
  expect reopened.paths() == paths.sorted()
  for at, path in paths { expect reopened.read(path) == letters(at) }
}

test "the order of arrival leaves no mark" {
  paths = ["tips/harbor", "tips/mayor", "tips/school"]
  var sorted = small_volume(9), shuffled = small_volume(9)
  for path in paths { sorted.create(path, path.repeat(4)) }
  for at in each([0, 2, 1], [1, 0, 2], [1, 2, 0], [2, 0, 1], [2, 1, 0]) {
    shuffled.create(paths[at], paths[at].repeat(4))
  }

  expect shuffled.image() == sorted.image()
}

test "adding and then deleting a file restores the image" {
  var volume = small_volume(16)
  volume.create("kept", letters(200))
  before = copy volume.image()

  // This takes every free block, so some of the first file's have to move.
  expect volume.create("gone", letters(9 * 32 - 20)) > 0
  expect volume.free_blocks() == 0
  expect volume.read("kept") == letters(200)
  volume.remove("gone")
  expect volume.image() == before
  expect not volume.has("gone") and volume.has("kept")
}

test "paths are listed in order, by prefix" {
  var volume = small_volume(8)
  for path in ["tips/b", "notes", "tips/a", "tips", "tipsy"] { volume.create(path, "") }
  expect volume.paths() == ["notes", "tips", "tips/a", "tips/b", "tipsy"]
  expect volume.paths("tips/") == ["tips/a", "tips/b"]
  expect volume.paths("drafts/").is_empty()
}

test "a path has only one spelling" {
  path = each("", "/", "/a", "a/", "a//b", ".", "./a", "a/../b", "..", "a\u{0}b")
  var volume = small_volume(4)
  expect volume.create(path, "x") fails :bad_path
  expect volume.write(path, "x") fails :bad_path
  expect volume.read(path) fails :bad_path
  expect not volume.has(path)
}

// The claims share the code's test for a valid path, so they'd share a mistake in it too.
fn expect_rule_for_paths(edit volume: Volume, path: Str) {
  if ["//", "/./", "/../", "\u{0}"].any(part => "/{path}/".contains(part)) {
    expect volume.create(path, "") fails :bad_path
  } else {
    volume.create(path, "")
    expect Volume.open(volume.image()).paths() == [path]
    volume.remove(path)
  }
}

test "every short path is accepted or refused as the rule says" {
  var paths: List<Text> = [""], volume = small_volume(1)
  for _ in 0..6 {
    paths = paths.flat_map(path => ["a", ".", "/", "\u{0}"].map(letter => "{path}{letter}"))
    for path in paths { expect_rule_for_paths(edit volume, path) }
  }
}

test "a path with any ASCII character in it is accepted or refused as the rule says" {
  var volume = small_volume(1)
  letter = Char(u8(each(0..128)))
  for path in ["{letter}", "a{letter}b"] { expect_rule_for_paths(edit volume, path) }
}

test "any text is accepted or refused as a path, as the rule says" (path: Text) {
  var volume = small_volume(path.size + 1)
  expect_rule_for_paths(edit volume, path)
}

test "every call tells a bad path from a missing file" {
  (path, expected) = each(("a/", Problem.bad_path), ("b", Problem.missing))
  var volume = volume_with("a", "first")
  expect volume.read(path) fails problem and problem == expected
  expect volume.read_at(path, 0, 0) fails problem and problem == expected
  expect volume.size(path) fails problem and problem == expected
  expect volume.append(path, "") fails problem and problem == expected
  expect volume.write_at(path, 0, "") fails problem and problem == expected
  expect volume.resize(path, 1000) fails problem and problem == expected
  expect volume.rename(path, "a") fails problem and problem == expected
  expect volume.remove(path) fails problem and problem == expected
}

test "a refused call changes nothing" {
  var volume = small_volume(4)
  volume.create("a", "first")
  before = copy volume.image()
  expect volume.create("a", "second") fails :already_exists
  expect volume.create("b", letters(3 * 32 - 16)) fails :full(1)
  expect volume.remove("b") fails :missing
  expect volume.read("b") fails :missing
  expect volume.append("b", "x") fails :missing
  expect volume.rename("b", "c") fails :missing
  expect volume.rename("a", "a") fails :already_exists
  expect volume.rename("a", "a/") fails :bad_path
  expect volume.rename("a", "b".repeat(108)) fails :full(1)
  expect volume.write("a", letters(112)) fails :full(1)
  expect volume.append("a", letters(107)) fails :full(1)
  expect volume.write_at("a", 111, "x") fails :full(1)
  expect volume.write_at("a", 1 << 56, "x") fails :full(_)
  expect volume.resize("a", 1 << 56) fails :full(_)
  expect volume.image() == before
}

fn volume_with(path: Str, contents: [u8]) -> Volume {
  var volume = small_volume(4)
  volume.create(path, contents)
  volume
}

test "what's cut off a file leaves no trace, and doesn't come back" {
  size = each(0..=100)
  var volume = volume_with("a", letters(100))
  volume.resize("a", size)
  expect volume.image() == volume_with("a", letters(size)).image()
  volume.resize("a", 100)
  expect volume.read("a") == letters(size) + List.filled(100 - size, u8(0))
}

test "replacing a file needs no room for a second copy" {
  size = each(0, 15, 16, 111)
  var volume = volume_with("a", "#".repeat(111))
  expect volume.free_blocks() == 0
  volume.write("a", letters(size))
  expect volume.image() == volume_with("a", letters(size)).image()
}

test "a file that's written in pieces is the same as one that's written whole" {
  var volume = small_volume(4)
  volume.write("a", "")
  for piece in letters(100).chunks(each(1, 7, 32, 33)) { volume.append("a", piece) }
  expect volume.image() == volume_with("a", letters(100)).image()
}

test "a write past the end fills the gap with zeros, unless it's empty" {
  var volume = volume_with("a", "abc")
  volume.write_at("a", 50, "")
  expect volume.size("a") == 3
  volume.write_at("a", 5, "f")
  volume.write_at("a", 1, "B")
  expect volume.read("a") == "aBc\u{0}\u{0}f".bytes
}

test "a read stops at the end of the file" {
  volume = volume_with("a", letters(100))
  expect volume.read_at("a", 10, 60) == letters(70)[10..]
  expect volume.read_at("a", 90, 1 << 56) == letters(100)[90..]
  expect volume.read_at("a", each(100, 101, 1 << 56), 5).is_empty()
}

test "a rename works on a full volume, and leaves nothing of the old path" {
  var volume = volume_with("from-ann", letters(100))
  expect volume.free_blocks() == 0
  volume.rename("from-ann", "tip")
  expect volume.image() == volume_with("tip", letters(100)).image()
}

// No call can damage a volume, so this goes behind their backs, as a fault in memory would.
test "a check finds damage that was done after the volume was opened" {
  settings = Settings { block_count: 4, block_size: each(32, 4096, 1 << 16) }
  var healthy = Volume.new(settings)
  healthy.create("a", "abc")
  expect healthy.check() succeeds

  // The last byte of each slot is either padding or in a vacant block.
  at = settings.image_size() - each(0..4) * settings.block_size - 1
  var image = copy healthy.image()
  image[at] = 1
  damaged = Volume { ..healthy, disk: Disk.unchecked(settings, image) }
  expect damaged.check() fails :differs(found) and found == at
}

test "a problem says what went wrong" {
  expect "{Problem.full(2)}" == "the volume is 2 blocks short"
  expect "{Problem.missing}" == "no file has that path"
}
