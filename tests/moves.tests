// Counts how many blocks ordinary calls move.
import pastless { Settings, Volume }

// These contents take ten blocks, with a short path.
const ten_blocks = [u8('x'); 9 * 32]

// Each file takes one block.
fn filled_volume(block_count: Int, percent: Int) -> Volume {
  var volume = Volume.new(Settings { block_count, block_size: 32 })
  for n in 0..block_count * percent / 100 { volume.create("old/{n}", "x") }
  volume
}

// Maps each block's tag to its slot, from the image alone.
fn positions(volume: Volume) -> Map<List<u8>, Int> {
  var slots = Map<List<u8>, Int>()
  for slot in 0..volume.settings().block_count {
    tag = volume.image()[32 + slot * 32..][..32]
    if tag.any(byte => byte != 0) { slots[copy tag] = slot }
  }

  slots
}

fn count_moved(before: Map<List<u8>, Int>, after: Map<List<u8>, Int>) -> Int {
  after.count((tag, slot) => before.get(tag) is some(was) and was != slot)
}

fn expect_honest_count(edit volume: Volume, call: fn(edit Volume) -> Int fails pastless.Problem) {
  before = positions(volume)
  reported = call(edit volume)
  expect reported == count_moved(before, positions(volume))
}

test "the moves that a call reports are the ones that the image shows" {
  var volume = filled_volume(64, 90)
  for n in 0..50 {
    path = "new/{n}"
    expect_honest_count(edit volume, (edit it) => it.create(path, "x"))
    expect_honest_count(edit volume, (edit it) => it.append(path, "x".repeat(32)))
    expect_honest_count(edit volume, (edit it) => it.write_at(path, 0, "y"))
    expect_honest_count(edit volume, (edit it) => it.write(path, "z"))
    expect_honest_count(edit volume, (edit it) => it.remove(path))
  }
}

test "a rename also counts the blocks that shift back, and those that make way" {
  var volume = filled_volume(64, 90), shifted_back = 0, made_way = 0
  for n in 0..50 {
    (from, to) = ("old/{n}", "new/{n}")
    var without = copy volume
    without.remove(from)
    before = positions(volume)
    reported = volume.rename(from, to)

    // A block that shifts back and then makes way again has moved twice.
    back = count_moved(before, positions(without))
    forward = count_moved(positions(without), positions(volume))
    expect reported == 1 + back + forward
    shifted_back += back
    made_way += forward
  }

  expect shifted_back > 0 and made_way > 0
}

// A block may move once for each that's added or dropped, so the image is looked at after each.
test "a call that adds or drops several blocks counts the moves for them all" {
  var volume = filled_volume(64, 80)
  volume.create("new", "")
  var in_steps = copy volume, seen = 0
  for blocks in 1..=8 {
    before = positions(in_steps)
    in_steps.resize("new", blocks * 32)
    seen += count_moved(before, positions(in_steps))
  }

  expect seen > 8
  expect volume.resize("new", 8 * 32) == seen

  // Blocks are dropped in another order, but each that ends up elsewhere has moved at least once.
  before = positions(volume)
  reported = volume.resize("new", 0)
  expect reported >= count_moved(before, positions(volume)) > 1
}

test "adding or removing a larger file counts every block that ends up elsewhere" {
  var volume = filled_volume(64, 80)
  without = positions(volume)
  to_add = volume.create("new", ten_blocks)
  moved = count_moved(without, positions(volume))
  expect to_add >= moved > 10
  expect volume.remove("new") >= moved
}

// With a share f of the slots in use, the expected number is 1 / (1 - f) + ln(1 - f) / f. That's
// 0.61 at a half and 2.15 at three quarters, and the limits leave about a quarter more for chance.
test "at moderate fullness a block moves few others, in a small volume or a large one" {
  block_count = each(1000, 30_000)
  (percent, limit_per_1000) = each((50, 750), (75, 2750))
  var volume = filled_volume(block_count, percent), to_add = 0, to_remove = 0
  for n in 0..1000 {
    to_add += volume.create("new/{n}", "x")
    to_remove += volume.remove("new/{n}")
  }

  expect 0 < to_add < limit_per_1000
  expect to_remove == to_add
}

test "at moderate fullness each block of a larger file moves few others" {
  (percent, limit_per_1000) = each((50, 750), (75, 2750))
  var volume = filled_volume(30_000, percent), to_add = 0, to_remove = 0
  for n in 0..100 {
    to_add += volume.create("new/{n}", ten_blocks)
    to_remove += volume.remove("new/{n}")
  }

  expect 0 < to_add < limit_per_1000
  expect 0 < to_remove < limit_per_1000
}

test "changing bytes in place moves nothing, even in a full volume" {
  var volume = filled_volume(64, 100)
  expect volume.write("old/7", "other") == 0
  expect volume.write_at("old/7", 1, "TH") == 0
  expect volume.append("old/7", "s") == 0
}

test "replacing a larger file moves nothing if it needs as many blocks as before" {
  var volume = filled_volume(64, 80)
  expect volume.create("new", ten_blocks) > 0
  expect volume.write("new", ten_blocks[1..]) == 0
}

test "a rename counts its own file's blocks" {
  var volume = filled_volume(30_000, 0)
  volume.create("a", "x".repeat(100))
  expect volume.rename("a", "b") == 4

  // Those are the blocks that it writes, and a longer path needs more.
  expect volume.rename("b", "c".repeat(40)) == 5
}
