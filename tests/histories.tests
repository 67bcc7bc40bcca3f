// Runs histories of calls on a volume and on a plain Map, and compares them after every call.
import pastless { CannotShrink, Page, Problem, Settings, Volume }
import random
import ./helpers { save_and_check }
import ./plain { Files }

// There are few paths and little room, so that calls meet the same files and fill the volume.
table Name | path: Str {
  short    | "a"
  inner    | "a/b"
  accent   | "tips/é"
  long     | "tips/a path that is longer than the smallest block"
}

type Length = Int where 0 <= it <= 150
type SlotCount = Int where 1 <= it <= 24
type SmallBlock = Int where 32 <= it <= 70
type Growth = Int where -1 <= it <= 3

// Sizes and offsets are counted in units, which are single bytes unless the blocks are large.
type Call =
  | create(Name, Length)
  | write(Name, Length)
  | write_at(Name, Length, Length)
  | append(Name, Length)
  | resize(Name, Length)
  | rename(Name, Name)
  | remove(Name)

// No byte is zero, and each step writes different ones.
fn payload(step: Int, size: Size) -> List<u8> {
  List.filled_by(size, at => u8((step * 37 + at) % 255 + 1))
}

fn run_on_volume(edit volume: Volume, call: Call, step: Int, unit: Size) {
  match call {
    :create(name, size) => volume.create(name.path, payload(step, size * unit))
    :write(name, size) => volume.write(name.path, payload(step, size * unit))
    :write_at(name, offset, size) =>
      volume.write_at(name.path, offset * unit, payload(step, size * unit))
    :append(name, size) => volume.append(name.path, payload(step, size * unit))
    :resize(name, size) => volume.resize(name.path, size * unit)
    :rename(from, to) => volume.rename(from.path, to.path)
    :remove(name) => volume.remove(name.path)
  }
}

fn files_after(settings: Settings, take files: Files, call: Call, step: Int, unit: Size) -> Files
    fails Problem {
  match call {
    :create(name, size) => {
      if files.has(name.path) { fail :already_exists }
      files[name.path] = payload(step, size * unit)
    }
    :write(name, size) => files[name.path] = payload(step, size * unit)
    :write_at(name, offset, size) => {
      edit contents = files.get(name.path) else fail :missing
      for at, byte in payload(step, size * unit) {
        contents.grow_to(offset * unit + at + 1, 0)
        contents[offset * unit + at] = byte
      }
    }
    :append(name, size) => {
      edit contents = files.get(name.path) else fail :missing
      contents.extend(payload(step, size * unit))
    }
    :resize(name, size) => {
      edit contents = files.get(name.path) else fail :missing
      contents.truncate(size * unit)
      contents.grow_to(size * unit, 0)
    }
    :rename(from, to) => {
      if files.has(from.path) and files.has(to.path) { fail :already_exists }
      contents = files.swap_remove(from.path) else fail :missing
      files[to.path] = contents
    }
    :remove(name) => _ = files.swap_remove(name.path) else fail :missing
  }

  excess = plain.blocks_used(settings, files) - settings.block_count
  if excess > 0 { fail :full(excess) }
  files
}

// A crash leaves each page as it was, written, torn or full of garbage.
fn crash_at_random(edit image: List<u8>, pages: [Page], new_size: Size, edit rng: random.Rng) {
  old_size = image.size
  image.grow_to(new_size, 0)
  for page in pages {
    edit place = image[page.offset..][..page.bytes.size]
    tear = rng.below(page.bytes.size)
    match rng.below(4) {
      0 => {}
      1 => place.copy_from(page.bytes)
      2 => place[..tear].copy_from(page.bytes[..tear])
      else => place.fill(u8(rng.below(256)))
    }
  }

  // It may also have stopped anywhere in lengthening the image.
  if new_size > old_size {
    image.truncate(old_size + rng.below(new_size - old_size + 1))
  }
}

// Now and then, the history goes on from the recovered volume.
fn save_in_place(edit volume: Volume, edit stored: List<u8>, edit rng: random.Rng) {
  new_size = volume.image().size
  recovered = save_and_check(edit volume, edit stored, (edit crashed, pages) => {
    crash_at_random(edit crashed, pages, new_size, edit rng)
  })

  if rng.below(4) == 0 { volume = recovered }
}

// Returns the settings that the volume should then have.
fn ask_to_grow(edit volume: Volume, settings: Settings, more: Growth) -> Settings {
  block_count = max(1, settings.block_count + more)
  if block_count < settings.block_count {
    expect volume.grow(block_count) fails CannotShrink {}
    return settings
  }

  volume.grow(block_count)
  Settings { ..settings, block_count }
}

// Before each call, the volume is asked for as many more blocks as `growth` has for that step.
fn expect_agreement(first: Settings, calls: [Call], unit: Size = 1, growth: [Growth] = []) {
  var settings = first, volume = Volume.new(settings), files = Files()
  var stored = plain.image_of(settings, files), rng = random.new(calls.size)
  for step, call in calls {
    if growth.get(step) is some(more) {
      settings = ask_to_grow(edit volume, settings, more)
      expect volume.image() == plain.image_of(settings, files)
    }

    var expected: Problem? = none, actual: Problem? = none
    { files = files_after(settings, files, call, step, unit) } catch problem { expected = problem }
    run_on_volume(edit volume, call, step, unit) catch problem { actual = problem }
    expect actual == expected

    expect volume.image() == plain.image_of(settings, files)
    expect volume.check() succeeds

    if rng.below(2) == 0 { save_in_place(edit volume, edit stored, edit rng) }

    // Now and then, the history goes on from a saved image.
    if step % 5 == 4 {
      stored = copy volume.image()
      volume = Volume.open(stored)
    }

    expect volume.free_blocks() == settings.block_count - plain.blocks_used(settings, files)
    expect volume.paths() == files.keys().sorted()
    for path, contents in files {
      expect volume.read(path) == contents
      offset = min(step * unit, contents.size)
      expect volume.read_at(path, offset, 40 * unit) == contents[offset..].first_items(40 * unit)
    }
  }
}

test "after any history, the image is the plain one for the files that are left" (
  block_count: SlotCount,
  block_size: SmallBlock,
  salt: [u8; 16],
  calls: List<Call>,
) {
  expect_agreement(Settings { block_count, block_size, salt }, calls)
}

test "after any history with growing, the image is the plain one for the files that are left" (
  block_count: SlotCount,
  block_size: SmallBlock,
  salt: [u8; 16],
  steps: List<(Growth, Call)>,
) {
  settings = Settings { block_count, block_size, salt }
  expect_agreement(settings, steps.map(step => step.1), growth: steps.map(step => step.0))
}

fn random_call(edit rng: random.Rng) -> Call {
  (name, other) = (Name.all[rng.below(4)], Name.all[rng.below(4)])
  (offset, size) = (rng.below(151), rng.below(151))
  match rng.below(7) {
    0 => :create(name, size)
    1 => :write(name, size)
    2 => :write_at(name, offset, size)
    3 => :append(name, size)
    4 => :resize(name, size)
    5 => :rename(name, other)
    else => :remove(name)
  }
}

test "the image is the plain one all through a long history" {
  block_count = each(7, 16, 40)
  var rng = random.new(block_count)
  calls = List.filled_by(1000, _ => random_call(edit rng))
  expect_agreement(Settings { block_count, block_size: 32 }, calls)
}

test "the image is the plain one with blocks of the default size, and up to the largest" {
  block_size = each(512, 4096, 5000, 1 << 16)
  var rng = random.new(block_size)
  calls = List.filled_by(60, _ => random_call(edit rng))
  expect_agreement(Settings { block_count: 12, block_size }, calls, block_size / 32 + 1)
}

test "the image is the plain one as a volume grows from one block, slowly enough to fill" {
  block_size = each(32, 47, 4096, 1 << 16)
  var rng = random.new(block_size)
  calls = List.filled_by(if block_size < 4096 { 400 } else { 40 }, _ => random_call(edit rng))
  growth = List.filled_by<Growth>(calls.size, _ => Int(rng.below(calls.size) < 20))
  expect_agreement(Settings { block_count: 1, block_size }, calls, block_size / 32, growth)
}

test "no part of a large block keeps what was cut off or deleted" {
  block_size = each(4096, 4097, 1 << 16)
  settings = Settings { block_count: 3, block_size }

  // The file fills the volume, and is cut to end near a boundary between its blocks.
  contents = payload(0, 3 * block_size - 17)
  size = each(1..3) * block_size - 17 + each(-1, 0, 1)
  var volume = Volume.new(settings)
  volume.create("a", contents)
  volume.resize("a", size)
  expect volume.image() == plain.image_of(settings, Map.of_pairs([("a", copy contents[..size])]))
  volume.remove("a")
  expect volume.image() == plain.image_of(settings, Files())
}
