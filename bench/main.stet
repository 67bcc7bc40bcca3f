// Times a volume at several levels of fullness, and counts the blocks that its calls move.
//     bench [BLOCK_COUNT [BLOCK_SIZE]]
import pastless {
  BlockCount, BlockSize, CannotShrink, Damage, Problem, Settings, Volume, WrongImage,
}

const trials = 20_000

fn read_settings() -> Settings? {
  settings = match try numbers_given() {
    [] => Settings { block_count: 1 << 18 }
    [count] => Settings { block_count: try BlockCount.of(count) }
    [count, size] => Settings {
      block_count: try BlockCount.of(count),
      block_size: try BlockSize.of(size),
    }
    else => return none
  }

  if settings.block_count >= 100 { settings } else { none }
}

fn numbers_given() -> List<Int>? {
  var numbers = List<Int>()
  for arg in Env.args() { numbers.push(try arg.to_int()) }
  numbers
}

fn timed(work: fn() fails Problem | Damage | WrongImage | CannotShrink) -> Duration {
  start = Clock.monotonic()
  work()
  Clock.monotonic() - start
}

fn micros_each(total: Duration) -> Text { (total.float_seconds() * 1e6 / F64(trials)).to_fixed(2) }

// Prints a row for one-block files that come and go in a volume of others.
fn measure_small_files(edit volume: Volume, percent: Int) {
  settings = volume.settings()
  tip = List.filled(settings.block_size - 32, u8('x'))
  var used = settings.block_count - volume.free_blocks()
  while used < settings.block_count * percent / 100 {
    volume.create("{used}", tip)
    used += 1
  }

  var moves = 0, most = 0
  changing = timed(
    () => for n in 0..trials {
      path = "new/{n}"
      moved = volume.create(path, tip)
      volume.remove(path)
      moves += moved
      most = max(most, moved)
    }
  )

  reading = timed(
    () => for n in 0..trials {
      if volume.read("{n % used}") != tip { panic("a file changed") }
    }
  )

  Console.print(
    "{percent}% full: a new block moves {(F64(moves) / F64(trials)).to_fixed(2)} (at most {most}), "
      + "create and remove {micros_each(changing)} us, read {micros_each(reading)} us"
  )
}

fn measure_many_files(settings: Settings) {
  var volume = Volume.new(settings)
  for percent in [25, 50, 75, 90] { measure_small_files(edit volume, percent) }
  Console.print("list them all: {timed(() => _ = volume.paths())}")
  Console.print("check: {timed(() => volume.check())}")
}

fn half_block_tip(settings: Settings) -> List<u8> {
  List.filled(settings.block_size / 2 - 16, u8('x'))
}

fn half_full_volume(settings: Settings) -> Volume {
  var volume = Volume.new(settings)
  tip = half_block_tip(settings)
  while volume.free_blocks() > settings.block_count / 2 {
    volume.create("{volume.free_blocks()}", tip)
  }

  volume
}

// Saves one tip at a time in a half-full volume.
fn measure_updates(settings: Settings) {
  making = timed(() => _ = Volume.new(settings))
  var volume = half_full_volume(settings)
  tip = half_block_tip(settings)
  saving_all = timed(() => _ = volume.take_update().to_bytes())
  var saving = 0s, bytes = 0
  for n in 0..trials {
    saving += timed(() => {
      volume.create("new/{n}", tip)
      bytes += volume.take_update().to_bytes().size
    })

    volume.remove("new/{n}")
    _ = volume.take_update()
  }

  update = volume.take_update()
  opening = timed(() => _ = Volume.open(volume.image()))
  recovering = timed(() => _ = Volume.recover(volume.image(), update))
  Console.print("add a tip and make its update: {micros_each(saving)} us, {bytes / trials} bytes")
  Console.print(
    "make {making}, update of every tip {saving_all}, open {opening}, recover {recovering}"
  )
}

// Doubles a half-full volume, and takes the update that follows.
fn measure_growth(settings: Settings) {
  doubled = BlockCount.of(2 * settings.block_count) else return
  var volume = half_full_volume(settings)
  _ = volume.take_update()
  growing = timed(() => volume.grow(doubled))
  var pages = 0
  updating = timed(() => pages = volume.take_update().pages().size)
  mebibytes = (pages * settings.block_size) >> 20
  Console.print("double {growing}, its update {updating}, {mebibytes} MiB")
}

// The worst case is a file that takes the last free block.
fn measure_one_file(settings: Settings, percent: Int) {
  var volume = Volume.new(settings)
  contents = List.filled(settings.block_count * percent / 100 * settings.block_size - 32, u8('x'))
  creating = timed(() => volume.create("a", contents))
  reading = timed(() => if volume.read("a") != contents { panic("a file changed") })
  renaming = timed(() => volume.rename("a", "b"))
  checking = timed(() => volume.check())
  removing = timed(() => volume.remove("b"))
  Console.print(
    "one file of {percent}%: create {creating}, read {reading}, rename {renaming}, "
      + "check {checking}, remove {removing}"
  )
}

fn main() -> u8 {
  settings = read_settings() else {
    Log.line("usage: bench [BLOCK_COUNT [BLOCK_SIZE]], with at least 100 blocks")
    return 2
  }

  Console.print("{settings.block_count} blocks of {settings.block_size} bytes")
  measure_many_files(settings)
  measure_updates(settings)
  measure_growth(settings)
  for percent in [50, 100] { measure_one_file(settings, percent) }
  0
}
