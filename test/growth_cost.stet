// Taking a half-full volume of 1 GiB to 2 GiB has to take under ten seconds. So does adding one
// block to a full one, which leaves the layout at its most crowded.
import pastless { BlockCount, Settings, Volume }
import ./filling { fill_up }

const block_count = 1 << 18

fn tip(number: Int) -> List<u8> { List.filled(2048, u8(number % 255 + 1)) }

fn grow_in_time(edit volume: Volume, count: BlockCount) {
  start = Clock.monotonic()
  volume.grow(count)
  time = Clock.monotonic() - start
  if time >= 10s { panic("growing to {count} blocks took {time}") }
}

fn with_tips(count: BlockCount) -> Volume {
  var volume = Volume.new(Settings { block_count: count })
  for number in 0..block_count / 2 { volume.create("tips/{number}", tip(number)) }
  volume
}

fn double_half_full() {
  var volume = with_tips(block_count)
  grow_in_time(edit volume, 2 * block_count)
  if volume.image() != with_tips(2 * block_count).image() { panic("growing left another image") }
}

fn add_block_to_full() {
  var volume = with_tips(block_count)
  fill_up(edit volume, "filler")
  grow_in_time(edit volume, block_count + 1)
  volume.create("last", "x")
  for number in 0..block_count / 2 {
    if volume.read("tips/{number}") != tip(number) { panic("a tip changed") }
  }
}

fn main() {
  double_half_full()
  add_block_to_full()
}
