// On a half-full volume of 1 GiB, adding a tip and making its update's bytes has to average under a
// millisecond.
import pastless { Settings, Volume }

const trials = 5000

fn main() {
  var volume = Volume.new(Settings { block_count: 1 << 18 })
  tip = List.filled(2048, u8('x'))
  for number in 0..1 << 17 { volume.create("tips/{number}", tip) }

  // A large update mustn't slow the small ones that follow it.
  _ = volume.take_update()
  start = Clock.monotonic()
  for number in 0..trials {
    volume.create("new/{number}", tip)
    if not volume.take_update().to_bytes().contains(tip) { panic("an update missed its tip") }
  }

  average = (Clock.monotonic() - start) / trials
  if average >= 1ms { panic("a tip and its update took {average}") }
}
