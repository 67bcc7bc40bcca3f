// On a half-full volume of 1 GiB, adding a tip and making its update's bytes has to average under a
// millisecond. Showing it an image may take about as long as opening, but the next update mustn't.
import pastless { Settings, Volume }

const trials = 5000

fn save_tip(edit volume: Volume, path: Str, tip: [u8]) -> Duration {
  start = Clock.monotonic()
  volume.create(path, tip)
  if not volume.take_update().to_bytes().contains(tip) { panic("an update missed its tip") }
  Clock.monotonic() - start
}

// It takes the best of three tries, since one stall would spoil so few.
fn show_and_save(edit volume: Volume, tip: [u8]) {
  opening_start = Clock.monotonic()
  stored = Volume.open(volume.image())
  opening = Clock.monotonic() - opening_start

  var showing = forever, saving = forever
  for number in 0..3 {
    start = Clock.monotonic()
    volume.show_stored(stored.image())
    showing = min(showing, Clock.monotonic() - start)
    saving = min(saving, save_tip(edit volume, "shown/{number}", tip))
  }

  if showing > opening * 2 { panic("showing took {showing}, and opening {opening}") }
  if saving > opening / 50 { panic("after showing, a tip and its update took {saving}") }
}

fn main() {
  var volume = Volume.new(Settings { block_count: 1 << 18 })
  tip = List.filled(2048, u8('x'))
  for number in 0..1 << 17 { volume.create("tips/{number}", tip) }

  // A large update mustn't slow the small ones that follow it.
  _ = volume.take_update()
  var total = 0s
  for number in 0..trials { total += save_tip(edit volume, "new/{number}", tip) }

  average = total / trials
  if average >= 1ms { panic("a tip and its update took {average}") }
  show_and_save(edit volume, tip)
}
