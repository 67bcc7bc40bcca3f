import io
import pastless { Settings, Volume }

fn main() {
  var volume = Volume.new(Settings { block_count: 1024 })  // It holds 4 MiB.
  volume.create("tips/harbor", "The contract was signed before the bids came in.")
  before = copy volume.image()

  volume.create("tips/withdrawn", "Please forget that I wrote.")
  volume.remove("tips/withdrawn")
  Console.print("{volume.image() == before}")  // true

  io.save_private("tips.img", volume.image())
  reopened = Volume.open(io.read("tips.img"))
  Console.print(reopened.read("tips/harbor").utf8_lossy())
}
