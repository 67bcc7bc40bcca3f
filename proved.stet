// This file is only here for its proofs. The package's users can't import it.
import ./core/disk { Disk }
import ./core/layout
import ./core/settings { Settings }
import ./core/tag { Tag, vacant }

pub type Change = add(Tag) | drop(Tag)

// Two disks that end up with the same blocks have each in the same slot, whatever their histories.
pub fn run_two_histories(settings: Settings, first: [Change], second: [Change]) -> (Disk, Disk) {
  claim if layout.has_same_blocks(result.0.tags(), result.1.tags()) {
    result.0.tags() == result.1.tags()
  }

  (a, b) = (run_history(settings, first), run_history(settings, second))
  prove if layout.has_same_blocks(a.tags(), b.tags()) { a.tags() == b.tags() } by {
    layout.only_one_layout(a.tags(), b.tags(), settings.block_count)
  }

  (a, b)
}

// It skips a change that can't be made, as a volume would refuse it.
fn run_history(settings: Settings, changes: [Change]) -> Disk {
  claim result.settings == settings and result.is_sound()

  var disk = Disk.new(settings)
  for change in changes {
    match change {
      :add(tag) => if tag != vacant and disk.free() > 0 and disk.find(tag) is none {
        _ = disk.insert(tag)
      }
      :drop(tag) => if tag != vacant and disk.find(tag) is some(slot) { _ = disk.remove(slot) }
    }
  }

  disk
}
