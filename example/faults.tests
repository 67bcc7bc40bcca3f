// Takes a way of saving through many runs, most of which meet a fault, so that each fault also
// comes in the recovery from the others.
import io
import pastless { Damage, Settings, Volume, WrongImage }
import random { Rng }
import system { FakeDisk, Rewind }

with Fs, Disk, FileInfo, FileControl, Rewind = FakeDisk.new()

fn set_fault(edit rng: Rng) {
  match rng.below(6) {
    0 => Disk.failing_changes = [rng.below(50)]
    1 | 2 => Disk.syncs_before_failure = rng.below(25)
    3 => Disk.power_loss_after = rng.below(50)
    4 => Disk.snapshot_at = rng.below(50)  // The run is killed there, so the rest doesn't count.
    else => {}
  }
}

fn end_run(edit rng: Rng) {
  if Disk.has_snapshot() { Rewind.restore(Disk.at_snapshot(), 0) }
  if Disk.power_loss_after == 0 or rng.below(4) == 0 { Disk.restart(rng.below(1000)) }
  if rng.below(4) == 0 { Disk.drop_cache() }
  (Disk.failing_changes, Disk.syncs_before_failure) = ([], none)
  (Disk.power_loss_after, Disk.snapshot_at) = (-1, -1)
}

fn change(edit volume: Volume, edit rng: Rng) {
  settings = volume.settings()
  path = "tips/{rng.below(4)}"
  if volume.free_blocks() < 3 or rng.below(4) == 0 { volume.grow(settings.block_count + 3) }
  if volume.has(path) and rng.below(3) == 0 {
    volume.remove(path)
  } else {
    volume.write(path, List.filled(rng.below(2 * settings.block_size), u8(1 + rng.below(255))))
  }
}

// A start has to give the volume that was last reported as saved or loaded, or else one whose save
// began after that. Nothing may fail unless the disk has.
pub fn expect_no_loss(
  block_size: Int,
  seed: Int,
  start: fn() -> Volume fails io.Error | Damage | WrongImage,
  save: fn(edit Volume) fails io.Error,
) {
  var rng = random.new(seed)
  var allowed: List<List<u8>> = [Volume.new(Settings { block_count: 3, block_size }).image()]
  io.make_private_folders("desk")
  io.save("desk/image", allowed[0])
  for run in 0..=30 {
    is_faulty = run % 10 != 0
    if is_faulty { set_fault(edit rng) }
    {
      var volume = start()
      expect allowed.has(volume.image())
      if not Disk.has_snapshot() {
        allowed = [volume.image()]
        if rng.below(4) > 0 { change(edit volume, edit rng) }
        allowed.push(volume.image())
        save(edit volume)
        if not Disk.has_snapshot() { allowed = [volume.image()] }
      }
    } catch io.Error(_) {
      expect is_faulty
    }

    end_run(edit rng)
  }
}
