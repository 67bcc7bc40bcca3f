// The package's rules, in terms of its public calls alone. This file is only here for its proofs,
// and the package's users can't import it.
import ./core/tag { Owner }
import ./pastless { Damage, Problem, Volume }

// Two volumes with the same settings, paths and contents are identical byte for byte. They can be
// any two, however they were made or opened, and whatever has been done to them since.
pub proof fn same_files_same_image(a: Volume, b: Volume) {
  require a.settings() == b.settings(), a.paths() == b.paths()
  require every path in a.paths() { a.read(path) == b.read(path) }
  claim a.image() == b.image()

  // Each file is listed under the path that its hash came from, so none can hide from these calls.
  prove every owner: Owner { a.file_of(owner) == b.file_of(owner) }

  a.is_fixed_by_its_files(b)
}

// A file that was just added can always be deleted, which restores the earlier image exactly.
pub fn add_and_delete(edit volume: Volume, path: Str, contents: [u8]) {
  claim never panics
  claim volume.image() == (old volume).image()

  volume.create(path, contents) catch _ { return }
  volume.remove(path) catch _ { never }
  proof volume.is_fixed_by_its_files(old volume)
}

// A file reads back as it was written, and any file whose path has another hash reads as it did.
pub fn write_and_read(edit volume: Volume, path: Str, contents: [u8], other: Str) fails Problem {
  claim if succeeds { volume.read(path) == contents }
  claim if volume.owner_of(other) != volume.owner_of(path)
      and (old volume).read(other) returns was {
    volume.read(other) == was
  }

  volume.write(path, contents)
}

// A volume's image always opens, and gives a volume that has the same settings and image.
pub fn save_and_open(volume: Volume) -> Volume fails Damage {
  claim succeeds and result.settings() == volume.settings() and result.image() == volume.image()

  Volume.open(volume.image())
}

// No call can damage a volume, so only a fault outside the program could make its check fail.
pub fn check_any(volume: Volume) fails Damage {
  claim succeeds

  volume.check()
}
