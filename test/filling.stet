// A helper for the scripts in this folder. It has no `main`, so it isn't one itself.
import pastless { Volume }

// A file's blocks begin with the sizes of its contents and its path, in 8 bytes each.
const bytes_for_sizes = 16

// Adds a file that takes every free block, to the last byte.
pub fn fill_up(edit volume: Volume, path: Str) {
  room = volume.free_blocks() * volume.settings().block_size
  volume.create(path, List.filled(room - bytes_for_sizes - path.size, u8('#')))
  if volume.free_blocks() != 0 { panic("the volume should be full") }
}
