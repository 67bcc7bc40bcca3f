// The package's rules, in terms of its public calls alone. This file is only here for its proofs,
// and the package's users can't import it.
import ./core/hashes { never_collide }
import ./core/image { Image }
import ./core/tag { Owner }
import ./core/update { has_byte, has_page, is_from }
import ./pastless {
  BlockCount, CannotShrink, Damage, DamagedUpdate, Mismatch, Problem, Settings, Update, Volume,
  WrongImage,
}

// Two volumes with the same settings, paths and contents are identical byte for byte. They can be
// any two, however they were made or opened, and whatever has been done to them since.
pub proof fn same_files_same_image(a: Volume, b: Volume) {
  require a.settings() == b.settings(), a.paths() == b.paths()
  require every path in a.paths() { a.read(path) == b.read(path) }
  claim a.image() == b.image()

  // Each file is listed under the path that its hash came from, so none can hide from these calls.
  prove every owner: Owner { a.file_of(owner) == b.file_of(owner) }

  a.is_fixed_by_its_files(b)
}

// A file that was just added can always be deleted, which restores the earlier image exactly.
pub fn add_and_delete(edit volume: Volume, path: Str, contents: [u8]) {
  claim never panics
  claim volume.image() == (old volume).image()

  volume.create(path, contents) catch _ { return }
  volume.remove(path) catch _ { never }
  proof volume.is_fixed_by_its_files(old volume)
}

// A file reads back as it was written, and any file whose path has another hash reads as it did.
pub fn write_and_read(edit volume: Volume, path: Str, contents: [u8], other: Str) fails Problem {
  claim if succeeds { volume.read(path) == contents }
  claim if volume.owner_of(other) != volume.owner_of(path)
      and (old volume).read(other) returns was {
    volume.read(other) == was
  }

  volume.write(path, contents)
}

// A volume's image always opens, and gives a volume that has the same settings and image.
pub fn save_and_open(volume: Volume) -> Volume fails Damage {
  claim succeeds and result.settings() == volume.settings() and result.image() == volume.image()

  Volume.open(volume.image())
}

// No call can damage a volume, so only a fault outside the program could make its check fail.
pub fn check_any(volume: Volume) fails Damage {
  claim succeeds

  volume.check()
}

// Growing loses no file, adds none, and changes no path or contents.
pub fn grow_and_read(edit volume: Volume, block_count: BlockCount, path: Str) fails CannotShrink {
  claim volume.has(path) == (old volume).has(path)
  claim if (old volume).read(path) returns was { volume.read(path) == was }
  claim every listed: Text {
    volume.paths().has(listed) == (old volume).paths().has(listed)
  }

  volume.grow(block_count)
  proof lists_no_more(volume, old volume)
  proof lists_no_more(old volume, volume)
}

proof fn lists_no_more(a: Volume, b: Volume) {
  require a.settings().salt == b.settings().salt
  require every owner: Owner { a.file_of(owner) == b.file_of(owner) }
  claim every path in a.paths() { b.paths().has(path) }

  prove every path in a.paths() { b.paths().has(path) } by {
    prove b.file_of(a.owner_of(path)) is some(entry) and entry.path == path.bytes
  }
}

// A grown volume's image is that of any volume that has as many blocks and the same files, such as
// one that was made that large.
pub fn grow_like(edit volume: Volume, other: Volume) fails CannotShrink {
  spec block_count = other.settings().block_count
  proved require other.settings() == Settings { ..volume.settings(), block_count }
  proved require volume.paths() == other.paths()
  proved require every path in volume.paths() { volume.read(path) == other.read(path) }
  claim succeeds == (block_count >= (old volume).settings().block_count)
  claim if succeeds { volume.image() == other.image() }

  prove every owner: Owner { volume.file_of(owner) == other.file_of(owner) }
  volume.grow(other.settings().block_count)
  proof volume.is_fixed_by_its_files(other)
}

// Writing an update over the stored image makes it the volume's. Only showing an image changes
// the baseline otherwise, so that also holds for the next update, and for each in turn.
pub fn save_in_place(edit volume: Volume, edit stored: List<u8>) {
  spec now = (old volume).view()
  proved require stored == volume.baseline_view().bytes
    and never_collide(volume.baseline_view(), volume.view())
  claim stored == (old volume).image()
    and stored == volume.image()
    and stored == volume.baseline_view().bytes

  latest = take_changed_pages(edit volume)
  for done, page in latest.pages() {
    invariant old stored.size <= stored.size <= now.bytes.size
    invariant every earlier in latest.pages()[..done] {
      earlier.offset + earlier.bytes.size <= stored.size
    }

    invariant every at in 0..stored.size {
      if has_byte(latest.pages()[..done], at) {
        stored[at] == now.bytes[at]
      } else {
        at >= old stored.size or stored[at] == (old stored)[at]
      }
    }

    // Like a file, the image is lengthened by a write past its end.
    stored.grow_to(page.offset + page.bytes.size, 0)
    stored[page.offset..page.offset + page.bytes.size].copy_from(page.bytes)
  }

  prove has_byte(latest.pages(), now.bytes.size - 1) or old stored.size == now.bytes.size
}

// Whatever a shown image held, writing the next update over it leaves just the volume's image.
pub fn show_and_save(edit volume: Volume, edit stored: List<u8>) fails Mismatch {
  proved require every block_count: BlockCount {
    settings = Settings { ..volume.settings(), block_count }
    if settings.image_size() == stored.size {
      never_collide(Image { settings, bytes: stored }, volume.view())
    }
  }

  claim volume.image() == (old volume).image()
  claim if succeeds { stored == volume.image() }

  volume.show_stored(stored)
  save_in_place(edit volume, edit stored)
}

// A volume can be shown the image of any other with its block size and salt, and no more blocks.
pub fn show_another(edit volume: Volume, other: Volume) fails Mismatch {
  spec own = (old volume).settings()
  claim if other.settings().block_size == own.block_size
      and other.settings().salt == own.salt
      and other.settings().block_count <= own.block_count {
    succeeds
  }

  volume.show_stored(other.image())
}

// An update has exactly the pages that differ.
pub fn take_changed_pages(edit volume: Volume) -> Update {
  spec before = (old volume).baseline_view()
  spec now = (old volume).view()
  spec page_size = now.settings.block_size
  proved require never_collide(volume.baseline_view(), volume.view())
  claim volume.view() == now and volume.baseline_view() == now and is_from(result, now)
  claim every page in 0..now.page_count() {
    has_page(result.pages(), page * page_size) == differs(before, now, page)
  }

  claim every at in 0..now.bytes.size {
    has_byte(result.pages(), at) == differs(before, now, at / page_size)
  }

  claim every at in 0..now.bytes.size {
    has_byte(result.pages(), at) or (at < before.bytes.size and now.bytes[at] == before.bytes[at])
  }

  latest = volume.take_update()
  prove every at in 0..now.bytes.size {
    differs(before, now, at / page_size)
      or (at < before.bytes.size and now.bytes[at] == before.bytes[at])
  } by {
    before.same_byte_if_same_page(now, at)
  }

  latest
}

// Whether a page is past the earlier image's end, or holds other bytes than it did.
spec fn differs(before: Image, now: Image, page: Int) -> Bool {
  page >= before.page_count() or now.page(page) != before.page(page)
}

// If two volumes have the same image, and differ from their last in the same pages, then their
// updates are the same byte for byte, whatever those pages held and whatever calls changed them.
pub fn take_both(edit a: Volume, edit b: Volume) -> (Update, Update) {
  proved require a.view() == b.view()
  proved require never_collide(a.baseline_view(), a.view())
    and never_collide(b.baseline_view(), b.view())
  proved require every page in 0..a.view().page_count() {
    differs(a.baseline_view(), a.view(), page) == differs(b.baseline_view(), b.view(), page)
  }

  claim result.0 == result.1 and result.0.to_bytes() == result.1.to_bytes()

  first = take_changed_pages(edit a)
  second = take_changed_pages(edit b)
  proof update.same_pages_same_update(first, second, a.view())
  (first, second)
}

// An update is stored, and a crash leaves anything at all in the pages that were to be written.
// Any of those may be missing from the image's end, as after growing. Recovery then gives the
// volume that the update was taken from.
pub fn crash_and_recover(edit volume: Volume, crashed: [u8]) -> Volume
    fails DamagedUpdate | WrongImage {
  spec before = (old volume).baseline_view()
  spec now = (old volume).view()
  spec page_size = now.settings.block_size
  proved require never_collide(before, now) and crashed.size <= now.bytes.size
  proved require every at in 0..now.bytes.size {
    differs(before, now, at / page_size)
      or (at < crashed.size and crashed.get(at) == before.bytes.get(at))
  }

  claim succeeds and result.view() == now and result.baseline_view() == now

  latest = take_changed_pages(edit volume)
  proof update.mends(latest, now, crashed)
  Volume.recover(crashed, Update.from_bytes(latest.to_bytes()))
}

// Whatever image it's given, recovery succeeds just if the update holds all that's missing from it,
// and its pages make it the volume's.
pub fn recover_any(edit volume: Volume, stored: [u8]) -> (Update, Volume?) {
  spec now = (old volume).view()
  claim if never_collide(update.applied(result.0, stored), now) {
    (result.1 is not none)
        == (update.completes(result.0, stored.size)
          and update.applied(result.0, stored).bytes == now.bytes)
      and if result.1 is some(recovered) { recovered.view() == now }
  }

  latest = volume.take_update()
  spec outcome = update.applied(latest, stored)
  prove if update.is_named_by(latest, outcome) and never_collide(outcome, now) {
    outcome == now
  } by {
    hashes.root_fixes_image(outcome, now)
  }

  recovered = Volume.recover(stored, latest) catch _ { return (latest, none) }
  (latest, recovered)
}
