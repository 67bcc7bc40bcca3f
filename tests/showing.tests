// Saving over a stored image that the volume's own updates didn't make.
import codec
import pastless { Mismatch, Settings, Update, Volume }
import sha256
import sim
import ./helpers { just_a, new_volume, offsets_of, save_and_check, take_pages }
import ./plain

const a_and_secret: List<(Text, Text)> = [("a", "one"), ("b", "secret")]

fn save(edit volume: Volume, edit stored: List<u8>) {
  plain.write_pages(edit stored, volume.take_update().pages())
}

test "a tip that's removed after the image was stored whole doesn't stay in it" {
  var volume = Volume.new(Settings { block_count: 1024 })
  volume.create("tips/harbor", "kept")
  volume.create("tips/withdrawn", "secret")
  var stored = copy volume.image()
  is_shown_first = each(true, false)
  if is_shown_first { volume.show_stored(stored) }
  volume.remove("tips/withdrawn")
  volume.create("tips/new", "new")
  if not is_shown_first { volume.show_stored(stored) }

  update = volume.take_update()
  plain.write_pages(edit stored, update.pages())
  expect not stored.contains("secret")
  expect stored == volume.image()
  expect offsets_of(update) == [4096, 20_480, 937_984, 2_990_080]
}

test "a tip that's undone by going back to a copy or a backup doesn't stay in the stored image" {
  var volume = Volume.new(Settings { block_count: 64 })
  var stored = copy volume.image()
  volume.create("tips/harbor", "kept")
  save(edit volume, edit stored)
  earlier = if each(true, false) { copy volume } else { Volume.open(stored) }
  volume.create("tips/withdrawn", "secret")
  save(edit volume, edit stored)
  volume = earlier
  volume.show_stored(stored)
  volume.create("tips/new", "new")

  update = volume.take_update()
  for subset in 0..8 {
    var crashed = copy stored
    for at, page in update.pages() {
      if ((subset >> at) & 1) == 1 { plain.write_pages(edit crashed, [page]) }
    }

    expect Volume.recover(crashed, update).paths() == ["tips/harbor", "tips/new"]
  }

  plain.write_pages(edit stored, update.pages())
  expect stored == volume.image()
  expect offsets_of(update) == [0, 57_344, 188_416]
}

fn update_over_eight_blocks(deleted: Str) -> Update {
  var volume = new_volume(9, just_a)
  var stored = copy new_volume(8, [("a", "one"), ("b", deleted)]).image()
  expect stored.size == 832
  volume.show_stored(stored)
  update = take_pages(edit volume, [0, 192, 256, 704, 768, 832])
  plain.write_pages(edit stored, update.pages())
  expect stored == volume.image() and stored.size == 896
  update
}

test "the shown image may have fewer blocks, and its contents leave no mark on the update" {
  expect update_over_eight_blocks("secret").to_bytes()
    == update_over_eight_blocks("another").to_bytes()
}

test "a shown image needn't pass the checker, and the last that's shown counts" {
  var volume = new_volume(9, just_a), damaged = copy volume.image()
  damaged[320] = 1
  expect Volume.open(damaged) fails :differs(320)
  volume.show_stored(damaged)
  take_pages(edit volume, [320])
  take_pages(edit volume, [])

  volume.show_stored(if each(true, false) { damaged } else { copy new_volume(8).image() })
  volume.show_stored(new_volume(9, just_a).image())
  take_pages(edit volume, [])
}

test "an image with the wrong header or length is refused, and changes nothing" {
  var volume = new_volume(9, just_a)
  own = copy volume.image()
  settings = volume.settings()
  refused: List<(List<u8>, Mismatch)> = [
    (Volume.new(Settings { ..settings, block_count: 16 }).image(), :more_blocks(16)),
    (Volume.new(Settings { ..settings, block_count: 10 }).image(), :more_blocks(10)),
    (Volume.new(Settings { ..settings, block_size: 32 }).image(), :other_block_size),
    (Volume.new(Settings { ..settings, salt: [1; 16] }).image(), :other_salt),
    (own[..895], :wrong_size(896)),
    (own + [0], :wrong_size(896)),
    (new_volume(8).image() + own[832..], :wrong_size(832)),
    (own.replace("PASTLES1", "PASTLES2"), :bad_header),
    ([], :bad_header),
  ]

  for (image, expected) in refused {
    var actual: Mismatch? = none
    volume.show_stored(image) catch mismatch { actual = mismatch }
    expect actual == expected
  }

  expect volume.image() == own
  take_pages(edit volume, [256, 768])
}

fn refusal(edit volume: Volume, image: [u8]) -> Text? {
  volume.show_stored(image) catch mismatch { return "{mismatch}" }
  none
}

test "a shown image with several faults is refused for the first, which the message names" {
  var volume = new_volume(9)
  larger = Settings { block_count: 16, block_size: 64 }
  salted = Settings { ..larger, salt: [1; 16] }
  foreign = copy Volume.new(Settings { ..salted, block_size: 32 }).image()
  short = foreign[..foreign.size - 1]
  expect refusal(edit volume, concat(["Q", short[1..]]))
    == "the stored image doesn't begin with a volume's header"
  expect refusal(edit volume, short) == "the stored image should be 1056 bytes long"
  expect refusal(edit volume, foreign) == "the stored image has another block size"
  expect refusal(edit volume, Volume.new(salted).image()) == "the stored image has another salt"
  expect refusal(edit volume, Volume.new(larger).image())
    == "the stored image has 16 blocks, which is more than the volume"
}

test "growing doesn't undo showing" {
  var volume = new_volume(8, just_a)
  volume.show_stored(new_volume(8, a_and_secret).image())
  volume.grow(9)
  bytes = take_pages(edit volume, [0, 192, 256, 704, 768, 832]).to_bytes()
  expect bytes.size == 544 and codec.hex(sha256.sha256(bytes)).starts_with("a0712869ee154904")
  expect take_pages(edit volume, []).to_bytes().size == 112
}

test "a backup from before growing can be saved, once it has grown as large as the stored image" {
  var volume = Volume.open(new_volume(8, just_a).image())
  var stored = copy new_volume(10, a_and_secret).image()
  expect volume.show_stored(stored) fails :more_blocks(10)
  volume.grow(10)
  volume.show_stored(stored)
  plain.write_pages(edit stored, take_pages(edit volume, [256, 896]).pages())
  expect stored == volume.image() and stored.size == 1024
}

test "a refused image doesn't undo showing an earlier one" {
  var volume = new_volume(8, just_a)
  _ = volume.take_update()
  volume.show_stored(new_volume(8, a_and_secret).image())
  expect volume.show_stored([]) fails :bad_header
  take_pages(edit volume, [256, 768])
}

test "showing makes no copy of the image" {
  var volume = Volume.new(Settings { block_count: 256 }), full = copy volume
  full.create("a", "secret".repeat(170_000))
  expect sim.bytes_allocated(() => volume.show_stored(full.image())) < full.image().size / 16
}

type Name = a | b | h
type Length = Int where 0 <= it <= 40
type SmallBlock = Int where 32 <= it <= 70

type Event = write(Name, Length) | remove(Name) | grow | save | keep_copy | diverge(Divergence)

// The ways for a volume to be wrong about what's stored.
type Divergence = store_whole | go_back | open_backup | start_afresh | drop_update | damage(u16, u8)

fn diverge(edit volume: Volume, edit stored: List<u8>, kept: Volume, how: Divergence) {
  match how {
    :store_whole => stored = copy volume.image()
    :go_back => volume = copy kept
    :open_backup => volume = Volume.open(kept.image())
    :start_afresh => volume = Volume.new(volume.settings())
    :drop_update => _ = volume.take_update()
    :damage(at, byte) => stored[32 + Int(at) % (stored.size - 32)] = byte
  }

  // A stored image never shrinks, so a volume from before it grew has to grow too.
  volume.grow(max(volume.settings().block_count, Int(stored.load_le32(12))))
  volume.show_stored(stored)
}

test "whatever was stored, a save writes just the pages that differ, and leaves the volume's image" (
  block_size: SmallBlock,
  salt: [u8; 16],
  events: List<Event>,
) {
  var volume = Volume.new(Settings { block_count: 6, block_size, salt })
  var stored = copy volume.image(), kept = copy volume
  for step, event in events + [:save] {
    match event {
      :write(name, size) => _ = volume.write(name.name, List.filled(size, u8(step % 255 + 1)))
      :remove(name) => if volume.has(name.name) { volume.remove(name.name) }
      :grow => volume.grow(volume.settings().block_count + 1)
      :keep_copy => kept = copy volume
      :diverge(how) => diverge(edit volume, edit stored, kept, how)
      :save => _ = save_and_check(edit volume, edit stored, (edit crashed, pages) => {
        plain.write_pages(edit crashed, pages.first_items(step % 4))
      })
    }
  }
}
