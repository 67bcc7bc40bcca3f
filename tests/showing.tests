// Saving over a stored image that the volume's own updates didn't make.
import pastless { Settings, Update, Volume }
import ./plain

fn offsets(update: Update) -> List<Size> { update.pages().map(page => page.offset) }

fn save(edit volume: Volume, edit stored: List<u8>) {
  plain.write_pages(edit stored, volume.take_update().pages())
}

test "a tip that's removed after the image was stored whole doesn't stay in it" {
  var volume = Volume.new(Settings { block_count: 1024 })
  volume.create("tips/harbor", "kept")
  volume.create("tips/withdrawn", "secret")
  var stored = copy volume.image()
  volume.remove("tips/withdrawn")
  volume.create("tips/new", "new")

  update = volume.take_update()
  plain.write_pages(edit stored, update.pages())
  expect not stored.contains("secret")
  expect stored == volume.image()
  expect offsets(update) == [4096, 20_480, 937_984, 2_990_080]
}

test "nor does one that's undone by going back to a copy or a backup" {
  var volume = Volume.new(Settings { block_count: 64 })
  var stored = copy volume.image()
  volume.create("tips/harbor", "kept")
  save(edit volume, edit stored)
  earlier = if each(true, false) { copy volume } else { Volume.open(stored) }
  volume.create("tips/withdrawn", "secret")
  save(edit volume, edit stored)
  volume = earlier
  volume.create("tips/new", "new")

  update = volume.take_update()
  for subset in 0..8 {
    var crashed = copy stored
    for at, page in update.pages() {
      if ((subset >> at) & 1) == 1 { plain.write_pages(edit crashed, [page]) }
    }

    expect Volume.recover(crashed, update).paths() == ["tips/harbor", "tips/new"]
  }

  plain.write_pages(edit stored, update.pages())
  expect stored == volume.image()
  expect offsets(update) == [0, 57_344, 188_416]
}
