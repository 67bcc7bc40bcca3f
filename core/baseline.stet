// The baseline is the image that the next update is measured from, and will be written over. That's
// the volume's image when its last update was taken, or else when it was made, opened or recovered.
// If it has been shown any since, it's the last of those.
//
// Only its hashes are kept, and they decide which pages differ. The disk's marks just save hashing
// the pages that can't. They're in the disk since it makes every write, and are reset from here.
import ./disk { Disk }
import ./hashes { Hashes, hash_at }
import ./image { Image }
import ./settings { Settings }
import ./tree { is_rising }

pub type Baseline { pub readonly hashes: Hashes }
  claim @view().bytes.size == @hashes.settings.image_size()

pub spec fn Baseline.view(self) -> Image { @hashes.view() }

// Whether the disk's next update can be measured from this baseline.
pub spec fn Baseline.suits(self, disk: Disk) -> Bool {
  @hashes.settings == Settings { ..disk.settings, block_count: @hashes.settings.block_count }
    and @hashes.settings.block_count <= disk.settings.block_count
    and (@is_smaller_than(disk) or disk.marked_against == @view().bytes)
}

pub fn Baseline.new(take hashes: Hashes) -> Baseline {
  proved require hashes.view().bytes.size == hashes.settings.image_size()
  claim result.view() == (old hashes).view()

  Baseline { hashes }
}

// Becomes the disk's image. Returns the pages that differed or lay past its end, in rising order.
pub fn Baseline.catch_up(edit self, edit disk: Disk) -> List<Size> {
  spec before = (old self).view()
  spec now = (old disk).view()
  proved require @suits(disk)
  claim disk.view() == now and disk.used == old disk.used
  claim @view() == now and @suits(disk)
  claim is_rising(result) and every page in result { page < now.page_count() }
  claim every page in 0..now.page_count() {
    result.has(page) == (page >= before.page_count() or hash_at(now, page) != hash_at(before, page))
  }

  touched = disk.take_touched()
  if @is_smaller_than(disk) {
    @hashes.refresh_all(disk.settings, disk.image)
  } else {
    @hashes.refresh_touched(disk.image, touched)
  }
}

// Becomes a stored image, which has these settings.
pub fn Baseline.reset_to(edit self, settings: Settings, image: [u8], edit disk: Disk) {
  proved require settings == Settings { ..disk.settings, block_count: settings.block_count }
  proved require settings.block_count <= disk.settings.block_count
  proved require image.size == settings.image_size()
  claim disk.view() == (old disk).view() and disk.used == old disk.used
  claim @view() == Image { settings, bytes: image } and @suits(disk)

  @hashes = Hashes.of(settings, image)
  if not @is_smaller_than(disk) { disk.reset_marks_against(image) }
}

// The disk's marks don't count against a smaller image. They only follow writes to an image of one
// size, so they miss the added pages, and all that growing has moved.
fn Baseline.is_smaller_than(self, disk: Disk) -> Bool {
  @hashes.settings.block_count < disk.settings.block_count
}
