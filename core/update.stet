// An update is the pages that have changed in an image, and a hash of the whole new image.
//
// It doesn't name the image that it follows, since that would be a hash of deleted contents.
import ./hashes { Digest, Hashes }
import ./settings { Settings }

// One block's worth of an image, and where in the image it goes.
pub data Page { offset: Size, bytes: List<u8> }

pub type Update { settings: Settings, root: Digest, changed: List<Page> }

Update is Equal

// Copies the pages with these indexes from an image that has these hashes.
pub fn of_pages(image: [u8], hashes: Hashes, indexes: [Size]) -> Update {
  settings = hashes.settings
  changed = indexes.map(index => {
    Page { offset: index * settings.block_size, bytes: settings.page(image, index) }
  })

  Update { settings, root: hashes.root(), changed }
}

// The pages to write over the stored image, by rising offset. There may be none.
pub fn Update.pages(self) -> [Page] { @changed }
