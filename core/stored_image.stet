// Which stored images a volume can be shown. Only their headers and lengths count.
import ./settings { BlockCount, Settings }

pub type Mismatch =
  | bad_header
  | other_block_size
  | other_salt
  | more_blocks(BlockCount)  // It holds the image's count, which the volume could grow to.
  | wrong_size(Size)         // It holds the size that the header calls for.

Mismatch is Shown {
  fn text(self) -> Text {
    match self {
      :bad_header => "the stored image doesn't begin with a volume's header"
      :other_block_size => "the stored image has another block size"
      :other_salt => "the stored image has another salt"
      :more_blocks(count) => "the stored image has {count} blocks, which is more than the volume"
      :wrong_size(size) => "the stored image should be {size} bytes long"
    }
  }
}

pub fn settings_of(image: [u8], own: Settings) -> Settings fails Mismatch {
  claim succeeds == matches(image, own)
  claim if succeeds {
    result == Settings { ..own, block_count: result.block_count }
      and result.block_count <= own.block_count
      and image.size == result.image_size()
  }

  stored = Settings.from_image(image) catch bad {
    fail match bad {
      :header => :bad_header
      :size(size) => :wrong_size(size)
    }
  }

  if stored.block_size != own.block_size { fail :other_block_size }
  if stored.salt != own.salt { fail :other_salt }
  if stored.block_count > own.block_count { fail :more_blocks(stored.block_count) }
  stored
}

// Whether the image has the header and the length that these settings give, or would with fewer
// blocks.
pub spec fn matches(image: [u8], own: Settings) -> Bool {
  any stored: Settings {
    stored.block_size == own.block_size
      and stored.salt == own.salt
      and stored.block_count <= own.block_count
      and image.size == stored.image_size()
      and image.starts_with(stored.header())
  }
}
