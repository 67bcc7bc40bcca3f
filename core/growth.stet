// Moves a disk's files to a larger one.
//
// Every block's home depends on the number of slots, so the image is rebuilt. Inserting the blocks
// one by one would be slow just when growing is wanted, on a disk that's nearly full.
import ./checker
import ./disk { Disk }
import ./file
import ./image { Image }
import ./rebuild
import ./record { entry_of }
import ./settings { BlockCount, Settings }
import ./tag { Owner }

pub fn grown(disk: Disk, block_count: BlockCount) -> Disk {
  proved require file.is_intact(disk) and block_count >= disk.settings.block_count
  claim result.settings == Settings { ..disk.settings, block_count }
  claim file.is_intact(result) and result.used == disk.used
  claim every owner: Owner {
    entry_of(result.view(), owner) == entry_of(disk.view(), owner)
  }

  settings = Settings { ..disk.settings, block_count }
  documents = checker.find_files(disk) catch _ { panic("an intact disk has only whole files") }
  image = rebuild.image_of(settings, documents)
  proof record.same_files_same_room(disk.view(), Image { settings, bytes: image })
  Disk.unchecked(settings, image)
}
