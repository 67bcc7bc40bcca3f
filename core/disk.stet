// The simulated disk: an image whose slots are a hash table of blocks, with linear probing.
//
// A block sits in the first slot, going forward from its home and wrapping around, that isn't held
// by a block that outranks it. Only one arrangement of any set of blocks meets that rule, so
// keeping to it after each change leaves no trace of the changes' order (Blelloch and Golovin,
// 2007).
import ./settings { Settings, header_size, tag_size }
import ./tag { Tag, vacant }

// The image is all the state there is, since the other fields can be worked out from it.
pub type Disk {
  pub readonly settings: Settings,
  pub readonly image: List<u8>,
  pub readonly used: Size,
  slots_start: Size,
}

// Where a new block went, and how many others moved to make way for it.
pub data Placement { slot: Size, moves: Size }

pub fn Disk.new(settings: Settings) -> Disk {
  var image = List.filled(settings.image_size(), u8(0))
  image[..header_size].copy_from(settings.header())
  Disk { settings, image, used: 0, slots_start: settings.slots_start() }
}

// Takes an image as it is. It isn't safe to search or change until the checker has passed it.
pub fn Disk.unchecked(settings: Settings, take image: List<u8>) -> Disk {
  require image.size == settings.image_size()

  var disk = Disk { settings, image, used: 0, slots_start: settings.slots_start() }
  for slot in 0..settings.block_count {
    if disk.tag_at(slot) != vacant { disk.used += 1 }
  }

  disk
}

pub fn Disk.free(self) -> Size { @settings.block_count - @used }

pub fn Disk.tag_at(self, slot: Size) -> Tag {
  require slot < @settings.block_count

  start = header_size + slot * tag_size
  Tag.load(@image[start..start + tag_size])
}

pub fn Disk.block(self, slot: Size) -> edit [u8] {
  require slot < @settings.block_count

  start = @block_start(slot)
  @image[start..start + @settings.block_size]
}

// Returns the slot that holds the block.
pub fn Disk.find(self, tag: Tag) -> Size? {
  var slot = tag.home(@settings.block_count)
  for _ in 0..@settings.block_count {
    held = @tag_at(slot)
    if held == tag { return slot }
    if tag.outranks(held) { return none }
    slot = @next(slot)
  }

  none
}

// Adds a block of zeros. The disk mustn't have that block already.
pub fn Disk.insert(edit self, tag: Tag) -> Placement {
  require @free() > 0, tag != vacant

  // The loser of each contest goes on to the next slot, until one takes a vacant slot.
  var carried = tag, slot = tag.home(@settings.block_count), contested = List<Size>()
  loop {
    held = @tag_at(slot)
    if carried.outranks(held) {
      @set_tag(slot, carried)
      if held == vacant { break }
      contested.push(slot)
      carried = held
    }

    slot = @next(slot)
  }

  // The blocks follow their tags, last first, so that each is copied just once.
  for from in reverse contested {
    @copy_block(from, slot)
    slot = from
  }

  if not contested.is_empty() { @block(slot).fill(0) }
  @used += 1
  Placement { slot, moves: contested.size }
}

// Erases the block in a slot, and returns how many others shifted back as a result.
pub fn Disk.remove(edit self, slot: Size) -> Size {
  require @tag_at(slot) != vacant

  var hole = slot, probe = @next(slot), moves = 0
  @set_tag(hole, vacant)
  loop {
    held = @tag_at(probe)
    if held == vacant { break }

    // The first block that had passed over the hole outranks any later one that had, since that one
    // passed over it too.
    if @distance(held.home(@settings.block_count), probe) >= @distance(hole, probe) {
      @set_tag(hole, held)
      @set_tag(probe, vacant)
      @copy_block(probe, hole)
      hole = probe
      moves += 1
    }

    probe = @next(probe)
  }

  @block(hole).fill(0)
  @used -= 1
  moves
}

fn Disk.set_tag(edit self, slot: Size, tag: Tag) {
  require slot < @settings.block_count

  start = header_size + slot * tag_size
  tag.store(edit @image[start..start + tag_size])
}

fn Disk.copy_block(edit self, from: Size, to: Size) {
  @image.copy_items(@block_start(from), @block_start(to), @settings.block_size)
}

fn Disk.block_start(self, slot: Size) -> Size { @slots_start + slot * @settings.block_size }

fn Disk.next(self, slot: Size) -> Size {
  if slot + 1 == @settings.block_count { 0 } else { slot + 1 }
}

// How many steps forward it is from one slot to another.
fn Disk.distance(self, from: Size, to: Size) -> Size {
  if from <= to { to - from } else { to + @settings.block_count - from }
}
