// The simulated disk: an image whose slots are a hash table of blocks, with linear probing.
//
// A block sits in the first slot, going forward from its home and wrapping around, that isn't held
// by a block that outranks it. Only one arrangement of any set of blocks meets that rule, so
// keeping to it after each change leaves no trace of the changes' order (Blelloch and Golovin,
// 2007).
import ./layout { beats, home_of, is_between }
import ./settings { Settings, header_size, tag_size }
import ./tag { Tag, vacant }

// The image is all the state there is, since the other fields can be worked out from it.
pub type Disk {
  pub readonly settings: Settings,
  pub readonly image: List<u8>,
  pub readonly used: Size,
  slots_start: Size,
}
  claim header_size + @settings.block_count * tag_size <= @slots_start

pub spec fn Disk.tags(self) -> [Tag] {
  opaque

  claim result.size == @settings.block_count

  range_list(0, @settings.block_count).map(slot => stored_tag(@image, slot))
}

spec fn stored_tag(image: [u8], slot: Int) -> Tag {
  start = header_size + slot * tag_size
  if slot < 0 or start + tag_size > image.size {
    vacant
  } else {
    Tag.load(image[start..start + tag_size])
  }
}

pub spec fn Disk.is_settled(self) -> Bool { layout.is_settled(@tags(), @settings.block_count) }

// Where a new block went, and how many others moved to make way for it.
pub data Placement { slot: Size, moves: Size }

pub fn Disk.new(settings: Settings) -> Disk {
  claim result.settings == settings and result.is_settled()
  claim every held in result.tags() { held == vacant }

  var image = List.filled(settings.image_size(), u8(0))
  image[..header_size].copy_from(settings.header())
  Disk { settings, image, used: 0, slots_start: settings.slots_start() }
}

// Takes an image as it is. It isn't safe to search or change until the checker has passed it.
pub fn Disk.unchecked(settings: Settings, take image: List<u8>) -> Disk {
  require image.size == settings.image_size()

  var disk = Disk { settings, image, used: 0, slots_start: settings.slots_start() }
  for slot in 0..settings.block_count {
    if disk.tag_at(slot) != vacant { disk.used += 1 }
  }

  disk
}

pub fn Disk.free(self) -> Size { @settings.block_count - @used }

pub fn Disk.tag_at(self, slot: Size) -> Tag {
  require slot < @settings.block_count
  claim result == @tags()[slot]

  start = header_size + slot * tag_size
  Tag.load(@image[start..start + tag_size])
}

pub fn Disk.block(self, slot: Size) -> edit [u8] {
  require slot < @settings.block_count

  start = @block_start(slot)
  @image[start..start + @settings.block_size]
}

// Returns the slot that holds the block.
pub fn Disk.find(self, tag: Tag) -> Size? {
  claim if result is some(found) { found < @settings.block_count and @tags()[found] == tag }
  claim if @is_settled() and tag != vacant and @tags().has(tag) { result is not none }

  proof layout.is_strict_order()
  spec home = home_of(tag, @settings.block_count)
  var slot = tag.home(@settings.block_count)
  for steps in 0..@settings.block_count {
    invariant slot < @settings.block_count
      and (slot == home + steps or slot == home + steps - @settings.block_count)
    invariant every at in 0..@settings.block_count {
      if home <= at < home + steps or at < home + steps - @settings.block_count {
        @tags()[at] != tag
      }
    }

    held = @tag_at(slot)
    if held == tag { return slot }
    if tag.outranks(held) { return none }
    slot = @next(slot)
  }

  none
}

// Adds a block of zeros. The disk mustn't have that block already.
pub fn Disk.insert(edit self, tag: Tag) -> Placement {
  require @free() > 0, tag != vacant
  spec before = (old self).tags()
  claim if (old self).is_settled() and not before.has(tag) {
    @is_settled() and every other: Tag {
      other == vacant or @tags().has(other) == (before.has(other) or other == tag)
    }
  }

  // The loser of each contest goes on to the next slot, until one takes a vacant slot.
  var carried = tag, slot = tag.home(@settings.block_count), contested = List<Size>()
  loop {
    invariant if (old self).is_settled() and not before.has(tag) {
      layout.is_carrying(@tags(), @settings.block_count, carried, slot) and every other: Tag {
        other == vacant
          or (@tags().has(other) or other == carried) == (before.has(other) or other == tag)
      }
    }

    proof layout.contest(@tags(), @settings.block_count, carried, slot)
    held = @tag_at(slot)
    if carried.outranks(held) {
      @set_tag(slot, carried)
      if held == vacant { break }
      contested.push(slot)
      carried = held
    }

    slot = @next(slot)
  }

  // The blocks follow their tags, last first, so that each is copied just once.
  spec after = @tags()
  for from in reverse contested {
    invariant @tags() == after

    @copy_block(from, slot)
    slot = from
  }

  if not contested.is_empty() { @erase_block(slot) }
  @used += 1
  Placement { slot, moves: contested.size }
}

// Erases the block in a slot, and returns how many others shifted back as a result.
pub fn Disk.remove(edit self, slot: Size) -> Size {
  require @tag_at(slot) != vacant
  spec before = (old self).tags()
  claim if (old self).is_settled() {
    @is_settled() and every other: Tag {
      other == vacant or @tags().has(other) == (before.has(other) and other != before[slot])
    }
  }

  proof layout.open_hole(before, @settings.block_count, slot)
  var hole = slot, probe = @next(slot), moves = 0
  @set_tag(hole, vacant)
  loop {
    invariant if (old self).is_settled() {
      layout.is_filling(@tags(), @settings.block_count, hole, probe) and every other: Tag {
        other == vacant or @tags().has(other) == (before.has(other) and other != before[slot])
      }
    }

    proof layout.shift_back(@tags(), @settings.block_count, hole, probe)
    held = @tag_at(probe)
    if held == vacant { break }

    // The first block that had passed over the hole outranks any later one that had, since that one
    // passed over it too.
    if @distance(held.home(@settings.block_count), probe) >= @distance(hole, probe) {
      @set_tag(hole, held)
      @set_tag(probe, vacant)
      @copy_block(probe, hole)
      hole = probe
      moves += 1
    }

    probe = @next(probe)
  }

  @erase_block(hole)
  @used -= 1
  moves
}

fn Disk.set_tag(edit self, slot: Size, tag: Tag) {
  require slot < @settings.block_count
  claim @tags() == (old self).tags().with_item_at(slot, tag)

  start = header_size + slot * tag_size
  tag.store(edit @image[start..start + tag_size])
}

fn Disk.copy_block(edit self, from: Size, to: Size) {
  claim @tags() == (old self).tags()

  @image.copy_items(@block_start(from), @block_start(to), @settings.block_size)
}

fn Disk.erase_block(edit self, slot: Size) {
  claim @tags() == (old self).tags()

  @block(slot).fill(0)
}

fn Disk.block_start(self, slot: Size) -> Size { @slots_start + slot * @settings.block_size }

fn Disk.next(self, slot: Size) -> Size {
  if slot + 1 == @settings.block_count { 0 } else { slot + 1 }
}

// How many steps forward it is from one slot to another.
fn Disk.distance(self, from: Size, to: Size) -> Size {
  if from <= to { to - from } else { to + @settings.block_count - from }
}
