// The simulated disk: an image whose slots are a hash table of blocks, with linear probing.
//
// A block sits in the first slot, going forward from its home and wrapping around, that isn't held
// by a block that outranks it. Only one arrangement of any set of blocks meets that rule, so
// keeping to it after each change leaves no trace of the changes' order (Blelloch and Golovin,
// 2007).
import ./image { Image, zeros }
import ./layout { beats, distance, home_of, is_between }
import ./settings { BlockSize, Settings, header_size, tag_size }
import ./tag { Tag, vacant }
import ./touched { Touched }
import ./tree { Tree }

// Apart from which pages have been touched, the image is all the state there is, since the other
// fields can be worked out from it.
pub type Disk {
  pub readonly settings: Settings,
  pub readonly image: List<u8>,
  pub readonly used: Size,
  slots_start: Size,
  touched: Touched,

  // The image differs from this one only in the touched pages. In a volume it's the baseline,
  // unless that has fewer blocks.
  pub readonly marked_against: ProofOnly<List<u8>>,
}
  claim @image.size == @settings.image_size() and @slots_start == @settings.slots_start()
  claim @used <= @settings.block_count
  claim @touched.tree == Tree.of(@settings)
  claim has_every_change(@touched, @settings.block_size, @marked_against, @image)

spec fn has_every_change(
  touched: Touched,
  page_size: BlockSize,
  before: [u8],
  after: [u8],
) -> Bool {
  opaque

  before.size == after.size
    and every at in 0..after.size { after[at] == before[at] or touched.has(at / page_size) }
}

pub spec fn Disk.view(self) -> Image { Image { settings: @settings, bytes: @image } }

pub spec fn Disk.tags(self) -> [Tag] { @view().tags() }

spec fn Disk.blocks(self) -> [[u8]] { @view().blocks() }

pub spec fn Disk.is_sound(self) -> Bool { @view().is_sound() and @used == @view().used() }

// Where a new block went, and how many others moved to make way for it.
pub data Placement { slot: Size, moves: Size }

pub fn Disk.new(settings: Settings) -> Disk {
  claim result.settings == settings and result.used == 0 and result.is_sound()
  claim result.marked_against == result.image
  claim every tag: Tag { not result.view().has(tag) }

  var image = List.filled(settings.image_size(), u8(0))
  image[..header_size].copy_from(settings.header())
  proof Image { settings, bytes: image }.is_empty_if_zeroed()
  touched = Touched.new(Tree.of(settings))
  Disk {
    settings,
    image,
    used: 0,
    slots_start: settings.slots_start(),
    touched,
    marked_against: proof_only(image),
  }
}

// Takes an image as it is. Until the checker has passed it, a search may miss a block, and it isn't
// safe to change.
pub fn Disk.unchecked(settings: Settings, take image: List<u8>) -> Disk {
  require image.size == settings.image_size()
  claim result.settings == settings and result.image == old image
  claim result.used == result.view().used() and result.marked_against == result.image

  touched = Touched.new(Tree.of(settings))
  var disk = Disk {
    settings,
    image,
    used: 0,
    slots_start: settings.slots_start(),
    touched,
    marked_against: proof_only(image),
  }

  for slot in 0..settings.block_count {
    invariant disk.used == disk.tags()[..slot].count(held => held != vacant)

    if disk.tag_at(slot) != vacant { disk.used += 1 }
  }

  disk
}

pub fn Disk.free(self) -> Size { @settings.block_count - @used }

pub fn Disk.tag_at(self, slot: Size) -> Tag {
  require slot < @settings.block_count
  claim result == @tags()[slot]

  start = header_size + slot * tag_size
  Tag.load(@image[start..start + tag_size])
}

pub fn Disk.block(self, slot: Size) -> [u8] {
  require slot < @settings.block_count
  claim result == @view().blocks()[slot]

  start = @block_start(slot)
  @image[start..start + @settings.block_size]
}

// Returns the slot that holds the block.
pub fn Disk.find(self, tag: Tag) -> Size? {
  claim if result is some(found) { found < @settings.block_count and @tags()[found] == tag }
  claim if @is_sound() and @view().has(tag) { result is not none }

  proof layout.is_strict_order()
  prove if @is_sound() { layout.is_settled(@tags(), @settings.block_count) }
  spec home = home_of(tag, @settings.block_count)
  var slot = tag.home(@settings.block_count)
  for steps in 0..@settings.block_count {
    invariant slot < @settings.block_count
      and (slot == home + steps or slot == home + steps - @settings.block_count)
    invariant every at in 0..@settings.block_count {
      if home <= at < home + steps or at < home + steps - @settings.block_count {
        @tags()[at] != tag
      }
    }

    held = @tag_at(slot)
    if held == tag { return slot }
    if tag.outranks(held) { return none }
    slot = @next(slot)
  }

  none
}

// Adds a block of zeros.
pub fn Disk.insert(edit self, tag: Tag) -> Placement {
  require @free() > 0, tag != vacant
  spec before = (old self).view()
  spec slot_count = (old self).settings.block_count
  proved require @is_sound() and not @view().has(tag)
  claim never panics
  claim terminates
  claim @is_sound() and @settings == old @settings and @used == old @used + 1
  claim every other: Tag { @view().has(other) == (before.has(other) or other == tag) }
  claim every other: Tag { @view().block_of(other) == before.block_of(other) }
  claim result.moves < slot_count

  spec home = home_of(tag, slot_count)
  spec vacancy = before.tags().find(vacant) else 0
  prove before.tags()[vacancy] == vacant
  proof layout.is_strict_order()

  // The loser of each contest goes on to the next slot, until one takes a vacant slot.
  var carried = tag, slot = tag.home(@settings.block_count), contested = List<Size>()
  loop {
    invariant slot < slot_count and carried != vacant and @tags()[vacancy] == vacant
    invariant @view().is_framed() and @blocks() == before.blocks() and @view().used() == @used
    invariant layout.is_carrying(@tags(), slot_count, carried, slot)
    invariant every other: Tag {
      other == vacant
        or (@tags().has(other) or other == carried) == (before.has(other) or other == tag)
    }

    invariant contested.size
      <= distance(home, slot, slot_count)
      <= distance(home, vacancy, slot_count)
    invariant layout.is_chain(before.tags(), @tags(), tag, home, contested, carried, slot)
    decreases distance(slot, vacancy, slot_count)

    proof layout.contest(@tags(), slot_count, carried, slot)
    held = @tag_at(slot)
    if carried.outranks(held) {
      @set_tag(slot, carried)
      if held == vacant { break }
      contested.push(slot)
      carried = held
    }

    prove slot != vacancy
    slot = @next(slot)
  }

  // The blocks follow their tags, last first, so that each is copied just once.
  spec after = @tags()
  spec chain = contested + [slot]
  prove layout.is_shifted_along(before.tags(), after, tag, chain)
  for at, from in reverse contested {
    invariant @tags() == after and @view().is_framed() and slot == chain[at]
    invariant every other in 0..slot_count {
      chain[at + 1..].has(other) or @blocks()[other] == before.blocks()[other]
    }

    invariant every i in at + 1..chain.size { @blocks()[chain[i]] == before.blocks()[chain[i - 1]] }

    @copy_block(from, slot)
    slot = from
  }

  if not contested.is_empty() { @erase_from(slot, 0) }
  prove before.has_bytes_from(before)
  prove @blocks()[chain[0]] == zeros(@settings.block_size)
  proof @view().bytes_follow_chain(before, tag, chain)
  proof @view().is_sound_if_bytes_followed(before)
  @used += 1
  Placement { slot, moves: contested.size }
}

// Erases the block in a slot, and returns how many others shifted back as a result.
pub fn Disk.remove(edit self, slot: Size) -> Size {
  require slot < @settings.block_count, @tag_at(slot) != vacant
  spec before = (old self).view()
  spec slot_count = (old self).settings.block_count
  spec gone = before.tags()[slot]
  proved require @is_sound()
  claim never panics
  claim terminates
  claim @is_sound() and @settings == old @settings and @used == old @used - 1
  claim every other: Tag { @view().has(other) == (before.has(other) and other != gone) }
  claim every other: Tag {
    other == gone or @view().block_of(other) == before.block_of(other)
  }

  claim result < slot_count

  // No block has passed over the weakest, so the hole stops there at the latest, even on a full
  // disk.
  spec last = layout.weakest(before.tags())
  proof layout.open_hole(before.tags(), slot_count, slot)
  var hole = slot, probe = @next(slot), moves = 0
  @set_tag(hole, vacant)
  loop {
    invariant @settings == old @settings and @used == old @used
    invariant hole < slot_count and probe < slot_count
    invariant @view().is_framed() and @view().used() == @used - 1
    invariant layout.is_filling(@tags(), slot_count, hole, probe)
    invariant @tags()[hole] == vacant
    invariant every other: Tag {
      other == vacant or @tags().has(other) == (before.has(other) and other != gone)
    }

    invariant every at in 0..slot_count {
      at == hole or @blocks()[at] == before.block_of(@tags()[at])
    }

    invariant layout.is_never_passed(@tags(), slot_count, last)
    invariant 0 <= moves and moves + distance(hole, last, slot_count) < slot_count
    decreases (distance(hole, last, slot_count), distance(probe, hole, slot_count))

    proof layout.shift_back(@tags(), slot_count, hole, probe)
    held = @tag_at(probe)
    if held == vacant { break }

    // The first block that had passed over the hole outranks any later one that had, since that one
    // passed over it too.
    if @distance(held.home(@settings.block_count), probe) >= @distance(hole, probe) {
      @set_tag(hole, held)
      @set_tag(probe, vacant)
      @copy_block(probe, hole)
      hole = probe
      moves += 1
    }

    probe = @next(probe)
  }

  @erase_from(hole, 0)
  proof @view().is_sound_if_bytes_followed(before)
  @used -= 1
  moves
}

// Replaces some of the bytes of the block in a slot.
pub fn Disk.write(edit self, slot: Size, offset: Size, bytes: [u8]) {
  require slot < @settings.block_count, offset + bytes.size <= @settings.block_size
  spec was = (old self).view().blocks()[slot]
  claim @settings == old @settings and @used == old @used
  claim @view()
    .is_with_block((old self).view(), slot, was[..offset] + bytes + was[offset + bytes.size..])

  start = @block_start(slot) + offset
  @touch(@block_start(slot), @settings.block_size)
  @image[start..start + bytes.size].copy_from(bytes)
  proof @view().only_slot_changed((old self).view(), slot)
}

// Zeros the block in a slot, from an offset to its end.
pub fn Disk.erase_from(edit self, slot: Size, offset: Size) {
  require slot < @settings.block_count, offset <= @settings.block_size
  spec was = (old self).view().blocks()[slot]
  claim @settings == old @settings and @used == old @used
  claim @view().is_with_block((old self).view(), slot, was[..offset] + zeros(was.size - offset))

  start = @block_start(slot)
  @touch(start, @settings.block_size)
  @image[start + offset..start + @settings.block_size].fill(0)
  proof @view().only_slot_changed((old self).view(), slot)
}

// Clears the marks, and returns the pages that had one and the nodes above them, highest number
// first.
pub fn Disk.take_touched(edit self) -> List<Size> {
  spec before = Image { settings: old @settings, bytes: old @marked_against }
  claim @settings == old @settings and @image == old @image and @used == old @used
  claim @marked_against == @image and Tree.of(@settings).are_branches(result)
  claim every page in 0..@settings.page_count() {
    result.has(page) or @view().page(page) == before.page(page)
  }

  nodes = @touched.take_nodes()
  @marked_against = proof_only(@image)
  nodes
}

// Replaces the marks, so that the touched pages are just those that differ from another image.
pub fn Disk.reset_marks_against(edit self, other: [u8]) {
  proved require other.size == @image.size
  claim @settings == old @settings and @image == old @image and @used == old @used
  claim @marked_against == other

  var touched = Touched.new(Tree.of(@settings))
  for page in 0..@settings.page_count() {
    if @settings.page(@image, page) != @settings.page(other, page) { touched.add(page) }
  }

  @touched = touched
  @marked_against = proof_only(other)
}

// Marks the pages of some bytes that are about to be written. A tag can lie on two.
fn Disk.touch(edit self, start: Size, size: Size) {
  proved require 0 < size <= @settings.block_size and start + size <= @image.size
  claim never panics
  claim terminates
  claim @settings == old @settings and @image == old @image and @used == old @used
  claim every at in start..start + size { @touched.has(at / @settings.block_size) }

  page = start / @settings.block_size
  @touched.add(page)
  if start + size > (page + 1) * @settings.block_size { @touched.add(page + 1) }
}

fn Disk.set_tag(edit self, slot: Size, tag: Tag) {
  require slot < @settings.block_count
  claim @settings == old @settings and @used == old @used
  claim @tags() == (old self).tags().with_item_at(slot, tag)
  claim @blocks() == (old self).blocks()
  claim if (old self).view().is_framed() { @view().is_framed() }

  start = header_size + slot * tag_size
  @touch(start, tag_size)
  tag.store(edit @image[start..start + tag_size])
}

fn Disk.copy_block(edit self, from: Size, to: Size) {
  require from < @settings.block_count, to < @settings.block_count
  claim @settings == old @settings and @used == old @used
  claim @view().is_with_block((old self).view(), to, (old self).blocks()[from])

  @touch(@block_start(to), @settings.block_size)
  @image.copy_items(@block_start(from), @block_start(to), @settings.block_size)
  proof @view().only_slot_changed((old self).view(), to)
}

fn Disk.block_start(self, slot: Size) -> Size {
  require slot < @settings.block_count
  claim result == @settings.slots_start() + slot * @settings.block_size
  claim result + @settings.block_size <= @image.size

  @slots_start + slot * @settings.block_size
}

fn Disk.next(self, slot: Size) -> Size {
  require slot < @settings.block_count

  if slot + 1 == @settings.block_count { 0 } else { slot + 1 }
}

// How many steps forward it is from one slot to another.
fn Disk.distance(self, from: Size, to: Size) -> Size {
  if from <= to { to - from } else { to + @settings.block_count - from }
}
