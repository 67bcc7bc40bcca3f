// Builds the image of some files from nothing. It never moves a block, and shares none of the
// disk's code for doing so, which makes it a fair check on that code.
import ./file
import ./layout { beats, distance, home_of, is_between }
import ./settings { BlockCount, BlockSize, Settings, header_size, tag_size }
import ./tag { Owner, Tag, vacant }

// The contents are borrowed in pieces, so that a check holds two images and no third copy.
pub data Document { path: Text, pieces: List<[u8]> }

fn Document.size(self) -> Size { @pieces.sum(piece => piece.size) }

// The documents have to fit, and have different paths.
pub fn image_of(settings: Settings, documents: [Document]) -> List<u8> {
  var tags = List<Tag>()
  for document in documents {
    owner = Owner.of(settings.salt, document.path)
    for index in 0..file.blocks_needed(settings, document.path.size, document.size()) {
      tags.push(owner.tag(index))
    }
  }

  slots = choose_slots(settings, tags)
  var image = List.filled(settings.image_size(), u8(0))
  image[..header_size].copy_from(settings.header())
  for at, slot in slots {
    tags[at].store(edit image[header_size + slot * tag_size..][..tag_size])
  }

  var placed = 0
  for document in documents {
    placed += write_record(
      edit image[settings.slots_start()..],
      settings.block_size,
      slots[placed..],
      document,
    )
  }

  image
}

// Writes a document's record to as many of the slots as it needs, and returns how many that was.
fn write_record(
  edit blocks: [u8],
  block_size: BlockSize,
  slots: [Size],
  document: Document,
) -> Size {
  head =
    concat([u64(document.size()).le_bytes(), u64(document.path.size).le_bytes(), document.path])
  var parts: List<[u8]> = [head], written = 0
  parts.extend(document.pieces)
  for part in parts {
    var rest = part
    while not rest.is_empty() {
      skip = written % block_size
      count = min(rest.size, block_size - skip)
      blocks[slots[written / block_size] * block_size + skip..][..count].copy_from(rest[..count])
      rest = rest[count..]
      written += count
    }
  }

  written.ceil_div(block_size)
}

// Whether each tag has a slot to itself, and has only passed slots whose tags outrank it.
spec fn is_placement(tags: [Tag], slots: [Size], slot_count: BlockCount) -> Bool {
  slots.size == tags.size
    and slots.all_distinct(slot => slot)
    and (every slot in slots { slot < slot_count })
    and every i, tag in tags {
      every passed in 0..slot_count {
        if is_between(home_of(tag, slot_count), passed, slots[i]) {
          any j in 0..tags.size { slots[j] == passed and beats(tags[j], tag) }
        }
      }
    }
}

// Blocks choose in order of priority, and each takes the first vacant slot from its home on.
fn choose_slots(settings: Settings, tags: [Tag]) -> List<Size> {
  require tags.size <= settings.block_count
  proved require tags.all_distinct(tag => tag)
  claim is_placement(tags, result, settings.block_count)

  spec slot_count = settings.block_count
  var onward = List.filled_by<Size>(settings.block_count, slot => slot)
  var slots = List.filled<Size>(tags.size, 0)
  proof layout.is_strict_order()
  ranked = tags.sorted_indexes((a, b) => a.outranks(b))
  prove every i in 0..tags.size {
    every j in 0..i { beats(tags[ranked[j]], tags[ranked[i]]) }
  }

  // For each slot, the turn in which it was taken, or -1.
  spec var turns = range_list(0, slot_count).map(_ => -1)
  for turn, index in ranked {
    invariant slots.size == tags.size and turns.size == slot_count
    invariant turns.count(taken => taken >= 0) == turn
    invariant turn == slot_count or are_links(onward, turns)
    invariant every slot, taken in turns {
      taken < turn and (taken < 0 or slots[ranked[taken]] == slot)
    }

    invariant every t in 0..turn {
      slots[ranked[t]] < slot_count and turns[slots[ranked[t]]] == t
    }

    invariant every t in 0..turn {
      every passed in 0..slot_count {
        if is_between(home_of(tags[ranked[t]], slot_count), passed, slots[ranked[t]]) {
          0 <= turns[passed] < t
        }
      }
    }

    slot = first_vacant(edit onward, tags[index].home(settings.block_count), proof_only(turns))
    slots[index] = slot
    onward[slot] = (slot + 1) % settings.block_count
    prove onward[slot] == layout.next_slot(slot, slot_count)
    spec turns = turns.with_item_at(slot, turn)
  }

  proof turns_make_placement(tags, slots, slot_count, ranked, turns)
  slots
}

proof fn turns_make_placement(
  tags: [Tag],
  slots: [Size],
  slot_count: BlockCount,
  ranked: [Int],
  turns: [Int],
) {
  require slots.size == tags.size, ranked.size == tags.size, turns.size == slot_count
  require every index in ranked { 0 <= index < tags.size }
  require every index in 0..tags.size { ranked.has(index) }
  require every i in 0..tags.size {
    every j in 0..i { beats(tags[ranked[j]], tags[ranked[i]]) }
  }

  require every slot, taken in turns {
    taken < tags.size and (taken < 0 or slots[ranked[taken]] == slot)
  }

  require every t in 0..tags.size {
    slots[ranked[t]] < slot_count and turns[slots[ranked[t]]] == t
  }

  require every t in 0..tags.size {
    every passed in 0..slot_count {
      if is_between(home_of(tags[ranked[t]], slot_count), passed, slots[ranked[t]]) {
        0 <= turns[passed] < t
      }
    }
  }

  claim is_placement(tags, slots, slot_count)

  prove every i in 0..tags.size {
    slots[i] < slot_count and turns[slots[i]] >= 0 and ranked[turns[slots[i]]] == i
  } by {
    prove ranked.has(i)
  }
}

// A vacant slot leads to itself, and a taken one to a later slot with none vacant in between.
spec fn are_links(onward: [Size], turns: [Int]) -> Bool {
  onward.size == turns.size and every slot, later in onward {
    later < onward.size
      and (later == slot) == (turns[slot] < 0)
      and every passed in 0..onward.size {
        if is_between(slot, passed, later) { turns[passed] >= 0 }
      }
  }
}

// Searches shorten the links, so that an image made of colliding paths can't stall the checker.
fn first_vacant(edit onward: [Size], home: Size, turns: ProofOnly<List<Int>>) -> Size {
  proved require home < onward.size
    and are_links(onward, turns)
    and any taken in turns { taken < 0 }
  claim are_links(onward, turns) and result < onward.size and turns[result] < 0
  claim every passed in 0..onward.size {
    if is_between(home, passed, result) { turns[passed] >= 0 }
  }

  spec vacancy = turns.find_where(taken => taken < 0) else 0
  var slot = home
  while onward[slot] != slot {
    invariant slot < onward.size and are_links(onward, turns) and turns[vacancy] < 0
    invariant every passed in 0..onward.size {
      if is_between(home, passed, slot) { turns[passed] >= 0 }
    }

    decreases distance(slot, vacancy, onward.size)

    prove not is_between(slot, vacancy, onward[slot])
    prove not is_between(onward[slot], vacancy, onward[onward[slot]])
    onward[slot] = onward[onward[slot]]
    slot = onward[slot]
  }

  slot
}
