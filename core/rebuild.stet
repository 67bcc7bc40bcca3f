// Builds the image of some files from nothing. It never moves a block, and shares none of the
// disk's code for doing so, which makes it a fair check on that code.
import ./file
import ./image { Image, zeros }
import ./layout { beats, distance, home_of, is_between }
import ./record { Entry, blocks_for, entry_of, has_blocks, record_of, spares_others, stores }
import ./settings { BlockCount, Settings, header_size, tag_size }
import ./tag { Owner, Tag, vacant }

part proofs/rebuild

// The contents are borrowed in pieces, so that a check holds two images and no third copy.
pub data Document { path: Text, pieces: List<[u8]> }

fn Document.size(self) -> Size {
  proved require @entry().contents.size <= 1 << 48
  claim result == @entry().contents.size

  proof size_of_joined(@pieces)
  @pieces.sum(piece => piece.size)
}

pub spec fn Document.entry(self) -> Entry {
  Entry { path: @path.bytes, contents: joined_end_to_end(@pieces) }
}

pub spec fn Document.owner(self, settings: Settings) -> Owner { Owner.of(settings.salt, @path) }

pub spec fn Document.blocks(self, settings: Settings) -> Int {
  blocks_for(settings, @entry().end())
}

pub spec fn total_blocks(settings: Settings, documents: [Document]) -> Int {
  documents.sum(document => document.blocks(settings))
}

// Whether the documents fit, and have valid paths with different hashes.
pub spec fn can_be_stored(settings: Settings, documents: [Document]) -> Bool {
  total_blocks(settings, documents) <= settings.block_count
    and documents.all_distinct(document => document.owner(settings))
    and every document in documents {
      file.is_path(document.path) and document.entry().end() <= record.capacity(settings)
    }
}

// Whether the image's files are exactly these.
pub spec fn are_files_of(image: Image, documents: [Document]) -> Bool {
  (every document in documents {
    entry_of(image, document.owner(image.settings)) == document.entry()
  })
    and every owner: Owner {
      entry_of(image, owner) is none
        or any document in documents { document.owner(image.settings) == owner }
    }
}

pub fn image_of(settings: Settings, documents: [Document]) -> List<u8> {
  proved require can_be_stored(settings, documents)
  claim Image { settings, bytes: result }.is_sound()
  claim record.has_whole_files(Image { settings, bytes: result })
  claim are_files_of(Image { settings, bytes: result }, documents)

  tags = all_tags(settings, documents)
  slots = choose_slots(settings, tags)
  var image = blank_image(settings, tags, slots), placed = 0
  spec blank = Image { settings, bytes: image }
  for done, document in documents {
    invariant placed == total_blocks(settings, documents[..done]) and 0 <= placed <= tags.size

    // The documents so far are whole, and every other block is still zeros.
    invariant is_written(Image { settings, bytes: image }, blank, documents[..done])

    spec before = Image { settings, bytes: image }
    proof is_ready_to_write(before, blank, documents, done, tags)
    prove placed + document.blocks(settings) <= tags.size
    prove every index in 0..document.blocks(settings) {
      tags[placed + index] == document.owner(settings).tag(index)
    }

    placed += write_record(edit image, settings, slots[placed..], document)
    proof one_more_written(before, Image { settings, bytes: image }, blank, documents, done)
  }

  proof all_written(Image { settings, bytes: image }, blank, documents, tags)
  image
}

fn all_tags(settings: Settings, documents: [Document]) -> List<Tag> {
  proved require can_be_stored(settings, documents)
  claim result.size == total_blocks(settings, documents) and result.all_distinct(tag => tag)
  claim are_tags_of(settings, result, documents)
  claim are_in_order(settings, result, documents, documents.size)

  var tags = List<Tag>()
  for done, document in documents {
    invariant tags.size == total_blocks(settings, documents[..done])
      and tags.all_distinct(tag => tag)
    invariant are_tags_of(settings, tags, documents[..done])
    invariant are_in_order(settings, tags, documents, done)

    owner = Owner.of(settings.salt, document.path)
    spec earlier = tags
    prove every tag in earlier { tag.owner != owner }
    prove total_blocks(settings, documents[..done + 1]) <= total_blocks(settings, documents)
    for index in 0..file.blocks_needed(settings, document.path.size, document.size()) {
      invariant tags.size == earlier.size + index and earlier.is_prefix_of(tags)
      invariant tags_at(tags, earlier.size, owner, index)

      tags.push(owner.tag(index))
    }

    prove every tag: Tag {
      if tag.owner == owner and 1 <= tag.number <= document.blocks(settings) {
        tags[earlier.size + Int(tag.number) - 1] == tag
      }
    }
  }

  tags
}

// Returns an image that has each tag in its slot, and only zeros in the blocks.
fn blank_image(settings: Settings, tags: [Tag], slots: [Size]) -> List<u8> {
  proved require is_placement(tags, slots, settings.block_count) and not tags.has(vacant)
  claim is_blank(Image { settings, bytes: result }, tags, slots)

  var image = List.filled(settings.image_size(), u8(0))
  image[..header_size].copy_from(settings.header())
  for at, slot in slots {
    invariant has_only_tags(Image { settings, bytes: image }, tags[..at], slots[..at])

    spec before = Image { settings, bytes: image }
    tags[at].store(edit image[header_size + slot * tag_size..][..tag_size])
    proof Image { settings, bytes: image }.only_tag_changed(before, slot)
  }

  proof placement_is_sound(Image { settings, bytes: image }, tags, slots)
  image
}

// Writes a document's record to as many of the slots as it needs, and returns how many that was.
fn write_record(edit image: [u8], settings: Settings, slots: [Size], document: Document) -> Size {
  spec before = Image { settings, bytes: old image }
  spec owner = document.owner(settings)
  spec was = record_of(before, owner)
  proved require file.is_path(document.path) and document.entry().end() <= was.size
  proved require has_slots(before, slots, owner, document.blocks(settings))
  proved require every byte in was { byte == 0 }
  claim result == document.blocks(settings)
  claim is_rewritten(
    before,
    Image { settings, bytes: image },
    owner,
    record_of(Image { settings, bytes: image }, owner),
  )
  claim stores(Image { settings, bytes: image }, owner, document.entry())

  spec count = document.blocks(settings)
  head =
    concat([u64(document.size()).le_bytes(), u64(document.path.size).le_bytes(), document.path])
  prove head.load_le64(0) == document.entry().contents.size
    and head.load_le64(8) == document.path.size
  write_bytes(edit image, settings, slots, 0, head, proof_only((owner, count)))
  var written = head.size
  for done, piece in document.pieces {
    invariant written == head.size + joined_end_to_end(document.pieces[..done]).size
    invariant is_rewritten(
      before,
      Image { settings, bytes: image },
      owner,
      record.overwritten(was, 0, head + joined_end_to_end(document.pieces[..done])),
    )

    proof size_of_joined(document.pieces)
    proof size_of_joined(document.pieces[..done + 1])
    prove joined_end_to_end(document.pieces[..done + 1])
      == joined_end_to_end(document.pieces[..done]) + piece
    write_bytes(edit image, settings, slots, written, piece, proof_only((owner, count)))
    written += piece.size
  }

  prove record.spells(record_of(Image { settings, bytes: image }, owner), document.entry())
  written.ceil_div(settings.block_size)
}

// Writes part of a record. For the proof, `blocks` is its owner and how many blocks that has.
fn write_bytes(
  edit image: [u8],
  settings: Settings,
  slots: [Size],
  start: Size,
  bytes: [u8],
  blocks: ProofOnly<(Owner, Int)>,
) {
  spec before = Image { settings, bytes: old image }
  spec owner = blocks.0
  spec was = record_of(before, owner)
  proved require has_slots(before, slots, owner, blocks.1)
  proved require start + bytes.size <= blocks.1 * settings.block_size
    and start + bytes.size <= was.size
  claim is_rewritten(
    before,
    Image { settings, bytes: image },
    owner,
    record.overwritten(was, start, bytes),
  )

  block_size = settings.block_size
  slots_start = settings.slots_start()
  var done = 0
  while done < bytes.size {
    invariant is_rewritten(
      before,
      Image { settings, bytes: image },
      owner,
      record.overwritten(was, start, bytes[..done]),
    )
    decreases bytes.size - done

    spec earlier = Image { settings, bytes: image }
    (index, skip) = ((start + done) / block_size, (start + done) % block_size)
    prove index < blocks.1 and index * block_size + skip == start + done
    count = min(bytes.size - done, block_size - skip)
    image[slots_start + slots[index] * block_size + skip..][..count].copy_from(
      bytes[done..done + count]
    )
    spec later = Image { settings, bytes: image }
    proof later.only_slot_changed(earlier, slots[index])
    prove later.blocks()[slots[index]]
      == record.overwritten(earlier.blocks()[slots[index]], skip, bytes[done..done + count])
    proof record.one_block_changed(earlier, later, owner, index, slots[index])
    done += count
  }
}

// Blocks choose in order of priority, and each takes the first vacant slot from its home on.
fn choose_slots(settings: Settings, tags: [Tag]) -> List<Size> {
  require tags.size <= settings.block_count
  proved require tags.all_distinct(tag => tag)
  claim is_placement(tags, result, settings.block_count)

  spec slot_count = settings.block_count
  var onward = List.filled_by<Size>(settings.block_count, slot => slot)
  var slots = List.filled<Size>(tags.size, 0)
  ranked = tags.sorted_indexes((a, b) => a.outranks(b))

  // For each slot, the turn in which it was taken, or -1.
  spec var turns = range_list(0, slot_count).map(_ => -1)
  for turn, index in ranked {
    invariant slots.size == tags.size and turns.size == slot_count
    invariant turns.count(taken => taken >= 0) == turn
    invariant turn == slot_count or are_links(onward, turns)
    invariant every slot, taken in turns {
      taken < turn and (taken < 0 or slots[ranked[taken]] == slot)
    }

    invariant every t in 0..turn {
      every passed in 0..slot_count {
        if is_between(home_of(tags[ranked[t]], slot_count), passed, slots[ranked[t]]) {
          0 <= turns[passed] < t
        }
      }
    }

    slot = first_vacant(edit onward, tags[index].home(settings.block_count), proof_only(turns))
    slots[index] = slot
    onward[slot] = (slot + 1) % settings.block_count
    spec turns = turns.with_item_at(slot, turn)
  }

  proof turns_make_placement(tags, slots, slot_count, ranked, turns)
  slots
}

// Searches shorten the links, so that an image made of colliding paths can't stall the checker.
fn first_vacant(edit onward: [Size], home: Size, turns: ProofOnly<List<Int>>) -> Size {
  proved require home < onward.size
    and are_links(onward, turns)
    and any taken in turns { taken < 0 }
  claim are_links(onward, turns) and result < onward.size and turns[result] < 0
  claim every passed in 0..onward.size {
    if is_between(home, passed, result) { turns[passed] >= 0 }
  }

  spec vacancy = turns.find_where(taken => taken < 0) else 0
  var slot = home
  while onward[slot] != slot {
    invariant slot < onward.size and are_links(onward, turns) and turns[vacancy] < 0

    decreases distance(slot, vacancy, onward.size)

    onward[slot] = onward[onward[slot]]
    slot = onward[slot]
  }

  slot
}
