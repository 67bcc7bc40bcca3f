// The terms and lemmas for the proof that a rebuild is sound, and holds just the files it was
// given.
part of rebuild

proof fn size_of_joined(pieces: [[u8]]) {
  claim joined_end_to_end(pieces).size == pieces.sum(piece => piece.size)
}

// Whether the image is the blank one with just these documents written to it.
spec fn is_written(image: Image, blank: Image, documents: [Document]) -> Bool {
  image.settings == blank.settings
    and image.is_sound()
    and image.tags() == blank.tags()
    and (every document in documents {
      stores(image, document.owner(image.settings), document.entry())
    })
    and every tag: Tag {
      image.block_of(tag) == zeros(image.settings.block_size)
        or any document in documents { document.owner(image.settings) == tag.owner }
    }
}

proof fn is_ready_to_write(
  image: Image,
  blank: Image,
  documents: [Document],
  done: Int,
  tags: [Tag],
) {
  require 0 <= done < documents.size, can_be_stored(image.settings, documents)
  require is_written(image, blank, documents[..done]), are_tags_of(image.settings, tags, documents)
  require every tag: Tag { blank.has(tag) == tags.has(tag) }

  spec owner = documents[done].owner(image.settings)
  claim has_blocks(image, owner, documents[done].blocks(image.settings))
  claim every byte in record_of(image, owner) { byte == 0 }
}

proof fn one_more_written(
  before: Image,
  after: Image,
  blank: Image,
  documents: [Document],
  done: Int,
) {
  require 0 <= done < documents.size, can_be_stored(before.settings, documents)
  require is_written(before, blank, documents[..done]),
    after.is_sound(),
    after.tags() == before.tags()
  require spares_others(before, after, documents[done].owner(before.settings))
  require stores(after, documents[done].owner(before.settings), documents[done].entry())
  claim is_written(after, blank, documents[..done + 1])

  prove every earlier in 0..done {
    stores(after, documents[earlier].owner(before.settings), documents[earlier].entry())
  } by {
    record.same_blocks_same_record(before, after, documents[earlier].owner(before.settings))
  }
}

proof fn all_written(image: Image, blank: Image, documents: [Document], tags: [Tag]) {
  require is_written(image, blank, documents), are_tags_of(image.settings, tags, documents)
  require every tag: Tag { blank.has(tag) == tags.has(tag) }
  claim record.has_whole_files(image) and are_files_of(image, documents)

  prove every owner: Owner {
    if not any document in documents { document.owner(image.settings) == owner } {
      stores(image, owner, none) and entry_of(image, owner) is none
    }
  }
}

// Whether these are the tags of the documents' blocks, in some order.
spec fn are_tags_of(settings: Settings, tags: [Tag], documents: [Document]) -> Bool {
  every tag: Tag {
    tags.has(tag) == any document in documents {
      tag.owner == document.owner(settings) and 1 <= tag.number <= document.blocks(settings)
    }
  }
}

// Whether each document's tags come in order, after those of the documents before it.
spec fn are_in_order(settings: Settings, tags: [Tag], documents: [Document], count: Int) -> Bool {
  0 <= count <= documents.size and every at in 0..count {
    tags_at(
      tags,
      total_blocks(settings, documents[..at]),
      documents[at].owner(settings),
      documents[at].blocks(settings),
    )
  }
}

spec fn tags_at(tags: [Tag], start: Int, owner: Owner, count: Int) -> Bool {
  0 <= start and start + count <= tags.size and every at in start..start + count {
    tags[at].owner == owner and tags[at].number == at - start + 1
  }
}

spec fn has_only_tags(image: Image, tags: [Tag], slots: [Size]) -> Bool {
  image.is_framed()
    and tags.size == slots.size
    and (every block in image.blocks() { block == zeros(image.settings.block_size) })
    and (every at, slot in slots {
      slot < image.settings.block_count and image.tags()[slot] == tags[at]
    })
    and every slot, held in image.tags() {
      held == vacant or any taken in slots { taken == slot }
    }
}

spec fn is_blank(image: Image, tags: [Tag], slots: [Size]) -> Bool {
  image.is_sound()
    and has_only_tags(image, tags, slots)
    and (every tag: Tag { image.has(tag) == tags.has(tag) })
    and every tag: Tag { image.block_of(tag) == zeros(image.settings.block_size) }
}

proof fn placement_is_sound(image: Image, tags: [Tag], slots: [Size]) {
  require is_placement(tags, slots, image.settings.block_count), not tags.has(vacant)
  require has_only_tags(image, tags, slots)
  claim is_blank(image, tags, slots)
}

// Whether the image is sound, and the first few of these slots hold all of the owner's blocks.
spec fn has_slots(image: Image, slots: [Size], owner: Owner, count: Int) -> Bool {
  image.is_sound()
    and image.bytes.size == image.settings.image_size()
    and count <= slots.size
    and count <= image.settings.block_count
    and has_blocks(image, owner, count)
    and every index in 0..count {
      slots[index] < image.settings.block_count and image.tags()[slots[index]] == owner.tag(index)
    }
}

// Whether the change was only to the bytes in the owner's blocks, which now make up this record.
spec fn is_rewritten(before: Image, after: Image, owner: Owner, bytes: [u8]) -> Bool {
  after.is_sound()
    and after.bytes.size == before.bytes.size
    and after.tags() == before.tags()
    and spares_others(before, after, owner)
    and record_of(after, owner) == bytes
}

// Whether each tag has a slot to itself, and has only passed slots whose tags outrank it.
spec fn is_placement(tags: [Tag], slots: [Size], slot_count: BlockCount) -> Bool {
  slots.size == tags.size
    and slots.all_distinct(slot => slot)
    and (every slot in slots { slot < slot_count })
    and every i, tag in tags {
      every passed in 0..slot_count {
        if is_between(home_of(tag, slot_count), passed, slots[i]) {
          any j in 0..tags.size { slots[j] == passed and beats(tags[j], tag) }
        }
      }
    }
}

proof fn turns_make_placement(
  tags: [Tag],
  slots: [Size],
  slot_count: BlockCount,
  ranked: [Int],
  turns: [Int],
) {
  require slots.size == tags.size, ranked.size == tags.size, turns.size == slot_count
  require every index in ranked { 0 <= index < tags.size }
  require every index in 0..tags.size { ranked.has(index) }
  require every i in 0..tags.size {
    every j in 0..i { beats(tags[ranked[j]], tags[ranked[i]]) }
  }

  require every slot, taken in turns {
    taken < tags.size and (taken < 0 or slots[ranked[taken]] == slot)
  }

  require every t in 0..tags.size {
    slots[ranked[t]] < slot_count and turns[slots[ranked[t]]] == t
  }

  require every t in 0..tags.size {
    every passed in 0..slot_count {
      if is_between(home_of(tags[ranked[t]], slot_count), passed, slots[ranked[t]]) {
        0 <= turns[passed] < t
      }
    }
  }

  claim is_placement(tags, slots, slot_count)
}

// A vacant slot leads to itself, and a taken one to a later slot with none vacant in between.
spec fn are_links(onward: [Size], turns: [Int]) -> Bool {
  onward.size == turns.size and every slot, later in onward {
    later < onward.size
      and (later == slot) == (turns[slot] < 0)
      and every passed in 0..onward.size {
        if is_between(slot, passed, later) { turns[passed] >= 0 }
      }
  }
}
