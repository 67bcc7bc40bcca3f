// The rule that a disk's layout keeps to, and the proof that it allows just one layout of any
// blocks. A layout is the list of each slot's tag. Nothing here is compiled.
import ./settings { BlockCount }
import ./tag { Tag, vacant }

// Whether a slot is passed on the way forward from `from`, wrapping around, before reaching `to`.
pub spec fn is_between(from: Int, slot: Int, to: Int) -> Bool {
  if from <= to { from <= slot < to } else { from <= slot or slot < to }
}

// How many steps forward it is from one slot to another.
pub spec fn distance(from: Int, to: Int, slot_count: Int) -> Int {
  if from <= to { to - from } else { to + slot_count - from }
}

pub spec fn home_of(tag: Tag, slot_count: BlockCount) -> Int {
  opaque

  claim 0 <= result < slot_count

  tag.home(slot_count)
}

pub spec fn beats(a: Tag, b: Tag) -> Bool {
  opaque

  a.outranks(b)
}

// Every slot that a block has passed over is held by one that outranks it.
pub spec fn is_settled(tags: [Tag], slot_count: BlockCount) -> Bool {
  tags.size == slot_count and every at in 0..slot_count {
    every passed in 0..slot_count {
      if tags[at] != vacant and is_between(home_of(tags[at], slot_count), passed, at) {
        beats(tags[passed], tags[at])
      }
    }
  }
}

pub spec fn has_same_blocks(a: [Tag], b: [Tag]) -> Bool {
  every tag: Tag { tag == vacant or a.has(tag) == b.has(tag) }
}

pub proof fn only_one_layout(a: [Tag], b: [Tag], slot_count: BlockCount) {
  require is_settled(a, slot_count), is_settled(b, slot_count), has_same_blocks(a, b)
  claim a == b

  prove every at in 0..slot_count { a[at] == b[at] } by {
    never_outranks(a, b, slot_count, at)
    never_outranks(b, a, slot_count, at)
  }
}

// If a's block here outranked b's, then b would have that block nearer its home, where a has one
// that outranks it. That can't go on for ever, since fewer blocks outrank the next one each time.
proof fn never_outranks(a: [Tag], b: [Tag], slot_count: BlockCount, at: Int) {
  require is_settled(a, slot_count), is_settled(b, slot_count), has_same_blocks(a, b)
  require 0 <= at < slot_count
  claim not beats(a[at], b[at])
  decreases a.count(other => beats(other, a[at]))

  if beats(a[at], b[at]) {
    is_strict_order()
    if b.find(a[at]) is some(nearer) {
      prove beats(a[nearer], a[at])
      never_outranks(a, b, slot_count, nearer)
    }
  }
}

pub proof fn has_no_tag_twice(tags: [Tag], slot_count: BlockCount) {
  require is_settled(tags, slot_count)
  claim every i in 0..slot_count {
    every j in 0..slot_count { tags[i] == vacant or tags[i] != tags[j] or i == j }
  }
}

// Of two different blocks exactly one wins, and any block beats a vacant slot. Winning is
// transitive, so any number that want a slot have one winner, in whatever order they meet.
pub proof fn is_strict_order() {
  claim every a: Tag {
    not beats(a, a) and not beats(vacant, a) and (a == vacant or beats(a, vacant))
  }

  claim every a: Tag {
    every b: Tag { a == b or beats(a, b) != beats(b, a) }
  }

  claim every a: Tag {
    every b: Tag {
      every c: Tag {
        if beats(a, b) and beats(b, c) { beats(a, c) }
      }
    }
  }
}

pub spec fn next_slot(slot: Int, slot_count: Int) -> Int {
  if slot + 1 == slot_count { 0 } else { slot + 1 }
}

// Partway through an insertion, one block is out of the layout, and has lost every slot up to this
// one.
pub spec fn is_carrying(tags: [Tag], slot_count: BlockCount, carried: Tag, slot: Int) -> Bool {
  opaque

  is_settled(tags, slot_count) and not tags.has(carried) and every passed in 0..slot_count {
    if is_between(home_of(carried, slot_count), passed, slot) { beats(tags[passed], carried) }
  }
}

// One step of an insertion.
pub proof fn contest(tags: [Tag], slot_count: BlockCount, carried: Tag, slot: Int) {
  require tags.size == slot_count, 0 <= slot < slot_count, carried != vacant

  spec held = tags[slot]
  spec swapped = tags.with_item_at(slot, carried)
  spec next = next_slot(slot, slot_count)
  claim if is_carrying(tags, slot_count, carried, slot) {
    if beats(carried, held) {
      is_settled(swapped, slot_count)
        and (held == vacant or is_carrying(swapped, slot_count, held, next))
        and every other: Tag {
          (swapped.has(other) or other == held) == (tags.has(other) or other == carried)
        }
    } else {
      is_carrying(tags, slot_count, carried, next)
    }
  }

  is_strict_order()
}

// Whether a new tag has taken the chain's first slot, and each tag in the chain the next slot in
// it.
pub spec fn is_shifted_along(before: [Tag], after: [Tag], tag: Tag, chain: [Size]) -> Bool {
  after.size == before.size
    and chain.size > 0
    and (every slot in chain { slot < before.size })
    and chain.all_distinct(slot => slot)
    and after[chain[0]] == tag
    and (every i in 1..chain.size { after[chain[i]] == before[chain[i - 1]] })
    and every slot in 0..before.size { chain.has(slot) or after[slot] == before[slot] }
}

// Partway through an insertion, the carried tag is the one that was last in the chain, all of which
// is behind this slot.
pub spec fn is_chain(
  before: [Tag],
  after: [Tag],
  tag: Tag,
  home: Int,
  chain: [Size],
  carried: Tag,
  slot: Int,
) -> Bool {
  (every passed in chain { is_between(home, passed, slot) })
    and if chain.size == 0 {
      after == before and carried == tag
    } else {
      is_shifted_along(before, after, tag, chain) and carried == before[chain[chain.size - 1]]
    }
}

// The slot of the tag that loses to all the others, which is a vacant slot if there's one.
pub spec fn weakest(tags: [Tag]) -> Int {
  require tags.size > 0
  decreases tags.size
  claim 0 <= result < tags.size and every held in tags { not beats(tags[result], held) } by {
    is_strict_order()
  }

  if tags.size == 1 { return 0 }
  earlier = weakest(tags[..tags.size - 1])
  if beats(tags[earlier], tags[tags.size - 1]) { tags.size - 1 } else { earlier }
}

pub spec fn is_never_passed(tags: [Tag], slot_count: BlockCount, slot: Int) -> Bool {
  every at, held in tags {
    held == vacant or not is_between(home_of(held, slot_count), slot, at)
  }
}

// Partway through a removal, the layout is settled but for one hole, and no block between there and
// the probe has passed over that.
pub spec fn is_filling(tags: [Tag], slot_count: BlockCount, hole: Int, probe: Int) -> Bool {
  opaque

  tags.size == slot_count
    and 0 <= hole < slot_count
    and tags[hole] == vacant
    and every at in 0..slot_count {
      every passed in 0..slot_count {
        if tags[at] != vacant and is_between(home_of(tags[at], slot_count), passed, at) {
          if passed == hole {
            not is_between(hole, at, probe) and probe != hole
          } else {
            beats(tags[passed], tags[at])
          }
        }
      }
    }
}

// The start of a removal.
pub proof fn open_hole(tags: [Tag], slot_count: BlockCount, slot: Int) {
  require tags.size == slot_count, 0 <= slot < slot_count

  spec opened = tags.with_item_at(slot, vacant)
  claim if is_settled(tags, slot_count) {
    is_filling(opened, slot_count, slot, next_slot(slot, slot_count)) and every other: Tag {
      other == vacant or opened.has(other) == (tags.has(other) and other != tags[slot])
    }
  }
}

// One step of a removal.
pub proof fn shift_back(tags: [Tag], slot_count: BlockCount, hole: Int, probe: Int) {
  require tags.size == slot_count, 0 <= hole < slot_count, 0 <= probe < slot_count

  spec held = tags[probe]
  spec shifted = tags.with_item_at(hole, held).with_item_at(probe, vacant)
  spec next = next_slot(probe, slot_count)
  claim if is_filling(tags, slot_count, hole, probe) {
    if held == vacant {
      is_settled(tags, slot_count)
    } else if is_between(home_of(held, slot_count), hole, probe) {
      is_filling(shifted, slot_count, probe, next)
        and every other: Tag { shifted.has(other) == tags.has(other) }
    } else {
      is_filling(tags, slot_count, hole, next)
    }
  }
}
