// The rule that a disk's layout keeps to, and the proof that it allows just one layout of any
// blocks. A layout is the list of each slot's tag. Nothing here is compiled.
import ./settings { BlockCount }
import ./tag { Tag, vacant }

// Whether a slot is passed on the way forward from `from`, wrapping around, before reaching `to`.
pub spec fn is_between(from: Int, slot: Int, to: Int) -> Bool {
  if from <= to { from <= slot < to } else { from <= slot or slot < to }
}

pub spec fn home_of(tag: Tag, slot_count: BlockCount) -> Int {
  opaque

  claim 0 <= result < slot_count

  tag.home(slot_count)
}

pub spec fn beats(a: Tag, b: Tag) -> Bool {
  opaque

  a.outranks(b)
}

// Every slot that a block has passed over is held by one that outranks it.
pub spec fn is_settled(tags: [Tag], slot_count: BlockCount) -> Bool {
  tags.size == slot_count and every at in 0..slot_count {
    every passed in 0..slot_count {
      if tags[at] != vacant and is_between(home_of(tags[at], slot_count), passed, at) {
        beats(tags[passed], tags[at])
      }
    }
  }
}

pub spec fn has_same_blocks(a: [Tag], b: [Tag]) -> Bool {
  every tag: Tag { tag == vacant or a.has(tag) == b.has(tag) }
}

pub proof fn only_one_layout(a: [Tag], b: [Tag], slot_count: BlockCount) {
  require is_settled(a, slot_count), is_settled(b, slot_count), has_same_blocks(a, b)
  claim a == b

  prove every at in 0..slot_count { a[at] == b[at] } by {
    tag.one_block_wins(a[at], b[at])
    never_outranks(a, b, slot_count, at)
    never_outranks(b, a, slot_count, at)
  }
}

// If a's block here outranked b's, then b would have that block nearer its home, where a has one
// that outranks it. That can't go on for ever, since fewer blocks outrank the next one each time.
proof fn never_outranks(a: [Tag], b: [Tag], slot_count: BlockCount, at: Int) {
  require is_settled(a, slot_count), is_settled(b, slot_count), has_same_blocks(a, b)
  require 0 <= at < slot_count
  claim not beats(a[at], b[at])
  decreases a.count(other => beats(other, a[at]))

  if beats(a[at], b[at]) {
    is_strict_order()
    prove a[at] != vacant and a.has(a[at]) and b.has(a[at])
    if b.find(a[at]) is some(nearer) {
      prove not is_between(home_of(a[at], slot_count), at, nearer)
      prove is_between(home_of(a[at], slot_count), nearer, at)
      prove beats(a[nearer], a[at])
      fewer_outrank(a, nearer, a[at])
      never_outranks(a, b, slot_count, nearer)
    }
  }
}

proof fn fewer_outrank(tags: [Tag], at: Int, loser: Tag) {
  require 0 <= at < tags.size, beats(tags[at], loser)
  claim tags.count(other => beats(other, tags[at])) < tags.count(other => beats(other, loser))

  is_strict_order()
}

pub proof fn is_strict_order() {
  claim every a: Tag {
    not beats(a, a) and not beats(vacant, a) and (a == vacant or beats(a, vacant))
  }

  claim every a: Tag {
    every b: Tag { a == b or beats(a, b) != beats(b, a) }
  }

  claim every a: Tag {
    every b: Tag {
      every c: Tag {
        if beats(a, b) and beats(b, c) { beats(a, c) }
      }
    }
  }
}
