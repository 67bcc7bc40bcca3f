// The terms and lemmas for the checker's proofs.
part of checker

spec fn is_on(disk: Disk, block: Found) -> Bool {
  block.slot < disk.settings.block_count
    and block.tag != vacant
    and disk.tags()[block.slot] == block.tag
}

// Whether these are the disk's blocks, each once.
spec fn are_all_blocks(disk: Disk, blocks: [Found]) -> Bool {
  blocks.all_distinct(block => block.slot)
    and (every block in blocks { is_on(disk, block) })
    and every tag: Tag {
      not disk.view().has(tag) or any block in blocks { block.tag == tag }
    }
}

spec fn are_numbered(blocks: [Found]) -> Bool {
  every index, block in blocks {
    block.tag.owner == blocks[0].tag.owner and block.tag.number == index + 1
  }
}

// Whether these are all the blocks of one of the disk's files, in order.
spec fn are_whole_file(disk: Disk, blocks: [Found]) -> Bool {
  blocks.size > 0
    and are_numbered(blocks)
    and entry_of(disk.view(), blocks[0].tag.owner) is some(entry)
    and blocks.size == record.blocks_for(disk.settings, entry.end())
}

// Whether the run has all of one owner's blocks, in order and each once.
spec fn is_run_of(run: [Found], blocks: [Found]) -> Bool {
  run.size > 0
    and are_in_order(run)
    and run.all_distinct(block => block.slot)
    and (every block in run { blocks.has(block) and block.tag.owner == run[0].tag.owner })
    and every block in blocks { block.tag.owner != run[0].tag.owner or run.has(block) }
}

spec fn are_in_order(blocks: [Found]) -> Bool {
  every j in 0..blocks.size {
    every i in 0..j { blocks[i].tag.words() <= blocks[j].tag.words() }
  }
}

// Whether the document has the blocks' owner, and needs just that many blocks.
spec fn is_made_of(disk: Disk, document: Document, blocks: [Found]) -> Bool {
  blocks.size > 0
    and document.owner(disk.settings) == blocks[0].tag.owner
    and document.blocks(disk.settings) == blocks.size
    and document.entry().end() <= record.capacity(disk.settings)
    and file.is_path(document.path)
}

// Sorting brings each owner's blocks together, so no owner has two runs.
proof fn sorted_runs(blocks: [Found]) {
  require are_in_order(blocks), blocks.all_distinct(block => block.slot)
  decreases blocks.size

  spec runs = blocks.chunks_by(block => block.tag.owner)
  claim runs.sum(run => run.size) == blocks.size
  claim every run in runs { is_run_of(run, blocks) }
  claim every block in blocks {
    any run in runs { run[0].tag.owner == block.tag.owner }
  }

  claim runs.all_distinct(run => run[0].tag.owner)

  if blocks.size > 0 {
    spec end = runs[0].size
    prove runs == [blocks[..end]] + blocks[end..].chunks_by(block => block.tag.owner)

    // The first run ends where its owner does, and sorting keeps that owner from coming back.
    prove every i in 0..end { blocks[i].tag.owner == blocks[0].tag.owner }
    prove every i in end..blocks.size { blocks[i].tag.owner != blocks[0].tag.owner }
    sorted_runs(blocks[end..])
    prove is_run_of(blocks[..end], blocks)
    prove every run in blocks[end..].chunks_by(block => block.tag.owner) { is_run_of(run, blocks) }
  }
}

proof fn run_is_whole_file(disk: Disk, blocks: [Found], run: [Found]) {
  require is_right(disk.view()), are_all_blocks(disk, blocks), is_run_of(run, blocks)
  claim are_whole_file(disk, run)

  spec owner = run[0].tag.owner
  record.is_stored(disk.view(), owner)
  layout.has_no_tag_twice(disk.tags(), disk.settings.block_count)
  prove every block in run { is_on(disk, block) and disk.view().has(block.tag) }
  if entry_of(disk.view(), owner) is some(entry) {
    spec count = record.blocks_for(disk.settings, entry.end())
    prove every number in 1..count + 1 {
      any block in run { block.tag.number == number }
    } by {
      prove disk.view().has(owner.tag(number - 1))
    }

    counts_up(run, count)
  }
}

// Numbers that rise, and leave out none from 1 to the count, are those numbers in order.
proof fn counts_up(run: [Found], count: Int) {
  require count >= 0, every block in run { 1 <= block.tag.number <= count }
  require every j in 0..run.size {
    every i in 0..j { run[i].tag.number < run[j].tag.number }
  }

  require every number in 1..count + 1 {
    any block in run { block.tag.number == number }
  }

  decreases count
  claim run.size == count and every index, block in run { block.tag.number == index + 1 }

  if count > 0 { counts_up(run[..run.size - 1], count - 1) }
}
