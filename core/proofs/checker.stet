// The terms and lemmas for the checker's proofs.
part of checker

spec fn is_on(disk: Disk, block: Found) -> Bool {
  block.slot < disk.settings.block_count
    and block.tag != vacant
    and disk.tags()[block.slot] == block.tag
}

spec fn are_in_order(blocks: [Found]) -> Bool {
  every j in 0..blocks.size {
    every i in 0..j { blocks[i].tag.words() <= blocks[j].tag.words() }
  }
}

// Whether the document has the blocks' owner, and needs just that many blocks.
spec fn is_made_of(disk: Disk, document: Document, blocks: [Found]) -> Bool {
  blocks.size > 0
    and document.owner(disk.settings) == blocks[0].tag.owner
    and document.blocks(disk.settings) == blocks.size
    and document.entry().end() <= record.capacity(disk.settings)
    and file.is_path(document.path)
}

// Sorting brings each owner's blocks together, so no owner has two runs.
proof fn sorted_runs(blocks: [Found]) {
  require are_in_order(blocks)
  decreases blocks.size

  spec runs = blocks.chunks_by(block => block.tag.owner)
  claim runs.sum(run => run.size) == blocks.size
  claim every run in runs {
    every block in run { blocks.has(block) }
  }

  claim runs.all_distinct(run => run[0].tag.owner)

  if blocks.size > 0 {
    spec end = runs[0].size
    prove runs == [blocks[..end]] + blocks[end..].chunks_by(block => block.tag.owner)
    prove every i in 0..end { blocks[i].tag.owner == blocks[0].tag.owner }
    prove end == blocks.size or blocks[end].tag.owner != blocks[0].tag.owner
    prove every i in end..blocks.size { blocks[i].tag.owner != blocks[0].tag.owner }
    sorted_runs(blocks[end..])
  }
}
