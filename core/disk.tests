import ./tag { Owner }

const owner = Owner { first: 11, second: 22, third: 33 }

fn small_disk(block_count: Int) -> Disk { Disk.new(Settings { block_count, block_size: 32 }) }

// Adds the block, and fills it with its number so that a test can tell where it went.
fn Disk.add(edit self, tag: Tag) {
  slot = @insert(tag).slot
  expect @block(slot).all(byte => byte == 0)
  @write(slot, 0, [u8.wrap(tag.number); 32])
}

fn Disk.drop(edit self, tag: Tag) { _ = @remove(@find(tag) else panic("the block was added")) }

// The plain version of the layout: blocks choose in order of priority, each the first vacant slot.
fn plain_layout(tags: [Tag], slot_count: Int) -> List<Tag> {
  var ranked = copy tags, layout = List.filled(slot_count, vacant)
  ranked.sort_with((a, b) => a.outranks(b))
  for tag in ranked {
    var slot = tag.home(slot_count)
    while layout[slot] != vacant { slot = (slot + 1) % slot_count }
    layout[slot] = tag
  }

  layout
}

fn expect_holds(disk: Disk, tags: [Tag]) {
  expect disk.used == tags.size
  for slot, tag in plain_layout(tags, disk.settings.block_count) {
    expect disk.tag_at(slot) == tag
    expect disk.block(slot).all(byte => byte == u8.wrap(tag.number))
    if tag != vacant { expect disk.find(tag) == slot }
  }
}

// The first few blocks whose home is this slot.
fn rivals(count: Int, home: Int, slot_count: Int) -> List<Tag> {
  tags = List.filled_by(200, index => owner.tag(index))
  copy tags.filter(tag => tag.home(slot_count) == home)[..count]
}

test "a contested slot goes to the same block in every order of arrival" {
  // With the last slot as their home, the losers have to wrap around.
  var tags = rivals(3, 4, 5)
  tags.sort_with((a, b) => a.outranks(b))
  var disk = small_disk(5)
  for index in each([0, 1, 2], [0, 2, 1], [1, 0, 2], [1, 2, 0], [2, 0, 1], [2, 1, 0]) {
    disk.add(tags[index])
  }

  expect [disk.tag_at(4), disk.tag_at(0), disk.tag_at(1)] == tags
}

test "displaced blocks shift back when the winner is removed" {
  tags = rivals(3, 4, 5)
  var disk = small_disk(5)
  for tag in tags { disk.add(tag) }
  winner = disk.tag_at(4)
  expect disk.remove(4) == 2
  expect_holds(disk, tags.filter(tag => tag != winner))
}

test "a search of a full disk ends, even if every block outranks the one that's sought" {
  var tags = List.filled_by(5, index => owner.tag(index)), disk = small_disk(4)
  tags.sort_with((a, b) => a.outranks(b))
  for tag in tags[..4] { disk.add(tag) }
  expect disk.find(tags[4]) is none
}

type SlotCount = Int where 1 <= it <= 9
type Index = Int where 0 <= it < 12

test "any additions and removals leave the plain layout" (
  slot_count: SlotCount,
  some_owner: Owner,
  toggles: List<Index>,
) {
  var disk = small_disk(slot_count), tags = List<Tag>()
  for index in toggles {
    tag = some_owner.tag(index)
    expect (disk.find(tag) is not none) == tags.has(tag)
    if tags.find(tag) is some(at) {
      disk.drop(tags.remove(at))
    } else if tags.size < slot_count {
      disk.add(tag)
      tags.push(tag)
    }

    expect_holds(disk, tags)
  }
}

test "a disk can be filled to its last slot, and emptied in another order" {
  tags = List.filled_by(100, index => owner.tag(index))
  var disk = small_disk(100)
  for tag in tags { disk.add(tag) }
  for at, tag in tags {
    expect_holds(disk, tags[at..])
    disk.drop(tag)
  }

  expect disk.image == small_disk(100).image
}

test "a change touches its slot's page, and each page that its tag lies on" {
  // Slot 0's tag is bytes 32 to 64, and its block is the third page.
  var disk = Disk.new(Settings { block_count: 2, block_size: 48 })
  disk.add(rivals(1, 0, 2)[0])
  expect disk.take_touched() == [4, 2, 1, 0]
  disk.write(0, 5, "x")
  expect disk.take_touched() == [4, 2]
  disk.add(rivals(1, 1, 2)[0])
  expect disk.take_touched() == [4, 3, 1]
}
