test "a header gives back its settings" (settings: Settings) {
  expect settings.header().size == header_size
  expect Settings.from_header(settings.header()) == settings
}

test "a short or foreign header isn't read" {
  header = Settings { block_count: 4 }.header()
  expect Settings.from_header(header[..header_size - 1]) is none
  expect Settings.from_header(concat(["PASTLES2", header[8..]])) is none
}

test "a header with a number out of range isn't read" {
  (at, number) = each((8, 31), (8, 65_537), (12, 0), (12, (1 << 31) + 1))
  var header = Settings { block_count: 4 }.header()
  header.store_le32(at, u32(number))
  expect Settings.from_header(header) is none
}

test "the slots start at the first block boundary after the tags" {
  expect Settings { block_count: 127 }.slots_start() == 4096
  expect Settings { block_count: 128 }.slots_start() == 8192
  expect Settings { block_count: 128 }.image_size() == 130 * 4096
}
