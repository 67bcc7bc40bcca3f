import ./touched { Touched }

test "every byte of an image counts toward its root" {
  settings = Settings { block_count: each(1, 8, 16), block_size: 33 }
  var image = List.filled(settings.image_size(), u8(0))
  var roots = Set.of([Hashes.of(settings, image).root()])
  for at in 0..image.size {
    image[at] = 1
    roots.add(Hashes.of(settings, image).root())
    image[at] = 0
  }

  expect roots.size == image.size + 1
}

test "a refresh finds the pages that differ, and leaves the hashes that a fresh start gives" (
  rounds: List<List<(u16, Bool)>>,
) {
  settings = Settings { block_count: each(1, 8, 130), block_size: 32 }
  var image = List.filled(settings.image_size(), u8(0))
  var hashes = Hashes.of(settings, image), touched = Touched.new(Tree.of(settings))
  for writes in rounds {
    before = copy image
    for (number, is_set) in writes {
      page = Int(number) % settings.page_count()
      image[page * 32 + 31] = if is_set { 1 } else { 0 }
      touched.add(page)
    }

    pages = List.filled_by<Size>(settings.page_count(), page => page)
    expect hashes.refresh_touched(image, touched.take_nodes())
      == pages.filter(page => image[page * 32 + 31] != before[page * 32 + 31])
    expect hashes.nodes == Hashes.of(settings, image).nodes
  }
}
