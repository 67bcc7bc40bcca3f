test "a page is found with just the nodes above it" {
  var touched = Touched.new(Tree { page_count: 256 })
  touched.add(37)
  expect touched.take_nodes() == [272, 258, 37]
  expect touched.take_nodes().is_empty()
}

test "any pages come back once each, in an order that isn't the calls'" (rounds: List<List<u16>>) {
  page_count = each(2, 16, 17, 31, 32, 256, 257, 5000)
  var touched = Touched.new(Tree { page_count })
  for numbers in rounds {
    pages = numbers.map(number => Int(number) % page_count)
    for page in pages { touched.add(page) }
    found = touched.take_nodes().filter(node => node < page_count).map(node => Int(node))
    expect found == Set.of(pages).keys().sorted().reversed()
  }
}
