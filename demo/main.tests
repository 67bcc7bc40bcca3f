import system { FakeLog, FakeStdout }

// If this hash changes, then so has the format, and images that were saved earlier won't open.
const image_hash = "bc1a53c1eb70c7c3e26d3cd209bbde88b1ecb83fbd0ae24e90470e5a674f0038"

test "both desks end with the same image, and the checker finds the mark" {
  var stdout = FakeStdout.new()
  code = with Console = edit stdout, Log = FakeLog.new() { main() }
  expect code == 0
  output = stdout.out.utf8_lossy()
  expect output.count("h2 h1 h3 m2 s1 m1 .. .. .. .. .. s2") == 2
  expect output.count(image_hash) == 2
  expect output.contains("The checker: the image matches a fresh rebuild")
  expect output.contains("differs from a fresh rebuild at byte 799")
}
