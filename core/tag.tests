test "the path and the salt both change a file's owner" {
  owner = Owner.of([0; 16], "tips/harbor")
  expect owner != Owner.of([0; 16], "tips/harbour")
  expect owner != Owner.of([1; 16], "tips/harbor")
}

test "a tie in rank is still settled" {
  low = Owner { first: 1, second: 7, third: 0 }.tag(0)
  high = Owner { first: 2, second: 7, third: 0 }.tag(0)
  expect low.rank() == high.rank()
  expect high.outranks(low) and not low.outranks(high)
}

test "a file's blocks spread evenly over the slots" {
  owner = Owner.of([0; 16], "tips/harbor")
  var counts = [0; 10]
  for index in 0..10_000 { counts[owner.tag(index).home(10)] += 1 }
  expect counts.all(count => 900 < count < 1100)
}
