import ./channel

fn sizes_in(text: Str) -> List<FlockSize>? { FlockSizes.read(text)?.sizes }

test "numbers and ranges are merged in order" {
  expect sizes_in("1000") == [1000]
  expect sizes_in("900,5,800..900:50") == [5, 800, 850, 900]
  expect sizes_in("1..10:4") == [1, 5, 9]
  expect sizes_in("7..7:3") == [7]
  expect sizes_in("67108863") == [channel.max_bursts]
}

test "text that isn't a list of flock sizes is refused" {
  text = each("", "0", "-5", "5,", "x", "67108864", "1..9", "9..1:1", "1..9:0", "..9:1", "1:2")
  expect sizes_in(text) is none
}

test "the usual flocks are all possible, even in the smallest and largest frames" {
  expect FlockSizes.usual(1).sizes == [1]
  expect FlockSizes.usual(5).sizes == [1, 2, 3, 4, 5, 6]
  expect FlockSizes.usual(channel.max_bursts).sizes.last() == channel.max_bursts
}
