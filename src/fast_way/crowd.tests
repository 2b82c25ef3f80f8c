import ../flock { Flock }

// Returns how many of the flocks were gathered.
fn check_gather(sizes: [FlockSize], seed: u64, stampede_number: Int) -> Int {
  var gathered = Crowd { offsets: [7], sizes: [1] }
  gathered.gather(sizes, seed, stampede_number)
  expect gathered.sizes.last() == gathered.offsets.size
  for i, size in gathered.sizes {
    tags = gathered.offsets[..size].map(offset => Tag(tag_at(gathered.origin, offset)))
    expect tags.sorted() == Flock.draw(sizes[i], seed, stampede_number).waiting()
  }

  gathered.sizes.size
}

type Small = Int where 1 <= it <= 50

test "a crowd holds just the flocks that would be drawn alone" (
  first: Small,
  others: List<Small>,
  seed: u64,
  stampede_number: u16,
) {
  sizes = ([first] + others).map(size => FlockSize(size))
  expect check_gather(sizes, seed, stampede_number) >= 1
}

test "rising sizes make one crowd, which ends at a smaller one" {
  expect check_gather([1, 2, 100, 100, 1200], 1, each(0..20)) == 5
  expect check_gather([1, max_size], 1, 0) == 2
  expect check_gather([max_size], 1, 0) == 1
  expect check_gather([3, 9, 8, 12], 1, 0) == 2
}

// About one stampede in fifty million has to draw again, for some of its sizes.
test "a flock that was drawn elsewhere ends the crowd" {
  expect check_gather([8000, 10_000], 79_294_486, 0) == 1
}
