fn places_of(text: Str, slot_count: SlotCount, frame_number: u64, tag: Tag) -> List<SlotNumber> {
  var places = List<SlotNumber>()
  Scatter.new(scheme.named(text), slot_count, frame_number).place(tag, edit places)
  places.sorted()
}

// Pearson's statistic, for outcomes that should be equally common. It should be close to their
// number.
fn chi_squared(counts: [Int]) -> F64 {
  expected = F64(counts.sum()) / F64(counts.size)
  counts.sum(count => (F64(count) - expected).powi(2) / expected)
}

test "a tag sends as many copies as the scheme says" (tag: Tag, frame_number: u64) {
  expect places_of("3", 1000, frame_number, tag).size == 3
  expect places_of("2:1,8:1", max_bursts, frame_number, tag).size is 2 | 8
}

test "as many copies as slots fill the frame" (tag: Tag, frame_number: u64) {
  expect places_of("1", 1, frame_number, tag) == [0]
  expect places_of("5", 5, frame_number, tag) == [0, 1, 2, 3, 4]
}

test "the places don't depend on the tag that was placed before" (earlier: Tag, tag: Tag) {
  scatter = Scatter.new(scheme.named("2:1,8:1"), 10, 1)
  var places = List<SlotNumber>()
  scatter.place(earlier, edit places)
  scatter.place(tag, edit places)
  expect places.sorted() == places_of("2:1,8:1", 10, 1, tag)
}

test "every set of slots is equally likely, over tags and over frames" {
  is_over_tags = each(true, false)
  var counts = Map<List<SlotNumber>, Int>()
  for i in 0..11_200 {
    (frame_number, tag) = if is_over_tags { (1, i) } else { (i, 1) }
    counts.increment(places_of("3", 8, u64(frame_number), u64(tag)))
  }

  // There are 56 sets. A fair draw scores above 94 one time in a thousand.
  expect counts.size == 56 and chi_squared(counts.values()) < 94.0
}

test "a tag's slot says nothing about its neighbor's, or about its own in the next frame" {
  (frame_step, tag_step) = each((u64(0), u64(1)), (u64(1), u64(0)))
  var counts = List.filled(64, 0)
  for i in 0..12_800 {
    first = places_of("1", 8, 1, u64(2 * i))[0]
    second = places_of("1", 8, 1 + frame_step, u64(2 * i) + tag_step)[0]
    counts[8 * first + second] += 1
  }

  expect chi_squared(counts) < 104.0
}
