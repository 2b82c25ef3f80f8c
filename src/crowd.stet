// Flocks that can be run in one frame, because each is a part of the next.
//
// A stampede's flocks are like that, as one random number chooses where all of them start. They
// stay like that through its retries, as more sheep never undo a tangle.
import ./channel { Tag }
import ./flock { FlockSize }

// Flock i is the first `sizes[i]` tags. The sizes never fall, and the last is that of all the tags.
pub data Crowd { tags: List<Tag> = [], sizes: List<Size> = [] }

// Replaces the crowd with a stampede's flock of the first size, and those of the next sizes for as
// long as each holds the one before. That's nearly always all of them.
pub fn Crowd.gather(edit self, sizes: [FlockSize], seed: u64, stampede_number: Int) {
  require sizes.size > 0

  @tags.clear()
  @sizes.clear()

  // The tags so far are those from `start` up to `end`.
  var start = flock.draw_first_tag(sizes[0], seed, stampede_number), end = u64(start)
  for size in sizes {
    first = flock.draw_first_tag(size, seed, stampede_number)
    if first > start or first + u64(size) < end { break }

    for tag in first..start { @tags.push(tag) }
    for tag in end..first + u64(size) { @tags.push(tag) }
    (start, end) = (first, first + u64(size))
    @sizes.push(size)
  }
}
