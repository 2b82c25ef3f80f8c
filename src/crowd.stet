// Flocks that can be run in one frame, because each is a part of the next.
//
// A stampede's flocks are like that, as one random number chooses where all of them start. They
// stay like that through its retries, as more sheep never undo a tangle.
import ./channel { Tag, tag_count }
import ./flock { FlockSize }
import ./tangle { are_same_sheep, is_distinct }

// A sheep is known by how far its tag is from the crowd's origin, which is one of them.
pub type Offset = i16
pub const max_size = 1 << 15

// Flock i is the first `sizes[i]` sheep. The sizes never fall, and the last is that of the crowd.
pub data Crowd { origin: Tag = 0, offsets: List<Offset> = [], sizes: List<Size> = [] }

pub inline fn tag_at(origin: Tag, offset: Offset) -> u64 { origin +% u64.wrap(offset) }

pub spec fn Crowd.tags(self) -> [Tag] {
  opaque

  claim result.size == @offsets.size
  claim every i, offset in @offsets { result[i] == tag_at(@origin, offset) % tag_count }

  @offsets.map(offset => Tag(tag_at(@origin, offset) % tag_count))
}

pub spec fn Crowd.flock(self, i: Int) -> [Tag] {
  require 0 <= i < @sizes.size, @sizes[i] <= @offsets.size

  @tags()[..@sizes[i]]
}

// Its sheep are all different, and have real tags. Each flock is a part of the next.
pub spec fn Crowd.is_sound(self) -> Bool {
  @sizes.last() == @offsets.size
    and @offsets.size <= max_size
    and are_nested(@sizes, @offsets.size)
    and is_distinct(@tags())
    and every offset in @offsets { tag_at(@origin, offset) < tag_count }
}

// Unlike an assignment, this reuses the lists' room.
pub fn Crowd.copy_from(edit self, other: Crowd) {
  @origin = other.origin
  @offsets.clear()
  @offsets.extend(other.offsets)
  @sizes.clear()
  @sizes.extend(other.sizes)
}

// Replaces the crowd with a stampede's flock of the first size, and those of the next sizes for as
// long as each holds the one before. That's nearly always all of them.
pub simd fn Crowd.gather(edit self, sizes: [FlockSize], seed: u64, stampede_number: Int) {
  require sizes.size > 0

  @origin = flock.draw_first_tag(sizes[0], seed, stampede_number)
  @offsets.clear()
  @sizes.clear()

  // The offsets so far are those from `start` up to `end`.
  var start = 0, end = 0
  for size in sizes {
    first = Int(flock.draw_first_tag(size, seed, stampede_number)) - Int(@origin)
    if first > start or first + size < end { break }

    @add_run(first, start)
    @add_run(end, first + size)
    (start, end) = (first, first + size)
    @sizes.push(size)
  }
}

inline fn Crowd.add_run(edit self, start: Int, end: Int) {
  require -max_size <= start <= end <= max_size

  at = @offsets.size
  @offsets.grow_by(end - start, 0)
  for i, edit offset in @offsets[at..] { offset = Offset(start + i) }
}

pub spec fn are_nested(sizes: [Size], sender_count: Int) -> Bool {
  every i in 0..sizes.size {
    sizes[i] <= sender_count and every j in 0..i { sizes[j] <= sizes[i] }
  }
}
