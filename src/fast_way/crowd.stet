// Flocks that can be run in one frame, because each is a part of the next.
//
// A stampede's flocks are like that, as one random number chooses where all of them start. They
// stay like that through its retries, as more sheep never undo a tangle.
import ../channel { Tag, tag_count }
import ../flock { FlockSize }
import ../tangle { are_same_sheep, is_distinct }

// A sheep is known by how far its tag is from the crowd's origin, which is one of them.
pub type Offset = i16
pub const max_size = 1 << 15

// Flock i is the first `sizes[i]` sheep. The sizes never fall, and the last is that of the crowd.
pub data Crowd { origin: Tag = 0, offsets: List<Offset> = [], sizes: List<Size> = [] }

pub inline fn tag_at(origin: Tag, offset: Offset) -> u64 { origin +% u64.wrap(offset) }

pub spec fn Crowd.tags(self) -> [Tag] {
  opaque

  claim result.size == @offsets.size
  claim every i, offset in @offsets { result[i] == tag_at(@origin, offset) % tag_count }

  @offsets.map(offset => Tag(tag_at(@origin, offset) % tag_count))
}

pub spec fn Crowd.flock(self, i: Int) -> [Tag] {
  require 0 <= i < @sizes.size, @sizes[i] <= @offsets.size

  @tags()[..@sizes[i]]
}

// Its sheep are all different, and have real tags. Each flock is a part of the next.
pub spec fn Crowd.is_sound(self) -> Bool {
  @sizes.last() == @offsets.size
    and @offsets.size <= max_size
    and are_nested(@sizes, @offsets.size)
    and is_distinct(@tags())
    and every offset in @offsets { tag_at(@origin, offset) < tag_count }
}

// Its flocks are these, in any order of sheep.
pub spec fn Crowd.holds(self, flocks: [List<Tag>]) -> Bool {
  @is_sound()
    and @sizes.size == flocks.size
    and every i, tags in flocks { are_same_sheep(@flock(i), tags) }
}

pub spec fn drawn_flocks(sizes: [FlockSize], seed: u64, stampede_number: Int) -> [List<Tag>] {
  opaque

  claim result.size == sizes.size
  claim every i, size in sizes { result[i] == flock.drawn_tags(size, seed, stampede_number) }

  sizes.map(size => flock.drawn_tags(size, seed, stampede_number))
}

// Unlike an assignment, this reuses the lists' room.
pub fn Crowd.copy_from(edit self, other: Crowd) {
  claim self == other

  @origin = other.origin
  @offsets.clear()
  @offsets.extend(other.offsets)
  @sizes.clear()
  @sizes.extend(other.sizes)
}

// Replaces the crowd with a stampede's flock of the first size, and those of the next sizes for as
// long as each holds the one before. That's nearly always all of them.
pub simd fn Crowd.gather(edit self, sizes: [FlockSize], seed: u64, stampede_number: Int) {
  require sizes.size > 0
  proved require every size in sizes { size <= max_size }
  claim 1 <= @sizes.size <= sizes.size
    and @holds(drawn_flocks(sizes[..@sizes.size], seed, stampede_number))

  @origin = flock.draw_first_tag(sizes[0], seed, stampede_number)
  @offsets.clear()
  @sizes.clear()

  // The offsets so far are those from `start` up to `end`.
  var start = 0, end = 0
  for i, size in sizes {
    invariant @sizes.size == i
      and start <= 0 <= end
      and (i == 0) == (start == end)
      and @sizes.last() == if i == 0 { none } else { end - start }
    invariant is_run(@offsets, start, end) and are_nested(@sizes, @offsets.size)
    invariant every j in 0..i {
      first_tag = flock.draw_first_tag(sizes[j], seed, stampede_number)
      @sizes[j] == sizes[j]
        and is_run(@offsets[..sizes[j]], first_tag - @origin, first_tag - @origin + sizes[j])
    }

    first = Int(flock.draw_first_tag(size, seed, stampede_number)) - Int(@origin)
    if first > start or first + size < end { break }

    add_run(edit @offsets, first, start)
    add_run(edit @offsets, end, first + size)
    (start, end) = (first, first + size)
    @sizes.push(size)
  }

  prove every i in 0..@sizes.size {
    are_same_sheep(@flock(i), flock.drawn_tags(sizes[i], seed, stampede_number))
      and every offset in @offsets[..sizes[i]] { tag_at(@origin, offset) < tag_count }
  } by {
    a_run_is_a_flock(self, sizes[i], seed, stampede_number)
  }
}

inline fn add_run(edit offsets: List<Offset>, start: Int, end: Int) {
  require -max_size <= start <= end <= max_size
  claim is_extended(old offsets, offsets, start, end)

  at = offsets.size
  offsets.grow_by(end - start, 0)
  for i, edit offset in offsets[at..] { offset = Offset(start + i) }
}

pub spec fn are_nested(sizes: [Size], sender_count: Int) -> Bool {
  every i in 0..sizes.size {
    sizes[i] <= sender_count and every j in 0..i { sizes[j] <= sizes[i] }
  }
}

spec fn is_extended(before: [Offset], after: [Offset], start: Int, end: Int) -> Bool {
  start <= end and after.size == before.size + end - start and every i in 0..after.size {
    after[i] == if i < before.size { Int(before[i]) } else { start + i - before.size }
  }
}

// These are the numbers from `start` up to `end`, in any order.
spec fn is_run(offsets: [Offset], start: Int, end: Int) -> Bool {
  offsets.size == end - start
    and offsets.all_distinct(offset => offset)
    and every offset in offsets { start <= offset < end }
}

proof fn a_run_is_a_flock(crowd: Crowd, size: FlockSize, seed: u64, stampede_number: Int) {
  spec first = flock.draw_first_tag(size, seed, stampede_number) - crowd.origin

  require size <= crowd.offsets.size, is_run(crowd.offsets[..size], first, first + size)

  claim every offset in crowd.offsets[..size] { tag_at(crowd.origin, offset) < tag_count }
  claim are_same_sheep(crowd.tags()[..size], flock.drawn_tags(size, seed, stampede_number))

  tags = crowd.tags()[..size]
  drawn = flock.drawn_tags(size, seed, stampede_number)

  pigeonhole(tags, tag => tag, drawn)
}
