// The sheep that are really at the gate. The receiver never sees this, so it can audit what the
// receiver reports.
import random
import ./channel { Tag, max_bursts, tag_count }
import ./tangle { is_distinct }

pub type FlockSize = Int where 1 <= it <= max_bursts

// A flock's tags have consecutive numbers, as they do when a farm orders them in a batch.
pub type Flock { pub readonly first_tag: Tag, is_heard: List<Bool>, pub readonly heard_count: Size }
  claim @first_tag + @is_heard.size <= tag_count
  claim @heard_count == @is_heard.count(is_heard => is_heard)
  claim 1 <= @is_heard.size <= max_bursts

// The tags of the flock in one of a seed's stampedes.
pub spec fn drawn_tags(size: FlockSize, seed: u64, stampede_number: Int) -> [Tag] {
  opaque
  spec first = draw_first_tag(size, seed, stampede_number)
  claim result.size == size and is_distinct(result)
  claim every tag: Tag { result.has(tag) == (first <= tag < first + size) }

  tags_from(draw_first_tag(size, seed, stampede_number), size)
}

pub spec fn tags_from(first: Tag, size: Int) -> [Tag] {
  opaque

  require 0 <= size <= tag_count - first
  claim result.size == size and is_distinct(result)
  claim every tag: Tag { result.has(tag) == (first <= tag < first + size) }

  tags = range_list(0, size).map(i => Tag(first + i))
  prove every tag: Tag {
    if first <= tag < first + size { tags[tag - first] == tag }
  }

  tags
}

pub spec fn Flock.tags(self) -> [Tag] { tags_from(@first_tag, @size()) }

// These are the sheep that haven't been heard, once each.
pub spec fn Flock.waits_for(self, tags: [Tag]) -> Bool {
  is_distinct(tags)
    and tags.size == @missed_count()
    and every tag: Tag { @is_waiting(tag) == tags.has(tag) }
}

// Returns the flock for one of a seed's stampedes.
pub fn Flock.draw(size: FlockSize, seed: u64, stampede_number: Int) -> Flock {
  claim result.size() == size and result.heard_count == 0
  claim result.waits_for(drawn_tags(size, seed, stampede_number))
  claim result.tags() == drawn_tags(size, seed, stampede_number)

  first_tag = draw_first_tag(size, seed, stampede_number)
  Flock { first_tag, is_heard: List.filled(size, false), heard_count: 0 }
}

pub fn draw_first_tag(size: FlockSize, seed: u64, stampede_number: Int) -> Tag {
  claim result + size <= tag_count

  var generator = random.stream(seed, stampede_number)
  Tag(generator.between(0, tag_count - size))
}

pub fn Flock.size(self) -> Size { @is_heard.size }

pub fn Flock.missed_count(self) -> Size { @size() - @heard_count }

pub fn Flock.is_waiting(self, tag: Tag) -> Bool {
  claim result == (@first_tag <= tag < @first_tag + @size() and not @is_heard[tag - @first_tag])

  @is_heard.get(Int(tag) - Int(@first_tag)) == false
}

pub fn Flock.has_heard(self, tag: Tag) -> Bool {
  claim result == (@first_tag <= tag < @first_tag + @size() and not @is_waiting(tag))

  @is_heard.get(Int(tag) - Int(@first_tag)) == true
}

// Returns the tags that haven't been heard, in order.
pub fn Flock.waiting(self) -> List<Tag> {
  claim result.size + @heard_count == @size()
  claim every tag in result { @is_waiting(tag) }
  claim is_distinct(result)
  claim every tag: Tag {
    if @is_waiting(tag) { result.has(tag) }
  }

  var tags = List<Tag>()
  for i, is_heard in @is_heard {
    invariant tags.size + @is_heard[..i].count(each => each) == i
    invariant every tag: Tag { tags.has(tag) == (tag < @first_tag + i and @is_waiting(tag)) }

    if not is_heard { tags.push(@first_tag + u64(i)) }
  }

  tags
}

// Counts a sheep as heard. A false reading could only be a bug in the receiver, so it stops the run
// before it can reach a report.
pub fn Flock.acknowledge(edit self, tag: Tag) {
  claim (old self).is_waiting(tag) and not @is_waiting(tag)
  claim every other: Tag {
    other == tag or @is_waiting(other) == (old self).is_waiting(other)
  }

  claim @heard_count == old @heard_count + 1 and @size() == (old self).size()

  if not @is_waiting(tag) {
    panic("the receiver reported a sheep that's absent or already counted")
  }

  @is_heard[tag - @first_tag] = true
  @heard_count += 1
}

pub proof fn Flock.the_waiting_are_the_missed(self, tags: [Tag]) {
  require is_distinct(tags), every tag: Tag { @is_waiting(tag) == tags.has(tag) }
  claim @waits_for(tags)

  tangle.the_same_sheep_are_as_many(@waiting(), tags)
}
