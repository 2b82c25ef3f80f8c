import ./channel { Slot }
import ./rescanning
import ./scatter { Scatter }
import ./scheme

table Sample | text: Str {
  single     | "1"
  double     | "2"
  triple     | "3"
  mixed      | "1:1,2:4,3:2,8:2"
}

// Compares the receiver with the slow one, and returns how many tags it read.
fn check_frame(scatter: Scatter, tags: [Tag]) -> Int {
  var frame = Frame.new(scatter, tags)
  heard = read_frame(edit frame).map(reading => reading.tag)
  expect heard.all(tag => tags.has(tag))
  expect Set.of(heard).size == heard.size
  expect heard.sorted() == rescanning.recover(scatter, tags)

  // What's left is just what the unread tags sent.
  expect frame.slots == Frame.new(scatter, tags.filter(tag => not heard.has(tag))).slots
  heard.size
}

// The generated lists often repeat a tag, as a cloned one would. The two then jam each other.
test "the receiver recovers what rescanning does, from any tags" (
  tags: List<Tag>,
  sample: Sample,
  spare_slots: u8,
  frame_number: u64,
) {
  copies = scheme.named(sample.text)
  _ = check_frame(Scatter.new(copies, copies.most_copies() + spare_slots % 32, frame_number), tags)
}

test "the receiver recovers what rescanning does, for every part of a small flock" {
  (text, slot_count) = each(("1", 4), ("2", 5), ("3", 7), ("1:1,2:2,4:1", 6))
  scatter = Scatter.new(scheme.named(text), slot_count, u64(each(1..=3)))
  for members in 0..256 {
    tags = List.filled_by(8, i => Tag(i)).filter(tag => (members >> Int(tag)) & 1 == 1)
    _ = check_frame(scatter, tags)
  }
}

test "the receiver recovers what rescanning does from 1,000 sheep, on both sides of the collapse" {
  tags = List.filled_by(1000, i => Tag(channel.tag_count - 1 - i))
  irregular = scheme.named("2:50,3:28,8:22")
  expect check_frame(Scatter.new(irregular, 1300, 1), tags) > 990
  expect 0 < check_frame(Scatter.new(irregular, 1000, 1), tags) < 500
}

test "a frame in which every slot starts lone fills the queue" {
  expect check_frame(Scatter.new(scheme.named("8"), 8, 1), [42]) == 1
}

test "two tags in the same slots can't be undone" {
  expect check_frame(Scatter.new(scheme.named("2"), 2, 1), [1, 2]) == 0
}

test "silence has no sheep in it" {
  var frame = Frame {
    scatter: Scatter.new(scheme.named("2"), 9, 1),
    slots: List.filled(9, Slot.silent()),
  }

  expect read_frame(edit frame).is_empty()
}
