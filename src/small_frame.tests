import ./channel { Tag }
import ./draws { Draws }
import ./flock
import ./rescanning
import ./scatter { Scatter }
import ./scheme

fn Crowd.tags_of(self, i: Int) -> List<Tag> {
  @offsets[..@sizes[i]].map(offset => Tag(crowd.tag_at(@origin, offset))).sorted()
}

type Few = Int where 1 <= it <= 12

test "each flock is left with just the sheep that slowly rescanning it alone would miss" (
  steps: [Few; 4],
  spare_slots: u8,
  seed: u64,
) {
  var frame = SmallFrame.new(), places = PlaceTable.new(), drawn = Draws.with_room(0, 0)
  for text in ["1", "2", "3", "4", "1:9,3:1", "2:50,3:28,8:22"] {
    copies = scheme.named(text)
    slot_count = copies.most_copies() + spare_slots % 40
    var before = Crowd {}
    before.gather(List.filled_by(4, i => flock.FlockSize(steps[..=i].sum())), seed, 0)
    drawn.start(1, before)
    places.fill(copies, slot_count, edit drawn)

    var after = copy before, counts = copy before.sizes
    sent: ProofOnly<Sending> =
      proof_only(Sending.of(places, Scatter.new(copies, slot_count, 1), before.tags()))
    frame.run(places, edit after, sent)
    frame.run_last(places, edit counts, sent)
    expect counts == after.sizes
    for i in 0..counts.size {
      heard = rescanning.recover(Scatter.new(copies, slot_count, 1), before.tags_of(i))
      expect after.tags_of(i) == before.tags_of(i).filter(tag => not heard.has(tag))
    }
  }
}
