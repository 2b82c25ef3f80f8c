import ../channel { Tag }
import ../flock
import ../rescanning
import ../scatter { Scatter }
import ../scheme
import ./draws { Draws }

fn Crowd.tags_of(self, i: Int) -> List<Tag> {
  @offsets[..@sizes[i]].map(offset => Tag(crowd.tag_at(@origin, offset))).sorted()
}

type Few = Int where 1 <= it <= 12

test "each flock is left with just the sheep that slowly rescanning it alone would miss" (
  steps: [Few; 4],
  spare_slots: u8,
  seed: u64,
) {
  var frame = FastFrame.new(), places = PlaceTable.new(), drawn = Draws.with_room(0, 0)
  for text in ["1", "2", "3", "4", "1:9,3:1", "2:50,3:28,8:22"] {
    copies = scheme.named(text)
    slot_count = copies.most_copies() + spare_slots % 40
    var before = Crowd {}
    before.gather(List.filled_by(4, i => flock.FlockSize(steps[..=i].sum())), seed, 0)
    drawn.start(1, before)
    places.fill(copies, slot_count, edit drawn)

    var after = copy before, counts = copy before.sizes
    sent: ProofOnly<Sending> =
      proof_only(Sending.of(places, Scatter.new(copies, slot_count, 1), before.tags()))
    frame.run(places, edit after, sent)
    frame.run_last(places, edit counts, sent)
    expect counts == after.sizes
    for i in 0..counts.size {
      heard = rescanning.recover(Scatter.new(copies, slot_count, 1), before.tags_of(i))
      expect after.tags_of(i) == before.tags_of(i).filter(tag => not heard.has(tag))
    }
  }
}

// Sends a frame from one table, and returns how many sheep a receiver misses with another.
fn missed_with(true_table: PlaceTable, given: PlaceTable, sent: ProofOnly<Sending>) -> Size {
  rows = given.rows()
  var slots = List.filled(max(true_table.row_bound(), given.row_bound()), u32(0))
  var queue = List.filled(given.slot_count + rows.size + max_width, u16(0))
  var bursts = List.filled(rows.size, u16(0)), sizes: List<Size> = [rows.size]
  send_all(edit slots, true_table, true_table.rows(), sent)
  queued = queue_lone(slots, given.slot_count, edit queue)
  if given.most_copies == 1 {
    read_single(edit slots, rows, edit queue, queued, edit sizes, false, sent)
  } else {
    read_repeated<no>(edit slots, given, rows, edit bursts, edit queue, queued, edit sizes, sent)
  }

  sizes[0]
}

fn table_of(senders: Crowd, copies: scheme.Scheme, slot_count: Size) -> PlaceTable {
  var places = PlaceTable.new(), drawn = Draws.with_room(0, 0)
  drawn.start(1, senders)
  places.fill(copies, slot_count, edit drawn)
  places
}

test "the receiver learns nothing from what the table says of the sheep that it misses" (
  seed: u64,
) {
  copies = scheme.named(each("1", "2", "3", "4", "1:9,3:1", "2:50,3:28,8:22"))
  scatter = Scatter.new(copies, 40, 1)
  var real = Crowd {}
  real.gather([41], seed, 0)
  heard = rescanning.recover(scatter, real.tags_of(0))

  // In the false table, each missed sheep has the places of one that isn't at the gate.
  var imagined = copy real
  for edit offset in imagined.offsets {
    if not heard.has(Tag(crowd.tag_at(real.origin, offset))) { offset += 1000 }
  }

  (true_table, false_table) = (table_of(real, copies, 40), table_of(imagined, copies, 40))
  expect true_table.rows() != false_table.rows()
  sent: ProofOnly<Sending> = proof_only(Sending.of(true_table, scatter, real.tags()))
  expect missed_with(true_table, false_table, sent) == 41 - heard.size
}

// No claim says that the queue is long enough.
test "a frame in which every slot becomes lone fits the queue" {
  copies = each(2, 3, 4, 5, 16)
  (regular, slot_count) = (scheme.named("{copies}"), copies)
  var flocks = Crowd {}, frame = FastFrame.new()
  flocks.gather([1, each(1, 2, 50)], 1, 0)
  places = table_of(flocks, regular, slot_count)
  sent: ProofOnly<Sending> =
    proof_only(Sending.of(places, Scatter.new(regular, slot_count, 1), flocks.tags()))
  larger = flocks.sizes[1]
  frame.run(places, edit flocks, sent)
  expect flocks.sizes == [0, if larger == 1 { 0 } else { larger }]
}
