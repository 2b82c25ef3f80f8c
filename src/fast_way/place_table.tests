import ../channel { Tag }
import ../scatter { Scatter, SlotNumber }
import ../scheme { Scheme }
import ./crowd { Crowd, Offset }

fn PlaceTable.places_of(self, sender: u16) -> List<SlotNumber> {
  row = @rows()[sender]
  var places = row[..@width].map(place => SlotNumber(place))
  has_extra = @has_long_senders() and is_long(row)
  expect has_extra == @long_senders().has(sender)
  if has_extra {
    for i in @width..@most_copies { places.push(@extra_place(row, i)) }
  }

  expect places.all(place => place < @slot_count + spare_slot_count)
  places.filter(place => place < @slot_count)
}

const origin: Tag = 189_841_209_014

fn check_table(
  edit places: PlaceTable,
  text: Str,
  slot_count: Int,
  frame_number: u64,
  offsets: [Offset],
) {
  var drawn = Draws.with_room(0, 0), expected = List<SlotNumber>()
  drawn.start(frame_number, Crowd { origin, offsets })
  places.fill(scheme.named(text), slot_count, edit drawn)
  expect places.rows().size == offsets.size

  plain = Scatter.new(scheme.named(text), slot_count, frame_number)
  for sender, offset in offsets {
    plain.place(Tag(Int(origin) + offset), edit expected)
    expect places.places_of(u16(sender)) == expected
  }
}

const samples: List<Text> = ["1", "2", "3", "4", "7", "16", "2:50,3:28,8:22", "9:1,1:7,16:1,4:1"]

test "a table has the places that each tag chooses, whatever it held before" (
  offsets: List<Offset>,
  spare_slots: u8,
  frame_number: u64,
) {
  var places = PlaceTable.new()
  for text in samples {
    slot_count = scheme.named(text).most_copies() + spare_slots
    check_table(edit places, text, slot_count, frame_number, offsets)
  }
}

test "a table has each tag's places in the fullest and emptiest frames, in whole and part blocks" {
  (text, count) = (samples[each(0..samples.size)], each(0, 31, 32, 33, 300))
  var places = PlaceTable.new()
  for slot_count in [scheme.named(text).most_copies(), 1000, max_slots] {
    check_table(edit places, text, slot_count, 1, List.filled_by(count, i => Offset(i)))
  }
}
