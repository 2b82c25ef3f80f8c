// One frame on the air. It keeps no list of who sent in it, only the sum in each slot.
import ./channel { Slot, Tag, max_bursts }
import ./scatter { Scatter, SlotNumber }

pub data Frame { scatter: Scatter, slots: List<Slot> }

// Returns the frame in which all of these tags transmit at once.
pub fn Frame.new(take scatter: Scatter, tags: [Tag]) -> Frame {
  require tags.size <= max_bursts

  var slots = List.filled(scatter.slot_count, Slot.silent()), places = List<SlotNumber>()
  for tag in tags {
    scatter.place(tag, edit places)
    for place in places { slots[place] = slots[place].plus(tag) }
  }

  Frame { scatter, slots }
}
