// The receiver reads a lone burst, cancels its copies, and goes on with whatever that uncovers.
import ./channel { Tag }
import ./frame { Frame }
import ./scatter { SlotNumber }

pub data Reading { slot: SlotNumber, tag: Tag }

// Returns the tags in the order that they were read, and leaves the tangles in the frame.
//
// The frame is scanned only once, since after that a slot can only become lone by having a burst
// cancelled from it. Slots only lose bursts, so each joins the queue at most once.
pub fn read_frame(edit frame: Frame) -> List<Reading> uses nothing {
  var queue = LoneSlots.new(frame.slots.size)
  for number, slot in frame.slots { queue.push_if(slot.is_lone(), u32(number)) }

  var readings = List<Reading>(), places = List<SlotNumber>()
  while queue.pop() is some(number) {
    // The slot is empty by now if its tag has been read from another copy.
    :lone(tag) = frame.slots[number].listen() else continue
    readings.push(Reading { slot: number, tag })

    frame.scatter.place(tag, edit places)
    for place in places {
      remainder = frame.slots[place].minus(tag)
      frame.slots[place] = remainder
      queue.push_if(remainder.is_lone(), place)
    }
  }

  readings
}

// A queue that never reuses its room. It has one spare entry, for `push_if` to write to when it's
// full.
type LoneSlots { numbers: List<SlotNumber>, start: Size = 0, end: Size = 0 }

fn LoneSlots.new(slot_count: Size) -> LoneSlots {
  LoneSlots { numbers: List.filled(slot_count + 1, u32(0)) }
}

// Whether a slot is lone can't be predicted, so this always writes and doesn't branch.
inline fn LoneSlots.push_if(edit self, is_lone: Bool, number: SlotNumber) {
  @numbers[@end] = number
  @end += Int(is_lone)
}

inline fn LoneSlots.pop(edit self) -> SlotNumber? {
  if @start == @end { return none }
  @start += 1
  @numbers[@start - 1]
}
