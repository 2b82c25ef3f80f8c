// The receiver reads a lone burst, cancels its copies, and goes on with whatever that uncovers.
import ./channel { Slot, Tag, max_bursts }
import ./frame { Frame, are_sums, cancelling_takes_a_tag_off_the_air, sum_in }
import ./scatter { Scatter, SlotNumber }
import ./tangle { except, is_distinct, is_part, missed, senders_in, sends_in }

pub data Reading { slot: SlotNumber, tag: Tag }

pub spec fn tags_of(readings: [Reading]) -> [Tag] { readings.map(reading => reading.tag) }

// Returns the tags in the order that they were read, and leaves the tangles in the frame.
//
// The frame is scanned only once, since after that a slot can only become lone by having a burst
// cancelled from it. Slots only lose bursts, so each joins the queue at most once.
pub fn read_frame(edit frame: Frame) -> List<Reading> uses nothing {
  spec senders = old frame.senders
  spec scatter = old frame.scatter
  proved require is_distinct(senders) and senders.size <= max_bursts
  proved require are_sums(frame.slots, scatter, senders)

  // It reports only sheep that sent, each once, and they're those that rescanning recovers.
  claim is_part(tags_of(result), senders) and is_distinct(tags_of(result))
  claim every tag in senders {
    tags_of(result).has(tag) != missed(scatter, senders).has(tag)
  }

  // The slots that it leaves collided are those of the sheep that rescanning misses.
  claim frame.scatter == scatter and frame.slots.size == scatter.slot_count
  claim every number, slot in frame.slots {
    (slot.listen() is :collided)
      == (senders_in(scatter, missed(scatter, senders), number).size >= 2)
  }

  var queue = LoneSlots.new(frame.slots.size)
  for number, slot in frame.slots {
    invariant queue.start == 0 and queue.end <= number

    queue.push_if(slot.is_lone(), u32(number))
  }

  spec var on_air = senders
  var readings = List<Reading>(), places = List<SlotNumber>()
  while queue.pop() is some(number) {
    invariant queue.start <= queue.end <= queue.numbers.size and queue.covers(frame.slots)
    invariant are_sums(frame.slots, scatter, on_air)
    invariant is_distinct(on_air) and is_part(on_air, senders) and on_air.size <= max_bursts
    invariant is_part(tags_of(readings), senders) and is_distinct(tags_of(readings))
    invariant every tag in senders { tags_of(readings).has(tag) != on_air.has(tag) }

    // It never breaks into the tangle that rescanning leaves.
    invariant is_part(missed(scatter, senders), on_air)

    // The slot is empty by now if its tag has been read from another copy.
    :lone(tag) = frame.slots[number].listen() else continue
    proof a_lone_burst_is_a_sheep_to_be_heard(scatter, senders, on_air, number, tag)
    spec earlier = readings
    readings.push(Reading { slot: number, tag })
    prove tags_of(readings) == tags_of(earlier) + [tag]

    frame.scatter.place(tag, edit places)
    cancel(edit frame.slots, tag, places, edit queue, proof_only(number))
    prove every each in 0..frame.slots.size {
      frame.slots[each] == sum_in(scatter, except(on_air, tag), each)
    } by {
      cancelling_takes_a_tag_off_the_air(scatter, on_air, tag, each)
    }

    spec on_air = except(on_air, tag)
  }

  proof tangle.every_tangle_is_missed(scatter, senders, on_air)
  prove every number in 0..frame.slots.size {
    (frame.slots[number].listen() is :collided)
      == (senders_in(scatter, missed(scatter, senders), number).size >= 2)
  } by {
    tangle.the_same_sheep_fill_a_slot_alike(scatter, on_air, missed(scatter, senders), number)
  }

  readings
}

// Subtracts a burst from each of its places, and queues those that this leaves lone.
inline fn cancel(
  edit slots: [Slot],
  tag: Tag,
  places: [SlotNumber],
  edit queue: LoneSlots,
  heard_in: ProofOnly<SlotNumber>,
) {
  proved require places.all_distinct(place => place), places.has(heard_in)
  proved require queue.start <= queue.end <= queue.numbers.size
  proved require every number in 0..slots.size {
    if slots[number].is_lone() { number == heard_in or queue.has(number) }
  }

  claim queue.start <= queue.end <= queue.numbers.size and queue.covers(slots)
  claim every number in 0..slots.size {
    slots[number]
      == if any place in places { place == number } {
        (old slots)[number].minus(tag)
      } else {
        (old slots)[number]
      }
  }

  for done, place in places {
    invariant every number in 0..slots.size {
      if slots[number].is_lone() {
        queue.has(number) or (number == heard_in and not places[..done].has(heard_in))
      }
    }

    remainder = slots[place].minus(tag)
    slots[place] = remainder
    queue.push_if(remainder.is_lone(), place)
  }
}

proof fn a_lone_burst_is_a_sheep_to_be_heard(
  scatter: Scatter,
  senders: [Tag],
  on_air: [Tag],
  number: Int,
  tag: Tag,
) {
  require is_distinct(senders), on_air.size <= max_bursts, is_part(missed(scatter, senders), on_air)
  require 0 <= number < scatter.slot_count, sum_in(scatter, on_air, number).listen() == :lone(tag)
  claim on_air.has(tag) and sends_in(scatter, tag, number)
  claim not missed(scatter, senders).has(tag)

  channel.a_slot_sounds_like_what_it_holds(senders_in(scatter, on_air, number))
  tangle.a_lone_sheep_is_in_no_tangle(scatter, on_air, number, missed(scatter, senders))
}

// A queue that never reuses its room. It has one spare entry, for `push_if` to write to when it's
// full.
type LoneSlots { numbers: List<SlotNumber>, start: Size = 0, end: Size = 0 }

spec fn LoneSlots.has(self, number: Int) -> Bool {
  any i in @start..min(@end, @numbers.size) { @numbers[i] == number }
}

// Every lone slot is waiting in the queue.
spec fn LoneSlots.covers(self, slots: [Slot]) -> Bool {
  every number in 0..slots.size {
    if slots[number].is_lone() { @has(number) }
  }
}

fn LoneSlots.new(slot_count: Size) -> LoneSlots {
  LoneSlots { numbers: List.filled(slot_count + 1, u32(0)) }
}

// Whether a slot is lone can't be predicted, so this always writes and doesn't branch.
inline fn LoneSlots.push_if(edit self, is_lone: Bool, number: SlotNumber) {
  claim every each: SlotNumber {
    if (old self).has(each) { @has(each) }
  }

  claim if is_lone and @start <= old @end { @has(number) }

  @numbers[@end] = number
  @end += Int(is_lone)
}

inline fn LoneSlots.pop(edit self) -> SlotNumber? {
  if @start == @end { return none }
  @start += 1
  @numbers[@start - 1]
}
