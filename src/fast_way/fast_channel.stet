// The slots of a fast frame.
//
// A burst is a carrier plus the sender's number, and a slot is the sum of its bursts, less one
// carrier. So a slot is lone just when it's below the carrier, and it's then the sender's number.
part proofs/fast_channel

import ./place_table { max_copies, max_senders, spare_slot_count }

pub const carrier: u32 = max_senders
pub const silence: u32 = 0 -% carrier

pub type Sender = Int where 0 <= it < max_senders

pub inline fn burst_of(sender: Sender) -> u32 { carrier + u32(sender) }

// The slot in which each of these senders has sent a burst.
spec fn slot_of(senders: [Sender]) -> u32 {
  last = senders.last() else return silence
  slot_of(senders[..senders.size - 1]) +% burst_of(last)
}

proof fn a_slot_grows_by_a_burst_at_a_time(senders: [Sender]) {
  require 1 <= senders.size <= max_senders
  claim carrier * (senders.size - 1) <= slot_of(senders) < 2 * carrier * senders.size

  if senders.size > 1 {
    a_slot_grows_by_a_burst_at_a_time(senders[..senders.size - 1])
  }
}

// No mixture of bursts can pass for a lone one, or for silence.
pub proof fn a_slot_sounds_like_what_it_holds(senders: [Sender]) {
  require senders.size <= max_senders
  claim (slot_of(senders) == silence) == (senders.size == 0)
  claim (slot_of(senders) < carrier) == (senders.size == 1)
  claim if senders.size == 1 { slot_of(senders) == senders[0] }

  if senders.size > 0 { a_slot_grows_by_a_burst_at_a_time(senders) }
}

// Subtracting a burst leaves the slot just as if it had never been sent.
pub proof fn cancelling_leaves_no_trace(before: [Sender], sender: Sender, after: [Sender]) {
  claim slot_of(before + [sender] + after) -% burst_of(sender) == slot_of(before + after)
}

// For each sender, the slots in which it has a burst now.
pub spec data Air { slot_count: Int, places: List<List<Int>> }

// The slots are the sums of the bursts that are on the air. A spare slot starts with a collision.
pub spec fn Air.is_in(self, slots: [u32]) -> Bool {
  opaque
  0 <= @slot_count
    and @slot_count + spare_slot_count <= slots.size
    and every slot in 0..@slot_count + spare_slot_count {
      slots[slot]
        == (Int(if slot < @slot_count { silence } else { carrier }) + load(@places, slot))
          % (1 << 32)
    }
}

spec fn load(places: [List<Int>], slot: Int) -> Int {
  claim result >= 0

  if places.size == 0 { return 0 }
  last = places.size - 1
  load(places[..last], slot) + (carrier + last) * places[last].count_of(slot)
}

// A sender has at most one burst in each of the frame's slots, and any others in its spare slot.
pub spec fn are_proper(places: [Int], slot_count: Int, sender: Int) -> Bool {
  places.size <= max_copies and every i in 0..places.size {
    places[i] == slot_count + sender % spare_slot_count
      or (0 <= places[i] < slot_count and every j in 0..i { places[j] != places[i] })
  }
}

pub spec fn Air.is_proper(self) -> Bool {
  0 <= @slot_count
    and @places.size <= max_senders
    and every sender in 0..@places.size { are_proper(@places[sender], @slot_count, sender) }
}

pub spec fn Air.with_places(self, sender: Int, places: [Int]) -> Air {
  require 0 <= sender < @places.size

  Air { slot_count: @slot_count, places: @places.with_item_at(sender, places) }
}

// The senders that have a burst in this slot.
spec fn senders_in(places: [List<Int>], slot: Int) -> [Sender] {
  require places.size <= max_senders
  claim result.size <= places.size and result.all_distinct(sender => sender)
  claim every sender in result { sender < places.size and places[sender].has(slot) }
  claim every sender in 0..places.size {
    if places[sender].has(slot) { result.has(sender) }
  }

  if places.size == 0 { return [] }
  last = places.size - 1
  earlier = senders_in(places[..last], slot)
  if places[last].has(slot) { earlier + [Sender(last)] } else { earlier }
}

pub proof fn a_real_slot_is_the_sum_of_its_bursts(air: Air, slots: [u32], slot: Int) {
  require air.is_in(slots), air.is_proper(), 0 <= slot < air.slot_count
  claim slot < slots.size and slots[slot] == slot_of(senders_in(air.places, slot))

  a_real_slots_load(air.places, air.slot_count, slot)
}

pub proof fn a_spare_slot_never_sounds_lone(air: Air, slots: [u32], slot: Int) {
  require air.is_in(slots),
    air.is_proper(),
    air.slot_count <= slot < air.slot_count + spare_slot_count
  claim slot < slots.size and slots[slot] >= carrier

  a_spare_slots_load(air.places, air.slot_count, slot - air.slot_count)
}

// This sender has a burst in the slot, and no other does.
pub spec fn Air.is_alone(self, sender: Int, slot: Int) -> Bool {
  0 <= sender < @places.size
    and @places[sender].has(slot)
    and every other in 0..@places.size { other == sender or not @places[other].has(slot) }
}

pub proof fn a_slot_sounds_lone_just_when_it_is(air: Air, slots: [u32], slot: Int) {
  require air.is_in(slots), air.is_proper(), 0 <= slot < air.slot_count + spare_slot_count
  claim slot < slots.size
  claim if slots[slot] < carrier { slot < air.slot_count and air.is_alone(slots[slot], slot) }
  claim every sender in 0..air.places.size {
    if slot < air.slot_count and air.is_alone(sender, slot) { slots[slot] == sender }
  }

  if slot < air.slot_count {
    senders = senders_in(air.places, slot)
    a_real_slot_is_the_sum_of_its_bursts(air, slots, slot)
    a_slot_sounds_like_what_it_holds(senders)
  } else {
    a_spare_slot_never_sounds_lone(air, slots, slot)
  }
}
