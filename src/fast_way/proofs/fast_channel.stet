// How a slot's sum changes with each burst, and how large it can get.
part of fast_channel

pub proof fn sending_adds_a_burst(air: Air, slots: [u32], sender: Sender, place: Int) {
  require air.is_in(slots), sender < air.places.size, 0 <= place < slots.size
  claim air.with_places(sender, air.places[sender] + [place])
    .is_in(slots.with_item_at(place, slots[place] +% burst_of(sender)))

  more = air.places[sender] + [place]
  after = air.with_places(sender, more)
  prove every slot in 0..slots.size {
    load(after.places, slot)
      == load(air.places, slot) + if slot == place { carrier + sender } else { 0 }
  } by {
    only_that_senders_load_changes(air.places, sender, more, slot)
  }
}

pub proof fn cancelling_removes_a_burst(
  air: Air,
  slots: [u32],
  sender: Sender,
  place: Int,
  rest: [Int],
) {
  require air.is_in(slots), sender < air.places.size, 0 <= place < slots.size
  require air.places[sender] == [place] + rest
  claim air.with_places(sender, rest)
    .is_in(slots.with_item_at(place, slots[place] -% burst_of(sender)))

  after = air.with_places(sender, rest)
  prove every slot in 0..slots.size {
    load(after.places, slot)
      == load(air.places, slot) - if slot == place { carrier + sender } else { 0 }
  } by {
    only_that_senders_load_changes(air.places, sender, rest, slot)
  }
}

proof fn only_that_senders_load_changes(places: [List<Int>], sender: Int, new: [Int], slot: Int) {
  require 0 <= sender < places.size
  decreases places.size
  claim load(places.with_item_at(sender, new), slot)
    == load(places, slot)
      + (carrier + sender) * (new.count_of(slot) - places[sender].count_of(slot))

  last = places.size - 1
  if sender < last {
    only_that_senders_load_changes(places[..last], sender, new, slot)
  }
}

proof fn a_real_slot_is_used_once(places: [Int], slot_count: Int, sender: Sender, slot: Int) {
  require are_proper(places, slot_count, sender), slot < slot_count
  decreases places.size
  claim places.count_of(slot) == Int(places.has(slot))

  if places.size > 0 {
    a_real_slot_is_used_once(places[..places.size - 1], slot_count, sender, slot)
  }
}

proof fn a_real_slots_load(places: [List<Int>], slot_count: Int, slot: Int) {
  require Air { slot_count, places }.is_proper(), slot < slot_count
  decreases places.size
  claim slot_of(senders_in(places, slot)) == (silence + load(places, slot)) % (1 << 32)

  if places.size > 0 {
    last = places.size - 1
    a_real_slot_is_used_once(places[last], slot_count, last, slot)
    a_real_slots_load(places[..last], slot_count, slot)
  }
}

// Only one sender in 256 uses each spare slot, so its sum stays far from overflowing.
proof fn a_spare_slots_load(places: [List<Int>], slot_count: Int, spare: Int) {
  require Air { slot_count, places }.is_proper(), 0 <= spare < spare_slot_count
  decreases places.size

  spec users = (places.size + spare_slot_count - 1 - spare) / spare_slot_count
  claim load(places, slot_count + spare) <= users * max_copies * 2 * carrier

  if places.size > 0 {
    last = places.size - 1
    a_spare_slots_load(places[..last], slot_count, spare)
  }
}
