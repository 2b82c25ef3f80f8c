// What really happens in a fast frame, for its claims to speak of. None of this is built.
//
// The fast frame knows a sheep by its sender's number, and slow rescanning knows it by its tag.
// The lemmas in proofs/ go from one to the other.
part proofs/sending

import ../channel { Tag }
import ../scatter { Scatter }
import ../tangle { is_distinct, missed, senders_in, sends_in }
import ./fast_channel { Air, Sender, burst_of, carrier }
import ./place_table { PlaceTable, is_entry_for, max_senders, max_slots, spare_slot_count }

// Each sender's tag, and the slots that it sent in. A flock is the first `size` of them.
pub spec data Sending { scatter: Scatter, tags: List<Tag>, entries: List<List<Int>> }
  where are_entries_for(entries, scatter, tags)

spec fn are_entries_for(entries: [List<Int>], scatter: Scatter, tags: [Tag]) -> Bool {
  scatter.slot_count <= max_slots
    and entries.size == tags.size <= max_senders
    and has_distinct_tags(tags)
    and are_true_entries(entries, scatter, tags)
}

spec fn has_distinct_tags(tags: [Tag]) -> Bool {
  opaque
  is_distinct(tags)
}

spec fn are_true_entries(entries: [List<Int>], scatter: Scatter, tags: [Tag]) -> Bool {
  opaque
  entries.size == tags.size
    and every sender, entry in entries { is_entry_for(entry, scatter, tags[sender], sender) }
}

pub spec fn Sending.of(places: PlaceTable, scatter: Scatter, tags: [Tag]) -> Sending {
  opaque

  require places.lists(scatter, tags), is_distinct(tags)
  claim result.scatter == scatter and result.tags == tags
  claim result.is_in_table(places)

  entries = range_list(0, tags.size).map(sender => {
    entry: List<Int> = places.entry(sender)
    entry
  })

  unfold has_distinct_tags(tags)
  unfold are_true_entries(entries, scatter, tags)
  Sending { scatter, tags, entries }
}

// The table has this sender's true places.
pub spec fn Sending.is_listed(self, places: PlaceTable, sender: Int) -> Bool {
  0 <= sender < @tags.size and places.has_entry(sender) and @entries[sender] == places.entry(sender)
}

pub spec fn Sending.is_in_table(self, places: PlaceTable) -> Bool {
  places.has_shape_for(@scatter, @tags.size)
    and places.has_long_senders_once()
    and every sender in 0..@tags.size { @is_listed(places, sender) }
}

pub spec fn Sending.has_one_copy_each(self) -> Bool {
  every entry in @entries { entry.size == 1 }
}

// The same count for each sender.
pub spec fn Sending.same_counts(self, count: Int) -> [Int] {
  opaque

  claim result.size == @tags.size and every sender in 0..result.size { result[sender] == count }

  range_list(0, @tags.size).map(_ => count)
}

// The bursts when just this flock is on the air.
pub spec fn Sending.bursts_of(self, size: Int) -> [u16] {
  opaque

  claim result.size == @tags.size
  claim every sender in 0..result.size {
    result[sender] == if sender < size { carrier + sender } else { 0 }
  }

  range_list(0, @tags.size).map(sender => if sender < size { u16(carrier + sender) } else { 0 })
}

// Slow rescanning of this flock alone would miss this sender.
pub spec fn Sending.misses(self, size: Int, sender: Int) -> Bool {
  opaque

  claim if result { 0 <= sender < size <= @tags.size }

  0 <= sender < size <= @tags.size and missed(@scatter, @tags[..size]).has(@tags[sender])
}

// This sender isn't in the flock, or rescanning would hear it.
pub spec fn Sending.may_leave(self, size: Int, sender: Int) -> Bool {
  0 <= sender < @tags.size and not @misses(size, sender)
}

// The table is true of those senders, whatever it says of the rest.
pub spec fn Sending.has_leavers_in(self, places: PlaceTable, size: Int) -> Bool {
  places.has_shape_for(@scatter, @tags.size)
    and every sender in 0..@tags.size { @misses(size, sender) or @is_listed(places, sender) }
}

// Each sender's burst is 0 once it's off the air.
pub spec fn Sending.air(self, bursts: [u16]) -> Air {
  opaque

  require bursts.size == @tags.size
  claim result.slot_count == @scatter.slot_count and result.places.size == bursts.size
  claim every sender in 0..bursts.size {
    result.places[sender] == if bursts[sender] != 0 { @entries[sender] } else { [] }
  }

  Air {
    slot_count: @scatter.slot_count,
    places: range_list(0, bursts.size)
      .map(sender => if bursts[sender] != 0 { @entries[sender] } else { [] }),
  }
}

// The slots are the sums of these bursts.
pub spec fn Sending.is_on_air(self, slots: [u32], bursts: [u16]) -> Bool {
  opaque

  claim if result {
    bursts.size == @tags.size and @scatter.slot_count + spare_slot_count <= slots.size
  }

  bursts.size == @tags.size
    and @scatter.slot_count + spare_slot_count <= slots.size
    and @air(bursts).is_in(slots)
}

// The same, partway through cancelling a sender, whose first `done` bursts have gone.
pub spec fn Sending.is_cancelling(
  self,
  slots: [u32],
  bursts: [u16],
  sender: Int,
  done: Int,
) -> Bool {
  opaque
  spec is_in_range = 0 <= sender < bursts.size == @tags.size
    and 0 <= done <= @entries[sender].size
    and @scatter.slot_count + spare_slot_count <= slots.size
  claim if result { is_in_range }

  0 <= sender < bursts.size == @tags.size
    and 0 <= done <= @entries[sender].size
    and bursts[sender] == 0
    and @scatter.slot_count + spare_slot_count <= slots.size
    and @air(bursts).with_places(sender, @entries[sender][done..]).is_in(slots)
}

// The same, partway through sending, when each sender has sent so many bursts.
pub spec fn Sending.has_sent(self, slots: [u32], counts: [Int]) -> Bool {
  opaque
  @can_send(counts) and @air_so_far(counts).is_in(slots)
}

spec fn Sending.can_send(self, counts: [Int]) -> Bool {
  counts.size == @tags.size
    and every sender, count in counts { 0 <= count <= @entries[sender].size }
}

spec fn Sending.air_so_far(self, counts: [Int]) -> Air {
  opaque

  require @can_send(counts)
  claim result.slot_count == @scatter.slot_count and result.places.size == counts.size
  claim every sender in 0..counts.size {
    result.places[sender] == @entries[sender][..counts[sender]]
  }

  Air {
    slot_count: @scatter.slot_count,
    places: range_list(0, counts.size).map(sender => @entries[sender][..counts[sender]]),
  }
}

// Every sheep that this flock should miss is still on the air.
pub spec fn Sending.keeps_missed(self, bursts: [u16], size: Int) -> Bool {
  bursts.size == @tags.size and every sender in 0..bursts.size {
    if @misses(size, sender) { bursts[sender] != 0 }
  }
}

// This sender is on the air in this slot, and no other is.
pub spec fn Sending.is_alone(self, bursts: [u16], sender: Int, slot: Int) -> Bool {
  0 <= sender < bursts.size == @tags.size
    and 0 <= slot < @scatter.slot_count
    and bursts[sender] != 0
    and @entries[sender].has(slot)
    and every other in 0..bursts.size {
      other == sender or bursts[other] == 0 or not @entries[other].has(slot)
    }
}

pub spec fn Sending.missed_in(self, size: Int) -> [Tag] {
  require 0 <= size <= @tags.size

  missed(@scatter, @tags[..size])
}
