// What's true of the receiver's queue as it works, and the lemmas that carry that along.
part of fast_frame

spec fn is_queued(queue: [u16], start: Int, end: Int, sender: Int) -> Bool {
  any at in max(start, 0)..min(end, queue.size) { queue[at] == sender }
}

// The queue has the senders that are alone in the first `limit` slots, and no others.
spec fn has_the_lone(queue: [u16], end: Int, slots: [u32], limit: Int) -> Bool {
  0 <= end <= queue.size
    and 0 <= limit <= slots.size
    and (every at in 0..end {
      queue[at] < carrier and any slot in 0..limit { slots[slot] == queue[at] }
    })
    and every slot in 0..limit {
      if slots[slot] < carrier { is_queued(queue, 0, end, slots[slot]) }
    }
}

spec fn no_sender_is_lone_twice(slots: [u32], limit: Int) -> Bool {
  limit <= slots.size and every slot in 0..limit {
    every earlier in 0..slot { slots[slot] >= carrier or slots[slot] != slots[earlier] }
  }
}

spec fn are_bursts(bursts: [u16]) -> Bool {
  every sender, burst in bursts { burst == 0 or burst == carrier + sender }
}

spec fn uncancelled_count(bursts: [u16]) -> Int { bursts.count(burst => burst != 0) }

// The receiver is reading the flock of this size, and `queue[start..end]` is waiting for it. Those
// are senders that may leave the air. They include all that are alone in a slot, and all that are
// still on the air and aren't in the flock.
spec fn is_reading(
  sent: Sending,
  size: Int,
  slots: [u32],
  bursts: [u16],
  queue: [u16],
  start: Int,
  end: Int,
) -> Bool {
  0 <= size <= bursts.size
    and 0 <= start <= end <= queue.size
    and sent.is_on_air(slots, bursts)
    and are_bursts(bursts)
    and sent.keeps_missed(bursts, size)
    and (every at in start..end { sent.may_leave(size, queue[at]) })
    and (every sender in size..bursts.size { is_due(bursts, queue, start, end, sender) })
    and every slot in 0..sent.scatter.slot_count {
      if slots[slot] < carrier { is_due(bursts, queue, start, end, slots[slot]) }
    }
}

spec fn is_due(bursts: [u16], queue: [u16], start: Int, end: Int, sender: Int) -> Bool {
  0 <= sender < bursts.size and (bursts[sender] == 0 or is_queued(queue, start, end, sender))
}

// The list has each sender whose burst is 0, once.
spec fn lists_cancelled(list: [u16], bursts: [u16]) -> Bool {
  opaque
  list.all_distinct(sender => sender)
    and (every sender in list { sender < bursts.size and bursts[sender] == 0 })
    and every sender in 0..bursts.size {
      if bursts[sender] == 0 { is_queued(list, 0, list.size, sender) }
    }
}

// A sender is being cancelled while the flock of this size is read. Its item in `bursts` is 0.
spec data Cancelling { sent: Sending, size: Int, bursts: List<u16>, sender: Int }

spec fn Cancelling.has_reached(self, slots: [u32], burst: u32, done: Int) -> Bool {
  0 <= @sender < @bursts.size
    and @sent.keeps_missed(@bursts, @size)
    and if burst == 0 {
      @sent.is_on_air(slots, @bursts)
    } else {
      burst == carrier + @sender and @sent.is_cancelling(slots, @bursts, @sender, done)
    }
}

// Some senders were added to the queue. They may all leave, and include any that are newly lone.
spec fn has_uncovered(
  sent: Sending,
  size: Int,
  before: [u32],
  slots: [u32],
  queue: [u16],
  start: Int,
  end: Int,
) -> Bool {
  0 <= start <= end <= queue.size
    and before.size == slots.size
    and (every at in start..end { sent.may_leave(size, queue[at]) })
    and every slot in 0..slots.size {
      slots[slot] == before[slot]
        or slots[slot] >= carrier
        or is_queued(queue, start, end, slots[slot])
    }
}

proof fn reading_goes_on(
  sent: Sending,
  size: Int,
  slots: [u32],
  new_slots: [u32],
  bursts: [u16],
  queue: [u16],
  new_queue: [u16],
  at: Int,
  end: Int,
  new_end: Int,
) {
  require is_reading(sent, size, slots, bursts, queue, at, end),
    at < end,
    queue.size == new_queue.size

  spec new_bursts = bursts.with_item_at(queue[at], 0)

  require sent.is_on_air(new_slots, new_bursts),
    has_uncovered(sent, size, slots, new_slots, new_queue, end, new_end)
  require every i in at + 1..end { new_queue[i] == queue[i] }

  claim is_reading(sent, size, new_slots, new_bursts, new_queue, at + 1, new_end)
}

proof fn reading_ends(
  sent: Sending,
  size: Int,
  slots: [u32],
  bursts: [u16],
  queue: [u16],
  end: Int,
) {
  require is_reading(sent, size, slots, bursts, queue, end, end)
  claim every sender in 0..bursts.size { (bursts[sender] != 0) == sent.misses(size, sender) }
  claim every slot in 0..sent.scatter.slot_count { slots[slot] >= carrier }

  prove every slot in 0..sent.scatter.slot_count {
    slots[slot] >= carrier and every sender in 0..size { not sent.is_alone(bursts, sender, slot) }
  } by {
    sent.a_slot_names_its_lone_sender(slots, bursts, slot)
  }

  sent.the_stuck_are_missed(bursts, size)
}

// The list has the senders that aren't in the flock, and those that rescanning it hears, once each.
spec fn have_left(sent: Sending, size: Int, list: [u16]) -> Bool {
  opaque
  list.all_distinct(sender => sender)
    and (every sender in list { sent.may_leave(size, sender) })
    and every sender in 0..sent.tags.size {
      sent.misses(size, sender) or is_queued(list, 0, list.size, sender)
    }
}

// From the `first` flock on, each size has been replaced by the number that rescanning misses.
spec fn are_counted(sent: Sending, sizes: [Size], counts: [Size], first: Int) -> Bool {
  counts.size == sizes.size and every i in 0..sizes.size {
    sizes[i] <= sent.tags.size
      and counts[i] == if i < first { sizes[i] } else { sent.missed_in(sizes[i]).size }
  }
}

// For each flock from the `first` on, the list starts with all but the sheep that it misses.
spec fn starts_with_each(sent: Sending, sizes: [Size], first: Int, list: [u16]) -> Bool {
  opaque

  claim if first >= sizes.size { result }

  every i in max(first, 0)..sizes.size { starts_with_leavers(sent, sizes[i], list) }
}

spec fn starts_with_leavers(sent: Sending, size: Size, list: [u16]) -> Bool {
  if size > sent.tags.size { return false }
  count = sent.tags.size - sent.missed_in(size).size
  0 <= count <= list.size and have_left(sent, size, list[..count])
}

// The list has every sender once, in an order in which they could leave the air.
spec fn is_leaving_order(sent: Sending, sizes: [Size], list: [u16]) -> Bool {
  list.size == sent.tags.size
    and have_left(sent, 0, list)
    and starts_with_each(sent, sizes, 0, list)
}

proof fn the_rest_are_missed(sent: Sending, size: Size, list: [u16]) {
  require size <= sent.tags.size, have_left(sent, size, list)
  claim list.size + sent.missed_in(size).size == sent.tags.size

  bursts = without_senders(sent.bursts_of(sent.tags.size), list)
  sent.the_missed_are_counted(bursts, size)
}

spec fn without_senders(bursts: [u16], list: [u16]) -> [u16] {
  require list.all_distinct(sender => sender), every sender in list { sender < bursts.size }
  require every burst in bursts { burst != 0 }
  decreases list.size
  claim result.size == bursts.size and uncancelled_count(result) == bursts.size - list.size
  claim every sender in 0..bursts.size {
    (result[sender] == 0) == is_queued(list, 0, list.size, sender)
  }

  last = list.last() else return bursts
  without_senders(bursts, list[..list.size - 1]).with_item_at(last, 0)
}

proof fn one_more_flock_has_left(sent: Sending, sizes: [Size], i: Int, before: [u16], list: [u16]) {
  require 0 <= i < sizes.size,
    sizes[i] <= sent.tags.size,
    starts_with_each(sent, sizes, i + 1, before)
  require before.size <= list.size, list[..before.size] == before, have_left(sent, sizes[i], list)
  claim starts_with_each(sent, sizes, i, list)

  the_rest_are_missed(sent, sizes[i], list)
}

proof fn all_have_left(sent: Sending, sizes: [Size], before: [u16], list: [u16]) {
  require starts_with_each(sent, sizes, 0, before), have_left(sent, 0, list)
  require before.size <= list.size, list[..before.size] == before
  claim is_leaving_order(sent, sizes, list)

  the_rest_are_missed(sent, 0, list)
}

// With one copy each, the list has the senders that are off the air or alone, once each.
spec fn lists_absent_or_lone(sent: Sending, slots: [u32], bursts: [u16], list: [u16]) -> Bool {
  opaque
  bursts.size == sent.tags.size
    and sent.has_one_copy_each()
    and list.all_distinct(sender => sender)
    and (every sender in list { sender < bursts.size })
    and every sender in 0..bursts.size {
      place = sent.entries[sender][0]
      0 <= place < slots.size
        and is_queued(list, 0, list.size, sender) == (bursts[sender] == 0 or slots[place] == sender)
    }
}

proof fn a_single_copy_leaves_if_alone(sent: Sending, size: Size, slots: [u32], list: [u16]) {
  require sent.has_one_copy_each(),
    size <= sent.tags.size,
    sent.is_on_air(slots, sent.bursts_of(size))
  claim have_left(sent, size, list) == lists_absent_or_lone(sent, slots, sent.bursts_of(size), list)

  sent.a_single_copy_is_heard_if_alone(slots, size)
}

proof fn the_lone_have_left(sent: Sending, slots: [u32], queue: [u16], queued: Size) {
  spec bursts = sent.bursts_of(sent.tags.size)

  require sent.has_one_copy_each(), sent.is_on_air(slots, bursts)
  require has_the_lone(queue, queued, slots, sent.scatter.slot_count),
    queue[..queued].all_distinct(sender => sender)

  claim have_left(sent, sent.tags.size, queue[..queued])

  single_copies_are_lone_once(sent, slots)

  a_single_copy_leaves_if_alone(sent, sent.tags.size, slots, queue[..queued])
}

proof fn single_copies_are_lone_once(sent: Sending, slots: [u32]) {
  require sent.has_one_copy_each(), sent.is_on_air(slots, sent.bursts_of(sent.tags.size))
  claim every slot in 0..sent.scatter.slot_count {
    if slots[slot] < carrier {
      slots[slot] < sent.tags.size and sent.entries[slots[slot]][0] == slot
    }
  } by {
    sent.a_slot_names_its_lone_sender(slots, sent.bursts_of(sent.tags.size), slot)
  }
}

proof fn a_single_copy_is_withdrawn(
  sent: Sending,
  slots: [u32],
  new_slots: [u32],
  bursts: [u16],
  sender: Sender,
  list: [u16],
  new_list: [u16],
) {
  require sent.has_one_copy_each(),
    sent.is_on_air(slots, bursts),
    lists_absent_or_lone(sent, slots, bursts, list)
  require sender < bursts.size, bursts[sender] != 0, 0 <= sent.entries[sender][0] < slots.size

  spec rest = slots[sent.entries[sender][0]] -% burst_of(sender)

  require new_slots == slots.with_item_at(sent.entries[sender][0], rest)
  require new_list
    == list
      + (if rest != silence { [u16(sender)] } else { [] })
      + (if rest < carrier { [u16(rest)] } else { [] })

  claim sent.is_on_air(new_slots, bursts.with_item_at(sender, 0))
  claim lists_absent_or_lone(sent, new_slots, bursts.with_item_at(sender, 0), new_list)

  new_bursts = bursts.with_item_at(sender, 0)
  place = sent.entries[sender][0]
  sent.starts_cancelling(slots, bursts, sender)
  sent.cancels_a_burst(slots, new_bursts, sender, 0, place)
  sent.ends_cancelling(new_slots, new_bursts, sender, 1)
  sent.a_slot_names_its_lone_sender(slots, bursts, place)
  sent.a_slot_names_its_lone_sender(new_slots, new_bursts, place)
}

proof fn reading_starts(sent: Sending, slots: [u32], queue: [u16], queued: Size) {
  spec count = sent.tags.size

  require sent.is_on_air(slots, sent.bursts_of(count)),
    has_the_lone(queue, queued, slots, sent.scatter.slot_count)

  claim is_reading(sent, count, slots, sent.bursts_of(count), queue, 0, queued)
  claim uncancelled_count(sent.bursts_of(count)) == count
    and lists_cancelled(queue[..0], sent.bursts_of(count))

  bursts = sent.bursts_of(sent.tags.size)
  prove every slot in 0..sent.scatter.slot_count {
    if slots[slot] < carrier { sent.may_leave(bursts.size, slots[slot]) }
  } by {
    if slots[slot] < carrier {
      sent.a_lone_sender_is_heard(slots, bursts, bursts.size, slot)
    }
  }
}

// The sheep that the next flock lacks have been queued, to be taken off the air.
proof fn reading_moves_on(
  sent: Sending,
  size: Size,
  present: Size,
  slots: [u32],
  bursts: [u16],
  queue: [u16],
  new_queue: [u16],
  start: Size,
  end: Size,
  new_end: Size,
) {
  require is_reading(sent, present, slots, bursts, queue, start, end), size <= present
  require end <= new_end <= new_queue.size, every at in 0..end { new_queue[at] == queue[at] }
  require every at in end..new_end { size <= new_queue[at] < present }
  require every sender in size..present {
    bursts[sender] == 0 or is_queued(new_queue, end, new_end, sender)
  }

  claim is_reading(sent, size, slots, bursts, new_queue, start, new_end)

  sent.a_smaller_flock_misses_no_more(size, present)
}

proof fn the_cancelled_have_left(sent: Sending, size: Size, bursts: [u16], list: [u16]) {
  require lists_cancelled(list, bursts), bursts.size == sent.tags.size
  require every sender in 0..bursts.size { (bursts[sender] != 0) == sent.misses(size, sender) }
  claim have_left(sent, size, list)
}

proof fn the_uncancelled_leave_last(
  sent: Sending,
  bursts: [u16],
  present: Size,
  queue: [u16],
  start: Size,
  end: Size,
) {
  require start <= end <= queue.size,
    lists_cancelled(queue[..start], bursts),
    present <= bursts.size == sent.tags.size
  require every at in start..end {
    queue[at] < present
      and bursts[queue[at]] != 0
      and every earlier in start..at { queue[earlier] < queue[at] }
  }

  require every sender in 0..bursts.size {
    bursts[sender] == 0 or is_queued(queue, start, end, sender)
  }

  claim have_left(sent, 0, queue[..end])
}

proof fn the_last_to_leave_are_missed(sent: Sending, size: Size, list: [u16], carried: [Tag]) {
  require list.size == sent.tags.size,
    have_left(sent, 0, list),
    starts_with_leavers(sent, size, list)
  require carried.size == sent.missed_in(size).size
  require every i, tag in carried {
    list[list.size - 1 - i] < list.size and tag == sent.tags[list[list.size - 1 - i]]
  }

  claim are_same_sheep(carried, sent.missed_in(size))

  sent.the_missed_have_senders(size)
  pigeonhole(carried, tag => tag, sent.missed_in(size))
}

proof fn the_last_to_leave_are_carried(sent: Sending, before: Crowd, after: Crowd, list: [u16]) {
  require before.is_sound(), sent.tags == before.tags(), after.origin == before.origin
  require is_leaving_order(sent, before.sizes, list),
    are_counted(sent, before.sizes, after.sizes, 0)
  require after.sizes.last() == after.offsets.size, after.offsets.size <= list.size
  require every i, offset in after.offsets {
    list[list.size - 1 - i] < list.size and offset == before.offsets[list[list.size - 1 - i]]
  }

  claim after.is_sound()
  claim every i, size in before.sizes { are_same_sheep(after.flock(i), sent.missed_in(size)) }

  prove every i in 0..after.sizes.size {
    every j in 0..i { after.sizes[j] <= after.sizes[i] }
  } by {
    sent.a_smaller_flock_misses_no_more(before.sizes[j], before.sizes[i])
  }

  prove every i, size in before.sizes { are_same_sheep(after.flock(i), sent.missed_in(size)) } by {
    the_last_to_leave_are_missed(sent, size, list, after.flock(i))
  }
}
