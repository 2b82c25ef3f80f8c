// What's true of the receiver's queue as it works, and the lemmas that carry that along.
part of small_frame

spec fn is_queued(queue: [u16], start: Int, end: Int, sender: Int) -> Bool {
  any at in max(start, 0)..min(end, queue.size) { queue[at] == sender }
}

// The queue has the senders that are alone in the first `limit` slots, and no others.
spec fn has_the_lone(queue: [u16], end: Int, slots: [u32], limit: Int) -> Bool {
  0 <= end <= queue.size
    and 0 <= limit <= slots.size
    and (every at in 0..end {
      queue[at] < carrier and any slot in 0..limit { slots[slot] == queue[at] }
    })
    and every slot in 0..limit {
      if slots[slot] < carrier { is_queued(queue, 0, end, slots[slot]) }
    }
}

spec fn no_sender_is_lone_twice(slots: [u32], limit: Int) -> Bool {
  limit <= slots.size and every slot in 0..limit {
    every earlier in 0..slot { slots[slot] >= carrier or slots[slot] != slots[earlier] }
  }
}

spec fn are_bursts(bursts: [u16]) -> Bool {
  every sender, burst in bursts { burst == 0 or burst == carrier + sender }
}

spec fn uncancelled_count(bursts: [u16]) -> Int { bursts.count(burst => burst != 0) }

// The receiver is reading the flock of this size, and `queue[start..end]` is waiting for it. Those
// are senders that may leave the air. They include all that are alone in a slot, and all that are
// still on the air and aren't in the flock.
spec fn is_reading(
  sent: Sending,
  size: Int,
  slots: [u32],
  bursts: [u16],
  queue: [u16],
  start: Int,
  end: Int,
) -> Bool {
  0 <= size <= bursts.size
    and 0 <= start <= end <= queue.size
    and sent.is_on_air(slots, bursts)
    and are_bursts(bursts)
    and sent.keeps_missed(bursts, size)
    and (every at in start..end { sent.may_leave(size, queue[at]) })
    and (every sender in size..bursts.size { is_due(bursts, queue, start, end, sender) })
    and every slot in 0..sent.scatter.slot_count {
      if slots[slot] < carrier { is_due(bursts, queue, start, end, slots[slot]) }
    }
}

spec fn is_due(bursts: [u16], queue: [u16], start: Int, end: Int, sender: Int) -> Bool {
  0 <= sender < bursts.size and (bursts[sender] == 0 or is_queued(queue, start, end, sender))
}

// The list has each sender whose burst is 0, once.
spec fn lists_cancelled(list: [u16], bursts: [u16]) -> Bool {
  opaque
  list.all_distinct(sender => sender)
    and (every sender in list { sender < bursts.size and bursts[sender] == 0 })
    and every sender in 0..bursts.size {
      if bursts[sender] == 0 { is_queued(list, 0, list.size, sender) }
    }
}

// A sender is being cancelled while the flock of this size is read. Its item in `bursts` is 0.
spec data Cancelling { sent: Sending, size: Int, bursts: List<u16>, sender: Int }

spec fn Cancelling.has_reached(self, slots: [u32], burst: u32, done: Int) -> Bool {
  0 <= @sender < @bursts.size
    and @sent.keeps_missed(@bursts, @size)
    and if burst == 0 {
      @sent.is_on_air(slots, @bursts)
    } else {
      burst == carrier + @sender and @sent.is_cancelling(slots, @bursts, @sender, done)
    }
}

// Some senders were added to the queue. They may all leave, and include any that are newly lone.
spec fn has_uncovered(
  sent: Sending,
  size: Int,
  before: [u32],
  slots: [u32],
  queue: [u16],
  start: Int,
  end: Int,
) -> Bool {
  0 <= start <= end <= queue.size
    and before.size == slots.size
    and (every at in start..end { sent.may_leave(size, queue[at]) })
    and every slot in 0..slots.size {
      slots[slot] == before[slot]
        or slots[slot] >= carrier
        or is_queued(queue, start, end, slots[slot])
    }
}

proof fn one_more_is_cancelled(list: [u16], bursts: [u16], sender: u16) {
  require lists_cancelled(list, bursts), sender < bursts.size, bursts[sender] != 0
  claim lists_cancelled(list + [sender], bursts.with_item_at(sender, 0))

  unfold lists_cancelled(list, bursts)
  unfold lists_cancelled(list + [sender], bursts.with_item_at(sender, 0))
}

proof fn reading_goes_on(
  sent: Sending,
  size: Int,
  slots: [u32],
  new_slots: [u32],
  bursts: [u16],
  queue: [u16],
  new_queue: [u16],
  at: Int,
  end: Int,
  new_end: Int,
) {
  require is_reading(sent, size, slots, bursts, queue, at, end),
    at < end,
    queue.size == new_queue.size

  spec new_bursts = bursts.with_item_at(queue[at], 0)

  require sent.is_on_air(new_slots, new_bursts),
    has_uncovered(sent, size, slots, new_slots, new_queue, end, new_end)
  require every i in at + 1..end { new_queue[i] == queue[i] }

  claim is_reading(sent, size, new_slots, new_bursts, new_queue, at + 1, new_end)

  prove every sender in 0..bursts.size {
    if is_due(bursts, queue, at, end, sender) {
      is_due(bursts.with_item_at(queue[at], 0), new_queue, at + 1, new_end, sender)
    }
  }
}

proof fn reading_ends(
  sent: Sending,
  size: Int,
  slots: [u32],
  bursts: [u16],
  queue: [u16],
  end: Int,
) {
  require is_reading(sent, size, slots, bursts, queue, end, end)
  claim every sender in 0..bursts.size { (bursts[sender] != 0) == sent.misses(size, sender) }
  claim every slot in 0..sent.scatter.slot_count { slots[slot] >= carrier }

  prove every slot in 0..sent.scatter.slot_count {
    slots[slot] >= carrier and every sender in 0..size { not sent.is_alone(bursts, sender, slot) }
  } by {
    sent.a_slot_names_its_lone_sender(slots, bursts, slot)
  }

  sent.the_stuck_are_missed(bursts, size)
}
