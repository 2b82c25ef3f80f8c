// A frame and its receiver, made fast for the sizes that fit a PlaceTable. It hears the same tags
// as Frame and receiver.read_frame do, though not in the same order.
import masks
import ./crowd { Crowd, Offset }
import ./place_table { PlaceTable, Row, max_senders, max_width, spare_slot_count }
import ./sending { Sending }
import ./small_channel { Sender, burst_of, carrier, silence }

// The lists are kept from one frame to the next, to save allocating them.
pub type SmallFrame {
  slots: List<u32> = [],
  bursts: List<u16> = [],  // A sender's burst is 0 once it has been cancelled.
  queue: List<u16> = [],
  missed: List<Offset> = [],
}

pub fn SmallFrame.new() -> SmallFrame { SmallFrame {} }

// Runs a frame for each of the crowd's flocks, and leaves each flock with the sheep that it missed.
//
// Only the largest flock really sends. Any sheep that's heard there would be heard in a smaller
// flock too, so once the receiver is stuck, the sheep that the next flock lacks are taken off the
// air, and the receiver carries on with whatever that uncovers.
pub fn SmallFrame.run(edit self, places: PlaceTable, edit crowd: Crowd, sent: ProofOnly<Sending>) {
  require crowd.offsets.size == places.rows().size
  proved require sent.is_in_table(places)

  @run_flocks(places, edit crowd.sizes, sent, keeps_order: true)

  // The longer that a sender stayed on the air, the smaller the flocks that missed it.
  offsets = crowd.offsets
  missed_count = crowd.sizes[crowd.sizes.size - 1]
  @missed.truncate(missed_count)
  @missed.grow_to(missed_count, 0)
  order = @queue[offsets.size - missed_count..offsets.size]
  for i, edit offset in @missed { offset = offsets[order[order.size - 1 - i]] }
  swap(edit crowd.offsets, edit @missed)
}

// The same, when no frame will follow. It only replaces each flock's size with the number missed.
pub fn SmallFrame.run_last(
  edit self,
  places: PlaceTable,
  edit sizes: [Size],
  sent: ProofOnly<Sending>,
) {
  proved require sent.is_in_table(places)

  @run_flocks(places, edit sizes, sent, keeps_order: false)
}

// With `keeps_order`, the queue ends up with all the senders, in the order they left the air.
fn SmallFrame.run_flocks(
  edit self,
  places: PlaceTable,
  edit sizes: [Size],
  sent: ProofOnly<Sending>,
  keeps_order: Bool = false,
) {
  proved require sent.is_in_table(places)

  rows = places.rows()

  // A slot becomes lone at most once and a sender leaves at most once. There's also room for a
  // row's writes after the last of them.
  @queue.grow_to(places.slot_count + rows.size + max_width, 0)
  @bursts.grow_to(rows.size, 0)
  @slots.grow_to(places.row_bound(), 0)

  edit slots = @slots[..]
  edit queue = @queue[..]

  check_inside(rows, u16(slots.size - 1))
  send_all(edit slots, places, rows, sent)
  queued = queue_lone(slots, places.slot_count, edit queue)
  if places.most_copies == 1 {
    read_single(edit slots, rows, edit queue, queued, edit sizes, keeps_order)
    return
  }

  edit bursts = @bursts[..rows.size]
  for sender, edit burst in bursts { burst = u16(burst_of(sender)) }

  var gone: Size = 0, end = queued, present = rows.size
  for edit size in reverse sizes {
    if gone < rows.size {
      end = queue_uncancelled(bursts[size..present], edit queue, end)
      gone = if keeps_order {
        cancel_for_shape<1>(edit slots, places, rows, edit bursts, edit queue, gone, end)
      } else {
        cancel_for_shape<0>(edit slots, places, rows, edit bursts, edit queue, gone, end)
      }

      (present, end) = (size, gone)
    }

    size = rows.size - gone
  }

  if keeps_order and gone < rows.size { _ = queue_uncancelled(bursts[..present], edit queue, gone) }
}

inline fn cancel_for_shape<keeps_order>(
  edit slots: [u32],
  places: PlaceTable,
  rows: [Row],
  edit bursts: [u16],
  edit queue: [u16],
  start: Size,
  end: Size,
) -> Size {
  match (places.width, places.has_long_senders()) {
    (1, _) =>
      cancel<1, 1, keeps_order>(edit slots, places, rows, edit bursts, edit queue, start, end)
    (2, false) =>
      cancel<2, 0, keeps_order>(edit slots, places, rows, edit bursts, edit queue, start, end)
    (2, true) =>
      cancel<2, 1, keeps_order>(edit slots, places, rows, edit bursts, edit queue, start, end)
    (3, false) =>
      cancel<3, 0, keeps_order>(edit slots, places, rows, edit bursts, edit queue, start, end)
    (3, true) =>
      cancel<3, 1, keeps_order>(edit slots, places, rows, edit bursts, edit queue, start, end)
    else => cancel<4, 0, keeps_order>(edit slots, places, rows, edit bursts, edit queue, start, end)
  }
}

// One pass in vectors here saves a guard on every burst.
simd fn check_inside(rows: [Row], last_slot: u16) {
  claim every row in rows {
    every i in 0..max_width { row[i] <= last_slot }
  }

  if not rows.all(row => max(max(row[0], row[1]), max(row[2], row[3])) <= last_slot) {
    panic("a place is outside the frame")
  }
}

// Puts every sender's bursts in the slots.
inline fn send_all(edit slots: [u32], places: PlaceTable, rows: [Row], sent: ProofOnly<Sending>) {
  require every row in rows {
    every i in 0..max_width { row[i] < slots.size }
  }

  proved require sent.is_in_table(places) and rows == places.rows()
  claim sent.is_on_air(slots, sent.all_bursts())

  slots[..places.slot_count].fill(silence)

  // The spare slots start with a collision that nothing cancels.
  slots[places.slot_count..places.slot_count + spare_slot_count].fill(carrier)
  proof sent.starts_silent(slots, sent.same_counts(0))

  match places.width {
    1 => send<1>(edit slots, rows, sent)
    2 => send<2>(edit slots, rows, sent)
    3 => send<3>(edit slots, rows, sent)
    else => send<4>(edit slots, rows, sent)
  }

  send_extra(edit slots, places, rows, sent)
}

fn send<width>(edit slots: [u32], rows: [Row], sent: ProofOnly<Sending>) {
  require rows.size <= max_senders
  require every row in rows {
    every i in 0..max_width { row[i] < slots.size }
  }

  proved require rows.size == sent.tags.size and sent.has_sent(slots, sent.same_counts(0))
  proved require every sender, row in rows {
    width <= sent.entries[sender].size and every i in 0..width { row[i] == sent.entries[sender][i] }
  }

  claim sent.has_sent(slots, sent.same_counts(width))

  spec var counts = sent.same_counts(0)
  for sender, row in rows {
    invariant sent.has_sent(slots, counts) and counts.size == rows.size
    invariant every s in 0..rows.size {
      counts[s] == if s < sender { width } else { 0 }
    }

    for i in 0..width {
      invariant sent.has_sent(slots, counts) and counts.size == rows.size
      invariant every s in 0..rows.size {
        counts[s] == if s < sender { width } else if s == sender { i } else { 0 }
      }

      proof sent.sends_a_burst(slots, counts, sender, row[i])
      slots[row[i]] +%= burst_of(sender)
      spec counts = counts.with_item_at(sender, i + 1)
    }
  }

  prove counts == sent.same_counts(width)
}

inline fn send_extra(edit slots: [u32], places: PlaceTable, rows: [Row], sent: ProofOnly<Sending>) {
  proved require sent.is_in_table(places) and rows == places.rows()
  proved require sent.has_sent(slots, sent.same_counts(places.width))
  claim sent.is_on_air(slots, sent.all_bursts())

  spec var counts = sent.same_counts(places.width)
  for position, sender in places.long_senders() {
    invariant sent.has_sent(slots, counts) and counts.size == rows.size
    invariant every s in 0..rows.size {
      counts[s]
        == if places.is_long_sender(s) and rows[s][max_width - 1] <= position {
          places.most_copies
        } else {
          places.width
        }
    }

    spec before = counts
    prove sent.is_listed(places, sender) and places.is_long_sender(sender)
    for i in places.width..places.most_copies {
      invariant sent.has_sent(slots, counts) and counts.size == rows.size
      invariant every s in 0..rows.size {
        counts[s] == if s == sender { i } else { before[s] }
      }

      place = places.extra_place(rows[sender], i)
      prove place == sent.entries[sender][i]
      proof if place < slots.size { sent.sends_a_burst(slots, counts, sender, place) }
      slots[place] +%= burst_of(sender)
      spec counts = counts.with_item_at(sender, i + 1)
    }
  }

  proof sent.ends_on_air(slots, counts, sent.all_bursts())
}

// With one copy each, a burst that's heard has no others to cancel, so it's left in its slot.
inline fn read_single(
  edit slots: [u32],
  rows: [Row],
  edit queue: [u16],
  queued: Size,
  edit sizes: [Size],
  keeps_order: Bool,
) {
  var gone = queued, present = rows.size
  for edit size in reverse sizes {
    gone = withdraw_single(edit slots, rows[..present], size, edit queue, gone)
    (present, size) = (size, rows.size - gone)
  }

  if keeps_order {
    _ = withdraw_single(edit slots, rows[..present], 0, edit queue, gone)
  }
}

inline fn withdraw_single(
  edit slots: [u32],
  rows: [Row],
  size: Size,
  edit queue: [u16],
  start: Size,
) -> Size {
  var end: Size = start
  for sender in size..rows.size {
    edit slot = slots[rows[sender][0]]
    slot -%= burst_of(sender)
    push_if(edit queue, edit end, u32(sender), slot != silence)
    push_if(edit queue, edit end, slot, slot < carrier)
  }

  end
}

// Whether a sender is wanted can't be predicted, so this always writes and doesn't branch. One that
// isn't wanted may be any number, and is overwritten later.
inline fn push_if(edit queue: [u16], edit end: Size, sender: u32, is_wanted: Bool) {
  queue[end] = u16.wrap(sender)
  end += Int(is_wanted)
}

// Queues the senders that are alone in a slot, and returns the queue's size.
simd fn queue_lone(slots: [u32], slot_count: Size, edit queue: [u16]) -> Size {
  require slot_count + spare_slot_count <= slots.size

  // This reads on into the spare slots, which are never lone.
  var end: Size = 0
  for at in 0..slot_count by 64 {
    var lone = masks.bitmask_x64(k => slots[at + k] < carrier)
    while lone != 0 {
      queue[end] = u16(slots[at + masks.first_set_bit(lone)])
      end += 1
      lone = masks.clear_first_set_bit(lone)
    }
  }

  end
}

inline fn queue_uncancelled(bursts: [u16], edit queue: [u16], start: Size) -> Size {
  require start + bursts.size <= queue.size

  var end: Size = start
  for burst in bursts {
    push_if(edit queue, edit end, u32(burst) -% carrier, burst != 0)
  }

  end
}

// Cancels the senders in `queue[start..queued]`, and any that this uncovers. Lists each of those
// once, from `start` on, and returns where that list ends.
fn cancel<width, has_long, keeps_order>(
  edit slots: [u32],
  places: PlaceTable,
  rows: [Row],
  edit bursts: [u16],
  edit queue: [u16],
  start: Size,
  queued: Size,
) -> Size {
  require start <= queued <= queue.size, rows.size == bursts.size
  require every row in rows {
    every i in 0..max_width { row[i] < slots.size }
  }

  // A sender is only counted as its burst is cancelled, so it can't be counted twice.
  claim result - start == uncancelled_count(old bursts) - uncancelled_count(bursts)
  claim every i in 0..bursts.size { bursts[i] == 0 or bursts[i] == (old bursts)[i] }

  var gone: Size = start, at: Size = start, end: Size = queued
  while at < end {
    sender = queue[at]
    at += 1
    if sender >= bursts.size { panic("the receiver reported a sheep that's absent") }

    // A sender may be heard in two slots. The second time, nothing is subtracted or queued.
    burst = u32(replace(edit bursts[sender], 0))
    limit = burst & carrier
    if keeps_order == 1 { queue[gone] = sender }
    gone += Int(burst != 0)

    var remainders = [u32(0); width]
    for i in 0..width {
      edit slot = slots[rows[sender][i]]
      slot -%= burst
      remainders[i] = slot
    }

    if end + width > queue.size { panic("a slot became lone twice") }
    for i in 0..width {
      push_if(edit queue, edit end, remainders[i], remainders[i] < limit)
    }

    if has_long == 1 and place_table.is_long(rows[sender]) {
      for i in width..places.most_copies {
        place = places.extra_place(rows[sender], i)
        slots[place] -%= burst
        push_if(edit queue, edit end, slots[place], slots[place] < limit)
      }
    }
  }

  gone
}

spec fn uncancelled_count(bursts: [u16]) -> Int { bursts.count(burst => burst != 0) }
