// A frame and its receiver, made fast for the sizes that fit a PlaceTable. It hears the same tags
// as Frame and receiver.read_frame do, though not in the same order.
part proofs/small_frame

import masks
import ./channel { Tag }
import ./crowd { Crowd, Offset, are_nested }
import ./place_table { PlaceTable, Row, max_senders, max_width, spare_slot_count }
import ./sending { Sending }
import ./small_channel { Sender, burst_of, carrier, silence }
import ./tangle { are_same_sheep }

// The lists are kept from one frame to the next, to save allocating them.
pub type SmallFrame {
  slots: List<u32> = [],
  bursts: List<u16> = [],  // A sender's burst is 0 once it has been cancelled.
  queue: List<u16> = [],
  missed: List<Offset> = [],
}

pub fn SmallFrame.new() -> SmallFrame { SmallFrame {} }

// Runs a frame for each of the crowd's flocks, and leaves each flock with the sheep that it missed.
//
// Only the largest flock really sends. Any sheep that's heard there would be heard in a smaller
// flock too, so once the receiver is stuck, the sheep that the next flock lacks are taken off the
// air, and the receiver carries on with whatever that uncovers.
pub fn SmallFrame.run(edit self, places: PlaceTable, edit crowd: Crowd, sent: ProofOnly<Sending>) {
  require crowd.offsets.size == places.rows().size
  proved require crowd.is_sound() and sent.tags == crowd.tags() and sent.is_in_table(places)
  claim crowd.is_sound() and crowd.sizes.size == (old crowd).sizes.size
  claim every i, size in (old crowd).sizes { are_same_sheep(crowd.flock(i), sent.missed_in(size)) }

  @run_flocks(places, edit crowd.sizes, sent, keeps_order: true)

  // The longer that a sender stayed on the air, the smaller the flocks that missed it.
  offsets = crowd.offsets
  missed_count = crowd.sizes[crowd.sizes.size - 1]
  @missed.truncate(missed_count)
  @missed.grow_to(missed_count, 0)
  order = @queue[offsets.size - missed_count..offsets.size]
  for i, edit offset in @missed { offset = offsets[order[order.size - 1 - i]] }

  swap(edit crowd.offsets, edit @missed)
  proof the_last_to_leave_are_carried(sent, old crowd, crowd, @queue[..sent.tags.size])
}

// The same, when no frame will follow. It only replaces each flock's size with the number missed.
pub fn SmallFrame.run_last(
  edit self,
  places: PlaceTable,
  edit sizes: [Size],
  sent: ProofOnly<Sending>,
) {
  proved require sent.is_in_table(places) and are_nested(sizes, sent.tags.size)
  claim every i, size in old sizes { sizes[i] == sent.missed_in(size).size }

  @run_flocks(places, edit sizes, sent, keeps_order: false)
}

// With `keeps_order`, the queue ends up with all the senders, in the order they left the air.
fn SmallFrame.run_flocks(
  edit self,
  places: PlaceTable,
  edit sizes: [Size],
  sent: ProofOnly<Sending>,
  keeps_order: Bool = false,
) {
  proved require sent.is_in_table(places) and are_nested(sizes, sent.tags.size)
  claim are_counted(sent, old sizes, sizes, 0)
  claim if keeps_order {
    sent.tags.size <= @queue.size and is_leaving_order(sent, old sizes, @queue[..sent.tags.size])
  }

  rows = places.rows()

  // A slot becomes lone at most once and a sender leaves at most once. There's also room for a
  // row's writes after the last of them.
  @queue.grow_to(places.slot_count + rows.size + max_width, 0)
  @bursts.grow_to(rows.size, 0)
  @slots.grow_to(places.row_bound(), 0)

  edit slots = @slots[..]
  edit queue = @queue[..]

  check_inside(rows, u16(slots.size - 1))
  send_all(edit slots, places, rows, sent)
  prove every slot in places.slot_count..places.slot_count + spare_slot_count {
    slots[slot] >= carrier
  } by {
    sent.a_slot_names_its_lone_sender(slots, sent.bursts_of(rows.size), slot)
  }

  queued = queue_lone(slots, places.slot_count, edit queue)
  if places.most_copies == 1 {
    proof single_copies_are_lone_once(sent, slots)
    read_single(edit slots, rows, edit queue, queued, edit sizes, keeps_order, sent)
  } else {
    read_repeated(
      edit slots,
      places,
      rows,
      edit @bursts[..rows.size],
      edit queue,
      queued,
      edit sizes,
      keeps_order,
      sent,
    )
  }
}

inline fn read_repeated(
  edit slots: [u32],
  places: PlaceTable,
  rows: [Row],
  edit bursts: [u16],
  edit queue: [u16],
  queued: Size,
  edit sizes: [Size],
  keeps_order: Bool,
  sent: ProofOnly<Sending>,
) {
  // The table may say anything about the sheep that are missed, so it can't give them away.
  proved require places.has_shape_for(sent.scatter, sent.tags.size)
  proved require every size in sizes { sent.has_leavers_in(places, size) }

  proved require rows == places.rows() and places.most_copies > 1
  proved require bursts.size == rows.size and are_nested(sizes, rows.size)
  proved require sent.is_on_air(slots, sent.bursts_of(rows.size))
    and has_the_lone(queue, queued, slots, places.slot_count)
  claim are_counted(sent, old sizes, sizes, 0)
  claim if keeps_order {
    rows.size <= queue.size and is_leaving_order(sent, old sizes, queue[..rows.size])
  }

  for sender, edit burst in bursts { burst = u16(burst_of(sender)) }
  proof reading_starts(sent, slots, queue, queued)

  var gone: Size = 0, end = queued, present = rows.size
  for i, edit size in reverse sizes {
    invariant is_reading(sent, present, slots, bursts, queue, gone, end)
    invariant every sender in present..rows.size { bursts[sender] == 0 }
    invariant gone + uncancelled_count(bursts) == rows.size
      and (i == 0 or (old sizes)[i - 1] <= present)
    invariant are_counted(sent, old sizes, sizes, i)
    invariant if keeps_order {
      lists_cancelled(queue[..gone], bursts) and starts_with_each(sent, old sizes, i, queue[..gone])
    }

    spec (before, queue_before, end_before) = (queue[..gone], queue, end)
    proof sent.a_smaller_flock_misses_no_more(size, present)
    if gone < rows.size {
      end = queue_uncancelled(bursts[size..present], edit queue, end, proof_only(size))
      proof reading_moves_on(
        sent, size, present, slots, bursts, queue_before, queue, gone, end_before, end,
      )
      prove queue[..gone] == before
      gone = if keeps_order {
        cancel_for_shape<1>(
          edit slots,
          places,
          rows,
          edit bursts,
          edit queue,
          gone,
          end,
          sent,
          proof_only(size),
        )
      } else {
        cancel_for_shape<0>(
          edit slots,
          places,
          rows,
          edit bursts,
          edit queue,
          gone,
          end,
          sent,
          proof_only(size),
        )
      }

      (present, end) = (size, gone)
    }

    proof sent.the_missed_are_counted(bursts, size)
    proof if keeps_order {
      the_cancelled_have_left(sent, size, bursts, queue[..gone])
      one_more_flock_has_left(sent, old sizes, i, before, queue[..gone])
    }

    size = rows.size - gone
  }

  if keeps_order {
    spec (before, start) = (queue[..gone], gone)
    gone = queue_uncancelled(bursts[..present], edit queue, gone, proof_only(0))
    proof the_uncancelled_leave_last(sent, bursts, present, queue, start, gone)
    proof all_have_left(sent, old sizes, before, queue[..gone])
  }
}

inline fn cancel_for_shape<keeps_order>(
  edit slots: [u32],
  places: PlaceTable,
  rows: [Row],
  edit bursts: [u16],
  edit queue: [u16],
  start: Size,
  end: Size,
  sent: ProofOnly<Sending>,
  size: ProofOnly<Int>,
) -> Size {
  match (places.width, places.has_long_senders()) {
    (1, _) => cancel<1, 1, keeps_order>(
      edit slots,
      places,
      rows,
      edit bursts,
      edit queue,
      start,
      end,
      sent,
      size,
    )
    (2, false) => cancel<2, 0, keeps_order>(
      edit slots,
      places,
      rows,
      edit bursts,
      edit queue,
      start,
      end,
      sent,
      size,
    )
    (2, true) => cancel<2, 1, keeps_order>(
      edit slots,
      places,
      rows,
      edit bursts,
      edit queue,
      start,
      end,
      sent,
      size,
    )
    (3, false) => cancel<3, 0, keeps_order>(
      edit slots,
      places,
      rows,
      edit bursts,
      edit queue,
      start,
      end,
      sent,
      size,
    )
    (3, true) => cancel<3, 1, keeps_order>(
      edit slots,
      places,
      rows,
      edit bursts,
      edit queue,
      start,
      end,
      sent,
      size,
    )
    else => cancel<4, 0, keeps_order>(
      edit slots,
      places,
      rows,
      edit bursts,
      edit queue,
      start,
      end,
      sent,
      size,
    )
  }
}

// One pass in vectors here saves a guard on every burst.
simd fn check_inside(rows: [Row], last_slot: u16) {
  claim every row in rows {
    every i in 0..max_width { row[i] <= last_slot }
  }

  if not rows.all(row => max(max(row[0], row[1]), max(row[2], row[3])) <= last_slot) {
    panic("a place is outside the frame")
  }
}

// Puts every sender's bursts in the slots.
inline fn send_all(edit slots: [u32], places: PlaceTable, rows: [Row], sent: ProofOnly<Sending>) {
  require every row in rows {
    every i in 0..max_width { row[i] < slots.size }
  }

  proved require sent.is_in_table(places) and rows == places.rows()
  claim sent.is_on_air(slots, sent.bursts_of(rows.size))

  slots[..places.slot_count].fill(silence)

  // The spare slots start with a collision that nothing cancels.
  slots[places.slot_count..places.slot_count + spare_slot_count].fill(carrier)

  match places.width {
    1 => send<1>(edit slots, rows, sent)
    2 => send<2>(edit slots, rows, sent)
    3 => send<3>(edit slots, rows, sent)
    else => send<4>(edit slots, rows, sent)
  }

  send_extra(edit slots, places, rows, sent)
}

fn send<width>(edit slots: [u32], rows: [Row], sent: ProofOnly<Sending>) {
  require rows.size <= max_senders
  require every row in rows {
    every i in 0..max_width { row[i] < slots.size }
  }

  proved require rows.size == sent.tags.size and sent.has_sent(slots, sent.same_counts(0))
  proved require every sender, row in rows {
    width <= sent.entries[sender].size and every i in 0..width { row[i] == sent.entries[sender][i] }
  }

  claim sent.has_sent(slots, sent.same_counts(width))

  spec var counts = sent.same_counts(0)
  for sender, row in rows {
    invariant every s in 0..rows.size {
      counts[s] == if s < sender { width } else { 0 }
    }

    for i in 0..width {
      invariant sent.has_sent(slots, counts) and counts.size == rows.size
      invariant every s in 0..rows.size {
        counts[s] == if s < sender { width } else if s == sender { i } else { 0 }
      }

      proof sent.sends_a_burst(slots, counts, sender, row[i])
      slots[row[i]] +%= burst_of(sender)
      spec counts = counts.with_item_at(sender, i + 1)
    }
  }
}

inline fn send_extra(edit slots: [u32], places: PlaceTable, rows: [Row], sent: ProofOnly<Sending>) {
  proved require sent.is_in_table(places) and rows == places.rows()
  proved require sent.has_sent(slots, sent.same_counts(places.width))
  claim sent.is_on_air(slots, sent.bursts_of(rows.size))

  spec var counts = sent.same_counts(places.width)
  for position, sender in places.long_senders() {
    invariant sent.has_sent(slots, counts) and counts.size == rows.size
    invariant every s in 0..rows.size {
      counts[s]
        == if places.is_long_sender(s) and rows[s][max_width - 1] <= position {
          places.most_copies
        } else {
          places.width
        }
    }

    spec before = counts
    prove sent.is_listed(places, sender) and places.is_long_sender(sender)
    for i in places.width..places.most_copies {
      invariant every s in 0..rows.size {
        counts[s] == if s == sender { i } else { before[s] }
      }

      place = places.extra_place(rows[sender], i)
      proof if place < slots.size { sent.sends_a_burst(slots, counts, sender, place) }
      slots[place] +%= burst_of(sender)
      spec counts = counts.with_item_at(sender, i + 1)
    }
  }

  proof sent.ends_on_air(slots, counts, sent.bursts_of(rows.size))
}

// With one copy each, a burst that's heard has no others to cancel, so it's left in its slot.
inline fn read_single(
  edit slots: [u32],
  rows: [Row],
  edit queue: [u16],
  queued: Size,
  edit sizes: [Size],
  keeps_order: Bool,
  sent: ProofOnly<Sending>,
) {
  proved require sent.has_one_copy_each()
    and rows.size == sent.tags.size
    and are_nested(sizes, rows.size)

  // The table only has to be true of the sheep that the simulation takes off the air.
  proved require every sender, row in rows {
    if keeps_order or any size in sizes { size <= sender } { row[0] == sent.entries[sender][0] }
  }

  proved require sent.is_on_air(slots, sent.bursts_of(rows.size))
    and has_the_lone(queue, queued, slots, sent.scatter.slot_count)
  proved require queue[..queued].all_distinct(sender => sender)
  claim are_counted(sent, old sizes, sizes, 0)
  claim if keeps_order {
    rows.size <= queue.size and is_leaving_order(sent, old sizes, queue[..rows.size])
  }

  proof the_lone_have_left(sent, slots, queue, queued)
  var gone = queued, present = rows.size
  for i, edit size in reverse sizes {
    // The last flock that was read is still on the air, with the sheep that it heard.
    invariant sent.is_on_air(slots, sent.bursts_of(present))
      and have_left(sent, present, queue[..gone])
    invariant are_counted(sent, old sizes, sizes, i)
      and starts_with_each(sent, old sizes, i, queue[..gone])

    gone = withdraw_single(edit slots, rows[..present], size, edit queue, gone, sent)
    proof the_rest_are_missed(sent, size, queue[..gone])
    (present, size) = (size, rows.size - gone)
  }

  if keeps_order {
    spec before = queue[..gone]
    gone = withdraw_single(edit slots, rows[..present], 0, edit queue, gone, sent)
    proof all_have_left(sent, old sizes, before, queue[..gone])
  }
}

// Takes the senders beyond `size` off the air. Lists those that hadn't been heard, and those that
// this uncovers, from `start` on, and returns where that list ends.
inline fn withdraw_single(
  edit slots: [u32],
  rows: [Row],
  size: Size,
  edit queue: [u16],
  start: Size,
  sent: ProofOnly<Sending>,
) -> Size {
  proved require sent.has_one_copy_each()
    and size <= rows.size <= sent.tags.size
    and start <= queue.size
  proved require sent.is_on_air(slots, sent.bursts_of(rows.size))
    and have_left(sent, rows.size, queue[..start])

  // The table may say anything about the flock itself, so it can't give a sheep away.
  proved require every sender in size..rows.size { rows[sender][0] == sent.entries[sender][0] }

  claim start <= result <= queue.size and queue[..start] == (old queue)[..start]
  claim sent.is_on_air(slots, sent.bursts_of(size)) and have_left(sent, size, queue[..result])

  spec var bursts = sent.bursts_of(rows.size)
  proof a_single_copy_leaves_if_alone(sent, rows.size, slots, queue[..start])
  var end: Size = start
  for sender in size..rows.size {
    invariant sent.is_on_air(slots, bursts)
      and lists_absent_or_lone(sent, slots, bursts, queue[..end])

    spec (slots_before, before) = (slots, queue[..end])
    edit slot = slots[rows[sender][0]]
    slot -%= burst_of(sender)
    push_if(edit queue, edit end, u32(sender), slot != silence)
    push_if(edit queue, edit end, slot, slot < carrier)
    proof a_single_copy_is_withdrawn(
      sent,
      slots_before,
      slots,
      bursts,
      sender,
      before,
      queue[..end],
    )
    spec bursts = bursts.with_item_at(sender, 0)
  }

  end
}

// Whether a sender is wanted can't be predicted, so this always writes and doesn't branch. One that
// isn't wanted may be any number, and is overwritten later.
inline fn push_if(edit queue: [u16], edit end: Size, sender: u32, is_wanted: Bool) {
  queue[end] = u16.wrap(sender)
  end += Int(is_wanted)
}

// Queues the senders that are alone in a slot, and returns the queue's size.
simd fn queue_lone(slots: [u32], slot_count: Size, edit queue: [u16]) -> Size {
  require slot_count + spare_slot_count <= slots.size
  proved require every slot in slot_count..slot_count + spare_slot_count { slots[slot] >= carrier }
  spec are_different = no_sender_is_lone_twice(slots, slot_count)
  claim has_the_lone(queue, result, slots, slot_count)
  claim if are_different { queue[..result].all_distinct(sender => sender) }

  // This reads on into the spare slots, which are never lone.
  var end: Size = 0
  for at in 0..slot_count by 64 {
    invariant has_the_lone(queue, end, slots, min(at, slot_count))

    var lone = masks.bitmask_x64(k => slots[at + k] < carrier)
    spec var done = 0
    while lone != 0 {
      invariant 0 <= done <= 64
        and at + done <= slot_count
        and has_the_lone(queue, end, slots, at + done)
      invariant if no_sender_is_lone_twice(slots, slot_count) {
        queue[..end].all_distinct(sender => sender)
      }

      invariant every k in 0..64 { has_bit(lone, k) == (k >= done and slots[at + k] < carrier) }

      k = masks.first_set_bit(lone)
      prove done <= k < 64 and slots[at + k] < carrier and at + k < slot_count

      spec before = queue
      queue[end] = u16(slots[at + k])
      end += 1
      lone = masks.clear_first_set_bit(lone)
      spec done = k + 1
      prove every sender in 0..carrier {
        if is_queued(before, 0, end - 1, sender) { is_queued(queue, 0, end, sender) }
      }
    }
  }

  end
}

// Queues the senders of those bursts that are on the air.
inline fn queue_uncancelled(
  bursts: [u16],
  edit queue: [u16],
  start: Size,
  first: ProofOnly<Int>,
) -> Size {
  require start + bursts.size <= queue.size
  proved require first >= 0
    and every i, burst in bursts { burst == 0 or burst == carrier + first + i }
  claim start <= result <= queue.size
  claim every at in 0..start { queue[at] == (old queue)[at] }
  claim every at in start..result {
    first <= queue[at] < first + bursts.size and bursts[queue[at] - first] != 0
  }

  claim every at in start..result {
    every earlier in start..at { queue[earlier] < queue[at] }
  }

  claim every sender in first..first + bursts.size {
    if bursts[sender - first] != 0 { is_queued(queue, start, result, sender) }
  }

  var end: Size = start
  for burst in bursts {
    push_if(edit queue, edit end, u32(burst) -% carrier, burst != 0)
  }

  end
}

// Cancels the senders in `queue[start..queued]`, and any that this uncovers. Lists each of those
// once, from `start` on, and returns where that list ends.
fn cancel<width, has_long, keeps_order>(
  edit slots: [u32],
  places: PlaceTable,
  rows: [Row],
  edit bursts: [u16],
  edit queue: [u16],
  start: Size,
  queued: Size,
  sent: ProofOnly<Sending>,
  size: ProofOnly<Int>,
) -> Size {
  require start <= queued <= queue.size, rows.size == bursts.size
  require every row in rows {
    every i in 0..max_width { row[i] < slots.size }
  }

  proved require is_reading(sent, size, slots, bursts, queue, start, queued)
  proved require keeps_order == 0 or lists_cancelled(queue[..start], bursts)

  // The table may say anything about the sheep that rescanning misses, so it can't give them away.
  proved require sent.has_leavers_in(places, size) and rows == places.rows()
  proved require width == places.width and (has_long == 1) == places.has_long_senders()

  // It leaves just the sheep that rescanning misses.
  claim every sender in 0..bursts.size { (bursts[sender] != 0) == sent.misses(size, sender) }
  claim is_reading(sent, size, slots, bursts, queue, result, result)

  // A sender is only counted as its burst is cancelled, so it can't be counted twice.
  claim result - start == uncancelled_count(old bursts) - uncancelled_count(bursts)
  claim every i in 0..bursts.size { bursts[i] == 0 or bursts[i] == (old bursts)[i] }
  claim keeps_order == 0 or lists_cancelled(queue[..result], bursts)
  claim start <= result and queue[..start] == (old queue)[..start]

  var gone: Size = start, at: Size = start, end: Size = queued
  while at < end {
    invariant start <= gone <= at <= end <= queue.size
    invariant is_reading(sent, size, slots, bursts, queue, at, end)
    invariant every i in 0..bursts.size { bursts[i] == 0 or bursts[i] == (old bursts)[i] }

    // The part of the queue that has been read is reused, to list the cancelled.
    invariant keeps_order == 0 or lists_cancelled(queue[..gone], bursts)

    spec (slots_before, bursts_before, queue_before, end_before) = (slots, bursts, queue, end)
    sender = queue[at]
    at += 1

    // So the next line never panics. It's there to drop two guards.
    prove sender < bursts.size
    if sender >= bursts.size { panic("the receiver reported a sheep that's absent") }

    // A sender may be heard in two slots. The second time, nothing is subtracted or queued.
    burst = u32(replace(edit bursts[sender], 0))
    if keeps_order == 1 { queue[gone] = sender }
    gone += Int(burst != 0)
    proof if burst != 0 { sent.starts_cancelling(slots, bursts_before, sender) }
    prove if burst == 0 { bursts == bursts_before }

    cancel_copies<width, has_long>(
      edit slots,
      places,
      rows[sender],
      burst,
      edit queue,
      edit end,
      proof_only(Cancelling { sent, size, bursts, sender }),
    )

    proof reading_goes_on(
      sent,
      size,
      slots_before,
      slots,
      bursts_before,
      queue_before,
      queue,
      at - 1,
      end_before,
      end,
    )
  }

  proof reading_ends(sent, size, slots, bursts, queue, end)
  gone
}

// Subtracts a burst from each of its sender's places, and queues the senders that this uncovers.
inline fn cancel_copies<width, has_long>(
  edit slots: [u32],
  places: PlaceTable,
  row: Row,
  burst: u32,
  edit queue: [u16],
  edit end: Size,
  now: ProofOnly<Cancelling>,
) {
  proved require now.has_reached(slots, burst, 0) and end <= queue.size
  proved require now.sent.is_listed(places, now.sender) and row == places.rows()[now.sender]
  proved require width == places.width and (has_long == 1) == places.has_long_senders()
  claim now.sent.is_on_air(slots, now.bursts)
  claim has_uncovered(now.sent, now.size, old slots, slots, queue, old end, end)
  claim every at in 0..old end { queue[at] == (old queue)[at] }

  limit = burst & carrier
  var remainders = [u32(0); width]
  for i in 0..width {
    invariant now.has_reached(slots, burst, i)
    invariant every j in 0..i {
      if remainders[j] < limit { now.sent.may_leave(now.size, remainders[j]) }
    }

    invariant every slot in 0..slots.size {
      slots[slot] == (old slots)[slot]
        or (burst != 0 and any j in 0..i { remainders[j] == slots[slot] })
    }

    remainders[i] = subtract(edit slots, row[i], burst, now, proof_only(i))
  }

  if end + width > queue.size { panic("a slot became lone twice") }
  for i in 0..width {
    invariant old end <= end <= old end + i
    invariant every at in old end..end { now.sent.may_leave(now.size, queue[at]) }
    invariant every j in 0..i {
      if remainders[j] < limit { is_queued(queue, old end, end, remainders[j]) }
    }

    push_if(edit queue, edit end, remainders[i], remainders[i] < limit)
  }

  if has_long == 1 and place_table.is_long(row) {
    for i in width..places.most_copies {
      place = places.extra_place(row, i)
      remainder = subtract(edit slots, place, burst, now, proof_only(i))
      push_if(edit queue, edit end, remainder, remainder < limit)
    }
  }
}

// Cancels one copy, and returns what's left in its slot.
inline fn subtract(
  edit slots: [u32],
  place: u16,
  burst: u32,
  now: ProofOnly<Cancelling>,
  done: ProofOnly<Int>,
) -> u32 {
  proved require now.has_reached(slots, burst, done)
  proved require 0 <= done < now.sent.entries[now.sender].size
    and place == now.sent.entries[now.sender][done]
  claim place < slots.size
    and result == (old slots)[place] -% burst
    and slots == (old slots).with_item_at(place, result)
  claim now.has_reached(slots, burst, done + 1)
  claim if burst != 0 and result < carrier { now.sent.may_leave(now.size, result) }

  proof if burst != 0 {
    now.sent.cancels_a_burst(slots, now.bursts, now.sender, done, place)
  }

  slots[place] -%= burst
  prove if burst == 0 { slots == old slots }
  proof if burst != 0 and slots[place] < carrier {
    now.sent.an_uncovered_sender_is_heard(slots, now.bursts, now.sender, done + 1, now.size, place)
  }

  slots[place]
}
