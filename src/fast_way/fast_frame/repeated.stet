// The receiver for a scheme that repeats its bursts.
part of fast_frame

// Reads each flock, from the largest down, and replaces its size with the number of sheep missed.
inline fn read_repeated<keeps_order>(
  edit slots: [u32],
  places: PlaceTable,
  rows: [PlaceRow],
  edit bursts: [u16],
  edit queue: [u16],
  queued: Size,
  edit sizes: [Size],
  sent: ProofOnly<Sending>,
) {
  // The table may say anything about the sheep that are missed, so it can't give them away.
  proved require places.has_shape_for(sent.scatter, sent.tags.size)
  proved require every size in sizes { sent.has_leavers_in(places, size) }

  proved require rows == places.rows() and places.most_copies > 1
  proved require bursts.size == rows.size and are_nested(sizes, rows.size)
  proved require sent.is_on_air(slots, sent.bursts_of(rows.size))
    and has_the_lone(queue, queued, slots, places.slot_count)
  claim are_counted(sent, old sizes, sizes, 0)
  claim if keeps_order == yes {
    rows.size <= queue.size and is_leaving_order(sent, old sizes, queue[..rows.size])
  }

  for sender, edit burst in bursts { burst = u16(burst_of(sender)) }
  proof reading_starts(sent, slots, queue, queued)

  var gone: Size = 0, end = queued, present = rows.size
  for i, edit size in reverse sizes {
    invariant is_reading(sent, present, slots, bursts, queue, gone, end)
    invariant every sender in present..rows.size { bursts[sender] == 0 }
    invariant gone + uncancelled_count(bursts) == rows.size
      and (i == 0 or (old sizes)[i - 1] <= present)

    // Each larger flock's size has been replaced with the number that it missed.
    invariant are_counted(sent, old sizes, sizes, i)
    invariant if keeps_order == yes {
      lists_cancelled(queue[..gone], bursts) and starts_with_each(sent, old sizes, i, queue[..gone])
    }

    spec (before, queue_before, end_before) = (queue[..gone], queue, end)
    proof sent.a_smaller_flock_misses_no_more(size, present)
    if gone < rows.size {
      end = queue_uncancelled(bursts[size..present], edit queue, end, proof_only(size))

      // With the sheep that it lacks in the queue, this is now a reading of the smaller flock.
      proof reading_moves_on(
        sent, size, present, slots, bursts, queue_before, queue, gone, end_before, end,
      )
      prove queue[..gone] == before
      gone = cancel_for_shape<keeps_order>(
        edit slots,
        places,
        edit bursts,
        edit queue,
        gone,
        end,
        sent,
        proof_only(size),
      )
      (present, end) = (size, gone)
    }

    proof sent.the_missed_are_counted(bursts, size)
    proof if keeps_order == yes {
      the_cancelled_have_left(sent, size, bursts, queue[..gone])

      // The list has only grown, so it still starts with those that left each larger flock.
      one_more_flock_has_left(sent, old sizes, i, before, queue[..gone])
    }

    size = rows.size - gone
  }

  if keeps_order == yes {
    spec (before, start) = (queue[..gone], gone)
    gone = queue_uncancelled(bursts[..present], edit queue, gone, proof_only(0))
    proof the_uncancelled_leave_last(sent, bursts, present, queue, start, gone)
    proof all_have_left(sent, old sizes, before, queue[..gone])
  }
}

// Queues the senders of those bursts that are on the air.
inline fn queue_uncancelled(
  bursts: [u16],
  edit queue: [u16],
  start: Size,
  first: ProofOnly<Int>,
) -> Size {
  require start + bursts.size <= queue.size
  proved require first >= 0
    and every i, burst in bursts { burst == 0 or burst == carrier + first + i }
  claim start <= result <= queue.size
  claim every at in 0..start { queue[at] == (old queue)[at] }
  claim every at in start..result {
    first <= queue[at] < first + bursts.size and bursts[queue[at] - first] != 0
  }

  claim every at in start..result {
    every earlier in start..at { queue[earlier] < queue[at] }
  }

  claim every sender in first..first + bursts.size {
    if bursts[sender - first] != 0 { is_queued(queue, start, result, sender) }
  }

  var end: Size = start
  for burst in bursts {
    push_if(edit queue, edit end, u32(burst) -% carrier, burst != 0)
  }

  end
}

// Calls the version of `cancel` that's built for this table's shape. With its width and flags
// known, that unrolls the loop over a row, and leaves out the tests that can't matter. Passing the
// flags as Bools took 5% more instructions in a whole comparison, so time any change.
//
// Two shapes never occur. A scheme here has more than one copy, so if a row has just one place,
// some senders are long. And a row is only given all four places if no sender is long, since the
// last item is what marks those.
inline fn cancel_for_shape<keeps_order>(
  edit slots: [u32],
  places: PlaceTable,
  edit bursts: [u16],
  edit queue: [u16],
  from: Size,
  to: Size,
  sent: ProofOnly<Sending>,
  size: ProofOnly<Int>,
) -> Size {
  match (places.width, places.has_long_senders()) {
    (1, _) =>
      cancel<1, yes, keeps_order>(edit slots, places, edit bursts, edit queue, from, to, sent, size)
    (2, false) =>
      cancel<2, no, keeps_order>(edit slots, places, edit bursts, edit queue, from, to, sent, size)
    (2, true) =>
      cancel<2, yes, keeps_order>(edit slots, places, edit bursts, edit queue, from, to, sent, size)
    (3, false) =>
      cancel<3, no, keeps_order>(edit slots, places, edit bursts, edit queue, from, to, sent, size)
    (3, true) =>
      cancel<3, yes, keeps_order>(edit slots, places, edit bursts, edit queue, from, to, sent, size)
    else =>
      cancel<4, no, keeps_order>(edit slots, places, edit bursts, edit queue, from, to, sent, size)
  }
}

// Cancels the senders in `queue[start..queued]`, and any that this uncovers. Lists each of those
// once, from `start` on, and returns where that list ends.
fn cancel<width, has_long, keeps_order>(
  edit slots: [u32],
  places: PlaceTable,
  edit bursts: [u16],
  edit queue: [u16],
  start: Size,
  queued: Size,
  sent: ProofOnly<Sending>,
  size: ProofOnly<Int>,
) -> Size {
  require start <= queued <= queue.size, places.rows().size == bursts.size
  require every row in places.rows() {
    every i in 0..max_width { row[i] < slots.size }
  }

  proved require is_reading(sent, size, slots, bursts, queue, start, queued)
  proved require keeps_order == no or lists_cancelled(queue[..start], bursts)

  // The table may say anything about the sheep that rescanning misses, so it can't give them away.
  proved require sent.has_leavers_in(places, size)
  proved require width == places.width and (has_long == yes) == places.has_long_senders()

  // It leaves just the sheep that rescanning misses.
  claim every sender in 0..bursts.size { (bursts[sender] != 0) == sent.misses(size, sender) }
  claim is_reading(sent, size, slots, bursts, queue, result, result)

  // A sender is only counted as its burst is cancelled, so it can't be counted twice.
  claim result - start == uncancelled_count(old bursts) - uncancelled_count(bursts)
  claim every i in 0..bursts.size { bursts[i] == 0 or bursts[i] == (old bursts)[i] }
  claim keeps_order == no or lists_cancelled(queue[..result], bursts)
  claim start <= result and queue[..start] == (old queue)[..start]

  rows = places.rows()
  var gone: Size = start, at: Size = start, end: Size = queued
  while at < end {
    invariant start <= gone <= at <= end <= queue.size
    invariant is_reading(sent, size, slots, bursts, queue, at, end)

    // The part of the queue that has been read is reused, to list the cancelled.
    invariant keeps_order == no or lists_cancelled(queue[..gone], bursts)

    spec (slots_before, bursts_before, queue_before, end_before) = (slots, bursts, queue, end)
    sender = queue[at]
    at += 1

    // So the next line never panics. It's there to drop two guards.
    prove sender < bursts.size
    if sender >= bursts.size { panic("the receiver reported a sheep that's absent") }

    // A sender may be heard in two slots. The second time, nothing is subtracted or queued.
    burst = u32(replace(edit bursts[sender], 0))
    if keeps_order == yes { queue[gone] = sender }
    gone += Int(burst != 0)
    proof if burst != 0 { sent.starts_cancelling(slots, bursts_before, sender) }
    prove if burst == 0 { bursts == bursts_before }

    cancel_copies<width, has_long>(
      edit slots,
      places,
      rows[sender],
      burst,
      edit queue,
      edit end,
      proof_only(Cancelling { sent, size, bursts, sender }),
    )

    proof reading_goes_on(
      sent,
      size,
      slots_before,
      slots,
      bursts_before,
      queue_before,
      queue,
      at - 1,
      end_before,
      end,
    )
  }

  proof reading_ends(sent, size, slots, bursts, queue, end)
  gone
}

// Subtracts a burst from each of its sender's places, and queues the senders that this uncovers.
inline fn cancel_copies<width, has_long>(
  edit slots: [u32],
  places: PlaceTable,
  row: PlaceRow,
  burst: u32,
  edit queue: [u16],
  edit end: Size,
  now: ProofOnly<Cancelling>,
) {
  proved require now.has_reached(slots, burst, 0) and end <= queue.size
  proved require now.sent.is_listed(places, now.sender) and row == places.rows()[now.sender]
  proved require width == places.width and (has_long == yes) == places.has_long_senders()
  claim now.sent.is_on_air(slots, now.bursts)
  claim has_uncovered(now.sent, now.size, old slots, slots, queue, old end, end)
  claim every at in 0..old end { queue[at] == (old queue)[at] }

  limit = burst & carrier
  var remainders = [u32(0); width]
  for i in 0..width {
    invariant now.has_reached(slots, burst, i)
    invariant every j in 0..i {
      if remainders[j] < limit { now.sent.may_leave(now.size, remainders[j]) }
    }

    invariant every slot in 0..slots.size {
      slots[slot] == (old slots)[slot]
        or (burst != 0 and any j in 0..i { remainders[j] == slots[slot] })
    }

    remainders[i] = subtract(edit slots, row[i], burst, now, proof_only(i))
  }

  if end + width > queue.size { panic("a slot became lone twice") }
  for i in 0..width {
    invariant every at in old end..end { now.sent.may_leave(now.size, queue[at]) }
    invariant every j in 0..i {
      if remainders[j] < limit { is_queued(queue, old end, end, remainders[j]) }
    }

    push_if(edit queue, edit end, remainders[i], remainders[i] < limit)
  }

  if has_long == yes and place_table.is_long(row) {
    for i in width..places.most_copies {
      place = places.extra_place(row, i)
      remainder = subtract(edit slots, place, burst, now, proof_only(i))
      push_if(edit queue, edit end, remainder, remainder < limit)
    }
  }
}

// Cancels one copy, and returns what's left in its slot.
inline fn subtract(
  edit slots: [u32],
  place: u16,
  burst: u32,
  now: ProofOnly<Cancelling>,
  done: ProofOnly<Int>,
) -> u32 {
  proved require now.has_reached(slots, burst, done)
  proved require 0 <= done < now.sent.entries[now.sender].size
    and place == now.sent.entries[now.sender][done]
  claim place < slots.size
    and result == (old slots)[place] -% burst
    and slots == (old slots).with_item_at(place, result)
  claim now.has_reached(slots, burst, done + 1)
  claim if burst != 0 and result < carrier { now.sent.may_leave(now.size, result) }

  proof if burst != 0 {
    now.sent.cancels_a_burst(slots, now.bursts, now.sender, done, place)
  }

  slots[place] -%= burst
  proof if burst != 0 and slots[place] < carrier {
    now.sent.an_uncovered_sender_is_heard(slots, now.bursts, now.sender, done + 1, now.size, place)
  }

  slots[place]
}
