// The receiver for a scheme of one copy.
part of fast_frame

// With one copy each, a burst that's heard has no others to cancel, so it's left in its slot.
inline fn read_single(
  edit slots: [u32],
  rows: [PlaceRow],
  edit queue: [u16],
  queued: Size,
  edit sizes: [Size],
  keeps_order: Bool,
  sent: ProofOnly<Sending>,
) {
  proved require sent.has_one_copy_each()
    and rows.size == sent.tags.size
    and are_nested(sizes, rows.size)

  // The table only has to be true of the sheep that the simulation takes off the air.
  proved require every sender, row in rows {
    if keeps_order or any size in sizes { size <= sender } { row[0] == sent.entries[sender][0] }
  }

  proved require sent.is_on_air(slots, sent.bursts_of(rows.size))
    and has_the_lone(queue, queued, slots, sent.scatter.slot_count)
  proved require queue[..queued].all_distinct(sender => sender)
  claim are_counted(sent, old sizes, sizes, 0)
  claim if keeps_order {
    rows.size <= queue.size and is_leaving_order(sent, old sizes, queue[..rows.size])
  }

  proof the_lone_have_left(sent, slots, queue, queued)
  var gone = queued, present = rows.size
  for i, edit size in reverse sizes {
    // The last flock that was read is still on the air, with the sheep that it heard.
    invariant sent.is_on_air(slots, sent.bursts_of(present))
      and have_left(sent, present, queue[..gone])
    invariant are_counted(sent, old sizes, sizes, i)
      and starts_with_each(sent, old sizes, i, queue[..gone])

    gone = withdraw_single(edit slots, rows[..present], size, edit queue, gone, sent)
    proof the_rest_are_missed(sent, size, queue[..gone])
    (present, size) = (size, rows.size - gone)
  }

  if keeps_order {
    spec before = queue[..gone]
    gone = withdraw_single(edit slots, rows[..present], 0, edit queue, gone, sent)
    proof all_have_left(sent, old sizes, before, queue[..gone])
  }
}

// Takes the senders beyond `size` off the air. Lists those that hadn't been heard, and those that
// this uncovers, from `start` on, and returns where that list ends.
inline fn withdraw_single(
  edit slots: [u32],
  rows: [PlaceRow],
  size: Size,
  edit queue: [u16],
  start: Size,
  sent: ProofOnly<Sending>,
) -> Size {
  proved require sent.has_one_copy_each()
    and size <= rows.size <= sent.tags.size
    and start <= queue.size
  proved require sent.is_on_air(slots, sent.bursts_of(rows.size))
    and have_left(sent, rows.size, queue[..start])

  // The table may say anything about the flock itself, so it can't give a sheep away.
  proved require every sender in size..rows.size { rows[sender][0] == sent.entries[sender][0] }

  claim start <= result <= queue.size and queue[..start] == (old queue)[..start]
  claim sent.is_on_air(slots, sent.bursts_of(size)) and have_left(sent, size, queue[..result])

  spec var bursts = sent.bursts_of(rows.size)
  proof a_single_copy_leaves_if_alone(sent, rows.size, slots, queue[..start])
  var end: Size = start
  for sender in size..rows.size {
    invariant sent.is_on_air(slots, bursts)
      and lists_absent_or_lone(sent, slots, bursts, queue[..end])

    spec (slots_before, before) = (slots, queue[..end])
    edit slot = slots[rows[sender][0]]
    slot -%= burst_of(sender)
    push_if(edit queue, edit end, u32(sender), slot != silence)
    push_if(edit queue, edit end, slot, slot < carrier)
    proof a_single_copy_is_withdrawn(
      sent,
      slots_before,
      slots,
      bursts,
      sender,
      before,
      queue[..end],
    )
    spec bursts = bursts.with_item_at(sender, 0)
  }

  end
}
