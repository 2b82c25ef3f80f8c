// The tags' side of a fast frame, which adds their bursts to the slots.
part of fast_frame

// One pass in vectors here saves a guard on every burst.
simd fn check_inside(rows: [PlaceRow], last_slot: u16) {
  claim every row in rows {
    every i in 0..max_width { row[i] <= last_slot }
  }

  if not rows.all(row => max(max(row[0], row[1]), max(row[2], row[3])) <= last_slot) {
    panic("a place is outside the frame")
  }
}

// Puts every sender's bursts in the slots.
inline fn send_all(
  edit slots: [u32],
  places: PlaceTable,
  rows: [PlaceRow],
  sent: ProofOnly<Sending>,
) {
  require every row in rows {
    every i in 0..max_width { row[i] < slots.size }
  }

  proved require sent.is_in_table(places) and rows == places.rows()
  claim sent.is_on_air(slots, sent.bursts_of(rows.size))

  slots[..places.slot_count].fill(silence)

  // The spare slots start with a collision that nothing cancels.
  slots[places.slot_count..places.slot_count + spare_slot_count].fill(carrier)

  match places.width {
    1 => send<1>(edit slots, rows, sent)
    2 => send<2>(edit slots, rows, sent)
    3 => send<3>(edit slots, rows, sent)
    else => send<4>(edit slots, rows, sent)
  }

  send_extra(edit slots, places, rows, sent)
}

fn send<width>(edit slots: [u32], rows: [PlaceRow], sent: ProofOnly<Sending>) {
  require rows.size <= max_senders
  require every row in rows {
    every i in 0..max_width { row[i] < slots.size }
  }

  proved require rows.size == sent.tags.size and sent.has_sent(slots, sent.same_counts(0))
  proved require every sender, row in rows {
    width <= sent.entries[sender].size and every i in 0..width { row[i] == sent.entries[sender][i] }
  }

  claim sent.has_sent(slots, sent.same_counts(width))

  spec var counts = sent.same_counts(0)
  for sender, row in rows {
    invariant every s in 0..rows.size {
      counts[s] == if s < sender { width } else { 0 }
    }

    for i in 0..width {
      invariant every s in 0..rows.size {
        counts[s] == if s < sender { width } else if s == sender { i } else { 0 }
      }

      proof sent.sends_a_burst(slots, counts, sender, row[i])
      slots[row[i]] +%= burst_of(sender)
      spec counts = counts.with_item_at(sender, i + 1)
    }
  }
}

inline fn send_extra(
  edit slots: [u32],
  places: PlaceTable,
  rows: [PlaceRow],
  sent: ProofOnly<Sending>,
) {
  proved require sent.is_in_table(places) and rows == places.rows()
  proved require sent.has_sent(slots, sent.same_counts(places.width))
  claim sent.is_on_air(slots, sent.bursts_of(rows.size))

  spec var counts = sent.same_counts(places.width)
  for position, sender in places.long_senders() {
    invariant sent.has_sent(slots, counts) and counts.size == rows.size
    invariant every s in 0..rows.size {
      counts[s]
        == if places.is_long_sender(s) and rows[s][max_width - 1] <= position {
          places.most_copies
        } else {
          places.width
        }
    }

    spec before = counts
    for i in places.width..places.most_copies {
      invariant every s in 0..rows.size {
        counts[s] == if s == sender { i } else { before[s] }
      }

      place = places.extra_place(rows[sender], i)
      proof if place < slots.size { sent.sends_a_burst(slots, counts, sender, place) }
      slots[place] +%= burst_of(sender)
      spec counts = counts.with_item_at(sender, i + 1)
    }
  }

  proof sent.ends_on_air(slots, counts, sent.bursts_of(rows.size))
}
