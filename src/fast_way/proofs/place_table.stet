// Why the table's places are those that Scatter.place gives.
part of place_table

proof fn the_next_place(first: u64, copies: Int, slot_count: Int, spare: Int, i: Int) {
  require 0 <= copies <= slot_count <= max_slots, 0 <= i < max_copies

  spec highest = slot_count - copies + i
  spec drawn = scatter.draw(first, i).mul_high(u64(highest + 1))
  spec is_taken = any done in 0..i {
    place_or_spare(first, copies, slot_count, spare, done) == drawn
  }

  claim place_or_spare(first, copies, slot_count, spare, i)
    == if i >= copies { spare } else if is_taken { highest } else { Int(drawn) }

  unfold place_or_spare(first, copies, slot_count, spare, i)
  if i < copies {
    prove every done in 0..i {
      place_or_spare(first, copies, slot_count, spare, done)
        == scatter.sample(first, slot_count - copies, i)[done]
    } by {
      scatter.a_sample_only_grows(first, slot_count - copies, i, done)
    }
  }
}

// A table that's filled from some tags' draws has their places.
pub proof fn a_filled_table_lists_its_tags(
  places: PlaceTable,
  draws: Draws,
  frame: Scatter,
  tags: [Tag],
) {
  require frame.slot_count <= max_slots, are_draws_of(draws, frame, tags)
  require places.is_filled(frame.scheme, frame.slot_count, draws)
  claim places.lists(frame, tags)

  prove every sender in 0..tags.size {
    is_entry_for(places.entry(sender), frame, tags[sender], sender)
  } by {
    an_entry_has_the_plain_places(places.entry(sender), frame, tags[sender], sender)
  }
}

proof fn an_entry_has_the_plain_places(entry: [Int], frame: Scatter, tag: Tag, sender: Int) {
  require frame.slot_count <= max_slots
  require frame.scheme.copies_for(frame.first_state_of(tag)) <= entry.size <= max_copies
  require every i in 0..entry.size {
    entry[i] == chosen_place(frame.scheme, frame.slot_count, frame.first_state_of(tag), sender, i)
  }

  claim is_entry_for(entry, frame, tag, sender)

  first = frame.first_state_of(tag)
  copies = frame.scheme.copies_for(first)
  spare = frame.slot_count + sender % spare_slot_count
  prove every i in 0..entry.size {
    entry[i] == if i < copies { Int(frame.places_of(tag)[i]) } else { spare }
  } by {
    if i < copies {
      scatter.a_sample_only_grows(first, frame.slot_count - copies, copies, i)
    }
  }
}

// A sender's place for one copy, or its spare slot if it sends fewer than that.
spec fn place_or_spare(
  first_state: u64,
  copies: Int,
  slot_count: Int,
  spare: Int,
  copy_number: Int,
) -> Int {
  opaque
  if not (0 <= copy_number < copies <= slot_count <= max_slots) { return spare }
  scatter.sample(first_state, slot_count - copies, copy_number + 1)[copy_number]
}

// That, for a sender in the draws that it chose its copies from.
spec fn chosen_place(
  scheme: Scheme,
  slot_count: Int,
  first_state: u64,
  sender: Int,
  copy_number: Int,
) -> Int {
  place_or_spare(
    first_state,
    scheme.copies_for(first_state),
    slot_count,
    slot_count + sender % spare_slot_count,
    copy_number,
  )
}

spec fn are_chosen(copies: [Lanes], scheme: Scheme, draws: Draws) -> Bool {
  copies.size >= draws.states.size and every block in 0..draws.states.size {
    every k in 0..lane_count {
      copies[block][k] == scheme.copies_for(draws.states[block][k])
    }
  }
}

// These are the long senders among the first `limit`, in order.
spec fn are_long(senders: [u16], copies: [Lanes], width: Int, limit: Int) -> Bool {
  limit <= min(copies.size * lane_count, max_senders)
    and (every j in 0..senders.size {
      senders[j] < limit and every i in 0..j { senders[i] < senders[j] }
    })
    and every sender in 0..limit {
      senders.has(u16(sender)) == (copies[sender / lane_count][sender % lane_count] > width)
    }
}
