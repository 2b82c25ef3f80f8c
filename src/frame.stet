// One frame on the air. It keeps no list of who sent in it, only the sum in each slot.
import ./channel { Slot, Tag, max_bursts }
import ./scatter { Scatter, SlotNumber }
import ./tangle { except, is_distinct, senders_in, sends_in }

// A wider frame wouldn't fit on a line, so `watch` tells it without pictures.
pub const max_drawn_slots = 40

// Only proofs can read `senders`. It isn't in the built program.
pub data Frame {
  scatter: Scatter,
  slots: List<Slot>,
  senders: ProofOnly<List<Tag>> = proof_only([]),
}

// Each slot is the sum of the bursts that these tags put in it.
pub spec fn are_sums(slots: [Slot], scatter: Scatter, tags: [Tag]) -> Bool {
  slots.size == scatter.slot_count
    and every number in 0..slots.size { slots[number] == sum_in(scatter, tags, number) }
}

pub spec fn sum_in(scatter: Scatter, tags: [Tag], number: Int) -> Slot {
  channel.slot_of(senders_in(scatter, tags, number))
}

// Returns the frame in which all of these tags transmit at once.
pub fn Frame.new(take scatter: Scatter, tags: [Tag]) -> Frame {
  require tags.size <= max_bursts

  // A thin stream is mostly silent frames, so their slots may only be built for a picture.
  proved require tags.size > 0 or scatter.slot_count <= max_drawn_slots

  claim result.scatter == scatter and result.senders == tags
  claim are_sums(result.slots, scatter, tags)

  var slots = List.filled(scatter.slot_count, Slot.silent()), places = List<SlotNumber>()
  for i, tag in tags {
    invariant are_sums(slots, scatter, tags[..i])

    scatter.place(tag, edit places)
    spec before = slots
    for done, place in places {
      invariant every number in 0..slots.size {
        slots[number]
          == if places[..done].has(u32(number)) { before[number].plus(tag) } else { before[number] }
      }

      slots[place] = slots[place].plus(tag)
    }
  }

  Frame { scatter, slots, senders: proof_only(tags) }
}

proof fn sending_adds_a_burst(scatter: Scatter, tags: [Tag], tag: Tag, number: Int) {
  spec before = sum_in(scatter, tags, number)
  claim sum_in(scatter, tags + [tag], number)
    == if sends_in(scatter, tag, number) { before.plus(tag) } else { before }
}

pub proof fn cancelling_takes_a_tag_off_the_air(
  scatter: Scatter,
  tags: [Tag],
  tag: Tag,
  number: Int,
) {
  require is_distinct(tags), tags.has(tag)
  decreases tags.size

  spec before = sum_in(scatter, tags, number)
  claim sum_in(scatter, except(tags, tag), number)
    == if sends_in(scatter, tag, number) { before.minus(tag) } else { before }

  earlier = tags[..tags.size - 1]
  last = tags[tags.size - 1]
  sending_adds_a_burst(scatter, earlier, last, number)
  if last == tag {
    prove except(tags, tag) == earlier
  } else {
    cancelling_takes_a_tag_off_the_air(scatter, earlier, tag, number)
    sending_adds_a_burst(scatter, except(earlier, tag), last, number)
  }
}
