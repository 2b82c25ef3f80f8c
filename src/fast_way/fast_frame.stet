// A frame and its receiver, made fast for the sizes that fit a PlaceTable. It hears the same tags
// as Frame and receiver.read_frame do, though not in the same order.
part fast_frame/send, fast_frame/single, fast_frame/repeated, proofs/fast_frame

import masks
import ../channel { Tag }
import ../tangle { are_same_sheep }
import ./crowd { Crowd, Offset, are_nested }
import ./fast_channel { Sender, burst_of, carrier, silence }
import ./place_table { PlaceRow, PlaceTable, max_senders, max_width, spare_slot_count }
import ./sending { Sending }

// A flag that the inner loops depend on is a type parameter, so that they're built once for each of
// its values. Such a parameter has to be a number, and is one of these.
const no = 0
const yes = 1

// The lists are kept from one frame to the next, to save allocating them.
pub type FastFrame {
  slots: List<u32> = [],
  bursts: List<u16> = [],  // A sender's burst is 0 once it has been cancelled.
  queue: List<u16> = [],
  missed: List<Offset> = [],
}

pub fn FastFrame.new() -> FastFrame { FastFrame {} }

// Runs a frame for each of the crowd's flocks, and leaves each flock with the sheep that it missed.
//
// Only the largest flock really sends. Any sheep that's heard there would be heard in a smaller
// flock too, so once the receiver is stuck, the sheep that the next flock lacks are taken off the
// air, and the receiver carries on with whatever that uncovers.
pub fn FastFrame.run(edit self, places: PlaceTable, edit crowd: Crowd, sent: ProofOnly<Sending>) {
  require crowd.offsets.size == places.rows().size
  proved require crowd.is_sound() and sent.tags == crowd.tags() and sent.is_in_table(places)
  claim crowd.is_sound() and crowd.sizes.size == (old crowd).sizes.size
  claim every i, size in (old crowd).sizes { are_same_sheep(crowd.flock(i), sent.missed_in(size)) }

  // A retry needs to know who was missed, so this keeps the order in which they left.
  @run_flocks<yes>(places, edit crowd.sizes, sent)

  // The longer that a sender stayed on the air, the smaller the flocks that missed it.
  offsets = crowd.offsets
  missed_count = crowd.sizes[crowd.sizes.size - 1]
  @missed.truncate(missed_count)
  @missed.grow_to(missed_count, 0)
  order = @queue[offsets.size - missed_count..offsets.size]
  for i, edit offset in @missed { offset = offsets[order[order.size - 1 - i]] }

  swap(edit crowd.offsets, edit @missed)
  proof the_last_to_leave_are_carried(sent, old crowd, crowd, @queue[..sent.tags.size])
}

// The same, when no frame will follow. It only replaces each flock's size with the number missed.
pub fn FastFrame.run_last(
  edit self,
  places: PlaceTable,
  edit sizes: [Size],
  sent: ProofOnly<Sending>,
) {
  proved require sent.is_in_table(places) and are_nested(sizes, sent.tags.size)
  claim every i, size in old sizes { sizes[i] == sent.missed_in(size).size }

  @run_flocks<no>(places, edit sizes, sent)
}

// With `keeps_order`, the queue ends up with all the senders, in the order they left the air.
fn FastFrame.run_flocks<keeps_order>(
  edit self,
  places: PlaceTable,
  edit sizes: [Size],
  sent: ProofOnly<Sending>,
) {
  proved require sent.is_in_table(places) and are_nested(sizes, sent.tags.size)
  claim are_counted(sent, old sizes, sizes, 0)
  claim if keeps_order == yes {
    sent.tags.size <= @queue.size and is_leaving_order(sent, old sizes, @queue[..sent.tags.size])
  }

  rows = places.rows()

  // A slot becomes lone at most once and a sender leaves at most once. There's also room for a
  // row's writes after the last of them.
  @queue.grow_to(places.slot_count + rows.size + max_width, 0)
  @bursts.grow_to(rows.size, 0)
  @slots.grow_to(places.row_bound(), 0)

  edit slots = @slots[..]
  edit queue = @queue[..]

  check_inside(rows, u16(slots.size - 1))
  send_all(edit slots, places, rows, sent)
  prove every slot in places.slot_count..places.slot_count + spare_slot_count {
    slots[slot] >= carrier
  } by {
    sent.a_slot_names_its_lone_sender(slots, sent.bursts_of(rows.size), slot)
  }

  queued = queue_lone(slots, places.slot_count, edit queue)
  if places.most_copies == 1 {
    proof single_copies_are_lone_once(sent, slots)
    read_single(edit slots, rows, edit queue, queued, edit sizes, keeps_order == yes, sent)
  } else {
    read_repeated<keeps_order>(
      edit slots,
      places,
      rows,
      edit @bursts[..rows.size],
      edit queue,
      queued,
      edit sizes,
      sent,
    )
  }
}

// Whether a sender is wanted can't be predicted, so this always writes and doesn't branch. One that
// isn't wanted may be any number, and is overwritten later.
inline fn push_if(edit queue: [u16], edit end: Size, sender: u32, is_wanted: Bool) {
  queue[end] = u16.wrap(sender)
  end += Int(is_wanted)
}

// Queues the senders that are alone in a slot, and returns the queue's size.
simd fn queue_lone(slots: [u32], slot_count: Size, edit queue: [u16]) -> Size {
  require slot_count + spare_slot_count <= slots.size
  proved require every slot in slot_count..slot_count + spare_slot_count { slots[slot] >= carrier }
  spec are_different = no_sender_is_lone_twice(slots, slot_count)
  claim has_the_lone(queue, result, slots, slot_count)
  claim if are_different { queue[..result].all_distinct(sender => sender) }

  // This reads on into the spare slots, which are never lone.
  var end: Size = 0
  for at in 0..slot_count by 64 {
    // The lone slots of the earlier blocks are all queued.
    invariant has_the_lone(queue, end, slots, min(at, slot_count))

    var lone = masks.bitmask_x64(k => slots[at + k] < carrier)
    spec var done = 0
    while lone != 0 {
      invariant 0 <= done <= 64
        and at + done <= slot_count
        and has_the_lone(queue, end, slots, at + done)

      invariant every k in 0..64 { has_bit(lone, k) == (k >= done and slots[at + k] < carrier) }

      k = masks.first_set_bit(lone)
      prove done <= k < 64 and slots[at + k] < carrier and at + k < slot_count

      spec before = queue
      queue[end] = u16(slots[at + k])
      end += 1
      lone = masks.clear_first_set_bit(lone)
      spec done = k + 1
      prove every sender in 0..carrier {
        if is_queued(before, 0, end - 1, sender) { is_queued(queue, 0, end, sender) }
      }
    }
  }

  end
}
