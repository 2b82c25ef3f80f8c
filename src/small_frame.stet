// A frame and its receiver, made fast for the sizes that fit a PlaceTable. It hears the same tags
// as Frame and receiver.read_frame do, though not in the same order.
//
// A burst is a carrier plus the sender's number, and a slot is the sum of its bursts, less one
// carrier. So a slot is lone just when it's below the carrier, and it's then the sender's number.
import ./channel { Tag }
import ./crowd { Crowd }
import ./place_table { PlaceTable, max_senders, max_width, spare_slot_count }

const carrier: u32 = max_senders
const silence: u32 = 0 -% carrier

// This has a slot for every 16-bit place, so that none needs a guard.
type Slots = [u32; 1 << 16]

// The lists are kept from one frame to the next, to save allocating them.
pub type SmallFrame {
  slots: Box<Slots>,
  bursts: List<u16> = [],  // A sender's burst is 0 once it has been cancelled.
  queue: List<u16> = [],
  missed: List<Tag> = [],
}

pub fn SmallFrame.new() -> SmallFrame { SmallFrame { slots: Box.of([u32(0); 1 << 16]) } }

// Runs a frame for each of the crowd's flocks, and leaves each flock with the sheep that it missed.
//
// Only the largest flock really sends. Any sheep that's heard there would be heard in a smaller
// flock too, so once the receiver is stuck, the sheep that the next flock lacks are taken off the
// air, and the receiver carries on with whatever that uncovers.
pub fn SmallFrame.run(edit self, places: PlaceTable, edit crowd: Crowd) {
  require crowd.tags.size == places.rows().size

  @bursts.clear()
  for sender in 0..places.rows().size { @bursts.push(u16(carrier + sender)) }

  // A slot becomes lone at most once and a sender leaves at most once. There's also room for a
  // row's writes after the last of them.
  @queue.grow_to(places.slot_count + places.rows().size + max_width, 0)

  cancelled = match places.width {
    1 => @run_with_width(places, 1, edit crowd.sizes)
    2 => @run_with_width(places, 2, edit crowd.sizes)
    3 => @run_with_width(places, 3, edit crowd.sizes)
    else => @run_with_width(places, 4, edit crowd.sizes)
  }

  // The longer that a sender stayed on the air, the smaller the flocks that missed it.
  heard_in_largest = crowd.tags.size - crowd.sizes[crowd.sizes.size - 1]
  @missed.clear()
  for sender, burst in @bursts {
    if burst != 0 { @missed.push(crowd.tags[sender]) }
  }

  for sender in reverse @queue[heard_in_largest..cancelled] { @missed.push(crowd.tags[sender]) }
  swap(edit crowd.tags, edit @missed)
}

// Replaces each flock's size with the number that it missed. Returns how many senders were
// cancelled, and leaves those in order at the front of the queue.
inline fn SmallFrame.run_with_width(
  edit self,
  places: PlaceTable,
  width: Int,
  edit sizes: [Size],
) -> Int {
  send(edit @slots, places, width)

  var end = queue_lone(@slots[..places.slot_count], edit @queue)
  var cancelled = 0, present = @bursts.size
  for edit size in reverse sizes {
    if cancelled < @bursts.size {
      for sender in size..present {
        @queue[end] = u16(sender)
        end += Int(@bursts[sender] != 0)
      }

      cancelled = cancel(edit @slots, places, width, edit @bursts, edit @queue, cancelled, end)
      (present, end) = (size, cancelled)
    }

    size = @bursts.size - cancelled
  }

  cancelled
}

inline fn send(edit slots: Slots, places: PlaceTable, width: Int) {
  slots[..places.slot_count].fill(silence)

  // The spare slots start with a collision that nothing cancels.
  slots[places.slot_count..places.slot_count + spare_slot_count].fill(carrier)

  for sender, row in places.rows() {
    for i in 0..width { slots[row[i]] +%= carrier +% u32.wrap(sender) }
  }

  for sender in places.long_senders() {
    places.each_extra_place(sender, place => { slots[place] +%= carrier + sender })
  }
}

// Whether a slot is lone can't be predicted, so this always writes and doesn't branch.
inline fn push_if_below(edit queue: [u16], edit end: Int, slot: u32, limit: u32) {
  queue[end] = u16.wrap(slot)
  end += Int(slot < limit)
}

// Queues the senders that are alone in a slot, and returns the queue's size.
fn queue_lone(slots: [u32], edit queue: [u16]) -> Int {
  var end = 0
  for slot in slots { push_if_below(edit queue, edit end, slot, carrier) }
  end
}

// Cancels the senders in `queue[start..queued]`, and any that this uncovers. Lists each of those
// once, from `start` on, and returns where that list ends.
inline fn cancel(
  edit slots: Slots,
  places: PlaceTable,
  width: Int,
  edit bursts: [u16],
  edit queue: [u16],
  start: Int,
  queued: Int,
) -> Int {
  var cancelled = start, at = start, end = queued
  while at < end {
    sender = queue[at]
    at += 1
    if sender >= bursts.size { panic("the receiver reported a sheep that's absent") }

    // A sender may be heard in two slots. The second time, nothing is subtracted or queued.
    burst = u32(replace(edit bursts[sender], 0))
    limit = burst & carrier
    queue[cancelled] = sender
    cancelled += Int(burst != 0)
    for i in 0..width {
      edit slot = slots[places.rows()[sender][i]]
      slot -%= burst
      push_if_below(edit queue, edit end, slot, limit)
    }

    if places.is_long(sender) {
      places.each_extra_place(sender, place => {
        slots[place] -%= burst
        push_if_below(edit queue, edit end, slots[place], limit)
      })
    }
  }

  cancelled
}
