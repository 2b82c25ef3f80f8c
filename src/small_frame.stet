// A frame and its receiver, made fast for the sizes that fit a PlaceTable. It hears the same tags
// as Frame and receiver.read_frame do, though not in the same order.
//
// A burst is a carrier plus the sender's number, and a slot is the sum of its bursts, less one
// carrier. So a slot is lone just when it's below the carrier, and it's then the sender's number.
import ./channel { Tag }
import ./place_table { PlaceTable, max_senders, max_width, spare_slot_count }

const carrier: u32 = max_senders
const silence: u32 = 0 -% carrier

// This has a slot for every 16-bit place, so that none needs a guard.
type Slots = [u32; 1 << 16]

// The lists are kept from one frame to the next, to save allocating them.
pub type SmallFrame {
  slots: Box<Slots>,
  bursts: List<u16> = [],  // A sender's burst is 0 once it has been cancelled.
  // These are senders that have been heard, and are waiting to be cancelled.
  queue: List<u16> = [],
}

pub fn SmallFrame.new() -> SmallFrame { SmallFrame { slots: Box.of([u32(0); 1 << 16]) } }

// Has all the tags in the table send, and reads the frame. Removes those that were heard.
pub fn SmallFrame.run(edit self, places: PlaceTable, edit tags: List<Tag>) {
  require tags.size == places.rows.size

  match places.width {
    1 => @run_with_width(places, 1)
    2 => @run_with_width(places, 2)
    3 => @run_with_width(places, 3)
    else => @run_with_width(places, 4)
  }

  var kept = 0
  for sender, burst in @bursts {
    tags[kept] = tags[sender]
    kept += Int(burst != 0)
  }

  tags.truncate(kept)
}

inline fn SmallFrame.run_with_width(edit self, places: PlaceTable, width: Int) {
  @bursts.clear()
  for sender in 0..places.rows.size { @bursts.push(u16(carrier + sender)) }

  // A slot becomes lone at most once, and there's room for a row's writes after the last.
  @queue.grow_to(places.slot_count + max_width, 0)

  send(edit @slots, places, width)
  queued = queue_lone(@slots[..places.slot_count], edit @queue)
  cancel(edit @slots, places, width, edit @bursts, edit @queue, queued)
}

inline fn send(edit slots: Slots, places: PlaceTable, width: Int) {
  slots[..places.slot_count].fill(silence)

  // The spare slots start with a collision that nothing cancels.
  slots[places.slot_count..places.slot_count + spare_slot_count].fill(carrier)

  for sender, row in places.rows {
    for i in 0..width { slots[row[i]] +%= carrier +% u32.wrap(sender) }
  }

  for sender in places.long_senders {
    places.each_extra_place(sender, place => { slots[place] +%= carrier + sender })
  }
}

// Whether a slot is lone can't be predicted, so this always writes and doesn't branch.
inline fn push_if_below(edit queue: [u16], edit end: Int, slot: u32, limit: u32) {
  queue[end] = u16.wrap(slot)
  end += Int(slot < limit)
}

// Queues the senders that are alone in a slot, and returns the queue's size.
fn queue_lone(slots: [u32], edit queue: [u16]) -> Int {
  var end = 0
  for slot in slots { push_if_below(edit queue, edit end, slot, carrier) }
  end
}

// Cancels the queued senders, and any that this uncovers.
inline fn cancel(
  edit slots: Slots,
  places: PlaceTable,
  width: Int,
  edit bursts: [u16],
  edit queue: [u16],
  queued: Int,
) {
  var at = 0, end = queued
  while at < end {
    sender = queue[at]
    at += 1
    if sender >= bursts.size { panic("the receiver reported a sheep that's absent") }

    // A sender may be heard in two slots. The second time, nothing is subtracted or queued.
    burst = u32(replace(edit bursts[sender], 0))
    limit = burst & carrier
    for i in 0..width {
      edit slot = slots[places.rows[sender][i]]
      slot -%= burst
      push_if_below(edit queue, edit end, slot, limit)
    }

    if places.copies[sender] > width {
      places.each_extra_place(sender, place => {
        slots[place] -%= burst
        push_if_below(edit queue, edit end, slots[place], limit)
      })
    }
  }
}
