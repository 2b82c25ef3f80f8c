// A frame and its receiver, made fast for the sizes that fit a PlaceTable. It hears the same tags
// as Frame and receiver.read_frame do, though not in the same order.
//
// A burst is a carrier plus the sender's number, and a slot is the sum of its bursts, less one
// carrier. So a slot is lone just when it's below the carrier, and it's then the sender's number.
import hint
import masks
import ./crowd { Crowd, Offset }
import ./place_table { PlaceTable, Row, max_senders, max_width, spare_slot_count }

const carrier: u32 = max_senders
const silence: u32 = 0 -% carrier

// This has a slot for every 16-bit place, so that none needs a guard.
type Slots = [u32; 1 << 16]

// The lists are kept from one frame to the next, to save allocating them.
pub type SmallFrame {
  slots: Box<Slots>,
  bursts: List<u16> = [],  // A sender's burst is 0 once it has been cancelled.
  queue: List<u16> = [],
  missed: List<Offset> = [],
}

pub fn SmallFrame.new() -> SmallFrame { SmallFrame { slots: Box.of([u32(0); 1 << 16]) } }

// Runs a frame for each of the crowd's flocks, and leaves each flock with the sheep that it missed.
//
// Only the largest flock really sends. Any sheep that's heard there would be heard in a smaller
// flock too, so once the receiver is stuck, the sheep that the next flock lacks are taken off the
// air, and the receiver carries on with whatever that uncovers.
pub fn SmallFrame.run(edit self, places: PlaceTable, edit crowd: Crowd) {
  require crowd.offsets.size == places.rows().size

  @run_flocks<1>(places, edit crowd.sizes)

  // The longer that a sender stayed on the air, the smaller the flocks that missed it.
  offsets = crowd.offsets
  missed_count = crowd.sizes[crowd.sizes.size - 1]
  @missed.truncate(missed_count)
  @missed.grow_to(missed_count, 0)
  order = @queue[offsets.size - missed_count..offsets.size]
  for i, edit offset in @missed { offset = offsets[order[order.size - 1 - i]] }
  swap(edit crowd.offsets, edit @missed)
}

// The same, when no frame will follow. It only replaces each flock's size with the number missed.
pub fn SmallFrame.run_last(edit self, places: PlaceTable, edit sizes: [Size]) {
  @run_flocks<0>(places, edit sizes)
}

// If `keeps_order` is 1, the queue ends up with all the senders, in the order they left the air.
fn SmallFrame.run_flocks<keeps_order>(edit self, places: PlaceTable, edit sizes: [Size]) {
  // A slot becomes lone at most once and a sender leaves at most once. There's also room for a
  // row's writes after the last of them.
  @queue.grow_to(places.slot_count + places.rows().size + max_width, 0)

  @slots[..places.slot_count].fill(silence)

  // The spare slots start with a collision that nothing cancels.
  @slots[places.slot_count..places.slot_count + spare_slot_count].fill(carrier)

  match (places.width, places.has_long_senders()) {
    (1, false) => @run_single(places, edit sizes)
    (1, true) => @run_repeated<1, 1, keeps_order>(places, edit sizes)
    (2, false) => @run_repeated<2, 0, keeps_order>(places, edit sizes)
    (2, true) => @run_repeated<2, 1, keeps_order>(places, edit sizes)
    (3, false) => @run_repeated<3, 0, keeps_order>(places, edit sizes)
    (3, true) => @run_repeated<3, 1, keeps_order>(places, edit sizes)
    else => @run_repeated<4, 0, keeps_order>(places, edit sizes)
  }
}

// With one copy each, a burst that's heard has no others to cancel, so it's left in its slot.
simd fn SmallFrame.run_single(edit self, places: PlaceTable, edit sizes: [Size]) {
  rows = places.rows()
  send<1>(edit @slots, rows)

  var gone = queue_lone(@slots, places.slot_count, edit @queue), present = rows.size
  for edit size in reverse sizes {
    gone = withdraw_single(edit @slots, rows[..present], size, edit @queue, gone)
    (present, size) = (size, rows.size - gone)
  }

  _ = withdraw_single(edit @slots, rows[..present], 0, edit @queue, gone)
}

inline fn withdraw_single(
  edit slots: Slots,
  rows: [Row],
  size: Size,
  edit queue: [u16],
  start: Size,
) -> Size {
  var end: Size = start
  for sender in size..rows.size {
    edit slot = slots[rows[sender][0]]
    slot -%= carrier +% u32.wrap(sender)
    push_if(edit queue, edit end, u32.wrap(sender), slot != silence)
    push_if(edit queue, edit end, slot, slot < carrier)
  }

  end
}

simd fn SmallFrame.run_repeated<width, has_long, keeps_order>(
  edit self,
  places: PlaceTable,
  edit sizes: [Size],
) {
  rows = places.rows()
  @bursts.grow_to(rows.size, 0)
  edit bursts = @bursts[..rows.size]
  for sender, edit burst in bursts { burst = u16.wrap(carrier + sender) }

  send<width>(edit @slots, rows)
  for sender in places.long_senders() {
    places.each_extra_place(rows[sender], place => { @slots[place] +%= carrier + sender })
  }

  var end = queue_lone(@slots, places.slot_count, edit @queue)
  var gone: Size = 0, present = rows.size
  for edit size in reverse sizes {
    if gone < rows.size {
      end = queue_uncancelled(bursts[size..present], edit @queue, end)
      gone = cancel<width, has_long, keeps_order>(
        edit @slots,
        places,
        edit bursts,
        edit @queue,
        gone,
        end,
      )
      (present, end) = (size, gone)
    }

    size = rows.size - gone
  }

  if keeps_order == 1 and gone < rows.size {
    _ = queue_uncancelled(bursts[..present], edit @queue, gone)
  }
}

fn send<width>(edit slots: Slots, rows: [Row]) {
  hint.no_inline()

  for sender, row in rows {
    for i in 0..width { slots[row[i]] +%= carrier +% u32.wrap(sender) }
  }
}

// Whether a sender is wanted can't be predicted, so this always writes and doesn't branch.
inline fn push_if(edit queue: [u16], edit end: Size, sender: u32, is_wanted: Bool) {
  queue[end] = u16.wrap(sender)
  end += Int(is_wanted)
}

// Queues the senders that are alone in a slot, and returns the queue's size.
simd fn queue_lone(slots: Slots, slot_count: Size, edit queue: [u16]) -> Size {
  require slot_count <= place_table.max_slots

  // This reads on into the spare slots, which are never lone.
  var end: Size = 0
  for at in 0..slot_count by 64 {
    var lone = masks.bitmask_x64(k => slots[at + k] < carrier)
    while lone != 0 {
      queue[end] = u16.wrap(slots[at + masks.first_set_bit(lone)])
      end += 1
      lone = masks.clear_first_set_bit(lone)
    }
  }

  end
}

inline fn queue_uncancelled(bursts: [u16], edit queue: [u16], start: Size) -> Size {
  require start + bursts.size <= queue.size

  var end: Size = start
  for burst in bursts {
    push_if(edit queue, edit end, u32(burst) -% carrier, burst != 0)
  }

  end
}

// Cancels the senders in `queue[start..queued]`, and any that this uncovers. Lists each of those
// once, from `start` on, and returns where that list ends.
fn cancel<width, has_long, keeps_order>(
  edit slots: Slots,
  places: PlaceTable,
  edit bursts: [u16],
  edit queue: [u16],
  start: Size,
  queued: Size,
) -> Size {
  require start <= queued <= queue.size

  hint.no_inline()

  rows = places.rows()[..bursts.size]
  var gone: Size = start, at: Size = start, end: Size = queued
  while at < end {
    sender = queue[at]
    at += 1
    if sender >= bursts.size { panic("the receiver reported a sheep that's absent") }

    // A sender may be heard in two slots. The second time, nothing is subtracted or queued.
    burst = u32(replace(edit bursts[sender], 0))
    limit = burst & carrier
    if keeps_order == 1 { queue[gone] = sender }
    gone += Int(burst != 0)

    var remainders = [u32(0); width]
    for i in 0..width {
      edit slot = slots[rows[sender][i]]
      slot -%= burst
      remainders[i] = slot
    }

    if end + width > queue.size { panic("a slot became lone twice") }
    for i in 0..width {
      push_if(edit queue, edit end, remainders[i], remainders[i] < limit)
    }

    if has_long == 1 and place_table.is_long(rows[sender]) {
      places.each_extra_place(rows[sender], place => {
        slots[place] -%= burst
        push_if(edit queue, edit end, slots[place], slots[place] < limit)
      })
    }
  }

  gone
}
