// The slots in which each of a frame's senders puts its copies. A frame needs a sender's places
// once to add its bursts and again to cancel them, so a small one works them out beforehand.
//
// Senders are numbered by their position in the list of tags.
import ./draws { Draws, Lanes, lane_count }
import ./scheme { Scheme }

// These keep a place and a burst within 16 bits. Larger frames are run without a table.
pub const max_senders = 1 << 15
pub const max_slots = (1 << 16) - spare_slot_count
pub const max_copies = 16

// A sender with fewer copies than a row has places fills the rest with slots beyond the frame's
// end, where nobody listens. There are many of those so that one write seldom waits for another.
pub const spare_slot_count = 256

pub const max_width = 4
pub type Width = Int where 1 <= it <= max_width
pub type Row = [u16; max_width]

pub fn fits(scheme: Scheme, slot_count: Int, sender_count: Int) -> Bool {
  scheme.most_copies() <= max_copies and slot_count <= max_slots and sender_count <= max_senders
}

// Every sender has a row with `width` places, so that a loop over them needs no branch. The few
// that send more copies are the long senders, and the rest of their places are kept apart.
//
// The lists are kept from one frame to the next, so only their first items are in use.
pub type PlaceTable {
  pub readonly slot_count: Size = 0,
  pub readonly width: Width = 1,
  sender_count: Size = 0,
  all_rows: List<Row> = [],
  copies: List<Lanes> = [],
  long: LongSenders,
}

type LongSenders {
  count: Size = 0,
  senders: List<u16> = [],
  numbers: List<u16> = [],  // This is each sender's position in `senders`, if it's there.
  draws: Draws,
  copies: List<Lanes> = [],
  places: List<Block> = [],
}

// A block of senders' places for their first copy, for their second, and so on.
type Block = [Lanes; max_copies]

pub fn PlaceTable.new() -> PlaceTable { PlaceTable { long: LongSenders { draws: Draws.new() } } }

pub inline fn PlaceTable.rows(self) -> [Row] { @all_rows[..@sender_count] }

pub inline fn PlaceTable.long_senders(self) -> [u16] { @long.senders[..@long.count] }

pub inline fn PlaceTable.is_long(self, sender: u16) -> Bool {
  @copies[sender / lane_count][sender % lane_count] > @width
}

// Visits the places of a long sender that didn't fit in its row.
pub inline fn PlaceTable.each_extra_place(self, sender: u16, visit: fn(u16)) {
  number = @long.numbers[sender]
  (block, lane) = (number / lane_count, number % lane_count)
  for i in @width..Int(@long.copies[block][lane]) { visit(@long.places[block][i][lane]) }
}

pub fn PlaceTable.fill(edit self, scheme: Scheme, slot_count: Size, edit draws: Draws) {
  require fits(scheme, slot_count, draws.sender_count)

  @slot_count = slot_count
  @width = min(scheme.usual_copies(), max_width)
  @sender_count = draws.sender_count

  blocks = draws.states.size
  @copies.grow_to(blocks, [0; lane_count])
  @all_rows.grow_to(blocks * lane_count, [0; max_width])
  scheme.choose_each(draws.states, edit @copies[..blocks])
  draws.prepare(@width)
  @fill_rows(draws)

  @long.count = 0
  if scheme.most_copies() > @width {
    @long.find(@copies[..blocks], @sender_count, @width)
    @long.fill(scheme, u16(slot_count), draws)
  }
}

simd fn PlaceTable.fill_rows(edit self, draws: Draws) {
  slot_count = u16(@slot_count)
  var places: Block = [[0; lane_count]; max_copies]
  for block in 0..draws.states.size {
    copies = @copies[block]
    place_block(draws, block, copies, slot_count, @width, edit places)

    first_spare = slot_count + u16(block * lane_count % spare_slot_count)
    edit rows = @all_rows[block * lane_count..(block + 1) * lane_count]
    for k in 0..lane_count {
      for i in 0..max_width {
        rows[k][i] = if copies[k] > i { places[i][k] } else { first_spare +% u16(k) }
      }
    }
  }
}

fn LongSenders.find(edit self, copies: [Lanes], sender_count: Size, width: Width) {
  @senders.grow_to(sender_count, 0)
  @numbers.grow_to(sender_count, 0)

  var count = 0
  for sender in 0..sender_count {
    @senders[count] = u16(sender)
    count += Int(copies[sender / lane_count][sender % lane_count] > width)
  }

  @count = count
  for number, sender in @senders[..count] { @numbers[sender] = u16(number) }
}

simd fn LongSenders.fill(edit self, scheme: Scheme, slot_count: u16, all_draws: Draws) {
  most = scheme.most_copies()
  @draws.start_on(all_draws, @senders[..@count])
  @draws.prepare(most)

  blocks = @draws.states.size
  @copies.grow_to(blocks, [0; lane_count])
  @places.grow_to(blocks, [[0; lane_count]; max_copies])
  scheme.choose_each(@draws.states, edit @copies[..blocks])
  for block in 0..blocks {
    place_block(@draws, block, @copies[block], slot_count, most, edit @places[block])
  }
}

// This is Scatter.place, for the first `count` copies of a block of senders. Beyond a sender's last
// copy, its lane holds nonsense, and the arithmetic may wrap.
inline fn place_block(
  draws: Draws,
  block: Int,
  copies: Lanes,
  slot_count: u16,
  count: Int,
  edit places: Block,
) {
  var bounds = [u16(0); lane_count]
  for k in 0..lane_count { bounds[k] = slot_count -% copies[k] }

  for i in 0..count {
    highest = bounds
    for k in 0..lane_count { bounds[k] +%= 1 }
    var drawn = draws.below(block, i, bounds)
    for earlier in places[..i] {
      for k in 0..lane_count {
        drawn[k] = if drawn[k] == earlier[k] { highest[k] } else { drawn[k] }
      }
    }

    places[i] = drawn
  }
}
