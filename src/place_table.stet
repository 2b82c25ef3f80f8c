// The slots in which each of a frame's senders puts its copies. A frame needs a sender's places
// once to add its bursts and again to cancel them, so a small one works them out beforehand.
//
// Senders are numbered by their position in the list of tags.
import masks
import ./draws { Draws, Lanes, lane_count }
import ./scheme { Scheme }

// These keep a place and a burst within 16 bits. Larger frames are run without a table.
pub const max_senders = 1 << 15
pub const max_slots = (1 << 16) - spare_slot_count
pub const max_copies = 16

// A sender with fewer copies than a row has places fills the rest with slots beyond the frame's
// end, where nobody listens. There are many of those so that one write seldom waits for another.
pub const spare_slot_count = 256

pub const max_width = 4
pub type Width = Int where 1 <= it <= max_width
pub type Row = [u16; max_width]

pub fn fits(scheme: Scheme, slot_count: Int, sender_count: Int) -> Bool {
  scheme.most_copies() <= max_copies and slot_count <= max_slots and sender_count <= max_senders
}

// Every sender has a row with `width` places, so that a loop over them needs no branch. The few
// that send more copies are the long senders, and the rest of their places are kept apart. If a
// scheme has any, each row's last item is 0 or one more than the sender's position among them.
//
// The lists are kept from one frame to the next, so only their first items are in use.
pub type PlaceTable {
  pub readonly slot_count: Size = 0,
  pub readonly width: Width = 1,
  pub readonly most_copies: CopyCount = 1,
  sender_count: Size = 0,
  all_rows: List<Row> = [],
  copies: List<Lanes> = [],
  long_count: Size = 0,
  all_long_senders: List<u16> = [],
  long_draws: Draws,
  long_places: List<Block> = [],
}

type CopyCount = Int where 1 <= it <= max_copies

// A block of senders' places for their first copy, for their second, and so on.
type Block = [Lanes; max_copies]

pub fn PlaceTable.new() -> PlaceTable { PlaceTable { long_draws: Draws.new() } }

pub inline fn PlaceTable.rows(self) -> [Row] { @all_rows[..@sender_count] }

pub inline fn PlaceTable.long_senders(self) -> [u16] { @all_long_senders[..@long_count] }

pub inline fn PlaceTable.has_long_senders(self) -> Bool { @most_copies > @width }

// Only ask this if the table has long senders.
pub inline fn is_long(row: Row) -> Bool { row[max_width - 1] != 0 }

// Visits the places of a long sender that didn't fit in its row.
pub inline fn PlaceTable.each_extra_place(self, row: Row, visit: fn(u16)) {
  position = row[max_width - 1] - 1
  block = @long_places[position / lane_count]
  for i in @width..@most_copies { visit(block[i][position % lane_count]) }
}

pub fn PlaceTable.fill(edit self, scheme: Scheme, slot_count: Size, edit draws: Draws) {
  require slot_count <= max_slots, draws.sender_count <= max_senders

  @slot_count = slot_count
  @sender_count = draws.sender_count
  @most_copies = scheme.most_copies()
  @width = width_for(scheme)
  @long_count = 0

  draws.prepare(@width)
  @choose_copies(scheme, draws)
  @fill_rows(draws)
  if @has_long_senders() {
    @find_long_senders()
    @long_draws.start_on(draws, @all_long_senders[..@long_count])
    @long_draws.prepare(@most_copies)
    @choose_copies(scheme, @long_draws)
    @fill_long_places()
  }
}

fn PlaceTable.choose_copies(edit self, scheme: Scheme, draws: Draws) {
  @copies.grow_to(draws.states.size, [0; lane_count])
  scheme.choose_each(draws.states, edit @copies[..draws.states.size])
}

simd fn PlaceTable.fill_rows(edit self, draws: Draws) {
  @all_rows.grow_to(draws.states.size * lane_count, [0; max_width])

  var places: Block = [[0; lane_count]; max_copies]
  for block in 0..draws.states.size {
    place_block(draws, block, @copies[block], u16(@slot_count), @width, edit places)
    edit rows = @all_rows[block * lane_count..(block + 1) * lane_count]
    for k in 0..lane_count {
      for i in 0..max_width { rows[k][i] = places[i][k] }
    }
  }
}

simd fn PlaceTable.find_long_senders(edit self) {
  @all_long_senders.grow_to(@sender_count, 0)

  width = u16(@width)
  var count = 0
  for block, copies in @copies[..@sender_count.ceil_div(lane_count)] {
    first = block * lane_count
    var lanes = u64(masks.bitmask_x32(k => copies[k] > width))
    lanes &= (1 << min(@sender_count - first, lane_count)) - 1
    while lanes != 0 {
      sender = first + masks.first_set_bit(lanes)
      lanes = masks.clear_first_set_bit(lanes)
      @all_long_senders[count] = u16(sender)
      count += 1
      @all_rows[sender][max_width - 1] = u16(count)
    }
  }

  @long_count = count
}

simd fn PlaceTable.fill_long_places(edit self) {
  blocks = @long_draws.states.size
  @long_places.grow_to(blocks, [[0; lane_count]; max_copies])
  for block, edit places in @long_places[..blocks] {
    place_block(@long_draws, block, @copies[block], u16(@slot_count), @most_copies, edit places)
  }
}

// This is Scatter.place, for the first `count` copies of a block of senders. Beyond a sender's last
// copy, a spare slot stands in.
inline fn place_block(
  draws: Draws,
  block: Int,
  copies: Lanes,
  slot_count: u16,
  count: CopyCount,
  edit places: Block,
) {
  first_spare = slot_count + u16(block * lane_count % spare_slot_count)
  var bounds = [u16(0); lane_count]
  for k in 0..lane_count { bounds[k] = slot_count -% copies[k] }

  for i in 0..count {
    highest = bounds
    for k in 0..lane_count { bounds[k] +%= 1 }
    var drawn = draws.below(block, i, bounds)
    for earlier in places[..i] {
      for k in 0..lane_count {
        drawn[k] = if drawn[k] == earlier[k] { highest[k] } else { drawn[k] }
      }
    }

    for k in 0..lane_count {
      places[i][k] = if highest[k] < slot_count { drawn[k] } else { first_spare +% u16(k) }
    }
  }
}

fn width_for(scheme: Scheme) -> Width {
  usual = scheme.usual_copies()
  if usual == scheme.most_copies() and usual <= max_width {
    usual
  } else {
    min(usual, max_width - 1)
  }
}
