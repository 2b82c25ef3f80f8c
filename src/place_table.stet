// The slots in which each of a frame's senders puts its copies. A frame needs a sender's places
// once to add its bursts and again to cancel them, so a small one works them out beforehand.
//
// Senders are numbered by their position in the crowd.
import ./crowd
import ./draws { Draws, Lanes, lane_count }
import ./scheme { Scheme }

// These keep a place and a burst within 16 bits. Larger frames are run without a table.
pub const max_senders = crowd.max_size
pub const max_slots = (1 << 16) - spare_slot_count
pub const max_copies = 16

// A sender with fewer copies than a row has places fills the rest with slots beyond the frame's
// end, where nobody listens. There are many of those so that one write seldom waits for another.
pub const spare_slot_count = 256

pub const max_width = 4
pub type Width = Int where 1 <= it <= max_width
pub type Row = [u16; max_width]

pub fn fits(scheme: Scheme, slot_count: Int, sender_count: Int) -> Bool {
  scheme.most_copies() <= max_copies and slot_count <= max_slots and sender_count <= max_senders
}

// Every sender has a row with `width` places, so that a loop over them needs no branch. The few
// that send more copies are the long senders, and the rest of their places are kept apart. If a
// scheme has any, each row's last item is 0 or one more than the sender's position among them.
//
// The lists are kept from one frame to the next, so only their first items are in use.
pub type PlaceTable {
  pub readonly slot_count: Size = 0,
  pub readonly width: Width = 1,
  pub readonly most_copies: CopyCount = 1,
  sender_count: SenderCount = 0,
  all_rows: List<Row> = [],
  copies: List<Lanes> = [],
  long_count: Size = 0,
  all_long_senders: List<u16> = [],
  long_draws: Draws,
  long_places: List<Block> = [],
}

type SenderCount = Int where 0 <= it <= max_senders
type CopyCount = Int where 1 <= it <= max_copies

// A block of senders' places for their first copy, for their second, and so on.
type Block = [Lanes; max_copies]

pub fn PlaceTable.new() -> PlaceTable { PlaceTable { long_draws: Draws.with_room(0, 0) } }

pub inline fn PlaceTable.rows(self) -> [Row] { @all_rows[..@sender_count] }

pub inline fn PlaceTable.long_senders(self) -> [u16] { @all_long_senders[..@long_count] }

// Every number in a row is below this.
pub inline fn PlaceTable.row_bound(self) -> Size {
  max(@slot_count + spare_slot_count, @long_count + 1)
}

pub inline fn PlaceTable.has_long_senders(self) -> Bool { @most_copies > @width }

// Only ask this if the table has long senders.
pub inline fn is_long(row: Row) -> Bool { row[max_width - 1] != 0 }

// Visits the places of a long sender that didn't fit in its row.
pub inline fn PlaceTable.each_extra_place(self, row: Row, visit: fn(u16)) {
  position = row[max_width - 1] - 1
  block = @long_places[position / lane_count]
  for i in @width..@most_copies { visit(block[i][position % lane_count]) }
}

pub fn PlaceTable.fill(edit self, scheme: Scheme, slot_count: Size, edit draws: Draws) {
  require slot_count <= max_slots, draws.sender_count <= max_senders

  @slot_count = slot_count
  @sender_count = draws.sender_count
  @most_copies = scheme.most_copies()
  @width = width_for(scheme)
  @long_count = 0

  draws.prepare(@width)
  @choose_copies(scheme, draws)
  match @width {
    1 => @fill_rows<1>(draws)
    2 => @fill_rows<2>(draws)
    3 => @fill_rows<3>(draws)
    else => @fill_rows<4>(draws)
  }

  if @has_long_senders() {
    @find_long_senders()
    @long_draws.start_on(draws, @all_long_senders[..@long_count])
    @long_draws.prepare(@most_copies)
    @choose_copies(scheme, @long_draws)
    @fill_long_places()
  }
}

fn PlaceTable.choose_copies(edit self, scheme: Scheme, draws: Draws) {
  @copies.grow_to(draws.states.size, [0; lane_count])
  scheme.choose_each(draws.states, edit @copies[..draws.states.size])
}

simd fn PlaceTable.fill_rows<width>(edit self, draws: Draws) {
  @all_rows.grow_to(draws.states.size * lane_count, [0; max_width])

  slot_count = u16(@slot_count)
  for block, copies in @copies[..draws.states.size] {
    var places = [[u16(0); lane_count]; max_width]
    place_block(draws, block, copies, slot_count, width, edit places)
    edit rows = @all_rows[block * lane_count..(block + 1) * lane_count]
    for k in 0..lane_count {
      for i in 0..max_width { rows[k][i] = places[i][k] }
    }
  }
}

fn PlaceTable.find_long_senders(edit self) {
  blocks = (@sender_count + lane_count - 1) / lane_count
  @all_long_senders.grow_to(blocks * lane_count, 0)
  edit senders = @all_long_senders[..blocks * lane_count]

  // This can't be predicted, so it always writes and doesn't branch.
  width = u16(@width)
  var count = 0
  for block, copies in @copies[..blocks] {
    for k in 0..lane_count {
      senders[count] = u16(block * lane_count + k)
      count += Int(copies[k] > width)
    }
  }

  // The last block's padding isn't a sender.
  while count > 0 and senders[count - 1] >= @sender_count { count -= 1 }

  @long_count = count
  for position, sender in senders[..count] { @all_rows[sender][max_width - 1] = u16(position + 1) }
}

simd fn PlaceTable.fill_long_places(edit self) {
  blocks = @long_draws.states.size
  @long_places.grow_to(blocks, [[0; lane_count]; max_copies])
  for block, edit places in @long_places[..blocks] {
    place_block(@long_draws, block, @copies[block], u16(@slot_count), @most_copies, edit places)
  }
}

// This is Scatter.place, for the first `count` copies of a block of senders. Beyond a sender's last
// copy, a spare slot stands in.
inline fn place_block<n>(
  draws: Draws,
  block: Size,
  copies: Lanes,
  slot_count: u16,
  count: CopyCount,
  edit places: [Lanes; n],
) {
  require slot_count <= max_slots

  first_spare = slot_count + u16(block % (spare_slot_count / lane_count) * lane_count)
  for i in 0..count {
    var highest = [u16(0); lane_count], bounds = [u16(0); lane_count]
    for k in 0..lane_count {
      highest[k] = slot_count - copies[k] + u16(i)
      bounds[k] = highest[k] + 1
    }

    var drawn = draws.below(block, i, bounds)
    for earlier in 0..i {
      for k in 0..lane_count {
        drawn[k] = if drawn[k] == places[earlier][k] { highest[k] } else { drawn[k] }
      }
    }

    for k in 0..lane_count {
      drawn[k] = if highest[k] < slot_count { drawn[k] } else { first_spare + u16(k) }
    }

    places[i] = drawn
  }
}

// Rows are wide enough for most senders, but if any are long, their last item is spoken for.
fn width_for(scheme: Scheme) -> Width {
  for width in 1..max_width {
    if scheme.usually_sends_at_most(width) { return width }
  }

  if scheme.most_copies() == max_width { max_width } else { max_width - 1 }
}
