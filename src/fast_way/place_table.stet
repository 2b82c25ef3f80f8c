// The slots in which each of a frame's senders puts its copies. A frame needs a sender's places
// once to add its bursts and again to cancel them, so a fast frame works them out beforehand.
//
// Senders are numbered by their position in the crowd.
part proofs/place_table

import ../channel { Tag }
import ../scatter { Scatter }
import ../scheme { Scheme }
import ./crowd
import ./draws { Draws, Lanes, lane_count }

// These keep a place and a burst within 16 bits. Larger frames are run without a table.
pub const max_senders = crowd.max_size
pub const max_slots = (1 << 16) - spare_slot_count
pub const max_copies = 16

// A sender with fewer copies than a row has places fills the rest with slots beyond the frame's
// end, where nobody listens. There are many of those so that one write seldom waits for another.
pub const spare_slot_count = 256

// A sender always uses the same spare slot, so that none gets enough bursts to overflow.
pub inline fn spare_slot(slot_count: u16, sender: u16) -> u16 {
  slot_count + sender % spare_slot_count
}

pub const max_width = 4
pub type Width = Int where 1 <= it <= max_width
pub type PlaceRow = [u16; max_width]

pub fn fits(scheme: Scheme, slot_count: Int) -> Bool {
  scheme.most_copies() <= max_copies and slot_count <= max_slots
}

// Every sender has a row with `width` places, so that a loop over them needs no branch. The few
// that send more copies are the long senders, and the rest of their places are kept apart. If a
// scheme has any, each row's last item is 0 or one more than the sender's position among them.
//
// The lists are kept from one frame to the next, so only their first items are in use.
pub type PlaceTable {
  pub readonly slot_count: Size = 0,
  pub readonly width: Width = 1,
  pub readonly most_copies: CopyCount = 1,
  sender_count: SenderCount = 0,
  all_rows: List<PlaceRow> = [],
  copies: List<Lanes> = [],
  long_count: Size = 0,
  all_long_senders: List<u16> = [],
  long_draws: Draws,
  long_places: List<Block> = [],
}

type SenderCount = Int where 0 <= it <= max_senders
type CopyCount = Int where 1 <= it <= max_copies

// A block of senders' places for their first copy, for their second, and so on.
type Block = [Lanes; max_copies]

pub fn PlaceTable.new() -> PlaceTable { PlaceTable { long_draws: Draws.with_room(0, 0) } }

pub inline fn PlaceTable.rows(self) -> [PlaceRow] { @all_rows[..@sender_count] }

pub inline fn PlaceTable.long_senders(self) -> [u16] { @all_long_senders[..@long_count] }

// Every number in a row is below this.
pub inline fn PlaceTable.row_bound(self) -> Size {
  max(@slot_count + spare_slot_count, @long_count + 1)
}

pub inline fn PlaceTable.has_long_senders(self) -> Bool { @most_copies > @width }

// Only ask this if the table has long senders.
pub inline fn is_long(row: PlaceRow) -> Bool { row[max_width - 1] != 0 }

// A long sender's place for a copy that didn't fit in its row.
pub inline fn PlaceTable.extra_place(self, row: PlaceRow, copy_number: Int) -> u16 {
  position = row[max_width - 1] - 1
  @long_places[position / lane_count][copy_number][position % lane_count]
}

// The sender has a row, and if that says that it's long, it's among the long senders.
pub spec fn PlaceTable.has_entry(self, sender: Int) -> Bool {
  0 <= sender < @sender_count <= @all_rows.size
    and @long_count <= @all_long_senders.size
    and @long_count <= @long_places.size * lane_count
    and (not @is_long_sender(sender)
      or (@all_rows[sender][max_width - 1] <= @long_count
        and @all_long_senders[@all_rows[sender][max_width - 1] - 1] == sender))
}

pub spec fn PlaceTable.is_long_sender(self, sender: Int) -> Bool {
  0 <= sender < @all_rows.size and @has_long_senders() and is_long(@all_rows[sender])
}

// The slots that the table has for a sender, spare ones included.
pub spec fn PlaceTable.entry(self, sender: Int) -> [u16] {
  opaque

  require @has_entry(sender)
  claim result.size == if @is_long_sender(sender) { @most_copies } else { @width }
  claim every i in 0..result.size {
    result[i] == if i < @width { @all_rows[sender][i] } else { @extra_place_of(sender, i) }
  }

  row = @all_rows[sender]
  if not @is_long_sender(sender) { return row[..@width] }
  row[..@width] + range_list(@width, @most_copies).map(i => @extra_place_of(sender, i))
}

pub spec fn PlaceTable.extra_place_of(self, sender: Int, copy_number: Int) -> u16 {
  require @has_entry(sender), @is_long_sender(sender), 0 <= copy_number < max_copies

  position = Int(@all_rows[sender][max_width - 1]) - 1
  @long_places[position / lane_count][copy_number][position % lane_count]
}

// The entry is the tag's own places, followed by nothing but the sender's spare slot.
pub spec fn is_entry_for(entry: [Int], scatter: Scatter, tag: Tag, sender: Int) -> Bool {
  places = scatter.places_of(tag)
  places.size <= entry.size <= max_copies and every i in 0..entry.size {
    entry[i]
      == if i < places.size {
        Int(places[i])
      } else {
        scatter.slot_count + sender % spare_slot_count
      }
  }
}

// The table has each of these tags' places in this frame.
pub spec fn PlaceTable.lists(self, scatter: Scatter, tags: [Tag]) -> Bool {
  @has_shape_for(scatter, tags.size) and @has_long_senders_once() and every sender in 0..tags.size {
    @has_entry(sender) and is_entry_for(@entry(sender), scatter, tags[sender], sender)
  }
}

pub spec fn PlaceTable.has_shape_for(self, scatter: Scatter, sender_count: Int) -> Bool {
  @slot_count == scatter.slot_count <= max_slots
    and @most_copies == scatter.scheme.most_copies()
    and @sender_count == sender_count <= @all_rows.size
    and @width <= @most_copies
    and (@width < max_width or not @has_long_senders())
}

pub spec fn PlaceTable.has_long_senders_once(self) -> Bool {
  @long_count <= @all_long_senders.size
    and @sender_count <= @all_rows.size
    and every position in 0..@long_count {
      sender = @all_long_senders[position]
      sender < @sender_count
        and @is_long_sender(sender)
        and @all_rows[sender][max_width - 1] == position + 1
    }
}

// These are the draws of these tags in this frame.
pub spec fn are_draws_of(draws: Draws, scatter: Scatter, tags: [Tag]) -> Bool {
  draws.sender_count == tags.size
    and every sender, tag in tags { draws.state_of(sender) == scatter.first_state_of(tag) }
}

pub fn PlaceTable.fill(edit self, scheme: Scheme, slot_count: Size, edit draws: Draws) {
  require slot_count <= max_slots, draws.sender_count <= max_senders
  proved require scheme.most_copies() <= slot_count
  claim draws.sender_count == old draws.sender_count and draws.states == old draws.states
  claim @is_filled(scheme, slot_count, draws)

  @slot_count = slot_count
  @sender_count = draws.sender_count
  @most_copies = scheme.most_copies()
  @width = width_for(scheme)
  @long_count = 0

  draws.prepare(@width)
  choose_copies(edit @copies, scheme, draws)
  match @width {
    1 => fill_rows<1>(edit @all_rows, draws, @copies, u16(slot_count), proof_only(scheme))
    2 => fill_rows<2>(edit @all_rows, draws, @copies, u16(slot_count), proof_only(scheme))
    3 => fill_rows<3>(edit @all_rows, draws, @copies, u16(slot_count), proof_only(scheme))
    else => fill_rows<4>(edit @all_rows, draws, @copies, u16(slot_count), proof_only(scheme))
  }

  if @has_long_senders() {
    @long_count = find_long_senders(edit @all_long_senders, @copies, @sender_count, @width)
    mark_long_senders(edit @all_rows, @all_long_senders[..@long_count])
    @long_draws.start_on(draws, @all_long_senders[..@long_count])
    @long_draws.prepare(@most_copies)
    choose_copies(edit @copies, scheme, @long_draws)
    fill_long_places(
      edit @long_places,
      @long_draws,
      @copies,
      @all_long_senders,
      u16(slot_count),
      @most_copies,
      proof_only(scheme),
    )
  }
}

pub spec fn PlaceTable.is_filled(self, scheme: Scheme, slot_count: Int, draws: Draws) -> Bool {
  @slot_count == slot_count
    and @most_copies == scheme.most_copies()
    and @width <= @most_copies
    and (@width < max_width or not @has_long_senders())
    and @sender_count == draws.sender_count
    and @has_long_senders_once()
    and every sender in 0..@sender_count {
      @has_entry(sender)
        and scheme.copies_for(draws.state_of(sender)) <= @entry(sender).size
        and every i in 0..@entry(sender).size {
          @entry(sender)[i] == chosen_place(scheme, slot_count, draws.state_of(sender), sender, i)
        }
    }
}

fn choose_copies(edit copies: List<Lanes>, scheme: Scheme, draws: Draws) {
  claim are_chosen(copies, scheme, draws)

  copies.grow_to(draws.states.size, [0; lane_count])
  scheme.choose_each(draws.states, edit copies[..draws.states.size])
}

simd fn fill_rows<width>(
  edit rows: List<PlaceRow>,
  draws: Draws,
  copies: [Lanes],
  slot_count: u16,
  scheme: ProofOnly<Scheme>,
) {
  require slot_count <= max_slots
  proved require width <= draws.prepared_copies, draws.sender_count <= max_senders
  proved require scheme.most_copies() <= slot_count <= max_slots, are_chosen(copies, scheme, draws)
  claim rows.size >= draws.sender_count
  claim every sender in 0..draws.sender_count {
    every i in 0..max_width {
      rows[sender][i]
        == if i < width {
          chosen_place(scheme, slot_count, draws.state_of(sender), sender, i)
        } else {
          0
        }
    }
  }

  rows.grow_to(draws.states.size * lane_count, [0; max_width])

  // Width 1 isn't vectorized if this is inside the loop, so time any change.
  var places = [[u16(0); lane_count]; max_width]
  for block, block_copies in copies[..draws.states.size] {
    invariant every i in width..max_width {
      every k in 0..lane_count { places[i][k] == 0 }
    }

    invariant rows.size >= draws.states.size * lane_count
    invariant every sender in 0..min(block * lane_count, draws.sender_count) {
      every i in 0..max_width {
        rows[sender][i]
          == if i < width {
            chosen_place(scheme, slot_count, draws.state_of(sender), sender, i)
          } else {
            0
          }
      }
    }

    var spares = [u16(0); lane_count]
    first_spare = spare_slot(slot_count, u16.wrap(block * lane_count))
    for k in 0..lane_count { spares[k] = first_spare + u16(k) }

    place_block(draws, block, block_copies, slot_count, spares, width, edit places)
    edit block_rows = rows[block * lane_count..(block + 1) * lane_count]
    for k in 0..lane_count {
      for i in 0..max_width { block_rows[k][i] = places[i][k] }
    }
  }
}

// Lists the senders that have more copies than a row has places, and returns how many there are.
fn find_long_senders(
  edit all_senders: List<u16>,
  copies: [Lanes],
  sender_count: SenderCount,
  row_width: Width,
) -> Size {
  proved require copies.size >= draws.block_count(sender_count)
  claim result <= sender_count and all_senders.size >= draws.block_count(sender_count) * lane_count
  claim are_long(all_senders[..result], copies, row_width, sender_count)

  blocks = draws.block_count(sender_count)
  all_senders.grow_to(blocks * lane_count, 0)
  edit senders = all_senders[..blocks * lane_count]

  // This can't be predicted, so it always writes and doesn't branch.
  width = u16(row_width)
  var count = 0
  for block, block_copies in copies[..blocks] {
    for k in 0..lane_count {
      invariant 0 <= count <= block * lane_count + k
        and are_long(senders[..count], copies, width, block * lane_count + k)

      senders[count] = u16(block * lane_count + k)
      count += Int(block_copies[k] > width)
    }
  }

  // The last block's padding isn't a sender.
  spec var limit = blocks * lane_count
  while count > 0 and senders[count - 1] >= sender_count {
    count -= 1
    spec limit = Int(senders[count])
  }

  proof pigeonhole_in_range(senders[..count], sender => Int(sender), 0, sender_count)
  count
}

fn mark_long_senders(edit rows: [PlaceRow], senders: [u16]) {
  proved require senders.all_distinct(sender => sender)
  claim every position, sender in senders {
    sender < rows.size and rows[sender][max_width - 1] == position + 1
  }

  claim every sender in 0..rows.size {
    every i in 0..max_width {
      rows[sender][i] == (old rows)[sender][i]
        or (i == max_width - 1 and any each in senders { each == sender })
    }
  }

  for position, sender in senders { rows[sender][max_width - 1] = u16(position + 1) }
}

simd fn fill_long_places(
  edit long_places: List<Block>,
  draws: Draws,
  copies: [Lanes],
  senders: [u16],
  slot_count: u16,
  most_copies: CopyCount,
  scheme: ProofOnly<Scheme>,
) {
  require senders.size >= draws.states.size * lane_count
  proved require most_copies <= draws.prepared_copies
  proved require scheme.most_copies() <= slot_count <= max_slots, are_chosen(copies, scheme, draws)
  claim long_places.size >= draws.states.size
  claim every position in 0..draws.sender_count {
    every i in 0..most_copies {
      long_places[position / lane_count][i][position % lane_count]
        == chosen_place(scheme, slot_count, draws.state_of(position), senders[position], i)
    }
  }

  long_places.grow_to(draws.states.size, [[0; lane_count]; max_copies])
  for block in 0..draws.states.size {
    invariant every position in 0..min(block * lane_count, draws.sender_count) {
      every i in 0..most_copies {
        long_places[position / lane_count][i][position % lane_count]
          == chosen_place(scheme, slot_count, draws.state_of(position), senders[position], i)
      }
    }

    var spares = [u16(0); lane_count]
    for k in 0..lane_count {
      spares[k] = spare_slot(slot_count, senders[block * lane_count + k])
    }

    place_block(
      draws,
      block,
      copies[block],
      slot_count,
      spares,
      most_copies,
      edit long_places[block],
    )
  }
}

// This is Scatter.place, for the first `count` copies of a block of senders. Beyond a sender's last
// copy, its spare slot stands in.
inline fn place_block<n>(
  draws: Draws,
  block: Size,
  copies: Lanes,
  slot_count: u16,
  spares: Lanes,
  count: CopyCount,
  edit places: [Lanes; n],
) {
  require slot_count <= max_slots
  proved require block < draws.states.size, count <= draws.prepared_copies, count <= n
  proved require every k in 0..lane_count { copies[k] <= slot_count }
  claim every i in 0..count {
    every k in 0..lane_count {
      places[i][k] == place_or_spare(draws.states[block][k], copies[k], slot_count, spares[k], i)
    }
  }

  claim every i in count..n { places[i] == (old places)[i] }

  for i in 0..count {
    invariant every done in 0..i {
      every k in 0..lane_count {
        places[done][k]
          == place_or_spare(draws.states[block][k], copies[k], slot_count, spares[k], done)
      }
    }

    var highest = [u16(0); lane_count], bounds = [u16(0); lane_count]
    for k in 0..lane_count {
      highest[k] = slot_count - copies[k] + u16(i)
      bounds[k] = highest[k] + 1
    }

    var drawn = draws.below(block, i, bounds)
    spec first_drawn = drawn
    for earlier in 0..i {
      invariant every k in 0..lane_count {
        drawn[k]
          == if any done in 0..earlier { places[done][k] == first_drawn[k] } {
            highest[k]
          } else {
            first_drawn[k]
          }
      }

      drawn = replaced(drawn, places[earlier], highest)
    }

    spec unspared = drawn
    for k in 0..lane_count {
      invariant every j in 0..lane_count {
        drawn[j] == if j < k and highest[j] >= slot_count { spares[j] } else { unspared[j] }
      }

      drawn[k] = if highest[k] < slot_count { drawn[k] } else { spares[k] }
    }

    prove every k in 0..lane_count {
      drawn[k] == place_or_spare(draws.states[block][k], copies[k], slot_count, spares[k], i)
    } by {
      the_next_place(draws.states[block][k], copies[k], slot_count, spares[k], i)
    }

    places[i] = drawn
  }
}

inline fn replaced(drawn: Lanes, taken: Lanes, highest: Lanes) -> Lanes {
  claim every k in 0..lane_count {
    result[k] == if drawn[k] == taken[k] { highest[k] } else { drawn[k] }
  }

  var places = [u16(0); lane_count]
  for k in 0..lane_count {
    places[k] = if drawn[k] == taken[k] { highest[k] } else { drawn[k] }
  }

  places
}

// Rows are wide enough for most senders, but if any are long, their last item is spoken for.
fn width_for(scheme: Scheme) -> Width {
  claim result <= scheme.most_copies()
  claim result < max_width or scheme.most_copies() == max_width

  for width in 1..max_width {
    if scheme.usually_sends_at_most(width) { return width }
  }

  if scheme.most_copies() == max_width { max_width } else { max_width - 1 }
}
