// The slots in which each of a frame's senders puts its copies. A frame needs a sender's places
// once to add its bursts and again to cancel them, so a small one works them out beforehand.
//
// Senders are numbered by their position in the list of tags.
import ./channel { Tag }
import ./scatter { Scatter, SlotNumber }
import ./scheme { Scheme }

// These keep a place and a burst within 16 bits. Larger frames are run without a table.
pub const max_senders = 1 << 15
pub const max_slots = (1 << 16) - spare_slot_count
pub const max_copies = 16

// A sender with fewer copies than a row has places fills the rest with slots beyond the frame's
// end, where nobody listens. There are many of those so that one write seldom waits for another.
pub const spare_slot_count = 256

pub const max_width = 4
pub type Width = Int where 1 <= it <= max_width
pub type Row = [u16; max_width]

pub fn fits(scheme: Scheme, slot_count: Int, sender_count: Int) -> Bool {
  scheme.most_copies() <= max_copies and slot_count <= max_slots and sender_count <= max_senders
}

// Every sender has a row with `width` places, so that a loop over them needs no branch. The few
// that send more copies are the long senders, and the rest of their places are kept apart.
pub type PlaceTable {
  pub readonly slot_count: Size = 0,
  pub readonly width: Width = 1,
  pub readonly rows: List<Row> = [],
  pub readonly copies: List<u16> = [],
  pub readonly long_senders: List<u16> = [],
  long_numbers: List<u16> = [],  // This is each long sender's position in `long_senders`.
  long_places: List<[u16; max_copies]> = [],
}

pub fn PlaceTable.new() -> PlaceTable { PlaceTable {} }

pub fn PlaceTable.fill(
  edit self,
  scheme: Scheme,
  slot_count: Size,
  frame_number: u64,
  tags: [Tag],
) {
  require fits(scheme, slot_count, tags.size)

  @slot_count = slot_count
  @width = min(scheme.usual_copies(), max_width)
  @rows.clear()
  @copies.clear()
  @long_senders.clear()
  @long_numbers.clear()
  @long_places.clear()

  scatter = Scatter.new(scheme, slot_count, frame_number)
  var places = List<SlotNumber>()
  for sender, tag in tags {
    scatter.place(tag, edit places)
    var all = [u16(slot_count + sender % spare_slot_count); max_copies]
    for i, place in places { all[i] = u16(place) }

    @rows.push([all[0], all[1], all[2], all[3]])
    @copies.push(u16(places.size))
    @long_numbers.push(u16(@long_senders.size))
    if places.size > @width {
      @long_senders.push(u16(sender))
      @long_places.push(all)
    }
  }
}

// Visits the places of a long sender that didn't fit in its row.
pub inline fn PlaceTable.each_extra_place(self, sender: u16, visit: fn(u16)) {
  number = @long_numbers[sender]
  for i in @width..Int(@copies[sender]) { visit(@long_places[number][i]) }
}
