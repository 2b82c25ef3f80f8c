// The idealised radio channel. Bursts that share a slot add up, and a known one can be subtracted.
//
// A burst is one word, with the tag's identity in its top 38 bits and a carrier of 1 in the rest.
// So the low bits of a slot count its bursts, and when just one is left the top bits are its
// identity. Carries out of the top are lost, and subtracting borrows them back.

const identity_bits = 38  // This is the size of an animal's number in ISO 11784.
const carrier_bits = 64 - identity_bits
const carrier_mask: u64 = (1 << carrier_bits) - 1

pub const tag_count = 1 << identity_bits

// Any more bursts than this in one slot would carry into the identity.
pub const max_bursts = (1 << carrier_bits) - 1

pub type Tag = u64 where it < tag_count

// This is all that a receiver can learn from a slot.
pub type Sound = empty | lone(Tag) | collided

pub type Slot { signal: u64 }

pub fn Slot.silent() -> Slot { Slot { signal: 0 } }

pub inline fn Slot.plus(self, tag: Tag) -> Slot { Slot { signal: @signal +% burst(tag) } }

pub inline fn Slot.minus(self, tag: Tag) -> Slot { Slot { signal: @signal -% burst(tag) } }

pub inline fn Slot.is_lone(self) -> Bool {
  claim result == (@listen() is :lone(_))

  @signal & carrier_mask == 1
}

pub inline fn Slot.listen(self) -> Sound {
  match @signal & carrier_mask {
    0 => :empty
    1 => :lone(@signal >> carrier_bits)
    else => :collided
  }
}

inline fn burst(tag: Tag) -> u64 { (tag << carrier_bits) | 1 }

// The slot in which each of these tags has sent a burst.
pub spec fn slot_of(tags: [Tag]) -> Slot {
  claim Int(result.signal & carrier_mask) == tags.size % (max_bursts + 1)

  last = tags.last() else return Slot.silent()
  slot_of(tags[..tags.size - 1]).plus(last)
}

// No mixture of bursts can pass for a lone one, or for silence.
pub proof fn a_slot_sounds_like_what_it_holds(tags: [Tag]) {
  require tags.size <= max_bursts
  claim if tags.size == 0 { slot_of(tags).listen() is :empty }
  claim if tags.size == 1 { slot_of(tags).listen() is :lone(tag) and tag == tags[0] }
  claim if tags.size >= 2 { slot_of(tags).listen() is :collided }
}

// Subtracting a burst leaves the slot just as if it had never been sent.
pub proof fn cancelling_leaves_no_trace(before: [Tag], tag: Tag, after: [Tag]) {
  claim slot_of(before + [tag] + after).minus(tag) == slot_of(before + after)
}
