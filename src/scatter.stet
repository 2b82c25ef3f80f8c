// Where a tag puts its copies. The tags and the receiver both work this out, from the tag's
// identity and what the reader announces, so a burst needs no pointers to its copies.
import ./channel { Tag, max_bursts }
import ./scheme { Scheme }

// The largest frame has a slot for each sheep of the largest flock.
pub type SlotCount = Int where 1 <= it <= max_bursts
pub type SlotNumber = u32

// What the reader announces at the start of a frame. The key stands for the frame's number.
pub type Scatter { scheme: Scheme, pub readonly slot_count: SlotCount, key: u64 }
  claim @scheme.most_copies() <= @slot_count

pub fn Scatter.new(scheme: Scheme, slot_count: SlotCount, frame_number: u64) -> Scatter {
  require scheme.most_copies() <= slot_count

  Scatter { scheme, slot_count, key: mix(frame_number +% golden_ratio) }
}

// Replaces the places with the slots in which this tag sends.
//
// This is Floyd's way of sampling, which makes every set of slots equally likely and takes one draw
// for each copy, however full the frame is.
pub inline fn Scatter.place(self, tag: Tag, edit places: List<SlotNumber>) {
  claim places.size >= 1
  claim every place in places { place < @slot_count }
  claim every i in 0..places.size {
    every j in 0..i { places[i] != places[j] }
  }

  var state = mix(tag ^ @key)
  copies = @scheme.choose(state)
  places.clear()
  for highest in @slot_count - copies..@slot_count {
    // So `highest` is always free, to stand in for a slot that was drawn before.
    invariant every place in places { place < highest }

    state +%= golden_ratio
    drawn = u32(scramble(state).mul_high(u64(highest + 1)))
    places.push(if places.has(drawn) { u32(highest) } else { drawn })
  }
}

const golden_ratio: u64 = 0x9e37_79b9_7f4a_7c15

// SplitMix64's finalizer. A flock's tags have consecutive numbers, which have to look unrelated.
inline fn mix(bits: u64) -> u64 {
  first = (bits ^ (bits >> 30)) *% 0xbf58_476d_1ce4_e5b9
  second = (first ^ (first >> 27)) *% 0x94d0_49bb_1331_11eb
  second ^ (second >> 31)
}

// A cheaper mix, in the style of wyrand, for a state that's already random.
inline fn scramble(state: u64) -> u64 {
  other = state ^ 0xe703_7ed1_a0b4_28db
  (state *% other) ^ state.mul_high(other)
}
