// Where a tag puts its copies. The tags and the receiver both work this out, from the tag's
// identity and what the reader announces, so a burst needs no pointers to its copies.
import ./channel { Tag, max_bursts }
import ./scheme { Scheme }

// The largest frame has a slot for each sheep of the largest flock.
pub type SlotCount = Int where 1 <= it <= max_bursts
pub type SlotNumber = u32

// What the reader announces at the start of a frame. The key stands for the frame's number.
pub type Scatter {
  pub readonly scheme: Scheme,
  pub readonly slot_count: SlotCount,
  pub readonly key: u64,
}
  claim @scheme.most_copies() <= @slot_count

pub fn Scatter.new(scheme: Scheme, slot_count: SlotCount, frame_number: u64) -> Scatter {
  require scheme.most_copies() <= slot_count

  Scatter { scheme, slot_count, key: frame_key(frame_number) }
}

pub fn frame_key(frame_number: u64) -> u64 { mix(frame_number +% golden_ratio) }

// This chooses a tag's number of copies, and seeds its draws.
pub inline fn first_state(tag: u64, key: u64) -> u64 { mix(tag ^ key) }

pub spec fn Scatter.first_state_of(self, tag: Tag) -> u64 { first_state(tag, @key) }

// The slots in which this tag sends. There's one for each copy that the scheme chose, and they're
// all different and inside the frame.
pub spec fn Scatter.places_of(self, tag: Tag) -> [SlotNumber] {
  opaque

  claim result.size == @scheme.copies_for(first_state(tag, @key))
  claim result.all_distinct(place => place)
  claim every place in result { place < @slot_count }

  first = first_state(tag, @key)
  copies = @scheme.copies_for(first)
  sample(first, @slot_count - copies, copies)
}

// This is Floyd's way of sampling, which makes every set of slots equally likely and takes one draw
// for each copy, however full the frame is. It leaves `unused` slots out, of `unused + count`.
pub spec fn sample(first: u64, unused: Int, count: Int) -> [SlotNumber] {
  require unused >= 0, count >= 0, unused + count <= max_bursts
  decreases count
  claim result.size == count and result.all_distinct(place => place)
  claim every place in result { place < unused + count }

  if count == 0 { return [] }
  earlier = sample(first, unused, count - 1)

  // The highest slot is always free, to stand in for one that was drawn before.
  highest = unused + count - 1
  drawn = u32(draw(first, count - 1).mul_high(u64(highest + 1)))
  earlier + [if earlier.has(drawn) { u32(highest) } else { drawn }]
}

// The number of copies that these tags send between them.
pub fn Scatter.count_bursts(self, tags: [Tag]) -> Int {
  claim result == tags.sum(tag => @places_of(tag).size)

  var bursts = 0
  for tag in tags { bursts += @scheme.choose(first_state(tag, @key)) }

  bursts
}

// Replaces the places with the slots in which this tag sends.
pub inline fn Scatter.place(self, tag: Tag, edit places: List<SlotNumber>) {
  claim places == @places_of(tag)
  claim places.size >= 1
  claim every place in places { place < @slot_count }
  claim every i in 0..places.size {
    every j in 0..i { places[i] != places[j] }
  }

  var state = first_state(tag, @key)
  copies = @scheme.choose(state)
  places.clear()
  for highest in @slot_count - copies..@slot_count {
    invariant places
      == sample(first_state(tag, @key), @slot_count - copies, highest - (@slot_count - copies))
    invariant state == first_state(tag, @key) +% golden_ratio *% u64(places.size)

    state +%= golden_ratio
    drawn = u32(scramble(state).mul_high(u64(highest + 1)))
    places.push(if places.has(drawn) { u32(highest) } else { drawn })
  }
}

// Returns the random bits that `place` draws for one copy. Copies count from 0.
pub inline fn draw(first: u64, copy_number: Int) -> u64 { scramble(state_for(first, copy_number)) }

// Returns the top half of that draw. Vectors have no 128-bit product, so this builds it from four
// narrow ones. Other ways of writing it compile to slower code, so time any change.
pub inline fn top_of_draw(first: u64, copy_number: Int) -> u32 {
  claim result == draw(first, copy_number) >> 32

  state = state_for(first, copy_number)
  other = state ^ scramble_key
  (a_low, a_high) = (state & 0xffff_ffff, state >> 32)
  (b_low, b_high) = (other & 0xffff_ffff, other >> 32)
  partial = a_high * b_low + ((a_low * b_low) >> 32)
  middle = a_low * b_high +% partial
  uncarried = a_high * b_high + (middle >> 32)
  high = if middle < partial { uncarried +% (1 << 32) } else { uncarried }

  // So `high` is the product's high word, and `middle` ends with the top half of its low word.
  prove high == state.mul_high(other)
  proof only_top_halves_matter(high, state *% other, middle)
  u32((high ^ middle.rotate_left(32)) >> 32)
}

proof fn only_top_halves_matter(high: u64, low: u64, middle: u64) {
  require low >> 32 == middle & 0xffff_ffff
  claim (high ^ middle.rotate_left(32)) >> 32 == (low ^ high) >> 32
}

inline fn state_for(first: u64, copy_number: Int) -> u64 {
  first +% golden_ratio *% (u64.wrap(copy_number) +% 1)
}

const scramble_key: u64 = 0xe703_7ed1_a0b4_28db
const golden_ratio: u64 = 0x9e37_79b9_7f4a_7c15

// SplitMix64's finalizer. A flock's tags have consecutive numbers, which have to look unrelated.
inline fn mix(bits: u64) -> u64 {
  first = (bits ^ (bits >> 30)) *% 0xbf58_476d_1ce4_e5b9
  second = (first ^ (first >> 27)) *% 0x94d0_49bb_1331_11eb
  second ^ (second >> 31)
}

// A cheaper mix, in the style of wyrand, for a state that's already random.
inline fn scramble(state: u64) -> u64 {
  other = state ^ scramble_key
  (state *% other) ^ state.mul_high(other)
}

// A later copy never moves an earlier one.
pub proof fn a_sample_only_grows(first: u64, unused: Int, count: Int, i: Int) {
  require unused >= 0, 0 <= i < count, unused + count <= max_bursts
  decreases count
  claim sample(first, unused, count)[i] == sample(first, unused, i + 1)[i]

  if i + 1 < count { a_sample_only_grows(first, unused, count - 1, i) }
}
