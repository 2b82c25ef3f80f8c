// The random numbers that Scatter.place draws, worked out for many tags at once. They depend on
// the tag and the frame number, and not on the scheme.
import masks
import ../channel { Tag }
import ../scatter
import ./crowd { Crowd }

// Senders are handled in blocks, with one in each lane of a vector. The last block is padded.
pub const lane_count = 32
pub type Lanes = [u16; lane_count]
pub type States = [u64; lane_count]

// The top 32 bits of one draw by each sender in a block. That's nearly always enough.
data Halves { high: Lanes, low: Lanes }

// `halves` has every block's draw for the first copy, then for the second, and so on.
pub type Draws {
  pub readonly sender_count: Size = 0,
  pub readonly states: List<States> = [],
  pub readonly prepared_copies: Size = 0,
  halves: List<Halves> = [],
}
  claim @states.size == block_count(@sender_count)
  claim @halves.size == @prepared_copies * @states.size
  claim are_drawn(@halves, @states, @prepared_copies)

spec fn are_drawn(halves: [Halves], states: [States], copies: Int) -> Bool {
  every copy_number in 0..copies {
    every block in 0..states.size { has_draws(halves, states, copy_number, block) }
  }
}

spec fn has_draws(halves: [Halves], states: [States], copy_number: Int, block: Int) -> Bool {
  at = copy_number * states.size + block
  0 <= block < states.size
    and 0 <= at < halves.size
    and 0 <= copy_number <= Size.largest()
    and halves[at].are_of(states[block], copy_number)
}

spec fn Halves.are_of(self, states: States, copy_number: Size) -> Bool {
  opaque
  every k in 0..lane_count {
    @high[k] * 65_536 + @low[k] == scatter.draw(states[k], copy_number) >> 32
  }
}

pub spec fn Draws.state_of(self, sender: Int) -> u64 {
  require 0 <= sender < @sender_count

  @states[sender / lane_count][sender % lane_count]
}

// Lists that grew would leave their old room behind, so this sets aside the most that's needed.
pub fn Draws.with_room(sender_count: Size, copies: Size) -> Draws {
  var draws = Draws {}
  draws.states.reserve_exact(block_count(sender_count))
  draws.halves.reserve_exact(block_count(sender_count) * copies)
  draws
}

pub inline fn block_count(sender_count: Size) -> Size { sender_count.ceil_div(lane_count) }

pub simd fn Draws.start(edit self, frame_number: u64, senders: Crowd) {
  claim @sender_count == senders.offsets.size
  claim every sender, offset in senders.offsets {
    @state_of(sender)
      == scatter.first_state(crowd.tag_at(senders.origin, offset), scatter.frame_key(frame_number))
  }

  key = scatter.frame_key(frame_number)
  Crowd { origin, offsets, .. } = senders
  @reset(offsets.size)
  for block, edit states in @states {
    invariant every sender in 0..min(block * lane_count, offsets.size) {
      @states[sender / lane_count][sender % lane_count]
        == scatter.first_state(crowd.tag_at(origin, offsets[sender]), key)
    }

    first = block * lane_count
    var part = [i16(0); lane_count]
    if first + lane_count <= offsets.size {
      for k in 0..lane_count { part[k] = offsets[first + k] }
    } else {
      part[..offsets.size - first].copy_from(offsets[first..])
    }

    states = first_states(origin, part, key)
  }
}

inline fn first_states(origin: Tag, part: [i16; lane_count], key: u64) -> States {
  claim every k in 0..lane_count {
    result[k] == scatter.first_state(crowd.tag_at(origin, part[k]), key)
  }

  var states = [u64(0); lane_count]

  // Rows of eight get the widest vectors.
  for at in 0..lane_count by 8 {
    var row = [u64(0); 8]
    for k in 0..8 {
      row[k] = scatter.first_state(crowd.tag_at(origin, part[at + k]), key)
    }

    for k in 0..8 { states[at + k] = row[k] }
  }

  states
}

// Starts on some of another's senders, which are numbered afresh.
pub fn Draws.start_on(edit self, other: Draws, senders: [u16]) {
  proved require every sender in senders { sender < other.sender_count }
  claim @sender_count == senders.size
  claim every i, sender in senders { @state_of(i) == other.state_of(sender) }

  @reset(senders.size)
  for i, sender in senders {
    @states[i / lane_count][i % lane_count] = other.states[sender / lane_count][sender % lane_count]
  }
}

inline fn Draws.reset(edit self, sender_count: Size) {
  @sender_count = sender_count
  @states.truncate(block_count(sender_count))
  @states.grow_to(block_count(sender_count), [0; lane_count])
  @prepared_copies = 0
  @halves.clear()
}

// Works out each sender's draws for this many copies, if that hasn't been done already.
pub simd fn Draws.prepare(edit self, copies: Size) {
  claim @prepared_copies >= copies
  claim @sender_count == old @sender_count and @states == old @states

  @halves.reserve(max(copies * @states.size - @halves.size, 0))
  for copy_number in @prepared_copies..copies {
    invariant @halves.size == copy_number * @states.size
      and are_drawn(@halves, @states, copy_number)

    for states in @states { @halves.push(Halves.of(states, copy_number)) }
  }

  @prepared_copies = max(@prepared_copies, copies)
}

inline fn Halves.of(states: States, copy_number: Size) -> Halves {
  claim result.are_of(states, copy_number)

  var high = [u16(0); lane_count], low = [u16(0); lane_count]
  for k in 0..lane_count {
    top = scatter.top_of_draw(states[k], copy_number)
    (high[k], low[k]) = (u16(top >> 16), u16.wrap(top))
  }

  Halves { high, low }
}

// Scales one draw by each sender in a block to a number below its bound.
//
// The bits that weren't kept add less than 2 to the fraction, so they can only change the answer if
// that's at its highest. Then the block is worked out in full.
pub inline fn Draws.below(self, block: Int, copy_number: Int, bounds: Lanes) -> Lanes {
  proved require 0 <= block < @states.size, 0 <= copy_number < @prepared_copies
  claim every k in 0..lane_count {
    result[k] == scatter.draw(@states[block][k], copy_number).mul_high(bounds[k])
  }

  prove has_draws(@halves, @states, copy_number, block)
  Halves { high, low } = @halves[copy_number * @states.size + block]
  prove every k in 0..lane_count {
    high[k] * 65_536 + low[k] == scatter.draw(@states[block][k], copy_number) >> 32
  }

  var drawn = [u16(0); lane_count], fractions = [u16(0); lane_count]
  for k in 0..lane_count {
    invariant every j in 0..k {
      fractions[j] == u16.max_value()
        or drawn[j] == scatter.draw(@states[block][j], copy_number).mul_high(bounds[j])
    }

    partial = high[k] *% bounds[k]
    fractions[k] = partial +% high_product(low[k], bounds[k])
    drawn[k] = high_product(high[k], bounds[k]) + (if fractions[k] < partial { 1 } else { 0 })
  }

  if masks.bitmask_x32(k => fractions[k] == u16.max_value()) != 0 {
    drawn = exactly_below(@states[block], copy_number, bounds)
  }

  drawn
}

fn exactly_below(states: States, copy_number: Int, bounds: Lanes) -> Lanes {
  claim every k in 0..lane_count {
    result[k] == scatter.draw(states[k], copy_number).mul_high(bounds[k])
  }

  var drawn = [u16(0); lane_count]
  for k in 0..lane_count {
    drawn[k] = u16(scatter.draw(states[k], copy_number).mul_high(bounds[k]))
  }

  drawn
}

inline fn high_product(a: u16, b: u16) -> u16 { u16((u32(a) * u32(b)) >> 16) }
