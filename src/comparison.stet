// Tries each scheme on each size of flock.
import ./fast_way
import ./flock { FlockSize }
import ./plain_way
import ./scatter { SlotCount }
import ./scheme { Scheme }
import ./setup { Count, Setup, Stream }
import ./tally { Tally }
import ./totals { totals_of }

pub data Plan {
  schemes: List<Scheme>,
  flock_sizes: List<FlockSize>,
  slot_count: SlotCount,
  tries: Count,
  stampedes: Count,
  seed: u64,
  stream: Stream? = none,
}

// There's a tally for each of the plan's schemes, in order.
pub data SizeTallies { flock_size: FlockSize, tallies: List<Tally> }

pub data Comparison { plan: Plan, by_size: List<SizeTallies> }

// Returns those of the well-known schemes that fit the frame: plain slotted ALOHA, regular
// repetition, and Liva's irregular mixture.
pub fn usual_schemes(slot_count: SlotCount) -> List<Scheme> {
  ["1", "2", "3", "4", "2:50,3:28,8:22"]
    .map(text => scheme.named(text))
    .filter(each => each.most_copies() <= slot_count)
}

// Returns a setup for each scheme.
pub fn Plan.setups(self) -> List<Setup> {
  claim result.size == @schemes.size
  claim every column, setup in result {
    setup.scheme == @schemes[column]
      and setup.slot_count == @slot_count
      and setup.tries == @tries
      and setup.stream == @stream
  }

  @schemes.map(each => @setup(each))
}

fn Plan.setup(self, chosen: Scheme) -> Setup {
  Setup { scheme: chosen, slot_count: @slot_count, tries: @tries, stream: @stream }
}

// Each tally is what slow rescanning gives for its scheme and its flock size. Nothing else in the
// plan's lists has any part in it, and nor does the number of cores.
pub spec fn Plan.is_right(self, tried: SizeTallies) -> Bool {
  tried.tallies.size == @schemes.size and every column, each in @schemes {
    @is_right_for(each, tried.flock_size, tried.tallies[column])
  }
}

spec fn Plan.is_right_for(self, chosen: Scheme, flock_size: FlockSize, tally: Tally) -> Bool {
  chosen.most_copies() <= @slot_count
    and tally.shows(
      totals_of(
        Setup { scheme: chosen, slot_count: @slot_count, tries: @tries, stream: @stream },
        flock_size,
        @seed,
        0,
        @stampedes,
      ),
      flock_size,
      @stampedes,
    )
}

// These are the right tallies for the plan's first flock sizes.
pub spec fn Plan.starts_with(self, by_size: [SizeTallies]) -> Bool {
  by_size.size <= @flock_sizes.size
    and every i, tried in by_size { tried.flock_size == @flock_sizes[i] and @is_right(tried) }
}

pub spec fn Plan.is_answered_by(self, by_size: [SizeTallies]) -> Bool {
  by_size.size == @flock_sizes.size and @starts_with(by_size)
}

// These are the limits that README.md gives.
spec fn is_beyond_the_fast_way(setup: Setup, flock_size: FlockSize) -> Bool {
  setup.stream is not none
    or flock_size > 32_768
    or setup.slot_count > 65_280
    or setup.scheme.most_copies() > 16
}

pub fn Plan.run(self) -> Comparison {
  claim result.plan == self and @is_answered_by(result.by_size)

  // A scheme is only run alone on a flock if those two need it. All the rest go the fast way
  // together.
  claim before plain_way.measure(setup, flock_size) { is_beyond_the_fast_way(setup, flock_size) }
  claim fast_way.run.calls.size <= 1

  Comparison { plan: self, by_size: @fill_in_sizes(fast_way.run(self)) }
}

// Takes the fast way's tallies, and fills in what they lack the plain way.
fn Plan.fill_in_sizes(self, fast_by_size: [SizeTallies]) -> List<SizeTallies> {
  proved require fast_way.part_of(self).is_answered_by(fast_by_size)
  claim @is_answered_by(result)

  var by_size = List<SizeTallies>(), used = 0
  for i, flock_size in @flock_sizes {
    invariant by_size.size == i and @starts_with(by_size)
    invariant used == @flock_sizes[..i].filter(size => fast_way.takes_flock(self, size)).size

    if fast_way.takes_flock(self, flock_size) {
      by_size.push(@fill_in_schemes(fast_by_size[used]))
      used += 1
    } else {
      by_size.push(@plain_tallies(flock_size))
    }
  }

  by_size
}

fn Plan.fill_in_schemes(self, fast: SizeTallies) -> SizeTallies {
  proved require fast_way.part_of(self).is_right(fast)
  claim result.flock_size == fast.flock_size and @is_right(result)

  var tallies = List<Tally>(), used = 0
  for column, each in @schemes {
    invariant used == @schemes[..column].filter(other => fast_way.takes_scheme(self, other)).size
    invariant tallies.size == column and every done in 0..column {
      @is_right_for(@schemes[done], fast.flock_size, tallies[done])
    }

    if fast_way.takes_scheme(self, each) {
      tallies.push(fast.tallies[used])
      used += 1
    } else {
      tallies.push(@plain_tally(each, fast.flock_size))
    }
  }

  SizeTallies { flock_size: fast.flock_size, tallies }
}

fn Plan.plain_tallies(self, flock_size: FlockSize) -> SizeTallies {
  claim result.flock_size == flock_size and @is_right(result)

  SizeTallies { flock_size, tallies: @schemes.map(each => @plain_tally(each, flock_size)) }
}

fn Plan.plain_tally(self, chosen: Scheme, flock_size: FlockSize) -> Tally {
  claim @is_right_for(chosen, flock_size, result)

  plain_way.measure(@setup(chosen), flock_size, @stampedes, @seed)
}
