// Tries each scheme on each size of flock.
import ./fast_way
import ./fast_way/place_table
import ./flock { FlockSize }
import ./scatter { SlotCount }
import ./scheme { Scheme }
import ./stampede { Count, Setup, Stream, Tally }

pub data Plan {
  schemes: List<Scheme>,
  flock_sizes: List<FlockSize>,
  slot_count: SlotCount,
  tries: Count,
  stampedes: Count,
  seed: u64,
  stream: Stream? = none,
}

// There's a tally for each of the plan's schemes, in order.
pub data SizeTallies { flock_size: FlockSize, tallies: List<Tally> }

pub data Comparison { plan: Plan, by_size: List<SizeTallies> }

// Returns those of the well-known schemes that fit the frame: plain slotted ALOHA, regular
// repetition, and Liva's irregular mixture.
pub fn usual_schemes(slot_count: SlotCount) -> List<Scheme> {
  ["1", "2", "3", "4", "2:50,3:28,8:22"]
    .map(text => scheme.named(text))
    .filter(each => each.most_copies() <= slot_count)
}

// Returns a setup for each scheme.
pub fn Plan.setups(self) -> List<Setup> {
  claim result.size == @schemes.size
  claim every column, setup in result {
    setup.scheme == @schemes[column]
      and setup.slot_count == @slot_count
      and setup.tries == @tries
      and setup.stream == @stream
  }

  @schemes.map(each => @setup(each))
}

fn Plan.setup(self, chosen: Scheme) -> Setup {
  Setup { scheme: chosen, slot_count: @slot_count, tries: @tries, stream: @stream }
}

// Each tally is what slow rescanning gives for its scheme and its flock size. Nothing else in the
// plan's lists has any part in it, and nor does the number of cores.
pub spec fn Plan.is_right(self, tried: SizeTallies) -> Bool {
  tried.tallies.size == @schemes.size and every column, each in @schemes {
    each.most_copies() <= @slot_count
      and tried.tallies[column].shows(
        Setup { scheme: each, slot_count: @slot_count, tries: @tries, stream: @stream }.totals(
          tried.flock_size,
          @seed,
          0,
          @stampedes,
        ),
        tried.flock_size,
        @stampedes,
      )
  }
}

// These are the right tallies for the plan's first flock sizes.
pub spec fn Plan.starts_with(self, by_size: [SizeTallies]) -> Bool {
  by_size.size <= @flock_sizes.size
    and every i, tried in by_size { tried.flock_size == @flock_sizes[i] and @is_right(tried) }
}

pub spec fn Plan.is_answered_by(self, by_size: [SizeTallies]) -> Bool {
  by_size.size == @flock_sizes.size and @starts_with(by_size)
}

// These are the limits that README.md gives.
spec fn is_beyond_the_fast_way(setup: Setup, flock_size: FlockSize) -> Bool {
  setup.stream is not none
    or flock_size > 32_768
    or setup.slot_count > 65_280
    or setup.scheme.most_copies() > 16
}

pub fn Plan.run(self) -> Comparison {
  claim result.plan == self and @is_answered_by(result.by_size)

  // A scheme is only run alone on a flock if those two need it. All the rest go the fast way
  // together.
  claim before Setup.measure(setup, flock_size) { is_beyond_the_fast_way(setup, flock_size) }
  claim fast_way.run.calls.size <= 1

  Comparison { plan: self, by_size: @fill_in_sizes(fast_way.run(@fast_part())) }
}

// Returns the part of the plan that can go the fast way. For a stream, that's empty.
fn Plan.fast_part(self) -> Plan {
  Plan {
    ..self,
    schemes: @schemes.filter(each => @is_fast_scheme(each)),
    flock_sizes: @flock_sizes.filter(size => @is_fast_flock(size)),
    stream: none,
  }
}

fn Plan.is_fast_scheme(self, chosen: Scheme) -> Bool {
  @stream is none and place_table.fits(chosen, @slot_count)
}

// With no scheme to try on a flock, the fast way would draw it for nothing.
fn Plan.is_fast_flock(self, size: FlockSize) -> Bool {
  size <= place_table.max_senders and @schemes.any(each => @is_fast_scheme(each))
}

// Takes the fast part's tallies, and fills in what they lack the plain way.
fn Plan.fill_in_sizes(self, fast_by_size: [SizeTallies]) -> List<SizeTallies> {
  proved require @fast_part().is_answered_by(fast_by_size)
  claim @is_answered_by(result)

  var by_size = List<SizeTallies>(), used = 0
  for i, flock_size in @flock_sizes {
    invariant by_size.size == i and @starts_with(by_size)
    invariant used == @flock_sizes[..i].filter(size => @is_fast_flock(size)).size

    if @is_fast_flock(flock_size) {
      by_size.push(@fill_in_schemes(fast_by_size[used]))
      used += 1
    } else {
      by_size.push(@plain_tallies(flock_size))
    }
  }

  by_size
}

fn Plan.fill_in_schemes(self, fast: SizeTallies) -> SizeTallies {
  proved require @fast_part().is_right(fast)
  claim result.flock_size == fast.flock_size and @is_right(result)

  var tallies = List<Tally>(), used = 0
  for column, each in @schemes {
    invariant used == @schemes[..column].filter(other => @is_fast_scheme(other)).size

    if @is_fast_scheme(each) {
      tallies.push(fast.tallies[used])
      used += 1
    } else {
      tallies.push(@plain_tally(each, fast.flock_size))
    }
  }

  SizeTallies { flock_size: fast.flock_size, tallies }
}

// Runs each scheme on each flock separately. Tests check the fast way against this.
pub fn Plan.plain_by_size(self) -> List<SizeTallies> {
  claim @is_answered_by(result)

  @flock_sizes.map(flock_size => @plain_tallies(flock_size))
}

fn Plan.plain_tallies(self, flock_size: FlockSize) -> SizeTallies {
  claim result.flock_size == flock_size and @is_right(result)

  SizeTallies { flock_size, tallies: @schemes.map(each => @plain_tally(each, flock_size)) }
}

fn Plan.plain_tally(self, chosen: Scheme, flock_size: FlockSize) -> Tally {
  @setup(chosen).measure(flock_size, @stampedes, @seed)
}
