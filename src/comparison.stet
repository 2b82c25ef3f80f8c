// Tries each scheme on each size of flock.
import ./flock { FlockSize }
import ./scatter { SlotCount }
import ./scheme { Scheme }
import ./stampede { Count, Reader, Tally }
import ./sweep

pub data Plan {
  schemes: List<Scheme>,
  flock_sizes: List<FlockSize>,
  slot_count: SlotCount,
  tries: Count,
  stampedes: Count,
  seed: u64,
}

// There's a tally for each of the plan's schemes, in order.
pub data Row { flock_size: FlockSize, tallies: List<Tally> }

pub data Comparison { plan: Plan, rows: List<Row> }

// Returns those of the well-known schemes that fit the frame: plain slotted ALOHA, regular
// repetition, and Liva's irregular mixture.
pub fn usual_schemes(slot_count: SlotCount) -> List<Scheme> {
  ["1", "2", "3", "4", "2:50,3:28,8:22"]
    .map(text => scheme.named(text))
    .filter(each => each.most_copies() <= slot_count)
}

pub fn Plan.reader(self, scheme: Scheme) -> Reader {
  Reader { scheme, slot_count: @slot_count, tries: @tries }
}

pub fn Plan.run(self) -> Comparison {
  Comparison { plan: self, rows: if sweep.fits(self) { sweep.rows(self) } else { @plain_rows() } }
}

// Runs each scheme on each flock separately, which works at any size.
pub fn Plan.plain_rows(self) -> List<Row> {
  readers = @schemes.map(each => @reader(each))
  @flock_sizes.map(flock_size => Row {
    flock_size,
    tallies: readers.map(reader => reader.measure(flock_size, @stampedes, @seed)),
  })
}
