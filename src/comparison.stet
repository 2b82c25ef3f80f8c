// Tries each scheme on each size of flock.
import ./flock { FlockSize }
import ./scatter { SlotCount }
import ./scheme { Scheme }
import ./stampede { Count, Reader, Stream, Tally }
import ./sweep

pub data Plan {
  schemes: List<Scheme>,
  flock_sizes: List<FlockSize>,
  slot_count: SlotCount,
  tries: Count,
  stampedes: Count,
  seed: u64,
  stream: Stream? = none,
}

// There's a tally for each of the plan's schemes, in order.
pub data Row { flock_size: FlockSize, tallies: List<Tally> }

pub data Comparison { plan: Plan, rows: List<Row> }

// Returns those of the well-known schemes that fit the frame: plain slotted ALOHA, regular
// repetition, and Liva's irregular mixture.
pub fn usual_schemes(slot_count: SlotCount) -> List<Scheme> {
  ["1", "2", "3", "4", "2:50,3:28,8:22"]
    .map(text => scheme.named(text))
    .filter(each => each.most_copies() <= slot_count)
}

// Returns a reader for each scheme.
pub fn Plan.readers(self) -> List<Reader> {
  claim result.size == @schemes.size
  claim every column, reader in result {
    reader.scheme == @schemes[column]
      and reader.slot_count == @slot_count
      and reader.tries == @tries
      and reader.stream == @stream
  }

  @schemes.map(each => Reader {
    scheme: each,
    slot_count: @slot_count,
    tries: @tries,
    stream: @stream,
  })
}

// Each tally is what slow rescanning gives for its scheme and its flock size. Nothing else in the
// plan's lists has any part in it, and nor does the number of cores.
pub spec fn Plan.is_right(self, row: Row) -> Bool {
  row.tallies.size == @schemes.size and every column, each in @schemes {
    each.most_copies() <= @slot_count
      and row.tallies[column].shows(
        Reader { scheme: each, slot_count: @slot_count, tries: @tries, stream: @stream }.totals(
          row.flock_size,
          @seed,
          0,
          @stampedes,
        ),
        row.flock_size,
        @stampedes,
      )
  }
}

// These are the right rows for the plan's first flock sizes.
pub spec fn Plan.starts_with(self, rows: [Row]) -> Bool {
  rows.size <= @flock_sizes.size
    and every i, row in rows { row.flock_size == @flock_sizes[i] and @is_right(row) }
}

pub spec fn Plan.is_answered_by(self, rows: [Row]) -> Bool {
  rows.size == @flock_sizes.size and @starts_with(rows)
}

// These are the limits that README.md gives.
spec fn is_beyond_the_fast_way(reader: Reader, flock_size: FlockSize) -> Bool {
  reader.stream is not none
    or flock_size > 32_768
    or reader.slot_count > 65_280
    or reader.scheme.most_copies() > 16
}

pub fn Plan.run(self) -> Comparison {
  claim result.plan == self and @is_answered_by(result.rows)

  // A scheme is only run alone on a flock if those two need it. All the rest share one sweep.
  claim before Reader.measure(reader, flock_size) { is_beyond_the_fast_way(reader, flock_size) }
  claim sweep.rows.calls.size <= 1

  Comparison { plan: self, rows: if sweep.fits(self) { sweep.rows(self) } else { @plain_rows() } }
}

// Runs each scheme on each flock separately, which works at any size.
pub fn Plan.plain_rows(self) -> List<Row> {
  claim @is_answered_by(result)

  readers = @readers()
  @flock_sizes.map(flock_size => Row {
    flock_size,
    tallies: readers.map(reader => reader.measure(flock_size, @stampedes, @seed)),
  })
}
