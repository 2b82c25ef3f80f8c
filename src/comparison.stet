// Tries each scheme on each size of flock.
import ./flock { FlockSize }
import ./place_table
import ./scatter { SlotCount }
import ./scheme { Scheme }
import ./stampede { Count, Reader, Stream, Tally }
import ./sweep

pub data Plan {
  schemes: List<Scheme>,
  flock_sizes: List<FlockSize>,
  slot_count: SlotCount,
  tries: Count,
  stampedes: Count,
  seed: u64,
  stream: Stream? = none,
}

// There's a tally for each of the plan's schemes, in order.
pub data Row { flock_size: FlockSize, tallies: List<Tally> }

pub data Comparison { plan: Plan, rows: List<Row> }

// Returns those of the well-known schemes that fit the frame: plain slotted ALOHA, regular
// repetition, and Liva's irregular mixture.
pub fn usual_schemes(slot_count: SlotCount) -> List<Scheme> {
  ["1", "2", "3", "4", "2:50,3:28,8:22"]
    .map(text => scheme.named(text))
    .filter(each => each.most_copies() <= slot_count)
}

// Returns a reader for each scheme.
pub fn Plan.readers(self) -> List<Reader> {
  claim result.size == @schemes.size
  claim every column, reader in result {
    reader.scheme == @schemes[column]
      and reader.slot_count == @slot_count
      and reader.tries == @tries
      and reader.stream == @stream
  }

  @schemes.map(each => @reader(each))
}

fn Plan.reader(self, chosen: Scheme) -> Reader {
  Reader { scheme: chosen, slot_count: @slot_count, tries: @tries, stream: @stream }
}

// Each tally is what slow rescanning gives for its scheme and its flock size. Nothing else in the
// plan's lists has any part in it, and nor does the number of cores.
pub spec fn Plan.is_right(self, row: Row) -> Bool {
  row.tallies.size == @schemes.size and every column, each in @schemes {
    each.most_copies() <= @slot_count
      and row.tallies[column].shows(
        Reader { scheme: each, slot_count: @slot_count, tries: @tries, stream: @stream }.totals(
          row.flock_size,
          @seed,
          0,
          @stampedes,
        ),
        row.flock_size,
        @stampedes,
      )
  }
}

// These are the right rows for the plan's first flock sizes.
pub spec fn Plan.starts_with(self, rows: [Row]) -> Bool {
  rows.size <= @flock_sizes.size
    and every i, row in rows { row.flock_size == @flock_sizes[i] and @is_right(row) }
}

pub spec fn Plan.is_answered_by(self, rows: [Row]) -> Bool {
  rows.size == @flock_sizes.size and @starts_with(rows)
}

// These are the limits that README.md gives.
spec fn is_beyond_the_fast_way(reader: Reader, flock_size: FlockSize) -> Bool {
  reader.stream is not none
    or flock_size > 32_768
    or reader.slot_count > 65_280
    or reader.scheme.most_copies() > 16
}

pub fn Plan.run(self) -> Comparison {
  claim result.plan == self and @is_answered_by(result.rows)

  // A scheme is only run alone on a flock if those two need it. All the rest share one sweep.
  claim before Reader.measure(reader, flock_size) { is_beyond_the_fast_way(reader, flock_size) }
  claim sweep.rows.calls.size <= 1

  Comparison { plan: self, rows: @complete_rows(sweep.rows(@quick_part())) }
}

// Returns the part of the plan that can go the fast way. For a stream, that's empty.
fn Plan.quick_part(self) -> Plan {
  Plan {
    ..self,
    schemes: @schemes.filter(each => @is_quick_scheme(each)),
    flock_sizes: @flock_sizes.filter(size => @is_quick_flock(size)),
    stream: none,
  }
}

fn Plan.is_quick_scheme(self, chosen: Scheme) -> Bool {
  @stream is none and place_table.fits(chosen, @slot_count)
}

// With no scheme to try on a flock, the fast way would draw it for nothing.
fn Plan.is_quick_flock(self, size: FlockSize) -> Bool {
  size <= place_table.max_senders and @schemes.any(each => @is_quick_scheme(each))
}

// Takes the quick part's rows, and fills in what they lack the plain way.
fn Plan.complete_rows(self, quick_rows: [Row]) -> List<Row> {
  proved require @quick_part().is_answered_by(quick_rows)
  claim @is_answered_by(result)

  var rows = List<Row>(), used = 0
  for i, flock_size in @flock_sizes {
    invariant rows.size == i and @starts_with(rows)
    invariant used == @flock_sizes[..i].filter(size => @is_quick_flock(size)).size

    if @is_quick_flock(flock_size) {
      rows.push(@complete_row(quick_rows[used]))
      used += 1
    } else {
      rows.push(@plain_row(flock_size))
    }
  }

  rows
}

fn Plan.complete_row(self, quick_row: Row) -> Row {
  proved require @quick_part().is_right(quick_row)
  claim result.flock_size == quick_row.flock_size and @is_right(result)

  var tallies = List<Tally>(), used = 0
  for column, each in @schemes {
    invariant used == @schemes[..column].filter(other => @is_quick_scheme(other)).size

    if @is_quick_scheme(each) {
      tallies.push(quick_row.tallies[used])
      used += 1
    } else {
      tallies.push(@plain_tally(each, quick_row.flock_size))
    }
  }

  Row { flock_size: quick_row.flock_size, tallies }
}

// Runs each scheme on each flock separately. Tests check the fast way against this.
pub fn Plan.plain_rows(self) -> List<Row> {
  claim @is_answered_by(result)

  @flock_sizes.map(flock_size => @plain_row(flock_size))
}

fn Plan.plain_row(self, flock_size: FlockSize) -> Row {
  claim result.flock_size == flock_size and @is_right(result)

  Row { flock_size, tallies: @schemes.map(each => @plain_tally(each, flock_size)) }
}

fn Plan.plain_tally(self, chosen: Scheme, flock_size: FlockSize) -> Tally {
  @reader(chosen).measure(flock_size, @stampedes, @seed)
}
