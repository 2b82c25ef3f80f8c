// The fast way to carry out a plan, for frames and flocks that fit a PlaceTable.
import parallel
import ./comparison { Plan, Row }
import ./crowd { Crowd }
import ./draws { Draws }
import ./flock { FlockSize }
import ./place_table { PlaceTable }
import ./scatter { Scatter }
import ./scheme { Scheme }
import ./sending { Sending }
import ./small_frame { SmallFrame }
import ./stampede { Tally }

pub fn fits(plan: Plan) -> Bool {
  largest = plan.flock_sizes.max() else 0
  plan.schemes.all(scheme => place_table.fits(scheme, plan.slot_count, largest))
}

const parallel_parts = 64

// Every part keeps counts for each flock size, so a long list of sizes is done in batches.
const sizes_in_a_batch = 128

pub fn rows(plan: Plan) -> List<Row> {
  require fits(plan)

  var all_rows = List<Row>()
  for sizes in plan.flock_sizes.chunks(sizes_in_a_batch) {
    counts = count_stampedes(plan, sizes)
    for i, size in sizes {
      tallies = List.filled_by(
        plan.schemes.size,
        column => counts[column * sizes.size + i].tally(size, plan.stampedes),
      )
      all_rows.push(Row { flock_size: size, tallies })
    }
  }

  all_rows
}

// The parts of a Tally that can't be worked out from the plan.
data Counts { complete: Int = 0, frames: Int = 0, missed: Int = 0 }

fn Counts.add(edit self, other: Counts) {
  @complete += other.complete
  @frames += other.frames
  @missed += other.missed
}

fn Counts.tally(self, flock_size: FlockSize, stampedes: Int) -> Tally {
  heard = flock_size * stampedes - @missed
  Tally { stampedes, complete: @complete, frames: @frames, heard, missed: @missed }
}

// Returns the first scheme's counts for each size, then the second's, and so on.
fn count_stampedes(plan: Plan, sizes: [FlockSize]) -> List<Counts> {
  parts = min(plan.stampedes, parallel_parts)
  parallel.fold(
    parts,
    parts,
    List.filled(plan.schemes.size * sizes.size, Counts {}),
    (edit counts, part) => {
      var gate = Gate.new(sizes.max() else 0)
      for number in part..plan.stampedes by parts {
        gate.run_stampede(plan, sizes, number, edit counts)
      }
    },
    (edit counts, take part) => {
      for i, each in part { counts[i].add(each) }
    },
  )
}

// The room that one core needs to run stampedes.
type Gate {
  flocks: Crowd = Crowd {},
  waiting: Crowd = Crowd {},
  first_draws: Draws,  // Every scheme's first frame has the same senders, so they share these.
  retry_draws: Draws,
  places: PlaceTable,
  frame: SmallFrame,
}

fn Gate.new(largest_flock: Size) -> Gate {
  Gate {
    first_draws: Draws.with_room(largest_flock, place_table.max_width),
    retry_draws: Draws.with_room(largest_flock, place_table.max_width),
    places: PlaceTable.new(),
    frame: SmallFrame.new(),
  }
}

fn Gate.run_stampede(
  edit self,
  plan: Plan,
  sizes: [FlockSize],
  number: Int,
  edit counts: [Counts],
) {
  var done = 0
  while done < sizes.size {
    @flocks.gather(sizes[done..], plan.seed, number)
    @first_draws.start(1, @flocks)
    for column, scheme in plan.schemes {
      first = column * sizes.size + done
      @run_frames(plan, scheme, edit counts[first..first + @flocks.sizes.size])
    }

    done += @flocks.sizes.size
  }
}

// Runs frames until every sheep is heard or the flocks have gone, and adds to each flock's counts.
fn Gate.run_frames(edit self, plan: Plan, scheme: Scheme, edit counts: [Counts]) {
  @waiting.copy_from(@flocks)
  for frame_number in 1..=plan.tries {
    if @waiting.offsets.is_empty() { break }

    for i, size in @waiting.sizes { counts[i].frames += Int(size > 0) }
    if frame_number > 1 { @retry_draws.start(u64(frame_number), @waiting) }
    edit draws = if frame_number == 1 { @first_draws } else { @retry_draws }
    @places.fill(scheme, plan.slot_count, edit draws)
    sent: ProofOnly<Sending> = proof_only(
      Sending.of(@places, Scatter.new(scheme, plan.slot_count, u64(frame_number)), @waiting.tags())
    )
    if frame_number < plan.tries {
      @frame.run(@places, edit @waiting, sent)
    } else {
      @frame.run_last(@places, edit @waiting.sizes, sent)
    }
  }

  for i, missed in @waiting.sizes { counts[i].add(Counts { complete: Int(missed == 0), missed }) }
}
