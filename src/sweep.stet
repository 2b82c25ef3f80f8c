// The fast way to carry out a plan, for frames and flocks that fit a PlaceTable.
import parallel
import ./comparison { Plan, Row }
import ./crowd { Crowd }
import ./draws { Draws }
import ./place_table { PlaceTable }
import ./small_frame { SmallFrame }
import ./stampede { Tally }

pub fn fits(plan: Plan) -> Bool {
  largest = plan.flock_sizes.max() else 0
  plan.schemes.all(scheme => place_table.fits(scheme, plan.slot_count, largest))
}

const parallel_parts = 64

pub fn rows(plan: Plan) -> List<Row> {
  require fits(plan)

  parts = min(plan.stampedes, parallel_parts)
  parallel.fold(
    parts,
    parts,
    plan.flock_sizes.map(size => Row {
      flock_size: size,
      tallies: plan.schemes.map(_ => Tally {}),
    }),
    (edit totals, part) => {
      var gate = Gate.new()
      for number in part..plan.stampedes by parts { gate.run_stampede(plan, number, edit totals) }
    },
    (edit totals, take part) => {
      for i, row in part {
        for column, tally in row.tallies { totals[i].tallies[column].add(tally) }
      }
    },
  )
}

// The room that one core needs to run stampedes.
type Gate {
  flocks: Crowd = Crowd {},
  waiting: Crowd = Crowd {},
  first_draws: Draws,  // Every scheme's first frame has the same senders, so they share these.
  retry_draws: Draws,
  places: PlaceTable,
  frame: SmallFrame,
}

fn Gate.new() -> Gate {
  Gate {
    first_draws: Draws.new(),
    retry_draws: Draws.new(),
    places: PlaceTable.new(),
    frame: SmallFrame.new(),
  }
}

fn Gate.run_stampede(edit self, plan: Plan, number: Int, edit totals: [Row]) {
  var done = 0
  while done < totals.size {
    @flocks.gather(plan.flock_sizes[done..], plan.seed, number)
    @first_draws.start(1, @flocks)
    count = @flocks.sizes.size
    for column in 0..plan.schemes.size {
      @run_scheme(plan, column, edit totals[done..done + count])
    }

    done += count
  }
}

// Runs frames until every sheep is heard or the flocks have gone. There's a row for each flock.
fn Gate.run_scheme(edit self, plan: Plan, column: Int, edit totals: [Row]) {
  @waiting = @flocks
  for frame_number in 1..=plan.tries {
    if @waiting.offsets.is_empty() { break }

    for i, size in @waiting.sizes { totals[i].tallies[column].frames += Int(size > 0) }
    if frame_number > 1 { @retry_draws.start(u64(frame_number), @waiting) }
    edit draws = if frame_number == 1 { @first_draws } else { @retry_draws }
    @places.fill(plan.schemes[column], plan.slot_count, edit draws)
    if frame_number < plan.tries {
      @frame.run(@places, edit @waiting)
    } else {
      @frame.run_last(@places, edit @waiting.sizes)
    }
  }

  for i, missed in @waiting.sizes {
    heard = totals[i].flock_size - missed
    totals[i].tallies[column].add(Tally { stampedes: 1, complete: Int(missed == 0), heard, missed })
  }
}
