// The fast way to carry out a plan, for frames and flocks that fit a PlaceTable.
import parallel
import ./channel { Tag }
import ./comparison { Plan, Row }
import ./flock
import ./place_table { PlaceTable }
import ./scheme { Scheme }
import ./small_frame { SmallFrame }
import ./stampede { Tally }

pub fn fits(plan: Plan) -> Bool {
  largest = plan.flock_sizes.max() else 0
  plan.schemes.all(scheme => place_table.fits(scheme, plan.slot_count, largest))
}

const parallel_parts = 64

pub fn rows(plan: Plan) -> List<Row> {
  require fits(plan)

  parts = min(plan.stampedes, parallel_parts)
  parallel.fold(
    parts,
    parts,
    plan.flock_sizes.map(size => Row {
      flock_size: size,
      tallies: plan.schemes.map(_ => Tally {}),
    }),
    (edit totals, part) => {
      var gate = Gate.new()
      for number in part..plan.stampedes by parts { gate.run_stampede(plan, number, edit totals) }
    },
    (edit totals, take part) => {
      for i, row in part {
        for column, tally in row.tallies { totals[i].tallies[column].add(tally) }
      }
    },
  )
}

// The room that one core needs to run stampedes.
type Gate { waiting: List<Tag>, places: PlaceTable, frame: SmallFrame }

fn Gate.new() -> Gate {
  Gate { waiting: [], places: PlaceTable.new(), frame: SmallFrame.new() }
}

fn Gate.run_stampede(edit self, plan: Plan, number: Int, edit totals: [Row]) {
  for edit row in totals {
    first_tag = flock.draw_first_tag(row.flock_size, plan.seed, number)
    for column, scheme in plan.schemes {
      @waiting.clear()
      for i in 0..row.flock_size { @waiting.push(first_tag + u64(i)) }
      frames = @run_frames(plan, scheme)
      missed = @waiting.size
      heard = row.flock_size - missed
      row.tallies[column].add(Tally {
        stampedes: 1,
        complete: Int(missed == 0),
        frames,
        heard,
        missed,
      })
    }
  }
}

// Runs frames until every sheep is heard or the flock has gone, and returns how many it took.
fn Gate.run_frames(edit self, plan: Plan, scheme: Scheme) -> Int {
  var frames = 0
  while frames < plan.tries and not @waiting.is_empty() {
    frames += 1
    @places.fill(scheme, plan.slot_count, u64(frames), @waiting)
    @frame.run(@places, edit @waiting)
  }

  frames
}
