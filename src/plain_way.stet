// The plain way to measure one scheme on one flock size, which runs each stampede by itself. It
// works for any setup.
import parallel
import ./flock { Flock, FlockSize, drawn_tags }
import ./setup { Count, Setup }
import ./sharing { parallel_parts, part_start }
import ./stampede
import ./tally { Tally }
import ./totals { outcome, totals_of }

fn tally_one(setup: Setup, flock_size: FlockSize, seed: u64, number: Int) -> Tally {
  claim result.shows(outcome(setup, drawn_tags(flock_size, seed, number)), flock_size, 1)

  var sheep = Flock.draw(flock_size, seed, number)
  stampede.run(setup, edit sheep, _ => {})
}

fn tally_part(setup: Setup, flock_size: FlockSize, seed: u64, start: Int, end: Int) -> Tally {
  require 0 <= start <= end
  claim result.shows(totals_of(setup, flock_size, seed, start, end), flock_size, end - start)

  var tally = Tally {}
  for number in start..end { tally.add(tally_one(setup, flock_size, seed, number)) }

  tally
}

// Runs stampedes on all cores. The flocks don't depend on the setup, so that designs are compared
// on the same sheep.
pub fn measure(setup: Setup, flock_size: FlockSize, stampedes: Count, seed: u64) -> Tally {
  claim result.shows(totals_of(setup, flock_size, seed, 0, stampedes), flock_size, stampedes)

  parts = parallel.filled_by(
    parallel_parts,
    part => tally_part(
      setup,
      flock_size,
      seed,
      part_start(part, stampedes),
      part_start(part + 1, stampedes),
    ),
  )
  var tally = Tally {}
  for part, each in parts {
    invariant tally.shows(
      totals_of(setup, flock_size, seed, 0, part_start(part, stampedes)),
      flock_size,
      part_start(part, stampedes),
    )

    proof totals.the_parts_add_up(
      setup,
      flock_size,
      seed,
      part_start(part, stampedes),
      part_start(part + 1, stampedes),
    )
    tally.add(each)
  }

  tally
}
