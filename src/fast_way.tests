import sim
import ./comparison { plain_by_size }

fn check(plan: Plan) {
  expect part_of(plan) == plan
  expect run(plan) == plain_by_size(plan)
}

fn plan_of(schemes: [Str], take flock_sizes: List<flock.FlockSize>, slot_count: Int) -> Plan {
  Plan {
    schemes: schemes.map(text => scheme.named(text)),
    flock_sizes,
    slot_count,
    tries: 3,
    stampedes: 2,
    seed: 1,
  }
}

fn any_scheme(most_copies: Int) -> scheme.Scheme {
  shares = List.filled_by(1 + Sim.below(3), _ => {
    copies = 1 + Sim.below(min(most_copies, sim.one_of([2, 5, place_table.max_copies])))
    "{copies}:{sim.one_of([1, 2, 9, 4_294_967_295])}"
  })

  scheme.named(shares.join(","))
}

test "generated plans give the plain way's tallies" (seed: u64) {
  slot_count = 1 + Sim.below(sim.one_of([4, 20, 80]))
  plan = Plan {
    schemes: List.filled_by(1 + Sim.below(3), _ => any_scheme(slot_count)),
    flock_sizes: List
      .filled_by(1 + Sim.below(5), _ => flock.FlockSize(1 + Sim.below(2 * slot_count)))
      .sorted(),
    slot_count,
    tries: 1 + Sim.below(4),
    stampedes: 1 + Sim.below(3),
    seed,
  }

  check(plan)
}

test "the usual schemes give the plain way's tallies, on both sides of their collapse" {
  check(plan_of(["1", "2", "3", "4", "2:50,3:28,8:22"], [100, 750, 800, 900, 950, 1200], 1000))
}

// The frame has its own loops for each width of row, with and without long senders.
test "every shape of scheme gives the plain way's tallies, with and without retries" {
  text = each("1", "2", "3", "4", "5", "1:9,3:1", "1:1,2:3", "2:9,5:1", "2:1,3:5,9:1", "3:1,4:1")
  check(Plan { ..plan_of([text], [1, 20, 35, 45, 55, 70, 110], 64), tries: each(1, 2, 6) })
}

test "flocks that aren't parts of each other are run apart" {
  check(Plan { ..plan_of(["2"], [10, 8000, 10_000], 9000), seed: 79_294_486, stampedes: 1 })
  check(plan_of(["1", "3"], [9, 20, 12, 12, 15, 3], 16))
}

test "no flock is lost or repeated when the sizes are done in batches" {
  sizes = List.filled_by(sizes_in_a_batch + each(0, 1, 5), i => flock.FlockSize(i + 1))
  check(plan_of(["1", "3"], sizes, 100))
}

test "no stampede is lost or repeated when the fast way shares them out among the cores" {
  stampedes = each(parallel_parts - 1, parallel_parts, 3 * parallel_parts + 1)
  check(Plan { ..plan_of(["2"], [5, 7], 8), stampedes })
}

test "the largest flock that fits is read in the largest frame, and jams the smallest" {
  (text, slot_count) = each(("1:1,2:3,16:1", place_table.max_slots), ("1", 1), ("16", 16))
  check(Plan { ..plan_of([text], [place_table.max_senders], slot_count), tries: 1, stampedes: 1 })
}

test "a flock that's too large is left to the plain way" {
  too_large = FlockSize(place_table.max_senders + 1)
  expect part_of(plan_of(["2"], [5, too_large], 8)) == plan_of(["2"], [5], 8)
  expect part_of(plan_of([], [too_large], 8)) == plan_of([], [], 8)
}

test "a scheme with too many copies is left to the plain way" {
  expect part_of(plan_of(["2", "2:9,17:1"], [5], 20)) == plan_of(["2"], [5], 20)
}

test "a frame that's too wide is left to the plain way" {
  too_wide = place_table.max_slots + 1
  expect part_of(plan_of(["2"], [5], too_wide)) == plan_of([], [], too_wide)
}

test "any stream is left to the plain way, which counts its costs" {
  stream = setup.Stream {}
  expect part_of(Plan { ..plan_of(["2"], [5], 8), stream }) == plan_of([], [], 8)
}
