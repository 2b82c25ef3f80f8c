import ./fast_way/place_table

// Runs each scheme on each flock separately, for tests to check the fast way against.
pub fn plain_by_size(plan: Plan) -> List<SizeTallies> {
  plan.flock_sizes.map(flock_size => plan.plain_tallies(flock_size))
}

test "schemes and flocks on both sides of the fast way's limits, in any order, are tallied alike" {
  too_large = FlockSize(place_table.max_senders + 1)
  texts = each("17 2 1", "2 1:99,17:1 2", "1:99,17:1").words()
  var plan = Plan {
    schemes: texts.map(text => scheme.named(text)),
    flock_sizes: [12, 20],
    slot_count: 24,
    tries: 2,
    stampedes: 1,
    seed: 1,
  }

  plan.flock_sizes.insert(each(0, 1, 2), too_large)
  expect plan.run().by_size == plain_by_size(plan)
}
