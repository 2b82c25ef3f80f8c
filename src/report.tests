test "rounding never hides a missed sheep" {
  stampedes = each(1, 2, 19, 20, 21, 199, 200, 201, 1_000_000_000_000)
  nearly_perfect = Tally { stampedes, heard: 1000 * stampedes - 1, missed: 1 }
  expect heard_cell(nearly_perfect).starts_with("999.")
  expect missed_cell(nearly_perfect) is not "none" | "0.00"
}

test "means are shown to a fixed number of places" {
  expect heard_cell(Tally { stampedes: 3, heard: 30 }) == "10.0"
  expect heard_cell(Tally { stampedes: 3, heard: 29 }) == "9.6"
  expect missed_cell(Tally { stampedes: 3 }) == "none"
  expect missed_cell(Tally { stampedes: 3, missed: 2 }) == "0.67"
  expect missed_cell(Tally { stampedes: 100, missed: 1 }) == "0.01"
  expect missed_cell(Tally { stampedes: 101, missed: 1 }) == "<0.01"
}
