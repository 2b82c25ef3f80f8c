import ./scheme

test "rounding never hides a missed sheep" {
  stampedes = each(1, 2, 19, 20, 21, 199, 200, 201, 1_000_000_000_000)
  nearly_perfect = Tally {
    stampedes,
    complete: stampedes - 1,
    heard: 1000 * stampedes - 1,
    missed: 1,
  }

  expect heard_cell(nearly_perfect).starts_with("999.")
  expect missed_cell(nearly_perfect) is not "none" | "0.00"
  expect complete_cell(nearly_perfect) != "100.0%"
}

test "means are shown to a fixed number of places" {
  expect heard_cell(Tally { stampedes: 3, heard: 30 }) == "10.0"
  expect heard_cell(Tally { stampedes: 3, heard: 29 }) == "9.6"
  expect missed_cell(Tally { stampedes: 3 }) == "none"
  expect missed_cell(Tally { stampedes: 3, missed: 2 }) == "0.67"
  expect missed_cell(Tally { stampedes: 100, missed: 1 }) == "0.01"
  expect missed_cell(Tally { stampedes: 101, missed: 1 }) == "<0.01"
}

test "a bar has the same width however full it is" (amount: u16, spare: u16) {
  expect bar(amount, Int(amount) + spare).char_count() == bar_width
}

test "99% is enough, and any less isn't" {
  expect is_nearly_all_heard(Tally { heard: 990, missed: 10 })
  expect not is_nearly_all_heard(Tally { heard: 989, missed: 10 })
  expect not is_nearly_all_heard(Tally { missed: 1 })
}

fn tally_of(heard: Int, missed: Int, complete: Int) -> Tally {
  Tally { stampedes: 4, frames: 4, heard, missed, complete }
}

fn sample() -> Comparison {
  schemes: List<scheme.Scheme> = [scheme.named("1"), scheme.named("2:1,3:1")]
  Comparison {
    plan: Plan { schemes, flock_sizes: [5, 10], slot_count: 12, tries: 1, stampedes: 4, seed: 7 },
    by_size: [
      SizeTallies { flock_size: 5, tallies: [tally_of(15, 5, 1), tally_of(20, 0, 4)] },
      SizeTallies { flock_size: 10, tallies: [tally_of(18, 22, 0), tally_of(10, 30, 0)] },
    ],
  }
}

test "a report has its heading, three tables and a summary" {
  expect text(sample()) == """
    Each flock gets 1 frame of 12 slots. Each figure is from 4 stampedes, with seed 7.
    A scheme is the number of copies that a tag sends, or a mixture of COPIES:WEIGHT.

    Sheep heard, on average
    sheep           1     2:1,3:1
        5  3.7 ████▌   5.0 ██████
       10  4.5 █████▍  2.5 ███

    Sheep missed, on average
    sheep     1  2:1,3:1
        5  1.25     none
       10  5.50     7.50

    Stampedes in which every sheep was heard
    sheep      1  2:1,3:1
        5  25.0%   100.0%
       10   0.0%     0.0%

    Among the flocks that were tried
     scheme  mean copies  most heard  99% heard up to
          1         1.00   4.5 of 10             none
    2:1,3:1         2.50    5.0 of 5                5

    """
}

test "the heading gives the plan's own figures" {
  plan = Plan { ..sample().plan, slot_count: 1200, tries: 3, stampedes: 1, seed: 9 }
  expect heading(plan).lines()[0]
    == "Each flock gets 3 frames of 1,200 slots. Each figure is from 1 stampede, with seed 9."
}

test "the CSV has a heading, and a line for each scheme on each flock size" {
  expect csv_text(sample()).lines() == [
    "scheme,sheep,slots,tries,stampedes,heard,missed,complete,frames",
    "1,5,12,1,4,15,5,1,4",
    "1,10,12,1,4,18,22,0,4",
    `"2:1,3:1",5,12,1,4,20,0,4,4`,
    `"2:1,3:1",10,12,1,4,10,30,0,4`,
  ]
}

test "costs are rounded up, to two places" {
  expect cost_cell(0, 7) == "0.00"
  expect cost_cell(1, 1_000_000_000_000) == "0.01"
  expect cost_cell(21, 7) == "3.00"
  expect cost_cell(7, 100) == "0.07"
  expect cost_cell(10, 3) == "3.34"
  expect cost_cell(1999, 1000) == "2.00"
  expect cost_cell(Int.max_value(), 1) == "{Int.max_value()}.00"
  expect cost_cell(each(0, 5), 0) == "-"
}

test "a stream's heading says how the flock arrives, and whether the reader backs off" {
  (stream, start, line) = each(
    (
      Stream {},
      "Each flock gets",
      "The flock arrives all at once, and the reader doesn't back off.",
    ),
    (
      Stream { backs_off: true },
      "Each flock gets",
      "The flock arrives all at once, and the reader backs off.",
    ),
    (
      Stream { spread: 1200 },
      "Each sheep gets",
      "The flock arrives over 1,200 frames, and the reader doesn't back off.",
    ),
  )
  lines = heading(Plan { ..sample().plan, stream }).lines()
  expect lines[0].starts_with(start) and lines[1] == line
}

test "a stream's report has two more tables" {
  var results = sample()
  results.plan.stream = Stream { spread: 2, backs_off: true }
  results.by_size[0].tallies[0] = Tally { ..tally_of(15, 5, 1), bursts: 20, waited: 1 }
  results.by_size[0].tallies[1] = Tally { ..tally_of(20, 0, 4), bursts: 50 }
  results.by_size[1].tallies[0] = Tally { ..tally_of(18, 22, 0), bursts: 180, waited: 27 }
  results.by_size[1].tallies[1] = Tally { ..tally_of(0, 40, 0), bursts: 100 }
  expect text(results).contains("""
       10   0.0%     0.0%

    Bursts sent per sheep heard
    sheep      1  2:1,3:1
        5   1.34     2.50
       10  10.00        -

    Frames waited per sheep heard
    sheep     1  2:1,3:1
        5  0.07     0.00
       10  1.50        -

    Among the flocks that were tried
    """)
}
