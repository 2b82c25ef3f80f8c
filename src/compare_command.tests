// What `compare` prints, from the real main.
import server/scenarios
import ./main { output_of }
import ./plain_way
import ./scheme
import ./setup { Setup }

with scenarios

const rush_heading = "scheme,sheep,slots,tries,stampedes,heard,missed,complete,frames"
const stream_heading = "{rush_heading},spread,backoff,bursts,waited"
const chatty_heading = "{stream_heading},chatty"

fn check_csv(options: Str, heading: Str, lines: [Str]) {
  expect output_of("compare --csv {options}") == "{heading}\n{lines.join("\n")}\n"
}

// Choosing what to compare.

test "each option reaches the simulation" {
  setup = Setup { scheme: scheme.named("3"), slot_count: 11, tries: 2 }
  tally = plain_way.measure(setup, 12, 30, 9)
  printed = output_of(
    "compare --csv --scheme 1 --scheme 3 --sheep 4,12 --slots 11 --tries 2 --runs 30 --seed 9"
  )
  expect printed.lines().size == 5
  expect printed.ends_with(
    "\n3,12,11,2,30,{tally.heard},{tally.missed},{tally.complete},{tally.frames}\n"
  )
}

test "the usual schemes are those that fit the frame" {
  expect output_of("compare --slots 3 --runs 1")
    .lines()
    .any(line => line.words().list() == ["sheep", "1", "2", "3"])
}

test "the usual flocks in three slots are tried once each" {
  options = "--slots 3 --runs 4"
  check_csv(options, rush_heading, [
    "1,1,3,1,4,4,0,4,4",
    "1,2,3,1,4,6,2,3,4",
    "1,3,3,1,4,3,9,0,4",
    "2,1,3,1,4,4,0,4,4",
    "2,2,3,1,4,4,4,2,4",
    "2,3,3,1,4,2,10,0,4",
    "3,1,3,1,4,4,0,4,4",
    "3,2,3,1,4,0,8,0,4",
    "3,3,3,1,4,0,12,0,4",
  ])
}

test "a second --sheep replaces the first" {
  expect output_of("compare --csv --runs 1 --sheep 5 --sheep 9")
    == output_of("compare --csv --runs 1 --sheep 9")
}

test "overlapping sizes are tried once and in order, even with the largest seed" {
  options = "--scheme 2:7 --scheme 1 --sheep 99 --sheep 9,3..10:3,4 --slots 8 --tries 2 "
    + "--runs 65 --seed 18446744073709551615"
  check_csv(options, rush_heading, [
    "2,3,8,2,65,195,0,65,73",
    "2,4,8,2,65,260,0,65,81",
    "2,6,8,2,65,366,24,55,112",
    "2,9,8,2,65,365,220,13,130",
    "1,3,8,2,65,185,10,60,91",
    "1,4,8,2,65,242,18,56,104",
    "1,6,8,2,65,340,50,41,127",
    "1,9,8,2,65,398,187,13,130",
  ])
}

test "a comma in --sheep separates sizes, even where it could mark thousands" {
  options = "--scheme 3 --sheep 10,500 --slots 1000 --tries 1 --runs 2 --seed 1"
  check_csv(options, rush_heading, [
    "3,10,1000,1,2,20,0,2,2",
    "3,500,1000,1,2,1000,0,2,2",
  ])
}

test "a seed repeats its report, and another seed has other flocks" {
  first = output_of("compare --slots 20 --runs 5 --seed 1")
  expect output_of("compare --slots 20 --runs 5 --seed 1") == first
  other = output_of("compare --slots 20 --runs 5 --seed 2")
  expect other.lines()[1..] != first.lines()[1..]
}

// The tables, and the capacities in the last of them.

test "two slots never miss one sheep, and always miss two that send two copies" {
  report_text = output_of("compare --slots 2 --scheme 2 --sheep 1,2 --runs 3")
  expect report_text.contains("Sheep missed, on average\nsheep     2\n    1  none\n    2  2.00\n")
}

test "a rare miss shows as <0.01, and keeps the other tables from looking perfect" {
  expect output_of(
    "compare --scheme 2 --scheme 3 --sheep 2,6 --slots 20 --tries 1 --runs 300 --seed 1"
  ) == """
    Each flock gets 1 frame of 20 slots. Each figure is from 300 stampedes, with seed 1.
    A scheme is the number of copies that a tag sends, or a mixture of COPIES:WEIGHT.

    Sheep heard, on average
    sheep           2           3
        2  1.9 ██      1.9 ██
        6  5.7 █████▊  5.9 ██████

    Sheep missed, on average
    sheep      2      3
        2  <0.01  <0.01
        6   0.21   0.04

    Stampedes in which every sheep was heard
    sheep      2      3
        2  99.6%  99.6%
        6  91.0%  98.6%

    Among the flocks that were tried
    scheme  mean copies  most heard  99% heard up to
         2         2.00    5.7 of 6                2
         3         3.00    5.9 of 6                6

    """
}

test "a flock that's exactly 99% heard is within the capacity" {
  expect output_of("compare --scheme 3 --sheep 10,20,25 --slots 40 --tries 1 --runs 10 --seed 27")
    == """
      Each flock gets 1 frame of 40 slots. Each figure is from 10 stampedes, with seed 27.
      A scheme is the number of copies that a tag sends, or a mixture of COPIES:WEIGHT.

      Sheep heard, on average
      sheep            3
         10  10.0 ██▍
         20  19.8 ████▊
         25  24.6 ██████

      Sheep missed, on average
      sheep     3
         10  none
         20  0.20
         25  0.40

      Stampedes in which every sheep was heard
      sheep       3
         10  100.0%
         20   90.0%
         25   80.0%

      Among the flocks that were tried
      scheme  mean copies  most heard  99% heard up to
           3         3.00  24.6 of 25               20

      """
}

test "there's no capacity if the smallest flock falls short" {
  expect output_of(
    "compare --scheme 2 --scheme 3 --sheep 4,12 --slots 60 --tries 1 --runs 30 --seed 105"
  ) == """
    Each flock gets 1 frame of 60 slots. Each figure is from 30 stampedes, with seed 105.
    A scheme is the number of copies that a tag sends, or a mixture of COPIES:WEIGHT.

    Sheep heard, on average
    sheep            2            3
        4   3.9 █▉       4.0 ██
       12  11.9 █████▉  12.0 ██████

    Sheep missed, on average
    sheep     2     3
        4  0.07  none
       12  0.07  none

    Stampedes in which every sheep was heard
    sheep      2       3
        4  96.6%  100.0%
       12  96.6%  100.0%

    Among the flocks that were tried
    scheme  mean copies  most heard  99% heard up to
         2         2.00  11.9 of 12             none
         3         3.00  12.0 of 12               12

    """
}

test "a capacity stops at a dip, though a larger flock is 99% heard" {
  expect output_of(
    "compare --scheme 1 --scheme 3 --scheme 2:50,3:28,8:22 --sheep 260,140,180,100 "
      + "--slots 100 --tries 6 --runs 20 --seed 1 --backoff"
  ) == """
    Each flock gets 6 frames of 100 slots. Each figure is from 20 stampedes, with seed 1.
    The flock arrives all at once, and the reader backs off.
    A scheme is the number of copies that a tag sends, or a mixture of COPIES:WEIGHT.

    Sheep heard, on average
    sheep             1             3  2:50,3:28,8:22
      100  100.0 ██▎     100.0 ██▎       100.0 ██▎
      140  140.0 ███▏    140.0 ███▏      140.0 ███▏
      180  175.5 ████    176.3 ████      176.3 ████
      260  192.0 ████▍   259.8 ██████    256.0 █████▉

    Sheep missed, on average
    sheep      1     3  2:50,3:28,8:22
      100   none  none            none
      140   none  none            none
      180   4.50  3.70            3.65
      260  68.00  0.15            4.00

    Stampedes in which every sheep was heard
    sheep       1       3  2:50,3:28,8:22
      100  100.0%  100.0%          100.0%
      140  100.0%  100.0%          100.0%
      180   20.0%   85.0%           70.0%
      260    0.0%   95.0%           25.0%

    Bursts sent per sheep heard
    sheep     1     3  2:50,3:28,8:22
      100  2.01  5.43            6.65
      140  2.56  5.99            7.22
      180  2.68  7.16            8.68
      260  3.72  7.41            9.00

    Frames waited per sheep heard
    sheep     1     3  2:50,3:28,8:22
      100  1.01  1.21            1.25
      140  1.56  1.51            1.51
      180  2.22  3.03            2.83
      260  2.60  3.44            3.46

    Among the flocks that were tried
            scheme  mean copies    most heard  99% heard up to
                 1         1.00  192.0 of 260              140
                 3         3.00  259.8 of 260              140
    2:50,3:28,8:22         3.60  256.0 of 260              140

    """
}

// Comparisons that go partly the fast way, and partly the plain way.

test "flocks on both sides of the fast way's limit keep their order and figures" {
  options =
    "--scheme 3 --scheme 1 --sheep 32769,500,32768 --slots 40000 --tries 2 --runs 1 --seed 3"
  check_csv(options, rush_heading, [
    "3,500,40000,2,1,500,0,1,1",
    "3,32768,40000,2,1,32768,0,1,2",
    "3,32769,40000,2,1,32769,0,1,2",
    "1,500,40000,2,1,500,0,1,2",
    "1,32768,40000,2,1,26115,6653,0,2",
    "1,32769,40000,2,1,26113,6656,0,2",
  ])
}

test "schemes on both sides of the fast way's limit keep their order and figures" {
  options = "--scheme 3 --scheme 2:90,17:10 --scheme 1 --scheme 2:90,16:10 --sheep 40,70,95 "
    + "--slots 100 --tries 2 --runs 5 --seed 4"
  check_csv(options, rush_heading, [
    "3,40,100,2,5,200,0,5,5",
    "3,70,100,2,5,350,0,5,5",
    "3,95,100,2,5,356,119,1,10",
    `"2:90,17:10",40,100,2,5,200,0,5,6`,
    `"2:90,17:10",70,100,2,5,348,2,4,10`,
    `"2:90,17:10",95,100,2,5,473,2,4,10`,
    "1,40,100,2,5,196,4,4,10",
    "1,70,100,2,5,304,46,0,10",
    "1,95,100,2,5,358,117,0,10",
    `"2:90,16:10",40,100,2,5,200,0,5,6`,
    `"2:90,16:10",70,100,2,5,348,2,4,10`,
    `"2:90,16:10",95,100,2,5,470,5,3,10`,
  ])
}

// Streams and backing off.

test "backing off clears a jam that never clears by itself" {
  options = "--scheme 1 --scheme 3 --sheep 3000 --slots 1000 --tries 10 --runs 2 --seed 1"
  check_csv("{options} --spread 1", stream_heading, [
    "1,3000,1000,10,2,5028,972,0,20,1,0,41674,26926",
    "3,3000,1000,10,2,23,5977,0,20,1,0,179691,104",
  ])
  check_csv("{options} --backoff", stream_heading, [
    "1,3000,1000,10,2,5948,52,0,20,1,1,20886,25892",
    "3,3000,1000,10,2,6000,0,2,12,1,1,44631,20769",
  ])
}

test "light, busy and overcrowded streams have their known totals" {
  options =
    "--scheme 3 --scheme 2:50,3:28,8:22 --sheep 7,1000,1700 --slots 100 --tries 4 --runs 3 --seed 5"
  check_csv("{options} --spread 20", stream_heading, [
    "3,7,100,4,3,21,0,3,54,20,0,63,0",
    "3,1000,100,4,3,3000,0,3,60,20,0,9000,0",
    "3,1700,100,4,3,493,4607,0,69,20,0,58200,479",
    `"2:50,3:28,8:22",7,100,4,3,21,0,3,54,20,0,103,0`,
    `"2:50,3:28,8:22",1000,100,4,3,3000,0,3,60,20,0,10869,20`,
    `"2:50,3:28,8:22",1700,100,4,3,657,4443,0,69,20,0,67610,487`,
  ])
  check_csv("{options} --spread 20 --backoff", stream_heading, [
    "3,7,100,4,3,21,0,3,54,20,1,63,0",
    "3,1000,100,4,3,3000,0,3,60,20,1,9000,0",
    "3,1700,100,4,3,2890,2210,0,69,20,1,10695,3741",
    `"2:50,3:28,8:22",7,100,4,3,21,0,3,54,20,1,103,0`,
    `"2:50,3:28,8:22",1000,100,4,3,3000,0,3,60,20,1,10869,20`,
    `"2:50,3:28,8:22",1700,100,4,3,3357,1743,0,69,20,1,15130,4045`,
  ])
}

test "a stream that backs off in two slots has its known totals" {
  options = "--scheme 1 --scheme 2 --sheep 1,2,5,9 --slots 2 --tries 9 --runs 4 --seed 1"
  check_csv("{options} --spread 2 --backoff", stream_heading, [
    "1,1,2,9,4,4,0,4,4,2,1,4,0",
    "1,2,2,9,4,8,0,4,8,2,1,8,0",
    "1,5,2,9,4,20,0,4,24,2,1,63,60",
    "1,9,2,9,4,28,8,1,39,2,1,117,120",
    "2,1,2,9,4,4,0,4,4,2,1,8,0",
    "2,2,2,9,4,8,0,4,8,2,1,16,0",
    "2,5,2,9,4,18,2,2,38,2,1,94,78",
    "2,9,2,9,4,22,14,0,40,2,1,156,117",
  ])
}

// Chatty tags.

test "chatty tags have their known totals alone, in a stream and with backing off" {
  check_csv(
    "--scheme 3 --sheep 150 --runs 2 --slots 100 --tries 3 --seed 12 --chatty 10",
    chatty_heading,
    ["3,150,100,3,2,39,261,0,6,1,0,2595,33,10"],
  )
  check_csv(
    "--scheme 1 --sheep 1,12 --runs 1 --slots 5 --tries 3 --seed 1 --spread 2 --chatty 1",
    chatty_heading,
    ["1,1,5,3,1,1,0,1,1,2,0,1,0,1", "1,12,5,3,1,7,5,0,4,2,0,36,5,1"],
  )
  check_csv(
    "--scheme 2:50,3:28,8:22 --sheep 90 --runs 2 --slots 20 --tries 3 --seed 11 "
      + "--spread 4 --backoff --chatty 7",
    chatty_heading,
    [`"2:50,3:28,8:22",90,20,3,2,41,139,0,12,4,1,576,44,7`],
  )
  check_csv(
    "--scheme 1 --scheme 3 --sheep 1400 --runs 3 --slots 100 --tries 4 --seed 5 "
      + "--spread 20 --backoff --chatty 1000000",
    chatty_heading,
    [
      "1,1400,100,4,3,2440,1760,0,69,20,1,7717,3122,1000000",
      "3,1400,100,4,3,4008,192,1,67,20,1,13509,3228,1000000",
    ],
  )
}

test "--chatty alone gives the tables of --spread 1, with one more line in the heading" {
  (one_in, line) = each(
    (1, "No tag falls silent."),
    (2, "One tag in 2 doesn't fall silent."),
    (1000, "One tag in 1,000 doesn't fall silent."),
  )
  command = "compare --slots 10 --sheep 9 --tries 3 --runs 2 --chatty {one_in}"
  printed = output_of(command)
  expect printed == output_of("{command} --spread 1")
  lines = printed.lines()
  expect lines[1].starts_with("The flock arrives all at once") and lines[2] == line
  expect lines[3].starts_with("A scheme is") and lines.has("Bursts sent per sheep heard")
}

test "a chatty stream's tables show no costs where no sheep was heard" {
  expect output_of(
    "compare --scheme 1 --scheme 2 --sheep 3,60 --slots 2 --tries 3 --runs 5 "
      + "--seed 4 --spread 2 --chatty 1000"
  ) == """
    Each sheep gets 3 frames of 2 slots. Each figure is from 5 stampedes, with seed 4.
    The flock arrives over 2 frames, and the reader doesn't back off.
    One tag in 1,000 doesn't fall silent.
    A scheme is the number of copies that a tag sends, or a mixture of COPIES:WEIGHT.

    Sheep heard, on average
    sheep           1           2
        3  3.0 ██████  1.0 ██
       60  0.0         0.0

    Sheep missed, on average
    sheep      1      2
        3   none   2.00
       60  60.00  60.00

    Stampedes in which every sheep was heard
    sheep       1     2
        3  100.0%  0.0%
       60    0.0%  0.0%

    Bursts sent per sheep heard
    sheep     1      2
        3  1.27  18.00
       60     -      -

    Frames waited per sheep heard
    sheep     1     2
        3  0.27  2.00
       60     -     -

    Among the flocks that were tried
    scheme  mean copies  most heard  99% heard up to
         1         1.00    3.0 of 3                3
         2         2.00    1.0 of 3             none

    """
}
