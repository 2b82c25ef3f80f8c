// What `watch` prints, from the real main. watch.tests checks many more stories against a model.
import server/scenarios
import ./main { output_of }

with scenarios

// A flock that arrives at once.

test "by default, watching follows 12 sheep that send two copies in 16 slots" {
  expect output_of("watch") == """
    Slots count from 0, and are empty (.), lone (o) or collided (#).

    Frame 1
      #o#o.##.###ooo#.  12 tags send
      #.#o.##.###ooo#.  read 193217682240 in slot 1, cancelled from 1 5
      #.#..##.o##ooo#.  read 193217682245 in slot 3, cancelled from 3 8
      #.#..o#.o##.oo#.  read 193217682236 in slot 11, cancelled from 5 11
      #.o..o#.o##..o#.  read 193217682247 in slot 12, cancelled from 2 12
      #.o..o#.o##...#.  read 193217682244 in slot 13, cancelled from 0 13
      #.o..o#..##...o.  read 193217682238 in slot 8, cancelled from 8 14
      #.o...#..##...o.  read 193217682239 in slot 5, cancelled from 5 10
      o.....#..##...o.  read 193217682242 in slot 2, cancelled from 0 2
      ......#..##.....  read 193217682243 in slot 14, cancelled from 0 14
      193217682237 is tangled in 9 10
      193217682241 is tangled in 6 10
      193217682246 is tangled in 6 9

    Heard 9 of 12 sheep, and missed 3.
    missed 193217682237
    missed 193217682241
    missed 193217682246

    """
}

// In the first frame, three sheep share slots 1, 3 and 5 in a ring.
test "watching shows a tangle, and the retry that undoes it" {
  expect output_of("watch --sheep 5 --slots 6 --tries 9 --seed 3") == """
    Slots count from 0, and are empty (.), lone (o) or collided (#).

    Frame 1
      ##.#o#  5 tags send
      o#.#.#  read 189841209018 in slot 4, cancelled from 0 4
      .#.#.#  read 189841209015 in slot 0, cancelled from 0 3
      189841209014 is tangled in 3 5
      189841209016 is tangled in 1 3
      189841209017 is tangled in 1 5

    Frame 2
      #oo.oo  3 tags send
      #.o.o.  read 189841209017 in slot 1, cancelled from 1 5
      o...o.  read 189841209014 in slot 2, cancelled from 0 2
      ......  read 189841209016 in slot 4, cancelled from 0 4

    Heard 5 of 5 sheep, and missed 0.

    """
}

test "with no retry, the tangled sheep are named as missed" {
  expect output_of("watch --sheep 5 --slots 6 --seed 3").lines().last_items(4) == [
    "Heard 2 of 5 sheep, and missed 3.",
    "missed 189841209014",
    "missed 189841209016",
    "missed 189841209017",
  ]
}

test "a watched scheme may have as many copies as there are slots" {
  expect output_of("watch --scheme 3 --slots 3 --sheep 1")
    .ends_with("Heard 1 of 1 sheep, and missed 0.\n")
}

test "watching draws a frame of 40 slots, and a mixture's different numbers of copies" {
  expect output_of("watch --scheme 1:1,3:1 --sheep 7 --slots 40 --tries 2 --seed 3") == """
    Slots count from 0, and are empty (.), lone (o) or collided (#).

    Frame 1
      ........o.o.o.............o.oo#...#..o..  7 tags send
      ..........o...............o.oo#...#.....  read 189841209017 in slot 8, cancelled from 8 12 37
      ..........................o.o.#...o.....  read 189841209019 in slot 10, cancelled from 10 29 34
      ............................o.#...o.....  read 189841209014 in slot 26, cancelled from 26
      ..............................#...o.....  read 189841209016 in slot 28, cancelled from 28
      ..............................#.........  read 189841209018 in slot 34, cancelled from 34
      189841209013 is tangled in 30
      189841209015 is tangled in 30

    Frame 2
      ..o.....oo.........................o....  2 tags send
      ........oo.........................o....  read 189841209013 in slot 2, cancelled from 2
      ........................................  read 189841209015 in slot 8, cancelled from 8 9 35

    Heard 7 of 7 sheep, and missed 0.

    """
}

test "watching a wide frame draws nothing, and agrees with a comparison's first stampede" {
  story = output_of("watch --scheme 3 --sheep 50 --slots 41 --seed 4")
  heard = story.count("  read ")
  missed = story.count("\nmissed ")
  expect heard + missed == 50 and not story.contains("#")
  expect output_of("compare --csv --scheme 3 --sheep 50 --slots 41 --seed 4 --runs 1")
    .ends_with(",{heard},{missed},0,1\n")
}

// Streams and backing off.

test "watching a stream shows arrivals, groups and a sheep that leaves" {
  expect output_of("watch --scheme 2 --sheep 8 --slots 5 --tries 3 --seed 6 --spread 3 --backoff")
    == """
      Slots count from 0, and are empty (.), lone (o) or collided (#).

      Frame 1, group 0 of 1
        3 sheep arrive
        #.##.  3 tags send
        210839962215 is tangled in 2 3
        210839962216 is tangled in 0 3
        210839962217 is tangled in 0 2

      Frame 2, group 0 of 2
        3 sheep arrive
        ##oo.  3 tags send
        #o.o.  read 210839962216 in slot 2, cancelled from 1 2
        oo...  read 210839962220 in slot 3, cancelled from 0 3
        .....  read 210839962218 in slot 1, cancelled from 0 1

      Frame 3, group 1 of 2
        2 sheep arrive
        #o#oo  4 tags send
        #.#.o  read 210839962217 in slot 1, cancelled from 1 3
        #.#..  read 210839962219 in slot 4, cancelled from 2 4
        210839962215 is tangled in 0 2
        210839962221 is tangled in 0 2
        210839962215 leaves unheard

      Frame 4, group 0 of 2
        o.o..  1 tag sends
        .....  read 210839962222 in slot 0, cancelled from 0 2

      Frame 5, group 0 of 1
        o..o.  1 tag sends
        .....  read 210839962221 in slot 0, cancelled from 0 3

      Heard 7 of 8 sheep, and missed 1.
      missed 210839962215

      """
}

test "watching a thin stream shows its silent frames" {
  expect output_of("watch --scheme 2 --sheep 3 --slots 4 --tries 1 --seed 1 --spread 5") == """
    Slots count from 0, and are empty (.), lone (o) or collided (#).

    Frame 1
      1 sheep arrives
      o..o  1 tag sends
      ....  read 193217682242 in slot 0, cancelled from 0 3

    Frame 2
      1 sheep arrives
      ..oo  1 tag sends
      ....  read 193217682243 in slot 2, cancelled from 2 3

    Frame 3
      ....  0 tags send

    Frame 4
      1 sheep arrives
      o..o  1 tag sends
      ....  read 193217682244 in slot 0, cancelled from 0 3

    Heard 3 of 3 sheep, and missed 0.

    """
}

test "watching a thin stream in a wide frame tells its silent frames without pictures" {
  expect output_of(
    "watch --scheme 3 --sheep 3 --slots 1000000 --tries 2 --seed 2 --spread 9 --backoff "
      + "--chatty 2"
  ) == """
    Frame 1, group 0 of 1
      1 sheep arrives
      1 tag sends
      read 028086780777 in slot 75082, cancelled from 75082 262811 667672

    Frame 2, group 0 of 1
      0 tags send

    Frame 3, group 0 of 1
      0 tags send

    Frame 4, group 0 of 1
      1 sheep arrives
      1 tag sends
      read 028086780778 in slot 272218, cancelled from 272218 480340 560491

    Frame 5, group 0 of 1
      1 tag sends
      read 028086780778 in slot 126873, cancelled from 126873 528213 552584

    Frame 6, group 0 of 1
      0 tags send

    Frame 7, group 0 of 1
      1 sheep arrives
      1 tag sends
      read 028086780779 in slot 290913, cancelled from 290913 873767 919106

    Heard 3 of 3 sheep, and missed 0.

    """
}

// README.md gives these figures. A missed sheep that was ever called was tangled then.
test "with more groups than tries, most of the missed sheep are never called" {
  lines =
    output_of("watch --scheme 3 --sheep 2400 --slots 100 --tries 4 --spread 20 --backoff").lines()
  missed = lines.filter_map(line => line.strip_prefix("missed "))
  tangled = Set.of(
    lines.filter(line => line.contains(" is tangled ")).filter_map(line => line.words().first())
  )
  expect missed.size == 1282 and missed.count(tag => not tangled.has(tag)) == 1095
  expect lines.has("Frame 5, group 1 of 8")
}

// Chatty tags.

test "a chatty tag is shown tangled among the rest, and doesn't leave unheard" {
  expect output_of("watch --scheme 2 --sheep 5 --slots 5 --tries 2 --seed 9 --chatty 2") == """
    Slots count from 0, and are empty (.), lone (o) or collided (#).

    Frame 1
      5 sheep arrive
      .o###  5 tags send
      ..###  read 000710130496 in slot 1, cancelled from 1 4
      000710130493 is tangled in 3 4
      000710130494 is tangled in 2 3
      000710130495 is tangled in 2 4
      000710130497 is tangled in 3 4

    Frame 2
      .####  5 tags send
      000710130493 is tangled in 1 2
      000710130494 is tangled in 2 4
      000710130495 is tangled in 2 3
      000710130496 is tangled in 3 4
      000710130497 is tangled in 1 3
      000710130493 leaves unheard
      000710130494 leaves unheard
      000710130495 leaves unheard
      000710130497 leaves unheard

    Heard 1 of 5 sheep, and missed 4.
    missed 000710130493
    missed 000710130494
    missed 000710130495
    missed 000710130497

    """
}

test "a chatty tag only sends while it's in range and its group is called" {
  expect output_of(
    "watch --scheme 2 --sheep 8 --slots 5 --tries 3 --seed 34 --spread 3 --backoff --chatty 3"
  ) == """
    Slots count from 0, and are empty (.), lone (o) or collided (#).

    Frame 1, group 0 of 1
      3 sheep arrive
      .#ooo  3 tags send
      .#.oo  read 198859654510 in slot 2, cancelled from 1 2
      .o..o  read 198859654512 in slot 3, cancelled from 1 3
      .....  read 198859654511 in slot 4, cancelled from 1 4

    Frame 2, group 0 of 1
      3 sheep arrive
      .#.##  4 tags send
      198859654512 is tangled in 3 4
      198859654513 is tangled in 1 4
      198859654514 is tangled in 1 3
      198859654515 is tangled in 1 3

    Frame 3, group 1 of 2
      2 sheep arrive
      #o#o.  3 tags send
      #.oo.  read 198859654517 in slot 1, cancelled from 1 2
      o.o..  read 198859654513 in slot 3, cancelled from 0 3
      .....  read 198859654515 in slot 2, cancelled from 0 2

    Frame 4, group 0 of 2
      ...##  2 tags send
      198859654514 is tangled in 3 4
      198859654516 is tangled in 3 4
      198859654514 leaves unheard

    Frame 5, group 0 of 1
      ..o.o  1 tag sends
      .....  read 198859654516 in slot 2, cancelled from 2 4

    Heard 7 of 8 sheep, and missed 1.
    missed 198859654514

    """
}

test "a chatty tag that's read again gets the usual line" {
  expect output_of("watch --scheme 2 --sheep 4 --slots 5 --tries 2 --seed 8 --chatty 1") == """
    Slots count from 0, and are empty (.), lone (o) or collided (#).

    Frame 1
      4 sheep arrive
      o##.#  4 tags send
      .##.o  read 225684230688 in slot 0, cancelled from 0 4
      .##..  read 225684230690 in slot 4, cancelled from 2 4
      225684230687 is tangled in 1 2
      225684230689 is tangled in 1 2

    Frame 2
      oo#o#  4 tags send
      .o#o#  read 225684230690 in slot 0, cancelled from 0 2
      ..#oo  read 225684230688 in slot 1, cancelled from 1 4
      ..o.o  read 225684230687 in slot 3, cancelled from 2 3
      .....  read 225684230689 in slot 4, cancelled from 2 4

    Heard 4 of 4 sheep, and missed 0.

    """
}

test "each reading of a chatty tag is shown, but its sheep is counted once" {
  story = output_of("watch --sheep 2 --slots 4 --tries 3 --spread 10 --chatty 1")
  expect story.count("  read ") == 4 and not story.contains("leaves unheard")
  expect story.ends_with("Heard 2 of 2 sheep, and missed 0.\n")
}
