# Stampede ear tag reader

A flock charges through one gate, and every ear tag transmits at once. This command shows how many a
reader would hear. Each tag repeats its burst in a few slots of a frame, chosen by its identity and
the frame number. The receiver reads a slot that holds a lone burst, cancels that burst's copies, and
carries on with whatever that uncovers. Sheep in a tangle that can't be undone are shown as missed.

## Running it

    stet build -o tmp/stampede
    tmp/stampede

That compares five schemes on flocks of 100 to 1,200 sheep in 1,000 slots. It's 140,000 frames, and
takes about 25 ms on four cores. Here's a part of the first table. The others show the sheep that
were missed, how often the whole flock was heard, and each scheme's best.

    Sheep heard, on average
    sheep             1             2             3             4  2:50,3:28,8:22
      500  303.4 ██▏     492.2 ███▌    499.9 ███▌    500.0 ███▌      499.7 ███▌
      750  354.8 ██▌     495.3 ███▌    749.9 █████▎  696.1 ████▉     748.6 █████▎
      850  363.8 ██▌     444.3 ███▏    383.9 ██▋     180.7 █▎        841.8 ██████
     1000  368.0 ██▌     364.3 ██▌     215.8 █▌       93.1 ▋         188.1 █▎

A scheme is the number of copies that a tag sends, or a mixture of COPIES:WEIGHT. With
`2:50,3:28,8:22`, a tag sends two copies half of the time, three 28% and eight 22%.

    tmp/stampede compare --scheme 3 --scheme 2:50,3:28,8:22 --sheep 750..950:25
    tmp/stampede compare --sheep 1000 --slots 1200 --tries 3 --runs 10000 --csv
    tmp/stampede compare --help

The whole flock arrives at once, and gets `--tries` frames, one by default. Tags that have been heard
fall silent, and the rest try again in new slots. `--csv` gives exact totals over all the stampedes.
There `complete` counts the stampedes with no sheep missed, and `frames` the frames that were used.

`watch` follows one stampede. Each picture is the frame after that line's cancelling.

    tmp/stampede watch --sheep 5 --slots 6 --seed 3

    Slots count from 0, and are empty (.), lone (o) or collided (#).

    Frame 1
      ##.#o#  5 tags send
      o#.#.#  read 189841209018 in slot 4, cancelled from 0 4
      .#.#.#  read 189841209015 in slot 0, cancelled from 0 3
      189841209014 is tangled in 3 5
      189841209016 is tangled in 1 3
      189841209017 is tangled in 1 5

    Heard 2 of 5 sheep, and missed 3.
    missed 189841209014
    missed 189841209016
    missed 189841209017

## Speed

A comparison goes the *fast way* if it has at most 32,768 sheep, 65,280 slots and 16 copies. Anything
larger, and `watch`, goes the *plain way*, which runs each flock alone. Both give the same figures.

A stampede's smaller flocks are parts of its larger ones, and a sheep that's heard in a flock is heard
in any part of it. So the fast way has only the largest flock send. Whenever the receiver is stuck, the
sheep that the next flock lacks are taken off the air, and it carries on. More flock sizes therefore
cost little. These times are on four cores with AVX-512, and are about 40% longer with AVX2.

| `compare` with | Plain way | Fast way |
|-|-|-|
| `--runs 20000` | 6.5 s, 1.8 MB | 0.22 s, 2.4 MB |
| `--sheep 700..1300:50 --slots 1200 --tries 3 --runs 10000` | 8.1 s, 1.9 MB | 0.37 s, 2.4 MB |

## How far to trust it

The proofs measure both ways against one short description of slowly rescanning every slot, which is
`missed` in src/tangle.stet. The main claim is on `Plan.run` in src/comparison.stet.

**Proved, for both ways**
- Every total of a comparison is what slow rescanning gives for that scheme and that flock size
  alone, through all the retries and stampedes. That's the sheep heard and missed, the complete
  stampedes and the frames used. So the two ways agree, and neither the other flocks and schemes nor
  the number of cores can change a figure.
- In each frame, the receiver hears just the sheep that rescanning recovers. It reports none that
  didn't send, and none twice. Just the others are carried to a retry, so no sheep is lost.
- A frame's slots are the sums of the bursts that were sent in them. A slot sounds empty, lone or
  collided just when it holds no burst, one or several, and a lone burst gives its sender.
  Cancelling a burst leaves no trace of it. The fast way's spare slots never sound lone.
- A tag sends as many copies as its scheme chose, in different slots, all inside the frame. The fast
  way's table has those same slots.
- The plain receiver works from the slots, since it's given only the frame. The fast one's
  cancelling loop is right whatever the table says of the sheep that it misses.
- A sheep that's heard in a flock is heard in any part of it. A sheep with a slot to itself is
  heard, and two that share all their slots are missed.
- The sheep heard and the percentage of complete stampedes are rounded down, by less than 0.1. So
  neither reaches the whole flock, or 100%, if any sheep was missed.

**Where the proofs stop**
- They start from the plan that the options give, and end at the totals and those two roundings. In
  `watch` they cover which sheep are heard and missed, and not the telling.
- Outside that loop, nothing keeps the fast way to the slots. It has the table and the flocks'
  sizes, and with one copy it uses the table to list the missed sheep for a retry. What's proved is
  that its figures are those of the plain receiver, which has neither.
- The description of rescanning uses the program's own random numbers, for where a flock starts, how
  many copies a tag chooses and where it puts them. Nothing is proved about how fair those are.
- They're about runs that finish. That a run does finish, without a panic, is only tested.

**Checked as it runs**
- The receivers' queues have room, a row of the table stays inside the slots, and no index or total
  goes out of range. A failure would stop the run before there's a report.
- The plain way still audits each reading against the flock. It's proved that none fails.

**Only tested**
- Copies are chosen in proportion to their weights and scattered evenly, and each seed and stampede
  has its own flock. The results agree with theory for one copy, and collapse where published
  figures say for three, four and the mixture.
- Reading the options, and refusing a scheme that doesn't fit.
- The text of the tables and the CSV, including "none" and "<0.01" for the sheep missed.
- The story that `watch` tells, which is checked line by line against a slow receiver.
- That the built program's vector code gives the plain way's totals, and one core the same report as
  many. The tests also compare both receivers with a second slow one, which shares no code with the
  description that the proofs use, but for where the copies go.
