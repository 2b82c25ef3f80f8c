# Stampede ear tag reader

A flock charges through one gate, and every ear tag transmits at once. This command shows how many a
reader would hear. Each tag repeats its burst in a few slots of a frame, chosen by its identity and
the frame number. The receiver reads a slot that holds a lone burst, cancels that burst's copies, and
carries on with whatever that uncovers. Sheep in a tangle that can't be undone are shown as missed.

## Running it

    stet build -o tmp/stampede
    tmp/stampede

That compares five schemes on flocks of 100 to 1,200 sheep in 1,000 slots. It's 140,000 frames, and
takes about 25 ms on four cores. Here's a part of the first table. The others show the sheep that
were missed, how often the whole flock was heard, and each scheme's best.

    Sheep heard, on average
    sheep             1             2             3             4  2:50,3:28,8:22
      500  303.4 ██▏     492.2 ███▌    499.9 ███▌    500.0 ███▌      499.7 ███▌
      750  354.8 ██▌     495.3 ███▌    749.9 █████▎  696.1 ████▉     748.6 █████▎
      850  363.8 ██▌     444.3 ███▏    383.9 ██▋     180.7 █▎        841.8 ██████
     1000  368.0 ██▌     364.3 ██▌     215.8 █▌       93.1 ▋         188.1 █▎

A scheme is the number of copies that a tag sends, or a mixture of COPIES:WEIGHT. With
`2:50,3:28,8:22`, a tag sends two copies half of the time, three 28% and eight 22%.

    tmp/stampede compare --scheme 3 --scheme 2:50,3:28,8:22 --sheep 750..950:25
    tmp/stampede compare --sheep 1000 --slots 1200 --tries 3 --runs 10000 --csv
    tmp/stampede compare --help

The whole flock arrives at once, and gets `--tries` frames, one by default. Tags that have been heard
fall silent, and the rest try again in new slots. `--csv` gives exact totals over all the stampedes.
There `complete` counts the stampedes with no sheep missed, and `frames` the frames that were used.

`watch` follows one stampede. Each picture is the frame after that line's cancelling.

    tmp/stampede watch --sheep 5 --slots 6 --seed 3

    Slots count from 0, and are empty (.), lone (o) or collided (#).

    Frame 1
      ##.#o#  5 tags send
      o#.#.#  read 189841209018 in slot 4, cancelled from 0 4
      .#.#.#  read 189841209015 in slot 0, cancelled from 0 3
      189841209014 is tangled in 3 5
      189841209016 is tangled in 1 3
      189841209017 is tangled in 1 5

    Heard 2 of 5 sheep, and missed 3.
    missed 189841209014
    missed 189841209016
    missed 189841209017

## Speed

A comparison goes the *fast way* if it has at most 32,768 sheep, 65,280 slots and 16 copies. Anything
larger, and `watch`, goes the *plain way*, which runs each flock alone. Both give the same figures.

A stampede's smaller flocks are parts of its larger ones, and a sheep that's heard in a flock is heard
in any part of it. So the fast way has only the largest flock send. Whenever the receiver is stuck, the
sheep that the next flock lacks are taken off the air, and it carries on. More flock sizes therefore
cost little. These times are on four cores with AVX-512, and are about 40% longer with AVX2.

| `compare` with | Plain way | Fast way |
|-|-|-|
| `--runs 20000` | 6.5 s, 1.8 MB | 0.22 s, 2.4 MB |
| `--sheep 700..1300:50 --slots 1200 --tries 3 --runs 10000` | 8.1 s, 1.9 MB | 0.37 s, 2.4 MB |

## How far to trust it

**Proved**
- A slot sounds empty, lone or collided just when it holds no burst, one burst or several, and a lone
  burst gives its sender. Cancelling a burst that's in a slot leaves it as if that burst had never
  been sent. Each way has its own kind of slot, and this is proved of the arithmetic of both.
- In the plain way, a tag's copies go in different slots, all inside the frame.
- In the fast way, the loop that cancels repeated bursts counts each sheep that it cancels just once.
  Which sheep it cancels, and the count for a scheme of one copy, are only tested.

**Checked on every reading, in the plain way**
- The sheep is in the flock, and hasn't been counted before. A reading that failed this would stop
  the run. It's proved that the check lets no other reading through, and that a flock's count is the
  number of different sheep that passed it.

**Only tested**
- The receiver recovers exactly what slowly rescanning every slot does, and never fails that check.
  It's compared with a slow receiver on generated frames, on every part of a small flock, and on a
  thousand sheep.
- The fast way puts each copy where the plain way does, and misses just the sheep that the slow
  receiver does, so it reports none that's absent. Its totals equal the plain way's on generated
  plans, at its largest sizes, and in the built program.
- A tag sends as many copies as its scheme says, and they're scattered evenly. The results agree with
  theory for one copy, and collapse where published figures say for three, four and the mixture.
- Retries, the totals, the options and the reports, and that one core gives the same report as many.
