# Stampede ear tag reader

A flock charges through one gate, and every ear tag transmits at once. This command is for the designer
of a tag reader. It simulates many such stampedes, and shows how many sheep the reader would hear.

Time is split into *frames*, and each frame into *slots*. A tag repeats its burst in a few slots of a
frame, which its identity and the frame number choose. The reader's receiver reads a slot that holds a
lone burst, cancels that burst's copies, and carries on with whatever that uncovers. Sheep in a tangle
that can't be undone are shown as missed. The number of copies that a tag sends is its *scheme*, and the
main job is to compare schemes as more sheep crowd into a frame of the same size.

## A first comparison

These commands build the program, and compare two copies with three in a frame of 100 slots. The flocks
have from 20 to 80 sheep, in steps of 20.

    stet build -o tmp/stampede
    tmp/stampede compare --scheme 2 --scheme 3 --slots 100 --sheep 20..80:20

The second one prints this report.

    Each flock gets 1 frame of 100 slots. Each figure is from 2,000 stampedes, with seed 1.
    A scheme is the number of copies that a tag sends, or a mixture of COPIES:WEIGHT.

    Sheep heard, on average
    sheep            2            3
       20  19.8 █▉      19.9 ██
       40  39.0 ███▉    39.9 ████
       60  52.8 █████▎  59.9 ██████
       80  48.0 ████▊   55.3 █████▌

    Sheep missed, on average
    sheep      2      3
       20   0.11  <0.01
       40   0.99   0.02
       60   7.12   0.08
       80  31.99  24.67

    Stampedes in which every sheep was heard
    sheep      2      3
       20  94.9%  99.8%
       40  72.6%  99.4%
       60  21.5%  98.5%
       80   0.0%  35.6%

    Among the flocks that were tried
    scheme  mean copies  most heard  99% heard up to
         2         2.00  52.8 of 60               20
         3         3.00  59.9 of 60               60

To find a scheme's capacity, look at the last column of the last table, `99% heard up to`. Three copies
have a capacity of 60 here. They miss only 0.08 of 60 sheep on average, but 24.67 of 80. Two copies have
a capacity of 20, since they miss 0.99 of 40 sheep, which is more than 1%.

The capacity is the largest size tried such that it, and every smaller size tried, is at least 99%
heard. It goes by the exact totals, so exactly 99% passes. If the smallest size falls short it's `none`,
whatever the larger ones do. It knows nothing of sizes that weren't tried, and one of those may fall
short. With `--backoff` above all, a flock can do worse than a larger one, so try sizes that are close
together.

## Other comparisons

With no options, `tmp/stampede` compares five schemes on flocks of 100 to 1,200 sheep in 1,000 slots.
That's 140,000 frames, and takes about 25 ms on four cores.

A scheme can also be a mixture of COPIES:WEIGHT. With `2:50,3:28,8:22`, a tag sends two copies half of
the time, three 28% and eight 22%. The last of these commands lists all the options.

    tmp/stampede compare --scheme 3 --scheme 2:50,3:28,8:22 --sheep 750..950:25
    tmp/stampede compare --sheep 1000 --slots 1200 --tries 3 --runs 10000 --csv
    tmp/stampede compare --help

A comma in `--sheep` always separates sizes, though the report writes thousands with one. So
`--sheep 10,500` is two flocks, of 10 and 500. For one flock, write `--sheep 10500`.

By default the whole flock arrives at once, and gets one frame, or `--tries` frames. Tags that have been
heard fall silent, and the rest try again in new slots. `--csv` gives exact totals over all the
stampedes. There `complete` counts those with no sheep missed, and `frames` the frames that were used.

## Watching one stampede

`watch` follows one stampede. Each picture is the frame after that line's cancelling.

    tmp/stampede watch --sheep 5 --slots 6 --seed 3

    Slots count from 0, and are empty (.), lone (o) or collided (#).

    Frame 1
      ##.#o#  5 tags send
      o#.#.#  read 189841209018 in slot 4, cancelled from 0 4
      .#.#.#  read 189841209015 in slot 0, cancelled from 0 3
      189841209014 is tangled in 3 5
      189841209016 is tangled in 1 3
      189841209017 is tangled in 1 5

    Heard 2 of 5 sheep, and missed 3.
    missed 189841209014
    missed 189841209016
    missed 189841209017

## Streams and backing off

`compare` and `watch` have two more options, which work alone or together. A stampede with either of
them, or with `--chatty` below, is called a *stream*, and any other is a *rush*.

- `--spread N` has the flock arrive evenly over N frames, by rising identity. Each sheep is in range for
  `--tries` frames, whether or not it sends, and is missed if it leaves unheard.
- `--backoff` has the reader split the tags into groups by their identities' remainders, and call one
  group in each frame. It doubles the groups when more than half of the slots stay collided. Otherwise
  it goes on to its next turn, and halves them if more than half were empty before any cancelling.

This compares one copy with three, on flocks that arrive over 20 frames at a reader that backs off.

    tmp/stampede compare --scheme 1 --scheme 3 --sheep 1000,1400,1700 --slots 100 --tries 4 \
      --spread 20 --backoff

Either option adds two tables of costs, in battery and in delay, which are rounded up and show "-"
where no sheep was heard. Here they are, after the first table. Without `--backoff`, three copies hear
only 99.5 of the 1,700.

    Sheep heard, on average
    sheep             1              3
     1000  774.4 ███▍     999.9 ████▍
     1400  804.9 ███▌    1342.8 ██████
     1700  774.5 ███▍     925.3 ████▏

    Bursts sent per sheep heard
    sheep     1     3
     1000  3.21  3.01
     1400  3.18  3.36
     1700  3.92  3.86

    Frames waited per sheep heard
    sheep     1     3
     1000  1.05  0.01
     1400  1.28  0.67
     1700  1.36  1.39

The CSV gains `spread`, `backoff`, `bursts` and `waited`. `bursts` counts every copy that was sent, by
missed sheep too. `waited` adds up the frames from arriving to being heard, for the sheep that were.
Use `--spread 1` to see those costs for a flock that arrives at once.

`watch` then tells who arrives and who leaves. These are the first three frames of five.

    tmp/stampede watch --sheep 8 --slots 5 --tries 3 --seed 6 --spread 3 --backoff

    Frame 1, group 0 of 1
      3 sheep arrive
      #.##.  3 tags send
      210839962215 is tangled in 2 3
      210839962216 is tangled in 0 3
      210839962217 is tangled in 0 2

    Frame 2, group 0 of 2
      3 sheep arrive
      ##oo.  3 tags send
      #o.o.  read 210839962216 in slot 2, cancelled from 1 2
      oo...  read 210839962220 in slot 3, cancelled from 0 3
      .....  read 210839962218 in slot 1, cancelled from 0 1

    Frame 3, group 1 of 2
      2 sheep arrive
      #o#oo  4 tags send
      #.#.o  read 210839962217 in slot 1, cancelled from 1 3
      #.#..  read 210839962219 in slot 4, cancelled from 2 4
      210839962215 is tangled in 0 2
      210839962221 is tangled in 0 2
      210839962215 leaves unheard

### Limits of backing off

The groups can outnumber `--tries`, so some sheep leave without ever being called. In this stampede the
groups grow to eight, while each sheep is in range for four frames. Of the 1,282 sheep that it misses,
1,095 were never called.

    tmp/stampede watch --scheme 3 --sheep 2400 --slots 100 --tries 4 --spread 20 --backoff

The groups only halve after a mostly empty frame. So waits can stay long after a jam has cleared, with
each sheep still waiting for its group's turn.

A flock here has consecutive identities, which split into groups more evenly than a mixed flock's
would. So backing off may do less well at a real gate.

## Tags that don't fall silent

With `--chatty N`, in `compare` or `watch`, a tag whose identity is divisible by N never takes in its
acknowledgement. Once heard, it goes on sending as an unheard one would, until its sheep is out of
range. The reader isn't told which tags those are, and has to untangle their bursts again in each frame.
The option works with `--spread` and `--backoff`, and alone it implies `--spread 1`.

    tmp/stampede compare --scheme 1 --scheme 3 --sheep 1000,1200,1400 --slots 100 --tries 4 \
      --spread 20 --chatty 10

Without `--chatty`, three copies hear 1183.0 of the 1,200.

    Sheep heard, on average
    sheep             1             3
     1000  723.9 ████▌   950.1 ██████
     1200  651.1 ████    351.2 ██▏
     1400  549.7 ███▍    231.8 █▍

The CSV ends with one more column, `chatty`, which holds N. A chatty tag's bursts all count, but its
sheep and its wait count only the first time that it's read. `watch` gives every reading the usual
`read` line, so a story can have more of those than sheep heard.

Chatty tags don't prolong a stampede. It ends as soon as no unheard sheep is in range or yet to come,
and bursts stop being counted there, even if chatty tags are still in range.

With `--backoff`, an even N bunches the chatty tags into some of the groups, and an odd N spreads them
over all. That's because both go by an identity's remainder, and the number of groups is a power of two.
It comes from the simulation, and says nothing about real tags. This misses 3,021 sheep, against 1,061
with `--chatty 15` and 946 with `--chatty 17`.

    tmp/stampede compare --csv --scheme 3 --sheep 1000 --slots 50 --tries 48 --backoff --runs 500 \
      --chatty 16

## Speed

Each pair of a scheme and a flock size goes the *fast way* if it has at most 32,768 sheep, 65,280 slots
and 16 copies. Any other goes the *plain way*, which runs it alone. So a comparison takes about as long
as its fast pairs together, plus each plain pair alone. Both ways give the same figures. `watch` and
streams always go the plain way.

A stampede's smaller flocks are parts of its larger ones, and a sheep that's heard in a flock is heard
in any part of it. So the fast way has only the largest flock send. Whenever the receiver is stuck, the
sheep that the next flock lacks are taken off the air, and it carries on. More flock sizes therefore
cost little. These times are on four cores with AVX-512, and are about 40% longer with AVX2.

| `compare` with | Plain way | Fast way |
|-|-|-|
| `--runs 20000` | 6.5 s, 1.8 MB | 0.22 s, 2.4 MB |
| `--sheep 700..1300:50 --slots 1200 --tries 3 --runs 10000` | 8.1 s, 1.9 MB | 0.37 s, 2.4 MB |

In a stream, a frame's work goes by its slots and the unheard or chatty tags in range, and a silent
frame skips its slots, unless `watch` draws it. `compare --spread 1`, with its 140,000 frames, takes
about 1.5 s.

## How far to trust it

You can rely on the counting. It's proved that the simulated receiver hears exactly the sheep that
slowly rescanning every slot would hear. It never reports a sheep that wasn't there, and never counts
one twice. It's also proved that a comparison's totals are what those frames add up to, and that each
capacity follows from its totals. That holds for all settings, in any run that finishes.

Other things are only tested. Those include that the random numbers are fair, that your options are read
correctly, and that the report prints the right figure in the right place.

Nothing is proved or tested about real radios. The channel here is ideal, with no noise and perfect
cancelling. The figures also come from a sample of stampedes, so another `--seed` moves them a little.

### What is proved

The proofs measure both ways against one short description of slowly rescanning every slot. They start
once the options have been read, and end at the totals, the capacities and the roundings below.

- **A frame.** A tag sends as many copies as its scheme chose, in different slots, all inside the frame.
  A slot is the sum of the bursts that were sent in it, and sounds empty, lone or collided just when it
  holds none, one or several. A lone burst gives its sender, and cancelling a burst leaves no trace.
- **The receiver.** In each frame it hears just the senders that rescanning recovers, once each. The
  others wait for their next try, or are counted as missed. So a tag with a slot to itself is read, and
  two that share all their slots aren't. A tag that's read would still be read in that frame if fewer
  of the others sent. That says nothing of a smaller flock in a stream, where its size changes who
  arrives when, and which groups are called.
- **Working from the slots.** The plain way's receiver is given only the frame. The reader's next groups
  follow from its last ones and from how many slots were empty and collided. The code that chooses them
  is given only the frame, or just its size and scheme if it's silent. The fast way does know the
  flocks' sizes and has a table of each tag's slots, so less is proved of it. Its table has the true
  slots, its cancelling loop needs nothing from the table about the sheep that it misses, and its
  figures are the plain way's. With one copy, it does use the table to list the missed for a retry.
- **The totals.** The sheep heard and missed, the complete stampedes and the frames used are what
  rescanning gives for that scheme and that flock size alone, through all the retries and stampedes.
  So neither the other flocks and schemes nor the number of cores can change a figure. In a stream,
  those totals, the bursts and the waits also follow the rules above for arriving, backing off and
  chatty tags. In `watch`, the proofs cover which sheep are heard and missed.
- **Streams.** No sheep sends or is heard outside its time in range, and only chatty tags send after
  being heard. Each sheep is counted once, as heard or missed, however often its tag is read. A stampede
  uses fewer frames than `--spread` plus `--tries`. It has at least one burst for each sheep heard, and
  their mean wait is less than `--tries`. With `--spread 1`, no backing off and no chatty tag, it misses
  the same sheep and uses the same frames as a rush. With chatty tags, it misses at least those sheep,
  and uses at least as many frames.
- **Capacity.** A scheme's capacity is a size that was tried. Every size tried up to it is at least 99%
  heard, and the next one tried falls short. There's no capacity just when the smallest falls short.
- **Rounding.** The sheep heard and the percentage of complete stampedes are rounded down, by less than
  0.1. So neither reaches the whole flock, or 100%, if any sheep was missed. Bursts and waits per sheep
  heard are rounded up, by less than 0.01, so only no cost shows as 0.00.
- **Needless work.** A pair only goes the plain way if it has to, by the rules under "Speed", and the
  rest are handed to the fast way together. A silent frame of more than 40 slots is never built.

### What is only tested

- **Finishing.** It's only tested that a run finishes, without a panic. As it runs, the program checks
  that its queues have room and that no slot, index or total goes out of range. A failure would stop it
  before a comparison is printed. The plain way also audits each reading against the flock, though it's
  proved that none fails.
- **The random numbers.** The proofs use the program's own, and say nothing of how fair they are. Tests
  check that copies are chosen in proportion to their weights and scattered evenly, and that each seed
  and stampede has its own flock. The results agree with theory for one copy, and collapse where
  published figures say for three, four and the mixture.
- **The options.** Tests cover reading them, and refusing a scheme that doesn't fit.
- **What's printed.** Tests cover the text of the tables and the CSV, the mean of the sheep missed, and
  each scheme's mean copies and most heard. The story that `watch` tells is checked line by line against
  a slow receiver.
- **Speed.** Tests time the fast way. They also check that a frame's cost doesn't grow with the sheep
  that haven't arrived, have fallen silent or have gone, nor a silent frame's with its slots.
- **The built program.** Tests check that its vector code gives the plain way's totals, and that one core
  gives the same report as many.

The tests also compare both ways' receivers with a second slow one. That shares no code with the
description that the proofs use, but for where the copies go.

## Finding your way in the code

These names are modules in src/. The main claim is on `Plan.run` in src/comparison.stet.

| Job | Modules |
|-|-|
| Reading the options | main, scheme, flock_sizes, setup |
| Running a comparison | comparison, tally, sharing |
| The plain way | plain_way, stampede, gate, backoff, frame, receiver |
| The fast way | fast_way, and the folder of that name |
| What both ways simulate | flock, scatter, channel |
| Printing | report, watch |
| The slow descriptions that the proofs use | tangle for a frame, story for any stampede, rush, totals |
| The slow models that the tests use | rescanning.tests, slow_stampede.tests |

The descriptions and the models are checks, so keep them apart from the code and from each other. To run
all the checks, use `stet prove --thorough`, and then `stet test --thorough --scripts`.
