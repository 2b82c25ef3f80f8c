# Stampede ear tag reader

A flock charges through one gate, and every ear tag transmits at once. This command shows how many a
reader would hear. Each tag repeats its burst in a few slots of a frame, chosen by its identity and
the frame number. The receiver reads a slot that holds a lone burst, cancels that burst's copies, and
carries on with whatever that uncovers. Sheep in a tangle that can't be undone are shown as missed.

## Running it

    stet build -o tmp/stampede
    tmp/stampede

That compares five schemes on flocks of 100 to 1,200 sheep in 1,000 slots. It's 140,000 frames, and
takes about 25 ms on four cores. Here's a part of the first table. The others show the sheep that
were missed, how often the whole flock was heard, and each scheme's best.

    Sheep heard, on average
    sheep             1             2             3             4  2:50,3:28,8:22
      500  303.4 ██▏     492.2 ███▌    499.9 ███▌    500.0 ███▌      499.7 ███▌
      750  354.8 ██▌     495.3 ███▌    749.9 █████▎  696.1 ████▉     748.6 █████▎
      850  363.8 ██▌     444.3 ███▏    383.9 ██▋     180.7 █▎        841.8 ██████
     1000  368.0 ██▌     364.3 ██▌     215.8 █▌       93.1 ▋         188.1 █▎

The last table ends with each scheme's capacity, `99% heard up to`. That's the largest size tried such
that it, and every smaller size tried, is at least 99% heard. It goes by the exact totals, so exactly
99% passes. If the smallest size falls short it's `none`, whatever the larger ones do. It knows nothing
of sizes that weren't tried, and one of those may fall short. With `--backoff` above all, a flock can do
worse than a larger one, so try sizes that are close together.

A scheme is the number of copies that a tag sends, or a mixture of COPIES:WEIGHT. With
`2:50,3:28,8:22`, a tag sends two copies half of the time, three 28% and eight 22%.

    tmp/stampede compare --scheme 3 --scheme 2:50,3:28,8:22 --sheep 750..950:25
    tmp/stampede compare --sheep 1000 --slots 1200 --tries 3 --runs 10000 --csv
    tmp/stampede compare --help

A comma in `--sheep` always separates sizes, though the report writes thousands with one. So
`--sheep 10,500` is two flocks, of 10 and 500. For one flock, write `--sheep 10500`.

By default the whole flock arrives at once, and gets one frame, or `--tries` frames. Tags that have been
heard fall silent, and the rest try again in new slots. `--csv` gives exact totals over all the
stampedes. There `complete` counts those with no sheep missed, and `frames` the frames that were used.

`watch` follows one stampede. Each picture is the frame after that line's cancelling.

    tmp/stampede watch --sheep 5 --slots 6 --seed 3

    Slots count from 0, and are empty (.), lone (o) or collided (#).

    Frame 1
      ##.#o#  5 tags send
      o#.#.#  read 189841209018 in slot 4, cancelled from 0 4
      .#.#.#  read 189841209015 in slot 0, cancelled from 0 3
      189841209014 is tangled in 3 5
      189841209016 is tangled in 1 3
      189841209017 is tangled in 1 5

    Heard 2 of 5 sheep, and missed 3.
    missed 189841209014
    missed 189841209016
    missed 189841209017

## Streams and backing off

`compare` and `watch` have two more options, which work alone or together.

- `--spread N` has the flock arrive evenly over N frames, by rising identity. Each sheep is in range for
  `--tries` frames, whether or not it sends, and is missed if it leaves unheard.
- `--backoff` has the reader split the tags into groups by their identities' remainders, and call one
  group in each frame. It doubles the groups when more than half of the slots stay collided. Otherwise
  it goes on to its next turn, and halves them if more than half were empty to begin with.

A flock here has consecutive identities, which split into groups more evenly than a mixed flock's
would. So backing off may do less well at a real gate.

    tmp/stampede compare --scheme 1 --scheme 3 --sheep 1000,1400,1700 --slots 100 --tries 4 \
      --spread 20 --backoff

Either option adds two tables of costs, in battery and in delay, which are rounded up. Here they are,
after the first table. Without `--backoff`, three copies hear only 99.5 of the 1,700.

    Sheep heard, on average
    sheep             1              3
     1000  774.4 ███▍     999.9 ████▍
     1400  804.9 ███▌    1342.8 ██████
     1700  774.5 ███▍     925.3 ████▏

    Bursts sent per sheep heard
    sheep     1     3
     1000  3.21  3.01
     1400  3.18  3.36
     1700  3.92  3.86

    Frames waited per sheep heard
    sheep     1     3
     1000  1.05  0.01
     1400  1.28  0.67
     1700  1.36  1.39

The CSV gains `spread`, `backoff`, `bursts` and `waited`. `bursts` counts every copy that was sent, by
missed sheep too. `waited` adds up the frames from arriving to being heard, for the sheep that were.
Use `--spread 1` to see those costs for a flock that arrives at once.

`watch` then tells who arrives and who leaves. These are the first three frames of five.

    tmp/stampede watch --sheep 8 --slots 5 --tries 3 --seed 6 --spread 3 --backoff

    Frame 1, group 0 of 1
      3 sheep arrive
      #.##.  3 tags send
      210839962215 is tangled in 2 3
      210839962216 is tangled in 0 3
      210839962217 is tangled in 0 2

    Frame 2, group 0 of 2
      3 sheep arrive
      ##oo.  3 tags send
      #o.o.  read 210839962216 in slot 2, cancelled from 1 2
      oo...  read 210839962220 in slot 3, cancelled from 0 3
      .....  read 210839962218 in slot 1, cancelled from 0 1

    Frame 3, group 1 of 2
      2 sheep arrive
      #o#oo  4 tags send
      #.#.o  read 210839962217 in slot 1, cancelled from 1 3
      #.#..  read 210839962219 in slot 4, cancelled from 2 4
      210839962215 is tangled in 0 2
      210839962221 is tangled in 0 2
      210839962215 leaves unheard

## Tags that don't fall silent

With `--chatty N`, in `compare` or `watch`, a tag whose identity is divisible by N never takes in its
acknowledgement. Once heard, it goes on sending as an unheard one would, until its sheep is out of
range. The reader isn't told which tags those are, and has to untangle their bursts again in each frame.
The option works with `--spread` and `--backoff`, and alone it implies `--spread 1`.

    tmp/stampede compare --scheme 1 --scheme 3 --sheep 1000,1200,1400 --slots 100 --tries 4 \
      --spread 20 --chatty 10

Without `--chatty`, three copies hear 1183.0 of the 1,200.

    Sheep heard, on average
    sheep             1             3
     1000  723.9 ████▌   950.1 ██████
     1200  651.1 ████    351.2 ██▏
     1400  549.7 ███▍    231.8 █▍

The CSV ends with one more column, `chatty`, which holds N. A chatty tag's bursts all count, but its
sheep and its wait count only the first time that it's read. `watch` gives every reading the usual
`read` line, so a story can have more of those than sheep heard.

Chatty tags don't prolong a stampede. It ends as soon as no unheard sheep is in range or yet to come,
and bursts stop being counted there, even if chatty tags are still in range.

With `--backoff`, an even N bunches the chatty tags into some of the groups, and an odd N spreads them
over all. That's because both go by an identity's remainder, and the number of groups is a power of two.
It comes from the simulation, and says nothing about real tags. This misses 3,021 sheep, against 1,061
with `--chatty 15` and 946 with `--chatty 17`.

    tmp/stampede compare --csv --scheme 3 --sheep 1000 --slots 50 --tries 48 --backoff --runs 500 \
      --chatty 16

## Speed

A row of the CSV, which is one scheme on one flock size, goes the *fast way* if it has at most 32,768
sheep, 65,280 slots and 16 copies. Any other goes the *plain way*, which runs it alone. So a comparison
takes about as long as its quick rows together, plus each slow row alone. Both ways give the same
figures. `watch`, `--spread`, `--backoff` and `--chatty` always go the plain way.

A stampede's smaller flocks are parts of its larger ones, and a sheep that's heard in a flock is heard
in any part of it. So the fast way has only the largest flock send. Whenever the receiver is stuck, the
sheep that the next flock lacks are taken off the air, and it carries on. More flock sizes therefore
cost little. These times are on four cores with AVX-512, and are about 40% longer with AVX2.

| `compare` with | Plain way | Fast way |
|-|-|-|
| `--runs 20000` | 6.5 s, 1.8 MB | 0.22 s, 2.4 MB |
| `--sheep 700..1300:50 --slots 1200 --tries 3 --runs 10000` | 8.1 s, 1.9 MB | 0.37 s, 2.4 MB |

In a stream, a frame's work goes by its slots and the unheard or chatty tags in range, and a silent
frame skips its slots, unless `watch` draws it. `compare --spread 1`, with its 140,000 frames, takes
about 1.5 s.

## How far to trust it

The proofs measure both ways against one short description of slowly rescanning every slot, which is
`missed` in src/tangle.stet. src/story.stet builds a stream on that, frame by frame. The main claim is
on `Plan.run` in src/comparison.stet. The *place table* below is the fast way's list of the slots in
which each tag sends.

**Proved, for both ways**
- Every total of a comparison is what slow rescanning gives for that scheme and that flock size
  alone, through all the retries and stampedes. That's the sheep heard and missed, the complete
  stampedes and the frames used. So the two ways agree, and neither the other flocks and schemes nor
  the number of cores can change a figure.
- A row only goes the plain way if it has to, by the rules under "Speed". The rest are handed to the
  fast way together. How long that takes is only tested.
- In each frame, the receiver hears just the sheep that rescanning recovers. It reports none that
  didn't send, and none twice. The others wait for their next try, or are counted as missed.
- A frame's slots are the sums of the bursts that were sent in them. A slot sounds empty, lone or
  collided just when it holds no burst, one or several, and a lone burst gives its sender.
  Cancelling a burst leaves no trace of it.
- A tag sends as many copies as its scheme chose, in different slots, all inside the frame. The place
  table has those same slots.
- The plain receiver works from the slots, since it's given only the frame. The fast one's
  cancelling loop needs nothing from the place table about the sheep that it misses.
- Within one frame, a tag with a slot to itself is read, and two that share all their slots aren't.
  A tag that's read would still be read in that frame if fewer of the others sent.
- The sheep heard and the percentage of complete stampedes are rounded down, by less than 0.1. So
  neither reaches the whole flock, or 100%, if any sheep was missed.
- A scheme's capacity is a size that was tried. Every size tried up to it is at least 99% heard, and
  the next one tried falls short. There's no capacity just when the smallest falls short.

**Proved, with `--spread`, `--backoff` or `--chatty`**
- Every total, with the bursts and the waits, is what the rules above for arriving, backing off and
  chatty tags give when each frame is slowly rescanned.
- No sheep sends or is heard outside its time in range, and each is counted once, as heard or missed,
  however often its tag is read. Only chatty tags send after being heard.
- The reader's next groups follow from its last ones and from how many slots were empty and collided.
  The code that chooses them is given only the frame, or just its size and scheme if it's silent.
- A silent frame of more than 40 slots is never built, in `compare` or `watch`.
- With `--spread 1` and no backing off, a stampede misses the same sheep and uses the same frames as
  it does with none of these options, if no tag is chatty. If some are, it misses at least those sheep,
  and uses at least as many frames.
- A stampede uses fewer frames than `--spread` plus `--tries`. It has at least one burst for each sheep
  heard, and their mean wait is less than `--tries`.
- Bursts and waits per sheep heard are rounded up, by less than 0.01, so only no cost shows as 0.00.

**Where the proofs stop**
- They start once the options have been read, and end at the totals, the capacities and those
  roundings. In `watch` they cover which sheep are heard and missed, and not the lines that it prints.
- It isn't proved that the fast way as a whole works only from the slots. It has the place table and
  the flocks' sizes, and with one copy it uses that table to list the missed sheep for a retry. What's
  proved is that its figures are those of the plain receiver, which has neither.
- They don't say that a smaller flock does better in a stream, where its size changes who arrives
  when, and which groups are called.
- The description of rescanning uses the program's own random numbers, for where a flock starts, how
  many copies a tag chooses and where it puts them. Nothing is proved about how fair those are.
- They're about runs that finish. That a run does finish, without a panic, is only tested.

**Checked as it runs**
- The receivers' queues have room, the place table stays inside the slots, and no index or total
  goes out of range. A failure would stop the run before there's a report.
- The plain way still audits each reading against the flock. It's proved that none fails.

**Only tested**
- Copies are chosen in proportion to their weights and scattered evenly, and each seed and stampede
  has its own flock. The results agree with theory for one copy, and collapse where published
  figures say for three, four and the mixture.
- Reading the options, and refusing a scheme that doesn't fit.
- The text of the tables and the CSV, including "none" and "<0.01" for the sheep missed, and "-" for
  a cost where none was heard.
- The mean of the sheep missed. In the last table, each scheme's mean copies and most heard, and that
  its capacity is printed beside them.
- That a frame's cost doesn't grow with the sheep that haven't arrived, have fallen silent or have gone,
  nor a silent frame's with its slots.
- The story that `watch` tells, which is checked line by line against a slow receiver.
- That the built program's vector code gives the plain way's totals, and one core the same report as
  many. The tests also compare both receivers with a second slow one, which shares no code with the
  description that the proofs use, but for where the copies go.
