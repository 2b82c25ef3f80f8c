# Notes

## Open questions about the spec
- "Empty, lone and collided slots can be told apart" is taken to be all that the receiver learns. It
  isn't told how many bursts collided, and it can't pick a strong burst out of a collision.
- "Crowding" is taken to mean more sheep in a frame of the same size.
- "The receiver works only from the slots" is taken to mean that it only learns of a sheep by hearing
  it alone in a slot. For speed, `compare` then looks up that sheep's other slots in a table that the
  simulation made, and reuses one frame for a stampede's smaller flocks by taking sheep off the air.
  So that fast way keeps rule 4 only in its results: its code has a list of the flock, and its bursts
  carry a position in that list, in place of an identity. Is that enough? If not, `compare` can always
  go the plain way, which gives the same figures and takes 20 to 30 times as long.
- The spec doesn't give the options. Should a second `--sheep` add to the first, as `--scheme` does,
  or be refused? Today it replaces the first without a word.

## What must always hold
1. The reader never reports a sheep that wasn't there.
2. No sheep is counted twice, in one frame or across its retries.
3. The reader recovers exactly the tags that slowly rescanning every slot would recover.
4. The reader works only from the slots. It's never told who is in the flock, or how many.
5. A tag's copies go in different slots of the frame. For a given scheme and frame size, its identity
   and the frame number alone decide which.
6. Every sheep is either heard or shown as missed, and rounding never hides a missed one.
7. The same options give the same report, on any number of cores.
8. A flock's figures don't depend on which other flocks and schemes are compared with it.

## Other rules
- A burst tells a tag's 38-bit identity and nothing else. A flock's identities are consecutive, from a
  start that the seed and the stampede's number choose. Each stampede's frames count from 1.
- Every scheme meets the same flocks, and `watch` shows the first of a comparison's stampedes.
- A flock has at most 67,108,863 sheep, which is as many bursts as a slot can hold, and a frame has at
  most that many slots. At that size `compare` needs about 2 GB for each core, and `watch` over 3 GB.
- In a mixture, a tag draws its number of copies again in each frame. Weights are relative.
- A scheme with more copies than slots is refused, with exit code 2 like any bad option. A default
  scheme that doesn't fit is left out of a comparison.
- Only `--scheme` in `compare` adds up when it's repeated. Otherwise an option's last value counts.
- Options need a command before them, so `stampede --runs 10` is refused.
- A comma in `--sheep` always separates sizes, so `1,200` is two flocks.
- Every try is run while a sheep is waiting, even in a tangle that no frame could undo.
- The tables round sheep heard and complete stampedes down. Sheep missed shows "none" only if none
  ever was, and "<0.01" for a smaller mean than that.
- `watch` draws frames of up to 40 slots, and tells wider ones without pictures.
