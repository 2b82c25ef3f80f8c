# Notes

## Open questions about the spec
None.

## What must always hold
1. The reader never reports a sheep that wasn't there.
2. Every sheep is counted exactly once, as heard or as missed, however often its tag is read in one
   frame or across its retries. Rounding never hides a missed one.
3. In every frame, the reader hears exactly the senders that slowly rescanning every slot would.
4. The reader works only from the slots, and chooses its groups only from how they sounded. It's never
   told who is there, how many, or which are chatty, and never cancels a burst that it only knows from
   an earlier frame. The simulation may take short cuts, so long as every figure is what a reader given
   only the slots would get for that flock alone.
5. A tag's copies go in different slots of the frame. For a given scheme and frame size, its identity
   and the frame number alone decide which.
6. The same options give the same report on any number of cores, and a flock's figures don't depend on
   which other flocks and schemes are compared with it.
7. No sheep sends or is heard outside its time in range, and only chatty tags send after being heard.
8. A frame's cost doesn't grow with the sheep that haven't arrived, have fallen silent or have left. A
   silent frame's doesn't grow with its slots either, but for its picture in `watch`.
9. Every size tried, up to the one under "99% heard up to", is at least 99% heard. The next size tried,
   if there is one, falls short.

## Other rules
- The receiver isn't told how many bursts collided in a slot, and it can't pick a strong burst out of a
  collision.
- A burst tells a tag's 38-bit identity and nothing else.
- The seed and the stampede's number choose a flock's first identity. Every scheme meets the same
  flocks, and `watch` shows the first of a comparison's stampedes.
- Each stampede's frames count from 1, silent ones included, and every tag scatters its copies by that
  number, whenever it arrived.
- A flock has at most 67,108,863 sheep, which is as many bursts as a slot can hold, and a frame has at
  most that many slots. At that size `compare` needs about 2 GB for each core, and `watch` over 3 GB.
  `--spread` and `--chatty` go from 1 to 1,000,000.
- In a mixture, a tag draws its number of copies again in each frame. Weights are relative.
- A scheme with more copies than slots is refused, with exit code 2 like any bad option. A default
  scheme that doesn't fit is left out of a comparison.
- Only `--scheme` in `compare` adds up when it's repeated. Otherwise an option's last value counts, so
  a second `--sheep` replaces the first.
- Options need a command before them, so `stampede --runs 10` is refused.
- Every try is run while a sheep is waiting, even in a tangle that no frame could undo.
- Sheep missed shows "none" only if none ever was, and "<0.01" for a smaller mean than that.
- `watch` draws frames of up to 40 slots, and tells wider ones without pictures. It writes counts of
  arrivals and senders with commas, as in "1,200 sheep arrive".
- With `--spread N`, sheep i of S arrives in frame 1 + i×N/S, rounded down. They're numbered from 0 by
  rising identity.
- With `--backoff`, a sheep only sends if its identity and the turn T are equal modulo the number of
  groups G. Each stampede starts with G = 1 and T = 0. T stays as it is when G doubles, and otherwise
  goes up by one. G never falls below 1.
- A chatty tag's sheep stays heard once it has been, so it never "leaves unheard".
- `--chatty` adds a line to the tables' heading, under the one on arrivals: "One tag in 1,000 doesn't
  fall silent.", or "No tag falls silent." if N is 1.
