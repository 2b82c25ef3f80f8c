# Notes

## Open questions about the spec
None.

## What must always hold
1. The reader never reports a sheep that wasn't there.
2. No sheep is counted twice, in one frame or across its retries, however often its tag is read.
3. In every frame, the reader hears exactly the senders that slowly rescanning every slot would.
4. The reader works only from the slots, and chooses its groups only from how they sounded. It's never
   told who is there, how many, or which are chatty, and never cancels a burst that it only knows from
   an earlier frame. The simulation may take short cuts, so long as every figure is what a reader given
   only the slots would get for that flock alone.
5. A tag's copies go in different slots of the frame. For a given scheme and frame size, its identity
   and the frame number alone decide which.
6. Every sheep is counted exactly once, as heard or as missed, and rounding never hides a missed one.
7. The same options give the same report, on any number of cores.
8. A flock's figures don't depend on which other flocks and schemes are compared with it.
9. No sheep sends or is heard outside its time in range, and only chatty tags send after being heard.
10. A frame's cost doesn't grow with the sheep that haven't arrived, have fallen silent or have left.
11. Every size tried, up to the one under "99% heard up to", is at least 99% heard. The next size tried,
    if there is one, falls short.
12. A silent frame's cost doesn't grow with its slots, in `compare` or `watch`, but for its picture.

## Other rules
- The receiver only learns whether a slot is empty, lone or collided. It isn't told how many bursts
  collided, and it can't pick a strong burst out of a collision.
- Crowding means more sheep in a frame of the same size.
- A burst tells a tag's 38-bit identity and nothing else. A flock's identities are consecutive, from a
  start that the seed and the stampede's number choose. Each stampede's frames count from 1.
- Every scheme meets the same flocks, and `watch` shows the first of a comparison's stampedes.
- A flock has at most 67,108,863 sheep, which is as many bursts as a slot can hold, and a frame has at
  most that many slots. At that size `compare` needs about 2 GB for each core, and `watch` over 3 GB.
- In a mixture, a tag draws its number of copies again in each frame. Weights are relative.
- A scheme with more copies than slots is refused, with exit code 2 like any bad option. A default
  scheme that doesn't fit is left out of a comparison.
- Only `--scheme` in `compare` adds up when it's repeated. Otherwise an option's last value counts, so
  a second `--sheep` replaces the first.
- Options need a command before them, so `stampede --runs 10` is refused.
- Every try is run while a sheep is waiting, even in a tangle that no frame could undo.
- The tables round sheep heard and complete stampedes down. Sheep missed shows "none" only if none
  ever was, and "<0.01" for a smaller mean than that.
- `watch` draws frames of up to 40 slots, and tells wider ones without pictures.
- With `--spread N`, from 1 to 1,000,000, sheep i of S arrives in frame 1 + i×N/S, rounded down. They're
  numbered from 0 by rising identity. Each is in range for `--tries` frames, whether or not it sends.
- A stampede ends with the frame in which its last unheard sheep is heard or leaves, even if chatty
  tags are still in range. Silent frames before that count, and all tags scatter their copies by the
  stampede's frame number.
- With `--backoff`, a sheep only sends if its identity and the turn T are equal modulo the number of
  groups G. Each stampede starts with G = 1 and T = 0. After every frame, G doubles if more than half
  of the slots are still collided. Otherwise T goes up by one, and G halves, down to 1, if more than
  half were empty before any cancelling.
- With `--chatty N`, from 1 to 1,000,000, a tag is chatty if N divides its identity. Once heard, it goes
  on sending just as an unheard one would. Its sheep stays heard, so it never "leaves unheard".
- Any of those three options, even `--spread 1`, adds the costs to a comparison, and arrivals and
  departures to `watch`. Bursts include those of missed sheep and chatty tags. Waits are only those of
  heard sheep, up to the first time that each was read.
- `--chatty` adds a line to the tables' heading, under the one on arrivals: "One tag in 1,000 doesn't
  fall silent.", or "No tag falls silent." if N is 1.
- The tables round bursts and waits up, to two decimals, and show "-" where no sheep was heard.
- `watch` writes a count of arrivals with commas, as it does a count of senders: "1,200 sheep arrive".
