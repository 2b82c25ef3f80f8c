# Reviews

## 2027-01-06, at 3fd724e

One bug, which is of speed. No wrong figure, false or repeated sheep, or panic was found.

### What was tried
- 3,000 random settings against a separate slow model, with `--spread`, `--backoff` and `--chatty` alone
  and together, 1 to 100 slots, and odd mixtures. Each story of `watch` and each CSV total agreed.
- 1,600 random comparisons, the fast way against the plain way, up to 32,768 sheep, 65,280 slots and
  16 copies. All agreed, and so did one core and four on a stream.
- The largest flock, in one slot and in the largest frame, with backing off and chatty tags (at most
  33 s and 1.9 GB). The largest `--tries`, `--spread`, `--chatty`, seed and weight.
- Options that are malformed or out of range, a full disk, and README.md's two stream comparisons.

### Bugs
1. **`watch` takes minutes over a thin stream in a wide frame.** It's minor, as the settings are extreme.
   - Input: `watch --scheme 3 --sheep 10 --slots 1000000 --spread 1000000`
   - Right answer: the story in a second or so. All but ten of its 900,001 frames are silent, and
     README.md says that in a stream "a silent frame skips its slots". With `--slots 1000` it takes
     0.5 s, and `compare --runs 1` does the wide one in 0.07 s.
   - What it did: it took 476 s, and then rightly said that all ten were heard. With `--slots 100000` it
     took 23 s, to print the same number of lines as with 1,000.

### For the owner to decide
These follow the rules as they're written, but could mislead a user or keep one waiting.
- **With `--backoff`, the cost of `--chatty N` depends on N's factors of two.** Groups and chatty tags
  both go by remainders, so with N = 16 and up to 16 groups, all the chatty tags share one group.
  `compare --csv --scheme 3 --sheep 1000 --slots 50 --tries 48 --backoff --runs 500` misses 1,061 sheep
  with `--chatty 15`, 3,021 with 16, and 946 with 17. Nothing warns a designer of that.
- **A thousands comma splits a flock.** `--sheep 10,500` runs flocks of 10 and 500, though the report's
  heading writes numbers that way. NOTES.md says so, and the rows show it.
- **A hopeless jam runs every try, with no sign of progress.**
  `compare --scheme 3 --sheep 1000 --slots 100 --tries 1000000 --runs 1` took 9 s to hear none, so the
  default 2,000 runs would take over an hour on four cores.
- **Silent frames add up in `compare` too.** `compare --spread 1000000 --runs 40` took 27 s, so the
  default 2,000 runs would take about 20 minutes.

## 2027-01-06, at d9ca842

No new bug was found. The code hasn't changed since the review above, so its bug is still open.

### What was tried
- The tables, against figures worked out separately from the CSV, for 2,500 random settings: every
  cell and bar, the last table, and which flock sizes were run. They had repeated schemes, overlapping
  ranges and huge weights. All agreed.
- The fairness of the random numbers. Thirty small settings, with up to 4 tries and 4,000,000 stampedes
  each, all missed within two standard errors of the exact odds. 2,000 neighbouring seeds gave
  different flocks and unrelated results.
- Whether backing off can pass a sheep over for ever. In 1,920 settings of 1 to 16 slots and up to 100
  sheep, with and without chatty tags, 5,000 tries always heard them all.
- Lists of up to 32,768 flock sizes, up to 1,000 copies, 100,000,000 runs, and the times on each side
  of the fast way's limits.
- `watch` on a million sheep, which read each once and agreed with `compare`. A chatty stream ten times
  as long took about ten times as long. The 15 given cases pass.

### For the owner to decide
These follow the rules as they're written, but could mislead a user or keep one waiting.
- **One large flock sends the whole comparison the plain way.** README.md gives the limits, but the
  program doesn't say when one is crossed, and it can turn seconds into minutes.
  `compare --csv --slots 40000 --sheep 1000..33000:1000` took 105 s. The same rows took 6 s as two
  commands, with `1000..32000:1000` and `33000`. The default sizes cross it unasked: `--slots 27000`
  took 1.5 s, and `--slots 28000` took 41 s. So does a 17th copy: with `--sheep 1..1200:1`, the scheme
  `2:50,3:28,16:22` took 0.3 s, and `2:50,3:28,17:22` was stopped after 40 s.
- **With `--backoff`, "largest flock 99% heard" isn't a safe capacity.**
  `compare --scheme 3 --slots 100 --sheep 20..1000:20 --tries 6 --backoff` gives 260, but a flock of 180
  is only 98.2% heard. The tables above it show the dip, and the last one doesn't.
- **Chatty tags' battery cost is hidden when the flock is heard quickly.** Bursts stop being counted
  when the stampede ends, as the ticket asks. `compare --csv --scheme 3 --sheep 500 --tries 10 --chatty 1`
  counts 3.003 bursts per sheep, though each tag would send 30 while it's in range.
- **With `--backoff`, the time to clear a crowd grows with the square of its size.**
  `compare --scheme 3 --sheep 100000 --slots 16 --tries 100000 --backoff --runs 1` took 5.6 s, against
  0.35 s for 25,000 sheep. The default 2,000 runs would take about 45 minutes on four cores.
