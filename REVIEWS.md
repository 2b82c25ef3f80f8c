# Reviews

## 2027-01-06, at 3fd724e

One bug, which is of speed. No wrong figure, false or repeated sheep, or panic was found.

### What was tried
- 3,000 random settings against a separate slow model, with `--spread`, `--backoff` and `--chatty` alone
  and together, 1 to 100 slots, and odd mixtures. Each story of `watch` and each CSV total agreed.
- 1,600 random comparisons, the fast way against the plain way, up to 32,768 sheep, 65,280 slots and
  16 copies. All agreed, and so did one core and four on a stream.
- The largest flock, in one slot and in the largest frame, with backing off and chatty tags (at most
  33 s and 1.9 GB). The largest `--tries`, `--spread`, `--chatty`, seed and weight.
- Options that are malformed or out of range, a full disk, and README.md's two stream comparisons.

### Bugs
1. **`watch` takes minutes over a thin stream in a wide frame.** It's minor, as the settings are extreme.
   - Input: `watch --scheme 3 --sheep 10 --slots 1000000 --spread 1000000`
   - Right answer: the story in a second or so. All but ten of its 900,001 frames are silent, and
     README.md says that in a stream "a silent frame skips its slots". With `--slots 1000` it takes
     0.5 s, and `compare --runs 1` does the wide one in 0.07 s.
   - What it did: it took 476 s, and then rightly said that all ten were heard. With `--slots 100000` it
     took 23 s, to print the same number of lines as with 1,000.

### For the owner to decide
These follow the rules as they're written, but could mislead a user or keep one waiting.
- **With `--backoff`, the cost of `--chatty N` depends on N's factors of two.** Groups and chatty tags
  both go by remainders, so with N = 16 and up to 16 groups, all the chatty tags share one group.
  `compare --csv --scheme 3 --sheep 1000 --slots 50 --tries 48 --backoff --runs 500` misses 1,061 sheep
  with `--chatty 15`, 3,021 with 16, and 946 with 17. Nothing warns a designer of that.
- **A thousands comma splits a flock.** `--sheep 10,500` runs flocks of 10 and 500, though the report's
  heading writes numbers that way. NOTES.md says so, and the rows show it.
- **A hopeless jam runs every try, with no sign of progress.**
  `compare --scheme 3 --sheep 1000 --slots 100 --tries 1000000 --runs 1` took 9 s to hear none, so the
  default 2,000 runs would take over an hour on four cores.
- **Silent frames add up in `compare` too.** `compare --spread 1000000 --runs 40` took 27 s, so the
  default 2,000 runs would take about 20 minutes.
