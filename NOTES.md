# Notes

## Open questions about the spec
- "Empty, lone and collided slots can be told apart" is taken to be all that the receiver learns. It
  isn't told how many bursts collided, and it can't pick a strong burst out of a collision.
- "Crowding" is taken to mean more sheep in a frame of the same size.

## What must always hold
1. The reader never reports a sheep that wasn't there.
2. No sheep is counted twice, in one frame or across its retries.
3. The reader recovers exactly the tags that slowly rescanning every slot would recover.
4. The reader works only from the slots. It's never told who is in the flock, or how many.
5. A tag's copies go in different slots of the frame. For a given scheme and frame size, its identity
   and the frame number alone decide which.
6. Every sheep is either heard or shown as missed, and rounding never hides a missed one.
7. The same options give the same report, on any number of cores.
