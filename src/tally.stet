// The figures that a comparison gives for one scheme on one flock size.
import ./flock { FlockSize }
import ./totals { Totals }

// Totals over many stampedes. A stampede is complete if no sheep was missed.
pub data Tally {
  stampedes: Int = 0,
  complete: Int = 0,
  frames: Int = 0,
  heard: Int = 0,
  missed: Int = 0,
  // These two are 0 unless the setup counts costs.
  bursts: Int = 0,  // every copy that was sent
  waited: Int = 0,  // the frames from arriving to being heard, of the sheep that were
}

// The tally has these totals for so many flocks of this size, and all the other sheep were heard.
pub spec fn Tally.shows(self, totals: Totals, size: FlockSize, stampedes: Int) -> Bool {
  Totals { complete: @complete, frames: @frames, missed: @missed, bursts: @bursts, waited: @waited }
      == totals
    and @stampedes == stampedes
    and @heard + @missed == size * stampedes
}

pub fn Tally.add(edit self, other: Tally) {
  @stampedes += other.stampedes
  @complete += other.complete
  @frames += other.frames
  @heard += other.heard
  @missed += other.missed
  @bursts += other.bursts
  @waited += other.waited
}
