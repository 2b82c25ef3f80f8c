// The figures that a comparison should give, in terms for claims to use. None of this is built.
//
// A rush's come from rush.stet, and a stream's from story.stet.
import ./channel { Tag }
import ./flock { FlockSize, drawn_tags }
import ./rush
import ./setup { Setup }
import ./story { Story }

// What some stampedes add up to, with slow rescanning.
pub spec data Totals {
  complete: Int = 0,
  frames: Int = 0,
  missed: Int = 0,
  bursts: Int = 0,
  waited: Int = 0,
}

pub spec fn Totals.plus(self, other: Totals) -> Totals {
  Totals {
    complete: @complete + other.complete,
    frames: @frames + other.frames,
    missed: @missed + other.missed,
    bursts: @bursts + other.bursts,
    waited: @waited + other.waited,
  }
}

// One stampede's totals. A rush's report shows no costs, so its bursts and waits are left at 0.
pub spec fn outcome(setup: Setup, flock: [Tag]) -> Totals {
  if setup.stream is not none { return stream_outcome(setup, flock) }

  missed = rush.left_after(setup, flock, setup.tries).size
  Totals { complete: Int(missed == 0), frames: rush.frames_used(setup, flock, setup.tries), missed }
}

pub spec fn stream_outcome(setup: Setup, flock: [Tag]) -> Totals {
  opaque

  Story { unheard, frames, bursts, waited, .. } = Story.start(setup, flock).end()
  Totals { complete: Int(unheard.size == 0), frames, missed: unheard.size, bursts, waited }
}

// The totals of a seed's stampedes from number `start` up to `end`.
pub spec fn totals_of(setup: Setup, size: FlockSize, seed: u64, start: Int, end: Int) -> Totals {
  require 0 <= start, end <= Int.max_value()
  decreases end - start

  if end <= start { return Totals {} }
  totals_of(setup, size, seed, start, end - 1).plus(outcome(setup, drawn_tags(size, seed, end - 1)))
}

// No figure can be negative or count more sheep than came, and one missed sheep is enough to keep
// the stampedes from all being complete.
pub proof fn the_totals_are_possible(setup: Setup, size: FlockSize, seed: u64, stampedes: Int) {
  require 0 <= stampedes <= Int.max_value()
  decreases stampedes

  spec totals = totals_of(setup, size, seed, 0, stampedes)
  claim 0 <= totals.missed <= size * stampedes and 0 <= totals.complete <= stampedes
  claim (totals.complete == stampedes) == (totals.missed == 0)

  if stampedes > 0 {
    tags = drawn_tags(size, seed, stampedes - 1)
    the_totals_are_possible(setup, size, seed, stampedes - 1)
    pigeonhole(rush.left_after(setup, tags, setup.tries), tag => tag, tags)
    pigeonhole(Story.start(setup, tags).end().unheard, tag => tag, tags)
  }
}

pub proof fn the_parts_add_up(setup: Setup, size: FlockSize, seed: u64, middle: Int, end: Int) {
  require 0 <= middle <= end <= Int.max_value()
  decreases end
  claim totals_of(setup, size, seed, 0, end)
    == totals_of(setup, size, seed, 0, middle).plus(totals_of(setup, size, seed, middle, end))

  if middle < end { the_parts_add_up(setup, size, seed, middle, end - 1) }
}
