// What a rush should come to, in terms for claims to use. None of this is built.
//
// In a rush, every unheard sheep sends in every frame, so it has this shorter description beside
// the one in story.stet. The two are written apart, and `story.a_rush_is_told_the_same` proves that
// they agree.
import ./channel { Tag }
import ./setup { Setup }
import ./tangle { is_distinct, is_part }

// The sheep that slow rescanning still hasn't heard after this many frames.
pub spec fn left_after(setup: Setup, flock: [Tag], frames: Int) -> [Tag] {
  require frames <= setup.tries
  decreases frames
  claim is_part(result, flock)
  claim if is_distinct(flock) { is_distinct(result) }

  if frames <= 0 { return flock }
  tangle.missed(setup.scatter(frames), left_after(setup, flock, frames - 1))
}

// How many of the first frames have a sheep that's still sending.
pub spec fn frames_used(setup: Setup, flock: [Tag], frames: Int) -> Int {
  require frames <= setup.tries
  decreases frames

  if frames <= 0 { return 0 }
  frames_used(setup, flock, frames - 1) + Int(left_after(setup, flock, frames - 1).size > 0)
}

pub proof fn nothing_happens_once_all_are_heard(
  setup: Setup,
  flock: [Tag],
  frames: Int,
  later: Int,
) {
  require 0 <= frames <= later <= setup.tries, left_after(setup, flock, frames).size == 0
  decreases later
  claim left_after(setup, flock, later).size == 0
  claim frames_used(setup, flock, later) == frames_used(setup, flock, frames)

  if frames < later {
    nothing_happens_once_all_are_heard(setup, flock, frames, later - 1)
  }
}
