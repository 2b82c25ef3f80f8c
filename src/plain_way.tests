import ./scatter { SlotCount }
import ./scheme
import ./setup { Stream }
import ./slow_stampede

fn setup_of(text: Str, slot_count: SlotCount, tries: Count = 1) -> Setup {
  Setup { scheme: scheme.named(text), slot_count, tries }
}

// Runs the stampedes one after another, with the slow receiver and a plain list of who is left.
fn slow_measure(setup: Setup, flock_size: FlockSize, stampedes: Int, seed: u64) -> Tally {
  var tally = Tally { stampedes }
  for number in 0..stampedes {
    var model = slow_stampede.start(setup, Flock.draw(flock_size, seed, number).waiting())
    while not model.left.is_empty() { _ = model.next_frame() }

    tally.frames += model.frames
    tally.heard += model.heard
    tally.missed += model.missed.size
    if model.missed.is_empty() { tally.complete += 1 }
    if setup.stream is not none {
      tally.bursts += model.bursts
      tally.waited += model.waited
    }
  }

  tally
}

fn share_heard(tally: Tally) -> F64 { F64(tally.heard) / F64(tally.heard + tally.missed) }

type Few = Int where 1 <= it <= 4
type Dozens = Int where 3 <= it <= 24

// Rushes.

test "a rush's totals match a slow run" (
  sheep: Dozens,
  slots: Dozens,
  tries: Few,
  runs: Few,
  seed: u64,
) {
  setup = setup_of(each("1", "2:3,3:1"), slots, tries)
  tally = measure(setup, sheep, runs, seed)
  expect tally == slow_measure(setup, sheep, runs, seed)
  expect tally.heard + tally.missed == sheep * runs
}

test "retries undo the tangles that one frame leaves" {
  expect measure(setup_of("2", 10), 8, 100, 1).complete < 60
  expect measure(setup_of("2", 10, tries: 8), 8, 100, 1).complete == 100
}

test "a tangle that every frame repeats stays missed" {
  expect measure(setup_of("2", 2, tries: 5), 2, 3, 1)
    == Tally { stampedes: 3, frames: 15, missed: 6 }
}

test "no stampede is lost or repeated when the plain way shares them out among the cores" {
  runs = each(parallel_parts - 1, parallel_parts, 3 * parallel_parts + 1)
  expect measure(setup_of("2", 8, tries: 2), 7, runs, 1)
    == slow_measure(setup_of("2", 8, tries: 2), 7, runs, 1)
}

// Streams and backing off.

test "a stream's totals match a slow run" (
  sheep: Dozens,
  slots: Dozens,
  tries: Few,
  spread: Dozens,
  seed: u64,
) {
  stream = Stream { spread: each(1, 2, spread), backs_off: each(false, true) }
  setup = Setup { ..setup_of(each("1", "2:3,3:1"), slots, tries), stream }
  flock_size = sheep * each(1, 5)
  tally = measure(setup, flock_size, 2, seed)
  expect tally == slow_measure(setup, flock_size, 2, seed)
  expect tally.heard + tally.missed == flock_size * 2
}

test "backing off matches a slow run through a deep jam and the lull after it" {
  stream = Stream { spread: each(1, 30, 400), backs_off: true }
  setup = Setup { ..setup_of(each("1", "2"), each(2, 3, 8), tries: 120), stream }
  expect measure(setup, 150, 2, 1) == slow_measure(setup, 150, 2, 1)
}

test "backing off undoes a tangle that every frame would repeat" {
  setup = Setup { ..setup_of("2", 2, tries: 5), stream: Stream { backs_off: true } }
  expect measure(setup, 2, 3, 1).complete == 3
}

test "a stream ends with its last sheep, however many tries are left" {
  setup = Setup { ..setup_of("2", 4, Int.max_value()), stream: Stream { spread: 1000 } }
  expect measure(setup, 1, 1, 1).frames == 1
  expect measure(setup, 4, 1, 1).frames == 751
}

test "missed sheep cost bursts, but their wait isn't counted" {
  setup = Setup { ..setup_of("2", 2, tries: 5), stream: Stream {} }
  expect measure(setup, 2, 3, 1) == Tally { stampedes: 3, frames: 15, missed: 6, bursts: 60 }
}

// Chatty tags.

test "the totals with chatty tags match a slow run" (
  sheep: Dozens,
  slots: Dozens,
  tries: Few,
  spread: Dozens,
  chatty: Dozens,
  seed: u64,
) {
  stream = Stream {
    spread: each(1, spread),
    backs_off: each(false, true),
    chatty: each(1, 2, chatty),
  }

  setup = Setup { ..setup_of(each("1", "2:3,3:1"), slots, tries), stream }
  tally = measure(setup, sheep, 2, seed)
  expect tally == slow_measure(setup, sheep, 2, seed)
  expect tally.heard + tally.missed == sheep * 2
}

test "backing off matches a slow run through a jam that chatty tags keep up" {
  stream = Stream { spread: each(1, 30), backs_off: true, chatty: each(1, 3, 4) }
  setup = Setup { ..setup_of("2", each(2, 8), tries: 120), stream }
  expect measure(setup, 150, 2, 1) == slow_measure(setup, 150, 2, 1)
}

// The sheep arrive in frames 1 and 6. The first is read three times, and the second ends the
// stampede.
test "a chatty tag costs bursts until it leaves, but its sheep and its wait count once" {
  setup = Setup { ..setup_of("2", 4, tries: 3), stream: Stream { spread: 10, chatty: 1 } }
  expect measure(setup, 2, 1, 1)
    == Tally { stampedes: 1, complete: 1, frames: 6, heard: 2, bursts: 8, waited: 0 }
}

// The sheep arrive in frames 1 and 2, and share both slots until the first has left.
test "a chatty tag tangles like any other, though the reader has heard it before" {
  setup = Setup { ..setup_of("2", 2, tries: 5), stream: Stream { spread: 2, chatty: 1 } }
  expect measure(setup, 2, 1, 1)
    == Tally { stampedes: 1, complete: 1, frames: 6, heard: 2, bursts: 20, waited: 4 }
}

test "chatty tags don't prolong a stampede" {
  setup = Setup { ..setup_of("2", 4, Int.max_value()), stream: Stream { chatty: 1 } }
  expect measure(setup, 1, 1, 1)
    == Tally { stampedes: 1, complete: 1, frames: 1, heard: 1, bursts: 2 }
}

// The rest compare with theory, which shares nothing with this program. The margins are about four
// standard errors.

test "with one copy, a sheep is heard if no other picks its slot" {
  expected = (1.0 - 1.0 / 100.0).powi(99)
  expect (share_heard(measure(setup_of("1", 100), 100, 400, 1)) - expected).abs() < 0.01
}

test "two sheep are missed if they pick the same pair of slots, which is one of six" {
  expect (share_heard(measure(setup_of("2", 4), 2, 5000, 1)) - 5.0 / 6.0).abs() < 0.021
}

// In an endless frame, these schemes collapse at 0.818, 0.772 and 0.938 sheep per slot (Liva,
// 2011).
test "large frames collapse where density evolution says" {
  (text, threshold) = each(("3", 818), ("4", 772), ("2:50,3:28,8:22", 938))
  setup = setup_of(text, 20_000)
  expect share_heard(measure(setup, 20 * (threshold - 25), 2, 1)) > 0.995
  expect share_heard(measure(setup, 20 * (threshold + 25), 2, 1)) < 0.6
}
