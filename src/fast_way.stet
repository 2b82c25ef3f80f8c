// The fast way to carry out a plan, for frames and flocks that fit a PlaceTable. It gives the plain
// way's tallies, but reads all of a stampede's flock sizes from one frame.
//
// It's made up of this file and the folder fast_way/:
// - crowd holds a stampede's flocks, each of which is a part of the next.
// - draws has their tags' random numbers, and place_table turns those into slots.
// - fast_frame sends and receives a frame, in the slots that fast_channel defines.
// - sending and proofs/ are only for claims, and aren't built.
import parallel
import ./channel { Tag }
import ./comparison { Plan, SizeTallies }
import ./fast_way/crowd { Crowd }
import ./fast_way/draws { Draws }
import ./fast_way/fast_frame { FastFrame }
import ./fast_way/place_table { PlaceTable }
import ./fast_way/sending { Sending }
import ./flock { FlockSize }
import ./rush { frames_used, left_after }
import ./scatter
import ./scheme { Scheme }
import ./setup { Count, Setup }
import ./sharing { parallel_parts, part_start }
import ./tally { Tally }
import ./tangle { are_same_sheep }
import ./totals { Totals, outcome, totals_of }

// This and `takes_flock` choose what goes the fast way. A stream never does, since each of its
// flocks has its own arrivals and groups, and they can't share frames.
pub fn takes_scheme(plan: Plan, chosen: Scheme) -> Bool {
  plan.stream is none and place_table.fits(chosen, plan.slot_count)
}

// With no scheme to try on a flock, the fast way would draw it for nothing.
pub fn takes_flock(plan: Plan, size: FlockSize) -> Bool {
  size <= place_table.max_senders and plan.schemes.any(each => takes_scheme(plan, each))
}

// Returns the part of the plan that goes the fast way. For a stream, that's empty.
pub fn part_of(plan: Plan) -> Plan {
  Plan {
    ..plan,
    schemes: plan.schemes.filter(each => takes_scheme(plan, each)),
    flock_sizes: plan.flock_sizes.filter(size => takes_flock(plan, size)),
    stream: none,
  }
}

// The cores keep counts for each flock size, so a long list of sizes is done in batches.
const sizes_in_a_batch = 128

// Carries out the fast way's part of a plan, and leaves the rest to the caller.
pub fn run(whole: Plan) -> List<SizeTallies> {
  claim part_of(whole).is_answered_by(result)

  plan = part_of(whole)
  setups = plan.setups()
  var by_size = List<SizeTallies>()
  while by_size.size < plan.flock_sizes.size {
    invariant plan.starts_with(by_size)

    sizes = plan.flock_sizes[by_size.size..].first_items(sizes_in_a_batch)
    counts = count_stampedes(setups, sizes, plan.seed, plan.stampedes)
    spec first = by_size.size
    for i, size in sizes {
      invariant plan.starts_with(by_size) and by_size.size == first + i

      tallies = counts.map(column => column[i].tally(size, plan.stampedes))
      by_size.push(SizeTallies { flock_size: size, tallies })
    }
  }

  by_size
}

// The parts of a Tally that can't be worked out from the plan.
data Counts { complete: Int = 0, frames: Int = 0, missed: Int = 0 }

spec fn Counts.totals(self) -> Totals {
  Totals { complete: @complete, frames: @frames, missed: @missed }
}

fn Counts.add(edit self, other: Counts) {
  @complete += other.complete
  @frames += other.frames
  @missed += other.missed
}

fn Counts.tally(self, flock_size: FlockSize, stampedes: Int) -> Tally {
  heard = flock_size * stampedes - @missed
  Tally { stampedes, complete: @complete, frames: @frames, heard, missed: @missed }
}

// These are each setup's counts for each size, in the stampedes from number `start` up to `end`.
spec fn are_totals(
  counts: [List<Counts>],
  setups: [Setup],
  sizes: [FlockSize],
  seed: u64,
  start: Int,
  end: Int,
) -> Bool {
  0 <= start
    and end <= Int.max_value()
    and has_shape(counts, setups.size, sizes.size)
    and every column, setup in setups {
      every i, size in sizes {
        counts[column][i].totals() == totals_of(setup, size, seed, start, end)
      }
    }
}

spec fn have_no_stream(setups: [Setup]) -> Bool {
  every setup in setups { setup.stream is none }
}

fn count_stampedes(
  setups: [Setup],
  sizes: [FlockSize],
  seed: u64,
  stampedes: Count,
) -> List<List<Counts>> {
  require every size in sizes { size <= crowd.max_size }
  proved require have_no_stream(setups)
  claim are_totals(result, setups, sizes, seed, 0, stampedes)

  parts = parallel.filled_by(
    parallel_parts,
    part => count_part(
      setups,
      sizes,
      seed,
      part_start(part, stampedes),
      part_start(part + 1, stampedes),
    ),
  )
  var counts = no_counts(setups.size, sizes.size)
  for part, more in parts {
    invariant are_totals(counts, setups, sizes, seed, 0, part_start(part, stampedes))

    spec (middle, end) = (part_start(part, stampedes), part_start(part + 1, stampedes))
    prove are_totals(more, setups, sizes, seed, middle, end)
    add_all(edit counts, more)
    prove every column in 0..setups.size {
      every i in 0..sizes.size {
        counts[column][i].totals() == totals_of(setups[column], sizes[i], seed, 0, end)
      }
    } by {
      totals.the_parts_add_up(setups[column], sizes[i], seed, middle, end)
    }
  }

  counts
}

fn count_part(
  setups: [Setup],
  sizes: [FlockSize],
  seed: u64,
  start: Int,
  end: Int,
) -> List<List<Counts>> {
  require 0 <= start <= end, every size in sizes { size <= crowd.max_size }
  proved require have_no_stream(setups)
  claim are_totals(result, setups, sizes, seed, start, end)

  var counts = no_counts(setups.size, sizes.size)
  if start == end { return counts }

  var workspace = Workspace.new(sizes.max() else 0)
  for number in start..end {
    invariant are_totals(counts, setups, sizes, seed, start, number)

    workspace.run_stampede(setups, sizes, seed, number, edit counts)
  }

  counts
}

fn no_counts(setup_count: Size, size_count: Size) -> List<List<Counts>> {
  List.filled(setup_count, List.filled(size_count, Counts {}))
}

fn add_all(edit counts: [List<Counts>], more: [List<Counts>]) {
  proved require counts.size == more.size
    and every column, by_size in more { counts[column].size == by_size.size }
  claim every column, by_size in more {
    counts[column].size == by_size.size and every i, each in by_size {
      counts[column][i].totals() == (old counts)[column][i].totals().plus(each.totals())
    }
  }

  for column, by_size in more { add_each(edit counts[column], by_size) }
}

fn add_each(edit counts: [Counts], more: [Counts]) {
  require counts.size == more.size
  claim every i, each in more {
    counts[i].totals() == (old counts)[i].totals().plus(each.totals())
  }

  for i, each in more { counts[i].add(each) }
}

// The room that one core needs to run stampedes.
type Workspace {
  flocks: Crowd = Crowd {},
  waiting: Crowd = Crowd {},
  first_draws: Draws,  // Every scheme's first frame has the same senders, so they share these.
  retry_draws: Draws,
  places: PlaceTable,
  frame: FastFrame,
}

fn Workspace.new(largest_flock: Size) -> Workspace {
  Workspace {
    first_draws: Draws.with_room(largest_flock, place_table.max_width),
    retry_draws: Draws.with_room(largest_flock, place_table.max_width),
    places: PlaceTable.new(),
    frame: FastFrame.new(),
  }
}

// Adds one stampede to each setup's counts for each size.
fn Workspace.run_stampede(
  edit self,
  setups: [Setup],
  sizes: [FlockSize],
  seed: u64,
  number: Int,
  edit counts: [List<Counts>],
) {
  proved require every size in sizes { size <= crowd.max_size }
  proved require has_shape(counts, setups.size, sizes.size) and have_no_stream(setups)
  claim has_shape(counts, setups.size, sizes.size)
  claim every column, setup in setups {
    every i, size in sizes {
      counts[column][i].totals() == (old counts)[column][i].totals()
        .plus(outcome(setup, flock.drawn_tags(size, seed, number)))
    }
  }

  var done = 0
  while done < sizes.size {
    invariant every column, setup in setups {
      every i, size in sizes {
        counts[column][i].totals() == (old counts)[column][i].totals().plus(
          if i < done { outcome(setup, flock.drawn_tags(size, seed, number)) } else { Totals {} }
        )
      }
    }

    @flocks.gather(sizes[done..], seed, number)
    @first_draws.start(1, @flocks)
    end = done + @flocks.sizes.size
    spec flocks = crowd.drawn_flocks(sizes[done..][..@flocks.sizes.size], seed, number)
    spec before = counts
    for column, setup in setups {
      invariant every c in 0..setups.size {
        every i in 0..sizes.size {
          counts[c][i].totals() == before[c][i].totals().plus(
            if c < column and done <= i < end {
              outcome(setups[c], flocks[i - done])
            } else {
              Totals {}
            }
          )
        }
      }

      @run_frames(setup, edit counts[column][done..end], proof_only(flocks))
    }

    done = end
  }
}

spec fn has_shape(counts: [List<Counts>], setup_count: Int, size_count: Int) -> Bool {
  counts.size == setup_count and every column in counts { column.size == size_count }
}

spec fn are_drawn_for(draws: Draws, frame_number: u64, senders: Crowd) -> Bool {
  draws.sender_count == senders.offsets.size and every sender, offset in senders.offsets {
    draws.state_of(sender)
      == scatter.first_state(crowd.tag_at(senders.origin, offset), scatter.frame_key(frame_number))
  }
}

// Runs frames until every sheep is heard or the flocks have gone, and adds to each flock's counts.
fn Workspace.run_frames(
  edit self,
  setup: Setup,
  edit counts: [Counts],
  flocks: ProofOnly<List<List<Tag>>>,
) {
  proved require setup.stream is none
  proved require @flocks.holds(flocks)
    and are_drawn_for(@first_draws, 1, @flocks)
    and counts.size == flocks.size
  claim @flocks == old @flocks and are_drawn_for(@first_draws, 1, @flocks)
  claim every i, tags in flocks {
    counts[i].totals() == (old counts)[i].totals().plus(outcome(setup, tags))
  }

  @waiting.copy_from(@flocks)
  prove every i, tags in flocks {
    @waiting.sizes[i] == tags.size and left_after(setup, tags, 0) == tags
  } by {
    tangle.the_same_sheep_are_as_many(@waiting.flock(i), flocks[i])
  }

  var frames = 0
  while frames < setup.tries and not @waiting.offsets.is_empty() {
    // No sheep drops out of the waiting list unless rescanning would have heard it.
    invariant is_waiting(@waiting, setup, flocks, frames)
    invariant 0 <= frames <= setup.tries and (frames > 0 or @waiting == @flocks)
    invariant every i, tags in flocks {
      counts[i].totals()
        == (old counts)[i].totals().plus(Totals { frames: frames_used(setup, tags, frames) })
    }

    count_frame(edit counts, @waiting.sizes)
    frames += 1
    if frames > 1 { @retry_draws.start(u64(frames), @waiting) }
    edit draws = if frames == 1 { @first_draws } else { @retry_draws }
    run_frame(setup, frames, edit draws, edit @places, edit @frame, edit @waiting, flocks)
  }

  prove every i, tags in flocks {
    @waiting.sizes[i] == left_after(setup, tags, setup.tries).size
      and frames_used(setup, tags, frames) == frames_used(setup, tags, setup.tries)
  } by {
    if frames < setup.tries {
      rush.nothing_happens_once_all_are_heard(setup, flocks[i], frames, setup.tries)
    }
  }

  count_missed(edit counts, @waiting.sizes)
}

// Each flock is down to the sheep that rescanning leaves after this many frames. After the last
// frame, only the sizes are kept.
spec fn is_waiting(waiting: Crowd, setup: Setup, flocks: [List<Tag>], frames: Int) -> Bool {
  frames <= setup.tries
    and waiting.sizes.size == flocks.size
    and (every i, tags in flocks { waiting.sizes[i] == left_after(setup, tags, frames).size })
    and (frames == setup.tries
      or (waiting.is_sound() and every i, tags in flocks {
        are_same_sheep(waiting.flock(i), left_after(setup, tags, frames))
      }))
}

inline fn run_frame(
  setup: Setup,
  frame_number: Count,
  edit draws: Draws,
  edit places: PlaceTable,
  edit frame: FastFrame,
  edit waiting: Crowd,
  flocks: ProofOnly<List<List<Tag>>>,
) {
  proved require frame_number <= setup.tries
    and is_waiting(waiting, setup, flocks, frame_number - 1)
  proved require are_drawn_for(draws, u64(frame_number), waiting)
  claim is_waiting(waiting, setup, flocks, frame_number)
  claim draws.sender_count == old draws.sender_count and draws.states == old draws.states

  places.fill(setup.scheme, setup.slot_count, edit draws)
  spec announced = setup.scatter(frame_number)
  proof place_table.a_filled_table_lists_its_tags(places, draws, announced, waiting.tags())
  sent: ProofOnly<Sending> = proof_only(Sending.of(places, announced, waiting.tags()))
  prove every i, tags in flocks {
    are_same_sheep(sent.missed_in(waiting.sizes[i]), left_after(setup, tags, frame_number))
      and sent.missed_in(waiting.sizes[i]).size == left_after(setup, tags, frame_number).size
  } by {
    tangle.the_order_of_sheep_is_ignored(
      announced,
      waiting.flock(i),
      left_after(setup, flocks[i], frame_number - 1),
    )
    tangle.the_same_sheep_are_as_many(
      sent.missed_in(waiting.sizes[i]),
      left_after(setup, flocks[i], frame_number),
    )
  }

  if frame_number < setup.tries {
    frame.run(places, edit waiting, sent)
    prove every i, tags in flocks {
      are_same_sheep(waiting.flock(i), left_after(setup, tags, frame_number))
    }

    prove every i, tags in flocks {
      waiting.sizes[i] == left_after(setup, tags, frame_number).size
    } by {
      tangle.the_same_sheep_are_as_many(
        waiting.flock(i),
        left_after(setup, flocks[i], frame_number),
      )
    }
  } else {
    frame.run_last(places, edit waiting.sizes, sent)
  }
}

// A flock uses a frame if it has any sheep waiting.
inline fn count_frame(edit counts: [Counts], waiting: [Size]) {
  claim every i in 0..min(counts.size, waiting.size) {
    counts[i].totals() == (old counts)[i].totals().plus(Totals { frames: Int(waiting[i] > 0) })
  }

  for i, size in waiting { counts[i].frames += Int(size > 0) }
}

inline fn count_missed(edit counts: [Counts], waiting: [Size]) {
  claim every i in 0..min(counts.size, waiting.size) {
    counts[i].totals() == (old counts)[i].totals()
      .plus(Totals { complete: Int(waiting[i] == 0), missed: waiting[i] })
  }

  for i, missed in waiting { counts[i].add(Counts { complete: Int(missed == 0), missed }) }
}
