// A stampede is one flock's passage through the gate, which this runs frame by frame. Each sheep
// stays in range for a fixed number of frames. After each frame, the tags that were heard fall
// silent, unless they're chatty.
//
// `told` is the same stampede so far, as story.stet describes it. Only the proofs use it.
part proofs/stampede

import ./backoff { Groups }
import ./channel { Tag }
import ./flock { Flock, tags_from }
import ./frame { Frame }
import ./gate { Gate }
import ./receiver { Reading }
import ./rush
import ./scatter { Scatter }
import ./setup { Setup }
import ./story { Story }
import ./tally { Tally }
import ./tangle { are_same_sheep, is_distinct, is_part }
import ./totals { Totals, outcome }

// What happened in one frame.
pub data Round {
  frame_number: Int,
  scatter: Scatter,
  groups: Groups,
  arrivals: Int,
  senders: [Tag],
  readings: List<Reading>,
  on_last_try: [Tag],  // These leave after the frame.
  flock: read Flock,   // It has counted the frame's readings.
}

// Runs frames until every sheep is heard or the flock has gone, and shows each to the observer.
pub fn run<E>(setup: Setup, edit flock: Flock, observe: fn(Round) fails E) -> Tally {
  require flock.heard_count == 0
  claim flock.size() == (old flock).size()

  spec tags = (old flock).tags()
  claim if succeeds { result.shows(outcome(setup, tags), flock.size(), 1) }
  claim if succeeds { flock.waits_for(Story.start(setup, tags).end().unheard) }
  claim if succeeds and setup.stream is none {
    flock.waits_for(rush.left_after(setup, tags, setup.tries))
  }

  var gate = Gate.new(flock, setup.spread(), setup.tries, setup.chatty()), groups = Groups.new()
  var costs = Costs {}
  spec var told = Story.start(setup, tags)
  proof a_story_starts_at_the_gate(setup, flock, gate)
  while gate.is_busy(flock) {
    // The gate, the flock and the groups keep step with the story.
    invariant told.setup == setup and told.end() == Story.start(setup, tags).end()
    invariant is_between_frames(told, gate, flock) and groups.choice() == told.choice

    // A rush's costs stay at 0.
    invariant costs.are_as_told(told)

    proof the_gate_is_busy_until_the_end(told, gate, flock)

    arrivals = gate.start_frame()
    scatter = setup.scatter(gate.frame_number)
    announced = groups
    called = call_senders(gate, groups, proof_only(told))
    senders = called.tags()
    readings = run_frame(setup, scatter, senders, edit groups, proof_only(told))
    costs.add_frame(setup, gate, flock, scatter, senders, readings, proof_only(told))
    count_heard(gate, readings, edit flock, proof_only(told))
    observe(Round {
      frame_number: gate.frame_number,
      scatter,
      groups: announced,
      arrivals,
      senders,
      readings,
      on_last_try: gate.on_last_try(),
      flock,
    })

    gate.end_frame(flock)

    spec told = told.next()
  }

  proof a_story_ends_as_told(told, gate, flock, tags)
  missed = flock.missed_count()
  Tally {
    stampedes: 1,
    complete: Int(missed == 0),
    frames: gate.frame_number,
    heard: flock.heard_count,
    missed,
    bursts: costs.bursts,
    waited: costs.waited,
  }
}

// The tags that may send in a frame. Their list can be huge, so with one group it isn't copied.
type Called = everyone([Tag]) | group(List<Tag>)

fn Called.tags(self) -> [Tag] {
  match self {
    :everyone(tags) => tags
    :group(tags) => tags
  }
}

// The senders are the tags at the gate that are in the group that the reader calls.
fn call_senders(gate: Gate, groups: Groups, told: ProofOnly<Story>) -> Called {
  proved require has_let_in(told, gate) and is_distinct(told.flock)
  proved require groups.choice() == told.choice
  claim are_same_sheep(result.tags(), told.senders())

  if groups.count == 1 { return :everyone(gate.active) }
  :group(gate.active.filter(tag => groups.calls(tag)))
}

// Has the senders transmit, and returns what the receiver reads. A reader that backs off also
// chooses its next groups.
fn run_frame(
  setup: Setup,
  scatter: Scatter,
  senders: [Tag],
  edit groups: Groups,
  told: ProofOnly<Story>,
) -> List<Reading> {
  proved require told.setup == setup and not told.is_over() and scatter == told.scatter()
  proved require groups.choice() == told.choice
  proved require are_same_sheep(senders, told.senders())

  // No sheep sends or is heard outside its time in range.
  proved require every tag in senders { told.is_in_range(tag, told.frames + 1) }
  claim is_part(receiver.tags_of(result), senders)

  // Only chatty tags send after being heard.
  proved require every tag in senders {
    told.unheard.has(tag) or story.is_chatty(tag, setup.chatty())
  }

  // It reads the senders that rescanning would, each once.
  claim are_same_sheep(receiver.tags_of(result), told.recovered())
  claim groups.choice() == told.next().choice

  proof told.the_order_of_senders_is_ignored(senders)

  // A thin stream is mostly silent frames, so their slots aren't built.
  if senders.is_empty() {
    if setup.backs_off() { groups.hear_silence(scatter) }
    return []
  }

  var frame = Frame.new(scatter, senders)
  if setup.backs_off() { groups.read_frame(edit frame) } else { receiver.read_frame(edit frame) }
}

// What a stampede has cost its tags in battery, and its sheep in delay.
data Costs { bursts: Int = 0, waited: Int = 0 }

// The flock mustn't have counted the readings yet.
fn Costs.add_frame(
  edit self,
  setup: Setup,
  gate: Gate,
  flock: Flock,
  scatter: Scatter,
  senders: [Tag],
  readings: [Reading],
  told: ProofOnly<Story>,
) {
  proved require told.setup == setup and not told.is_over() and scatter == told.scatter()
  proved require has_sheep_of(told, gate, flock) and gate.frame_number == told.frames + 1
  proved require are_same_sheep(senders, told.senders())
  proved require are_same_sheep(receiver.tags_of(readings), told.recovered())
  proved require @are_as_told(told)
  claim @are_as_told(told.next())

  if not setup.counts_costs() { return }

  proof the_costs_are_the_storys(told, gate, flock, senders, receiver.tags_of(readings))
  @bursts += scatter.count_bursts(senders)
  @waited += gate.frames_waited(readings, flock)
}

// Counts the sheep that a frame has heard for the first time, and no others.
fn count_heard(gate: Gate, readings: [Reading], edit flock: Flock, told: ProofOnly<Story>) {
  proved require not told.is_over() and has_sheep_of(told, gate, flock)
  proved require are_same_sheep(receiver.tags_of(readings), told.recovered())
  claim flock.size() == (old flock).size() and flock.waits_for(told.next().unheard)

  spec heard = receiver.tags_of(readings)
  for i, reading in readings {
    invariant every tag: Tag {
      flock.is_waiting(tag) == ((old flock).is_waiting(tag) and not heard[..i].has(tag))
    }

    if gate.is_repeat(reading.tag, flock) { continue }

    // The audit never stops the run.
    prove reading.tag == heard[i] and flock.is_waiting(reading.tag)
    flock.acknowledge(reading.tag)
  }

  proof flock.the_waiting_are_the_missed(told.next().unheard)
}
