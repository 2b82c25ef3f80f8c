// A stampede is one flock's rush through the gate. The whole flock arrives at once, and stays in
// range for a fixed number of frames. After each frame, the tags that were heard fall silent.
import parallel
import ./channel { Tag }
import ./flock { Flock, FlockSize }
import ./frame { Frame }
import ./receiver { Reading }
import ./scatter { Scatter, SlotCount }
import ./scheme { Scheme }

pub type Count = Int where it >= 1

// The design that's being tried. A sheep is missed if it isn't heard in `tries` frames.
pub data Reader { scheme: Scheme, slot_count: SlotCount, tries: Count }
  where scheme.most_copies() <= slot_count

// What happened in one frame.
pub data Round { frame_number: Int, scatter: Scatter, senders: List<Tag>, readings: List<Reading> }

// Runs frames until every sheep is heard or the flock has gone, and shows each to the observer.
pub fn Reader.run<E>(self, edit flock: Flock, observe: fn(Round) fails E) {
  for frame_number in 1..=@tries {
    if flock.missed_count() == 0 { break }

    senders = flock.waiting()
    var frame = Frame.new(Scatter.new(@scheme, @slot_count, u64(frame_number)), senders)
    readings = receiver.read_frame(edit frame)
    for reading in readings { flock.acknowledge(reading.tag) }
    observe(Round { frame_number, scatter: take frame.scatter, senders, readings })
  }
}

// Totals over many stampedes. A stampede is complete if no sheep was missed.
pub data Tally {
  stampedes: Int = 0,
  complete: Int = 0,
  frames: Int = 0,
  heard: Int = 0,
  missed: Int = 0,
}

fn Tally.add(edit self, other: Tally) {
  @stampedes += other.stampedes
  @complete += other.complete
  @frames += other.frames
  @heard += other.heard
  @missed += other.missed
}

fn Reader.tally_one(self, take flock: Flock) -> Tally {
  var frames = 0
  @run(edit flock, _ => { frames += 1 })

  missed = flock.missed_count()
  Tally { stampedes: 1, complete: Int(missed == 0), frames, heard: flock.heard_count, missed }
}

const parallel_parts = 64

// Runs stampedes on all cores. The flocks don't depend on the reader, so that designs are compared
// on the same sheep.
pub fn Reader.measure(self, flock_size: FlockSize, stampedes: Count, seed: u64) -> Tally {
  parallel.fold(
    stampedes,
    parallel_parts,
    Tally {},
    (edit tally, number) => tally.add(@tally_one(Flock.draw(flock_size, seed, number))),
    (edit tally, take part) => tally.add(part),
  )
}
