// The settings of a simulated stampede: the reader's design, and how the flock arrives and behaves.
// Only the simulation has the flock's part. The receiver is given just a frame and its Scatter.
import ./scatter { Scatter, SlotCount }
import ./scheme { Scheme }

pub type Count = Int where it >= 1

// The number of frames over which a flock arrives.
pub type Spread = Int where 1 <= it <= 1_000_000

// One tag in this many is chatty, and doesn't fall silent when it's heard.
pub type OneIn = Int where 1 <= it <= 1_000_000

// A stampede is a stream if it has any of these options, even at its default, and otherwise a rush.
pub data Stream { spread: Spread = 1, backs_off: Bool = false, chatty: OneIn? = none }

// A sheep is missed if it isn't heard in `tries` frames. In a rush, the whole flock arrives at
// once, the reader doesn't back off, and no tag is chatty.
pub data Setup { scheme: Scheme, slot_count: SlotCount, tries: Count, stream: Stream? = none }
  where scheme.most_copies() <= slot_count

pub fn Setup.spread(self) -> Spread { @stream?.spread else 1 }

pub fn Setup.backs_off(self) -> Bool { @stream?.backs_off else false }

pub fn Setup.chatty(self) -> OneIn? { @stream?.chatty }

// Only a stream's report shows the bursts sent and the frames waited. Counting bursts draws each
// sender's copies again, so a rush is spared that, and has the same tally as the fast way gives it.
pub fn Setup.counts_costs(self) -> Bool { @stream is not none }

// What the reader announces for a frame.
pub fn Setup.scatter(self, frame_number: Count) -> Scatter {
  Scatter.new(@scheme, @slot_count, u64(frame_number))
}
