// A stampede as README.md and NOTES.md tell it, with the slow receiver. Each frame looks at every
// sheep that's left.
import ./channel { Tag }
import ./rescanning
import ./scatter { Scatter }
import ./setup { Setup }

pub data Sheep { tag: Tag, arrival: Int }

pub data SlowStampede {
  setup: Setup,
  left: List<Sheep>,             // neither heard nor gone
  chattering: List<Sheep> = [],  // heard and chatty, in range or not
  groups: Int = 1,
  turn: Int = 0,
  frames: Int = 0,
  heard: Int = 0,
  missed: List<Tag> = [],
  bursts: Int = 0,
  waited: Int = 0,
}

pub data SlowFrame {
  scatter: Scatter,
  group: Int,
  groups: Int,
  arrivals: Int,
  senders: List<Tag>,
  leavers: List<Tag>,
}

pub fn start(setup: Setup, tags: [Tag]) -> SlowStampede {
  spread = setup.stream?.spread else 1
  rising = tags.sorted()
  left =
    List.filled_by(tags.size, i => Sheep { tag: rising[i], arrival: 1 + i * spread / tags.size })
  SlowStampede { setup, left }
}

pub fn SlowStampede.next_frame(edit self) -> SlowFrame {
  @frames += 1
  now = @frames
  scatter = Scatter.new(@setup.scheme, @setup.slot_count, u64(now))
  (group, groups) = (@turn % @groups, @groups)
  arrivals = @left.count(sheep => sheep.arrival == now)
  senders = (@left + @chattering)
    .filter(sheep => 0 <= now - sheep.arrival < @setup.tries)
    .map(sheep => sheep.tag)
    .filter(tag => (Int(tag) - @turn) % @groups == 0)
    .sorted()

  heard = rescanning.recover(scatter, senders)
  newly_heard = @left.filter(sheep => heard.has(sheep.tag))
  @heard += newly_heard.size
  @bursts += rescanning.senders_by_slot(scatter, senders).sum(tags => tags.size)
  @waited += newly_heard.sum(sheep => now - sheep.arrival)
  if @setup.stream?.chatty is some(divisor) {
    @chattering.extend(newly_heard.filter(sheep => Int(sheep.tag) % divisor == 0))
  }

  @left.retain(sheep => not heard.has(sheep.tag))
  if @setup.stream?.backs_off == true { @back_off(scatter, senders, heard) }

  tries = @setup.tries
  leavers = @left.filter(sheep => now - sheep.arrival + 1 == tries).map(sheep => sheep.tag)
  @missed.extend(leavers)
  @left.retain(sheep => not leavers.has(sheep.tag))
  SlowFrame { scatter, group, groups, arrivals, senders, leavers }
}

fn SlowStampede.back_off(edit self, scatter: Scatter, senders: [Tag], heard: [Tag]) {
  before = rescanning.senders_by_slot(scatter, senders)
  after = rescanning.senders_by_slot(scatter, senders.filter(tag => not heard.has(tag)))
  half = scatter.slot_count / 2
  if after.count(tags => tags.size > 1) > half {
    @groups += @groups
  } else {
    @turn += 1
    if before.count(tags => tags.is_empty()) > half { @groups = max(@groups / 2, 1) }
  }
}
