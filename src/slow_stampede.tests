// A stampede as NOTES.md tells it, with the slow receiver. Each frame looks at every sheep that's
// left.
import ./channel { Tag }
import ./rescanning
import ./scatter { Scatter }
import ./stampede { Reader }

pub data Sheep { tag: Tag, arrival: Int }

pub data SlowStampede {
  reader: Reader,
  left: List<Sheep>,  // neither heard nor gone
  frames: Int = 0,
  heard: Int = 0,
  missed: List<Tag> = [],
}

pub data SlowFrame { scatter: Scatter, arrivals: Int, senders: List<Tag>, leavers: List<Tag> }

pub fn start(reader: Reader, tags: [Tag]) -> SlowStampede {
  spread = reader.stream?.spread else 1
  rising = tags.sorted()
  left =
    List.filled_by(tags.size, i => Sheep { tag: rising[i], arrival: 1 + i * spread / tags.size })
  SlowStampede { reader, left }
}

pub fn SlowStampede.next_frame(edit self) -> SlowFrame {
  @frames += 1
  now = @frames
  scatter = Scatter.new(@reader.scheme, @reader.slot_count, u64(now))
  arrivals = @left.count(sheep => sheep.arrival == now)
  senders = @left.filter(sheep => sheep.arrival <= now).map(sheep => sheep.tag)

  heard = rescanning.recover(scatter, senders)
  @heard += heard.size
  @left.retain(sheep => not heard.has(sheep.tag))

  tries = @reader.tries
  leavers = @left.filter(sheep => now - sheep.arrival + 1 == tries).map(sheep => sheep.tag)
  @missed.extend(leavers)
  @left.retain(sheep => not leavers.has(sheep.tag))
  SlowFrame { scatter, arrivals, senders, leavers }
}
