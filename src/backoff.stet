// A reader that backs off splits the tags into groups by their identities, and calls one at a time.
import ./channel { Tag }
import ./frame { Frame }
import ./receiver { Reading }

type GroupCount = Int where it >= 1
type Turn = Int where it >= 0

pub type Groups { pub readonly count: GroupCount = 1, pub readonly turn: Turn = 0 }

pub fn Groups.new() -> Groups { Groups {} }

// The group that may send in this frame.
pub fn Groups.called(self) -> Int { @turn % @count }

pub fn Groups.calls(self, tag: Tag) -> Bool { Int(tag) % @count == @called() }

// Reads a frame, and chooses the next frame's groups. It's given nothing but the slots to go by.
pub fn Groups.read_frame(edit self, edit frame: Frame) -> List<Reading> uses nothing {
  empty_at_first = frame.slots.count(slot => slot.listen() is :empty)
  readings = receiver.read_frame(edit frame)
  still_collided = frame.slots.count(slot => slot.listen() is :collided)
  @adapt(frame.slots.size, empty_at_first, still_collided)
  readings
}

// This does what reading a frame of empty slots would.
pub fn Groups.hear_silence(edit self, slot_count: Size) { @adapt(slot_count, slot_count, 0) }

fn Groups.adapt(edit self, slot_count: Size, empty_at_first: Size, still_collided: Size) {
  if 2 * still_collided > slot_count {
    @count *= 2
    return
  }

  @turn += 1
  if @count > 1 and 2 * empty_at_first > slot_count { @count /= 2 }
}
