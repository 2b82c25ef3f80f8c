// A reader that backs off splits the tags into groups by their identities, and calls one at a time.
import ./channel { Slot, Tag, max_bursts }
import ./frame { Frame, are_sums }
import ./receiver { Reading, tags_of }
import ./scatter { Scatter }
import ./story { Choice }
import ./tangle { is_distinct, is_part, missed, senders_in }

type GroupCount = Int where it >= 1
type Turn = Int where it >= 0

pub type Groups { pub readonly count: GroupCount = 1, pub readonly turn: Turn = 0 }

pub fn Groups.new() -> Groups { Groups {} }

pub spec fn Groups.choice(self) -> Choice { Choice { groups: @count, turn: @turn } }

// The group that may send in this frame.
pub fn Groups.called(self) -> Int { @turn % @count }

pub fn Groups.calls(self, tag: Tag) -> Bool {
  claim result == @choice().calls(tag)

  Int(tag) % @count == @called()
}

// Reads a frame, and chooses the next frame's groups. It's given nothing but the slots to go by.
pub fn Groups.read_frame(edit self, edit frame: Frame) -> List<Reading> uses nothing {
  spec senders = old frame.senders
  spec scatter = old frame.scatter
  proved require is_distinct(senders) and senders.size <= max_bursts
  proved require are_sums(frame.slots, scatter, senders)
  claim is_part(tags_of(result), senders) and is_distinct(tags_of(result))
  claim every tag in senders {
    tags_of(result).has(tag) != missed(scatter, senders).has(tag)
  }

  claim @choice() == (old self).choice().after(scatter, senders)

  empty_at_first = frame.slots.count(slot => slot.listen() is :empty)
  proof the_empty_slots_sound_empty(frame.slots, scatter, senders)
  readings = receiver.read_frame(edit frame)
  still_collided = frame.slots.count(slot => slot.listen() is :collided)
  proof the_collided_slots_are_counted(frame.slots, scatter, missed(scatter, senders))
  @adapt(frame.slots.size, empty_at_first, still_collided)
  readings
}

// This does what reading a frame of empty slots would.
pub fn Groups.hear_silence(edit self, scatter: Scatter) {
  claim @choice() == (old self).choice().after(scatter, [])

  @adapt(scatter.slot_count, scatter.slot_count, 0)
}

fn Groups.adapt(edit self, slot_count: Size, empty_at_first: Size, still_collided: Size) {
  if 2 * still_collided > slot_count {
    @count *= 2
    return
  }

  @turn += 1
  if @count > 1 and 2 * empty_at_first > slot_count { @count /= 2 }
}

proof fn the_empty_slots_sound_empty(slots: [Slot], scatter: Scatter, tags: [Tag]) {
  require are_sums(slots, scatter, tags), tags.size <= max_bursts
  claim slots.count(slot => slot.listen() is :empty) == story.empty_slots(scatter, tags)
}

proof fn the_collided_slots_are_counted(slots: [Slot], scatter: Scatter, tags: [Tag]) {
  require slots.size == scatter.slot_count
  require every number, slot in slots {
    (slot.listen() is :collided) == (senders_in(scatter, tags, number).size >= 2)
  }

  claim slots.count(slot => slot.listen() is :collided) == story.collided_slots(scatter, tags)
}
