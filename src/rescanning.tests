// The slow receiver that the spec describes. Each slot is a plain list of who sent in it, so this
// shares nothing with the real channel or receiver but where the tags put their copies.
import ./channel { Tag }
import ./scatter { Scatter, SlotNumber }

// Returns the tags that can be recovered, in order of their identities.
pub fn recover(scatter: Scatter, tags: [Tag]) -> List<Tag> {
  var slots = senders_by_slot(scatter, tags), recovered = List<Tag>()
  while slots.first_where(senders => senders.size == 1) is some(senders) {
    tag = senders[0]
    recovered.push(tag)
    for edit others in slots { others.retain(other => other != tag) }
  }

  recovered.sorted()
}

pub fn senders_by_slot(scatter: Scatter, tags: [Tag]) -> List<List<Tag>> {
  var slots = List.filled(scatter.slot_count, List<Tag>()), places = List<SlotNumber>()
  for tag in tags {
    scatter.place(tag, edit places)
    for place in places { slots[place].push(tag) }
  }

  slots
}
