// What the spec asks of a receiver, in terms for claims to use. None of this is built.
//
// `missed` is the slow rescanning of every slot. What it leaves is the largest tangle among the
// senders, so a receiver that never breaks into a tangle, and stops at one, must leave the same.
import ./channel { Tag }
import ./scatter { Scatter }

pub spec fn is_distinct(tags: [Tag]) -> Bool { tags.all_distinct(tag => tag) }

pub spec fn is_part(part: [Tag], whole: [Tag]) -> Bool {
  every tag in part { whole.has(tag) }
}

// Both lists have the same sheep, once each, in any order.
pub spec fn are_same_sheep(a: [Tag], b: [Tag]) -> Bool {
  is_distinct(a) and is_distinct(b) and is_part(a, b) and is_part(b, a)
}

pub spec fn sends_in(scatter: Scatter, tag: Tag, slot: Int) -> Bool {
  any place in scatter.places_of(tag) { place == slot }
}

pub spec fn senders_in(scatter: Scatter, tags: [Tag], slot: Int) -> [Tag] {
  tags.filter(tag => sends_in(scatter, tag, slot))
}

pub spec fn except(tags: [Tag], gone: Tag) -> [Tag] {
  claim every tag: Tag { result.has(tag) == (tags.has(tag) and tag != gone) }
  claim if is_distinct(tags) { is_distinct(result) }
  claim if tags.has(gone) { result.size < tags.size }

  tags.filter(tag => tag != gone)
}

// No slot holds just one of these tags, so none of them can be heard before another is.
pub spec fn is_tangle(scatter: Scatter, tags: [Tag]) -> Bool {
  every slot in 0..scatter.slot_count { senders_in(scatter, tags, slot).size != 1 }
}

// The tags that slow rescanning doesn't recover. It looks through all the slots for a lone burst,
// takes that tag off the air, and starts again.
pub spec fn missed(scatter: Scatter, tags: [Tag]) -> [Tag] {
  opaque

  decreases tags.size
  claim is_part(result, tags) and is_tangle(scatter, result)
  claim if is_distinct(tags) { is_distinct(result) }

  slots = range_list(0, scatter.slot_count)
  lone = slots.find_where(slot => senders_in(scatter, tags, slot).size == 1) else return tags
  missed(scatter, except(tags, senders_in(scatter, tags, lone)[0]))
}

pub proof fn the_same_sheep_are_as_many(a: [Tag], b: [Tag]) {
  require are_same_sheep(a, b)
  claim a.size == b.size

  pigeonhole(a, tag => tag, b)
  pigeonhole(b, tag => tag, a)
}

pub proof fn the_same_sheep_fill_a_slot_alike(scatter: Scatter, a: [Tag], b: [Tag], slot: Int) {
  require are_same_sheep(a, b)
  claim senders_in(scatter, a, slot).size == senders_in(scatter, b, slot).size

  the_same_sheep_are_as_many(senders_in(scatter, a, slot), senders_in(scatter, b, slot))
}

pub proof fn a_lone_sheep_is_in_no_tangle(scatter: Scatter, tags: [Tag], slot: Int, tangle: [Tag]) {
  require 0 <= slot < scatter.slot_count, senders_in(scatter, tags, slot).size == 1
  require is_tangle(scatter, tangle), is_distinct(tangle), is_part(tangle, tags)
  claim not tangle.has(senders_in(scatter, tags, slot)[0])

  pigeonhole(senders_in(scatter, tangle, slot), tag => tag, senders_in(scatter, tags, slot))
}

pub proof fn every_tangle_is_missed(scatter: Scatter, tags: [Tag], tangle: [Tag]) {
  require is_tangle(scatter, tangle), is_distinct(tangle), is_part(tangle, tags)
  decreases tags.size
  claim is_part(tangle, missed(scatter, tags))

  slots = range_list(0, scatter.slot_count)
  if slots.find_where(slot => senders_in(scatter, tags, slot).size == 1) is some(lone) {
    a_lone_sheep_is_in_no_tangle(scatter, tags, lone, tangle)
    every_tangle_is_missed(scatter, except(tags, senders_in(scatter, tags, lone)[0]), tangle)
  }
}

// A sheep that's heard in a flock is heard in any part of it.
pub proof fn more_sheep_never_undo_a_tangle(scatter: Scatter, part: [Tag], flock: [Tag]) {
  require is_distinct(part), is_part(part, flock)
  claim is_part(missed(scatter, part), missed(scatter, flock))

  every_tangle_is_missed(scatter, flock, missed(scatter, part))
}

pub proof fn the_order_of_sheep_is_ignored(scatter: Scatter, a: [Tag], b: [Tag]) {
  require are_same_sheep(a, b)
  claim are_same_sheep(missed(scatter, a), missed(scatter, b))

  more_sheep_never_undo_a_tangle(scatter, a, b)
}

// The next two don't look at how rescanning works, so they'd catch a slip in `missed` itself.
pub proof fn a_sheep_with_a_slot_to_itself_is_heard(
  scatter: Scatter,
  tags: [Tag],
  tag: Tag,
  slot: Int,
) {
  require is_distinct(tags), sends_in(scatter, tag, slot)
  require every other in tags { other == tag or not sends_in(scatter, other, slot) }
  claim not missed(scatter, tags).has(tag)

  left = missed(scatter, tags)
  filter_is(left, each => sends_in(scatter, each, slot))
  pigeonhole(senders_in(scatter, left, slot), each => each, [tag])
}

pub proof fn two_sheep_in_the_same_slots_are_missed(scatter: Scatter, tags: [Tag], a: Tag, b: Tag) {
  require a != b, tags.has(a), tags.has(b)
  require every slot in 0..scatter.slot_count {
    sends_in(scatter, a, slot) == sends_in(scatter, b, slot)
  }

  claim missed(scatter, tags).has(a) and missed(scatter, tags).has(b)

  every_tangle_is_missed(scatter, tags, [a, b])
}
