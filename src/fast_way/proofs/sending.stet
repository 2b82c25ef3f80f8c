// How sending and cancelling change the slots, and what a slot then says of slow rescanning.
part of sending

pub proof fn Sending.an_entry_is_proper(self, sender: Int) {
  require 0 <= sender < @tags.size

  spec entry = @entries[sender]
  claim fast_channel.are_proper(entry, @scatter.slot_count, sender)
  claim entry.size >= 1 and entry[0] < @scatter.slot_count
  claim every place in entry { 0 <= place < @scatter.slot_count + spare_slot_count }
  claim every slot in 0..@scatter.slot_count {
    entry.has(slot) == sends_in(@scatter, @tags[sender], slot)
  }
}

pub proof fn Sending.sends_a_burst(self, slots: [u32], counts: [Int], sender: Sender, place: Int) {
  require @has_sent(slots, counts), sender < counts.size == @tags.size, 0 <= place < slots.size
  require 0 <= counts[sender] < @entries[sender].size, place == @entries[sender][counts[sender]]
  claim @has_sent(
    slots.with_item_at(place, slots[place] +% burst_of(sender)),
    counts.with_item_at(sender, counts[sender] + 1),
  )

  more = counts.with_item_at(sender, counts[sender] + 1)
  air = @air_so_far(counts)
  fast_channel.sending_adds_a_burst(air, slots, sender, place)
  prove @air_so_far(more).places == air.with_places(sender, air.places[sender] + [place]).places
}

pub proof fn Sending.ends_on_air(self, slots: [u32], counts: [Int], bursts: [u16]) {
  require @has_sent(slots, counts), counts.size == bursts.size == @tags.size
  require every sender in 0..counts.size {
    counts[sender] == @entries[sender].size and bursts[sender] != 0
  }

  claim @is_on_air(slots, bursts)
}

pub proof fn Sending.starts_cancelling(self, slots: [u32], bursts: [u16], sender: Sender) {
  require @is_on_air(slots, bursts), sender < bursts.size, bursts[sender] != 0
  claim @is_cancelling(slots, bursts.with_item_at(sender, 0), sender, 0)
}

pub proof fn Sending.cancels_a_burst(
  self,
  slots: [u32],
  bursts: [u16],
  sender: Sender,
  done: Int,
  place: Int,
) {
  require @is_cancelling(slots, bursts, sender, done), done < @entries[sender].size
  require place == @entries[sender][done], 0 <= place < slots.size
  claim @is_cancelling(
    slots.with_item_at(place, slots[place] -% burst_of(sender)),
    bursts,
    sender,
    done + 1,
  )

  air = @air(bursts).with_places(sender, @entries[sender][done..])
  rest = @entries[sender][done + 1..]
  fast_channel.cancelling_removes_a_burst(air, slots, sender, place, rest)
}

pub proof fn Sending.ends_cancelling(self, slots: [u32], bursts: [u16], sender: Sender, done: Int) {
  require @is_cancelling(slots, bursts, sender, done), done == @entries[sender].size
  claim @is_on_air(slots, bursts)
}

proof fn Sending.the_air_is_proper(self, bursts: [u16]) {
  require bursts.size == @tags.size
  claim @air(bursts).is_proper()
}

pub proof fn Sending.a_slot_names_its_lone_sender(self, slots: [u32], bursts: [u16], slot: Int) {
  require @is_on_air(slots, bursts), 0 <= slot < @scatter.slot_count + spare_slot_count
  claim if slots[slot] < carrier { @is_alone(bursts, slots[slot], slot) }
  claim every sender in 0..bursts.size {
    if @is_alone(bursts, sender, slot) { slots[slot] == sender }
  }

  fast_channel.a_slot_sounds_lone_just_when_it_is(@air(bursts), slots, slot)
}

// A missed sheep shares each of its slots with another.
proof fn Sending.the_missed_are_tangled(self, size: Int, sender: Int, slot: Int) {
  require @misses(size, sender), 0 <= slot < @scatter.slot_count, @entries[sender].has(slot)
  claim any other in 0..size {
    other != sender and @misses(size, other) and @entries[other].has(slot)
  }

  @an_entry_is_proper(sender)
  flock = @tags[..size]
  left = missed(@scatter, flock)
  sharing = senders_in(@scatter, left, slot)
  filter_is(left, tag => sends_in(@scatter, tag, slot))
  prove sharing.has(@tags[sender]) and sharing.size >= 2 and is_distinct(sharing)
  tag = if sharing[0] == @tags[sender] { sharing[1] } else { sharing[0] }
  if flock.find(tag) is some(other) { @an_entry_is_proper(other) }
}

pub proof fn Sending.a_lone_sender_is_heard(
  self,
  slots: [u32],
  bursts: [u16],
  size: Int,
  slot: Int,
) {
  require @is_on_air(slots, bursts), @keeps_missed(bursts, size)
  require 0 <= slot < @scatter.slot_count + spare_slot_count, slots[slot] < carrier
  claim slots[slot] < bursts.size and not @misses(size, slots[slot])

  @a_slot_names_its_lone_sender(slots, bursts, slot)
  if @misses(size, slots[slot]) { @the_missed_are_tangled(size, slots[slot], slot) }
}

pub proof fn Sending.an_uncovered_sender_is_heard(
  self,
  slots: [u32],
  bursts: [u16],
  sender: Sender,
  done: Int,
  size: Int,
  slot: Int,
) {
  require @is_cancelling(slots, bursts, sender, done), @keeps_missed(bursts, size)
  require 0 <= slot < @scatter.slot_count + spare_slot_count, slots[slot] < carrier
  claim slots[slot] < bursts.size and not @misses(size, slots[slot])

  @the_air_is_proper(bursts)
  @an_entry_is_proper(sender)
  air = @air(bursts).with_places(sender, @entries[sender][done..])
  fast_channel.a_slot_sounds_lone_just_when_it_is(air, slots, slot)
  if @misses(size, slots[slot]) { @the_missed_are_tangled(size, slots[slot], slot) }
}

// The tags of the senders whose bursts aren't 0.
spec fn tags_on_air(tags: [Tag], bursts: [u16]) -> [Tag] {
  require tags.size == bursts.size
  claim result.size == bursts.count(burst => burst != 0)
  claim every sender in 0..tags.size {
    if bursts[sender] != 0 { result.has(tags[sender]) }
  }

  claim every tag in result {
    any sender in 0..tags.size { bursts[sender] != 0 and tags[sender] == tag }
  }

  claim if is_distinct(tags) { is_distinct(result) }

  if tags.size == 0 { return [] }
  last = tags.size - 1
  earlier = tags_on_air(tags[..last], bursts[..last])
  if bursts[last] != 0 { earlier + [tags[last]] } else { earlier }
}

// A receiver that has nothing left to read has heard all that rescanning would.
pub proof fn Sending.the_stuck_are_missed(self, bursts: [u16], size: Int) {
  require 0 <= size <= bursts.size == @tags.size,
    every sender in size..bursts.size { bursts[sender] == 0 }
  require every sender in 0..size {
    every slot in 0..@scatter.slot_count { not @is_alone(bursts, sender, slot) }
  }

  claim every sender in 0..size {
    if bursts[sender] != 0 { @misses(size, sender) }
  }

  left = tags_on_air(@tags, bursts)
  prove every slot in 0..@scatter.slot_count { senders_in(@scatter, left, slot).size != 1 } by {
    if senders_in(@scatter, left, slot).size == 1 { @a_lone_tag_is_a_lone_sender(bursts, slot) }
  }

  tangle.every_tangle_is_missed(@scatter, @tags[..size], left)
}

proof fn Sending.a_lone_tag_is_a_lone_sender(self, bursts: [u16], slot: Int) {
  require bursts.size == @tags.size, 0 <= slot < @scatter.slot_count
  require senders_in(@scatter, tags_on_air(@tags, bursts), slot).size == 1
  claim any sender in 0..bursts.size { @is_alone(bursts, sender, slot) }

  left = tags_on_air(@tags, bursts)
  tag = senders_in(@scatter, left, slot)[0]
  filter_is(left, each => sends_in(@scatter, each, slot))
  prove left.has(tag) and @tags.has(tag)
  if @tags.find(tag) is some(sender) {
    @an_entry_is_proper(sender)
    prove every other in 0..bursts.size {
      other == sender or bursts[other] == 0 or not @entries[other].has(slot)
    } by {
      @an_entry_is_proper(other)
    }

    prove @is_alone(bursts, sender, slot)
  }
}

pub proof fn Sending.a_smaller_flock_misses_no_more(self, size: Int, larger: Int) {
  require 0 <= size <= larger <= @tags.size
  claim every sender in 0..size {
    if @misses(size, sender) { @misses(larger, sender) }
  }

  claim @missed_in(size).size <= @missed_in(larger).size

  tangle.more_sheep_never_undo_a_tangle(@scatter, @tags[..size], @tags[..larger])
  pigeonhole(@missed_in(size), tag => tag, @missed_in(larger))
}

pub proof fn Sending.the_missed_are_counted(self, bursts: [u16], size: Int) {
  require 0 <= size <= bursts.size == @tags.size
  require every sender in 0..bursts.size { (bursts[sender] != 0) == @misses(size, sender) }
  claim bursts.count(burst => burst != 0) == @missed_in(size).size

  left = tags_on_air(@tags, bursts)
  @the_missed_have_senders(size)
  tangle.the_same_sheep_are_as_many(left, @missed_in(size))
}

pub proof fn Sending.the_missed_have_senders(self, size: Int) {
  require 0 <= size <= @tags.size
  claim is_distinct(@tags) and is_distinct(@missed_in(size))
  claim every sender in 0..@tags.size {
    if @misses(size, sender) { @missed_in(size).has(@tags[sender]) }
  }

  claim every tag in @missed_in(size) {
    any sender in 0..size { @misses(size, sender) and @tags[sender] == tag }
  }
}

pub proof fn Sending.a_single_copy_is_heard_if_alone(self, slots: [u32], size: Int) {
  require @has_one_copy_each(), 0 <= size <= @tags.size, @is_on_air(slots, @bursts_of(size))
  claim every sender in 0..size {
    0 <= @entries[sender][0] < slots.size
      and @misses(size, sender) == (slots[@entries[sender][0]] != sender)
  }

  bursts = @bursts_of(size)

  prove every sender in 0..size {
    (slots[@entries[sender][0]] == sender) == @is_alone(bursts, sender, @entries[sender][0])
  } by {
    @a_slot_names_its_lone_sender(slots, bursts, @entries[sender][0])
  }

  prove every sender in 0..size {
    if slots[@entries[sender][0]] == sender { not @misses(size, sender) }
  } by {
    @a_lone_sender_is_heard(slots, bursts, size, @entries[sender][0])
  }

  // Those that share a slot are a tangle.
  sharing = range_list(0, @tags.size)
    .map(sender => if sender < size and slots[@entries[sender][0]] != sender { u16(1) } else { 0 })

  @the_stuck_are_missed(sharing, size)
}
