// What any stampede should come to, frame by frame, in terms for claims to use. None of this is
// built. `stampede.run` is proved to follow it, for a stream and for a rush alike.
//
// Each frame looks at every sheep to see whether it sends, and slowly rescans the slots.
part proofs/story

import ./channel { Tag }
import ./rush
import ./scatter { Scatter }
import ./setup { OneIn, Setup, Spread }
import ./tangle { are_same_sheep, is_distinct, is_part, missed, senders_in }

// The frame in which a sheep arrives. Its number is that of the sheep with lower identities.
pub spec fn arrival(flock: [Tag], spread: Spread, tag: Tag) -> Int {
  opaque

  claim 1 <= result <= spread

  if not flock.has(tag) { return 1 }
  1 + flock.count(other => other < tag) * spread / flock.size
}

pub spec fn is_chatty(tag: Tag, chatty: OneIn?) -> Bool {
  chatty is some(divisor) and tag % divisor == 0
}

// The reader's number of groups, and its turn.
pub spec data Choice { groups: Int = 1, turn: Int = 0 } where groups >= 1, turn >= 0

pub spec fn Choice.calls(self, tag: Tag) -> Bool { tag % @groups == @turn % @groups }

pub spec fn empty_slots(scatter: Scatter, tags: [Tag]) -> Int {
  opaque
  range_list(0, scatter.slot_count).count(slot => senders_in(scatter, tags, slot).size == 0)
}

pub spec fn collided_slots(scatter: Scatter, tags: [Tag]) -> Int {
  opaque
  range_list(0, scatter.slot_count).count(slot => senders_in(scatter, tags, slot).size >= 2)
}

// What a reader that backs off chooses after a frame with these senders.
pub spec fn Choice.after(self, scatter: Scatter, senders: [Tag]) -> Choice {
  opaque

  if 2 * collided_slots(scatter, missed(scatter, senders)) > scatter.slot_count {
    return Choice { groups: 2 * @groups, turn: @turn }
  }

  is_lull = @groups > 1 and 2 * empty_slots(scatter, senders) > scatter.slot_count
  Choice { groups: if is_lull { @groups / 2 } else { @groups }, turn: @turn + 1 }
}

// A stampede so far. The unheard sheep include those that are yet to come, and those that have
// left.
pub spec data Story {
  setup: Setup,
  flock: List<Tag>,
  unheard: List<Tag>,
  choice: Choice = Choice {},
  frames: Int = 0,
  bursts: Int = 0,
  waited: Int = 0,
} where frames >= 0, is_part(unheard, flock)

pub spec fn Story.start(setup: Setup, flock: [Tag]) -> Story {
  Story { setup: setup, flock, unheard: flock }
}

pub spec fn Story.arrival(self, tag: Tag) -> Int { arrival(@flock, @setup.spread(), tag) }

pub spec fn Story.is_in_range(self, tag: Tag, frame_number: Int) -> Bool {
  @arrival(tag) <= frame_number < @arrival(tag) + @setup.tries
}

pub spec fn Story.has_fallen_silent(self, tag: Tag) -> Bool {
  not @unheard.has(tag) and not is_chatty(tag, @setup.chatty())
}

// Every sheep has been heard or has left.
pub spec fn Story.is_over(self) -> Bool {
  every tag in @unheard { @arrival(tag) + @setup.tries - 1 <= @frames }
}

// These four are about the next frame.
pub spec fn Story.scatter(self) -> Scatter {
  require not @is_over()

  Scatter.new(@setup.scheme, @setup.slot_count, u64(@frames + 1))
}

pub spec fn Story.senders(self) -> [Tag] {
  opaque

  claim every tag: Tag {
    result.has(tag)
      == (@flock.has(tag)
        and not @has_fallen_silent(tag)
        and @is_in_range(tag, @frames + 1)
        and @choice.calls(tag))
  }

  claim if is_distinct(@flock) { is_distinct(result) }

  @flock.filter(
    tag => not @has_fallen_silent(tag) and @is_in_range(tag, @frames + 1) and @choice.calls(tag)
  )
}

pub spec fn Story.recovered(self) -> [Tag] {
  require not @is_over()

  without(@senders(), missed(@scatter(), @senders()))
}

// A sheep is only heard the first time that its tag is recovered.
pub spec fn Story.heard(self) -> [Tag] {
  opaque

  require not @is_over()
  claim every tag: Tag {
    result.has(tag) == (@recovered().has(tag) and @unheard.has(tag))
  }

  claim if is_distinct(@flock) { is_distinct(result) }

  @recovered().filter(tag => @unheard.has(tag))
}

pub spec fn without(tags: [Tag], gone: [Tag]) -> [Tag] {
  opaque

  claim every tag: Tag { result.has(tag) == (tags.has(tag) and not gone.has(tag)) }
  claim if is_distinct(tags) { is_distinct(result) }

  tags.filter(tag => not gone.has(tag))
}

pub spec fn bursts_of(scatter: Scatter, senders: [Tag]) -> Int {
  senders.sum(tag => scatter.places_of(tag).size)
}

pub spec fn Story.waits_of(self, heard: [Tag]) -> Int {
  heard.sum(tag => @frames + 1 - @arrival(tag))
}

pub spec fn Story.next(self) -> Story {
  opaque

  require not @is_over()
  claim result.setup == @setup and result.flock == @flock and result.frames == @frames + 1
  claim result.unheard == without(@unheard, @heard())

  Story {
    ..self,
    unheard: without(@unheard, @heard()),
    choice: if @setup.backs_off() { @choice.after(@scatter(), @senders()) } else { @choice },
    frames: @frames + 1,
    bursts: @bursts + bursts_of(@scatter(), @senders()),
    waited: @waited + @waits_of(@heard()),
  }
}

// The stampede when it's over. The sheep that are unheard then are the missed ones.
pub spec fn Story.end(self) -> Story {
  opaque

  decreases @setup.spread() + @setup.tries - @frames
  claim is_part(result.unheard, @unheard)
  claim if is_distinct(@unheard) { is_distinct(result.unheard) }

  if @is_over() { self } else { @next().end() }
}

// The rest don't look at how a frame works, so they'd catch a slip in the description itself.

// No stampede runs on after the last sheep could have left. A sheep that's heard has sent a burst,
// and has waited for less than its time in range.
pub proof fn the_costs_are_possible(setup: Setup, flock: [Tag]) {
  require is_distinct(flock)

  spec last = Story.start(setup, flock).end()
  spec heard = flock.size - last.unheard.size
  claim last.frames < setup.spread() + setup.tries
  claim heard <= last.bursts and 0 <= last.waited <= heard * (setup.tries - 1)

  the_costs_stay_possible(Story.start(setup, flock))
}

// A flock that arrives at once, at a reader that doesn't back off, fares as rush.stet says if none
// of its tags is chatty.
pub proof fn a_rush_is_told_the_same(setup: Setup, flock: [Tag]) {
  require is_distinct(flock), setup.spread() == 1, not setup.backs_off()
  require every tag in flock { not is_chatty(tag, setup.chatty()) }

  spec last = Story.start(setup, flock).end()
  claim are_same_sheep(last.unheard, rush.left_after(setup, flock, setup.tries))
  claim last.frames == rush.frames_used(setup, flock, setup.tries)

  a_rush_goes_on_the_same(Story.start(setup, flock))
}

// If some are chatty, it never fares better. So reading them again can't flatter a design.
pub proof fn chatty_tags_never_help_a_rush(setup: Setup, flock: [Tag]) {
  require is_distinct(flock), setup.spread() == 1, not setup.backs_off()

  spec last = Story.start(setup, flock).end()
  claim is_part(rush.left_after(setup, flock, setup.tries), last.unheard)
  claim last.frames >= rush.frames_used(setup, flock, setup.tries)

  a_rush_goes_on_no_better(Story.start(setup, flock))
}
