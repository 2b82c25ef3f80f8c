// The inductions over a story's frames, and why the order of a frame's senders doesn't matter.
part of story

import ../rush

proof fn a_rush_goes_on_the_same(story: Story) {
  spec (setup, flock) = (story.setup, story.flock)

  require is_distinct(flock), setup.spread() == 1, not setup.backs_off()
  require every tag in flock { not is_chatty(tag, setup.chatty()) }
  require story.choice.groups == 1, story.frames <= setup.tries
  require are_same_sheep(story.unheard, rush.left_after(setup, flock, story.frames))
  require story.frames == rush.frames_used(setup, flock, story.frames)
  decreases setup.tries - story.frames

  claim are_same_sheep(story.end().unheard, rush.left_after(setup, flock, setup.tries))
  claim story.end().frames == rush.frames_used(setup, flock, setup.tries)

  left = rush.left_after(setup, flock, story.frames)
  if not story.is_over() {
    prove story.frames < setup.tries and left.size > 0
    tangle.the_order_of_sheep_is_ignored(story.scatter(), story.senders(), left)
    prove story.scatter() == setup.scatter(story.frames + 1)
    a_rush_goes_on_the_same(story.next())
  } else if story.frames < setup.tries {
    rush.nothing_happens_once_all_are_heard(setup, flock, story.frames, setup.tries)
  }
}

proof fn a_rush_goes_on_no_better(story: Story) {
  spec (setup, flock) = (story.setup, story.flock)

  require is_distinct(flock), setup.spread() == 1, not setup.backs_off()
  require story.choice.groups == 1, story.frames <= setup.tries
  require is_part(rush.left_after(setup, flock, story.frames), story.unheard)
  require story.frames >= rush.frames_used(setup, flock, story.frames)
  decreases setup.tries - story.frames

  claim is_part(rush.left_after(setup, flock, setup.tries), story.end().unheard)
  claim story.end().frames >= rush.frames_used(setup, flock, setup.tries)

  left = rush.left_after(setup, flock, story.frames)
  if not story.is_over() {
    prove story.frames < setup.tries
    tangle.more_sheep_never_undo_a_tangle(story.scatter(), left, story.senders())
    prove story.scatter() == setup.scatter(story.frames + 1)
    a_rush_goes_on_no_better(story.next())
  } else if story.frames < setup.tries {
    rush.nothing_happens_once_all_are_heard(setup, flock, story.frames, setup.tries)
  }
}

proof fn removing_a_part_leaves_the_rest(tags: [Tag], gone: [Tag]) {
  require is_distinct(tags), is_distinct(gone), is_part(gone, tags)
  claim without(tags, gone).size == tags.size - gone.size

  unfold without(tags, gone)
  tangle.the_same_sheep_are_as_many(tags.filter(tag => gone.has(tag)), gone)
}

proof fn Story.a_frame_has_possible_costs(self) {
  require is_distinct(@flock), is_distinct(@unheard), not @is_over()

  spec heard = @unheard.size - @next().unheard.size
  claim heard <= @next().bursts - @bursts
  claim 0 <= @next().waited - @waited <= heard * (@setup.tries - 1)

  removing_a_part_leaves_the_rest(@unheard, @heard())
  pigeonhole(@heard(), tag => tag, @senders())

  // Each sender sends at least one copy.
  sum_le(@senders(), _ => 1, tag => @scatter().places_of(tag).size)

  sum_bounds(@heard(), tag => @frames + 1 - @arrival(tag), 0, @setup.tries - 1)
}

proof fn the_costs_stay_possible(story: Story) {
  spec limit = story.setup.spread() + story.setup.tries

  require is_distinct(story.flock), is_distinct(story.unheard), story.frames < limit
  decreases limit - story.frames

  spec last = story.end()
  spec heard = story.unheard.size - last.unheard.size
  claim last.frames < limit and heard <= last.bursts - story.bursts
  claim 0 <= last.waited - story.waited <= heard * (story.setup.tries - 1)

  if not story.is_over() {
    story.a_frame_has_possible_costs()
    the_costs_stay_possible(story.next())
  }
}

proof fn the_same_sheep_are_a_permutation(a: [Tag], b: [Tag]) {
  require are_same_sheep(a, b)
  claim is_permutation(a, b)
}

proof fn the_same_sheep_sound_alike(scatter: Scatter, a: [Tag], b: [Tag]) {
  require are_same_sheep(a, b)
  claim empty_slots(scatter, a) == empty_slots(scatter, b)
  claim collided_slots(scatter, a) == collided_slots(scatter, b)

  prove every slot in 0..scatter.slot_count {
    senders_in(scatter, a, slot).size == senders_in(scatter, b, slot).size
  } by {
    tangle.the_same_sheep_fill_a_slot_alike(scatter, a, b, slot)
  }
}

pub proof fn Story.the_order_of_senders_is_ignored(self, senders: [Tag]) {
  require not @is_over(), are_same_sheep(senders, @senders())
  claim are_same_sheep(missed(@scatter(), senders), missed(@scatter(), @senders()))
  claim @next().choice
    == if @setup.backs_off() { @choice.after(@scatter(), senders) } else { @choice }

  tangle.the_order_of_sheep_is_ignored(@scatter(), senders, @senders())
  the_same_sheep_sound_alike(@scatter(), senders, @senders())
  the_same_sheep_sound_alike(
    @scatter(),
    missed(@scatter(), senders),
    missed(@scatter(), @senders()),
  )
  unfold @next()
}

pub proof fn Story.the_costs_ignore_the_order(self, senders: [Tag], heard: [Tag]) {
  require not @is_over(), are_same_sheep(senders, @senders()), are_same_sheep(heard, @heard())
  claim @next().bursts == @bursts + bursts_of(@scatter(), senders)
  claim @next().waited == @waited + @waits_of(heard)

  // Reordering a list doesn't change its sum.
  the_same_sheep_are_a_permutation(senders, @senders())
  the_same_sheep_are_a_permutation(heard, @heard())
}
