// How the gate's short list of sheep keeps step with the story, which looks at them all.
part of stampede

import ../rush
import ../totals

// They agree on who the sheep are, when each is in range, and which are chatty or unheard.
spec fn has_sheep_of(told: Story, gate: Gate, flock: Flock) -> Bool {
  gate.tries == told.setup.tries
    and gate.chatty == told.setup.chatty()
    and gate.timetable.first_tag == flock.first_tag
    and gate.timetable.size == flock.size()
    and is_distinct(told.flock)
    and flock.waits_for(told.unheard)
    and (every tag: Tag { gate.timetable.has(tag) == told.flock.has(tag) })
    and every tag in told.flock { gate.timetable.arrival(tag) == told.arrival(tag) }
}

// The gate lists the tags that have arrived, haven't fallen silent and still have a try. None is
// heard early.
spec fn is_between_frames(told: Story, gate: Gate, flock: Flock) -> Bool {
  gate.frame_number == told.frames
    and has_sheep_of(told, gate, flock)
    and (every tag: Tag {
      gate.active.has(tag)
        == (told.flock.has(tag)
          and not told.has_fallen_silent(tag)
          and told.arrival(tag) <= told.frames
          and told.is_in_range(tag, told.frames + 1))
    })
    and every tag: Tag {
      if gate.timetable.has(tag) and gate.timetable.arrival(tag) > told.frames {
        told.unheard.has(tag)
      }
    }
}

spec fn Costs.are_as_told(self, told: Story) -> Bool {
  if told.setup.stream is none { return @bursts == 0 and @waited == 0 }
  @bursts == told.bursts and @waited == told.waited
}

// Once the story's next frame has started, the gate lists the tags that would send if called.
spec fn has_let_in(told: Story, gate: Gate) -> Bool {
  gate.frame_number == told.frames + 1 and every tag: Tag {
    gate.active.has(tag)
      == (told.flock.has(tag)
        and not told.has_fallen_silent(tag)
        and told.is_in_range(tag, told.frames + 1))
  }
}

proof fn a_sheeps_number_is_its_place(flock: Flock, gate: Gate, tag: Tag) {
  require gate.timetable.first_tag == flock.first_tag,
    gate.timetable.size == flock.size(),
    gate.timetable.has(tag)
  claim gate.timetable.arrival(tag) == story.arrival(flock.tags(), gate.timetable.spread, tag)

  lower = flock.tags().filter(other => other < tag)
  tangle.the_same_sheep_are_as_many(lower, tags_from(flock.first_tag, tag - flock.first_tag))
  prove flock.tags().count(other => other < tag) == tag - flock.first_tag
  unfold gate.timetable.arrival(tag)
  unfold story.arrival(flock.tags(), gate.timetable.spread, tag)
}

proof fn a_story_starts_at_the_gate(setup: Setup, flock: Flock, gate: Gate) {
  require flock.heard_count == 0,
    gate.frame_number == 0,
    gate.active.size == 0,
    gate.tries == setup.tries,
    gate.chatty == setup.chatty()
  require gate.timetable.first_tag == flock.first_tag,
    gate.timetable.size == flock.size(),
    gate.timetable.spread == setup.spread()
  claim is_between_frames(Story.start(setup, flock.tags()), gate, flock)

  prove every tag in flock.tags() {
    gate.timetable.arrival(tag) == story.arrival(flock.tags(), setup.spread(), tag)
  } by {
    a_sheeps_number_is_its_place(flock, gate, tag)
  }
}

proof fn the_gate_is_busy_until_the_end(told: Story, gate: Gate, flock: Flock) {
  require is_between_frames(told, gate, flock)
  claim told.is_over()
    == (not (any tag in gate.active { flock.is_waiting(tag) }) and not any tag: Tag {
      gate.timetable.has(tag) and gate.timetable.arrival(tag) > gate.frame_number
    })

  claim told.end() == if told.is_over() { told } else { told.next().end() }
}

proof fn the_costs_are_the_storys(
  told: Story,
  gate: Gate,
  flock: Flock,
  senders: [Tag],
  recovered: [Tag],
) {
  require not told.is_over(), has_sheep_of(told, gate, flock), gate.frame_number == told.frames + 1
  require are_same_sheep(senders, told.senders()), are_same_sheep(recovered, told.recovered())
  claim every tag in recovered { gate.timetable.has(tag) }
  claim told.next().bursts == told.bursts + story.bursts_of(told.scatter(), senders)
  claim told.next().waited == told.waited + recovered.sum(tag => gate.wait_of(tag, flock))

  heard = recovered.filter(tag => told.unheard.has(tag))
  prove recovered.sum(tag => gate.wait_of(tag, flock)) == heard.sum(tag => gate.wait_of(tag, flock))
  told.the_costs_ignore_the_order(senders, heard)
  sum_same(heard, tag => gate.wait_of(tag, flock), tag => told.frames + 1 - told.arrival(tag))
}

proof fn a_story_ends_as_told(told: Story, gate: Gate, flock: Flock, tags: [Tag]) {
  spec setup = told.setup

  require is_distinct(tags),
    told.end() == Story.start(setup, tags).end(),
    is_between_frames(told, gate, flock),
    not gate.is_busy(flock)

  claim told == told.end()
  claim if setup.stream is none { flock.waits_for(rush.left_after(setup, tags, setup.tries)) }
  claim totals.outcome(setup, tags) == totals.Totals {
    complete: Int(flock.missed_count() == 0),
    frames: gate.frame_number,
    missed: flock.missed_count(),
    bursts: if setup.stream is none { 0 } else { told.bursts },
    waited: if setup.stream is none { 0 } else { told.waited },
  }

  the_gate_is_busy_until_the_end(told, gate, flock)
  if setup.stream is none {
    story.a_rush_is_told_the_same(setup, tags)
    flock.the_waiting_are_the_missed(rush.left_after(setup, tags, setup.tries))
  }
}
