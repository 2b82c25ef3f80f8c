// Tells the story of one stampede, a reading at a time, and names the sheep that were missed.
import io
import ./channel { Slot, Tag }
import ./flock { Flock }
import ./frame { Frame, max_drawn_slots }
import ./scatter { Scatter, SlotNumber }
import ./setup { Setup }
import ./stampede { Round }

pub fn narrate(setup: Setup, take flock: Flock, print: fn([u8]) fails io.Error) {
  if setup.slot_count <= max_drawn_slots {
    print("Slots count from 0, and are empty (.), lone (o) or collided (#).\n\n")
  }

  _ = stampede.run(setup, edit flock, round => narrate_round(setup, round, print))

  print("Heard {flock.heard_count} of {flock.size()} sheep, and missed {flock.missed_count()}.\n")
  for tag in flock.waiting() { print("missed {tag_text(tag)}\n") }
}

// This replays the receiver's readings on a fresh copy of the frame, to draw it after each. A
// frame that's too wide to draw needs no copy.
fn narrate_round(setup: Setup, round: Round, print: fn([u8]) fails io.Error) {
  var slots: List<Slot>? = none
  if round.scatter.slot_count <= max_drawn_slots {
    slots = Frame.new(round.scatter, round.senders).slots
  }

  print("Frame {round.frame_number}")
  if setup.backs_off() {
    print(", group {round.groups.called()} of {round.groups.count}")
  }

  print("\n")
  if setup.stream is not none and round.arrivals > 0 {
    print("  {round.arrivals.with_noun("sheep arrives", "sheep arrive")}\n")
  }

  print("  {picture(slots)}{round.senders.size.with_noun("tag sends", "tags send")}\n")

  for reading in round.readings {
    places = places_of(round.scatter, reading.tag)
    if edit slots is some(drawn) {
      for place in places { drawn[place] = drawn[place].minus(reading.tag) }
    }

    print("  {picture(slots)}read {tag_text(reading.tag)} in slot {reading.slot}, ")
    print("cancelled from {list_text(places)}\n")
  }

  heard = Set.of(round.readings.map(reading => reading.tag))
  for tag in round.senders {
    if heard.has(tag) { continue }
    print("  {tag_text(tag)} is tangled in {list_text(places_of(round.scatter, tag))}\n")
  }

  if setup.stream is not none {
    for tag in round.on_last_try {
      if round.flock.is_waiting(tag) { print("  {tag_text(tag)} leaves unheard\n") }
    }
  }

  print("\n")
}

fn picture(slots: List<Slot>?) -> Text {
  drawn = slots else return ""
  drawn.map(slot => symbol(slot.listen())).join("") + "  "
}

table symbol(sound: channel.Sound) -> Str {
  :empty    => "."
  :lone(_)  => "o"
  :collided => "#"
}

fn places_of(scatter: Scatter, tag: Tag) -> List<SlotNumber> {
  var places = List<SlotNumber>()
  scatter.place(tag, edit places)
  places.sorted()
}

fn list_text(places: [SlotNumber]) -> Text { places.map(place => "{place}").join(" ") }

// An ear tag's number is printed with twelve digits.
fn tag_text(tag: Tag) -> Text { tag.zero_pad(12) }
