// Tells the story of one stampede, a reading at a time, and names the sheep that were missed.
import io
import ./channel { Slot, Tag }
import ./flock { Flock }
import ./frame { Frame, max_drawn_slots }
import ./receiver { Reading }
import ./scatter { Scatter, SlotCount, SlotNumber }
import ./setup { Setup }
import ./stampede { Round }

pub fn narrate(setup: Setup, take flock: Flock, print: fn([u8]) fails io.Error) {
  if is_drawn(setup.slot_count) {
    print("Slots count from 0, and are empty (.), lone (o) or collided (#).\n\n")
  }

  _ = stampede.run(setup, edit flock, round => narrate_round(setup, round, print))

  print("Heard {flock.heard_count} of {flock.size()} sheep, and missed {flock.missed_count()}.\n")
  for tag in flock.waiting() { print("missed {tag_text(tag)}\n") }
}

fn narrate_round(setup: Setup, round: Round, print: fn([u8]) fails io.Error) {
  print_heading(setup, round, print)
  if setup.stream is not none { print_arrivals(round, print) }
  if is_drawn(round.scatter.slot_count) {
    draw_readings(round, print)
  } else {
    list_readings(round, print)
  }

  print_tangles(round, print)
  if setup.stream is not none { print_leavers(round, print) }
  print("\n")
}

fn is_drawn(slot_count: SlotCount) -> Bool { slot_count <= max_drawn_slots }

fn print_heading(setup: Setup, round: Round, print: fn([u8]) fails io.Error) {
  print("Frame {round.frame_number}")
  if setup.backs_off() {
    print(", group {round.groups.called()} of {round.groups.count}")
  }

  print("\n")
}

fn print_arrivals(round: Round, print: fn([u8]) fails io.Error) {
  if round.arrivals > 0 {
    print("  {round.arrivals.with_noun("sheep arrives", "sheep arrive")}\n")
  }
}

// This replays the receiver's readings on a fresh copy of the frame, to draw it after each.
fn draw_readings(round: Round, print: fn([u8]) fails io.Error) {
  proved require is_drawn(round.scatter.slot_count)

  var slots = Frame.new(round.scatter, round.senders).slots
  print("  {picture(slots)}  {senders_text(round)}\n")
  for reading in round.readings {
    places = places_of(round.scatter, reading.tag)
    for place in places { slots[place] = slots[place].minus(reading.tag) }
    print("  {picture(slots)}  {reading_text(reading, places)}\n")
  }
}

// With no pictures, the frame's slots aren't built again.
fn list_readings(round: Round, print: fn([u8]) fails io.Error) {
  print("  {senders_text(round)}\n")
  for reading in round.readings {
    print("  {reading_text(reading, places_of(round.scatter, reading.tag))}\n")
  }
}

fn print_tangles(round: Round, print: fn([u8]) fails io.Error) {
  heard = Set.of(round.readings.map(reading => reading.tag))
  for tag in round.senders {
    if heard.has(tag) { continue }
    print("  {tag_text(tag)} is tangled in {list_text(places_of(round.scatter, tag))}\n")
  }
}

fn print_leavers(round: Round, print: fn([u8]) fails io.Error) {
  for tag in round.on_last_try {
    if round.flock.is_waiting(tag) { print("  {tag_text(tag)} leaves unheard\n") }
  }
}

fn senders_text(round: Round) -> Text { round.senders.size.with_noun("tag sends", "tags send") }

fn reading_text(reading: Reading, places: [SlotNumber]) -> Text {
  "read {tag_text(reading.tag)} in slot {reading.slot}, cancelled from {list_text(places)}"
}

fn picture(slots: [Slot]) -> Text { slots.map(slot => symbol(slot.listen())).join("") }

table symbol(sound: channel.Sound) -> Str {
  :empty    => "."
  :lone(_)  => "o"
  :collided => "#"
}

fn places_of(scatter: Scatter, tag: Tag) -> List<SlotNumber> {
  var places = List<SlotNumber>()
  scatter.place(tag, edit places)
  places.sorted()
}

fn list_text(places: [SlotNumber]) -> Text { places.map(place => "{place}").join(" ") }

// An ear tag's number is printed with twelve digits.
fn tag_text(tag: Tag) -> Text { tag.zero_pad(12) }
