import ./flock { FlockSize }
import ./rescanning
import ./scatter { SlotCount }
import ./scheme
import ./setup { Stream }
import ./slow_stampede

// The frame as the slow receiver has it, with a plain list of who is in each slot.
type Model { slots: List<List<Tag>> }

// This has its own limit, from NOTES.md.
fn Model.picture(self) -> Text {
  if @slots.size > 40 { return "" }
  @slots.map(tags => ".o#"[min(tags.size, 2)..][..1]).join("") + "  "
}

fn Model.places_text(self, tag: Tag) -> Text {
  numbers = List.filled_by(@slots.size, number => number)
  numbers.filter(number => @slots[number].has(tag)).map(number => "{number}").join(" ")
}

// Checks the lines about one frame's senders. Any lone slot may be read next, so
// the model takes just that choice from the story.
fn check_frame(edit lines: List<Str>, scatter: Scatter, take left: List<Tag>) {
  var model = Model { slots: rescanning.senders_by_slot(scatter, left) }
  sending = if left.size == 1 { "1 tag sends" } else { "{left.size} tags send" }
  expect lines.remove(0) == "  {model.picture()}{sending}"

  while model.slots.any(tags => tags.size == 1) {
    line = lines.remove(0)
    (_, some(rest)) = line.cut_text(" in slot ") else panic("a lone slot wasn't read")
    number = rest.cut(',').0.to_int() else panic("a slot has no number")
    expect model.slots[number].size == 1

    tag = model.slots[number][0]
    reading = "read {tag.zero_pad(12)} in slot {number}, cancelled from {model.places_text(tag)}"
    for edit tags in model.slots { tags.retain(other => other != tag) }
    left.retain(other => other != tag)
    expect line == "  {model.picture()}{reading}"
  }

  for tag in left {
    expect lines.remove(0) == "  {tag.zero_pad(12)} is tangled in {model.places_text(tag)}"
  }
}

fn check_story(setup: Setup, sheep: FlockSize, seed: u64) {
  var printed = List<u8>()
  narrate(setup, Flock.draw(sheep, seed, 0), bytes => printed.extend(bytes))
  story = printed.into_text() else panic("the story isn't text")

  var lines = story.lines()
  if setup.slot_count <= 40 {
    expect lines.remove(0).starts_with("Slots count from 0")
    expect lines.remove(0) == ""
  }

  var slow = slow_stampede.start(setup, Flock.draw(sheep, seed, 0).waiting())
  while not slow.left.is_empty() {
    frame = slow.next_frame()
    group = if setup.stream?.backs_off == true {
      ", group {frame.group} of {frame.groups}"
    } else {
      ""
    }

    expect lines.remove(0) == "Frame {slow.frames}{group}"
    if setup.stream is not none and frame.arrivals > 0 {
      verb = if frame.arrivals == 1 { "arrives" } else { "arrive" }
      expect lines.remove(0) == "  {frame.arrivals} sheep {verb}"
    }

    check_frame(edit lines, frame.scatter, frame.senders)
    if setup.stream is not none {
      for tag in frame.leavers {
        expect lines.remove(0) == "  {tag.zero_pad(12)} leaves unheard"
      }
    }

    expect lines.remove(0) == ""
  }

  left = slow.missed
  expect lines.remove(0) == "Heard {sheep - left.size} of {sheep} sheep, and missed {left.size}."
  for tag in left { expect lines.remove(0) == "missed {tag.zero_pad(12)}" }
  expect lines.is_empty()
}

type Dozens = FlockSize where it <= 60

test "every line of the story is what happens in a slow receiver" (sheep: Dozens, seed: u64) {
  slot_count: SlotCount = each(8, 40, 41)
  copies = scheme.named(each("1", "3", "2:50,3:28,8:22"))
  check_story(Setup { scheme: copies, slot_count, tries: 3 }, sheep, seed)
}

type Few = Int where 1 <= it <= 6

test "every line of a stream's story is what happens in a slow receiver" (
  sheep: Dozens,
  tries: Few,
  seed: u64,
) {
  stream = Stream { spread: each(1, 4, 25), backs_off: each(false, true) }
  (text, slot_count) = each(("1", 2), ("2:3,3:1", 5), ("3", 41))
  check_story(Setup { scheme: scheme.named(text), slot_count, tries, stream }, sheep, seed)
}

test "every line of a story with chatty tags is what happens in a slow receiver" (
  sheep: Dozens,
  tries: Few,
  chatty: Few,
  seed: u64,
) {
  stream = Stream { spread: each(1, 4, 25), backs_off: each(false, true), chatty }
  (text, slot_count) = each(("1", 2), ("2:3,3:1", 5), ("3", 41))
  check_story(Setup { scheme: scheme.named(text), slot_count, tries, stream }, sheep, seed)
}
