// Who is in range of the reader, frame by frame. The flock comes through by rising identity.
import ./channel { Tag, tag_count }
import ./flock { Flock }
import ./receiver { Reading, tags_of }
import ./setup { Count, OneIn, Spread }
import ./story
import ./tangle { is_distinct }

fn is_chatty(tag: Tag, chatty: OneIn?) -> Bool {
  claim result == story.is_chatty(tag, chatty)

  chatty is some(one_in) and Int(tag) % one_in == 0
}

// When each of a flock's sheep arrives.
pub data Timetable { first_tag: Tag, size: Size, spread: Spread }

pub spec fn Timetable.has(self, tag: Int) -> Bool { @first_tag <= tag < @first_tag + @size }

pub spec fn Timetable.arrival(self, tag: Int) -> Int {
  opaque

  claim 1 <= result <= @spread

  if @has(tag) { 1 + (tag - @first_tag) * @spread / @size } else { 1 }
}

fn Timetable.arrival_of(self, tag: Tag) -> Int {
  require @first_tag <= tag < Int(@first_tag) + @size
  claim result == @arrival(tag)

  1 + Int(tag - @first_tag) * @spread / @size
}

// The tags below this one have arrived by the given frame.
fn Timetable.first_after(self, frame_number: Int) -> Int {
  claim @first_tag <= result <= @first_tag + @size
  claim every tag: Tag {
    if @has(tag) { (tag < result) == (@arrival(tag) <= frame_number) }
  }

  Int(@first_tag) + (frame_number.clamp(0, @spread) * @size).ceil_div(@spread)
}

// It lists only the active tags, which are in range and haven't fallen silent, so the rest of the
// flock costs a frame nothing.
pub type Gate {
  pub readonly timetable: Timetable,
  pub readonly tries: Count,
  pub readonly chatty: OneIn?,
  pub readonly frame_number: Int = 0,
  pub readonly active: List<Tag> = [],  // by rising identity
}
  claim @timetable.first_tag + @timetable.size <= tag_count and @frame_number >= 0
  claim is_distinct(@active)
  claim every tag in @active {
    @timetable.has(tag) and @timetable.arrival(tag) <= @frame_number
  }

pub fn Gate.new(flock: Flock, spread: Spread, tries: Count, chatty: OneIn?) -> Gate {
  claim result.timetable == Timetable { first_tag: flock.first_tag, size: flock.size(), spread }
  claim result.tries == tries and result.chatty == chatty
  claim result.frame_number == 0 and result.active.size == 0

  timetable = Timetable { first_tag: flock.first_tag, size: flock.size(), spread }
  Gate { timetable, tries, chatty }
}

// Says whether this is a chatty tag whose sheep has been counted already.
pub fn Gate.is_repeat(self, tag: Tag, flock: Flock) -> Bool {
  is_chatty(tag, @chatty) and flock.has_heard(tag)
}

// Says whether any unheard sheep is in range or yet to come.
pub fn Gate.is_busy(self, flock: Flock) -> Bool {
  claim result
    == ((any tag in @active { flock.is_waiting(tag) }) or any tag: Tag {
      @timetable.has(tag) and @timetable.arrival(tag) > @frame_number
    })

  @active.any(tag => flock.is_waiting(tag))
    or @timetable.first_after(@frame_number) < Int(@timetable.first_tag) + @timetable.size
}

// Lets in the next frame's arrivals, and returns how many they are.
pub fn Gate.start_frame(edit self) -> Int {
  claim @timetable == old @timetable and @tries == old @tries and @chatty == old @chatty
  claim @frame_number == old @frame_number + 1
  claim every tag: Tag {
    @active.has(tag)
      == ((old @active).has(tag)
        or (@timetable.has(tag) and @timetable.arrival(tag) == @frame_number))
  }

  start = @timetable.first_after(@frame_number)
  @frame_number += 1
  end = @timetable.first_after(@frame_number)
  for tag in start..end { @active.push(Tag(tag)) }

  end - start
}

// The frames that the sheep who were first heard in this frame had waited, in all. The flock
// mustn't have counted them yet.
pub fn Gate.frames_waited(self, readings: [Reading], flock: Flock) -> Int {
  proved require every reading in readings { @timetable.has(reading.tag) }
  claim result == tags_of(readings).sum(tag => @wait_of(tag, flock))

  readings.sum(reading => {
    if @is_repeat(reading.tag, flock) { return 0 }
    @frame_number - @timetable.arrival_of(reading.tag)
  })
}

pub spec fn Gate.wait_of(self, tag: Tag, flock: Flock) -> Int {
  if @is_repeat(tag, flock) { 0 } else { @frame_number - @timetable.arrival(tag) }
}

// The tags below this one are out of range after this frame.
fn Gate.first_to_stay(self) -> Int { @timetable.first_after(@frame_number - (@tries - 1)) }

// The active tags for which this is the last frame in range.
pub fn Gate.on_last_try(self) -> [Tag] {
  first = @first_to_stay()
  @active[..@active.partition_point(tag => tag < first)]
}

// Drops the tags that have fallen silent, and those whose time is up.
pub fn Gate.end_frame(edit self, flock: Flock) {
  claim @timetable == old @timetable and @tries == old @tries and @chatty == old @chatty
  claim @frame_number == old @frame_number
  claim every tag: Tag {
    @active.has(tag)
      == ((old @active).has(tag)
        and (flock.is_waiting(tag) or story.is_chatty(tag, @chatty))
        and @frame_number + 1 < @timetable.arrival(tag) + @tries)
  }

  first = @first_to_stay()
  @active.retain(tag => tag >= first and (flock.is_waiting(tag) or is_chatty(tag, @chatty)))
}
