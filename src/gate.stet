// Who is in range of the reader, frame by frame. The flock comes through by rising identity.
import ./channel { Tag, tag_count }
import ./flock { Flock }
import ./receiver { Reading, tags_of }
import ./stampede { Count }
import ./tangle { is_distinct }

// The number of frames over which a flock arrives.
pub type Spread = Int where 1 <= it <= 1_000_000

// When each of a flock's sheep arrives.
pub data Timetable { first_tag: Tag, size: Size, spread: Spread }

pub spec fn Timetable.has(self, tag: Int) -> Bool { @first_tag <= tag < @first_tag + @size }

pub spec fn Timetable.arrival(self, tag: Int) -> Int {
  opaque

  claim 1 <= result <= @spread

  if @has(tag) { 1 + (tag - @first_tag) * @spread / @size } else { 1 }
}

fn Timetable.arrival_of(self, tag: Tag) -> Int {
  require @first_tag <= tag < Int(@first_tag) + @size
  claim result == @arrival(tag)

  1 + Int(tag - @first_tag) * @spread / @size
}

// The tags below this one have arrived by the given frame.
fn Timetable.first_after(self, frame_number: Int) -> Int {
  claim @first_tag <= result <= @first_tag + @size
  claim every tag: Tag {
    if @has(tag) { (tag < result) == (@arrival(tag) <= frame_number) }
  }

  Int(@first_tag) + (frame_number.clamp(0, @spread) * @size).ceil_div(@spread)
}

// It lists only the unheard sheep that are in range, so the rest of the flock costs a frame
// nothing.
pub type Gate {
  pub readonly timetable: Timetable,
  pub readonly tries: Count,
  pub readonly frame_number: Int = 0,
  pub readonly active: List<Tag> = [],  // by rising identity
}
  claim @timetable.first_tag + @timetable.size <= tag_count and @frame_number >= 0
  claim is_distinct(@active)
  claim every tag in @active {
    @timetable.has(tag) and @timetable.arrival(tag) <= @frame_number
  }

pub fn Gate.new(flock: Flock, spread: Spread, tries: Count) -> Gate {
  claim result.timetable == Timetable { first_tag: flock.first_tag, size: flock.size(), spread }
  claim result.tries == tries and result.frame_number == 0 and result.active.size == 0

  Gate { timetable: Timetable { first_tag: flock.first_tag, size: flock.size(), spread }, tries }
}

// Says whether any sheep is still to be heard or to leave.
pub fn Gate.is_busy(self) -> Bool {
  claim result
    == (@active.size > 0 or any tag: Tag {
      @timetable.has(tag) and @timetable.arrival(tag) > @frame_number
    })

  not @active.is_empty()
    or @timetable.first_after(@frame_number) < Int(@timetable.first_tag) + @timetable.size
}

// Lets in the next frame's arrivals, and returns how many they are.
pub fn Gate.start_frame(edit self) -> Int {
  claim @timetable == old @timetable and @tries == old @tries
  claim @frame_number == old @frame_number + 1
  claim every tag: Tag {
    @active.has(tag)
      == ((old @active).has(tag)
        or (@timetable.has(tag) and @timetable.arrival(tag) == @frame_number))
  }

  start = @timetable.first_after(@frame_number)
  @frame_number += 1
  end = @timetable.first_after(@frame_number)
  for tag in start..end { @active.push(Tag(tag)) }

  end - start
}

// The frames that the sheep who were heard in this frame had waited, in all.
pub fn Gate.frames_waited(self, readings: [Reading]) -> Int {
  proved require every reading in readings { @timetable.has(reading.tag) }
  claim result == tags_of(readings).sum(tag => @frame_number - @timetable.arrival(tag))

  readings.sum(reading => @frame_number - @timetable.arrival_of(reading.tag))
}

// The tags below this one are out of range after this frame.
fn Gate.first_to_stay(self) -> Int { @timetable.first_after(@frame_number - (@tries - 1)) }

// The sheep for which this frame is the last chance.
pub fn Gate.on_last_try(self) -> [Tag] {
  first = @first_to_stay()
  @active[..@active.partition_point(tag => tag < first)]
}

// Drops the sheep that have been heard, and those whose time is up.
pub fn Gate.end_frame(edit self, flock: Flock) {
  claim @timetable == old @timetable and @tries == old @tries and @frame_number == old @frame_number
  claim every tag: Tag {
    @active.has(tag)
      == ((old @active).has(tag)
        and flock.is_waiting(tag)
        and @frame_number + 1 < @timetable.arrival(tag) + @tries)
  }

  first = @first_to_stay()
  @active.retain(tag => tag >= first and flock.is_waiting(tag))
}
