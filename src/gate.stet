// Who is in range of the reader, frame by frame. The flock comes through by rising identity.
import ./channel { Tag }
import ./flock { Flock }
import ./stampede { Count }

// The number of frames over which a flock arrives.
pub type Spread = Int where 1 <= it <= 1_000_000

// When each of a flock's sheep arrives.
pub data Timetable { first_tag: Tag, size: Size, spread: Spread }

pub fn Timetable.arrival(self, tag: Tag) -> Int { 1 + Int(tag - @first_tag) * @spread / @size }

// The tags below this one have arrived by the given frame.
fn Timetable.first_after(self, frame_number: Int) -> Int {
  Int(@first_tag) + (frame_number.clamp(0, @spread) * @size).ceil_div(@spread)
}

// It lists only the unheard sheep that are in range, so the rest of the flock costs a frame
// nothing.
pub type Gate {
  pub readonly timetable: Timetable,
  tries: Count,
  pub readonly frame_number: Int = 0,
  pub readonly waiting: List<Tag> = [],  // by rising identity
}

pub fn Gate.new(flock: Flock, spread: Spread, tries: Count) -> Gate {
  Gate { timetable: Timetable { first_tag: flock.first_tag, size: flock.size(), spread }, tries }
}

// Says whether any sheep is still to be heard or to leave.
pub fn Gate.is_busy(self) -> Bool {
  not @waiting.is_empty()
    or @timetable.first_after(@frame_number) < Int(@timetable.first_tag) + @timetable.size
}

// Lets in the next frame's arrivals, and returns how many they are.
pub fn Gate.start_frame(edit self) -> Int {
  start = @timetable.first_after(@frame_number)
  @frame_number += 1
  end = @timetable.first_after(@frame_number)
  for tag in start..end { @waiting.push(Tag(tag)) }
  end - start
}

pub fn Gate.frames_waited(self, tag: Tag) -> Int { @frame_number - @timetable.arrival(tag) }

// The tags below this one are out of range after this frame.
fn Gate.first_to_stay(self) -> Int { @timetable.first_after(@frame_number - (@tries - 1)) }

// The sheep for which this frame is the last chance.
pub fn Gate.on_last_try(self) -> [Tag] {
  first = @first_to_stay()
  @waiting[..@waiting.partition_point(tag => tag < first)]
}

// Drops the sheep that have been heard, and those whose time is up.
pub fn Gate.end_frame(edit self, flock: Flock) {
  first = @first_to_stay()
  @waiting.retain(tag => tag >= first and flock.is_waiting(tag))
}
