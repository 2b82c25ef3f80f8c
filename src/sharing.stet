// How the plain way and the fast way share out their stampedes among the cores.
import ./setup { Count }

// The stampedes are split into this many parts, of nearly equal size.
pub const parallel_parts = 64

// Returns the number of a part's first stampede.
pub fn part_start(part: Int, stampedes: Count) -> Int {
  require 0 <= part <= parallel_parts
  claim 0 <= result <= stampedes
  claim if part == 0 { result == 0 }
  claim if part == parallel_parts { result == stampedes }

  Int(i128(stampedes) * part / parallel_parts)
}
