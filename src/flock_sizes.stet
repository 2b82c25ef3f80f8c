// The flock sizes that a comparison tries. They're written as numbers and ranges with commas
// between them, as in "500,800..900:25".
import ./flock { FlockSize }
import ./scatter { SlotCount }

// The sizes are in rising order, with no repeats.
pub type FlockSizes { pub readonly sizes: List<FlockSize> }

// These are closer together where the good schemes collapse.
const usual_percentages = [10, 20, 30, 40, 50, 60, 70, 75, 80, 85, 90, 95, 100, 120]

// Returns flocks from sparse to overcrowded, leaving out any that would be empty or too large.
pub fn FlockSizes.usual(slot_count: SlotCount) -> FlockSizes {
  FlockSizes.of(usual_percentages.filter_map(percent => FlockSize.of(slot_count * percent / 100)))
}

fn FlockSizes.of(take sizes: List<FlockSize>) -> FlockSizes {
  sizes.sort()
  sizes.dedup()
  FlockSizes { sizes }
}

pub FlockSizes is Shown {
  fn text(self) -> Text { @sizes.map(size => "{size}").join(",") }
}

pub FlockSizes is FromText {
  misfit = "must be sizes from 1 to 67108863, such as 1000 or 500,750 or 800..900:25"

  fn read(text: Str) -> FlockSizes? {
    var sizes = List<FlockSize>()
    for item in text.split(',') { sizes.append(try read_item(item)) }
    FlockSizes.of(sizes)
  }
}

// Reads N, or FROM..TO:STEP.
fn read_item(item: Str) -> List<FlockSize>? {
  (from_text, rest) = item.cut_text("..")
  first = try read_size(from_text)
  range = rest else return [first]

  (to_text, step_text) = range.cut(':')
  last = try read_size(to_text)
  step = try read_size(try step_text)
  if last < first { return none }
  List.filled_by((last - first) / step + 1, i => FlockSize(first + i * step))
}

fn read_size(text: Str) -> FlockSize? { FlockSize.of(try text.parse_digits(10)) }
