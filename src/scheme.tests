test "a scheme prints as it was written" {
  text = each("1", "16", "2:50,3:28,8:22", "3:4294967295,4294967295:4294967295")
  expect "{named(text)}" == text
}

test "text that isn't a scheme is refused" {
  text = each("", "0", "-1", "x", "2,3", "2:", ":1", "2:0", "0:1", "2:1,", "2:1:1", "4294967296")
  expect Scheme.read(text) is none
}

test "a mixture's cost is its weighted mean" {
  expect named("2:50,8:22,3:28").mean_copies() == 3.6
  expect named("2:50,8:22,3:28").most_copies() == 8
  expect named("3").mean_copies() == 3.0
}

test "each number of copies is chosen in proportion to its weight" {
  mixture = named("2:5,3:2,8:1")
  evenly_spaced = List.filled_by(16, i => u64(i) << 60)
  expect evenly_spaced.map(bits => mixture.choose(bits))
    == [2, 2, 2, 2, 2, 2, 2, 2, 2, 2, 3, 3, 3, 3, 8, 8]
  expect mixture.choose(u64.max_value()) == 8
}

test "a plain number always chooses itself" (bits: u64) { expect named("3").choose(bits) == 3 }

test "usually means for three tags in four" {
  expect named("5").usually_sends_at_most(5) and not named("5").usually_sends_at_most(4)
  expect named("8:22,2:50,3:28").usually_sends_at_most(3)
  expect not named("8:22,2:50,3:28").usually_sends_at_most(2)
  expect named("2:75,8:25").usually_sends_at_most(2)
  expect not named("2:74,8:26").usually_sends_at_most(7)
}

test "choosing for many at once agrees, on each side of every threshold" (bits: u64) {
  mixture = named(each("3", "2:1,3:1", "2:50,3:28,8:22", "5:1,1:4294967295,9:4294967295,2:1"))
  var samples: List<u64> = [bits], weight_so_far: u64 = 0
  for share in mixture.shares {
    samples.push(weight_so_far.div_wide(0, mixture.total_weight).0)
    weight_so_far += share.weight
  }

  blocks = samples.map(sample => [sample -% 1, sample, sample +% 1])
  var copies = List.filled(blocks.size, [u16(0); 3])
  mixture.choose_each(blocks, edit copies)
  for i, block in blocks {
    for k in 0..3 { expect copies[i][k] == mixture.choose(block[k]) }
  }
}
