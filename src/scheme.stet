// A repetition scheme says how many copies of its burst a tag sends in a frame.
//
// It's written as a number, such as "3", or as a mixture of COPIES:WEIGHT pairs. In "2:3,8:1", a
// tag sends two copies three times in four, and otherwise eight.

pub type Copies = u32 where it >= 1
type Weight = u32 where it >= 1

data Share { copies: Copies, weight: Weight }

pub type Scheme { shares: List<Share>, total_weight: u64 } where shares.size > 0
  claim @total_weight == weight_of(@shares)

spec fn weight_of(shares: [Share]) -> Int { shares.sum(share => Int(share.weight)) }

// The number of copies that 64 random bits stand for. They draw a ticket below the total weight.
pub spec fn Scheme.copies_for(self, random_bits: u64) -> Int {
  claim 1 <= result <= @most_copies()

  copies_on_ticket(@shares, random_bits.mul_high(@total_weight))
}

// The shares hold the tickets in order, and each has as many as its weight.
spec fn copies_on_ticket(shares: [Share], ticket: Int) -> Int {
  require shares.size > 0
  claim any share in shares { share.copies == result }

  earlier = shares[..shares.size - 1]
  if earlier.size > 0 and ticket < weight_of(earlier) { return copies_on_ticket(earlier, ticket) }
  shares[earlier.size].copies
}

pub Scheme is Shown {
  fn text(self) -> Text {
    if @shares is [only] { return "{only.copies}" }
    @shares.map(share => "{share.copies}:{share.weight}").join(",")
  }
}

pub Scheme is FromText {
  misfit = "must be a number of copies such as 3, or a mixture such as 2:50,3:28,8:22"

  fn read(text: Str) -> Scheme? {
    if positive_number(text) is some(copies) { return Scheme.of([Share { copies, weight: 1 }]) }

    var shares = List<Share>()
    for pair in text.split(',') {
      (copies, weight) = pair.cut(':')
      shares.push(Share {
        copies: try positive_number(copies),
        weight: try positive_number(try weight),
      })
    }

    Scheme.of(shares)
  }
}

fn positive_number(text: Str) -> u32? {
  number = try u32.of(try text.to_u64())
  if number >= 1 { number } else { none }
}

// Returns the scheme that's written in the program's own source.
pub fn named(text: Str) -> Scheme { Scheme.read(text) else panic("not a scheme") }

fn Scheme.of(take shares: List<Share>) -> Scheme {
  total_weight = shares.sum(share => u64(share.weight))
  Scheme { shares, total_weight }
}

pub fn Scheme.most_copies(self) -> Int {
  claim every share in @shares { share.copies <= result }

  var most = 0
  for share in @shares { most = max(most, share.copies) }
  most
}

// Says whether at least three tags in four send no more than this many copies.
pub fn Scheme.usually_sends_at_most(self, copies: Int) -> Bool {
  claim if copies >= @most_copies() { result }

  weight = @shares.sum(share => if share.copies <= copies { u64(share.weight) } else { 0 })
  4 * weight >= 3 * @total_weight
}

// This is what the scheme costs a tag in energy.
pub fn Scheme.mean_copies(self) -> F64 {
  @shares.sum(share => F64(share.copies) * F64(share.weight)) / F64(@total_weight)
}

// Turns 64 random bits into a number of copies. The choice can't be predicted, so it's made by
// counting and not by branching.
pub inline fn Scheme.choose(self, random_bits: u64) -> Copies {
  claim result == @copies_for(random_bits)
  claim result <= @most_copies()

  ticket = random_bits.mul_high(@total_weight)
  var chosen = 0, weight_so_far: u64 = 0
  for i, share in @shares {
    invariant weight_so_far == weight_of(@shares[..i])
    invariant 0 <= chosen <= i and (chosen == i) == (weight_so_far <= ticket)
    invariant if chosen < i {
      @shares[chosen].copies == copies_on_ticket(@shares[..i], ticket)
    }

    weight_so_far += share.weight
    chosen += Int(weight_so_far <= ticket)
  }

  @shares[chosen].copies
}

// Makes that choice for many blocks of senders. A share is reached by all the random bits from some
// threshold up, so this only has to compare.
pub simd fn Scheme.choose_each<n>(self, random_bits: [[u64; n]], edit copies: [[u16; n]]) {
  require @most_copies() <= u16.max_value(), copies.size == random_bits.size
  claim every block in 0..copies.size {
    every k in 0..n { copies[block][k] == @copies_for(random_bits[block][k]) }
  }

  copies.fill([u16(@shares[0].copies); n])
  var weight_so_far = u64(@shares[0].weight)
  for i, share in @shares[1..] {
    invariant weight_so_far == weight_of(@shares[..i + 1])
    invariant every block in 0..copies.size {
      every k in 0..n {
        copies[block][k]
          == copies_on_ticket(@shares[..i + 1], random_bits[block][k].mul_high(@total_weight))
      }
    }

    (quotient, remainder) = weight_so_far.div_wide(0, @total_weight)
    threshold = if remainder == 0 { quotient } else { quotient + 1 }

    chosen = u16(share.copies)
    spec before = copies
    for block, bits in random_bits {
      invariant every b in 0..copies.size {
        every k in 0..n {
          copies[b][k]
            == if b < block and random_bits[b][k] >= threshold { chosen } else { before[b][k] }
        }
      }

      var row = copies[block]
      for k in 0..n {
        row[k] = if bits[k] >= threshold { chosen } else { row[k] }
      }

      copies[block] = row
    }

    weight_so_far += share.weight
  }
}
